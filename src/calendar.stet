// Cuts companies' lives into the periods of one report. Periods aren't stored. They're worked out
// from the records each time, so they can't fall out of step with them.
import ./company { Company }
import ./cycle { Cycle }
import ./days { Day, Span, distant_future }
import ./report { Basis, Report }
import ./year_end { december_31 }

pub data Calendar { report_code: Str, report: read Report, companies: read Map<Text, Company> }

fn Calendar.company(self, code: Str) -> read Company {
  @companies.get(code) else panic("a calendar has every company that it's asked about")
}

spec fn Calendar.is_liable(self, code: Str, day: Int) -> Bool {
  @companies.get(code) is some(company) and company.is_liable(@report_code, day)
}

fn Calendar.cycle(self, code: Str) -> Cycle {
  frequency = @report.frequency
  match @report.basis {
    :calendar_year => Cycle { frequency, first_year_end: december_31 }
    :financial_year => {
      company = @company(code)
      Cycle { frequency, first_year_end: company.first_year_end, changes: company.year_end_changes }
    }
  }
}

// Returns the unbroken runs of days on which a company is liable, in order.
fn Calendar.duties(self, code: Str) -> List<Span> {
  claim every day: Int {
    result.count(duty => duty.has(day)) == if @is_liable(code, day) { 1 } else { 0 }
  }

  company = @company(code)
  var duties = List<Span>(), start: Int = company.life.start
  while start <= company.life.end {
    invariant every day: Int {
      duties.count(duty => duty.has(day))
        == if day < start and @is_liable(code, day) { 1 } else { 0 }
    }

    end = company.steady_until(start)
    if company.is_liable(@report_code, start) {
      if duties.last() is some(last) and last.end + 1 == start {
        duties[duties.size - 1] = Span { start: last.start, end }
      } else {
        duties.push(Span { start, end })
      }
    }

    start = end + 1
  }

  duties
}

// Returns a company's periods that begin on or before `through`, in order.
pub fn Calendar.periods(self, code: Str, through: Day) -> List<Span> {
  // Each day of liability is in exactly one period, and no other day is in any.
  claim every day: Int {
    if day <= through {
      result.count(period => period.has(day)) == if @is_liable(code, day) { 1 } else { 0 }
    }
  }

  cycle = @cycle(code)
  duties = @duties(code)
  var periods = List<Span>()
  for at, duty in duties {
    invariant every day: Int {
      if day <= through {
        periods.count(period => period.has(day)) == duties[..at].count(done => done.has(day))
      }
    }

    periods.append(cycle.cut(duty, through))
  }

  periods
}
