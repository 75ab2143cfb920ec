// Cuts companies' lives into the periods of one report. Periods aren't stored. They're worked out
// from the records each time, so they can't fall out of step with them.
import ./company { Company, max_companies }
import ./cycle { Cycle }
import ./days { Day, Span, distant_future }
import ./filing { Coverage, Share }
import ./records { Records }
import ./report { Report }
import ./year_end { december_31 }

pub type Calendar {
  pub readonly report_code: Str,
  pub readonly report: read Report,
  companies: read Map<Text, Company>,
  shares: Map<Text, List<Share>> = Map(),  // the members' duties, by the parent that files them
}

// `companies` has to have whole families, as `State.families` returns them.
pub fn Calendar.new(report_code: Str, report: Report, companies: Map<Text, Company>) -> Calendar {
  var calendar = Calendar { report_code, report, companies }
  for code in companies.keys().sorted() {
    for duty in calendar.duties(code) {
      if duty.filer == code { continue }
      calendar.shares.get_or_insert(duty.filer, []).push(Share { company: code, span: duty.span })
    }
  }

  calendar
}

// Days on which a company is liable, and who files for them: the company itself, or a parent.
pub data Duty { span: Span, filer: Text }

fn Calendar.company(self, code: Str) -> read Company {
  @companies.get(code) else panic("a calendar has every company that it's asked about")
}

pub spec fn Calendar.records(self) -> Records {
  Records { report_code: @report_code, report: @report, companies: SpecMap.of(@companies) }
}

// Returns `highest_liable` for `day`, and a day up to which that stays the same.
fn Calendar.find_filer(self, code: Str, day: Day, levels: Int) -> (Text?, Day) {
  claim day <= result.1 <= @company(code).steady_until(day)
  claim every later in day..=result.1 {
    @records().has_top(code, later, levels)
      and @records().highest_liable(code, later, levels) == result.0
  }

  decreases levels

  if levels <= 0 { panic("a group is never a circle") }
  company = @company(code)
  var until = company.steady_until(day)
  if not company.life.has(day) { return (none, until) }
  if @report.consolidated and company.parent_on(day) is some(parent) {
    // allow(deep-input): a chain has each company once, and the store has a quota of those.
    (above, above_until) = @find_filer(parent, day, levels - 1)
    until = min(until, above_until)
    if above is not none { return (above, until) }
  }

  (if company.is_liable(@report_code, day) { Text(code) } else { none }, until)
}

// Returns the longest runs of days on which a company is liable and has the same filer, in order.
fn Calendar.duties(self, code: Str) -> List<Duty> {
  claim every day: Int {
    result.count(duty => duty.span.has(day)) == if @records().is_liable(code, day) { 1 } else { 0 }
  }

  claim every duty in result {
    (every day in duty.span.start..=duty.span.end { @records().filer(code, day) == duty.filer })
      and @records().filer(code, duty.span.start - 1) != duty.filer
      and @records().filer(code, duty.span.end + 1) != duty.filer
  }

  company = @company(code)
  var duties = List<Duty>(), start: Int = company.life.start
  while start <= company.life.end {
    invariant every day: Int {
      duties.count(duty => duty.span.has(day))
        == if day < start and @records().is_liable(code, day) { 1 } else { 0 }
    }

    invariant every duty in duties {
      duty.span.end < start
        and (every day in duty.span.start..=duty.span.end {
          @records().filer(code, day) == duty.filer
        })
        and @records().filer(code, duty.span.start - 1) != duty.filer
        and (duty.span.end + 1 == start or @records().filer(code, duty.span.end + 1) != duty.filer)
    }

    invariant every at in 0..duties.size - 1 { duties[at].span.end + 1 < start }
    invariant if @records().filer(code, start - 1) is not none {
      duties.last() is some(last) and last.span.end + 1 == start
    }

    (highest, end) = @find_filer(code, start, max_companies)
    if company.is_liable(@report_code, start) {
      filer = highest else panic("a liable company has a filer, if only itself")
      if duties.last() is some(last) and last.span.end + 1 == start and last.filer == filer {
        duties[duties.size - 1].span.end = end
      } else {
        duties.push(Duty { span: Span { start, end }, filer })
      }
    }

    start = end + 1
  }

  duties
}

fn Calendar.cycle(self, code: Str) -> Cycle {
  claim if @companies.has(code) {
    every day: Day { result.ends_on(day) == @records().ends_part(code, day) }
  }

  frequency = @report.frequency
  match @report.basis {
    :calendar_year => Cycle { frequency, first_year_end: december_31 }
    :financial_year => {
      company = @company(code)
      Cycle { frequency, first_year_end: company.first_year_end, changes: company.year_end_changes }
    }
  }
}

// Returns a company's periods that begin on or before `through`, in order. While a parent files for
// it, they follow that parent's year.
pub fn Calendar.periods(self, code: Str, through: Day) -> List<Duty> {
  // Each day of liability is in exactly one period, and no other day is in any.
  claim every day: Int {
    if day <= through {
      result.count(period => period.span.has(day))
        == if @records().is_liable(code, day) { 1 } else { 0 }
    }
  }

  // Each has the right filer, and begins and ends on the right days.
  claim every period in result { @records().is_period(code, period.span, period.filer) }

  // No duty is handed to a company that doesn't have to file.
  claim every period in result {
    every day in period.span.start..=period.span.end { @records().is_liable(period.filer, day) }
  }

  duties = @duties(code)
  var periods = List<Duty>()
  for at, duty in duties {
    invariant every day: Int {
      if day <= through {
        periods.count(period => period.span.has(day))
          == duties[..at].count(done => done.span.has(day))
      }
    }

    invariant every period in periods { @records().is_period(code, period.span, period.filer) }

    spans = @cycle(duty.filer).cut(duty.span, through)
    periods.append(spans.map(span => Duty { span, filer: duty.filer }))
  }

  periods
}

// Returns those of `periods` that the company files for itself.
pub fn Calendar.own_periods(self, code: Str, through: Day) -> List<Span> {
  claim every span in result { @records().is_period(code, span, code) }
  claim every day: Int {
    if day <= through {
      result.count(span => span.has(day)) == if @records().filer(code, day) == code { 1 } else { 0 }
    }
  }

  periods = @periods(code, through)
  own = periods.filter_map(period => if period.filer == code { period.span } else { none })
  prove every day: Int {
    own.count(span => span.has(day))
      == periods.count(period => period.filer == code and period.span.has(day))
  }

  prove every day: Int {
    every period in periods {
      if period.span.has(day) { @records().filer(code, day) == period.filer }
    }
  }

  prove every day: Int {
    if @records().filer(code, day) == code {
      periods.count(period => period.filer == code and period.span.has(day))
        == periods.count(period => period.span.has(day))
    } else {
      periods.count(period => period.filer == code and period.span.has(day)) == 0
    }
  }

  own
}

// Returns what a company's return for `span` has to account for.
pub fn Calendar.coverage(self, code: Str, span: Span) -> Coverage {
  var members = List<Share>()
  if @shares.get(code) is some(shares) {
    members = shares.filter_map(share => Share { ..share, span: try share.span.overlap(span) })
  }

  Coverage { company: code, report: @report_code, span, members }
}
