// Who files for each of a company's days, for one report.
import ./company { Company, max_companies }
import ./cycle { Cycle }
import ./days { Day, Span }
import ./records { Records }
import ./report { Report }
import ./year_end { december_31 }

pub data Roster { report_code: Str, report: read Report, companies: read Map<Text, Company> }

// Days on which a company is liable, and who files for them: the company itself, or a parent.
pub data Duty { span: Span, filer: Text }

fn Roster.company(self, code: Str) -> read Company {
  @companies.get(code) else panic("a roster has every company that it's asked about")
}

pub spec fn Roster.records(self) -> Records {
  Records { report_code: @report_code, report: @report, companies: SpecMap.of(@companies) }
}

// Returns `highest_liable` for `day`, and a day up to which that stays the same.
fn Roster.find_filer(self, code: Str, day: Day, levels: Int) -> (Text?, Day) {
  claim day <= result.1 <= @company(code).steady_until(day)
  claim every later in day..=result.1 {
    @records().has_top(code, later, levels)
      and @records().highest_liable(code, later, levels) == result.0
  }

  decreases levels

  if levels <= 0 { panic("a group is never a circle") }
  company = @company(code)
  var until = company.steady_until(day)
  if not company.life.has(day) { return (none, until) }
  if @report.consolidated and company.parent_on(day) is some(parent) {
    // allow(deep-input): a chain has each company once, and the store has a quota of those.
    (above, above_until) = @find_filer(parent, day, levels - 1)
    until = min(until, above_until)
    if above is not none { return (above, until) }
  }

  (if company.is_liable(@report_code, day) { Text(code) } else { none }, until)
}

// Returns the longest runs of days on which a company is liable and has the same filer, in order.
pub fn Roster.duties(self, code: Str) -> List<Duty> {
  claim every day: Int {
    result.count(duty => duty.span.has(day)) == if @records().is_liable(code, day) { 1 } else { 0 }
  }

  claim every duty in result {
    (every day in duty.span.start..=duty.span.end { @records().filer(code, day) == duty.filer })
      and @records().filer(code, duty.span.start - 1) != duty.filer
      and @records().filer(code, duty.span.end + 1) != duty.filer
  }

  company = @company(code)
  var duties = List<Duty>(), start: Int = company.life.start
  while start <= company.life.end {
    invariant every day: Int {
      duties.count(duty => duty.span.has(day))
        == if day < start and @records().is_liable(code, day) { 1 } else { 0 }
    }

    invariant every duty in duties {
      duty.span.end < start
        and (every day in duty.span.start..=duty.span.end {
          @records().filer(code, day) == duty.filer
        })
        and @records().filer(code, duty.span.start - 1) != duty.filer
        and (duty.span.end + 1 == start or @records().filer(code, duty.span.end + 1) != duty.filer)
    }

    invariant every at in 0..duties.size - 1 { duties[at].span.end + 1 < start }
    invariant if @records().filer(code, start - 1) is not none {
      duties.last() is some(last) and last.span.end + 1 == start
    }

    (highest, end) = @find_filer(code, start, max_companies)
    if company.is_liable(@report_code, start) {
      filer = highest else panic("a liable company has a filer, if only itself")
      if duties.last() is some(last) and last.span.end + 1 == start and last.filer == filer {
        duties[duties.size - 1].span.end = end
      } else {
        duties.push(Duty { span: Span { start, end }, filer })
      }
    }

    start = end + 1
  }

  duties
}

pub spec fn has_day(days_by_filer: Map<Text, List<Span>>, filer: Str, day: Int) -> Bool {
  days_by_filer.get(filer) is some(spans) and spans.any(span => span.has(day))
}

// Returns the days of these companies that any other files for, by that filer.
pub fn Roster.handed_over(self, codes: Set<Text>) -> Map<Text, List<Span>> {
  claim every code: Text {
    every day: Int {
      if codes.has(code) and @records().filer(code, day) is some(filer) and not codes.has(filer) {
        has_day(result, filer, day)
      }
    }
  }

  var found = Map<Text, List<Span>>()
  for code in codes {
    invariant every done: Text {
      every day: Int {
        if codes.has(done)
            and not _rest.has(done)
            and @records().filer(done, day) is some(filer)
            and not codes.has(filer) {
          has_day(found, filer, day)
        }
      }
    }

    spec earlier = found
    duties = @duties(code)
    for at, duty in duties {
      invariant every filer: Text {
        every day: Int {
          if has_day(earlier, filer, day)
              or (not codes.has(filer)
                and duties[..at].any(each => each.filer == filer and each.span.has(day))) {
            has_day(found, filer, day)
          }
        }
      }

      if not codes.has(duty.filer) { found.get_or_insert(duty.filer, []).push(duty.span) }
    }
  }

  found
}

pub fn Roster.cycle(self, code: Str) -> Cycle {
  claim if @companies.has(code) {
    every day: Day { result.ends_on(day) == @records().ends_part(code, day) }
  }

  claim if @companies.get(code) is some(company) and company.years().has_no_overlong_year() {
    result.has_no_overlong_year()
  }

  claim result.long_years == @report.long_years

  Report { frequency, long_years, .. } = @report
  match @report.basis {
    :calendar_year => Cycle { frequency, first_year_end: december_31, long_years }
    :financial_year => {
      years = Cycle { ..@company(code).years(), long_years }
      if frequency is :yearly { years } else { Cycle { ..years, frequency, lengthened: [] } }
    }
  }
}
