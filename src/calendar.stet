// Cuts companies' lives into the periods of one report. Periods aren't stored. They're worked out
// from the records each time, so they can't fall out of step with them.
import ./company { Company }
import ./cycle { Cycle }
import ./days { Day, Span, distant_future }
import ./filing { Coverage, Share }
import ./report { Report }
import ./year_end { december_31 }

pub type Calendar {
  pub readonly report_code: Str,
  pub readonly report: read Report,
  companies: read Map<Text, Company>,
  shares: Map<Text, List<Share>> = Map(),  // the members' duties, by the parent that files them
}

// `companies` has to have whole families, as `State.families` returns them.
pub fn Calendar.new(report_code: Str, report: Report, companies: Map<Text, Company>) -> Calendar {
  var calendar = Calendar { report_code, report, companies }
  for code in companies.keys().sorted() {
    for duty in calendar.duties(code) {
      if duty.filer == code { continue }
      calendar.shares.get_or_insert(duty.filer, []).push(Share { company: code, span: duty.span })
    }
  }

  calendar
}

// Days on which a company is liable, and who files for them: the company itself, or a parent.
pub data Duty { span: Span, filer: Text }

fn Calendar.company(self, code: Str) -> read Company {
  @companies.get(code) else panic("a calendar has every company that it's asked about")
}

spec fn Calendar.is_liable(self, code: Str, day: Int) -> Bool {
  @companies.get(code) is some(company) and company.is_liable(@report_code, day)
}

// The highest liable company in the chain of parents that begins at `code`. A company that doesn't
// exist on that day breaks the chain.
spec fn Calendar.highest_liable(self, code: Str, day: Int, levels: Int) -> Text? {
  claim if result is some(highest) { @is_liable(highest, day) }

  company = try @companies.get(code)
  if levels <= 0 or not company.life.has(day) { return none }
  if @report.consolidated
      and company.parent_on(day) is some(parent)
      and @highest_liable(parent, day, levels - 1) is some(above) {
    return above
  }

  if @is_liable(code, day) { code } else { none }
}

// Whether `filer` is the one who files for the company on each day of `duty`.
spec fn Calendar.is_rightly_placed(self, code: Str, duty: Duty) -> Bool {
  every day in duty.span.start..=duty.span.end {
    @highest_liable(code, day, @companies.size) == duty.filer
  }
}

// Returns `highest_liable` for `day`, and a day up to which that stays the same.
fn Calendar.find_filer(self, code: Str, day: Day, levels: Int) -> (Text?, Day) {
  claim day <= result.1 <= @company(code).steady_until(day)
  claim every later in day..=result.1 { @highest_liable(code, later, levels) == result.0 }
  decreases levels

  if levels <= 0 { panic("a group is never a circle") }
  company = @company(code)
  var until = company.steady_until(day)
  if not company.life.has(day) { return (none, until) }
  if @report.consolidated and company.parent_on(day) is some(parent) {
    // allow(deep-input): a chain has each company once, and the store has a quota of those.
    (above, above_until) = @find_filer(parent, day, levels - 1)
    until = min(until, above_until)
    if above is not none { return (above, until) }
  }

  (if company.is_liable(@report_code, day) { Text(code) } else { none }, until)
}

// Returns the longest runs of days on which a company is liable and has the same filer, in order.
fn Calendar.duties(self, code: Str) -> List<Duty> {
  claim every day: Int {
    result.count(duty => duty.span.has(day)) == if @is_liable(code, day) { 1 } else { 0 }
  }

  claim every duty in result { @is_rightly_placed(code, duty) }

  company = @company(code)
  var duties = List<Duty>(), start: Int = company.life.start
  while start <= company.life.end {
    invariant every day: Int {
      duties.count(duty => duty.span.has(day))
        == if day < start and @is_liable(code, day) { 1 } else { 0 }
    }

    (highest, end) = @find_filer(code, start, @companies.size)
    if company.is_liable(@report_code, start) {
      filer = highest else panic("a liable company has a filer, if only itself")
      if duties.last() is some(last) and last.span.end + 1 == start and last.filer == filer {
        duties[duties.size - 1].span.end = end
      } else {
        duties.push(Duty { span: Span { start, end }, filer })
      }
    }

    start = end + 1
  }

  duties
}

fn Calendar.cycle(self, code: Str) -> Cycle {
  frequency = @report.frequency
  match @report.basis {
    :calendar_year => Cycle { frequency, first_year_end: december_31 }
    :financial_year => {
      company = @company(code)
      Cycle { frequency, first_year_end: company.first_year_end, changes: company.year_end_changes }
    }
  }
}

// Returns a company's periods that begin on or before `through`, in order. While a parent files for
// it, they follow that parent's year.
pub fn Calendar.periods(self, code: Str, through: Day) -> List<Duty> {
  // Each day of liability is in exactly one period, and no other day is in any.
  claim every day: Int {
    if day <= through {
      result.count(period => period.span.has(day)) == if @is_liable(code, day) { 1 } else { 0 }
    }
  }

  claim every period in result { @is_rightly_placed(code, period) }

  // No duty is handed to a company that doesn't have to file.
  claim every period in result {
    every day in period.span.start..=period.span.end { @is_liable(period.filer, day) }
  }

  duties = @duties(code)
  var periods = List<Duty>()
  for at, duty in duties {
    invariant every day: Int {
      if day <= through {
        periods.count(period => period.span.has(day))
          == duties[..at].count(done => done.span.has(day))
      }
    }

    spans = @cycle(duty.filer).cut(duty.span, through)
    periods.append(spans.map(span => Duty { span, filer: duty.filer }))
  }

  periods
}

// Returns those of `periods` that the company files for itself.
pub fn Calendar.own_periods(self, code: Str, through: Day) -> List<Span> {
  @periods(code, through)
    .filter_map(period => if period.filer == code { period.span } else { none })
}

// Returns what a company's return for `span` has to account for.
pub fn Calendar.coverage(self, code: Str, span: Span) -> Coverage {
  var members = List<Share>()
  if @shares.get(code) is some(shares) {
    members = shares.filter_map(share => Share { ..share, span: try share.span.overlap(span) })
  }

  Coverage { company: code, report: @report_code, span, members }
}
