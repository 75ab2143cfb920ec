// What the companies' records mean for one report, a day at a time. Only claims use this. It's what
// the calendar is proved against, so keep it apart from the code that cuts periods.
import ./company { Company, max_companies }
import ./cycle { Cycle }
import ./days { Day, Span }
import ./extension { Target }
import ./filing { Coverage, Share }
import ./report { Report }
import ./year_end { YearEnd }

pub type Reports = SpecMap<Text, Report>
pub type Companies = SpecMap<Text, Company>

pub spec data Records { report_code: Text, report: Report, companies: Companies }

pub spec fn Records.is_liable(self, code: Str, day: Int) -> Bool {
  @companies.get(code) is some(company)
    and company.life.has(day)
    and any each in company.liabilities { each.report == @report_code and each.span.has(day) }
}

// The next company up the chain that a duty can move along. One that doesn't exist on that day
// breaks the chain.
pub spec fn Records.parent(self, code: Str, day: Int) -> Text? {
  company = try @companies.get(code)
  if not @report.consolidated or not company.life.has(day) { return none }
  company.memberships.first_where(membership => membership.span.has(day))?.parent
}

// Whether the chain that begins at `code` has at most `levels` companies, and so isn't a circle.
pub spec fn Records.has_top(self, code: Str, day: Int, levels: Int) -> Bool {
  decreases levels

  if levels <= 0 { return false }
  parent = @parent(code, day) else return true
  @has_top(parent, day, levels - 1)
}

// The highest liable company in the chain that begins at `code`.
pub spec fn Records.highest_liable(self, code: Str, day: Int, levels: Int) -> Text? {
  claim if result is some(highest) { @is_liable(highest, day) }
  decreases levels

  if levels <= 0 { return none }
  if @parent(code, day) is some(parent)
      and @highest_liable(parent, day, levels - 1) is some(above) {
    return above
  }

  if @is_liable(code, day) { code } else { none }
}

// Who files for one of a company's days, or none if it isn't liable then.
pub spec fn Records.filer(self, code: Str, day: Int) -> Text? {
  if not @is_liable(code, day) or not @has_top(code, day, max_companies) { return none }
  @highest_liable(code, day, max_companies)
}

// Whether a part of the year that a company files by ends on `day`.
pub spec fn Records.ends_part(self, filer: Str, day: Int) -> Bool {
  company = @companies.get(filer) else return false
  frequency = @report.frequency
  cycle = match @report.basis {
    :calendar_year => Cycle { frequency, first_year_end: YearEnd { month: 12, day: 31 } }
    :financial_year if frequency is :yearly => Cycle {
      frequency,
      first_year_end: company.first_year_end,
      changes: company.year_end_changes,
      lengthened: company.lengthened,
      incorporated: company.life.start,
      long_years: @report.long_years,
    }
    :financial_year => {
      Cycle { frequency, first_year_end: company.first_year_end, changes: company.year_end_changes }
    }
  }

  Day.of(day) is some(valid) and cycle.ends_on(valid)
}

// Whether `span` is one of a company's periods, and `filer` files for it. It has to end just where
// the filer changes or a part of the filer's year ends, and begin just after such a day.
pub spec fn Records.is_period(self, code: Str, span: Span, filer: Str) -> Bool {
  (every day in span.start..=span.end { @filer(code, day) == filer })
    and (@filer(code, span.start - 1) != filer or @ends_part(filer, span.start - 1))
    and (@filer(code, span.end + 1) != filer or @ends_part(filer, span.end))
    and every day in span.start..span.end { not @ends_part(filer, day) }
}

// Whether `shares` has each day that `filer` files for another company within `span`, just once,
// and no other day.
pub spec fn Records.are_shares(self, shares: [Share], filer: Str, span: Span) -> Bool {
  every member: Text {
    every day: Int {
      times_listed(shares, member, day)
        == if span.has(day) and member != filer and @filer(member, day) == filer { 1 } else { 0 }
    }
  }
}

pub spec fn times_listed(shares: [Share], member: Str, day: Int) -> Int {
  shares.count(share => share.company == member and share.span.has(day))
}

// Whether this is one of the returns that a company has to file, with just its members' days.
pub spec fn Records.has_return(self, coverage: Coverage) -> Bool {
  opaque
  @is_period(coverage.company, coverage.span, coverage.company)
    and @are_shares(coverage.members, coverage.company, coverage.span)
}

// Whether what a filing covers is still one of the office's returns. If not, it's contradicted.
pub spec fn is_return(coverage: Coverage, reports: Reports, companies: Companies) -> Bool {
  opaque
  reports.get(coverage.report) is some(report)
    and Records { report_code: coverage.report, report, companies }.has_return(coverage)
}

// Whether a target names a period that its company files for itself. If not, it has lapsed.
pub spec fn applies(target: Target, reports: Reports, companies: Companies) -> Bool {
  opaque
  reports.get(target.report) is some(report)
    and Records { report_code: target.report, report, companies }.is_period(
      target.company, target.span, target.company,
    )
}

// A company that files for a member's day files for its own.
pub proof fn filer_files_for_itself(records: Records, member: Str, day: Int) {
  claim if records.filer(member, day) is some(filer) { records.filer(filer, day) == filer }

  highest_is_its_own(records, member, day, max_companies, max_companies)
}

proof fn highest_is_its_own(records: Records, code: Str, day: Int, levels: Int, more: Int) {
  require levels <= more
  claim if records.has_top(code, day, levels)
      and records.highest_liable(code, day, levels) is some(top) {
    records.has_top(top, day, more) and records.highest_liable(top, day, more) == top
  }

  decreases levels

  more_levels_agree(records, code, day, levels, more)
  if levels > 0 and records.parent(code, day) is some(parent) {
    highest_is_its_own(records, parent, day, levels - 1, more)
  }
}

proof fn more_levels_agree(records: Records, code: Str, day: Int, levels: Int, more: Int) {
  require levels <= more
  claim if records.has_top(code, day, levels) {
    records.has_top(code, day, more)
      and records.highest_liable(code, day, more) == records.highest_liable(code, day, levels)
  }

  decreases levels

  if levels > 0 and records.parent(code, day) is some(parent) {
    more_levels_agree(records, parent, day, levels - 1, more - 1)
  }
}
