// What the clerks have recorded about one company.
import ./cycle { Cycle }
import ./days { Day, Span }
import ./names { Name }
import ./year_end { YearEnd }

// How many the office may have, which also limits how deep a group can be.
pub const max_companies = 5_000

pub data Company {
  name: Name,
  life: Span,  // from its incorporation until it closes or merges
  merged_into: Text? = none,
  first_year_end: YearEnd,
  year_end_changes: List<Day> = [],  // A year ends on each, and later ones on its anniversaries.
  lengthened: List<Day> = [],        // those of them that drop the year end before them
  liabilities: List<Liability> = [],
  memberships: List<Membership> = [],  // No two share a day.

  // An id that was made as it was entered, and so sorts after that of every earlier filing. It's ""
  // for a company from before any could be deleted.
  entry_id: Text = "",
}

// The company has to account for these days in a report, as far as they're within its life.
pub data Liability { id: Text, report: Text, span: Span }

pub data Membership { id: Text, parent: Text, span: Span }

// Its own financial years, whoever files for it.
pub fn Company.years(self) -> Cycle {
  Cycle {
    frequency: :yearly,
    first_year_end: @first_year_end,
    changes: @year_end_changes,
    lengthened: @lengthened,
    incorporated: @life.start,
  }
}

pub fn Company.is_liable(self, report: Str, day: Int) -> Bool {
  @life.has(day) and @liabilities.any(each => each.report == report and each.span.has(day))
}

pub fn Company.parent_on(self, day: Int) -> Str? {
  @memberships.first_where(membership => membership.span.has(day))?.parent
}

// Returns a day up to which the company's circumstances stay as they are on `day`.
pub fn Company.steady_until(self, day: Day) -> Day {
  claim result >= day
  claim every later in day..=result {
    @life.has(later) == @life.has(day)
      and every each in @liabilities { each.span.has(later) == each.span.has(day) }
      and every each in @memberships { each.span.has(later) == each.span.has(day) }
  }

  var until = @life.steady_until(day)
  for liability in @liabilities { until = min(until, liability.span.steady_until(day)) }
  for membership in @memberships { until = min(until, membership.span.steady_until(day)) }
  until
}
