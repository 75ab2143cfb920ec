// Days. They're stored and compared as numbers, and are dates only in requests and replies.
import time

pub type Day = time.DayNumber

// A date in a request. The range keeps a mistyped year from making thousands of periods.
pub type GivenDate = time.Date where 1600 <= it.year <= 2199, "must be in the years 1600 to 2199"

pub fn date_of(day: Day) -> time.Date { time.Date.from_day_number(day) }

// The ends of a span that has no first or no last day. No request can name either.
pub const distant_past = -719_528
pub const distant_future = 2_932_896

// A run of days, which includes both `start` and `end`.
pub data Span { start: Day, end: Day } where start <= end

pub fn Span.has(self, day: Int) -> Bool { @start <= day <= @end }

pub fn Span.contains(self, other: Span) -> Bool { @start <= other.start and other.end <= @end }

// Returns the days that are in both, or none if there aren't any.
pub fn Span.overlap(self, other: Span) -> Span? {
  claim every day: Int {
    (result is some(both) and both.has(day)) == (@has(day) and other.has(day))
  }

  span_of(max(@start, other.start), min(@end, other.end))
}

pub fn Span.overlaps_any(self, others: [Span]) -> Bool {
  others.any(other => @overlap(other) is not none)
}

// Returns the last day of the run, beginning at `day`, for which `has` gives the same answer.
pub fn Span.steady_until(self, day: Day) -> Day {
  if day < @start { @start - 1 } else if day <= @end { @end } else { distant_future }
}

pub fn span_of(start: Day, end: Day) -> Span? {
  if start <= end { Span { start, end } } else { none }
}

// Whether `day` is before the same day of the month as `first`, `months` later. If that month has
// no such day, then all of it is.
pub spec fn is_within_months(first: Day, day: Day, months: Int) -> Bool {
  opaque
  (start, date) = (date_of(first), date_of(day))
  passed = (date.year - start.year) * 12 + date.month - start.month
  passed < months or (passed == months and date.day < start.day)
}

// Returns the last day of the `months` that begin on `first`.
pub fn end_of_months(first: Day, months: Int) -> Day {
  claim every day: Day { (day <= result) == is_within_months(first, day, months) }

  start = date_of(first)
  later = start.plus_months(months) else panic("no request reaches the year 9999")
  if later.day < start.day { later.day_number() } else { later.day_number() - 1 }
}
