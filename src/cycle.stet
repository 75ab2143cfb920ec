// Where a report's periods end when nothing else cuts them short.
import time
import ./days { Day, Span, date_of, distant_past, end_of_months, is_within_months }
import ./report { Frequency, LongYears }
import ./year_end { YearEnd, anniversary_of }

// Whether a date is the end of a year, or of one of the parts that `frequency` divides it into.
spec fn is_regular_end(date: time.Date, year_end: YearEnd, frequency: Frequency) -> Bool {
  (date.month - year_end.month) % frequency.months == 0
    and date.day == min(year_end.day, time.days_in_month(date.year, date.month))
}

// Returns the first regular end on or after `date`.
fn next_regular_end(date: time.Date, year_end: YearEnd, frequency: Frequency) -> time.Date {
  claim result >= date and is_regular_end(result, year_end, frequency)
  claim every other: time.Date {
    if date <= other < result { not is_regular_end(other, year_end, frequency) }
  }

  months = (year_end.month - date.month).floor_mod(frequency.months)
  has_passed = months == 0 and date.day > year_end.day
  month = date.plus_months(if has_passed { frequency.months } else { months })
    else panic("no request reaches the year 9999")
  month.with_day(year_end.day)
}

// Returns the last regular end before `date`.
fn previous_regular_end(date: time.Date, year_end: YearEnd, frequency: Frequency) -> time.Date {
  claim result < date and is_regular_end(result, year_end, frequency)
  claim every other: time.Date {
    if result < other < date { not is_regular_end(other, year_end, frequency) }
  }

  months = (date.month - year_end.month).floor_mod(frequency.months)
  is_to_come = months == 0 and date.day <= year_end.day
  month = date.plus_months(if is_to_come { -frequency.months } else { -months })
    else panic("no request reaches the year 0")
  month.with_day(year_end.day)
}

// How one company's years are divided for one report.
pub data Cycle {
  frequency: Frequency,
  first_year_end: YearEnd,
  changes: [Day] = [],
  lengthened: [Day] = [],  // those of `changes` that end a long year, if the cycle is yearly
  incorporated: Day = distant_past,
  long_years: LongYears = :whole,
}

// The year end that was last set before `day`.
spec fn Cycle.year_end_on(self, day: Int) -> YearEnd {
  latest = @changes.first_where(one => one < day and not @changes.any(other => one < other < day))
  if latest is some(change) { anniversary_of(date_of(change)) } else { @first_year_end }
}

// Whether a year, or a part of one, would end on `day` if no change lengthened.
spec fn Cycle.usually_ends_on(self, day: Day) -> Bool {
  opaque
  @changes.has(day) or is_regular_end(date_of(day), @year_end_on(day), @frequency)
}

// Whether `year` runs on to a change that lengthens, past just one year end, which isn't a change.
spec fn Cycle.is_long_year(self, year: Span) -> Bool {
  opaque
  @changes.has(year.end)
    and @lengthened.has(year.end)
    and year.start >= @incorporated
    and (year.start == @incorporated or @usually_ends_on(year.start - 1))
    and any dropped in year.start..year.end {
      not @changes.has(dropped)
        and @usually_ends_on(dropped)
        and every day in year.start..year.end { day == dropped or not @usually_ends_on(day) }
    }
}

// Whether `day` is the last of a long year's first 12 months, and the year goes on after it.
spec fn Cycle.ends_twelve_months(self, day: Day) -> Bool {
  any year: Span {
    @is_long_year(year)
      and year.start <= day < year.end
      and is_within_months(year.start, day, 12)
      and not is_within_months(year.start, day + 1, 12)
  }
}

// Whether a year, or a part of one, ends on `day`.
pub spec fn Cycle.ends_on(self, day: Day) -> Bool {
  opaque
  if @long_years is :split and @ends_twelve_months(day) { return true }
  @usually_ends_on(day)
    and not any year: Span { @is_long_year(year) and year.start <= day < year.end }
}

// Returns what `end_from` would if no change lengthened.
fn Cycle.usual_end_from(self, day: Day) -> Day {
  claim result >= day and @usually_ends_on(result)
  claim every earlier in day..result { not @usually_ends_on(earlier) }
  claim result - day < 31 * @frequency.months
  claim is_within_months(day, result, 12)

  latest_change = @changes.filter(change => change < day).max()
  year_end = latest_change.map(change => anniversary_of(date_of(change))) else @first_year_end
  regular_end = next_regular_end(date_of(day), year_end, @frequency).day_number()
  next_change = @changes.filter(change => change >= day).min() else return regular_end
  min(regular_end, next_change)
}

fn Cycle.usual_end_before(self, day: Day) -> Day {
  claim result < day and @usually_ends_on(result)
  claim every later in result + 1..day { not @usually_ends_on(later) }

  latest_change = @changes.filter(change => change < day).max()
  year_end = latest_change.map(change => anniversary_of(date_of(change))) else @first_year_end
  regular_end = previous_regular_end(date_of(day), year_end, @frequency).day_number()
  max(regular_end, latest_change else return regular_end)
}

// Returns the year that runs on to `change`, or none if there's no year end that it could drop.
fn Cycle.long_year_to(self, change: Day) -> Span? {
  claim if @changes.has(change) and @lengthened.has(change) {
    every year: Span {
      (result == year) == (@is_long_year(year) and year.end == change)
    }
  }

  dropped = @usual_end_before(change)
  if dropped < @incorporated or @changes.has(dropped) { return none }
  Span { start: max(@usual_end_before(dropped) + 1, @incorporated), end: change }
}

// Returns the long year that `day` is in, if it's in one.
fn Cycle.long_year_on(self, day: Day) -> Span? {
  claim every year: Span { (result == year) == (@is_long_year(year) and year.has(day)) }

  if @lengthened.is_empty() { return none }
  next_change = try @changes.filter(change => change >= day).min()
  if not @lengthened.has(next_change) { return none }
  year = try @long_year_to(next_change)
  if year.has(day) { year } else { none }
}

pub spec fn Cycle.has_no_overlong_year(self) -> Bool {
  every year: Span {
    if @is_long_year(year) { is_within_months(year.start, year.end, 18) }
  }
}

// How long a period can be.
pub spec fn most_months(long_years: LongYears) -> Int {
  if long_years is :split { 12 } else { 18 }
}

pub type Flaw = nothing_to_lengthen | year_too_long

const max_year_months = 18

// Returns what's wrong with the earliest long year that can't be recorded, if there is one.
pub fn Cycle.first_flaw(self) -> Flaw? {
  claim if result is none { @has_no_overlong_year() }

  // Nothing else is refused.
  claim if @lengthened.all(change => @changes.has(change)) {
    (result is none) == every change in @lengthened {
      any year: Span {
        @is_long_year(year) and year.end == change and is_within_months(year.start, change, 18)
      }
    }
  }

  for change in @lengthened.sorted() {
    year = @long_year_to(change) else return :nothing_to_lengthen
    if year.end > end_of_months(year.start, max_year_months) { return :year_too_long }
  }

  none
}

// Returns the last day of the part of the year that `day` is in.
pub fn Cycle.end_from(self, day: Day) -> Day {
  require day >= @incorporated
  claim result >= day and @ends_on(result)
  claim every earlier in day..result { not @ends_on(earlier) }
  claim every change in @changes {
    if day <= change { result <= change }
  }

  claim if @has_no_overlong_year() { is_within_months(day, result, most_months(@long_years)) }

  year = @long_year_on(day) else return @usual_end_from(day)
  prove @is_long_year(year)

  // Long years never overlap.
  prove every other: Span {
    if @is_long_year(other) and other.start <= year.end and year.start <= other.end {
      other == year
    }
  }

  if @long_years is :whole { return year.end }
  split = end_of_months(year.start, 12)
  if day <= split { min(split, year.end) } else { year.end }
}

// Divides `span` into periods, and leaves out those that begin after `through`.
pub fn Cycle.cut(self, span: Span, through: Day) -> List<Span> {
  claim every day: Int {
    if day <= through {
      result.count(period => period.has(day)) == if span.has(day) { 1 } else { 0 }
    }
  }

  claim every period in result { span.contains(period) }

  // A period is cut short only by the ends of `span`, and never runs on past the end of its part.
  // Each changed year end is such an end.
  claim every period in result {
    (period.start == span.start or @ends_on(period.start - 1))
      and (period.end == span.end or @ends_on(period.end))
      and every day in period.start..period.end { not @ends_on(day) }
  }

  // No period is longer than its report's frequency, unless it's within a long year. The next claim
  // is no limit on a month or a quarter.
  claim every period in result {
    period.end - period.start < 31 * @frequency.months
      or any year: Span { @is_long_year(year) and year.contains(period) }
  }

  claim if @has_no_overlong_year() {
    every period in result {
      is_within_months(period.start, period.end, most_months(@long_years))
    }
  }

  var periods = List<Span>(), start: Int = span.start
  while start <= min(span.end, through) {
    invariant every day: Int {
      periods.count(period => period.has(day)) == if span.start <= day < start { 1 } else { 0 }
    }

    end = min(@end_from(start), span.end)
    periods.push(Span { start, end })
    start = end + 1
  }

  periods
}
