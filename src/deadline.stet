// When a return has to be filed.
import time
import ./days { Day, date_of }
import ./year_end { anniversary_of }

type Months = Int where 0 <= it <= 60
type Days = Int where 0 <= it <= 1_000

// The time allowed after a period's last day: first the months, and then the days.
pub data DeadlineRule { months: Months = 0, days: Days = 0, skips_weekend: Bool = false }

// A period that ends with its month is counted in whole months, so a month after June 30 is
// July 31.
fn months_after(date: time.Date, months: Months) -> time.Date {
  claim result >= date
  claim result.year * 12 + result.month == date.year * 12 + date.month + months

  later = date.plus_months(months) else panic("no request reaches the year 9999")
  later.with_day(anniversary_of(date).day)
}

// Returns the deadline, before any extension, of a period that ends on `period_end`.
pub fn DeadlineRule.after(self, period_end: Day) -> Day {
  // Nothing is due before its period is over.
  claim result >= period_end + @days
  claim if @skips_weekend { date_of(result).weekday() <= 5 }

  day = months_after(date_of(period_end), @months).day_number() + @days
  weekday = date_of(day).weekday()
  if @skips_weekend and weekday > 5 { day + 8 - weekday } else { day }
}
