// When a return has to be filed.
import time
import ./days { Day, date_of }
import ./year_end { anniversary_of }

type Months = Int where 0 <= it <= 60
type Days = Int where 0 <= it <= 1_000

// The time allowed after a period's last day: first the months, and then the days.
pub data DeadlineRule { months: Months = 0, days: Days = 0, skips_weekend: Bool = false }

// A period that ends with its month is counted in whole months, so a month after June 30 is
// July 31.
spec fn is_months_after(later: time.Date, date: time.Date, months: Int) -> Bool {
  last_day = time.days_in_month(later.year, later.month)
  ends_month = date.day == time.days_in_month(date.year, date.month)
  later.year * 12 + later.month == date.year * 12 + date.month + months
    and later.day == if ends_month { last_day } else { min(date.day, last_day) }
}

fn months_after(date: time.Date, months: Months) -> time.Date {
  claim result >= date
  claim is_months_after(result, date, months)

  later = date.plus_months(months) else panic("no request reaches the year 9999")
  later.with_day(anniversary_of(date).day)
}

spec fn DeadlineRule.can_fall_on(self, day: Day) -> Bool {
  not @skips_weekend or date_of(day).weekday() <= 5
}

// Whether `deadline` is the first day that one can fall on, once the months and days have passed.
pub spec fn DeadlineRule.gives(self, period_end: Day, deadline: Day) -> Bool {
  opaque
  any later: time.Date {
    is_months_after(later, date_of(period_end), @months)
      and later.day_number() + @days <= deadline
      and @can_fall_on(deadline)
      and every day in later.day_number() + @days..deadline { not @can_fall_on(day) }
  }
}

// Returns the deadline, before any extension, of a period that ends on `period_end`.
pub fn DeadlineRule.after(self, period_end: Day) -> Day {
  claim @gives(period_end, result)

  // Nothing is due before its period is over.
  claim result >= period_end + @days
  claim if @skips_weekend { date_of(result).weekday() <= 5 }

  day = months_after(date_of(period_end), @months).day_number() + @days
  weekday = date_of(day).weekday()
  if @skips_weekend and weekday > 5 { day + 8 - weekday } else { day }
}
