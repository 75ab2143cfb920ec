// Days. They're stored and compared as numbers, and are dates only in requests and replies.
import time

pub type Day = time.DayNumber

// A date in a request. The range keeps a mistyped year from making thousands of periods.
pub type GivenDate = time.Date where 1600 <= it.year <= 2199, "must be in the years 1600 to 2199"

pub fn date_of(day: Day) -> time.Date { time.Date.from_day_number(day) }
