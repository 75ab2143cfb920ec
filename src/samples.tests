// Values that the tests share.
import time
import ./days { Day }
import ./deadline { DeadlineRule }
import ./report { Terms }

pub fn day(date: Str) -> Day {
  (time.Date.read(date) else panic("that's a date")).day_number()
}

pub fn terms() -> Terms { Terms { deadline: DeadlineRule { days: 20 } } }
