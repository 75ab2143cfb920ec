// Values that the tests share.
import time
import ./days { Day }

pub fn day(date: Str) -> Day {
  (time.Date.read(date) else panic("that's a date")).day_number()
}
