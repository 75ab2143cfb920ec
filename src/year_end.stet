// The day on which a company's financial year ends.
import time

// A `day` of 31 stands for the month's last day, so that the quarters of a year that ends on
// June 30 end on December 31 and not on the 30th.
pub data YearEnd { month: time.Month, day: time.Day }

pub const december_31 = YearEnd { month: 12, day: 31 }

// Returns the year end that falls on this date's anniversaries.
pub fn anniversary_of(date: time.Date) -> YearEnd {
  spec last_day = time.days_in_month(date.year, date.month)
  claim result.month == date.month and min(result.day, last_day) == date.day
  claim (result.day == 31) == (date.day == last_day)

  ends_month = date.day == time.days_in_month(date.year, date.month)
  YearEnd { month: date.month, day: if ends_month { 31 } else { date.day } }
}

const leap_year = 2000
const common_year = 2001

// It's written as MM-DD. Both 02-28 and 02-29 are the end of February.
pub YearEnd is Shown, FromText {
  misfit = "must be a month and a day, such as 12-31"

  fn text(self) -> Text {
    day = min(@day, time.days_in_month(common_year, @month))
    "{@month.zero_pad(2)}-{day.zero_pad(2)}"
  }

  fn read(text: Str) -> YearEnd? {
    time.Date { month, day, .. } = try time.Date.read("{leap_year}-{text}")
    YearEnd { month, day: if day >= time.days_in_month(common_year, month) { 31 } else { day } }
  }
}
