expect YearEnd.read("04-05") == YearEnd { month: 4, day: 5 }
expect YearEnd.read("06-30") == YearEnd { month: 6, day: 31 }
expect YearEnd.read("02-28") == YearEnd.read("02-29")
expect YearEnd.read(each("02-30", "13-01", "6-30", "2026-06-30", "")) is none

test "a year end is written as it was read" {
  text = each("01-01", "02-28", "04-05", "06-30", "07-30", "12-31")
  expect YearEnd.read(text)?.text() == text
}
