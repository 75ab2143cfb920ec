import ./samples { day }
import ./year_end { december_31 }

fn end_from(date: Str, year_end: Str, frequency: Frequency) -> Text {
  first_year_end = YearEnd.read(year_end) else panic("that's a year end")
  "{date_of(Cycle { frequency, first_year_end }.end_from(day(date)))}"
}

expect end_from("2026-01-01", "12-31", :monthly) == "2026-01-31"
expect end_from("2026-03-31", "12-31", :quarterly) == "2026-03-31"
expect end_from("2026-04-01", "12-31", :half_yearly) == "2026-06-30"
expect end_from("2026-04-06", "04-05", :yearly) == "2027-04-05"
expect end_from("2026-04-06", "04-05", :quarterly) == "2026-07-05"

test "a year that ends with its month has parts that end with theirs" {
  expect end_from("2026-10-01", "06-30", :quarterly) == "2026-12-31"
  expect end_from("2027-03-01", "02-28", :yearly) == "2028-02-29"
}

test "a short month doesn't shift the ends that follow it" {
  expect end_from("2026-01-31", "01-30", :monthly) == "2026-02-28"
  expect end_from("2026-03-01", "01-30", :monthly) == "2026-03-30"
}

test "a year end that's changed to February 28 of a leap year leaves no period of one day" {
  cycle = Cycle { frequency: :yearly, first_year_end: december_31, changes: [day("2028-02-28")] }
  expect cycle.end_from(day("2028-02-29")) == day("2029-02-28")
}
