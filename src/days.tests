import ./samples { day }

fn last_of(months: Int, first: Str) -> Text { "{date_of(end_of_months(day(first), months))}" }

expect last_of(18, "2025-01-01") == "2026-06-30"
expect last_of(12, "2025-03-10") == "2026-03-09"
expect last_of(12, "2027-03-01") == "2028-02-29"

test "months end on the last day of one that has no such day" {
  expect last_of(18, each("2024-08-29", "2024-08-30", "2024-08-31")) == "2026-02-28"
  expect last_of(12, "2024-02-29") == "2025-02-28"
}

test "months that begin on a month's last day aren't counted as a deadline's are" {
  expect last_of(18, "2025-02-28") == "2026-08-27"
  expect last_of(18, "2025-06-30") == "2026-12-29"
}
