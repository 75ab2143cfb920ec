import ./samples { day }

fn due(period_end: Str, rule: DeadlineRule) -> Text { "{date_of(rule.after(day(period_end)))}" }

expect due("2026-03-31", DeadlineRule {}) == "2026-03-31"
expect due("2026-03-31", DeadlineRule { days: 20 }) == "2026-04-20"
expect due("2026-06-30", DeadlineRule { months: 1, days: 7 }) == "2026-08-07"
expect due("2026-02-28", DeadlineRule { months: 9 }) == "2026-11-30"
expect due("2026-04-05", DeadlineRule { months: 9 }) == "2027-01-05"
expect due("2027-12-30", DeadlineRule { months: 2 }) == "2028-02-29"

test "only a rule that says so moves a weekend's deadline to Monday" {
  expect due("2026-09-30", DeadlineRule { months: 1 }) == "2026-10-31"
  (days, expected) =
    each((30, "2026-10-30"), (31, "2026-11-02"), (32, "2026-11-02"), (33, "2026-11-02"))
  expect due("2026-09-30", DeadlineRule { days, skips_weekend: true }) == expected
}
