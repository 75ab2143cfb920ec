const rule = ExtensionRule { max_days: 30, max_count: 2 }
const extended_once = Deadline { ordinary: 100, current: 110, times_extended: 1 }

expect refusal(rule, extended_once, 110, each(111, 130)) is none
expect refusal(none, extended_once, 110, 120) == :not_extendable
expect refusal(rule, extended_once, 110, 110) == :not_later
expect refusal(rule, extended_once, 110, 131) == :too_long
expect refusal(ExtensionRule { max_days: 30 }, extended_once, 110, 120) == :too_often
expect refusal(rule, extended_once, 111, 120) == :requested_late
expect refusal(ExtensionRule { ..rule, after_deadline: true }, extended_once, 111, 120) is none

test "the latest extension wins, in any order, unless the ordinary deadline is later" {
  target = Target { company: "acme", report: "vat", span: Span { start: 1, end: 90 } }
  grants = [Grant { target, until: 130 }, Grant { target, until: 110 }]
  expect extended_deadline(target, 100, grants) == 130
  expect extended_deadline(target, 140, grants) == 140
  expect extended_deadline(Target { ..target, span: Span { start: 2, end: 90 } }, 100, grants)
    == 100
}
