// These tests break each rule in `State.rules` on purpose. The routes never do, so nothing else
// would notice if a rule were weakened or removed.

import ./samples { terms }

// Returns the rule that refuses a clerk's edit of `before`, if any does.
fn broken_rule(before: State, make_edit: fn(edit State)) -> Text? {
  var after = copy before, tx = saved_state.fake_tx("cleo", Moment.epoch())
  make_edit(edit after)
  saved_state.run_rules(before, after, edit tx)
  "{(try tx.broken_rule).text()}"
}

fn accounts() -> Report {
  Report {
    name: "Accounts",
    frequency: :yearly,
    basis: :financial_year,
    consolidated: true,
    terms: terms(),
  }
}

test "a clerk can't define a report" {
  expect broken_rule(State {}, state => state.reports.put("accounts", accounts()))
    == "only a partner defines a report"
}
