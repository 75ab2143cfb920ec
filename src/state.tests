// These tests break each rule in `State.rules` on purpose. The routes never do, so nothing else
// would notice if a rule were weakened or removed.

import ./company { Liability }
import ./days { Span }
import ./samples { day, terms }
import ./year_end { december_31 }

// Returns the rule that refuses a partner's edit of `before`, if any does.
fn broken_rule(before: State, make_edit: fn(edit State), role: Int = partner_role) -> Text? {
  var after = copy before, tx = saved_state.fake_tx("pat", Moment.epoch(), role)
  make_edit(edit after)
  saved_state.run_rules(before, after, edit tx)
  "{(try tx.broken_rule).text()}"
}

fn accounts() -> Report {
  Report {
    name: "Accounts",
    frequency: :yearly,
    basis: :financial_year,
    consolidated: true,
    terms: terms(),
  }
}

test "a clerk can't define a report" {
  expect broken_rule(State {}, state => state.reports.put("accounts", accounts()), role: 0)
    == "only a partner defines a report"
}

const year_2026 = Span { start: day("2026-01-01"), end: day("2026-12-31") }

fn with_acme() -> State {
  var state = State {}
  state.reports.put("accounts", accounts())
  state.companies.put("acme", Company {
    name: "Acme",
    life: year_2026,
    first_year_end: december_31,
    liabilities: [Liability { id: "l", report: "accounts", span: year_2026 }],
  })

  state
}

test "a report that's in use keeps its periods" {
  monthly = Report { ..accounts(), frequency: :monthly }
  expect broken_rule(with_acme(), state => state.reports.put("other", monthly)) is none
  expect broken_rule(with_acme(), state => state.reports.put("accounts", monthly))
    == "a report that's in use keeps its periods"
}
