// These tests break each rule in `State.rules` on purpose. The routes never do, so nothing else
// would notice if a rule were weakened or removed.

import ./company { Liability }
import ./days { Span }
import ./filing { Coverage, Stamp, Submission }
import ./samples { day, terms }
import ./year_end { december_31 }

// Returns the rule that refuses a partner's edit of `before`, if any does.
fn broken_rule(before: State, make_edit: fn(edit State), role: Int = partner_role) -> Text? {
  var after = copy before, tx = saved_state.fake_tx("pat", Moment.epoch(), role)
  make_edit(edit after)
  saved_state.run_rules(before, after, edit tx)
  "{(try tx.broken_rule).text()}"
}

fn accounts() -> Report {
  Report {
    name: "Accounts",
    frequency: :yearly,
    basis: :financial_year,
    consolidated: true,
    terms: terms(),
  }
}

test "a clerk can't define a report" {
  expect broken_rule(State {}, state => state.reports.put("accounts", accounts()), role: 0)
    == "only a partner defines a report"
}

const year_2026 = Span { start: day("2026-01-01"), end: day("2026-12-31") }

fn with_acme() -> State {
  var state = State {}
  state.reports.put("accounts", accounts())
  state.companies.put("acme", Company {
    name: "Acme",
    life: year_2026,
    first_year_end: december_31,
    liabilities: [Liability { id: "l", report: "accounts", span: year_2026 }],
  })

  state
}

test "a report that's in use keeps its periods" {
  monthly = Report { ..accounts(), frequency: :monthly }
  expect broken_rule(with_acme(), state => state.reports.put("other", monthly)) is none
  expect broken_rule(with_acme(), state => state.reports.put("accounts", monthly))
    == "a report that's in use keeps its periods"
}

const recorded = Stamp { by: "cleo", at: Moment.epoch() }

fn with_filing() -> State {
  var state = with_acme()
  state.filings.put("f", Filing {
    coverage: Coverage { company: "acme", report: "accounts", span: year_2026, members: [] },
    submission: Submission { filed_on: day("2027-01-05"), reference: none, recorded },
  })

  state
}

test "what was filed is never rewritten or deleted" {
  rule = "what was filed is never rewritten or deleted"
  expect broken_rule(with_filing(), state => state.filings.remove("f")) == rule
  expect broken_rule(with_filing(), state => {
    _ = state.filings.update("f", filing => { filing.coverage.span.end -= 1 })
  }) == rule
}

fn close_early(edit state: State) {
  _ = state.companies.update("acme", company => { company.life.end -= 1 })
}

test "a change that contradicts a filing has to raise an amendment" {
  expect broken_rule(with_filing(), state => close_early(edit state))
    == "a change that contradicts a filing marks it for amending"
  expect broken_rule(with_filing(), state => {
    close_early(edit state)
    _ = state.filings.update("f", filing => { filing.standing = :needs_amending("a") })
  }) == "a filing that needs amending has an open amendment"
}

test "there are at most 100 reports" {
  expect broken_rule(State {}, state => for i in 0..100 { state.reports.put("{i}", accounts()) })
    is none
  expect broken_rule(State {}, state => for i in 0..101 { state.reports.put("{i}", accounts()) })
    == "There are too many reports."
}
