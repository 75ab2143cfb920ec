// These tests break each rule in `State.rules` on purpose. The routes never do, so nothing else
// would notice if a rule were weakened or removed.

import ./amendment { Cause, Outcome }
import ./company { Liability, Membership }
import ./days { Span }
import ./extension { ExtensionRule, Target }
import ./filing { Coverage, Retraction, Share, Stamp, Standing, Submission }
import ./samples { day, terms }
import ./year_end { december_31 }

// Returns the rule that refuses a partner's edit of `before`, if any does.
fn broken_rule(before: State, make_edit: fn(edit State), role: Int = partner_role) -> Text? {
  var after = copy before, tx = saved_state.fake_tx("pat", Moment.epoch(), role)
  make_edit(edit after)
  saved_state.run_rules(before, after, edit tx)
  "{(try tx.broken_rule).text()}"
}

fn accounts() -> Report {
  Report {
    name: "Accounts",
    frequency: :yearly,
    basis: :financial_year,
    consolidated: true,
    terms: terms(),
  }
}

test "a clerk can't define a report" {
  expect broken_rule(State {}, state => state.reports.put("accounts", accounts()), role: 0)
    == "only a partner defines a report"
}

const year_2026 = Span { start: day("2026-01-01"), end: day("2026-12-31") }

fn with_acme() -> State {
  var state = State {}
  state.reports.put("accounts", accounts())
  state.companies.put("acme", Company {
    name: "Acme",
    life: year_2026,
    first_year_end: december_31,
    liabilities: [Liability { id: "l", report: "accounts", span: year_2026 }],
  })

  state
}

test "a report that's in use keeps its periods" {
  monthly = Report { ..accounts(), frequency: :monthly }
  expect broken_rule(with_acme(), state => state.reports.put("other", monthly)) is none
  expect broken_rule(with_acme(), state => state.reports.put("accounts", monthly))
    == "a report that's in use keeps its periods"
}

test "a report keeps its long_years only while a company that's liable for it has a long year" {
  split = Report { ..accounts(), long_years: :split }
  var before = with_acme()
  expect broken_rule(before, state => state.reports.put("accounts", split)) is none
  lengthen(edit before, "2027-03-31")
  expect broken_rule(before, state => state.reports.put("accounts", split))
    == "a report that's in use keeps its periods"
}

test "a long year drops a year end, and has at most 18 months" {
  expect broken_rule(with_acme(), state => lengthen(edit state, "2027-06-30")) is none
  expect broken_rule(with_acme(), state => lengthen(edit state, each("2026-12-31", "2027-07-01")))
    == "a long year drops a year end, and has at most 18 months"
}

fn lengthen(edit state: State, date: Str) {
  _ = state.companies.update("acme", company => {
    company.year_end_changes.push(day(date))
    company.lengthened.push(day(date))
  })
}

const recorded = Stamp { by: "cleo", at: Moment.epoch() }
const submission = Submission { filed_on: day("2027-01-05"), reference: none, recorded }

fn with_filing() -> State {
  var state = with_acme()
  state.filings.put("f", Filing {
    coverage: Coverage { company: "acme", report: "accounts", span: year_2026, members: [] },
    submission,
  })

  state
}

test "what was filed is never rewritten or deleted" {
  rule = "what was filed is never rewritten or deleted"
  expect broken_rule(with_filing(), state => state.filings.remove("f")) == rule
  expect broken_rule(with_filing(), state => {
    _ = state.filings.update("f", filing => { filing.coverage.span.end -= 1 })
  }) == rule
}

test "a return has just one current filing" {
  state = with_filing()
  again = state.filing("f")
  expect state.filings.has_conflict("g", each(again, Filing { ..again, amends: "e" }))
  expect not state.filings.has_conflict("g", Filing { ..again, standing: :needs_amending("a") })
}

fn close_early(edit state: State) {
  _ = state.companies.update("acme", company => { company.life.end -= 1 })
}

test "a change that contradicts a filing has to raise an amendment" {
  expect broken_rule(with_filing(), state => close_early(edit state))
    == "a change that contradicts a filing marks it for amending"
  expect broken_rule(with_filing(), state => {
    close_early(edit state)
    set_standing(edit state, :needs_amending("a"))
  }) == "a filing and its amendment agree"
}

test "a change to several companies is checked against the filings of each" {
  var before = with_filing()
  other = each("able", "zeta")
  before.companies.put(other, before.company("acme"))
  expect broken_rule(before, state => {
    _ = state.companies.update(other, company => { company.name = "Other" })
    close_early(edit state)
  }) == "a change that contradicts a filing marks it for amending"
}

const cause = Cause { company: "acme", changed: :life }

// Acme has closed early, so its filing "f" has the open amendment "a".
fn with_amendment() -> State {
  var state = with_filing()
  close_early(edit state)
  state.amendments.put("a", Amendment { filing: "f", cause, raised: recorded })
  set_standing(edit state, :needs_amending("a"))
  state
}

fn set_standing(edit state: State, standing: Standing) {
  _ = state.filings.update("f", filing => { filing.standing = standing })
}

fn set_outcome(edit state: State, outcome: Outcome) {
  _ = state.amendments.update("a", amendment => { amendment.outcome = outcome })
}

fn complete(edit state: State) {
  set_standing(edit state, :amended("a"))
  set_outcome(edit state, :completed(submission))
}

const mistake = Retraction { reason: "A mistake.", recorded }

test "only a partner voids a filing" {
  expect broken_rule(with_filing(), state => set_standing(edit state, :voided(mistake))) is none
  expect broken_rule(with_filing(), state => set_standing(edit state, :voided(mistake)), role: 0)
    == "only a partner voids a filing"
}

// The amendment "a" has replaced "f" with the correction "g".
fn with_correction() -> State {
  var state = with_amendment()
  complete(edit state)
  state.filings.put("g", Filing { ..with_filing().filing("f"), amends: "f" })
  state
}

fn void_correction(edit state: State) {
  _ = state.filings.update("g", filing => { filing.standing = :voided(mistake) })
}

fn bring_back(edit state: State) {
  state.amendments.put("b", Amendment { filing: "f", cause, raised: recorded })
  set_standing(edit state, :needs_amending("b"))
}

fn void_and_bring_back(edit state: State) {
  void_correction(edit state)
  bring_back(edit state)
}

test "a voided filing stays voided" {
  rule = "a voided filing stays voided"
  var voided = with_correction()
  set_standing(edit voided, :voided(mistake))
  expect broken_rule(voided, state => set_standing(edit state, :current)) == rule
  expect broken_rule(voided, void_and_bring_back) == rule
}

test "an amended filing comes back only when a partner voids its correction" {
  rule = "an amended filing comes back only when its correction is voided"
  expect broken_rule(with_correction(), void_and_bring_back) is none
  expect broken_rule(with_correction(), void_and_bring_back, role: 0)
    == "only a partner voids a filing"
  expect broken_rule(with_correction(), bring_back) == rule
  expect broken_rule(with_correction(), state => {
    if each(false, true) { void_correction(edit state) }
    set_standing(edit state, :current)
  }) == rule

  // It has to be this filing's correction, and a current one.
  var other = with_correction()
  correction = other.filing("g")
  other.filings.put(
    "g",
    each(
      Filing { ..correction, amends: "e" },
      Filing { ..correction, standing: :needs_amending("c") },
    ),
  )
  expect broken_rule(other, void_and_bring_back) == rule
}

test "a filing and its amendment change together" {
  rule = "a filing and its amendment agree"
  expect broken_rule(with_amendment(), state => complete(edit state), role: 0) is none
  for standing in [Standing.current, :amended("a"), :needs_amending("b"), :voided(mistake)] {
    expect broken_rule(with_amendment(), state => set_standing(edit state, standing)) == rule
  }

  for outcome in [Outcome.withdrawn(recorded), :completed(submission)] {
    expect broken_rule(with_amendment(), state => set_outcome(edit state, outcome)) == rule
  }

  expect broken_rule(with_amendment(), state => {
    set_outcome(edit state, :completed(submission))
    set_standing(edit state, each(Standing.current, Standing.voided(mistake)))
  }) == rule

  expect broken_rule(with_filing(), state => set_standing(edit state, :amended("a"))) == rule
  expect broken_rule(with_amendment(), state => {
    state.amendments.put("b", Amendment { filing: each("f", "unknown"), cause, raised: recorded })
  }) == rule
}

test "a correction is filed only by completing an amendment" {
  correction = Filing { ..with_filing().filing("f"), amends: "f" }
  expect broken_rule(with_amendment(), state => {
    complete(edit state)
    state.filings.put("g", correction)
  }) is none

  var completed = with_amendment()
  complete(edit completed)
  for before in [with_amendment(), completed] {
    expect broken_rule(before, state => state.filings.put("g", correction))
      == "a correction is filed only by completing an amendment"
  }
}

test "an amendment begins open, ends once, and is kept" {
  rule = "an amendment begins open, ends once, and is kept"
  expect broken_rule(with_amendment(), state => state.amendments.remove("a")) == rule
  expect broken_rule(with_amendment(), state => {
    _ = state.amendments.update("a", amendment => { amendment.cause.company = "other" })
  }) == rule

  withdrawn = Amendment { filing: "f", cause, raised: recorded, outcome: :withdrawn(recorded) }
  expect broken_rule(with_filing(), state => state.amendments.put("a", withdrawn)) == rule

  var ended = with_filing()
  ended.amendments.put("a", withdrawn)
  expect broken_rule(ended, state => set_outcome(edit state, :open)) == rule
}

// Its accounts are due on 2027-01-20, and can be extended by ten days.
fn extendable() -> State {
  var state = with_acme()
  _ = state.reports.update("accounts", report => {
    report.terms.extensions = ExtensionRule { max_days: 10 }
  })

  state
}

fn extend(edit state: State, until: Str) {
  grant = Grant {
    target: Target { company: "acme", report: "accounts", span: year_2026 },
    until: day(until),
  }

  state.extensions.put("e", Extension {
    grants: [grant],
    requested_on: 0,
    reason: "A flood.",
    recorded,
  })
}

test "an extension is no longer than its report allows" {
  rule = "an extension is no longer than its report allows"
  expect broken_rule(extendable(), state => extend(edit state, each("2027-01-21", "2027-01-30")))
    is none
  for until in ["2027-01-20", "2027-01-31"] {
    expect broken_rule(extendable(), state => extend(edit state, until)) == rule
  }

  expect broken_rule(with_acme(), state => extend(edit state, "2027-01-21")) == rule
}

fn set_revoked(edit state: State, revoked: Retraction?) {
  _ = state.extensions.update("e", extension => { extension.revoked = revoked })
}

test "an extension is only ever revoked, and just once" {
  rule = "an extension is only ever revoked, and just once"
  var extended = with_acme()  // Its report no longer allows any.
  extend(edit extended, "2027-01-25")
  expect broken_rule(extended, state => set_revoked(edit state, mistake)) is none
  expect broken_rule(extended, state => state.extensions.remove("e")) == rule
  expect broken_rule(extended, state => extend(edit state, "2027-01-26")) == rule

  set_revoked(edit extended, mistake)
  expect broken_rule(extended, state => set_revoked(edit state, none)) == rule
}

// A copy of acme that's in its group.
fn member() -> Company {
  membership = Membership { id: "m", parent: "acme", span: year_2026 }
  Company { ..with_acme().company("acme"), memberships: [membership] }
}

test "every parent and successor is on record" {
  rule = "every parent and successor is on record"
  linked = each(member(), Company { ..member(), memberships: [], merged_into: "acme" })
  expect broken_rule(State {}, state => state.companies.put("sub", linked)) == rule
  expect broken_rule(with_acme(), state => state.companies.put("sub", linked)) is none

  var before = with_acme()
  before.companies.put("sub", linked)
  expect broken_rule(before, state => state.companies.remove("acme")) == rule
  expect broken_rule(before, state => state.companies.remove("sub")) is none
}

test "a deleted company leaves no filing or extension" {
  var extended = with_acme()
  extend(edit extended, "2027-01-25")
  expect broken_rule(with_acme(), state => state.companies.remove("acme")) is none
  expect broken_rule(each(with_filing(), extended), state => state.companies.remove("acme"))
    == "a deleted company leaves no filing or extension"
}

// Acme's filing "f" lists its member "sub".
fn with_group_filing() -> State {
  var state = with_filing()
  state.companies.put("sub", member())
  _ = state.filings.update("f", filing => {
    filing.coverage.members.push(Share { company: "sub", span: year_2026 })
  })

  state
}

test "deleting a member has to raise an amendment on its group's filing" {
  expect broken_rule(with_group_filing(), state => state.companies.remove("sub"))
    == "a change that contradicts a filing marks it for amending"
}

// Enters "sub" with this id, and withdraws the amendment of "f".
fn withdraw_for(edit state: State, entry_id: Str) {
  state.companies.put("sub", Company { ..member(), entry_id })
  set_outcome(edit state, :withdrawn(recorded))
  set_standing(edit state, :current)
}

test "a filing for a deleted member is never current again" {
  var before = with_group_filing()
  before.companies.remove("sub")
  before.amendments.put("a", Amendment { filing: "f", cause, raised: recorded })
  set_standing(edit before, :needs_amending("a"))
  expect broken_rule(before, state => withdraw_for(edit state, each("", "e"))) is none
  expect broken_rule(before, state => withdraw_for(edit state, "g"))
    == "a filing for a deleted member is never current again"
}

test "there are at most 100 reports" {
  expect broken_rule(State {}, state => for i in 0..100 { state.reports.put("{i}", accounts()) })
    is none
  expect broken_rule(State {}, state => for i in 0..101 { state.reports.put("{i}", accounts()) })
    == "There are too many reports."
}
