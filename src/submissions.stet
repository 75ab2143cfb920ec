// Records that a return was filed, or that a filing was amended or voided.
import error
import server/saved_state { Tx }
import ./amendment { Amendment }
import ./corrections { corrections }
import ./days { Day, Span }
import ./extension { Target }
import ./filing { Coverage, Filing, Retraction, Share, Stamp, Submission }
import ./own_returns { Family, own_returns }
import ./returns { covers, is_accounted_for, is_unfiled }
import ./state { State }

// The clerk says exactly what the return covered. So if the calendar has changed since they looked,
// the filing is refused, and isn't taken to cover days that it didn't.
pub fn file(state: State, coverage: Coverage, submission: Submission, today: Day) -> Filing {
  claim if succeeds {
    result == Filing { coverage, submission } and state.agrees_with(coverage)
  }

  Coverage { company, span, .. } = coverage
  state.check_known(company, coverage.report)
  family = Family(state, company, coverage.report)
  calendar = family.calendar()
  named = own_returns(state, calendar, company, span.start, today)
      .last_where(each => each.span == span)
    else fail error.conflict("the company doesn't file for that period", code: "unknown_period")
  if named.status is :needs_amending {
    fail error.conflict("complete its amendment instead", code: "needs_amending")
  }

  if named.filing is not none {
    fail error.conflict("it's already filed", code: "already_filed")
  }

  if coverage != calendar.coverage(company, span) {
    fail error.conflict("those aren't the members that it has to cover", code: "wrong_members")
  }

  if not (span.end <= submission.filed_on <= today) {
    fail error.conflict("it has to be filed between its last day and today", code: "filing_date")
  }

  Filing { coverage, submission }
}

// Completes an amendment, which replaces its filing with its corrections. As in `file`, the clerk
// says what they filed: each return's period and members, in order.
pub fn amend(
  edit state: State,
  edit tx: Tx,
  id: Str,
  filed: [(Span, List<Share>)],
  submission: Submission,
  today: Day,
) -> Amendment {
  var amendment = error.found(state.amendments.get(id))
  if amendment.outcome is not :open { fail error.conflict("it isn't open", code: "not_open") }
  original = state.filing(amendment.filing)
  needed = corrections(state, original, today)
  if filed != needed.map(coverage => (coverage.span, coverage.members)) {
    fail error.conflict("those aren't the returns that it needs", code: "wrong_returns")
  }

  if not (original.submission.filed_on <= submission.filed_on <= today) {
    fail error.conflict("it has to be filed between the original and today", code: "filing_date")
  }

  for coverage in needed {
    state.filings.insert(tx.new_id(), Filing { coverage, submission, amends: amendment.filing })
  }

  state.filings.put(amendment.filing, Filing { ..original, standing: :amended(id) })
  amendment.outcome = :completed(submission)
  state.amendments.put(id, amendment)
  amendment
}

// Takes back a filing that was recorded by mistake, so that its period has to be filed again, or
// amended again if the filing was a correction.
pub fn void(edit state: State, edit tx: Tx, id: Str, retraction: Retraction) -> Filing {
  // A correction's return isn't left due or missed while what we first filed for it stands.
  claim if succeeds
      and (old state).filings.row(id) is some(correction)
      and correction.standing is :current
      and correction.amends is some(amended)
      and (old state).filings.row(amended) is some(original)
      and original.standing is :amended(_) | :needs_amending(_)
      and covers(original, Target.of(correction.coverage)) {
    not is_unfiled(state, Target.of(correction.coverage))
  }

  filing = error.found(state.filings.get(id))
  match filing.standing {
    :current => {}
    :needs_amending(amendment) => state.withdraw(amendment, retraction.recorded)
    :amended(_) | :voided(_) => fail error.conflict("it no longer counts", code: "superseded")
  }

  voided = Filing { ..filing, standing: :voided(retraction) }
  state.filings.put(id, voided)
  if filing.standing is :current
      and filing.amends is some(original)
      and not is_accounted_for(state, Target.of(filing.coverage)) {
    bring_back(edit state, edit tx, original, retraction.recorded)
  }

  voided
}

// If a filing is amended, this gives it a new amendment, with the cause of the one that replaced
// it.
fn bring_back(edit state: State, edit tx: Tx, id: Str, raised: Stamp) {
  filing = state.filing(id)
  :amended(completed) = filing.standing else return
  cause = state.amendments.get(completed)?.cause
    else panic("a filing names an amendment that isn't stored")
  amendment = tx.new_id()
  state.amendments.insert(amendment, Amendment { filing: id, cause, raised })
  state.filings.put(id, Filing { ..filing, standing: :needs_amending(amendment) })
}
