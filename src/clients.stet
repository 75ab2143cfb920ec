// Saves and deletes companies, and does all that such a change calls for.
import error
import server/saved_state { Tx }
import ./amendment { Cause, Topic }
import ./company { Company }
import ./company_change { CompanyChange }
import ./company_checks { check_liabilities, check_memberships, check_merger, check_year_ends }
import ./lapses { has_lapsed_since, leaves_nothing }
import ./proofs/families { has_no_members }
import ./proofs/new_companies { new_companies_keep_returns }
import ./records { Companies }
import ./review { Findings, review_filings }
import ./state { Hold, State }

// What a change did besides, which the clerk has to be told. `lapsed` has the ids of extensions.
pub data Effects { amendments: Findings, lapsed: List<Text> }

// Saves a change to a company, along with the amendments that it calls for. Fails if it
// contradicts the other companies or the reports.
pub fn save(edit state: State, edit tx: Tx, code: Str, company: Company) -> Effects {
  claim if succeeds and (old state).is_in_step() { state.is_in_step() }
  claim if succeeds and (old state).has_no_overlong_year() { state.has_no_overlong_year() }
  claim if succeeds and (old state).is_linked() { state.is_linked() }
  claim if succeeds {
    every id: Text {
      result.lapsed.has(id) == has_lapsed_since((old state).companies.contents(), state, id)
    }
  }

  before = state.company(code)
  check_year_ends(company)
  check_liabilities(state, company)
  check_memberships(state, code, company)
  state.companies.put(code, company)

  // The company may be on either side of a merger.
  check_merger(state, company)
  for absorbed in state.companies.all_with_key(it => it.successor, code).values() {
    check_merger(state, absorbed)
  }

  change = CompanyChange(state, Map.of_pairs([(Text(code), before)]))
  proof new_companies_keep_returns(
    state.reports.contents(),
    (old state).companies.contents(),
    change.office_before(state),
  )
  follow_up(edit state, edit tx, change, Cause { company: code, changed: topic(before, company) })
}

// Deletes a company and the memberships of its group, and raises or withdraws amendments to
// match. Fails if a record that has to be kept would be left to the next company with its code.
pub fn delete(edit state: State, edit tx: Tx, code: Str) -> Effects {
  claim fails == (old state).is_held(code)
  claim if succeeds { not state.is_held(code) }
  claim if succeeds {
    is_removal(code, (old state).companies.contents(), state.companies.contents())
  }

  claim if succeeds and (old state).is_in_step() { state.is_in_step() }
  claim if succeeds and (old state).is_linked() { state.is_linked() }
  claim if succeeds {
    every id: Text {
      result.lapsed.has(id) == has_lapsed_since((old state).companies.contents(), state, id)
    }
  }

  if state.hold_on(code) is some(hold) { fail error.conflict("{why_kept(hold)}", code: "in_use") }
  before = remove(edit state, code)
  change = CompanyChange(state, before)
  proof new_companies_keep_returns(
    state.reports.contents(),
    (old state).companies.contents(),
    change.office_before(state),
  )
  follow_up(edit state, edit tx, change, Cause { company: code, changed: :deletion })
}

// Raises and withdraws the amendments that a change calls for, and finds what it has made lapse.
fn follow_up(edit state: State, edit tx: Tx, change: CompanyChange, cause: Cause) -> Effects {
  proved require change.has_its_reach(state) and leaves_nothing(state, change)

  amendments = review_filings(edit state, edit tx, change, cause)
  Effects { amendments, lapsed: lapses.caused_by(state, change) }
}

spec fn has_left(parent: Str, was: Company, now: Company) -> Bool {
  Company { ..now, memberships: was.memberships } == was
    and now.memberships == was.memberships.filter(each => each.parent != parent)
}

// Whether just that company and the memberships of its group have gone, and all else is as it was.
spec fn is_removal(code: Str, earlier: Companies, later: Companies) -> Bool {
  not later.has(code) and every other: Text {
    if other != code {
      later.has(other) == earlier.has(other)
        and if earlier.get(other) is some(was) and later.get(other) is some(now) {
          has_left(code, was, now)
        }
    }
  }
}

// Returns the company and its members as they were.
fn remove(edit state: State, code: Str) -> Map<Text, Company> {
  claim identical(state, State { ..old state, companies: state.companies })
  claim is_removal(code, (old state).companies.contents(), state.companies.contents())
  claim has_no_members(code, state.companies.contents())
  claim every each: Text {
    (result.get(each) else state.companies.row(each)) == (old state).companies.row(each)
  }

  company = state.company(code)
  var before = state.companies.all_with_key(it => it.parent, code).to_map()
  for member, record in before {
    invariant every each: Text {
      if before.get(each) is some(was) and not _rest.has(each) {
        state.companies.row(each) is some(now) and has_left(code, was, now)
      } else {
        state.companies.row(each) == (old state).companies.row(each)
      }
    }

    memberships = record.memberships.filter(each => each.parent != code)
    state.companies.put(member, Company { ..record, memberships })
  }

  state.companies.remove(code)
  before[code] = company
  before
}

table why_kept(hold: Hold) -> Literal {
  :merger    => "another company has merged into it"
  :filing    => "it has filings, which are kept even if they're voided"
  :extension => "an extension names it, and is kept even if it's revoked"
}

fn topic(before: Company, after: Company) -> Topic {
  if after.life != before.life { return :life }
  if after.liabilities != before.liabilities { return :liability }
  if after.memberships != before.memberships { return :membership }
  :year_end  // Nothing else can reshape a period.
}
