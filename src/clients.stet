// The rules that tie one company's record to the others.
import error
import server/saved_state { Tx }
import ./amendment { Cause, Topic }
import ./company { Company, Membership }
import ./cycle { Flaw }
import ./days { Day }
import ./families { has_no_members, new_companies_keep_returns }
import ./lapses { has_lapsed_since }
import ./records { Companies }
import ./review { Findings, reached_by, review_filings }
import ./state { Hold, State }

// How many entries each of a company's lists may have.
const max_entries = 200

// What a change did besides, which the clerk has to be told. `lapsed` has the ids of extensions.
pub data Effects { amendments: Findings, lapsed: List<Text> }

// Saves a change to a company, along with the amendments that it calls for. Fails if it
// contradicts the other companies or the reports.
pub fn save(edit state: State, edit tx: Tx, code: Str, company: Company) -> Effects {
  claim if succeeds and (old state).is_in_step() { state.is_in_step() }
  claim if succeeds and (old state).has_no_overlong_year() { state.has_no_overlong_year() }
  claim if succeeds and (old state).is_linked() { state.is_linked() }
  claim if succeeds {
    every id: Text {
      result.lapsed.has(id) == has_lapsed_since((old state).companies.contents(), state, id)
    }
  }

  before = state.company(code)
  changed = Map.of_pairs([(Text(code), before)])
  check_year_ends(company)
  check_liabilities(state, company)
  check_memberships(state, code, company)
  state.companies.put(code, company)
  proof new_companies_keep_returns(
    state.reports.contents(),
    (old state).companies.contents(),
    state.companies.contents().union(SpecMap.of(changed)),
  )

  // The company may be on either side of a merger.
  check_merger(state, company)
  for absorbed in state.companies.all_with_key(it => it.successor, code).values() {
    check_merger(state, absorbed)
  }

  cause = Cause { company: code, changed: topic(before, company) }
  reached = reached_by(state, changed)
  amendments = review_filings(edit state, edit tx, cause, changed, reached)
  Effects { amendments, lapsed: lapses.caused_by(state, changed, reached) }
}

// Deletes a company and the memberships of its group, and raises or withdraws amendments to
// match. Fails if a record that has to be kept would be left to the next company with its code.
pub fn delete(edit state: State, edit tx: Tx, code: Str) -> Effects {
  claim fails == (old state).is_held(code)
  claim if succeeds { not state.is_held(code) }
  claim if succeeds {
    is_removal(code, (old state).companies.contents(), state.companies.contents())
  }

  claim if succeeds and (old state).is_in_step() { state.is_in_step() }
  claim if succeeds and (old state).is_linked() { state.is_linked() }
  claim if succeeds {
    every id: Text {
      result.lapsed.has(id) == has_lapsed_since((old state).companies.contents(), state, id)
    }
  }

  if state.hold_on(code) is some(hold) { fail error.conflict("{why_kept(hold)}", code: "in_use") }
  before = remove(edit state, code)
  proof new_companies_keep_returns(
    state.reports.contents(),
    (old state).companies.contents(),
    state.companies.contents().union(SpecMap.of(before)),
  )

  cause = Cause { company: code, changed: :deletion }
  reached = reached_by(state, before)
  amendments = review_filings(edit state, edit tx, cause, before, reached)
  Effects { amendments, lapsed: lapses.caused_by(state, before, reached) }
}

spec fn has_left(parent: Str, was: Company, now: Company) -> Bool {
  Company { ..now, memberships: was.memberships } == was
    and now.memberships == was.memberships.filter(each => each.parent != parent)
}

// Whether just that company and the memberships of its group have gone, and all else is as it was.
spec fn is_removal(code: Str, earlier: Companies, later: Companies) -> Bool {
  not later.has(code) and every other: Text {
    if other != code {
      later.has(other) == earlier.has(other)
        and if earlier.get(other) is some(was) and later.get(other) is some(now) {
          has_left(code, was, now)
        }
    }
  }
}

// Returns the company and its members as they were.
fn remove(edit state: State, code: Str) -> Map<Text, Company> {
  claim identical(state, State { ..old state, companies: state.companies })
  claim is_removal(code, (old state).companies.contents(), state.companies.contents())
  claim has_no_members(code, state.companies.contents())
  claim every each: Text {
    (result.get(each) else state.companies.row(each)) == (old state).companies.row(each)
  }

  company = state.company(code)
  var before = state.companies.all_with_key(it => it.parent, code).to_map()
  for member, record in before {
    invariant every each: Text {
      if before.get(each) is some(was) and not _rest.has(each) {
        state.companies.row(each) is some(now) and has_left(code, was, now)
      } else {
        state.companies.row(each) == (old state).companies.row(each)
      }
    }

    memberships = record.memberships.filter(each => each.parent != code)
    state.companies.put(member, Company { ..record, memberships })
  }

  state.companies.remove(code)
  before[code] = company
  before
}

table why_kept(hold: Hold) -> Literal {
  :merger    => "another company has merged into it"
  :filing    => "it has filings, which are kept even if they're voided"
  :extension => "an extension names it, and is kept even if it's revoked"
}

fn topic(before: Company, after: Company) -> Topic {
  if after.life != before.life { return :life }
  if after.liabilities != before.liabilities { return :liability }
  if after.memberships != before.memberships { return :membership }
  :year_end  // Nothing else can reshape a period.
}

fn check_quota(entries: Int) {
  if entries > max_entries {
    fail error.conflict("a company can have at most {max_entries} of those", code: "too_many")
  }
}

table reason_for(flaw: Flaw) -> Literal {
  :nothing_to_lengthen => "a long year needs a year end to drop that isn't a recorded change"
  :year_too_long       => "a year can't be longer than 18 months"
}

fn check_year_ends(company: Company) {
  check_quota(company.year_end_changes.size)
  if company.year_end_changes.any(change => change < company.life.start) {
    fail error.conflict("a year can't end before the incorporation", code: "before_incorporation")
  }

  if company.years().first_flaw() is some(flaw) {
    fail error.conflict("{reason_for(flaw)}", code: "{flaw}")
  }
}

fn check_liabilities(state: State, company: Company) {
  check_quota(company.liabilities.size)
  for at, liability in company.liabilities {
    if not state.reports.has(liability.report) {
      fail error.conflict("there's no such report", code: "unknown_report")
    }

    for earlier in company.liabilities[..at] {
      if earlier.report == liability.report and earlier.span.overlap(liability.span) is not none {
        fail error.conflict("it's already liable on some of those days", code: "overlap")
      }
    }
  }
}

fn check_memberships(state: State, code: Str, company: Company) {
  claim if succeeds {
    every each in company.memberships { state.companies.contents().has(each.parent) }
  }

  check_quota(company.memberships.size)
  for at, membership in company.memberships {
    if not state.companies.has(membership.parent) {
      fail error.conflict("there's no such parent", code: "unknown_company")
    }

    if company.memberships[..at].any(other => other.span.overlap(membership.span) is not none) {
      fail error.conflict("it's already in a group on some of those days", code: "overlap")
    }

    if leads_to(state, membership, code) {
      fail error.conflict("a company can't be above itself in a group", code: "circular_group")
    }
  }
}

// Whether `code` is at or above the membership's parent on any of its days. This ends because the
// saved memberships have no circle on any one day.
fn leads_to(state: State, membership: Membership, code: Str) -> Bool {
  var waiting: List<Membership> = [membership]
  while waiting.pop() is some(link) {
    if link.parent == code { return true }
    for above in state.company(link.parent).memberships {
      if above.span.overlap(link.span) is some(span) { waiting.push(Membership { ..above, span }) }
    }
  }

  false
}

// A successor always outlives what it absorbs, so mergers can't form a circle.
fn check_merger(state: State, company: Company) {
  code = company.merged_into else return
  successor = state.companies.get(code)
    else fail error.conflict("there's no such successor", code: "unknown_company")
  if not successor.life.has(company.life.end + 1) {
    fail error.conflict("a successor has to exist on the day after a merger", code: "no_successor")
  }
}

// Returns the companies that are still in a company's group after its last day, in order of code.
pub fn stranded_members(state: State, code: Str) -> List<Text> {
  last_day = state.company(code).life.end
  state.companies.all_with_key(it => it.parent, code).to_list().filter_map(((member, company)) => {
    is_stranded = company.memberships.any(each => {
      each.parent == code and each.span.overlap(company.life) is some(days) and days.end > last_day
    })

    if is_stranded { Text(member) } else { none }
  })
}

// Returns who has to file a company's returns today: the company, or whoever has absorbed it.
pub fn responsible_for(state: State, code: Str, today: Day) -> Text {
  var responsible: Text = code
  loop {
    company = state.company(responsible)
    if today <= company.life.end { return responsible }
    responsible = company.merged_into else return responsible
  }
}

// Returns a company, and those that it has absorbed and answers for today.
pub fn answered_for_by(state: State, code: Str, today: Day) -> Set<Text> {
  claim result.has(code)

  var found = Set.of([Text(code)]), successors: List<Text> = [code]
  if responsible_for(state, code, today) != code { return found }
  while successors.pop() is some(successor) {
    for (absorbed, company) in state.companies
        .all_with_key(it => it.successor, successor)
        .to_list() {
      if today <= company.life.end { continue }
      found.add(absorbed)
      successors.push(absorbed)
    }
  }

  found
}
