// Checks a company's record against itself, the other companies and the reports.
import error
import ./company { Company, Membership }
import ./cycle { Flaw }
import ./state { State }

// How many entries each of a company's lists may have.
const max_entries = 200

fn check_quota(entries: Int) {
  if entries > max_entries {
    fail error.conflict("a company can have at most {max_entries} of those", code: "too_many")
  }
}

table reason_for(flaw: Flaw) -> Literal {
  :nothing_to_lengthen => "a long year needs a year end to drop that isn't a recorded change"
  :year_too_long       => "a year can't be longer than 18 months"
}

pub fn check_year_ends(company: Company) {
  check_quota(company.year_end_changes.size)
  if company.year_end_changes.any(change => change < company.life.start) {
    fail error.conflict("a year can't end before the incorporation", code: "before_incorporation")
  }

  if company.years().first_flaw() is some(flaw) {
    fail error.conflict("{reason_for(flaw)}", code: "{flaw}")
  }
}

pub fn check_liabilities(state: State, company: Company) {
  check_quota(company.liabilities.size)
  for at, liability in company.liabilities {
    if not state.reports.has(liability.report) {
      fail error.conflict("there's no such report", code: "unknown_report")
    }

    for earlier in company.liabilities[..at] {
      if earlier.report == liability.report and earlier.span.overlap(liability.span) is not none {
        fail error.conflict("it's already liable on some of those days", code: "overlap")
      }
    }
  }
}

pub fn check_memberships(state: State, code: Str, company: Company) {
  claim if succeeds {
    every each in company.memberships { state.companies.contents().has(each.parent) }
  }

  check_quota(company.memberships.size)
  for at, membership in company.memberships {
    if not state.companies.has(membership.parent) {
      fail error.conflict("there's no such parent", code: "unknown_company")
    }

    if company.memberships[..at].any(other => other.span.overlap(membership.span) is not none) {
      fail error.conflict("it's already in a group on some of those days", code: "overlap")
    }

    if leads_to(state, membership, code) {
      fail error.conflict("a company can't be above itself in a group", code: "circular_group")
    }
  }
}

// Whether `code` is at or above the membership's parent on any of its days. This ends because the
// saved memberships have no circle on any one day.
fn leads_to(state: State, membership: Membership, code: Str) -> Bool {
  var waiting: List<Membership> = [membership]
  while waiting.pop() is some(link) {
    if link.parent == code { return true }
    for above in state.company(link.parent).memberships {
      if above.span.overlap(link.span) is some(span) { waiting.push(Membership { ..above, span }) }
    }
  }

  false
}

// A successor always outlives what it absorbs, so mergers can't form a circle.
pub fn check_merger(state: State, company: Company) {
  code = company.merged_into else return
  successor = state.companies.get(code)
    else fail error.conflict("there's no such successor", code: "unknown_company")
  if not successor.life.has(company.life.end + 1) {
    fail error.conflict("a successor has to exist on the day after a merger", code: "no_successor")
  }
}
