// Saves a change to a company, if it agrees with the other records.
import error
import ./company { Company }
import ./state { State }

// How many entries each of a company's lists may have.
const max_entries = 200

pub fn save(edit state: State, code: Str, company: Company) {
  check_year_ends(company)
  check_liabilities(state, company)
  state.companies.put(code, company)
}

fn check_quota(entries: Int) {
  if entries > max_entries {
    fail error.conflict("a company can have at most {max_entries} of those", code: "too_many")
  }
}

fn check_year_ends(company: Company) {
  check_quota(company.year_end_changes.size)
  if company.year_end_changes.any(change => change < company.life.start) {
    fail error.conflict("a year can't end before the incorporation", code: "before_incorporation")
  }
}

fn check_liabilities(state: State, company: Company) {
  check_quota(company.liabilities.size)
  for at, liability in company.liabilities {
    if not state.reports.has(liability.report) {
      fail error.conflict("there's no such report", code: "unknown_report")
    }

    for earlier in company.liabilities[..at] {
      if earlier.report == liability.report and earlier.span.overlap(liability.span) is not none {
        fail error.conflict("it's already liable on some of those days", code: "overlap")
      }
    }
  }
}
