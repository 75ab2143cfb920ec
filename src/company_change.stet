// A change that has just been made to some companies, and how far its effects can go.
import ./company { Company }
import ./proofs/families { are_whole_families }
import ./records { Companies }
import ./report { Report }
import ./state { State }

pub type CompanyChange {
  // The companies that it edited or removed, as they were.
  pub readonly before: Map<Text, Company>,

  // The companies whose returns it can have reached, as they are now.
  pub readonly reached: Map<Text, Company>,
}

// `state` already has the change.
pub fn CompanyChange.new(state: State, take before: Map<Text, Company>) -> CompanyChange {
  claim identical(result.before, old before) and result.has_its_reach(state)

  reached = state.families(affected_by(state, before))
  CompanyChange { before, reached }
}

// Those of the changed companies that are still on record. Their former parents count too, since
// they may just have left those families.
fn affected_by(state: State, before: Map<Text, Company>) -> List<Text> {
  claim every code: Text {
    if before.get(code) is some(company) {
      (result.has(code) or not state.companies.contents().has(code))
        and every each in company.memberships { result.has(each.parent) or before.has(each.parent) }
    }
  }

  var codes = Set<Text>()
  for code, company in before {
    invariant every done: Text {
      if before.get(done) is some(record) and not _rest.has(done) {
        codes.has(done) and every each in record.memberships { codes.has(each.parent) }
      }
    }

    codes.add(code)
    codes.extend(company.memberships.map(membership => membership.parent))
  }

  codes.keys().filter(code => state.companies.has(code) or not before.has(code))
}

// Whether `reached` has the whole families, past and present, of the companies in `before`.
pub spec fn CompanyChange.has_its_reach(self, state: State) -> Bool {
  (part, all) = (SpecMap.of(@reached), state.companies.contents())
  are_whole_families(part, all) and every code: Text {
    if @before.get(code) is some(company) {
      (part.has(code) or not all.has(code))
        and every each in company.memberships { part.has(each.parent) or @before.has(each.parent) }
    }
  }
}

// All of the office's companies, as they were before the change.
pub spec fn CompanyChange.office_before(self, state: State) -> Companies {
  state.companies.contents().union(SpecMap.of(@before))
}

// Returns the companies that it reached or removed, as they were.
pub fn CompanyChange.reached_before(self) -> Map<Text, Company> {
  claim SpecMap.of(result) == SpecMap.of(@reached).union(SpecMap.of(@before))

  var earlier = copy @reached
  for code, company in @before {
    invariant every each: Text {
      earlier.get(each)
        == if @before.has(each) and not _rest.has(each) {
          @before.get(each)
        } else {
          @reached.get(each)
        }
    }

    earlier[code] = company
  }

  earlier
}

// Whether it can have altered the returns of a company that it reached. It alters those of the
// companies that it didn't edit only through a group's returns.
pub fn CompanyChange.may_alter(self, code: Str, report: Report) -> Bool {
  @before.has(code) or report.consolidated
}
