// The rules on companies. They're proved, apart from two things that are only checked: that a long
// year drops a year end, and the limit on their number.
part of state

fn company_rules(before: State, after: State, edit tx: Tx) {
  companies = after.companies

  // `has_no_overlong_year` is the part of this that's proved.
  sound_years = companies.all_changes(before.companies, (_, _, new_company) => {
    company = new_company else return true
    company.years().first_flaw() is none
  })

  tx.guard_rule("a long year drops a year end, and has at most 18 months", sound_years)

  // A link can be broken by saving the company at one end, or by removing the one at the other.
  // This is proved as `is_linked`.
  are_linked = companies.all_changes(before.companies, (code, _, new_company) => {
    company = new_company
      else return companies.count_by(it => it.parent, code) == 0
        and companies.count_by(it => it.successor, code) == 0
    company.memberships.all(membership => companies.has(membership.parent))
      and (company.merged_into.map(successor => companies.has(successor)) else true)
  })

  tx.guard_rule("every parent and successor is on record", are_linked)

  leaves_nothing = companies.all_changes(before.companies, (code, _, new_company) => {
    new_company is not none or after.hold_on(code) is none
  })

  kept_nothing_left =
    tx.keeps_rule("a deleted company leaves no filing or extension", leaves_nothing)
  proved require kept_nothing_left

  tx.guard_rule(
    "there are at most 5,000 companies",
    companies.size() <= max_companies,
    message: "There are too many companies.",
  )
}

pub spec fn State.has_no_overlong_year(self) -> Bool {
  every code: Text {
    if @companies.row(code) is some(company) { company.years().has_no_overlong_year() }
  }
}

// Whether every parent and successor is on record.
pub spec fn State.is_linked(self) -> Bool {
  every code: Text {
    if @companies.row(code) is some(company) {
      (every each in company.memberships { @companies.contents().has(each.parent) })
        and if company.merged_into is some(successor) { @companies.contents().has(successor) }
    }
  }
}
