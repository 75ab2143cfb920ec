// What follows from a closure or a merger: who answers for the company, and whom it leaves behind.
import ./days { Day }
import ./state { State }

// Returns the companies that are still in a company's group after its last day, in order of code.
pub fn stranded_members(state: State, code: Str) -> List<Text> {
  last_day = state.company(code).life.end
  state.companies.all_with_key(it => it.parent, code).to_list().filter_map(((member, company)) => {
    is_stranded = company.memberships.any(each => {
      each.parent == code and each.span.overlap(company.life) is some(days) and days.end > last_day
    })

    if is_stranded { Text(member) } else { none }
  })
}

// Returns who has to file a company's returns today: the company, or whoever has absorbed it.
pub fn responsible_for(state: State, code: Str, today: Day) -> Text {
  var responsible: Text = code
  loop {
    company = state.company(responsible)
    if today <= company.life.end { return responsible }
    responsible = company.merged_into else return responsible
  }
}

// Returns a company, and those that it has absorbed and answers for today.
pub fn answered_for_by(state: State, code: Str, today: Day) -> Set<Text> {
  claim result.has(code)

  var found = Set.of([Text(code)]), successors: List<Text> = [code]
  if responsible_for(state, code, today) != code { return found }
  while successors.pop() is some(successor) {
    for (absorbed, company) in state.companies
        .all_with_key(it => it.successor, successor)
        .to_list() {
      if today <= company.life.end { continue }
      found.add(absorbed)
      successors.push(absorbed)
    }
  }

  found
}
