// Why the schedules of a change's families show all that it made lapse.
part of lapses

// Whether the companies that a change removed have left no members or extensions.
pub spec fn leaves_nothing(state: State, change: CompanyChange) -> Bool {
  every code: Text {
    if change.before.has(code) and not state.companies.contents().has(code) {
      has_no_members(code, state.companies.contents()) and not state.is_held(code)
    }
  }
}

spec fn is_extended(state: State, target: Target) -> Bool {
  any id: Text { extends(state, id, target.company, target.report) }
}

spec fn are_right(reshaped: Reshaped, earlier: Companies, state: State) -> Bool {
  every target: Target {
    if reshaped.get((target.company, target.report)) is some((was, now)) {
      was.is_period(target.span) == applies(target, state.reports.contents(), earlier)
        and now.is_period(target.span)
          == applies(target, state.reports.contents(), state.companies.contents())
    }
  }
}

proof fn families_are_enough(
  state: State,
  change: CompanyChange,
  earlier: Records,
  later: Records,
) {
  spec all = state.companies.contents()
  spec was = change.office_before(state)

  require leaves_nothing(state, change), change.has_its_reach(state)
  require later.companies == SpecMap.of(change.reached)
  require state.reports.row(later.report_code) == later.report
  require earlier.report_code == later.report_code, earlier.report == later.report
  require earlier.companies == later.companies.union(SpecMap.of(change.before))

  claim every target: Target {
    if target.report == later.report_code and later.companies.has(target.company) {
      applies(target, state.reports.contents(), was)
          == earlier.is_period(target.company, target.span, target.company)
        and applies(target, state.reports.contents(), all)
          == later.is_period(target.company, target.span, target.company)
    }
  }

  claim every target: Target {
    if target.report == later.report_code
        and is_lost(was, state, target)
        and is_extended(state, target) {
      later.companies.has(target.company)
        and (change.before.has(target.company) or later.report.consolidated)
    }
  }

  office = Records { ..later, companies: all }
  family_is_enough(office, later.companies)
  family_is_enough(Records { ..earlier, companies: was }, earlier.companies)
  change_stays_in_family(office, later.companies, SpecMap.of(change.before))
}

proof fn reshaped_is_enough(reshaped: Reshaped, earlier: Companies, state: State) {
  require are_right(reshaped, earlier, state)
  require every target: Target {
    if is_lost(earlier, state, target) and is_extended(state, target) {
      reshaped.has((target.company, target.report))
    }
  }

  claim every id: Text {
    has_dropped(state, id, reshaped) == has_lapsed_since(earlier, state, id)
  }
}
