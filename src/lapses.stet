// Finds the extensions that a change to a company has made lapse, by reshaping their periods.
part proofs/lapses

import ./company_change { CompanyChange }
import ./extension { Target }
import ./grants { extends, extensions_of }
import ./proofs/families { change_stays_in_family, family_is_enough, has_no_members }
import ./records { Companies, Records, applies }
import ./roster { Roster }
import ./schedule { Schedule }
import ./state { State }

// Whether a target applied while the companies were as `earlier`, and no longer does.
spec fn is_lost(earlier: Companies, state: State, target: Target) -> Bool {
  applies(target, state.reports.contents(), earlier)
    and not applies(target, state.reports.contents(), state.companies.contents())
}

// Whether the extension `id` isn't revoked, and has a deadline that has lapsed since then.
pub spec fn has_lapsed_since(earlier: Companies, state: State, id: Str) -> Bool {
  state.extensions.row(id) is some(extension)
    and extension.revoked is none
    and any grant in extension.grants { is_lost(earlier, state, grant.target) }
}

// Returns the extensions that a change has made lapse, oldest first.
pub fn caused_by(state: State, change: CompanyChange) -> List<Text> {
  spec was = change.office_before(state)
  proved require leaves_nothing(state, change)
  proved require change.has_its_reach(state)
  claim every id: Text { result.has(id) == has_lapsed_since(was, state, id) }

  earlier = change.reached_before()
  reports = state.reports.all().to_list()

  // One extension can name a thousand deadlines, so first find the few schedules that changed.
  var reshaped = Reshaped()
  for done, (report_code, report) in reports {
    invariant are_right(reshaped, was, state)
    invariant every target: Target {
      if is_lost(was, state, target)
          and is_extended(state, target)
          and reports[..done].any(each => each.0 == target.report) {
        reshaped.has((target.company, target.report))
      }
    }

    (old_roster, roster) = (
      Roster { report_code, report, companies: earlier },
      Roster { report_code, report, companies: change.reached },
    )
    proof families_are_enough(state, change, old_roster.records(), roster.records())
    for code, _ in change.reached {
      invariant are_right(reshaped, was, state)
      invariant every target: Target {
        if is_lost(was, state, target)
            and is_extended(state, target)
            and (reports[..done].any(each => each.0 == target.report)
              or (target.report == report_code and not _rest.has(target.company))) {
          reshaped.has((target.company, target.report))
        }
      }

      if not change.may_alter(code, report) { continue }
      if state.extensions.count_by(it => it.in_force, (code, report_code)) == 0 { continue }
      (old_schedule, schedule) = (Schedule(old_roster, code), Schedule(roster, code))
      if old_schedule != schedule { reshaped[(code, report_code)] = (old_schedule, schedule) }
    }
  }

  prove every target: Target {
    if is_lost(was, state, target) { state.reports.row(target.report) is not none }
  }

  proof reshaped_is_enough(reshaped, was, state)
  ids_in(state, reshaped)
}

// The schedules of some companies and reports, before a change and after it.
type Reshaped = Map<(Text, Text), (Schedule, Schedule)>

spec fn drops(reshaped: Reshaped, target: Target) -> Bool {
  reshaped.get((target.company, target.report)) is some((was, now))
    and was.is_period(target.span)
    and not now.is_period(target.span)
}

spec fn has_dropped(state: State, id: Str, reshaped: Reshaped) -> Bool {
  state.extensions.row(id) is some(extension)
    and extension.revoked is none
    and any grant in extension.grants { drops(reshaped, grant.target) }
}

// Returns the unrevoked extensions that name a period which these schedules have lost.
fn ids_in(state: State, reshaped: Reshaped) -> List<Text> {
  claim every id: Text { result.has(id) == has_dropped(state, id, reshaped) }

  ids = extensions_of(state, reshaped.keys())
  prove every id: Text {
    if has_dropped(state, id, reshaped) { ids.has(id) }
  }

  var found = List<Text>()
  for id in ids {
    invariant every each: Text {
      found.has(each) == (has_dropped(state, each, reshaped) and not _rest.has(each))
    }

    has_lapsed = state.extension(id).grants.any(grant => {
      Target { company, report, span } = grant.target
      reshaped.get((company, report)) is some((was, now)) and was.has(span) and not now.has(span)
    })

    if has_lapsed { found.push(id) }
  }

  found.sorted()
}
