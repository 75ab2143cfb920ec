// Compares filings with the calendar after a change, and raises or withdraws their amendments.
import server/saved_state { Tx }
import ./amendment { Amendment, Cause }
import ./calendar { Calendar }
import ./company_change { CompanyChange }
import ./days { Span }
import ./filing { Coverage, Filing, Standing, stamp }
import ./proofs/families { change_stays_in_family, family_is_enough, has_no_members }
import ./records { Records, is_return }
import ./state { State, predate }

// Whether a filing's standing has to change, given whether it fits the calendar.
table is_out_of_step(standing: Standing, is_fitting: Bool) -> Bool {
  :current           | false => true
  :needs_amending(_) | true  => true
  _                  | _     => false
}

// Whether this is what the company has to file for one of its own `periods`.
fn fits(coverage: Coverage, calendar: Calendar, code: Str, periods: Set<Span>) -> Bool {
  proved require every span: Span {
    if periods.has(span) { calendar.records().is_period(code, span, code) }
  }

  claim if result { calendar.records().has_return(coverage) }

  periods.has(coverage.span) and calendar.coverage(code, coverage.span) == coverage
}

fn out_of_step_for(
  state: State,
  change: CompanyChange,
  calendar: Calendar,
  code: Str,
) -> List<Text> {
  proved require change.has_its_reach(state)
  claim every id: Text {
    if state.filings.row(id) is some(filing) and filing.is_by(code, calendar.roster.report_code) {
      if filing.standing is :current and not calendar.records().has_return(filing.coverage) {
        result.has(id)
      }
    }
  }

  claim every id in result {
    state.filings.row(id) is some(filing)
      and filing.is_by(code, calendar.roster.report_code)
      and (filing.standing is :current
        or (filing.standing is :needs_amending(_)
          and calendar.records().has_return(filing.coverage)
          and predate(state.companies.contents(), filing.coverage.members, id)))
  }

  filings =
    state.filings.all_with_key(it => it.filer, (code, calendar.roster.report_code)).to_list()
  prove every entry in filings {
    state.filings.row(entry.0) == entry.1 and entry.1.is_by(code, calendar.roster.report_code)
  }

  prove every id: Text {
    if state.filings.row(id) is some(filing) and filing.is_by(code, calendar.roster.report_code) {
      any entry in filings { entry.0 == id }
    }
  }

  last_start = filings.map(((_, filing)) => filing.coverage.span.start).max() else return []
  periods = Set.of(calendar.own_periods(code, last_start))
  var ids = List<Text>()
  for at, (id, filing) in filings {
    invariant every entry in filings[..at] {
      if entry.1.standing is :current and not calendar.records().has_return(entry.1.coverage) {
        ids.has(entry.0)
      }
    }

    if not is_out_of_step(filing.standing, fits(filing.coverage, calendar, code, periods)) {
      continue
    }

    // What was filed for a deleted member doesn't count for the next company with its code.
    if filing.standing is :current or not state.lists_deleted_member(id, filing, change) {
      ids.push(id)
    }
  }

  ids
}

// Whether the companies that a change removed have left no members or filings.
spec fn are_cleanly_removed(state: State, change: CompanyChange) -> Bool {
  every code: Text {
    if change.before.has(code) and not state.companies.contents().has(code) {
      has_no_members(code, state.companies.contents()) and not state.has_filings(code)
    }
  }
}

// Whether a current filing agreed with the records before a change, and no longer does. It says
// nothing of a removal that `State.rules` refuses anyway.
spec fn is_newly_contradicted(state: State, id: Str, change: CompanyChange) -> Bool {
  are_cleanly_removed(state, change)
    and state.filings.row(id) is some(filing)
    and filing.standing is :current
    and is_return(filing.coverage, state.reports.contents(), change.office_before(state))
    and not state.agrees_with(filing.coverage)
}

spec fn may_change_standing(state: State, id: Str) -> Bool {
  filing = state.filings.row(id) else return false
  filing.standing is :current
    or (filing.standing is :needs_amending(_)
      and state.agrees_with(filing.coverage)
      and predate(state.companies.contents(), filing.coverage.members, id))
}

// Returns the filings whose standing is wrong after a change.
pub fn out_of_step(state: State, change: CompanyChange) -> Set<Text> {
  proved require change.has_its_reach(state)

  // It has each current filing that the change has contradicted, anywhere in the office.
  claim every id: Text {
    if is_newly_contradicted(state, id, change) { result.has(id) }
  }

  // One that needs amending is only there if it agrees with the records again, and has no deleted
  // member.
  claim every id: Text {
    if result.has(id) { may_change_standing(state, id) }
  }

  var ids = Set<Text>()
  reports = state.reports.all().to_list()
  for done, (report_code, report) in reports {
    invariant every id: Text {
      if ids.has(id) { may_change_standing(state, id) }
    }

    invariant every id: Text {
      if is_newly_contradicted(state, id, change)
          and reports[..done].any(((each, _)) => state.filings.row(id)?.coverage.report == each) {
        ids.has(id)
      }
    }

    spec office = Records { report_code, report, companies: state.companies.contents() }
    proof family_is_enough(office, SpecMap.of(change.reached))
    proof if are_cleanly_removed(state, change) {
      change_stays_in_family(office, SpecMap.of(change.reached), SpecMap.of(change.before))
    }

    spec earlier_ids = ids
    calendar = Calendar(report_code, report, change.reached)
    for filer, _ in change.reached {
      invariant every id: Text {
        if ids.has(id) { may_change_standing(state, id) }
      }

      invariant every id: Text {
        if earlier_ids.has(id) { ids.has(id) }
      }

      invariant every id: Text {
        if is_newly_contradicted(state, id, change)
            and state.filings.row(id) is some(filing)
            and filing.coverage.report == report_code
            and not _rest.has(filing.coverage.company) {
          ids.has(id)
        }
      }

      if change.may_alter(filer, report) {
        ids.extend(out_of_step_for(state, change, calendar, filer))
      }
    }
  }

  ids
}

spec fn is_restated(state: State, id: Str, later: Filing?) -> Bool {
  earlier = state.filings.row(id) else return later is none
  later is some(filing)
    and filing.coverage == earlier.coverage
    and (filing == earlier
      or filing.standing is not :current
      or predate(state.companies.contents(), filing.coverage.members, id))
}

// The ids of the amendments that one change affected.
pub data Findings { raised: List<Text> = [], withdrawn: List<Text> = [] }

pub fn review_filings(
  edit state: State,
  edit tx: Tx,
  change: CompanyChange,
  cause: Cause,
) -> Findings {
  proved require change.has_its_reach(state)
  claim identical(state.reports, old state.reports)
    and identical(state.companies, old state.companies)
  claim every id: Text {
    if state.filings.row(id) is some(filing) and filing.standing is :current {
      state.agrees_with(filing.coverage)
        or ((old state).filings.row(id) == filing
          and not is_newly_contradicted(old state, id, change))
    }
  }

  // It changes only standings, and makes no filing current that lists a deleted member.
  claim every id: Text { is_restated(old state, id, state.filings.row(id)) }

  var findings = Findings {}
  ids = out_of_step(state, change)
  for id in ids {
    invariant every each: Text { is_restated(old state, each, state.filings.row(each)) }
    invariant every each: Text {
      if _rest.has(each) { state.filings.row(each) == (old state).filings.row(each) }
    }

    invariant every each: Text {
      if state.filings.row(each) is some(row) and row.standing is :current {
        (old state).agrees_with(row.coverage)
          or _rest.has(each)
          or ((old state).filings.row(each) == row
            and not is_newly_contradicted(old state, each, change))
      }
    }

    var filing = state.filing(id)
    if filing.standing is :needs_amending(amendment) {
      state.withdraw(amendment, stamp(tx))
      findings.withdrawn.push(amendment)
      filing.standing = :current
    } else {
      amendment = tx.new_id()
      state.amendments.insert(amendment, Amendment { filing: id, cause, raised: stamp(tx) })
      findings.raised.push(amendment)
      filing.standing = :needs_amending(amendment)
    }

    state.filings.put(id, filing)
  }

  findings
}
