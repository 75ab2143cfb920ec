// Finds the amendments that concern a company as a member of a group.
part proofs/group_amendments

import ./calendar { Calendar }
import ./corrections { asks_for, periods_to_amend }
import ./days { Day, Span }
import ./extension { Target }
import ./filing { Coverage }
import ./proofs/families { are_whole_families, family_is_enough }
import ./records { Records, times_listed }
import ./returns { falls_to_amendment }
import ./roster { Roster, has_day }
import ./state { State }

// Whether this is another company's return, and lists one of `members`.
spec fn is_for_member(state: State, coverage: Coverage, members: Set<Text>) -> Bool {
  opaque
  state.agrees_with(coverage)
    and not members.has(coverage.company)
    and coverage.members.any(share => members.has(share.company))
}

// Returns other companies' filings whose open amendments ask for a return with one of `members`.
pub fn filings_to_amend(state: State, members: Set<Text>, today: Day) -> Set<Text> {
  claim every id: Text {
    every coverage: Coverage {
      if is_for_member(state, coverage, members) and asks_for(state, id, Target.of(coverage)) {
        result.has(id)
      }
    }
  }

  companies = state.families(members.keys())
  var ids = Set<Text>()
  reports = state.reports.all().to_list()
  for done, (report_code, report) in reports {
    invariant every id: Text {
      every coverage: Coverage {
        if is_for_member(state, coverage, members)
            and asks_for(state, id, Target.of(coverage))
            and reports[..done].any(each => each.0 == coverage.report) {
          ids.has(id)
        }
      }
    }

    roster = Roster { report_code, report, companies }
    handed_over = roster.handed_over(members)
    prove every coverage: Coverage {
      if is_for_member(state, coverage, members) and coverage.report == report_code {
        roster.records().is_period(coverage.company, coverage.span, coverage.company)
          and any day in coverage.span.start..=coverage.span.end {
            has_day(handed_over, coverage.company, day)
          }
      }
    } by {
      member_is_in_family(state, roster.records(), coverage, members)
    }

    for filer, days in handed_over {
      invariant every id: Text {
        every coverage: Coverage {
          if is_for_member(state, coverage, members)
              and asks_for(state, id, Target.of(coverage))
              and (reports[..done].any(each => each.0 == coverage.report)
                or (coverage.report == report_code and not _rest.has(coverage.company))) {
            ids.has(id)
          }
        }
      }

      ids.extend(filings_asking_for(state, roster, filer, days, today))
    }
  }

  ids
}

// Returns those of one filer's that ask for a return with any of these days. There can be hundreds,
// so this works out its returns just once.
fn filings_asking_for(
  state: State,
  roster: Roster,
  company: Str,
  days: [Span],
  today: Day,
) -> List<Text> {
  claim every id: Text {
    every span: Span {
      if roster.records().is_period(company, span, company)
          and span.overlaps_any(days)
          and asks_for(state, id, Target { company, report: roster.report_code, span }) {
        result.has(id)
      }
    }
  }

  report = roster.report_code
  filed = contradicted(state, company, report)
  through = filed.map(((_, span)) => span.end).max() else return []
  calendar = Calendar(report, roster.report, roster.companies)
  waiting = periods_to_amend(state, calendar, company, through, today)
    .filter(each => each.overlaps_any(days))
  var ids = List<Text>()
  for at, (id, span) in filed {
    invariant every entry in filed[..at] {
      if waiting.any(each => falls_to_amendment(each, entry.1)) { ids.has(entry.0) }
    }

    if waiting.any(each => falls_to_amendment(each, span)) { ids.push(id) }
  }

  ids
}

// Returns the id and the period of each filing that needs amending.
fn contradicted(state: State, company: Str, report: Str) -> List<(Text, Span)> {
  claim every id: Text {
    if state.filings.row(id) is some(filing)
        and filing.is_by(company, report)
        and filing.standing is :needs_amending(_) {
      result.has((id, filing.coverage.span))
    }
  }

  var found = List<(Text, Span)>()
  for row in state.filings.all_with_key(it => it.filer, (company, report)) {
    invariant every id: Text {
      if state.filings.row(id) is some(filing)
          and filing.is_by(company, report)
          and not _rest.rows_left().has(id)
          and filing.standing is :needs_amending(_) {
        found.has((id, filing.coverage.span))
      }
    }

    (standing, span) = row.read(filing => (filing.standing, filing.coverage.span))
    if standing is :needs_amending(_) { found.push((row.key(), span)) }
  }

  found
}
