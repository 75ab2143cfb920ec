// Compares filings with the calendar after a change, and raises or withdraws their amendments.
import server/saved_state { Tx }
import ./amendment { Amendment, Cause }
import ./calendar { Calendar }
import ./company { Company }
import ./filing { Standing, stamp }
import ./state { State }

// Whether a filing's standing has to change, given whether it fits the calendar.
table is_out_of_step(standing: Standing, fits: Bool) -> Bool {
  :current           | false => true
  :needs_amending(_) | true  => true
  _                  | _     => false
}

fn out_of_step_for(state: State, calendar: Calendar, code: Str) -> List<Text> {
  filings =
    state.filings.all_with_key(it => it.filer, (code, calendar.roster.report_code)).to_list()
  last_start = filings.map(((_, filing)) => filing.coverage.span.start).max() else return []
  periods = Set.of(calendar.own_periods(code, last_start))
  filings.filter_map(((id, filing)) => {
    span = filing.coverage.span
    fits = periods.has(span) and calendar.coverage(code, span) == filing.coverage
    if is_out_of_step(filing.standing, fits) { id } else { none }
  })
}

// Returns the filings whose standing is wrong now that the company `code` is no longer as it was
// `before`. Its former parents count too, since it may just have left their families.
pub fn out_of_step(state: State, code: Str, before: Company) -> List<Text> {
  var affected = before.memberships.map(membership => membership.parent)
  affected.push(code)
  companies = state.families(affected)

  var ids = List<Text>()
  for (report_code, report) in state.reports.all().to_list() {
    calendar = Calendar(report_code, report, companies)
    for filer, _ in companies {
      // A change reaches other companies only through a group's returns.
      if filer == code or report.consolidated {
        ids.append(out_of_step_for(state, calendar, filer))
      }
    }
  }

  ids
}

// The ids of the amendments that one change affected.
pub data Findings { raised: List<Text> = [], withdrawn: List<Text> = [] }

pub fn review_filings(edit state: State, edit tx: Tx, cause: Cause, before: Company) -> Findings {
  var findings = Findings {}
  for id in out_of_step(state, cause.company, before) {
    var filing = state.filing(id)
    if filing.standing is :needs_amending(amendment) {
      state.withdraw(amendment, stamp(tx))
      findings.withdrawn.push(amendment)
      filing.standing = :current
    } else {
      amendment = tx.new_id()
      state.amendments.insert(amendment, Amendment { filing: id, cause, raised: stamp(tx) })
      findings.raised.push(amendment)
      filing.standing = :needs_amending(amendment)
    }

    state.filings.put(id, filing)
  }

  findings
}
