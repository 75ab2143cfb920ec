// Where each return stands: its deadline, and whether it was filed. A return is a period that a
// company files for itself, and for any members of its group.
part proofs/returns

import ./calendar { Calendar }
import ./days { Day, Span }
import ./extension { Deadline, Target }
import ./filing { Filing }
import ./grants { Grants, is_deadline_of }
import ./records { Records }
import ./state { State }

pub type Status = due | missed | filed | filed_late | needs_amending | amended

pub data Return { span: Span, deadline: Deadline, status: Status, filing: Text? }

// As much of a filing as a return's status depends on.
data OnFile { id: Text, span: Span, status: OnFileStatus }
type OnFileStatus = filed_on(Day) | needs_amending | amended

// Returns none for a filing that no longer counts.
fn on_file(id: Str, filing: Filing) -> OnFile? {
  status: OnFileStatus = match filing.standing {
    :current if filing.amends is not none => :amended
    :current => :filed_on(filing.submission.filed_on)
    :needs_amending(_) => :needs_amending
    :amended(_) | :voided(_) => return none
  }

  OnFile { id, span: filing.coverage.span, status }
}

// Whether the return for `span` is left to the amendment of a contradicted filing of `filed`. It is
// if it lies within that, or has only grown at its start. Any other has to be filed as usual.
pub fn falls_to_amendment(span: Span, filed: Span) -> Bool {
  filed.contains(span) or filed.end == span.end
}

fn assess(span: Span, deadline: Deadline, today: Day, filings: [OnFile]) -> Return {
  claim result.span == span and result.deadline == deadline

  // A return is due or missed unless it was filed, or a filing that needs amending holds it back.
  claim follows_from(result, filings, today)

  for filing in filings {
    if filing.span != span { continue }
    status: Status = match filing.status {
      :filed_on(day) => if day > deadline.current { :filed_late } else { :filed }
      :amended => :amended
      :needs_amending => continue
    }

    return Return { span, deadline, status, filing: filing.id }
  }

  for filing in filings {
    if falls_to_amendment(span, filing.span) and filing.status is :needs_amending {
      return Return { span, deadline, status: :needs_amending, filing: filing.id }
    }
  }

  Return {
    span,
    deadline,
    status: if today > deadline.current { :missed } else { :due },
    filing: none,
  }
}

// Whether this is the current filing of just that period.
pub spec fn files(state: State, id: Str, target: Target) -> Bool {
  state.filings.row(id) is some(filing)
    and filing.is_by(target.company, target.report)
    and filing.standing is :current
    and filing.coverage.span == target.span
}

// Whether a filing has every day of that period, or the same last day.
pub spec fn covers(filing: Filing, target: Target) -> Bool {
  filing.is_by(target.company, target.report)
    and (filing.coverage.span.contains(target.span) or filing.coverage.span.end == target.span.end)
}

spec fn covers_until_amended(state: State, id: Str, target: Target) -> Bool {
  state.filings.row(id) is some(filing)
    and filing.standing is :needs_amending(_)
    and covers(filing, target)
}

pub spec fn is_unfiled(state: State, target: Target) -> Bool {
  every id: Text {
    not files(state, id, target) and not covers_until_amended(state, id, target)
  }
}

// Whether a company has a return for `span` that nobody has filed, and this is its deadline.
pub spec fn is_outstanding(
  state: State,
  records: Records,
  code: Str,
  span: Span,
  deadline: Day,
) -> Bool {
  opaque
  target = Target { company: code, report: records.report_code, span }
  records.is_period(code, span, code)
    and is_unfiled(state, target)
    and records.report.ordinary_deadline(span.end) returns _
    and is_deadline_of(state, records.report, target, Deadline {
      ordinary: records.report.ordinary_deadline(span.end),
      current: deadline,
      times_extended: 0,
    })
}

// Whether a return's status and filing are the ones that the stored filings give it.
pub spec fn has_right_status(state: State, target: Target, each: Return, today: Day) -> Bool {
  opaque
  id = each.filing
    else return each.status == (if today <= each.deadline.current { :due } else { :missed })
      and is_unfiled(state, target)

  filing = state.filings.row(id) else return false
  if files(state, id, target) {
    if filing.amends is not none { return each.status is :amended }
    return each.status
      == if filing.submission.filed_on <= each.deadline.current { :filed } else { :filed_late }
  }

  each.status is :needs_amending
    and covers_until_amended(state, id, target)
    and every other: Text { not files(state, other, target) }
}

// Returns a company's returns whose periods begin on or before `through`, in order.
pub fn returns_of(
  state: State,
  calendar: Calendar,
  grants: Grants,
  code: Str,
  through: Day,
  today: Day,
) -> List<Return> {
  proved require grants.has_all_to(state, code, calendar.roster.report_code)
  claim every each in result { calendar.records().is_period(code, each.span, code) }
  claim every day: Int {
    if day <= through {
      result.count(each => each.span.has(day))
        == if calendar.records().filer(code, day) == code { 1 } else { 0 }
    }
  }

  // An extension moves only the deadlines that it names, and never makes one earlier.
  claim every each in result {
    is_deadline_of(
      state,
      calendar.roster.report,
      Target { company: code, report: calendar.roster.report_code, span: each.span },
      each.deadline,
    )
  }

  claim every each in result {
    calendar.roster.report.ordinary_deadline(each.span.end) returns _
      and each.deadline.ordinary == calendar.roster.report.ordinary_deadline(each.span.end)
  }

  // One that nobody filed is due until its deadline, and missed after it.
  claim every each in result {
    has_right_status(
      state,
      Target { company: code, report: calendar.roster.report_code, span: each.span },
      each,
      today,
    )
  }

  periods = calendar.own_periods(code, through)
  if periods.is_empty() { return [] }

  report = calendar.roster.report_code
  filings = all_on_file(state, code, report)
  returns = periods.map(span => {
    target = Target { company: code, report, span }
    each = assess(span, grants.deadline(calendar.roster.report, target), today, filings)
    proof status_is_right(state, target, each, today, filings)
    each
  })

  prove every day: Int {
    returns.count(each => each.span.has(day)) == periods.count(span => span.has(day))
  }

  returns
}

// Returns those that nobody has filed, and whose deadlines are on or before `through`.
pub fn outstanding(
  state: State,
  calendar: Calendar,
  grants: Grants,
  code: Str,
  through: Day,
  today: Day,
) -> List<Return> {
  proved require grants.has_all_to(state, code, calendar.roster.report_code)
  claim every each in result {
    is_outstanding(state, calendar.records(), code, each.span, each.deadline.current)
      and each.deadline.current <= through
      and each.status == if today <= each.deadline.current { :due } else { :missed }
  }

  claim every span: Span {
    every deadline: Day {
      if deadline <= through and is_outstanding(state, calendar.records(), code, span, deadline) {
        any each in result { each.span == span and each.deadline.current == deadline }
      }
    }
  }

  // No period begins after its deadline, so this leaves none out.
  var found = returns_of(state, calendar, grants, code, through, today)
  prove every each in found {
    tells_if_outstanding(state, calendar.records(), code, each, today)
  } by {
    return_tells(state, calendar.records(), code, each, today)
  }

  prove every span: Span {
    every deadline: Day {
      if deadline <= through and is_outstanding(state, calendar.records(), code, span, deadline) {
        any each in found { each.span == span }
      }
    }
  } by {
    // The period begins by `through`, so it was cut.
    prove span.end <= deadline
    prove calendar.records().filer(code, span.start) == code

    // The return that has its first day is the same period.
    period_is_found(calendar.records(), code, span, found)
  }

  found.retain(each => each.status is :due | :missed and each.deadline.current <= through)
  found
}

// Whether a return has a current filing, or is left to an amendment. If not, it's due or missed.
pub fn is_accounted_for(state: State, target: Target) -> Bool {
  claim result == not is_unfiled(state, target)

  all_on_file(state, target.company, target.report).any(filing => match filing.status {
    :filed_on(_) | :amended => filing.span == target.span
    :needs_amending => falls_to_amendment(target.span, filing.span)
  })
}

fn all_on_file(state: State, company: Str, report: Str) -> List<OnFile> {
  claim are_on_file(state, company, report, result)

  var filings = List<OnFile>()
  for row in state.filings.all_with_key(it => it.filer, (company, report)) {
    invariant every each in filings {
      state.filings.row(each.id) is some(filing)
        and filing.is_by(company, report)
        and on_file(each.id, filing) == each
    }

    invariant every id: Text {
      if _rest.rows_left().get(id) is some(left) {
        state.filings.row(id) == left and left.is_by(company, report)
      }
    }

    invariant every id: Text {
      if state.filings.row(id) is some(filing)
          and filing.is_by(company, report)
          and not _rest.rows_left().has(id)
          and on_file(id, filing) is some(each) {
        filings.has(each)
      }
    }

    if row.read(filing => on_file(row.key(), filing)) is some(each) { filings.push(each) }
  }

  filings
}
