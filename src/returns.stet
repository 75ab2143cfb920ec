// Where each return stands: its deadline, and whether it was filed. A return is a period that a
// company files for itself, and for any members of its group.
import ./calendar { Calendar }
import ./days { Day, Span }
import ./state { State }

pub type Status = due | missed | filed | filed_late

pub data Return { span: Span, deadline: Day, status: Status, filing: Text? }

// As much of a filing as a return's status depends on.
data OnFile { id: Text, span: Span, filed_on: Day }

fn assess(span: Span, deadline: Day, today: Day, filings: [OnFile]) -> Return {
  claim result.span == span and result.deadline == deadline

  // A return can't drop off the lists without a filing.
  spec is_unfiled = not filings.any(filing => filing.span == span)
  claim (result.status is :due) == (is_unfiled and today <= deadline)
  claim (result.status is :missed) == (is_unfiled and today > deadline)

  if filings.first_where(filing => filing.span == span) is some(filing) {
    status: Status = if filing.filed_on > deadline { :filed_late } else { :filed }
    return Return { span, deadline, status, filing: filing.id }
  }

  Return { span, deadline, status: if today > deadline { :missed } else { :due }, filing: none }
}

// Returns a company's returns whose periods begin on or before `through`, in order.
pub fn returns_of(
  state: State,
  calendar: Calendar,
  code: Str,
  through: Day,
  today: Day,
) -> List<Return> {
  filings = state.filings.all_with_key(it => it.filer, (code, calendar.report_code)).map(row => {
    row.read(filing => {
      OnFile { id: row.key(), span: filing.coverage.span, filed_on: filing.submission.filed_on }
    })
  })

  calendar.own_periods(code, through)
    .map(span => assess(span, calendar.report.ordinary_deadline(span.end), today, filings))
}
