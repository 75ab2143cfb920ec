// Why the status that `assess` gives is the one that the stored filings call for.
part of returns

// Whether this filing needs amending, and has every day of `span` or the same last day. It's
// spelled out, so that `follows_from` doesn't depend on the code's `falls_to_amendment`.
spec fn OnFile.holds_back(self, span: Span) -> Bool {
  @status is :needs_amending and (@span.contains(span) or @span.end == span.end)
}

// Whether a return has the status that these filings give it.
spec fn follows_from(each: Return, filings: [OnFile], today: Day) -> Bool {
  is_filed =
    filings.any(filing => filing.span == each.span and filing.status is not :needs_amending)
  match each.status {
    :due | :missed => each.filing is none
      and not is_filed
      and (each.status is :due) == (today <= each.deadline.current)
      and not filings.any(filing => filing.holds_back(each.span))
    :needs_amending => not is_filed
      and filings.any(filing => each.filing == filing.id and filing.holds_back(each.span))
    :amended => filings.any(
      filing => each.filing == filing.id and filing.span == each.span and filing.status is :amended
    )
    :filed | :filed_late => filings.any(
      filing => each.filing == filing.id
        and filing.span == each.span
        and filing.status is :filed_on(day)
        and (each.status is :filed) == (day <= each.deadline.current)
    )
  }
}

// Whether `filings` has just what `on_file` makes of a company's filings of one report.
spec fn are_on_file(state: State, company: Str, report: Str, filings: [OnFile]) -> Bool {
  (every each in filings {
    state.filings.row(each.id) is some(filing)
      and filing.is_by(company, report)
      and on_file(each.id, filing) == each
  })
    and every id: Text {
      if state.filings.row(id) is some(filing)
          and filing.is_by(company, report)
          and on_file(id, filing) is some(each) {
        filings.has(each)
      }
    }
}

proof fn status_is_right(
  state: State,
  target: Target,
  each: Return,
  today: Day,
  filings: [OnFile],
) {
  require are_on_file(state, target.company, target.report, filings)
  require follows_from(each, filings, today), each.span == target.span
  claim has_right_status(state, target, each, today)
}

// Whether a return is due or missed just if it's outstanding, and then has that deadline.
spec fn tells_if_outstanding(
  state: State,
  records: Records,
  code: Str,
  each: Return,
  today: Day,
) -> Bool {
  if each.status is not :due | :missed {
    return every deadline: Day {
      not is_outstanding(state, records, code, each.span, deadline)
    }
  }

  (each.status is :due) == (today <= each.deadline.current)
    and is_outstanding(state, records, code, each.span, each.deadline.current)
    and every deadline: Day {
      if is_outstanding(state, records, code, each.span, deadline) {
        deadline == each.deadline.current
      }
    }
}

proof fn return_tells(state: State, records: Records, code: Str, each: Return, today: Day) {
  spec target = Target { company: code, report: records.report_code, span: each.span }

  require records.is_period(code, each.span, code), has_right_status(state, target, each, today)
  require is_deadline_of(state, records.report, target, each.deadline)
  require records.report.ordinary_deadline(each.span.end) returns _
  require records.report.ordinary_deadline(each.span.end) == each.deadline.ordinary

  claim tells_if_outstanding(state, records, code, each, today)
}

// Two of a company's periods that share a day are the same one.
pub proof fn period_is_found(records: Records, code: Str, span: Span, found: [Return]) {
  require records.is_period(code, span, code)
  require every each in found { records.is_period(code, each.span, code) }
  require found.count(each => each.span.has(span.start)) == 1
  claim any each in found { each.span == span }
}
