// Why the status that `assess` gives is the one that the stored filings call for.
part of returns

// Whether a return has the status that these filings give it.
spec fn follows_from(each: Return, filings: [OnFile], today: Day) -> Bool {
  is_filed =
    filings.any(filing => filing.span == each.span and filing.status is not :needs_amending)
  match each.status {
    :due | :missed => each.filing is none
      and not is_filed
      and (each.status is :due) == (today <= each.deadline.current)
      and not filings.any(
        filing => filing.span.contains(each.span) and filing.status is :needs_amending
      )
    :needs_amending => not is_filed
      and filings.any(
        filing => each.filing == filing.id
          and filing.span.contains(each.span)
          and filing.status is :needs_amending
      )
    :amended => filings.any(
      filing => each.filing == filing.id and filing.span == each.span and filing.status is :amended
    )
    :filed | :filed_late => filings.any(
      filing => each.filing == filing.id
        and filing.span == each.span
        and filing.status is :filed_on(day)
        and (each.status is :filed) == (day <= each.deadline.current)
    )
  }
}

// Whether `filings` has just what `on_file` makes of a company's filings of one report.
spec fn are_on_file(state: State, company: Str, report: Str, filings: [OnFile]) -> Bool {
  (every each in filings {
    state.filings.row(each.id) is some(filing)
      and filing.is_by(company, report)
      and on_file(each.id, filing) == each
  })
    and every id: Text {
      if state.filings.row(id) is some(filing)
          and filing.is_by(company, report)
          and on_file(id, filing) is some(each) {
        filings.has(each)
      }
    }
}

proof fn status_is_right(
  state: State,
  target: Target,
  each: Return,
  today: Day,
  filings: [OnFile],
) {
  require are_on_file(state, target.company, target.report, filings)
  require follows_from(each, filings, today), each.span == target.span
  claim has_right_status(state, target, each, today)
}
