// Records that a return was filed.
import error
import ./calendar { Calendar }
import ./days { Day, Span }
import ./filing { Filing, Submission }
import ./returns { returns_of }
import ./state { State }

// How a request names a return. It gives both ends of the period, so that it can't be taken for
// another one if the period has just been reshaped.
pub data ReturnName { company: Text, report: Text, span: Span }

pub fn file(state: State, name: ReturnName, submission: Submission, today: Day) -> Filing {
  report = state.reports.get(name.report)
    else fail error.conflict("there's no such report", code: "unknown_report")
  if not state.companies.has(name.company) {
    fail error.conflict("there's no such company", code: "unknown_company")
  }

  companies = state.families([name.company])
  calendar = Calendar(name.report, report, companies)
  named = returns_of(state, calendar, name.company, name.span.start, today)
      .last_where(each => each.span == name.span)
    else fail error.conflict("the company doesn't file for that period", code: "unknown_period")
  if named.status is :needs_amending {
    fail error.conflict("complete its amendment instead", code: "needs_amending")
  }

  if named.filing is not none {
    fail error.conflict("it's already filed", code: "already_filed")
  }

  if not (name.span.end <= submission.filed_on <= today) {
    fail error.conflict("it has to be filed between its last day and today", code: "filing_date")
  }

  Filing { coverage: calendar.coverage(name.company, name.span), submission }
}
