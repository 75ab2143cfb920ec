// Records that a return was filed.
import error
import ./calendar { Calendar }
import ./days { Day }
import ./filing { Coverage, Filing, Submission }
import ./returns { returns_of }
import ./state { State }

// The clerk says exactly what the return covered. So if the calendar has changed since they looked,
// the filing is refused, and isn't taken to cover days that it didn't.
pub fn file(state: State, coverage: Coverage, submission: Submission, today: Day) -> Filing {
  Coverage { company, span, .. } = coverage
  report = state.reports.get(coverage.report)
    else fail error.conflict("there's no such report", code: "unknown_report")
  if not state.companies.has(company) {
    fail error.conflict("there's no such company", code: "unknown_company")
  }

  companies = state.families([company])
  calendar = Calendar(coverage.report, report, companies)
  named = returns_of(state, calendar, company, span.start, today)
      .last_where(each => each.span == span)
    else fail error.conflict("the company doesn't file for that period", code: "unknown_period")
  if named.status is :needs_amending {
    fail error.conflict("complete its amendment instead", code: "needs_amending")
  }

  if named.filing is not none {
    fail error.conflict("it's already filed", code: "already_filed")
  }

  if coverage != calendar.coverage(company, span) {
    fail error.conflict("those aren't the members that it has to cover", code: "wrong_members")
  }

  if not (span.end <= submission.filed_on <= today) {
    fail error.conflict("it has to be filed between its last day and today", code: "filing_date")
  }

  Filing { coverage, submission }
}
