// Puts together one company's returns, for a request that isn't about the whole office.
import ./calendar { Calendar }
import ./company { Company }
import ./days { Day }
import ./filing { Coverage }
import ./grants { Grants }
import ./proofs/families { family_is_enough }
import ./records { Records }
import ./report { Report }
import ./returns { Return, returns_of }
import ./state { State }

// A report, and all the companies that can affect one company's periods. A Calendar only borrows
// those, so something has to hold them.
pub type Family { report_code: Text, report: Report, companies: Map<Text, Company> }

pub spec fn Family.records(self) -> Records {
  Records { report_code: @report_code, report: @report, companies: SpecMap.of(@companies) }
}

// The company and the report have to be on record.
pub fn Family.new(state: State, code: Str, report_code: Str) -> Family {
  claim result.records().report_code == report_code

  // The company has the same returns here as in a calendar of the whole office.
  claim every coverage: Coverage {
    if coverage.company == code and coverage.report == report_code {
      result.records().has_return(coverage) == state.agrees_with(coverage)
    }
  }

  report = state.report(report_code)
  companies = state.families([code])
  proof family_is_enough(
    Records { report_code, report, companies: state.companies.contents() },
    SpecMap.of(companies),
  )

  Family { report_code, report, companies }
}

pub fn Family.calendar(self) -> Calendar {
  claim identical(result.records(), @records())

  Calendar(@report_code, @report, @companies)
}

// Does what `returns_of` does, and looks up the company's extensions itself.
pub fn own_returns(
  state: State,
  calendar: Calendar,
  code: Str,
  through: Day,
  today: Day,
) -> List<Return> {
  grants = Grants(state, calendar.roster.report_code, [code])
  returns_of(state, calendar, grants, code, through, today)
}
