// Why adding a company leaves every return as it was.
import /src/extension { Target }
import /src/filing { Coverage }
import /src/records { Companies, Records, Reports, applies, is_return }
import ./alike { Side, returns_are_alike }

// Whether `later` has the same companies, but for new ones that aren't yet liable or in a group.
pub spec fn only_adds_companies(earlier: Companies, later: Companies) -> Bool {
  every code: Text {
    later.get(code) == earlier.get(code)
      or (not earlier.has(code)
        and later.get(code) is some(new)
        and new.liabilities.is_empty()
        and new.memberships.is_empty())
  }
}

// Adding a company contradicts no filing, and makes no extension lapse.
pub proof fn new_companies_keep_returns(reports: Reports, earlier: Companies, later: Companies) {
  require only_adds_companies(earlier, later)
  claim every coverage: Coverage {
    is_return(coverage, reports, earlier) == is_return(coverage, reports, later)
  } by {
    if reports.get(coverage.report) is some(report) {
      one = Records { report_code: coverage.report, report, companies: earlier }
      returns_are_alike(Side { part: Companies(), is_inside: false }, one, Records {
        ..one,
        companies: later,
      })
    }
  }

  claim every target: Target {
    applies(target, reports, earlier) == applies(target, reports, later)
  } by {
    if reports.get(target.report) is some(report) {
      one = Records { report_code: target.report, report, companies: earlier }
      returns_are_alike(Side { part: Companies(), is_inside: false }, one, Records {
        ..one,
        companies: later,
      })
    }
  }
}
