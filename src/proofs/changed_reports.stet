// Why a change that's allowed to a report leaves every return as it was.
import /src/filing { Coverage }
import /src/records { Companies, Records, Reports, is_return }
import ./alike { Side, returns_are_alike }

pub spec fn is_unused(report: Str, companies: Companies) -> Bool {
  every code: Text {
    if companies.get(code) is some(company) {
      every each in company.liabilities { each.report != report }
    }
  }
}

pub spec fn has_no_long_years(report: Str, companies: Companies) -> Bool {
  every code: Text {
    if companies.get(code) is some(company) and not company.lengthened.is_empty() {
      every each in company.liabilities { each.report != report }
    }
  }
}

// Changing reports contradicts no filing, if each keeps its periods or has nobody liable for it.
pub proof fn changed_reports_keep_returns(earlier: Reports, later: Reports, companies: Companies) {
  require every code: Text {
    if earlier.get(code) is some(report) {
      later.get(code) is some(changed)
        and (changed.has_periods_of(report) or is_unused(code, companies))
        and (changed.long_years == report.long_years or has_no_long_years(code, companies))
    }
  }

  claim every coverage: Coverage {
    if is_return(coverage, earlier, companies) { is_return(coverage, later, companies) }
  } by {
    if earlier.get(coverage.report) is some(report)
        and later.get(coverage.report) is some(changed) {
      one = Records { report_code: coverage.report, report, companies }
      if changed.has_periods_of(report) {
        returns_are_alike(Side { part: Companies(), is_inside: false }, one, Records {
          ..one,
          report: changed,
        })
      } else {
        prove not one.is_liable(coverage.company, coverage.span.start)
      }
    }
  }
}
