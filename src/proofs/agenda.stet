// Why a search of one calendar after another covers the whole office.
part of agenda

proof fn wanted_company_exists(search: Search, state: State, place: Place, span: Span, today: Day) {
  require search.wants(state, place, span, today)
  claim state.companies.contents().has(place.company)

  if state.reports.row(place.report) is some(report) {
    office = Records { report_code: place.report, report, companies: state.companies.contents() }
    prove office.is_liable(place.company, span.start)
  }
}

// A calendar's copy of the companies needn't be in the table's order.
proof fn order_is_ignored(state: State, calendar: Calendar) {
  spec records = calendar.records()
  spec office = Records { ..records, companies: state.companies.contents() }

  require records.companies == office.companies

  claim every code: Text {
    every span: Span {
      every deadline: Day {
        is_outstanding(state, records, code, span, deadline)
          == is_outstanding(state, office, code, span, deadline)
      }
    }
  }

  claim every filer: Text {
    every code: Text {
      every day: Int {
        (records.filer(code, day) == filer) == (office.filer(code, day) == filer)
      }
    }
  }

  returns_are_alike(Side { part: Companies(), is_inside: false }, records, office)
}
