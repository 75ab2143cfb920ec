// The office's lists of what's due and what was missed, across all of its clients.
import ./calendar { Calendar }
import ./clients { responsible_for }
import ./days { Day, Span }
import ./returns { Status, returns_of }
import ./state { State }

// Where a return comes in a list. No two returns have the same place.
pub data Place { deadline: Day, company: Text, report: Text, start: Day }
pub Place is Ordered

pub data Item { place: Place, span: Span, responsible: Text }

pub data Search {
  status: Status,
  through: Day,    // the latest deadline
  company: Text?,  // Its list also has the returns of the companies that it has absorbed.
  report: Text?,
  after: Place?,
  limit: Size,
}

// Returns the first returns that the search finds, earliest deadline first.
pub fn find(state: State, search: Search, today: Day) -> List<Item> {
  companies = state.companies.all().to_map()
  filers = companies.keys()
    .map(code => (code, responsible_for(state, code, today)))
    .filter(
      ((code, responsible)) => search.company is none
        or search.company == code
        or search.company == responsible
    )

  var items = List<Item>(), through = search.through
  for (report_code, report) in state.reports.all().to_list() {
    if search.report is some(wanted) and wanted != report_code { continue }
    calendar = Calendar(report_code, report, companies)
    for (company, responsible) in filers {
      // No period begins after its deadline, so this leaves none out.
      for each in returns_of(state, calendar, company, through, today) {
        deadline = each.deadline.current
        if each.status != search.status or deadline > through { continue }
        place = Place { deadline, company, report: report_code, start: each.span.start }

        if search.after is some(after) and place <= after { continue }
        items.push(Item { place, span: each.span, responsible })
      }

      // Once the page is full, nothing with a later deadline can get onto it.
      if items.size > 2 * search.limit {
        keep_first(edit items, search.limit)
        if items.last() is some(last) { through = last.place.deadline }
      }
    }
  }

  keep_first(edit items, search.limit)
  items
}

fn keep_first(edit items: List<Item>, limit: Size) {
  items.sort_with((one, other) => one.place < other.place)
  items.truncate(limit)
}
