// The office's lists of what's due and what was missed, across all of its clients.
part proofs/agenda

import ./calendar { Calendar }
import ./days { Day, Span }
import ./grants { Grants }
import ./proofs/alike { Side, returns_are_alike }
import ./records { Companies, Records }
import ./returns { Status, is_outstanding, outstanding }
import ./state { State }
import ./succession { answered_for_by, responsible_for }

// Where a return comes in a list. No two returns have the same place.
pub data Place { deadline: Day, company: Text, report: Text, start: Day }
pub Place is Ordered

pub data Item { place: Place, span: Span, responsible: Text }

pub data Search {
  status: Status,
  through: Day,  // the latest deadline
  // Its list has the returns for its days, and for those of all that it answers for.
  company: Text?,
  report: Text?,
  after: Place?,
  limit: Size,
}

// Whether the search is for the whole office, or for a company that has a day in this return,
// whoever files it.
spec fn Search.is_for(self, state: State, place: Place, span: Span) -> Bool {
  opaque
  company = @company else return true
  report = state.reports.row(place.report) else return false
  office = Records { report_code: place.report, report, companies: state.companies.contents() }
  any day in span.start..=span.end { office.filer(company, day) == place.company }
}

// Whether this is a return that nobody has filed, and that belongs on the list after the cursor.
// It leaves out which company the search is for.
spec fn Search.wants(self, state: State, place: Place, span: Span, today: Day) -> Bool {
  report = state.reports.row(place.report) else return false
  office = Records { report_code: place.report, report, companies: state.companies.contents() }
  is_outstanding(state, office, place.company, span, place.deadline)
    and place.start == span.start
    and place.deadline <= @through
    and @status == (if today <= place.deadline { :due } else { :missed })
    and (@report is none or @report == place.report)
    and not (@after is some(after) and place <= after)
}

// Whether a page that's made from these items has the return, or is full before it gets there.
spec fn accounts_for(items: [Item], limit: Size, place: Place, span: Span) -> Bool {
  items.any(item => item.place == place and item.span == span)
    or items.count(item => item.place <= place) >= limit
}

// Which of a report's returns a list has. For a company's, that's those of the `clients` that it
// answers for, and any other that has a day which they've handed over.
type Scope = office | company(clients: Set<Text>, handed_over: Map<Text, List<Span>>)

fn Scope.has_filer(self, filer: Str) -> Bool {
  :company(clients, handed_over) = self else return true
  clients.has(filer) or handed_over.has(filer)
}

fn Scope.has_return(self, filer: Str, span: Span) -> Bool {
  :company(clients, handed_over) = self else return true
  clients.has(filer) or (handed_over.get(filer) is some(days) and span.overlaps_any(days))
}

fn Search.scope(self, state: State, calendar: Calendar, today: Day) -> Scope {
  spec report_code = calendar.roster.report_code
  proved require state.reports.row(report_code) == calendar.roster.report
  proved require calendar.records().companies == state.companies.contents()
  claim every place: Place {
    every span: Span {
      if place.report == report_code and @is_for(state, place, span) {
        result.has_filer(place.company) and result.has_return(place.company, span)
      }
    }
  }

  proof order_is_ignored(state, calendar)
  clients = answered_for_by(state, @company else return :office, today)
  :company(clients, calendar.roster.handed_over(clients))
}

// Returns the first returns that the search finds, earliest deadline first.
pub fn find(state: State, search: Search, today: Day) -> List<Item> {
  claim result.size <= search.limit and is_in_order(result)
  claim every item in result { search.wants(state, item.place, item.span, today) }

  // Nothing is left off the office's list, or off that of any company whose days it's for.
  claim every place: Place {
    every span: Span {
      if search.wants(state, place, span, today) and search.is_for(state, place, span) {
        accounts_for(result, search.limit, place, span)
      }
    }
  }

  companies = state.companies.all().to_map()
  everyone = companies.keys().map(code => (code, responsible_for(state, code, today)))
  var items = List<Item>(), through = search.through
  reports = state.reports.all().to_list()
  for done, (report_code, report) in reports {
    invariant every place: Place {
      every span: Span {
        if search.wants(state, place, span, today)
            and search.is_for(state, place, span)
            and (place.deadline > through or reports[..done].any(each => each.0 == place.report)) {
          accounts_for(items, search.limit, place, span)
        }
      }
    }

    if search.report is some(wanted) and wanted != report_code { continue }
    calendar = Calendar(report_code, report, companies)
    scope = search.scope(state, calendar, today)
    filers = everyone.filter(((code, _)) => scope.has_filer(code))
    prove every code: Text {
      if state.companies.contents().has(code) and scope.has_filer(code) {
        any filer in filers { filer.0 == code }
      }
    }

    grants = Grants(state, report_code, filers.map(((code, _)) => code))
    for at, (company, responsible) in filers {
      invariant every item in items { search.wants(state, item.place, item.span, today) }
      invariant every place: Place {
        every span: Span {
          if search.wants(state, place, span, today)
              and search.is_for(state, place, span)
              and (place.deadline > through
                or reports[..done].any(each => each.0 == place.report)
                or (place.report == report_code
                  and filers[..at].any(each => each.0 == place.company))) {
            accounts_for(items, search.limit, place, span)
          }
        }
      }

      items.append(
        search.items_of(state, calendar, grants, scope, company, responsible, through, today)
      )

      // Once the page is full, nothing with a later deadline can get onto it.
      if items.size > 2 * search.limit {
        keep_first(edit items, search.limit)
        if items.last() is some(last) { through = last.place.deadline }
      }
    }

    prove every place: Place {
      every span: Span {
        if search.wants(state, place, span, today) { state.companies.contents().has(place.company) }
      }
    } by {
      wanted_company_exists(search, state, place, span, today)
    }
  }

  keep_first(edit items, search.limit)
  items
}

// Returns what the search finds of one company's returns, with deadlines up to `through`.
fn Search.items_of(
  self,
  state: State,
  calendar: Calendar,
  grants: Grants,
  scope: Scope,
  company: Str,
  responsible: Str,
  through: Day,
  today: Day,
) -> List<Item> {
  spec report_code = calendar.roster.report_code
  proved require through <= @through and (@report is none or @report == report_code)
  proved require state.reports.row(report_code) == calendar.roster.report
  proved require calendar.records().companies == state.companies.contents()
  proved require grants.has_all_to(state, company, report_code)
  claim every item in result { @wants(state, item.place, item.span, today) }
  claim every place: Place {
    every span: Span {
      if @wants(state, place, span, today)
          and place.deadline <= through
          and place.company == company
          and place.report == report_code
          and scope.has_return(company, span) {
        result.any(item => item.place == place and item.span == span)
      }
    }
  }

  proof order_is_ignored(state, calendar)
  unfiled = outstanding(state, calendar, grants, company, through, today)
  prove every place: Place {
    every span: Span {
      if @wants(state, place, span, today)
          and place.deadline <= through
          and place.company == company
          and place.report == report_code {
        any each in unfiled {
          each.span == span and each.deadline.current == place.deadline and each.status == @status
        }
      }
    }
  }

  unfiled.filter_map(each => {
    place = Place {
      deadline: each.deadline.current,
      company,
      report: calendar.roster.report_code,
      start: each.span.start,
    }

    if each.status != @status or (@after is some(after) and place <= after) { return none }
    if not scope.has_return(company, each.span) { return none }
    Item { place, span: each.span, responsible }
  })
}

spec fn is_in_order(items: [Item]) -> Bool {
  every at in 0..items.size {
    every earlier in 0..at { items[earlier].place <= items[at].place }
  }
}

fn keep_first(edit items: List<Item>, limit: Size) {
  claim items.size == min(limit, (old items).size) and is_in_order(items)
  claim every item in items { (old items).has(item) }
  claim every place: Place {
    every span: Span {
      if accounts_for(old items, limit, place, span) { accounts_for(items, limit, place, span) }
    }
  }

  items.sort_with((one, other) => one.place < other.place)
  items.truncate(limit)
}
