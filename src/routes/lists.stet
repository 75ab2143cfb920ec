// The routes for what's due and what was missed.
import error
import json { Json }
import time
import server/http { Request }
import server/verbs { Verbs }
import /src/access { Clerk }
import /src/agenda { Item, Place, Search }
import /src/days { Day, GivenDate, date_of }
import /src/names { Code }
import /src/returns { Status }
import /src/state { State, database }
import /src/today { today }
import ./paging { PageSize, usual_page_size }

pub fn add_routes(edit router: http.Router<Text>) {
  // These go through every client's history, so they may run long, behind other requests.
  router.with(http.Options { slow: :cut }, group => {
    group.read("GET /due", list_due)
    group.read("GET /missed", list_missed)
  })
}

data Wanted is http.Query {
  through: GivenDate?,
  company: Code?,
  report: Code?,
  cursor: Text?,
  limit: PageSize = usual_page_size,
}

data ItemView {
  deadline: time.Date,
  company: Text,
  report: Text,
  start: time.Date,
  end: time.Date,
  responsible: Text,
}

data ItemPage is Json { today: time.Date, returns: List<ItemView>, next: Text? }

const usual_days_ahead = 90

fn list_due(_: Clerk, request: Request, wanted: Wanted) -> ItemPage {
  now = today(Clock.now())
  list(request, wanted, :due, wanted.through?.day_number() else (now + usual_days_ahead), now)
}

fn list_missed(_: Clerk, request: Request, wanted: Wanted) -> ItemPage {
  now = today(Clock.now())
  list(request, wanted, :missed, min(wanted.through?.day_number() else now, now), now)
}

fn list(request: Request, wanted: Wanted, status: Status, through: Day, now: Day) -> ItemPage {
  Wanted { company, report, cursor, limit, .. } = wanted
  var after: Place? = none
  if cursor is some(text) {
    after = error.check_field("cursor", read_cursor(text), "isn't a cursor")
  }

  database.read(request, state => {
    check_filters(state, company, report)

    // One more than a page shows whether another page follows.
    search = Search { status, through, company, report, after, limit: limit + 1 }
    items = agenda.find(state, search, now)
    ItemPage {
      today: date_of(now),
      returns: items.first_items(limit).map(view),
      next: if items.size > limit { cursor_at(items[limit - 1].place) } else { none },
    }
  })
}

// An empty list would be good news, so a mistyped code mustn't give one.
pub fn check_filters(state: State, company: Code?, report: Code?) {
  if company is some(code) and not state.companies.has(code) { fail error.not_found() }
  if report is some(code) and not state.reports.has(code) { fail error.not_found() }
}

fn view(item: Item) -> ItemView {
  Item { place, span, responsible } = item
  ItemView {
    deadline: date_of(place.deadline),
    company: place.company,
    report: place.report,
    start: date_of(span.start),
    end: date_of(span.end),
    responsible,
  }
}

// A code has no dots.
fn cursor_at(place: Place) -> Text {
  "{date_of(place.deadline)}.{place.company}.{place.report}.{date_of(place.start)}"
}

fn read_cursor(cursor: Str) -> Place? {
  [deadline, company, report, start] = cursor.split('.').list() else return none
  Place {
    deadline: (try time.Date.read(deadline)).day_number(),
    company,
    report,
    start: (try time.Date.read(start)).day_number(),
  }
}
