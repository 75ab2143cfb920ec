// The route that shows one company's periods.
import error
import json { Json }
import time
import server/http { Request }
import server/verbs { Verbs }
import /src/access { Clerk }
import /src/calendar { Calendar }
import /src/days { GivenDate, date_of }
import /src/own_returns { Family, own_returns }
import /src/returns { Return, Status }
import /src/roster { Duty }
import /src/state { database }
import /src/succession { responsible_for }
import /src/today { today }
import ./filings { ShareView, share_view }
import ./spans { given_span }

pub fn add_routes(edit router: http.Router<Text>) {
  router.read("GET /companies/:code/periods/:report", list_periods)
}

data PeriodView {
  start: time.Date,
  end: time.Date,
  filer: Text,
  members: List<ShareView>,
  deadline: time.Date,
  ordinary_deadline: time.Date,  // before any extension
  status: Status,
  filing: Text?,
}

// A member's period has the deadline and the status of the group's return.
fn view(calendar: Calendar, code: Str, period: Duty, filer_returns: [Return]) -> PeriodView {
  Duty { span, filer } = period
  part_of = filer_returns.first_where(each => each.span.contains(span))
    else panic("each period is part of one of its filer's returns")
  PeriodView {
    start: date_of(span.start),
    end: date_of(span.end),
    filer,
    members: calendar.coverage(code, span).members.map(share_view),
    deadline: date_of(part_of.deadline.current),
    ordinary_deadline: date_of(part_of.deadline.ordinary),
    status: part_of.status,
    filing: part_of.filing,
  }
}

data Periods is Json { responsible: Text, periods: List<PeriodView> }
data Window is http.Query { from: GivenDate?, through: GivenDate? }

// Lists the periods that have a day in the window. Unless it says otherwise, that ends today, or on
// its first day if that's later.
fn list_periods(_: Clerk, request: Request, code: Str, report: Str, wanted: Window) -> Periods {
  now = today(Clock.now())
  usual_end = max(date_of(now), wanted.from else date_of(now))
  window = given_span(wanted.from, wanted.through else usual_end)
  database.read(request, state => {
    if not state.reports.has(report) or not state.companies.has(code) { fail error.not_found() }
    family = Family(state, code, report)
    calendar = family.calendar()
    var periods = List<PeriodView>(), returns_by_filer = Map<Text, List<Return>>()
    for period in calendar.periods(code, window.end) {
      if period.span.end < window.start { continue }
      filer_returns = returns_by_filer.get_or_insert_by(period.filer, () => {
        own_returns(state, calendar, period.filer, window.end, now)
      })

      periods.push(view(calendar, code, period, filer_returns))
    }

    Periods { responsible: responsible_for(state, code, now), periods }
  })
}
