// The routes that show periods.
import error
import json { Json }
import time
import server/http { Request }
import server/verbs { Verbs }
import /src/access { Clerk }
import /src/calendar { Calendar, Duty }
import /src/clients
import /src/days { GivenDate, date_of }
import /src/state { database }
import /src/today { today }
import ./spans { given_span }

pub fn add_routes(edit router: http.Router<Text>) {
  router.read("GET /companies/:code/periods/:report", list_periods)
}

data PeriodView is Json { start: time.Date, end: time.Date, filer: Text, deadline: time.Date }

// A member's period has the deadline of the group's return.
fn view(calendar: Calendar, period: Duty) -> PeriodView {
  Duty { span, filer } = period
  filed_in = calendar.periods(filer, span.start).last() else panic("a filer has its own period")
  deadline = date_of(calendar.report.ordinary_deadline(filed_in.span.end))
  PeriodView { start: date_of(span.start), end: date_of(span.end), filer, deadline }
}

data Periods is Json { responsible: Text, periods: List<PeriodView> }
data Window is http.Query { from: GivenDate?, through: GivenDate? }

// Lists the periods that have a day in the window, which ends today unless it says otherwise.
fn list_periods(_: Clerk, request: Request, code: Str, report: Str, wanted: Window) -> Periods {
  now = today(Clock.now())
  window = given_span(wanted.from, wanted.through else date_of(now))
  database.read(request, state => {
    definition = error.found(state.reports.get(report))
    if not state.companies.has(code) { fail error.not_found() }
    companies = state.families([code])
    calendar = Calendar { report_code: report, report: definition, companies }
    periods = calendar.periods(code, window.end).filter(period => period.span.end >= window.start)
    Periods {
      responsible: clients.responsible_for(state, code, now),
      periods: periods.map(period => view(calendar, period)),
    }
  })
}
