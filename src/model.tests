// A slow calendar that looks at one day at a time, and generated histories to try it on. It reads
// the stored companies, but calls none of the code that cuts periods.
import error
import time { Date }
import server/saved_state
import ./calendar { Calendar }
import ./clients
import ./company { Company, Liability, Membership }
import ./days { Span }
import ./report { Basis, Frequency, Report }
import ./samples { day, terms }
import ./state { State }
import ./year_end { YearEnd }

// With few companies and few days to choose from, changes often meet or overlap.
type Who = a | b | c | d
type MonthsIn = Int where 0 <= it <= 17
data When { months_in: MonthsIn, day: DayInMonth }

table DayInMonth | number: Int {
  first          | 1
  second         | 2
  late           | 28
  thirtieth      | 30
  last           | 31
}

fn When.day_number(self) -> Int {
  month = Date { year: 2023, month: 10, day: 1 }.plus_months(@months_in) else panic("it's in range")
  month.with_day(@day.number).day_number()
}

fn between(one: When, other: When) -> Span {
  Span {
    start: min(one.day_number(), other.day_number()),
    end: max(one.day_number(), other.day_number()),
  }
}

type Change =
  | live(When, When)
  | become_liable(When, When)
  | drop_liabilities
  | end_year(When)
  | undo_year_ends
  | join(Who, When, When)
  | leave_groups

const first_day = day("2023-09-20")
const last_day = day("2025-04-10")

// Four companies, each liable all its life, with different year ends.
fn first_state(frequency: Frequency, basis: Basis, consolidated: Bool) -> State {
  var state = State {}
  state.reports.put("r", Report { name: "R", frequency, basis, consolidated, terms: terms() })
  life = Span { start: first_day, end: last_day }
  for at, (month, date) in [(12, 31), (2, 31), (4, 5), (1, 30)] {
    state.companies.put(Who.all[at].name, Company {
      name: "Company",
      life,
      first_year_end: YearEnd { month, day: date },
      liabilities: [Liability { id: "", report: "r", span: life }],
    })
  }

  state
}

// A change that's refused leaves the state as it was.
fn apply(edit state: State, who: Who, change: Change) {
  var company = state.company(who.name)
  match change {
    :live(one, other) => company.life = between(one, other)
    :become_liable(one, other) => {
      company.liabilities.push(Liability { id: "", report: "r", span: between(one, other) })
    }
    :drop_liabilities => company.liabilities.clear()
    :end_year(when) => { _ = company.year_end_changes.push_unique(when.day_number()) }
    :undo_year_ends => company.year_end_changes.clear()
    :join(parent, one, other) => {
      company.memberships.push(Membership {
        id: "",
        parent: parent.name,
        span: between(one, other),
      })
    }
    :leave_groups => company.memberships.clear()
  }

  var changed = copy state, tx = saved_state.fake_tx("cleo", Moment.epoch())
  _ = clients.save(edit changed, edit tx, who.name, company) catch error.Error { status: 409, .. } {
    return
  }

  state = changed
}

data Model { report: Report, companies: Map<Text, Company> }

fn model_of(state: State) -> Model {
  report = state.reports.get("r") else panic("it's defined")
  Model { report, companies: state.companies.all().to_map() }
}

fn is_in(span: Span, today: Int) -> Bool { span.start <= today and today <= span.end }

fn Model.filer(self, code: Str, today: Int) -> Text? {
  var filer: Text? = none, link: Text = code
  loop {
    company = try @companies.get(link)
    if not is_in(company.life, today) { return filer }
    if company.liabilities.any(each => is_in(each.span, today)) { filer = link }
    if filer is none or not @report.consolidated { return filer }
    link =
      company.memberships.first_where(each => is_in(each.span, today))?.parent else return filer
  }
}

fn ends_month(date: Date) -> Bool { date.plus_days(1)?.day == 1 }

fn Model.ends_period(self, filer: Str, today: Int) -> Bool {
  var month = 12, day_of_month = 31
  if @report.basis is :financial_year and @companies.get(filer) is some(company) {
    (month, day_of_month) = (company.first_year_end.month, company.first_year_end.day)
    for change in company.year_end_changes.sorted() {
      if change == today { return true }
      if change > today { break }
      changed = Date.from_day_number(change)
      (month, day_of_month) = (changed.month, if ends_month(changed) { 31 } else { changed.day })
    }
  }

  date = Date.from_day_number(today)
  parts = match @report.frequency {
    :monthly => 12
    :quarterly => 4
    :half_yearly => 2
    :yearly => 1
  }

  (date.month - month) * parts % 12 == 0
    and (date.day == day_of_month or (date.day < day_of_month and ends_month(date)))
}

fn Model.periods(self, code: Str) -> List<(Span, Text)> {
  var periods = List<(Span, Text)>(), start = first_day
  for today in first_day..=last_day {
    filer = @filer(code, today) else {
      start = today + 1
      continue
    }

    if @ends_period(filer, today) or @filer(code, today + 1) != filer {
      periods.push((Span { start, end: today }, filer))
      start = today + 1
    }
  }

  periods
}

type History = List<(Who, Change)> where it.size <= 24

test "periods agree with the model" (
  frequency: Frequency,
  basis: Basis,
  consolidated: Bool,
  history: History,
) {
  var state = first_state(frequency, basis, consolidated)
  for (who, change) in history { apply(edit state, who, change) }
  model = model_of(state)
  for who in Who.all {
    companies = state.families([who.name])
    calendar = Calendar("r", model.report, companies)
    periods = calendar.periods(who.name, last_day)
    expect periods.map(period => (period.span, period.filer)) == model.periods(who.name)

    // A member's period is always part of a return that its filer makes for itself.
    for period in periods {
      expect calendar.periods(period.filer, last_day)
        .any(own => own.filer == period.filer and own.span.contains(period.span))
    }
  }
}
