// A slow calendar that looks at one day at a time, and generated histories to try it on. It reads
// the stored companies, but calls none of the code that cuts periods.
import error
import time { Date }
import server/saved_state
import ./calendar { Calendar }
import ./clients
import ./company { Company, Liability, Membership }
import ./days { Span, span_of }
import ./deadline { DeadlineRule }
import ./filing { Coverage, Share }
import ./report { Basis, Frequency, LongYears, Report }
import ./samples { day, terms }
import ./state { State }
import ./year_end { YearEnd }

// With few companies and few days to choose from, changes often meet or overlap.
pub type Who = a | b | c | d
pub type Which = r | s  // the reports
pub type MonthsIn = Int where 0 <= it <= 17
pub data When { months_in: MonthsIn, day: DayInMonth }

pub table DayInMonth | number: Int {
  first              | 1
  second             | 2
  late               | 28
  thirtieth          | 30
  last               | 31
}

pub fn When.day_number(self, months_later: Int = 0) -> Int {
  month = Date { year: 2023, month: 10, day: 1 }.plus_months(@months_in + months_later)
    else panic("it's in range")
  month.with_day(@day.number).day_number()
}

fn between(one: When, other: When) -> Span {
  Span {
    start: min(one.day_number(), other.day_number()),
    end: max(one.day_number(), other.day_number()),
  }
}

pub type Change =
  | live(When, When)
  | merge(Who, When)
  | reopen
  | become_liable(Which, When, When)
  | drop_liabilities(Which)
  | end_year(When)
  | lengthen(When)
  | undo_year_ends
  | join(Who, When, When)
  | leave_groups

const first_day = day("2023-09-20")
pub const last_day = day("2025-04-10")

pub data Shape {
  frequency: Frequency,
  basis: Basis,
  consolidated: Bool,
  long_years: LongYears = :whole,
}

// Four companies with different year ends, each liable for both reports all its life.
pub fn first_state(shapes: [Shape; 2]) -> State {
  var state = State {}
  for at, Shape { frequency, basis, consolidated, long_years } in shapes {
    report = Report { name: "Report", frequency, basis, consolidated, long_years, terms: terms() }
    state.reports.put(Which.all[at].name, report)
  }

  for who in Who.all { state.companies.put(who.name, first_record(who)) }
  state
}

fn first_record(who: Who) -> Company {
  life = Span { start: first_day, end: last_day }
  (month, date) = [(12, 31), (2, 31), (4, 5), (1, 30)][Int(who)]
  Company {
    name: "Company",
    life,
    first_year_end: YearEnd { month, day: date },
    liabilities: Which.all.map(which => Liability { id: "", report: which.name, span: life }),
  }
}

fn record_year_end(edit company: Company, end: Int, lengthens: Bool) {
  _ = company.year_end_changes.push_unique(end)
  company.lengthened.retain(each => each != end)
  if lengthens { company.lengthened.push(end) }
}

// Returns the extensions that the clerk is told have lapsed.
pub fn apply(edit state: State, edit tx: saved_state.Tx, who: Who, change: Change) -> List<Text> {
  var company = state.company(who.name)
  match change {
    :live(one, other) => company.life = between(one, other)
    :merge(successor, when) => {
      company.life = span_of(company.life.start, when.day_number()) else return []
      company.merged_into = successor.name
    }
    :reopen => (company.life.end, company.merged_into) = (last_day, none)
    :become_liable(which, one, other) => {
      company.liabilities.push(Liability { id: "", report: which.name, span: between(one, other) })
    }
    :drop_liabilities(which) => company.liabilities.retain(each => each.report != which.name)
    :end_year(when) => record_year_end(edit company, when.day_number(), lengthens: false)
    :lengthen(when) => record_year_end(edit company, when.day_number(), lengthens: true)
    :undo_year_ends => {
      company.year_end_changes.clear()
      company.lengthened.clear()
    }
    :join(parent, one, other) => {
      company.memberships.push(Membership {
        id: "",
        parent: parent.name,
        span: between(one, other),
      })
    }
    :leave_groups => company.memberships.clear()
  }

  offer(edit state, edit tx, who, company)
}

// Expects the company to be saved, or refused if it makes the records inconsistent.
fn offer(edit state: State, edit tx: saved_state.Tx, who: Who, company: Company) -> List<Text> {
  var companies = state.companies.all().to_map()
  companies[who.name] = company
  var changed = copy state
  if not are_consistent(companies) {
    expect clients.save(edit changed, edit tx, who.name, company) fails error.Error {
      status: 409,
      ..,
    }

    return []
  }

  effects = clients.save(edit changed, edit tx, who.name, company)
  expect changed.companies.all().to_map() == companies
  state = changed
  effects.lapsed
}

// Deletes a company, and enters another under its code, so that there are still four. Returns none
// if that's refused, as it has to be if the company has a filing or an extension, or is a
// successor. Otherwise it returns what `apply` does.
pub fn reenter(
  edit state: State,
  edit tx: saved_state.Tx,
  who: Who,
  has_papers: Bool,
) -> List<Text>? {
  before = copy state
  var companies = state.companies.all().to_map()
  if has_papers or companies.any((_, company) => company.merged_into == who.name) {
    expect clients.delete(edit state, edit tx, who.name) fails error.Error { status: 409, .. }
    return none
  }

  _ = companies.swap_remove(who.name)
  for _, edit company in companies { company.memberships.retain(each => each.parent != who.name) }
  effects = clients.delete(edit state, edit tx, who.name)
  expect state.companies.all().to_map() == companies
  saved_state.run_rules(before, state, edit tx)
  expect tx.broken_rule is none

  state.companies.insert(who.name, Company { ..first_record(who), entry_id: tx.new_id() })
  effects.lapsed
}

// Whether the office may hold these records. It has to refuse any others, and only those.
fn are_consistent(companies: Map<Text, Company>) -> Bool {
  for code, company in companies {
    if company.year_end_changes.any(change => change < company.life.start) { return false }
    if long_years_of(company) is :refused(_) { return false }
    if company.merged_into is some(successor)
        and not companies.any(
          (each, it) => each == successor and is_in(it.life, company.life.end + 1)
        ) {
      return false
    }

    for today in first_day..=last_day {
      reports = company.liabilities.filter(each => is_in(each.span, today)).map(each => each.report)
      if Set.of(reports).size < reports.size
          or company.memberships.count(each => is_in(each.span, today)) > 1
          or leads_into_circle(companies, code, today) {
        return false
      }
    }
  }

  true
}

fn leads_into_circle(companies: Map<Text, Company>, code: Str, today: Int) -> Bool {
  var link: Text = code
  for _ in 0..companies.size {
    company = companies.get(link) else panic("every parent is one of the four")
    link =
      company.memberships.first_where(each => is_in(each.span, today))?.parent else return false
  }

  true
}

data Model {
  which: Which,
  report: Report,
  companies: Map<Text, Company>,
  long_years: List<(Text, Span)>,
}

fn model_of(state: State, which: Which) -> Model {
  companies = state.companies.all().to_map()
  var long_years = List<(Text, Span)>()
  for code, company in companies {
    :years(years) = long_years_of(company) else panic("it would have been refused")
    for year in years { long_years.push((code, year)) }
  }

  Model { which, report: state.report(which.name), companies, long_years }
}

pub fn is_in(span: Span, today: Int) -> Bool { span.start <= today and today <= span.end }

fn Model.filer(self, code: Str, today: Int) -> Text? {
  var filer: Text? = none, link: Text = code
  loop {
    company = try @companies.get(link)
    if not is_in(company.life, today) { return filer }
    if company.liabilities.any(each => each.report == @which.name and is_in(each.span, today)) {
      filer = link
    }

    if filer is none or not @report.consolidated { return filer }
    link =
      company.memberships.first_where(each => is_in(each.span, today))?.parent else return filer
  }
}

fn ends_month(date: Date) -> Bool { date.plus_days(1)?.day == 1 }

// Whether a period would end today if no change lengthened.
fn usually_ends(company: Company, basis: Basis, frequency: Frequency, today: Int) -> Bool {
  var month = 12, day_of_month = 31
  if basis is :financial_year {
    (month, day_of_month) = (company.first_year_end.month, company.first_year_end.day)
    for change in company.year_end_changes.sorted() {
      if change == today { return true }
      if change > today { break }
      changed = Date.from_day_number(change)
      (month, day_of_month) = (changed.month, if ends_month(changed) { 31 } else { changed.day })
    }
  }

  date = Date.from_day_number(today)
  parts = match frequency {
    :monthly => 12
    :quarterly => 4
    :half_yearly => 2
    :yearly => 1
  }

  (date.month - month) * parts % 12 == 0
    and (date.day == day_of_month or (date.day < day_of_month and ends_month(date)))
}

// The last day of a year's first months, found by turning the calendar's pages.
fn counted_months(start: Int, months: Int) -> Int {
  var today = start, months_left = months
  loop {
    if ends_month(Date.from_day_number(today)) { months_left -= 1 }
    is_same_day = Date.from_day_number(today + 1).day == Date.from_day_number(start).day
    if months_left < 0 or (months_left == 0 and is_same_day) { return today }
    today += 1
  }
}

type Lengthening = years(List<Span>) | refused(code: Text)

// Lives through a company's years, and joins two whenever a change lengthens.
fn long_years_of(company: Company) -> Lengthening {
  var years = List<Span>(), start: Int = company.life.start, previous_start: Int? = none
  for today in company.life.start..=(company.lengthened.max() else return :years([])) {
    if company.lengthened.has(today) {
      if company.year_end_changes.has(start - 1) { return :refused("nothing_to_lengthen") }
      start = previous_start else return :refused("nothing_to_lengthen")
      if today > counted_months(start, 18) { return :refused("year_too_long") }
      years.push(Span { start, end: today })
    }

    if usually_ends(company, :financial_year, :yearly, today) {
      previous_start = start
      start = today + 1
    }
  }

  :years(years)
}

fn Model.ends_period(self, filer: Str, today: Int) -> Bool {
  if @report.basis is :financial_year and @report.frequency is :yearly {
    for (code, year) in @long_years {
      if code != filer or not is_in(year, today) { continue }
      return today == year.end
        or (@report.long_years is :split and today == counted_months(year.start, 12))
    }
  }

  company = @companies.get(filer) else panic("every filer is one of the four")
  usually_ends(company, @report.basis, @report.frequency, today)
}

fn Model.periods(self, code: Str, through: Int = last_day) -> List<(Span, Text)> {
  var periods = List<(Span, Text)>(), start = first_day
  for today in first_day..=through {
    filer = @filer(code, today) else {
      start = today + 1
      continue
    }

    if @ends_period(filer, today) or @filer(code, today + 1) != filer {
      periods.push((Span { start, end: today }, filer))
      start = today + 1
    }
  }

  periods
}

type History = List<(Who, Change)> where it.size <= 24

test "periods agree with the model" (shapes: [Shape; 2], history: History) {
  var state = first_state(shapes)
  var tx = saved_state.fake_tx("cleo", Moment.epoch())
  for (who, change) in history { _ = apply(edit state, edit tx, who, change) }
  model = model_of(state, :r)
  for who in Who.all {
    companies = state.families([who.name])
    calendar = Calendar("r", model.report, companies)
    periods = calendar.periods(who.name, last_day)
    expect periods.map(period => (period.span, period.filer)) == model.periods(who.name)

    // A member's period is always part of a return that its filer makes for itself.
    for period in periods {
      expect calendar.periods(period.filer, last_day)
        .any(own => own.filer == period.filer and own.span.contains(period.span))
    }
  }
}

// Mixed histories are too short for several long years, so these are of one company, over six
// years. They end in 2029, and so have two leap days.
type Era = Int where 0 <= it <= 3

type YearChange =
  | end_year(Era, When, lengthens: Bool)
  | undo_oldest
  | incorporate(When)
  | first_year_end(time.Month, DayInMonth)

type YearChanges = List<YearChange> where it.size <= 16

fn change_years(edit company: Company, change: YearChange) {
  match change {
    :end_year(era, when, lengthens) =>
      record_year_end(edit company, when.day_number(18 * era), lengthens)
    :undo_oldest => {
      if company.year_end_changes.is_empty() { return }
      oldest = company.year_end_changes.remove(0)
      company.lengthened.retain(each => each != oldest)
    }
    :incorporate(when) => company.life.start = when.day_number()
    :first_year_end(month, date) => company.first_year_end = YearEnd { month, day: date.number }
  }
}

test "long years, and why they're refused, agree with the model" (changes: YearChanges) {
  whole = Shape { frequency: :yearly, basis: :financial_year, consolidated: false }
  var state = first_state([whole, Shape { ..whole, long_years: :split }])
  var tx = saved_state.fake_tx("cleo", Moment.epoch())
  through = day("2030-12-31")
  _ = state.companies.update("a", company => {
    company.life.end = through
    for edit liability in company.liabilities { liability.span.end = through }
  })

  for change in changes {
    var company = state.company("a")
    change_years(edit company, change)
    if company.year_end_changes.all(each => each >= company.life.start)
        and long_years_of(company) is :refused(code) {
      expect company.years().first_flaw().map(flaw => Text(flaw.name)) == code
    }

    _ = offer(edit state, edit tx, :a, company)
    for which in Which.all {
      model = model_of(state, which)
      periods = Calendar(which.name, model.report, model.companies).periods("a", through)
      expect periods.map(period => (period.span, period.filer)) == model.periods("a", through)
      months = if model.report.long_years is :split { 12 } else { 18 }
      expect periods.all(period => period.span.end <= counted_months(period.span.start, months))
    }
  }
}

type Links = List<(Who, Who, When, When)> where it.size <= 12

// A history of mixed changes seldom has enough memberships to close a long circle.
test "a membership is refused just when it would overlap another, or close a circle" (
  links: Links,
) {
  shape = Shape { frequency: :yearly, basis: :calendar_year, consolidated: true }
  var state = first_state([shape, shape])
  var tx = saved_state.fake_tx("cleo", Moment.epoch())
  (start, end) = (When { months_in: 2, day: :first }, When { months_in: 9, day: :last })
  _ = apply(edit state, edit tx, :b, :join(:a, start, end))
  _ = apply(edit state, edit tx, :c, :join(:b, When { months_in: 5, day: :first }, end))
  for (who, parent, one, other) in links {
    _ = apply(edit state, edit tx, who, :join(parent, one, other))
  }
}

// Every return of every company, with the members' days that it has to cover.
fn Model.returns(self) -> List<Coverage> {
  periods = Who.all.map(who => (who.name, @periods(who.name)))
  var returns = List<Coverage>()
  for (company, own) in periods {
    for (span, filer) in own {
      if filer != company { continue }
      var members = List<Share>()
      for (member, theirs) in periods {
        for (share, share_filer) in theirs {
          if member != company and share_filer == company and is_in(span, share.start) {
            members.push(Share { company: member, span: share })
          }
        }
      }

      returns.push(Coverage { company, report: @which.name, span, members })
    }
  }

  returns
}

pub fn all_returns(state: State) -> List<Coverage> {
  Which.all.flat_map(which => model_of(state, which).returns())
}

// The deadline before any extension, found by turning the calendar's pages.
pub fn counted_deadline(rule: DeadlineRule, period_end: Int) -> Int {
  end = Date.from_day_number(period_end)
  var today = period_end, months_left: Int = rule.months
  loop {
    date = Date.from_day_number(today)
    if months_left == 0 and (ends_month(date) or (date.day == end.day and not ends_month(end))) {
      break
    }

    if ends_month(date) { months_left -= 1 }
    today += 1
  }

  today += rule.days
  while rule.skips_weekend and (today - a_monday) % 7 >= 5 { today += 1 }
  today
}

const a_monday = day("2023-01-02")
