// A slow calendar that looks at one day at a time, and generated histories to try it on. It reads
// the stored companies, but calls none of the code that cuts periods.
import error
import time { Date }
import server/saved_state
import ./access { partner_role }
import ./agenda { Search }
import ./calendar { Calendar }
import ./clients
import ./company { Company, Liability, Membership }
import ./days { Span, span_of }
import ./filing { Coverage, Retraction, Share, Stamp, Submission }
import ./report { Basis, Frequency, Report }
import ./samples { day, terms }
import ./state { State }
import ./submissions
import ./year_end { YearEnd }

// With few companies and few days to choose from, changes often meet or overlap.
type Who = a | b | c | d
type Which = r | s  // the reports
type MonthsIn = Int where 0 <= it <= 17
data When { months_in: MonthsIn, day: DayInMonth }

table DayInMonth | number: Int {
  first          | 1
  second         | 2
  late           | 28
  thirtieth      | 30
  last           | 31
}

fn When.day_number(self) -> Int {
  month = Date { year: 2023, month: 10, day: 1 }.plus_months(@months_in) else panic("it's in range")
  month.with_day(@day.number).day_number()
}

fn between(one: When, other: When) -> Span {
  Span {
    start: min(one.day_number(), other.day_number()),
    end: max(one.day_number(), other.day_number()),
  }
}

type Change =
  | live(When, When)
  | merge(Who, When)
  | reopen
  | become_liable(Which, When, When)
  | drop_liabilities(Which)
  | end_year(When)
  | undo_year_ends
  | join(Who, When, When)
  | leave_groups

const first_day = day("2023-09-20")
const last_day = day("2025-04-10")

data Shape { frequency: Frequency, basis: Basis, consolidated: Bool }

// Four companies with different year ends, each liable for both reports all its life.
fn first_state(shapes: [Shape; 2]) -> State {
  var state = State {}
  for at, Shape { frequency, basis, consolidated } in shapes {
    report = Report { name: "Report", frequency, basis, consolidated, terms: terms() }
    state.reports.put(Which.all[at].name, report)
  }

  life = Span { start: first_day, end: last_day }
  for at, (month, date) in [(12, 31), (2, 31), (4, 5), (1, 30)] {
    state.companies.put(Who.all[at].name, Company {
      name: "Company",
      life,
      first_year_end: YearEnd { month, day: date },
      liabilities: Which.all.map(which => Liability { id: "", report: which.name, span: life }),
    })
  }

  state
}

// A change that's refused leaves the state as it was.
fn apply(edit state: State, edit tx: saved_state.Tx, who: Who, change: Change) {
  var company = state.company(who.name)
  match change {
    :live(one, other) => company.life = between(one, other)
    :merge(successor, when) => {
      company.life = span_of(company.life.start, when.day_number()) else return
      company.merged_into = successor.name
    }
    :reopen => (company.life.end, company.merged_into) = (last_day, none)
    :become_liable(which, one, other) => {
      company.liabilities.push(Liability { id: "", report: which.name, span: between(one, other) })
    }
    :drop_liabilities(which) => company.liabilities.retain(each => each.report != which.name)
    :end_year(when) => { _ = company.year_end_changes.push_unique(when.day_number()) }
    :undo_year_ends => company.year_end_changes.clear()
    :join(parent, one, other) => {
      company.memberships.push(Membership {
        id: "",
        parent: parent.name,
        span: between(one, other),
      })
    }
    :leave_groups => company.memberships.clear()
  }

  var changed = copy state
  _ = clients.save(edit changed, edit tx, who.name, company) catch error.Error { status: 409, .. } {
    return
  }

  state = changed
}

data Model { which: Which, report: Report, companies: Map<Text, Company> }

fn model_of(state: State, which: Which) -> Model {
  Model { which, report: state.report(which.name), companies: state.companies.all().to_map() }
}

fn is_in(span: Span, today: Int) -> Bool { span.start <= today and today <= span.end }

fn Model.filer(self, code: Str, today: Int) -> Text? {
  var filer: Text? = none, link: Text = code
  loop {
    company = try @companies.get(link)
    if not is_in(company.life, today) { return filer }
    if company.liabilities.any(each => each.report == @which.name and is_in(each.span, today)) {
      filer = link
    }

    if filer is none or not @report.consolidated { return filer }
    link =
      company.memberships.first_where(each => is_in(each.span, today))?.parent else return filer
  }
}

fn ends_month(date: Date) -> Bool { date.plus_days(1)?.day == 1 }

fn Model.ends_period(self, filer: Str, today: Int) -> Bool {
  var month = 12, day_of_month = 31
  if @report.basis is :financial_year and @companies.get(filer) is some(company) {
    (month, day_of_month) = (company.first_year_end.month, company.first_year_end.day)
    for change in company.year_end_changes.sorted() {
      if change == today { return true }
      if change > today { break }
      changed = Date.from_day_number(change)
      (month, day_of_month) = (changed.month, if ends_month(changed) { 31 } else { changed.day })
    }
  }

  date = Date.from_day_number(today)
  parts = match @report.frequency {
    :monthly => 12
    :quarterly => 4
    :half_yearly => 2
    :yearly => 1
  }

  (date.month - month) * parts % 12 == 0
    and (date.day == day_of_month or (date.day < day_of_month and ends_month(date)))
}

fn Model.periods(self, code: Str) -> List<(Span, Text)> {
  var periods = List<(Span, Text)>(), start = first_day
  for today in first_day..=last_day {
    filer = @filer(code, today) else {
      start = today + 1
      continue
    }

    if @ends_period(filer, today) or @filer(code, today + 1) != filer {
      periods.push((Span { start, end: today }, filer))
      start = today + 1
    }
  }

  periods
}

type History = List<(Who, Change)> where it.size <= 24

test "periods agree with the model" (shapes: [Shape; 2], history: History) {
  var state = first_state(shapes)
  var tx = saved_state.fake_tx("cleo", Moment.epoch())
  for (who, change) in history { apply(edit state, edit tx, who, change) }
  model = model_of(state, :r)
  for who in Who.all {
    companies = state.families([who.name])
    calendar = Calendar("r", model.report, companies)
    periods = calendar.periods(who.name, last_day)
    expect periods.map(period => (period.span, period.filer)) == model.periods(who.name)

    // A member's period is always part of a return that its filer makes for itself.
    for period in periods {
      expect calendar.periods(period.filer, last_day)
        .any(own => own.filer == period.filer and own.span.contains(period.span))
    }
  }
}

// Every return of every company, with the members' days that it has to cover.
fn Model.returns(self) -> List<Coverage> {
  periods = Who.all.map(who => (who.name, @periods(who.name)))
  var returns = List<Coverage>()
  for (company, own) in periods {
    for (span, filer) in own {
      if filer != company { continue }
      var members = List<Share>()
      for (member, theirs) in periods {
        for (share, share_filer) in theirs {
          if member != company and share_filer == company and is_in(span, share.start) {
            members.push(Share { company: member, span: share })
          }
        }
      }

      returns.push(Coverage { company, report: @which.name, span, members })
    }
  }

  returns
}

fn all_returns(state: State) -> List<Coverage> {
  Which.all.flat_map(which => model_of(state, which).returns())
}

fn lies_within(inner: Coverage, outer: Coverage) -> Bool {
  inner.company == outer.company
    and inner.report == outer.report
    and is_in(outer.span, inner.span.start)
    and is_in(outer.span, inner.span.end)
}

// The filings that haven't been amended or voided, by id.
type OnFile = Map<Text, Coverage>

fn unfiled(returns: [Coverage], on_file: OnFile) -> List<Coverage> {
  returns.filter(
    each => not on_file.any(
      (_, filed) => filed == each or (lies_within(each, filed) and not returns.has(filed))
    )
  )
}

type Step = change(Who, Change) | file_all(Who) | amend_newest | void_oldest
type Steps = List<Step> where it.size <= 16

const long_after = day("2026-01-01")
const recorded = Stamp { by: "cleo", at: Moment.epoch() }

fn take_step(
  edit state: State,
  edit on_file: OnFile,
  edit tx: saved_state.Tx,
  returns: [Coverage],
  step: Step,
) {
  submission = Submission { filed_on: long_after, reference: none, recorded }
  match step {
    :change(who, change) => apply(edit state, edit tx, who, change)
    :file_all(who) => for coverage in unfiled(returns, on_file) {
      if coverage.company != who.name { continue }
      id = tx.new_id()
      state.filings.insert(id, submissions.file(state, coverage, submission, long_after))
      on_file[id] = coverage
    }
    :amend_newest => {
      (id, amendment) =
        state.amendments.all().to_list().last_where(((_, row)) => row.outcome is :open) else return
      original = on_file.swap_remove(amendment.filing) else panic("its filing still counts")
      needed =
        returns.filter(each => lies_within(each, original) and not on_file.values().has(each))
      filed = needed.map(each => (each.span, each.members))
      _ = submissions.amend(edit state, edit tx, id, filed, submission, long_after)
      corrections =
        state.filings.all().to_list().filter(((_, row)) => row.amends == amendment.filing)
      expect corrections.size == needed.size
        and corrections.all(((_, row)) => needed.has(row.coverage))
      for (correction, row) in corrections { on_file[correction] = row.coverage }
    }
    :void_oldest => {
      id = on_file.keys().first() else return
      _ = submissions.void(edit state, id, Retraction { reason: "A mistake.", recorded })
      _ = on_file.swap_remove(id)
    }
  }
}

// Each history begins with these, so that its first change already has something to contradict.
fn group_with_filings() -> List<Step> {
  early = When { months_in: 2, day: :second }
  late = When { months_in: 14, day: :last }
  [
    :change(:b, :join(:a, early, late)),
    :change(:c, :join(:b, When { months_in: 7, day: :first }, late)),
    :file_all(:a),
    :file_all(:b),
    :file_all(:c),
  ]
}

test "what needs amending and what was missed agree with the model" (
  shapes: [Shape; 2],
  steps: Steps,
) {
  var state = first_state(shapes), on_file = OnFile(), returns = all_returns(state)
  var tx = saved_state.fake_tx("pat", Moment.epoch(), partner_role)
  for step in group_with_filings() + steps {
    before = copy state
    take_step(edit state, edit on_file, edit tx, returns, step)
    if step is :change(_, _) { returns = all_returns(state) }

    // A rule that refused a fair change would stop the office's work.
    saved_state.run_rules(before, state, edit tx)
    expect tx.broken_rule is none

    contradicted = on_file.entry_list().filter(filed => not returns.has(filed.value))
    open = state.amendments.all().values().filter(amendment => amendment.outcome is :open)
    expect open.map(amendment => amendment.filing).sorted()
      == contradicted.map(filed => filed.key).sorted()

    search = Search {
      status: :missed,
      through: long_after,
      company: none,
      report: none,
      after: none,
      limit: 1_000,
    }

    missed = agenda.find(state, search, long_after)
      .map(item => (item.place.company, item.place.report, item.span))
    expected = unfiled(returns, on_file).map(each => (each.company, each.report, each.span))
    expect missed.size == expected.size and Set.of(missed) == Set.of(expected)
  }
}
