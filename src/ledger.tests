// The model's other half: a plain ledger of filings, extensions and terms, which is kept beside the
// real state through generated histories. It calls none of the code that it checks.
import error
import server/saved_state { Tx }
import ./access { partner_role }
import ./agenda { Item, Place, Search }
import ./amendment { Amendment, Cause }
import ./corrections { corrections }
import ./deadline { DeadlineRule }
import ./extension { Deadline, Extension, ExtensionRule, Grant, Target }
import ./extension_checks
import ./filing { Coverage, Retraction, Stamp, Submission }
import ./model {
  Change, Shape, When, Which, Who, all_returns, apply, counted_deadline, first_state, is_in,
  last_day, reenter,
}
import ./own_returns { Family, own_returns }
import ./report { Revision, Terms }
import ./returns { Return, Status }
import ./samples { day, terms }
import ./schedule { Schedules }
import ./state { State }
import ./submissions

data Filed { coverage: Coverage, filed_on: Int, amends: Text? = none }

data Ledger {
  returns: List<Coverage>,
  on_file: Map<Text, Filed> = Map(),  // those that haven't been amended or voided, by id
  replaced: Map<Text, (Filed, Cause)> = Map(),  // those that have been amended, and why
  extensions: Map<Text, List<Grant>> = Map(),  // those that haven't been revoked
  revisions: Map<(Text, Int), Terms> = Map(),  // by report and first day
  with_papers: Set<Text> = Set(),  // the companies that have ever had a filing or an extension
}

// Whether a return lies within what was filed, or has the same last day and starts earlier.
fn replaces(each: Coverage, filed: Coverage) -> Bool {
  lies_within = is_in(filed.span, each.span.start) and is_in(filed.span, each.span.end)
  has_grown = each.span.end == filed.span.end and each.span.start < filed.span.start
  each.company == filed.company and each.report == filed.report and (lies_within or has_grown)
}

fn target_of(each: Coverage) -> Target {
  Target { company: each.company, report: each.report, span: each.span }
}

fn Ledger.terms_of(self, each: Coverage) -> Terms {
  var found = terms(), since = Int.min_value()
  for (report, from), revised in @revisions {
    if report == each.report and since < from <= each.span.end { (found, since) = (revised, from) }
  }

  found
}

fn Ledger.deadline(self, each: Coverage) -> Deadline {
  ordinary = counted_deadline(@terms_of(each).deadline, each.span.end)
  var days: List<Int> = [ordinary]
  for _, grants in @extensions {
    for grant in grants {
      if grant.target == target_of(each) { days.push(grant.until) }
    }
  }

  Deadline { ordinary, current: days.sorted()[days.size - 1], times_extended: days.size - 1 }
}

fn Ledger.status(self, each: Coverage, today: Int) -> Status {
  deadline = @deadline(each).current
  for _, filed in @on_file {
    if filed.coverage != each { continue }
    if filed.amends is not none { return :amended }
    return if filed.filed_on > deadline { :filed_late } else { :filed }
  }

  if @on_file.any(
    (_, filed) => replaces(each, filed.coverage) and not @returns.has(filed.coverage)
  ) {
    return :needs_amending
  }

  if today > deadline { :missed } else { :due }
}

// Small numbers, so that steps often pick the same return, and fall on either side of a limit.
type Few = Int where 0 <= it <= 3
type Offset = Int where -1 <= it <= 1
data Pick { who: Who, which: Which, skipped: Few }

data SmallTerms {
  months: Few,
  tens_of_days: Few,
  skips_weekend: Bool,
  max_days: Few,
  max_count: Few,
  after_deadline: Bool,
}

fn SmallTerms.terms(self) -> Terms {
  deadline = DeadlineRule {
    months: @months,
    days: 10 * @tens_of_days,
    skips_weekend: @skips_weekend,
  }

  if @max_count == 0 { return Terms { deadline } }
  rule = ExtensionRule {
    max_days: 1 + @max_days,
    max_count: @max_count,
    after_deadline: @after_deadline,
  }

  Terms { deadline, extensions: rule }
}

fn Ledger.picked(self, pick: Pick) -> Coverage? {
  own = @returns.filter(each => each.company == pick.who.name and each.report == pick.which.name)
  copy try own.first_items(pick.skipped + 1).last()
}

type Picks = List<Pick> where 1 <= it.size <= 3

type Step =
  | change(Who, Change)
  | file_all(Who, Offset)  // so many days after each deadline
  | amend_newest
  | void_oldest
  | void_correction(skipped: Few)
  | extend(Picks, days: Few, requested: Offset)
  | revoke_oldest
  | revise(Which, When, SmallTerms)
  | reenter(Who)  // It's deleted, and its code is used again.

type Steps = List<Step> where it.size <= 16

const long_after = day("2026-01-01")
const recorded = Stamp { by: "cleo", at: Moment.epoch() }
const mistake = Retraction { reason: "A mistake.", recorded }

fn Ledger.file_all(edit self, edit state: State, edit tx: Tx, who: Who, days_late: Int) {
  for coverage in copy @returns {
    if coverage.company != who.name or @status(coverage, long_after) is not :missed { continue }
    filed_on = max(@deadline(coverage).current + days_late, coverage.span.end)
    submission = Submission { filed_on, reference: none, recorded }
    id = tx.new_id()
    state.filings.insert(id, submissions.file(state, coverage, submission, long_after))
    @on_file[id] = Filed { coverage, filed_on }
    @with_papers.add(who.name)
  }
}

fn Ledger.amend_newest(edit self, edit state: State, edit tx: Tx) {
  (id, amendment) =
    state.amendments.all().to_list().last_where(((_, row)) => row.outcome is :open) else return
  original = @on_file.swap_remove(amendment.filing) else panic("its filing still counts")
  needed = @returns.filter(each => {
    replaces(each, original.coverage) and not @on_file.any((_, filed) => filed.coverage == each)
  })

  submission = Submission { filed_on: long_after, reference: none, recorded }
  filed = needed.map(each => (each.span, each.members))
  before = copy state.filings
  _ = submissions.amend(edit state, edit tx, id, filed, submission, long_after)
  corrections = state.filings.all().to_list().filter(((key, _)) => not before.has(key))
  expect corrections.size == needed.size and corrections.all(((_, row)) => needed.has(row.coverage))
  @replaced[amendment.filing] = (original, amendment.cause)
  for (correction, row) in corrections {
    @on_file[correction] = Filed {
      coverage: row.coverage,
      filed_on: long_after,
      amends: amendment.filing,
    }
  }
}

fn Ledger.void(edit self, edit state: State, edit tx: Tx, id: Str) {
  _ = submissions.void(edit state, edit tx, id, mistake)
  voided = @on_file.swap_remove(id) else panic("it still counted")
  amended = voided.amends else return
  if not @returns.has(voided.coverage) { return }
  if @status(voided.coverage, long_after) is not :due | :missed { return }
  (original, cause) = @replaced.swap_remove(amended) else return
  @on_file[amended] = original
  expect state.amendments.all().values().has(Amendment { filing: amended, cause, raised: recorded })
}

fn Ledger.may_extend(self, each: Coverage, days: Int, requested_on: Int) -> Bool {
  rule = @terms_of(each).extensions else return false
  Deadline { ordinary, current, times_extended } = @deadline(each)
  days > 0
    and current + days <= ordinary + rule.max_days
    and times_extended < rule.max_count
    and (rule.after_deadline or requested_on <= current)
}

// Asks for `days` more for each return, on a day near the earliest of their deadlines.
fn Ledger.extend(
  edit self,
  edit state: State,
  edit tx: Tx,
  picks: [Pick],
  days: Int,
  requested: Int,
) {
  var named = List<Coverage>()
  for each in picks.filter_map(pick => @picked(pick)) { _ = named.push_unique(each) }
  requested_on = (named.map(each => @deadline(each).current).min() else return) + requested
  grants =
    named.map(each => Grant { target: target_of(each), until: @deadline(each).current + days })
  extension = Extension { grants, requested_on, reason: "A flood.", recorded }
  if not named.all(each => @may_extend(each, days, requested_on)) {
    expect extension_checks.check(state, extension, long_after) fails error.Error {
      status: 409,
      ..,
    }

    return
  }

  extension_checks.check(state, extension, long_after)
  id = tx.new_id()
  state.extensions.insert(id, extension)
  @extensions[id] = grants
  @with_papers.extend(named.map(each => each.company))
}

// The ledger gives a deleted member a name that no company has, so no return matches this again.
fn Filed.strike_out(edit self, who: Who) {
  for edit share in @coverage.members {
    if share.company == who.name { share.company = "deleted" }
  }
}

// Catches up with a change to a company, for which the clerk was told that `lapsed` had.
fn Ledger.recut(edit self, state: State, lapsed: [Text]) {
  before = @returns.map(target_of)
  @returns = all_returns(state)
  now = @returns.map(target_of)
  gone = before.filter(target => not now.has(target))
  expect lapsed
    == @extensions
      .filter_map((id, grants) => {
        if grants.any(grant => gone.has(grant.target)) { Text(id) } else { none }
      })
      .sorted()

  var schedules = Schedules()
  for id, grants in @extensions {
    expect state.extension(id).grants.map(grant => schedules.has(state, grant.target))
      == grants.map(grant => now.has(grant.target))
  }
}

fn Ledger.reenter(edit self, edit state: State, edit tx: Tx, who: Who) {
  lapsed = reenter(edit state, edit tx, who, @with_papers.has(who.name)) else return
  for _, edit filed in @on_file { filed.strike_out(who) }
  for _, edit replaced in @replaced { replaced.0.strike_out(who) }
  @recut(state, lapsed)
}

// Takes a step in both the ledger and the state.
fn Ledger.follow(edit self, edit state: State, edit tx: Tx, step: Step) {
  match step {
    :change(who, change) => {
      lapsed = apply(edit state, edit tx, who, change)
      @recut(state, lapsed)
    }
    :file_all(who, days_late) => @file_all(edit state, edit tx, who, days_late)
    :amend_newest => @amend_newest(edit state, edit tx)
    :void_oldest => @void(edit state, edit tx, @on_file.keys().sorted().first() else return)
    :void_correction(skipped) => {
      ids = @on_file.keys().sorted().filter(id => @on_file.get(id)?.amends is not none)
      @void(edit state, edit tx, ids.last_items(skipped + 1).first() else return)
    }
    :extend(picks, days, requested) => @extend(edit state, edit tx, picks, days, requested)
    :revoke_oldest => {
      id = @extensions.keys().first() else return
      _ = state.extensions.update(id, extension => { extension.revoked = mistake })
      _ = @extensions.swap_remove(id)
    }
    :revise(which, when, small) => {
      revision = Revision { from: when.day_number(), terms: small.terms() }
      if @revisions.has((which.name, revision.from)) { return }
      _ = state.reports.update(which.name, report => report.revisions.push(revision))
      @revisions[(which.name, revision.from)] = revision.terms
    }
    :reenter(who) => @reenter(edit state, edit tx, who)
  }
}

// Puts b in a's group, and c in b's.
fn grouping() -> List<Step> {
  late = When { months_in: 14, day: :last }
  [
    :change(:b, :join(:a, When { months_in: 2, day: :second }, late)),
    :change(:c, :join(:b, When { months_in: 7, day: :first }, late)),
  ]
}

// Each history begins with a group, and with deadlines that can be extended.
fn opening_steps() -> List<Step> {
  start = When { months_in: 0, day: :first }
  lenient = SmallTerms {
    months: 1,
    tens_of_days: 1,
    skips_weekend: true,
    max_days: 3,
    max_count: 2,
    after_deadline: false,
  }

  revisions: List<Step> = [:revise(:r, start, lenient), :revise(:s, start, lenient)]
  picks = [Pick { who: :a, which: :r, skipped: 1 }, Pick { who: :d, which: :r, skipped: 1 }]
  revisions + grouping() + [Step.extend(picks, 1, 0)]
}

// With these first, a history's first change already has something to contradict.
fn filings() -> List<Step> { [:file_all(:a, 0), :file_all(:b, 1), :file_all(:c, -1)] }

// Takes the steps in a new office, and calls `look` after each of them.
fn follow_history(shapes: [Shape; 2], steps: [Step], look: fn(State, Ledger)) -> (State, Ledger) {
  var state = first_state(shapes), ledger = Ledger { returns: all_returns(state) }
  var tx = saved_state.fake_tx("pat", Moment.epoch(), partner_role)
  for step in opening_steps() + steps {
    before = copy state
    ledger.follow(edit state, edit tx, step)

    // A rule that refused a fair change would stop the office's work.
    saved_state.run_rules(before, state, edit tx)
    expect tx.broken_rule is none
    look(state, ledger)
  }

  (state, ledger)
}

fn check_lists(state: State, ledger: Ledger) {
  contradicted =
    ledger.on_file.entry_list().filter(filed => not ledger.returns.has(filed.value.coverage))
  open = state.amendments.all().values().filter(amendment => amendment.outcome is :open)
  expect open.map(amendment => amendment.filing).sorted()
    == contradicted.map(filed => filed.key).sorted()

  search = Search {
    status: :missed,
    through: long_after,
    company: none,
    report: none,
    after: none,
    limit: 1_000,
  }

  missed = agenda.find(state, search, long_after)
    .map(item => (item.place.company, item.place.report, item.span))
  expected = ledger.returns
    .filter(each => ledger.status(each, long_after) is :missed)
    .map(each => (each.company, each.report, each.span))
  expect missed.size == expected.size and Set.of(missed) == Set.of(expected)
}

test "what needs amending and what was missed agree with the model" (
  shapes: [Shape; 2],
  steps: Steps,
) {
  _ = follow_history(shapes, filings() + steps, check_lists)
}

// Each return that the real calendar has, in the model's order.
fn real_returns(state: State, today: Int) -> List<(Target, Return)> {
  var found = List<(Target, Return)>()
  for which in Which.all {
    for who in Who.all {
      family = Family(state, who.name, which.name)
      for each in own_returns(state, family.calendar(), who.name, last_day, today) {
        found.push((Target { company: who.name, report: which.name, span: each.span }, each))
      }
    }
  }

  found
}

fn check_nothing_is_lost(state: State) {
  asked_for = state.amendments
    .all_with_key(it => it.progress, "open")
    .values()
    .flat_map(open => corrections(state, state.filing(open.filing), long_after))
    .map(target_of)
  waiting = real_returns(state, long_after)
    .filter(((_, each)) => each.status is :needs_amending)
    .map(((target, _)) => target)
  expect Set.of(asked_for) == Set.of(waiting)
}

test "the open amendments ask for just the returns that need amending" (
  shapes: [Shape; 2],
  steps: Steps,
) {
  _ = follow_history(shapes, filings() + steps, (state, _) => check_nothing_is_lost(state))
}

// Mixed steps seldom come back to one filing, so these all rework the same company's year.
type Rework =
  | cut(quarter: Few)
  | uncut
  | add_member
  | drop_member
  | refile
  | amend
  | void_oldest
  | void_correction(Few)

fn Rework.step(self) -> Step {
  match self {
    :cut(quarter) => :change(:a, :end_year(When { months_in: 5 + 3 * quarter, day: :last }))
    :uncut => :change(:a, :undo_year_ends)
    :add_member => {
      :change(:d, :join(:a, When { months_in: 4, day: :first }, When { months_in: 6, day: :last }))
    }
    :drop_member => :change(:d, :leave_groups)
    :refile => :file_all(:a, 0)
    :amend => :amend_newest
    :void_oldest => :void_oldest
    :void_correction(skipped) => :void_correction(skipped)
  }
}

type Reworks = List<Rework> where it.size <= 30

test "a year that's amended and voided over and over agrees with the model" (reworks: Reworks) {
  shape = Shape { frequency: :yearly, basis: :financial_year, consolidated: true }
  corrected_year: List<Step> = [
    :change(:a, :live(When { months_in: 3, day: :first }, When { months_in: 14, day: :last })),
    :change(:a, :drop_liabilities(:s)),
    :file_all(:a, 0),
    Rework.cut(1).step(),
    :amend_newest,
  ]

  steps = corrected_year + reworks.map(rework => rework.step())
  _ = follow_history([shape, shape], steps, (state, ledger) => {
    check_lists(state, ledger)
    check_nothing_is_lost(state)

    // No return has two current filings.
    current = state.filings.all().values().filter(filing => filing.standing is :current)
    expect Set.of(current.map(filing => target_of(filing.coverage))).size == current.size
  })
}

// In mixed histories most companies have filings, and a new one seldom joins on the old one's days.
type Regrouping = reenter(Who) | regroup | leave_groups(Who) | file(Who) | amend | void_correction

fn Regrouping.steps(self) -> List<Step> {
  match self {
    :reenter(who) => [:reenter(who)]
    :regroup => grouping()
    :leave_groups(who) => [:change(who, :leave_groups)]
    :file(who) => [:file_all(who, 0)]
    :amend => [:amend_newest]
    :void_correction => [:void_correction(0)]
  }
}

type Regroupings = List<Regrouping> where it.size <= 12

test "a group whose members are deleted and entered again agrees with the model" (
  shape: Shape,
  regroupings: Regroupings,
) {
  steps = [Step.file_all(:a, 0)] + regroupings.flat_map(each => each.steps()) + grouping()
  _ = follow_history([Shape { ..shape, consolidated: true }, shape], steps, (state, ledger) => {
    check_lists(state, ledger)
    check_nothing_is_lost(state)
  })
}

// Mixed histories extend few deadlines, so here many are asked for before each change.
type Reshaping = change(Who, Change) | reenter(Who) | revoke_oldest
type Reshapings = List<Reshaping> where it.size <= 8

fn Reshaping.steps(self) -> List<Step> {
  step: Step = match self {
    :change(who, change) => :change(who, change)
    :reenter(who) => :reenter(who)
    :revoke_oldest => :revoke_oldest
  }

  // Nothing names "b", so it can be deleted from above "c".
  var steps = List<Step>()
  for who in [Who.a, Who.c, Who.d] {
    for skipped in 0..=3 {
      steps.push(:extend(Which.all.map(which => Pick { who, which, skipped }), 1, 0))
    }
  }

  steps + [step]
}

test "each change names just the extensions that the model has it make lapse" (
  shapes: [Shape; 2],
  reshapings: Reshapings,
) {
  _ = follow_history(shapes, reshapings.flat_map(each => each.steps()), (_, _) => {})
}

test "each return's deadline and status agree with the model" (
  shapes: [Shape; 2],
  steps: Steps,
  when: When,
) {
  today = when.day_number()
  _ = follow_history(shapes, filings() + steps, (state, ledger) => {
    expect real_returns(state, today).map(((_, each)) => (each.span, each.deadline, each.status))
      == ledger.returns.map(each => (each.span, ledger.deadline(each), ledger.status(each, today)))
  })
}

// Follows the mergers that have taken effect.
fn answering_for(state: State, code: Str, today: Int) -> Text {
  company = state.company(code)
  successor = company.merged_into else return code
  if company.life.end < today { answering_for(state, successor, today) } else { code }
}

// A search of a list. Each of its days is at or beside one on which the list changes.
data Question {
  is_missed: Bool,
  today: Edge,
  through: Edge?,
  company: Who?,
  report: Which?,
  limit: Few,
}

type Edge = deadline(Pick, Offset) | end_of_life(Who, Offset) | other(When)

fn Ledger.day_at(self, state: State, edge: Edge) -> Int {
  match edge {
    :deadline(pick, offset) => @deadline(@picked(pick) else return last_day).current + offset
    :end_of_life(who, offset) => state.company(who.name).life.end + offset
    :other(when) => when.day_number()
  }
}

// All that a search should find, on every page.
fn Ledger.list(self, state: State, search: Search, today: Int) -> List<Item> {
  var items = List<Item>()
  for each in @returns {
    Coverage { company, report, span, members } = each
    deadline = @deadline(each).current
    responsible = answering_for(state, company, today)
    if @status(each, today) != search.status or deadline > search.through { continue }
    if search.report is some(code) and code != report { continue }
    involved = [company] + members.map(share => share.company)
    if search.company is some(code)
        and not involved.any(it => it == code or answering_for(state, it, today) == code) {
      continue
    }

    items.push(Item {
      place: Place { deadline, company, report, start: span.start },
      span,
      responsible,
    })
  }

  items.sorted_by(
    item => (item.place.deadline, item.place.company[..], item.place.report[..], item.span.start)
  )
}

// The pages are short, so that the search stops early.
fn Ledger.check_pages(self, state: State, question: Question) {
  today = @day_at(state, question.today)
  var search = Search {
    status: if question.is_missed { :missed } else { :due },
    through: question.through.map(edge => @day_at(state, edge)) else long_after,
    company: question.company.map(who => Text(who.name)),
    report: question.report.map(which => Text(which.name)),
    after: none,
    limit: question.limit + 1,
  }

  whole = @list(state, search, today)
  expect agenda.find(state, Search { ..search, limit: 1_000 }, today) == whole
  for page in whole.chunks(search.limit).list().first_items(4) {
    expect agenda.find(state, search, today) == page
    search.after = page.last()?.place
  }
}

type Questions = List<Question> where 1 <= it.size <= 6

test "each page of the due and missed lists agrees with the model" (
  shapes: [Shape; 2],
  steps: Steps,
  questions: Questions,
) {
  mergers: List<Step> = [
    :change(:d, :merge(:c, When { months_in: 12, day: :second })),
    :change(:c, :merge(:a, When { months_in: 15, day: :last })),
  ]

  // Nothing is filed at first, so the lists are long and their deadlines often tie.
  (state, ledger) = follow_history(shapes, mergers + steps, (_, _) => {})
  for question in questions { ledger.check_pages(state, question) }
}
