// The routes that record what happens to a company.
import error
import format { Flat }
import json { Json }
import time
import server/http { Created, Reply, Request, Response }
import server/saved_state { Tx }
import server/verbs { Verbs }
import /src/access { Clerk, Partner }
import /src/clients { Effects }
import /src/company { Company, Liability, Membership }
import /src/days { Day, GivenDate, Span, date_of, distant_future, span_of }
import /src/names { Code, Name }
import /src/proofs/new_companies { new_companies_keep_returns }
import /src/review { Findings }
import /src/state { State, database }
import /src/succession
import /src/year_end { YearEnd }
import ./paging { Paging }
import ./spans { given_span, shown_end, shown_start }

pub fn add_routes(edit router: http.Router<Text>) {
  router.read("GET /companies", list)
  router.read("GET /companies/:code", show)
  router.write("POST /companies", create)
  router.write("PATCH /companies/:code", correct)
  router.write("DELETE /companies/:code", delete)

  router.write("PUT /companies/:code/closure", close)
  router.write("DELETE /companies/:code/closure", reopen)

  router.write("POST /companies/:code/year-end-changes", change_year_end)
  router.write("DELETE /companies/:code/year-end-changes/:date", undo_year_end_change)

  router.write("POST /companies/:code/liabilities", add_liability)
  router.write("PUT /companies/:code/liabilities/:id", replace_liability)
  router.write("DELETE /companies/:code/liabilities/:id", remove_liability)

  router.write("POST /companies/:code/memberships", add_membership)
  router.write("PUT /companies/:code/memberships/:id", replace_membership)
  router.write("DELETE /companies/:code/memberships/:id", remove_membership)
}

data CompanyView is Json {
  code: Text,
  name: Text,
  incorporated: time.Date,
  last_day: time.Date?,
  merged_into: Text?,
  first_year_end: YearEnd,
  year_end_changes: List<time.Date>,
  lengthened: List<time.Date>,
  liabilities: List<LiabilityView>,
  memberships: List<MembershipView>,
}

data LiabilityView { id: Text, report: Text, start: time.Date?, end: time.Date? }
data MembershipView { id: Text, parent: Text, start: time.Date?, end: time.Date? }

fn view(code: Str, company: Company) -> CompanyView {
  CompanyView {
    code,
    name: company.name,
    incorporated: date_of(company.life.start),
    last_day: shown_end(company.life),
    merged_into: company.merged_into,
    first_year_end: company.first_year_end,
    year_end_changes: company.year_end_changes.sorted().map(date_of),
    lengthened: company.lengthened.sorted().map(date_of),
    liabilities: company.liabilities.map((Liability { id, report, span }) => {
      LiabilityView { id, report, start: shown_start(span), end: shown_end(span) }
    }),
    memberships: company.memberships.map((Membership { id, parent, span }) => {
      MembershipView { id, parent, start: shown_start(span), end: shown_end(span) }
    }),
  }
}

data CompanyPage is Json { companies: List<CompanyView>, next: Text? }

fn list(_: Clerk, request: Request, paging: Paging) -> CompanyPage {
  database.read(request, state => {
    page = state.companies.all().page(paging.cursor, paging.limit, (code, row) => view(code, row))
    CompanyPage { companies: page.items, next: page.next }
  })
}

fn show(_: Clerk, request: Request, code: Str) -> CompanyView {
  database.read(request, state => view(code, error.found(state.companies.get(code))))
}

data NewCompany is Json { code: Code, name: Name, incorporated: GivenDate, first_year_end: YearEnd }

fn create(caller: Clerk, request: Request, new: NewCompany) -> Response {
  NewCompany { code, name, incorporated, first_year_end } = new
  database.write(request, caller, (state, tx) => {
    if state.companies.has(code) { fail error.conflict("that code is in use", code: "taken") }
    company = Company {
      name,
      life: given_span(incorporated, none),
      first_year_end,
      entry_id: tx.new_id(),
    }

    spec earlier = state.companies.contents()
    state.companies.insert(code, company)
    proof new_companies_keep_returns(state.reports.contents(), earlier, state.companies.contents())
    Created(view(code, company)).respond()
  })
}

data Changed is Json { company: CompanyView, amendments: Findings, extensions: Lapses }
data Lapses { lapsed: List<Text> }

fn changed(code: Str, company: Company, effects: Effects) -> Changed {
  Effects { amendments, lapsed } = effects
  Changed { company: view(code, company), amendments, extensions: Lapses { lapsed } }
}

// Every route that edits a company does it through this.
fn save_edit(
  edit state: State,
  edit tx: Tx,
  code: Str,
  make_edit: fn(edit Company, edit Tx) fails error.Error,
) -> Changed {
  var company = error.found(state.companies.get(code))
  make_edit(edit company, edit tx)
  effects = clients.save(edit state, edit tx, code, company)
  changed(code, company, effects)
}

// Saves an edit, and gives the usual reply.
fn change(
  caller: Clerk,
  request: Request,
  code: Str,
  make_edit: fn(edit Company, edit Tx) fails error.Error,
) -> Response {
  database.write(request, caller, (state, tx) => {
    http.json_of(200, save_edit(edit state, edit tx, code, make_edit))
  })
}

fn delete(caller: Partner, request: Request, code: Str) -> Response {
  database.write(request, caller, (state, tx) => {
    company = error.found(state.companies.get(code))
    effects = clients.delete(edit state, edit tx, code)
    http.json_of(200, changed(code, company, effects))
  })
}

fn life(incorporated: Day, last_day: Day) -> Span {
  span_of(incorporated, last_day)
    else fail error.conflict("it can't end before its incorporation", code: "before_incorporation")
}

data Correction { name: Name?, incorporated: GivenDate?, first_year_end: YearEnd? }
Correction is Json { null_is_none = false }

fn correct(caller: Clerk, request: Request, code: Str, correction: Correction) -> Response {
  change(caller, request, code, (company, _) => {
    if correction.name is some(name) { company.name = name }
    if correction.incorporated is some(date) {
      company.life = life(date.day_number(), company.life.end)
    }

    if correction.first_year_end is some(year_end) { company.first_year_end = year_end }
  })
}

data Closure is Json { last_day: GivenDate, merged_into: Code? }
data Closed is Json { changed: Flat<Changed>, stranded_members: List<Text> }

fn close(caller: Clerk, request: Request, code: Str, closure: Closure) -> Response {
  database.write(request, caller, (state, tx) => {
    saved = save_edit(edit state, edit tx, code, (company, _) => {
      company.life = life(company.life.start, closure.last_day.day_number())
      company.merged_into = closure.merged_into
    })

    stranded_members = succession.stranded_members(state, code)
    http.json_of(200, Closed { changed: Flat(saved), stranded_members })
  })
}

fn reopen(caller: Clerk, request: Request, code: Str) -> Response {
  change(caller, request, code, (company, _) => {
    company.life = life(company.life.start, distant_future)
    company.merged_into = none
  })
}

data YearEndChange is Json { year_ends_on: GivenDate, lengthens: Bool = false }

// For a date that's already recorded, this replaces whether it lengthens.
fn change_year_end(caller: Clerk, request: Request, code: Str, given: YearEndChange) -> Response {
  day = given.year_ends_on.day_number()
  change(caller, request, code, (company, _) => {
    _ = company.year_end_changes.push_unique(day)
    company.lengthened.retain(each => each != day)
    if given.lengthens { company.lengthened.push(day) }
  })
}

fn undo_year_end_change(caller: Clerk, request: Request, code: Str, date: time.Date) -> Response {
  change(caller, request, code, (company, _) => {
    at = error.found(company.year_end_changes.find(date.day_number()))
    day = company.year_end_changes.remove(at)
    company.lengthened.retain(each => each != day)
  })
}

data GivenLiability is Json { report: Code, start: GivenDate?, end: GivenDate? }

fn GivenLiability.with_id(self, id: Str) -> Liability {
  Liability { id, report: @report, span: given_span(@start, @end) }
}

fn add_liability(caller: Clerk, request: Request, code: Str, given: GivenLiability) -> Response {
  change(caller, request, code, (company, tx) => {
    company.liabilities.push(given.with_id(tx.new_id()))
  })
}

fn replace_liability(
  caller: Clerk,
  request: Request,
  code: Str,
  id: Str,
  given: GivenLiability,
) -> Response {
  change(caller, request, code, (company, _) => {
    at = error.found(company.liabilities.find_where(liability => liability.id == id))
    company.liabilities[at] = given.with_id(id)
  })
}

fn remove_liability(caller: Clerk, request: Request, code: Str, id: Str) -> Response {
  change(caller, request, code, (company, _) => {
    at = error.found(company.liabilities.find_where(liability => liability.id == id))
    _ = company.liabilities.remove(at)
  })
}

data GivenMembership is Json { parent: Code, start: GivenDate, end: GivenDate? }

fn GivenMembership.with_id(self, id: Str) -> Membership {
  Membership { id, parent: @parent, span: given_span(@start, @end) }
}

fn add_membership(caller: Clerk, request: Request, code: Str, given: GivenMembership) -> Response {
  change(caller, request, code, (company, tx) => {
    company.memberships.push(given.with_id(tx.new_id()))
  })
}

fn replace_membership(
  caller: Clerk,
  request: Request,
  code: Str,
  id: Str,
  given: GivenMembership,
) -> Response {
  change(caller, request, code, (company, _) => {
    at = error.found(company.memberships.find_where(membership => membership.id == id))
    company.memberships[at] = given.with_id(id)
  })
}

fn remove_membership(caller: Clerk, request: Request, code: Str, id: Str) -> Response {
  change(caller, request, code, (company, _) => {
    at = error.found(company.memberships.find_where(membership => membership.id == id))
    _ = company.memberships.remove(at)
  })
}
