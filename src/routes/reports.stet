// The routes that define reports.
import error
import json { Json }
import time
import server/http { Created, Reply, Request, Response }
import server/verbs { Verbs }
import /src/access { Clerk, Partner }
import /src/days { GivenDate, date_of }
import /src/names { Code, Name }
import /src/proofs/changed_reports { changed_reports_keep_returns }
import /src/report { Basis, Frequency, LongYears, Report, Revision, Terms }
import /src/state { database }

pub fn add_routes(edit router: http.Router<Text>) {
  router.read("GET /reports", list)
  router.write("POST /reports", create)
  router.write("PATCH /reports/:code", correct)
  router.write("POST /reports/:code/revisions", revise)
  router.write("DELETE /reports/:code/revisions/:from", remove_revision)
}

data ReportView is Json {
  code: Text,
  name: Text,
  frequency: Frequency,
  basis: Basis,
  consolidated: Bool,
  long_years: LongYears,
  terms: Terms,
  revisions: List<DatedTerms>,
}

data DatedTerms { from: time.Date, terms: Terms }

fn view(code: Str, report: Report) -> ReportView {
  Report { name, frequency, basis, consolidated, long_years, terms, .. } = report
  revisions = report.revisions
    .sorted_by(revision => revision.from)
    .map(revision => DatedTerms { from: date_of(revision.from), terms: revision.terms })
  ReportView { code, name, frequency, basis, consolidated, long_years, terms, revisions }
}

data Reports is Json { reports: List<ReportView> }

fn list(_: Clerk, request: Request) -> Reports {
  database.read(request, state => {
    Reports { reports: state.reports.all().map(row => view(row.key(), row.value())) }
  })
}

data NewReport is Json {
  code: Code,
  name: Name,
  frequency: Frequency,
  basis: Basis,
  consolidated: Bool = false,
  long_years: LongYears = :whole,
  terms: Terms,
}

fn create(caller: Partner, request: Request, new: NewReport) -> Response {
  NewReport { code, name, frequency, basis, consolidated, long_years, terms } = new
  database.write(request, caller, (state, _) => {
    if state.reports.has(code) { fail error.conflict("that code is in use", code: "taken") }
    report = Report { name, frequency, basis, consolidated, long_years, terms }
    state.reports.insert(code, report)
    Created(view(code, report)).respond()
  })
}

fn change(
  caller: Partner,
  request: Request,
  code: Str,
  make_edit: fn(edit Report) fails error.Error,
) -> Response {
  database.write(request, caller, (state, _) => {
    before = error.found(state.reports.get(code))
    var report = copy before
    make_edit(edit report)
    if state.is_in_use(code) and not report.has_periods_of(before) {
      fail error.conflict("companies are liable for it, so define a new report", code: "in_use")
    }

    if report.long_years != before.long_years and state.has_long_years(code) {
      fail error.conflict("a company that's liable for it has a long year", code: "in_use")
    }

    spec earlier = state.reports.contents()
    state.reports.put(code, report)
    proof changed_reports_keep_returns(
      earlier,
      state.reports.contents(),
      state.companies.contents(),
    )
    http.json_of(200, view(code, report))
  })
}

data Correction {
  name: Name?,
  frequency: Frequency?,
  basis: Basis?,
  consolidated: Bool?,
  long_years: LongYears?,
  terms: Terms?,
}

Correction is Json { null_is_none = false }

fn correct(caller: Partner, request: Request, code: Str, correction: Correction) -> Response {
  change(caller, request, code, report => {
    if correction.name is some(name) { report.name = name }
    if correction.frequency is some(frequency) { report.frequency = frequency }
    if correction.basis is some(basis) { report.basis = basis }
    if correction.consolidated is some(consolidated) { report.consolidated = consolidated }
    if correction.long_years is some(long_years) { report.long_years = long_years }
    if correction.terms is some(terms) { report.terms = terms }
  })
}

const max_revisions = 200

data NewRevision is Json { from: GivenDate, terms: Terms }

// A revision replaces any other from the same day.
fn revise(caller: Partner, request: Request, code: Str, new: NewRevision) -> Response {
  from = new.from.day_number()
  change(caller, request, code, report => {
    report.revisions.retain(revision => revision.from != from)
    report.revisions.push(Revision { from, terms: new.terms })
    if report.revisions.size > max_revisions {
      fail error.conflict("a report can have at most {max_revisions} revisions", code: "too_many")
    }
  })
}

fn remove_revision(caller: Partner, request: Request, code: Str, from: time.Date) -> Response {
  change(caller, request, code, report => {
    at = error.found(report.revisions.find_where(revision => revision.from == from.day_number()))
    _ = report.revisions.remove(at)
  })
}
