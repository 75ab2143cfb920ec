// The routes for extensions of deadlines.
import error
import json { Json }
import time
import server/http { Created, Reply, Request, Response }
import server/verbs { Verbs }
import /src/access { Clerk }
import /src/days { GivenDate, date_of }
import /src/extension { Extension, Grant, Target }
import /src/extension_checks
import /src/filing { Retraction, Stamp, stamp }
import /src/names { Code, Remark }
import /src/schedule { Schedules }
import /src/state { database }
import /src/today { today }
import ./filings { Reason }
import ./paging { Paging }
import ./spans { given_span }

pub fn add_routes(edit router: http.Router<Text>) {
  router.read("GET /companies/:code/extensions", list)
  router.read("GET /extensions/:id", show)
  router.write("POST /extensions/:id/revocation", revoke)
  router.with(http.Options { max_body: 256_000 }, group => group.write("POST /extensions", create))
}

data GrantView {
  company: Text,
  report: Text,
  start: time.Date,
  end: time.Date,
  until: time.Date,
  lapsed: Bool?,
}

fn grant_view(grant: Grant, lapsed: Bool?) -> GrantView {
  Target { company, report, span } = grant.target
  (start, end) = (date_of(span.start), date_of(span.end))
  GrantView { company, report, start, end, until: date_of(grant.until), lapsed }
}

data ExtensionView is Json {
  id: Text,
  deadlines: List<GrantView>,
  requested_on: time.Date,
  reason: Text,
  recorded: Stamp,
  revoked: Retraction?,
}

// The reply to a write leaves out whether each deadline has lapsed.
fn view(id: Str, extension: Extension, has_lapsed: fn(Target) -> Bool?) -> ExtensionView {
  Extension { grants, requested_on, reason, recorded, revoked } = extension
  deadlines = grants.map(grant => grant_view(grant, has_lapsed(grant.target)))
  ExtensionView { id, deadlines, requested_on: date_of(requested_on), reason, recorded, revoked }
}

data ExtensionPage is Json { extensions: List<ExtensionView>, next: Text? }

fn list(_: Clerk, request: Request, code: Str, paging: Paging) -> ExtensionPage {
  database.read(request, state => {
    if not state.companies.has(code) { fail error.not_found() }
    rows = state.extensions.all_with_key(it => it.company, code)
    var schedules = Schedules()
    page = rows.page(paging.cursor, paging.limit, (id, extension) => {
      view(id, extension, target => not schedules.has(state, target))
    })

    ExtensionPage { extensions: page.items, next: page.next }
  })
}

fn show(_: Clerk, request: Request, id: Str) -> ExtensionView {
  database.read(request, state => {
    var schedules = Schedules()
    view(id, error.found(state.extensions.get(id)), target => not schedules.has(state, target))
  })
}

data GivenGrant { company: Code, report: Code, start: GivenDate, end: GivenDate, until: GivenDate }
type GivenGrants = List<GivenGrant> where 1 <= it.size <= 1_000, "must name 1 to 1,000 deadlines"
data NewExtension is Json { deadlines: GivenGrants, reason: Remark, requested_on: GivenDate? }

fn create(caller: Clerk, request: Request, new: NewExtension) -> Response {
  grants = new.deadlines.map((GivenGrant { company, report, start, end, until }) => {
    target = Target { company, report, span: given_span(start, end) }
    Grant { target, until: until.day_number() }
  })

  database.write(request, caller, (state, tx) => {
    now = today(tx.now)
    requested_on = new.requested_on?.day_number() else now
    extension = Extension { grants, requested_on, reason: new.reason, recorded: stamp(tx) }
    extension_checks.check(state, extension, now)
    id = tx.new_id()
    state.extensions.insert(id, extension)
    Created(view(id, extension, _ => none)).respond()
  })
}

fn revoke(caller: Clerk, request: Request, id: Str, given: Reason) -> Response {
  database.write(request, caller, (state, tx) => {
    var extension = error.found(state.extensions.get(id))
    if extension.revoked is not none {
      fail error.conflict("it's already revoked", code: "revoked")
    }

    extension.revoked = Retraction { reason: given.reason, recorded: stamp(tx) }
    state.extensions.put(id, extension)
    http.json_of(200, view(id, extension, _ => none))
  })
}
