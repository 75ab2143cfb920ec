// The routes for extensions of deadlines.
import json { Json }
import time
import server/http { Created, Reply, Request, Response }
import server/verbs { Verbs }
import /src/access { Clerk }
import /src/days { GivenDate, date_of }
import /src/extension { Extension, Grant, Target }
import /src/filing { Stamp, stamp }
import /src/granting
import /src/names { Code, Remark }
import /src/state { database }
import /src/today { today }
import ./spans { given_span }

pub fn add_routes(edit router: http.Router<Text>) {
  router.with(http.Options { max_body: 256_000 }, group => group.write("POST /extensions", create))
}

data GrantView { company: Text, report: Text, start: time.Date, end: time.Date, until: time.Date }

fn grant_view(grant: Grant) -> GrantView {
  Target { company, report, span } = grant.target
  (start, end) = (date_of(span.start), date_of(span.end))
  GrantView { company, report, start, end, until: date_of(grant.until) }
}

data ExtensionView is Json {
  id: Text,
  deadlines: List<GrantView>,
  requested_on: time.Date,
  reason: Text,
  recorded: Stamp,
}

fn view(id: Str, extension: Extension) -> ExtensionView {
  Extension { grants, requested_on, reason, recorded, .. } = extension
  deadlines = grants.map(grant_view)
  ExtensionView { id, deadlines, requested_on: date_of(requested_on), reason, recorded }
}

data GivenGrant { company: Code, report: Code, start: GivenDate, end: GivenDate, until: GivenDate }
type GivenGrants = List<GivenGrant> where 1 <= it.size <= 1_000, "must name 1 to 1,000 deadlines"
data NewExtension is Json { deadlines: GivenGrants, reason: Remark, requested_on: GivenDate? }

fn create(caller: Clerk, request: Request, new: NewExtension) -> Response {
  grants = new.deadlines.map((GivenGrant { company, report, start, end, until }) => {
    target = Target { company, report, span: given_span(start, end) }
    Grant { target, until: until.day_number() }
  })

  database.write(request, caller, (state, tx) => {
    now = today(tx.now)
    requested_on = new.requested_on?.day_number() else now
    extension = Extension { grants, requested_on, reason: new.reason, recorded: stamp(tx) }
    granting.check(state, extension, now)
    id = tx.new_id()
    state.extensions.insert(id, extension)
    Created(view(id, extension)).respond()
  })
}
