// The routes for completed filings.
import error
import json { Json }
import time
import server/http { Created, Reply, Request, Response }
import server/verbs { Verbs }
import /src/access { Clerk, Partner }
import /src/days { GivenDate, date_of }
import /src/filing { Coverage, Filing, Retraction, Share, Stamp, Submission, stamp }
import /src/names { Code, Remark }
import /src/state { database }
import /src/submissions
import /src/today { today }
import ./paging { Paging }
import ./spans { given_span }

pub fn add_routes(edit router: http.Router<Text>) {
  router.read("GET /companies/:code/filings", list)
  router.read("GET /filings/:id", show)
  router.with(room_for_members, group => group.write("POST /filings", create))
  router.write("POST /filings/:id/void", void)
}

// A group's return lists each of its members.
pub const room_for_members = http.Options { max_body: 2_000_000 }

pub data ShareView { company: Text, start: time.Date, end: time.Date }

pub fn share_view(share: Share) -> ShareView {
  ShareView {
    company: share.company,
    start: date_of(share.span.start),
    end: date_of(share.span.end),
  }
}

data FilingView is Json {
  id: Text,
  company: Text,
  report: Text,
  start: time.Date,
  end: time.Date,
  members: List<ShareView>,
  filed_on: time.Date,
  reference: Text?,
  recorded: Stamp,
  amends: Text?,
  status: FilingStatus = :current,
  amendment: Text? = none,
  voided: Retraction? = none,
}

type FilingStatus = current | needs_amending | amended | voided

fn view(id: Str, filing: Filing) -> FilingView {
  Filing { coverage, submission, amends, standing } = filing
  shown = FilingView {
    id,
    company: coverage.company,
    report: coverage.report,
    start: date_of(coverage.span.start),
    end: date_of(coverage.span.end),
    members: coverage.members.map(share_view),
    filed_on: date_of(submission.filed_on),
    reference: submission.reference,
    recorded: submission.recorded,
    amends,
  }

  match standing {
    :current => shown
    :needs_amending(amendment) => FilingView { ..shown, status: :needs_amending, amendment }
    :amended(amendment) => FilingView { ..shown, status: :amended, amendment }
    :voided(voided) => FilingView { ..shown, status: :voided, voided }
  }
}

data FilingPage is Json { filings: List<FilingView>, next: Text? }

fn list(_: Clerk, request: Request, code: Str, paging: Paging) -> FilingPage {
  database.read(request, state => {
    if not state.companies.has(code) { fail error.not_found() }
    page = state.filings
      .all_by(it => it.filer)
      .under(code)
      .page(paging.cursor, paging.limit, (id, filing) => view(id, filing))
    FilingPage { filings: page.items, next: page.next }
  })
}

fn show(_: Clerk, request: Request, id: Str) -> FilingView {
  database.read(request, state => view(id, error.found(state.filings.get(id))))
}

pub data GivenShare { company: Code, start: GivenDate, end: GivenDate }

// Returns them in the order that a Coverage has, whatever order they came in.
pub fn given_shares(given: [GivenShare]) -> List<Share> {
  given
    .map(share => Share { company: share.company, span: given_span(share.start, share.end) })
    .sorted_by(share => (share.company[..], share.span.start))
}

data NewFiling is Json {
  company: Code,
  report: Code,
  start: GivenDate,
  end: GivenDate,
  members: List<GivenShare> = [],
  filed_on: GivenDate,
  reference: Remark?,
}

fn create(caller: Clerk, request: Request, new: NewFiling) -> Response {
  NewFiling { company, report, start, end, members, filed_on, reference } = new
  span = given_span(start, end)
  coverage = Coverage { company, report, span, members: given_shares(members) }
  database.write(request, caller, (state, tx) => {
    submission = Submission { filed_on: filed_on.day_number(), reference, recorded: stamp(tx) }
    filing = submissions.file(state, coverage, submission, today(tx.now))
    id = tx.new_id()
    state.filings.insert(id, filing)
    Created(view(id, filing)).respond()
  })
}

pub data Reason is Json { reason: Remark }

// Only a partner may, since this can also withdraw an amendment, or bring back an amended filing.
fn void(caller: Partner, request: Request, id: Str, given: Reason) -> Response {
  database.write(request, caller, (state, tx) => {
    retraction = Retraction { reason: given.reason, recorded: stamp(tx) }
    http.json_of(200, view(id, submissions.void(edit state, edit tx, id, retraction)))
  })
}
