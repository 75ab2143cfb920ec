// The routes for what needs amending.
import error
import json { Json }
import time
import server/http { Request, Response }
import server/verbs { Verbs }
import /src/access { Clerk }
import /src/amendment { Amendment, Cause, Progress }
import /src/amendment_scope { AmendmentScope }
import /src/corrections { corrections }
import /src/days { GivenDate, date_of }
import /src/filing { Coverage, Stamp, Submission, stamp }
import /src/names { Code, Remark }
import /src/state { State, database }
import /src/submissions
import /src/today { today }
import ./filings { GivenShare, ShareView, given_shares, room_for_members, share_view }
import ./lists { check_filters }
import ./paging { PageSize, usual_page_size }
import ./spans { given_span }

pub fn add_routes(edit router: http.Router<Text>) {
  router.read("GET /amendments", list)
  router.read("GET /amendments/:id", show)
  router.with(room_for_members, group => group.write("POST /amendments/:id/completion", complete))
}

data AmendmentView is Json {
  id: Text,
  status: Progress,
  filing: Text,
  company: Text,
  report: Text,
  start: time.Date,
  end: time.Date,
  cause: Cause,
  raised: Stamp,
  withdrawn: Stamp? = none,
  completed: CompletionView? = none,
  returns: List<ReturnView>? = none,  // what completing it has to file
}

data CompletionView { filed_on: time.Date, reference: Text?, recorded: Stamp }
data ReturnView { start: time.Date, end: time.Date, members: List<ShareView> }

fn view(state: State, id: Str, amendment: Amendment) -> AmendmentView {
  Amendment { filing, cause, raised, outcome } = amendment
  Coverage { company, report, span, .. } = state.filing(filing).coverage
  (start, end) = (date_of(span.start), date_of(span.end))
  status = outcome.progress()
  shown = AmendmentView { id, status, filing, company, report, start, end, cause, raised }
  match outcome {
    :open => shown
    :withdrawn(withdrawn) => AmendmentView { ..shown, withdrawn }
    :completed(Submission { filed_on, reference, recorded }) => {
      completed = CompletionView { filed_on: date_of(filed_on), reference, recorded }
      AmendmentView { ..shown, completed }
    }
  }
}

data Wanted is http.Query {
  status: Progress = :open,
  company: Code?,
  report: Code?,
  cursor: Text = "",
  limit: PageSize = usual_page_size,
}

data AmendmentPage is Json { amendments: List<AmendmentView>, next: Text? }

fn list(_: Clerk, request: Request, wanted: Wanted) -> AmendmentPage {
  now = today(Clock.now())
  database.read(request, state => {
    check_filters(state, wanted.company, wanted.report)
    scope = AmendmentScope(state, wanted.company, wanted.status, now)
    rows = state.amendments.all_with_key(it => it.progress, wanted.status.name)
    page = rows.page(wanted.cursor, wanted.limit, (id, amendment) => {
      shown = view(state, id, amendment)
      if wanted.report is some(report) and report != shown.report { return none }
      if scope.has(shown.filing, shown.company) { shown } else { none }
    })

    AmendmentPage { amendments: page.items, next: page.next }
  })
}

fn show(_: Clerk, request: Request, id: Str) -> AmendmentView {
  now = today(Clock.now())
  database.read(request, state => {
    amendment = error.found(state.amendments.get(id))
    var shown = view(state, id, amendment)
    if amendment.outcome is :open {
      shown.returns = corrections(state, state.filing(amendment.filing), now).map(return_view)
    }

    shown
  })
}

fn return_view(coverage: Coverage) -> ReturnView {
  Coverage { span, members, .. } = coverage
  ReturnView {
    start: date_of(span.start),
    end: date_of(span.end),
    members: members.map(share_view),
  }
}

data GivenReturn { start: GivenDate, end: GivenDate, members: List<GivenShare> = [] }
data Completion is Json { returns: List<GivenReturn>, filed_on: GivenDate, reference: Remark? }

fn complete(caller: Clerk, request: Request, id: Str, completion: Completion) -> Response {
  Completion { returns, filed_on, reference } = completion
  filed = returns
    .map(each => (given_span(each.start, each.end), given_shares(each.members)))
    .sorted_by(((span, _)) => span.start)
  database.write(request, caller, (state, tx) => {
    submission = Submission { filed_on: filed_on.day_number(), reference, recorded: stamp(tx) }
    amendment = submissions.amend(edit state, edit tx, id, filed, submission, today(tx.now))
    http.json_of(200, view(state, id, amendment))
  })
}
