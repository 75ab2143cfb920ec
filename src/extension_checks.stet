// Checks a new extension against the calendar and the reports' rules.
import error
import ./days { Day }
import ./extension { Deadline, Extension, Refusal, Target, refusal }
import ./grants { Grants }
import ./schedule { Schedules }
import ./state { State }

// Returns the deadline that each target names, or none if it's no longer a return, or never was.
fn find_deadlines(state: State, targets: [Target]) -> List<Deadline?> {
  claim result.size == targets.size
  claim every at, target in targets {
    if result[at] is some(deadline) {
      state.reports.row(target.report) is some(report)
        and report.ordinary_deadline(target.span.end) == deadline.ordinary <= deadline.current
    }
  }

  codes = targets.map(target => target.company)
  var schedules = Schedules()
  var deadlines = List.filled<Deadline?>(targets.size, none)
  for report_code in Set.of(targets.map(target => target.report)) {
    report = state.report(report_code)
    grants = Grants(state, report_code, codes)
    for at, target in targets {
      if target.report == report_code and schedules.has(state, target) {
        deadlines[at] = grants.deadline(report, target)
      }
    }
  }

  deadlines
}

table reason_for(refused: Refusal) -> Literal {
  :not_extendable => "that report's deadline can't be extended"
  :not_later      => "that isn't later than the deadline"
  :too_long       => "that's longer than the report allows"
  :too_often      => "that deadline has had all of its extensions"
  :requested_late => "the deadline had already passed"
}

// Says which of the request's deadlines a failure is about.
fn about(at: Int, take failure: error.Error) -> error.Error {
  error.with_field(failure, "deadlines[{at}]")
}

// Fails unless every deadline that the extension names can be moved.
pub fn check(state: State, extension: Extension, today: Day) {
  claim if succeeds {
    every grant in extension.grants {
      if state.allows(grant) returns is_allowed { is_allowed }
    }
  }

  if extension.requested_on > today {
    fail error.conflict("it can't have been requested in the future", code: "request_date")
  }

  targets = extension.grants.map(grant => grant.target)
  for at, target in targets {
    if targets[..at].has(target) {
      fail about(at, error.bad_request("that deadline is named twice", code: "repeated"))
    }

    state.check_known(target.company, target.report) catch e { fail about(at, e) }
  }

  for at, found in find_deadlines(state, targets) {
    deadline = found
      else fail about(at, error.conflict("it doesn't file for that period", code: "unknown_period"))

    rule = state.report(targets[at].report).terms_for(targets[at].span.end).extensions
    if refusal(rule, deadline, extension.requested_on, extension.grants[at].until)
        is some(refused) {
      fail about(at, error.conflict("{reason_for(refused)}", code: "{refused}"))
    }
  }
}
