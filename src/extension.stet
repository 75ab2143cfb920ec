// Extensions of deadlines, and the rules for granting them.
import ./days { Day, Span }
import ./filing { Coverage, Retraction, Stamp }
import ./names { Remark }

// Names one deadline. It has both ends of the period, so a reshaped period isn't the same one.
pub data Target { company: Text, report: Text, span: Span }

pub fn Target.of(coverage: Coverage) -> Target {
  Target { company: coverage.company, report: coverage.report, span: coverage.span }
}

pub data Grant { target: Target, until: Day }

pub data Extension {
  grants: List<Grant>,
  requested_on: Day,
  reason: Remark,
  recorded: Stamp,
  revoked: Retraction? = none,
}

pub fn extended_deadline(target: Target, ordinary: Day, grants: [Grant]) -> Day {
  // An extension moves only the deadlines that it names, and never makes one earlier.
  claim result == ordinary or grants.any(grant => grant.target == target and grant.until == result)
  claim result >= ordinary
  claim every grant in grants {
    if grant.target == target { result >= grant.until }
  }

  var deadline = ordinary
  for grant in grants {
    if grant.target == target { deadline = max(deadline, grant.until) }
  }

  deadline
}

type MaxDays = Int where 1 <= it <= 1_000
type MaxCount = Int where 1 <= it <= 100

pub data ExtensionRule {
  max_days: MaxDays,  // in all, from the ordinary deadline
  max_count: MaxCount = 1,
  after_deadline: Bool = false,  // whether one may be requested once the deadline has passed
}

// A deadline, and what extensions have made of it.
pub data Deadline { ordinary: Day, current: Day, times_extended: Size }

pub type Refusal = not_extendable | not_later | too_long | too_often | requested_late

// Returns why a deadline can't be moved to `until`, or none if it can.
pub fn refusal(
  rule: ExtensionRule?,
  deadline: Deadline,
  requested_on: Day,
  until: Day,
) -> Refusal? {
  claim (result is none)
    == (rule is some(limits)
      and deadline.current < until <= deadline.ordinary + limits.max_days
      and deadline.times_extended + 1 <= limits.max_count
      and (requested_on <= deadline.current or limits.after_deadline))

  ExtensionRule { max_days, max_count, after_deadline } = rule else return :not_extendable
  if until <= deadline.current { return :not_later }
  if until - deadline.ordinary > max_days { return :too_long }
  if deadline.times_extended >= max_count { return :too_often }
  if requested_on > deadline.current and not after_deadline { return :requested_late }
  none
}
