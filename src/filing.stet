// The record of a return that was filed.
import server/saved_state { Tx }
import ./days { Day, Span }
import ./names { Remark }

// Who recorded something, and when.
pub data Stamp { by: Text, at: Moment }

pub fn stamp(tx: Tx) -> Stamp { Stamp { by: tx.user_id, at: tx.now } }

// The days that a group's return has for one of its members.
pub data Share { company: Text, span: Span }

// What a return accounts for. `members` is in order of company and then of day.
pub data Coverage { company: Text, report: Text, span: Span, members: List<Share> }

pub data Submission { filed_on: Day, reference: Remark?, recorded: Stamp }

pub data Retraction { reason: Remark, recorded: Stamp }

pub type Standing =
  | current               // It's exactly one of the calendar's returns.
  | needs_amending(Text)  // It no longer is, and this is its open amendment.
  | amended(Text)         // This amendment has replaced it.
  | voided(Retraction)    // It was recorded by mistake.

// Only the standing ever changes.
pub data Filing {
  coverage: Coverage,
  submission: Submission,
  amends: Text? = none,  // the filing that it corrects
  standing: Standing = :current,
}

pub spec fn Filing.is_by(self, company: Str, report: Str) -> Bool {
  @coverage.company == company and @coverage.report == report
}
