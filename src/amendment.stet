// The record that a change to a company has contradicted a filing.
import ./filing { Stamp, Submission }

// Which part of a company's record was changed. `life` is its incorporation, closure or merger.
pub type Topic = life | year_end | liability | membership | deletion

// The company may be another than the filer, such as a member of its group. It may have been
// deleted since.
pub data Cause { company: Text, changed: Topic }

// An amendment is withdrawn if the records come to agree with its filing again, or if that
// filing is voided.
pub type Outcome = open | withdrawn(Stamp) | completed(Submission)

pub type Progress = open | withdrawn | completed

pub fn Outcome.progress(self) -> Progress {
  match self {
    :open => :open
    :withdrawn(_) => :withdrawn
    :completed(_) => :completed
  }
}

pub data Amendment { filing: Text, cause: Cause, raised: Stamp, outcome: Outcome = :open }
