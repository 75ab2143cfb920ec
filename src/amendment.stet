// The record that a change to a company has contradicted a filing.
import ./filing { Stamp }

// Which part of a company's record was changed. `life` is its incorporation, closure or merger.
pub type Topic = life | year_end | liability | membership

// The company may be another than the filer, such as a member of its group.
pub data Cause { company: Text, changed: Topic }

// An amendment is withdrawn if the records come to agree with its filing again.
pub type Outcome = open | withdrawn(Stamp)

pub data Amendment { filing: Text, cause: Cause, raised: Stamp, outcome: Outcome = :open }
