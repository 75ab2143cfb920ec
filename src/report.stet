// A report, as the partners define it.
import json { Json }
import ./deadline { DeadlineRule }
import ./names { Name }

pub table Frequency | months: Int {
  monthly           | 1
  quarterly         | 3
  half_yearly       | 6
  yearly            | 12
}

// The year that a report's periods divide.
pub type Basis = calendar_year | financial_year

pub data Report {
  name: Name,
  frequency: Frequency,
  basis: Basis,
  consolidated: Bool,  // whether a parent files it for the members of its group
  terms: Terms,
}

pub data Terms { deadline: DeadlineRule }
pub Terms is Json
