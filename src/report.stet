// A report, as the partners define it.
import json { Json }
import ./days { Day }
import ./deadline { DeadlineRule }
import ./extension { ExtensionRule }
import ./names { Name }

pub table Frequency | months: Int {
  monthly           | 1
  quarterly         | 3
  half_yearly       | 6
  yearly            | 12
}

// The year that a report's periods divide.
pub type Basis = calendar_year | financial_year

// Whether a long year is one period, or is cut after its first 12 months.
pub type LongYears = whole | split

pub data Report {
  name: Name,
  frequency: Frequency,
  basis: Basis,
  consolidated: Bool,  // whether a parent files it for the members of its group
  long_years: LongYears = :whole,
  terms: Terms,
  revisions: List<Revision> = [],
}

pub data Terms { deadline: DeadlineRule, extensions: ExtensionRule? = none }
pub Terms is Json

// New terms for the periods that end on or after `from`, as when the law changes.
pub data Revision { from: Day, terms: Terms }

// Whether these are the terms of the latest revision up to that day, or the first ones if it has
// none.
pub spec fn Report.has_in_force(self, terms: Terms, period_end: Day) -> Bool {
  if @revisions.all(revision => revision.from > period_end) { return terms == @terms }
  any revision in @revisions {
    revision.terms == terms
      and revision.from <= period_end
      and not @revisions.any(other => revision.from < other.from <= period_end)
  }
}

pub fn Report.terms_for(self, period_end: Day) -> Terms {
  claim @has_in_force(result, period_end)

  in_force = @revisions.filter(revision => revision.from <= period_end)
  in_force.max_by(revision => revision.from)?.terms else @terms
}

pub spec fn Report.sets_deadline(self, period_end: Day, deadline: Day) -> Bool {
  opaque
  any terms: Terms {
    @has_in_force(terms, period_end) and terms.deadline.gives(period_end, deadline)
  }
}

pub fn Report.ordinary_deadline(self, period_end: Day) -> Day {
  claim @sets_deadline(period_end, result)
  claim result >= period_end

  @terms_for(period_end).deadline.after(period_end)
}

// Whether the two would cut any company's life in the same way, apart from its long years.
pub fn Report.has_periods_of(self, other: Report) -> Bool {
  @frequency == other.frequency and @basis == other.basis and @consolidated == other.consolidated
}
