// What the clerks have recorded about one company.
import ./days { Day, Span }
import ./names { Name }
import ./year_end { YearEnd }

pub data Company {
  name: Name,
  incorporated: Day,
  first_year_end: YearEnd,
  liabilities: List<Liability> = [],
}

// The company has to account for these days in a report, as far as they're within its life.
pub data Liability { id: Text, report: Text, span: Span }
