// What the clerks have recorded about one company.
import ./days { Day }
import ./names { Name }
import ./year_end { YearEnd }

pub data Company { name: Name, incorporated: Day, first_year_end: YearEnd }
