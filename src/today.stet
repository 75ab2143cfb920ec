// The date at the office, which decides what's late.
import settings
import tzdata
import zone { Zone }
import ./days { Day }

pub fn zone_from_settings() -> Zone {
  settings.parsed("TIME_ZONE", tzdata.load, "a zone such as Europe/Berlin") else Zone.new_utc()
}

pub fn today(now: Moment) -> Day { settings.Given<Zone>.get().to_local(now).date.day_number() }
