// Dates and times as the coach's clock shows them.
import error
import settings
import time { Date, TimeOfDay }
import zone { LocalTime, Zone }
import ./minutes { Minute, moment_of, on_step }

// The zone that main read from TIME_ZONE.
pub fn coach_zone() -> Frozen<Zone> { settings.Given<Zone>.get() }

// A timestamp can't be written after the year 9999 in UTC, which ends early in some zones.
const last_year = 9998

// Where the clocks go back and show a time twice, this is the first.
pub fn minute_at(local: Zone, date: Date, clock: TimeOfDay) -> Minute {
  error.check(date.year <= last_year, "the last date is {last_year}-12-31", code: "bad_hours")
  moment = match local.to_moment(LocalTime { date, time: clock }) {
    :unique(moment) | :ambiguous(moment, _) => moment
    :skipped(_, _) => fail error.bad_request("the clocks skip that time", code: "bad_hours")
  }

  on_step(moment) else fail error.bad_request("use multiples of 5 minutes", code: "bad_hours")
}

// As in 2027-03-15T09:00:00+01:00.
pub const timestamp_pattern = "%FT%T%:z"

pub fn timestamp(local: Zone, minute: Minute) -> Text {
  local.format(timestamp_pattern, moment_of(minute))
}
