// Dates and times as the coach's clock shows them.
import error
import settings
import time { Date, TimeOfDay }
import zone { LocalTime, Zone }
import ./minutes { Minute, moment_of, on_step }
import ./terms { step }

// The zone that was settled when the service started.
pub fn coach_zone() -> Frozen<Zone> { settings.Given<Zone>.get() }

// A timestamp can't be written after the year 9999 in UTC, which ends early in some zones.
const last_year = 9998

// Returns none if the clocks skip that time. Where they go back and show it twice, it's the first.
fn moment_at(local: Zone, date: Date, clock: TimeOfDay) -> Moment? {
  match local.to_moment(LocalTime { date, time: clock }) {
    :unique(moment) | :ambiguous(moment, _) => moment
    :skipped(_, _) => none
  }
}

// An opening or a closing time.
pub fn minute_at(local: Zone, date: Date, clock: TimeOfDay) -> Minute {
  error.check(date.year <= last_year, "the last date is {last_year}-12-31", code: "bad_hours")
  moment = moment_at(local, date, clock)
    else fail error.bad_request("the clocks skip that time", code: "bad_hours")
  on_step(moment) else fail error.bad_request("use multiples of 5 minutes", code: "bad_hours")
}

// When a weekly lesson starts, in minutes after 00:00 on the face of the clock.
pub type ClockTime = Int where 0 <= it < 24 * 60 and it % step == 0

// Returns none unless the time is exactly on a step.
pub fn clock_time(clock: TimeOfDay) -> ClockTime? {
  ms = clock.ms_since_midnight()
  if ms % 60_000 == 0 { ClockTime.of(ms / 60_000) } else { none }
}

// Returns none if no lesson could start then, as when the clocks skip that time.
pub fn start_at(local: Zone, date: Date, time: ClockTime) -> Minute? {
  // It's the first moment at which the coach's clock shows that time on that date.
  claim if 0 < date.year < 9999 and result is some(start) {
    wall = LocalTime { date, time: TimeOfDay.from_ms_since_midnight(time * 60_000) }
    local.shows(moment_of(start), wall) and every other: Moment {
      if local.shows(other, wall) { moment_of(start) <= other }
    }
  }

  on_step(try moment_at(local, date, TimeOfDay.from_ms_since_midnight(time * 60_000)))
}

// As in 09:00.
pub fn clock_text(time: ClockTime) -> Text { "{(time / 60).zero_pad(2)}:{(time % 60).zero_pad(2)}" }

// As in 2027-03-15T09:00:00+01:00.
pub const timestamp_pattern = "%FT%T%:z"

pub fn timestamp(local: Zone, minute: Minute) -> Text {
  local.format(timestamp_pattern, moment_of(minute))
}
