// A day is planned in whole minutes of real time, so a change of the clocks can't shorten a lesson
// or a break.
import ./terms { step }

// A time, in minutes since 1970. The range covers every Moment.
pub type Minute = Int where -10_000_000_000 <= it <= 10_000_000_000

const micros_per_minute = 60_000_000

// Rounds up, so that comparing the result with a deadline is exact.
pub fn minute_of(time: Moment) -> Minute {
  claim every deadline: Int {
    (result <= deadline) == (time.micros() <= deadline * micros_per_minute)
  }

  time.micros().ceil_div(micros_per_minute)
}

// Returns none unless the time is exactly on a step, such as 9:00 or 9:05.
pub fn on_step(time: Moment) -> Minute? {
  claim (result is not none) == (time.micros() % (step * micros_per_minute) == 0)
  claim if result is some(minute) {
    minute * micros_per_minute == time.micros() and minute % step == 0
  }

  if time.micros() % (step * micros_per_minute) == 0 { minute_of(time) } else { none }
}

pub fn moment_of(minute: Minute) -> Moment { Moment.from_ms(minute * 60_000) }
