// A day is planned in whole minutes of real time, so a change of the clocks can't shorten a lesson
// or a break.

// A time, in minutes since 1970. The range covers every Moment.
pub type Minute = Int where -10_000_000_000 <= it <= 10_000_000_000
