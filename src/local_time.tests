import random
import time
import tzdata

// Whatever time the coach may set is shown as they wrote it, and a student who sends that back
// means the same minute.
fn check_shown(local: Zone, date: Date, hour: Int, minutes: Int) {
  written = "{hour.zero_pad(2)}:{minutes.zero_pad(2)}:00"
  clock = TimeOfDay.parse(written) else panic("that's a time")
  minute = minute_at(local, date, clock) catch refusal {
    is_skipped = local.to_moment(LocalTime { date, time: clock }) is :skipped(_, _)
    expect refusal.code == "bad_hours" and (date.year == 9999 or is_skipped)
    return
  }

  expect date.year < 9999
  shown = timestamp(local, minute)
  expect shown.starts_with("{date}T{written}")
  expect time.parse(shown) == moment_of(minute)
}

test "in every zone, a day's first and last times are refused or shown right, to the last date" {
  for name in tzdata.names() {
    local = tzdata.load(name) else panic("that's one of its names")
    for (year, month, day) in [(2038, 1, 19), (9998, 12, 31), (9999, 1, 1), (9999, 12, 31)] {
      date = Date.of(year, month, day) else panic("that's a date")
      check_shown(local, date, 0, 0)
      check_shown(local, date, 23, 55)
    }
  }
}

test "in any zone, any time to come is refused or shown right" (seed: u32) {
  var rng = random.new(seed)
  names = tzdata.names()
  local = tzdata.load(names[rng.below(names.size)]) else panic("that's one of its names")
  date = Date.of(2027 + rng.below(10_000 - 2027), 1, 1)?.plus_days(rng.below(365))
    else panic("that's a date")
  check_shown(local, date, rng.below(24), rng.below(12) * 5)
}
