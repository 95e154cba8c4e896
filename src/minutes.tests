fn at_micros(micros: Int) -> Moment {
  Moment.checked_from_micros(micros) else panic("it's in range")
}

test "a microsecond after a minute is past it, and isn't on a step" {
  expect minute_of(at_micros(300_000_000)) == 5 and on_step(at_micros(300_000_000)) == 5
  expect minute_of(at_micros(300_000_001)) == 6 and on_step(at_micros(300_000_001)) is none
}
