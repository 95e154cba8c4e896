fn date(text: Str) -> Date { Date.parse(text) else panic("that's a date") }

test "weeks run through a leap day and a new year, and stop where the calendar does" {
  expect covered_dates(date("2028-02-22"), 1) == [date("2028-02-22")]
  expect covered_dates(date("2028-02-22"), 3)
    == ["2028-02-22", "2028-02-29", "2028-03-07"].map(date)
  expect covered_dates(date("2030-03-18"), 52).last() == date("2031-03-10")
  expect covered_dates(date("9999-12-24"), 52) == ["9999-12-24", "9999-12-31"].map(date)
}
