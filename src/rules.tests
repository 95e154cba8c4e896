// These tests break each rule in `State.rules` on purpose. The routes never do, so nothing else
// would notice if a rule were weakened or removed.
import error
import zone { Zone }
import ./booking as bookings
import ./gaps { Place }
import ./leeway { Leeway }
import ./series { Order }
import ./samples { at, date, day_with, sample_terms, shifting, slot }

// Returns the name of the rule that this edit breaks, if any.
fn broken_rule(before: State, user: Str, make_edit: fn(edit State)) -> Text? {
  role = if user == "coach" { coach_role } else { 0 }
  var after = copy before, tx = saved_state.fake_tx(user, Moment.epoch(), role)
  make_edit(edit after)
  saved_state.run_rules(before, after, edit tx)
  tx.broken_rule.map(broken => "{broken.text()}")
}

test "only the coach sets the terms" {
  expect broken_rule(State {}, "coach", state => state.terms = sample_terms) is none
  expect broken_rule(State {}, "ann", state => state.terms = sample_terms)
    == "only the coach sets the terms"
}

fn open(edit state: State, day: Int, opens: Int, closes: Int) {
  state.days.put(date(day), Day.of(sample_terms, opens, closes, []) else panic("those are hours"))
}

test "only the coach opens, changes or closes a day" {
  var before = State {}
  open(edit before, 1, at(9), at(17))
  rule = "only the coach sets a day's hours and terms"
  expect broken_rule(before, "coach", state => open(edit state, 1, at(9), at(18))) is none
  expect broken_rule(before, "ann", state => open(edit state, 1, at(9), at(18))) == rule
  expect broken_rule(before, "ann", state => open(edit state, 1, at(8), at(17))) == rule
  no_break = day_with([], Terms { ..sample_terms, break_minutes: 0 })
  expect broken_rule(before, "ann", state => state.days.put(date(1), no_break)) == rule
  expect broken_rule(before, "ann", state => open(edit state, 2, at(33), at(41))) == rule
  expect broken_rule(before, "ann", state => state.days.remove(date(1))) == rule
}

test "a zone is never forgotten, and is replaced only once all hours are over" {
  rule = "the zone is replaced only once all hours are over"
  var before = State { time_zone: "Europe/Berlin" }
  open(edit before, 1, at(-8), -5)
  expect broken_rule(before, "coach", state => state.time_zone = "UTC") is none
  expect broken_rule(before, "coach", state => state.time_zone = none) == rule
  open(edit before, 1, at(-8), 0)
  expect broken_rule(before, "coach", state => state.time_zone = "UTC") == rule
  before.time_zone = none
  expect broken_rule(before, "coach", state => state.time_zone = "UTC") is none
}

test "days can't crowd each other" {
  var before = State {}
  open(edit before, 1, at(9), at(23, 45))
  expect broken_rule(before, "coach", state => open(edit state, 2, at(24, 25), at(30))) is none
  expect broken_rule(before, "coach", state => open(edit state, 2, at(24, 20), at(30)))
    == "there's time for a break and a trip between days"
}

test "a day is compared with the nearest on each side" {
  var before = State {}
  for day in [1, 2, 4, 5] {
    open(edit before, day, at(24 * (day - 1)), at(24 * day, -45))
  }

  rule = "there's time for a break and a trip between days"
  expect broken_rule(before, "coach", state => open(edit state, 3, at(48), at(71, 20))) is none
  expect broken_rule(before, "coach", state => open(edit state, 3, at(48), at(71, 25))) == rule
  expect broken_rule(before, "coach", state => open(edit state, 3, at(47, 50), at(60))) == rule
}

fn put_booking(edit state: State, id: Str, student: Str, price_cents: Cents = 5000) {
  state.bookings.put(id, Private(student, Booking {
    student_name: student,
    date: date(1),
    booked_start: at(12),
    price_cents,
  }))
}

// Books an hour at noon, in a day that's open and has no other lesson.
fn book(edit state: State, id: Str, student: Str) {
  put_lesson(edit state, Lesson { id, slot: slot(at(12)) })
  put_booking(edit state, id, student)
}

fn with_empty_day() -> State {
  var state = State {}
  open(edit state, 1, at(9), at(17))
  state
}

test "a booking is its student's, and is kept as it was made" {
  var before = with_empty_day()
  put_booking(edit before, "0", "ann")
  expect broken_rule(before, "bo", state => book(edit state, "1", "bo")) is none
  expect broken_rule(before, "bo", state => book(edit state, "1", "ann"))
    == "a booking belongs to the student who made it"

  rule = "a booking can only be canceled, by its student or the coach"
  expect broken_rule(before, "ann", state => put_booking(edit state, "0", "ann", 1)) == rule
  expect broken_rule(before, "coach", state => state.bookings.remove("0")) == rule

  // The coach can't take it over as they cancel it.
  expect rule == broken_rule(with_lesson(), "coach", state => {
    cancel(edit state)
    canceled = opened(state.bookings.get("0")) else panic("it was just canceled")
    state.bookings.put("0", Private("coach", canceled))
  })
}

// Ann has the lesson "0", at noon.
fn with_lesson() -> State {
  var state = State {}
  state.days.put(date(1), day_with([slot(at(12))]))
  put_booking(edit state, "0", "ann")
  state
}

fn mark_canceled(edit state: State, start: Minute = at(12)) {
  lesson = day_with([slot(start)]).lessons[0]
  cancellation = Cancellation { by: :student, at: Moment.epoch(), lesson }
  booking = Booking {
    student_name: "ann",
    date: date(1),
    booked_start: at(12),
    price_cents: 5000,
    cancellation,
  }

  state.bookings.put("0", Private("ann", booking))
}

fn cancel(edit state: State) {
  mark_canceled(edit state)
  state.days.put(date(1), day_with([]))
}

test "only a lesson's student or the coach takes it away, and only by canceling it" {
  expect broken_rule(with_lesson(), each("ann", "coach"), cancel) is none
  expect broken_rule(with_lesson(), "bo", cancel)
    == "a booking can only be canceled, by its student or the coach"

  rule = "a lesson leaves its day only as its booking is canceled"
  expect broken_rule(with_lesson(), "ann", state => state.days.put(date(1), day_with([]))) == rule
  expect broken_rule(with_lesson(), "coach", state => state.days.remove(date(1))) == rule
}

test "a lesson can't enter a day without a new booking for that day" {
  rule = "a lesson enters a day only as it's booked for that day"
  lesson = Lesson { id: "0", slot: slot(at(12)) }
  expect broken_rule(with_empty_day(), "coach", state => put_lesson(edit state, lesson)) == rule

  var canceled = with_lesson()
  cancel(edit canceled)
  expect broken_rule(canceled, "ann", state => put_lesson(edit state, lesson)) == rule

  next_day = Day.of(sample_terms, at(33), at(41), [Lesson { id: "0", slot: slot(at(36)) }])
    else panic("it fits")
  expect broken_rule(with_lesson(), "coach", state => state.days.put(date(2), next_day)) == rule
  expect rule == broken_rule(with_empty_day(), "coach", state => {
    book(edit state, "0", "coach")
    state.days.put(date(2), next_day)
  })
}

test "a booking can't be made without its lesson, or canceled and keep it" {
  rule = "a booking's lesson is in its day until it's canceled, and no longer"
  expect broken_rule(with_empty_day(), "ann", state => put_booking(edit state, "0", "ann")) == rule
  expect broken_rule(with_lesson(), "ann", state => mark_canceled(edit state)) == rule

  // Nor can it be made already canceled, or record another start than the lesson had.
  expect broken_rule(with_empty_day(), "ann", cancel) == rule
  expect rule == broken_rule(with_lesson(), "ann", state => {
    cancel(edit state)
    mark_canceled(edit state, at(13))
  })
}

// Ann books noon at minute 0. The day's shifts are 15 minutes for 5% off, and 30 for 10%.
fn may_sell(new_slot: Slot, leeway: Leeway?, price_cents: Cents, notice_hours: Int = 2) -> Bool {
  shifts = shifting([(15, 5), (30, 10)])
  var day = day_with([], Terms { ..sample_terms, shifts, notice_hours }), before = State {}
  before.days.put(date(1), day)
  expect day.add(Lesson { id: "0", slot: new_slot, leeway })
  broken = broken_rule(before, "ann", state => {
    state.days.put(date(1), day)
    put_booking(edit state, "0", "ann", price_cents)
  })

  expect broken is none
    or broken == "a new lesson has the range, cutoff and price that its day's terms give"
  broken is none
}

test "a new lesson is sold only as its day's terms say" {
  noon = slot(at(12))
  expect may_sell(noon, none, 5000) and may_sell(slot(at(12), 90), none, 6999)
  expect not may_sell(noon, none, each(4500, 6999))
  expect not may_sell(each(slot(at(12), 45), slot(at(12, 5))), none, 5000)

  agreed = Leeway { earliest: at(11, 30), latest: at(12, 30), cutoff: at(9, 30) }
  expect may_sell(noon, agreed, 4500) and may_sell(slot(at(12), 90), agreed, 6299)
  for price in [5000, 4750, 4499] { expect not may_sell(noon, agreed, price) }
  for leeway in [
    Leeway { ..agreed, earliest: at(11, 25), cutoff: at(9, 25) },
    Leeway { ..agreed, latest: at(12, 35) },
    Leeway { ..agreed, cutoff: at(9, 29) },
    Leeway { ..agreed, cutoff: at(9, 31) },
  ] {
    expect not may_sell(noon, leeway, 4500)
  }

  expect not may_sell(noon, Leeway { ..agreed, cutoff: -30 }, 4500, notice_hours: 12)
}

test "a student has at most 10,000 bookings" {
  var before = with_empty_day()
  for i in 1..10_000 { put_booking(edit before, "{i}", "ann") }
  expect broken_rule(before, "ann", state => book(edit state, "a", "ann")) is none
  put_booking(edit before, "a", "ann")
  expect broken_rule(before, "ann", state => book(edit state, "b", "ann"))
    == "You have made too many bookings."
  expect broken_rule(before, "bo", state => book(edit state, "b", "bo")) is none
}

test "a student with 10,000 bookings gets the store's refusal, even if their price is wrong too" {
  var state = with_empty_day(), tx = saved_state.fake_tx("ann", Moment.epoch(), 0)
  for i in 1..10_000 { put_booking(edit state, "{i}", "ann") }
  expect bookings.book(edit state, edit tx, date(1), slot(at(9)), none, 1) fails error.Error {
    status: 409,
    code: "price_changed",
    ..,
  }

  put_booking(edit state, "a", "ann")
  var after = copy state
  book(edit after, "b", "ann")
  saved_state.run_rules(state, after, edit tx)
  _ = bookings.book(edit state, edit tx, date(1), slot(at(9)), none, 1) catch refusal {
    stores = tx.broken_rule else panic("the store refuses it too")
    expect (refusal.status, refusal.code, refusal.text())
      == (stores.status, stores.code, stores.text())
    return
  }

  panic("the booking wasn't refused")
}

test "each lesson of a series counts toward the 10,000, a limit that comes before dates and price" {
  (dates, mismatch) =
    each((none, "that lesson has another price"), (some([date(1)]), "that series has other dates"))
  var state = with_empty_day(), tx = saved_state.fake_tx("ann", Moment.epoch(), 0)
  open(edit state, 8, at(7 * 24 + 9), at(7 * 24 + 17))
  for i in 2..10_000 { put_booking(edit state, "{i}", "ann") }
  order = Order { time: at(9), minutes: 60, place: :home, shift_minutes: none }
  for expected in [mismatch, "You have made too many bookings."] {
    _ = series.book(
      edit state,
      edit tx,
      Zone.new_utc(),
      [date(1), date(8)],
      order,
      1,
      dates,
    ) catch refusal {
      expect refusal.public_message() == expected
      put_booking(edit state, "a", "ann")
      continue
    }

    panic("the series wasn't refused")
  }
}

fn book_in_series(edit state: State, id: Str, series_id: Str) {
  book(edit state, id, "ann")
  booking = opened(state.bookings.get(id)) else panic("it was just booked")
  state.bookings.put(id, Private("ann", Booking { ..booking, series: series_id }))
}

test "no lesson joins a series later, or leaves one" {
  var before = State {}
  book_in_series(edit before, "0", "spring")
  open(edit before, 1, at(9), at(17))
  expect broken_rule(before, "ann", state => book_in_series(edit state, "1", "summer")) is none
  expect broken_rule(before, "ann", state => book_in_series(edit state, "1", "spring"))
    == "no lesson joins a series that's already booked"
  expect broken_rule(before, "ann", state => put_booking(edit state, "0", "ann"))
    == "a booking can only be canceled, by its student or the coach"
}

fn put_lesson(edit state: State, take lesson: Lesson) {
  state.days.put(date(1), Day.of(sample_terms, at(9), at(17), [lesson]) else panic("it fits"))
}

// The change is made at minute 0, to a lesson at noon.
fn may_change(leeway: Leeway?, new_slot: Slot, new_leeway: Leeway?) -> Bool {
  var before = State {}
  put_lesson(edit before, Lesson { id: "0", slot: slot(at(12)), leeway })
  changed = Lesson { id: "0", slot: new_slot, leeway: new_leeway }
  broken_rule(before, "coach", state => put_lesson(edit state, changed)) is none
}

test "even the coach moves a lesson only within its range, and by its cutoff" {
  allowed = Leeway { earliest: at(11, 45), latest: at(12, 15), cutoff: 0 }
  expired = Leeway { ..allowed, cutoff: -1 }
  expect may_change(allowed, slot(each(at(11, 45), at(12, 15))), allowed)
  expect not may_change(allowed, slot(each(at(11, 40), at(12, 20))), allowed)
  expect not may_change(expired, slot(at(12, 5)), expired)
  expect not may_change(none, slot(at(12, 5)), none)
  expect not may_change(expired, slot(at(12)), allowed)
  expect not may_change(allowed, slot(at(12), 60, :club), allowed)
  expect not may_change(allowed, slot(at(12), 90), allowed)
  expect not may_change(allowed, slot(at(12)), Leeway { ..allowed, latest: at(13) })
}

// The day's own break is 10 minutes. Its first lesson ends at noon, and the second may move.
fn may_move_up(current: Terms, from: Minute, to: Minute, place: Place = :home) -> Bool {
  first = Lesson { id: "0", slot: slot(at(11)) }
  leeway = Leeway { earliest: at(12), latest: at(14), cutoff: 0 }
  days = [from, to].map(start => {
    second = Lesson { id: "1", slot: slot(start, 60, place), leeway }
    Day.of(sample_terms, at(9), at(17), [first, second]) else panic("they fit")
  })

  var before = State { terms: current }
  before.days.put(date(1), days[0])
  broken = broken_rule(before, "coach", state => state.days.put(date(1), days[1]))
  expect broken is none or broken == "a move takes nothing from the break that the coach requires"
  broken is none
}

test "a move keeps the break and trip of the current terms, or what it had of them" {
  current = Terms { ..sample_terms, break_minutes: 30, trip_minutes: 20 }
  expect may_move_up(current, at(13), at(12, 30))
  expect not may_move_up(current, at(13), at(12, 25))
  expect may_move_up(current, at(13), at(12, 50), :club)
  expect not may_move_up(current, at(13), at(12, 45), :club)
  expect may_move_up(current, at(12, 20), each(at(12, 20), at(12, 25)))
  expect not may_move_up(current, at(12, 20), at(12, 15))
}

// An hour at home ends the 1st, and one at `place` begins the 3rd, with only an empty day
// between. Each pair is a lesson's start before and after the change. The coach requires a break of
// 10 minutes, and a trip of 120.
fn may_move_overnight(
  evening: (Minute, Minute),
  morning: (Minute, Minute),
  place: Place = :club,
) -> Bool {
  leeway = Leeway { earliest: at(20), latest: at(28), cutoff: 0 }
  states = [(evening.0, morning.0), (evening.1, morning.1)].map(((late, early)) => {
    var state = State { terms: Terms { ..sample_terms, trip_minutes: 120 } }
    first = [Lesson { id: "0", slot: slot(at(9)) }, Lesson { id: "1", slot: slot(late), leeway }]
    second = [
      Lesson { id: "2", slot: slot(early, 60, place), leeway },
      Lesson { id: "3", slot: slot(at(36)) },
    ]
    state.days.put(date(1), Day.of(sample_terms, at(9), at(23), first) else panic("they fit"))
    open(edit state, 2, at(23, 40), at(23, 45))
    state.days.put(date(3), Day.of(sample_terms, at(24, 25), at(40), second) else panic("they fit"))
    state
  })

  broken = broken_rule(states[0], "coach", state => {
    for (changed, day) in states[1].days.all().to_list() { state.days.put(changed, day) }
  })

  expect broken is none
    or broken == "a move takes nothing from the break beside another day's lesson"
  broken is none
}

test "a move toward another day's lesson keeps the current break and trip, or what it had of them" {
  expect may_move_overnight((at(21), at(21, 50)), (at(25), at(25)))
  expect not may_move_overnight((at(21), at(21, 55)), (at(25), at(25)))
  expect may_move_overnight((at(21), at(22)), (at(25), at(25)), :home)
  expect may_move_overnight((at(22), at(22)), (at(26), at(25, 10)))
  expect not may_move_overnight((at(22), at(22)), (at(26), at(25, 5)))
  expect not may_move_overnight((at(21, 30), at(22)), (at(25, 30), at(25)))
  expect may_move_overnight((at(22), each(at(22), at(21, 55))), (at(24, 30), at(24, 35)))
}
