// These tests break each rule in `State.rules` on purpose. The routes never do, so nothing else
// would notice if a rule were weakened or removed.
import ./leeway { Leeway }
import ./samples { at, day_with, sample_terms, slot }

// Returns the name of the rule that this edit breaks, if any.
fn broken_rule(before: State, user: Str, make_edit: fn(edit State)) -> Text? {
  role = if user == "coach" { coach_role } else { 0 }
  var after = copy before, tx = saved_state.fake_tx(user, Moment.epoch(), role)
  make_edit(edit after)
  saved_state.run_rules(before, after, edit tx)
  tx.broken_rule.map(broken => "{broken.text()}")
}

test "only the coach sets the terms" {
  expect broken_rule(State {}, "coach", state => state.terms = sample_terms) is none
  expect broken_rule(State {}, "ann", state => state.terms = sample_terms)
    == "only the coach sets the terms"
}

fn date(day: Int) -> Date { Date.of(1970, 1, day) else panic("that's a date") }

fn open(edit state: State, day: Int, opens: Int, closes: Int) {
  state.days.put(date(day), Day.of(sample_terms, opens, closes, []) else panic("those are hours"))
}

test "only the coach opens, changes or closes a day" {
  var before = State {}
  open(edit before, 1, at(9), at(17))
  rule = "only the coach sets a day's hours and terms"
  expect broken_rule(before, "coach", state => open(edit state, 1, at(9), at(18))) is none
  expect broken_rule(before, "ann", state => open(edit state, 1, at(9), at(18))) == rule
  expect broken_rule(before, "ann", state => open(edit state, 2, at(33), at(41))) == rule
  expect broken_rule(before, "ann", state => state.days.remove(date(1))) == rule
}

test "days can't crowd each other" {
  var before = State {}
  open(edit before, 1, at(9), at(23, 45))
  expect broken_rule(before, "coach", state => open(edit state, 2, at(24, 25), at(30))) is none
  expect broken_rule(before, "coach", state => open(edit state, 2, at(24, 20), at(30)))
    == "there's time for a break and a trip between days"
}

fn put_booking(edit state: State, id: Str, student: Str, price_cents: Cents = 5000) {
  state.bookings.put(id, Private(student, Booking {
    student_name: student,
    date: date(1),
    booked_start: at(12),
    price_cents,
  }))
}

test "a booking is its student's, and is kept as it was made" {
  var before = State {}
  put_booking(edit before, "0", "ann")
  expect broken_rule(before, "bo", state => put_booking(edit state, "1", "bo")) is none
  expect broken_rule(before, "bo", state => put_booking(edit state, "1", "ann"))
    == "a booking belongs to the student who made it"

  rule = "a booking can only be canceled, by its student or the coach"
  expect broken_rule(before, "ann", state => put_booking(edit state, "0", "ann", 1)) == rule
  expect broken_rule(before, "coach", state => state.bookings.remove("0")) == rule
}

// Ann has the lesson "0", at noon.
fn with_lesson() -> State {
  var state = State {}
  state.days.put(date(1), day_with([slot(at(12))]))
  put_booking(edit state, "0", "ann")
  state
}

fn cancel(edit state: State) {
  lesson = day_with([slot(at(12))]).lessons[0]
  cancellation = Cancellation { by: :student, at: Moment.epoch(), lesson }
  booking = Booking {
    student_name: "ann",
    date: date(1),
    booked_start: at(12),
    price_cents: 5000,
    cancellation,
  }

  state.bookings.put("0", Private("ann", booking))
  state.days.put(date(1), day_with([]))
}

test "only a lesson's student or the coach takes it away, and only by canceling it" {
  expect broken_rule(with_lesson(), each("ann", "coach"), cancel) is none
  expect broken_rule(with_lesson(), "bo", cancel)
    == "a booking can only be canceled, by its student or the coach"

  rule = "a lesson leaves its day only as its booking is canceled"
  expect broken_rule(with_lesson(), "ann", state => state.days.put(date(1), day_with([]))) == rule
  expect broken_rule(with_lesson(), "coach", state => state.days.remove(date(1))) == rule
}

test "a student has at most 10,000 bookings" {
  var before = State {}
  for i in 1..10_000 { put_booking(edit before, "{i}", "ann") }
  expect broken_rule(before, "ann", state => put_booking(edit state, "a", "ann")) is none
  put_booking(edit before, "a", "ann")
  expect broken_rule(before, "ann", state => put_booking(edit state, "b", "ann"))
    == "You have made too many bookings."
  expect broken_rule(before, "bo", state => put_booking(edit state, "b", "bo")) is none
}

fn put_lesson(edit state: State, take lesson: Lesson) {
  state.days.put(date(1), Day.of(sample_terms, at(9), at(17), [lesson]) else panic("it fits"))
}

// The change is made at minute 0, to a lesson at noon.
fn may_change(leeway: Leeway?, new_slot: Slot, new_leeway: Leeway?) -> Bool {
  var before = State {}
  put_lesson(edit before, Lesson { id: "0", slot: slot(at(12)), leeway })
  changed = Lesson { id: "0", slot: new_slot, leeway: new_leeway }
  broken_rule(before, "coach", state => put_lesson(edit state, changed)) is none
}

test "even the coach moves a lesson only within its range, and by its cutoff" {
  allowed = Leeway { earliest: at(11, 45), latest: at(12, 15), cutoff: 0 }
  expired = Leeway { ..allowed, cutoff: -1 }
  expect may_change(allowed, slot(each(at(11, 45), at(12, 15))), allowed)
  expect not may_change(allowed, slot(each(at(11, 40), at(12, 20))), allowed)
  expect not may_change(expired, slot(at(12, 5)), expired)
  expect not may_change(none, slot(at(12, 5)), none)
  expect not may_change(expired, slot(at(12)), allowed)
  expect not may_change(allowed, slot(at(12), 60, :club), allowed)
}
