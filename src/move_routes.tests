// The coach moves lessons by hand, on the real server. moving.tests has the cases that need none.
import tasks
import server/scenarios { Reply, TestClient, anonymous, kill, start }
import ./samples { selling, shifting }
import ./scenes {
  book_lesson, book_series, cancel_lesson, coach_with_terms, coach_with_weeks, hours, log_in,
  monday, move_to, on_monday, put_terms, readme_terms, refusal, sign_up, skip_to, with_server,
}
import ./terms { Terms }

with scenarios

// `anns` and `bobs` are the ids of their lessons.
data Monday { coach: TestClient, ann: TestClient, bob: TestClient, anns: Text, bobs: Text }

// Ann has 90 minutes at 09:00 without a shift, and Bob has an hour with a shift of 30.
fn usual_day(bobs_start: Str = "10:40", bobs_place: Str = "home") -> Monday {
  (coach, ann, bob) = (coach_with_weeks(1, "09:00", "12:20"), sign_up("ann"), sign_up("bob"))
  anns = book_lesson(ann, on_monday("09:00"), minutes: 90).text_at("id")
  bobs = book_lesson(bob, on_monday(bobs_start), bobs_place, shift: 30).text_at("id")
  Monday { coach, ann, bob, anns, bobs }
}

fn Monday.start_of(self, id: Str) -> Text { @coach.get("/lessons/{id}").text_at("start") }

// Expects the move to be made, and to change nothing in the day's lessons but that start.
fn Monday.moves(self, id: Str, clock: Str) -> Reply {
  expected = @coach.get(monday)
    .json_at("lessons")
    .replace("\"start\":\"{@start_of(id)}\"", "\"start\":\"{on_monday(clock)}\"")
  reply = move_to(@coach, id, on_monday(clock))
  expect reply.status() == 200 and reply.text_at("start") == on_monday(clock)
  expect reply.body == @coach.get("/lessons/{id}").body
  expect @coach.get(monday).json_at("lessons") == expected
  reply
}

// Expects the move to be refused, and to change nothing. Returns the reason that's given.
fn Monday.why_not(self, id: Str, clock: Str) -> Text {
  before = @coach.get(monday)
  reply = move_to(@coach, id, on_monday(clock))
  expect refusal(reply) == "409 cannot_move"
  expect @coach.get(monday).body == before.body
  reply.text_at("message")
}

test "a move makes room at once, keeps what was agreed, and outlasts a restart" {
  with_server(() => {
    day = usual_day()
    expect cancel_lesson(day.coach, day.anns).status() == 200
    expect day.coach.get(monday).int_at("teachable_minutes") == 90

    moved = day.moves(day.bobs, "10:10")
    expect moved.int_at("price_cents") == 4500
    expect moved.text_at("shift.booked_start") == on_monday("10:40")
    expect moved.text_at("shift.earliest") == on_monday("10:10")
    expect moved.text_at("shift.latest") == on_monday("11:10")

    expect day.coach.get(monday).int_at("teachable_minutes") == 120
    offers = day.ann.get("{monday}/offers?minutes=60&place=home")
    expect offers.int_at("offers.size") == 2
    expect offers.text_at("offers.0.start") == on_monday("09:00")
    expect offers.text_at("offers.1.start") == on_monday("11:20")

    kill()
    start([])
    expect day.bob.get("/lessons/{day.bobs}").body == moved.body
  })
}

test "a lesson moves in steps of 5 minutes, and no number of moves stretches its range" {
  with_server(() => {
    day = usual_day()
    expect cancel_lesson(day.coach, day.anns).status() == 200
    for clock in ["10:05", "11:15"] { expect day.why_not(day.bobs, clock).contains("range") }
    expect day.why_not(day.bobs, "10:12").contains("multiple of 5")
    _ = day.moves(day.bobs, "11:10")
    _ = day.moves(day.bobs, "10:10")
    expect day.why_not(day.bobs, "09:40").contains("range")
  })
}

test "a move keeps the break, a fixed lesson can only stay, and closing gaps may move one again" {
  with_server(() => {
    day = usual_day()
    expect day.why_not(day.bobs, "10:35").contains("break")
    _ = day.moves(day.bobs, "11:00")
    expect day.why_not(day.anns, "09:05").contains("without a shift")
    _ = day.moves(day.anns, "09:00")
    expect cancel_lesson(day.ann, day.anns).status() == 200
    expect day.start_of(day.bobs) == on_monday("10:10")
  })
}

test "a move leaves time for the trip, and stays within the hours" {
  with_server(() => {
    day = usual_day("11:20", "club")
    expect day.why_not(day.bobs, "11:05").contains("trip")
    expect day.why_not(day.bobs, "11:25").contains("hours")
    _ = day.moves(day.bobs, "11:10")
  })
}

test "one lesson of a series moves alone, and stays in it" {
  with_server(() => {
    (coach, bob) = (coach_with_weeks(3), sign_up("bob"))
    series = book_series(bob, 3, "10:40", shift: 30)
    expect refusal(coach.put("/days/2030-03-25", hours("09:00", "11:10"))) == "409 has_lessons"
    moved = move_to(coach, series.text_at("lessons.1.id"), "2030-03-25T10:10:00+01:00")
    expect moved.status() == 200
    expect coach.put("/days/2030-03-25", hours("09:00", "11:10")).status() == 200

    lessons = bob.get("/lessons")
    for i, clock in ["10:40", "10:10", "10:40"] {
      expect lessons.text_at("lessons.{i}.start")[11..16] == clock
      expect lessons.text_at("lessons.{i}.series") == series.text_at("series")
    }

    expect cancel_lesson(bob, series.text_at("lessons.0.id"), "?and_later=true").status() == 200
    for i in 0..3 {
      expect bob.get("/lessons").text_at("lessons.{i}.canceled.by") == "student"
    }
  })
}

test "a lesson can't pass another, even if there's room beyond it" {
  with_server(() => {
    terms = Terms {
      ..readme_terms,
      lessons: selling([(15, 1500)]),
      break_minutes: 0,
      releases: [],
      shifts: shifting([(60, 10)]),
    }

    (coach, ann, bob) = (coach_with_terms(terms), sign_up("ann"), sign_up("bob"))
    expect coach.put(monday, hours("09:00", "10:00")).status() == 200
    anns = book_lesson(ann, on_monday("09:00"), minutes: 15, shift: 60).text_at("id")
    bobs = book_lesson(bob, on_monday("09:15"), minutes: 15).text_at("id")
    day = Monday { coach, ann, bob, anns, bobs }
    expect day.why_not(anns, "09:30").contains("order")
  })
}

test "only the coach moves a lesson, and only one that stands" {
  with_server(() => {
    day = usual_day()
    before = day.coach.get(monday)
    for id in [day.bobs, day.anns, "unknown"] {
      expect move_to(day.bob, id, on_monday("11:00")).status() == 403
      expect day.bob.post("/lessons/{id}/move", `{}`).status() == 403
      expect move_to(anonymous(), id, on_monday("11:00")).status() == 401
    }

    expect day.coach.post("/lessons/{day.bobs}/move", `{}`).status() == 400
    expect move_to(day.coach, day.bobs, "11:00").status() == 400
    expect day.coach.get(monday).body == before.body

    expect cancel_lesson(day.bob, day.bobs).status() == 200
    for clock in ["11:00", "10:40", "10:12"] {
      expect move_to(day.coach, "unknown", on_monday(clock)).status() == 404
      expect refusal(move_to(day.coach, day.bobs, on_monday(clock))) == "409 already_canceled"
    }
  })
}

test "a move that's sent again with its key gets its first reply, even if it changed nothing" {
  clock = each("11:00", "10:40")
  with_server(() => {
    day = usual_day()
    retrying = day.coach.with_header("idempotency-key", "move")
    first = move_to(retrying, day.bobs, on_monday(clock))
    expect first.status() == 200
    _ = day.moves(day.bobs, "10:50")
    again = move_to(retrying, day.bobs, on_monday(clock))
    expect again.status() == 200 and again.body == first.body
    expect day.start_of(day.bobs) == on_monday("10:50")
  })
}

// Bob's cutoff is 10:10 the day before.
test "a lesson isn't moved after its cutoff, but may be asked to stay" {
  with_server(() => {
    day = usual_day()
    skip_to("2030-03-17T10:09:50+01:00")
    late = Monday { ..day, coach: log_in("coach") }
    _ = late.moves(late.bobs, "11:00")
    for now in ["2030-03-17T10:10:01+01:00", on_monday("11:30")] {
      skip_to(now)
      expect late.why_not(late.bobs, "10:50").contains("cutoff")
      _ = late.moves(late.bobs, "11:00")
    }
  })
}

test "a start that's too near to book can be moved to" {
  with_server(() => {
    day = usual_day()
    far_ahead = Terms { ..readme_terms, lead_hours: 100 }
    expect put_terms(day.coach, far_ahead).json_at("days_keeping_old_terms") == "[]"
    skip_to("2030-03-16T09:00:00+01:00")
    late = Monday { ..day, coach: log_in("coach") }
    _ = late.moves(late.bobs, "11:05")
  })
}

test "on a day that kept its old terms, a move can only add to a break that's now too short" {
  with_server(() => {
    day = usual_day()
    longer = Terms { ..readme_terms, break_minutes: 30 }
    expect put_terms(day.coach, longer).json_at("days_keeping_old_terms") == `["2030-03-18"]`
    _ = day.moves(day.bobs, "10:50")
    expect day.why_not(day.bobs, "10:45").contains("current terms")
    _ = day.moves(day.bobs, "11:10")
    _ = day.moves(day.bobs, "11:00")
    expect day.why_not(day.bobs, "10:55").contains("current terms")
  })
}

test "a start is a moment, in any zone, and has to be on the lesson's own day" {
  with_server(() => {
    day = usual_day()
    expect move_to(day.coach, day.bobs, "2030-03-18T10:00:00Z").text_at("start")
      == on_monday("11:00")
    for start in [
      "2030-03-18T10:50:01+01:00", "2030-03-18T11:00:00.001+01:00", "2030-03-25T10:50:00+01:00",
      "0001-01-01T00:00:00Z", "9999-12-31T23:55:00Z",
    ] {
      expect refusal(move_to(day.coach, day.bobs, start)) == "409 cannot_move"
    }

    expect day.start_of(day.bobs) == on_monday("11:00")
  })
}

test "of a move and a booking that want the same time at once, one gets it" {
  with_server(() => {
    day = usual_day()
    expect cancel_lesson(day.coach, day.anns).status() == 200
    statuses = simulate(only: [], () => tasks.map_index(2, i => {
      if i == 0 {
        move_to(day.coach, day.bobs, on_monday("10:10")).status()
      } else {
        book_lesson(day.ann, on_monday("09:00"), minutes: 90).status()
      }
    }))

    expect statuses == [200, 409] or statuses == [409, 201]
    expect day.start_of(day.bobs) == on_monday(if statuses[0] == 200 { "10:10" } else { "10:40" })
    expect day.coach.get(monday).int_at("lessons.size") == if statuses[0] == 200 { 1 } else { 2 }
  })
}

test "a move that races its lesson's cancellation doesn't bring it back" {
  with_server(() => {
    day = usual_day()
    replies = simulate(only: [], () => tasks.map_index(2, i => {
      if i == 0 {
        move_to(day.coach, day.bobs, on_monday("11:00"))
      } else {
        cancel_lesson(day.bob, day.bobs)
      }
    }))

    was_moved = replies[0].status() == 200
    expect was_moved or refusal(replies[0]) == "409 already_canceled"
    expect replies[1].text_at("start") == on_monday(if was_moved { "11:00" } else { "10:40" })
    expect day.coach.get(monday).int_at("lessons.size") == 1
  })
}

test "whatever fails, an acknowledged move is kept and a retry doesn't repeat it" {
  with_server(() => {
    day = usual_day()
    retrying = day.coach.with_header("idempotency-key", "move")
    reply = simulate(() => move_to(retrying, day.bobs, on_monday("11:00")))
    was_saved = day.start_of(day.bobs) != on_monday("10:40")
    if reply.end is :status(200) { expect was_saved }
    if was_saved { expect day.start_of(day.bobs) == on_monday("11:00") }

    _ = day.moves(day.bobs, "10:50")
    expect move_to(retrying, day.bobs, on_monday("11:00")).text_at("start") == on_monday("11:00")
    expect day.start_of(day.bobs) == on_monday(if was_saved { "10:50" } else { "11:00" })
  })
}

// In the remaining tests, a lesson moves toward one of another day.

// An evening's time is on 03-18, and a morning's on 03-19.
fn that_night(clock: Str) -> Text {
  "2030-03-{if clock > "12" { 18 } else { 19 }}T{clock}:00+01:00"
}

// The evening closes at 23:30, and the morning opens at 00:10.
fn coach_with_night(opens: Str, closes: Str) -> TestClient {
  coach = coach_with_terms(readme_terms)
  expect coach.put("/days/2030-03-18", hours(opens, "23:30")).status() == 200
  expect coach.put("/days/2030-03-19", hours("00:10", closes)).status() == 200
  coach
}

fn raise_trip(coach: TestClient, minutes: Int) {
  terms = Terms { ..readme_terms, trip_minutes: minutes }
  expect put_terms(coach, terms).int_at("days_keeping_old_terms.size") == 2
}

fn expect_stays(coach: TestClient, id: Str, clock: Str) {
  before = coach.get("/lessons/{id}")
  expect refusal(move_to(coach, id, that_night(clock))) == "409 cannot_move"
  expect coach.get("/lessons/{id}").body == before.body
}

fn expect_moves(coach: TestClient, id: Str, clock: Str) {
  expect move_to(coach, id, that_night(clock)).text_at("start") == that_night(clock)
}

test "a move keeps the current break before the next day's lesson, and any trip" {
  bobs_place = each("club", "home")
  with_server(() => {
    coach = coach_with_night("22:00", "01:10")
    anns = book_lesson(sign_up("ann"), that_night("22:00"), "home", shift: 30).text_at("id")
    expect book_lesson(sign_up("bob"), that_night("00:10"), bobs_place).status() == 201
    raise_trip(coach, 60)
    if bobs_place == "club" {
      for clock in ["22:05", "22:30"] { expect_stays(coach, anns, clock) }
    } else {
      expect_moves(coach, anns, "22:30")
    }
  })
}

test "a move keeps the current break after the last lesson of the day before, while that stands" {
  with_server(() => {
    (coach, ann) = (coach_with_night("22:30", "01:40"), sign_up("ann"))
    anns = book_lesson(ann, that_night("22:30"), "home").text_at("id")
    bobs = book_lesson(sign_up("bob"), that_night("00:40"), "club", shift: 30).text_at("id")
    raise_trip(coach, 60)
    expect_stays(coach, bobs, "00:35")
    expect cancel_lesson(ann, anns).status() == 200
    expect_moves(coach, bobs, "00:10")
  })
}

test "lessons that are too close across midnight can be moved apart, but not back" {
  with_server(() => {
    coach = coach_with_night("22:00", "01:10")
    anns = book_lesson(sign_up("ann"), that_night("22:30"), "home", shift: 30).text_at("id")
    expect book_lesson(sign_up("bob"), that_night("00:10"), "club").status() == 201
    raise_trip(coach, 120)
    expect_moves(coach, anns, "22:15")
    expect_stays(coach, anns, "22:20")
    expect_moves(coach, anns, "22:15")
  })
}
