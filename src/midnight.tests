// The coach moves lessons by hand toward those of another day, on the real server.
import server/scenarios { TestClient }
import ./scenes {
  book_lesson, cancel_lesson, coach_with_terms, hours, move_to, put_terms, readme_terms, refusal,
  sign_up, with_server,
}
import ./terms { Terms }

with scenarios

// An evening's time is on 03-18, and a morning's on 03-19.
fn that_night(clock: Str) -> Text {
  "2030-03-{if clock > "12" { 18 } else { 19 }}T{clock}:00+01:00"
}

// The evening closes at 23:30, and the morning opens at 00:10.
fn coach_with_night(opens: Str, closes: Str) -> TestClient {
  coach = coach_with_terms(readme_terms)
  expect coach.put("/days/2030-03-18", hours(opens, "23:30")).status() == 200
  expect coach.put("/days/2030-03-19", hours("00:10", closes)).status() == 200
  coach
}

fn raise_trip(coach: TestClient, minutes: Int) {
  terms = Terms { ..readme_terms, trip_minutes: minutes }
  expect put_terms(coach, terms).int_at("days_keeping_old_terms.size") == 2
}

fn expect_stays(coach: TestClient, id: Str, clock: Str) {
  before = coach.get("/lessons/{id}")
  expect refusal(move_to(coach, id, that_night(clock))) == "409 cannot_move"
  expect coach.get("/lessons/{id}").body == before.body
}

fn expect_moves(coach: TestClient, id: Str, clock: Str) {
  expect move_to(coach, id, that_night(clock)).text_at("start") == that_night(clock)
}

test "a move keeps the current break before the next day's lesson, and any trip" {
  bobs_place = each("club", "home")
  with_server(() => {
    coach = coach_with_night("22:00", "01:10")
    anns = book_lesson(sign_up("ann"), that_night("22:00"), "home", shift: 30).text_at("id")
    expect book_lesson(sign_up("bob"), that_night("00:10"), bobs_place).status() == 201
    raise_trip(coach, 60)
    if bobs_place == "club" {
      for clock in ["22:05", "22:30"] { expect_stays(coach, anns, clock) }
    } else {
      expect_moves(coach, anns, "22:30")
    }
  })
}

test "and after the last lesson of the day before, for as long as that stands" {
  with_server(() => {
    (coach, ann) = (coach_with_night("22:30", "01:40"), sign_up("ann"))
    anns = book_lesson(ann, that_night("22:30"), "home").text_at("id")
    bobs = book_lesson(sign_up("bob"), that_night("00:40"), "club", shift: 30).text_at("id")
    raise_trip(coach, 60)
    expect_stays(coach, bobs, "00:35")
    expect cancel_lesson(ann, anns).status() == 200
    expect_moves(coach, bobs, "00:10")
  })
}

test "lessons that are too close across midnight can be moved apart, but not back" {
  with_server(() => {
    coach = coach_with_night("22:00", "01:10")
    anns = book_lesson(sign_up("ann"), that_night("22:30"), "home", shift: 30).text_at("id")
    expect book_lesson(sign_up("bob"), that_night("00:10"), "club").status() == 201
    raise_trip(coach, 120)
    expect_moves(coach, anns, "22:15")
    expect_stays(coach, anns, "22:20")
    expect_moves(coach, anns, "22:15")
  })
}
