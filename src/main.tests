// Tests of the whole server, which find each route by themselves.
import json
import server/access_test { Customer }
import server/request_search
import server/scenarios { TestClient }
import ./scenes { cancel_lesson, coach_with_terms, hours, log_in, sign_up, with_server }

fn book_first_offer(student: TestClient, day: Str, place: Str) -> Text {
  start = student.get("{day}/offers?minutes=60&place={place}").text_at("offers.0.start")
  lesson = json.object()
    .put("start", start)
    .put("minutes", 60)
    .put("place", place)
    .put("shift_minutes", 30)
  student.post("{day}/lessons", lesson.finish()).text_at("id")
}

fn set_up_student(name: Str) -> Customer {
  // Each student starts on a day of their own, since the other's requests may have filled theirs.
  day = "/days/2027-03-{15 + (access_test.names.find(name) else 2)}"
  coach = coach_with_terms()
  expect coach.put(day, hours("09:00", "17:00")).status() == 200
  expect coach.put("/days/2027-04-01", hours("09:00", "17:00")).status() == 200
  expect coach.delete("/days/2027-04-01").status() == 204

  (student, spare) = (sign_up(name), log_in(name))
  _ = book_first_offer(student, day, "home")
  expect cancel_lesson(student, book_first_offer(student, day, "club")).status() == 200
  Customer {
    people: [student],
    staff: [coach],
    staff_only: ["PUT /terms", "GET PUT DELETE /days/:date"],
    leavers: [(spare, spare.new_request("POST", "/logout", ""))],
  }
}

test "each route keeps students apart" with scenarios {
  set_time_limit(5m)

  // All students share one calendar, so anyone may book any day, which changes its offers.
  access_test.run(with_server, set_up_student, [
    :shared_table("days"),
    :shared_reply("GET /days"),
    :shared_reply("GET /days/:date/offers"),
    :shared_input("GET /days/:date/offers", "date"),
    :shared_input("POST /days/:date/lessons", "date"),
  ])
}

test "no sequence of requests breaks a rule" (seed: request_search.Seed) with scenarios {
  request_search.run(with_server, seed, set_up_student)
}
