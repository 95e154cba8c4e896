// Tests of the whole server.
import json
import tasks
import server/access_test { Customer }
import server/request_search
import server/scenarios { TestClient }
import ./scenes {
  book_lesson, book_series, cancel_lesson, coach_with_day, coach_with_terms, hours, log_in,
  new_password, on_the_day, sign_up, the_day, weekly_hours, with_server,
}

fn book_first_offer(student: TestClient, day: Str, place: Str) -> Text {
  offered = student.get("{day}/offers?minutes=60&place={place}").text_at("offers.0.start")
  book_lesson(student, offered, place, shift: 30, price: 4500).text_at("id")
}

fn set_up_student(name: Str) -> Customer {
  // Each student starts on a day of their own, since the other's requests may have filled theirs.
  day = "/days/2027-03-{15 + (access_test.names.find(name) else 2)}"
  coach = coach_with_terms()
  expect coach.put(day, hours("09:00", "17:00")).status() == 200
  dates = [10, 17].map(first => "2027-05-{first + (access_test.names.find(name) else 2)}")
  weeks = "/weeks/{dates[0]}"
  expect coach.put(weeks, weekly_hours(4, "09:00", "17:00")).status() == 200

  expect new_password(sign_up(name), "{name} password", "{name} password").status() == 200
  named = json.object().put("name", name).finish()
  for action in ["block", "unblock"] {
    expect coach.post("/students/{action}", named).status() == 200
  }

  (student, spare) = (log_in(name), log_in(name))
  _ = book_first_offer(student, day, "home")
  expect cancel_lesson(student, book_first_offer(student, day, "club")).status() == 200
  expect cancel_lesson(student, book_first_offer(student, day, "club"), "?close_gaps=true").status()
    == 200
  offers = student.get("{weeks}/offers?weeks=4&minutes=60&place=club&skip={dates[0]}")
  rest = [1, 2].map(at => offers.text_at("dates.{at}"))
  stopped = book_series(
    student,
    4,
    "09:00",
    "club",
    shift: 30,
    price: 9000,
    skip: dates,
    path: weeks,
    dates: rest,
  )
  expect cancel_lesson(student, stopped.text_at("lessons.0.id"), "?and_later=true").status() == 200
  expect book_series(student, 4, "16:00", path: weeks).status() == 201
  expect coach.put("/days/2027-04-01", hours("09:00", "17:00")).status() == 200
  expect coach.delete("/days/2027-04-01").status() == 204
  Customer {
    people: [student],
    staff: [coach],
    staff_only: [
      "PUT /terms",
      "GET PUT DELETE /days/:date",
      "PUT /weeks/:date",
      "POST /lessons/:id/move",
      "POST /students/*",
    ],
    leavers: [(spare, spare.new_request("POST", "/logout", ""))],
  }
}

test "each route keeps students apart" with scenarios {
  set_time_limit(5m)

  // All students share one calendar, so anyone may book any day, which changes its offers.
  access_test.run(with_server, set_up_student, [
    :shared_table("days"),
    :shared_reply("GET /days"),
    :shared_reply("GET /days/:date/offers"),
    :shared_input("GET /days/:date/offers", "date"),
    :shared_input("POST /days/:date/lessons", "date"),
    :shared_reply("GET /weeks/:date/offers"),
    :shared_input("GET /weeks/:date/offers", "date"),
    :shared_input("POST /weeks/:date/lessons", "date"),
  ])
}

test "no sequence of requests breaks a rule" (seed: request_search.Seed) with scenarios {
  request_search.run(with_server, seed, set_up_student)
}

test "whatever fails, a cancellation and its shifts are saved together, and once" with scenarios {
  with_server(() => {
    coach = coach_with_day("09:00", "11:40")
    (ann, bo) = (sign_up("ann"), sign_up("bo"))
    anns = book_lesson(ann, on_the_day("09:00")).text_at("id")
    expect book_lesson(bo, on_the_day("10:10"), shift: 30).status() == 201

    retrying = ann.with_header("idempotency-key", "cancel")
    reply = simulate(() => cancel_lesson(retrying, anns))
    is_canceled = ann.get("/lessons/{anns}").json_at("canceled") != "null"
    if reply.end is :status(200) { expect is_canceled }
    expect coach.get(the_day).int_at("lessons.size") == if is_canceled { 1 } else { 2 }
    expect bo.get("/lessons").text_at("lessons.0.start")
      == on_the_day(if is_canceled { "10:40" } else { "10:10" })
    expect cancel_lesson(retrying, anns).status() == 200
  })
}

test "whatever fails, an acknowledged booking is kept and a retry doesn't repeat it"
    with scenarios {
  with_server(() => {
    coach = coach_with_day("09:00", "11:10")
    ann = sign_up("ann")
    clocks = ["09:00", "10:10"]
    clients = clocks.map(clock => ann.with_header("idempotency-key", clock))
    replies =
      simulate(() => tasks.map_index(2, i => book_lesson(clients[i], on_the_day(clocks[i]))))
    for reply in replies {
      if reply.end is :status(201) { expect coach.get(the_day).contains(reply.text_at("id")) }
    }

    for i in 0..2 {
      expect book_lesson(clients[i], on_the_day(clocks[i])).status() == 201
    }

    expect ann.get("/lessons").int_at("lessons.size") == 2
  })
}
