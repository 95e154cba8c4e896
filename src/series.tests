// A series is booked whole, under races and faults. series_routes.tests has its other cases.
import tasks
import server/scenarios
import ./scenes {
  book_lesson, book_series, coach_with_weeks, hours, refusal, sign_up, standing, texts_in,
  with_server,
}

with scenarios

test "of two series and a single lesson that race for one start, one is booked, and whole" {
  with_server(() => {
    _ = coach_with_weeks(3)
    students = [sign_up("ann"), sign_up("bob"), sign_up("cy")]
    replies = simulate(only: [], () => tasks.map_index(3, i => match i {
      0 => book_series(students[0], 3, "09:00")
      1 => book_series(students[1], 2, "09:00", path: "/weeks/2030-03-25")
      else => book_lesson(students[2], "2030-04-01T09:00:00+02:00")
    }))

    expect replies.map(reply => reply.status()).sorted() == [201, 409, 409]
    for i, whole in ["09:00 09:00 09:00", "09:00 09:00", "09:00"] {
      expect standing(students[i]) == if replies[i].status() == 201 { whole } else { "" }
    }
  })
}

test "a series that races the closing of a date has all of its open dates, or none" {
  with_server(() => {
    (coach, ann) = (coach_with_weeks(3), sign_up("ann"))
    statuses = simulate(only: [], () => tasks.map_index(2, i => {
      (if i == 0 {
        book_series(ann, 3, "09:00", price: 15000)
      } else {
        coach.delete("/days/2030-03-25")
      }).status()
    }))

    expect statuses == [201, 409] or statuses == [409, 204]
    expect standing(ann) == if statuses[0] == 201 { "09:00 09:00 09:00" } else { "" }
  })
}

test "a series that races the coach's changes has the dates that its student expects, or none" {
  with_server(() => {
    (coach, ann) = (coach_with_weeks(3), sign_up("ann"))
    dates: List<Text> = ["2030-03-18", "2030-03-25", "2030-04-01"]
    replies = simulate(only: [], () => tasks.map_index(3, i => match i {
      0 => book_series(ann, 4, "09:00", dates: dates)
      1 => coach.delete("/days/2030-03-25")
      else => coach.put("/days/2030-04-08", hours("09:00", "11:40"))
    }))

    booked = texts_in(ann.get("/lessons"), "lessons", "date")
    if replies[0].status() == 201 {
      expect booked == dates
    } else {
      expect refusal(replies[0]) == "409 dates_changed" and booked.is_empty()
    }
  })
}

test "whatever fails, a series is booked whole or not at all, and once" {
  with_server(() => {
    coach = coach_with_weeks(3)
    ann = sign_up("ann")
    retrying = ann.with_header("idempotency-key", "spring")
    reply = simulate(() => book_series(retrying, 3, "09:00"))
    is_booked = standing(ann) != ""
    if reply.end is :status(201) { expect is_booked }
    for date in ["2030-03-18", "2030-03-25", "2030-04-01"] {
      expect coach.get("/days/{date}").int_at("lessons.size") == if is_booked { 1 } else { 0 }
    }

    expect book_series(retrying, 3, "09:00").status() == 201
    expect standing(ann) == "09:00 09:00 09:00"
  })
}
