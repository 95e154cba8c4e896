import random
import tasks
import server/scenarios { TestClient }
import ./scenes {
  book_lesson, book_series, cancel_lesson, coach_with_terms, coach_with_weeks, hours, log_in,
  on_monday, readme_terms, refusal, sign_up, skip_to, texts_in, weekly_hours, with_server,
}

with scenarios

// Each of the student's lessons by date: its time, or who canceled it.
fn standing(student: TestClient) -> Text {
  list = student.get("/lessons?from=2027-01-01")
  List
    .filled_by(list.int_at("lessons.size"), i => {
      if list.json_at("lessons.{i}.canceled") != "null" {
        return list.text_at("lessons.{i}.canceled.by")
      }

      copy list.text_at("lessons.{i}.start")[11..16]
    })
    .join(" ")
}

// For three weeks, Ann has 90 minutes at 09:00, and Bob has 10:40 and allows a shift. Without Ann,
// closing gaps would move him to 10:10. Returns the ids of her lessons.
fn book_ann_and_bob(ann: TestClient, bob: TestClient) -> List<Text> {
  _ = coach_with_weeks(3, "09:00", "12:20")
  anns = book_series(ann, 3, "09:00", minutes: 90)
  expect book_series(bob, 3, "10:40", shift: 30).status() == 201
  texts_in(anns, "lessons", "id")
}

test "stopping a series closes each day's gaps as that caller's single cancellation would" {
  (caller, query, anns, bobs) = each(
    ("ann", "?and_later=true", "09:00 student student", "10:40 10:10 10:10"),
    ("coach", "?and_later=true", "09:00 coach coach", "10:40 10:40 10:40"),
    ("coach", "?and_later=true&close_gaps=true", "09:00 coach coach", "10:40 10:10 10:10"),
    ("ann", "?and_later=false", "09:00 student 09:00", "10:40 10:10 10:40"),
    ("ann", "", "09:00 student 09:00", "10:40 10:10 10:40"),
  )
  with_server(() => {
    (ann, bob) = (sign_up("ann"), sign_up("bob"))
    second = book_ann_and_bob(ann, bob)[1]
    reply = cancel_lesson(log_in(caller), second, query)
    expect reply.status() == 200 and reply.body == ann.get("/lessons/{second}").body
    expect standing(ann) == anns and standing(bob) == bobs
  })
}

test "another student can't stop a series, and nor can any other value of and_later" {
  with_server(() => {
    (ann, bob) = (sign_up("ann"), sign_up("bob"))
    second = book_ann_and_bob(ann, bob)[1]
    expect cancel_lesson(bob, second, "?and_later=true").status() == 404
    for value in ["=yes", "=", "", "=1", "=TRUE", "=true&and_later=false", "=true&close_gaps=1"] {
      expect cancel_lesson(ann, second, "?and_later{value}").status() == 400
    }

    expect standing(ann) == "09:00 09:00 09:00"
  })
}

test "a cancellation whose options are in its body or misspelled is refused, and told how to ask" {
  with_server(() => {
    (coach, ann) = (coach_with_weeks(3), sign_up("ann"))
    path = "/lessons/{book_series(ann, 3, "09:00").text_at("lessons.0.id")}/cancel"
    for refused in [
      ann.post(path, `{"and_later": true}`),
      ann.post(path, "nonsense"),
      ann.post("{path}?and_latter=true", ""),
      coach.post(path, `{"close_gaps": true}`),
    ] {
      expect refused.status() == 400
      message = refused.text_at("message")
      expect message.contains("?and_later=true") and message.contains("?close_gaps=true")
    }

    expect standing(ann) == "09:00 09:00 09:00"
    expect ann.post("{path}?and_later=true", `{}`).status() == 200
    expect standing(ann) == "student student student"
  })
}

// Changes, adds or drops one character of the text.
fn mistyped(text: Str, edit rng: random.Rng) -> Text {
  at = rng.below(text.size)
  typed = ["", "x", "X", "-", ".", "%20", "%5B%5D", "0"][rng.below(8)]
  "{text[..at]}{typed}{text[at + (if typed.is_empty() { 1 } else { rng.below(2) })..]}"
}

test "however it's asked for, a cancellation does all that was asked, or nothing" (seed: u32) {
  set_time_limit(120s)
  var rng = random.new(seed)
  blank_bodies: List<Text> = ["", `{}`, " \{\r\n\t} \n"]
  other_bodies: List<Text> = [" ", "null", "[]", `""`, `{`, `{}{}`, `{"": {}}`, `{"why": null}`]
  with_server(() => {
    (ann, bob) = (sign_up("ann"), sign_up("bob"))
    second = book_ann_and_bob(ann, bob)[1]
    coach = log_in("coach")
    for _ in 0..8 {
      var query = List<Text>(), body = blank_bodies[rng.below(blank_bodies.size)]
      var asked = List<Text>(), is_readable = true
      for name in ["and_later", "close_gaps"] {
        way = rng.below(10)
        match way {
          0 => continue
          1 => query.push("{name}=false")
          2 => query.push("{name}=true")
          3 => query.push("{name.replace("_", "%5f")}=true&")
          4 | 5 => query.push(mistyped(name, edit rng) + ["=true", "=", ""][rng.below(3)])
          6 => query.push("=true")
          7 => body = "\{\"{name}\": true}"
          8 => body = "{name}=true"
          else => body = other_bodies[rng.below(other_bodies.size)]
        }

        if way is 2 | 3 { asked.push(name) }
        if way > 3 { is_readable = false }
      }

      reply = coach.post("/lessons/{second}/cancel?{query.join("&")}", body)
      if not is_readable {
        expect reply.status() == 400 and standing(ann) == "09:00 09:00 09:00"
        continue
      }

      (stops, closes) = (asked.has("and_later"), asked.has("close_gaps"))
      expect reply.status() == 200
      expect standing(ann) == if stops { "09:00 coach coach" } else { "09:00 coach 09:00" }
      expect standing(bob).count("10:10") == if not closes { 0 } else if stops { 2 } else { 1 }
      return
    }
  })
}

test "a series can't be stopped at a canceled lesson, but can be from before one" {
  with_server(() => {
    ann = sign_up("ann")
    ids = book_ann_and_bob(ann, sign_up("bob"))
    canceled = cancel_lesson(ann, ids[1])
    expect refusal(cancel_lesson(ann, ids[1], "?and_later=true")) == "409 already_canceled"
    expect standing(ann) == "09:00 student 09:00"
    expect cancel_lesson(ann, ids[0], "?and_later=true").status() == 200
    expect standing(ann) == "student student student"
    expect ann.get("/lessons/{ids[1]}").body == canceled.body
  })
}

test "a series can't be stopped at a lesson that has begun" {
  with_server(() => {
    path = "/weeks/2027-03-15"
    expect coach_with_terms(readme_terms).put(path, weekly_hours(3, "09:00", "11:40")).status()
      == 200
    ids = texts_in(book_series(sign_up("ann"), 3, "09:00", path: path), "lessons", "id")
    skip_to("2027-03-15T09:00:01+01:00")
    ann = log_in("ann")
    expect refusal(cancel_lesson(ann, ids[0], "?and_later=true")) == "409 too_late"
    expect standing(ann) == "09:00 09:00 09:00"
    expect cancel_lesson(ann, ids[1], "?and_later=true").status() == 200
    expect standing(ann) == "09:00 student student"
  })
}

test "stopping leaves the student's other series and single lessons alone" {
  with_server(() => {
    _ = coach_with_weeks(2, "09:00", "12:20")
    ann = sign_up("ann")
    ids = texts_in(book_series(ann, 2, "09:00"), "lessons", "id")
    expect book_series(ann, 2, "10:10").status() == 201
    single = book_lesson(ann, on_monday("11:20")).text_at("id")
    expect book_lesson(ann, "2030-03-25T11:20:00+01:00").status() == 201

    expect cancel_lesson(ann, single, "?and_later=true").status() == 200
    expect standing(ann) == "09:00 10:10 student 09:00 10:10 11:20"
    expect cancel_lesson(ann, ids[0], "?and_later=true").status() == 200
    expect standing(ann) == "student 10:10 student student 10:10 11:20"
  })
}

test "of two series and a single lesson that race for one start, one is booked, and whole" {
  with_server(() => {
    _ = coach_with_weeks(3)
    students = [sign_up("ann"), sign_up("bob"), sign_up("cy")]
    replies = simulate(only: [], () => tasks.map_index(3, i => match i {
      0 => book_series(students[0], 3, "09:00")
      1 => book_series(students[1], 2, "09:00", path: "/weeks/2030-03-25")
      else => book_lesson(students[2], "2030-04-01T09:00:00+02:00")
    }))

    expect replies.map(reply => reply.status()).sorted() == [201, 409, 409]
    for i, whole in ["09:00 09:00 09:00", "09:00 09:00", "09:00"] {
      expect standing(students[i]) == if replies[i].status() == 201 { whole } else { "" }
    }
  })
}

test "a series that races the closing of a date has all of its open dates, or none" {
  with_server(() => {
    (coach, ann) = (coach_with_weeks(3), sign_up("ann"))
    statuses = simulate(only: [], () => tasks.map_index(2, i => {
      (if i == 0 {
        book_series(ann, 3, "09:00", price: 15000)
      } else {
        coach.delete("/days/2030-03-25")
      }).status()
    }))

    expect statuses == [201, 409] or statuses == [409, 204]
    expect standing(ann) == if statuses[0] == 201 { "09:00 09:00 09:00" } else { "" }
  })
}

test "a series that races the coach's changes has the dates that its student expects, or none" {
  with_server(() => {
    (coach, ann) = (coach_with_weeks(3), sign_up("ann"))
    dates: List<Text> = ["2030-03-18", "2030-03-25", "2030-04-01"]
    replies = simulate(only: [], () => tasks.map_index(3, i => match i {
      0 => book_series(ann, 4, "09:00", dates: dates)
      1 => coach.delete("/days/2030-03-25")
      else => coach.put("/days/2030-04-08", hours("09:00", "11:40"))
    }))

    booked = texts_in(ann.get("/lessons"), "lessons", "date")
    if replies[0].status() == 201 {
      expect booked == dates
    } else {
      expect refusal(replies[0]) == "409 dates_changed" and booked.is_empty()
    }
  })
}

test "of a student and the coach who stop a series at once, one cancels all of it" {
  with_server(() => {
    (ann, bob) = (sign_up("ann"), sign_up("bob"))
    second = book_ann_and_bob(ann, bob)[1]
    callers = [ann, log_in("coach")]
    statuses = simulate(only: [], () => {
      tasks.map_index(2, i => cancel_lesson(callers[i], second, "?and_later=true").status())
    })

    expect statuses.sorted() == [200, 409]
    if statuses[0] == 200 {
      expect standing(ann) == "09:00 student student" and standing(bob) == "10:40 10:10 10:10"
    } else {
      expect standing(ann) == "09:00 coach coach" and standing(bob) == "10:40 10:40 10:40"
    }
  })
}

test "whatever fails, a series is booked whole or not at all, and once" {
  with_server(() => {
    coach = coach_with_weeks(3)
    ann = sign_up("ann")
    retrying = ann.with_header("idempotency-key", "spring")
    reply = simulate(() => book_series(retrying, 3, "09:00"))
    is_booked = standing(ann) != ""
    if reply.end is :status(201) { expect is_booked }
    for date in ["2030-03-18", "2030-03-25", "2030-04-01"] {
      expect coach.get("/days/{date}").int_at("lessons.size") == if is_booked { 1 } else { 0 }
    }

    expect book_series(retrying, 3, "09:00").status() == 201
    expect standing(ann) == "09:00 09:00 09:00"
  })
}

test "whatever fails, a series is stopped and its gaps are closed all at once" {
  with_server(() => {
    (ann, bob) = (sign_up("ann"), sign_up("bob"))
    second = book_ann_and_bob(ann, bob)[1]
    retrying = ann.with_header("idempotency-key", "stop")
    reply = simulate(() => cancel_lesson(retrying, second, "?and_later=true"))
    if reply.end is :status(200) or standing(ann) != "09:00 09:00 09:00" {
      expect standing(ann) == "09:00 student student" and standing(bob) == "10:40 10:10 10:10"
    } else {
      expect standing(bob) == "10:40 10:40 10:40"
    }

    expect cancel_lesson(retrying, second, "?and_later=true").status() == 200
  })
}
