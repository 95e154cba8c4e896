// Canceling a lesson, and stopping a series, on the real server.
import random
import tasks
import server/scenarios { TestClient }
import ./scenes {
  book_lesson, book_series, cancel_lesson, coach_with_day, coach_with_terms, coach_with_weeks,
  hours, log_in, on_monday, on_the_day, readme_terms, refusal, sign_up, skip_to, standing, texts_in,
  the_day, weekly_hours, with_server,
}

with scenarios

test "a lesson is canceled by its student or the coach, and its time is sold again" {
  with_server(() => {
    (coach, ann, bo) = (coach_with_day("09:00", "10:00"), sign_up("ann"), sign_up("bo"))
    first = book_lesson(ann, on_the_day("09:00")).text_at("id")
    expect cancel_lesson(bo, first).status() == 404
    expect cancel_lesson(ann, first).text_at("canceled.by") == "student"

    second = book_lesson(bo, on_the_day("09:00")).text_at("id")
    expect cancel_lesson(ann, first).text_at("error") == "already_canceled"
    expect cancel_lesson(coach, second).status() == 200

    // The record outlasts the day.
    expect coach.delete(the_day).status() == 204
    expect bo.get("/lessons").text_at("lessons.0.canceled.by") == "coach"
    expect bo.get("/lessons").text_at("lessons.0.start") == on_the_day("09:00")
  })
}

test "a lesson that has begun can't be canceled" {
  with_server(() => {
    (coach, ann) = (coach_with_day("09:00", "11:10"), sign_up("ann"))
    (first, second) = (
      book_lesson(ann, on_the_day("09:00")).text_at("id"),
      book_lesson(ann, on_the_day("10:10")).text_at("id"),
    )
    skip_to("2027-03-15T10:09:58+01:00")
    expect cancel_lesson(ann, first).text_at("error") == "too_late"
    expect cancel_lesson(ann, second).status() == 200
    expect coach.get(the_day).int_at("lessons.size") == 1
  })
}

// Ann has 09:00, and Bo has 10:10 and allows a shift. Without Ann's hour, the day has room for 90
// minutes before Bo only if he starts at 10:40. His cutoff is 21:40 the evening before.
fn bos_start_if_ann_cancels(at: Str, shift: Int?) -> Text {
  coach = coach_with_day("09:00", "11:40")
  (ann, bo) = (sign_up("ann"), sign_up("bo"))
  anns = book_lesson(ann, on_the_day("09:00")).text_at("id")
  bos = book_lesson(bo, on_the_day("10:10"), shift: shift)

  skip_to(at)
  expect cancel_lesson(ann, anns).status() == 200
  lesson = bo.get("/lessons/{bos.text_at("id")}")
  expect lesson.int_at("price_cents") == bos.int_at("price_cents")
  expect lesson.json_at("shift") == bos.json_at("shift")
  expect coach.get(the_day).json_at("lessons.0") == lesson.body
  lesson.text_at("start")
}

test "a cancellation shifts another lesson, if its student allows enough and in time" {
  (at, shift, start) = each(
    ("2027-03-14T21:39:58+01:00", some(30), "10:40"),
    ("2027-03-14T21:40:01+01:00", some(30), "10:10"),
    ("2027-03-14T12:00:00+01:00", some(15), "10:10"),
    ("2027-03-14T12:00:00+01:00", none, "10:10"),
  )
  with_server(() => {
    expect bos_start_if_ann_cancels(at, shift) == on_the_day(start)
  })
}

test "a booking that races a cancellation can't crowd the lesson that shifts" {
  with_server(() => {
    coach = coach_with_day("09:00", "11:40")
    (ann, bo, cy) = (sign_up("ann"), sign_up("bo"), sign_up("cy"))
    anns = book_lesson(ann, on_the_day("09:00")).text_at("id")
    expect book_lesson(bo, on_the_day("10:10"), shift: 30).status() == 201

    statuses = simulate(only: [], () => tasks.map_index(3, i => {
      (if i < 2 { cancel_lesson(ann, anns) } else { book_lesson(cy, on_the_day("09:00")) }).status()
    }))

    expect statuses[..2].sorted() == [200, 409] and statuses[2] is 201 | 409
    expect coach.get(the_day).int_at("lessons.size") == if statuses[2] == 201 { 2 } else { 1 }
    expect bo.get("/lessons").text_at("lessons.0.start") == on_the_day("10:40")
  })
}

// Ann has 90 minutes at 09:00, and Bob has 10:40 and allows a shift. Without Ann, closing gaps
// would move him to 10:10. Returns the id of her lesson.
fn book_ann_and_bob(ann: TestClient, bob: TestClient) -> Text {
  anns = book_lesson(ann, on_the_day("09:00"), minutes: 90).text_at("id")
  expect book_lesson(bob, on_the_day("10:40"), shift: 30).status() == 201
  anns
}

test "the coach's cancellation moves nobody, so its time can be taken off sale" {
  query = each("", "?close_gaps=false")
  with_server(() => {
    (coach, ann, bob) = (coach_with_day("09:00", "12:20"), sign_up("ann"), sign_up("bob"))
    expect cancel_lesson(coach, book_ann_and_bob(ann, bob), query).status() == 200
    expect bob.get("/lessons").text_at("lessons.0.start") == on_the_day("10:40")
    expect coach.get(the_day).int_at("teachable_minutes") == 90
    expect coach.put(the_day, hours("10:30", "12:20")).status() == 200
  })
}

test "the coach's cancellation moves nobody, even if they booked that lesson themselves" {
  with_server(() => {
    (coach, bob) = (coach_with_day("09:00", "12:20"), sign_up("bob"))
    expect cancel_lesson(coach, book_ann_and_bob(coach, bob)).status() == 200
    expect bob.get("/lessons").text_at("lessons.0.start") == on_the_day("10:40")
  })
}

test "the coach may ask to close gaps, and a student's cancellation always does" {
  (caller, query) = each(
    ("coach", "?close_gaps=true"),
    ("ann", "?close_gaps=true"),
    ("ann", "?close_gaps=false"),
    ("ann", ""),
  )
  with_server(() => {
    (coach, ann, bob) = (coach_with_day("09:00", "12:20"), sign_up("ann"), sign_up("bob"))
    expect cancel_lesson(log_in(caller), book_ann_and_bob(ann, bob), query).status() == 200
    expect bob.get("/lessons").text_at("lessons.0.start") == on_the_day("10:10")
    expect coach.get(the_day).int_at("teachable_minutes") == 120
  })
}

test "any other value of close_gaps is refused, and cancels nothing" {
  with_server(() => {
    (coach, ann, bob) = (coach_with_day("09:00", "12:20"), sign_up("ann"), sign_up("bob"))
    anns = book_ann_and_bob(ann, bob)
    before = coach.get(the_day)
    for value in [
      "=maybe", "=", "", "=1", "=0", "=on", "=off", "=yes", "=TRUE", "=true%20", "=null",
      "=true&close_gaps=false",
    ] {
      for caller in [coach, ann] {
        expect cancel_lesson(caller, anns, "?close_gaps{value}").status() == 400
      }
    }

    expect coach.get(the_day).body == before.body
  })
}

// For three weeks, Ann has 90 minutes at 09:00, and Bob has 10:40 and allows a shift. Without Ann,
// closing gaps would move him to 10:10. Returns the ids of her lessons.
fn book_two_series(ann: TestClient, bob: TestClient) -> List<Text> {
  _ = coach_with_weeks(3, "09:00", "12:20")
  anns = book_series(ann, 3, "09:00", minutes: 90)
  expect book_series(bob, 3, "10:40", shift: 30).status() == 201
  texts_in(anns, "lessons", "id")
}

test "stopping a series closes each day's gaps as that caller's single cancellation would" {
  (caller, query, anns, bobs) = each(
    ("ann", "?and_later=true", "09:00 student student", "10:40 10:10 10:10"),
    ("coach", "?and_later=true", "09:00 coach coach", "10:40 10:40 10:40"),
    ("coach", "?and_later=true&close_gaps=true", "09:00 coach coach", "10:40 10:10 10:10"),
    ("ann", "?and_later=false", "09:00 student 09:00", "10:40 10:10 10:40"),
    ("ann", "", "09:00 student 09:00", "10:40 10:10 10:40"),
  )
  with_server(() => {
    (ann, bob) = (sign_up("ann"), sign_up("bob"))
    second = book_two_series(ann, bob)[1]
    reply = cancel_lesson(log_in(caller), second, query)
    expect reply.status() == 200 and reply.body == ann.get("/lessons/{second}").body
    expect standing(ann) == anns and standing(bob) == bobs
  })
}

test "another student can't stop a series, and nor can any other value of and_later" {
  with_server(() => {
    (ann, bob) = (sign_up("ann"), sign_up("bob"))
    second = book_two_series(ann, bob)[1]
    expect cancel_lesson(bob, second, "?and_later=true").status() == 404
    for value in ["=yes", "=", "", "=1", "=TRUE", "=true&and_later=false", "=true&close_gaps=1"] {
      expect cancel_lesson(ann, second, "?and_later{value}").status() == 400
    }

    expect standing(ann) == "09:00 09:00 09:00"
  })
}

test "a cancellation whose options are in its body or misspelled is refused, and told how to ask" {
  with_server(() => {
    (coach, ann) = (coach_with_weeks(3), sign_up("ann"))
    path = "/lessons/{book_series(ann, 3, "09:00").text_at("lessons.0.id")}/cancel"
    for refused in [
      ann.post(path, `{"and_later": true}`),
      ann.post(path, "nonsense"),
      ann.post("{path}?and_latter=true", ""),
      coach.post(path, `{"close_gaps": true}`),
    ] {
      expect refused.status() == 400
      message = refused.text_at("message")
      expect message.contains("?and_later=true") and message.contains("?close_gaps=true")
    }

    expect standing(ann) == "09:00 09:00 09:00"
    expect ann.post("{path}?and_later=true", `{}`).status() == 200
    expect standing(ann) == "student student student"
  })
}

// Changes, adds or drops one character of the text.
fn mistyped(text: Str, edit rng: random.Rng) -> Text {
  at = rng.below(text.size)
  typed = ["", "x", "X", "-", ".", "%20", "%5B%5D", "0"][rng.below(8)]
  "{text[..at]}{typed}{text[at + (if typed.is_empty() { 1 } else { rng.below(2) })..]}"
}

test "however it's asked for, a cancellation does all that was asked, or nothing" (seed: u32) {
  set_time_limit(120s)
  var rng = random.new(seed)
  blank_bodies: List<Text> = ["", `{}`, " \{\r\n\t} \n"]
  other_bodies: List<Text> = [" ", "null", "[]", `""`, `{`, `{}{}`, `{"": {}}`, `{"why": null}`]
  with_server(() => {
    (ann, bob) = (sign_up("ann"), sign_up("bob"))
    second = book_two_series(ann, bob)[1]
    coach = log_in("coach")
    for _ in 0..8 {
      var query = List<Text>(), body = blank_bodies[rng.below(blank_bodies.size)]
      var asked = List<Text>(), is_readable = true
      for name in ["and_later", "close_gaps"] {
        way = rng.below(10)
        match way {
          0 => continue
          1 => query.push("{name}=false")
          2 => query.push("{name}=true")
          3 => query.push("{name.replace("_", "%5f")}=true&")
          4 | 5 => query.push(mistyped(name, edit rng) + ["=true", "=", ""][rng.below(3)])
          6 => query.push("=true")
          7 => body = "\{\"{name}\": true}"
          8 => body = "{name}=true"
          else => body = other_bodies[rng.below(other_bodies.size)]
        }

        if way is 2 | 3 { asked.push(name) }
        if way > 3 { is_readable = false }
      }

      reply = coach.post("/lessons/{second}/cancel?{query.join("&")}", body)
      if not is_readable {
        expect reply.status() == 400 and standing(ann) == "09:00 09:00 09:00"
        continue
      }

      (stops, closes) = (asked.has("and_later"), asked.has("close_gaps"))
      expect reply.status() == 200
      expect standing(ann) == if stops { "09:00 coach coach" } else { "09:00 coach 09:00" }
      expect standing(bob).count("10:10") == if not closes { 0 } else if stops { 2 } else { 1 }
      return
    }
  })
}

test "a series can't be stopped at a canceled lesson, but can be from before one" {
  with_server(() => {
    ann = sign_up("ann")
    ids = book_two_series(ann, sign_up("bob"))
    canceled = cancel_lesson(ann, ids[1])
    expect refusal(cancel_lesson(ann, ids[1], "?and_later=true")) == "409 already_canceled"
    expect standing(ann) == "09:00 student 09:00"
    expect cancel_lesson(ann, ids[0], "?and_later=true").status() == 200
    expect standing(ann) == "student student student"
    expect ann.get("/lessons/{ids[1]}").body == canceled.body
  })
}

test "a series can't be stopped at a lesson that has begun" {
  with_server(() => {
    path = "/weeks/2027-03-15"
    expect coach_with_terms(readme_terms).put(path, weekly_hours(3, "09:00", "11:40")).status()
      == 200
    ids = texts_in(book_series(sign_up("ann"), 3, "09:00", path: path), "lessons", "id")
    skip_to("2027-03-15T09:00:01+01:00")
    ann = log_in("ann")
    expect refusal(cancel_lesson(ann, ids[0], "?and_later=true")) == "409 too_late"
    expect standing(ann) == "09:00 09:00 09:00"
    expect cancel_lesson(ann, ids[1], "?and_later=true").status() == 200
    expect standing(ann) == "09:00 student student"
  })
}

test "stopping leaves the student's other series and single lessons alone" {
  with_server(() => {
    _ = coach_with_weeks(2, "09:00", "12:20")
    ann = sign_up("ann")
    ids = texts_in(book_series(ann, 2, "09:00"), "lessons", "id")
    expect book_series(ann, 2, "10:10").status() == 201
    single = book_lesson(ann, on_monday("11:20")).text_at("id")
    expect book_lesson(ann, "2030-03-25T11:20:00+01:00").status() == 201

    expect cancel_lesson(ann, single, "?and_later=true").status() == 200
    expect standing(ann) == "09:00 10:10 student 09:00 10:10 11:20"
    expect cancel_lesson(ann, ids[0], "?and_later=true").status() == 200
    expect standing(ann) == "student 10:10 student student 10:10 11:20"
  })
}

test "of a student and the coach who stop a series at once, one cancels all of it" {
  with_server(() => {
    (ann, bob) = (sign_up("ann"), sign_up("bob"))
    second = book_two_series(ann, bob)[1]
    callers = [ann, log_in("coach")]
    statuses = simulate(only: [], () => {
      tasks.map_index(2, i => cancel_lesson(callers[i], second, "?and_later=true").status())
    })

    expect statuses.sorted() == [200, 409]
    if statuses[0] == 200 {
      expect standing(ann) == "09:00 student student" and standing(bob) == "10:40 10:10 10:10"
    } else {
      expect standing(ann) == "09:00 coach coach" and standing(bob) == "10:40 10:40 10:40"
    }
  })
}

test "whatever fails, a series is stopped and its gaps are closed all at once" {
  with_server(() => {
    (ann, bob) = (sign_up("ann"), sign_up("bob"))
    second = book_two_series(ann, bob)[1]
    retrying = ann.with_header("idempotency-key", "stop")
    reply = simulate(() => cancel_lesson(retrying, second, "?and_later=true"))
    if reply.end is :status(200) or standing(ann) != "09:00 09:00 09:00" {
      expect standing(ann) == "09:00 student student" and standing(bob) == "10:40 10:10 10:10"
    } else {
      expect standing(bob) == "10:40 10:40 10:40"
    }

    expect cancel_lesson(retrying, second, "?and_later=true").status() == 200
  })
}
