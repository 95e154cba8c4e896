import tasks
import time { Date }
import server/scenarios { TestClient }
import ./scenes {
  book_lesson, cancel_lesson, coach_with_day, hours, on_the_day, put_terms, sign_up, skip_to,
  texts_in, the_day, usual_terms, with_hour_at, with_server,
}

with scenarios

fn hour_offers(student: TestClient) -> scenarios.Reply {
  student.get("{the_day}/offers?minutes=60&place=home")
}

test "more starts are released as the day nears" {
  with_server(() => {
    // This has room for 60 and 90 minutes, with a break.
    _ = coach_with_day("09:00", "11:40")
    ann = sign_up("ann")
    skip_to("2027-03-12T08:59:00+01:00")
    expect hour_offers(ann).int_at("offers.size") == 2
    expect hour_offers(ann).text_at("offers.1.start") == on_the_day("10:40")
    expect hour_offers(ann).int_at("offers.1.teachable_minutes_left") == 90

    skip_to("2027-03-12T09:00:01+01:00")
    expect hour_offers(ann).int_at("offers.size") == 14
    expect hour_offers(ann).int_at("offers.2.wasted_minutes") == 30

    skip_to("2027-03-14T09:00:01+01:00")
    expect hour_offers(ann).int_at("offers.size") == 21
  })
}

test "offers need an open day, a length that's sold and a place" {
  with_server(() => {
    _ = coach_with_day()
    ann = sign_up("ann")
    expect ann.get("/days/2027-03-16/offers?minutes=60&place=home").status() == 404
    expect ann.get("{the_day}/offers?minutes=45&place=home").text_at("error") == "no_such_length"
    expect ann.get("{the_day}/offers?minutes=60&place=park").status() == 400
  })
}

test "a student books an offered start, and only they and the coach see it" {
  with_server(() => {
    (coach, ann, bo) = (coach_with_day("09:00", "11:40"), sign_up("ann"), sign_up("bo"))
    booked = book_lesson(ann, on_the_day("09:00"))
    expect booked.status() == 201 and booked.int_at("price_cents") == 5000

    path = "/lessons/{booked.text_at("id")}"
    expect ann.get(path).body == booked.body and coach.get(path).body == booked.body
    expect ann.get("/lessons").json_at("lessons.0") == booked.body
    expect ann.get("/lessons?from=2027-03-16").int_at("lessons.size") == 0
    expect bo.get(path).status() == 404 and bo.get("/lessons").int_at("lessons.size") == 0

    day = coach.get(the_day)
    expect day.text_at("lessons.0.student") == "ann"
    expect day.text_at("gaps.0.from") == on_the_day("10:00")
    expect day.json_at("gaps.0.fits.1") == `{"minutes":90,"home":1,"club":0}`
  })
}

test "a student's list begins with today, unless they ask for earlier" {
  with_server(() => {
    _ = coach_with_day()
    ann = sign_up("ann")
    expect book_lesson(ann, on_the_day("09:00")).status() == 201
    skip_to(on_the_day("23:59"))
    expect ann.get("/lessons").int_at("lessons.size") == 1
    skip_to("2027-03-16T00:00:01+01:00")
    expect ann.get("/lessons").int_at("lessons.size") == 0
    expect ann.get("/lessons?from=2027-03-15").int_at("lessons.size") == 1
  })
}

test "a start that isn't on offer can't be booked" {
  with_server(() => {
    _ = coach_with_day("09:00", "11:40")
    ann = sign_up("ann")
    for clock in ["08:00", "09:01", "09:30", "10:45"] {
      expect book_lesson(ann, on_the_day(clock)).text_at("error") == "not_offered"
    }

    skip_to(on_the_day("08:01"))
    expect book_lesson(ann, on_the_day("09:00")).text_at("error") == "not_offered"
    expect book_lesson(ann, on_the_day("09:30")).status() == 201
  })
}

test "a day can't be closed or shortened under its lessons" {
  with_server(() => {
    coach = coach_with_day("09:00", "11:40")
    expect book_lesson(sign_up("ann"), on_the_day("09:00")).status() == 201
    expect coach.delete(the_day).text_at("error") == "has_lessons"
    expect coach.put(the_day, hours("09:05", "17:00")).text_at("error") == "has_lessons"
    expect coach.put(the_day, hours("08:00", "10:00")).status() == 200
    expect coach.get(the_day).int_at("lessons.size") == 1
  })
}

test "of three students who want the same start at once, one gets it" {
  with_server(() => {
    coach = coach_with_day("09:00", "11:40")
    students = [sign_up("ann"), sign_up("bo"), sign_up("cy")]
    statuses = simulate(
      only: [],
      () => tasks.map_index(3, i => book_lesson(students[i], on_the_day("09:00")).status()),
    )
    expect statuses.sorted() == [201, 409, 409]
    expect coach.get(the_day).int_at("lessons.size") == 1
  })
}

test "a student who allows a shift gets its discount, and is told its range and cutoff" {
  with_server(() => {
    _ = coach_with_day()
    ann = sign_up("ann")
    expect hour_offers(ann).json_at("offers.0.discounts.1")
      == `{"shift_minutes":30,"price_cents":4500}`
    expect book_lesson(ann, on_the_day("09:00"), shift: 20).text_at("error") == "no_such_shift"

    lesson = book_lesson(ann, on_the_day("09:00"), shift: 30)
    expect lesson.int_at("price_cents") == 4500
    expect lesson.text_at("shift.earliest") == on_the_day("08:30")
    expect lesson.text_at("shift.latest") == on_the_day("09:30")
    expect lesson.text_at("shift.cutoff") == "2027-03-14T20:30:00+01:00"
  })
}

test "there's no discount for a shift whose cutoff has passed" {
  with_server(() => {
    _ = coach_with_day()
    ann = sign_up("ann")
    skip_to("2027-03-14T20:30:01+01:00")
    expect hour_offers(ann).json_at("offers.0.discounts")
      == `[{"shift_minutes":15,"price_cents":4750}]`
    expect book_lesson(ann, on_the_day("09:00"), shift: 30).text_at("error") == "past_cutoff"
    expect book_lesson(ann, on_the_day("09:00"), shift: 15).int_at("price_cents") == 4750
  })
}

test "a student who says what they expect to pay is booked at that price, or not at all" {
  with_server(() => {
    (coach, ann) = (coach_with_day("09:00", "11:40"), sign_up("ann"))
    offered = hour_offers(ann)
    expect offered.text_at("offers.0.start") == on_the_day("09:00")
    expect offered.int_at("price_cents") == 5000
    expect offered.int_at("offers.0.discounts.1.price_cents") == 4500

    expect put_terms(coach, with_hour_at(usual_terms, 6000)).status() == 200
    for price in [4500, 6000, 5399, 5401, 0, -5400, 1 << 40] {
      refused = book_lesson(ann, on_the_day("09:00"), shift: 30, price: price)
      expect refused.status() == 409 and refused.text_at("error") == "price_changed"
    }

    expect ann.get("/lessons").int_at("lessons.size") == 0
    refused = book_lesson(ann, on_the_day("09:30"), shift: 30, price: 4500)
    expect refused.status() == 409 and refused.text_at("error") == "not_offered"
    booked = book_lesson(ann, on_the_day("09:00"), shift: 30, price: 5400)
    expect booked.status() == 201 and booked.int_at("price_cents") == 5400
  })
}

test "a booking's other refusals come before that of its price" {
  with_server(() => {
    (coach, ann) = (coach_with_day(), sign_up("ann"))
    skip_to("2027-03-14T20:30:01+01:00")
    expect book_lesson(ann, on_the_day("09:00"), minutes: 45, price: 1).text_at("error")
      == "no_such_length"
    expect book_lesson(ann, on_the_day("09:01"), price: 1).text_at("error") == "not_offered"
    expect book_lesson(ann, on_the_day("09:00"), shift: 20, price: 1).text_at("error")
      == "no_such_shift"
    expect book_lesson(ann, on_the_day("09:00"), shift: 30, price: 1).text_at("error")
      == "past_cutoff"
    expect book_lesson(ann, on_the_day("09:00"), price: 1).text_at("error") == "price_changed"
    expect coach.delete(the_day).status() == 204
    expect book_lesson(ann, on_the_day("09:00"), price: 1).status() == 404
  })
}

test "a booking that races new terms doesn't get their price unseen" {
  with_server(() => {
    (coach, ann) = (coach_with_day(), sign_up("ann"))
    replies = simulate(only: [], () => tasks.map_index(2, i => {
      if i == 0 {
        book_lesson(ann, on_the_day("09:00"), price: 5000)
      } else {
        put_terms(coach, with_hour_at(usual_terms, 6000))
      }
    }))

    lessons = ann.get("/lessons")
    if replies[0].status() == 201 {
      expect lessons.int_at("lessons.0.price_cents") == 5000
    } else {
      expect replies[0].text_at("error") == "price_changed" and lessons.int_at("lessons.size") == 0
    }
  })
}

// Fills one page and starts another, with canceled lessons on the day. Returns their ids.
fn book_101(student: TestClient) -> List<Text> {
  List.filled_by(
    101,
    _ => cancel_lesson(student, book_lesson(student, on_the_day("09:00")).text_at("id"))
      .text_at("id"),
  )
}

test "the cursor alone leads to the rest of a student's past lessons" {
  set_time_limit(120s)
  with_server(() => {
    _ = coach_with_day()
    ann = sign_up("ann")
    ids = book_101(ann)
    skip_to("2027-03-17T12:00:00+01:00")
    next = ann.get("/lessons?from=2027-03-01").text_at("next")
    expect ann.get("/lessons?cursor={next}").text_at("lessons.0.id") == ids[100]
  })
}

test "a list's pages hold each row once, however they're asked for, and even past midnight" {
  set_time_limit(120s)
  with_server(() => {
    (coach, ann) = (coach_with_day(), sign_up("ann"))
    ids = book_101(ann)
    first_date = Date.of(2027, 3, 15) else panic("that's a date")
    dates = List.filled_by(101, i => "{first_date.plus_days(i) else panic("so is that")}")
    for date in dates {
      expect coach.put("/days/{date}", hours("09:00", "17:00")).status() == 200
    }

    skip_to(on_the_day("23:58"))
    lists = [
      ("lessons", "id", "", ids),
      ("lessons", "id", "from=2027-03-01", ids),
      ("days", "date", "", dates),
    ]
    firsts = lists.map(((name, _, query, _)) => ann.get("/{name}?{query}"))
    for now in [on_the_day("23:59"), "2027-03-16T00:01:00+01:00"] {
      skip_to(now)
      for i, (name, key, query, rows) in lists {
        next = firsts[i].text_at("next")
        for last in [ann.get("/{name}?cursor={next}"), ann.get("/{name}?cursor={next}&{query}")] {
          expect texts_in(firsts[i], name, key) + texts_in(last, name, key) == rows
          expect last.json_at("next") == "null"
        }
      }
    }
  })
}
