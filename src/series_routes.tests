import server/scenarios { TestClient, anonymous, kill, start }
import ./samples { selling, shifting }
import ./scenes {
  book_lesson, book_series, coach_with_terms, coach_with_weeks, hours, log_in, on_monday, put_terms,
  readme_terms, refusal, sign_up, skip_to, texts_in, the_weeks, times_in, weekly_hours,
  weekly_offers, with_hour_at, with_server,
}
import ./terms { Release, Terms }

with scenarios

test "a series leaves out a closed date, and is priced for the rest" {
  with_server(() => {
    (coach, ann) = (coach_with_weeks(4), sign_up("ann"))
    expect coach.delete("/days/2030-03-25").status() == 204
    offers = weekly_offers(ann, 4)
    expect offers.json_at("dates") == `["2030-03-18","2030-04-01","2030-04-08"]`
    expect offers.json_at("full") == "[]" and offers.int_at("price_cents") == 15000
    expect times_in(offers) == "09:00 0, 10:40 0"
    for i in 0..2 {
      expect offers.json_at("offers.{i}.discounts")
        == `[{"shift_minutes":15,"price_cents":14250},{"shift_minutes":30,"price_cents":13500}]`
    }
  })
}

test "a series is booked once, at the total that's expected, and outlasts a restart" {
  with_server(() => {
    (coach, ann) = (coach_with_weeks(4), sign_up("ann"))
    expect coach.delete("/days/2030-03-25").status() == 204
    expect refusal(book_series(ann, 4, "09:00", shift: 30, price: 4500)) == "409 price_changed"

    retrying = ann.with_header("idempotency-key", "spring")
    booked = book_series(retrying, 4, "09:00", shift: 30, price: 13500)
    expect booked.status() == 201 and booked.int_at("price_cents") == 13500
    expect booked.int_at("lessons.size") == 3
    for i in 0..3 {
      expect booked.int_at("lessons.{i}.price_cents") == 4500
      expect booked.text_at("lessons.{i}.series") == booked.text_at("series")
    }

    expect booked.text_at("lessons.1.start") == "2030-04-01T09:00:00+02:00"
    expect booked.text_at("lessons.1.shift.cutoff") == "2030-03-31T08:30:00+02:00"
    again = book_series(retrying, 4, "09:00", shift: 30, price: 13500)
    expect again.status() == 201 and again.body == booked.body

    // A date that's opened later doesn't join it.
    expect coach.put("/days/2030-03-25", hours("09:00", "11:40")).status() == 200
    kill()
    start([])
    expect ann.get("/lessons").json_at("lessons") == booked.json_at("lessons")
  })
}

test "a series isn't booked on other dates than its student expects, even at the same total" {
  with_server(() => {
    (coach, ann) = (coach_with_weeks(3), sign_up("ann"))
    seen = json.decode<List<Text>>(weekly_offers(ann, 4).json_at("dates"))
    expect seen == ["2030-03-18", "2030-03-25", "2030-04-01"]
    expect coach.delete("/days/2030-03-25").status() == 204
    expect coach.put("/days/2030-04-08", hours("09:00", "11:40")).status() == 200

    for price in [15000, 14000] {
      expect refusal(book_series(ann, 4, "09:00", price: price, dates: seen)) == "409 dates_changed"
    }

    expect refusal(book_series(ann, 4, "09:30", dates: seen)) == "409 not_offered"
    expect refusal(book_series(ann, 4, "09:00", dates: seen[..0])) == "409 dates_changed"
    expect ann.get("/lessons").int_at("lessons.size") == 0

    dates: List<Text> = ["2030-04-08", "2030-03-18", "2030-04-01"]
    expect refusal(book_series(ann, 4, "09:00", price: 14000, dates: dates)) == "409 price_changed"
    expect book_series(ann, 4, "09:00", price: 15000, dates: dates).status() == 201
  })
}

test "the dates that are expected are all of the series' and no others, with any repeats" {
  with_server(() => {
    _ = coach_with_weeks(3)
    ann = sign_up("ann")
    (first, skipped, last, closed) = ("2030-03-18", "2030-03-25", "2030-04-01", "2030-04-08")
    wrong: List<List<Text>> = [
      [first],
      [first, first],
      [first, skipped],
      [first, skipped, last],
      [first, last, closed],
      [first, last, "2030-03-19"],
    ]
    for dates in wrong {
      expect refusal(book_series(ann, 4, "09:00", skip: [skipped], dates: dates))
        == "409 dates_changed"
    }

    expect book_series(ann, 4, "09:00", skip: [skipped], dates: [first, "soon"]).status() == 400
    booked = book_series(ann, 4, "09:00", skip: [skipped], dates: [last, first, last])
    expect booked.status() == 201 and ann.get("/lessons").int_at("lessons.size") == 2
  })
}

test "a series' booking ignores a skip in its query, which only its expected dates reveal" {
  with_server(() => {
    _ = coach_with_weeks(3)
    ann = sign_up("ann")
    path = "{the_weeks}/lessons?skip=2030-03-25"
    order =
      json.object().put("weeks", 3).put("time", "09:00").put("minutes", 60).put("place", "home")
    dates: List<Text> = ["2030-03-18", "2030-04-01"]
    expect refusal(ann.post(path, order.put("dates", dates).finish())) == "409 dates_changed"
    booked = ann.post(path, order.finish())
    expect booked.status() == 201 and booked.int_at("lessons.size") == 3
  })
}

test "a series' discounted prices are rounded down for each lesson, and then added up" {
  with_server(() => {
    (coach, ann) = (coach_with_weeks(3), sign_up("ann"))
    expect put_terms(coach, with_hour_at(readme_terms, 5001)).status() == 200
    offers = weekly_offers(ann, 3)
    expect offers.int_at("price_cents") == 15003
    expect offers.json_at("offers.0.discounts.0") == `{"shift_minutes":15,"price_cents":14250}`

    expect refusal(book_series(ann, 3, "09:00", shift: 15, price: 14252)) == "409 price_changed"
    booked = book_series(ann, 3, "09:00", shift: 15, price: 14250)
    expect booked.status() == 201
    expect [0, 1, 2].map(i => booked.int_at("lessons.{i}.price_cents")) == [4750, 4750, 4750]
  })
}

test "a series may take a start that its day alone wouldn't offer" {
  with_server(() => {
    (coach, ann) = (coach_with_weeks(1), sign_up("ann"))
    expect coach.put("/days/2030-03-25", hours("09:30", "12:10")).status() == 200
    expect times_in(weekly_offers(ann, 1)) == "09:00 0, 10:40 0"
    expect times_in(weekly_offers(ann, 1, path: "/weeks/2030-03-25")) == "09:30 0, 11:10 0"
    expect times_in(weekly_offers(ann, 2)) == "09:30 30, 10:40 30"
    expect refusal(book_series(ann, 2, "10:00")) == "409 not_offered"
    expect refusal(book_lesson(ann, on_monday("09:30"))) == "409 not_offered"
    expect refusal(book_series(ann, 1, "09:30")) == "409 not_offered"
    expect book_series(ann, 2, "09:30").status() == 201
  })
}

test "other lessons narrow the offers, and a full date can be skipped" {
  with_server(() => {
    _ = coach_with_weeks(3)
    (ann, bob) = (sign_up("ann"), sign_up("bob"))
    expect times_in(weekly_offers(ann, 3)) == "09:00 0, 10:40 0"
    expect book_lesson(bob, "2030-04-01T09:00:00+02:00").json_at("series") == "null"
    expect refusal(book_series(ann, 3, "09:00")) == "409 not_offered"
    expect ann.get("/lessons").int_at("lessons.size") == 0
    expect times_in(weekly_offers(ann, 3)) == "10:40 30"

    expect book_lesson(bob, "2030-04-01T10:40:00+02:00").status() == 201
    offers = weekly_offers(ann, 3)
    expect offers.json_at("offers") == "[]" and offers.json_at("full") == `["2030-04-01"]`
    expect weekly_offers(ann, 3, "&skip=2030-04-02").status() == 400
    expect weekly_offers(ann, 3, "&skip=2030-03-18,2030-03-25,2030-04-01").status() == 404
    expect times_in(weekly_offers(ann, 3, "&skip=2030-04-01")) == "09:00 0, 10:40 0"

    expect book_series(ann, 3, "09:00", skip: ["2030-04-02"]).status() == 400
    all: List<Text> = ["2030-03-18", "2030-03-25", "2030-04-01"]
    expect book_series(ann, 3, "09:00", skip: all).status() == 404
    booked = book_series(ann, 3, "09:00", skip: ["2030-04-01"])
    expect booked.status() == 201 and booked.int_at("lessons.size") == 2
    expect booked.int_at("price_cents") == 10000
  })
}

test "offers need weeks, an open date, a length that's sold and dates to skip that are covered" {
  with_server(() => {
    _ = coach_with_weeks(2)
    ann = sign_up("ann")
    expect weekly_offers(anonymous(), 2).status() == 401
    for weeks in [0, 53] { expect weekly_offers(ann, weeks).status() == 400 }
    expect ann.get("{the_weeks}/offers?minutes=60&place=home").status() == 400
    expect refusal(ann.get("{the_weeks}/offers?weeks=2&minutes=45&place=home"))
      == "400 no_such_length"
    for path in ["/weeks/2030-03-19", "/weeks/9999-12-31"] {
      expect weekly_offers(ann, 52, path: path).status() == 404
    }

    for skip in ["2030-03-11", "2030-04-08", "soon", "2030-03-25,", "2030-03-25;2030-04-01"] {
      expect weekly_offers(ann, 3, "&skip={skip}").status() == 400
    }

    for skip in ["", "2030-04-01", "2030-04-01,2030-04-01"] {
      expect weekly_offers(ann, 3, "&skip={skip}").body == weekly_offers(ann, 2).body
    }
  })
}

// Bob's lessons leave no time for a longer break on 03-25, so that day keeps its old terms.
fn set_terms_for_first_week(terms: Terms) {
  (coach, bob) = (coach_with_weeks(2, "09:00", "12:20"), sign_up("bob"))
  for clock in ["09:00", "10:10"] {
    expect book_lesson(bob, "2030-03-25T{clock}:00+01:00").status() == 201
  }

  longer_break = Terms { ..terms, break_minutes: 15 }
  expect put_terms(coach, longer_break).json_at("days_keeping_old_terms") == `["2030-03-25"]`
}

test "each date goes by its own terms" {
  with_server(() => {
    set_terms_for_first_week(with_hour_at(readme_terms, 6000))
    ann = sign_up("ann")
    offers = weekly_offers(ann, 2)
    expect times_in(offers) == "11:20 30" and offers.int_at("price_cents") == 11000
    expect refusal(book_series(ann, 2, "11:20", price: 12000)) == "409 price_changed"
    booked = book_series(ann, 2, "11:20", price: 11000)
    expect booked.status() == 201
    expect [0, 1].map(i => booked.int_at("lessons.{i}.price_cents")) == [6000, 5000]
  })
}

test "a length or a shift has to be sold on every date" {
  with_server(() => {
    set_terms_for_first_week(Terms {
      ..readme_terms,
      lessons: selling([(60, 5000), (45, 7000)]),
      shifts: shifting([(20, 5), (30, 50)]),
    })

    ann = sign_up("ann")
    expect weekly_offers(ann, 2).json_at("offers.0.discounts")
      == `[{"shift_minutes":30,"price_cents":7000}]`
    for minutes in [45, 90] {
      expect refusal(ann.get("{the_weeks}/offers?weeks=2&minutes={minutes}&place=home"))
        == "400 no_such_length"
      expect refusal(book_series(ann, 2, "11:20", minutes: minutes)) == "400 no_such_length"
    }

    for shift in [15, 20] {
      expect refusal(book_series(ann, 2, "11:20", shift: shift)) == "400 no_such_shift"
    }

    expect book_series(ann, 2, "11:20", shift: 30, price: 7000).status() == 201
  })
}

// Opens two weeks from 2027-03-15, and moves the clock to a time before the first.
fn ann_near_the_weeks(now: Str) -> TestClient {
  expect coach_with_terms(readme_terms).put(near_weeks, weekly_hours(2, "09:00", "11:40")).status()
    == 200
  skip_to(now)
  sign_up("ann")
}

const near_weeks = "/weeks/2027-03-15"

test "a shift whose first cutoff has passed isn't offered, and a date that's too near is full" {
  with_server(() => {
    ann = ann_near_the_weeks("2027-03-14T08:30:01+01:00")
    offers = weekly_offers(ann, 2, path: near_weeks)
    expect times_in(offers) == "09:00 0, 10:40 0" and offers.int_at("offers.1.discounts.size") == 2
    expect offers.json_at("offers.0.discounts") == `[{"shift_minutes":15,"price_cents":9500}]`

    skip_to("2027-03-15T08:39:58+01:00")
    expect times_in(weekly_offers(ann, 2, path: near_weeks)) == "10:40 0"
    skip_to("2027-03-15T08:40:01+01:00")
    too_near = weekly_offers(ann, 2, path: near_weeks)
    expect too_near.json_at("offers") == "[]" and too_near.json_at("full") == `["2027-03-15"]`
  })
}

test "a time that the clocks skip has no room, and one that they repeat means the first" {
  with_server(() => {
    (coach, ann) = (coach_with_terms(readme_terms), sign_up("ann"))
    (spring, autumn) = ("/weeks/2030-03-24", "/weeks/2030-10-20")
    expect coach.put(spring, weekly_hours(2, "01:00", "04:20")).status() == 200
    expect times_in(weekly_offers(ann, 2, path: spring)) == "01:00 0, 03:20 0"
    expect refusal(book_series(ann, 2, "02:10", path: spring)) == "409 not_offered"

    expect coach.put(autumn, weekly_hours(2, "02:00", "03:00")).status() == 200
    expect times_in(weekly_offers(ann, 2, path: autumn)) == "02:00 30"
    expect book_series(ann, 2, "02:00", path: autumn).text_at("lessons.1.start")
      == "2030-10-27T02:00:00+02:00"
  })
}

test "a date with room only at the second of two repeated times offers no series, and isn't full" {
  with_server(() => {
    (coach, ann) = (coach_with_terms(readme_terms), sign_up("ann"))
    expect coach.put("/days/2030-10-27", hours("02:00", "03:10")).status() == 200
    expect book_lesson(sign_up("bob"), "2030-10-27T02:00:00+02:00").status() == 201
    single = ann.get("/days/2030-10-27/offers?minutes=60&place=home")
    expect texts_in(single, "offers", "start") == ["2030-10-27T02:10:00+01:00"]

    path = "/weeks/2030-10-27"
    weekly = weekly_offers(ann, 1, path: path)
    expect weekly.json_at("offers") == "[]" and weekly.json_at("full") == "[]"
    expect refusal(book_series(ann, 1, "02:10", path: path)) == "409 not_offered"
  })
}

test "a time that every date has released is offered, after those that waste less" {
  with_server(() => {
    (coach, ann) = (coach_with_terms(readme_terms), sign_up("ann"))
    releases: List<Release> = [Release { hours_before: 10_000, extra_waste_minutes: 30 }]
    terms = Terms { ..readme_terms, releases }
    expect put_terms(coach, terms).status() == 200
    expect coach.put(near_weeks, weekly_hours(2, "09:00", "11:40")).status() == 200
    released = "09:05 09:10 09:15 09:20 09:25 09:30 10:10 10:15 10:20 10:25 10:30 10:35"
    expect times_in(weekly_offers(ann, 2, path: near_weeks))
      == "09:00 0, 10:40 0, " + released.words().map(time => "{time} 60").join(", ")
    expect refusal(book_series(ann, 2, "09:35", path: near_weeks)) == "409 not_offered"
    expect book_series(ann, 2, "09:05", path: near_weeks).status() == 201
  })
}

test "a series' refusals come in a single booking's order, whichever dates they're for" {
  with_server(() => {
    // The first week is past its cutoffs. The second sells neither 90 minutes nor a shift of 30.
    ann = ann_near_the_weeks("2027-03-14T12:00:00+01:00")
    for clock in ["09:00", "10:10"] {
      expect book_lesson(ann, "2027-03-15T{clock}:00+01:00").status() == 201
    }

    coach = log_in("coach")
    expect coach.put(near_weeks, weekly_hours(2, "09:00", "12:20")).status() == 200
    terms = Terms {
      ..readme_terms,
      lessons: selling([(60, 5000), (45, 7000)]),
      break_minutes: 15,
      shifts: shifting([(15, 5), (20, 10)]),
    }

    expect put_terms(coach, terms).json_at("days_keeping_old_terms") == `["2027-03-15"]`
    skip_to("2027-03-15T08:00:00+01:00")

    for (path, time, minutes, shift, expected) in [
      ("/weeks/2027-03-16", "11:21", 90, 30, "409 not_offered"),
      ("/weeks/2027-03-16", "09:00", 90, 30, "404 not_found"),
      (near_weeks, "09:00", 90, 30, "400 no_such_length"),
      (near_weeks, "09:00", 60, 30, "409 not_offered"),
      (near_weeks, "11:20:01", 60, 30, "409 not_offered"),
      (near_weeks, "11:20", 60, 30, "400 no_such_shift"),
      (near_weeks, "11:20", 60, 15, "409 past_cutoff"),
    ] {
      expect refusal(book_series(ann, 2, time, "home", minutes, shift, price: 1, path: path))
        == expected
      expect refusal(book_series(ann, 2, time, "home", minutes, shift, path: path, dates: []))
        == expected
    }

    expect refusal(book_series(ann, 2, "11:20", price: 1, path: near_weeks)) == "409 price_changed"
    for weeks in [0, 53] {
      expect book_series(ann, weeks, "11:20", path: near_weeks).status() == 400
    }

    expect ann.get("/lessons").int_at("lessons.size") == 2
    nulls = `{"weeks": 2, "time": "11:20", "minutes": 60, "place": "home", "skip": null, "price_cents": null, "dates": null}`
    expect ann.post("{near_weeks}/lessons", nulls).status() == 201
  })
}
