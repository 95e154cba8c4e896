import server/scenarios { start }
import ./scenes {
  book_lesson, coach_with_day, coach_with_terms, coach_with_weeks, hours, log_in, on_the_day,
  readme_terms, refusal, sign_up, skip_to, the_day, the_weeks, weekly_hours, with_server,
}

with scenarios

test "the coach opens a day, sees what fits in it, and closes it" {
  with_server(() => {
    (coach, ann) = (coach_with_day(), sign_up("ann"))
    expect ann.get("/days").text_at("days.0.opens") == on_the_day("09:00")
    expect ann.get(the_day).status() == 403

    day = coach.get(the_day)
    expect day.int_at("teachable_minutes") == 420
    expect day.json_at("gaps.0.fits")
      == `[{"minutes":60,"home":7,"club":7},{"minutes":90,"home":4,"club":4}]`

    expect coach.delete(the_day).status() == 204
    expect coach.get(the_day).status() == 404
    expect ann.get("/days").int_at("days.size") == 0
  })
}

test "time that's too near to book isn't counted, and nor are past days listed" {
  with_server(() => {
    coach = coach_with_day()
    skip_to(on_the_day("13:51"))
    expect coach.get(the_day).int_at("gaps.0.fits.0.home") == 1
    skip_to("2027-03-16T00:01:00+01:00")
    expect coach.get(the_day).int_at("gaps.size") == 0
    expect coach.get("/days").int_at("days.size") == 0
  })
}

test "hours that make no sense are refused" {
  with_server(() => {
    expect log_in("coach").put(the_day, hours("09:00", "17:00")).text_at("error") == "no_terms"
    coach = coach_with_terms()
    for (date, opens, closes, code) in [
      ("2027-03-15", "09:00", "09:00", "bad_hours"),
      ("2027-03-15", "09:01", "17:00", "bad_hours"),
      ("2027-03-15", "09:00", "17:00:01", "bad_hours"),
      ("2027-03-28", "02:30", "17:00", "bad_hours"),
      ("2027-02-28", "09:00", "17:00", "too_late"),
    ] {
      expect coach.put("/days/{date}", hours(opens, closes)).text_at("error") == code
    }

    expect coach.put("/days/9998-12-31", hours("00:00", "23:55")).status() == 200
  })
}

test "hours are refused after 9998-12-31, and that date can be booked" {
  with_server(() => {
    start(["TIME_ZONE=America/New_York"])
    (coach, ann) = (coach_with_terms(), sign_up("ann"))
    for date in ["9999-12-31", "9999-01-01"] {
      refused = coach.put("/days/{date}", hours("20:00", "21:00"))
      expect refused.status() == 400 and refused.text_at("error") == "bad_hours"
    }

    expect coach.put("/days/9998-12-31", hours("20:00", "21:00")).status() == 200
    offers = ann.get("/days/9998-12-31/offers?minutes=60&place=home")
    expect offers.int_at("offers.size") == 1
    expect offers.text_at("offers.0.start") == "9998-12-31T20:00:00-05:00"
    expect book_lesson(ann, "9998-12-31T20:00:00-05:00").status() == 201
  })
}

test "a break and a trip have to fit around midnight" {
  with_server(() => {
    coach = coach_with_day("00:10", "23:45")
    expect coach.put("/days/2027-03-14", hours("20:00", "23:35")).text_at("error") == "too_close"
    expect coach.put("/days/2027-03-14", hours("20:00", "23:30")).status() == 200
    expect coach.put("/days/2027-03-16", hours("00:20", "03:00")).text_at("error") == "too_close"
    expect coach.put("/days/2027-03-16", hours("00:25", "03:00")).status() == 200
  })
}

test "the hour that the clocks skip can't be taught" {
  with_server(() => {
    coach = coach_with_terms()
    expect coach.put("/days/2027-03-28", hours("01:00", "04:00")).status() == 200
    expect coach.get("/days/2027-03-28").int_at("teachable_minutes") == 90
  })
}

test "a time that the clocks repeat means the first" {
  with_server(() => {
    day = coach_with_terms().put("/days/2027-10-31", hours("02:30", "04:00"))
    expect day.text_at("opens") == "2027-10-31T02:30:00+02:00"
    expect day.text_at("closes") == "2027-10-31T04:00:00+01:00"
  })
}

test "the coach opens several weeks at once, by their own clock" {
  with_server(() => {
    coach = coach_with_terms(readme_terms)
    opened = coach.put(the_weeks, weekly_hours(4, "09:00", "11:40"))
    expect opened.status() == 200 and opened.int_at("days.size") == 4
    expect opened.text_at("days.0.opens") == "2030-03-18T09:00:00+01:00"
    expect opened.text_at("days.2.opens") == "2030-04-01T09:00:00+02:00"
    expect opened.text_at("days.3.closes") == "2030-04-08T11:40:00+02:00"
    expect coach.get("/days").json_at("days") == opened.json_at("days")
    expect coach.put(the_weeks, weekly_hours(52, "10:00", "12:00")).int_at("days.size") == 52
  })
}

test "if one of the weeks is refused, none changes" {
  with_server(() => {
    (coach, ann) = (coach_with_weeks(3), sign_up("ann"))
    expect book_lesson(sign_up("bob"), "2030-04-01T09:00:00+02:00").status() == 201
    before = coach.get("/days")

    refused = coach.put(the_weeks, weekly_hours(4, "10:00", "12:00"))
    expect refusal(refused) == "409 has_lessons"
    expect refused.text_at("field") == "2030-04-01"
    expect refused.text_at("message")
      == "2030-04-01: the booked lessons don't fit those hours and the current terms"
    for weeks in [0, 53] {
      expect coach.put(the_weeks, weekly_hours(weeks, "09:00", "12:00")).status() == 400
    }

    expect coach.put(the_weeks, hours("09:00", "12:00")).status() == 400
    expect ann.put(the_weeks, weekly_hours(4, "10:00", "12:00")).status() == 403
    expect coach.get("/days").body == before.body
    expect coach.get("/days/2030-03-18").text_at("day.opens") == "2030-03-18T09:00:00+01:00"
    expect coach.get("/days/2030-04-08").status() == 404
  })
}

fn expect_refused_on(date: Str, expected: Str, reply: scenarios.Reply) {
  expect refusal(reply) == expected and reply.text_at("message").contains(date)
}

test "the refusal of some weeks' hours is the earliest date's, whatever its kind" {
  with_server(() => {
    (sundays, skipped) = ("/weeks/2030-03-24", weekly_hours(2, "02:30", "05:00"))
    expect_refused_on("2030-03-24", "409 no_terms", log_in("coach").put(sundays, skipped))
    coach = coach_with_terms(readme_terms)
    expect_refused_on("2030-03-31", "400 bad_hours", coach.put(sundays, skipped))
    expect coach.get("/days/2030-03-24").status() == 404

    expect coach.put(sundays, weekly_hours(2, "01:00", "04:20")).status() == 200
    expect book_lesson(sign_up("bob"), "2030-03-24T01:00:00+01:00").status() == 201
    expect_refused_on("2030-03-24", "409 has_lessons", coach.put(sundays, skipped))

    late = weekly_hours(52, "20:00", "23:55")
    expect coach.put("/days/2030-04-02", hours("00:00", "03:00")).status() == 200
    expect_refused_on("2030-04-01", "409 too_close", coach.put(the_weeks, late))
    expect_refused_on("2027-02-22", "409 too_late", coach.put("/weeks/2027-02-22", late))
    expect_refused_on("9999-01-01", "400 bad_hours", coach.put("/weeks/9998-12-25", late))
    expect_refused_on("9999-12-31", "400 bad_hours", coach.put("/weeks/9999-12-31", late))
  })
}

test "whatever fails, all of the weeks are opened or none is" {
  with_server(() => {
    coach = coach_with_terms(readme_terms)
    reply = simulate(() => coach.put(the_weeks, weekly_hours(3, "09:00", "11:40")))
    opened = coach.get("/days").int_at("days.size")
    expect opened == 3 or (opened == 0 and reply.end is not :status(200))
  })
}
