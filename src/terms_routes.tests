import server/scenarios { anonymous, kill, start }
import ./scenes {
  book, coach_with_day, coach_with_terms, hours, log_in, sign_up, skip_to, the_day, usual_terms,
  with_server,
}

with scenarios

test "the coach sets the terms, and students read them after a crash" {
  with_server(() => {
    ann = sign_up("ann")
    expect ann.get("/terms").status() == 404
    expect ann.put("/terms", usual_terms).status() == 403
    _ = coach_with_terms()

    kill()
    start([])
    expect ann.get("/terms").int_at("lessons.1.price_cents") == 6999
    expect anonymous().get("/terms").status() == 401
  })
}

test "terms that make no sense are refused" {
  with_server(() => {
    coach = log_in("coach")
    for (good, bad) in [
      (`"minutes": 90`, `"minutes": 60`),
      (`"minutes": 90`, `"minutes": 0`),
      (`"minutes": 90`, `"minutes": 92`),
      (`"price_cents": 5000`, `"price_cents": -1`),
      (`"break_minutes": 10`, `"break_minutes": -5`),
      (`"trip_minutes": 30`, `"trip_minutes": 31`),
      (`"minutes": 30`, `"minutes": 15`),
      (`"minutes": 30`, `"minutes": 65`),
      (`"discount_percent": 10`, `"discount_percent": 101`),
    ] {
      expect coach.put("/terms", usual_terms.replace(good, bad)).status() == 400
    }
  })
}

test "new terms apply to the open days whose lessons leave room for them" {
  with_server(() => {
    (coach, ann) = (coach_with_day("09:00", "11:10"), sign_up("ann"))
    expect coach.put("/days/2027-03-16", hours("09:00", "17:00")).status() == 200
    booked = book(ann, "09:00", shift: 15)
    expect book(ann, "10:10").status() == 201

    longer_break = usual_terms.replace(`"break_minutes": 10`, `"break_minutes": 15`)
    expect coach.put("/terms", longer_break).json_at("days_keeping_old_terms") == `["2027-03-15"]`
    expect ann.get("/days").int_at("days.0.terms.break_minutes") == 10
    expect ann.get("/days").int_at("days.1.terms.break_minutes") == 15

    // What Ann agreed to stays as it was.
    dearer = usual_terms.replace("5000", "9000").replace(`"notice_hours": 12`, `"notice_hours": 1`)
    expect coach.put("/terms", dearer).int_at("days_keeping_old_terms.size") == 0
    expect ann.get("/days").int_at("days.0.terms.lessons.0.price_cents") == 9000
    expect ann.get("/lessons").json_at("lessons.0") == booked.body
  })
}

test "a longer trip isn't applied to days that are too close for it" {
  with_server(() => {
    coach = coach_with_day("09:00", "23:30")
    expect coach.put("/days/2027-03-16", hours("00:10", "03:00")).status() == 200
    longer_trip = usual_terms.replace(`"trip_minutes": 30`, `"trip_minutes": 35`)
    expect coach.put("/terms", longer_trip).int_at("days_keeping_old_terms.size") == 2
  })
}

test "new terms leave past days as they were" {
  with_server(() => {
    coach = coach_with_day()
    skip_to("2027-03-16T00:00:01+01:00")
    expect coach.put("/terms", usual_terms.replace("5000", "9000")).status() == 200
    expect coach.get(the_day).int_at("day.terms.lessons.0.price_cents") == 5000
  })
}
