import server/scenarios { anonymous, kill, start }
import ./scenes {
  book_lesson, cancel_lesson, coach_with_day, coach_with_weeks, hours, log_in, monday, on_monday,
  on_the_day, put_terms, readme_terms, sign_up, skip_to, the_day, usual_terms, with_hour_at,
  with_server,
}

with scenarios

// `usual_terms` as a coach would write them, for the tests of how terms are read.
const usual_json = """
  \{
    "lessons": [\{"minutes": 60, "price_cents": 5000}, \{"minutes": 90, "price_cents": 6999}],
    "break_minutes": 10,
    "trip_minutes": 30,
    "lead_hours": 1,
    "releases": [
      \{"hours_before": 72, "extra_waste_minutes": 30},
      \{"hours_before": 24, "extra_waste_minutes": 1440}
    ],
    "shifts": [\{"minutes": 15, "discount_percent": 5}, \{"minutes": 30, "discount_percent": 10}],
    "notice_hours": 12
  }
  """

test "the coach sets the terms, and students read them after a crash" {
  with_server(() => {
    ann = sign_up("ann")
    expect ann.get("/terms").status() == 404
    expect ann.put("/terms", usual_json).status() == 403
    expect log_in("coach").put("/terms", usual_json).status() == 200

    kill()
    start([])
    expect ann.get("/terms").int_at("lessons.1.price_cents") == 6999
    expect ann.get("/terms").body == json.encode(usual_terms)
    expect anonymous().get("/terms").status() == 401
  })
}

test "terms that make no sense are refused" {
  with_server(() => {
    coach = log_in("coach")
    for (good, bad) in [
      (`"minutes": 90`, `"minutes": 60`),
      (`"minutes": 90`, `"minutes": 0`),
      (`"minutes": 90`, `"minutes": 92`),
      (`"price_cents": 5000`, `"price_cents": -1`),
      (`"break_minutes": 10`, `"break_minutes": -5`),
      (`"trip_minutes": 30`, `"trip_minutes": 31`),
      (`"minutes": 30`, `"minutes": 15`),
      (`"minutes": 30`, `"minutes": 65`),
      (`"discount_percent": 10`, `"discount_percent": 101`),
    ] {
      expect usual_json.count(good) == 1
      expect coach.put("/terms", usual_json.replace(good, bad)).status() == 400
    }
  })
}

test "new terms apply to the open days whose lessons leave room for them" {
  with_server(() => {
    (coach, ann) = (coach_with_day("09:00", "11:10"), sign_up("ann"))
    expect coach.put("/days/2027-03-16", hours("09:00", "17:00")).status() == 200
    booked = book_lesson(ann, on_the_day("09:00"), shift: 15)
    expect book_lesson(ann, on_the_day("10:10")).status() == 201

    longer_break = Terms { ..usual_terms, break_minutes: 15 }
    expect put_terms(coach, longer_break).json_at("days_keeping_old_terms") == `["2027-03-15"]`
    expect ann.get("/days").int_at("days.0.terms.break_minutes") == 10
    expect ann.get("/days").int_at("days.1.terms.break_minutes") == 15

    // What Ann agreed to stays as it was.
    dearer = Terms { ..with_hour_at(usual_terms, 9000), notice_hours: 1 }
    expect put_terms(coach, dearer).int_at("days_keeping_old_terms.size") == 0
    expect ann.get("/days").int_at("days.0.terms.lessons.0.price_cents") == 9000
    expect ann.get("/lessons").json_at("lessons.0") == booked.body
  })
}

test "a day keeps its old terms even once it's empty, until the coach sets them again" {
  with_server(() => {
    (coach, ann) = (coach_with_weeks(1, "09:00", "12:20"), sign_up("ann"))
    ids = ["09:00", "10:10"].map(clock => book_lesson(ann, on_monday(clock)).text_at("id"))
    newer = Terms { ..with_hour_at(readme_terms, 9000), break_minutes: 30 }
    expect put_terms(coach, newer).json_at("days_keeping_old_terms") == `["2030-03-18"]`

    for id in ids { expect cancel_lesson(ann, id).status() == 200 }
    offers = "{monday}/offers?minutes=60&place=home"
    expect ann.get(offers).int_at("price_cents") == 5000
    expect put_terms(coach, newer).json_at("days_keeping_old_terms") == "[]"
    expect ann.get(offers).int_at("price_cents") == 9000
  })
}

test "a longer trip isn't applied to days that are too close for it" {
  with_server(() => {
    coach = coach_with_day("09:00", "23:30")
    expect coach.put("/days/2027-03-16", hours("00:10", "03:00")).status() == 200
    longer_trip = Terms { ..usual_terms, trip_minutes: 35 }
    expect put_terms(coach, longer_trip).int_at("days_keeping_old_terms.size") == 2
  })
}

test "a booking goes by its day's old terms, even beside another day's lesson" {
  with_server(() => {
    coach = coach_with_weeks(1, "22:30", "23:30")
    expect coach.put("/days/2030-03-19", hours("00:10", "01:10")).status() == 200
    longer_trip = Terms { ..readme_terms, trip_minutes: 60 }
    expect put_terms(coach, longer_trip).json_at("days_keeping_old_terms")
      == `["2030-03-18","2030-03-19"]`

    expect book_lesson(sign_up("ann"), on_monday("22:30")).status() == 201
    expect book_lesson(sign_up("bob"), "2030-03-19T00:10:00+01:00", "club").status() == 201
  })
}

test "new terms leave past days as they were" {
  with_server(() => {
    coach = coach_with_day()
    skip_to("2027-03-16T00:00:01+01:00")
    expect put_terms(coach, with_hour_at(usual_terms, 9000)).status() == 200
    expect coach.get(the_day).int_at("day.terms.lessons.0.price_cents") == 5000
  })
}

// Ann has 09:00, and Bo has 10:30 and allows a shift. Cy's 11:40 leaves only the old break, so the
// day keeps its old terms. Without Cy, it has room for 90 minutes if Bo starts by 10:20.
test "closing gaps keeps a break that the coach has lengthened" {
  (required, start) = each((20, "10:20"), (25, "10:30"), (30, "10:30"), (35, "10:30"))
  with_server(() => {
    coach = coach_with_day("09:00", "13:00")
    (ann, bo, cy) = (sign_up("ann"), sign_up("bo"), sign_up("cy"))
    skip_to("2027-03-14T12:00:00+01:00")
    expect book_lesson(ann, on_the_day("09:00")).status() == 201
    expect book_lesson(bo, on_the_day("10:30"), shift: 30).status() == 201
    cys = book_lesson(cy, on_the_day("11:40")).text_at("id")

    longer_break = Terms { ..usual_terms, break_minutes: required }
    expect put_terms(coach, longer_break).json_at("days_keeping_old_terms") == `["2027-03-15"]`
    expect cancel_lesson(cy, cys).status() == 200
    expect bo.get("/lessons").text_at("lessons.0.start") == on_the_day(start)
  })
}

// Without Ann, the day has room for 90 minutes if Bo ends at 23:30, 40 minutes before the club.
test "closing gaps keeps a trip that the coach has lengthened, around midnight too" {
  (trip, start) = each((30, "22:30"), (35, "22:00"))
  with_server(() => {
    (coach, ann, bo) = (coach_with_day("20:50", "23:30"), sign_up("ann"), sign_up("bo"))
    expect coach.put("/days/2027-03-16", hours("00:10", "01:10")).status() == 200
    expect book_lesson(ann, "2027-03-16T00:10:00+01:00", "club").status() == 201
    anns = book_lesson(ann, on_the_day("20:50")).text_at("id")
    expect book_lesson(bo, on_the_day("22:00"), shift: 30).status() == 201

    new_terms = Terms { ..usual_terms, trip_minutes: trip }
    expect put_terms(coach, new_terms).status() == 200
    expect cancel_lesson(ann, anns).status() == 200
    expect bo.get("/lessons").text_at("lessons.0.start") == on_the_day(start)
  })
}

test "a day that kept its old terms can be shortened, but not lengthened" {
  with_server(() => {
    (coach, ann) = (coach_with_day(), sign_up("ann"))
    for clock in ["09:00", "10:10"] { expect book_lesson(ann, on_the_day(clock)).status() == 201 }
    longer_break = Terms { ..usual_terms, break_minutes: 15 }
    expect put_terms(coach, longer_break).json_at("days_keeping_old_terms") == `["2027-03-15"]`

    shortened = coach.put(the_day, hours("09:00", "11:10"))
    expect shortened.status() == 200 and shortened.int_at("terms.break_minutes") == 10
    expect ann.get("{the_day}/offers?minutes=60&place=home").int_at("offers.size") == 0
    for (opens, closes) in [("09:00", "11:05"), ("09:00", "11:15"), ("08:55", "11:10")] {
      expect coach.put(the_day, hours(opens, closes)).text_at("error") == "has_lessons"
    }
  })
}

test "a day that kept its old terms for being too close to the next can be shortened" {
  with_server(() => {
    coach = coach_with_day("09:00", "23:30")
    expect coach.put("/days/2027-03-16", hours("00:10", "03:00")).status() == 200
    longer_trip = Terms { ..usual_terms, trip_minutes: 35 }
    expect put_terms(coach, longer_trip).status() == 200

    expect coach.put(the_day, hours("20:00", "23:30")).int_at("terms.trip_minutes") == 30
    expect coach.put(the_day, hours("19:00", "23:30")).text_at("error") == "too_close"
    expect coach.put(the_day, hours("19:00", "23:25")).int_at("terms.trip_minutes") == 35
  })
}
