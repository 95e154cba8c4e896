import server/scenarios { TestClient, anonymous }
import ./scenes {
  book_at, coach_with_readme_terms, coach_with_weeks, hours, readme_terms, refusal, sign_up,
  skip_to, the_weeks, times_in, weekly_hours, weekly_offers, with_server,
}
import ./terms { Release, Terms }

with scenarios

test "a series leaves out a closed date, and is priced for the rest" {
  with_server(() => {
    (coach, ann) = (coach_with_weeks(4), sign_up("ann"))
    expect coach.delete("/days/2030-03-25").status() == 204
    offers = weekly_offers(ann, 4)
    expect offers.json_at("dates") == `["2030-03-18","2030-04-01","2030-04-08"]`
    expect offers.json_at("full") == "[]" and offers.int_at("price_cents") == 15000
    expect times_in(offers) == "09:00 0, 10:40 0"
    for i in 0..2 {
      expect offers.json_at("offers.{i}.discounts")
        == `[{"shift_minutes":15,"price_cents":14250},{"shift_minutes":30,"price_cents":13500}]`
    }
  })
}

test "a series may take a start that its day alone wouldn't offer" {
  with_server(() => {
    (coach, ann) = (coach_with_weeks(1), sign_up("ann"))
    expect coach.put("/days/2030-03-25", hours("09:30", "12:10")).status() == 200
    expect times_in(weekly_offers(ann, 1)) == "09:00 0, 10:40 0"
    expect times_in(weekly_offers(ann, 1, path: "/weeks/2030-03-25")) == "09:30 0, 11:10 0"
    expect times_in(weekly_offers(ann, 2)) == "09:30 30, 10:40 30"
  })
}

test "other lessons narrow the offers, and a full date can be skipped" {
  with_server(() => {
    _ = coach_with_weeks(3)
    (ann, bob) = (sign_up("ann"), sign_up("bob"))
    expect times_in(weekly_offers(ann, 3)) == "09:00 0, 10:40 0"
    expect book_at(bob, "2030-04-01T09:00:00+02:00").status() == 201
    expect times_in(weekly_offers(ann, 3)) == "10:40 30"

    expect book_at(bob, "2030-04-01T10:40:00+02:00").status() == 201
    offers = weekly_offers(ann, 3)
    expect offers.json_at("offers") == "[]" and offers.json_at("full") == `["2030-04-01"]`
    expect weekly_offers(ann, 3, "&skip=2030-04-02").status() == 400
    expect weekly_offers(ann, 3, "&skip=2030-03-18,2030-03-25,2030-04-01").status() == 404
    expect times_in(weekly_offers(ann, 3, "&skip=2030-04-01")) == "09:00 0, 10:40 0"
  })
}

test "offers need weeks, an open date, a length that's sold and dates to skip that are covered" {
  with_server(() => {
    _ = coach_with_weeks(2)
    ann = sign_up("ann")
    expect weekly_offers(anonymous(), 2).status() == 401
    for weeks in [0, 53] { expect weekly_offers(ann, weeks).status() == 400 }
    expect ann.get("{the_weeks}/offers?minutes=60&place=home").status() == 400
    expect refusal(ann.get("{the_weeks}/offers?weeks=2&minutes=45&place=home"))
      == "400 no_such_length"
    for path in ["/weeks/2030-03-19", "/weeks/9999-12-31"] {
      expect weekly_offers(ann, 52, path: path).status() == 404
    }

    for skip in ["2030-03-11", "2030-04-08", "soon", "2030-03-25,", "2030-03-25;2030-04-01"] {
      expect weekly_offers(ann, 3, "&skip={skip}").status() == 400
    }

    for skip in ["", "2030-04-01", "2030-04-01,2030-04-01"] {
      expect weekly_offers(ann, 3, "&skip={skip}").body == weekly_offers(ann, 2).body
    }
  })
}

// Bob's lessons leave no time for a longer break on 03-25, so that day keeps its old terms.
fn set_terms_for_first_week(terms: Str) {
  (coach, bob) = (coach_with_weeks(2, "09:00", "12:20"), sign_up("bob"))
  for clock in ["09:00", "10:10"] {
    expect book_at(bob, "2030-03-25T{clock}:00+01:00").status() == 201
  }

  longer_break = terms.replace(`"break_minutes": 10`, `"break_minutes": 15`)
  expect coach.put("/terms", longer_break).json_at("days_keeping_old_terms") == `["2030-03-25"]`
}

test "each date goes by its own terms" {
  with_server(() => {
    set_terms_for_first_week(readme_terms().replace("5000", "6000"))
    offers = weekly_offers(sign_up("ann"), 2)
    expect times_in(offers) == "11:20 30" and offers.int_at("price_cents") == 11000
  })
}

test "a length or a shift has to be sold on every date" {
  with_server(() => {
    set_terms_for_first_week(
      readme_terms()
        .replace(`"minutes": 90`, `"minutes": 45`)
        .replace(`"minutes": 15`, `"minutes": 20`)
        .replace(`"discount_percent": 10`, `"discount_percent": 50`)
    )
    ann = sign_up("ann")
    expect weekly_offers(ann, 2).json_at("offers.0.discounts")
      == `[{"shift_minutes":30,"price_cents":7000}]`
    for minutes in [45, 90] {
      expect refusal(ann.get("{the_weeks}/offers?weeks=2&minutes={minutes}&place=home"))
        == "400 no_such_length"
    }
  })
}

// Opens two weeks from 2027-03-15, and moves the clock to a time before the first.
fn ann_near_the_weeks(now: Str) -> TestClient {
  expect coach_with_readme_terms().put(near_weeks, weekly_hours(2, "09:00", "11:40")).status()
    == 200
  skip_to(now)
  sign_up("ann")
}

const near_weeks = "/weeks/2027-03-15"

test "a shift whose first cutoff has passed isn't offered, and a date that's too near is full" {
  with_server(() => {
    ann = ann_near_the_weeks("2027-03-14T08:30:01+01:00")
    offers = weekly_offers(ann, 2, path: near_weeks)
    expect times_in(offers) == "09:00 0, 10:40 0" and offers.int_at("offers.1.discounts.size") == 2
    expect offers.json_at("offers.0.discounts") == `[{"shift_minutes":15,"price_cents":9500}]`

    skip_to("2027-03-15T08:39:58+01:00")
    expect times_in(weekly_offers(ann, 2, path: near_weeks)) == "10:40 0"
    skip_to("2027-03-15T08:40:01+01:00")
    too_near = weekly_offers(ann, 2, path: near_weeks)
    expect too_near.json_at("offers") == "[]" and too_near.json_at("full") == `["2027-03-15"]`
  })
}

test "a time that the clocks skip has no room, and one that they repeat means the first" {
  with_server(() => {
    (coach, ann) = (coach_with_readme_terms(), sign_up("ann"))
    (spring, autumn) = ("/weeks/2030-03-24", "/weeks/2030-10-20")
    expect coach.put(spring, weekly_hours(2, "01:00", "04:20")).status() == 200
    expect times_in(weekly_offers(ann, 2, path: spring)) == "01:00 0, 03:20 0"

    expect coach.put(autumn, weekly_hours(2, "02:00", "03:00")).status() == 200
    expect times_in(weekly_offers(ann, 2, path: autumn)) == "02:00 30"
  })
}

test "a time that every date has released is offered, after those that waste less" {
  with_server(() => {
    (coach, ann) = (coach_with_readme_terms(), sign_up("ann"))
    releases: List<Release> = [Release { hours_before: 10_000, extra_waste_minutes: 30 }]
    terms = Terms { ..json.decode<Terms>(readme_terms()), releases }
    expect coach.put("/terms", json.encode(terms)).status() == 200
    expect coach.put(near_weeks, weekly_hours(2, "09:00", "11:40")).status() == 200
    released = "09:05 09:10 09:15 09:20 09:25 09:30 10:10 10:15 10:20 10:25 10:30 10:35"
    expect times_in(weekly_offers(ann, 2, path: near_weeks))
      == "09:00 0, 10:40 0, " + released.words().map(time => "{time} 60").join(", ")
  })
}
