// The real server is restarted with other settings. In a scene, an empty one is unset.
import json
import random
import time { Date }
import tzdata
import server/members
import server/saved_state
import server/scenarios {
  TestClient, checkpoint, kill, move_clock, power_loss, send_sigterm, set_disk_fault, start,
  stored_rows,
}
import ./day { Day }
import ./main
import ./minutes { minute_of }
import ./samples { sample_terms }
import ./state { database }
import ./scenes {
  book_lesson, book_series, coach_with_terms, coach_with_weeks, hours, log_in, now, readme_terms,
  sign_up, texts_in, times_in, weekly_offers, with_server,
}

with scenarios

// Expects the service not to start in the zone that's given, and to name it and the data's.
fn expect_no_start(given: Str, remembered: Str) {
  kill()
  since = checkpoint()
  start(["TIME_ZONE={given}"])
  expect since.exit_codes() == [2]
  expect since.log_lines().any(line => line.contains(given) and line.contains(remembered))
}

test "a restart keeps the data's zone, and another is refused while days are open" {
  with_server(() => {
    _ = coach_with_weeks(3)
    ann = sign_up("ann")
    start(["TIME_ZONE="])
    expect times_in(weekly_offers(ann, 3)) == "09:00 0, 10:40 0"
    expect book_series(ann, 3, "09:00").status() == 201
    expect texts_in(ann.get("/lessons"), "lessons", "start")
      == ["2030-03-18T09:00:00+01:00", "2030-03-25T09:00:00+01:00", "2030-04-01T09:00:00+02:00"]

    before = ann.get("/lessons")
    expect_no_start("America/New_York", "Europe/Berlin")
    start(["TIME_ZONE=Europe/Berlin"])
    expect ann.get("/lessons").body == before.body
  })
}

test "with no day open, a new zone replaces the old" {
  with_server(() => {
    coach = coach_with_weeks(3)
    for date in ["2030-03-18", "2030-03-25", "2030-04-01"] {
      expect coach.delete("/days/{date}").status() == 204
    }

    start(["TIME_ZONE=America/New_York"])
    opened = coach.put("/days/2030-03-18", hours("09:00", "11:40"))
    expect opened.text_at("opens") == "2030-03-18T09:00:00-04:00"
    start(["TIME_ZONE="])
    expect coach.get("/days/2030-03-18").json_at("day") == opened.body
    expect_no_start("Europe/Berlin", "America/New_York")
  })
}

test "new data is in UTC unless it's told otherwise, and remembers that too" {
  scenarios.run(main.main, settings: ["COACH_NAME=coach", "COACH_PASSWORD=coach password"], () => {
    coach = coach_with_weeks(1)
    expect_no_start(each("Europe/Berlin", "Etc/UTC"), "UTC")
    start([each("TIME_ZONE=", "TIME_ZONE=UTC")])
    expect coach.get("/days").text_at("days.0.opens") == "2030-03-18T09:00:00+00:00"
  })
}

test "a zone that was given before there were any accounts is remembered" {
  scenarios.run(main.main, settings: ["TIME_ZONE=Europe/Berlin"], () => {
    start(["TIME_ZONE=", "COACH_NAME=coach", "COACH_PASSWORD=coach password"])
    expect coach_with_weeks(1).get("/days").text_at("days.0.opens") == "2030-03-18T09:00:00+01:00"
  })
}

test "a start that's refused changes nothing, and adds no coach" {
  with_server(() => {
    _ = coach_with_weeks(1)
    send_sigterm()
    before = stored_rows()
    since = checkpoint()
    start(["COACH_NAME=magnus", "TIME_ZONE=America/New_York"])
    expect since.exit_codes() == [2]
    expect stored_rows() == before
  })
}

test "with DATA_THERE, the service starts only on data that's already there" {
  with_server(() => {
    coach = coach_with_terms(readme_terms)
    kill()
    since = checkpoint()
    start(["DATA_THERE=1", "DATA=data/mistyped"])
    expect since.exit_codes() == [2]

    start(["DATA=data"])
    expect coach.get("/terms").body == json.encode(readme_terms)
  })
}

test "the service still starts on a full disk" {
  with_server(() => {
    coach = coach_with_terms(readme_terms)
    set_disk_fault(:full)
    start([each("TIME_ZONE=", "TIME_ZONE=Europe/Berlin")])
    expect coach.get("/days").status() == 200
  })
}

test "whatever fails, the zone that the service runs in has been saved" {
  with_server(() => {
    coach = coach_with_terms(readme_terms)
    simulate(() => start(["TIME_ZONE=America/New_York"]))
    expect coach.put("/days/2030-03-18", hours("09:00", "11:40")).status() == 200
    power_loss()
    start(["TIME_ZONE="])
    expect coach.get("/days").text_at("days.0.opens") == "2030-03-18T09:00:00-04:00"
  })
}

// Leaves what a build that remembered no zone would have: a coach, and a day from 08:00 UTC.
fn save_old_data() {
  with saved_state.Store = database.open() {
    members.add_admin_from_env_with("COACH_NAME", "COACH_PASSWORD", database, (draft, _) => {
      opens = minute_of(time.parse("2030-03-18T08:00:00Z") else panic("that's a timestamp"))
      day = Day.of(sample_terms, opens, opens + 160, []) else panic("those are hours")
      draft.state.terms = sample_terms
      draft.state.days.put(Date.of(2030, 3, 18) else panic("that's a date"), day)
    })
  }
}

fn old_build_or_new() -> u8 {
  if Env.get("OLD") is none { return main.main() }
  save_old_data() catch _ { return 1 }
  0
}

test "older data runs in UTC until it's given a zone, and then keeps that one" {
  scenarios.run(old_build_or_new, autostart: false, () => {
    start(["OLD=1", "COACH_NAME=coach", "COACH_PASSWORD=coach password"])
    for (setting, opens) in [
      ("", "08:00:00+00:00"),
      ("", "08:00:00+00:00"),
      ("Europe/Berlin", "09:00:00+01:00"),
      ("", "09:00:00+01:00"),
    ] {
      start(["OLD=", "TIME_ZONE={setting}"])
      expect log_in("coach").get("/days").text_at("days.0.opens") == "2030-03-18T{opens}"
    }

    expect_no_start("UTC", "Europe/Berlin")
  })
}

// A lesson that fills its day, and the start that its student was shown on booking it.
data Booked { id: Text, start: Text, ends: Moment }

// The coach opens an hour in a few days, and books it.
fn book_an_hour(coach: TestClient, date: Date, hour: Int) -> Booked {
  day = coach.put("/days/{date}", hours("{hour.zero_pad(2)}:00", "{(hour + 1).zero_pad(2)}:00"))
  lesson = book_lesson(coach, day.text_at("opens"))
  ends = time.parse(day.text_at("closes")) else panic("that's a timestamp")
  Booked { id: lesson.text_at("id"), start: lesson.text_at("start"), ends }
}

test "however it's restarted, a lesson that's still to come stays in the zone it was booked in" (
  seed: u32,
) {
  set_time_limit(120s)
  var rng = random.new(seed)
  settings: List<Text> = ["", "", "UTC", "Europe/Berlin", "Europe/Paris", "Pacific/Auckland"]
  with_server(() => {
    coach = coach_with_terms(readme_terms)
    var zone_name = "Europe/Berlin", booked = List<Booked>()
    for _ in 0..4 {
      local = tzdata.load(zone_name) else panic("that's a zone")
      date = local.to_local(now()).date.plus_days(2 + rng.below(2)) else panic("that's a date")
      if coach.get("/days/{date}").status() == 404 {
        lesson = book_an_hour(coach, date, rng.below(23))
        expect lesson.start == local.format("%FT%T%:z", lesson.ends - 1h)
        booked.push(lesson)
      }

      // It's often within a minute of the end of the last day's hours.
      last = booked.map(lesson => lesson.ends).max() else panic("one has been booked")
      move_clock(max(last - now() + [-48h, -30m, -30s, 1s, 1h][rng.below(5)], 0s))
      to_come = booked.filter(lesson => now() < lesson.ends)

      given = settings[rng.below(settings.size)]
      if given.is_empty() or given == zone_name or to_come.is_empty() {
        start(["TIME_ZONE={given}"])
        if not given.is_empty() { zone_name = given }
      } else {
        expect_no_start(given, zone_name)
        start(["TIME_ZONE="])
      }

      for lesson in to_come {
        expect coach.get("/lessons/{lesson.id}").text_at("start") == lesson.start
      }
    }
  })
}
