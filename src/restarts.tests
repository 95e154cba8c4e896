// The real server is restarted with other values of TIME_ZONE. In a scene, an empty one is unset.
import random
import time { Date }
import tzdata
import server/scenarios { TestClient, checkpoint, kill, move_clock, start }
import ./scenes {
  book_at, book_series, coach_with_readme_terms, coach_with_weeks, hours, sign_up, times_in,
  weekly_offers, with_server,
}

with scenarios

// Expects the service not to start in the zone that's given, and to name it and the data's.
fn expect_no_start(given: Str, remembered: Str) {
  kill()
  since = checkpoint()
  start(["TIME_ZONE={given}"])
  expect since.exit_codes() == [2]
  expect since.log_lines().any(line => line.contains(given) and line.contains(remembered))
}

fn starts(student: TestClient) -> List<Text> {
  list = student.get("/lessons")
  List.filled_by(list.int_at("lessons.size"), i => list.text_at("lessons.{i}.start"))
}

test "a restart keeps the data's zone, and another is refused while days are open" {
  with_server(() => {
    _ = coach_with_weeks(3)
    ann = sign_up("ann")
    start(["TIME_ZONE="])
    expect times_in(weekly_offers(ann, 3)) == "09:00 0, 10:40 0"
    expect book_series(ann, 3, "09:00").status() == 201
    expect starts(ann)
      == ["2030-03-18T09:00:00+01:00", "2030-03-25T09:00:00+01:00", "2030-04-01T09:00:00+02:00"]

    before = ann.get("/lessons")
    expect_no_start("America/New_York", "Europe/Berlin")
    start(["TIME_ZONE=Europe/Berlin"])
    expect ann.get("/lessons").body == before.body
  })
}

test "with no day open, a new zone replaces the old" {
  with_server(() => {
    coach = coach_with_weeks(3)
    for date in ["2030-03-18", "2030-03-25", "2030-04-01"] {
      expect coach.delete("/days/{date}").status() == 204
    }

    start(["TIME_ZONE=America/New_York"])
    opened = coach.put("/days/2030-03-18", hours("09:00", "11:40"))
    expect opened.text_at("opens") == "2030-03-18T09:00:00-04:00"
    start(["TIME_ZONE="])
    expect coach.get("/days/2030-03-18").json_at("day") == opened.body
    expect_no_start("Europe/Berlin", "America/New_York")
  })
}

// A lesson that fills its day, and the start that its student was shown on booking it.
data Booked { id: Text, start: Text, ends: Moment }

// The coach opens an hour in a few days, and books it.
fn book_an_hour(coach: TestClient, date: Date, hour: Int) -> Booked {
  day = coach.put("/days/{date}", hours("{hour.zero_pad(2)}:00", "{(hour + 1).zero_pad(2)}:00"))
  lesson = book_at(coach, day.text_at("opens"))
  ends = time.parse(day.text_at("closes")) else panic("that's a timestamp")
  Booked { id: lesson.text_at("id"), start: lesson.text_at("start"), ends }
}

fn now() -> Moment { Moment.from_ms(checkpoint().at) }

test "however it's restarted, a lesson that's still to come stays in the zone it was booked in" (
  seed: u32,
) {
  set_time_limit(120s)
  var rng = random.new(seed)
  settings: List<Text> = ["", "", "UTC", "Europe/Berlin", "Europe/Paris", "Pacific/Auckland"]
  with_server(() => {
    coach = coach_with_readme_terms()
    var zone_name = "Europe/Berlin", booked = List<Booked>()
    for _ in 0..4 {
      local = tzdata.load(zone_name) else panic("that's a zone")
      date = local.to_local(now()).date.plus_days(2 + rng.below(2)) else panic("that's a date")
      if coach.get("/days/{date}").status() == 404 {
        lesson = book_an_hour(coach, date, rng.below(23))
        expect lesson.start == local.format("%FT%T%:z", lesson.ends - 1h)
        booked.push(lesson)
      }

      // It's often within a minute of the end of the last day's hours.
      last = booked.map(lesson => lesson.ends).max() else panic("one has been booked")
      move_clock(max(last - now() + [-48h, -30m, -30s, 1s, 1h][rng.below(5)], 0s))
      to_come = booked.filter(lesson => now() < lesson.ends)

      given = settings[rng.below(settings.size)]
      if given.is_empty() or given == zone_name or to_come.is_empty() {
        start(["TIME_ZONE={given}"])
        if not given.is_empty() { zone_name = given }
      } else {
        expect_no_start(given, zone_name)
        start(["TIME_ZONE="])
      }

      for lesson in to_come {
        expect coach.get("/lessons/{lesson.id}").text_at("start") == lesson.start
      }
    }
  })
}
