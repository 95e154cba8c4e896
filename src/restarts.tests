// The real server is restarted with other values of TIME_ZONE. In a scene, an empty one is unset.
import server/scenarios { TestClient, checkpoint, kill, start }
import ./scenes {
  book_series, coach_with_weeks, hours, sign_up, times_in, weekly_offers, with_server,
}

with scenarios

// Expects the service not to start in the zone that's given, and to name it and the data's.
fn expect_no_start(given: Str, remembered: Str) {
  kill()
  since = checkpoint()
  start(["TIME_ZONE={given}"])
  expect since.exit_codes() == [2]
  expect since.log_lines().any(line => line.contains(given) and line.contains(remembered))
}

fn starts(student: TestClient) -> List<Text> {
  list = student.get("/lessons")
  List.filled_by(list.int_at("lessons.size"), i => list.text_at("lessons.{i}.start"))
}

test "a restart keeps the data's zone, and another is refused while days are open" {
  with_server(() => {
    _ = coach_with_weeks(3)
    ann = sign_up("ann")
    start(["TIME_ZONE="])
    expect times_in(weekly_offers(ann, 3)) == "09:00 0, 10:40 0"
    expect book_series(ann, 3, "09:00").status() == 201
    expect starts(ann)
      == ["2030-03-18T09:00:00+01:00", "2030-03-25T09:00:00+01:00", "2030-04-01T09:00:00+02:00"]

    before = ann.get("/lessons")
    expect_no_start("America/New_York", "Europe/Berlin")
    start(["TIME_ZONE=Europe/Berlin"])
    expect ann.get("/lessons").body == before.body
  })
}

test "with no day open, a new zone replaces the old" {
  with_server(() => {
    coach = coach_with_weeks(3)
    for date in ["2030-03-18", "2030-03-25", "2030-04-01"] {
      expect coach.delete("/days/{date}").status() == 204
    }

    start(["TIME_ZONE=America/New_York"])
    opened = coach.put("/days/2030-03-18", hours("09:00", "11:40"))
    expect opened.text_at("opens") == "2030-03-18T09:00:00-04:00"
    start(["TIME_ZONE="])
    expect coach.get("/days/2030-03-18").json_at("day") == opened.body
    expect_no_start("Europe/Berlin", "America/New_York")
  })
}
