import server/scenarios { anonymous, kill, start }
import ./scenes { coach_with_terms, log_in, sign_up, usual_terms, with_server }

with scenarios

test "the coach sets the terms, and students read them after a crash" {
  with_server(() => {
    ann = sign_up("ann")
    expect ann.get("/terms").status() == 404
    expect ann.put("/terms", usual_terms).status() == 403
    _ = coach_with_terms()

    kill()
    start([])
    expect ann.get("/terms").int_at("lessons.1.price_cents") == 6999
    expect anonymous().get("/terms").status() == 401
  })
}

test "terms that make no sense are refused" {
  with_server(() => {
    coach = log_in("coach")
    for (good, bad) in [
      (`"minutes": 90`, `"minutes": 60`),
      (`"minutes": 90`, `"minutes": 0`),
      (`"minutes": 90`, `"minutes": 92`),
      (`"price_cents": 5000`, `"price_cents": -1`),
      (`"break_minutes": 10`, `"break_minutes": -5`),
      (`"trip_minutes": 30`, `"trip_minutes": 31`),
      (`"minutes": 30`, `"minutes": 15`),
      (`"minutes": 30`, `"minutes": 65`),
      (`"discount_percent": 10`, `"discount_percent": 101`),
    ] {
      expect coach.put("/terms", usual_terms.replace(good, bad)).status() == 400
    }
  })
}
