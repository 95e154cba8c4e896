// Helpers for the tests that run the real server on a simulated network, disk and clock.
import server/scenarios { TestClient, anonymous, as_user }
import ./main

pub fn with_server(scene: fn()) {
  settings: List<Text> = ["COACH_NAME=coach", "COACH_PASSWORD=coach password"]
  scenarios.run(main.main, settings: settings, scene)
}

pub fn sign_up(name: Str) -> TestClient {
  as_user(name).with_login(anonymous().post("/join", "name={name}&password={name}+password", :form))
}

pub fn log_in(name: Str) -> TestClient {
  as_user(name)
    .with_login(anonymous().post("/login", "name={name}&password={name}+password", :form))
}

pub const usual_terms = """
  \{
    "lessons": [\{"minutes": 60, "price_cents": 5000}, \{"minutes": 90, "price_cents": 6999}],
    "break_minutes": 10,
    "trip_minutes": 30
  }
  """

// Logs the coach in, and sets the usual terms.
pub fn coach_with_terms() -> TestClient {
  coach = log_in("coach")
  expect coach.put("/terms", usual_terms).status() == 200
  coach
}
