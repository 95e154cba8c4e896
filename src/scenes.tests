// Helpers for the tests that run the real server on a simulated network, disk and clock.
import json
import time
import server/scenarios { Reply, TestClient, anonymous, as_user }
import ./main
import ./samples { sample_terms, selling, shifting }
import ./terms { Cents, Terms }

// It starts on 1 March 2027, just after 10:00 by the coach's clock.
pub fn with_server(scene: fn()) {
  settings: List<Text> = [
    "COACH_NAME=coach",
    "COACH_PASSWORD=coach password",
    "TIME_ZONE=Europe/Berlin",
  ]
  scenarios.run(main.main, settings: settings, scene)
}

pub fn sign_up(name: Str) -> TestClient {
  as_user(name).with_login(anonymous().post("/join", "name={name}&password={name}+password", :form))
}

pub fn log_in(name: Str) -> TestClient {
  as_user(name)
    .with_login(anonymous().post("/login", "name={name}&password={name}+password", :form))
}

// These two return the reply, for tests that may expect a refusal.
pub fn send_join(name: Str, password: Str) -> Reply {
  anonymous().post("/join", credentials(name, password).finish())
}

pub fn send_login(name: Str, password: Str) -> Reply {
  anonymous().post("/login", credentials(name, password).finish())
}

pub fn credentials(name: Str, password: Str) -> json.Writer {
  json.object().put("name", name).put("password", password)
}

pub fn new_password(caller: TestClient, from: Str, to: Str) -> Reply {
  caller.post("/password", json.object().put("old_password", from).put("new_password", to).finish())
}

pub const usual_terms = Terms {
  ..sample_terms,
  shifts: shifting([(15, 5), (30, 10)]),
  notice_hours: 12,
}

pub const readme_terms = Terms {
  ..usual_terms,
  lessons: selling([(60, 5000), (90, 7000)]),
  lead_hours: 2,
  notice_hours: 24,
}

// The same terms, with another price for an hour.
pub fn with_hour_at(terms: Terms, price_cents: Cents) -> Terms {
  var changed = copy terms
  expect changed.lessons[0].minutes == 60
  changed.lessons[0].price_cents = price_cents
  changed
}

pub fn put_terms(caller: TestClient, terms: Terms) -> Reply {
  caller.put("/terms", json.encode(terms))
}

// Logs the coach in, and sets the terms.
pub fn coach_with_terms(terms: Terms = usual_terms) -> TestClient {
  coach = log_in("coach")
  expect put_terms(coach, terms).status() == 200
  coach
}

// Most scenes are about one day, two weeks after they start.
pub const the_day = "/days/2027-03-15"

// A time on that day, such as "09:30", as the API writes it.
pub fn on_the_day(clock: Str) -> Text { "2027-03-15T{clock}:00+01:00" }

pub fn hours(opens: Str, closes: Str) -> Text {
  json.object().put("opens", opens).put("closes", closes).finish()
}

pub fn coach_with_day(opens: Str = "09:00", closes: Str = "17:00") -> TestClient {
  coach = coach_with_terms()
  expect coach.put(the_day, hours(opens, closes)).status() == 200
  coach
}

// The time on the server's clock.
pub fn now() -> Moment { Moment.from_ms(scenarios.checkpoint().at) }

// Moves the clock forward to an RFC 3339 time.
pub fn skip_to(timestamp: Str) {
  target = time.parse(timestamp) else panic("that's a timestamp")
  scenarios.move_clock(target - now())
}

// Asks for one lesson, at a time such as 2030-04-01T09:00:00+02:00, on the date that it shows.
pub fn book_lesson(
  student: TestClient,
  start: Str,
  place: Str = "home",
  minutes: Int = 60,
  shift: Int? = none,
  price: Int? = none,
) -> Reply {
  var lesson = json.object().put("start", start).put("minutes", minutes).put("place", place)
  if shift is some(allowed) { lesson = lesson.put("shift_minutes", allowed) }
  if price is some(cents) { lesson = lesson.put("price_cents", cents) }
  student.post("/days/{start[..10]}/lessons", lesson.finish())
}

pub fn cancel_lesson(caller: TestClient, id: Str, query: Str = "") -> Reply {
  caller.post("/lessons/{id}/cancel{query}", "")
}

pub fn move_to(caller: TestClient, id: Str, start: Str) -> Reply {
  caller.post("/lessons/{id}/move", json.object().put("start", start).finish())
}

// The weekly scenes use README.md's terms, and begin on a Monday that's too far off for any
// release. That year, the clocks go forward on 03-31 and back on 10-27.
pub const the_weeks = "/weeks/2030-03-18"
pub const monday = "/days/2030-03-18"

pub fn on_monday(clock: Str) -> Text { "2030-03-18T{clock}:00+01:00" }

pub fn weekly_hours(weeks: Int, opens: Str, closes: Str) -> Text {
  json.object().put("weeks", weeks).put("opens", opens).put("closes", closes).finish()
}

pub fn coach_with_weeks(weeks: Int, opens: Str = "09:00", closes: Str = "11:40") -> TestClient {
  coach = coach_with_terms(readme_terms)
  expect coach.put(the_weeks, weekly_hours(weeks, opens, closes)).status() == 200
  coach
}

// One field of each item in one of a reply's lists.
pub fn texts_in(reply: Reply, list: Str, field: Str) -> List<Text> {
  List.filled_by(reply.int_at("{list}.size"), i => reply.text_at("{list}.{i}.{field}"))
}

// The status and the code, as in "409 not_offered".
pub fn refusal(reply: Reply) -> Text { "{reply.status()} {reply.text_at("error")}" }

// Asks for the offers of an hour at home. `more` is the rest of the query.
pub fn weekly_offers(
  student: TestClient,
  weeks: Int,
  more: Str = "",
  path: Str = the_weeks,
) -> Reply {
  student.get("{path}/offers?weeks={weeks}&minutes=60&place=home{more}")
}

// Each offer's time and waste, as in "09:00 0, 10:40 30".
pub fn times_in(reply: Reply) -> Text {
  List
    .filled_by(reply.int_at("offers.size"), i => {
      "{reply.text_at("offers.{i}.time")} {reply.int_at("offers.{i}.wasted_minutes")}"
    })
    .join(", ")
}

pub fn book_series(
  student: TestClient,
  weeks: Int,
  time: Str,
  place: Str = "home",
  minutes: Int = 60,
  shift: Int? = none,
  price: Int? = none,
  skip: [Text] = [],
  path: Str = the_weeks,
  dates: [Text]? = none,
) -> Reply {
  var series =
    json.object().put("weeks", weeks).put("time", time).put("minutes", minutes).put("place", place)
  if shift is some(allowed) { series = series.put("shift_minutes", allowed) }
  if price is some(cents) { series = series.put("price_cents", cents) }
  if not skip.is_empty() { series = series.put("skip", copy skip) }
  if dates is some(expected) { series = series.put("dates", copy expected) }
  student.post("{path}/lessons", series.finish())
}

// Each of the student's lessons by date: its time, or who canceled it.
pub fn standing(student: TestClient) -> Text {
  list = student.get("/lessons?from=2027-01-01")
  List
    .filled_by(list.int_at("lessons.size"), i => {
      if list.json_at("lessons.{i}.canceled") != "null" {
        return list.text_at("lessons.{i}.canceled.by")
      }

      copy list.text_at("lessons.{i}.start")[11..16]
    })
    .join(" ")
}
