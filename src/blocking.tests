// The coach blocks and unblocks students, on the real server.
import json
import tasks
import unicode
import server/scenarios { Reply, TestClient, as_user, kill, start }
import ./scenes {
  book_lesson, book_series, cancel_lesson, coach_with_weeks, log_in, move_to, new_password,
  on_monday, refusal, send_join, send_login, sign_up, with_server,
}

with scenarios

fn send_name(caller: TestClient, action: Str, name: Str) -> Reply {
  caller.post("/students/{action}", json.object().put("name", name).finish())
}

test "a blocked student is shut out until they're unblocked, and keeps their name and lessons" {
  with_server(() => {
    (coach, ann, bob) = (coach_with_weeks(3), sign_up("ann"), sign_up("bob"))
    lesson = book_lesson(ann, on_monday("09:00"))
    for action in ["block", "unblock"] {
      for name in ["ann", "nobody"] { expect send_name(bob, action, name).status() == 403 }
      for name in ["nobody", "coach"] { expect send_name(coach, action, name).status() == 404 }
    }

    for _ in 0..2 { expect send_name(coach, "block", "Ann").status() == 200 }
    expect ann.get("/lessons").status() == 401
    expect book_lesson(ann, "2030-03-25T09:00:00+01:00").status() == 401
    expect bob.get("/lessons").status() == 200
    expect refusal(send_join("ann", "ann password")) == "409 taken"

    kill()
    start([])
    expect refusal(send_login("ann", "ann password")) == "403 shut_out"
    expect refusal(send_login("ann", "a wrong password")) == "401 bad_password"
    expect coach.get("/days/2030-03-18").json_at("lessons.0") == lesson.body

    for _ in 0..2 { expect send_name(coach, "unblock", "ann").status() == 200 }
    expect ann.get("/lessons").status() == 401
    back = log_in("ann")
    expect back.get("/lessons").json_at("lessons.0") == lesson.body
    expect book_lesson(back, "2030-03-25T09:00:00+01:00").status() == 201
  })
}

test "a name blocks a student just if it logs them in" {
  name = each("ann", "ann@example.com", "Élodie Weiß", "İpek", "Σίσυφος")
  with_server(() => {
    coach = log_in("coach")
    expect send_join(name, "ann password").status() == 200
    for typed in [
      name,
      unicode.upper(name),
      unicode.lower(name),
      " {name}\t",
      "\u{a0}{name}",
      "{name}\0",
      "{name}\u{200b}",
      name.replace("É", "E\u{301}"),
      name.replace("ß", "ss"),
      name.replace("a", "\u{ff41}"),
      name.replace(" ", "  "),
      "",
      name.repeat(3000),
    ] {
      logs_in = send_login(typed, "ann password").status() == 200
      expect send_name(coach, "block", typed).status() == if logs_in { 200 } else { 404 }
      expect send_login(name, "ann password").status() == if logs_in { 403 } else { 200 }
      expect send_name(coach, "unblock", typed).status() == if logs_in { 200 } else { 404 }
    }
  })
}

test "unblocking a student who isn't blocked changes nothing, and no coach can be blocked" {
  with_server(() => {
    (coach, ann) = (log_in("coach"), sign_up("ann"))
    expect send_name(coach, "unblock", "ANN").body == `{"name":"ann","blocked":false}`
    start(["COACH_NAME=magnus"])
    expect send_name(coach, "block", "magnus").status() == 404
    expect ann.post("/students/block", `{}`).status() == 403
    expect coach.post("/students/block", `{}`).status() == 400
    expect ann.get("/lessons").status() == 200
  })
}

test "the coach can cancel a blocked student's series" {
  with_server(() => {
    (coach, ann) = (coach_with_weeks(3), sign_up("ann"))
    first = book_series(ann, 3, "09:00").text_at("lessons.0.id")
    expect send_name(coach, "block", "ann").body == `{"name":"ann","blocked":true}`
    expect cancel_lesson(coach, first, "?and_later=true").status() == 200
    expect coach.get("/days/2030-04-01").int_at("lessons.size") == 0
  })
}

test "a blocked student's lesson still moves as they allowed" {
  with_server(() => {
    (coach, ann) = (coach_with_weeks(1, "09:00", "12:20"), sign_up("ann"))
    anns = book_lesson(ann, on_monday("09:00"), minutes: 90).text_at("id")
    bobs = book_lesson(sign_up("bob"), on_monday("10:40"), shift: 30).text_at("id")
    expect send_name(coach, "block", "bob").status() == 200

    expect cancel_lesson(ann, anns).status() == 200
    expect coach.get("/lessons/{bobs}").text_at("start") == on_monday("10:10")
    expect move_to(coach, bobs, on_monday("11:10")).status() == 200
  })
}

test "no booking or session that races a block outlasts it" {
  with_server(() => {
    (coach, ann) = (coach_with_weeks(2), sign_up("ann"))
    replies = simulate(only: [], () => tasks.map_index(5, i => match i {
      0 => {
        expect send_name(coach, "block", "ann").status() == 200
        coach.get("/days/2030-03-18")
      }
      1 => book_lesson(ann, on_monday("09:00"))
      2 => book_series(ann, 2, "10:40")
      3 => send_login("ann", "ann password")
      else => new_password(ann, "ann password", "ann password")
    }))

    // Whatever she booked was already there when the block was answered.
    expect coach.get("/days/2030-03-18").body == replies[0].body
    expect replies[0].int_at("lessons.size") == replies[1..3].count(reply => reply.status() == 201)
    for reply in replies[3..].filter(reply => reply.status() == 200) {
      expect as_user("ann").with_login(reply).get("/lessons").status() == 401
    }
  })
}

test "whatever fails, an acknowledged block is kept, along with the end of the sessions" {
  with_server(() => {
    (coach, ann) = (log_in("coach"), sign_up("ann"))
    reply = simulate(() => send_name(coach, "block", "ann"))
    is_blocked = send_login("ann", "ann password").status() == 403
    if reply.end is :status(200) { expect is_blocked }
    expect ann.get("/lessons").status() == if is_blocked { 401 } else { 200 }
  })
}
