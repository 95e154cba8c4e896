// The coach blocks and unblocks students, on the real server.
import json
import server/scenarios { Reply, TestClient, anonymous, kill, start }
import ./scenes { book_at, coach_with_weeks, log_in, refusal, sign_up, with_server }

with scenarios

fn send_name(caller: TestClient, action: Str, name: Str) -> Reply {
  caller.post("/students/{action}", json.object().put("name", name).finish())
}

fn send_login(path: Str, name: Str, password: Str = "ann password") -> Reply {
  anonymous().post(path, json.object().put("name", name).put("password", password).finish())
}

test "a blocked student is shut out until they're unblocked, and keeps their name and lessons" {
  with_server(() => {
    (coach, ann, bob) = (coach_with_weeks(3), sign_up("ann"), sign_up("bob"))
    lesson = book_at(ann, "2030-03-18T09:00:00+01:00")
    for action in ["block", "unblock"] {
      for name in ["ann", "nobody"] { expect send_name(bob, action, name).status() == 403 }
      for name in ["nobody", "coach"] { expect send_name(coach, action, name).status() == 404 }
    }

    for _ in 0..2 { expect send_name(coach, "block", "Ann").status() == 200 }
    expect ann.get("/lessons").status() == 401
    expect book_at(ann, "2030-03-25T09:00:00+01:00").status() == 401
    expect bob.get("/lessons").status() == 200
    expect refusal(send_login("/join", "ann")) == "409 taken"

    kill()
    start([])
    expect refusal(send_login("/login", "ann")) == "403 shut_out"
    expect refusal(send_login("/login", "ann", "a wrong password")) == "401 bad_password"
    expect coach.get("/days/2030-03-18").json_at("lessons.0") == lesson.body

    for _ in 0..2 { expect send_name(coach, "unblock", "ann").status() == 200 }
    expect ann.get("/lessons").status() == 401
    back = log_in("ann")
    expect back.get("/lessons").json_at("lessons.0") == lesson.body
    expect book_at(back, "2030-03-25T09:00:00+01:00").status() == 201
  })
}
