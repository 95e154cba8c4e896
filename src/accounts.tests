import json
import server/scenarios { Reply, anonymous, as_user, checkpoint, kill, start }
import ./scenes { sign_up, with_server }

with scenarios

const club_code = "knight-to-f3-club"

fn credentials(name: Str) -> json.Writer {
  json.object().put("name", name).put("password", "{name} password")
}

fn join_with(name: Str, code: Str) -> Reply {
  anonymous().post("/join", credentials(name).put("code", code).finish())
}

fn login_status(name: Str, password: Str) -> Int {
  anonymous()
    .post("/login", json.object().put("name", name).put("password", password).finish())
    .status()
}

test "joining needs the join code, and a new code affects only new sign-ups" {
  with_server(() => {
    since = checkpoint()
    start(["JOIN_CODE={club_code}"])
    refused = anonymous().post("/join", credentials("ann").finish())
    expect refused.status() == 403 and refused.text_at("error") == "bad_code"
    for name in ["ann", "coach"] {
      wrong = join_with(name, "Knight-to-f3-club")
      expect wrong.status() == 403 and wrong.body == refused.body
    }

    expect login_status("ann", "ann password") == 401
    joined = join_with("ann", club_code)
    expect joined.status() == 200
    expect as_user("ann").with_login(joined).get("/lessons").status() == 200
    taken = join_with("coach", club_code)
    expect taken.text_at("error") == "taken"

    start(["JOIN_CODE=bishop-to-c4"])
    expect login_status("ann", "ann password") == 200
    stale = join_with("bob", club_code)
    expect stale.status() == 403 and stale.text_at("error") == "bad_code"
    expect anonymous()
        .post("/join", "name=bob&password=bob+password&code=bishop-to-c4", :form)
        .status()
      == 200

    start([])  // Stopping writes out what's left of the log.
    for code in [club_code, "bishop-to-c4"] {
      expect not [refused, joined, taken, stale].any(reply => reply.contains(code))
      expect not since.was_logged(code) and not since.output().contains(code)
    }
  })
}

test "anything but the exact code gets the same refusal, whatever else is wrong" {
  with_server(() => {
    start(["JOIN_CODE={club_code}"])
    near = [
      "",
      "knight-to-f3-clu",
      "{club_code}b",
      " {club_code}",
      "{club_code}\n",
      "{club_code}\0",
    ]
    unreadable: List<Text> = ["null", "true", "12", "[\"{club_code}\"]"]
    bodies = (near.map(code => json.quote(code)) + unreadable).map(code => {
      "\{\"name\": \"ann\", \"password\": \"ann password\", \"code\": {code}}"
    })

    for body in bodies + ["", "\{", "\{}", `{"name": "ann", "password": "short"}`] {
      refused = anonymous().post("/join", body)
      expect refused.status() == 403 and refused.text_at("error") == "bad_code"
    }

    expect login_status("ann", "ann password") == 401
  })
}

test "without the setting, anyone may join, whatever code they send" {
  with_server(() => {
    expect join_with("ann", club_code).status() == 200
    expect anonymous().post("/join", credentials("bob").put("code", 12).finish()).status() == 200
  })
}

test "the service doesn't start with a code of under 12 characters, and says why" {
  code = each("rook-to-e1!", "ладья-на-е1")
  with_server(() => {
    kill()
    since = checkpoint()
    start(["JOIN_CODE={code}"])
    expect since.exit_codes() == [2]
    expect since.was_logged("JOIN_CODE: it needs at least 12 characters")
    expect not since.was_logged(code)
  })
}
