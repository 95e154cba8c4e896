import json { Json }
import tasks
import server/scenarios { Reply, anonymous, as_user, checkpoint, kill, start }
import ./main
import ./scenes {
  credentials, new_password, put_terms, readme_terms, send_join, send_login, sign_up, usual_terms,
  with_server,
}

with scenarios

const club_code = "knight-to-f3-club"

fn join_with<T: Json>(name: Str, code: T) -> Reply {
  anonymous().post("/join", credentials(name, "{name} password").put("code", code).finish())
}

test "joining needs the join code, and a new code affects only new sign-ups" {
  with_server(() => {
    since = checkpoint()
    start(["JOIN_CODE={club_code}"])
    refused = send_join("ann", "ann password")
    expect refused.status() == 403 and refused.text_at("error") == "bad_code"
    for name in ["ann", "coach"] {
      wrong = join_with(name, "Knight-to-f3-club")
      expect wrong.status() == 403 and wrong.body == refused.body
    }

    expect send_login("ann", "ann password").status() == 401
    joined = join_with("ann", club_code)
    expect joined.status() == 200
    expect as_user("ann").with_login(joined).get("/lessons").status() == 200
    taken = join_with("coach", club_code)
    expect taken.text_at("error") == "taken"

    start(["JOIN_CODE=bishop-to-c4"])
    expect send_login("ann", "ann password").status() == 200
    stale = join_with("bob", club_code)
    expect stale.status() == 403 and stale.text_at("error") == "bad_code"
    expect anonymous()
        .post("/join", "name=bob&password=bob+password&code=bishop-to-c4", :form)
        .status()
      == 200

    start([])  // Stopping writes out what's left of the log.
    for code in [club_code, "bishop-to-c4"] {
      expect not [refused, joined, taken, stale].any(reply => reply.contains(code))
      expect not since.was_logged(code) and not since.output().contains(code)
    }
  })
}

test "anything but the exact code gets the same refusal, whatever else is wrong" {
  with_server(() => {
    start(["JOIN_CODE={club_code}"])
    near = [
      "",
      "knight-to-f3-clu",
      "{club_code}b",
      " {club_code}",
      "{club_code}\n",
      "{club_code}\0",
    ]
    unreadable: List<Text> = ["null", "true", "12", "[\"{club_code}\"]"]
    bodies = (near.map(code => json.quote(code)) + unreadable).map(code => {
      "\{\"name\": \"ann\", \"password\": \"ann password\", \"code\": {code}}"
    })

    for body in bodies + ["", "\{", "\{}", `{"name": "ann", "password": "short"}`] {
      refused = anonymous().post("/join", body)
      expect refused.status() == 403 and refused.text_at("error") == "bad_code"
    }

    expect send_login("ann", "ann password").status() == 401
  })
}

test "without the setting, anyone may join, whatever code they send" {
  with_server(() => {
    expect join_with("ann", club_code).status() == 200
    expect join_with("bob", 12).status() == 200
  })
}

test "the service doesn't start with a code of under 12 characters, and says why" {
  code = each("rook-to-e1!", "ладья-на-е1")
  with_server(() => {
    kill()
    since = checkpoint()
    start(["JOIN_CODE={code}"])
    expect since.exit_codes() == [2]
    expect since.was_logged("JOIN_CODE: it needs at least 12 characters")
    expect not since.was_logged(code)
  })
}

test "a new password ends that account's earlier sessions, and outlasts a restart" {
  with_server(() => {
    (first, second, ann) = (scenes.log_in("coach"), scenes.log_in("coach"), sign_up("ann"))
    wrong = new_password(first, "not the password", "a newer password")
    expect wrong.status() == 403 and wrong.text_at("error") == "bad_password"
    short = new_password(first, "coach password", "short")
    expect short.status() == 400 and short.text_at("error") == "bad_password"
    expect [first, second, ann].all(client => client.get("/days").status() == 200)

    changed = new_password(first, "coach password", "a newer password")
    expect changed.status() == 200
    coach = as_user("coach").with_login(changed)
    expect put_terms(coach, usual_terms).status() == 200
    expect [first, second, ann].map(client => client.get("/days").status()) == [401, 401, 200]

    for setting in ["coach password", "yet another password", "short"] {
      start(["COACH_PASSWORD={setting}"])
      expect send_login("coach", setting).status() == 401
      expect send_login("coach", "a newer password").status() == 200
      expect [first, coach, ann].map(client => client.get("/days").status()) == [401, 200, 200]
    }
  })
}

test "a new COACH_NAME makes a second coach, and the first stays" {
  settings: List<Text> = [
    "COACH_NAME=coach",
    "COACH_PASSWORD=a long password",
    "TIME_ZONE=Europe/Berlin",
  ]
  scenarios.run(main.main, settings: settings, () => {
    first = as_user("coach").with_login(send_login("coach", "a long password"))
    expect new_password(first, "a long password", "a newer password").status() == 200

    start(["COACH_NAME=magnus"])
    for (name, password) in [("magnus", "a long password"), ("coach", "a newer password")] {
      coach = as_user(name).with_login(send_login(name, password))
      expect put_terms(coach, readme_terms).status() == 200
    }

    expect send_login("coach", "a long password").status() == 401
  })
}

test "a new password is refused just if joining would refuse it" {
  (name, password, status) = each(
    ("annabella", "", 400),
    ("annabella", "7 chars", 400),
    ("annabella", "8 chars.", 200),
    ("annabella", "x".repeat(4096), 200),
    ("annabella", "x".repeat(4097), 400),
    ("annabella", "iloveyou", 400),
    ("annabella", "annabella", 400),
    ("Annabella", " aNNABELLA ", 400),
    ("annabella", "annabella!", 200),
    ("annabella", "anna\0bella", 200),
    ("annabella", "annabella" + " ".repeat(4000), 400),
    ("Jürgen Weiß", "JÜRGEN WEISS", 400),
    ("İpek Işık", "ipek işik", 400),
    ("Élodie Roux", "elodie roux", 200),
    ("Élodie Roux", "e\u{301}lodie roux", 400),
  )
  with_server(() => { expect send_join(name, password).status() == status })

  with_server(() => {
    student = as_user("student").with_login(send_join(name, "{name} password"))
    changed = new_password(student, "{name} password", password)
    expect changed.status() == status
    if status == 400 { expect changed.text_at("error") == "bad_password" }
    expect student.get("/days").status() == if status == 400 { 200 } else { 401 }
    expect send_login(name, "{name} password").status() == if status == 400 { 200 } else { 401 }
  })
}

test "of two changes at once, one wins, and a login that races them doesn't outlast it" {
  with_server(() => {
    clients = [sign_up("ann"), scenes.log_in("ann")]
    replies = simulate(only: [], () => tasks.map_index(3, i => {
      if i < 2 {
        return new_password(clients[i], "ann password", "new password {i}")
      }

      send_login("ann", "ann password")
    }))

    expect replies[..2].count(reply => reply.status() == 200) == 1
    for i in 0..2 {
      expect clients[i].get("/days").status() == 401
      expect (send_login("ann", "new password {i}").status() == 200) == (replies[i].status() == 200)
    }

    if replies[2].status() == 200 {
      expect as_user("ann").with_login(replies[2]).get("/days").status() == 401
    }
  })
}

test "whatever fails, a password and its sessions end together" {
  with_server(() => {
    ann = sign_up("ann")
    reply = simulate(() => new_password(ann, "ann password", "a newer password"))
    is_changed = send_login("ann", "a newer password").status() == 200
    if reply.end is :status(200) { expect is_changed }
    expect send_login("ann", "ann password").status() == if is_changed { 401 } else { 200 }
    expect ann.get("/days").status() == if is_changed { 401 } else { 200 }
  })
}
