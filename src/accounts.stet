// Signing up as a student, logging in and out, and changing a password. The coach's account is made
// in main.
import error
import settings
import unicode
import server/account
import server/http { Anyone, NoLimit, Request, Response, SignedIn }
import server/members
import server/verbs { Verbs }
import ./join_code { JoinCode }
import ./state { database }

pub fn add_routes(edit router: http.Router<Text>) {
  router.write("POST /logout", log_out)

  // These hash a password, so they get a longer time limit.
  router.with(members.slow, group => {
    group.write("POST /join", join)
    group.write("POST /login", log_in)
    group.write("POST /password", change_password)
  })
}

// server/members limits the rate of sign-ups and logins itself.
fn join(_: Anyone<NoLimit>, request: Request) -> Response {
  // This comes first, so that a stranger can't learn which names are taken. A code that can't be
  // read is a wrong one.
  sent = account.text_if_sent(request, "code") catch _ { none }
  if not settings.Given<JoinCode>.get().admits(sent) {
    fail error.forbidden("ask the coach for the join code", code: "bad_code")
  }

  members.sign_up_by_name(request, database)
}

fn log_in(_: Anyone<NoLimit>, request: Request) -> Response {
  members.log_in_by_name(request, database)
}

fn log_out(caller: SignedIn<Text>, request: Request) -> Response {
  members.log_out(request, caller, database)
}

fn change_password(caller: SignedIn<Text>, request: Request) -> Response {
  old_password = account.password_in(request, "old_password")
  new_password = account.password_in(request, "new_password")

  // Joining refuses a password that's the member's name, but `members.new_password` doesn't. A
  // password that can't be read as text has a NUL, which no name does.
  typed = account.text_if_sent(request, "new_password") catch _ { none }
  members.new_password(request, caller, old_password, new_password, database, (_, member) => {
    if typed is some(text) and folded(text) == folded(member.name) {
      fail error.bad_request(
        "the password can't be the name that you sign in with",
        code: "bad_password",
      )
    }

    member.to_response()
  })
}

// Joining takes these spellings for the same, when it compares a password with a name.
fn folded(text: Str) -> Text {
  unicode.fold_simple(unicode.nfc(unicode.trim(text)))
    .replace("ß", "ss")
    .replace("ı", "i")
    .replace("İ", "i")
}
