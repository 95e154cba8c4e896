// A booking service for one chess coach. NOTES.md lists the rules that must always hold, and
// README.md says what checks each of them.

import cores
import settings
import system
import server/account
import server/auth
import server/config
import server/http
import server/members
import server/private_rows
import server/saved_state
import ./access
import ./accounts
import ./booking
import ./cancel_routes
import ./day_routes
import ./join_code
import ./lesson_routes
import ./move_routes
import ./privacy
import ./series
import ./series_routes
import ./state { coach_role, database }
import ./student_routes
import ./terms_routes
import ./time_zone

// A booking can be read only by the function that checks who is asking, and by the
// store's rules, which show it to nobody.
claim never uses private_rows.read_as except [access.read_booking, state.State.rules]

// A lesson is added only by the two functions that check what's on offer.
claim never uses booking.add_lesson except [booking.book, series.book]

// Nobody signs up unless the join code has admitted that request.
claim before members.sign_up_by_name(_, _) inside accounts.join {
  join_code.JoinCode.admits returned true
}

// Nor does server/members make an account in any of its other ways, but for the coach's.
claim never uses account.sign_up_with_rules except [members.sign_up_by_name]
claim never uses members.add_account except [members.sign_up_by_name, members.add_admin_from_env]
claim never uses members.sign_up_as_guest
claim never uses members.sign_up_with_identity

fn add_routes(edit router: http.Router<Text>) {
  accounts.add_routes(edit router)
  student_routes.add_routes(edit router)
  terms_routes.add_routes(edit router)
  day_routes.add_routes(edit router)
  lesson_routes.add_routes(edit router)
  cancel_routes.add_routes(edit router)
  move_routes.add_routes(edit router)
  series_routes.add_routes(edit router)
  router.health("/healthz", () => true)
}

fn sign_in(request: http.SignInRequest) -> auth.SignIn<Text> {
  members.identify_caller(request, database.members())
}

fn main() {
  system.private_file_modes()  // so that this machine's other users can't read what it saves
  host = settings.host("HOST") else "127.0.0.1"
  port = settings.port("PORT") else 8080
  zone_name = time_zone.from_settings()
  code = join_code.from_settings()
  http_config = http.Config {
    max_body: 65_536,
    staff_role: coach_role,
    logged_params: ["date", "id"],
  }

  // Check the settings first, since opening the data may upgrade it, and that can't be undone.
  http_config.validate(host)
  with saved_state.Store = database.open(),
      settings.Given = settings.give(time_zone.settle(zone_name)),
      settings.Given = settings.give(code) {
    members.add_admin_from_env("COACH_NAME", "COACH_PASSWORD", database, coach_role)
    cores.each(config.core_count(port), _ => {
      http.serve(
        host,
        port,
        http_config,
        sign_in,
        http.coded_errors,
        add_routes,
        store: database.upkeep(),
      )
    })
  }
}
