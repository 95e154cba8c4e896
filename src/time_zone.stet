// The coach's time zone, which the data remembers from one start to the next.
import settings
import time { Date }
import tzdata
import zone { Zone }
import server/rules
import ./minutes { Minute, minute_of }
import ./state { State, database }

const default_name = "UTC"

// The zone's name in TIME_ZONE, if that's set.
pub fn from_settings() -> Text? {
  settings.parsed(
    "TIME_ZONE",
    name => tzdata.load(name).map(_ => Text(name)),
    "a zone such as Europe/Berlin",
  )
}

// Returns the zone to run in, or fails if the one that's given can't replace the data's.
//
// Call it before the coach's account is made, since data is known to be new by having no accounts.
pub fn settle(given: Text?) -> Zone {
  remembered = database.state().time_zone
  is_new = database.members().list(limit: 1).items.is_empty()

  // Data from before zones were remembered has none until it's given one.
  chosen: Text? = given else remembered else if is_new { default_name } else { none }

  // An ordinary restart saves nothing, so that it works on a full disk.
  if chosen is some(name) and name != remembered {
    database.change(rules.no_caller(), (state, tx) => remember(edit state, name, minute_of(tx.now)))
  }

  tzdata.load(chosen else default_name) else panic("only a known zone is remembered")
}

fn remember(edit state: State, name: Text, now: Minute) {
  // It's refused just if it would put hours that aren't over in another zone.
  claim fails
    == ((old state).time_zone is some(was) and was != name and any date: Date {
      (old state).days.row(date) is some(day) and now <= day.closes
    })

  claim identical(state, if fails { old state } else { State { ..old state, time_zone: name } })

  if state.time_zone is some(was) and was != name and state.has_hours_left(now) {
    fail settings.invalid(
      "TIME_ZONE",
      "the calendar is in {was}, and can't change to {name} until every day is over or closed",
    )
  }

  state.time_zone = name
}
