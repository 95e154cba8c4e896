// The stored data, and the rules that every change to it has to pass.
import time { Date }
import server/saved_state { Tx }
import server/store
import ./day { Day }
import ./terms { Terms }

// Students have role 0.
pub const coach_role = 1

pub type State { pub terms: Terms? = none, pub days: store.Table<Date, Day> = store.Table() }

pub State is store.Tables

pub const database = saved_state.Database<State>.new()

// Each day is planned by itself, so the last lesson of one mustn't be able to crowd the first of
// the next.
pub fn State.is_clear_of_other_days(self, date: Date, day: Day) -> Bool {
  earlier = @days.all().before(date).reversed().limit(1).values()
  later = @days.all().after(date).limit(1).values()
  earlier.all(other => other.ends_well_before(day))
    and later.all(other => day.ends_well_before(other))
}

pub State is saved_state.Stored {
  keeps_members = true

  fn rules(before: State, after: State, edit tx: Tx) {
    // A new table won't compile until it's listed here.
    State { terms, days } = after

    is_coach = tx.role >= coach_role
    tx.guard_rule("only the coach sets the terms", is_coach or terms == before.terms)

    same_hours = days.all_changes(before.days, (_, was, now) => {
      was?.opens == now?.opens and was?.closes == now?.closes and was?.terms == now?.terms
    })

    tx.guard_rule("only the coach sets a day's hours and terms", is_coach or same_hours)

    are_apart = days.all_changes(before.days, (date, _, changed) => {
      if changed is some(day) { after.is_clear_of_other_days(date, day) } else { true }
    })

    tx.guard_rule("there's time for a break and a trip between days", are_apart)
  }
}
