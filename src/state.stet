// The stored data, and the rules that every change to it has to pass.
import time { Date }
import server/private_rows { Private }
import server/saved_state { Tx }
import server/store
import ./day { Day }
import ./terms { Cents, Terms }

// Students have role 0.
pub const coach_role = 1

// The private part of a lesson, which its student owns. It has the lesson's id.
pub data Booking { student_name: Text, date: Date, price_cents: Cents }

pub data BookingIndexes { student_and_date: store.Index<(Text, Date)> }

pub BookingIndexes is store.Indexes<Text, Private<Booking>> {
  fn add_keys(edit self, _id: Text, stored: Private<Booking>) {
    @student_and_date.add((stored.owner, stored.read_for_index(@student_and_date).date))
  }
}

const max_bookings_per_student = 10_000

pub type State {
  pub terms: Terms? = none,
  pub days: store.Table<Date, Day> = store.Table(),
  pub bookings: store.Table<Text, Private<Booking>, store.InMemory, BookingIndexes> = store.Table(),
}

pub State is store.Tables

pub const database = saved_state.Database<State>.new()

// Each day is planned by itself, so the last lesson of one mustn't be able to crowd the first of
// the next.
pub fn State.is_clear_of_other_days(self, date: Date, day: Day) -> Bool {
  earlier = @days.all().before(date).reversed().limit(1).values()
  later = @days.all().after(date).limit(1).values()
  earlier.all(other => other.ends_well_before(day))
    and later.all(other => day.ends_well_before(other))
}

pub State is saved_state.Stored {
  keeps_members = true

  fn rules(before: State, after: State, edit tx: Tx) {
    // A new table won't compile until it's listed here.
    State { terms, days, bookings } = after

    is_coach = tx.role >= coach_role
    tx.guard_rule("only the coach sets the terms", is_coach or terms == before.terms)

    same_hours = days.all_changes(before.days, (_, was, now) => {
      was?.opens == now?.opens and was?.closes == now?.closes and was?.terms == now?.terms
    })

    tx.guard_rule("only the coach sets a day's hours and terms", is_coach or same_hours)

    are_apart = days.all_changes(before.days, (date, _, changed) => {
      if changed is some(day) { after.is_clear_of_other_days(date, day) } else { true }
    })

    tx.guard_rule("there's time for a break and a trip between days", are_apart)

    are_own =
      bookings.all_new_values(before.bookings, stored => stored.owner, id => id == tx.user_id)
    tx.guard_rule("a booking belongs to the student who made it", are_own)

    are_kept = bookings.all_old_rows(before.bookings, _ => false)
    tx.guard_rule("a booking is kept as it was made", are_kept)

    within_quota = bookings.all_new_values(
      before.bookings,
      stored => stored.owner,
      id => {
        bookings.all_by(it => it.student_and_date).under(id).count() <= max_bookings_per_student
      },
    )
    tx.guard_rule(
      "a student's bookings are limited",
      within_quota,
      message: "You have made too many bookings.",
    )
  }
}
