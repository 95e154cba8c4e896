// The stored data. The rules that every change to it has to pass are in rules.stet.
part rules

import time { Date }
import server/private_rows { Private }
import server/saved_state
import server/store
import ./day { Day, Lesson }
import ./minutes { Minute }
import ./terms { Cents, Terms }

// Students have role 0.
pub const coach_role = 1

pub type Canceler = student | coach

// A canceled lesson leaves its day, and is kept here as it last stood.
pub data Cancellation { by: Canceler, at: Moment, lesson: Lesson }

// The private part of a lesson, which its student owns. It has the lesson's id.
pub data Booking {
  student_name: Text,
  date: Date,
  booked_start: Minute,
  price_cents: Cents,
  cancellation: Cancellation? = none,
  series: Text? = none,  // The id that it shares with the other lessons of a weekly booking.
}

pub data BookingIndexes { student_and_date: store.Index<(Text, Date)>, series: store.Index<Text> }

pub BookingIndexes is store.Indexes<Text, Private<Booking>> {
  fn add_keys(edit self, _id: Text, stored: Private<Booking>) {
    @student_and_date.add((stored.owner, stored.read_for_index(@student_and_date).date))
    if stored.read_for_index(@series).series is some(series) { @series.add(series) }
  }
}

pub const max_bookings_per_student = 10_000
pub const too_many_bookings = "You have made too many bookings."

pub type State {
  pub time_zone: Text? = none,  // Its name. Data from before it was remembered may have none.
  pub terms: Terms? = none,
  pub days: store.Table<Date, Day> = store.Table(),
  pub bookings: store.Table<Text, Private<Booking>, store.InMemory, BookingIndexes> = store.Table(),
}

pub State is store.Tables

pub const database = saved_state.Database<State>.new()

// Whether some day's hours aren't over.
pub fn State.has_hours_left(self, now: Minute) -> Bool {
  @days.all().values().any(day => now <= day.closes)
}

// This counts canceled ones too.
pub fn State.count_bookings(self, student: Str) -> Int {
  @bookings.all_by(it => it.student_and_date).under(student).count()
}

// The booking with this id, whoever owns it.
pub spec fn State.booking_at(self, id: Str) -> Booking? { opened(@bookings.row(id)) }

// For the rules and claims, which read every student's bookings.
fn opened(row: Private<Booking>?) -> Booking? {
  stored = try row
  stored.read(private_rows.read_as(stored.owner))
}
