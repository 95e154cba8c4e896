// The stored data, and the rules that every change to it has to pass.
import time { Date }
import server/private_rows { Private }
import server/saved_state { Tx }
import server/store
import ./day { Day, Lesson, can_follow, is_for_sale }
import ./gaps { Slot }
import ./minutes { Minute, minute_of, moment_of }
import ./neighbors { is_clear_of_other_days, lesson_after, lesson_before }
import ./offers { is_on_offer }
import ./terms { Cents, Terms }

// Students have role 0.
pub const coach_role = 1

pub type Canceler = student | coach

// A canceled lesson leaves its day, and is kept here as it last stood.
pub data Cancellation { by: Canceler, at: Moment, lesson: Lesson }

// The private part of a lesson, which its student owns. It has the lesson's id.
pub data Booking {
  student_name: Text,
  date: Date,
  booked_start: Minute,
  price_cents: Cents,
  cancellation: Cancellation? = none,
  series: Text? = none,  // The id that it shares with the other lessons of a weekly booking.
}

pub data BookingIndexes { student_and_date: store.Index<(Text, Date)>, series: store.Index<Text> }

pub BookingIndexes is store.Indexes<Text, Private<Booking>> {
  fn add_keys(edit self, _id: Text, stored: Private<Booking>) {
    @student_and_date.add((stored.owner, stored.read_for_index(@student_and_date).date))
    if stored.read_for_index(@series).series is some(series) { @series.add(series) }
  }
}

pub const max_bookings_per_student = 10_000
pub const too_many_bookings = "You have made too many bookings."

pub type State {
  pub time_zone: Text? = none,  // Its name. Data from before it was remembered may have none.
  pub terms: Terms? = none,
  pub days: store.Table<Date, Day> = store.Table(),
  pub bookings: store.Table<Text, Private<Booking>, store.InMemory, BookingIndexes> = store.Table(),
}

pub State is store.Tables

pub const database = saved_state.Database<State>.new()

// Whether some day's hours aren't over.
pub fn State.has_hours_left(self, now: Minute) -> Bool {
  @days.all().values().any(day => now <= day.closes)
}

// This counts canceled ones too.
pub fn State.count_bookings(self, student: Str) -> Int {
  @bookings.all_by(it => it.student_and_date).under(student).count()
}

// The booking with this id, whoever owns it.
pub spec fn State.booking_at(self, id: Str) -> Booking? {
  stored = @bookings.row(id) else return none
  stored.read(private_rows.read_as(stored.owner))
}

// If this booking is new, its start was on offer. A series may take any start that's for sale, as
// far as this goes: the rules can't see the request, so it's `series.book` that's proved to take
// only a time that's offered for all of its dates.
spec fn is_old_or_offered(before: State, after: State, id: Str, now: Minute) -> Bool {
  if before.bookings.row(id) is none and after.booking_at(id) is some(booking) {
    before.days.row(booking.date) is some(day)
      and after.days.row(booking.date)?.lesson(id) is some(lesson)
      and is_for_sale(day, lesson.slot, now)
      and (booking.series is not none or is_on_offer(day, lesson.slot, now))
  }
}

// `close_gaps` is proved to respect this. The rule that uses it covers every other route too.
fn may_become(was: Lesson, lesson: Lesson, now: Moment) -> Bool {
  if lesson == was { return true }
  leeway = was.leeway else return false
  start = lesson.slot.start
  lesson == Lesson { ..was, slot: Slot { ..was.slot, start } }
    and leeway.earliest <= start <= leeway.latest
    and now <= moment_of(leeway.cutoff)
}

// The two lessons have the break and trip that the terms require, or haven't come any closer.
pub fn keeps_break(terms: Terms, was: Day, earlier: Lesson, later: Lesson) -> Bool {
  first = was.lesson(earlier.id) else return true
  second = was.lesson(later.id) else return true
  can_follow(terms, earlier.slot, later.slot)
    or later.slot.start - earlier.slot.start >= second.slot.start - first.slot.start
}

fn keeps_breaks(terms: Terms, was: Day, lessons: [Lesson]) -> Bool {
  claim result
    == every at in 1..lessons.size { keeps_break(terms, was, lessons[at - 1], lessons[at]) }

  for at in 1..lessons.size {
    if not keeps_break(terms, was, lessons[at - 1], lessons[at]) { return false }
  }

  true
}

// If the day's first lesson has moved earlier, or its last one later, it has left the break and
// trip that the terms require beside the nearest lesson of another day.
fn State.keeps_breaks_around(self, terms: Terms, date: Date, was: Day, lessons: [Lesson]) -> Bool {
  first = lessons.first() else return true
  last = lessons.last() else return true
  if was.lesson(first.id) is some(unmoved)
      and first.slot.start < unmoved.slot.start
      and lesson_before(self, date) is some(previous)
      and not can_follow(terms, previous, first.slot) {
    return false
  }

  if was.lesson(last.id) is some(unmoved)
      and last.slot.start > unmoved.slot.start
      and lesson_after(self, date) is some(next) {
    return can_follow(terms, last.slot, next)
  }

  true
}

// The rules can't see the request, so it's `book` that's proved to use the shift that was chosen.
pub fn is_sold_under(terms: Terms, lesson: Lesson, booking: Booking, now: Minute) -> Bool {
  start = lesson.slot.start
  booking.booked_start == start and terms.lessons.any(product => {
    if product.minutes != lesson.slot.minutes { return false }
    leeway = lesson.leeway else return booking.price_cents == product.price_cents
    now <= leeway.cutoff and terms.shifts.any(shift => {
      leeway.earliest == start - shift.minutes
        and leeway.latest == start + shift.minutes
        and leeway.cutoff == leeway.earliest - terms.notice_hours * 60
        and booking.price_cents == product.price_cents * (100 - shift.discount_percent) / 100
    })
  })
}

// For the rules, which read every student's bookings.
fn opened(row: Private<Booking>?) -> Booking? {
  stored = try row
  stored.read(private_rows.read_as(stored.owner))
}

pub State is saved_state.Stored {
  keeps_members = true

  fn rules(before: State, after: State, edit tx: Tx) {
    // A new table won't compile until it's listed here.
    State { time_zone, terms, days, bookings } = after

    keeps_zone = time_zone == before.time_zone
      or before.time_zone is none
      or (time_zone is not none and not before.has_hours_left(minute_of(tx.now)))
    kept_zone = tx.keeps_rule("the zone is replaced only once all hours are over", keeps_zone)
    proved require kept_zone

    is_coach = tx.role >= coach_role
    kept_terms = tx.keeps_rule("only the coach sets the terms", is_coach or terms == before.terms)
    proved require kept_terms

    same_hours = days.all_changes(before.days, (_, was, now) => {
      was?.opens == now?.opens and was?.closes == now?.closes and was?.terms == now?.terms
    })

    kept_hours =
      tx.keeps_rule("only the coach sets a day's hours and terms", is_coach or same_hours)
    proved require kept_hours

    are_apart = days.all_changes(before.days, (date, _, changed) => {
      if changed is some(day) { is_clear_of_other_days(after, date, day) } else { true }
    })

    tx.guard_rule("there's time for a break and a trip between days", are_apart)

    are_own =
      bookings.all_new_values(before.bookings, stored => stored.owner, id => id == tx.user_id)
    kept_are_own = tx.keeps_rule("a booking belongs to the student who made it", are_own)
    proved require kept_are_own

    only_canceled = bookings.all_changes(before.bookings, (_, was, now) => {
      stored = was else return true
      made = stored.read(private_rows.read_as(stored.owner)) else return false
      changed = now?.read(private_rows.read_as(stored.owner)) else return false
      (is_coach or stored.owner == tx.user_id) and made == Booking { ..changed, cancellation: none }
    })

    kept_only_canceled =
      tx.keeps_rule("a booking can only be canceled, by its student or the coach", only_canceled)
    proved require kept_only_canceled

    none_lost = days.all_changes(before.days, (_, was, now) => {
      (was?.lessons else []).all(lesson => {
        now?.lesson(lesson.id) is not none
          or bookings.get(lesson.id) != before.bookings.get(lesson.id)
      })
    })

    kept_none_lost =
      tx.keeps_rule("a lesson leaves its day only as its booking is canceled", none_lost)
    proved require kept_none_lost

    moved_by_consent = days.all_changes(before.days, (_, was, now) => {
      (was?.lessons else []).all(
        lesson => may_become(lesson, now?.lesson(lesson.id) else lesson, tx.now)
      )
    })

    kept_moved_by_consent =
      tx.keeps_rule("a lesson moves only within its range, and by its cutoff", moved_by_consent)
    proved require kept_moved_by_consent

    // This goes by the coach's current terms, since a day may have kept older ones.
    breaks_kept = days.all_changes(before.days, (_, was, now) => {
      keeps_breaks(terms else return true, was else return true, now?.lessons else [])
    })

    kept_breaks =
      tx.keeps_rule("a move takes nothing from the break that the coach requires", breaks_kept)
    proved require kept_breaks

    nights_kept = days.all_changes(before.days, (date, was, now) => {
      after.keeps_breaks_around(
        terms else return true,
        date,
        was else return true,
        now?.lessons else [],
      )
    })

    tx.guard_rule("a move takes nothing from the break beside another day's lesson", nights_kept)

    are_booked = days.all_changes(before.days, (date, was, now) => {
      (now?.lessons else []).all(lesson => {
        was?.lesson(lesson.id) is not none
          or (not before.bookings.has(lesson.id) and opened(bookings.get(lesson.id))?.date == date)
      })
    })

    kept_are_booked =
      tx.keeps_rule("a lesson enters a day only as it's booked for that day", are_booked)
    proved require kept_are_booked

    are_in_step = bookings.all_changes(before.bookings, (id, was, now) => {
      booking = opened(now) else return false
      lesson = days.get(booking.date)?.lesson(id)
      cancellation = booking.cancellation else return lesson is not none and was is none
      lesson is none and before.days.get(booking.date)?.lesson(id) == cancellation.lesson
    })

    kept_are_in_step = tx.keeps_rule(
      "a booking's lesson is in its day until it's canceled, and no longer",
      are_in_step,
    )
    proved require kept_are_in_step

    are_as_sold = bookings.all_changes(before.bookings, (id, was, now) => {
      if was is not none { return true }
      booking = opened(now) else return true
      day = days.get(booking.date) else return false
      day.lesson(id) is some(lesson)
        and is_sold_under(day.terms, lesson, booking, minute_of(tx.now))
    })

    kept_are_as_sold = tx.keeps_rule(
      "a new lesson has the range, cutoff and price that its day's terms give",
      are_as_sold,
    )
    proved require kept_are_as_sold

    // With the rule on who owns a booking, this keeps each series to one student.
    are_new_series = bookings.all_changes(before.bookings, (_, was, now) => {
      series = opened(now)?.series else return true
      was is not none or before.bookings.count_by(it => it.series, series) == 0
    })

    tx.guard_rule("no lesson joins a series that's already booked", are_new_series)

    within_quota = bookings.all_new_values(
      before.bookings,
      stored => stored.owner,
      id => after.count_bookings(id) <= max_bookings_per_student,
    )
    tx.guard_rule("a student's bookings are limited", within_quota, message: too_many_bookings)

    // This is proved for every route, and not tested again, which would double a booking's work.
    if not tx.skips_proof {
      proved require every id: Text { is_old_or_offered(before, after, id, minute_of(tx.now)) }
    }
  }
}
