// The rules that every change to the stored data has to pass. `State.rules` lists them, and their
// functions follow in the same order, each with its helpers. They judge the code, so don't merge
// them with it.
//
// A rule with a `proved require` is proved for every route. One that goes to `guard_rule` is only
// checked as a change is saved.
part of state

import server/saved_state { Tx }
import ./day { can_follow, is_for_sale }
import ./gaps { Slot }
import ./minutes { minute_of, moment_of }
import ./neighbors { hours_leave_break, lesson_after, lesson_before }
import ./offers { is_on_offer }

pub State is saved_state.Stored {
  keeps_members = true

  // A change that breaks several rules is refused for the first.
  fn rules(before: State, after: State, edit tx: Tx) {
    // A new table won't compile until it's listed here.
    State { time_zone: _, terms: _, days: _, bookings: _ } = after

    var holds = zone_changes_only_after_all_hours(before, after, tx)
    var kept = tx.keeps_rule("the zone is replaced only once all hours are over", holds)
    proved require kept

    holds = only_coach_sets_terms(before, after, tx)
    kept = tx.keeps_rule("only the coach sets the terms", holds)
    proved require kept

    holds = only_coach_sets_hours(before, after, tx)
    kept = tx.keeps_rule("only the coach sets a day's hours and terms", holds)
    proved require kept

    holds = hours_leave_own_break(before, after)
    tx.guard_rule("there's time for a break and a trip between days", holds)

    holds = booking_belongs_to_its_maker(before, after, tx)
    kept = tx.keeps_rule("a booking belongs to the student who made it", holds)
    proved require kept

    holds = booking_can_only_be_canceled(before, after, tx)
    kept = tx.keeps_rule("a booking can only be canceled, by its student or the coach", holds)
    proved require kept

    holds = lesson_leaves_only_when_canceled(before, after)
    kept = tx.keeps_rule("a lesson leaves its day only as its booking is canceled", holds)
    proved require kept

    holds = lesson_moves_only_by_consent(before, after, tx)
    kept = tx.keeps_rule("a lesson moves only within its range, and by its cutoff", holds)
    proved require kept

    holds = moved_lessons_keep_current_break(before, after)
    kept = tx.keeps_rule("a move takes nothing from the break that the coach requires", holds)
    proved require kept

    holds = moved_lessons_keep_current_break_overnight(before, after)
    tx.guard_rule("a move takes nothing from the break beside another day's lesson", holds)

    holds = lesson_enters_only_when_booked(before, after)
    kept = tx.keeps_rule("a lesson enters a day only as it's booked for that day", holds)
    proved require kept

    holds = booking_has_lesson_until_canceled(before, after)
    kept =
      tx.keeps_rule("a booking's lesson is in its day until it's canceled, and no longer", holds)
    proved require kept

    holds = new_lesson_follows_its_terms(before, after, tx)
    kept =
      tx.keeps_rule("a new lesson has the range, cutoff and price that its day's terms give", holds)
    proved require kept

    holds = no_lesson_joins_series_later(before, after)
    tx.guard_rule("no lesson joins a series that's already booked", holds)

    holds = bookings_are_limited(before, after)
    tx.guard_rule("a student's bookings are limited", holds, message: too_many_bookings)

    // This is proved for every route, and not checked again, which would double a booking's work.
    if not tx.skips_proof {
      proved require every id: Text {
        new_lesson_was_on_offer(before, after, id, minute_of(tx.now))
      }
    }
  }
}

fn zone_changes_only_after_all_hours(before: State, after: State, tx: Tx) -> Bool {
  after.time_zone == before.time_zone
    or before.time_zone is none
    or (after.time_zone is not none and not before.has_hours_left(minute_of(tx.now)))
}

fn only_coach_sets_terms(before: State, after: State, tx: Tx) -> Bool {
  tx.role >= coach_role or after.terms == before.terms
}

fn only_coach_sets_hours(before: State, after: State, tx: Tx) -> Bool {
  tx.role >= coach_role or after.days.all_changes(before.days, (_, was, now) => {
    was?.opens == now?.opens and was?.closes == now?.closes and was?.terms == now?.terms
  })
}

fn hours_leave_own_break(before: State, after: State) -> Bool {
  after.days.all_changes(before.days, (date, _, now) => {
    day = now else return true
    hours_leave_break(after, date, day, day.terms)
  })
}

fn booking_belongs_to_its_maker(before: State, after: State, tx: Tx) -> Bool {
  after.bookings.all_new_values(before.bookings, stored => stored.owner, id => id == tx.user_id)
}

fn booking_can_only_be_canceled(before: State, after: State, tx: Tx) -> Bool {
  after.bookings.all_changes(before.bookings, (_, was, now) => {
    student = was?.owner else return true
    changed = opened(now) else return false
    (tx.role >= coach_role or student == tx.user_id)
      and now?.owner == student
      and opened(was) == Booking { ..changed, cancellation: none }
  })
}

// It's enough that the booking has changed, since the rule above lets it only be canceled.
fn lesson_leaves_only_when_canceled(before: State, after: State) -> Bool {
  after.days.all_changes(before.days, (_, was, now) => {
    (was?.lessons else []).all(lesson => {
      now?.lesson(lesson.id) is not none
        or after.bookings.get(lesson.id) != before.bookings.get(lesson.id)
    })
  })
}

fn lesson_moves_only_by_consent(before: State, after: State, tx: Tx) -> Bool {
  after.days.all_changes(before.days, (_, was, now) => {
    (was?.lessons else []).all(
      lesson => may_become(lesson, now?.lesson(lesson.id) else lesson, tx.now)
    )
  })
}

// The lesson is as it was, or else only its start has changed, within its range and by its cutoff.
fn may_become(was: Lesson, lesson: Lesson, now: Moment) -> Bool {
  if lesson == was { return true }
  leeway = was.leeway else return false
  start = lesson.slot.start
  lesson == Lesson { ..was, slot: Slot { ..was.slot, start } }
    and leeway.earliest <= start <= leeway.latest
    and now <= moment_of(leeway.cutoff)
}

// This goes by the coach's current terms, since a day may have kept older ones. A Day itself keeps
// its own break between its lessons.
fn moved_lessons_keep_current_break(before: State, after: State) -> Bool {
  after.days.all_changes(before.days, (_, was, now) => {
    current = after.terms else return true
    all_pairs_keep_current_break(current, was else return true, now?.lessons else [])
  })
}

fn all_pairs_keep_current_break(current: Terms, was: Day, lessons: [Lesson]) -> Bool {
  // The rule's proof for every route needs this.
  claim result == every at in 1..lessons.size {
    pair_keeps_current_break(current, was, lessons[at - 1], lessons[at])
  }

  for at in 1..lessons.size {
    if not pair_keeps_current_break(current, was, lessons[at - 1], lessons[at]) { return false }
  }

  true
}

// The two lessons have the current break and trip, or haven't come any closer.
pub fn pair_keeps_current_break(current: Terms, was: Day, earlier: Lesson, later: Lesson) -> Bool {
  first = was.lesson(earlier.id) else return true
  second = was.lesson(later.id) else return true
  can_follow(current, earlier.slot, later.slot)
    or later.slot.start - earlier.slot.start >= second.slot.start - first.slot.start
}

// If a day's first lesson has moved earlier, or its last one later, it has left the current break
// and trip beside the nearest lesson of another day.
fn moved_lessons_keep_current_break_overnight(before: State, after: State) -> Bool {
  after.days.all_changes(before.days, (date, was, now) => {
    current = after.terms else return true
    first = now?.lessons.first() else return true
    last = now?.lessons.last() else return true
    if was?.lesson(first.id) is some(unmoved)
        and first.slot.start < unmoved.slot.start
        and lesson_before(after, date) is some(previous)
        and not can_follow(current, previous, first.slot) {
      return false
    }

    if was?.lesson(last.id) is some(unmoved)
        and last.slot.start > unmoved.slot.start
        and lesson_after(after, date) is some(next) {
      return can_follow(current, last.slot, next)
    }

    true
  })
}

fn lesson_enters_only_when_booked(before: State, after: State) -> Bool {
  after.days.all_changes(before.days, (date, was, now) => {
    (now?.lessons else []).all(lesson => {
      was?.lesson(lesson.id) is not none
        or (not before.bookings.has(lesson.id)
          and opened(after.bookings.get(lesson.id))?.date == date)
    })
  })
}

fn booking_has_lesson_until_canceled(before: State, after: State) -> Bool {
  after.bookings.all_changes(before.bookings, (id, was, now) => {
    booking = opened(now) else return false
    lesson = after.days.get(booking.date)?.lesson(id)
    cancellation = booking.cancellation else return lesson is not none and was is none
    lesson is none and before.days.get(booking.date)?.lesson(id) == cancellation.lesson
  })
}

fn new_lesson_follows_its_terms(before: State, after: State, tx: Tx) -> Bool {
  after.bookings.all_changes(before.bookings, (id, was, now) => {
    if was is not none { return true }
    booking = opened(now) else return true
    day = after.days.get(booking.date) else return false
    day.lesson(id) is some(lesson) and is_sold_under(day.terms, lesson, booking, minute_of(tx.now))
  })
}

// The rules can't see the request, so it's `book` that's proved to use the shift that was chosen.
pub fn is_sold_under(terms: Terms, lesson: Lesson, booking: Booking, now: Minute) -> Bool {
  start = lesson.slot.start
  booking.booked_start == start and terms.lessons.any(product => {
    if product.minutes != lesson.slot.minutes { return false }
    leeway = lesson.leeway else return booking.price_cents == product.price_cents
    now <= leeway.cutoff and terms.shifts.any(shift => {
      leeway.earliest == start - shift.minutes
        and leeway.latest == start + shift.minutes
        and leeway.cutoff == leeway.earliest - terms.notice_hours * 60
        and booking.price_cents == product.price_cents * (100 - shift.discount_percent) / 100
    })
  })
}

// With the rule on who owns a booking, this keeps each series to one student.
fn no_lesson_joins_series_later(before: State, after: State) -> Bool {
  after.bookings.all_changes(before.bookings, (_, was, now) => {
    series = opened(now)?.series else return true
    was is not none or before.bookings.count_by(it => it.series, series) == 0
  })
}

fn bookings_are_limited(before: State, after: State) -> Bool {
  after.bookings.all_new_values(
    before.bookings,
    stored => stored.owner,
    id => after.count_bookings(id) <= max_bookings_per_student,
  )
}

// If this booking is new, its start was on offer. A series may take any start that's for sale, as
// far as this goes: the rules can't see the request, so it's `series.book` that's proved to take
// only a time that's offered for all of its dates.
spec fn new_lesson_was_on_offer(before: State, after: State, id: Str, now: Minute) -> Bool {
  if before.bookings.row(id) is none and after.booking_at(id) is some(booking) {
    before.days.row(booking.date) is some(day)
      and after.days.row(booking.date)?.lesson(id) is some(lesson)
      and is_for_sale(day, lesson.slot, now)
      and (booking.series is not none or is_on_offer(day, lesson.slot, now))
  }
}
