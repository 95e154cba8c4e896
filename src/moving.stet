// Moving one lesson by hand, to the start that the coach asks for.
import error
import time { Date }
import server/saved_state { Tx }
import ./access
import ./calendar
import ./day { Day, Lesson, can_follow, is_in_hours, is_workable, leaves_time }
import ./gaps { Slot }
import ./minutes { Minute, minute_of, on_step }
import ./move_limits { is_consented, lessons_keep_current_break }
import ./neighbors { lesson_after, lesson_before }
import ./state { State, coach_role, pair_keeps_current_break }
import ./terms { Terms, step }

// Why a move can't be made.
table Obstacle            | reason: error.Sentence {
  no_shift                | "that lesson was booked without a shift"
  past_cutoff             | "that lesson's notice cutoff has passed"
  out_of_range            | "that start is outside the range that the student allowed"
  out_of_hours            | "the lesson wouldn't lie within the day's hours"
  out_of_order            | "the lesson would pass another, and lessons keep their order"
  too_close               | "that leaves too little time for the break and any trip"
  too_close_for_new_terms | "that takes from the longer break or trip of the current terms"
}

// The coach's move by hand. It closes no gaps, and the start needn't be on offer.
pub fn move(edit state: State, tx: Tx, id: Str, to: Moment) {
  claim if tx.role >= coach_role { succeeds == can_move(old state, id, to, minute_of(tx.now)) }
  claim if fails { identical(state, old state) }

  // The lesson starts just when the coach asked, and that's all that changes. It takes nothing from
  // the current breaks within its day.
  claim if succeeds {
    (old state).booking_at(id) is some(made)
      and (old state).days.row(made.date) is some(was)
      and state.days.row(made.date) is some(day)
      and day.lesson(id) is some(lesson)
      and lesson.slot.start * 60_000_000 == to.micros()
      and day.lessons == with_start(was.lessons, id, lesson.slot.start)
      and day.has_hours_and_terms_of(was)
      and state.days.differs_only_at((old state).days, made.date)
      and state.terms is some(current)
      and every at in 1..day.lessons.size {
        pair_keeps_current_break(current, was, day.lessons[at - 1], day.lessons[at])
      }
  }

  claim state.terms == (old state).terms and identical(state.bookings, (old state).bookings)

  // No student is surprised: a start that they could take as final stays.
  claim every date: Date {
    if (old state).days.row(date) is some(was) {
      every lesson in was.lessons {
        (lesson.leeway is some(leeway) and tx.now.micros() <= leeway.cutoff * 60_000_000)
          or state.days.row(date)?.lesson(lesson.id) == lesson
      }
    }
  }

  date = access.standing_booking(state, access.writer_for(tx), id).date
  start = on_step(to) else fail cannot_move("a start has to be a multiple of 5 minutes")
  day = calendar.find_day(state, date)
  current = state.terms else panic("the terms are set before a day is opened")
  moved = move_lesson(
    day,
    around(state, date),
    current,
    id,
    start,
    minute_of(tx.now),
  ) catch obstacle {
    fail cannot_move(obstacle.reason)
  }

  state.days.put(date, moved)
}

fn cannot_move(take why: error.Sentence) -> error.Error { error.conflict(why, code: "cannot_move") }

// The lessons of other days that come just before and just after a day's own.
data Around { previous: Slot? = none, next: Slot? = none }

fn around(state: State, date: Date) -> Around {
  Around { previous: lesson_before(state, date), next: lesson_after(state, date) }
}

// Returns the day with that lesson at `start`, which is on a step, or fails with an Obstacle.
//
// The coach's `current` terms may ask for a longer break or trip than the day's own.
fn move_lesson(
  day: Day,
  around: Around,
  current: Terms,
  id: Str,
  start: Minute,
  now: Minute,
) -> Day {
  proved require start % step == 0

  claim succeeds == may_move(day, around, current, id, start, now)
  claim if succeeds {
    result.has_hours_and_terms_of(day) and result.lessons == with_start(day.lessons, id, start)
  }

  at = day.lessons.find_where(lesson => lesson.id == id) else panic("the lesson is in its day")
  was = day.lessons[at].slot
  if start == was.start { return day }

  leeway = day.lessons[at].leeway else fail Obstacle.no_shift
  if now > leeway.cutoff { fail Obstacle.past_cutoff }
  if start < leeway.earliest or start > leeway.latest { fail Obstacle.out_of_range }

  slot = Slot { ..was, start }
  if not is_in_hours(day.opens, day.closes, slot) { fail Obstacle.out_of_hours }

  // Only the neighbor that it moves toward can be in the way, which may be another day's.
  if start < was.start {
    if day.lessons.get(at - 1) is some(previous) {
      check_lessons_leave_both_breaks(day.terms, current, previous.slot, slot)
    } else if around.previous is some(previous) {
      check_lessons_leave_current_break(current, previous, slot)
    }
  } else if day.lessons.get(at + 1) is some(next) {
    check_lessons_leave_both_breaks(day.terms, current, slot, next.slot)
  } else if around.next is some(next) {
    check_lessons_leave_current_break(current, slot, next)
  }

  var lessons = copy day.lessons
  lessons[at].slot = slot
  Day.of(day.terms, day.opens, day.closes, lessons) else panic("nothing is in the way")
}

// Two lessons of one day go by its own terms, and by the current ones.
fn check_lessons_leave_both_breaks(own: Terms, current: Terms, earlier: Slot, later: Slot) {
  if later.start < earlier.start { fail Obstacle.out_of_order }
  if not can_follow(own, earlier, later) { fail Obstacle.too_close }
  check_lessons_leave_current_break(current, earlier, later)
}

fn check_lessons_leave_current_break(current: Terms, earlier: Slot, later: Slot) {
  if not can_follow(current, earlier, later) { fail Obstacle.too_close_for_new_terms }
}

// What follows says what the coach may expect. It's kept apart from the code above, which it
// judges.

// The lesson hasn't been canceled, and may move to this time, which is a multiple of 5 minutes.
spec fn can_move(state: State, id: Str, to: Moment, now: Minute) -> Bool {
  state.booking_at(id) is some(booking)
    and booking.cancellation is none
    and state.days.row(booking.date) is some(day)
    and state.terms is some(current)
    and to.micros() % 300_000_000 == 0
    and may_move(day, around(state, booking.date), current, id, minute_of(to), now)
}

// The same lessons in the same order, where only that one's start is new.
spec fn with_start(lessons: [Lesson], id: Str, start: Minute) -> [Lesson] {
  lessons.map(lesson => {
    if lesson.id == id { Lesson { ..lesson, slot: Slot { ..lesson.slot, start } } } else { lesson }
  })
}

// The move is one that the student allowed. It leaves the lessons in order and within the hours,
// with the day's breaks and trips, and takes nothing from the current ones, on any day.
spec fn may_move(
  day: Day,
  around: Around,
  current: Terms,
  id: Str,
  start: Minute,
  now: Minute,
) -> Bool {
  moved = with_start(day.lessons, id, start)
  (every i in 0..day.lessons.size { is_consented(day.lessons[i], moved[i], now) })
    and is_workable(day.terms, day.opens, day.closes, moved)
    and lessons_keep_current_break(current, day.lessons, moved)
    and lessons_keep_current_break_overnight(current, around, day.lessons, moved)
}

// The first and last lessons have the current break and trip beside those of other days, or no
// less time than they had.
spec fn lessons_keep_current_break_overnight(
  current: Terms,
  around: Around,
  was: [Lesson],
  moved: [Lesson],
) -> Bool {
  moved.size == was.size
    and (if around.previous is some(previous) and not moved.is_empty() {
      leaves_time(current, previous, moved[0].slot) or moved[0].slot.start >= was[0].slot.start
    })
    and if around.next is some(next) and not moved.is_empty() {
      last = moved.size - 1
      leaves_time(current, moved[last].slot, next) or moved[last].slot.start <= was[last].slot.start
    }
}
