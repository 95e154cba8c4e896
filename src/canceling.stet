// Canceling one lesson, or a series from one of its lessons on.
import error
import time { Date }
import server/private_rows { Private }
import server/saved_state { Tx }
import ./access { Viewer }
import ./calendar
import ./closing { close_gaps }
import ./day { Day }
import ./minutes { Minute, minute_of }
import ./move_limits { is_consented }
import ./neighbors { hours_leave_break }
import ./state { Booking, Canceler, Cancellation, State, coach_role, pair_keeps_current_break }

// A student's cancellation closes the day's gaps, and the coach's does only if they ask. The other
// lessons shift in the same change, so nobody can book a gap that's about to close.
pub fn cancel(edit state: State, tx: Tx, id: Str, asks_to_close_gaps: Bool) {
  claim succeeds == can_cancel(old state, tx, id)
  claim if fails { identical(state, old state) }

  // The coach may be canceling because they're away, so nobody is moved into that time.
  claim if tx.role >= coach_role and not asks_to_close_gaps { moves_nobody(old state, state) }

  claim if succeeds { is_canceled(old state, state, id, minute_of(tx.now)) }

  // Its day's gaps may then close.
  claim if succeeds {
    (old state).booking_at(id) is some(made)
      and (old state).days.row(made.date) is some(was)
      and state.days.row(made.date) is some(day)
      and (old state).terms is some(current)
      and any rest: Day {
        rest.has_hours_and_terms_of(was)
          and rest.lessons == was.lessons.filter(other => other.id != id)
          and day
            == if (tx.role < coach_role or asks_to_close_gaps)
                and hours_leave_break(old state, made.date, rest, current) {
                  close_gaps(rest, current, minute_of(tx.now))
                } else {
                  rest
                }
      }
  }

  claim if succeeds {
    (old state).booking_at(id) is some(made)
      and state.bookings.differs_only_at((old state).bookings, id)
      and state.days.differs_only_at((old state).days, made.date)
  }

  caller = access.writer_for(tx)
  booking = access.standing_booking(state, caller, id)
  now = minute_of(tx.now)
  var day = calendar.find_day(state, booking.date)
  lesson = day.remove(id) else panic("a booking's lesson is in its day")
  if now > lesson.slot.start {
    fail error.conflict("that lesson has begun", code: "too_late")
  }

  current = state.terms else panic("the terms are set before a day is opened")
  may_shift = (asks_to_close_gaps or not caller.is_coach)
    and hours_leave_break(state, booking.date, day, current)
  state.days.put(booking.date, if may_shift { close_gaps(day, current, now) } else { day })

  student = state.bookings.get(id)?.owner else panic("the booking was just read")
  by: Canceler = if student == tx.user_id { :student } else { :coach }
  cancellation = Cancellation { by, at: tx.now, lesson }
  state.bookings.put(id, Private(student, Booking { ..booking, cancellation }))
}

// Cancels a lesson, and each later one of its series that still stands.
pub fn stop_series(edit state: State, tx: Tx, id: Str, asks_to_close_gaps: Bool) {
  // Just those are canceled, so no earlier lesson is, and none outside the series.
  claim if succeeds {
    every other: Text {
      if is_stopped_with(old state, id, other) {
        can_cancel(old state, tx, other) and is_canceled(old state, state, other, minute_of(tx.now))
      } else {
        state.bookings.row(other) == (old state).bookings.row(other)
      }
    }
  }

  claim if succeeds {
    every date: Date {
      state.days.row(date) == (old state).days.row(date) or any other: Text {
        is_stopped_with(old state, id, other) and (old state).booking_at(other)?.date == date
      }
    }
  }

  // It's refused only if one of those lessons would be, by itself.
  claim if fails and is_one_students(old state, id) {
    any other: Text {
      is_stopped_with(old state, id, other) and not can_cancel(old state, tx, other)
    }
  }

  // The coach may be canceling because they're away, so nobody is moved into that time.
  claim if succeeds and tx.role >= coach_role and not asks_to_close_gaps {
    moves_nobody(old state, state)
  }

  cancel_all(edit state, tx, ids_to_stop(state, access.writer_for(tx), id), asks_to_close_gaps)
}

// The lesson's own id comes first, so that it's the one whose refusal is given.
fn ids_to_stop(state: State, caller: Viewer, id: Str) -> List<Text> {
  claim if is_one_students(state, id) {
    succeeds
      == (state.booking_at(id) is not none
        and (caller.is_coach or state.bookings.row(id)?.owner == caller.id))
  }

  claim if succeeds {
    are_on_different_dates(state, result)
      and every other: Text { result.has(other) == is_stopped_with(state, id, other) }
  }

  first = access.booking(state, caller, id)
  var ids: List<Text> = [id], reached = first.date
  series = first.series else return ids
  members = state.bookings.all_with_key(it => it.series, series).keys()
  for done, other_id in members {
    invariant reached >= first.date and are_on_different_dates(state, ids)
    invariant every found in ids {
      state.booking_at(found) is some(made) and made.date <= reached
    }

    invariant every other: Text {
      ids.has(other)
        == (is_stopped_with(state, id, other) and (other == id or members[..done].has(other)))
    }

    prove state.booking_at(other_id)?.series == series
    other = access.booking(state, caller, other_id)
    if other.date <= first.date or other.cancellation is not none { continue }
    if other.date <= reached {
      panic("a series' ids are made in order of date, one for each")
    }

    reached = other.date
    ids.push(other_id)
  }

  ids
}

fn cancel_all(edit state: State, tx: Tx, ids: [Text], asks_to_close_gaps: Bool) {
  proved require are_on_different_dates(state, ids)
  claim succeeds == every id in ids { can_cancel(old state, tx, id) }
  claim if succeeds { are_canceled(old state, state, tx, ids, asks_to_close_gaps) }

  for done, id in ids {
    invariant are_canceled(old state, state, tx, ids[..done], asks_to_close_gaps)

    cancel(edit state, tx, id, asks_to_close_gaps)
  }
}

// What follows says what a student may expect. It's kept apart from the code above, which it
// judges.

// The caller is the lesson's student or the coach, and it hasn't been canceled or begun.
spec fn can_cancel(state: State, tx: Tx, id: Str) -> Bool {
  state.booking_at(id) is some(booking)
    and (tx.role >= coach_role or state.bookings.row(id)?.owner == tx.user_id)
    and booking.cancellation is none
    and state.days.row(booking.date)?.lesson(id) is some(lesson)
    and tx.now.micros() <= lesson.slot.start * 60_000_000
}

// The lesson has left its day, whose others have moved only as they may. Its booking keeps it as it
// last stood.
spec fn is_canceled(before: State, after: State, id: Str, now: Minute) -> Bool {
  before.booking_at(id) is some(made)
    and before.days.row(made.date) is some(was)
    and after.days.row(made.date) is some(day)
    and after.booking_at(id) is some(booking)
    and booking.cancellation is some(cancellation)
    and booking == Booking { ..made, cancellation }
    and after.bookings.row(id)?.owner == before.bookings.row(id)?.owner
    and was.lesson(id) == cancellation.lesson
    and (every lesson in was.lessons {
      lesson.id == id
        or (day.lesson(lesson.id) is some(placed) and is_consented(lesson, placed, now))
    })
    and (every placed in day.lessons { was.lesson(placed.id) is not none })
    and day.lesson(id) is none
    and day.has_hours_and_terms_of(was)
    and before.terms is some(current)
    and every at in 1..day.lessons.size {
      pair_keeps_current_break(current, was, day.lessons[at - 1], day.lessons[at])
    }
}

// It's the lesson itself, or a later one of its series that still stands.
spec fn is_stopped_with(state: State, id: Str, other: Str) -> Bool {
  other == id
    or (state.booking_at(id) is some(first)
      and state.booking_at(other) is some(made)
      and first.series is not none
      and made.series == first.series
      and made.date > first.date
      and made.cancellation is none)
}

// The lesson's series, if it has one, is all one student's. The store's rules keep it so.
spec fn is_one_students(state: State, id: Str) -> Bool {
  every other: Text {
    if state.booking_at(id)?.series is some(series) and state.booking_at(other)?.series == series {
      state.bookings.row(other)?.owner == state.bookings.row(id)?.owner
    }
  }
}

spec fn are_on_different_dates(state: State, ids: [Text]) -> Bool {
  (every id in ids { state.booking_at(id) is not none }) and every j in 0..ids.size {
    every i in 0..j {
      state.booking_at(ids[i])?.date != state.booking_at(ids[j])?.date
    }
  }
}

// The caller has canceled each of these lessons, and no other day or booking has changed.
spec fn are_canceled(
  before: State,
  after: State,
  tx: Tx,
  ids: [Text],
  asks_to_close_gaps: Bool,
) -> Bool {
  after.terms == before.terms
    and (every id in ids {
      can_cancel(before, tx, id) and is_canceled(before, after, id, minute_of(tx.now))
    })
    and (every id: Text {
      ids.has(id) or after.bookings.row(id) == before.bookings.row(id)
    })
    and (every date: Date {
      (any id in ids { before.booking_at(id)?.date == date })
        or after.days.row(date) == before.days.row(date)
    })
    and if tx.role >= coach_role and not asks_to_close_gaps { moves_nobody(before, after) }
}

// Every lesson that's left, on every day, is just as it was.
spec fn moves_nobody(before: State, after: State) -> Bool {
  every date: Date {
    if after.days.row(date) is some(day) {
      every lesson in day.lessons { before.days.row(date)?.lesson(lesson.id) == lesson }
    }
  }
}
