// Booking and stopping a series: one lesson a week, at one time. Each is an ordinary lesson.
import error
import time { Date }
import zone { Zone }
import server/saved_state { Tx }
import ./access { Viewer }
import ./booking {
  Sale, add_lesson, after_quota, can_cancel, cancel, is_added, is_canceled, is_as_chosen, is_sold,
  not_offered, price_changed, quote,
}
import ./calendar { open_weeks }
import ./day { Lesson, has_room, is_for_sale }
import ./gaps { Place, Slot }
import ./local_time { ClockTime, start_at }
import ./minutes { Minute, minute_of }
import ./series_offers { is_on_offer_weekly, series_offers }
import ./state { State, coach_role, is_sold_under }
import ./terms { Length, ShiftMinutes }
import ./weeks { Week, are_in_order }

// What a student asks for in every week.
pub data Order { time: ClockTime, minutes: Length, place: Place, shift_minutes: ShiftMinutes? }

pub data Series { id: Text, price_cents: Int, lesson_ids: List<Text> }

// Books those of the dates that are open.
pub fn book(
  edit state: State,
  edit tx: Tx,
  local: Zone,
  dates: [Date],
  order: Order,
  expected_cents: Int?,
  expected_dates: [Date]?,
) -> Series {
  proved require are_in_order(dates)

  spec weeks = open_weeks(old state, dates)
  spec now = minute_of((old tx).now)

  // Each of those dates gains one lesson, which is the caller's, as they ordered it.
  claim if succeeds {
    can_book(local, weeks, order, now) and result.lesson_ids.size == weeks.size
  }

  claim if succeeds {
    any sales: [Sale] {
      are_as_ordered(local, weeks, sales, order, now)
        and are_added(old state, state, (old tx).user_id, result.lesson_ids, sales, result.id)
        and result.price_cents == sales.sum(sale => sale.quoted.price_cents)
    }
  }

  // The store's rule on prices and ranges needs that in its own words.
  claim if succeeds {
    every id: Text {
      state.bookings.row(id) == (old state).bookings.row(id) or is_as_sold(state, id, now)
    }
  }

  claim if succeeds and expected_cents is some(cents) { result.price_cents == cents }

  // A student who says which dates they expect has a new lesson on each of those, and on no other.
  claim if succeeds and expected_dates is some(expected) {
    (every date in expected {
      any id in result.lesson_ids { state.booking_at(id)?.date == date }
    })
      and every id in result.lesson_ids {
        state.booking_at(id) is some(made) and expected.has(made.date)
      }
  }

  claim if expected_cents is none
      and can_book(local, weeks, order, now)
      and (if expected_dates is some(expected) { are_dates_of(weeks, expected) }) {
    succeeds
  }

  claim if fails { identical(state, old state) }

  sales = plan(local, calendar.find_weeks(state, dates), order, minute_of(tx.now))
  if expected_dates is some(expected) and not are_on(sales, expected) {
    refusal = error.conflict("that series has other dates", code: "dates_changed")
    fail after_quota(state, tx.user_id, new_lessons: sales.size, refusal)
  }

  price_cents = sales.sum(sale => Int(sale.quoted.price_cents))
  if expected_cents is some(cents) and cents != price_cents {
    fail after_quota(state, tx.user_id, new_lessons: sales.size, price_changed())
  }

  id = tx.new_id()
  lesson_ids = add_lessons(edit state, edit tx, sales, id)
  prove every i in 0..sales.size { is_as_sold(state, lesson_ids[i], now) } by {
    if state.booking_at(lesson_ids[i]) is some(made) {
      spec lesson = Lesson {
        id: lesson_ids[i],
        slot: sales[i].slot,
        leeway: sales[i].quoted.leeway,
      }

      booking.chosen_is_sold(weeks[i].day.terms, lesson, made, order.shift_minutes, now)
    }
  }

  Series { id, price_cents, lesson_ids }
}

fn are_on(sales: [Sale], dates: [Date]) -> Bool {
  sales.all(sale => dates.has(sale.date))
    and dates.all(date => sales.any(sale => sale.date == date))
}

fn add_lessons(edit state: State, edit tx: Tx, sales: [Sale], series: Text) -> List<Text> {
  proved require every j in 0..sales.size {
    every i in 0..j { sales[i].date != sales[j].date }
  }

  proved require every sale in sales {
    state.days.row(sale.date) is some(day) and has_room(day, sale.slot)
  }

  claim are_added(old state, state, (old tx).user_id, result, sales, series)

  var ids = List<Text>()
  for done, sale in sales {
    invariant are_added(old state, state, (old tx).user_id, ids, sales[..done], series)

    ids.push(add_lesson(edit state, edit tx, sale, series))
  }

  ids
}

// Each kind of refusal is looked for in every week before the next kind is, so that they come in
// the order of a single booking's.
fn plan(local: Zone, weeks: [Week], order: Order, now: Minute) -> List<Sale> {
  proved require not weeks.is_empty()
  claim succeeds == can_book(local, weeks, order, now)
  claim if succeeds { are_as_ordered(local, weeks, result, order, now) }

  for week in weeks { _ = calendar.find_product(week.day, order.minutes) }
  on_offer = series_offers(local, weeks, order.minutes, order.place, now)
  if not on_offer.any(offer => offer.time == order.time) { fail not_offered() }
  if order.shift_minutes is some(minutes) {
    for week in weeks { _ = calendar.find_shift(week.day, minutes) }
  }

  var sales = List<Sale>()
  for done, week in weeks {
    invariant are_as_ordered(local, weeks[..done], sales, order, now)

    start = start_at(local, week.date, order.time) else panic("that time is on offer")
    slot = Slot { start, minutes: order.minutes, place: order.place }
    sales.push(Sale {
      date: week.date,
      slot,
      quoted: quote(week.day, slot, order.shift_minutes, now),
    })
  }

  sales
}

// Cancels a lesson, and each later one of its series that still stands.
pub fn stop(edit state: State, tx: Tx, id: Str, asks_to_close_gaps: Bool) {
  claim if succeeds {
    every other: Text {
      if is_stopped_with(old state, id, other) {
        can_cancel(old state, tx, other) and is_canceled(old state, state, other, minute_of(tx.now))
      } else {
        state.bookings.row(other) == (old state).bookings.row(other)
      }
    }
  }

  claim if succeeds {
    every date: Date {
      state.days.row(date) == (old state).days.row(date) or any other: Text {
        is_stopped_with(old state, id, other) and (old state).booking_at(other)?.date == date
      }
    }
  }

  // It's refused only if one of those lessons would be, by itself.
  claim if fails and is_one_students(old state, id) {
    any other: Text {
      is_stopped_with(old state, id, other) and not can_cancel(old state, tx, other)
    }
  }

  // No earlier lesson is canceled, and none outside the series.
  claim if succeeds {
    every other: Text {
      if other != id
          and (old state).booking_at(id) is some(first)
          and (old state).booking_at(other) is some(made)
          and (made.date <= first.date or made.series is none or made.series != first.series) {
        state.booking_at(other) == made
      }
    }
  }

  // The coach may be canceling because they're away, so nobody is moved into that time.
  claim if succeeds and tx.role >= coach_role and not asks_to_close_gaps {
    moves_nobody(old state, state)
  }

  cancel_all(edit state, tx, ids_to_stop(state, access.writer_for(tx), id), asks_to_close_gaps)
}

// The lesson's own id comes first, so that it's the one whose refusal is given.
fn ids_to_stop(state: State, caller: Viewer, id: Str) -> List<Text> {
  claim if is_one_students(state, id) {
    succeeds
      == (state.booking_at(id) is not none
        and (caller.is_coach or state.bookings.row(id)?.owner == caller.id))
  }

  claim if succeeds {
    are_on_different_dates(state, result)
      and every other: Text { result.has(other) == is_stopped_with(state, id, other) }
  }

  first = access.booking(state, caller, id)
  var ids: List<Text> = [id], reached = first.date
  series = first.series else return ids
  members = state.bookings.all_with_key(it => it.series, series).keys()
  for done, other_id in members {
    invariant reached >= first.date and are_on_different_dates(state, ids)
    invariant every found in ids {
      state.booking_at(found) is some(made) and made.date <= reached
    }

    invariant every other: Text {
      ids.has(other)
        == (is_stopped_with(state, id, other) and (other == id or members[..done].has(other)))
    }

    prove state.booking_at(other_id)?.series == series
    other = access.booking(state, caller, other_id)
    if other.date <= first.date or other.cancellation is not none { continue }
    if other.date <= reached {
      panic("a series' ids are made in order of date, one for each")
    }

    reached = other.date
    ids.push(other_id)
  }

  ids
}

fn cancel_all(edit state: State, tx: Tx, ids: [Text], asks_to_close_gaps: Bool) {
  proved require are_on_different_dates(state, ids)
  claim succeeds == every id in ids { can_cancel(old state, tx, id) }
  claim if succeeds { are_canceled(old state, state, tx, ids, asks_to_close_gaps) }

  for done, id in ids {
    invariant are_canceled(old state, state, tx, ids[..done], asks_to_close_gaps)

    cancel(edit state, tx, id, asks_to_close_gaps)
  }
}

// What follows says what a student may expect. It's kept apart from the code above, which it
// judges.

// The time is on offer, and every week sells the length and can still give the shift.
spec fn can_book(local: Zone, weeks: [Week], order: Order, now: Minute) -> Bool {
  not weeks.is_empty()
    and is_on_offer_weekly(local, weeks, order.time, order.minutes, order.place, now)
    and every week in weeks {
      start_at(local, week.date, order.time) is some(start)
        and is_sold(
          week.day.terms,
          Slot { start, minutes: order.minutes, place: order.place },
          order.shift_minutes,
          now,
        )
    }
}

// They're just the weeks' dates, in any order and any number of times.
spec fn are_dates_of(weeks: [Week], dates: [Date]) -> Bool {
  (every week in weeks { dates.has(week.date) }) and every date in dates {
    any week in weeks { week.date == date }
  }
}

// There's one sale for each week, at the time that was ordered, under that day's own terms.
spec fn are_as_ordered(
  local: Zone,
  weeks: [Week],
  sales: [Sale],
  order: Order,
  now: Minute,
) -> Bool {
  sales.size == weeks.size and every i, sale in sales {
    sale.date == weeks[i].date
      and start_at(local, sale.date, order.time) == sale.slot.start
      and sale.slot.minutes == order.minutes
      and sale.slot.place == order.place
      and is_for_sale(weeks[i].day, sale.slot, now)
      and is_sold(weeks[i].day.terms, sale.slot, order.shift_minutes, now)
      and is_as_chosen(
        weeks[i].day.terms,
        sale.slot,
        order.shift_minutes,
        sale.quoted.leeway,
        sale.quoted.price_cents,
      )
  }
}

// Each sale has become a lesson of the series, and no other day or booking has changed.
spec fn are_added(
  before: State,
  after: State,
  student: Str,
  ids: [Text],
  sales: [Sale],
  series: Text,
) -> Bool {
  ids.size == sales.size
    and (every i, sale in sales { is_added(before, after, student, ids[i], sale, series) })
    and (every id: Text {
      ids.has(id) or after.bookings.row(id) == before.bookings.row(id)
    })
    and every date: Date {
      (any sale in sales { sale.date == date }) or after.days.row(date) == before.days.row(date)
    }
}

spec fn is_as_sold(state: State, id: Str, now: Minute) -> Bool {
  state.booking_at(id) is some(made)
    and state.days.row(made.date) is some(day)
    and day.lesson(id) is some(lesson)
    and is_sold_under(day.terms, lesson, made, now)
}

// It's the lesson itself, or a later one of its series that still stands.
spec fn is_stopped_with(state: State, id: Str, other: Str) -> Bool {
  other == id
    or (state.booking_at(id) is some(first)
      and state.booking_at(other) is some(made)
      and first.series is not none
      and made.series == first.series
      and made.date > first.date
      and made.cancellation is none)
}

// The lesson's series, if it has one, is all one student's. The store's rules keep it so.
spec fn is_one_students(state: State, id: Str) -> Bool {
  every other: Text {
    if state.booking_at(id)?.series is some(series) and state.booking_at(other)?.series == series {
      state.bookings.row(other)?.owner == state.bookings.row(id)?.owner
    }
  }
}

spec fn are_on_different_dates(state: State, ids: [Text]) -> Bool {
  (every id in ids { state.booking_at(id) is not none }) and every j in 0..ids.size {
    every i in 0..j {
      state.booking_at(ids[i])?.date != state.booking_at(ids[j])?.date
    }
  }
}

// The caller has canceled each of these lessons, and no other day or booking has changed.
spec fn are_canceled(
  before: State,
  after: State,
  tx: Tx,
  ids: [Text],
  asks_to_close_gaps: Bool,
) -> Bool {
  after.terms == before.terms
    and (every id in ids {
      can_cancel(before, tx, id) and is_canceled(before, after, id, minute_of(tx.now))
    })
    and (every id: Text {
      ids.has(id) or after.bookings.row(id) == before.bookings.row(id)
    })
    and (every date: Date {
      (any id in ids { before.booking_at(id)?.date == date })
        or after.days.row(date) == before.days.row(date)
    })
    and if tx.role >= coach_role and not asks_to_close_gaps { moves_nobody(before, after) }
}

// Every lesson that's left, on every day, is just as it was.
spec fn moves_nobody(before: State, after: State) -> Bool {
  every date: Date {
    if after.days.row(date) is some(day) {
      every lesson in day.lessons { before.days.row(date)?.lesson(lesson.id) == lesson }
    }
  }
}
