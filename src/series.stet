// Booking a series: one lesson a week, at one time. Each is an ordinary lesson.
import error
import time { Date }
import zone { Zone }
import server/saved_state { Tx }
import ./booking {
  Sale, add_lesson, check_quota, is_added, is_as_chosen, is_sold, not_offered, price_changed, quote,
}
import ./calendar { open_weeks }
import ./day { Lesson, has_room, is_for_sale }
import ./gaps { Place, Slot }
import ./local_time { ClockTime, start_at }
import ./minutes { Minute, minute_of }
import ./series_offers { is_on_offer_weekly, series_offers }
import ./state { State, is_sold_under }
import ./terms { Length, ShiftMinutes }
import ./weeks { Week, are_in_order }

// What a student asks for in every week.
pub data Order { time: ClockTime, minutes: Length, place: Place, shift_minutes: ShiftMinutes? }

pub data Series { id: Text, price_cents: Int, lesson_ids: List<Text> }

// Books those of the dates that are open.
pub fn book(
  edit state: State,
  edit tx: Tx,
  local: Zone,
  dates: [Date],
  order: Order,
  expected_cents: Int?,
  expected_dates: [Date]?,
) -> Series {
  proved require are_in_order(dates)

  spec weeks = open_weeks(old state, dates)
  spec now = minute_of((old tx).now)

  // Each of those dates gains one lesson, which is the caller's, as they ordered it.
  claim if succeeds {
    can_book(local, weeks, order, now) and result.lesson_ids.size == weeks.size
  }

  claim if succeeds {
    any sales: [Sale] {
      are_as_ordered(local, weeks, sales, order, now)
        and are_added(old state, state, (old tx).user_id, result.lesson_ids, sales, result.id)
        and result.price_cents == sales.sum(sale => sale.quoted.price_cents)
    }
  }

  // The store's rule on prices and ranges needs that in its own words.
  claim if succeeds {
    every id: Text {
      state.bookings.row(id) == (old state).bookings.row(id) or is_as_sold(state, id, now)
    }
  }

  claim if succeeds and expected_cents is some(cents) { result.price_cents == cents }

  // A student who says which dates they expect has a new lesson on each of those, and on no other.
  claim if succeeds and expected_dates is some(expected) {
    (every date in expected {
      any id in result.lesson_ids { state.booking_at(id)?.date == date }
    })
      and every id in result.lesson_ids {
        state.booking_at(id) is some(made) and expected.has(made.date)
      }
  }

  claim if expected_cents is none
      and can_book(local, weeks, order, now)
      and (if expected_dates is some(expected) { are_dates_of(weeks, expected) }) {
    succeeds
  }

  claim if fails { identical(state, old state) }

  sales = plan(local, calendar.find_weeks(state, dates), order, minute_of(tx.now))
  if expected_dates is some(expected) and not are_on(sales, expected) {
    check_quota(state, tx.user_id, new_lessons: sales.size)
    fail error.conflict("that series has other dates", code: "dates_changed")
  }

  price_cents = sales.sum(sale => Int(sale.quoted.price_cents))
  if expected_cents is some(cents) and cents != price_cents {
    check_quota(state, tx.user_id, new_lessons: sales.size)
    fail price_changed()
  }

  id = tx.new_id()
  lesson_ids = add_lessons(edit state, edit tx, sales, id)
  prove every i in 0..sales.size { is_as_sold(state, lesson_ids[i], now) } by {
    if state.booking_at(lesson_ids[i]) is some(made) {
      spec lesson = Lesson {
        id: lesson_ids[i],
        slot: sales[i].slot,
        leeway: sales[i].quoted.leeway,
      }

      booking.chosen_is_sold(weeks[i].day.terms, lesson, made, order.shift_minutes, now)
    }
  }

  Series { id, price_cents, lesson_ids }
}

fn are_on(sales: [Sale], dates: [Date]) -> Bool {
  sales.all(sale => dates.has(sale.date))
    and dates.all(date => sales.any(sale => sale.date == date))
}

fn add_lessons(edit state: State, edit tx: Tx, sales: [Sale], series: Text) -> List<Text> {
  proved require every j in 0..sales.size {
    every i in 0..j { sales[i].date != sales[j].date }
  }

  proved require every sale in sales {
    state.days.row(sale.date) is some(day) and has_room(day, sale.slot)
  }

  claim are_added(old state, state, (old tx).user_id, result, sales, series)

  var ids = List<Text>()
  for done, sale in sales {
    invariant are_added(old state, state, (old tx).user_id, ids, sales[..done], series)

    ids.push(add_lesson(edit state, edit tx, sale, series))
  }

  ids
}

// Each kind of refusal is looked for in every week before the next kind is, so that they come in
// the order of a single booking's.
fn plan(local: Zone, weeks: [Week], order: Order, now: Minute) -> List<Sale> {
  proved require not weeks.is_empty()
  claim succeeds == can_book(local, weeks, order, now)
  claim if succeeds { are_as_ordered(local, weeks, result, order, now) }

  for week in weeks { _ = calendar.find_product(week.day, order.minutes) }
  on_offer = series_offers(local, weeks, order.minutes, order.place, now)
  if not on_offer.any(offer => offer.time == order.time) { fail not_offered() }
  if order.shift_minutes is some(minutes) {
    for week in weeks { _ = calendar.find_shift(week.day, minutes) }
  }

  var sales = List<Sale>()
  for done, week in weeks {
    invariant are_as_ordered(local, weeks[..done], sales, order, now)

    start = start_at(local, week.date, order.time) else panic("that time is on offer")
    slot = Slot { start, minutes: order.minutes, place: order.place }
    sales.push(Sale {
      date: week.date,
      slot,
      quoted: quote(week.day, slot, order.shift_minutes, now),
    })
  }

  sales
}

// What follows says what a student may expect. It's kept apart from the code above, which it
// judges.

// The time is on offer, and every week sells the length and can still give the shift.
spec fn can_book(local: Zone, weeks: [Week], order: Order, now: Minute) -> Bool {
  not weeks.is_empty()
    and is_on_offer_weekly(local, weeks, order.time, order.minutes, order.place, now)
    and every week in weeks {
      start_at(local, week.date, order.time) is some(start)
        and is_sold(
          week.day.terms,
          Slot { start, minutes: order.minutes, place: order.place },
          order.shift_minutes,
          now,
        )
    }
}

// They're just the weeks' dates, in any order and any number of times.
spec fn are_dates_of(weeks: [Week], dates: [Date]) -> Bool {
  (every week in weeks { dates.has(week.date) }) and every date in dates {
    any week in weeks { week.date == date }
  }
}

// There's one sale for each week, at the time that was ordered, under that day's own terms.
spec fn are_as_ordered(
  local: Zone,
  weeks: [Week],
  sales: [Sale],
  order: Order,
  now: Minute,
) -> Bool {
  sales.size == weeks.size and every i, sale in sales {
    sale.date == weeks[i].date
      and start_at(local, sale.date, order.time) == sale.slot.start
      and sale.slot.minutes == order.minutes
      and sale.slot.place == order.place
      and is_for_sale(weeks[i].day, sale.slot, now)
      and is_sold(weeks[i].day.terms, sale.slot, order.shift_minutes, now)
      and is_as_chosen(
        weeks[i].day.terms,
        sale.slot,
        order.shift_minutes,
        sale.quoted.leeway,
        sale.quoted.price_cents,
      )
  }
}

// Each sale has become a lesson of the series, and no other day or booking has changed.
spec fn are_added(
  before: State,
  after: State,
  student: Str,
  ids: [Text],
  sales: [Sale],
  series: Text,
) -> Bool {
  ids.size == sales.size
    and (every i, sale in sales { is_added(before, after, student, ids[i], sale, series) })
    and (every id: Text {
      ids.has(id) or after.bookings.row(id) == before.bookings.row(id)
    })
    and every date: Date {
      (any sale in sales { sale.date == date }) or after.days.row(date) == before.days.row(date)
    }
}

spec fn is_as_sold(state: State, id: Str, now: Minute) -> Bool {
  state.booking_at(id) is some(made)
    and state.days.row(made.date) is some(day)
    and day.lesson(id) is some(lesson)
    and is_sold_under(day.terms, lesson, made, now)
}
