// Booking and stopping a series: one lesson a week, at one time. Each is an ordinary lesson.
import time { Date }
import zone { Zone }
import server/saved_state { Tx }
import ./access
import ./booking { Quote, add_lesson, cancel, not_offered, price_refusal, quote }
import ./calendar
import ./gaps { Place, Slot }
import ./local_time { ClockTime, start_at }
import ./minutes { Minute, minute_of }
import ./series_offers { series_offers }
import ./state { State }
import ./terms { Length, ShiftMinutes }
import ./weeks { Week }

// What a student asks for in every week.
pub data Order { time: ClockTime, minutes: Length, place: Place, shift_minutes: ShiftMinutes? }

pub data Series { id: Text, price_cents: Int, lesson_ids: List<Text> }

// Books those of the dates that are open.
pub fn book(
  edit state: State,
  edit tx: Tx,
  local: Zone,
  dates: [Date],
  order: Order,
  expected_cents: Int?,
) -> Series {
  sales = plan(local, calendar.find_weeks(state, dates), order, minute_of(tx.now))
  price_cents = sales.sum(sale => Int(sale.quoted.price_cents))
  if expected_cents is some(cents) and cents != price_cents {
    fail price_refusal(state, tx.user_id, new_lessons: sales.size)
  }

  id = tx.new_id()
  var lesson_ids = List<Text>()
  for sale in sales {
    lesson_ids.push(add_lesson(edit state, edit tx, sale.date, sale.slot, sale.quoted, series: id))
  }

  Series { id, price_cents, lesson_ids }
}

// One week's lesson, before it's booked.
data Sale { date: Date, slot: Slot, quoted: Quote }

// Each kind of refusal is looked for in every week before the next kind is, so that they come in
// the order of a single booking's.
fn plan(local: Zone, weeks: [Week], order: Order, now: Minute) -> List<Sale> {
  for week in weeks { _ = calendar.find_product(week.day, order.minutes) }
  on_offer = series_offers(local, weeks, order.minutes, order.place, now)
  if not on_offer.any(offer => offer.time == order.time) { fail not_offered() }
  if order.shift_minutes is some(minutes) {
    for week in weeks { _ = calendar.find_shift(week.day, minutes) }
  }

  var sales = List<Sale>()
  for week in weeks {
    start = start_at(local, week.date, order.time) else panic("that time is on offer")
    slot = Slot { start, minutes: order.minutes, place: order.place }
    sales.push(Sale {
      date: week.date,
      slot,
      quoted: quote(week.day, slot, order.shift_minutes, now),
    })
  }

  sales
}

// Cancels a lesson, and each later one of its series that still stands.
pub fn stop(edit state: State, tx: Tx, id: Str, asks_to_close_gaps: Bool) {
  caller = access.writer_for(tx)
  first = access.booking(state, caller, id)
  cancel(edit state, tx, id, asks_to_close_gaps)

  series = first.series else return
  var reached = first.date
  for other_id in state.bookings.all_with_key(it => it.series, series).keys() {
    other = access.booking(state, caller, other_id)
    if other.date <= first.date or other.cancellation is not none { continue }
    if other.date <= reached {
      panic("a series' ids are made in order of date, one for each")
    }

    reached = other.date
    cancel(edit state, tx, other_id, asks_to_close_gaps)
  }
}
