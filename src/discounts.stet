// Which shifts a student can still be given with an offer, and what they'd then pay.
import json { Json }
import zone { Zone }
import ./leeway { discounted, leeway_for }
import ./local_time { ClockTime, start_at }
import ./minutes { Minute }
import ./terms { Cents, Shift, Terms }
import ./weeks { Week }

// `price_cents` is what's paid with that shift.
pub data Discount { shift_minutes: Int, price_cents: Int }
pub Discount is Json

pub fn lesson_discounts(
  terms: Terms,
  full_price: Cents,
  start: Minute,
  now: Minute,
) -> List<Discount> {
  terms.shifts.filter_map(shift => {
    price_cents = try price_with(shift, terms, full_price, start, now)
    Discount { shift_minutes: shift.minutes, price_cents }
  })
}

// The shifts that every week can still give, at a time that's on offer. `full_prices` has one for
// each week.
pub fn series_discounts(
  local: Zone,
  weeks: [Week],
  full_prices: [Cents],
  time: ClockTime,
  now: Minute,
) -> List<Discount> {
  starts = weeks.map(week => start_at(local, week.date, time) else panic("that time is on offer"))
  weeks[0].day.terms.shifts.filter_map(first => {
    var total = 0
    for at, week in weeks {
      terms = week.day.terms
      shift = try terms.shifts.first_where(shift => shift.minutes == first.minutes)
      total += try price_with(shift, terms, full_prices[at], starts[at], now)
    }

    Discount { shift_minutes: first.minutes, price_cents: total }
  })
}

// Returns none once the shift's cutoff has passed.
fn price_with(shift: Shift, terms: Terms, full_price: Cents, start: Minute, now: Minute) -> Cents? {
  if leeway_for(start, shift, terms.notice_hours, now) is none { return none }
  discounted(full_price, shift)
}
