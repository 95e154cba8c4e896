// Booking a lesson. Its time goes in its day, and who booked it goes in a private row.
import error
import time { Date }
import server/private_rows { Private }
import server/saved_state { Tx }
import ./calendar
import ./day { Day, Lesson, has_room, with_lesson }
import ./gaps { Slot }
import ./leeway { Leeway, discounted, is_agreed, leeway_for }
import ./minutes { Minute, minute_of }
import ./offers { is_on_offer, offers }
import ./state { Booking, State, is_sold_under, max_bookings_per_student, too_many_bookings }
import ./terms { Cents, ShiftMinutes, Terms }

// Returns the id of the new lesson, which is also its booking's.
pub fn book(
  edit state: State,
  edit tx: Tx,
  date: Date,
  slot: Slot,
  shift_minutes: ShiftMinutes?,
  expected_cents: Int?,
) -> Text {
  claim succeeds
    == ((old state).days.row(date) is some(day)
      and can_book(day, slot, shift_minutes, minute_of((old tx).now))
      and if expected_cents is some(cents) { is_price_of(day.terms, slot, shift_minutes, cents) })

  // A student who says what they expect to pay is booked at that price, or not at all.
  claim if succeeds and expected_cents is some(cents) {
    state.booking_at(result)?.price_cents == cents
  }

  claim if fails { identical(state, old state) }

  // The day gains just this lesson, and it's the caller's, on the terms that they chose.
  claim if succeeds {
    (old state).days.row(date) is some(was)
      and state.days.row(date) is some(day)
      and day.lesson(result) is some(lesson)
      and state.booking_at(result) is some(booking)
      and state.bookings.row(result)?.owner == (old tx).user_id
      and day.has_hours_and_terms_of(was)
      and day.lessons == with_lesson(was.lessons, lesson)
      and lesson.slot == slot
      and booking.date == date
      and booking.booked_start == slot.start
      and booking.cancellation is none
      and booking.series is none
      and is_as_chosen(was.terms, slot, shift_minutes, lesson.leeway, booking.price_cents)
  }

  claim if succeeds {
    (old state).bookings.row(result) is none
      and state.bookings.differs_only_at((old state).bookings, result)
      and state.days.differs_only_at((old state).days, date)
  }

  day = calendar.find_day(state, date)
  now = minute_of(tx.now)
  _ = calendar.find_product(day, slot.minutes)
  if not offers(day, slot.minutes, slot.place, now).any(offer => offer.start == slot.start) {
    fail not_offered()
  }

  quoted = quote(day, slot, shift_minutes, now)
  if expected_cents is some(cents) and cents != quoted.price_cents {
    check_quota(state, tx.user_id, new_lessons: 1)
    fail price_changed()
  }

  add_lesson(edit state, edit tx, Sale { date, slot, quoted }, series: none)
}

// A lesson that's about to be booked.
pub data Sale { date: Date, slot: Slot, quoted: Quote }

// Gives the caller a lesson whose start is on offer, and returns its id.
pub fn add_lesson(edit state: State, edit tx: Tx, sale: Sale, series: Text?) -> Text {
  // So the panics about the day can't happen.
  proved require state.days.row(sale.date) is some(day) and has_room(day, sale.slot)

  claim is_added(old state, state, (old tx).user_id, result, sale, series)
  claim state.bookings.differs_only_at((old state).bookings, result)
  claim state.days.differs_only_at((old state).days, sale.date)

  var day = state.days.get(sale.date) else panic("the day is open")
  id = tx.new_id()
  lesson = Lesson { id, slot: sale.slot, leeway: sale.quoted.leeway }

  // allow(slow-guard): `add` tests that the id is new, among about 100 lessons at most.
  if not day.add(lesson) { panic("a start that's on offer has room") }
  state.days.put(sale.date, day)

  student = tx.members.get(tx.user_id) else panic("the caller is a member")
  booking = Booking {
    student_name: student.name,
    date: sale.date,
    booked_start: sale.slot.start,
    price_cents: sale.quoted.price_cents,
    series,
  }

  state.bookings.insert(id, Private(tx.user_id, booking))
  id
}

pub data Quote { leeway: Leeway?, price_cents: Cents }

// Fails unless the day sells this length, and can still give this shift.
pub fn quote(day: Day, slot: Slot, shift_minutes: ShiftMinutes?, now: Minute) -> Quote {
  claim succeeds == is_sold(day.terms, slot, shift_minutes, now)
  claim if succeeds {
    is_as_chosen(day.terms, slot, shift_minutes, result.leeway, result.price_cents)
  }

  price_cents = calendar.find_product(day, slot.minutes).price_cents
  minutes = shift_minutes else return Quote { leeway: none, price_cents }
  shift = calendar.find_shift(day, minutes)
  leeway = leeway_for(slot.start, shift, day.terms.notice_hours, now)
    else fail error.conflict("it's too late for that lesson to move", code: "past_cutoff")
  Quote { leeway, price_cents: discounted(price_cents, shift) }
}

// Fails as the store would, once the lessons were added. Call it before refusing a booking for what
// its student expected, since every other refusal comes before that one.
pub fn check_quota(state: State, student: Str, new_lessons: Int) {
  if state.count_bookings(student) + new_lessons > max_bookings_per_student {
    fail error.conflict(too_many_bookings)
  }
}

pub fn price_changed() -> error.Error {
  error.conflict("that lesson has another price", code: "price_changed")
}

pub fn not_offered() -> error.Error {
  error.conflict("that start isn't on offer", code: "not_offered")
}

// What follows says what a student may expect. It's kept apart from the code above, which it
// judges.

spec fn can_book(day: Day, slot: Slot, shift_minutes: ShiftMinutes?, now: Minute) -> Bool {
  is_sold(day.terms, slot, shift_minutes, now) and is_on_offer(day, slot, now)
}

// The terms have this length and this shift, whose cutoff hasn't passed.
pub spec fn is_sold(terms: Terms, slot: Slot, shift_minutes: ShiftMinutes?, now: Minute) -> Bool {
  (any product in terms.lessons { product.minutes == slot.minutes })
    and if shift_minutes is some(minutes) {
      (any shift in terms.shifts { shift.minutes == minutes })
        and slot.start - minutes - now >= terms.notice_hours * 60
    }
}

// This is what the lesson costs, after the discount for any shift.
spec fn is_price_of(terms: Terms, slot: Slot, shift_minutes: ShiftMinutes?, price: Int) -> Bool {
  product = terms.lessons.first_where(product => product.minutes == slot.minutes) else return false
  minutes = shift_minutes else return price == product.price_cents
  shift = terms.shifts.first_where(shift => shift.minutes == minutes) else return false
  price == product.price_cents * (100 - shift.discount_percent) / 100
}

// The lesson has the range, cutoff and price of this shift. With none, it's fixed, at full price.
pub spec fn is_as_chosen(
  terms: Terms,
  slot: Slot,
  shift_minutes: ShiftMinutes?,
  leeway: Leeway?,
  price: Int,
) -> Bool {
  any product in terms.lessons {
    product.minutes == slot.minutes
      and if shift_minutes is some(minutes) {
        leeway is some(allowed) and any shift in terms.shifts {
          shift.minutes == minutes
            and is_agreed(allowed, slot.start, shift, terms.notice_hours)
            and price == product.price_cents * (100 - shift.discount_percent) / 100
        }
      } else {
        leeway is none and price == product.price_cents
      }
  }
}

// So a lesson that's booked as it was chosen passes the store's rule on ranges and prices.
pub proof fn chosen_is_sold(
  terms: Terms,
  lesson: Lesson,
  made: Booking,
  shift_minutes: ShiftMinutes?,
  now: Minute,
) {
  require made.booked_start == lesson.slot.start
  require is_sold(terms, lesson.slot, shift_minutes, now)
  require is_as_chosen(terms, lesson.slot, shift_minutes, lesson.leeway, made.price_cents)
  claim is_sold_under(terms, lesson, made, now)
}

// The sale's day has gained just this lesson, and the student has a new booking for it.
pub spec fn is_added(
  before: State,
  after: State,
  student: Str,
  id: Text,
  sale: Sale,
  series: Text?,
) -> Bool {
  lesson = Lesson { id, slot: sale.slot, leeway: sale.quoted.leeway }
  before.days.row(sale.date) is some(was)
    and after.days.row(sale.date) is some(day)
    and day.has_hours_and_terms_of(was)
    and day.lessons == with_lesson(was.lessons, lesson)
    and was.lesson(id) is none
    and day.lesson(id) == lesson
    and (every other in was.lessons { day.lesson(other.id) == other })
    and before.bookings.row(id) is none
    and after.bookings.row(id)?.owner == student
    and after.booking_at(id) is some(booking)
    and booking.date == sale.date
    and booking.booked_start == sale.slot.start
    and booking.price_cents == sale.quoted.price_cents
    and booking.cancellation is none
    and booking.series == series
}
