// Booking and canceling a lesson. Its time goes in its day, and who booked it goes in a private
// row.
import error
import time { Date }
import server/private_rows { Private }
import server/saved_state { Tx }
import ./access
import ./calendar
import ./closing { close_gaps }
import ./day { Lesson }
import ./gaps { Slot }
import ./leeway { discounted, leeway_for }
import ./minutes { minute_of }
import ./offers { offers }
import ./state { Booking, Canceler, Cancellation, State }
import ./terms { ShiftMinutes }

// Returns the id of the new lesson, which is also its booking's.
pub fn book(
  edit state: State,
  edit tx: Tx,
  date: Date,
  slot: Slot,
  shift_minutes: ShiftMinutes?,
) -> Text {
  now = minute_of(tx.now)
  var day = calendar.find_day(state, date)
  var price_cents = calendar.find_product(day, slot.minutes).price_cents
  on_offer = offers(day, slot.minutes, slot.place, now)
  if not on_offer.any(offer => offer.start == slot.start) { fail not_offered() }

  id = tx.new_id()
  var lesson = Lesson { id, slot }
  if shift_minutes is some(minutes) {
    shift = calendar.find_shift(day, minutes)
    leeway = leeway_for(slot.start, shift, day.terms.notice_hours, now)
      else fail error.conflict("it's too late for that lesson to move", code: "past_cutoff")
    lesson.leeway = leeway
    price_cents = discounted(price_cents, shift)
  }

  if not day.add(lesson) { panic("a start that's on offer has room") }
  state.days.put(date, day)

  student = tx.members.get(tx.user_id) else panic("the caller is a member")
  booking = Booking { student_name: student.name, date, booked_start: slot.start, price_cents }
  state.bookings.insert(id, Private(tx.user_id, booking))
  id
}

pub fn not_offered() -> error.Error {
  error.conflict("that start isn't on offer", code: "not_offered")
}

// The day's other lessons shift in the same change, so nobody can book a gap that's about to close.
pub fn cancel(edit state: State, tx: Tx, id: Str) {
  booking = access.booking(state, access.writer_for(tx), id)
  if booking.cancellation is not none {
    fail error.conflict("that lesson is already canceled", code: "already_canceled")
  }

  now = minute_of(tx.now)
  var day = calendar.find_day(state, booking.date)
  lesson = day.remove(id) else panic("a booking's lesson is in its day")
  if now > lesson.slot.start {
    fail error.conflict("that lesson has begun", code: "too_late")
  }

  state.days.put(booking.date, close_gaps(day, now))

  student = state.bookings.get(id)?.owner else panic("the booking was just read")
  by: Canceler = if student == tx.user_id { :student } else { :coach }
  cancellation = Cancellation { by, at: tx.now, lesson }
  state.bookings.put(id, Private(student, Booking { ..booking, cancellation }))
}

// The booking's lesson as it stands now, or stood when it was canceled.
pub fn lesson_of(state: State, id: Str, booking: Booking) -> Lesson {
  if booking.cancellation is some(cancellation) { return cancellation.lesson }
  state.days.get(booking.date)?.lesson(id) else panic("a booking's lesson is in its day")
}
