// A lesson as its student and the coach are shown it.
import json { Json }
import time { Date }
import zone { Zone }
import ./access { Viewer }
import ./day { Lesson }
import ./gaps { Place }
import ./local_time { timestamp, timestamp_pattern }
import ./state { Booking, Canceler, State }

pub data LessonView {
  id: Text,
  student: Text,
  date: Date,
  start: Text,
  minutes: Int,
  place: Place,
  price_cents: Int,
  shift: ShiftView?,
  canceled: CancellationView?,
  series: Text?,
}

pub LessonView is Json { writes_null = true }

pub data ShiftView { booked_start: Text, earliest: Text, latest: Text, cutoff: Text }
pub data CancellationView { by: Canceler, at: Text }

pub fn lesson_view(local: Zone, state: State, viewer: Viewer, id: Str) -> LessonView {
  booking = access.booking(state, viewer, id)
  lesson = lesson_of(state, id, booking)
  LessonView {
    id,
    student: booking.student_name,
    date: booking.date,
    start: timestamp(local, lesson.slot.start),
    minutes: lesson.slot.minutes,
    place: lesson.slot.place,
    price_cents: booking.price_cents,
    shift: lesson.leeway.map(leeway => ShiftView {
      booked_start: timestamp(local, booking.booked_start),
      earliest: timestamp(local, leeway.earliest),
      latest: timestamp(local, leeway.latest),
      cutoff: timestamp(local, leeway.cutoff),
    }),
    canceled: booking.cancellation.map(cancellation => CancellationView {
      by: cancellation.by,
      at: local.format(timestamp_pattern, cancellation.at),
    }),
    series: booking.series,
  }
}

// The booking's lesson as it stands now, or stood when it was canceled.
fn lesson_of(state: State, id: Str, booking: Booking) -> Lesson {
  if booking.cancellation is some(cancellation) { return cancellation.lesson }
  state.days.get(booking.date)?.lesson(id) else panic("a booking's lesson is in its day")
}
