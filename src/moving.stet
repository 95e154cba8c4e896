// Moving one lesson by hand, to the start that the coach asks for.
import ./closing { is_consented, spares_breaks }
import ./day { Day, Lesson, can_follow, is_in_hours, is_workable, leaves_time }
import ./gaps { Slot }
import ./minutes { Minute }
import ./terms { Terms, step }

// Why a move can't be made.
pub type Obstacle =
  | no_shift
  | past_cutoff
  | out_of_range
  | out_of_hours
  | out_of_order
  | too_close
  | too_close_for_new_terms

// The lessons of other days that come just before and just after a day's own.
pub data Around { previous: Slot? = none, next: Slot? = none }

// Returns the day with that lesson at `start`, which is on a step, or fails with an Obstacle.
//
// `required` is the coach's current terms, which may ask for a longer break or trip than the day's.
pub fn move_lesson(
  day: Day,
  around: Around,
  required: Terms,
  id: Str,
  start: Minute,
  now: Minute,
) -> Day {
  proved require start % step == 0

  claim succeeds == may_move(day, around, required, id, start, now)
  claim if succeeds {
    result.has_hours_and_terms_of(day) and result.lessons == with_start(day.lessons, id, start)
  }

  at = day.lessons.find_where(lesson => lesson.id == id) else panic("the lesson is in its day")
  was = day.lessons[at].slot
  if start == was.start { return day }

  leeway = day.lessons[at].leeway else fail Obstacle.no_shift
  if now > leeway.cutoff { fail Obstacle.past_cutoff }
  if start < leeway.earliest or start > leeway.latest { fail Obstacle.out_of_range }

  slot = Slot { ..was, start }
  if not is_in_hours(day.opens, day.closes, slot) { fail Obstacle.out_of_hours }

  // Only the neighbor that it moves toward can be in the way, which may be another day's.
  if start < was.start {
    if day.lessons.get(at - 1) is some(previous) {
      check_apart(day.terms, required, previous.slot, slot)
    } else if around.previous is some(previous) {
      check_required(required, previous, slot)
    }
  } else if day.lessons.get(at + 1) is some(next) {
    check_apart(day.terms, required, slot, next.slot)
  } else if around.next is some(next) {
    check_required(required, slot, next)
  }

  var lessons = copy day.lessons
  lessons[at].slot = slot
  Day.of(day.terms, day.opens, day.closes, lessons) else panic("nothing is in the way")
}

fn check_apart(terms: Terms, required: Terms, earlier: Slot, later: Slot) {
  if later.start < earlier.start { fail Obstacle.out_of_order }
  if not can_follow(terms, earlier, later) { fail Obstacle.too_close }
  check_required(required, earlier, later)
}

fn check_required(required: Terms, earlier: Slot, later: Slot) {
  if not can_follow(required, earlier, later) { fail Obstacle.too_close_for_new_terms }
}

// What follows says what the coach may expect. It's kept apart from the code above, which it
// judges.

// The same lessons in the same order, where only that one's start is new.
pub spec fn with_start(lessons: [Lesson], id: Str, start: Minute) -> [Lesson] {
  lessons.map(lesson => {
    if lesson.id == id { Lesson { ..lesson, slot: Slot { ..lesson.slot, start } } } else { lesson }
  })
}

// The move is one that the student allowed. It leaves the lessons in order and within the hours,
// with the day's breaks and trips, and takes nothing from the required ones, on any day.
pub spec fn may_move(
  day: Day,
  around: Around,
  required: Terms,
  id: Str,
  start: Minute,
  now: Minute,
) -> Bool {
  moved = with_start(day.lessons, id, start)
  (every i in 0..day.lessons.size { is_consented(day.lessons[i], moved[i], now) })
    and is_workable(day.terms, day.opens, day.closes, moved)
    and spares_breaks(required, day.lessons, moved)
    and spares_breaks_around(required, around, day.lessons, moved)
}

// The first and last lessons have the required break and trip beside those of other days, or no
// less time than they had.
spec fn spares_breaks_around(
  required: Terms,
  around: Around,
  was: [Lesson],
  moved: [Lesson],
) -> Bool {
  moved.size == was.size
    and (if around.previous is some(previous) and not moved.is_empty() {
      leaves_time(required, previous, moved[0].slot) or moved[0].slot.start >= was[0].slot.start
    })
    and if around.next is some(next) and not moved.is_empty() {
      last = moved.size - 1
      leaves_time(required, moved[last].slot, next)
        or moved[last].slot.start <= was[last].slot.start
    }
}
