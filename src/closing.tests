import ./leeway { Leeway }
import ./model
import ./samples { DrawnLesson, DrawnTerms, Steps, at, day_with, drawn_day, sample_terms, slot }

const cutoff = at(6)

// Lets each lesson shift by its number of minutes.
fn allowing(day: Day, shifts: [Int]) -> Day {
  var lessons = copy day.lessons
  for i, shift in shifts.first_items(lessons.size) {
    start = lessons[i].slot.start
    if shift > 0 {
      lessons[i].leeway = Leeway { earliest: start - shift, latest: start + shift, cutoff }
    }
  }

  Day.of(day.terms, day.opens, day.closes, lessons) else panic("no lesson has moved")
}

// Only the morning has room, since fixed lessons fill the day from 12:30.
fn starts_after_closing(morning: [Slot], shifts: [Int], now: Minute = cutoff) -> List<Int> {
  day = day_with(morning + [slot(at(12, 30), 90), slot(at(14, 10), 90), slot(at(15, 50))])
  closed = close_gaps(allowing(day, shifts), day.terms, now)
  closed.lessons[..morning.size].map(lesson => lesson.slot.start)
}

test "a lesson moves just far enough to make room for another" {
  expect starts_after_closing([slot(at(9, 20))], [30]) == [at(9)]
  expect starts_after_closing([slot(at(9, 55))], [15]) == [at(10, 10)]
  expect starts_after_closing([slot(at(9, 50), 60, :club)], [60]) == [at(9, 10)]
}

test "a lesson stays if its range is too small to help, or its cutoff has passed" {
  expect starts_after_closing([slot(at(9, 20))], [each(0, 15)]) == [at(9, 20)]
  expect starts_after_closing([slot(at(9, 20))], [30], cutoff + 1) == [at(9, 20)]
}

test "neighbors move together, and keep the break between them" {
  morning = [slot(at(9, 15)), slot(at(10, 25))]
  expect starts_after_closing(morning, [15, 15]) == [at(9), at(10, 10)]
  expect starts_after_closing(morning, [0, 30]) == [at(9, 15), at(10, 25)]
}

test "a lesson whose range is off the steps, or misses its start, may still stay" {
  (earliest, latest) = each((at(11, 58), at(12, 2)), (at(13), at(12)))
  lesson = Lesson { id: "0", slot: slot(at(12)), leeway: Leeway { earliest, latest, cutoff } }
  expect placements(lesson, cutoff) == [lesson]
}

test "an empty day has nothing to close" {
  expect close_gaps(day_with([]), sample_terms, cutoff).lessons.is_empty()
}

// Higher is better: the most teachable time, then the fewest moves, then the shortest.
fn score(day: Day, slots: [Slot]) -> (Int, Int, Int) {
  distances = List.filled_by(slots.size, i => (slots[i].start - day.lessons[i].slot.start).abs())
  teachable = model.teachable(day.terms, slots, day.opens, day.closes)
  (teachable, -distances.count(distance => distance > 0), -distances.sum())
}

type Few = List<(DrawnLesson, Steps)> where it.size <= 4

test "no other arrangement is better" (drawn: DrawnTerms, newer: DrawnTerms?, few: Few) {
  current = (newer else drawn).terms()
  shifts = few.map(((_, steps)) => steps % 3 * 5)
  day = allowing(drawn_day(drawn.terms(), few.map(((lesson, _)) => lesson), at(13)), shifts)

  var arrangements: List<List<Slot>> = [[]]
  for i, lesson in day.lessons {
    var longer = List<List<Slot>>()
    for earlier in arrangements {
      for shift in -shifts[i]..=shifts[i] by 5 {
        new = Slot { ..lesson.slot, start: lesson.slot.start + shift }
        is_in_hours = new.start >= day.opens and new.start + new.minutes <= day.closes
        if not is_in_hours or not model.is_free(day.terms, earlier, new) { continue }
        is_closer = i > 0 and shift < earlier[i - 1].start - day.lessons[i - 1].slot.start
        if is_closer and not model.is_free(current, earlier[i - 1..], new) { continue }
        longer.push(earlier + [new])
      }
    }

    arrangements = longer
  }

  closed = close_gaps(day, current, cutoff).lessons.map(lesson => lesson.slot)
  expect arrangements.has(closed)
  best = score(day, closed)
  expect arrangements.all(other => score(day, other) <= best)
}
