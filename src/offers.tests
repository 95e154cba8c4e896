import ./model
import ./samples { DrawnLesson, DrawnTerms, Steps, at, day_with, drawn_day, sample_terms, slot }
import ./terms { Release }

fn offered(day: Day, minutes: Length, place: Place, hours_away: Int) -> List<Int> {
  offers(day, minutes, place, day.opens - hours_away * 60).map(offer => offer.start)
}

// There's room for exactly two more hours, before a lesson at 11:20.
fn nearly_full() -> Day {
  day_with([slot(at(11, 20)), slot(at(12, 30), 90), slot(at(14, 10), 90), slot(at(16))])
}

test "far ahead, only the starts that leave room for another lesson are offered" {
  expect offered(nearly_full(), 60, :home, each(73, 25)) == [at(9), at(10, 10)]
}

test "near the day, the wasteful starts follow the others" {
  all = offers(nearly_full(), 60, :home, at(9) - at(23, 59))
  expect all.size == 15
  expect all[1] == Choice { start: at(10, 10), teachable_left: 60, wasted: 0 }
  expect all[2] == Choice { start: at(9, 5), teachable_left: 0, wasted: 60 }
}

test "a lesson that wastes time wherever it goes is still offered" {
  expect offered(nearly_full(), 90, :club, 1000) == [at(9), at(9, 5), at(9, 10)]
}

test "a lesson can't be booked at short notice" {
  expect offers(nearly_full(), 60, :home, at(9, 10)).map(offer => offer.start) == [at(10, 10)]
  expect offers(nearly_full(), 60, :home, at(9, 11)).is_empty()
}

test "releases may come in any order, or not at all" {
  releases: List<Release> = [
    Release { hours_before: 1, extra_waste_minutes: 5 },
    Release { hours_before: 3, extra_waste_minutes: 20 },
  ]
  expect tolerated_waste(Terms { ..sample_terms, releases }, each(179, 59, -60)) == 20
  expect tolerated_waste(Terms { ..sample_terms, releases }, 180) == 0
  expect tolerated_waste(Terms { ..sample_terms, releases: [] }, 0) == 0
}

test "every start with room is a choice, and leaves what the model says" (
  drawn: DrawnTerms,
  lessons: List<DrawnLesson>,
  wanted: DrawnLesson,
  late: Steps,
) {
  terms = drawn.terms()
  day = drawn_day(terms, lessons, at(12))
  booked = day.lessons.map(lesson => lesson.slot)
  minutes = terms.lessons[wanted.kind % 3].minutes
  from = at(9) + late * 5
  before = model.teachable(terms, booked, from, day.closes)

  var expected = List<Choice>()
  for start in from..=day.closes - minutes by 5 {
    new = slot(start, minutes, wanted.place)
    if not model.is_free(terms, booked, new) { continue }
    left = model.teachable(terms, booked + [new], from, day.closes)
    expected.push(Choice { start, teachable_left: left, wasted: before - minutes - left })
  }

  expect choices(day, minutes, wanted.place, from - 62) == expected
}
