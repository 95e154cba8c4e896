// Finding the days, and the lessons of other days, that come just before and after a date.
import time { Date }
import ./day { Day }
import ./gaps { Slot }
import ./state { State }
import ./terms { Terms }

// Each day is planned by itself, so the last lesson of one mustn't be able to crowd the first of
// the next.
pub fn is_clear_of_other_days(state: State, date: Date, day: Day) -> Bool {
  earlier = state.days.all().before(date).reversed().limit(1).values()
  later = state.days.all().after(date).limit(1).values()
  earlier.all(other => other.ends_well_before(day))
    and later.all(other => day.ends_well_before(other))
}

// Whether a lesson could be anywhere in the day's hours, and leave the break and trip of these
// terms beside the other days. That's false only of a day that kept older terms.
pub fn has_time_around(state: State, date: Date, day: Day, terms: Terms) -> Bool {
  hours = Day.of(terms, day.opens, day.closes, []) else panic("any terms fit an empty day")
  is_clear_of_other_days(state, date, hours)
}

// The last lesson of the nearest earlier day that has any.
pub fn lesson_before(state: State, date: Date) -> Slot? {
  for row in state.days.all().before(date).reversed() {
    if row.value().lessons.last() is some(lesson) { return lesson.slot }
  }

  none
}

// The first lesson of the nearest later day that has any.
pub fn lesson_after(state: State, date: Date) -> Slot? {
  for row in state.days.all().after(date) {
    if row.value().lessons.first() is some(lesson) { return lesson.slot }
  }

  none
}
