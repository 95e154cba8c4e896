// Finding the days, and the lessons of other days, that come just before and after a date.
import time { Date }
import ./day { Day }
import ./gaps { Slot, turnaround }
import ./state { State }
import ./terms { Terms }

// Whether a lesson could be anywhere in the day's hours, and leave a break and a trip beside any in
// the nearest days' hours. Each day is planned by itself, so they mustn't be able to crowd each
// other.
//
// It goes by `terms`, or by the other day's own if those need longer. Pass the day's own terms, or
// the current ones, which a day that kept older ones may have no time for.
pub fn hours_leave_break(state: State, date: Date, day: Day, terms: Terms) -> Bool {
  earlier = state.days.all().before(date).reversed().limit(1).values()
  later = state.days.all().after(date).limit(1).values()
  earlier.all(other => other.closes + longest_turnaround(terms, other.terms) <= day.opens)
    and later.all(other => day.closes + longest_turnaround(terms, other.terms) <= other.opens)
}

fn longest_turnaround(one: Terms, other: Terms) -> Int {
  max(turnaround(one, :home, :club), turnaround(other, :home, :club))
}

// The last lesson of the nearest earlier day that has any.
pub fn lesson_before(state: State, date: Date) -> Slot? {
  for row in state.days.all().before(date).reversed() {
    if row.value().lessons.last() is some(lesson) { return lesson.slot }
  }

  none
}

// The first lesson of the nearest later day that has any.
pub fn lesson_after(state: State, date: Date) -> Slot? {
  for row in state.days.all().after(date) {
    if row.value().lessons.first() is some(lesson) { return lesson.slot }
  }

  none
}
