// Shows that a new lesson changes the teachable time only of the gap that it goes in.
part of offers

// What an offer says would be left is what the day has once the lesson has been added to it.
pub proof fn booking_leaves_what_was_said(day: Day, lesson: Lesson, booked: Day, now: Minute) {
  require booked.has_hours_and_terms_of(day), booked.lessons == with_lesson(day.lessons, lesson)
  claim teachable_around(booked.terms, booked.hours_for_sale(now), booked.lessons)
    == teachable_after(day, lesson.slot, now)
}

proof fn gaps_add_up(terms: Terms, hours: Gap, lessons: [Lesson], gaps: [Gap]) {
  require every at, gap in gaps { gap == gap_at(hours, lessons, at) }
  claim gaps.sum(gap => teachable_in(terms, gap))
    == teachable_in_first(terms, hours, lessons, gaps.size)

  if gaps.size > 0 { gaps_add_up(terms, hours, lessons, gaps[..gaps.size - 1]) }
}

proof fn splits_one_gap(day: Day, now: Minute, at: Int, slot: Slot) {
  spec hours = day.hours_for_sale(now)
  spec gap = gap_at(hours, day.lessons, at)

  require 0 <= at <= day.lessons.size, fits_on_step(gap, day.terms, slot)

  claim is_for_sale(day, slot, now)
  claim teachable_after(day, slot, now)
    == teachable_around(day.terms, hours, day.lessons) + change(day.terms, gap, slot)

  gap_agrees_with_day(day, now, at)
  others_stay(day.terms, hours, day.lessons, at, Lesson { id: "", slot }, day.lessons.size + 1)
}

// How a gap's teachable time changes when a lesson is put in it.
spec fn change(terms: Terms, gap: Gap, slot: Slot) -> Int {
  teachable_in(terms, Gap { ..gap, next: slot })
    + teachable_in(terms, Gap { ..gap, previous: slot })
    - teachable_in(terms, gap)
}

proof fn others_stay(terms: Terms, hours: Gap, lessons: [Lesson], at: Int, new: Lesson, gaps: Int) {
  require 0 <= at <= lessons.size, 0 <= gaps <= lessons.size + 1

  spec longer = lessons[..at] + [new] + lessons[at..]
  spec before = teachable_in_first(terms, hours, lessons, gaps)
  claim if gaps <= at {
    teachable_in_first(terms, hours, longer, gaps) == before
  } else {
    teachable_in_first(terms, hours, longer, gaps + 1)
      == before + change(terms, gap_at(hours, lessons, at), new.slot)
  }

  if gaps > 0 { others_stay(terms, hours, lessons, at, new, gaps - 1) }
}
