// One day of the coach's calendar. Only this module can change its lessons.
part proofs/day

import server/store
import ./gaps { Gap, Place, Slot, all_fit, fits_on_step, time_needed, turnaround }
import ./leeway { Leeway }
import ./minutes { Minute }
import ./terms { Length, Terms, step }

// Every student's offers are worked out from these, so a lesson doesn't say whose it is. One that
// has no leeway never moves.
pub data Lesson { id: Text, slot: Slot, leeway: Leeway? = none }

// A day has its own terms, since its lessons may not leave room for a break that's lengthened
// later.
pub type Day {
  pub readonly terms: Terms,
  pub readonly opens: Minute,
  pub readonly closes: Minute,
  pub readonly lessons: List<Lesson>,
}
  // allow(slow-guard): a day has room for only about 100 lessons.
  claim is_workable(@terms, @opens, @closes, @lessons)
  // allow(slow-guard): as above.
  claim have_different_ids(@lessons)

pub Day is store.Row
pub Day is Equal

// The lessons are in order and within the hours, and every break and trip has its time. The day and
// its lessons begin on a step, so whatever fits between them can begin on one too.
pub spec fn is_workable(terms: Terms, opens: Int, closes: Int, lessons: [Lesson]) -> Bool {
  opens < closes
    and opens % step == 0
    and (every lesson in lessons { is_within(opens, closes, lesson.slot) })
    and every j in 0..lessons.size {
      every i in 0..j { leaves_time(terms, lessons[i].slot, lessons[j].slot) }
    }
}

pub spec fn have_different_ids(lessons: [Lesson]) -> Bool {
  every j in 0..lessons.size {
    every i in 0..j { lessons[i].id != lessons[j].id }
  }
}

pub spec fn is_within(opens: Int, closes: Int, slot: Slot) -> Bool {
  slot.start % step == 0 and opens <= slot.start and slot.start + slot.minutes <= closes
}

pub spec fn leaves_time(terms: Terms, earlier: Slot, later: Slot) -> Bool {
  later.start - (earlier.start + earlier.minutes) >= time_needed(terms, earlier.place, later.place)
}

// Returns none if the lessons don't fit these hours and terms, or two have the same id.
pub fn Day.of(terms: Terms, opens: Minute, closes: Minute, lessons: [Lesson]) -> Day? {
  claim (result is not none)
    == (is_workable(terms, opens, closes, lessons) and have_different_ids(lessons))
  claim if result is some(day) {
    day.terms == terms and day.opens == opens and day.closes == closes and day.lessons == lessons
  }

  if opens >= closes or opens % step != 0 { return none }
  for at, lesson in lessons {
    if not is_in_hours(opens, closes, lesson.slot) { return none }
    if not lessons[..at].all(earlier => can_follow(terms, earlier.slot, lesson.slot)) {
      return none
    }

    if lessons[..at].any(earlier => earlier.id == lesson.id) { return none }
  }

  Day { terms, opens, closes, lessons }
}

pub fn is_in_hours(opens: Minute, closes: Minute, slot: Slot) -> Bool {
  slot.start % step == 0 and opens <= slot.start and slot.end() <= closes
}

pub fn can_follow(terms: Terms, earlier: Slot, later: Slot) -> Bool {
  earlier.end() + turnaround(terms, earlier.place, later.place) <= later.start
}

// The day's hours as one gap, without its lessons or the time that's too near to book. It's
// empty once the day is over.
pub fn Day.hours_for_sale(self, now: Minute) -> Gap {
  from = (now + @terms.lead_hours * 60).clamp(@opens, @closes)
  Gap { from: from.round_up(step), until: @closes }
}

// The gaps before, between and after the lessons, however short.
pub fn Day.gaps_for_sale(self, now: Minute) -> List<Gap> {
  claim result.size == @lessons.size + 1
  claim every at, gap in result { gap == gap_at(@hours_for_sale(now), @lessons, at) }

  // A lesson fits in a gap just if the day can sell it, and it comes between that gap's lessons.
  claim every at, gap in result {
    every slot: Slot {
      fits_on_step(gap, @terms, slot)
        == (is_for_sale(self, slot, now) and is_at(@lessons, at, slot))
    }
  }

  // No time that the day can sell is left out.
  claim every slot: Slot {
    if is_for_sale(self, slot, now) {
      any gap in result { fits_on_step(gap, @terms, slot) }
    }
  }

  hours = @hours_for_sale(now)
  gaps = List.filled_by(@lessons.size + 1, at => {
    Gap { ..hours, previous: @lessons.get(at - 1)?.slot, next: @lessons.get(at)?.slot }
  })

  prove every slot: Slot {
    if is_for_sale(self, slot, now) {
      fits_on_step(gaps[position_of(@lessons, slot)], @terms, slot)
    }
  }

  gaps
}

pub fn Day.lesson(self, id: Str) -> Lesson? {
  claim if result is some(found) { found.id == id and @lessons.has(found) }
  claim every lesson in @lessons {
    if lesson.id == id { result == lesson }
  }

  @lessons.first_where(lesson => lesson.id == id)
}

// Returns false, and changes nothing, if there's no room for the lesson.
pub fn Day.add(edit self, lesson: Lesson) -> Bool {
  require @lesson(lesson.id) is none
  claim result == has_room(old self, lesson.slot)
  claim @has_hours_and_terms_of(old self)
  claim @lessons == if result { with_lesson(old @lessons, lesson) } else { old @lessons }

  slot = lesson.slot
  if not is_in_hours(@opens, @closes, slot) { return false }
  at = @lessons.find_where(other => other.slot.start > slot.start) else @lessons.size
  if at > 0 and not can_follow(@terms, @lessons[at - 1].slot, slot) { return false }
  if at < @lessons.size and not can_follow(@terms, slot, @lessons[at].slot) { return false }
  @lessons.insert(at, lesson)
  true
}

// Returns none if the day has no such lesson.
pub fn Day.remove(edit self, id: Str) -> Lesson? {
  claim result == (old self).lesson(id)
  claim @has_hours_and_terms_of(old self)
  claim @lessons == (old @lessons).filter(other => other.id != id)

  removed = try @lesson(id)
  @lessons.retain(other => other.id != id)
  removed
}

pub spec fn Day.has_hours_and_terms_of(self, other: Day) -> Bool {
  @terms == other.terms and @opens == other.opens and @closes == other.closes
}

pub spec fn has_room(day: Day, slot: Slot) -> Bool {
  is_within(day.opens, day.closes, slot) and every other in day.lessons {
    leaves_time(day.terms, other.slot, slot) or leaves_time(day.terms, slot, other.slot)
  }
}

// `Day.add` would take the lesson, and it isn't too near to book.
pub spec fn is_for_sale(day: Day, slot: Slot, now: Int) -> Bool {
  has_room(day, slot) and slot.start - now >= day.terms.lead_hours * 60
}

// The slot comes after the first `at` lessons, and before the rest.
pub spec fn is_at(lessons: [Lesson], at: Int, slot: Slot) -> Bool {
  every i, lesson in lessons { (lesson.slot.start < slot.start) == (i < at) }
}

// How many of the lessons come before the slot.
pub spec fn position_of(lessons: [Lesson], slot: Slot) -> Int {
  lessons.find_where(lesson => lesson.slot.start >= slot.start) else lessons.size
}

pub spec fn with_lesson(lessons: [Lesson], new: Lesson) -> [Lesson] {
  at = position_of(lessons, new.slot)
  lessons[..at] + [new] + lessons[at..]
}

// The gap that follows the first `at` lessons.
pub spec fn gap_at(hours: Gap, lessons: [Lesson], at: Int) -> Gap {
  Gap {
    ..hours,
    previous: if 0 < at <= lessons.size { lessons[at - 1].slot } else { hours.previous },
    next: if 0 <= at < lessons.size { lessons[at].slot } else { hours.next },
  }
}

// The day can sell all of these together, and they're in order.
pub spec fn can_sell(day: Day, slots: [Slot], now: Int) -> Bool {
  (every slot in slots { is_for_sale(day, slot, now) }) and are_apart(day.terms, slots)
}

pub spec fn are_apart(terms: Terms, slots: [Slot]) -> Bool {
  every j in 0..slots.size {
    every i in 0..j { leaves_time(terms, slots[i], slots[j]) }
  }
}
