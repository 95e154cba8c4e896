// Shows that teachable time is exact: some mix of lessons takes that long, and none takes longer.
part of teachable

pub proof fn gap_is_exact(terms: Terms, gap: Gap) {
  require gap.is_on_steps()
  claim any slots: [Slot] {
    fill(terms, gap, slots) and taught(slots) == teachable_in(terms, gap)
  }

  claim every slots: [Slot] {
    if fill(terms, gap, slots) { taught(slots) <= teachable_in(terms, gap) }
  }

  prove fill(terms, gap, best_mix(terms, gap))
      and taught(best_mix(terms, gap)) == teachable_in(terms, gap) by {
    mix_is_best(terms, gap.span(terms, :home).start, gap.span(terms, :home).end, :home)
    mix_is_best(terms, gap.span(terms, :club).start, gap.span(terms, :club).end, :club)
  }

  prove every slots: [Slot] {
    if fill(terms, gap, slots) { taught(slots) <= teachable_in(terms, gap) }
  } by {
    if not slots.is_empty() {
      spec span = gap.span(terms, slots[0].place)
      none_is_longer(terms, slots, span.end - span.start)
    }
  }
}

// These lessons, in any places, could all be sold in the gap.
spec fn fill(terms: Terms, gap: Gap, slots: [Slot]) -> Bool {
  are_sold(terms, slots)
    and are_apart(terms, slots)
    and every slot in slots { fits_on_step(gap, terms, slot) }
}

spec fn are_sold(terms: Terms, slots: [Slot]) -> Bool {
  every slot in slots {
    any lesson in terms.lessons { lesson.minutes == slot.minutes }
  }
}

spec fn taught(slots: [Slot]) -> Int { slots.sum(slot => slot.minutes) }

// Lessons that end in another place than they began have spent a trip, so they need that much less
// room in one place.
proof fn none_is_longer(terms: Terms, slots: [Slot], room: Int) {
  require slots.size > 0, are_sold(terms, slots), are_apart(terms, slots)

  spec first = slots[0]
  spec last = slots[slots.size - 1]
  spec trip = if first.place == last.place { 0 } else { terms.trip_minutes }

  require room >= last.start + last.minutes - first.start - trip

  claim taught(slots) <= most_in(terms, room)

  spec rest = room - last.minutes - terms.break_minutes
  if slots.size > 1 { none_is_longer(terms, slots[..slots.size - 1], rest) }
  prove last.minutes <= room
  tries_every_length(terms, room, terms.lessons.size)
}

proof fn tries_every_length(terms: Terms, room: Int, kinds: Int) {
  require 0 <= kinds <= terms.lessons.size
  claim every i in 0..kinds {
    if terms.lessons[i].minutes <= room {
      most_ending_with(terms, room, kinds) >= most_with(terms, room, terms.lessons[i].minutes)
    }
  }

  claim most_ending_with(terms, room, kinds) == 0 or any i in 0..kinds {
    terms.lessons[i].minutes <= room
      and most_ending_with(terms, room, kinds) == most_with(terms, room, terms.lessons[i].minutes)
  }

  if kinds > 0 { tries_every_length(terms, room, kinds - 1) }
}

// The most minutes of lessons in `room`, if one of them has this length.
spec fn most_with(terms: Terms, room: Int, minutes: Int) -> Int {
  minutes + most_in(terms, room - minutes - terms.break_minutes)
}

spec fn best_mix(terms: Terms, gap: Gap) -> [Slot] {
  home = mix(terms, gap.span(terms, :home).start, gap.span(terms, :home).end, :home)
  club = mix(terms, gap.span(terms, :club).start, gap.span(terms, :club).end, :club)
  if taught(home) >= taught(club) { home } else { club }
}

// The best mix in one place, packed tightly from `start`.
spec fn mix(terms: Terms, start: Int, end: Int, place: Place) -> [Slot] {
  decreases max(end - start, 0)

  room = end - start
  lesson = terms.lessons.first_where(lesson => {
    lesson.minutes <= room and most_with(terms, room, lesson.minutes) == most_in(terms, room)
  }) else return []

  minute = Minute.of(start) else return []
  slot = Slot { start: minute, minutes: lesson.minutes, place }
  [slot] + mix(terms, start + lesson.minutes + terms.break_minutes, end, place)
}

proof fn mix_is_best(terms: Terms, start: Int, end: Int, place: Place) {
  require start % step == 0, start >= -10_000_000_000, end <= 10_000_000_000
  decreases max(end - start, 0)

  spec slots = mix(terms, start, end, place)
  claim taught(slots) == most_in(terms, end - start)
  claim are_sold(terms, slots) and are_apart(terms, slots)
  claim every slot in slots {
    slot.place == place and slot.start % step == 0 and start <= slot.start <= end - slot.minutes
  }

  tries_every_length(terms, end - start, terms.lessons.size)
  if not slots.is_empty() {
    mix_is_best(terms, start + slots[0].minutes + terms.break_minutes, end, place)
  }
}
