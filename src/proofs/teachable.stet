// Shows that teachable time is exact: some mix of lessons takes that long, and none takes longer.
part of teachable

pub proof fn day_is_exact(day: Day, now: Minute) {
  spec teachable = teachable_around(day.terms, day.hours_for_sale(now), day.lessons)
  claim any slots: [Slot] {
    can_sell(day, slots, now) and are_sold(day.terms, slots) and taught(slots) == teachable
  }

  claim every slots: [Slot] {
    if can_sell(day, slots, now) and are_sold(day.terms, slots) { taught(slots) <= teachable }
  }

  spec best = mixes(day, now, day.lessons.size + 1)
  prove can_sell(day, best, now) and are_sold(day.terms, best) and taught(best) == teachable by {
    mixes_are_best(day, now, day.lessons.size + 1)
  }

  if not best.is_empty() { are_few(day.terms, best) }
  prove every slots: [Slot] {
    if can_sell(day, slots, now) and are_sold(day.terms, slots) { taught(slots) <= teachable }
  } by {
    gaps_hold_no_more(day, now, slots, day.lessons.size + 1)
  }
}

pub proof fn gap_is_exact(terms: Terms, gap: Gap) {
  require gap.is_on_steps()
  claim any slots: [Slot] {
    fill(terms, gap, slots) and taught(slots) == teachable_in(terms, gap)
  }

  claim every slots: [Slot] {
    if fill(terms, gap, slots) { taught(slots) <= teachable_in(terms, gap) }
  }

  best_mix_is_best(terms, gap)
  prove every slots: [Slot] {
    if fill(terms, gap, slots) { taught(slots) <= teachable_in(terms, gap) }
  } by {
    if not slots.is_empty() {
      spec span = gap.span(terms, slots[0].place)
      none_is_longer(terms, slots, span.end - span.start)
    }
  }
}

// These lessons, in any places, could all be sold in the gap.
spec fn fill(terms: Terms, gap: Gap, slots: [Slot]) -> Bool {
  are_sold(terms, slots)
    and are_apart(terms, slots)
    and every slot in slots { fits_on_step(gap, terms, slot) }
}

spec fn are_sold(terms: Terms, slots: [Slot]) -> Bool {
  every slot in slots {
    any product in terms.lessons { product.minutes == slot.minutes }
  }
}

spec fn taught(slots: [Slot]) -> Int { slots.sum(slot => slot.minutes) }

// Lessons that end in another place than they began have spent a trip, so they need that much less
// room in one place.
proof fn none_is_longer(terms: Terms, slots: [Slot], room: Int) {
  require slots.size > 0, are_sold(terms, slots), are_apart(terms, slots)

  spec first = slots[0]
  spec last = slots[slots.size - 1]
  spec trip = if first.place == last.place { 0 } else { terms.trip_minutes }

  require room >= last.start + last.minutes - first.start - trip

  claim taught(slots) <= most_in(terms, room)

  spec rest = room - last.minutes - terms.break_minutes
  if slots.size > 1 { none_is_longer(terms, slots[..slots.size - 1], rest) }
  tries_every_length(terms, room, terms.lessons.size)
}

proof fn tries_every_length(terms: Terms, room: Int, kinds: Int) {
  require 0 <= kinds <= terms.lessons.size
  claim every i in 0..kinds {
    if terms.lessons[i].minutes <= room {
      most_ending_with(terms, room, kinds) >= most_with(terms, room, terms.lessons[i].minutes)
    }
  }

  claim most_ending_with(terms, room, kinds) == 0 or any i in 0..kinds {
    terms.lessons[i].minutes <= room
      and most_ending_with(terms, room, kinds) == most_with(terms, room, terms.lessons[i].minutes)
  }

  if kinds > 0 { tries_every_length(terms, room, kinds - 1) }
}

// The most minutes of lessons in `room`, if one of them has this length.
spec fn most_with(terms: Terms, room: Int, minutes: Int) -> Int {
  minutes + most_in(terms, room - minutes - terms.break_minutes)
}

spec fn best_mix(terms: Terms, gap: Gap) -> [Slot] {
  home = mix(terms, gap.span(terms, :home).start, gap.span(terms, :home).end, :home)
  club = mix(terms, gap.span(terms, :club).start, gap.span(terms, :club).end, :club)
  if taught(home) >= taught(club) { home } else { club }
}

proof fn best_mix_is_best(terms: Terms, gap: Gap) {
  require gap.is_on_steps()
  claim fill(terms, gap, best_mix(terms, gap))
  claim taught(best_mix(terms, gap)) == teachable_in(terms, gap)

  mix_is_best(terms, gap.span(terms, :home).start, gap.span(terms, :home).end, :home)
  mix_is_best(terms, gap.span(terms, :club).start, gap.span(terms, :club).end, :club)
}

// The best mix in one place, packed tightly from `start`.
spec fn mix(terms: Terms, start: Int, end: Int, place: Place) -> [Slot] {
  decreases max(end - start, 0)

  room = end - start
  product = terms.lessons.first_where(product => {
    product.minutes <= room and most_with(terms, room, product.minutes) == most_in(terms, room)
  }) else return []

  minute = Minute.of(start) else return []
  slot = Slot { start: minute, minutes: product.minutes, place }
  [slot] + mix(terms, start + product.minutes + terms.break_minutes, end, place)
}

proof fn mix_is_best(terms: Terms, start: Int, end: Int, place: Place) {
  require start % step == 0, start >= -10_000_000_000, end <= 10_000_000_000
  decreases max(end - start, 0)

  spec slots = mix(terms, start, end, place)
  claim taught(slots) == most_in(terms, end - start)
  claim are_sold(terms, slots) and are_apart(terms, slots)
  claim every slot in slots {
    slot.place == place and slot.start % step == 0 and start <= slot.start <= end - slot.minutes
  }

  tries_every_length(terms, end - start, terms.lessons.size)
  if not slots.is_empty() {
    mix_is_best(terms, start + slots[0].minutes + terms.break_minutes, end, place)
  }
}

// These lessons could all be sold in the day's first few gaps.
spec fn fill_first(day: Day, now: Minute, slots: [Slot], gaps: Int) -> Bool {
  can_sell(day, slots, now)
    and are_sold(day.terms, slots)
    and every slot in slots { position_of(day.lessons, slot) < gaps }
}

proof fn gaps_hold_no_more(day: Day, now: Minute, slots: [Slot], gaps: Int) {
  require 0 <= gaps <= day.lessons.size + 1, fill_first(day, now, slots, gaps)
  decreases gaps

  spec hours = day.hours_for_sale(now)
  claim taught(slots) <= teachable_in_first(day.terms, hours, day.lessons, gaps)

  if gaps > 0 {
    spec gap = gap_at(hours, day.lessons, gaps - 1)
    spec split =
      slots.find_where(slot => position_of(day.lessons, slot) == gaps - 1) else slots.size
    gaps_hold_no_more(day, now, slots[..split], gaps - 1)
    gap_agrees_with_day(day, now, gaps - 1)
    prove every slot in slots[split..] { is_at(day.lessons, gaps - 1, slot) }
    prove fill(day.terms, gap, slots[split..])
    gap_is_exact(day.terms, gap)
    prove taught(slots) == taught(slots[..split]) + taught(slots[split..])
  } else {
    prove if slots.size > 0 { position_of(day.lessons, slots[0]) >= 0 }
  }
}

// The best mix for each of the day's first few gaps.
spec fn mixes(day: Day, now: Minute, gaps: Int) -> [Slot] {
  if gaps <= 0 { return [] }
  gap = gap_at(day.hours_for_sale(now), day.lessons, gaps - 1)
  mixes(day, now, gaps - 1) + best_mix(day.terms, gap)
}

proof fn mixes_are_best(day: Day, now: Minute, gaps: Int) {
  require 0 <= gaps <= day.lessons.size + 1

  spec hours = day.hours_for_sale(now)
  claim fill_first(day, now, mixes(day, now, gaps), gaps)
  claim taught(mixes(day, now, gaps)) == teachable_in_first(day.terms, hours, day.lessons, gaps)

  if gaps > 0 {
    spec gap = gap_at(hours, day.lessons, gaps - 1)
    spec earlier = mixes(day, now, gaps - 1)
    spec later = best_mix(day.terms, gap)
    mixes_are_best(day, now, gaps - 1)
    best_mix_is_best(day.terms, gap)
    gap_agrees_with_day(day, now, gaps - 1)
    prove every slot in later {
      is_for_sale(day, slot, now) and position_of(day.lessons, slot) == gaps - 1
    }

    prove every one in earlier {
      every other in later { leaves_time(day.terms, one, other) }
    }
  }
}

// An `any` covers only the lists that fit in memory, so this limits a mix's size.
proof fn are_few(terms: Terms, slots: [Slot]) {
  require slots.size > 0, are_apart(terms, slots)
  claim slots.size - 1 <= slots[slots.size - 1].start - slots[0].start

  if slots.size > 1 { are_few(terms, slots[..slots.size - 1]) }
}
