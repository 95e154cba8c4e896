// Ties the count for one gap to the day that the gap comes from.
part of day

// A gap's count is exact for the day itself: it can sell that many more such lessons there, and no
// more.
pub proof fn count_is_exact(day: Day, now: Minute, at: Int, minutes: Length, place: Place) {
  require 0 <= at <= day.lessons.size

  spec gap = gap_at(day.hours_for_sale(now), day.lessons, at)
  spec count = gap.count_fitting(day.terms, minutes, place)

  claim any slots: [Slot] {
    slots.size == count and fill_gap(day, now, at, slots, minutes, place)
  }

  claim every slots: [Slot] {
    if fill_gap(day, now, at, slots, minutes, place) { slots.size <= count }
  }

  gap_agrees_with_day(day, now, at)
  prove every starts: [Int] {
    if all_fit(gap, day.terms, starts, minutes, place)
        and every start in starts { start % step == 0 } {
      any slots: [Slot] {
        slots.size == starts.size and fill_gap(day, now, at, slots, minutes, place)
      }
    }
  } by {
    spec slots = slots_at(starts, minutes, place)
    neighbors_suffice(day.terms, slots)
    prove every slot in slots { fits_on_step(gap, day.terms, slot) }
    prove fill_gap(day, now, at, slots, minutes, place)
  }

  prove every slots: [Slot] {
    if fill_gap(day, now, at, slots, minutes, place) { slots.size <= count }
  } by {
    prove every slot in slots { fits_on_step(gap, day.terms, slot) }
    prove all_fit(gap, day.terms, slots.map(slot => Int(slot.start)), minutes, place)
  }
}

pub proof fn gap_agrees_with_day(day: Day, now: Minute, at: Int) {
  require 0 <= at <= day.lessons.size
  claim every slot: Slot {
    fits_on_step(gap_at(day.hours_for_sale(now), day.lessons, at), day.terms, slot)
      == (is_for_sale(day, slot, now) and is_at(day.lessons, at, slot))
  }
}

// The day can sell all of these after its first `at` lessons, and they have this length and place.
spec fn fill_gap(day: Day, now: Int, at: Int, slots: [Slot], minutes: Int, place: Place) -> Bool {
  can_sell(day, slots, now) and every slot in slots {
    is_at(day.lessons, at, slot) and slot.minutes == minutes and slot.place == place
  }
}

spec fn slots_at(starts: [Int], minutes: Length, place: Place) -> [Slot] {
  starts.map(start => Slot { start: Minute.of(start) else 0, minutes, place })
}

// If each lesson leaves time for the next, it leaves time for all the later ones.
pub proof fn neighbors_suffice(terms: Terms, slots: [Slot]) {
  require every i in 1..slots.size { leaves_time(terms, slots[i - 1], slots[i]) }
  claim are_apart(terms, slots)

  if slots.size > 1 { neighbors_suffice(terms, slots[..slots.size - 1]) }
}
