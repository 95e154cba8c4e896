// Which starts a student may book: the least wasteful at first, and more as the day nears.
part proofs/offers

import ./day { Day, Lesson, gap_agrees_with_day, gap_at, is_for_sale, with_lesson }
import ./gaps { Gap, Place, Slot, fits_on_step }
import ./minutes { Minute }
import ./teachable { Packings, teachable_around, teachable_in, teachable_in_first }
import ./terms { Length, Terms, step }

// `teachable_left` is what the day would still have to sell after a lesson at `start`. `wasted` is
// what it would lose beyond that lesson's own minutes.
pub data Choice { start: Minute, teachable_left: Int, wasted: Int }

// The length has to be one that the day's terms sell.
pub fn offers(day: Day, minutes: Length, place: Place, now: Minute) -> List<Choice> {
  claim every start: Minute {
    result.any(offer => offer.start == start)
      == is_on_offer(day, Slot { start, minutes, place }, now)
  }

  claim every offer in result { is_true_of(day, offer, minutes, place, now) }
  claim every i in 1..result.size { result[i - 1].wasted <= result[i].wasted }

  // A student is never turned away while the day has room for their lesson.
  claim every start: Minute {
    if is_for_sale(day, Slot { start, minutes, place }, now) { not result.is_empty() }
  }

  released(choices(day, minutes, place, now), tolerated_waste(day.terms, day.opens - now))
}

// Every start that has room for the lesson, in order of time.
pub fn choices(day: Day, minutes: Length, place: Place, now: Minute) -> List<Choice> {
  claim every choice in result { is_true_of(day, choice, minutes, place, now) }
  claim every start: Minute {
    if is_for_sale(day, Slot { start, minutes, place }, now) { has_start(result, start) }
  }

  packings = Packings(day.terms, day.closes - day.opens)
  gaps = day.gaps_for_sale(now)
  teachable_now = gaps.sum(gap => packings.teachable(gap))
  prove teachable_now == teachable_around(day.terms, day.hours_for_sale(now), day.lessons) by {
    gaps_add_up(day.terms, day.hours_for_sale(now), day.lessons, gaps)
  }

  var found = List<Choice>()
  for at, gap in gaps {
    invariant every choice in found { is_true_of(day, choice, minutes, place, now) }
    invariant every i in 0..at {
      every start: Minute {
        if fits_on_step(gaps[i], day.terms, Slot { start, minutes, place }) {
          has_start(found, start)
        }
      }
    }

    elsewhere = teachable_now - packings.teachable(gap)
    span = gap.span(day.terms, place)
    for start in span.start..=span.end - minutes by step {
      invariant every choice in found { is_true_of(day, choice, minutes, place, now) }
      invariant every i in 0..at {
        every other: Minute {
          if fits_on_step(gaps[i], day.terms, Slot { start: other, minutes, place }) {
            has_start(found, other)
          }
        }
      }

      invariant every earlier in span.start..start {
        if earlier % step == 0 { has_start(found, earlier) }
      }

      slot = Slot { start, minutes, place }
      prove fits_on_step(gap, day.terms, slot)
      proof splits_one_gap(day, now, at, slot)
      teachable_left = elsewhere
        + packings.teachable(Gap { ..gap, next: slot })
        + packings.teachable(Gap { ..gap, previous: slot })
      found.push(Choice { start, teachable_left, wasted: teachable_now - minutes - teachable_left })
    }
  }

  found
}

// Keeps the choices that waste at most `tolerance` more than the best does. Going by the best means
// that a lesson which fits is never refused outright. Ties stay in the order that they came in.
fn released(all: [Choice], tolerance: Int) -> List<Choice> {
  claim every choice in result { all.has(choice) }
  claim every choice in all {
    result.has(choice) == every other in all { choice.wasted <= other.wasted + tolerance }
  }

  claim every i in 1..result.size { result[i - 1].wasted <= result[i].wasted }
  claim if tolerance >= 0 { result.is_empty() == all.is_empty() }

  best = all.min_by(choice => choice.wasted) else return []
  all.filter(choice => choice.wasted <= best.wasted + tolerance).sorted_by(choice => choice.wasted)
}

// How much more than the least a start may waste, when the day opens in `minutes_away`.
fn tolerated_waste(terms: Terms, minutes_away: Int) -> Int {
  claim result >= 0
  claim every release in terms.releases {
    if minutes_away < release.hours_before * 60 { result >= release.extra_waste_minutes }
  }

  claim result == 0 or any release in terms.releases {
    minutes_away < release.hours_before * 60 and result == release.extra_waste_minutes
  }

  reached = terms.releases.filter(release => minutes_away < release.hours_before * 60)
  reached.max_by(release => release.extra_waste_minutes)?.extra_waste_minutes else 0
}

pub proof fn nearer_is_never_stricter(terms: Terms, far: Minute, near: Minute) {
  require near <= far
  claim tolerated_waste(terms, near) >= tolerated_waste(terms, far)
}

// Until its first hours are too near to book, a day that hasn't changed only gains offers.
pub proof fn no_offer_is_withdrawn(day: Day, slot: Slot, earlier: Minute, later: Minute) {
  require earlier <= later <= day.opens - day.terms.lead_hours * 60
  claim if is_on_offer(day, slot, earlier) { is_on_offer(day, slot, later) }
}

// What follows says what should be on offer. It's kept apart from the code above, which it judges.

// The day can sell the lesson, and it wastes no more than has been released, when it's compared
// with any other start for the same length and place.
pub spec fn is_on_offer(day: Day, slot: Slot, now: Minute) -> Bool {
  is_for_sale(day, slot, now) and every start: Minute {
    if is_for_sale(day, Slot { ..slot, start }, now) {
      is_released(day, waste(day, slot, now) - waste(day, Slot { ..slot, start }, now), now)
    }
  }
}

spec fn is_released(day: Day, extra_waste: Int, now: Int) -> Bool {
  extra_waste <= 0 or any release in day.terms.releases {
    day.opens - now < release.hours_before * 60 and extra_waste <= release.extra_waste_minutes
  }
}

// The teachable time that the day would have once `Day.add` had taken this lesson.
spec fn teachable_after(day: Day, slot: Slot, now: Minute) -> Int {
  opaque
  teachable_around(
    day.terms,
    day.hours_for_sale(now),
    with_lesson(day.lessons, Lesson { id: "", slot }),
  )
}

pub spec fn waste(day: Day, slot: Slot, now: Minute) -> Int {
  teachable_around(day.terms, day.hours_for_sale(now), day.lessons)
    - slot.minutes
    - teachable_after(day, slot, now)
}

spec fn is_true_of(day: Day, choice: Choice, minutes: Length, place: Place, now: Minute) -> Bool {
  slot = Slot { start: choice.start, minutes, place }
  is_for_sale(day, slot, now)
    and choice.teachable_left == teachable_after(day, slot, now)
    and choice.wasted == waste(day, slot, now)
}

spec fn has_start(found: [Choice], start: Int) -> Bool {
  any choice in found { choice.start == start }
}
