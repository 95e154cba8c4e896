// Which starts a student may book: the least wasteful at first, and more as the day nears.
import ./day { Day }
import ./gaps { Gap, Place, Slot }
import ./minutes { Minute }
import ./teachable { Packings }
import ./terms { Length, Terms, step }

// `teachable_left` is what the day would still have to sell after a lesson at `start`. `wasted` is
// what it would lose beyond that lesson's own minutes.
pub data Choice { start: Minute, teachable_left: Int, wasted: Int }

// The length has to be one that the day's terms sell.
pub fn offers(day: Day, minutes: Length, place: Place, now: Minute) -> List<Choice> {
  released(choices(day, minutes, place, now), tolerated_waste(day.terms, day.opens - now))
}

// Every start that has room for the lesson, in order of time.
fn choices(day: Day, minutes: Length, place: Place, now: Minute) -> List<Choice> {
  packings = Packings(day.terms, day.closes - day.opens)
  gaps = day.gaps_for_sale(now)
  teachable_now = gaps.sum(gap => packings.teachable(gap))
  var found = List<Choice>()
  for gap in gaps {
    elsewhere = teachable_now - packings.teachable(gap)
    span = gap.span(day.terms, place)
    for start in span.start..=span.end - minutes by step {
      slot = Slot { start, minutes, place }
      teachable_left = elsewhere
        + packings.teachable(Gap { ..gap, next: slot })
        + packings.teachable(Gap { ..gap, previous: slot })
      found.push(Choice { start, teachable_left, wasted: teachable_now - minutes - teachable_left })
    }
  }

  found
}

// Keeps the choices that waste at most `tolerance` more than the best does. Going by the best means
// that a lesson which fits is never refused outright. Ties stay in the order that they came in.
fn released(all: [Choice], tolerance: Int) -> List<Choice> {
  claim every choice in result { all.has(choice) }
  claim every choice in all {
    result.has(choice) == every other in all { choice.wasted <= other.wasted + tolerance }
  }

  claim every i in 1..result.size { result[i - 1].wasted <= result[i].wasted }
  claim if tolerance >= 0 { result.is_empty() == all.is_empty() }

  best = all.min_by(choice => choice.wasted) else return []
  all.filter(choice => choice.wasted <= best.wasted + tolerance).sorted_by(choice => choice.wasted)
}

// How much more than the least a start may waste, when the day opens in `minutes_away`.
fn tolerated_waste(terms: Terms, minutes_away: Int) -> Int {
  claim result >= 0
  claim every release in terms.releases {
    if minutes_away < release.hours_before * 60 { result >= release.extra_waste_minutes }
  }

  claim result == 0 or any release in terms.releases {
    minutes_away < release.hours_before * 60 and result == release.extra_waste_minutes
  }

  reached = terms.releases.filter(release => minutes_away < release.hours_before * 60)
  reached.max_by(release => release.extra_waste_minutes)?.extra_waste_minutes else 0
}

pub proof fn nearer_is_never_stricter(terms: Terms, far: Minute, near: Minute) {
  require near <= far
  claim tolerated_waste(terms, near) >= tolerated_waste(terms, far)
}
