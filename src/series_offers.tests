import random
import time { Date }
import ./day { Day, Lesson }
import ./gaps { Slot }
import ./model
import ./samples { DrawnTerms, at, sample_terms, slot }
import ./terms { Release, Terms }

const week_minutes = 7 * 24 * 60

// The weeks begin on 1 January 1970, in UTC.
fn week(number: Int, opens: Int, closes: Int, terms: Terms = sample_terms) -> Week {
  midnight = number * week_minutes
  day = Day.of(terms, midnight + opens, midnight + closes, []) else panic("those are hours")
  Week { date: Date.from_day_number(7 * number), day }
}

fn offered(weeks: [Week], minutes: Length, place: Place, now: Minute) -> List<(Int, Int)> {
  series_offers(Zone.new_utc(), weeks, minutes, place, now)
    .map(offer => (Int(offer.time), offer.wasted))
}

test "weeks that offer different starts still have a time in common" {
  weeks = [week(0, at(9), at(11, 40)), week(1, at(9, 30), at(12, 10))]
  expect offered(weeks, 60, :home, -week_minutes) == [(at(9, 30), 30), (at(10, 40), 30)]
}

test "a time that only the nearest week has released isn't offered" {
  weeks = [week(0, at(9), at(11, 40)), week(1, at(9), at(11, 40))]
  expect offered(weeks[..1], 60, :home, 0).size == 21
  expect offered(weeks, 60, :home, 0) == [(at(9), 0), (at(10, 40), 0)]
}

test "a time has to have room in every week, and not be too near in the first" {
  expect offered([week(0, at(9), at(10)), week(1, at(9, 5), at(11))], 60, :home, 0).is_empty()
  weeks = [week(0, at(9), at(10)), week(1, at(9), at(10))]
  expect offered(weeks, 60, :home, at(8)) == [(at(9), 0)]
  expect offered(weeks, 60, :home, at(8, 1)).is_empty()
}

test "the day's first and last times can be offered" {
  terms = DrawnTerms { shortest: 0, longer_by: 0, rest: 0, trip: 0 }.terms()
  expect offered([week(1, 0, 15, terms)], 15, :home, 0) == [(0, 0)]
  expect offered([week(1, at(23, 40), at(23, 55), terms)], 15, :home, 0) == [(at(23, 40), 0)]
}

// Each week has its own hours, break, release and lessons. They all sell 30 minutes.
fn any_week(edit rng: random.Rng, number: Int) -> Week {
  drawn = DrawnTerms { shortest: 3, longer_by: rng.below(9), rest: rng.below(4), trip: 2 }
  release = Release { hours_before: rng.below(1500), extra_waste_minutes: rng.below(40) }
  terms = Terms { ..drawn.terms(), releases: [release] }
  var drawn_week = week(number, at(9, rng.below(6) * 5), at(11, rng.below(6) * 5), terms)
  if rng.below(3) == 0 {
    start = drawn_week.day.opens + rng.below(13) * 5
    expect drawn_week.day.add(Lesson { id: "0", slot: slot(start, 30, Place.all[rng.below(2)]) })
  }

  drawn_week
}

// What each time with room would waste that day, by the slow model.
fn wastes(day: Day, place: Place, now: Minute) -> Map<Int, Int> {
  booked = day.lessons.map(lesson => lesson.slot)
  from = max(day.opens, now + day.terms.lead_hours * 60)
  before = model.teachable(day.terms, booked, from, day.closes)
  var found = Map<Int, Int>()
  for start in from..=day.closes - 30 by 5 {
    new = Slot { start, minutes: 30, place }
    if not model.is_free(day.terms, booked, new) { continue }
    found[start % week_minutes] =
      before - 30 - model.teachable(day.terms, booked + [new], from, day.closes)
  }

  found
}

test "a time with room is offered just if it wastes the least in total, or every date offers it" (
  seed: u32,
  place: Place,
) {
  var rng = random.new(seed)
  weeks = List.filled_by(1 + rng.below(3), number => any_week(edit rng, number))
  now = at(7, rng.below(24) * 5)
  by_week = weeks.map(it => wastes(it.day, place, now))

  var with_room = List<(Int, Int)>(), offered_by_each = Set<Int>()
  for time in 0..at(24) {
    wasted = by_week.filter_map(times => times.get(time))
    if wasted.size < weeks.size { continue }
    with_room.push((time, wasted.sum()))
    offered_by_each.add(time)
    for i, Week { day, .. } in weeks {
      release = day.terms.releases[0]
      is_released = day.opens - now < release.hours_before * 60
      allowed = if is_released { release.extra_waste_minutes } else { 0 }
      if by_week[i].any((_, other) => wasted[i] > other + allowed) {
        _ = offered_by_each.swap_remove(time)
      }
    }
  }

  expected = with_room.filter(((time, total)) => {
    offered_by_each.has(time) or not with_room.any(((_, other)) => other < total)
  })

  expect offered(weeks, 30, place, now) == expected.sorted_by(((_, total)) => total)
}
