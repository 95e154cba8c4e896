// Teachable time: the most minutes of lessons that could still be sold in a gap.
part proofs/teachable

import ./day {
  Day, Lesson, are_apart, can_sell, gap_agrees_with_day, gap_at, is_at, is_for_sale, leaves_time,
  position_of,
}
import ./gaps { Gap, Place, Slot, fits_on_step }
import ./minutes { Minute }
import ./terms { Terms, step }

// The best mix of lesson lengths for every size of gap, worked out once so that a search can ask
// about many gaps.
pub type Packings {
  pub readonly terms: Terms,
  most: List<Int>,  // `most[n]` is the teachable time in n minutes at one place.
}
  claim every room, minutes in @most { minutes == most_in(@terms, room) }

// `longest` is the size of the longest gap that will be asked about.
pub fn Packings.new(terms: Terms, longest: Int) -> Packings {
  claim result.terms == terms

  var most = List<Int>()
  for room in 0..longest + 1 {
    invariant most.size == room and every less, minutes in most { minutes == most_in(terms, less) }

    var best = 0
    for done, product in terms.lessons {
      invariant best == most_ending_with(terms, room, done)

      if product.minutes > room { continue }
      rest = room - product.minutes - terms.break_minutes
      best = max(best, product.minutes + (if rest > 0 { most[rest] } else { 0 }))
    }

    most.push(best)
  }

  Packings { terms, most }
}

// Only one place is tried at a time. Changing places inside the gap would take a trip, which is
// the most that it could save at either end.
pub fn Packings.teachable(self, gap: Gap) -> Int {
  claim result == teachable_in(@terms, gap)

  max(@teachable_at(gap, :home), @teachable_at(gap, :club))
}

fn Packings.teachable_at(self, gap: Gap, place: Place) -> Int {
  room = gap.span(@terms, place).minutes()
  if room > 0 { @most[room] } else { 0 }
}

// What follows is for claims. `gap_is_exact` and `day_is_exact` show that it's the teachable time
// of the spec.

// The teachable time of all the gaps that these lessons leave in the hours.
pub spec fn teachable_around(terms: Terms, hours: Gap, lessons: [Lesson]) -> Int {
  teachable_in_first(terms, hours, lessons, lessons.size + 1)
}

pub spec fn teachable_in_first(terms: Terms, hours: Gap, lessons: [Lesson], gaps: Int) -> Int {
  if gaps <= 0 { return 0 }
  teachable_in_first(terms, hours, lessons, gaps - 1)
    + teachable_in(terms, gap_at(hours, lessons, gaps - 1))
}

pub spec fn teachable_in(terms: Terms, gap: Gap) -> Int {
  opaque
  max(
    most_in(terms, gap.span(terms, :home).end - gap.span(terms, :home).start),
    most_in(terms, gap.span(terms, :club).end - gap.span(terms, :club).start),
  )
}

spec fn most_in(terms: Terms, room: Int) -> Int {
  most_ending_with(terms, room, terms.lessons.size)
}

// The most minutes of lessons in `room`, if the last lesson is one of the first `kinds`.
spec fn most_ending_with(terms: Terms, room: Int, kinds: Int) -> Int {
  decreases (max(room, 0), max(kinds, 0))
  claim 0 <= result <= max(room, 0)

  if room <= 0 or kinds <= 0 or kinds > terms.lessons.size { return 0 }
  minutes = terms.lessons[kinds - 1].minutes
  others = most_ending_with(terms, room, kinds - 1)
  if minutes > room { return others }
  rest = room - minutes - terms.break_minutes
  max(others, minutes + most_ending_with(terms, rest, terms.lessons.size))
}
