// Teachable time: the most minutes of lessons that could still be sold in a gap.
import ./gaps { Gap, Place }
import ./terms { Terms }

// The best mix of lesson lengths for every size of gap, worked out once so that a search can ask
// about many gaps.
pub type Packings {
  terms: Terms,
  most: List<Int>,  // `most[n]` is the teachable time in n minutes at one place.
}

// `longest` is the size of the longest gap that will be asked about.
pub fn Packings.new(terms: Terms, longest: Int) -> Packings {
  var most = List<Int>()
  for room in 0..=longest {
    var best = 0
    for lesson in terms.lessons {
      if lesson.minutes > room { continue }
      rest = room - lesson.minutes - terms.break_minutes
      best = max(best, lesson.minutes + (if rest > 0 { most[rest] } else { 0 }))
    }

    most.push(best)
  }

  Packings { terms, most }
}

// Only one place is tried at a time. Changing places inside the gap would take a trip, which is
// the most that it could save at either end.
pub fn Packings.teachable(self, gap: Gap) -> Int {
  max(@teachable_at(gap, :home), @teachable_at(gap, :club))
}

fn Packings.teachable_at(self, gap: Gap, place: Place) -> Int {
  room = gap.span(@terms, place).minutes()
  if room > 0 { @most[room] } else { 0 }
}
