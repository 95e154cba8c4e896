// A slow, plain model that's written from the spec's words, and calls nothing of the code's.
import ./gaps { Place, Slot }
import ./terms { Terms }

fn are_apart(terms: Terms, one: Slot, other: Slot) -> Bool {
  needed = terms.break_minutes + (if one.place == other.place { 0 } else { terms.trip_minutes })
  one.start + one.minutes + needed <= other.start
    or other.start + other.minutes + needed <= one.start
}

pub fn is_free(terms: Terms, booked: [Slot], new: Slot) -> Bool {
  booked.all(other => are_apart(terms, new, other))
}

// A lesson that has moved leaves these terms' break and trip to each of its neighbors, or is no
// nearer to it than it was.
pub fn lesson_keeps_break(terms: Terms, others: [Slot], was: Slot, moved: Slot) -> Bool {
  previous = others.filter(other => other.start < was.start).max_by(other => other.start)
  next = others.filter(other => other.start > was.start).min_by(other => other.start)
  [previous, next].all(beside => {
    other = beside else return true
    are_apart(terms, moved, other)
      or (moved.start - other.start).abs() >= (was.start - other.start).abs()
  })
}

// The most minutes of lessons that can be added between two times, in any mix of lengths and
// places.
pub fn teachable(terms: Terms, booked: [Slot], from: Int, until: Int) -> Int {
  // Each lesson that could be added, and the most that could be taught by the time it ends.
  var possible = List<(Slot, Int)>()
  for start in from..until by 5 {
    for product in terms.lessons {
      for place in Place.all {
        new = Slot { start, minutes: product.minutes, place }
        if start + new.minutes > until or not is_free(terms, booked, new) { continue }
        var earlier = 0
        for (other, total) in possible {
          if total > earlier and are_apart(terms, other, new) { earlier = total }
        }

        possible.push((new, earlier + new.minutes))
      }
    }
  }

  possible.map(((_, total)) => total).max() else 0
}
