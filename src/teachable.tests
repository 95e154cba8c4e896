import ./model
import ./samples { DrawnTerms, Steps, at, sample_terms, slot }

fn teachable_within(minutes: Int) -> Int {
  Packings(sample_terms, at(8)).teachable(Gap { from: 0, until: minutes })
}

// The lessons take 60 or 90 minutes, and a break takes 10.
test teachable_within {
  55  => 0
  60  => 60
  125 => 90
  130 => 120
  160 => 150
  200 => 180
  480 => 420
}

test "a trip comes out of the teachable time" {
  packings = Packings(sample_terms, at(8))
  gap = Gap { from: at(9), until: at(17), previous: slot(at(9)), next: slot(at(11, 50)) }
  expect packings.teachable(gap) == 90
  expect packings.teachable(Gap { ..gap, next: slot(at(11, 50), 60, :club) }) == 60

  // The coach can make the trip in time that's no longer for sale.
  expect packings.teachable(Gap { ..gap, from: at(10, 40), next: slot(at(12, 20), 60, :club) })
    == 90
}

type GapSteps = Int where 0 <= it <= 50

test "teachable time is the best of every mix of lengths and places" (
  drawn: DrawnTerms,
  size: GapSteps,
  late: Steps,
  left: Place?,
  right: Place?,
) {
  terms = drawn.terms()
  gap = Gap {
    from: late * 10,
    until: size * 5,
    previous: left.map(place => slot(-60, 60, place)),
    next: right.map(place => slot(size * 5, 60, place)),
  }

  booked = [gap.previous, gap.next].filter_map(neighbor => neighbor)
  expect Packings(terms, size * 5).teachable(gap)
    == model.teachable(terms, booked, gap.from, gap.until)
}
