// Sample values for the tests that need no server. Their times count from one midnight.
import time { Date }
import ./day { Day, Lesson }
import ./gaps { Place, Slot }
import ./leeway { Leeway }
import ./terms { Length, Product, Release, Shift, Terms }

pub fn at(hour: Int, minute: Int = 0) -> Int { hour * 60 + minute }

// A date in January 1970, whose 1st begins at that midnight.
pub fn date(day: Int) -> Date { Date.of(1970, 1, day) else panic("that's a date") }

pub fn slot(start: Int, minutes: Length = 60, place: Place = :home) -> Slot {
  Slot { start, minutes, place }
}

// The terms' `lessons`, from each one's minutes and price.
pub fn selling(prices: [(Int, Int)]) -> List<Product> {
  prices.map(((minutes, price_cents)) => Product { minutes, price_cents })
}

// The terms' `shifts`, from each one's minutes and discount.
pub fn shifting(discounts: [(Int, Int)]) -> List<Shift> {
  discounts.map(((minutes, discount_percent)) => Shift { minutes, discount_percent })
}

pub const sample_terms = Terms {
  lessons: selling([(60, 5000), (90, 6999)]),
  break_minutes: 10,
  trip_minutes: 30,
  lead_hours: 1,
  releases: [
    Release { hours_before: 72, extra_waste_minutes: 30 },
    Release { hours_before: 24, extra_waste_minutes: 1440 },
  ],
  shifts: [],
  notice_hours: 24,
}

// Generated tests draw small numbers, and scale them to whole steps.
pub type Steps = Int where 0 <= it <= 8

pub data DrawnTerms { shortest: Steps, longer_by: Steps, rest: Steps, trip: Steps }

pub fn DrawnTerms.terms(self) -> Terms {
  shortest = 15 + @shortest * 5
  lengths: List<Length> = [shortest, shortest + 5 + @longer_by * 5, 110]
  Terms {
    ..sample_terms,
    lessons: lengths.map(minutes => Product { minutes, price_cents: 100 }),
    break_minutes: @rest * 5,
    trip_minutes: @trip * 5,
  }
}

// A day from 9:00 to 17:00, whose lessons are named "0", "1" and so on.
pub fn day_with(slots: [Slot], terms: Terms = sample_terms, leeway: Leeway? = none) -> Day {
  lessons = List.filled_by(slots.size, i => Lesson { id: "{i}", slot: slots[i], leeway })
  Day.of(terms, at(9), at(17), lessons) else panic("the sample's lessons fit")
}

pub data DrawnLesson { after: Steps, kind: Steps, place: Place }

// Lays the lessons out from 9:00, each some way after the last, for as long as they fit.
pub fn drawn_day(terms: Terms, lessons: [DrawnLesson], closes: Int) -> Day {
  var day = Day.of(terms, at(9), closes, []) else panic("it closes after 9:00"), start = at(9)
  for i, drawn in lessons {
    start += drawn.after * 10
    minutes = terms.lessons[drawn.kind % terms.lessons.size].minutes
    if day.add(Lesson { id: "{i}", slot: slot(start, minutes, drawn.place) }) {
      start += minutes + terms.break_minutes
    }
  }

  day
}
