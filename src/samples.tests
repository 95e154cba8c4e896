// Sample values for the tests that need no server. Their times count from one midnight.
import ./gaps { Place, Slot }
import ./terms { Length, Product, Terms }

pub fn at(hour: Int, minute: Int = 0) -> Int { hour * 60 + minute }

pub fn slot(start: Int, minutes: Length = 60, place: Place = :home) -> Slot {
  Slot { start, minutes, place }
}

pub const sample_terms = Terms {
  lessons: [Product { minutes: 60, price_cents: 5000 }, Product { minutes: 90, price_cents: 6999 }],
  break_minutes: 10,
  trip_minutes: 30,
}
