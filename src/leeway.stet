// A student's consent to a shift, and the discount that they get for it.
import ./minutes { Minute }
import ./terms { Cents, Hours, Shift }

// The lesson may start anywhere from `earliest` to `latest`, and may be moved until `cutoff`. All
// three are fixed when it's booked, so neither a series of moves nor new terms can stretch them.
pub data Leeway { earliest: Minute, latest: Minute, cutoff: Minute }

// Returns none if the cutoff has passed, since the discount would then buy nothing.
pub fn leeway_for(start: Minute, shift: Shift, notice_hours: Hours, now: Minute) -> Leeway? {
  claim (result is none) == (start - shift.minutes - now < notice_hours * 60)
  claim if result is some(leeway) { is_agreed(leeway, start, shift, notice_hours) }

  // The coach never gives a discount for a lesson that can't be moved.
  claim if result is some(leeway) { now <= leeway.cutoff }

  // Wherever the lesson ends up, its student has had the full notice.
  claim if result is some(leeway) {
    every moved in leeway.earliest..=leeway.latest { moved - leeway.cutoff >= notice_hours * 60 }
  }

  earliest = start - shift.minutes
  cutoff = earliest - notice_hours * 60
  if now > cutoff { return none }
  Leeway { earliest, latest: start + shift.minutes, cutoff }
}

// The range is the shift either side of the booked start, and the cutoff is the notice before it.
pub spec fn is_agreed(leeway: Leeway, start: Int, shift: Shift, notice_hours: Int) -> Bool {
  leeway.earliest == start - shift.minutes
    and leeway.latest == start + shift.minutes
    and leeway.cutoff == start - shift.minutes - notice_hours * 60
}

// The price is rounded down to a whole cent.
pub fn discounted(price: Cents, shift: Shift) -> Cents {
  claim result * 100 <= price * (100 - shift.discount_percent) < (result + 1) * 100
  claim price == 0 or result < price

  price * (100 - shift.discount_percent) / 100
}
