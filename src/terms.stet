// What the coach sells, and on what conditions.
import json { Json }

// Every time and duration is a multiple of this many minutes. So lessons that are packed as tightly
// as they can be still begin at times that a student can book.
pub const step = 5

pub type Length = Int where 15 <= it <= 480 and it % step == 0
pub type Pause = Int where 0 <= it <= 240 and it % step == 0
pub type Cents = Int where 0 <= it <= 1_000_000_000

// A length of lesson that the coach sells, and its full price.
pub data Product { minutes: Length, price_cents: Cents }

type Products = List<Product>
  where 1 <= it.size <= 24 and Set.of(it.map(product => product.minutes)).size == it.size,
    "must have 1 to 24 lessons, each of a different length"

pub type Hours = Int where 0 <= it <= 10_000
pub type Waste = Int where 0 <= it <= 1440

// Once a day opens in less than this long, it offers starts that waste this much more than the
// best.
pub data Release { hours_before: Hours, extra_waste_minutes: Waste }

type Releases = List<Release> where it.size <= 24

pub type ShiftMinutes = Int where step <= it <= 60 and it % step == 0
pub type Percent = Int where 1 <= it <= 100

// A student who lets their lesson move this far, earlier or later, gets this discount.
pub data Shift { minutes: ShiftMinutes, discount_percent: Percent }

type Shifts = List<Shift>
  where Set.of(it.map(shift => shift.minutes)).size == it.size, "must each be of a different size"

pub data Terms {
  lessons: Products,     // The API and the saved data call the products this.
  break_minutes: Pause,  // The coach's rest between any two lessons.
  trip_minutes: Pause,   // The time between home and the club, in either direction.
  lead_hours: Hours,     // How long before its start a lesson has to be booked.
  releases: Releases,
  shifts: Shifts,
  notice_hours: Hours,  // How much warning a student gets of a move.
}

pub Terms is Json
