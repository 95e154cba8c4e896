// The free time between lessons, and how many more lessons fit in it.
import ./minutes { Minute }
import ./terms { Length, Terms, step }

pub type Place = home | club

// When and where a lesson is.
pub data Slot { start: Minute, minutes: Length, place: Place }

pub fn Slot.end(self) -> Int { @start + @minutes }

// The time that the coach needs between a lesson in one place and the next lesson.
pub fn turnaround(terms: Terms, from: Place, to: Place) -> Int {
  if from == to { terms.break_minutes } else { terms.break_minutes + terms.trip_minutes }
}

// The lessons on either side of some free time, if there are any, and the hours that are for sale.
pub data Gap { from: Minute, until: Minute, previous: Slot? = none, next: Slot? = none }

// The gap's own ends, which include any breaks and trips. It's empty once it has passed.
pub fn Gap.start(self) -> Int {
  if @previous is some(previous) { max(@from, previous.end()) } else { @from }
}

pub fn Gap.end(self) -> Minute { @next?.start else @until }

// The earliest start and the latest end of lessons in one place. If there's no room for any, `end`
// may come before `start`.
pub data Span { start: Int, end: Int }

pub fn Span.minutes(self) -> Int { @end - @start }

pub fn Gap.span(self, terms: Terms, place: Place) -> Span {
  var span = Span { start: @from, end: @until }
  if @previous is some(previous) {
    span.start = max(span.start, previous.end() + turnaround(terms, previous.place, place))
  }

  if @next is some(next) {
    span.end = min(span.end, next.start - turnaround(terms, place, next.place))
  }

  span
}

// Returns the most lessons of one length that fit in the gap, if they're all in `place`.
pub fn Gap.count_fitting(self, terms: Terms, minutes: Length, place: Place) -> Int {
  // That many fit, and no more do, however they're laid out.
  claim any starts: [Int] {
    starts.size == result and all_fit(self, terms, starts, minutes, place)
  }

  claim every starts: [Int] {
    if all_fit(self, terms, starts, minutes, place) { starts.size <= result }
  }

  // They fit at times that a student can book.
  claim if @is_on_steps() {
    any starts: [Int] {
      starts.size == result
        and all_fit(self, terms, starts, minutes, place)
        and every start in starts { start % step == 0 }
    }
  }

  // So a gap that's left out for being empty had room for none.
  claim if @start() >= @end() { result == 0 }

  span = @span(terms, place)

  // Each lesson after the first needs a break too.
  stride = minutes + terms.break_minutes
  count = if span.minutes() < minutes { 0 } else { 1 + (span.minutes() - minutes) / stride }

  spec packed = range_list(0, count).map(i => span.start + i * stride)
  prove packed.size == count and all_fit(self, terms, packed, minutes, place)
  prove if @is_on_steps() {
    every start in packed { start % step == 0 }
  }

  prove every starts: [Int] {
    if all_fit(self, terms, starts, minutes, place) { starts.size <= count }
  } by {
    if not starts.is_empty() { spread_out(starts, stride, starts.size - 1) }
  }

  count
}

// What follows says what it means to fit. It's kept apart from the code above, which it judges.

// The time that the spec calls for between two lessons: the break, and the trip if there is one.
pub spec fn time_needed(terms: Terms, one: Place, other: Place) -> Int {
  terms.break_minutes + (if one != other { terms.trip_minutes } else { 0 })
}

pub spec fn Gap.is_on_steps(self) -> Bool {
  @from % step == 0 and if @previous is some(previous) { previous.start % step == 0 }
}

pub spec fn fits(gap: Gap, terms: Terms, start: Int, minutes: Int, place: Place) -> Bool {
  gap.from <= start
    and start + minutes <= gap.until
    and (if gap.previous is some(previous) {
      start - (previous.start + previous.minutes) >= time_needed(terms, previous.place, place)
    })
    and (if gap.next is some(next) {
      next.start - (start + minutes) >= time_needed(terms, place, next.place)
    })
}

pub spec fn fits_on_step(gap: Gap, terms: Terms, slot: Slot) -> Bool {
  slot.start % step == 0 and fits(gap, terms, slot.start, slot.minutes, slot.place)
}

pub spec fn all_fit(gap: Gap, terms: Terms, starts: [Int], minutes: Int, place: Place) -> Bool {
  (every start in starts { fits(gap, terms, start, minutes, place) })
    and every i in 1..starts.size { starts[i] - (starts[i - 1] + minutes) >= terms.break_minutes }
}

proof fn spread_out(starts: [Int], stride: Int, last: Int) {
  require 0 <= last < starts.size
  require every i in 1..starts.size { starts[i] - starts[i - 1] >= stride }
  claim starts[last] - starts[0] >= last * stride

  if last > 0 { spread_out(starts, stride, last - 1) }
}
