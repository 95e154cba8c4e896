// Shows that the search misses nothing: every way to place the first few lessons is matched by a
// plan that ends in the same slot, and is at least as good.
part of closing

spec fn has_match(day: Day, plans: [Plan], other: [Lesson], now: Minute) -> Bool {
  any plan in plans { is_match(day, plan, other, now) }
}

spec fn is_match(day: Day, plan: Plan, other: [Lesson], now: Minute) -> Bool {
  plan.lessons.last()?.slot == other.last()?.slot
    and (teachable_before_last(day, other, now), -moves(day, other), -minutes_moved(day, other))
      <= (plan.teachable, -plan.moves, -plan.minutes_moved)
}

// The plan's totals are true of its lessons.
spec fn is_scored(day: Day, plan: Plan, now: Minute) -> Bool {
  plan.teachable == teachable_before_last(day, plan.lessons, now)
    and plan.moves == moves(day, plan.lessons)
    and plan.minutes_moved == minutes_moved(day, plan.lessons)
}

spec fn teachable_before_last(day: Day, placed: [Lesson], now: Minute) -> Int {
  teachable_in_first(day.terms, day.hours_for_sale(now), placed, placed.size)
}

spec fn Plan.score_with(self, gap: Gap, terms: Terms) -> (Int, Int, Int) {
  (
    @teachable + teachable_in(terms, Gap { ..gap, previous: @lessons.last()?.slot }),
    -@moves,
    -@minutes_moved,
  )
}

proof fn one_more(day: Day, placed: [Lesson], now: Minute) {
  require placed.size > 0

  spec earlier = placed[..placed.size - 1]
  spec gap = Gap {
    ..day.hours_for_sale(now),
    previous: earlier.last()?.slot,
    next: placed[placed.size - 1].slot,
  }

  claim teachable_before_last(day, placed, now)
    == teachable_before_last(day, earlier, now) + teachable_in(day.terms, gap)
}

proof fn stays_if_unmoved(day: Day, current: Terms, placed: [Lesson], now: Minute) {
  require is_allowed(day, current, placed, placed.size, now)
  claim moves(day, day.lessons[..placed.size]) == 0
  claim if moves(day, placed) == 0 { placed == day.lessons[..placed.size] }

  if placed.size > 0 {
    stays_if_unmoved(day, current, placed[..placed.size - 1], now)
  }
}
