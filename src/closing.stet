// Closing gaps: shifting lessons, as far as their students allow, to win back teachable time.
part proofs/closing

import ./day { Day, Lesson, can_follow, have_different_ids, is_in_hours, is_workable }
import ./gaps { Gap, Slot }
import ./minutes { Minute }
import ./move_limits { is_consented, lessons_keep_current_break }
import ./teachable { Packings, teachable_around, teachable_in, teachable_in_first }
import ./terms { Terms, step }

// Where the day's first few lessons might go. `teachable` is for the gaps before the last of them.
data Plan { lessons: List<Lesson> = [], teachable: Int = 0, moves: Int = 0, minutes_moved: Int = 0 }

// Returns the day with the most teachable time that keeps its lessons in their order. Of those,
// it's one that moves the fewest lessons, and then by the least, so nobody is moved for nothing.
//
// The coach's `current` terms may ask for a longer break or trip than the day's own.
//
// A gap depends only on the two lessons beside it. So it's enough to go through the lessons in
// order, and keep the best plan for each start that the latest one could have.
pub fn close_gaps(day: Day, current: Terms, now: Minute) -> Day {
  claim result.terms == day.terms and result.opens == day.opens and result.closes == day.closes
  claim result.lessons.size == day.lessons.size
  claim every i in 0..day.lessons.size { is_consented(day.lessons[i], result.lessons[i], now) }
  claim lessons_keep_current_break(current, day.lessons, result.lessons)
  claim every other: [Lesson] {
    if is_allowed(day, current, other, day.lessons.size, now) {
      score(day, other, now) <= score(day, result.lessons, now)
    }
  }

  // The coach never loses by it, and no student is moved unless the coach gains.
  claim result.lessons == day.lessons
    or teachable_around(day.terms, day.hours_for_sale(now), result.lessons)
      > teachable_around(day.terms, day.hours_for_sale(now), day.lessons)

  packings = Packings(day.terms, day.closes - day.opens)
  var plans: List<Plan> = [Plan {}]
  for done, lesson in day.lessons {
    invariant every plan in plans { is_allowed(day, current, plan.lessons, done, now) }

    // Whatever else could be done with these lessons, a plan does as well and ends the same way.
    invariant every other: [Lesson] {
      if is_allowed(day, current, other, done, now) { has_match(day, plans, other, now) }
    }

    var longer = List<Plan>()
    possible = placements(lesson, now)
    for tried, placed in possible {
      invariant every other: [Lesson] {
        if is_allowed(day, current, other, done + 1, now) and possible[..tried].has(other[done]) {
          has_match(day, longer, other, now)
        }
      }

      if best_ending_with(placed, done, plans, day, current, now, packings) is some(plan) {
        longer.push(plan)
      }
    }

    plans = longer
  }

  // Moving nobody is always a plan, so the panic below can't happen.
  prove is_allowed(day, current, day.lessons, day.lessons.size, now) and not plans.is_empty()
  best = best_before(plans, day.hours_for_sale(now), day, current, packings)
    else panic("moving nobody is always a plan")
  prove every other: [Lesson] {
    if is_allowed(day, current, other, day.lessons.size, now) {
      score(day, other, now) <= score(day, best.lessons, now)
    }
  }

  proof stays_if_unmoved(day, current, best.lessons, now)

  // This shows that the plan keeps every break and trip, so the test in `Day.of` can't fail.
  prove is_workable(day.terms, day.opens, day.closes, best.lessons)
    and have_different_ids(best.lessons)
  Day.of(day.terms, day.opens, day.closes, best.lessons) else panic("the plan is proved workable")
}

// The best of the plans for the first `done` lessons, with `placed` after them. Returns none if it
// has no room there.
fn best_ending_with(
  placed: Lesson,
  done: Size,
  plans: [Plan],
  day: Day,
  current: Terms,
  now: Minute,
  packings: Packings,
) -> Plan? {
  proved require packings.terms == day.terms
  proved require done < day.lessons.size and is_consented(day.lessons[done], placed, now)
  proved require every plan in plans {
    is_allowed(day, current, plan.lessons, done, now) and is_scored(day, plan, now)
  }

  claim if result is some(plan) {
    is_allowed(day, current, plan.lessons, done + 1, now) and is_scored(day, plan, now)
  }

  claim every other: [Lesson] {
    if is_allowed(day, current, other, done + 1, now)
        and other[done] == placed
        and has_match(day, plans, other[..done], now) {
      result is some(plan) and is_match(day, plan, other, now)
    }
  }

  if not is_in_hours(day.opens, day.closes, placed.slot) { return none }
  gap = Gap { ..day.hours_for_sale(now), next: placed.slot }
  best = try best_before(plans, gap, day, current, packings)
  distance = (placed.slot.start - day.lessons[done].slot.start).abs()
  longer = Plan {
    lessons: best.lessons + [placed],
    teachable: best.teachable_with(gap, packings),
    moves: best.moves + (if distance > 0 { 1 } else { 0 }),
    minutes_moved: best.minutes_moved + distance,
  }

  proof one_more(day, longer.lessons, now)
  prove longer.lessons[..done] == best.lessons
  prove every other: [Lesson] {
    if is_allowed(day, current, other, done + 1, now)
        and other[done] == placed
        and has_match(day, plans, other[..done], now) {
      is_match(day, longer, other, now)
    }
  } by {
    one_more(day, other, now)
    prove every plan in plans {
      if is_match(day, plan, other[..done], now) { is_match(day, longer, other, now) }
    } by {
      prove plan.leaves_room_for(gap, day, current)
    }
  }

  longer
}

// The lesson at each start that it may have.
fn placements(lesson: Lesson, now: Minute) -> List<Lesson> {
  claim every placed in result { is_consented(lesson, placed, now) }
  claim every placed: Lesson {
    if is_consented(lesson, placed, now) and placed.slot.start % step == 0 { result.has(placed) }
  }

  leeway = lesson.leeway else return [lesson]
  if now > leeway.cutoff { return [lesson] }
  var found = List<Lesson>()
  for start in leeway.earliest.round_up(step)..leeway.latest + 1 by step {
    invariant every placed: Lesson {
      if is_consented(lesson, placed, now)
          and placed.slot.start % step == 0
          and leeway.earliest <= placed.slot.start < start
          and placed.slot.start <= leeway.latest {
        found.has(placed)
      }
    }

    found.push(Lesson { ..lesson, slot: Slot { ..lesson.slot, start } })
  }

  // It may always stay where it is.
  found.push_unique(lesson)
  found
}

// The best plan to come before the gap, or none if they all leave too little time for its `next`.
fn best_before(
  plans: [Plan],
  gap: Gap,
  day: Day,
  current: Terms,
  packings: Packings,
) -> read Plan? {
  claim if result is some(best) { plans.has(best) and best.leaves_room_for(gap, day, current) }
  claim every plan in plans {
    if plan.leaves_room_for(gap, day, current) {
      result is some(best)
        and plan.score_with(gap, packings.terms) <= best.score_with(gap, packings.terms)
    }
  }

  at = try plans.find_max_by(
    plan => (
      plan.leaves_room_for(gap, day, current),
      plan.teachable_with(gap, packings),
      -plan.moves,
      -plan.minutes_moved,
    )
  )

  if plans[at].leaves_room_for(gap, day, current) { plans[at] } else { none }
}

fn Plan.leaves_room_for(self, gap: Gap, day: Day, current: Terms) -> Bool {
  next = gap.next else return true
  last = @lessons.last() else return true
  was_apart = day.lessons[@lessons.size].slot.start - day.lessons[@lessons.size - 1].slot.start
  can_follow(day.terms, last.slot, next)
    and (can_follow(current, last.slot, next) or next.start - last.slot.start >= was_apart)
}

fn Plan.teachable_with(self, gap: Gap, packings: Packings) -> Int {
  @teachable + packings.teachable(Gap { ..gap, previous: @lessons.last()?.slot })
}

spec fn is_allowed(day: Day, current: Terms, placed: [Lesson], count: Int, now: Int) -> Bool {
  placed.size == count
    and count <= day.lessons.size
    and is_workable(day.terms, day.opens, day.closes, placed)
    and lessons_keep_current_break(current, day.lessons, placed)
    and every i in 0..count { is_consented(day.lessons[i], placed[i], now) }
}

// Higher is better: the most teachable time, then the fewest moves, then the shortest.
spec fn score(day: Day, placed: [Lesson], now: Minute) -> (Int, Int, Int) {
  (
    teachable_around(day.terms, day.hours_for_sale(now), placed),
    -moves(day, placed),
    -minutes_moved(day, placed),
  )
}

spec fn moves(day: Day, placed: [Lesson]) -> Int {
  claim result >= 0

  if placed.is_empty() { return 0 }
  moves(day, placed[..placed.size - 1]) + (if last_move(day, placed) > 0 { 1 } else { 0 })
}

spec fn minutes_moved(day: Day, placed: [Lesson]) -> Int {
  if placed.is_empty() { return 0 }
  minutes_moved(day, placed[..placed.size - 1]) + last_move(day, placed)
}

// How far the last of these lessons is from where the day has it.
spec fn last_move(day: Day, placed: [Lesson]) -> Int {
  lesson = placed.last() else return 0
  was = day.lessons.get(placed.size - 1) else return 0
  max(lesson.slot.start - was.slot.start, was.slot.start - lesson.slot.start)
}
