// Closing gaps: shifting lessons, as far as their students allow, to win back teachable time.
import ./day { Day, Lesson, can_follow, is_in_hours, is_workable }
import ./gaps { Gap, Slot }
import ./minutes { Minute }
import ./teachable { Packings }
import ./terms { step }

// Where the day's first few lessons might go. `teachable` is for the gaps before the last of them.
data Plan { lessons: List<Lesson> = [], teachable: Int = 0, moves: Int = 0, minutes_moved: Int = 0 }

// Returns the day with the most teachable time that keeps its lessons in their order. Of those,
// it's one that moves the fewest lessons, and then by the least, so nobody is moved for nothing.
//
// A gap depends only on the two lessons beside it. So it's enough to go through the lessons in
// order, and keep the best plan for each start that the latest one could have.
pub fn close_gaps(day: Day, now: Minute) -> Day {
  claim result.terms == day.terms and result.opens == day.opens and result.closes == day.closes
  claim result.lessons.size == day.lessons.size
  claim every i in 0..day.lessons.size { is_consented(day.lessons[i], result.lessons[i], now) }

  packings = Packings(day.terms, day.closes - day.opens)
  hours = day.hours_for_sale(now)
  var plans: List<Plan> = [Plan {}]
  for done, lesson in day.lessons {
    invariant every plan in plans { is_allowed(day, plan.lessons, done, now) }

    var longer = List<Plan>()
    for placed in placements(lesson, now) {
      invariant every plan in longer { is_allowed(day, plan.lessons, done + 1, now) }

      if not is_in_hours(day.opens, day.closes, placed.slot) { continue }
      gap = Gap { ..hours, next: placed.slot }
      best = best_before(plans, gap, day, packings) else continue
      distance = (placed.slot.start - lesson.slot.start).abs()
      longer.push(Plan {
        lessons: best.lessons + [placed],
        teachable: best.teachable_with(gap, packings),
        moves: best.moves + (if distance > 0 { 1 } else { 0 }),
        minutes_moved: best.minutes_moved + distance,
      })
    }

    plans = longer
  }

  best = best_before(plans, hours, day, packings) else panic("moving nobody is always a plan")

  // This shows that the plan keeps every break and trip, so the test in `Day.of` can't fail.
  prove is_workable(day.terms, day.opens, day.closes, best.lessons)
  Day.of(day.terms, day.opens, day.closes, best.lessons) else panic("the plan is proved workable")
}

// The lesson at each start that it may have.
fn placements(lesson: Lesson, now: Minute) -> List<Lesson> {
  claim every placed in result { is_consented(lesson, placed, now) }

  leeway = lesson.leeway else return [lesson]
  if now > leeway.cutoff { return [lesson] }
  var found = List<Lesson>()
  for start in leeway.earliest..=leeway.latest by step {
    found.push(Lesson { ..lesson, slot: Slot { ..lesson.slot, start } })
  }

  found
}

// The best plan to come before the gap, or none if they all leave too little time for its `next`.
fn best_before(plans: [Plan], gap: Gap, day: Day, packings: Packings) -> read Plan? {
  at = try plans.find_max_by(
    plan => (
      plan.leaves_room_for(gap, day),
      plan.teachable_with(gap, packings),
      -plan.moves,
      -plan.minutes_moved,
    )
  )

  if plans[at].leaves_room_for(gap, day) { plans[at] } else { none }
}

fn Plan.leaves_room_for(self, gap: Gap, day: Day) -> Bool {
  next = gap.next else return true
  last = @lessons.last() else return true
  can_follow(day.terms, last.slot, next)
}

fn Plan.teachable_with(self, gap: Gap, packings: Packings) -> Int {
  @teachable + packings.teachable(Gap { ..gap, previous: @lessons.last()?.slot })
}

// The lesson is as it was, or else only its start has changed, within its range and by its cutoff.
spec fn is_consented(was: Lesson, placed: Lesson, now: Int) -> Bool {
  placed.id == was.id
    and placed.leeway == was.leeway
    and placed.slot.minutes == was.slot.minutes
    and placed.slot.place == was.slot.place
    and (placed.slot.start == was.slot.start
      or (was.leeway is some(leeway)
        and now <= leeway.cutoff
        and leeway.earliest <= placed.slot.start <= leeway.latest))
}

spec fn is_allowed(day: Day, placed: [Lesson], count: Int, now: Int) -> Bool {
  placed.size == count
    and count <= day.lessons.size
    and is_workable(day.terms, day.opens, day.closes, placed)
    and every i in 0..count { is_consented(day.lessons[i], placed[i], now) }
}
