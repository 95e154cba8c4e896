// What any move has to respect, whether it closes gaps or is made by hand. These are for claims,
// and are kept apart from the code that they judge.
import ./day { Lesson, leaves_time }
import ./terms { Terms }

// The lesson is as it was, or else only its start has changed, within its range and by its cutoff.
pub spec fn is_consented(was: Lesson, placed: Lesson, now: Int) -> Bool {
  placed.id == was.id
    and placed.leeway == was.leeway
    and placed.slot.minutes == was.slot.minutes
    and placed.slot.place == was.slot.place
    and (placed.slot.start == was.slot.start
      or (was.leeway is some(leeway)
        and now <= leeway.cutoff
        and leeway.earliest <= placed.slot.start <= leeway.latest))
}

// Lessons in a row have the current break and trip between them, or no less time than they had.
pub spec fn lessons_keep_current_break(current: Terms, was: [Lesson], placed: [Lesson]) -> Bool {
  placed.size <= was.size and every i in 1..placed.size {
    leaves_time(current, placed[i - 1].slot, placed[i].slot)
      or placed[i].slot.start - placed[i - 1].slot.start
        >= was[i].slot.start - was[i - 1].slot.start
  }
}
