import ./day { Lesson }
import ./samples { at, date, sample_terms, slot }

// A day that's closed, or open with that many lessons.
type DrawnCount = Int where -1 <= it <= 2

test "the nearest lessons of other days are found, past any that are closed or empty" (
  counts: [DrawnCount; 6],
) {
  var state = State {}, all = List<Slot>()
  for i, count in counts {
    if count < 0 { continue }
    lessons =
      List.filled_by(count, n => Lesson { id: "{i} {n}", slot: slot(at(24 * i + 9 + 2 * n)) })
    day = Day.of(sample_terms, at(24 * i + 9), at(24 * i + 17), lessons) else panic("they fit")
    state.days.put(date(i + 1), day)
    all.extend(lessons.map(lesson => lesson.slot))
  }

  for i in 0..counts.size {
    expect lesson_before(state, date(i + 1)) == all.last_where(other => other.start < at(24 * i))
    expect lesson_after(state, date(i + 1))
      == all.first_where(other => other.start > at(24 * i + 24))
  }
}
