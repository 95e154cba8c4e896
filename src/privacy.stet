// Proves that a student who asks for a lesson learns nothing of another's booking. Nothing calls
// this code.
import error
import zone { Zone }
import server/private_rows { Private }
import ./access { Viewer }
import ./lesson_view { LessonView, lesson_view }
import ./state { Booking, State }

type Outcome = shown(LessonView) | refused(error.Error)

fn outcome_of(local: Zone, state: State, viewer: Viewer, id: Str) -> Outcome {
  :shown(lesson_view(local, state, viewer, id) catch refusal { return :refused(refusal) })
}

// Adding, changing or removing someone else's booking changes neither the lessons that a student is
// shown, nor how they're refused.
pub fn others_bookings_are_hidden(
  edit state: State,
  local: Zone,
  viewer: Viewer,
  asked_id: Str,
  other_id: Str,
  other: Private<Booking>?,
) -> ProofOnly<Bool> fails nothing {
  claim result

  if viewer.is_coach
      or state.bookings.get(other_id)?.owner == viewer.id
      or other?.owner == viewer.id {
    return proof_only(true)
  }

  before = outcome_of(local, state, viewer, asked_id)
  if other is some(stored) {
    state.bookings.put(other_id, stored)
  } else {
    state.bookings.remove(other_id)
  }

  after = outcome_of(local, state, viewer, asked_id)
  proof_only(identical(before, after))
}
