// Who may see and cancel a booking: its student, and the coach.
import error
import server/http
import server/private_rows { Private }
import server/saved_state { Tx }
import ./state { Booking, State, coach_role }

// Who is asking.
pub check Viewer { pub readonly id: Text, pub readonly is_coach: Bool }

pub fn viewer_for(caller: http.SignedIn<Text>) -> Viewer {
  claim result.id == caller.id and result.is_coach == (caller.role >= coach_role)

  Viewer { id: caller.id, is_coach: caller.role >= coach_role }
}

// Who a change is for.
pub fn writer_for(tx: Tx) -> Viewer {
  claim result.id == tx.user_id and result.is_coach == (tx.role >= coach_role)

  Viewer { id: tx.user_id, is_coach: tx.role >= coach_role }
}

pub fn read_booking(viewer: Viewer, stored: Private<Booking>) -> Booking? {
  claim (result is not none) == (viewer.is_coach or stored.owner == viewer.id)

  stored.read(private_rows.read_as(if viewer.is_coach { stored.owner } else { viewer.id }))
}

// Someone else's booking gets 404, as if it didn't exist.
pub fn booking(state: State, viewer: Viewer, id: Str) -> Booking {
  error.found(read_booking(viewer, error.found(state.bookings.get(id))))
}

// The same, but one that has been canceled is refused.
pub fn standing_booking(state: State, viewer: Viewer, id: Str) -> Booking {
  found = booking(state, viewer, id)
  if found.cancellation is not none {
    fail error.conflict("that lesson is already canceled", code: "already_canceled")
  }

  found
}
