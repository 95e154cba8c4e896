// The stored data, and the rules that every change to it has to pass.
import server/saved_state { Tx }
import server/store
import ./terms { Terms }

// Students have role 0.
pub const coach_role = 1

pub type State { pub terms: Terms? = none }
pub State is store.Tables

pub const database = saved_state.Database<State>.new()

pub State is saved_state.Stored {
  keeps_members = true

  fn rules(before: State, after: State, edit tx: Tx) {
    // A new table won't compile until it's listed here.
    State { terms } = after

    is_coach = tx.role >= coach_role
    tx.guard_rule("only the coach sets the terms", is_coach or terms == before.terms)
  }
}
