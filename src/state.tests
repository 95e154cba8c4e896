// These tests break each rule in `State.rules` on purpose. The routes never do, so nothing else
// would notice if a rule were weakened or removed.
import ./samples { sample_terms }

// Returns the name of the rule that this edit breaks, if any.
fn broken_rule(before: State, user: Str, make_edit: fn(edit State)) -> Text? {
  role = if user == "coach" { coach_role } else { 0 }
  var after = copy before, tx = saved_state.fake_tx(user, Moment.epoch(), role)
  make_edit(edit after)
  saved_state.run_rules(before, after, edit tx)
  tx.broken_rule.map(broken => "{broken.text()}")
}

test "only the coach sets the terms" {
  expect broken_rule(State {}, "coach", state => state.terms = sample_terms) is none
  expect broken_rule(State {}, "ann", state => state.terms = sample_terms)
    == "only the coach sets the terms"
}
