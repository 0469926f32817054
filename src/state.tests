// These tests break each rule in `State.rules` on purpose. The routes never do, so nothing else
// would notice if a rule were weakened or removed.

fn sample_state() -> State {
  var state = State {}
  state.types.put("latch", PuzzleType {})
  state
}

// Returns whether the rules let someone in this role make the edit.
fn is_allowed(role: Role, make_edit: fn(edit State)) -> Bool {
  before = sample_state()
  var after = copy before, tx = saved_state.fake_tx("ann", Moment.epoch(), role.rank)
  make_edit(edit after)
  saved_state.run_rules(before, after, edit tx)
  tx.broken_rule is none
}

test "only a lead designer changes a puzzle type" {
  role = each(Role.all)
  may = role is :lead | :owner
  expect is_allowed(role, state => state.types.put("dial", PuzzleType {})) == may
  expect is_allowed(role, state => state.types.remove("latch")) == may
}

test "there are at most 1,000 puzzle types" {
  expect is_allowed(:lead, state => for i in 1..1_000 { state.types.put("t{i}", PuzzleType {}) })
  expect not is_allowed(
    :lead,
    state => for i in 0..1_000 { state.types.put("t{i}", PuzzleType {}) },
  )
}
