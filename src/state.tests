// These tests break each rule in `State.rules` on purpose, so that it's noticed if one is weakened.

// Returns whether the rules allow this edit of `before`.
fn is_allowed(before: State, make_edit: fn(edit State)) -> Bool {
  var after = copy before, tx = saved_state.fake_tx("", Moment.epoch())
  make_edit(edit after)
  saved_state.run_rules(before, after, edit tx)
  tx.broken_rule is none
}

fn add_devices(edit state: State, count: Int) {
  for number in 0..count { state.devices.insert("d{number}", Device("valve")) }
}

test "the bus has at most 10,000 devices" {
  expect is_allowed(State {}, state => add_devices(edit state, 10_000))
  expect not is_allowed(State {}, state => add_devices(edit state, 10_001))
}
