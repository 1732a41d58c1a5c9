// These tests break each rule in `State.rules` on purpose, so that it's noticed if one is weakened.
import ./flash { Chunk }
import ./helpers { image_of }

const now = Moment.epoch()

// Returns whether the rules allow this edit of `before`.
fn is_allowed(before: State, make_edit: fn(edit State)) -> Bool {
  var after = copy before, tx = saved_state.fake_tx("", Moment.epoch())
  make_edit(edit after)
  saved_state.run_rules(before, after, edit tx)
  tx.broken_rule is none
}

fn add_devices(edit state: State, count: Int) {
  for number in 0..count { state.devices.insert("d{number}", Device("valve")) }
}

test "the bus has at most 10,000 devices" {
  expect is_allowed(State {}, state => add_devices(edit state, 10_000))
  expect not is_allowed(State {}, state => add_devices(edit state, 10_001))
}

// A bus whose one device has been sent "ab", of the image "abcd".
fn half_flashed() -> State {
  var state = State {}, device = Device("valve")
  device.start_flash(image_of("abcd"), now)
  _ = device.receive(1, Chunk { number: 0, offset: 0, bytes: "ab" }, now)
  state.devices.insert("v1", device)
  state
}

// That device and its history's entry, once it's been sent `rest` too.
fn finished(rest: Str) -> (Device, EndedFlash) {
  var device = half_flashed().device("v1")
  entry = device.receive(1, Chunk { number: 1, offset: 2, bytes: rest.bytes }, now)
  (device, entry else panic("the flash didn't end"))
}

test "a device's image changes only to a verified one" {
  (updated, verified) = finished("cd")
  expect is_allowed(half_flashed(), state => state.save_device("v1", updated, verified))

  var unplugged = half_flashed().device("v1")
  partial = unplugged.detach(now) else panic("no flash was in progress")
  for entry in [partial, finished("cx").1] {
    forged = EndedFlash { ..entry, outcome: :verified }
    expect not is_allowed(half_flashed(), state => state.save_device("v1", updated, forged))
  }

  expect not is_allowed(State {}, state => state.devices.insert("v1", updated))
}

test "a flash goes on until it's in the history" {
  var device = half_flashed().device("v1")
  entry = device.cancel_flash(1, now)
  expect is_allowed(half_flashed(), state => state.save_device("v1", device, entry))
  expect not is_allowed(half_flashed(), state => state.save_device("v1", device, none))
  expect not is_allowed(half_flashed(), state => state.devices.remove("v1"))

  device.start_flash(image_of("abcd"), now)
  expect not is_allowed(half_flashed(), state => state.save_device("v1", device, none))
}

test "history is never rewritten" {
  var before = half_flashed()
  (device, entry) = finished("cx")
  before.save_device("v1", device, entry)
  edited = EndedFlash { ..entry, outcome: :canceled }
  expect not is_allowed(before, state => state.history.put(("v1", 1), edited))
  expect not is_allowed(before, state => state.history.remove(("v1", 1)))
}
