// These tests break each rule in `State.rules` on purpose, so that it's noticed if one is weakened.
import ./device { Outcome }
import ./flash { Chunk }
import ./helpers { image_of }

const now = Moment.epoch()

// Returns the name or the message of the first rule that refuses this edit of `before`. The tests
// ask which it was, so that one rule can't hide a hole in another.
fn broken_rule(before: State, make_edit: fn(edit State)) -> Text? {
  var after = copy before, tx = saved_state.fake_tx("", now)
  make_edit(edit after)
  saved_state.run_rules(before, after, edit tx)
  tx.broken_rule.map(refusal => "{refusal.text()}")
}

fn is_allowed(before: State, make_edit: fn(edit State)) -> Bool {
  broken_rule(before, make_edit) is none
}

fn add_devices(edit state: State, count: Int) {
  for number in 0..count { state.save_device("d{number}", Device("valve"), none) }
}

test "the bus has at most 10,000 devices" {
  expect is_allowed(State {}, state => add_devices(edit state, 10_000))
  expect broken_rule(State {}, state => add_devices(edit state, 10_001)) == "The bus is full."
}

// A device whose first flash has been sent these chunks.
fn sent(chunks: [Str], image: Str = "abcd", started: Moment = now) -> Device {
  var device = Device("valve"), offset = 0
  device.start_flash(image_of(image), started)
  for number, chunk in chunks {
    _ = device.receive(1, Chunk { number, offset, bytes: chunk.bytes }, now)
    offset += chunk.size
  }

  device
}

// A bus whose one device has been sent "ab", of the image "abcd".
fn half_flashed() -> State {
  var state = State {}
  state.devices.insert("v1", sent(["ab"]))
  state
}

// That device and its history's entry, once it's been sent `rest` too.
fn finished(rest: Str) -> (Device, EndedFlash) {
  var device = half_flashed().device("v1")
  entry = device.receive(1, Chunk { number: 1, offset: 2, bytes: rest.bytes }, now)
  (device, entry else panic("the flash didn't end"))
}

// That bus, once its flash has been canceled.
fn canceled() -> State {
  var state = half_flashed(), device = state.device("v1")
  entry = device.cancel_flash(1, now)
  state.save_device("v1", device, entry)
  state
}

test "a device is never removed, and keeps its model" {
  rule = "a device is never removed, and keeps its model"
  var fresh = State {}
  fresh.save_device("v1", Device("valve"), none)
  expect broken_rule(fresh, state => state.save_device("v1", Device("pump"), none)) == rule
  for before in [fresh, half_flashed(), canceled()] {
    expect broken_rule(before, state => state.devices.remove("v1")) == rule
  }
}

test "flashes are numbered from 1, as they start" {
  rule = "flashes are numbered from 1, as they start"
  var second = canceled().device("v1")
  second.start_flash(image_of("abcd"), now)
  expect is_allowed(canceled(), state => state.save_device("v1", second, none))

  first = half_flashed().device("v1")
  expect broken_rule(canceled(), state => state.save_device("v1", first, none)) == rule
  expect broken_rule(canceled(), state => state.save_device("v1", Device("valve"), none)) == rule
  expect broken_rule(State {}, state => state.save_device("v1", second, none)) == rule

  // A second flash can't take the place of one that's in progress.
  expect broken_rule(half_flashed(), state => state.save_device("v1", second, none)) == rule
}

test "a device's image changes only to a verified one" {
  rule = "a device's image changes only to a verified one"
  (updated, verified) = finished("cd")
  expect is_allowed(half_flashed(), state => state.save_device("v1", updated, verified))

  var unplugged = half_flashed().device("v1")
  partial = unplugged.detach(now) else panic("no flash was in progress")
  for entry in [partial, finished("cx").1] {
    forged = EndedFlash { ..entry, outcome: :verified }
    expect broken_rule(half_flashed(), state => state.save_device("v1", updated, forged)) == rule
  }

  expect broken_rule(canceled(), state => state.save_device("v1", updated, none)) == rule
  expect not is_allowed(State {}, state => state.devices.insert("v1", updated))
}

test "a flash goes on until it's in the history" {
  rule = "a flash goes on until it's in the history"
  var device = half_flashed().device("v1")
  entry = device.cancel_flash(1, now)
  expect is_allowed(half_flashed(), state => state.save_device("v1", device, entry))
  expect broken_rule(half_flashed(), state => state.save_device("v1", device, none)) == rule

  expect is_allowed(half_flashed(), state => state.save_device("v1", sent(["ab", "c"]), none))
  for other in [
    sent([]),
    sent(["xy"]),
    sent(["abc"]),
    sent(["a", "b"]),
    sent(["ab", "c"], image: "wxyz"),
    sent(["ab", "c"], started: now + 1s),
  ] {
    expect broken_rule(half_flashed(), state => state.save_device("v1", other, none)) == rule
  }
}

// That device and its history's entry, once its flash has ended in this way.
fn ended_by(outcome: Outcome) -> (Device, EndedFlash) {
  var device = half_flashed().device("v1")
  entry = match outcome {
    :verified => return finished("cd")
    :checksum_mismatch => return finished("cx")
    :detached => device.detach(now) else panic("no flash was in progress")
    :canceled => device.cancel_flash(1, now)
    :withdrawn => device.withdraw(image_of("abcd"), now) else panic("no flash was in progress")
  }

  (device, entry)
}

const truth_rule = "the history says how and when each flash ended"

test "an entry has to have the outcome that its flash had" {
  // This bus has no releases, so flashes that are withdrawn have tests of their own, below.
  (device, entry) = ended_by(each(Outcome.all.filter(it => it is not :withdrawn)))
  outcome = each(Outcome.all)
  told = EndedFlash { ..entry, outcome }
  expect is_allowed(half_flashed(), state => state.save_device("v1", device, told))
    == (outcome == entry.outcome)
}

test "an entry has to have its own flash, time and previous image" {
  (device, entry) = ended_by(each(Outcome.all))
  var other = Flash(image_of("abcd"), now + 1s)
  other.add(Chunk { number: 0, offset: 0, bytes: "ab" }, now)
  other.add(Chunk { number: 1, offset: 2, bytes: "cd" }, now)
  forged = each(
    EndedFlash { ..entry, flash: other },
    EndedFlash { ..entry, ended: now + 1ms },
    EndedFlash { ..entry, previous: image_of("abcd") },
  )

  expect broken_rule(half_flashed(), state => state.save_device("v1", device, forged)) == truth_rule
}

test "there's no entry for a flash that goes on, or that never started" {
  (device, entry) = ended_by(:canceled)
  key: (Name, Int) = each(("v1", 0), ("v1", 2), ("v2", 1))
  expect broken_rule(canceled(), state => state.history.insert(key, entry)) == truth_rule
  expect broken_rule(half_flashed(), state => state.history.insert(("v1", 1), entry)) == truth_rule
  expect broken_rule(half_flashed(), state => {
    state.save_device("v1", device, entry)
    state.history.insert(key, entry)
  }) == truth_rule
}

test "a verified image is put on its device" {
  (_, verified) = ended_by(:verified)
  (rolled_back, _) = ended_by(:canceled)
  expect broken_rule(half_flashed(), state => state.save_device("v1", rolled_back, verified))
    == "a verified image is put on its device"
}

test "history is never rewritten" {
  rule = "history is never rewritten"
  var before = half_flashed()
  (device, entry) = finished("cx")
  before.save_device("v1", device, entry)
  edited = EndedFlash { ..entry, outcome: :canceled }
  expect broken_rule(before, state => state.history.put(("v1", 1), edited)) == rule
  expect broken_rule(before, state => state.history.remove(("v1", 1))) == rule
}

test "a flash says when its latest chunk was accepted" {
  rule = "a flash says when its latest chunk was accepted"
  var device = half_flashed().device("v1")
  chunk = Chunk { number: 1, offset: 2, bytes: each("c", "cd", "cx").bytes }
  time = now + each(-1ms, 0ms, 1ms)
  ended = device.receive(1, chunk, time).map(entry => EndedFlash { ..entry, ended: now })
  expect broken_rule(half_flashed(), state => state.save_device("v1", device, ended))
    == if time == now { none } else { some(rule) }

  // A flash that's only starting has had no chunk.
  expect broken_rule(State {}, state => state.save_device("v1", sent(["ab"]), none)) == rule
}

// The bus of `half_flashed`, once its flash has ended in this way and its device is attached.
fn idle_after(outcome: Outcome) -> State {
  var state = half_flashed()
  (device, entry) = ended_by(outcome)
  var attached = device
  attached.attach()
  state.save_device("v1", attached, entry)
  state
}

// Returns the rule that refuses to continue this device's latest flash, if it's passed off as one
// that was cut off with the progress of `source`'s flash.
fn rule_against_continuing(before: State, id: Name, source: Device) -> Text? {
  var device = before.device(id), unplugged = source
  device.continue_flash(device.last_flash, unplugged.detach(now), now)
  broken_rule(before, state => state.save_device(id, device, none))
}

const beginning_rule = "a flash begins empty, or where the last one was cut off"

test "a flash begins with bytes only if a detach cut off its own device's latest" {
  outcome = each(Outcome.all)
  expect rule_against_continuing(idle_after(outcome), "v1", sent(["ab"]))
    == if outcome is :detached { none } else { some(beginning_rule) }

  var state = idle_after(:detached), device = state.device("v1")
  state.save_device("v2", device, none)
  expect rule_against_continuing(state, "v2", sent(["ab"])) == beginning_rule

  device.start_flash(image_of("abcd"), now)
  entry = device.cancel_flash(2, now)
  state.save_device("v1", device, entry)
  expect rule_against_continuing(state, "v1", sent(["ab"])) == beginning_rule
}

test "a continued flash begins with just the image, chunks and bytes that were cut off" {
  other = each(sent(["a"]), sent(["xy"]), sent(["abc"]), sent(["a", "b"]), sent(["ab"], "abxy"))
  expect rule_against_continuing(idle_after(:detached), "v1", other) == beginning_rule
}

test "a change to a device is announced to its pages" {
  missed = each("v1", whole_bus)
  expect broken_rule(half_flashed(), state => {
    revision = state.revision(missed)
    state.save_device("v1", sent(["ab", "c"]), none)
    state.revisions.put(missed, revision)
  }) == "a change to a device is announced to its pages"
}

// The key of the release of "abcd" for valves.
fn release_key() -> (Name, Version) { ("valve", image_of("abcd").version) }

// The bus of `half_flashed`, once the image that's being flashed has been published.
fn released() -> State {
  var state = half_flashed()
  _ = state.publish("valve", image_of("abcd"), now - 1h)
  state
}

// Marks that release as withdrawn, and leaves its flash alone.
fn mark_withdrawn(edit state: State) {
  release = state.releases.get(release_key()) else panic("it wasn't published")
  state.save_release("valve", release_key().1, Release { ..release, withdrawn: now })
}

// That bus, once the release has been withdrawn and its flash rolled back.
fn withdrawn() -> State {
  var state = released()
  _ = state.withdraw("valve", release_key().1, now - 1m)
  state
}

test "a release changes only by being withdrawn, for good" {
  rule = "a release changes only by being withdrawn, for good"
  expect is_allowed(State {}, state => { _ = state.publish("valve", image_of("a"), now) })
  expect broken_rule(State {}, state => { _ = state.publish("valve", image_of("a"), now + 1ms) })
    == rule

  expect is_allowed(released(), state => { _ = state.withdraw("valve", release_key().1, now) })

  before = each(released(), withdrawn())
  expect broken_rule(before, state => state.releases.remove(release_key())) == rule
  release = before.releases.get(release_key()) else panic("it wasn't published")
  forged = each(
    Release { ..release, size: 5 },
    Release { ..release, sha256: image_of("abcx").sha256 },
    Release { ..release, published: now },
    Release { ..release, size: 5, withdrawn: now },
    Release { ..release, withdrawn: now + 1ms },
  )

  expect broken_rule(before, state => state.releases.put(release_key(), forged)) == rule
  for time in [none, some(now)] {
    altered = Release { ..release, withdrawn: time }
    expect broken_rule(withdrawn(), state => state.releases.put(release_key(), altered)) == rule
  }
}

test "a model with releases starts flashes of no others" {
  rule = "a model with releases starts flashes of no others"
  attempt: (Name, Image, Bool) = each(
    ("valve", image_of("abcd"), false),
    ("valve", image_of("abcd", "2.0.0"), true),
    ("valve", image_of("abcx"), true),
    ("valve", Image { ..image_of("abcd"), size: 5 }, true),
    ("pump", image_of("abcx"), false),
  )

  (model, image, is_refused) = attempt
  var device = Device(model)
  device.start_flash(image, now)
  expect broken_rule(released(), state => state.save_device("v2", device, none))
    == if is_refused { some(rule) } else { none }
}

test "a withdrawal ends its release's flashes, and no more start" {
  rule = "a withdrawal ends its release's flashes, and no more start"
  expect broken_rule(withdrawn(), state => state.save_device("v2", sent([]), none)) == rule
  expect broken_rule(released(), state => mark_withdrawn(edit state)) == rule

  (device, entry) = ended_by(each(Outcome.all))
  broken = broken_rule(released(), state => {
    state.save_device("v1", device, entry)
    mark_withdrawn(edit state)
  })

  expect broken == if entry.outcome is :withdrawn { none } else { some(rule) }
}

test "a flash ends as withdrawn only if its own release is" {
  (device, entry) = ended_by(:withdrawn)
  expect broken_rule(released(), state => state.save_device("v1", device, entry)) == truth_rule

  other: (Name, Image) = each(("pump", image_of("abcd")), ("valve", image_of("abcx")))
  var before = half_flashed()
  _ = before.publish(other.0, other.1, now)
  _ = before.withdraw(other.0, other.1.version, now)
  expect broken_rule(before, state => state.save_device("v1", device, entry)) == truth_rule
}

test "a change to a release is announced to its pages" {
  expect broken_rule(State {}, state => {
    _ = state.publish("valve", image_of("a"), now)
    if each(true, false) { state.revisions.clear() } else { state.model_revisions.clear() }
  }) == "a change to a release is announced to its pages"
}
