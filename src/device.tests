import ./helpers { image_of }

const now = Moment.epoch()

// A device that's on version 1, and has been sent the first half of version 2 as flash 2.
fn half_flashed() -> Device {
  var device = Device("valve")
  device.start_flash(image_of("old"), now)
  _ = device.receive(1, Chunk { number: 0, offset: 0, bytes: "old" }, now)
  device.start_flash(image_of("abcd", "2.0.0"), now)
  _ = device.receive(2, Chunk { number: 0, offset: 0, bytes: "ab" }, now)
  device
}

fn second_half() -> Chunk { Chunk { number: 1, offset: 2, bytes: "cd" } }

test "the image changes with the last chunk, and no sooner" {
  var device = half_flashed()
  expect device.image == image_of("old")
  expect device.receive(2, second_half(), now)?.outcome == :verified
  expect device.image == image_of("abcd", "2.0.0") and device.activity is :idle
}

test "a wrong checksum rolls back" {
  var device = half_flashed()
  entry = device.receive(2, Chunk { number: 1, offset: 2, bytes: "cx" }, now)
  expect entry?.outcome == :checksum_mismatch
  expect device.image == image_of("old") and device.activity is :idle
}

test "a checksum that matches early verifies nothing" {
  var device = Device("valve")
  device.start_flash(Image { ..image_of("ab"), size: 3 }, now)
  expect device.receive(1, Chunk { number: 0, offset: 0, bytes: "ab" }, now) is none
  expect device.image is none
}

test "a detach rolls back, and that flash takes no more chunks" {
  var device = half_flashed()
  expect device.detach(now) is some(entry) and entry.flash.received == 2
  expect device.image == image_of("old")
  expect device.detach(now) is none
  expect device.start_flash(image_of("abcd"), now) fails DeviceRefusal.detached
  device.attach()
  expect device.receive(2, second_half(), now) fails DeviceRefusal.not_in_progress
}

test "a second flash has to wait for the first to end" {
  var device = half_flashed()
  expect device.start_flash(image_of("new"), now) fails DeviceRefusal.already_flashing
  expect device.cancel_flash(2, now).outcome == :canceled
  device.start_flash(image_of("new"), now)
  expect device.last_flash == 3 and device.image == image_of("old")
}

test "a request for another flash doesn't touch this one" {
  var device = half_flashed()
  number = each(1, 3)
  expect device.receive(number, second_half(), now) fails DeviceRefusal.not_in_progress
  expect device.cancel_flash(number, now) fails DeviceRefusal.not_in_progress
  expect device == half_flashed()
}
