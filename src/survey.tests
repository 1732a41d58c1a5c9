import server/store
import ./flash { Chunk }
import ./helpers { image_of }

const now = Moment.epoch()

fn device_on(model: Name, major: u32) -> Device {
  var device = Device(model)
  device.start_flash(image_of("a", "{major}.0.0"), now)
  _ = device.receive(1, Chunk { number: 0, offset: 0, bytes: "a" }, now)
  device
}

fn old_ids(bus: [(Name, Device)]) -> List<Text> {
  survey(bus, store.Table()).filter(finding => finding.is_old()).map(finding => copy finding.id)
}

test "a device is compared only with its own model, and a tie isn't old" {
  expect old_ids([]).is_empty()
  expect old_ids([
    ("a", device_on("valve", 9)),
    ("b", device_on("valve", 10)),
    ("c", device_on("pump", 1)),
    ("d", device_on("valve", 10)),
    ("e", device_on("valve", 2)),
  ]) == ["a", "e"]
}

test "a device with no firmware is old, even alone" {
  expect old_ids([("a", Device("valve"))]) == ["a"]
}

test "a version that's still being flashed makes nobody old" {
  var flashing = device_on("valve", 1)
  flashing.start_flash(image_of("a", "2.0.0"), now)
  expect old_ids([("a", flashing), ("b", device_on("valve", 1))]).is_empty()
}
