// Which devices are up to date, with and without releases.
import server/scenarios { anonymous }
import ../main { with_server }
import ./client { expect_standing, install, page, publish, register }
import ./setups { file_a, file_f, file_x, mix_up_valves, publish_a_and_b, with_bus, with_valve }

with scenarios

test "the bus's list says which devices are old, until they catch up or the release is undone" {
  with_server(() => {
    for (id, version) in [("v1", "1.0.0"), ("v2", "2.0.0")] {
      _ = register(id)
      install(id, "firmware", version)
    }

    expect anonymous().get("/api/devices").int_at("devices.size") == 2
    behind = anonymous().get("/api/devices?only_old=true")
    expect behind.int_at("devices.size") == 1 and behind.text_at("devices.0.device.id") == "v1"
    expect behind.text_at("devices.0.newest") == "2.0.0"

    (id, version) = each(("v1", "2.0.0"), ("v2", "1.0.0"))
    install(id, "firmware", version)
    expect anonymous().get("/api/devices?only_old=true").int_at("devices.size") == 0
  })
}

test "two images with one version are both up to date, until one of them is published" {
  with_valve(() => {
    _ = register("valve-2")
    install("valve-1", file_f, "1.0.0")
    install("valve-2", file_x, "1.0.0")
    for id in ["valve-1", "valve-2"] { expect_standing(id, "up_to_date", "Up to date") }
    expect not page("/devices/valve-1").contains("Up to date")

    _ = publish("valve", file_f, "1.0.0")
    expect_standing("valve-1", "up_to_date", "Up to date")
    expect_standing("valve-2", "unreleased", "Unreleased: newest is 1.0.0")
  })
}

test "a release makes devices old before any has taken it" {
  with_bus(() => {
    install("valve-1", file_a, "1.9.0")
    install("valve-3", file_x, "1.0.0")
    expect_standing("valve-1", "up_to_date", "Up to date")
    expect_standing("valve-3", "old", "Old: newest is 1.9.0")
    publish_a_and_b()
    expect_standing("valve-1", "old", "Old: newest is 1.10.0")
    expect_standing("valve-2", "missing", "Missing: newest is 1.10.0")
    expect_standing("pump-1", "missing", "Missing")
  })
}

test "another image is unreleased, even with the target's version or a higher one" {
  with_bus(() => {
    mix_up_valves()
    expect_standing("valve-1", "up_to_date", "Up to date")
    for id in ["valve-2", "valve-3"] {
      expect_standing(id, "unreleased", "Unreleased: newest is 1.10.0")
    }

    expect page("/").contains("3 of 4 devices")
  })
}
