// Publishing a release, and what it lets its model's devices flash.
import json
import tasks
import server/scenarios { power_loss, start }
import ../helpers { image_of }
import ../image { Image }
import ./client {
  begin, expect_standing, finish, install, is_refused, post, publish, releases, start_flash,
}
import ./setups { file_a, file_b, file_x, publish_a_and_b, with_bus }

with scenarios

test "a model's releases are listed highest first, in whatever order they were published" {
  with_bus(() => {
    first = publish("valve", file_b, "1.10.0")
    expect first.status() == 201 and first.text_at("model") == "valve"
    expect first.json_at("image") == json.encode(image_of(file_b, "1.10.0"))
    expect first.text_at("published").starts_with("2027-03-01T09:00:00.")
    expect first.json_at("withdrawn") == "null"
    for version in ["1.9.0", "0.4294967295.0", "1.9.256"] { _ = publish("valve", file_a, version) }

    // These have no devices, and their rows are on either side of valve's.
    for model in ["valv", "valve2"] { expect publish(model, file_x, "2.0.0").status() == 201 }

    power_loss()
    start([])
    listed = releases("valve")
    expect listed.text_at("target") == "1.10.0" and listed.int_at("releases.size") == 4
    expect listed.json_at("releases.0") == first.body
    for at, version in ["1.10.0", "1.9.256", "1.9.0", "0.4294967295.0"] {
      expect listed.text_at("releases.{at}.image.version") == version
    }

    expect releases("fan").body == `{"target":null,"releases":[]}`
    expect releases("Valve").status() == 404 and publish("Valve", file_a, "1.0.0").status() == 404
  })
}

test "a version can be published once for each model" {
  with_bus(() => {
    publish_a_and_b()
    before = copy releases("valve").body
    expect is_refused(publish("valve", each(file_x, file_b), "1.10.0"), "version_taken")
    expect releases("valve").body == before
    expect publish("pump", file_x, "1.10.0").status() == 201
  })
}

test "of several files that are published as one version at once, one is" {
  with_bus(() => {
    files = [file_a, file_b, file_x]
    replies = simulate(only: [], () => tasks.map_index(3, at => publish("fan", files[at], "1.0.0")))
    expect replies.count(reply => is_refused(reply, "version_taken")) == 2
    expect replies.any(reply => reply.body == releases("fan").json_at("releases.0"))
  })
}

test "once a model has a release, its devices take only its releases" {
  with_bus(() => {
    publish_a_and_b()
    for image in [
      image_of(file_x, "1.10.0"),
      image_of(file_b, "11.0.0"),
      Image { ..image_of(file_b, "1.10.0"), size: 7 },
    ] {
      expect is_refused(start_flash("valve-1", image), "not_released")
    }

    begin("valve-1", file_b, "1.10.0", 0)
    expect finish("valve-1", file_b) == 1
    expect_standing("valve-1", "up_to_date", "Up to date")
    begin("valve-1", file_a, "1.9.0", 0)
    expect finish("valve-1", file_a) == 2
    expect_standing("valve-1", "old", "Old: newest is 1.10.0")

    install("pump-1", file_x, "11.0.0")
    _ = publish("pump", file_x, "2.0.0")
    expect_standing("pump-1", "unreleased", "Unreleased: newest is 2.0.0")
    expect is_refused(start_flash("pump-1", image_of(file_b, "1.10.0")), "not_released")
  })
}

test "publishing leaves a flash alone, and a device's own refusals come first" {
  with_bus(() => {
    begin("valve-1", file_x, "11.0.0", 3)
    _ = post("valve-2", "detach")
    publish_a_and_b()
    expect is_refused(start_flash("valve-1", image_of(file_x, "11.0.0")), "already_flashing")
    expect is_refused(start_flash("valve-2", image_of(file_x, "11.0.0")), "detached")
    expect finish("valve-1", file_x) == 1
  })
}
