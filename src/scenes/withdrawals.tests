// Withdrawing a release, which rolls back its flashes.
import json
import tasks
import server/scenarios { move_clock, power_loss, start, stored_rows }
import ../helpers { image_of }
import ./client {
  begin, device, expect_standing, finish, is_refused, page, post, publish, releases, send_chunk,
  show_flash, start_flash, withdraw,
}
import ./setups { file_a, file_b, file_x, publish_a_and_b, roll_out_b, with_bus }

with scenarios

test "a withdrawal rolls back its model's flashes of that image, and lasts" {
  with_bus(() => {
    roll_out_b()
    move_clock(1h)
    first = withdraw("valve", "1.10.0")
    expect first.status() == 200 and first.text_at("withdrawn").starts_with("2027-03-01T10:00:00.")
    expect first.body == releases("valve").json_at("releases.0")
    expect releases("valve").text_at("target") == "1.9.0"

    expect show_flash("valve-2", 2).text_at("outcome") == "withdrawn"
      and show_flash("valve-3", 1).text_at("outcome") == "withdrawn"
    expect device("valve-2").text_at("status") == "idle"
    expect page("/devices/valve-2").contains("Rolled back to 1.9.0: release withdrawn")
    expect page("/devices/valve-3").contains("Rolled back to no firmware: release withdrawn")
    rolled_back = show_flash("valve-2", 2)
    expect rolled_back.text_at("last_chunk").starts_with("2027-03-01T09:00:00.")
    expect is_refused(send_chunk("valve-2", 2, 1, 3, "bbb"), "not_in_progress")
    expect is_refused(start_flash("valve-2", image_of(file_b, "1.10.0")), "withdrawn")
    expect is_refused(start_flash("valve-2", image_of(file_x, "1.10.0")), "not_released")
    expect device("valve-1").text_at("image.version") == "1.10.0"
    expect_standing("valve-1", "withdrawn", "Withdrawn: newest is 1.9.0")
    expect_standing("valve-2", "up_to_date", "Up to date")
    expect finish("pump-1", file_b) == 1
    expect_standing("pump-1", "up_to_date", "Up to date")

    power_loss()
    start([])
    move_clock(1h)
    saved = stored_rows()
    expect withdraw("valve", "1.10.0").body == first.body and stored_rows() == saved
    expect is_refused(publish("valve", file_b, "1.10.0"), "version_taken")
  })
}

test "a model whose releases are all withdrawn has no target, and takes no other image" {
  with_bus(() => {
    roll_out_b()
    _ = withdraw("valve", "1.10.0")
    begin("valve-1", file_a, "1.9.0", 0)
    expect is_refused(start_flash("valve-1", image_of(file_b, "1.10.0")), "already_flashing")
    expect post("valve-1", "detach").json_at("image") == json.encode(image_of(file_b, "1.10.0"))
    expect is_refused(start_flash("valve-1", image_of(file_b, "1.10.0")), "detached")

    _ = withdraw("valve", "1.9.0")
    expect releases("valve").json_at("target") == "null"
    for id in ["valve-1", "valve-2"] { expect_standing(id, "withdrawn", "Withdrawn") }
    expect_standing("valve-3", "missing", "Missing")
    expect is_refused(start_flash("valve-2", image_of(file_x, "2.0.0")), "not_released")
    for version in ["2.0.0", "1.9"] { expect withdraw("valve", version).status() == 404 }
    expect withdraw("fan", "1.9.0").status() == 404
  })
}

test "a withdrawal goes by the whole image, even of a flash from before it was published" {
  with_bus(() => {
    begin("valve-1", file_b, "1.10.0", 3)
    begin("valve-2", file_x, "1.10.0", 3)
    begin("valve-3", file_b, "11.0.0", 3)
    publish_a_and_b()
    _ = withdraw("valve", "1.10.0")
    expect show_flash("valve-1", 1).text_at("outcome") == "withdrawn"
    expect finish("valve-2", file_x) == 1 and finish("valve-3", file_b) == 1
  })
}

test "a last chunk that races its withdrawal is verified before it, or rolled back" {
  with_bus(() => {
    publish_a_and_b()
    begin("valve-1", file_b, "1.10.0", 3)
    (chunk, started, withdrawal) = simulate(
      only: [],
      () => tasks.all(
        () => send_chunk("valve-1", 1, 1, 3, "bbb"),
        () => start_flash("valve-2", image_of(file_b, "1.10.0")),
        () => withdraw("valve", "1.10.0"),
      ),
    )

    expect withdrawal.status() == 200
    expect is_refused(started, "withdrawn")
      or show_flash("valve-2", 1).text_at("outcome") == "withdrawn"
    if chunk.status() == 200 {
      expect show_flash("valve-1", 1).text_at("outcome") == "verified"
      expect_standing("valve-1", "withdrawn", "Withdrawn: newest is 1.9.0")
    } else {
      expect is_refused(chunk, "not_in_progress")
        and show_flash("valve-1", 1).text_at("outcome") == "withdrawn"
      expect device("valve-1").json_at("image") == "null"
    }
  })
}

test "whatever fails, a withdrawal rolls back all of its flashes or none" {
  with_bus(() => {
    roll_out_b()
    reply = simulate(() => withdraw("valve", "1.10.0"))
    is_withdrawn = releases("valve").json_at("releases.0.withdrawn") != "null"
    if reply.end is :status(200) { expect is_withdrawn }
    for id in ["valve-2", "valve-3"] {
      expect device(id).text_at("status") == if is_withdrawn { "idle" } else { "flashing" }
    }
  })
}
