// Continuing a flash that a detach cut off, which starts a new one with its bytes.
import json
import tasks
import server/scenarios { Reply, anonymous, kill, move_clock, start, stored_rows }
import ../helpers { image_of }
import ./client {
  begin, continue_flash, device, finish, is_on, is_refused, is_told, page, post, publish,
  release_cells, send_chunk, show_flash, start_flash, table_row, withdraw,
}
import ./setups { cut_off, file_a, file_f, file_x, with_bus }

with scenarios

// Attaches a device, and continues this flash as the next one.
fn plug_and_continue(id: Str, flash: Int) -> Reply {
  expect post(id, "attach").text_at("status") == "idle"
  reply = continue_flash(id, flash)
  expect reply.status() == 201 and reply.int_at("number") == flash + 1
  reply
}

fn progress_of(flash: Reply) -> (Int, Int) { (flash.int_at("chunks"), flash.int_at("received")) }

test "a continued flash begins where the old one was cut off, and is then like any other" {
  with_bus(() => {
    cut_off()
    old_flash = copy show_flash("valve-1", 2).body
    expect post("valve-1", "attach").text_at("status") == "idle"
    (live, bus) = (anonymous().stream("/devices/valve-1/events"), anonymous().stream("/events"))
    expect is_told(live) and is_told(bus) and not is_told(live)

    continued = continue_flash("valve-1", 2)
    expect continued.status() == 201 and continued.int_at("number") == 3
    expect continued.json_at("image") == json.encode(image_of(file_f, "1.1.0"))
    expect progress_of(continued) == (2, 4)
    for field in ["last_chunk", "ended", "outcome"] { expect continued.json_at(field) == "null" }
    expect device("valve-1").text_at("status") == "flashing" and is_on("valve-1", file_a, "1.0.0")
    expect is_told(live) and is_told(bus)
    expect page("/devices/valve-1").contains("<p>66%: 4 of 6 bytes, in 2 chunks</p>")
    expect page("/").contains("<td>Flashing 1.1.0: 66%</td>")

    expect is_refused(send_chunk("valve-1", 3, 0, 0, "ab"), "out_of_order")
    expect is_refused(send_chunk("valve-1", 3, 2, 4, "efg"), "past_end")
    expect is_refused(send_chunk("valve-1", 2, 2, 4, "ef"), "not_in_progress")
    expect send_chunk("valve-1", 3, 2, 4, "ef").text_at("outcome") == "verified"
    expect is_on("valve-1", file_f, "1.1.0") and show_flash("valve-1", 2).body == old_flash

    (third, second) = (table_row("/devices/valve-1", "3"), table_row("/devices/valve-1", "2"))
    expect third.contains(">6 of 6 bytes<") and third.contains(">Updated from 1.0.0<")
    expect second.contains(">4 of 6 bytes<") and second.contains(">Rolled back to 1.0.0: detached<")
  })
}

test "a continued flash has its own start, and the time only of its own chunks" {
  with_bus(() => {
    cut_off()
    move_clock(1h)
    expect plug_and_continue("valve-1", 2).text_at("started").starts_with("2027-03-01T10:00:00.")
    move_clock(1h)
    time = send_chunk("valve-1", 3, 2, 4, "e").text_at("last_chunk")
    expect time.starts_with("2027-03-01T11:00:00.")
  })
}

test "wrong bytes spoil a continued flash, whether they came before the detach or after" {
  with_bus(() => {
    (before, after) = each(("cd", "xx"), ("xx", "ef"))
    cut_off(before)
    _ = plug_and_continue("valve-1", 2)
    expect send_chunk("valve-1", 3, 2, 4, after).text_at("outcome") == "checksum_mismatch"
    expect is_on("valve-1", file_a, "1.0.0")
    for flash in [2, 3] {
      expect is_refused(continue_flash("valve-1", flash), "cannot_continue")
    }
  })
}

test "only an idle device's latest flash can be continued, and only if a detach ended it" {
  with_bus(() => {
    cut_off()
    for flash in [1, 2] {
      expect is_refused(continue_flash("valve-1", flash), "detached")
    }

    for flash in [0, 3, 9] { expect continue_flash("valve-1", flash).status() == 404 }
    for id in ["valve-2", "valve-9"] { expect continue_flash(id, 2).status() == 404 }

    _ = post("valve-1", "attach")
    expect is_refused(continue_flash("valve-1", 1), "cannot_continue")
    expect continue_flash("valve-1", 2).status() == 201
    for flash in 1..=3 {
      expect is_refused(continue_flash("valve-1", flash), "already_flashing")
    }

    expect continue_flash("valve-1", 4).status() == 404

    expect post("valve-1", "flashes/3/cancel").status() == 200
    for flash in [2, 3] {
      expect is_refused(continue_flash("valve-1", flash), "cannot_continue")
    }

    next = start_flash("valve-1", image_of(file_f, "1.1.0"))
    expect next.int_at("number") == 4 and progress_of(next) == (0, 0)

    _ = finish("valve-1", file_f)
    expect is_refused(continue_flash("valve-1", 4), "cannot_continue")
  })
}

test "a continued flash can be cut off and continued in turn, across restarts" {
  with_bus(() => {
    cut_off()
    _ = plug_and_continue("valve-1", 2)
    expect send_chunk("valve-1", 3, 2, 4, "e").status() == 200
    expect post("valve-1", "detach").status() == 200 and is_on("valve-1", file_a, "1.0.0")
    kill()
    start([])
    _ = post("valve-1", "attach")
    expect is_refused(continue_flash("valve-1", 2), "cannot_continue")
    expect progress_of(plug_and_continue("valve-1", 3)) == (3, 5)
    kill()
    start([])
    expect send_chunk("valve-1", 4, 3, 5, "f").text_at("outcome") == "verified"
  })
}

test "a flash that was cut off before any chunk can be continued, and other devices stay put" {
  with_bus(() => {
    cut_off()
    bystander = (copy device("valve-1").body, page("/devices/valve-1"))
    begin("valve-2", file_f, "1.1.0", 0)
    _ = post("valve-2", "detach")
    expect progress_of(plug_and_continue("valve-2", 1)) == (0, 0)
    expect send_chunk("valve-2", 2, 0, 0, file_f).text_at("outcome") == "verified"
    expect (copy device("valve-1").body, page("/devices/valve-1")) == bystander
  })
}

test "a flash can't be continued once its release is withdrawn" {
  with_bus(() => {
    cut_off()
    _ = publish("valve", file_f, "1.1.0")
    _ = withdraw("valve", "1.1.0")
    expect is_refused(continue_flash("valve-1", 2), "detached")
    _ = post("valve-1", "attach")
    saved = stored_rows()
    expect is_refused(continue_flash("valve-1", 1), "cannot_continue")
    expect is_refused(continue_flash("valve-1", 2), "withdrawn") and stored_rows() == saved
  })
}

test "once a model has a release, a flash can be continued only if its image is one" {
  with_bus(() => {
    cut_off()
    _ = post("valve-1", "attach")
    _ = publish("valve", file_a, "1.0.0")
    expect is_refused(continue_flash("valve-1", 2), "not_released")

    _ = publish("valve", file_f, "1.1.0")
    expect progress_of(continue_flash("valve-1", 2)) == (2, 4)
    expect release_cells("valve", "1.1.0")[5..] == ["0", "1"]

    _ = withdraw("valve", "1.1.0")
    expect show_flash("valve-1", 3).text_at("outcome") == "withdrawn"
      and is_on("valve-1", file_a, "1.0.0")
    expect is_refused(continue_flash("valve-1", 3), "cannot_continue")
  })
}

test "of a start and several continues at once, one gets the device" {
  with_bus(() => {
    cut_off()
    _ = post("valve-1", "attach")
    replies = simulate(only: [], () => tasks.map_index(3, at => {
      if at == 0 {
        start_flash("valve-1", image_of(file_x, "2.0.0"))
      } else {
        continue_flash("valve-1", 2)
      }
    }))

    expect replies.count(reply => is_refused(reply, "already_flashing")) == 2
    expect replies.any(reply => reply.body == device("valve-1").json_at("flash"))
    expect finish("valve-1", if replies[0].status() == 201 { file_x } else { file_f }) == 3
  })
}

test "a continue that races a withdrawal is refused, or rolled back" {
  with_bus(() => {
    cut_off()
    _ = post("valve-1", "attach")
    _ = publish("valve", file_f, "1.1.0")
    (continued, withdrawal) = simulate(
      only: [],
      () => tasks.all(() => continue_flash("valve-1", 2), () => withdraw("valve", "1.1.0")),
    )

    expect withdrawal.status() == 200 and device("valve-1").text_at("status") == "idle"
    expect is_refused(continued, "withdrawn")
      or show_flash("valve-1", 3).text_at("outcome") == "withdrawn"
  })
}
