// Starting a flash, sending its chunks, and rolling it back.
import json
import tasks
import server/scenarios { Reply, anonymous, kill, start }
import ../helpers { image_of }
import ../main { with_server }
import ./client { device, is_refused, post, register, send_chunk, show_flash, start_flash }
import ./setups { half_flash, is_rolled_back_by_detach, is_updated }

with scenarios

test "a flash goes on after a crash, and its last chunk installs the image" {
  with_server(() => {
    half_flash()
    kill()
    start([])
    expect device("v1").text_at("image.version") == "1.0.0"
    expect device("v1").int_at("flash.received") == 2
    expect send_chunk("v1", 2, 1, 2, "cd").text_at("outcome") == "verified"
    expect device("v1").json_at("image") == json.encode(image_of("abcd", "2.0.0"))
    expect device("v1").text_at("status") == "idle"
  })
}

test "a detach, a cancel and a wrong checksum each roll back" {
  with_server(() => {
    half_flash()
    outcome = each("detached", "canceled", "checksum_mismatch")
    reply = match outcome {
      "detached" => post("v1", "detach")
      "canceled" => post("v1", "flashes/2/cancel")
      else => send_chunk("v1", 2, 1, 2, "cx")
    }

    expect reply.status() == 200
    expect device("v1").json_at("image") == json.encode(image_of("firmware", "1.0.0"))
    expect show_flash("v1", 2).text_at("outcome") == outcome
    expect post("v1", "attach").text_at("status") == "idle"
    expect is_refused(send_chunk("v1", 2, 1, 2, "cd"), "not_in_progress")
  })
}

test "a refusal says why" {
  with_server(() => {
    half_flash()
    repeated = send_chunk("v1", 2, 0, 0, "ab")
    expect is_refused(repeated, "out_of_order") and repeated.contains("number 1, at offset 2")
    expect is_refused(send_chunk("v1", 2, 1, 2, "cde"), "past_end")
    expect send_chunk("v1", 2, 1, 2, "").text_at("error") == "empty_chunk"
    expect is_refused(start_flash("v1", image_of("abcd", "3.0.0")), "already_flashing")
    expect is_refused(post("v1", "flashes/1/cancel"), "not_in_progress")
    expect post("v2", "detach").status() == 404
    expect show_flash("v1", 3).status() == 404
    _ = post("v1", "detach")
    expect is_refused(start_flash("v1", image_of("abcd", "3.0.0")), "detached")
  })
}

test "an image needs a version, a size of at least 1 and a checksum" {
  with_server(() => {
    _ = register("v1")
    good = json.encode(image_of("a"))
    for (field, from, to) in [
      ("version", "1.0.0", "1.0"),
      ("size", ":1,", ":0,"),
      ("sha256", "ca97", ""),
    ] {
      for path in ["/api/devices/v1/flashes", "/api/models/valve/releases"] {
        reply = anonymous().post(path, good.replace(from, to))
        expect reply.status() == 400 and reply.text_at("field") == field
      }
    }
  })
}

test "of several flashes that start at once, one does" {
  with_server(() => {
    _ = register("v1")
    replies = simulate(
      only: [],
      () => tasks.map_index(3, _ => start_flash("v1", image_of("abcd", "1.0.0"))),
    )
    expect replies.count(reply => reply.status() == 201) == 1
    expect replies.count(reply => is_refused(reply, "already_flashing")) == 2
  })
}

test "of several copies of a chunk that arrive at once, one is accepted" {
  with_server(() => {
    half_flash()
    replies = simulate(only: [], () => tasks.map_index(3, _ => send_chunk("v1", 2, 1, 2, "c")))
    expect replies.count(reply => reply.status() == 200) == 1
    expect send_chunk("v1", 2, 2, 3, "d").text_at("outcome") == "verified"
  })
}

// Sends the last chunk of `half_flash` at the same time as the device is unplugged.
fn race_with_detach() -> (Reply, Reply) {
  tasks.all(() => send_chunk("v1", 2, 1, 2, "cd"), () => post("v1", "detach"))
}

test "a detach that races the last chunk leaves one whole image or the other" {
  with_server(() => {
    half_flash()
    (chunk, detach) = simulate(only: [], () => race_with_detach())
    expect detach.text_at("status") == "detached"
    if chunk.status() == 200 {
      expect is_updated()
    } else {
      expect is_refused(chunk, "not_in_progress")
      expect is_rolled_back_by_detach()
    }
  })
}

// This runs with a crash, a power loss, a full disk or a failed sync at each write in turn.
test "whatever fails, what was acknowledged is kept and the image matches the history" {
  with_server(() => {
    half_flash()
    (chunk, detach) = simulate(() => race_with_detach())
    if detach.end is :status(200) { expect device("v1").text_at("status") == "detached" }
    if chunk.end is :status(200) { expect is_updated() }

    expect post("v1", "detach").status() == 200
    expect is_updated() or is_rolled_back_by_detach()
  })
}
