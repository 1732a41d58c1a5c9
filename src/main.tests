// These tests run the real server on a simulated network, disk and clock.
import json
import server/scenarios { Reply, anonymous, kill, start }
import ./helpers { image_of }

with scenarios

fn with_server(scenario: fn()) { scenarios.run(main, scenario) }

fn register(id: Str, model: Str = "valve") -> Reply {
  anonymous().post("/api/devices", json.object().put("id", id).put("model", model).finish())
}

fn device(id: Str) -> Reply { anonymous().get("/api/devices/{id}") }

// `action` is a path below the device's, such as "detach".
fn post(id: Str, action: Str) -> Reply { anonymous().post("/api/devices/{id}/{action}", "") }

fn start_flash(id: Str, bytes: [u8], major: u32) -> Reply {
  anonymous().post("/api/devices/{id}/flashes", json.encode(image_of(bytes, major)))
}

fn send_chunk(id: Str, flash: Int, number: Int, offset: Int, bytes: [u8]) -> Reply {
  path = "/api/devices/{id}/flashes/{flash}/chunks/{number}?offset={offset}"
  anonymous().call_with_bytes("PUT", path, bytes)
}

fn install(id: Str, major: u32) {
  flash = start_flash(id, "firmware", major).int_at("number")
  expect send_chunk(id, flash, 0, 0, "firmware").text_at("outcome") == "verified"
}

// Leaves v1 on version 1, with the first half of "abcd" sent as flash 2, of version 2.
fn half_flash() {
  _ = register("v1")
  install("v1", 1)
  expect start_flash("v1", "abcd", 2).status() == 201
  expect send_chunk("v1", 2, 0, 0, "ab").json_at("outcome") == "null"
}

fn is_refused(reply: Reply, code: Str) -> Bool {
  reply.status() == 409 and reply.text_at("error") == code
}

test "a device survives a crash, and its id can't be used again" {
  with_server(() => {
    expect register("v1").status() == 201
    kill()
    start([])
    expect is_refused(register("v1", "pump"), "id_taken")
  })
}

test "an id or a model has to be a plain name" {
  with_server(() => {
    expect register("a".repeat(64), "flow-meter_2").status() == 201
    for name in ["", "V1", "a/b", "..", "<b>", "é", "a".repeat(65)] {
      expect register(name).status() == 400 and register("v1", name).status() == 400
    }
  })
}

test "a flash goes on after a crash, and its last chunk installs the image" {
  with_server(() => {
    half_flash()
    kill()
    start([])
    expect device("v1").text_at("image.version") == "1.0.0"
    expect device("v1").int_at("flash.received") == 2
    expect send_chunk("v1", 2, 1, 2, "cd").text_at("outcome") == "verified"
    expect device("v1").json_at("image") == json.encode(image_of("abcd", 2))
    expect device("v1").text_at("status") == "idle"
  })
}

test "a detach, a cancel and a wrong checksum each roll back" {
  with_server(() => {
    half_flash()
    outcome = each("detached", "canceled", "checksum_mismatch")
    reply = match outcome {
      "detached" => post("v1", "detach")
      "canceled" => post("v1", "flashes/2/cancel")
      else => send_chunk("v1", 2, 1, 2, "cx")
    }

    expect reply.status() == 200
    expect device("v1").json_at("image") == json.encode(image_of("firmware", 1))
    expect anonymous().get("/api/devices/v1/flashes/2").text_at("outcome") == outcome
    expect post("v1", "attach").text_at("status") == "idle"
    expect is_refused(send_chunk("v1", 2, 1, 2, "cd"), "not_in_progress")
  })
}

test "a refusal says why" {
  with_server(() => {
    half_flash()
    repeated = send_chunk("v1", 2, 0, 0, "ab")
    expect is_refused(repeated, "out_of_order") and repeated.contains("number 1, at offset 2")
    expect is_refused(send_chunk("v1", 2, 1, 2, "cde"), "past_end")
    expect send_chunk("v1", 2, 1, 2, "").text_at("error") == "empty_chunk"
    expect is_refused(start_flash("v1", "abcd", 3), "already_flashing")
    expect is_refused(post("v1", "flashes/1/cancel"), "not_in_progress")
    expect post("v2", "detach").status() == 404
    expect anonymous().get("/api/devices/v1/flashes/3").status() == 404
    _ = post("v1", "detach")
    expect is_refused(start_flash("v1", "abcd", 3), "detached")
  })
}

test "an image needs a version, a size of at least 1 and a checksum" {
  with_server(() => {
    _ = register("v1")
    good = json.encode(image_of("a"))
    for (field, from, to) in [
      ("version", "1.0.0", "1.0"),
      ("size", ":1,", ":0,"),
      ("sha256", "ca97", ""),
    ] {
      reply = anonymous().post("/api/devices/v1/flashes", good.replace(from, to))
      expect reply.status() == 400 and reply.text_at("field") == field
    }
  })
}
