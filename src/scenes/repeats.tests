// Writes that are sent again with their idempotency keys.
import json
import server/scenarios { anonymous }
import ../helpers { image_of }
import ../main { with_server }
import ./client { device, is_refused, post, post_with_key, send_chunk }
import ./setups { cut_off, file_f, half_flash, with_bus, with_valve }

with scenarios

test "whatever fails, a chunk that's sent again with its idempotency key counts once" {
  with_server(() => {
    half_flash()
    client = anonymous().with_header("idempotency-key", "k")
    path = "/api/devices/v1/flashes/2/chunks/1?offset=2"
    _ = simulate(() => client.call_with_bytes("PUT", path, "c"))
    expect client.call_with_bytes("PUT", path, "c").int_at("received") == 3
    expect send_chunk("v1", 2, 2, 3, "d").text_at("outcome") == "verified"
  })
}

test "whatever fails, a continue that's sent again with its idempotency key counts once" {
  with_bus(() => {
    cut_off()
    _ = post("valve-1", "attach")
    first = simulate(() => post_with_key("valve-1", "flashes/2/continue", "k"))
    if first.end is :status(201) { expect device("valve-1").json_at("flash") == first.body }
    expect post_with_key("valve-1", "flashes/2/continue", "k").int_at("number") == 3
    expect send_chunk("valve-1", 3, 2, 4, "ef").text_at("outcome") == "verified"
  })
}

test "a write that was refused runs again when it's repeated with its key" {
  with_valve(() => {
    client = anonymous().with_header("idempotency-key", "k")
    (path, image) = ("/api/devices/valve-1/flashes", json.encode(image_of(file_f, "1.0.0")))
    _ = post("valve-1", "detach")
    expect is_refused(client.post(path, image), "detached")

    _ = post("valve-1", "attach")
    again = client.post(path, image)
    expect again.status() == 201 and again.int_at("number") == 1
  })
}
