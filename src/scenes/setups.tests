// The states that scenes about several subjects begin from.
import server/scenarios
import ../helpers { image_of }
import ../main { with_server }
import ./client {
  begin, finish, install, is_on, post, publish, register, send_chunk, show_flash, start_flash,
}

// Comments call these files A, B, F and X.
pub const file_a = "aaaa"
pub const file_b = "bbbbbb"
pub const file_f = "abcdef"
pub const file_x = "xxxxxx"

// Leaves v1 on "firmware" as 1.0.0, with the first half of "abcd" sent as flash 2, of 2.0.0.
pub fn half_flash() {
  _ = register("v1")
  install("v1", "firmware", "1.0.0")
  expect start_flash("v1", image_of("abcd", "2.0.0")).status() == 201
  expect send_chunk("v1", 2, 0, 0, "ab").json_at("outcome") == "null"
}

// These are two of the ways in which `half_flash` can end.
pub fn is_updated() -> Bool {
  show_flash("v1", 2).text_at("outcome") == "verified" and is_on("v1", "abcd", "2.0.0")
}

pub fn is_rolled_back_by_detach() -> Bool {
  show_flash("v1", 2).text_at("outcome") == "detached" and is_on("v1", "firmware", "1.0.0")
}

// Starts the server with just valve-1, which has no firmware.
pub fn with_valve(scenario: fn()) {
  with_server(() => {
    _ = register("valve-1")
    scenario()
  })
}

// Starts the server with three valves and a pump, which have no firmware.
pub fn with_bus(scenario: fn()) {
  with_server(() => {
    for id in ["valve-1", "valve-2", "valve-3"] { _ = register(id) }
    _ = register("pump-1", "pump")
    scenario()
  })
}

// Leaves valve-1 on A as 1.0.0. It was detached when its flash 2, of F as 1.1.0, had taken "ab" and
// `second_chunk`.
pub fn cut_off(second_chunk: Str = "cd") {
  install("valve-1", file_a, "1.0.0")
  begin("valve-1", file_f, "1.1.0", 2)
  expect send_chunk("valve-1", 2, 1, 2, second_chunk).status() == 200
  expect post("valve-1", "detach").status() == 200
}

pub fn publish_a_and_b() {
  expect publish("valve", file_a, "1.9.0").status() == 201
  expect publish("valve", file_b, "1.10.0").status() == 201
}

// Publishes A and B. Leaves valve-1 on B, valve-2 on A, and all but valve-1 in the middle of B.
pub fn roll_out_b() {
  publish_a_and_b()
  _ = publish("pump", file_b, "1.10.0")
  install("valve-1", file_b, "1.10.0")
  install("valve-2", file_a, "1.9.0")
  begin("valve-2", file_b, "1.10.0", 3)
  begin("valve-3", file_b, "1.10.0", 0)
  begin("pump-1", file_b, "1.10.0", 3)
}

// Publishes A and B. Leaves valve-1 on B, and the other valves on X, as 1.10.0 and as 11.0.0.
pub fn mix_up_valves() {
  install("valve-1", file_b, "1.10.0")
  install("valve-2", file_x, "1.10.0")
  begin("valve-3", file_x, "11.0.0", 3)
  publish_a_and_b()
  _ = finish("valve-3", file_x)
}
