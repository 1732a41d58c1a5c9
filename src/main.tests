// These tests run the real server on a simulated network, disk and clock.
import json
import server/scenarios { Reply, anonymous, kill, start }

with scenarios

fn with_server(scenario: fn()) { scenarios.run(main, scenario) }

fn register(id: Str, model: Str = "valve") -> Reply {
  anonymous().post("/api/devices", json.object().put("id", id).put("model", model).finish())
}

fn is_refused(reply: Reply, code: Str) -> Bool {
  reply.status() == 409 and reply.text_at("error") == code
}

test "a device survives a crash, and its id can't be used again" {
  with_server(() => {
    expect register("v1").status() == 201
    kill()
    start([])
    expect is_refused(register("v1", "pump"), "id_taken")
  })
}

test "an id or a model has to be a plain name" {
  with_server(() => {
    expect register("a".repeat(64), "flow-meter_2").status() == 201
    for name in ["", "V1", "a/b", "..", "<b>", "é", "a".repeat(65)] {
      expect register(name).status() == 400 and register("v1", name).status() == 400
    }
  })
}
