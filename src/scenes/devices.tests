// Registering devices, and listing them.
import server/scenarios { kill, start }
import ../main { with_server }
import ./client { is_refused, register }

with scenarios

test "a device survives a crash, and its id can't be used again" {
  with_server(() => {
    expect register("v1").status() == 201
    kill()
    start([])
    expect is_refused(register("v1", "pump"), "id_taken")
  })
}

test "an id or a model has to be a plain name" {
  with_server(() => {
    expect register("a".repeat(64), "flow-meter_2").status() == 201
    for name in ["", "V1", "a/b", "..", "<b>", "é", "a".repeat(65)] {
      expect register(name).status() == 400 and register("v1", name).status() == 400
    }
  })
}
