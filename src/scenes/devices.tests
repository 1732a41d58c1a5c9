// Registering devices, and listing them.
import server/scenarios { anonymous, kill, start }
import ../main { with_server }
import ./client { is_refused, page, register }
import ./setups { with_valve }

with scenarios

test "a device survives a crash, and its id can't be used again" {
  with_server(() => {
    expect register("v1").status() == 201
    kill()
    start([])
    expect is_refused(register("v1", "pump"), "id_taken")
  })
}

test "an id or a model has to be a plain name" {
  with_server(() => {
    expect register("a".repeat(64), "flow-meter_2").status() == 201
    for name in ["", "V1", "a/b", "..", "<b>", "é", "a".repeat(65)] {
      expect register(name).status() == 400 and register("v1", name).status() == 400
    }
  })
}

test "the list and the bus's page have the devices in the order of their ids, as text" {
  with_valve(() => {
    for id in ["valve-2", "valve-10"] { _ = register(id) }
    (list, html) = (anonymous().get("/api/devices"), page("/"))
    rows = html.split_text("<tr>").list()[2..]  // those below the headings
    expect list.int_at("devices.size") == 3 and rows.size == 3
    for at, id in ["valve-1", "valve-10", "valve-2"] {
      expect list.text_at("devices.{at}.device.id") == id and rows[at].contains(">{id}<")
    }
  })
}
