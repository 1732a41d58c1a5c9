// The JSON routes, which a technician's tools and the simulated bus call.
import error
import json { Json }
import server/http { Anyone, Created, NoLimit, Reply, Request, Response }
import server/rules
import server/verbs { Verbs }
import ./device { Device, Name }
import ./state { database }

pub fn add_routes(edit router: http.Router<()>) { router.write("POST /api/devices", register) }

data DeviceReply is Json { id: Text, model: Text }

data NewDevice is Json { id: Name, model: Name }

fn register(_: Anyone<NoLimit>, request: Request, new: NewDevice) -> Response {
  database.write(request, rules.no_caller(), (state, _) => {
    if state.devices.has(new.id) {
      fail error.conflict("a device has that id", code: "id_taken")
    }

    device = Device(new.model)
    state.devices.insert(new.id, device)
    Created(DeviceReply { id: new.id, model: device.model }).respond()
  })
}
