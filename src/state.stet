// The stored data, and the rules that every change to it has to pass.
import error
import server/saved_state { Tx }
import server/store
import ./device { Device, EndedFlash, Name }

pub const max_devices = 10_000

pub type State {
  pub devices: store.Table<Name, Device> = store.Table(),
  pub history: store.Table<(Name, Int), EndedFlash> = store.Table(),  // by device and flash number
}

pub State is store.Tables

pub const database = saved_state.Database<State>.new()

pub fn State.device(self, id: Name) -> Device { error.found(@devices.get(id)) }

// Saves a device, along with the flash that has just ended on it, if one has.
pub fn State.save_device(edit self, id: Name, device: Device, ended: EndedFlash?) {
  if ended is some(entry) { @history.insert((id, device.last_flash), entry) }
  @devices.put(id, device)
}

pub State is saved_state.Stored {
  fn rules(before: State, after: State, edit tx: Tx) {
    // A new table won't compile until it's listed here.
    State { devices, history: _ } = after

    has_room = devices.size() <= max_devices or devices.size() <= before.devices.size()
    tx.guard_rule("the bus has at most 10,000 devices", has_room, message: "The bus is full.")
  }
}
