// The stored data, and the rules that every change to it has to pass.
import server/saved_state { Tx }
import server/store
import ./device { Device, Name }

pub const max_devices = 10_000

pub type State { pub devices: store.Table<Name, Device> = store.Table() }
pub State is store.Tables

pub const database = saved_state.Database<State>.new()

pub State is saved_state.Stored {
  fn rules(before: State, after: State, edit tx: Tx) {
    // A new table won't compile until it's listed here.
    State { devices } = after

    has_room = devices.size() <= max_devices or devices.size() <= before.devices.size()
    tx.guard_rule("the bus has at most 10,000 devices", has_room, message: "The bus is full.")
  }
}
