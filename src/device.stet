// One device on the bus.
import server/store

const name_characters = ascii_set("abcdefghijklmnopqrstuvwxyz0123456789-_")

// A device's id or model. Capitals are refused, so that one name can't be spelled two ways.
pub type Name = Text
  where 1 <= it.size <= 64 and it.bytes.all(byte => name_characters.has(byte)),
    "must be 1 to 64 lower-case letters, digits, - or _"

pub type Device { pub readonly model: Name }
pub Device is store.Row

pub fn Device.new(take model: Name) -> Device { Device { model } }
