// Works out which devices on the bus are on old firmware.
import ./device { Device, Name }
import ./image { Version }

// `newest` is the highest version that any device of this one's model is on.
pub data Standing { id: Name, device: Device, newest: Version?, is_old: Bool }

// True if `device` has no firmware, or another device of its model is on a higher version.
spec fn is_behind(device: Device, bus: [(Name, Device)]) -> Bool {
  installed = device.image else return true
  any other in bus {
    other.1.model == device.model
      and other.1.image is some(image)
      and image.version > installed.version
  }
}

// True if `newest` is the highest version that a device of this model is on, or none if none is.
spec fn is_newest(newest: Version?, model: Name, bus: [(Name, Device)]) -> Bool {
  (newest is none
      or any other in bus { other.1.model == model and other.1.image?.version == newest })
    and every other in bus {
      if other.1.model == model and other.1.image is some(image) {
        newest is some(version) and version >= image.version
      }
    }
}

pub fn survey(bus: [(Name, Device)]) -> List<Standing> {
  claim result.size == bus.size
  claim every i in 0..bus.size {
    (result[i].id, result[i].device) == bus[i] and result[i].is_old == is_behind(bus[i].1, bus)
  }

  claim every i in 0..bus.size { is_newest(result[i].newest, bus[i].1.model, bus) }

  newest_by_model = newest_versions(bus)
  bus.map(((id, device)) => {
    newest = newest_by_model.get(device.model)
    is_old = device.image is none or device.image?.version != newest
    Standing { id, device, newest, is_old }
  })
}

// True if `newest` has, for each model, the highest version that one of these devices is on.
spec fn has_newest_of(newest: Map<Text, Version>, bus: [(Name, Device)]) -> Bool {
  (every entry in bus {
    if entry.1.image is some(image) {
      newest.get(entry.1.model) is some(version) and version >= image.version
    }
  })
    and every model, version in newest {
      any entry in bus {
        entry.1.model == model and entry.1.image?.version == some(version)
      }
    }
}

fn newest_versions(bus: [(Name, Device)]) -> Map<Text, Version> {
  claim has_newest_of(result, bus)

  var newest = Map<Text, Version>()
  for (_, device) in bus {
    image = device.image else continue
    if newest.get(device.model) is some(version) and version >= image.version { continue }
    newest[device.model] = image.version
  }

  newest
}
