// Works out which devices on the bus are on old firmware.
import ./device { Device, Name }
import ./image { Version }
import ./release { Releases, has_releases, release_of, target_of }

pub table Standing | words: Str {
  up_to_date       | "Up to date"
  old              | "Old"
  withdrawn        | "Withdrawn"
  unreleased       | "Unreleased"
  missing          | "Missing"
}

// `newest` is the model's target if it has releases, or else the highest version that any device of
// that model is on.
pub data Finding { id: Name, device: Device, newest: Version?, standing: Standing }

pub fn Finding.is_old(self) -> Bool { @standing is not :up_to_date }

// True if `device` has no firmware, or another device of its model is on a higher version.
spec fn is_behind(device: Device, bus: [(Name, Device)]) -> Bool {
  installed = device.image else return true
  any other in bus {
    other.1.model == device.model
      and other.1.image is some(image)
      and image.version > installed.version
  }
}

// True if `newest` is the highest version that a device of this model is on, or none if none is.
spec fn is_newest(newest: Version?, model: Name, bus: [(Name, Device)]) -> Bool {
  (newest is none
      or any other in bus { other.1.model == model and other.1.image?.version == newest })
    and every other in bus {
      if other.1.model == model and other.1.image is some(image) {
        newest is some(version) and version >= image.version
      }
    }
}

pub fn survey(bus: [(Name, Device)], releases: Releases) -> List<Finding> {
  claim result.size == bus.size
  claim every i in 0..bus.size { (result[i].id, result[i].device) == bus[i] }
  claim every i in 0..bus.size {
    if not has_releases(releases, bus[i].1.model) {
      result[i].is_old() == is_behind(bus[i].1, bus)
        and is_newest(result[i].newest, bus[i].1.model, bus)
    }
  }

  newest_by_model = newest_versions(bus)
  target_by_model = targets(bus, releases)
  bus.map(((id, device)) => {
    if target_by_model.get(device.model) is some(target) {
      Finding { id, device, newest: target, standing: release_standing(device, releases, target) }
    } else {
      newest = newest_by_model.get(device.model)
      Finding { id, device, newest, standing: peer_standing(device, newest) }
    }
  })
}

// How a device stands if its model has releases, of which `target` is the target.
pub fn release_standing(device: Device, releases: Releases, target: Version?) -> Standing {
  image = device.image else return :missing
  release = release_of(releases, device.model, image) else return :unreleased
  if release.withdrawn is not none { return :withdrawn }
  if image.version == target { :up_to_date } else { :old }
}

// How a device stands if its model has no releases.
fn peer_standing(device: Device, newest: Version?) -> Standing {
  image = device.image else return :missing
  if image.version == newest { :up_to_date } else { :old }
}

// The target of each of these devices' models that has releases.
fn targets(bus: [(Name, Device)], releases: Releases) -> Map<Text, Version?> {
  var found = Map<Text, Version?>(), seen = Set<Text>()
  for (_, device) in bus {
    if seen.has(device.model) { continue }
    seen.add(device.model)
    if has_releases(releases, device.model) {
      found[device.model] = target_of(releases, device.model)
    }
  }

  found
}

// True if `newest` has, for each model, the highest version that one of these devices is on.
spec fn has_newest_of(newest: Map<Text, Version>, bus: [(Name, Device)]) -> Bool {
  (every entry in bus {
    if entry.1.image is some(image) {
      newest.get(entry.1.model) is some(version) and version >= image.version
    }
  })
    and every model, version in newest {
      any entry in bus {
        entry.1.model == model and entry.1.image?.version == some(version)
      }
    }
}

fn newest_versions(bus: [(Name, Device)]) -> Map<Text, Version> {
  claim has_newest_of(result, bus)

  var newest = Map<Text, Version>()
  for (_, device) in bus {
    image = device.image else continue
    if newest.get(device.model) is some(version) and version >= image.version { continue }
    newest[device.model] = image.version
  }

  newest
}
