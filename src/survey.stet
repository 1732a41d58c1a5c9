// Works out which devices on the bus are on old firmware.
import ./device { Device, Name }
import ./image { Version }
import ./release {
  Releases, has_releases, is_offered, is_released, is_target, release_of, target_of,
}

pub table Standing | words: Str {
  up_to_date       | "Up to date"
  old              | "Old"
  withdrawn        | "Withdrawn"
  unreleased       | "Unreleased"
  missing          | "Missing"
}

// `newest` is the model's target if it has releases, or else the highest version that any device of
// that model is on.
pub data Finding { id: Name, device: Device, newest: Version?, standing: Standing }

pub fn Finding.is_old(self) -> Bool { @standing is not :up_to_date }

// True if `device` has no firmware, or another device of its model is on a higher version.
spec fn is_behind(device: Device, bus: [(Name, Device)]) -> Bool {
  installed = device.image else return true
  any other in bus {
    other.1.model == device.model
      and other.1.image is some(image)
      and image.version > installed.version
  }
}

// True if `newest` is the highest version that a device of this model is on, or none if none is.
spec fn is_newest(newest: Version?, model: Name, bus: [(Name, Device)]) -> Bool {
  (newest is none
      or any other in bus { other.1.model == model and other.1.image?.version == newest })
    and every other in bus {
      if other.1.model == model and other.1.image is some(image) {
        newest is some(version) and version >= image.version
      }
    }
}

// True if this is how `device` stands, when its model has releases and `target` is their target.
spec fn stands_as(
  standing: Standing,
  device: Device,
  releases: Releases,
  target: Version?,
) -> Bool {
  image = device.image else return standing is :missing
  is_release = is_released(releases, device.model, image)
  is_current = is_offered(releases, device.model, image.version)
  match standing {
    :up_to_date => is_release and target == some(image.version)
    :old => is_release and is_current and target is some(version) and image.version < version
    :withdrawn => is_release and not is_current
    :unreleased => not is_release
    :missing => false
  }
}

pub fn survey(bus: [(Name, Device)], releases: Releases) -> List<Finding> {
  claim result.size == bus.size
  claim every i in 0..bus.size { (result[i].id, result[i].device) == bus[i] }
  claim every i in 0..bus.size {
    if not has_releases(releases, bus[i].1.model) {
      result[i].is_old() == is_behind(bus[i].1, bus)
        and is_newest(result[i].newest, bus[i].1.model, bus)
    }
  }

  claim every i in 0..bus.size {
    if has_releases(releases, bus[i].1.model) {
      is_target(result[i].newest, releases, bus[i].1.model)
        and stands_as(result[i].standing, bus[i].1, releases, result[i].newest)
    }
  }

  newest_by_model = newest_versions(bus)
  target_by_model = targets(bus, releases)
  bus.map(((id, device)) => {
    if target_by_model.get(device.model) is some(target) {
      Finding { id, device, newest: target, standing: release_standing(device, releases, target) }
    } else {
      newest = newest_by_model.get(device.model)
      Finding { id, device, newest, standing: peer_standing(device, newest) }
    }
  })
}

// How a device stands if its model has releases, of which `target` is the target.
pub fn release_standing(device: Device, releases: Releases, target: Version?) -> Standing {
  proved require is_target(target, releases, device.model)
  claim stands_as(result, device, releases, target)
  claim (result is :up_to_date)
    == (device.image is some(image)
      and is_released(releases, device.model, image)
      and target == some(image.version))

  // Nobody is told that all is well with a bad release, or with one that has been superseded.
  claim if result is :up_to_date and device.image is some(image) {
    is_offered(releases, device.model, image.version) and every later: Version {
      if later > image.version { not is_offered(releases, device.model, later) }
    }
  }

  image = device.image else return :missing
  release = release_of(releases, device.model, image) else return :unreleased
  if release.withdrawn is not none { return :withdrawn }
  if image.version == target { :up_to_date } else { :old }
}

// How a device stands if its model has no releases.
fn peer_standing(device: Device, newest: Version?) -> Standing {
  image = device.image else return :missing
  if image.version == newest { :up_to_date } else { :old }
}

// The target of each of these devices' models that has releases.
fn targets(bus: [(Name, Device)], releases: Releases) -> Map<Text, Version?> {
  claim every entry in bus {
    if result.get(entry.1.model) is some(target) {
      has_releases(releases, entry.1.model) and is_target(target, releases, entry.1.model)
    } else {
      not has_releases(releases, entry.1.model)
    }
  }

  var found = Map<Text, Version?>(), seen = Set<Text>()
  for done, (_, device) in bus {
    invariant every entry in bus[..done] { seen.has(entry.1.model) }
    invariant every model: Name {
      found.has(model) == (seen.has(model) and has_releases(releases, model))
    }

    invariant every model: Name {
      if found.get(model) is some(target) { is_target(target, releases, model) }
    }

    if seen.has(device.model) { continue }
    seen.add(device.model)
    if has_releases(releases, device.model) {
      found[device.model] = target_of(releases, device.model)
    }
  }

  found
}

// True if `newest` has, for each model, the highest version that one of these devices is on.
spec fn has_newest_of(newest: Map<Text, Version>, bus: [(Name, Device)]) -> Bool {
  (every entry in bus {
    if entry.1.image is some(image) {
      newest.get(entry.1.model) is some(version) and version >= image.version
    }
  })
    and every model, version in newest {
      any entry in bus {
        entry.1.model == model and entry.1.image?.version == some(version)
      }
    }
}

fn newest_versions(bus: [(Name, Device)]) -> Map<Text, Version> {
  claim has_newest_of(result, bus)

  var newest = Map<Text, Version>()
  for (_, device) in bus {
    image = device.image else continue
    if newest.get(device.model) is some(version) and version >= image.version { continue }
    newest[device.model] = image.version
  }

  newest
}
