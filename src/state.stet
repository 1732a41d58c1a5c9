// The stored data, and the changes that are made to it.
part store_rules, store_proofs

import error
import server/saved_state { Tx }
import server/store
import ./device { Device, EndedFlash, Name }
import ./flash { Flash }
import ./image { Image, Version }
import ./release { Release, ReleaseRefusal, Releases }

pub const max_devices = 10_000

// The key of the revision that counts changes to any device or release. No device can have this id.
pub const whole_bus = "*"

pub type State {
  pub devices: store.Table<Name, Device> = store.Table(),
  pub history: store.Table<(Name, Int), EndedFlash> = store.Table(),  // by device and flash number
  // How often each device has changed, which tells its open pages when to refresh.
  pub revisions: store.Table<Text, Int> = store.Table(),
  pub releases: Releases = store.Table(),
  // How often each model's releases have changed, which its devices' pages watch too.
  pub model_revisions: store.Table<Name, Int> = store.Table(),
}

pub State is store.Tables

pub const database = saved_state.Database<State>.new()

pub fn State.device(self, id: Name) -> Device { error.found(@devices.get(id)) }

// Saves a device, along with the flash that has just ended on it, if one has.
pub fn State.save_device(edit self, id: Name, device: Device, ended: EndedFlash?) {
  if ended is some(entry) { @history.insert((id, device.last_flash), entry) }

  // A repeated detach mustn't write, or it would use up the room that a full store keeps for real
  // ones.
  if @devices.get(id) == device { return }
  @devices.put(id, device)
  @revisions.put(id, @revision(id) + 1)
  @revisions.put(whole_bus, @revision(whole_bus) + 1)
}

pub fn State.publish(edit self, model: Name, image: Image, now: Moment) -> Release {
  if @releases.has((model, image.version)) { fail ReleaseRefusal.version_taken }
  release = Release { size: image.size, sha256: image.sha256, published: now }
  @save_release(model, image.version, release)
  release
}

// Withdraws a release, and rolls back its flashes. The bus is small enough to do it in one change.
pub fn State.withdraw(edit self, model: Name, version: Version, now: Moment) -> Release {
  var release = error.found(@releases.get((model, version)))
  if release.withdrawn is not none { return release }
  release.withdrawn = now
  @save_release(model, version, release)
  @roll_back_flashes(model, release.image(version), now)
  release
}

// The claims say all that the loop does to each row, since the rules' proofs can't follow it.
fn State.roll_back_flashes(edit self, model: Name, image: Image, now: Moment) {
  claim identical(@releases, old @releases) and identical(@model_revisions, old @model_revisions)
  claim every key: Text { @revision(key) >= (old self).revision(key) }
  claim every id: Name {
    if (old self).is_flashing(id, model, image) {
      @has_rolled_back(id, old self, now)
    } else {
      @has_left_alone(id, old self)
    }
  }

  ids = @devices.keys_in(:all)
  for done, id in ids {
    invariant every key: Text { @revision(key) >= (old self).revision(key) }
    invariant every other: Name {
      if ids[..done].has(other) and (old self).is_flashing(other, model, image) {
        @has_rolled_back(other, old self, now)
      } else {
        @has_left_alone(other, old self)
      }
    }

    var device = @device(id)
    if device.model != model { continue }
    ended = device.withdraw(image, now) else continue
    @save_device(id, device, ended)
  }
}

spec fn State.is_flashing(self, id: Name, model: Name, image: Image) -> Bool {
  device = @devices.row(id) else return false
  device.model == model and device.activity is :flashing(flash) and flash.image == image
}

// True if the flash that this device had in `before` was withdrawn at `now`, and its pages told.
spec fn State.has_rolled_back(self, id: Name, before: State, now: Moment) -> Bool {
  was = before.devices.row(id) else return false
  :flashing(flash) = was.activity else return false
  device = @devices.row(id) else return false
  entry = EndedFlash { flash, outcome: :withdrawn, ended: now, previous: was.image }
  (device.model, device.image, device.last_flash) == (was.model, was.image, was.last_flash)
    and device.activity is :idle
    and before.history.row((id, was.last_flash)) is none
    and @revision(id) > before.revision(id)
    and @revision(whole_bus) > before.revision(whole_bus)
    and every number: Int {
      @history.row((id, number))
        == if number == was.last_flash { some(entry) } else { before.history.row((id, number)) }
    }
}

spec fn State.has_left_alone(self, id: Name, before: State) -> Bool {
  @devices.row(id) == before.devices.row(id) and every number: Int {
    @history.row((id, number)) == before.history.row((id, number))
  }
}

fn State.save_release(edit self, model: Name, version: Version, release: Release) {
  @releases.put((model, version), release)
  @model_revisions.put(model, @model_revision(model) + 1)
  @revisions.put(whole_bus, @revision(whole_bus) + 1)
}

pub fn State.revision(self, key: Str) -> Int { @revisions.get(key) else 0 }

pub fn State.model_revision(self, model: Name) -> Int { @model_revisions.get(model) else 0 }
