// The rules that every change to the stored data has to pass.
part of state

pub State is saved_state.Stored {
  fn rules(before: State, after: State, edit tx: Tx) {
    // A new table won't compile until it's listed here.
    State { devices, history, revisions: _, releases, model_revisions: _ } = after

    stays = devices.all_changes(before.devices, (_, was, now) => {
      was is none or now?.model == was?.model
    })

    kept_devices = tx.keeps_rule("a device is never removed, and keeps its model", stays)
    proved require kept_devices

    // A number that came round again would let a late chunk into another flash.
    numbered = devices.all_changes(before.devices, (_, was, now) => {
      device = now else return true
      has_started = device.activity is :flashing(_) and was?.activity is not some(:flashing(_))
      device.last_flash == (was?.last_flash else 0) + if has_started { 1 } else { 0 }
    })

    kept_numbers = tx.keeps_rule("flashes are numbered from 1, as they start", numbered)
    proved require kept_numbers

    only_verified = devices.all_changes(before.devices, (id, was, now) => {
      now?.image == was?.image or after.is_on_verified_flash(id)
    })

    kept_images = tx.keeps_rule("a device's image changes only to a verified one", only_verified)
    proved require kept_images

    accounted_for = devices.all_changes(before.devices, (id, was, now) => {
      device = was else return true
      :flashing(flash) = device.activity else return true
      history.has((id, device.last_flash))
        or (now is some(later)
          and later.last_flash == device.last_flash
          and later.activity is :flashing(continued)
          and continues(continued, flash))
    })

    kept_flashes = tx.keeps_rule("a flash goes on until it's in the history", accounted_for)
    proved require kept_flashes

    truthful = history.all_changes(before.history, ((id, number), was, now) => {
      if was is not none { return true }  // Another rule refuses these.
      now is some(entry)
        and before.devices.get(id) is some(earlier)
        and devices.get(id) is some(later)
        and number == earlier.last_flash
        and entry.ended == tx.now
        and after.describes(entry, earlier, later)
    })

    kept_truth = tx.keeps_rule("the history says how and when each flash ended", truthful)
    proved require kept_truth

    installed = history.all_changes(before.history, ((id, _), was, now) => {
      if was is none and now is some(entry) and entry.outcome is :verified {
        devices.get(id)?.image == some(entry.flash.image)
      } else {
        true
      }
    })

    kept_installs = tx.keeps_rule("a verified image is put on its device", installed)
    proved require kept_installs

    is_fixed = history.all_old_rows(before.history, _ => false)
    kept_history = tx.keeps_rule("history is never rewritten", is_fixed)
    proved require kept_history

    timed_in_progress = devices.all_changes(before.devices, (_, was, now) => {
      device = now else return true
      :flashing(flash) = device.activity else return true
      has_true_last_chunk(flash, was, tx.now)
    })

    timed_in_history = history.all_changes(before.history, ((id, _), _, now) => {
      entry = now else return true
      has_true_last_chunk(entry.flash, before.devices.get(id), tx.now)
    })

    timed = timed_in_progress and timed_in_history
    kept_times = tx.keeps_rule("a flash says when its latest chunk was accepted", timed)
    proved require kept_times

    // A flash that began with any other bytes could be verified without its device having them.
    earned = devices.all_changes(before.devices, (id, was, now) => {
      device = now else return true
      :flashing(flash) = device.activity else return true
      was?.activity is some(:flashing(_)) or flash.received == 0 or before.was_cut_off_at(id, flash)
    })

    kept_bytes = tx.keeps_rule("a flash begins empty, or where the last one was cut off", earned)
    proved require kept_bytes

    lasting = releases.all_changes(before.releases, (_, was, now) => {
      release = now else return false
      earlier = was else return release.published == tx.now and release.withdrawn is none
      earlier.withdrawn is none and release == Release { ..earlier, withdrawn: tx.now }
    })

    kept_releases = tx.keeps_rule("a release changes only by being withdrawn, for good", lasting)
    proved require kept_releases

    only_released = devices.all_changes(before.devices, (_, was, now) => {
      device = now else return true
      :flashing(flash) = device.activity else return true
      was?.activity is some(:flashing(_))
        or releases.count_under(device.model) == 0
        or after.exact_release(device.model, flash.image) is not none
    })

    kept_starts = tx.keeps_rule("a model with releases starts flashes of no others", only_released)
    proved require kept_starts

    none_started = devices.all_changes(before.devices, (_, _, now) => {
      device = now else return true
      not after.is_flashing_withdrawn(device)
    })

    none_left = releases.all_changes(before.releases, (_, _, now) => {
      now?.withdrawn is none or not after.finds_withdrawn_flash()
    })

    none_finished = history.all_changes(before.history, ((id, _), _, now) => {
      entry = now else return true
      device = devices.get(id) else return true
      entry.outcome is :withdrawn or not after.is_withdrawn(device.model, entry.flash.image)
    })

    stopped = none_started and none_left and none_finished
    tx.guard_rule("a withdrawal ends its release's flashes, and no more start", stopped)

    announced = devices.all_changes(before.devices, (id, _, _) => {
      after.revision(id) > before.revision(id)
        and after.revision(whole_bus) > before.revision(whole_bus)
    })

    kept_live = tx.keeps_rule("a change to a device is announced to its pages", announced)
    proved require kept_live

    told = releases.all_changes(before.releases, ((model, _), _, _) => {
      after.model_revision(model) > before.model_revision(model)
        and after.revision(whole_bus) > before.revision(whole_bus)
    })

    kept_told = tx.keeps_rule("a change to a release is announced to its pages", told)
    proved require kept_told

    has_room = devices.size() <= max_devices or devices.size() <= before.devices.size()
    tx.guard_rule("the bus has at most 10,000 devices", has_room, message: "The bus is full.")

    // The rules above are about one change. These say what they add up to, over any number.
    if not tx.skips_proof {
      proved require if before.has_whole_history() { after.has_whole_history() }
      proved require if before.has_whole_history() and before.has_last_verified_images() {
        after.has_last_verified_images()
      }

      proved require if before.has_no_withdrawn_flash() {
        after.has_no_withdrawn_flash() and stopped
      }
    }
  }
}

// True if the device is on the image of its last flash, and that arrived whole and intact.
fn State.is_on_verified_flash(self, id: Name) -> Bool {
  device = @devices.get(id) else return false
  entry = @history.get((id, device.last_flash)) else return false
  entry.outcome is :verified
    and entry.flash.is_complete()
    and entry.flash.matches_checksum()
    and device.image == some(entry.flash.image)
}

// True if a detach ended this device's latest flash, when that had got just as far as `flash`.
fn State.was_cut_off_at(self, id: Name, flash: Flash) -> Bool {
  device = @devices.get(id) else return false
  entry = @history.get((id, device.last_flash)) else return false
  entry.outcome is :detached and entry.flash.has_same_progress(flash)
}

// The rules look a release up for themselves, so that a slip in `release_of` can't change them too.
fn State.exact_release(self, model: Name, image: Image) -> Release? {
  release = try @releases.get((model, image.version))
  if release.size == image.size and release.sha256 == image.sha256 { release } else { none }
}

fn State.is_withdrawn(self, model: Name, image: Image) -> Bool {
  @exact_release(model, image) is some(release) and release.withdrawn is not none
}

// This reads the whole bus, so the rules ask it only of a withdrawal.
fn State.finds_withdrawn_flash(self) -> Bool {
  claim result == not @has_no_withdrawn_flash()

  @devices.all().to_list().any(((_, device)) => @is_flashing_withdrawn(device))
}

fn State.is_flashing_withdrawn(self, device: Device) -> Bool {
  device.activity is :flashing(flash) and @is_withdrawn(device.model, flash.image)
}

// True if `later` is the same flash as `earlier`, and has lost nothing that it had accepted.
fn continues(later: Flash, earlier: Flash) -> Bool {
  later == earlier
    or (later.image == earlier.image
      and later.started == earlier.started
      and later.chunks > earlier.chunks
      and later.received > earlier.received)
}

// True if `flash` has the `last_chunk` that it should, when it's saved at `now` for a device that
// was `earlier`.
fn has_true_last_chunk(flash: Flash, earlier: Device?, now: Moment) -> Bool {
  if earlier?.activity is some(:flashing(was)) {
    flash.last_chunk == if flash.chunks > was.chunks { some(now) } else { was.last_chunk }
  } else {
    flash.last_chunk is none
  }
}

// True if the device `earlier` had a flash in progress, which ended as `entry` says and left it as
// `later`.
fn State.describes(self, entry: EndedFlash, earlier: Device, later: Device) -> Bool {
  :flashing(flash) = earlier.activity else return false
  is_idle = later.activity is :idle
  is_right_outcome = match entry.outcome {
    :verified => is_idle and entry.flash.is_complete() and entry.flash.matches_checksum()
    :checksum_mismatch =>
      is_idle and entry.flash.is_complete() and not entry.flash.matches_checksum()
    :detached => later.activity is :detached and entry.flash == flash
    :canceled => is_idle and entry.flash == flash
    :withdrawn => is_idle and entry.flash == flash and @is_withdrawn(earlier.model, flash.image)
  }

  is_right_outcome and continues(entry.flash, flash) and entry.previous == earlier.image
}
