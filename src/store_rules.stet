// The rules that every change to the stored data has to pass.
//
// Each rule is a function of the store before and after one change, with its helpers just below it.
// The helpers do their own lookups, so that a slip in a route's lookup can't change a rule too.
part of state

pub State is saved_state.Stored {
  // Every rule is checked at each save, in this order. A `proved require` also has it proved that
  // no route can break it.
  fn rules(before: State, after: State, edit tx: Tx) {
    // A new table won't compile until it's listed here.
    State { devices: _, history: _, revisions: _, releases: _, model_revisions: _ } = after

    kept_devices =
      tx.keeps_rule("a device is never removed, and keeps its model", keeps_devices(before, after))
    proved require kept_devices

    kept_numbers = tx.keeps_rule(
      "flashes are numbered from 1, as they start",
      numbers_flashes_in_order(before, after),
    )
    proved require kept_numbers

    kept_images = tx.keeps_rule(
      "a device's image changes only to a verified one",
      installs_only_verified_images(before, after),
    )
    proved require kept_images

    kept_flashes =
      tx.keeps_rule("a flash goes on until it's in the history", loses_no_flash(before, after))
    proved require kept_flashes

    kept_entries = tx.keeps_rule(
      "the history says how and when each flash ended",
      adds_only_true_entries(before, after, tx.now),
    )
    proved require kept_entries

    kept_installs = tx.keeps_rule(
      "a verified image is put on its device",
      installs_each_verified_image(before, after),
    )
    proved require kept_installs

    kept_history = tx.keeps_rule("history is never rewritten", keeps_old_entries(before, after))
    proved require kept_history

    kept_chunk_times = tx.keeps_rule(
      "a flash says when its latest chunk was accepted",
      records_chunk_times(before, after, tx.now),
    )
    proved require kept_chunk_times

    kept_beginnings = tx.keeps_rule(
      "a flash begins empty, or where the last one was cut off",
      begins_flashes_empty_or_continued(before, after),
    )
    proved require kept_beginnings

    kept_releases = tx.keeps_rule(
      "a release changes only by being withdrawn, for good",
      only_publishes_or_withdraws(before, after, tx.now),
    )
    proved require kept_releases

    kept_starts = tx.keeps_rule(
      "a model with releases starts flashes of no others",
      starts_only_released_images(before, after),
    )
    proved require kept_starts

    // The proof of a `keeps_rule` starts from any rows at all. This rule can't be proved that way,
    // since if a withdrawn release were already being flashed, its next chunk would break it. So
    // it's guarded here, and proved below for a store that has no such flash.
    has_stopped_flashes = stops_withdrawn_flashes(before, after)
    tx.guard_rule("a withdrawal ends its release's flashes, and no more start", has_stopped_flashes)

    kept_device_pages = tx.keeps_rule(
      "a change to a device is announced to its pages",
      announces_device_changes(before, after),
    )
    proved require kept_device_pages

    kept_release_pages = tx.keeps_rule(
      "a change to a release is announced to its pages",
      announces_release_changes(before, after),
    )
    proved require kept_release_pages

    // An honest request can break this one, so it has a message for the caller and isn't proved.
    tx.guard_rule(
      "the bus has at most 10,000 devices",
      stays_within_max_devices(before, after),
      message: "The bus is full.",
    )

    // The rules above are about one change. These say what they add up to, over any number, in the
    // terms of store_proofs.stet. Only the tests that break a rule on purpose skip them.
    if not tx.skips_proof {
      proved require if before.has_whole_history() { after.has_whole_history() }
      proved require if before.has_whole_history() and before.has_last_verified_images() {
        after.has_last_verified_images()
      }

      proved require if before.has_no_withdrawn_flash() {
        after.has_no_withdrawn_flash() and has_stopped_flashes
      }
    }
  }
}

// ## Devices

fn keeps_devices(before: State, after: State) -> Bool {
  after.devices.all_changes(before.devices, (_, was, now) => {
    was is none or now?.model == was?.model
  })
}

fn stays_within_max_devices(before: State, after: State) -> Bool {
  after.devices.size() <= max_devices or after.devices.size() <= before.devices.size()
}

fn installs_only_verified_images(before: State, after: State) -> Bool {
  after.devices.all_changes(before.devices, (id, was, now) => {
    now?.image == was?.image or after.is_on_verified_flash(id)
  })
}

// True if the device is on the image of its last flash, and that arrived whole and intact.
fn State.is_on_verified_flash(self, id: Name) -> Bool {
  device = @devices.get(id) else return false
  entry = @history.get((id, device.last_flash)) else return false
  entry.outcome is :verified
    and entry.flash.is_complete()
    and entry.flash.matches_checksum()
    and device.image == some(entry.flash.image)
}

fn installs_each_verified_image(before: State, after: State) -> Bool {
  after.history.all_changes(before.history, ((id, _), was, now) => {
    if was is none and now is some(entry) and entry.outcome is :verified {
      after.devices.get(id)?.image == some(entry.flash.image)
    } else {
      true
    }
  })
}

// ## Flashes

// A number that came round again would let a late chunk into another flash.
fn numbers_flashes_in_order(before: State, after: State) -> Bool {
  after.devices.all_changes(before.devices, (_, was, now) => {
    device = now else return true
    has_started = device.activity is :flashing(_) and was?.activity is not some(:flashing(_))
    device.last_flash == (was?.last_flash else 0) + if has_started { 1 } else { 0 }
  })
}

// A flash that began with any other bytes could be verified without its device having them.
fn begins_flashes_empty_or_continued(before: State, after: State) -> Bool {
  after.devices.all_changes(before.devices, (id, was, now) => {
    device = now else return true
    :flashing(flash) = device.activity else return true
    was?.activity is some(:flashing(_)) or flash.received == 0 or before.was_cut_off_at(id, flash)
  })
}

// True if a detach ended this device's latest flash, when that had got just as far as `flash`.
fn State.was_cut_off_at(self, id: Name, flash: Flash) -> Bool {
  device = @devices.get(id) else return false
  entry = @history.get((id, device.last_flash)) else return false
  entry.outcome is :detached and entry.flash.has_same_progress(flash)
}

fn loses_no_flash(before: State, after: State) -> Bool {
  after.devices.all_changes(before.devices, (id, was, now) => {
    device = was else return true
    :flashing(flash) = device.activity else return true
    after.history.has((id, device.last_flash))
      or (now is some(later)
        and later.last_flash == device.last_flash
        and later.activity is :flashing(later_flash)
        and is_same_or_further_along(later_flash, flash))
  })
}

// True if `later` is the same flash as `earlier`, and has lost nothing that it had accepted.
fn is_same_or_further_along(later: Flash, earlier: Flash) -> Bool {
  later == earlier
    or (later.image == earlier.image
      and later.started == earlier.started
      and later.chunks > earlier.chunks
      and later.received > earlier.received)
}

fn records_chunk_times(before: State, after: State, time: Moment) -> Bool {
  is_true_in_progress = after.devices.all_changes(before.devices, (_, was, now) => {
    device = now else return true
    :flashing(flash) = device.activity else return true
    has_true_last_chunk(flash, was, time)
  })

  is_true_in_history = after.history.all_changes(before.history, ((id, _), _, now) => {
    entry = now else return true
    has_true_last_chunk(entry.flash, before.devices.get(id), time)
  })

  is_true_in_progress and is_true_in_history
}

// True if `flash` has the `last_chunk` that it should, when it's saved at `time` for a device that
// was `earlier`.
fn has_true_last_chunk(flash: Flash, earlier: Device?, time: Moment) -> Bool {
  if earlier?.activity is some(:flashing(was)) {
    flash.last_chunk == if flash.chunks > was.chunks { some(time) } else { was.last_chunk }
  } else {
    flash.last_chunk is none
  }
}

// ## The history

fn adds_only_true_entries(before: State, after: State, time: Moment) -> Bool {
  after.history.all_changes(before.history, ((id, number), was, now) => {
    if was is not none { return true }  // `keeps_old_entries` refuses these.
    now is some(entry)
      and before.devices.get(id) is some(earlier)
      and after.devices.get(id) is some(later)
      and number == earlier.last_flash
      and entry.ended == time
      and after.describes(entry, earlier, later)
  })
}

// True if the device `earlier` had a flash in progress, which ended as `entry` says and left it as
// `later`.
fn State.describes(self, entry: EndedFlash, earlier: Device, later: Device) -> Bool {
  :flashing(flash) = earlier.activity else return false
  is_idle = later.activity is :idle
  is_right_outcome = match entry.outcome {
    :verified => is_idle and entry.flash.is_complete() and entry.flash.matches_checksum()
    :checksum_mismatch =>
      is_idle and entry.flash.is_complete() and not entry.flash.matches_checksum()
    :detached => later.activity is :detached and entry.flash == flash
    :canceled => is_idle and entry.flash == flash
    :withdrawn => is_idle and entry.flash == flash and @is_withdrawn(earlier.model, flash.image)
  }

  is_right_outcome
    and is_same_or_further_along(entry.flash, flash)
    and entry.previous == earlier.image
}

fn keeps_old_entries(before: State, after: State) -> Bool {
  after.history.all_old_rows(before.history, _ => false)
}

// ## Releases

fn only_publishes_or_withdraws(before: State, after: State, time: Moment) -> Bool {
  after.releases.all_changes(before.releases, (_, was, now) => {
    release = now else return false
    earlier = was else return release.published == time and release.withdrawn is none
    earlier.withdrawn is none and release == Release { ..earlier, withdrawn: time }
  })
}

fn starts_only_released_images(before: State, after: State) -> Bool {
  after.devices.all_changes(before.devices, (_, was, now) => {
    device = now else return true
    :flashing(flash) = device.activity else return true
    was?.activity is some(:flashing(_))
      or after.releases.count_under(device.model) == 0
      or after.exact_release(device.model, flash.image) is not none
  })
}

// This is kept apart from `release_of`, which it checks.
fn State.exact_release(self, model: Name, image: Image) -> Release? {
  release = try @releases.get((model, image.version))
  if release.size == image.size and release.sha256 == image.sha256 { release } else { none }
}

fn stops_withdrawn_flashes(before: State, after: State) -> Bool {
  none_started = after.devices.all_changes(before.devices, (_, _, now) => {
    device = now else return true
    not after.is_flashing_withdrawn(device)
  })

  none_left = after.releases.all_changes(before.releases, (_, _, now) => {
    now?.withdrawn is none or not after.finds_withdrawn_flash()
  })

  none_finished = after.history.all_changes(before.history, ((id, _), _, now) => {
    entry = now else return true
    device = after.devices.get(id) else return true
    entry.outcome is :withdrawn or not after.is_withdrawn(device.model, entry.flash.image)
  })

  none_started and none_left and none_finished
}

// This reads the whole bus, so the rule asks it only of a withdrawal.
fn State.finds_withdrawn_flash(self) -> Bool {
  claim result == not @has_no_withdrawn_flash()

  @devices.all().to_list().any(((_, device)) => @is_flashing_withdrawn(device))
}

fn State.is_flashing_withdrawn(self, device: Device) -> Bool {
  device.activity is :flashing(flash) and @is_withdrawn(device.model, flash.image)
}

fn State.is_withdrawn(self, model: Name, image: Image) -> Bool {
  @exact_release(model, image) is some(release) and release.withdrawn is not none
}

// ## Open pages

fn announces_device_changes(before: State, after: State) -> Bool {
  after.devices.all_changes(before.devices, (id, _, _) => {
    after.revision(id) > before.revision(id)
      and after.revision(whole_bus) > before.revision(whole_bus)
  })
}

fn announces_release_changes(before: State, after: State) -> Bool {
  after.releases.all_changes(before.releases, ((model, _), _, _) => {
    after.model_revision(model) > before.model_revision(model)
      and after.revision(whole_bus) > before.revision(whole_bus)
  })
}
