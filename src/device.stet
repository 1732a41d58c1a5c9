// One device on the bus, and all that can happen to it.
//
// A flash is kept apart from the device's image, and only replaces it once it's verified. So to
// roll back is to drop the flash, and there's no moment at which the image is a partial one.
import server/store
import ./flash { Chunk, Flash }
import ./image { Image }

const name_characters = ascii_set("abcdefghijklmnopqrstuvwxyz0123456789-_")

// A device's id or model. Capitals are refused, so that one name can't be spelled two ways.
pub type Name = Text
  where 1 <= it.size <= 64 and it.bytes.all(byte => name_characters.has(byte)),
    "must be 1 to 64 lower-case letters, digits, - or _"

// There's room for one flash, and none on a device that's detached.
pub type Activity = detached | idle | flashing(Flash)

pub type Device {
  pub readonly model: Name,
  pub readonly image: Image? = none,  // the last one that was verified
  pub readonly activity: Activity = :idle,
  pub readonly last_flash: Size = 0,  // Flashes are numbered from 1, as they start.
}

pub Device is store.Row

// Every outcome but `verified` is a rollback.
pub type Outcome = verified | checksum_mismatch | detached | canceled | withdrawn

// An entry in a device's history. `previous` is the image that it had when the flash started.
pub data EndedFlash { flash: Flash, outcome: Outcome, ended: Moment, previous: Image? }

pub type DeviceRefusal = detached | already_flashing | not_in_progress | cannot_continue

pub fn Device.new(take model: Name) -> Device {
  claim result.model == model
  claim result.image is none and result.activity is :idle and result.last_flash == 0

  Device { model }
}

pub fn Device.attach(edit self) {
  claim if old @activity is :detached {
    self == Device { ..old self, activity: :idle }
  } else {
    self == old self
  }

  if @activity is :detached { @activity = :idle }
}

// Returns the flash that was rolled back, if one was in progress.
pub fn Device.detach(edit self, now: Moment) -> EndedFlash? {
  claim self == Device { ..old self, activity: :detached }
  claim if old @activity is :flashing(flash) {
    result == EndedFlash { flash, outcome: :detached, ended: now, previous: old @image }
  } else {
    result is none
  }

  entry = if @activity is :flashing(flash) { some(@end_flash(flash, :detached, now)) } else { none }
  @activity = :detached
  entry
}

pub fn Device.start_flash(edit self, image: Image, now: Moment) {
  claim succeeds == (old @activity is :idle)
  claim if fails { self == old self }
  claim @image == old @image and @model == old @model
  claim if succeeds {
    @last_flash == old @last_flash + 1
      and @activity is :flashing(flash)
      and flash.image == image
      and flash.started == now
      and flash.chunks == 0
      and flash.last_chunk is none
      and flash.has_received([])
  }

  @check_idle()
  @begin_flash(Flash(image, now))
}

// Starts a new flash where a detach cut off flash `number`. `ended` is that flash's entry in this
// device's history, which it lacks while it's in progress.
pub fn Device.continue_flash(edit self, number: Int, ended: EndedFlash?, now: Moment) {
  claim succeeds
    == (old @activity is :idle and number == old @last_flash and ended?.outcome is some(:detached))
  claim if fails { self == old self }
  claim @image == old @image and @model == old @model
  claim if succeeds and ended is some(entry) {
    @last_flash == old @last_flash + 1
      and @activity is :flashing(flash)
      and flash.is_continuation_of(entry.flash, now)
  }

  @check_idle()
  entry = ended else fail DeviceRefusal.cannot_continue
  if number != @last_flash or entry.outcome is not :detached { fail DeviceRefusal.cannot_continue }
  @begin_flash(entry.flash.continuation(now))
}

// Adds a chunk to flash `number`. If it's the last, the flash ends and is returned.
pub fn Device.receive(edit self, number: Int, chunk: Chunk, now: Moment) -> EndedFlash? {
  claim succeeds
    == (number == old @last_flash
      and old @activity is :flashing(flash)
      and flash.is_next_chunk(chunk))
  claim if fails { self == old self }
  claim @model == old @model and @last_flash == old @last_flash

  // The flash is returned for the history exactly when this chunk reaches the image's end.
  claim if succeeds and old @activity is :flashing(flash) {
    if chunk.offset + chunk.bytes.size == flash.image.size {
      result is some(entry)
        and entry.flash.follows(flash, chunk, now)
        and entry.ended == now
        and entry.previous == old @image
    } else {
      result is none and @activity is :flashing(later) and later.follows(flash, chunk, now)
    }
  }

  // The history's verdict is that of the checksum, over all the bytes that were sent.
  claim every earlier: [u8] {
    if succeeds
        and old @activity is :flashing(flash)
        and flash.has_received(earlier)
        and result is some(entry) {
      if flash.image.sha256.is_of(earlier + chunk.bytes) {
        entry.outcome is :verified
      } else {
        entry.outcome is :checksum_mismatch
      }
    }
  }

  // What becomes of the device, in terms of all the bytes that this flash has been sent.
  claim every earlier: [u8] {
    if succeeds and old @activity is :flashing(flash) and flash.has_received(earlier) {
      @is_result_of(old self, flash.image, earlier + chunk.bytes)
    }
  }

  var flash = @flash_in_progress(number)
  flash.add(chunk, now)
  if not flash.is_complete() {
    @activity = :flashing(flash)
    return none
  }

  @end_flash(flash, if flash.matches_checksum() { :verified } else { :checksum_mismatch }, now)
}

// True if this is what the device `was` should become, once it's been sent `bytes` of `image`.
spec fn Device.is_result_of(self, was: Device, image: Image, bytes: [u8]) -> Bool {
  if bytes.size < image.size {
    @image == was.image
      and @activity is :flashing(flash)
      and flash.image == image
      and flash.has_received(bytes)
  } else if bytes.size == image.size and image.sha256.is_of(bytes) {
    @image == some(image) and @activity is :idle
  } else {
    @image == was.image and @activity is :idle
  }
}

pub fn Device.cancel_flash(edit self, number: Int, now: Moment) -> EndedFlash {
  claim succeeds == (number == old @last_flash and old @activity is :flashing(_))
  claim self == if succeeds { Device { ..old self, activity: :idle } } else { old self }
  claim if succeeds and old @activity is :flashing(flash) {
    result == EndedFlash { flash, outcome: :canceled, ended: now, previous: old @image }
  }

  @end_flash(@flash_in_progress(number), :canceled, now)
}

// Rolls back a flash of this image, whose release has been withdrawn. Returns it, if there was one.
pub fn Device.withdraw(edit self, image: Image, now: Moment) -> EndedFlash? {
  claim if old @activity is :flashing(flash) and flash.image == image {
    self == Device { ..old self, activity: :idle }
      and result == EndedFlash { flash, outcome: :withdrawn, ended: now, previous: old @image }
  } else {
    self == old self and result is none
  }

  :flashing(flash) = @activity else return none
  if flash.image != image { return none }
  @end_flash(flash, :withdrawn, now)
}

// Callers name their flash, so that a late request for an earlier one can't touch this one.
fn Device.flash_in_progress(self, number: Int) -> Flash {
  :flashing(flash) = @activity else fail DeviceRefusal.not_in_progress
  if number != @last_flash { fail DeviceRefusal.not_in_progress }
  flash
}

fn Device.check_idle(self) {
  match @activity {
    :detached => fail DeviceRefusal.detached
    :flashing(_) => fail DeviceRefusal.already_flashing
    :idle => {}
  }
}

fn Device.begin_flash(edit self, flash: Flash) {
  @activity = :flashing(flash)
  @last_flash += 1
}

fn Device.end_flash(edit self, flash: Flash, outcome: Outcome, now: Moment) -> EndedFlash {
  entry = EndedFlash { flash, outcome, ended: now, previous: @image }
  if outcome is :verified { @image = flash.image }
  @activity = :idle
  entry
}
