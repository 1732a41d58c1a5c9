// What's true of the whole store, after any number of changes. The proofs here show that it starts
// out so, and `State.rules` that each change keeps it so. None of this runs.
part of state

pub proof fn new_state_is_valid() {
  claim State {}.has_whole_history() and State {}.has_last_verified_images()
}

// So it's true of a new store, and of one from before there were releases.
pub proof fn nothing_is_withdrawn_without_releases(state: State) {
  claim if state.releases.size() == 0 { state.has_no_withdrawn_flash() }
}

spec fn State.has_no_withdrawn_flash(self) -> Bool {
  every id: Name {
    if @devices.row(id) is some(device) { not @is_flashing_withdrawn(device) }
  }
}

// True if the history has each flash that has started and isn't in progress, and no others.
spec fn State.has_whole_history(self) -> Bool {
  every id: Name, number: Int {
    @ended_flashes(id) >= 0
      and (@history.row((id, number)) is not none) == (1 <= number <= @ended_flashes(id))
  }
}

spec fn State.ended_flashes(self, id: Name) -> Int {
  device = @devices.row(id) else return 0
  if device.activity is :flashing(_) { device.last_flash - 1 } else { device.last_flash }
}

// True if each device is on the last image that its history has as verified, or on none if there's
// no such image.
spec fn State.has_last_verified_images(self) -> Bool {
  every id: Name {
    if @devices.row(id)?.image is some(image) {
      any number: Int {
        @verified_image(id, number) == some(image) and every later: Int {
          if later > number { @verified_image(id, later) is none }
        }
      }
    } else {
      every number: Int { @verified_image(id, number) is none }
    }
  }
}

spec fn State.verified_image(self, id: Name, number: Int) -> Image? {
  entry = @history.row((id, number)) else return none
  if entry.outcome is :verified { entry.flash.image } else { none }
}
