// What's saved, and what's refused, when the disk or memory is full.
import runtime
import server/scenarios {
  StoredRow, main_host, power_loss, set_disk_fault, start, stored_rows, wait,
}
import ../helpers { image_of }
import ../main { with_server }
import ./client {
  continue_flash, device, post, post_with_key, publish, register, start_flash, withdraw,
}
import ./setups { cut_off, file_x, half_flash, is_rolled_back_by_detach, roll_out_b, with_bus }

with scenarios

// Leaves no space but the store's own reserve.
fn fill_disk() {
  wait(5s)  // The store sets its reserve aside soon after it starts.
  main_host().edit_disk(disk => disk.free_bytes = 0)
}

test "a detach is recorded on a full disk, which has no room for a cancel" {
  with_server(() => {
    half_flash()
    fill_disk()
    expect post("v1", "flashes/2/cancel").status() == 507
    expect post("v1", "detach").status() == 200
    power_loss()
    start([])
    expect device("v1").text_at("status") == "detached"
    expect is_rolled_back_by_detach()
  })
}

// If these were saved, a bus that kept reporting one missing device would use up the reserve.
test "a detach of a detached device, or an attach of an attached one, saves nothing" {
  with_server(() => {
    _ = register("v1")
    action = each("detach", "attach")
    first = post("v1", action)
    saved = stored_rows()
    again = post("v1", action)
    expect again.status() == 200 and again.body == first.body
    expect stored_rows() == saved
  })
}

test "repeated detaches with new keys leave a full disk's reserve for a real one" {
  set_time_limit(120s)
  with_server(() => {
    half_flash()
    _ = register("gone")
    _ = post("gone", "detach")
    fill_disk()
    for key in 0..6000 { _ = post_with_key("gone", "detach", "k{key}") }
    expect post("v1", "detach").status() == 200
    expect is_rolled_back_by_detach()
  })
}

type Target = flashing | idle | detached
type Action = detach | attach | cancel
data Call { target: Target, action: Action, has_key: Bool }

// The rows that the library saves for itself, such as idempotency keys and their replies.
fn library_rows() -> List<StoredRow> {
  stored_rows().filter(row => row.table is not "devices" | "history" | "revisions")
}

// A device can be unplugged only once until it's attached, so this bounds what the reserve needs.
test "a full disk's reserve is spent only on devices that become detached" (calls: List<Call>) {
  with_server(() => {
    for target in Target.all { _ = register(target.name) }
    _ = start_flash("flashing", image_of("abcd", "1.0.0"))
    _ = post("detached", "detach")
    fill_disk()
    for index, call in calls {
      id = call.target.name
      action = if call.action is :cancel { "flashes/1/cancel" } else { call.action.name }
      unplugs = call.action is :detach and device(id).text_at("status") != "detached"
      (rows, bookkeeping) = (stored_rows(), library_rows())
      reply = if call.has_key { post_with_key(id, action, "k{index}") } else { post(id, action) }
      if call.action is :detach {
        expect reply.status() == 200 and device(id).text_at("status") == "detached"
      }

      expect library_rows() == bookkeeping
      expect (stored_rows() != rows) == unplugs
    }
  })
}

test "a late copy of a detach gets its first reply, even once the disk is full" {
  with_server(() => {
    _ = register("v1")
    first = post_with_key("v1", "detach", "k")
    _ = post("v1", "attach")
    _ = start_flash("v1", image_of("abcd", "1.0.0"))
    if each(false, true) { fill_disk() }
    expect post_with_key("v1", "detach", "k").body == first.body
    expect device("v1").text_at("status") == "flashing"
  })
}

test "a detach that can't be saved at all is refused, and works once there's room" {
  with_server(() => {
    half_flash()
    before = copy device("v1").body
    is_disk = each(true, false)
    if is_disk { set_disk_fault(:full) } else { runtime.simulate_memory_shortage(true) }
    expect post("v1", "detach").status() == 507
    expect device("v1").body == before

    if is_disk { set_disk_fault(:ok) } else { runtime.simulate_memory_shortage(false) }
    wait(10s)
    expect post("v1", "detach").status() == 200
    expect is_rolled_back_by_detach()
  })
}

test "a publication or a withdrawal doesn't spend a full disk's reserve" {
  with_bus(() => {
    roll_out_b()
    fill_disk()
    saved = stored_rows()
    expect publish("valve", file_x, "2.0.0").status() == 507
    expect withdraw("valve", each("1.9.0", "1.10.0")).status() == 507
    expect stored_rows() == saved
  })
}

test "a continue doesn't spend a full disk's reserve" {
  with_bus(() => {
    cut_off()
    _ = post("valve-1", "attach")
    fill_disk()
    saved = stored_rows()
    expect continue_flash("valve-1", 2).status() == 507 and stored_rows() == saved
  })
}
