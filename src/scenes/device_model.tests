// Compares the server with a plain model of one device, over generated steps.
import json
import server/scenarios { Reply, power_loss, start }
import ../helpers { image_of }
import ../main { with_server }
import ./client {
  continue_flash, device, install, is_refused, post, register, send_chunk, show_flash, start_flash,
}

with scenarios

type Fault = intact | corrupt | wrong_number | gap | overlap | other_flash
type ChunkSize = Int where 0 <= it <= 5
type WhichFlash = previous | latest | next

type Step =
  | begin
  | send(ChunkSize, Fault)
  | send_well(ChunkSize)
  | cancel
  | unplug
  | plug
  | continue_flash(WhichFlash)
  | replug_and_continue
  | crash

// One device as the spec describes it. It keeps the bytes, and compares them in place of a hash.
data Model {
  is_attached: Bool = true,
  installed: Int? = none,      // the version of the last flash that was verified
  version: Int = 0,            // that of the latest flash
  chunks: List<Text>? = none,  // those of the flash in progress
  history: List<ModelEntry> = [],
}

data ModelEntry { outcome: Text, version: Int, chunks: List<Text> }

const firmware = "abcd"

fn Model.flash_number(self) -> Int { @history.size + 1 }

fn Model.end_flash(edit self, outcome: Str) {
  chunks = @chunks else return
  if outcome == "verified" { @installed = @version }
  @history.push(ModelEntry { outcome, version: @version, chunks })
  @chunks = none
}

fn Model.send(edit self, size: ChunkSize, fault: Fault) {
  chunks: List<Text> = @chunks else []
  sent = chunks.join("")
  source = if fault is :corrupt { "x".repeat(9) } else { "{firmware}extra" }
  bytes = source[sent.size..sent.size + size]
  reply = send_chunk(
    "v1",
    @flash_number() + if fault is :other_flash { 1 } else { 0 },
    chunks.size + if fault is :wrong_number { 1 } else { 0 },
    sent.size + match fault {
      :gap => 1
      :overlap => -1
      else => 0
    },
    bytes,
  )

  is_due = @chunks is not none and fault is :intact | :corrupt
  if not is_due or size == 0 or sent.size + size > firmware.size {
    is_malformed = (fault is :overlap and sent.is_empty()) or (is_due and size == 0)
    expect reply.status() == if is_malformed { 400 } else { 409 }
    return
  }

  expect reply.status() == 200
  @chunks = chunks + [bytes]
  if sent.size + size == firmware.size {
    @end_flash(if sent + bytes == firmware { "verified" } else { "checksum_mismatch" })
  }
}

fn Model.continue_flash(edit self, which: WhichFlash) {
  latest = if @chunks is none { @history.size } else { @flash_number() }
  number = latest + match which {
    :previous => -1
    :latest => 0
    :next => 1
  }

  reply = continue_flash("v1", number)
  if not (1 <= number <= latest) {
    expect reply.status() == 404
  } else if not @is_attached {
    expect is_refused(reply, "detached")
  } else if @chunks is not none {
    expect is_refused(reply, "already_flashing")
  } else if number != latest or @history[number - 1].outcome != "detached" {
    expect is_refused(reply, "cannot_continue")
  } else {
    expect reply.status() == 201
    @chunks = @history[number - 1].chunks
  }
}

// Takes a step on both the model and the server. Flash n is of version n, to tell images apart,
// unless it continues another.
fn Model.take_step(edit self, step: Step) {
  match step {
    :begin => {
      may_start = @is_attached and @chunks is none
      status = start_flash("v1", image_of(firmware, "{@flash_number()}.0.0")).status()
      expect status == if may_start { 201 } else { 409 }
      if may_start {
        @chunks = List<Text>()
        @version = @flash_number()
      }
    }
    :send(size, fault) => @send(size, fault)
    :send_well(size) => @send(size, :intact)
    :cancel => {
      status = post("v1", "flashes/{@flash_number()}/cancel").status()
      expect status == if @chunks is none { 409 } else { 200 }
      @end_flash("canceled")
    }
    :unplug => {
      expect post("v1", "detach").status() == 200
      @end_flash("detached")
      @is_attached = false
    }
    :plug => {
      expect post("v1", "attach").status() == 200
      @is_attached = true
    }
    :continue_flash(which) => @continue_flash(which)
    :replug_and_continue => {
      for part in [Step.unplug, :plug, :continue_flash(:latest)] { @take_step(part) }
    }
    :crash => {
      power_loss()
      start([])
    }
  }
}

// Expects the flash whose fields begin with `prefix` to have this number, version and chunks.
fn expect_flash(reply: Reply, prefix: Str, number: Int, version: Int, chunks: [Text]) {
  expect reply.int_at("{prefix}number") == number
  expect reply.json_at("{prefix}image") == json.encode(image_of(firmware, "{version}.0.0"))
  expect reply.int_at("{prefix}chunks") == chunks.size
  expect reply.int_at("{prefix}received") == chunks.join("").size
}

fn Model.expect_server_agrees(self) {
  shown = device("v1")
  expect shown.text_at("id") == "v1" and shown.text_at("model") == "valve"
  expect shown.json_at("image")
    == if @installed is some(n) { json.encode(image_of(firmware, "{n}.0.0")) } else { "null" }
  if @chunks is some(chunks) {
    expect shown.text_at("status") == "flashing"
    expect_flash(shown, "flash.", @flash_number(), @version, chunks)
  } else {
    expect shown.json_at("flash") == "null"
    expect shown.text_at("status") == if @is_attached { "idle" } else { "detached" }
  }

  for index, entry in @history {
    ended = show_flash("v1", index + 1)
    expect ended.text_at("outcome") == entry.outcome
    expect_flash(ended, "", index + 1, entry.version, entry.chunks)
  }
}

test "the server agrees with a plain model" (steps: List<Step>) {
  set_time_limit(120s)
  with_server(() => {
    _ = register("v1")
    var model = Model {}

    // This one is on the same flash number as v1 will be, and nothing may happen to it.
    _ = register("v10")
    install("v10", "firmware", "7.0.0")
    _ = start_flash("v10", image_of(firmware, "8.0.0"))
    bystander = copy device("v10").body

    // Start in the middle of a second flash, so that even a short run has something to roll back.
    opening: List<Step> = [:begin, :send_well(4), :begin, :send_well(2)]
    for step in opening + steps {
      model.take_step(step)
      model.expect_server_agrees()
    }

    expect device("v10").body == bystander
  })
}
