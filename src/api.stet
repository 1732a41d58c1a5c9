// The JSON routes, which a technician's tools and the simulated bus call.
import error
import json { Json }
import server/http { Anyone, Created, NoLimit, Reply, Request, Response }
import server/rules
import server/verbs { Verbs }
import ./device { Device, DeviceRefusal, EndedFlash, Name, Outcome }
import ./flash { Chunk, ChunkRefusal, Flash }
import ./image { Image, Version }
import ./release { Release, ReleaseRefusal, check_flashable, highest_first, target_of }
import ./state { database, State }
import ./survey { Standing, survey }

const max_chunk_size = 1 << 20

pub fn add_routes(edit router: http.Router<()>) {
  router.read("GET /api/devices", list_devices)
  router.write("POST /api/devices", register)
  router.read("GET /api/devices/:id", show_device)
  router.write("POST /api/devices/:id/attach", attach)
  router.write("POST /api/devices/:id/detach", detach)
  router.write("POST /api/devices/:id/flashes", start_flash)
  router.read("GET /api/devices/:id/flashes/:flash", show_flash)
  router.write("POST /api/devices/:id/flashes/:flash/cancel", cancel_flash)
  router.write("POST /api/devices/:id/flashes/:flash/continue", continue_flash)
  router.with(http.Options { max_body: max_chunk_size }, group => {
    group.write("PUT /api/devices/:id/flashes/:flash/chunks/:number", receive_chunk)
  })

  router.read("GET /api/models/:model/releases", list_releases)
  router.write("POST /api/models/:model/releases", publish)

  // Rolling back a full bus can take longer than the usual 250 ms, and it can't be done in parts.
  router.with(http.Options { cpu: 10s }, group => {
    group.write("POST /api/models/:model/releases/:version/withdraw", withdraw)
  })
}

// flash.sh and publish.sh match DeviceReply, FlashReply and ReleaseReply against shell patterns. So
// moving a field in one of those, or adding one, can break them. Here, `flash` has to come last.
data DeviceReply { id: Text, model: Text, status: Text, image: Image?, flash: FlashReply? }
DeviceReply is Json { writes_null = true }

fn device_reply(id: Str, device: Device) -> DeviceReply {
  (status, flash) = match device.activity {
    :detached => ("detached", none)
    :idle => ("idle", none)
    :flashing(flash) => ("flashing", some(flash_reply(device.last_flash, flash)))
  }

  DeviceReply { id, model: device.model, status, image: device.image, flash }
}

// `chunks` and `received` are also the next chunk's number and offset. flash.sh depends on the
// order of these fields.
data FlashReply {
  number: Int,
  image: Image,
  chunks: Int,
  received: Int,
  started: Moment,
  last_chunk: Moment?,
  ended: Moment? = none,
  outcome: Outcome? = none,
}

FlashReply is Json { writes_null = true }

fn flash_reply(number: Int, flash: Flash) -> FlashReply {
  FlashReply {
    number,
    image: flash.image,
    chunks: flash.chunks,
    received: flash.received,
    started: flash.started,
    last_chunk: flash.last_chunk,
  }
}

fn ended_flash_reply(number: Int, entry: EndedFlash) -> FlashReply {
  FlashReply { ..flash_reply(number, entry.flash), ended: entry.ended, outcome: entry.outcome }
}

// Looks up a flash, whether it's in progress or has ended.
fn find_flash(state: State, id: Name, number: Int) -> FlashReply {
  device = state.device(id)
  if device.activity is :flashing(flash) and number == device.last_flash {
    return flash_reply(number, flash)
  }

  ended_flash_reply(number, error.found(state.history.get((id, number))))
}

data StandingReply { device: DeviceReply, newest: Version?, is_old: Bool, standing: Standing }
StandingReply is Json { writes_null = true }

data BusReply is Json { devices: List<StandingReply> }

data Filter is http.Query { only_old: Bool = false }

fn list_devices(_: Anyone, request: Request, filter: Filter) -> BusReply {
  database.read(request, state => {
    bus = survey(state.devices.all().to_list(), state.releases)
    devices = bus.filter(it => it.is_old() or not filter.only_old).map(it => {
      StandingReply {
        device: device_reply(it.id, it.device),
        newest: it.newest,
        is_old: it.is_old(),
        standing: it.standing,
      }
    })

    BusReply { devices }
  })
}

data NewDevice is Json { id: Name, model: Name }

fn register(_: Anyone<NoLimit>, request: Request, new: NewDevice) -> Response {
  database.write(request, rules.no_caller(), (state, _) => {
    if state.devices.has(new.id) {
      fail error.conflict("a device has that id", code: "id_taken")
    }

    device = Device(new.model)
    state.save_device(new.id, device, none)
    Created(device_reply(new.id, device)).respond()
  })
}

fn show_device(_: Anyone, request: Request, id: Name) -> DeviceReply {
  database.read(request, state => device_reply(id, state.device(id)))
}

fn attach(_: Anyone<NoLimit>, request: Request, id: Name) -> Response {
  database.write(request, rules.no_caller(), (state, _) => {
    var device = state.device(id)
    device.attach()
    state.save_device(id, device, none)
    http.json_of(200, device_reply(id, device))
  })
}

fn detach(_: Anyone<NoLimit>, request: Request, id: Name) -> Response {
  database.write(request, rules.no_caller(), (state, tx) => {
    http.json_of(200, record_detach(edit state, id, tx.now))
  }) catch error.Error { status: 507, .. } {
    http.json_of(200, detach_from_reserve(id))
  }
}

// The device is gone whether or not there's room to say so. This is a `change`, since a `write`
// would also save the request's idempotency key, and enough of those would use up the reserve.
fn detach_from_reserve(id: Name) -> DeviceReply {
  database.change(rules.no_caller(), (state, tx) => {
    tx.allow_when_full()
    record_detach(edit state, id, tx.now)
  })
}

fn record_detach(edit state: State, id: Name, now: Moment) -> DeviceReply {
  var device = state.device(id)
  ended = device.detach(now)
  state.save_device(id, device, ended)
  device_reply(id, device)
}

fn start_flash(_: Anyone<NoLimit>, request: Request, id: Name, image: Image) -> Response {
  database.write(request, rules.no_caller(), (state, tx) => {
    var device = state.device(id)
    device.start_flash(image, tx.now) catch refusal { fail device_error(refusal) }
    save_new_flash(edit state, id, device, image)
  })
}

fn continue_flash(_: Anyone<NoLimit>, request: Request, id: Name, flash: Size) -> Response {
  database.write(request, rules.no_caller(), (state, tx) => {
    image = find_flash(state, id, flash).image  // A 404 comes before any refusal.
    var device = state.device(id)
    ended = state.history.get((id, flash))
    device.continue_flash(flash, ended, tx.now) catch refusal { fail device_error(refusal) }
    save_new_flash(edit state, id, device, image)
  })
}

// Saves a device that has just started a flash of `image`, if its model's releases allow that. So
// the device's own refusals come first.
fn save_new_flash(edit state: State, id: Name, device: Device, image: Image) -> Response {
  check_flashable(state.releases, device.model, image) catch refusal { fail release_error(refusal) }
  state.save_device(id, device, none)
  Created(find_flash(state, id, device.last_flash)).respond()
}

fn show_flash(_: Anyone, request: Request, id: Name, flash: Size) -> FlashReply {
  database.read(request, state => find_flash(state, id, flash))
}

data Position is http.Query { offset: Size }

fn receive_chunk(
  _: Anyone<NoLimit>,
  request: Request,
  id: Name,
  flash: Size,
  number: Size,
  position: Position,
  body: http.Body,
) -> Response {
  chunk = Chunk { number, offset: position.offset, bytes: body.bytes }
  database.write(request, rules.no_caller(), (state, tx) => {
    var device = state.device(id)
    ended = device.receive(flash, chunk, tx.now) catch e {
      fail match e {
        DeviceRefusal(refusal) => device_error(refusal)
        ChunkRefusal(refusal) => chunk_error(refusal)
      }
    }

    state.save_device(id, device, ended)

    // A wrong checksum gets 200 too. The chunk was accepted, and a 4xx would undo the rollback.
    http.json_of(200, find_flash(state, id, flash))
  })
}

fn cancel_flash(_: Anyone<NoLimit>, request: Request, id: Name, flash: Size) -> Response {
  database.write(request, rules.no_caller(), (state, tx) => {
    var device = state.device(id)
    ended = device.cancel_flash(flash, tx.now) catch refusal { fail device_error(refusal) }
    state.save_device(id, device, ended)
    http.json_of(200, ended_flash_reply(flash, ended))
  })
}

// publish.sh depends on the order of these fields.
data ReleaseReply { model: Text, image: Image, published: Moment, withdrawn: Moment? }
ReleaseReply is Json { writes_null = true }

fn release_reply(model: Str, version: Version, release: Release) -> ReleaseReply {
  ReleaseReply {
    model,
    image: release.image(version),
    published: release.published,
    withdrawn: release.withdrawn,
  }
}

data ReleasesReply { target: Version?, releases: List<ReleaseReply> }
ReleasesReply is Json { writes_null = true }

fn list_releases(_: Anyone, request: Request, model: Name) -> ReleasesReply {
  database.read(request, state => {
    releases = highest_first(state.releases, model)
    ReleasesReply {
      target: target_of(state.releases, model),
      releases: releases.map(((version, release)) => release_reply(model, version, release)),
    }
  })
}

fn publish(_: Anyone<NoLimit>, request: Request, model: Name, image: Image) -> Response {
  database.write(request, rules.no_caller(), (state, tx) => {
    release = state.publish(model, image, tx.now) catch refusal { fail release_error(refusal) }
    Created(release_reply(model, image.version, release)).respond()
  })
}

fn withdraw(_: Anyone<NoLimit>, request: Request, model: Name, version: Version) -> Response {
  database.write(request, rules.no_caller(), (state, tx) => {
    release = state.withdraw(model, version, tx.now)
    http.json_of(200, release_reply(model, version, release))
  })
}

fn device_error(refusal: DeviceRefusal) -> error.Error {
  match refusal {
    :detached => error.conflict("the device is detached", code: "detached")
    :already_flashing => error.conflict("a flash is already in progress", code: "already_flashing")
    :not_in_progress => error.conflict("that flash isn't in progress", code: "not_in_progress")
    :cannot_continue => error.conflict(
      "that flash isn't the latest, or wasn't cut off by a detach",
      code: "cannot_continue",
    )
  }
}

fn release_error(refusal: ReleaseRefusal) -> error.Error {
  match refusal {
    :version_taken =>
      error.conflict("the model has a release with that version", code: "version_taken")
    :not_released =>
      error.conflict("that image isn't a release of this model", code: "not_released")
    :withdrawn => error.conflict("that release has been withdrawn", code: "withdrawn")
  }
}

fn chunk_error(refusal: ChunkRefusal) -> error.Error {
  match refusal {
    :out_of_order(number, offset) =>
      error.conflict("the next chunk is number {number}, at offset {offset}", code: "out_of_order")
    :empty => error.bad_request("a chunk can't be empty", code: "empty_chunk")
    :past_end => error.conflict("the chunk runs past the image's declared size", code: "past_end")
  }
}
