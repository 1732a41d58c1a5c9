// How the scenes call the API and read the pages.
import json
import server/scenarios { OpenStream, Reply, anonymous }
import ../helpers { image_of }
import ../image { Image }

pub fn register(id: Str, model: Str = "valve") -> Reply {
  anonymous().post("/api/devices", json.object().put("id", id).put("model", model).finish())
}

pub fn device(id: Str) -> Reply { anonymous().get("/api/devices/{id}") }

// `action` is a path below the device's, such as "detach".
pub fn post(id: Str, action: Str) -> Reply { anonymous().post("/api/devices/{id}/{action}", "") }

pub fn post_with_key(id: Str, action: Str, key: Str) -> Reply {
  anonymous().with_header("idempotency-key", key).post("/api/devices/{id}/{action}", "")
}

pub fn start_flash(id: Str, image: Image) -> Reply {
  anonymous().post("/api/devices/{id}/flashes", json.encode(image))
}

pub fn show_flash(id: Str, flash: Int) -> Reply {
  anonymous().get("/api/devices/{id}/flashes/{flash}")
}

pub fn continue_flash(id: Str, flash: Int) -> Reply { post(id, "flashes/{flash}/continue") }

pub fn send_chunk(id: Str, flash: Int, number: Int, offset: Int, bytes: [u8]) -> Reply {
  path = "/api/devices/{id}/flashes/{flash}/chunks/{number}?offset={offset}"
  anonymous().call_with_bytes("PUT", path, bytes)
}

// Starts a flash of this file, and sends its first `count` bytes.
pub fn begin(id: Str, file: Str, version: Str, count: Int) {
  flash = start_flash(id, image_of(file, version)).int_at("number")
  if count > 0 {
    expect send_chunk(id, flash, 0, 0, file[..count]).status() == 200
  }
}

// Sends the rest of this file to the flash in progress, which has to verify. Returns its number.
pub fn finish(id: Str, file: Str) -> Int {
  shown = device(id)
  (flash, offset) = (shown.int_at("flash.number"), shown.int_at("flash.received"))
  reply = send_chunk(id, flash, shown.int_at("flash.chunks"), offset, file[offset..])
  expect reply.text_at("outcome") == "verified"
  flash
}

pub fn install(id: Str, file: Str, version: Str) {
  begin(id, file, version, 0)
  _ = finish(id, file)
}

pub fn publish(model: Str, file: Str, version: Str) -> Reply {
  anonymous().post("/api/models/{model}/releases", json.encode(image_of(file, version)))
}

pub fn withdraw(model: Str, version: Str) -> Reply {
  anonymous().post("/api/models/{model}/releases/{version}/withdraw", "")
}

pub fn releases(model: Str) -> Reply { anonymous().get("/api/models/{model}/releases") }

pub fn is_refused(reply: Reply, code: Str) -> Bool {
  reply.status() == 409 and reply.text_at("error") == code
}

pub fn is_on(id: Str, file: Str, version: Str) -> Bool {
  device(id).json_at("image") == json.encode(image_of(file, version))
}

// The HTML at this path.
pub fn page(path: Str) -> Text {
  reply = anonymous().get(path)
  expect reply.status() == 200
  copy reply.body
}

// The row of this page that has a cell or a link which says `name`.
pub fn table_row(path: Str, name: Str) -> Text {
  html = page(path)
  html.split_text("<tr>").first_where(row => row.contains(">{name}<")) else panic("there's no row")
}

// The text of each cell in a release's row of its model's page.
pub fn release_cells(model: Str, version: Str) -> List<Text> {
  row = table_row("/models/{model}", version)
  cells = row.split_text("<td>").list()[1..]
  cells.map(cell => cell.cut_text("</td>").0.split('<').map(it => it.cut('>').1 else it).join(""))
}

// True if this stream tells its page to refresh.
pub fn is_told(live: OpenStream) -> Bool { not live.read_for(2s).is_empty() }

// Expects the list of devices to give this one this standing, and its pages to say `words`.
pub fn expect_standing(id: Str, standing: Str, words: Str) {
  list = anonymous().get("/api/devices")
  ids = List.filled_by(list.int_at("devices.size"), at => list.text_at("devices.{at}.device.id"))
  at = ids.find(id) else panic("it isn't listed")
  is_old = standing != "up_to_date"
  expect list.text_at("devices.{at}.standing") == standing
  expect list.json_at("devices.{at}.is_old") == "{is_old}"
  expect anonymous().get("/api/devices?only_old=true").body.contains("\"{id}\"") == is_old
  if is_old {
    newest = words.cut_text(": newest is ").1
    expect list.json_at("devices.{at}.newest") == (newest.map(it => json.quote(it)) else "null")
  }

  expect table_row("/", id).contains(">{words}</span>")
  is_released = releases(device(id).text_at("model")).int_at("releases.size") > 0
  expect page("/devices/{id}").contains(">{words}</span>") == is_released
}
