// What each page shows, and when it's told to refresh.
import server/scenarios { anonymous, move_clock }
import ../helpers { image_of }
import ../main { with_server }
import ./client {
  begin, finish, install, is_told, page, post, publish, register, release_cells, send_chunk,
  start_flash, withdraw,
}
import ./setups {
  file_a, file_b, file_x, half_flash, mix_up_valves, publish_a_and_b, with_bus, with_valve,
}

with scenarios

// The address of the link that has this label.
fn link(html: Str, label: Str) -> Text {
  before = html.cut_text("'>{label}</a>").0
  before.cut_last('\'').1?.replace("&amp;", "&") else panic("there's no such link")
}

test "a device's page shows its image, its progress, and its updates and rollbacks" {
  with_server(() => {
    half_flash()
    during = page("/devices/v1")
    expect during.contains("<strong>1.0.0</strong>, 8 bytes, verified")
    expect during.contains("Flash 2, to <strong>2.0.0</strong>, started 2027-03-01 09:00:00 UTC")
    expect during.contains("50%: 2 of 4 bytes, in 1 chunk")
    expect during.contains("Updated from no firmware")

    _ = post("v1", "detach")
    after = page("/devices/v1")
    expect after.contains(">valve</a>, detached") and not after.contains("<progress")
    expect after.contains("<strong>1.0.0</strong>, 8 bytes, verified")
    expect after.contains("Rolled back to 1.0.0: detached")
    expect anonymous().get("/devices/v2").status() == 404
  })
}

test "progress is rounded down, and a size has its commas and its plural" {
  with_valve(() => {
    file = "x".repeat(1000)
    begin("valve-1", file, "1.0.0", 999)
    expect page("/devices/valve-1").contains(">99%: 999 of 1,000 bytes, in 1 chunk,")
    expect page("/").contains(">Flashing 1.0.0: 99%,")

    _ = finish("valve-1", file)
    install("valve-1", "x", "1.1.0")
    expect page("/devices/valve-1").contains(", 1 byte, verified<")
  })
}

test "a first flash that's rolled back never shows as the device's image" {
  with_server(() => {
    _ = register("v1")
    expect page("/devices/v1").contains("No updates or rollbacks yet.")
    _ = start_flash("v1", image_of("abcd", "1.0.0"))
    _ = send_chunk("v1", 1, 0, 0, "abc")
    expect page("/devices/v1").contains("No image has been verified")

    expect post("v1", "detach").json_at("image") == "null"
    expect page("/devices/v1").contains("No image has been verified")
    expect page("/").contains("<td>no firmware</td>") and page("/").contains("<td>Detached</td>")
  })
}

test "a long history comes in pages, newest first, without another device's" {
  with_server(() => {
    for id in ["v1", "v10"] { _ = register(id) }
    install("v10", "firmware", "99.0.0")
    for major in 1..=51 { install("v1", "firmware", "{major}.0.0") }
    first = page("/devices/v1")
    expect first.count("Updated from") == 50 and first.contains("Updated from 50.0.0")
    second = page(link(first, "Older flashes"))
    expect second.count("Updated from") == 1 and second.contains("Updated from no firmware")
  })
}

test "the bus's page shows who is on old firmware, and is told of changes" {
  with_server(() => {
    expect page("/").contains("0 of 0 devices")
    live = anonymous().stream("/events")
    expect is_told(live) and not is_told(live)

    half_flash()
    _ = register("v2")
    _ = register("p1", "pump")
    install("v2", "firmware", "3.0.0")
    expect is_told(live)

    all = page("/")
    expect all.contains("2 of 3 devices") and all.count("Up to date") == 1
    expect all.contains("Old: newest is 3.0.0</span></td><td>Flashing 2.0.0: 50%")
    expect all.contains(">Missing<")

    behind = page("/?only_old=true")
    expect behind.contains("/devices/v1") and behind.contains("/devices/p1")
    expect not behind.contains("/devices/v2")
  })
}

test "a large bus comes in pages, which keep their filter" {
  with_server(() => {
    for number in 100..303 { _ = register("v{number}") }
    install("v302", "firmware", "1.0.0")
    first = page("/?only_old=true")
    expect first.contains("202 of 203 devices") and first.count("/devices/") == 200
    second = page(link(first, "More devices"))
    expect second.count("/devices/") == 2 and second.contains("/devices/v300")
    expect not second.contains("More devices")
    expect page(link(page("/"), "More devices")).count("/devices/") == 3
  })
}

test "a model's page lists its releases, and counts its devices by their whole image" {
  with_bus(() => {
    install("pump-1", file_b, "1.10.0")
    begin("pump-1", file_a, "1.9.0", 0)
    _ = register("valve-4")
    begin("valve-4", file_x, "1.9.0", 0)
    mix_up_valves()
    published = "2027-03-01 09:00:00 UTC"
    (a, b) = ("{image_of(file_a).sha256}", "{image_of(file_b).sha256}")
    expect release_cells("valve", "1.10.0")
      == ["1.10.0", "6 bytes", b, published, "Target", "1", "0"]
    expect release_cells("valve", "1.9.0") == ["1.9.0", "4 bytes", a, published, "", "0", "0"]
    expect page("/models/valve").cut_text(">1.9.0<").0.contains(">1.10.0<")

    for id in ["valve-1", "valve-2"] { begin(id, file_a, "1.9.0", 1) }
    move_clock(1h)
    _ = withdraw("valve", "1.10.0")
    expect release_cells("valve", "1.10.0")[3..]
      == [published, "Withdrawn at 2027-03-01 10:00:00 UTC", "1", "0"]
    expect release_cells("valve", "1.9.0")[4..] == ["Target", "0", "2"]
  })
}

test "both other pages link to a model's page, which says if there are no releases" {
  with_bus(() => {
    publish_a_and_b()
    for path in ["/", "/devices/pump-1"] { expect link(page(path), "pump") == "/models/pump" }
    for model in ["pump", "fan"] {
      expect page("/models/{model}").contains("There are no releases")
    }

    expect anonymous().get("/models/Valve").status() == 404
  })
}

test "a device's page is told of each change to that device, and of no other" {
  with_server(() => {
    half_flash()
    expect page("/devices/v1").contains(`href="/devices/v1/events"`)
    expect page("/live.js").contains("EventSource")
    live = anonymous().stream("/devices/v1/events")
    expect is_told(live)

    _ = register("v2")
    install("v2", "firmware", "1.0.0")
    expect not is_told(live)

    _ = send_chunk("v1", 2, 1, 2, "c")
    expect is_told(live)
    for action in ["detach", "attach"] {
      _ = post("v1", action)
      expect is_told(live)
    }

    expect anonymous().stream("/devices/v3/events").response.status() == 404
  })
}

test "the bus's page and an idle device's are told of its model's releases" {
  with_bus(() => {
    (bus, valve) = (anonymous().stream("/events"), anonymous().stream("/devices/valve-1/events"))
    pump = anonymous().stream("/devices/pump-1/events")
    expect is_told(bus) and is_told(valve) and is_told(pump)

    _ = publish("valve", file_a, "1.9.0")
    expect is_told(bus) and is_told(valve) and not is_told(pump)
    _ = withdraw("valve", "1.9.0")
    expect is_told(bus) and is_told(valve) and not is_told(pump)
  })
}
