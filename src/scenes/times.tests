// When a flash started, when it took its latest chunk, and when it ended.
import server/scenarios { anonymous, move_clock, power_loss, start }
import ../helpers { image_of }
import ../main { with_server }
import ./client { device, is_refused, page, post, register, send_chunk, show_flash, start_flash }
import ./setups { half_flash }

with scenarios

test "the API and the page say when a flash started, and when and how it ended" {
  with_server(() => {
    half_flash()
    move_clock(90m)
    (outcome, received, result) = each(
      ("verified", 4, "Updated from 1.0.0"),
      ("checksum_mismatch", 4, "Rolled back to 1.0.0: wrong checksum"),
      ("detached", 2, "Rolled back to 1.0.0: detached"),
      ("canceled", 2, "Rolled back to 1.0.0: canceled"),
    )

    _ = match outcome {
      "verified" => send_chunk("v1", 2, 1, 2, "cd")
      "checksum_mismatch" => send_chunk("v1", 2, 1, 2, "cx")
      "detached" => post("v1", "detach")
      else => post("v1", "flashes/2/cancel")
    }

    move_clock(1h)
    flash = show_flash("v1", 2)
    expect flash.text_at("started").starts_with("2027-03-01T09:00:00.")
    expect flash.text_at("ended").starts_with("2027-03-01T10:30:00.")

    row = page("/devices/v1").split_text("<tr>").get(2) else ""  // the first below the headings
    expect row.starts_with("<td>2</td><td>2027-03-01 10:30:00 UTC</td><td>2.0.0</td>")
    expect row.contains("<td>{received} of 4 bytes</td>") and row.contains(">{result}<")
  })
}

// The `last_chunk` of v1's first flash, as JSON, which each route that shows it has to agree on.
fn last_chunk() -> Text {
  time = show_flash("v1", 1).json_at("last_chunk")
  if device("v1").text_at("status") == "flashing" {
    expect device("v1").json_at("flash.last_chunk") == time
    expect anonymous().get("/api/devices").json_at("devices.0.device.flash.last_chunk") == time
  }

  time
}

test "last_chunk is the time of the latest chunk that was accepted, and nothing else moves it" {
  with_server(() => {
    _ = register("v1")
    expect start_flash("v1", image_of("abcdefghij", "1.0.0")).json_at("last_chunk") == "null"
    expect last_chunk() == "null"

    move_clock(1h)
    client = anonymous().with_header("idempotency-key", "k")
    path = "/api/devices/v1/flashes/1/chunks/0?offset=0"
    first = client.call_with_bytes("PUT", path, "abc")
    expect first.text_at("last_chunk").starts_with("2027-03-01T10:00:00.")
    time = first.json_at("last_chunk")
    expect last_chunk() == time

    move_clock(1m)
    expect client.call_with_bytes("PUT", path, "abc").body == first.body and last_chunk() == time
    expect is_refused(send_chunk("v1", 1, 1, 4, "e"), "out_of_order") and last_chunk() == time
    expect is_refused(send_chunk("v1", 1, 1, 3, "defghijk"), "past_end") and last_chunk() == time
    expect send_chunk("v1", 1, 1, 3, "").status() == 400 and last_chunk() == time
    power_loss()
    start([])
    expect last_chunk() == time

    if each(true, false) {
      expect post("v1", "detach").status() == 200
    } else {
      expect post("v1", "flashes/1/cancel").json_at("last_chunk") == time
    }

    expect last_chunk() == time
    _ = post("v1", "attach")
    expect start_flash("v1", image_of("abcdefghij", "1.0.0")).json_at("last_chunk") == "null"
  })
}

test "each chunk moves last_chunk, even one that ends its flash" {
  with_server(() => {
    half_flash()
    move_clock(90m)
    time = send_chunk("v1", 2, 1, 2, each("c", "cd", "cx").bytes).text_at("last_chunk")
    expect time.starts_with("2027-03-01T10:30:00.")
    move_clock(1h)
    expect show_flash("v1", 2).text_at("last_chunk") == time
  })
}

test "both pages show the time of a flash's latest chunk, while it has one and is in progress" {
  with_server(() => {
    _ = register("v1")
    _ = start_flash("v1", image_of("abcd", "1.0.0"))
    expect page("/").contains("<td>Flashing 1.0.0: 0%</td>")
    expect page("/devices/v1").contains("<p>0%: 0 of 4 bytes, in 0 chunks</p>")

    for offset in 0..2 {
      move_clock(1h)
      _ = send_chunk("v1", 1, offset, offset, "a")
    }

    move_clock(1m)
    note = "last chunk at 2027-03-01 11:00:00 UTC"
    expect page("/").contains("<td>Flashing 1.0.0: 50%, {note}</td>")
    expect page("/devices/v1").contains("<p>50%: 2 of 4 bytes, in 2 chunks, {note}</p>")

    _ = post("v1", "detach")
    expect not page("/").contains("last chunk") and not page("/devices/v1").contains("last chunk")
  })
}
