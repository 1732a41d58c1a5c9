// A device's page, with its image, any flash in progress and its history.
import markup
import server/http { Anyone, Request, Response }
import server/updates
import server/verbs { Verbs }
import ./device { Activity, Device, EndedFlash, Name, Outcome }
import ./flash { Flash }
import ./image { Image }
import ./layout { bytes, firmware_name, last_chunk_note, model_link, percent_done, verdict, when }
import ./release { Releases, has_releases, target_of }
import ./state { database }
import ./survey { release_standing }

const history_page_size = 50

pub fn add_routes(edit router: http.Router<()>) {
  router.read("GET /devices/:id", show)
  router.stream("GET /devices/:id/events", watch)
}

fn watch(_: Anyone, edit out: http.Stream, request: Request, id: Name) {
  updates.notify_on_change(request, "", edit out, () => {
    state = database.state()
    some((state.revision(id), state.model_revision(state.device(id).model)))
  })
}

data Wanted is http.Query { from: Text = "" }

fn show(_: Anyone, request: Request, id: Name, wanted: Wanted) -> Response {
  content: Html = database.read(request, state => {
    device = state.device(id)
    newest_first = state.history.all().under(id).reversed()
    history = newest_first.page(wanted.from, history_page_size, ((_, number), entry) => {
      some(history_row(number, entry))
    })

    connection = if device.activity is :detached { "detached" } else { "attached" }
    """
      <p><a href="/">All devices</a></p>
      <h1>{id}</h1>
      <p>Model {model_link(device.model)}, {connection}</p>
      {firmware_verdict(device, state.releases)}
      {section("Current image", current_image(device.image))}
      {section("Flash in progress", progress(device))}
      {section("History", history_table(id, history.items, history.next))}
      """
  })

  layout.respond(id, "/devices/{id}/events", content)
}

// live.js matches paragraphs within a section, so one section can grow without disturbing the next.
fn section(heading: Str, content: Html) -> Html { "<section><h2>{heading}</h2>{content}</section>" }

fn firmware_verdict(device: Device, releases: Releases) -> Html {
  if not has_releases(releases, device.model) { return "" }
  target = target_of(releases, device.model)
  "<p>{verdict(release_standing(device, releases, target), target)}</p>"
}

fn current_image(image: Image?) -> Html {
  installed = image else return "<p>No image has been verified on this device.</p>"
  """
    <p><strong>{installed.version.text()}</strong>, {bytes(installed.size)}, verified</p>
    <p>SHA-256 <code>{installed.sha256.text()}</code></p>
    """
}

fn progress(device: Device) -> Html {
  :flashing(flash) = device.activity else return "<p>None.</p>"
  """
    <p>Flash {device.last_flash}, to <strong>{flash.image.version.text()}</strong>, started {when(flash.started)}</p>
    <progress aria-label="Bytes received" value="{flash.received}" max="{flash.image.size}"></progress>
    <p>{percent_done(flash)}%: {amount_received(flash)}, in {flash.chunks.with_noun("chunk", "chunks")}{last_chunk_note(flash)}</p>
    """
}

fn history_table(id: Str, rows: [Html], next: Str?) -> Html {
  if rows.is_empty() { return "<p>No updates or rollbacks yet.</p>" }
  older: Html = if next is some(cursor) {
    "<p><a href='/devices/{id}?from={cursor}'>Older flashes</a></p>"
  } else {
    ""
  }

  """
    <table>
    <tr><th>Flash</th><th>Ended</th><th>Version</th><th>Received</th><th>Result</th></tr>
    {rows}
    </table>
    {older}
    """
}

// live.js tells rows apart by their first cells.
fn history_row(number: Int, entry: EndedFlash) -> Html {
  previous = firmware_name(entry.previous)
  result: Html = match entry.outcome {
    :verified => "<span class='good'>Updated from {previous}</span>"
    :checksum_mismatch => rollback(previous, "wrong checksum")
    :detached => rollback(previous, "detached")
    :canceled => rollback(previous, "canceled")
    :withdrawn => rollback(previous, "release withdrawn")
  }

  """
    <tr><td>{number}</td><td>{when(entry.ended)}</td><td>{entry.flash.image.version.text()}</td>
    <td>{amount_received(entry.flash)}</td><td>{result}</td></tr>
    """
}

fn rollback(restored: Str, reason: Str) -> Html {
  "<span class='warn'>Rolled back to {restored}: {reason}</span>"
}

fn amount_received(flash: Flash) -> Text {
  "{flash.received.with_commas()} of {bytes(flash.image.size)}"
}
