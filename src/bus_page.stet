// The supervisor's page, which shows the whole bus and which devices are on old firmware.
import markup
import server/http { Anyone, Request, Response }
import server/updates
import server/verbs { Verbs }
import ./device { Device }
import ./layout { firmware_name, last_chunk_note, model_link, percent_done, verdict }
import ./state { database, whole_bus }
import ./survey { Finding, survey }

const page_size = 200

pub fn add_routes(edit router: http.Router<()>) {
  router.read("GET /", show)
  router.stream("GET /events", watch)
}

fn watch(_: Anyone, edit out: http.Stream, request: Request) {
  updates.notify_on_change(request, "", edit out, () => some(database.state().revision(whole_bus)))
}

// `from` is the id at which the page starts.
data Wanted is http.Query { only_old: Bool = false, from: Text = "" }

fn show(_: Anyone, request: Request, wanted: Wanted) -> Response {
  content: Html = database.read(request, state => {
    bus = survey(state.devices.all().to_list(), state.releases)
    listed = bus.filter(it => it.id >= wanted.from and (it.is_old() or not wanted.only_old))
    """
      <h1>Devices on the bus</h1>
      <p>Old or missing firmware: {bus.count(it => it.is_old()).with_commas()} of {bus.size.with_noun("device", "devices")}.</p>
      <p><a href="/">All devices</a> · <a href="/?only_old=true">Only old or missing firmware</a></p>
      {device_table(listed, wanted.only_old)}
      """
  })

  layout.respond("Devices on the bus", "/events", content)
}

fn device_table(listed: [Finding], only_old: Bool) -> Html {
  if listed.is_empty() { return "<p>There are no devices to show.</p>" }
  more: Html = if listed.get(page_size) is some(next) {
    filter = if only_old { "true" } else { "false" }
    "<p><a href='/?only_old={filter}&amp;from={next.id}'>More devices</a></p>"
  } else {
    ""
  }

  """
    <table>
    <tr><th>Device</th><th>Model</th><th>Current image</th><th>Firmware</th><th>Status</th></tr>
    {listed.first_items(page_size).map(finding => device_row(finding))}
    </table>
    {more}
    """
}

// live.js tells rows apart by their first cells.
fn device_row(finding: Finding) -> Html {
  device = finding.device
  """
    <tr><td><a href="/devices/{finding.id}">{finding.id}</a></td><td>{model_link(device.model)}</td>
    <td>{firmware_name(device.image)}</td><td>{verdict(finding.standing, finding.newest)}</td><td>{status(device)}</td></tr>
    """
}

fn status(device: Device) -> Text {
  match device.activity {
    :detached => "Detached"
    :idle => "Idle"
    :flashing(flash) =>
      "Flashing {flash.image.version}: {percent_done(flash)}%{last_chunk_note(flash)}"
  }
}
