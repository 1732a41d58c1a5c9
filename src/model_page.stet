// A model's page, on which a supervisor follows the rollout of its releases.
import markup
import server/http { Anyone, Request, Response }
import server/verbs { Verbs }
import ./device { Name }
import ./image { Image, Version }
import ./layout { bytes, when }
import ./release { Release, highest_first, target_of }
import ./state { database, State }

pub fn add_routes(edit router: http.Router<()>) { router.read("GET /models/:model", show) }

fn show(_: Anyone, request: Request, model: Name) -> Response {
  content: Html = database.read(request, state => {
    """
      <p><a href="/">All devices</a></p>
      <h1>Releases for {model}</h1>
      {release_table(state, model)}
      """
  })

  // This watches the whole bus, since a counter for its devices would be one more row to save with
  // each chunk, and with each detach from a full store's reserve.
  layout.respond("Releases for {model}", "/events", content)
}

// How many of a model's devices are on each image, and how many are flashing it.
data Rollout { installed: Map<Image, Int> = Map(), flashing: Map<Image, Int> = Map() }

fn rollout_of(state: State, model: Name) -> Rollout {
  var rollout = Rollout {}
  for row in state.devices.all() {
    device = row.value()
    if device.model != model { continue }
    if device.image is some(image) { rollout.installed.increment(image) }
    if device.activity is :flashing(flash) { rollout.flashing.increment(flash.image) }
  }

  rollout
}

fn release_table(state: State, model: Name) -> Html {
  releases = highest_first(state.releases, model)
  if releases.is_empty() { return "<p>There are no releases of this model.</p>" }
  target = target_of(state.releases, model)
  rollout = rollout_of(state, model)
  """
    <table>
    <tr><th>Version</th><th>Size</th><th>SHA-256</th><th>Published</th><th>Status</th>
    <th>Devices on it</th><th>Flashing it</th></tr>
    {releases.map(((version, release)) => release_row(version, release, version == target, rollout))}
    </table>
    """
}

// live.js tells rows apart by their first cells.
fn release_row(version: Version, release: Release, is_target: Bool, rollout: Rollout) -> Html {
  installed = rollout.installed.get(release.image(version)) else 0
  flashing = rollout.flashing.get(release.image(version)) else 0
  """
    <tr><td>{version.text()}</td><td>{bytes(release.size)}</td><td><code>{release.sha256.text()}</code></td>
    <td>{when(release.published)}</td><td>{status(release, is_target)}</td>
    <td>{installed.with_commas()}</td><td>{flashing.with_commas()}</td></tr>
    """
}

fn status(release: Release, is_target: Bool) -> Html {
  if is_target { return "<span class='good'>Target</span>" }
  moment = release.withdrawn else return ""
  "<span class='warn'>Withdrawn at {when(moment)}</span>"
}
