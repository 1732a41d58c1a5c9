// Tracks chunked firmware transfers to the devices on a simulated bus. NOTES.md lists the rules
// that must always hold, and README.md says what checks each.

import cores
import settings
import system
import server/auth
import server/config
import server/http
import server/saved_state
import ./api
import ./bus_page
import ./device_page
import ./layout
import ./model_page
import ./state { database }

fn add_routes(edit router: http.Router<()>) {
  api.add_routes(edit router)
  bus_page.add_routes(edit router)
  device_page.add_routes(edit router)
  model_page.add_routes(edit router)
  layout.add_routes(edit router)
  router.health("/healthz", () => true)
}

// Every caller is anonymous, and one address may be updating the whole bus with a key on each
// chunk. A quota on keys would stop that, and wouldn't protect the store from writes that have
// none.
const store_options = saved_state.Options {
  max_idempotency_keys_per_caller: system.no_limit,
  max_anonymous_idempotency_keys: system.no_limit,
}

// HOSTS lists the names that the server answers to, and DATA is the folder for its data.
fn main() {
  system.private_file_modes()  // so that this machine's other users can't read what it saves
  host = settings.host("HOST") else "127.0.0.1"
  port = settings.port("PORT") else 8080
  http_config = http.Config { max_body: 65_536 }

  // Check the settings first, since opening the data may upgrade it, and that can't be undone.
  http_config.validate(host)
  with saved_state.Store = database.open(store_options) {
    cores.each(config.core_count(port), _ => {
      http.serve(
        host,
        port,
        http_config,
        auth.no_sign_in,
        http.coded_errors,
        add_routes,
        store: database.upkeep(),
      )
    })
  }
}
