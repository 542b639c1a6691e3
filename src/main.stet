// A service that gives each participant only the parts of a recorded call that they attended.
// NOTES.md lists the rules that must always hold, and README.md says what checks each.

import cores
import settings
import system
import server/config
import server/http
import server/saved_state
import ./access
import ./agenda
import ./audience
import ./calls
import ./closing
import ./events
import ./links
import ./playback
import ./privacy
import ./state { database, media_role }
import ./tokens
import ./withdrawals

fn add_routes(edit router: http.Router<Text>) {
  tokens.add_routes(edit router)
  calls.add_routes(edit router)
  events.add_routes(edit router)
  playback.add_routes(edit router)
  agenda.add_routes(edit router)
  withdrawals.add_routes(edit router)
  closing.add_routes(edit router)
  audience.add_routes(edit router)
  links.add_routes(edit router)
  router.health("/healthz", () => true)
}

pub fn main() {
  system.private_file_modes()  // so that this machine's other users can't read what it saves
  host = settings.host("HOST") else "127.0.0.1"
  port = settings.port("PORT") else 8080
  media_tokens = config.tokens_from_env("MEDIA_TOKENS")
  http_config = http.Config {
    max_body: 65_536,
    cpu: 1s,  // The largest call's changes and playlists can take more than the usual 250 ms.
    staff_role: media_role,
    logged_params: ["call", "item", "withdrawal", "session"],  // never "token", which is a secret
  }

  // Check the settings first, since opening the data may upgrade it, and that can't be undone.
  http_config.validate(host)
  with saved_state.Store = database.open() {
    cores.each(config.core_count(port), _ => {
      http.serve(
        host,
        port,
        http_config,
        request => access.sign_in(media_tokens, request),
        http.coded_errors,
        add_routes,
        store: database.upkeep(),
      )
    })
  }
}
