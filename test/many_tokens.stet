// Revokes someone who has been issued a token every half a minute for all of the 30 days that one
// lasts, as a screen that signs in each time that it refreshes would be.
import exec
import tasks
import web
import ./support/running { client, media_token, person, start, timed }

const token_count = 2 * 60 * 24 * 30

fn check_status(caller: web.Client, status: u16) {
  if caller.send("/calls", web.Request {}).status() != some(status) {
    panic("expected {status} from GET /calls")
  }
}

fn main() {
  var server = start()
  (media, first, other) = (client(media_token), person("kiosk"), person("ann"))
  timed("{token_count} tokens", () => {
    _ = tasks.map_index(token_count, max_tasks: 64, _ => {
      _ = media.post("/people/kiosk/tokens", :empty)
    })
  })

  last = person("kiosk")
  check_status(first, 200)
  timed("revoking them", () => {
    _ = media.request("/people/kiosk/tokens", web.Request { method: "DELETE" })
  })

  _ = exec.stop(server, :kill, 0s)
  server = start()
  for revoked in [first, last] { check_status(revoked, 401) }
  for allowed in [other, person("kiosk")] { check_status(allowed, 200) }
  if exec.stop(server, :term, 30s) is not :exited(0) { panic("the server didn't stop cleanly") }
}
