// Revokes someone who has been issued a token every 25 seconds for all of the 30 days that one
// lasts, as a screen that signs in each time that it refreshes would be. Each request has an
// idempotency key, and there are more than the 100,000 that the store keeps for one caller.
import exec
import tasks
import web
import ./support/running {
  check_status, client, media_token, person, start, status_of, stop, timed,
}

const token_count = 30 * 86_400 / 25

fn send_with_key(media: web.Client, method: Str, key: Str) {
  request = web.Request { method, headers: [("idempotency-key", key)] }
  _ = media.request("/people/kiosk/tokens", request)
}

fn main() {
  var server = start()
  (media, first, other) = (client(media_token), person("kiosk"), person("ann"))
  timed("{token_count} tokens", () => {
    _ = tasks.map_index(token_count, max_tasks: 64, i => send_with_key(media, "POST", "issue-{i}"))
  })

  last = person("kiosk")
  check_status("the first token", status_of(first, "GET", "/calls"), 200)
  timed("revoking them", () => send_with_key(media, "DELETE", "revoke"))

  _ = exec.stop(server, :kill, 0s)
  server = start()
  for revoked in [first, last] {
    check_status("a revoked token", status_of(revoked, "GET", "/calls"), 401)
  }

  for allowed in [other, person("kiosk")] {
    check_status("a token that wasn't revoked", status_of(allowed, "GET", "/calls"), 200)
  }

  stop(edit server)
}
