// Fills the built server's memory with calls and then with tokens, ends access, and removes the
// calls.
import tasks
import ./support/filling { Server, Traffic, issue_tokens_until_refused, passage, with_server }
import ./support/running { check_played, check_status, client, media_token, person, status_of }

fn check_access_can_end(server: Server) {
  Server { call, hana, .. } = server
  withdrawal = passage("main", 10_000, 20_000).finish()
  check_status("a withdrawal", status_of(hana, "POST", "{call}/withdrawals", withdrawal), 201)

  members: List<Text> = ["hana"]
  session = passage("main", 30_000, 40_000).put("title", "Pay").put("members", members).finish()
  check_status("a closing", status_of(hana, "POST", "{call}/closed-sessions", session), 201)

  playlist: Url = "{call}/participants/ann/playlist"
  check_played(client(media_token), playlist, "0-10000 20000-30000 40000-600000")
}

fn main() {
  with_server("128M", server => {
    server.fill(Traffic { events: 5000, people: 2500 })
    _ = tasks.sleep(5s)
    server.hana = person("hana")
    issue_tokens_until_refused()
    check_access_can_end(server)
    server.free_space(server.others)
  })
}
