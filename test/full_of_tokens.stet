// Fills the built server's memory with calls and then with tokens, and removes the calls.
import ./support/filling { Traffic, issue_tokens_until_refused, with_server }

fn main() {
  with_server("128M", server => {
    server.fill(Traffic { events: 5000, people: 2500 })
    issue_tokens_until_refused()
    server.make_room(server.others)
  })
}
