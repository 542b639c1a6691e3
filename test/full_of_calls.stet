// Fills the built server's memory with calls, and checks that removing them makes room again.
import ./support/filling { Traffic, with_server }

fn main() {
  with_server("72M", server => {
    server.fill(Traffic { events: 3000, people: 50 })
    server.free_space(server.others)
  })

  // Only the first ten are removed.
  with_server("256M", server => {
    traffic = Traffic { events: 5000, people: 2500, has_long_names: true }
    for _ in 0..10 { server.grant(server.add_call(traffic), traffic, 2000) }
    server.fill(traffic)
    server.free_space(server.others[..10])
  })
}
