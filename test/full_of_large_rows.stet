// Checks that removing calls frees a full server's memory whatever they hold. Each kind of row is
// tried at its largest, in calls that take a few megabytes.
import json
import tasks
import web
import ./support/filling { Full, Server, Traffic, create, passage, send, with_server }
import ./support/running { client, long_names, media_token, person, timed }

type Kind = events | hosts | agenda | grants | withdrawals | sessions | links

const crowd = Traffic { events: 400, people: 200, has_long_names: true }

// Each of these calls takes 300 KB.
const filler = Traffic { events: 3000, people: 50 }

fn repeat_post(count: Size, caller: web.Client, path: Url, body: json.Whole) {
  _ = tasks.map_index(count, max_tasks: 4, _ => send(caller, "POST", path, body))
}

fn add_calls_of(edit server: Server, kind: Kind) {
  (hana, title) = (copy server.hana, "t".repeat(500))
  names = long_names(crowd.people)
  match kind {
    :events => _ = server.add_call(Traffic { ..crowd, events: 8000, people: 4000 })
    :hosts => for _ in 0..20 { _ = server.add_empty_call(long_names(600), title) }
    :agenda => for _ in 0..11 {
      item = passage(crowd.room(), 0, 1).put("title", title).finish()
      repeat_post(500, hana, "{server.add_call(Traffic { ..crowd, events: 0 })}/agenda", item)
    }
    :grants => {
      call = server.add_call(crowd)
      for _ in 0..50 { server.grant(call, crowd, crowd.people) }
    }
    :withdrawals => for _ in 0..5 {
      withdrawal = passage(crowd.room(), 0, 1).put("person", names[0]).finish()
      repeat_post(2000, hana, "{server.add_call(crowd)}/withdrawals", withdrawal)
    }
    :sessions => for _ in 0..2 {
      session = passage(crowd.room(), 0, 1).put("title", title).put("members", names).finish()
      repeat_post(100, hana, "{server.add_call(crowd)}/closed-sessions", session)
    }
    :links => {
      // Each of them has 1,000 pieces.
      call = server.add_call(Traffic { ..crowd, events: 6000, people: 3 })
      for name in names[..3] {
        repeat_post(10, person(name), "{call}/links", `{"expires_in_seconds":3600}`)
      }
    }
  }
}

fn main() {
  with_server("72M", server => {
    var groups = List<(Kind, List<Url>)>()
    for kind in Kind.all {
      add_calls_of(edit server, kind)
      groups.push((kind, replace(edit server.others, [])))
    }

    server.fill(filler)
    for (kind, calls) in groups {
      timed("removing the calls of {kind}", () => {
        deadline = Clock.monotonic() + 1m
        server.free_space(calls)
        var added = 0
        while added < 4 {
          if Clock.monotonic() > deadline { panic("the calls of {kind} still take up memory") }
          _ = tasks.sleep(500ms)
          added += server.top_up(filler)
        }
      })
    }
  })

  // Two thirds of the first limit is over 80% of the second, as an earlier release may have left
  // it.
  with_server("90M", server => {
    for kind in reverse Kind.all { add_calls_of(edit server, kind) }
    _ = server.top_up(filler)
    server.restart_with("72M")
    server.free_space(server.others)
  })
}
