// Fills the built server's memory until a new grant gets 507, and most of its reserve too, and then
// ends access in each way.
import json
import web
import ./support/filling { Server, Traffic, create, passage, report, send, with_server }
import ./support/running {
  check_played, check_status, client, long_name, long_names, media_token, person, status_of, timed,
}

// Hugo becomes the live call's third host, and Gil leaves after 100 ms. Each host then grants him
// 10 ms. Returns the path of Hana's item.
fn give_gil_access(call: Url) -> Url {
  media = client(media_token)
  _ = send(media, "PUT", "{call}/hosts/hugo")
  leaving = `{"events":[{"sequence":4,"at_ms":600100,"type":"left","person":"gil"}]}`
  _ = send(media, "POST", "{call}/events", leaving)

  items = [("hana", 0), ("hal", 20), ("hugo", 40)].map(((name, from)) => {
    (host, body) = (person(name), passage("main", from, from + 10).put("title", "Item"))
    item = create(host, "{call}/agenda", body.finish())
    check_status("a grant", status_of(host, "PUT", "{item}/grants/gil"), 204)
    item
  })

  items[0]
}

// As many members as a session may have, with the longest names.
fn most_members() -> List<Text> { long_names(199) + ["hana"] }

// Returns the new session's path.
fn close(hana: web.Client, call: Url, from: Int, to: Int, take members: List<Text>) -> Url {
  body = passage("main", from, to).put("title", "Pay").put("members", members)
  create(hana, "{call}/closed-sessions", body.finish())
}

// Returns a call with all but one of the sessions that it may have, each as large as it may be, and
// with as many recording events as it may have. They start as many recordings, or else start one
// and keep pausing and resuming it.
fn add_large_call(edit server: Server, are_starts: Bool) -> Url {
  call = server.add_empty_call(most_members())
  report(call, List.filled_by(2000, i => {
    name = long_name(if are_starts { "{i}" } else { "0" })
    event = json.object().put("sequence", i + 1).put("at_ms", i).put("recording", name)
    if are_starts or i == 0 {
      event.put("type", "recording_started").put("room", "main").finish_raw()
    } else {
      event.put("type", if i % 2 == 0 { "recording_resumed" } else { "recording_paused" })
        .finish_raw()
    }
  }))

  for _ in 0..99 { _ = close(server.hana, call, 0, 1, most_members()) }
  call
}

// Ordinary writes stop at 66% of the limit, and these sessions take it just past 75%, as an earlier
// release may have. From there the store takes only small changes.
fn use_most_of_reserve(hana: web.Client, spare_calls: [Url]) {
  for i in 0..260 { _ = close(hana, spare_calls[i / 100], 0, 1, most_members()) }
}

// Someone who has a playlist, and a link to all of it.
data Viewer { client: web.Client, playlist: Url, link: Url }

fn viewer(name: Str, call: Url) -> Viewer {
  maker = person(name)
  made = json.parse(send(maker, "POST", "{call}/links", `{"expires_in_seconds":3600}`))
  Viewer { client: maker, playlist: "{call}/playlist", link: "/shared/{made.at("token").text()}" }
}

fn Viewer.check_both_play(self, wanted: Str) {
  check_played(@client, @playlist, wanted)
  check_played(@client, @link, wanted)
}

fn end_access_in_each_way(server: Server, gil: Viewer, item: Url, large_calls: [Url]) {
  Server { call, hana, .. } = server
  media = client(media_token)

  withdrawal = passage("main", 600_000, 600_050).finish()
  check_status("a withdrawal", status_of(hana, "POST", "{call}/withdrawals", withdrawal), 201)
  gil.check_both_play("0-10 20-30 40-50 600050-600100")
  for large in large_calls {
    status = status_of(hana, "POST", "{large}/withdrawals", passage("main", 100, 150).finish())
    check_status("a withdrawal from a large call", status, 201)
  }

  check_status("taking back a grant", status_of(hana, "DELETE", "{item}/grants/gil"), 204)
  gil.check_both_play("20-30 40-50 600050-600100")

  check_status("removing a host", status_of(media, "DELETE", "{call}/hosts/hal"), 204)
  gil.check_both_play("40-50 600050-600100")

  ejection = `{"events":[{"sequence":5,"at_ms":600100,"type":"ejected","person":"hugo"}]}`
  check_status("ejecting a host", status_of(media, "POST", "{call}/events", ejection), 200)
  gil.check_both_play("600050-600100")

  _ = close(hana, call, 600_090, 600_100, [])
  gil.check_both_play("600050-600090")
  session = close(hana, call, 600_080, 600_090, ["gil", "hana"])

  check_status("removing a member", status_of(hana, "DELETE", "{session}/members/gil"), 204)
  gil.check_both_play("600050-600080")

  for large in large_calls {
    largest = close(hana, large, 100, 150, most_members())
    status = status_of(hana, "DELETE", "{largest}/members/hana")
    check_status("removing a member from the largest session", status, 204)
  }

  check_status("revoking tokens", status_of(media, "DELETE", "/people/gil/tokens"), 204)
  check_status("a revoked token", status_of(gil.client, "GET", "/calls"), 401)
  check_status("its holder's link", status_of(hana, "GET", gil.link), 404)
}

fn main() {
  // This is so little that some of the program's code counts against it too.
  with_server("72M", server => {
    item = give_gil_access(server.call)
    gil = viewer("gil", server.call)
    large_calls = [add_large_call(edit server, true), add_large_call(edit server, false)]
    spare_calls =
      List.filled_by(3, _ => server.add_call(Traffic { events: 0, people: 1 }, most_members()))

    timed("filling the memory", () => server.fill_to_the_brim("{item}/grants/hana"))
    use_most_of_reserve(server.hana, spare_calls)
    end_access_in_each_way(server, gil, item, large_calls)
  })
}
