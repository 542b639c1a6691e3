// Runs a call that's at every limit through the built server, with real sockets and files. It
// prints how long each part takes.
import exec
import json { Json }
import tasks
import web
import ./support/running {
  Playlist, check_status, client, long_name, long_names, media_token, person, start, status_of,
  stop, timed,
}

// The rooms differ only in their last letter, so that they're as slow as can be to tell apart.
const main_room: Text = long_name("room")
const side_room: Text = main_room[..99] + "s"
const recording: Text = long_name("recording")

const guest_count = 20
const period = 1000  // The recording rolls for the first 990 ms of each period.

data Event {
  sequence: Int = 0,
  at_ms: Int,
  kind: Text,
  person: Text? = none,
  recording: Text? = none,
  room: Text? = none,
}

Event is Json { kind as "type" }

// Returns 100,000 events, of which 2,000 are the recording's. In each of 1,000 periods Ann makes
// 49 visits of 10 ms to the main room, except that the first has 39, to leave room for the guests.
fn all_events() -> List<Event> {
  var events = List.filled_by(guest_count, i => Event {
    at_ms: 0,
    kind: "joined",
    person: "guest{i}",
    room: side_room,
  })

  for i in 0..1000 {
    begins = i * period
    events.push(
      if i == 0 {
        Event { at_ms: begins, kind: "recording_started", recording, room: main_room }
      } else {
        Event { at_ms: begins, kind: "recording_resumed", recording }
      }
    )

    visits = if i == 0 { 39 } else { 49 }
    for visit in 0..visits {
      at_ms = begins + visit * 20
      events.push(Event { at_ms, kind: "joined", person: "ann", room: main_room })
      events.push(Event { at_ms: at_ms + 10, kind: "moved", person: "ann", room: side_room })
    }

    events.push(Event { at_ms: begins + 990, kind: "recording_paused", recording })
  }

  events
}

// Returns the id of a new call that Hana hosts, with these events.
fn new_call(take events: List<Event>) -> Text {
  media = client(media_token)
  call: Text =
    media.post("/calls", :json(`{"title":"Congress","hosts":["hana"]}`)).json().at("id").text()
  for i, edit event in events { event.sequence = i + 1 }

  // The first batch comes last, so that one request makes every event count.
  for batch in reverse events.chunks(1000).list() {
    _ = media.post("/calls/{call}/events", :json(json.object().put("events", copy batch).finish()))
  }

  call
}

fn check_size(playlist: Playlist, pieces: Int, length: Int) {
  found = (playlist.pieces.size, playlist.pieces.sum(piece => piece.end_ms - piece.start_ms))
  if found != (pieces, length) {
    panic("expected {pieces} pieces and {length} ms, but got {found.0} and {found.1}")
  }
}

data Gap { from_ms: Int, to_ms: Int, reason: Text }
data Gaps is Json { gaps: List<Gap> }

// `expected` has the number of gaps with each reason, and their total length.
fn check_gaps(viewer: web.Client, call: Str, expected: [(Text, (Int, Int))]) {
  gaps = viewer.get_json<Gaps>("/calls/{call}/gaps").gaps
  found = gaps
    .group_by(gap => gap.reason)
    .map(
      (reason, group) => (copy reason, (Int(group.size), group.sum(gap => gap.to_ms - gap.from_ms)))
    )
  if found.sorted() != expected { panic("expected the gaps {expected}, but got {found}") }
}

// Splits two of Ann's visits in each period, and grants every guest the first 500 periods.
fn withdraw_and_grant(call: Str) {
  hana = person("hana")
  for i in 0..2000 {
    from = i * period / 2 + 5
    body = json.object().put("room", main_room).put("from_ms", from).put("to_ms", from + 1)
    _ = hana.post("/calls/{call}/withdrawals", :json(body.finish()))
  }

  for i in 0..500 {
    body = json.object()
      .put("title", "t".repeat(500))
      .put("room", main_room)
      .put("from_ms", i * period)
      .put("to_ms", (i + 1) * period)
    added = hana.post("/calls/{call}/agenda", :json(body.finish())).json()
    item = added.at("id").text()
    _ = tasks.map_index(guest_count, guest => {
      hana.request("/calls/{call}/agenda/{item}/grants/guest{guest}", web.Request { method: "PUT" })
    })
  }
}

// One more of anything is refused.
fn check_limits(call: Str) {
  (hana, ann) = (person("hana"), person("ann"))
  agenda = hana.get("/calls/{call}/agenda").json()
  item = agenda.at("items").item(0).at("id").text()
  new_item = `{"title":"t","room":"m","from_ms":0,"to_ms":1}`
  withdrawal = json.object().put("room", main_room).put("from_ms", 0).put("to_ms", 1).finish()
  for (name, status) in [
    ("a grant", status_of(hana, "PUT", "/calls/{call}/agenda/{item}/grants/ann")),
    ("an item", status_of(hana, "POST", "/calls/{call}/agenda", new_item)),
    ("a withdrawal", status_of(hana, "POST", "/calls/{call}/withdrawals", withdrawal)),
    ("a link", status_of(ann, "POST", "/calls/{call}/links", `{"expires_in_seconds":1}`)),
  ] {
    check_status("{name} past its limit", status, 409)
  }
}

// Returns the new session's id. Its 200 members are Ann, Hana and people with the longest names.
fn close(hana: web.Client, call: Str, from: Int, to: Int?) -> Text {
  members: List<Text> = long_names(198) + ["ann", "hana"]
  var body = json.object()
    .put("title", "t".repeat(500))
    .put("room", main_room)
    .put("from_ms", from)
    .put("members", members)
  if to is some(end) { body = body.put("to_ms", end) }
  hana.post("/calls/{call}/closed-sessions", :json(body.finish())).json().at("id").text()
}

data Listener { person: Text, present_ms: Int, playable_ms: Int }
data Audience is Json { recorded_ms: Int, audience: List<Listener>, next: Text? }

fn check_sessions(call: Str, link: Str) {
  (media, hana, ann) = (client(media_token), person("hana"), person("ann"))

  // The call has no room for more events, but a host is a participant too.
  for name in long_names(198) {
    _ = media.request("/calls/{call}/hosts/{name}", web.Request { method: "PUT" })
  }

  // Each of these splits one of Ann's visits.
  timed(
    "99 sessions",
    () => for i in 0..99 {
      _ = close(hana, call, i * 10 * period + 2, (i * 10 + 5) * period)
    },
  )

  timed(
    "a member's playlist",
    () => check_size(ann.get_json<Playlist>("/calls/{call}/playlist"), 51_089, 487_900),
  )
  timed("a member's link", () => check_size(ann.get_json<Playlist>("/shared/{link}"), 502, 4784))

  _ = media.request("/calls/{call}/hosts/guest0", web.Request { method: "PUT" })
  timed("the gaps of a host who isn't a member", () => {
    check_gaps(person("guest0"), call, [
      ("closed", (750, 246_900)),
      ("not_recorded", (499, 4990)),
      ("withdrawn", (1000, 1000)),
    ])
  })

  whole_call = close(hana, call, 0, none)
  timed("the sessions", () => { _ = hana.get("/calls/{call}/closed-sessions") })
  var listeners = List<Listener>(), cursor: Text? = ""
  while cursor.take() is some(from) {
    timed("a page of the audience", () => {
      page = hana.get_json<Audience>(
        "/calls/{call}/closed-sessions/{whole_call}/audience?limit=1000&cursor={from}"
      )
      if page.recorded_ms != 990_000 { panic("expected 990,000 ms, but got {page.recorded_ms}") }
      listeners.extend(page.audience)
      cursor = page.next
    })
  }

  wanted = Listener { person: "ann", present_ms: 489_900, playable_ms: 487_900 }
  if listeners.size != 220 or not listeners.has(wanted) { panic("the audience is wrong") }
}

data Item { id: Text, granted_to: List<Text> }
data Agenda is Json { items: List<Item> }

// Two more hosts make each of Hana's 10,000 grants, which then last until all three have gone.
fn check_joint_grants(call: Str) {
  (media, reader) = (client(media_token), person("ann"))
  _ = media.request("/calls/{call}/hosts/ann", web.Request { method: "PUT" })
  agenda: Url = "/calls/{call}/agenda"
  for name in long_names(2) {
    host = person(name)
    for Item { id, granted_to } in reader.get_json<Agenda>(agenda).items {
      _ = tasks.map(granted_to, guest => {
        host.request("{agenda}/{id}/grants/{guest}", web.Request { method: "PUT" })
      })
    }
  }

  for i, name in long_names(2) + ["hana"] {
    timed("removing a host who made 10,000 grants", () => {
      _ = media.request("/calls/{call}/hosts/{name}", web.Request { method: "DELETE" })
    })

    left = reader.get_json<Agenda>(agenda).items.sum(item => item.granted_to.size)
    if left != (if i < 2 { 10_000 } else { 0 }) { panic("{left} grants are left after {name}") }
  }
}

// Another call of 100,000 events, in which Ann goes round 2,000 recorded rooms 49 times.
fn check_most_rooms() {
  rooms = long_names(2000)
  starts = rooms.map(room => Event { at_ms: 0, kind: "recording_started", recording: room, room })
  visits = List.filled_by(98_000, i => Event {
    at_ms: i,
    kind: "joined",
    person: "ann",
    room: rooms[i % 2000],
  })

  call = new_call(starts + visits)
  timed("Ann's gaps in 2,000 rooms", () => {
    check_gaps(person("ann"), call, [("absent", (95_999, 95_999 * 1999))])
  })
}

fn main() {
  var server = start()
  media = client(media_token)
  var call: Text = ""
  timed("100,000 events", () => call = new_call(all_events()))
  timed("2,000 withdrawals, 500 items and 10,000 grants", () => withdraw_and_grant(call))
  (hana, ann, guest) = (person("hana"), person("ann"), person("guest0"))
  excerpt = json.object().put("room", main_room).put("from_ms", 0).put("to_ms", 19_780)
  new_link = json.object().put("expires_in_seconds", 3600).object("only", excerpt).finish()
  token: Text = ann.post("/calls/{call}/links", :json(new_link)).json().at("token").text()

  check_limits(call)

  _ = exec.stop(server, :kill, 0s)
  timed("a restart", () => server = start())
  timed(
    "Ann's playlist",
    () => check_size(ann.get_json<Playlist>("/calls/{call}/playlist"), 50_990, 487_900),
  )
  timed(
    "a guest's playlist",
    () => check_size(guest.get_json<Playlist>("/calls/{call}/playlist"), 1500, 494_000),
  )
  timed("Ann's gaps", () => {
    check_gaps(ann, call, [("absent", (48_989, 510_070)), ("withdrawn", (2000, 2000))])
  })

  timed("a link", () => check_size(guest.get_json<Playlist>("/shared/{token}"), 1000, 9560))
  for list in ["agenda", "withdrawals", "recorded", "participants"] {
    timed(list, () => { _ = hana.get("/calls/{call}/{list}") })
  }

  check_sessions(call, token)
  check_joint_grants(call)
  timed("removing the call", () => {
    _ = media.request("/calls/{call}", web.Request { method: "DELETE" })
  })

  check_most_rooms()
  stop(edit server)
}
