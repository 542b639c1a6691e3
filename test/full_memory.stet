// Fills the built server's memory until a new grant gets 507, and most of its reserve too, and then
// ends access in each way.
import exec
import json
import web
import ./support/filling { create, passage }
import ./support/running {
  check_played, check_status, client, long_name, long_names, media_token, person, start, status_of,
  stop, timed,
}

fn new_call(hosts: List<Text>) -> json.Writer {
  json.object().put("title", "Board").put("hosts", hosts)
}

// Ann attends from 100 to 200, and each host grants her 10 ms. `items` has each host's. Sessions
// in the `spare_calls` use up the reserve.
data Meeting {
  call: Text,
  hana: web.Client,
  ann: web.Client,
  items: List<Text>,
  link: Text,
  spare_calls: List<Text>,
}

fn hold_meeting() -> Meeting {
  (media, hosts): (web.Client, List<Text>) = (client(media_token), ["hana", "hal", "hugo"])
  call: Text = media.post("/calls", :json(new_call(hosts).finish())).json().at("id").text()
  events = `
    {"events":[
      {"sequence":1,"at_ms":0,"type":"recording_started","recording":"r1","room":"main"},
      {"sequence":2,"at_ms":100,"type":"joined","person":"ann","room":"main"},
      {"sequence":3,"at_ms":200,"type":"left","person":"ann"}]}
    `
  _ = media.post("/calls/{call}/events", :json(events))

  var items = List<Text>()
  for i, name in hosts {
    host = person(name)
    body = json.object()
      .put("title", "Item")
      .put("room", "main")
      .put("from_ms", i * 20)
      .put("to_ms", i * 20 + 10)
    item: Text = host.post("/calls/{call}/agenda", :json(body.finish())).json().at("id").text()
    check_status("a grant", status_of(host, "PUT", "/calls/{call}/agenda/{item}/grants/ann"), 204)
    items.push(item)
  }

  ann = person("ann")
  made = ann.post("/calls/{call}/links", :json(`{"expires_in_seconds":3600}`)).json()
  spare_calls = List.filled_by(3, _ => spare_call())
  Meeting { call, hana: person("hana"), ann, items, link: made.at("token").text(), spare_calls }
}

fn spare_call() -> Text {
  media = client(media_token)
  call: Text = media.post("/calls", :json(new_call(most_members()).finish())).json().at("id").text()
  events = `{"events":[{"sequence":1,"at_ms":0,"type":"recording_started","recording":"r1","room":"main"}]}`
  _ = media.post("/calls/{call}/events", :json(events))
  call
}

// Returns a call that Hana hosts, with as many recording events as it may have. They start as many
// recordings, or else start one and keep pausing and resuming it.
fn call_of_many_takes(are_starts: Bool) -> Text {
  media = client(media_token)
  call: Text = media.post("/calls", :json(new_call(["hana"]).finish())).json().at("id").text()
  events = List.filled_by(2000, i => {
    name = long_name(if are_starts { "{i}" } else { "0" })
    event = json.object().put("sequence", i + 1).put("at_ms", i).put("recording", name)
    if are_starts or i == 0 {
      event.put("type", "recording_started").put("room", "main").finish_raw()
    } else {
      event.put("type", if i % 2 == 0 { "recording_resumed" } else { "recording_paused" })
        .finish_raw()
    }
  })

  for batch in events.chunks(1000) {
    _ = media.post("/calls/{call}/events", :json(json.object().put("events", copy batch).finish()))
  }

  call
}

fn add_calls_until_refused(host_count: Size) {
  (media, names) = (client(media_token), long_names(host_count))
  loop {
    status = status_of(media, "POST", "/calls", new_call(names).finish())
    if status != 201 { return check_status("a call on a full server", status, 507) }
  }
}

// Adds calls until even the smallest is refused, and so is a new grant. Large ones are quicker.
fn Meeting.fill_memory(self) {
  grant: Url = "/calls/{@call}/agenda/{@items[0]}/grants/hana"
  for _ in 0..10 {
    for host_count in [500, 10, 3, 0] { add_calls_until_refused(host_count) }
    status = status_of(@hana, "PUT", grant)
    if status != 204 { return check_status("a grant on a full server", status, 507) }

    // The store has just freed some memory, as it does when it has rewritten its journal.
    check_status("taking it back", status_of(@hana, "DELETE", grant), 204)
  }

  panic("calls are refused while there's still room for a grant")
}

// Ordinary writes stop at 66% of the limit, and these sessions take it just past 75%, as an earlier
// release may have. From there the store takes only small changes.
fn Meeting.use_most_of_reserve(self) {
  for i in 0..260 {
    _ = close(@hana, @spare_calls[i / 100], 0, 1, most_members())
  }
}

// Checks both Ann's playlist and her link's.
fn Meeting.check_played(self, wanted: Str) {
  paths: List<Url> = ["/calls/{@call}/playlist", "/shared/{@link}"]
  for path in paths { check_played(@ann, path, wanted) }
}

// Returns the new session's path.
fn close(hana: web.Client, call: Str, from: Int, to: Int, take members: List<Text>) -> Url {
  body = passage("main", from, to).put("title", "Pay").put("members", members)
  create(hana, "/calls/{call}/closed-sessions", body.finish())
}

// As many members as a session may have, with the longest names.
fn most_members() -> List<Text> { long_names(199) + ["hana"] }

// Gives a call all but one of the sessions that it may have, each as large as it may be.
fn add_most_sessions(hana: web.Client, call: Str) {
  for name in most_members() {
    check_status(
      "adding a host",
      status_of(client(media_token), "PUT", "/calls/{call}/hosts/{name}"),
      204,
    )
  }

  for _ in 0..99 { _ = close(hana, call, 0, 1, most_members()) }
}

fn main() {
  // This is so little that some of the program's code counts against it too.
  var server = start([exec.Variable { name: "STET_MEMORY", value: "72M" }])
  (media, meeting) = (client(media_token), hold_meeting())
  Meeting { call, hana, ann, items, link, .. } = meeting
  large_calls = [call_of_many_takes(true), call_of_many_takes(false)]
  for large in large_calls { add_most_sessions(hana, large) }
  timed("filling the memory", () => meeting.fill_memory())
  meeting.use_most_of_reserve()

  withdrawal = `{"room":"main","from_ms":100,"to_ms":150}`
  check_status(
    "a withdrawal",
    status_of(hana, "POST", "/calls/{call}/withdrawals", withdrawal),
    201,
  )
  meeting.check_played("0-10 20-30 40-50 150-200")
  for large in large_calls {
    status = status_of(hana, "POST", "/calls/{large}/withdrawals", withdrawal)
    check_status("a withdrawal from a large call", status, 201)
  }

  grant: Url = "/calls/{call}/agenda/{items[0]}/grants/ann"
  check_status("taking back a grant", status_of(hana, "DELETE", grant), 204)
  meeting.check_played("20-30 40-50 150-200")

  check_status("removing a host", status_of(media, "DELETE", "/calls/{call}/hosts/hal"), 204)
  meeting.check_played("40-50 150-200")

  ejection = `{"events":[{"sequence":4,"at_ms":200,"type":"ejected","person":"hugo"}]}`
  check_status("ejecting a host", status_of(media, "POST", "/calls/{call}/events", ejection), 200)
  meeting.check_played("150-200")

  _ = close(hana, call, 190, 200, [])
  meeting.check_played("150-190")
  session = close(hana, call, 180, 190, ["ann", "hana"])

  check_status("removing a member", status_of(hana, "DELETE", "{session}/members/ann"), 204)
  meeting.check_played("150-180")

  for large in large_calls {
    largest = close(hana, large, 100, 150, most_members())
    status = status_of(hana, "DELETE", "{largest}/members/hana")
    check_status("removing a member from the largest session", status, 204)
  }

  check_status("revoking tokens", status_of(media, "DELETE", "/people/ann/tokens"), 204)
  check_status("a revoked token", status_of(ann, "GET", "/calls"), 401)
  check_status("its holder's link", status_of(hana, "GET", "/shared/{link}"), 404)
  stop(edit server)
}
