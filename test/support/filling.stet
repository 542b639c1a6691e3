// What the scripts that fill the server's memory share.
import exec
import json
import tasks
import web
import ./running {
  check_status, client, long_name, long_names, media_token, person, start, status_of, stop, timed,
}

// The server has answered 507.
pub data Full {}

// Returns the body of a reply that was a success.
pub fn send(caller: web.Client, method: Str, path: Url, body: json.Whole = "\{}") -> List<u8> {
  sent = caller.send(path, web.Request { method, body: :json(body) })
  :response(reply) = sent else panic("the server didn't reply")
  if reply.status == 507 { fail Full {} }
  if reply.status >= 300 {
    panic("{method} {path} got {reply.status}: {reply.body.utf8_lossy()}")
  }

  reply.body
}

// Returns the path of what was made.
pub fn create(caller: web.Client, path: Url, body: json.Whole) -> Url {
  "{path}/{json.parse(send(caller, "POST", path, body)).at("id").text()}"
}

// Calls `write` until the server answers 507, and returns how many times it worked.
pub fn until_full<E>(write: fn() fails Full | E) -> Int {
  var done = 0
  loop {
    write() catch Full(_) { return done }
    done += 1
  }
}

// Reports a call's events, 200 at a time.
pub fn report(call: Url, events: [json.RawJson]) {
  media = client(media_token)
  for batch in events.chunks(200) {
    _ = send(media, "POST", "{call}/events", json.object().put("events", copy batch).finish())
  }
}

pub fn passage(room: Str, from: Int, to: Int) -> json.Writer {
  json.object().put("room", room).put("from_ms", from).put("to_ms", to)
}

// A call with one recording, whose people take turns to join and leave.
pub data Traffic { events: Size, people: Size, has_long_names: Bool = false }

pub fn Traffic.room(self) -> Text {
  if @has_long_names { long_name("main") } else { "main" }
}

pub fn Traffic.person(self, i: Int) -> Text {
  if @has_long_names { long_name("{i % @people}") } else { "person{i % @people}@example.com" }
}

fn Traffic.event(self, i: Int) -> json.RawJson {
  event = json.object().put("sequence", i + 1).put("at_ms", i)
  if i == 0 {
    event.put("type", "recording_started").put("recording", "r1").put("room", @room()).finish_raw()
  } else if i % 2 == 1 {
    event.put("type", "joined").put("person", @person(i / 2)).put("room", @room()).finish_raw()
  } else {
    event.put("type", "left").put("person", @person(i / 2 - 1)).finish_raw()
  }
}

// `call` is the live call that Hana and Hal host, and `others` are those to be removed.
pub data Server {
  process: exec.Child,
  folder: Text,
  call: Url,
  hana: web.Client,
  others: List<Url> = [],
}

fn start_in(folder: Str, memory: Str) -> exec.Child {
  start([
    exec.Variable { name: "STET_MEMORY", value: memory },
    exec.Variable { name: "DATA", value: folder },
  ])
}

pub fn Server.restart_with(edit self, memory: Str) {
  stop(edit @process)
  @process = start_in(@folder, memory)
}

// Runs `f` on a new server with this much memory.
pub fn with_server<E>(memory: Str, f: fn(edit Server) fails E) {
  folder = "data-{Random.below(1 << 50)}"
  (process, media) = (start_in(folder, memory), client(media_token))
  call = create(media, "/calls", `{"title":"Live","hosts":["hana","hal"]}`)
  events = `
    {"events":[
      {"sequence":1,"at_ms":0,"type":"recording_started","recording":"r1","room":"main"},
      {"sequence":2,"at_ms":0,"type":"joined","person":"ann","room":"main"},
      {"sequence":3,"at_ms":600000,"type":"joined","person":"gil","room":"main"}]}
    `
  _ = send(media, "POST", "{call}/events", events)

  var server = Server { process, folder, call, hana: person("hana") }
  f(edit server)
  stop(edit server.process)
}

// Returns the path of another call, which has no events yet.
pub fn Server.add_empty_call(edit self, hosts: [Text], title: Str = "Other") -> Url {
  body = json.object().put("title", title).put("hosts", copy hosts)
  call = create(client(media_token), "/calls", body.finish())
  @others.push(call)
  call
}

// Returns the path of another call, with this traffic.
pub fn Server.add_call(edit self, traffic: Traffic, hosts: [Text] = ["hana"]) -> Url {
  call = @add_empty_call(hosts)
  report(call, List.filled_by(traffic.events + 1, i => traffic.event(i)))
  call
}

// Adds an item to a call, and grants it to this many of its people.
pub fn Server.grant(self, call: Url, traffic: Traffic, count: Size) {
  item = create(@hana, "{call}/agenda", passage(traffic.room(), 0, 1).put("title", "t").finish())
  _ = tasks.map_index(
    count,
    max_tasks: 16,
    i => send(@hana, "PUT", "{item}/grants/{traffic.person(i)}"),
  )
}

// Adds calls until the first 507, and returns how many.
pub fn Server.top_up(edit self, traffic: Traffic) -> Int {
  until_full(() => { _ = @add_call(traffic) })
}

// Adds calls until the first 507, and after five seconds until the next.
pub fn Server.fill(edit self, traffic: Traffic) {
  _ = @top_up(traffic)
  _ = tasks.sleep(5s)
  _ = @top_up(traffic)
}

// Adds calls until even the smallest is refused, and so is this new grant. Large ones are quicker.
pub fn Server.fill_to_the_brim(edit self, grant: Url) {
  for _ in 0..10 {
    for hosts in [500, 10, 3, 0].map(count => long_names(count)) {
      _ = until_full(() => { _ = @add_empty_call(hosts) })
    }

    _ = send(@hana, "PUT", grant) catch Full(_) { return }

    // The store has just freed some memory, as it does when it has rewritten its journal.
    check_status("taking the grant back", status_of(@hana, "DELETE", grant), 204)
  }

  panic("calls are refused while there's still space for a grant")
}

// Issues tokens to new people until five have been refused, a second apart.
pub fn issue_tokens_until_refused() {
  var issued = 0
  for _ in 0..5 {
    _ = until_full(() => {
      _ = send(client(media_token), "POST", "/people/new{issued}/tokens")
      issued += 1
    })

    _ = tasks.sleep(1s)
  }
}

// Removes these calls, and checks that ordinary writes work again within a minute.
pub fn Server.free_space(self, calls: [Url]) {
  media = client(media_token)
  for call in calls {
    check_status("removing a call", status_of(media, "DELETE", call), 204)
  }

  deadline = Clock.monotonic() + 1m
  timed(
    "freeing space",
    () => loop {
      {
        _ = create(media, "/calls", `{"title":"Next","hosts":["hana"]}`)
        _ = send(media, "POST", "/people/newcomer/tokens")
        _ = create(@hana, "{@call}/agenda", passage("main", 0, 1).put("title", "Item").finish())
        return
      } catch Full(_) {}

      if Clock.monotonic() > deadline { panic("writes are refused a minute after the removals") }
      _ = tasks.sleep(100ms)
    },
  )
}
