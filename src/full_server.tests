// What a full server does. A scene has no memory limit, so these tests take away a disk's free
// space, pretend that memory is short, or fill a small disk. test/'s scripts fill the built
// program's memory.
import json
import runtime
import tasks
import server/scenarios {
  Reply, TestClient, anonymous, becomes_true, main_host, send_sigterm, served_routes, start,
  stored_rows, wait,
}
import ./scenes {
  add_item, board_meeting, close_passage, live_call, media, new_call, person, pieces_in, played,
  post_item, report, share, times_of, with_server, withdraw_passage,
}

with scenarios

// As long as a name may be.
fn long_name(number: Int) -> Text { number.zero_pad(100) }

fn long_names(count: Size) -> List<Text> { List.filled_by(count, i => long_name(i)) }

test "every way of ending access works on a full disk" {
  with_server(() => {
    (call, hana, ann) = (board_meeting(), person("hana"), person("ann"))
    item = add_item(hana, call, "main", 0, 10)
    _ = hana.put("{item}/grants/ann", "")
    link = share(ann, call)
    link_id = ann.get("{call}/links").text_at("links.0.id")

    main_host().edit_disk(disk => disk.free_bytes = 0)
    expect hana.put("{item}/grants/bo", "").status() == 507

    // The reply, its status, and what the link offers afterward if it still opens.
    (reply, status, offered): (Reply, Int, Text?) = match each(0..8) {
      0 => (withdraw_passage(hana, call, 0, 300), 201, "a 300-500")
      1 => (hana.delete("{item}/grants/ann"), 204, "a 200-500")
      2 => (hana.delete(item), 204, "a 200-500")
      3 => (media().delete("{call}/hosts/hana"), 204, "a 200-500")
      4 => (report(call, "9 1000 ejected hana"), 200, "a 200-500")
      5 => (ann.delete("{call}/links/{link_id}"), 204, none)
      6 => (media().delete("/people/ann/tokens"), 204, none)
      else => (media().delete(call), 204, none)
    }

    expect reply.status() == status
    if offered is some(pieces) {
      expect played(ann, call) == pieces and pieces_in(anonymous().get(link)) == pieces
    } else {
      expect anonymous().get(link).status() == 404
    }
  })
}

test "closing a passage and removing a member work on a full disk" {
  with_server(() => {
    (call, hana, ann) = (board_meeting(), person("hana"), person("ann"))
    (item, link) = (add_item(hana, call, "main", 0, 10), share(ann, call))
    main_host().edit_disk(disk => disk.free_bytes = 0)
    expect hana.put("{item}/grants/bo", "").status() == 507

    closed = close_passage(hana, call, 0, 300, ["ann"])
    expect closed.status() == 201
    expect played(hana, call) == "a 300-1000" and pieces_in(anonymous().get(link)) == "a 300-500"
    expect played(ann, call) == "a 200-300, a 300-500"

    expect hana.delete("{call}/closed-sessions/{closed.text_at("id")}/members/ann").status() == 204
    expect played(ann, call) == "a 300-500"
  })
}

test "the largest session can be closed on a full disk" {
  with_server(() => {
    (call, hana) = (board_meeting(), person("hana"))
    members = long_names(200)
    for name in members { _ = media().put("{call}/hosts/{name}", "") }
    ann = person("ann")
    main_host().edit_disk(disk => disk.free_bytes = 0)
    expect close_passage(hana, call, 0, 300, members).status() == 201
    expect times_of(ann, call) == "300-500"
  })
}

test "new calls and events leave the last of the memory for ending access" {
  with_server(() => {
    (call, hana) = (board_meeting(), person("hana"))
    (new, joined) = (`{"title":"Next","hosts":[]}`, "10 1000 joined cy main")
    runtime.simulate_memory_shortage(true)
    refused = hana.post("{call}/agenda", `{"title":"Pay","room":"main","from_ms":0,"to_ms":1}`)
    expect refused.status() == 507
    for reply in [media().post("/calls", new), report(call, joined)] {
      expect reply.status() == 507 and reply.body == refused.body
    }

    // A report that adds nothing gets its usual answer.
    expect report(call, "8 1000 recording_stopped a").status() == 200
    expect report(call, "8 1000 left hana").status() == 409

    // A host can still be appointed and sign in, and another can be ejected.
    expect media().put("{call}/hosts/hal", "").status() == 204
    expect person("hal").get("{call}/closed-sessions").status() == 200
    expect report(call, "9 1000 ejected hana").status() == 200
    expect hana.get("{call}/closed-sessions").status() == 403

    runtime.simulate_memory_shortage(false)
    expect media().post("/calls", new).status() == 201 and report(call, joined).status() == 200
  })
}

// A server on a small disk. `others` has the calls that fill it, and `sent` is how many events the
// last of them has.
data Server {
  call: Text,
  hana: TestClient,
  ann: TestClient,
  others: List<Text> = [],
  sent: Int = 0,
}

fn on_small_disk(free_bytes: Int, scene: fn(edit Server)) {
  with_server(() => {
    var server = Server { call: live_call(), hana: person("hana"), ann: person("ann") }
    wait(2m)  // The store rewrites its journal by itself a minute after it starts.
    main_host().edit_disk(disk => disk.free_bytes = free_bytes)
    scene(edit server)
  })
}

fn is_accepted(reply: Reply) -> Bool {
  expect reply.status() is 200 | 201 | 204 | 507
  reply.status() != 507
}

fn Server.add_call(edit self) -> Bool {
  created = media().post("/calls", `{"title":"Other","hosts":["hana"]}`)
  if not is_accepted(created) { return false }
  @others.push("/calls/{created.text_at("id")}")
  @sent = 0
  @report_next(["recording_started r1 main"])
}

// Reports more events of the newest call.
fn Server.report_next(edit self, events: [Text]) -> Bool {
  lines = List.filled_by(events.size, i => "{@sent + i + 1} {@sent + i} {events[i]}")
  if not is_accepted(report(@others[@others.size - 1], lines.join(";"))) { return false }
  @sent += events.size
  true
}

fn joins(count: Size) -> List<Text> {
  List.filled_by(count, i => "joined person{i % 50}@example.com main")
}

// Adds calls of 3,000 joins until the first 507, and after five seconds until the next.
fn Server.fill(edit self, batch_size: Size) {
  for pause in [0s, 5s] {
    wait(pause)
    while @add_call() and joins(3000).chunks(batch_size).all(batch => @report_next(batch)) {}
  }
}

fn Server.check_access_can_end(self) {
  expect withdraw_passage(@hana, @call, 10_000, 20_000).status() == 201
  expect close_passage(@hana, @call, 30_000, 40_000, ["hana"]).status() == 201
  expect played(@ann, @call) == "r1 0-10000, r1 20000-30000, r1 40000-600000"
}

fn remove_all(calls: [Text]) {
  for call in calls { expect media().delete(call).status() == 204 }
}

fn Server.check_space_comes_back(edit self) {
  expect becomes_true(1m, () => {
    is_accepted(post_item(@hana, @call, "main", 0, 1, "Budget"))
      and @add_call()
      and is_accepted(media().post("/people/newcomer/tokens", ""))
  })
}

test "removing calls from a full disk leaves room to withdraw, and then makes more" {
  set_time_limit(120s)
  on_small_disk(8 << 20, server => {
    server.fill(batch_size: 1000)
    remove_all(server.others[..5])
    wait(10s)
    expect withdraw_passage(server.hana, server.call, 10_000, 20_000).status() == 201
    expect played(server.ann, server.call) == "r1 0-10000, r1 20000-600000"

    remove_all(server.others[5..])
    server.check_space_comes_back()
    expect server.report_next(joins(1000))

    send_sigterm()
    start([])
    expect played(server.ann, server.call) == "r1 0-10000, r1 20000-600000"
  })
}

test "small batches, single events and tokens leave room on the disk to end access" {
  set_time_limit(120s)
  on_small_disk(2 << 20, server => {
    server.fill(batch_size: 25)
    while server.report_next(joins(1)) {}
    var issued = 0
    while is_accepted(media().post("/people/new{issued}/tokens", "")) { issued += 1 }
    server.check_access_can_end()
  })
}

// Each kind of ordinary write. An ejection comes along with a batch of other events.
table Write      | route: Str {
  call           | "POST /calls"
  events         | "POST /calls/:call/events"
  guest_ejection | "POST /calls/:call/events"
  host           | "PUT /calls/:call/hosts/:person"
  guest_token    | "POST /people/:person/tokens"
  host_token     | "POST /people/:person/tokens"
  item           | "POST /calls/:call/agenda"
  grant          | "PUT /calls/:call/agenda/:item/grants/:person"
  member         | "PUT /calls/:call/closed-sessions/:session/members/:person"
  link           | "POST /calls/:call/links"
}

// An ordinary write that can't be repeated, since each takes a new session.
const ending_a_session = "POST /calls/:call/closed-sessions/:session/end"

const ending_access: List<Text> = [
  "POST /calls/:call/withdrawals",
  "POST /calls/:call/closed-sessions",
]

test "every route that adds data is tried below" {
  with_server(() => {
    for (method, path) in served_routes() {
      route = "{method} {path}"
      expect method is "GET" | "DELETE"
        or route == ending_a_session
        or ending_access.has(route)
        or Write.all.any(write => write.route == route)
    }
  })
}

// `item` and `session` are in the live call, and `count` is how many writes have been sent.
data Writer { item: Text, session: Text, count: Int = 0 }

// Each has a new idempotency key, which takes room even if the write changes nothing.
fn Writer.send(edit self, edit server: Server, write: Write) -> Bool {
  @count += 1
  (key, name) = ("key{@count}", long_name(@count))
  [sfu, hana, ann] = [media(), server.hana, server.ann].map(client => {
    client.with_header("idempotency-key", key)
  }) else panic("there are three")

  item = json.object().put("title", "t".repeat(500)).put("room", "main").put("from_ms", 0)
  match write {
    :call => server.add_call()
    :events => server.report_next(joins(5))
    :guest_ejection => server.report_next(joins(5) + ["ejected {name}"])
    :host => is_accepted(sfu.put("{server.call}/hosts/{name}", ""))
    :guest_token => is_accepted(sfu.post("/people/{name}/tokens", ""))
    :host_token => is_accepted(sfu.post("/people/hal/tokens", ""))
    :item => is_accepted(hana.post("{server.call}/agenda", item.put("to_ms", 1).finish()))
    :grant => is_accepted(hana.put("{@item}/grants/gil", ""))
    :member => is_accepted(hana.put("{@session}/members/gil", ""))
    :link => is_accepted(ann.post("{server.call}/links", `{"expires_in_seconds":60}`))
  }
}

// Sends one kind of write until it's refused, and returns how many were accepted.
fn Writer.flood(edit self, edit server: Server, write: Write) -> Int {
  var accepted = 0
  while @send(edit server, write) { accepted += 1 }
  accepted
}

test "whichever writes fill the disk, access can still be ended" {
  set_time_limit(120s)
  on_small_disk(400_000, server => {
    Server { call, hana, .. } = copy server
    closed = close_passage(hana, call, 700_000, none, ["hana"])
    var writer = Writer {
      item: add_item(hana, call, "main", 0, 1),
      session: "{call}/closed-sessions/{closed.text_at("id")}",
    }

    expect server.add_call()
    first = each(Write.all)
    expect writer.flood(edit server, first) > 0
    if first != :host_token { server.hana = person("hana") }

    // Rewriting the journal frees a little.
    loop {
      wait(2s)
      if Write.all.sum(write => writer.flood(edit server, write)) == 0 { break }
    }

    expect hana.post("{writer.session}/end", `{"to_ms":800000}`).status() == 507
    server.check_access_can_end()
    expect report(call, "4 600000 ejected hal").status() == 200
  })
}

// Each would fit by itself, and together they're more than the whole disk.
test "writes that are sent at the same time can't all count on the same room" {
  set_time_limit(120s)
  on_small_disk(400_000, server => {
    lines = List.filled_by(100, i => "{i + 1} 0 joined {long_name(i)} main").join(";")
    calls = List.filled_by(20, _ => new_call(["hana"]))
    accepted = tasks.map(calls, call => is_accepted(report(call, lines)))
    expect accepted.has(true) and accepted.has(false)
    expect main_host().edit_disk(disk => disk.free_bytes) > 280_000
    server.hana = person("hana")
    server.check_access_can_end()
  })
}

test "repeated reports and revocations take nothing from a full disk's reserve" {
  on_small_disk(400_000, server => {
    while is_accepted(media().post("/people/hal/tokens", "")) {}
    free_bytes = main_host().edit_disk(disk => disk.free_bytes)
    for i in 0..20 {
      expect report(server.call, "2 0 joined ann main").status() == 200
      keyed = media().with_header("idempotency-key", "key{i}")
      expect keyed.delete("/people/gil/tokens").status() == 204
    }

    expect main_host().edit_disk(disk => disk.free_bytes) == free_bytes
  })
}

test "a full server gives other refusals first, and still lifts a withdrawal and reopens a session" {
  on_small_disk(400_000, server => {
    Server { call, hana, ann, .. } = copy server
    withdrawn = withdraw_passage(hana, call, 10_000, 20_000)
    closed = close_passage(hana, call, 30_000, 40_000, ["hana"])
    server.fill(batch_size: 25)
    while is_accepted(post_item(hana, call, "main", 5, 6, "Budget")) {}

    expect post_item(ann, call, "main", 5, 6, "Budget").status() == 403
    expect post_item(hana, call, "main", 5, 5, "Budget").status() == 400
    expect hana.delete("{call}/withdrawals/{withdrawn.text_at("id")}").status() == 204
    expect hana.delete("{call}/closed-sessions/{closed.text_at("id")}").status() == 204
    expect played(ann, call) == "r1 0-600000"
  })
}

test "removing just a few calls from a full disk makes room" {
  set_time_limit(120s)
  on_small_disk(8 << 20, server => {
    server.fill(batch_size: 1000)
    remove_all(server.others[..2])
    wait(1m)
    expect server.add_call() and server.report_next(joins(1000))
  })
}

test "removing calls doesn't stop withdrawals on a disk that something else has filled" {
  set_time_limit(120s)
  on_small_disk(100 << 20, server => {
    for _ in 0..15 {
      expect server.add_call() and joins(3000).chunks(1000).all(batch => server.report_next(batch))
    }

    main_host().edit_disk(disk => disk.free_bytes = 0)
    remove_all(server.others)
    wait(1m)
    server.check_access_can_end()

    // The rows go once there's room to say so.
    main_host().edit_disk(disk => disk.free_bytes = 3 << 20)
    server.check_space_comes_back()
    expect becomes_true(1m, () => stored_rows("removals").is_empty())
    expect stored_rows("events").size == 4
  })
}

fn Server.add_crowded_call(edit self) -> Bool {
  @add_call() and @report_next(long_names(100).map(name => "joined {name} main"))
}

// What most of a full disk holds. The last two go on into the reserve.
type Bulk = events | hosts | items | withdrawals | sessions

// Returns whether all of 100 such requests were accepted.
fn Server.post_many(self, path: Str, body: json.Writer) -> Bool {
  text = (copy body).put("room", "main").put("from_ms", 0).put("to_ms", 1000).finish()
  for _ in 0..100 {
    if not is_accepted(@hana.post(path, text)) { return false }
  }

  true
}

fn Server.fill_with(edit self, bulk: Bulk) {
  titled = json.object().put("title", "t".repeat(500))
  match bulk {
    :hosts => loop {
      created = media().post("/calls", (copy titled).put("hosts", long_names(100)).finish())
      if not is_accepted(created) { return }
      @others.push("/calls/{created.text_at("id")}")
    }
    :items => while @add_call() and @post_many("{@others[@others.size - 1]}/agenda", titled) {}
    else => while @add_crowded_call() {}
  }

  (route, body) = match bulk {
    :withdrawals => ("withdrawals", json.object().put("person", long_names(100)[0]))
    :sessions => ("closed-sessions", titled.put("members", long_names(100)))
    else => return
  }

  var rounds = 0
  while @post_many("{@others[rounds % 10]}/{route}", body) { rounds += 1 }
}

test "whatever calls fill the disk with, removing them makes room" {
  set_time_limit(120s)
  on_small_disk(2 << 20, server => {
    bulk = each(Bulk.all)
    server.fill_with(bulk)
    if bulk is :withdrawals | :sessions {
      remove_all(server.others)
    } else {
      // Half of them go one by one, and access can be ended throughout.
      for call in server.others[..server.others.size / 2] {
        remove_all([call])
        wait(300ms)
        expect withdraw_passage(server.hana, server.call, 10_000, 20_000).status() == 201
      }
    }

    server.check_space_comes_back()
    wait(1m)
    expect server.add_call() and server.report_next(joins(500))
    server.check_access_can_end()
  })
}

test "rows that are saved again and again never fill the disk" {
  set_time_limit(120s)
  on_small_disk(1 << 20, server => {
    expect server.add_crowded_call()
    (call, names) = (server.others[0], long_names(100))
    closed = close_passage(server.hana, call, 0, none, names + ["hana"])
    member = "{call}/closed-sessions/{closed.text_at("id")}/members/{names[0]}"
    for _ in 0..100 {
      expect server.hana.delete(member).status() == 204
      expect server.hana.put(member, "").status() == 204
      wait(2s)
    }
  })
}
