// These tests fill a small disk. A scene has no memory limit, so test/'s scripts fill the memory.
import server/scenarios { Reply, TestClient, main_host, wait }
import ./scenes { close_passage, live_call, media, person, played, report, with_server }

with scenarios

// `others` has the calls that fill it, and `sent` is how many events the last of them has.
data Server {
  call: Text,
  hana: TestClient,
  ann: TestClient,
  others: List<Text> = [],
  sent: Int = 0,
}

fn on_small_disk(free_bytes: Int, scene: fn(edit Server)) {
  with_server(() => {
    var server = Server { call: live_call(), hana: person("hana"), ann: person("ann") }
    main_host().edit_disk(disk => disk.free_bytes = free_bytes)
    scene(edit server)
  })
}

fn is_accepted(reply: Reply) -> Bool {
  expect reply.status() is 200 | 201 | 204 | 507
  reply.status() != 507
}

fn Server.add_call(edit self) -> Bool {
  created = media().post("/calls", `{"title":"Other","hosts":["hana"]}`)
  if not is_accepted(created) { return false }
  @others.push("/calls/{created.text_at("id")}")
  @sent = 0
  @report_next(["recording_started r1 main"])
}

// Reports more events of the newest call.
fn Server.report_next(edit self, events: [Text]) -> Bool {
  lines = List.filled_by(events.size, i => "{@sent + i + 1} {@sent + i} {events[i]}")
  if not is_accepted(report(@others[@others.size - 1], lines.join(";"))) { return false }
  @sent += events.size
  true
}

fn joins(count: Size) -> List<Text> {
  List.filled_by(count, i => "joined person{i % 50}@example.com main")
}

// Adds calls of 3,000 joins until the first 507, and after five seconds until the next.
fn Server.fill(edit self, batch_size: Size) {
  for pause in [0s, 5s] {
    wait(pause)
    while @add_call() and joins(3000).chunks(batch_size).all(batch => @report_next(batch)) {}
  }
}

fn Server.withdraw(self) -> Reply {
  @hana.post("{@call}/withdrawals", `{"room":"main","from_ms":10000,"to_ms":20000}`)
}

fn Server.check_access_can_end(self) {
  expect @withdraw().status() == 201
  expect close_passage(@hana, @call, 30_000, 40_000, ["hana"]).status() == 201
  expect played(@ann, @call) == "r1 0-10000, r1 20000-30000, r1 40000-600000"
}

test "small batches, single events and tokens leave room on the disk to end access" {
  set_time_limit(120s)
  on_small_disk(2 << 20, server => {
    server.fill(batch_size: 25)
    while server.report_next(joins(1)) {}
    var issued = 0
    while is_accepted(media().post("/people/new{issued}/tokens", "")) { issued += 1 }
    server.check_access_can_end()
  })
}
