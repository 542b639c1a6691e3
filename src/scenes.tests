// Helpers for the tests that run the real server on a simulated network, disk and clock.
import json { Json }
import server/scenarios { Reply, TestClient, as_user }
import ./main

const media_token = "a-media-token-for-the-tests"

pub fn with_server(scene: fn()) {
  scenarios.run(main.main, settings: ["MEDIA_TOKENS=sfu:{media_token}"], scene)
}

pub fn media() -> TestClient {
  as_user("media").with_header("authorization", "Bearer {media_token}")
}

pub fn person(name: Str) -> TestClient {
  as_user(name).with_login(media().post("/people/{name}/tokens", ""))
}

// Returns the path of a new call. Unless it's given an allowance, it has the server's default.
pub fn new_call(hosts: [Text], forgiven_drop_ms: Int? = none) -> Text {
  var body = json.object().put("title", "Call of {hosts.join(", ")}").put("hosts", copy hosts)
  if forgiven_drop_ms is some(allowance) { body = body.put("forgiven_drop_ms", allowance) }
  "/calls/{media().post("/calls", body.finish()).text_at("id")}"
}

// Reports events that are written as "SEQUENCE TIME TYPE WHO ROOM", with semicolons between them.
pub fn report(call: Str, script: Str) -> Reply {
  events = script.split(';').filter(line => not line.is_blank()).map(line => event_json(line))
  media().post("{call}/events", `{"events":[` + events.join(",") + "]}")
}

fn event_json(line: Str) -> Text {
  words = line.words().list()
  [sequence, at, kind, who, ..] = words else panic("an event has at least four words")
  subject = if kind.starts_with("recording") { "recording" } else { "person" }
  room = words.get(4).map(name => ",\"room\":\"{name}\"") else ""
  "\{\"sequence\":{sequence},\"at_ms\":{at},\"type\":\"{kind}\",\"{subject}\":\"{who}\"{room}}"
}

// Reports a call's first events, numbering them from 1.
pub fn tell(call: Str, lines: [Str]) {
  numbered = List.filled_by(lines.size, i => "{i + 1} {lines[i]}")
  expect report(call, numbered.join(";")).status() == 200
}

// A playlist's recordings and positions, as in "plenary 0-40, huddle 10-20".
pub fn pieces_in(reply: Reply) -> Text {
  expect reply.status() == 200
  List
    .filled_by(reply.int_at("pieces.size"), i => {
      (start, end) = (reply.int_at("pieces.{i}.start_ms"), reply.int_at("pieces.{i}.end_ms"))
      "{reply.text_at("pieces.{i}.recording")} {start}-{end}"
    })
    .join(", ")
}

pub fn played(viewer: TestClient, call: Str) -> Text { pieces_in(viewer.get("{call}/playlist")) }

// Hana hosts and attends all of the main room, which is recording "a". Ann is there from 200 to
// 500. Bo is in the side room, whose recording "b" starts at 300 and is 500 long.
pub fn board_meeting() -> Text {
  call = new_call(["hana"])
  tell(call, [
    "0 recording_started a main",
    "0 joined hana main",
    "0 joined bo side",
    "200 joined ann main",
    "300 recording_started b side",
    "500 left ann",
    "800 recording_stopped b",
    "1000 recording_stopped a",
  ])

  call
}

// Hana and Hal host. "r1" is recording, Ann has been there from 0, and Gil joins at 600,000.
pub fn live_call() -> Text {
  call = new_call(["hana", "hal"])
  tell(call, ["0 recording_started r1 main", "0 joined ann main", "600000 joined gil main"])
  call
}

fn passage_fields(room: Str, from: Int, to: Int?) -> json.Writer {
  fields = json.object().put("room", room).put("from_ms", from)
  if to is some(end) { fields.put("to_ms", end) } else { fields }
}

pub fn post_item(host: TestClient, call: Str, room: Str, from: Int, to: Int, title: Str) -> Reply {
  host.post("{call}/agenda", passage_fields(room, from, to).put("title", title).finish())
}

// Returns the new item's path.
pub fn add_item(host: TestClient, call: Str, room: Str, from: Int, to: Int) -> Text {
  "{call}/agenda/{post_item(host, call, room, from, to, "{host.name}'s item").text_at("id")}"
}

// It's withdrawn from everyone, unless `only` names a person.
pub fn withdraw_passage(
  host: TestClient,
  call: Str,
  from: Int,
  to: Int,
  room: Str = "main",
  only: Text? = none,
) -> Reply {
  var body = passage_fields(room, from, to)
  if only is some(name) { body = body.put("person", name) }
  host.post("{call}/withdrawals", body.finish())
}

// Shares a whole playlist for an hour, and returns the path that opens the link.
pub fn share(maker: TestClient, call: Str) -> Text {
  "/shared/" + maker.post("{call}/links", `{"expires_in_seconds":3600}`).text_at("token")
}

pub fn close_passage(
  host: TestClient,
  call: Str,
  from: Int,
  to: Int?,
  members: [Text],
  room: Str = "main",
) -> Reply {
  body = passage_fields(room, from, to).put("title", "{host.name}'s session")
  host.post("{call}/closed-sessions", body.put("members", copy members).finish())
}

// A reply's status and its error's code, as in "409 too_many".
pub fn refusal(reply: Reply) -> Text {
  expect not reply.contains("x-partly-done")
  "{reply.status()} {reply.text_at("error")}"
}

// The paths of a call, of its closed session, and of a link to all that Ann had before that.
pub data ClosedMeeting { call: Text, session: Text, earlier_link: Text }

// Hana and Hal host. Hana closes 100,000 to 200,000, with the members Hana, Ann and Bo.
pub fn closed_meeting() -> ClosedMeeting {
  call = new_call(["hana", "hal"])
  tell(call, [
    "0 recording_started r1 main",
    "0 joined hana main",
    "0 joined hal main",
    "0 joined ann main",
    "0 joined gil main",
    "110000 left gil",
    "120000 dropped ann",
    "130000 joined ann main",
    "150000 recording_paused r1",
    "160000 recording_resumed r1",
    "250000 joined bo main",
    "300000 recording_stopped r1",
  ])

  earlier_link = share(person("ann"), call)
  closed = close_passage(person("hana"), call, 100_000, 200_000, ["hana", "ann", "bo"])
  ClosedMeeting { call, session: "{call}/closed-sessions/{closed.text_at("id")}", earlier_link }
}

data TimedPiece { from_ms: Int, to_ms: Int, closed: Bool? }
data TimedPieces is Json { pieces: List<TimedPiece> }

// A playlist's clock times, as in "0-40, 40-90 closed".
pub fn times_in(reply: Reply) -> Text {
  expect reply.status() == 200
  json.decode<TimedPieces>(reply.body).pieces
    .map(piece => {
      expect piece.closed != false
      "{piece.from_ms}-{piece.to_ms}" + if piece.closed is none { "" } else { " closed" }
    })
    .join(", ")
}

pub fn times_of(viewer: TestClient, call: Str) -> Text { times_in(viewer.get("{call}/playlist")) }

// What those who attended all of a `closed_meeting` get.
pub const with_session = "0-100000, 100000-150000 closed, 160000-200000 closed, 200000-300000"
pub const without_session = "0-100000, 200000-300000"
