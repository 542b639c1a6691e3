// Compares the whole server with model.tests after each of many random steps. Two calls run at
// once, with the same names for their people, rooms and recordings.
import json { Json }
import random { Rng }
import server/scenarios { Reply, TestClient, anonymous, kill, start, wait }
import ./model { Closed, Given, Instant, Item, Line, Link, Model, Skip, Withdrawn }
import ./scenes {
  close_passage, media, new_call, person, post_item, report, with_server, withdraw_passage,
}

const names: List<Text> = ["hana", "ann", "bo"]
const rooms: List<Text> = ["main", "side"]

// The random numbers, and each person's client.
data Stage { rng: Rng, clients: Map<Text, TestClient> }

fn Stage.pick<T: Copy>(edit self, choices: [T]) -> T { choices[@rng.below(choices.size)] }

// Returns an index below `size`, or none if there's none.
fn Stage.index(edit self, size: Int) -> Int? {
  if size == 0 { none } else { @rng.below(size) }
}

fn Stage.improvise(edit self) -> List<Line> {
  var script = List<Line>(), at = 0, started = Set<Text>()
  for _ in 0..50 {
    at += @pick([0, 0, 1, 1, 2, 4])
    (name, room, tape) = (@pick(names), @pick(rooms), @pick<Text>(["a", "b", "c"]))
    kind: Text = if @rng.below(3) > 0 and not started.is_empty() {
      if @rng.below(20) == 0 {
        "ejected"
      } else {
        @pick(["joined", "joined", "joined", "dropped", "dropped", "moved", "left"])
      }
    } else if not started.has(tape) and @rng.below(5) > 0 {
      started.add(tape)
      "recording_started"
    } else if @rng.below(10) == 0 {
      "recording_stopped"
    } else {
      @pick(["recording_paused", "recording_resumed", "recording_resumed"])
    }

    who = if kind.starts_with("recording") { tape } else { name }
    has_room = kind is "joined" | "moved" | "recording_started"
    script.push(Line { at, kind, who, room: if has_room { room } else { "" } })
  }

  script
}

fn Stage.begin_call(edit self) -> Model {
  (allowance, hosts): (Int, List<Text>) =
    (@pick([0, 2, 5, 10, 100]), copy names[..1 + @rng.below(names.size)])
  path = new_call(hosts, allowance)
  Model { path, allowance, script: @improvise(), hosts: Set.of(hosts), participants: Set.of(hosts) }
}

fn send(edit call: Model, indexes: [Int]) {
  lines = indexes.map(i => {
    Line { at, kind, who, room } = call.script[i]
    "{i + 1} {at} {kind} {who} {room}"
  })

  reply = report(call.path, lines.join(";"))
  for index in indexes { call.receive(index) }
  expect reply.int_at("next_sequence") == call.counted + 1
  expect reply.int_at("waiting") == call.arrived.size - call.counted
}

// Sends most of the next few events, and one from anywhere, which may be a repeat.
fn Stage.send_some(edit self, edit call: Model) {
  var indexes: List<Int> = [@rng.below(call.script.size)]
  for index in call.counted..min(call.counted + 16, call.script.size) {
    if @rng.below(8) > 0 { indexes.push(index) }
  }

  @rng.shuffle(edit indexes)
  send(edit call, indexes)
}

data Span is Json { room: Text, from_ms: Int, to_ms: Int }

// It's usually in the part of the call that's known, and may reach past that.
fn Stage.span(edit self, call: Model) -> Span {
  from_ms = @rng.below(call.now + 5)
  Span { room: @pick(rooms), from_ms, to_ms: from_ms + 1 + @rng.below(30) }
}

fn Span.instants(self) -> Set<Instant> {
  Set.of(List.filled_by(@to_ms - @from_ms, i => Instant { room: @room, time: @from_ms + i }))
}

// Checks the reply's status, and returns whether the request was carried out.
fn is_done(reply: Reply, status: Int) -> Bool {
  expect reply.status() == status
  status < 300
}

// Grants a new item or an old one.
fn Stage.grant(edit self, edit call: Model, host: Str) {
  if call.items.is_empty() or @rng.below(2) == 0 {
    span = @span(call)
    added = post_item(@clients[host], call.path, span.room, span.from_ms, span.to_ms, "Item")
    if not is_done(added, call.status_for(host, 201)) { return }
    call.items.push(Item {
      path: "{call.path}/agenda/{added.text_at("id")}",
      instants: span.instants(),
    })
  }

  (index, name) = (@rng.below(call.items.size), @pick(names))
  @grant_item(edit call, host, index, name)

  // Other hosts often make the same grant.
  for other in call.hosts.keys() {
    if @rng.below(2) == 0 { @grant_item(edit call, other, index, name) }
  }
}

fn Stage.grant_item(self, edit call: Model, host: Str, index: Int, name: Str) {
  status = call.status_for(host, if call.participants.has(name) { 204 } else { 404 })
  if is_done(@clients[host].put("{call.items[index].path}/grants/{name}", ""), status) {
    call.items[index].grants.push(Given { to: name, by: host })
  }
}

fn Stage.take_back(edit self, edit call: Model, host: Str) {
  index = @index(call.items.size) else return
  item = call.items[index]
  name = item.grants.first()?.to else @pick(names)
  status = call.status_for(host, if item.is_granted_to(name) { 204 } else { 404 })
  if is_done(@clients[host].delete("{item.path}/grants/{name}"), status) {
    call.items[index].grants.retain(grant => grant.to != name)
  }
}

fn Stage.remove_item(edit self, edit call: Model, host: Str) {
  index = @index(call.items.size) else return
  if is_done(@clients[host].delete(call.items[index].path), call.status_for(host, 204)) {
    _ = call.items.remove(index)
  }
}

fn Stage.withdraw(edit self, edit call: Model, host: Str) {
  span = @span(call)
  from: Text? = if @rng.below(2) == 0 { @pick(names) } else { none }
  status = if not call.participants.has(from else host) {
    404
  } else if not call.has_started_recording(span.room) {
    409
  } else if span.to_ms <= call.now and not call.has_taped_any(span.instants()) {
    409
  } else {
    201
  }

  reply = withdraw_passage(@clients[host], call.path, span.from_ms, span.to_ms, span.room, from)
  if is_done(reply, call.status_for(host, status)) {
    path = "{call.path}/withdrawals/{reply.text_at("id")}"
    call.withdrawals.push(Withdrawn { path, instants: span.instants(), person: from })
  }
}

fn Stage.lift(edit self, edit call: Model, host: Str) {
  index = @index(call.withdrawals.size) else return
  if is_done(@clients[host].delete(call.withdrawals[index].path), call.status_for(host, 204)) {
    _ = call.withdrawals.remove(index)
  }
}

fn Stage.close(edit self, edit call: Model, host: Str) {
  span = @span(call)
  to: Int? = if @rng.below(3) == 0 { none } else { span.to_ms }
  var members = List<Text>()
  for _ in 0..@rng.below(5) { members.push(@pick(names)) }
  status = if not members.all(name => call.participants.has(name)) {
    404
  } else if not call.has_started_recording(span.room) {
    409
  } else if to is some(end) and end <= call.now and not call.has_taped_any(span.instants()) {
    409
  } else {
    201
  }

  reply = close_passage(@clients[host], call.path, span.from_ms, to, members, span.room)
  if is_done(reply, call.status_for(host, status)) {
    path = "{call.path}/closed-sessions/{reply.text_at("id")}"
    call.sessions.push(Closed {
      path,
      room: span.room,
      from: span.from_ms,
      to,
      members: Set.of(members),
    })
  }
}

fn Stage.change_session(edit self, edit call: Model, host: Str) {
  index = @index(call.sessions.size) else return
  (session, name, client) = (call.sessions[index], @pick(names), @clients[host])
  member_path = "{session.path}/members/{name}"
  match @rng.below(4) {
    0 => {
      status = call.status_in(session, host, if call.participants.has(name) { 204 } else { 404 })
      if is_done(client.put(member_path, ""), status) { call.sessions[index].members.add(name) }
    }
    1 => {
      status = call.status_in(session, host, if session.members.has(name) { 204 } else { 404 })
      if is_done(client.delete(member_path), status) {
        _ = call.sessions[index].members.swap_remove(name)
      }
    }
    2 => {
      to = session.from + @rng.below(10)
      status = if session.to is not none { 409 } else if to == session.from { 400 } else { 200 }
      reply = client.post("{session.path}/end", json.object().put("to_ms", to).finish())
      if is_done(reply, call.status_in(session, host, status)) { call.sessions[index].to = to }
    }
    else => if is_done(client.delete(session.path), call.status_in(session, host, 204)) {
      _ = call.sessions.remove(index)
    }
  }
}

fn switch_role(edit call: Model, name: Str) {
  path = "{call.path}/hosts/{name}"
  if call.hosts.has(name) {
    expect media().delete(path).status() == 204
    call.end_role(name)
  } else {
    expect media().put(path, "").status() == 204
    call.hosts.add(name)
    call.participants.add(name)
  }
}

// A link ends half an hour before the last of its hours does.
fn Stage.share(edit self, edit call: Model, maker: Str) {
  hours_left = 1 + @rng.below(3)
  var body = json.object().put("expires_in_seconds", hours_left * 3600 - 1800)
  var shared = call.shareable(maker)
  if @rng.below(2) == 0 {
    span = @span(call)
    (body, shared) = (body.put("only", span), shared.intersection(span.instants()))
  }

  status = if not call.participants.has(maker) {
    404
  } else if shared.is_empty() {
    409
  } else {
    201
  }

  reply = @clients[maker].post("{call.path}/links", body.finish())
  if is_done(reply, status) {
    (path, url) = ("{call.path}/links/{reply.text_at("id")}", "/shared/{reply.text_at("token")}")
    call.links.push(Link { path, url, maker, shared, hours_left })
  }
}

fn Stage.unshare(edit self, edit call: Model, name: Str) {
  edit link = call.links[@index(call.links.size) else return]
  if link.hours_left > 0
      and is_done(@clients[name].delete(link.path), if name == link.maker { 204 } else { 404 }) {
    link.hours_left = 0
  }
}

type Action =
  | send
  | grant
  | take_back
  | remove_item
  | withdraw
  | lift
  | close
  | change_session
  | switch_role
  | share
  | unshare
  | revoke_tokens
  | wait_an_hour
  | crash

// The steps that build a call up come more often.
const actions: List<Action> = Action.all + [
  :send,
  :send,
  :send,
  :grant,
  :grant,
  :grant,
  :withdraw,
  :withdraw,
  :close,
  :close,
  :change_session,
  :change_session,
  :change_session,
  :share,
  :share,
  :share,
  :share,
]

fn Stage.step(edit self, edit calls: [Model], which: Int) {
  edit call = calls[which]
  name = @pick(names)
  host = if call.hosts.is_empty() or @rng.below(6) == 0 { name } else { @pick(call.hosts.keys()) }
  match @pick(actions) {
    :send => @send_some(edit call)
    :grant => @grant(edit call, host)
    :take_back => @take_back(edit call, host)
    :remove_item => @remove_item(edit call, host)
    :withdraw => @withdraw(edit call, host)
    :lift => @lift(edit call, host)
    :close => @close(edit call, host)
    :change_session => @change_session(edit call, host)
    :switch_role => switch_role(edit call, if call.hosts.size > 1 { host } else { name })
    :share => @share(edit call, name)
    :unshare => @unshare(edit call, name)
    :revoke_tokens => {
      expect media().delete("/people/{name}/tokens").status() == 204
      @clients[name] = person(name)
      change_links(edit calls, link => if link.maker == name { link.hours_left = 0 })
    }
    :wait_an_hour => {
      wait(1h)
      change_links(edit calls, link => link.hours_left -= 1)
    }
    :crash => {
      kill()
      start([])
    }
  }
}

fn change_links(edit calls: [Model], change: fn(edit Link)) {
  for edit call in calls {
    for edit link in call.links { change(edit link) }
  }
}

data SentPiece {
  recording: Text,
  start_ms: Int,
  end_ms: Int,
  room: Text,
  from_ms: Int,
  to_ms: Int,
  closed: Bool?,
}

data Sent is Json { pieces: List<SentPiece> }
data SentGaps is Json { gaps: List<Skip> }

// Plays a playlist off the model's tapes, and returns what's seen.
fn watch(call: Model, reply: Reply) -> Set<Instant> {
  pieces = json.decode<Sent>(reply.body).pieces
  expect pieces.map(piece => piece.from_ms).is_sorted()
  var seen = Set<Instant>()
  for piece in pieces {
    tape = call.tapes.get(piece.recording) else panic("there's no such recording")
    expect piece.start_ms < piece.end_ms
    expect piece.end_ms - piece.start_ms == piece.to_ms - piece.from_ms
    for offset, instant in tape.frames[piece.start_ms..piece.end_ms] {
      expect instant == Instant { room: piece.room, time: piece.from_ms + offset }
      expect call.longest_rolling[instant].has(piece.recording)
      expect piece.closed == if call.is_closed(instant) { some(true) } else { none }
      expect not seen.has(instant)
      seen.add(instant)
    }
  }

  seen
}

fn compare_audience(call: Model, session: Closed, reply: Reply) {
  expect reply.int_at("recorded_ms") == call.length_in(session, Set.of(call.longest_rolling.keys()))
  expect reply.int_at("audience.size") == call.participants.size
  for i, name in call.participants.keys().sorted() {
    expect reply.json_at("audience.{i}")
      == json.object()
        .put("person", name)
        .put("member", session.members.has(name))
        .put("present_ms", call.length_in(session, call.people.get(name)?.present else Set()))
        .put("playable_ms", call.length_in(session, call.playable(name)))
        .finish()
  }
}

data SentItem { id: Text, granted_to: List<Text> }
data SentAgenda is Json { items: List<SentItem> }

// This also shows a grant that adds nothing to a playlist.
fn compare_grants(call: Model, reply: Reply) {
  sent = json.decode<SentAgenda>(reply.body).items
  expect Map.of(sent, item => ("{call.path}/agenda/{item.id}", item.granted_to)) == Map.of(
    call.items,
    item => (item.path, names.sorted().filter(name => item.is_granted_to(name))),
  )
}

// Compares every playlist, gap, grant, audience and link, and then forgets the links that have
// ended.
fn Stage.compare(self, edit call: Model) {
  for name, client in @clients {
    reply = client.get("{call.path}/playlist")
    if is_done(reply, if call.participants.has(name) { 200 } else { 404 }) {
      expect watch(call, reply) == call.playable(name)
    }

    skipped = client.get("{call.path}/gaps")
    if is_done(skipped, reply.status()) {
      expect json.decode<SentGaps>(skipped.body).gaps == call.gaps(name)
    }
  }

  if call.hosts.keys().first() is some(host) {
    compare_grants(call, @clients[host].get("{call.path}/agenda"))
    for session in call.sessions {
      compare_audience(call, session, @clients[host].get("{session.path}/audience"))
    }
  }

  for link in call.links {
    reply = anonymous().get(link.url)
    if is_done(reply, if link.hours_left > 0 { 200 } else { 404 }) {
      expect watch(call, reply) == link.shared.intersection(call.shareable(link.maker))
    }
  }

  call.links.retain(link => link.hours_left > 0)
}

test "playlists, links and audiences have just what the model allows" (seed: u32) with scenarios {
  set_time_limit(120s)
  with_server(() => {
    var stage = Stage {
      rng: random.new(seed),
      clients: Map.of(names, name => (name, person(name))),
    }

    var calls = [stage.begin_call(), stage.begin_call()]
    for edit call in calls { stage.send_some(edit call) }
    for _ in 0..80 {
      which = stage.pick([0, 0, 0, 1])
      stage.step(edit calls, which)
      stage.compare(edit calls[which])
    }

    for edit call in calls {
      var all = List.filled_by(call.script.size, i => Int(i))
      stage.rng.shuffle(edit all)
      for batch in all.chunks(20) { send(edit call, batch) }
      stage.compare(edit call)
    }
  })
}
