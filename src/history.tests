// Compares the whole server with a slow model, on random calls. The model acts each call out one
// millisecond at a time, and uses none of the server's code.
import json { Json }
import random { Rng }
import server/scenarios { Reply, anonymous }
import ./scenes { add_item, new_call, person, report, with_server }

const guests: List<Text> = ["ann", "bo"]
const rooms: List<Text> = ["main", "side"]

// One millisecond in one room.
data Instant { room: Text, time: Int }

data Guest {
  room: Text? = none,
  dropped_from: Instant? = none,
  was_ejected: Bool = false,
  may_play: Set<Instant> = Set(),
}

// An instant's index in `frames` is its position.
data Tape {
  room: Text,
  is_paused: Bool = false,
  is_stopped: Bool = false,
  frames: List<Instant> = [],
}

data Model { now: Int = 0, people: Map<Text, Guest> = Map(), tapes: Map<Text, Tape> = Map() }

fn Model.tick(edit self) {
  for _, edit guest in @people {
    if guest.room is some(room) { guest.may_play.add(Instant { room, time: @now }) }
  }

  for _, edit tape in @tapes {
    if not (tape.is_paused or tape.is_stopped) {
      tape.frames.push(Instant { room: tape.room, time: @now })
    }
  }

  @now += 1
}

fn Guest.act(edit self, kind: Str, room: Str, now: Int) {
  if kind == "dropped" {
    if @room.take() is some(left) { @dropped_from = Instant { room: left, time: now } }
    return
  }

  if @dropped_from.take() is some(drop)
      and kind == "joined"
      and drop.room == room
      and now - drop.time <= 30
      and not @was_ejected {
    for time in drop.time..now { @may_play.add(Instant { room, time }) }
  }

  if kind == "ejected" { @was_ejected = true }
  @room = if kind == "joined" or (kind == "moved" and @room is not none) { room } else { none }
}

fn pick<T: Copy>(edit rng: Rng, choices: [T]) -> T { choices[rng.below(choices.size)] }

// Acts out a random event, and returns it as `report` takes it, without its number and time.
fn Model.improvise(edit self, edit rng: Rng) -> Text {
  room = pick(edit rng, rooms)
  if rng.below(4) > 0 {
    name = pick(edit rng, guests)
    kind = if rng.below(20) == 0 {
      "ejected"
    } else {
      pick(edit rng, ["joined", "joined", "joined", "dropped", "dropped", "moved", "left"])
    }

    @people.get_or_insert(name, Guest {}).act(kind, room, @now)
    return if kind is "joined" | "moved" { "{kind} {name} {room}" } else { "{kind} {name}" }
  }

  id = pick(edit rng, ["a", "b", "c"])
  edit tape = @tapes.get(id) else {
    @tapes[id] = Tape { room }
    return "recording_started {id} {room}"
  }

  if rng.below(8) == 0 {
    tape.is_stopped = true
    return "recording_stopped {id}"
  }

  tape.is_paused = rng.below(2) == 0
  if tape.is_paused { "recording_paused {id}" } else { "recording_resumed {id}" }
}

fn Model.playable(self, name: Str) -> Set<Instant> {
  guest = @people.get(name) else panic("every guest has joined")
  guest.may_play.intersection(Set.of(@tapes.values().flat_map(tape => tape.frames)))
}

data SentPiece { recording: Text, start_ms: Int, end_ms: Int, room: Text, from_ms: Int, to_ms: Int }
data Sent is Json { pieces: List<SentPiece> }

// Plays a playlist off the model's tapes, and returns what's seen.
fn Model.watch(self, reply: Reply) -> Set<Instant> {
  pieces = json.decode<Sent>(reply.body).pieces
  expect pieces.map(piece => piece.from_ms).is_sorted()
  var seen = Set<Instant>()
  for piece in pieces {
    tape = @tapes.get(piece.recording) else panic("there's no such recording")
    expect piece.start_ms < piece.end_ms
    expect piece.end_ms - piece.start_ms == piece.to_ms - piece.from_ms
    for offset, instant in tape.frames[piece.start_ms..piece.end_ms] {
      expect instant == Instant { room: piece.room, time: piece.from_ms + offset }
      expect not seen.has(instant)
      seen.add(instant)
    }
  }

  seen
}

// Acts out a call, and reports its events in a random order.
fn hold_call(call: Str, edit rng: Rng) -> Model {
  var model = Model {}, lines = List<Text>()
  for name in guests {
    model.people[name] = Guest { room: "main" }
    lines.push("{lines.size + 1} 0 joined {name} main")
  }

  for _ in 0..50 {
    for _ in 0..pick(edit rng, [0, 0, 1, 15, 30]) { model.tick() }
    event = model.improvise(edit rng)
    lines.push("{lines.size + 1} {model.now} {event}")
  }

  rng.shuffle(edit lines)
  for batch in lines.chunks(20) { expect report(call, batch.join(";")).status() == 200 }
  model
}

// Has the host grant a random passage to a guest, and then withdraw another from them.
fn grant_and_withdraw(call: Str, name: Str, edit model: Model, edit rng: Rng) {
  hana = person("hana")
  edit guest = model.people.get(name) else panic("every guest has joined")
  (room, granted, withdrawn) = (pick(edit rng, rooms), rng.below(400), rng.below(400))
  _ = hana.put("{add_item(hana, call, room, granted, granted + 60)}/grants/{name}", "")
  for time in granted..granted + 60 { guest.may_play.add(Instant { room, time }) }

  body = json.object()
    .put("person", name)
    .put("room", room)
    .put("from_ms", withdrawn)
    .put("to_ms", withdrawn + 40)
  _ = hana.post("{call}/withdrawals", body.finish())
  guest.may_play.retain(it => not (it.room == room and withdrawn <= it.time < withdrawn + 40))
}

test "playlists and links play just what the model allows" (seed: u32) with scenarios {
  set_time_limit(120s)
  with_server(() => {
    var rng = random.new(seed)
    call = new_call("hana")
    var model = hold_call(call, edit rng)
    for name in guests {
      (guest, attended) = (person(name), model.playable(name))
      expect model.watch(guest.get("{call}/playlist")) == attended
      link = guest.post("{call}/links", `{"expires_in_seconds":3600}`)
      expect link.status() == if attended.is_empty() { 409 } else { 201 }

      grant_and_withdraw(call, name, edit model, edit rng)
      expect model.watch(guest.get("{call}/playlist")) == model.playable(name)
      if link.status() == 201 {
        offered = model.watch(anonymous().get("/shared/{link.text_at("token")}"))
        expect offered == attended.intersection(model.playable(name))
      }
    }
  })
}
