// A slow model of one call, written from README.md and NOTES.md. It acts the call out one
// millisecond at a time, and uses none of the server's code.

// One millisecond in one room.
pub data Instant { room: Text, time: Int }

// An event, as `scenes.report` takes it. `room` is empty if its kind has none.
pub data Line { at: Int, kind: Text, who: Text, room: Text = "" }

pub data Guest {
  room: Text? = none,
  dropped_from: Instant? = none,
  was_ejected: Bool = false,
  present: Set<Instant> = Set(),
  attended: Set<Instant> = Set(),  // with forgiven drops
}

// An instant's index in `frames` is its position. `rolling_since` is none during a pause.
pub data Tape {
  room: Text,
  rolling_since: Int?,
  is_stopped: Bool = false,
  frames: List<Instant> = [],
}

// `grants` has each grantee, along with each host who granted it to them and has been one since.
pub data Item { path: Text, instants: Set<Instant>, grants: List<Given> = [] }
pub data Given { to: Text, by: Text }
pub data Withdrawn { path: Text, instants: Set<Instant>, person: Text? }
pub data Closed { path: Text, room: Text, from: Int, to: Int?, members: Set<Text> }
pub data Link { path: Text, url: Text, maker: Text, shared: Set<Instant>, hours_left: Int }
pub data Skip { room: Text, from_ms: Int, to_ms: Int, reason: Text }

pub data Model {
  path: Text,
  allowance: Int,
  script: List<Line>,
  hosts: Set<Text>,
  participants: Set<Text>,
  arrived: Set<Int> = Set(),  // indexes in the script
  counted: Int = 0,
  now: Int = 0,
  people: Map<Text, Guest> = Map(),
  tapes: Map<Text, Tape> = Map(),
  longest_rolling: Map<Instant, List<Text>> = Map(),  // the tapes that may play each instant
  items: List<Item> = [],
  withdrawals: List<Withdrawn> = [],
  sessions: List<Closed> = [],
  links: List<Link> = [],
}

pub fn Model.receive(edit self, index: Int) {
  if @arrived.has(index) { return }
  @arrived.add(index)
  Line { kind, who, .. } = @script[index]
  if kind == "joined" { @participants.add(who) }
  if kind == "ejected" { @end_role(who) }
  while @arrived.has(@counted) {
    line = @script[@counted]
    while @now < line.at { @tick() }
    if line.kind.starts_with("recording") {
      @control(line)
    } else {
      @people.get_or_insert(line.who, Guest {}).act(line, @allowance)
    }

    @counted += 1
  }
}

pub fn Model.end_role(edit self, name: Str) {
  _ = @hosts.swap_remove(name)
  for edit item in @items { item.grants.retain(grant => grant.by != name) }
}

pub fn Item.is_granted_to(self, name: Str) -> Bool { @grants.any(grant => grant.to == name) }

fn Model.tick(edit self) {
  for _, edit guest in @people {
    instant = Instant { room: guest.room else continue, time: @now }
    guest.present.add(instant)
    guest.attended.add(instant)
  }

  for id in @tapes.keys() {
    since = @tapes[id].rolling_since else continue
    instant = Instant { room: @tapes[id].room, time: @now }
    @tapes[id].frames.push(instant)
    if @tapes.all(
      (_, other) => other.room != instant.room or (other.rolling_since else @now) >= since
    ) {
      @longest_rolling.get_or_insert(instant, []).push(id)
    }
  }

  @now += 1
}

fn Model.control(edit self, line: Line) {
  if line.kind == "recording_started" {
    @tapes[line.who] = Tape { room: line.room, rolling_since: line.at }
    return
  }

  edit tape = @tapes.get(line.who) else return
  if line.kind == "recording_stopped" { tape.is_stopped = true }
  rolls = line.kind == "recording_resumed" and not tape.is_stopped
  tape.rolling_since = if rolls { tape.rolling_since else line.at } else { none }
}

fn Guest.act(edit self, line: Line, allowance: Int) {
  Line { at, kind, room, .. } = line
  if kind == "dropped" {
    if @room.take() is some(left) { @dropped_from = Instant { room: left, time: at } }
    return
  }

  if @dropped_from.take() is some(drop)
      and kind == "joined"
      and drop.room == room
      and at - drop.time <= allowance
      and not @was_ejected {
    for time in drop.time..at { @attended.add(Instant { room, time }) }
  }

  if kind == "ejected" { @was_ejected = true }
  @room = if kind == "joined" or (kind == "moved" and @room is not none) { room } else { none }
}

pub fn Model.playable(self, name: Str) -> Set<Instant> {
  var instants = @people.get(name)?.attended else Set()
  for item in @items {
    if item.is_granted_to(name) { instants.add_all(item.instants) }
  }

  for withdrawal in @withdrawals {
    if (withdrawal.person else name) == name { instants = instants.difference(withdrawal.instants) }
  }

  for session in @sessions {
    if not session.members.has(name) { instants.retain(instant => not session.covers(instant)) }
  }

  instants.retain(instant => @longest_rolling.has(instant))
  instants
}

pub fn Model.gaps(self, name: Str) -> List<Skip> {
  playable = @playable(name)
  var gaps = List<Skip>()
  for room, instants in playable.keys().group_by(instant => instant.room) {
    times = instants.map(instant => instant.time).sorted()
    for time in times[0]..times[times.size - 1] {
      if playable.has(Instant { room, time }) { continue }
      reason = @why_skipped(name, Instant { room, time })
      if gaps.last() is some(last)
          and (last.room, last.to_ms, last.reason) == (room, time, reason) {
        gaps[gaps.size - 1].to_ms += 1
      } else {
        gaps.push(Skip { room, from_ms: time, to_ms: time + 1, reason })
      }
    }
  }

  gaps.sorted_by(gap => gap.room[..]).sorted_by(gap => gap.from_ms)
}

fn Model.why_skipped(self, name: Str, instant: Instant) -> Text {
  attended = @people.get(name) is some(guest) and guest.attended.has(instant)
  if not attended
      and not @items.any(item => item.is_granted_to(name) and item.instants.has(instant)) {
    "absent"
  } else if not @longest_rolling.has(instant) {
    "not_recorded"
  } else if @withdrawals.any(it => (it.person else name) == name and it.instants.has(instant)) {
    "withdrawn"
  } else {
    expect @is_closed(instant)
    if @hosts.has(name) { "closed" } else { "withdrawn" }  // Rule 10.
  }
}

pub fn Closed.covers(self, instant: Instant) -> Bool {
  instant.room == @room and instant.time >= @from and not (@to is some(to) and instant.time >= to)
}

pub fn Model.is_closed(self, instant: Instant) -> Bool {
  @sessions.any(session => session.covers(instant))
}

pub fn Model.shareable(self, name: Str) -> Set<Instant> {
  var instants = @playable(name)
  instants.retain(instant => not @is_closed(instant))
  instants
}

// How many of the instants are in the session, and were recorded.
pub fn Model.length_in(self, session: Closed, instants: Set<Instant>) -> Int {
  instants.count(instant => session.covers(instant) and @longest_rolling.has(instant))
}

pub fn Model.has_started_recording(self, room: Str) -> Bool {
  @arrived.any(i => @script[i].kind == "recording_started" and @script[i].room == room)
}

pub fn Model.has_taped_any(self, instants: Set<Instant>) -> Bool {
  @tapes.any((_, tape) => tape.frames.any(instant => instants.has(instant)))
}

// The status that a host's route gives this caller, where `success` is what a host would get.
pub fn Model.status_for(self, name: Str, success: Int) -> Int {
  if @hosts.has(name) { success } else if @participants.has(name) { 403 } else { 404 }
}

// The same for a route that changes a session.
pub fn Model.status_in(self, session: Closed, name: Str, success: Int) -> Int {
  is_kept_out = session.members.has_any(@hosts) and not session.members.has(name)
  @status_for(name, if is_kept_out { 403 } else { success })
}
