// Reads a call's stored rows into the plain values that the playlist rules work on. Nothing is
// cached, so every change applies from the next request.
import ./access { Participant }
import ./attendance { Movement }
import ./entitlements { Entitlement }
import ./gaps { Causes, Gap, Reason, are_separate, explains }
import ./passages { Passage, covers, end_of_time }
import ./playlists { Frame, Playlist, plays, shows }
import ./recordings { Recording }
import ./rights {
  Subject, are_movements_of, events_about, is_about, is_recording_of, is_started_by,
}
import ./state { Event, State, Withdrawal }
import ./timelines { Step, Timeline }

pub fn playlist_of(state: State, viewer: Participant) -> Playlist {
  claim every room: Text, time: Int {
    shows(result.pieces, room, time)
      == rights.may_play(state, viewer.call, viewer.person, room, time)
  }

  claim every frame: Frame {
    if plays(result.pieces, frame) { rights.is_on_tape(state, viewer.call, frame) }
  }

  claim every piece in result.pieces {
    every room: Text, time: Int {
      if piece.passage.has(room, time) {
        piece.is_closed == rights.is_closed(state, viewer.call, room, time)
      }
    }
  }

  entitlement = entitlement_of(state, viewer)
  entitlement.playlist(recordings_of(state, viewer.call)).marked(closed_in(state, viewer.call))
}

pub fn entitlement_of(state: State, viewer: Participant) -> Entitlement {
  Entitlement {
    movements: movements_of(state, viewer.call, viewer.person),
    forgiven_drop_ms: state.call(viewer.call).forgiven_drop_ms,
    granted: granted_to(state, viewer),
    withdrawn: withdrawn_from(state, viewer),
    shut_out: closed_to(state, viewer),
  }
}

pub fn gaps_of(state: State, viewer: Participant) -> List<Gap> {
  claim are_separate(result)
  claim every room: Text, time: Int, reason: Reason {
    explains(result, room, time, reason)
      == (rights.is_between_pieces(state, viewer.call, viewer.person, room, time)
        and rights.why_skipped(state, viewer.call, viewer.person, room, time) == reason)
  }

  entitlement = entitlement_of(state, viewer)
  footage = entitlements.footage(recordings_of(state, viewer.call))
  causes = Causes {
    given: entitlement.given(),
    recorded: footage.pieces.map(piece => piece.passage),
    withdrawn: entitlement.withdrawn,
    shut_out: entitlement.shut_out,
    is_host: state.is_host(viewer.call, viewer.person),
  }

  spec call = viewer.call
  spec person = viewer.person
  prove every room: Text, time: Int {
    covers(causes.given, room, time)
      == (rights.attended(state, call, person, room, time)
        or rights.is_granted(state, call, person, room, time))
  }

  prove every room: Text, time: Int {
    covers(causes.recorded, room, time) == rights.is_recorded(state, call, room, time)
  }

  prove every room: Text, time: Int {
    causes.reason_at(room, time) == rights.why_skipped(state, call, person, room, time)
  }

  prove every room: Text, time: Int {
    (causes.reason_at(room, time) is none) == rights.may_play(state, call, person, room, time)
  }

  prove every room: Text, time: Int {
    causes.is_between_pieces(room, time)
      == rights.is_between_pieces(state, call, person, room, time)
  }

  causes.gaps()
}

// Returns what someone's links may offer now. That has no closed moment, even if they're a member.
pub fn shareable_by(state: State, maker: Participant) -> Playlist {
  claim every room: Text, time: Int {
    shows(result.pieces, room, time)
      == rights.may_share(state, maker.call, maker.person, room, time)
  }

  claim every frame: Frame {
    if plays(result.pieces, frame) { rights.is_on_tape(state, maker.call, frame) }
  }

  playlist_of(state, maker).open_part()
}

// Returns a call's recordings, in the order that they started.
pub fn recordings_of(state: State, call: Str) -> List<Recording> {
  claim every recording: Recording {
    result.has(recording) == is_recording_of(state, call, recording)
  }

  last = state.call(call).known_events
  all = state.events.all_with_key(it => it.any_recording, call).to_list()
  rows = all.filter(((key, _)) => 1 <= key.1 <= last)
  prove every start in 1..last + 1 {
    if state.events.row((call, start))?.happening is some(:start(_, _)) {
      any (key, _) in rows { key.1 == start }
    }
  }

  var found = List<Recording>()
  for at, ((_, sequence), event) in rows {
    invariant every recording: Recording {
      found.has(recording)
        == any (key, _) in rows[..at] { is_started_by(state, call, key.1, recording) }
    }

    if started_by(state, call, sequence, event) is some(recording) { found.push(recording) }
  }

  found
}

// Returns none if the event isn't a start.
fn started_by(state: State, call: Str, sequence: Int, start: Event) -> Recording? {
  proved require state.events.row((call, sequence)) == start
  proved require state.calls.row(call) is some(row) and 1 <= sequence <= row.known_events
  claim every recording: Recording {
    (result == recording) == is_started_by(state, call, sequence, recording)
  }

  :start(id, room) = start.happening else return none
  steps = counted_events(state, call, :recording(id), sequence).map(event => {
    :control(_, action) = event.happening else panic("this index has only controls")
    Step { at: event.at, action }
  })

  controls = Timeline { steps, until: state.call(call).known_until }
  Recording { id, room, started: start.at, controls }
}

// This includes a start that's waiting for earlier events, so that a host can act before it counts.
pub fn has_recorded(state: State, call: Str, room: Str) -> Bool {
  for row in state.events.all_with_key(it => it.any_recording, call) {
    if row.value().happening is :start(_, recorded) and recorded == room { return true }
  }

  false
}

// Whether any of the passage was recorded, or it reaches past what's known and so still may be.
pub fn may_be_recorded(state: State, call: Str, passage: Passage) -> Bool {
  claim result
    == (state.calls.row(call) is some(row)
      and (passage.to > row.known_until or any time in passage.from..passage.to {
        rights.is_recorded(state, call, passage.room, time)
      }))

  row = state.calls.get(call) else return false
  if passage.to > row.known_until { return true }

  // A full server gives a request little memory, so this reads one recording at a time.
  keys = state.events.all_with_key(it => it.any_recording, call).keys()
  prove every start in 1..row.known_events + 1 {
    if state.events.row((call, start))?.happening is some(:start(_, _)) { keys.has((call, start)) }
  }

  keys.any(((_, sequence)) => {
    1 <= sequence <= row.known_events
      and state.events.get((call, sequence)) is some(event)
      and started_by(state, call, sequence, event) is some(recording)
      and recording.has_any_of(passage)
  })
}

fn movements_of(state: State, call: Str, person: Str) -> Timeline<Movement> {
  claim every movements: Timeline<Movement> {
    (result == movements) == are_movements_of(state, call, person, movements)
  }

  steps = counted_events(state, call, :person(person), 0).map(event => {
    :movement(_, action) = event.happening else panic("this index has only movements")
    Step { at: event.at, action }
  })

  Timeline { steps, until: state.call(call).known_until }
}

// Returns a subject's events that count, and are numbered above `after`.
fn counted_events(state: State, call: Str, subject: Subject, after: Size) -> List<Event> {
  claim state.calls.row(call) is some(row)
    and result == events_about(state, call, subject, after, row.known_events)
  claim every event in result { is_about(event, subject) }

  last = state.call(call).known_events
  walk = match subject {
    :person(name) => state.events.all_with_key(it => it.movements, (call, name))
    :recording(id) => state.events.all_with_key(it => it.controls, (call, id))
  }

  // A proof doesn't know what `after` and `through` do to an index's walk, so this filters.
  var rows = walk.to_list()
  rows.retain(((key, _)) => after < key.1 <= last)
  prove every (key, event) in rows {
    key.0 == call and state.events.row(key) == event and is_about(event, subject)
  }

  prove every number in after + 1..last + 1 {
    if state.events.row((call, number)) is some(event) and is_about(event, subject) {
      any (key, _) in rows { key.1 == number }
    }
  }

  proof none_is_missed(
    state,
    call,
    subject,
    after,
    last,
    rows.map(row => row.0.1),
    rows.map(row => row.1),
  )

  // This moves the events, where `map` would copy them, since a full server has no room for both.
  var events = List<Event>()
  for (_, event) in take rows { events.push(event) }
  events
}

// A list that has each of a subject's events in a range, in order, is the one that `events_about`
// gives.
proof fn none_is_missed(
  state: State,
  call: Text,
  subject: Subject,
  after: Size,
  last: Size,
  numbers: [Int],
  events: [Event],
) {
  require numbers.size == events.size
  require every later in 0..numbers.size {
    every earlier in 0..later { numbers[earlier] < numbers[later] }
  }

  require every i, number in numbers {
    after < number <= last
      and state.events.row((call, number)) == events[i]
      and is_about(events[i], subject)
  }

  require every number in after + 1..last + 1 {
    if state.events.row((call, number)) is some(event) and is_about(event, subject) {
      numbers.has(number)
    }
  }

  claim events == events_about(state, call, subject, after, last)
  decreases last

  if after < last {
    kept = if numbers.last() == last { numbers.size - 1 } else { numbers.size }
    none_is_missed(state, call, subject, after, last - 1, numbers[..kept], events[..kept])
  }
}

// Returns the keys of the viewer's grants, in order.
pub fn grants_for(state: State, viewer: Participant) -> List<(Text, Text, Text)> {
  claim result.strictly_sorted((a, b) => a < b)
  claim every key: (Text, Text, Text) {
    result.has(key)
      == (key.0 == viewer.call and key.1 == viewer.person and state.grants.row(key) is not none)
  }

  state.grants.all().under((viewer.call, viewer.person)).keys()
}

fn granted_to(state: State, viewer: Participant) -> List<Passage> {
  claim every room: Text, time: Int {
    covers(result, room, time) == rights.is_granted(state, viewer.call, viewer.person, room, time)
  }

  grants_for(state, viewer).map(((call, _, id)) => {
    item = state.agenda.get((call, id)) else panic("an item's grants are removed with it")
    item.passage
  })
}

// Returns the withdrawals that apply to the viewer, in the order of their keys.
pub fn withdrawals_for(state: State, viewer: Participant) -> List<((Text, Text), Withdrawal)> {
  claim result.strictly_sorted((a, b) => a.0 < b.0)
  claim every (key, withdrawal) in result {
    key.0 == viewer.call
      and state.withdrawals.row(key) == withdrawal
      and (withdrawal.person else viewer.person) == viewer.person
  }

  claim every id: Text {
    if state.withdrawals.row((viewer.call, id)) is some(withdrawal)
        and (withdrawal.person else viewer.person) == viewer.person {
      any (key, found) in result { key.1 == id and found == withdrawal }
    }
  }

  var rows = state.withdrawals.all().under(viewer.call).to_list()
  rows.retain(((_, withdrawal)) => withdrawal.person is none or withdrawal.person == viewer.person)
  rows
}

fn withdrawn_from(state: State, viewer: Participant) -> List<Passage> {
  claim every room: Text, time: Int {
    covers(result, room, time) == rights.is_withdrawn(state, viewer.call, viewer.person, room, time)
  }

  withdrawals_for(state, viewer).map(((_, withdrawal)) => withdrawal.passage)
}

fn closed_in(state: State, call: Str) -> List<Passage> {
  claim every room: Text, time: Int {
    covers(result, room, time) == (rights.is_closed(state, call, room, time) and time < end_of_time)
  }

  passages_of_sessions(state, call, without: none)
}

fn closed_to(state: State, viewer: Participant) -> List<Passage> {
  claim every room: Text, time: Int {
    covers(result, room, time)
      == (rights.is_shut_out(state, viewer.call, viewer.person, room, time) and time < end_of_time)
  }

  passages_of_sessions(state, viewer.call, without: viewer.person)
}

// Leaves out the sessions that have `without` as a member.
fn passages_of_sessions(state: State, call: Str, without: Text?) -> List<Passage> {
  claim every room: Text, time: Int {
    covers(result, room, time)
      == (time < end_of_time and any id: Text {
        state.sessions.row((call, id)) is some(session)
          and session.has(room, time)
          and not (without is some(person) and session.members.has(person))
      })
  }

  keys = state.sessions.all().under(call).keys()
  var found = List<Passage>()
  for at, key in keys {
    invariant every room: Text, time: Int {
      covers(found, room, time)
        == (time < end_of_time and any done in keys[..at] {
          state.sessions.row(done) is some(session)
            and session.has(room, time)
            and not (without is some(person) and session.members.has(person))
        })
    }

    // A call's lists of members can take megabytes, so this doesn't copy them.
    passage = state.sessions.read(key, session => {
      if without is some(person) and session.members.has(person) { none } else { session.passage() }
    })

    if passage is some(some(it)) { found.push(it) }
  }

  found
}
