// The route by which the media system reports what happened in a call.
//
// It numbers each call's events from 1. They may arrive in any order, and more than once, but one
// only counts when all before it have arrived. Otherwise a `left` that was still on its way would
// let someone play what was said after they went.
import error
import format
import json { Json }
import server/http { Request, Response, Staff }
import server/rules
import server/saved_state { Tx }
import server/verbs { Verbs }
import ./access
import ./inputs { Name }
import ./passages { Time }
import ./reserve
import ./state { Call, Event, Happening, State, database, is_maker, no_grants_are_counted }

const max_batch = 1000
const max_events = 100_000
const max_recording_events = 2000

// Times can't go back, so a single one in the far future would block all the events after it.
const max_clock_lead = 5m

pub fn add_routes(edit router: http.Router<Text>) {
  router.with(
    http.Options { max_body: 1 << 20 },
    group => group.write("POST /calls/:call/events", receive),
  )
}

data Entering { person: Name, room: Name }
data Exiting { person: Name }
data Starting { recording: Name, room: Name }
data Controlling { recording: Name }

type Kind =
  | joined(Entering)
  | moved(Entering)
  | left(Exiting)
  | dropped(Exiting)
  | ejected(Exiting)
  | recording_started(Starting)
  | recording_paused(Controlling)
  | recording_resumed(Controlling)
  | recording_stopped(Controlling)

Kind is Json { tag = :member("type") }

fn Kind.happening(self) -> Happening {
  match self {
    :joined(it) => :movement(it.person, :join(it.room))
    :moved(it) => :movement(it.person, :move(it.room))
    :left(it) => :movement(it.person, :leave)
    :dropped(it) => :movement(it.person, :drop)
    :ejected(it) => :movement(it.person, :eject)
    :recording_started(it) => :start(it.recording, it.room)
    :recording_paused(it) => :control(it.recording, :pause)
    :recording_resumed(it) => :control(it.recording, :resume)
    :recording_stopped(it) => :control(it.recording, :stop)
  }
}

type Sequence = Int where 1 <= it <= max_events
data Reported { sequence: Sequence, at_ms: Time, kind: format.Flat<Kind> }
type Batch = List<Reported> where it.size <= max_batch
data Report is Json { events: Batch }

// `waiting` is how many events have arrived but don't count yet, because an earlier one is missing.
data Progress is Json { next_sequence: Int, waiting: Int }

// A repeat is harmless, and saving a key for each report would use up the media system's quota.
fn receive(media: Staff<Text>, request: Request, call: Str, body: Report) -> Response {
  budget = reserve.measure()
  database.write(request, rules.staff(media).ignore_idempotency_key(), (state, tx) => {
    access.only_media(tx)
    var row = error.found(state.calls.get(call))
    batch = store(edit state, edit tx, call, body.events)
    budget.spend_on_batch(edit state, batch)
    catch_up(state, call, edit row)
    state.calls.put(call, row)
    if batch.new_events == 0 { tx.rollback() }  // Even saving the same row again takes disk.
    waiting = state.events.count_under(call) - row.known_events
    http.json_of(200, Progress { next_sequence: row.known_events + 1, waiting })
  })
}

fn store(edit state: State, edit tx: Tx, call: Str, events: [Reported]) -> reserve.StoredBatch {
  var batch = reserve.StoredBatch { new_events: 0, ended_roles: 0, has_ejection: false }
  spec before = state
  for Reported { sequence, at_ms, kind } in events {
    invariant only_ends_grants(before, state)

    if at_ms > (tx.now + max_clock_lead).ms() {
      fail error.bad_request("event {sequence} is in the future", code: "in_the_future")
    }

    event = Event { at: at_ms, happening: kind.value.happening() }
    outcome = add(edit state, edit tx, call, sequence, event)
    if outcome is not :repeated { batch.new_events += 1 }
    if outcome is :ended_a_role { batch.ended_roles += 1 }
    if kind.value is :ejected(_) { batch.has_ejection = true }
  }

  prove every key: (Text, Text) {
    if before.participants.row(key) == :host and state.participants.row(key) != :host {
      state.grants.count_by(it => it.host, key) == 0
    }
  } by {
    no_grants_are_counted(state, key.0, key.1)
  }

  batch
}

// Nobody gains a role or a part in a grant, and a host's part in one ends just when their role
// does.
spec fn only_ends_grants(before: State, after: State) -> Bool {
  (every key: (Text, Text) {
    if after.participants.row(key) == :host { before.participants.row(key) == :host }
  })
    and (every key: (Text, Text, Text) {
      after.grants.row(key) == before.grants.row(key)
        or (before.grants.row(key) is some(was)
          and not was.hosts.is_empty()
          and if after.grants.row(key) is some(grant) { not grant.hosts.is_empty() })
    })
    and every key: (Text, Text, Text), host: Text {
      has_stepped_down = before.participants.row((key.0, host)) == :host
        and after.participants.row((key.0, host)) != :host
      is_maker(host, after.grants.row(key))
        == (is_maker(host, before.grants.row(key)) and not has_stepped_down)
    }
}

// Counts each event that's no longer waiting for an earlier one.
fn catch_up(state: State, call: Str, edit row: Call) {
  claim if state.is_known_so_far(call, old row) { state.is_known_so_far(call, row) }
  claim old row.known_events <= row.known_events
  claim every index in old row.known_events..row.known_events {
    state.events.row((call, index + 1)) is not none
  }

  claim state.events.row((call, row.known_events + 1)) is none
  claim if row.known_events == old row.known_events {
    row.known_until == old row.known_until
  } else {
    state.events.row((call, row.known_events))?.at == row.known_until
  }

  while state.events.get((call, row.known_events + 1)) is some(next) {
    row.known_events += 1
    row.known_until = next.at
  }
}

// Whether an event that's numbered `sequence` may have this time.
fn fits_in(state: State, call: Str, sequence: Int, at: Time) -> Bool {
  claim if state.times_never_go_back() {
    result == every other: Int {
      if state.events.row((call, other)) is some(event) {
        (if other < sequence { event.at <= at }) and (if other > sequence { at <= event.at })
      }
    }
  }

  earlier = nearest_before(state, call, sequence)?.1.at else at
  later = nearest_after(state, call, sequence)?.1.at else at
  earlier <= at <= later
}

type Outcome = repeated | added | ended_a_role

fn add(edit state: State, edit tx: Tx, call: Str, sequence: Int, event: Event) -> Outcome {
  claim if (old state).is_valid() { state.is_valid() }
  claim only_ends_grants(old state, state)

  key: (Text, Int) = (call, sequence)
  if state.events.get(key) is some(stored) {
    if stored == event { return :repeated }
    fail error.conflict("event {sequence} was reported differently before", code: "event_differs")
  }

  if not fits_in(state, call, sequence, event.at) {
    fail error.conflict("the time of event {sequence} is out of order", code: "out_of_order")
  }

  if event.happening is :start(_, _) and state.events.has_conflict(key, event) {
    fail error.conflict("event {sequence} starts a recording again", code: "already_started")
  }

  state.events.insert(key, event)
  if state.events.count_by(it => it.any_recording, call) > max_recording_events {
    fail error.conflict("the call has too many recording events", code: "too_many")
  }

  if event.happening is :movement(person, :join(_)) and not state.participants.has((call, person)) {
    state.participants.insert((call, person), :attendee)
  }

  // This doesn't wait for the event to count, or a gap before it would leave them a host.
  if event.happening is :movement(person, :eject) and state.is_host(call, person) {
    state.end_role(edit tx, call, person)
    return :ended_a_role
  }

  :added
}

fn nearest_before(state: State, call: Str, sequence: Int) -> ((Text, Int), Event)? {
  claim if result is some((key, event)) {
    key.0 == call and key.1 < sequence and state.events.row(key) == event
  }

  claim every other: Int {
    if other < sequence and state.events.row((call, other)) is not none {
      result is some((key, _)) and other <= key.1
    }
  }

  key: (Text, Int) = (call, sequence)
  state.events.all().under(call).before(key).reversed().limit(1).to_list().first()
}

fn nearest_after(state: State, call: Str, sequence: Int) -> ((Text, Int), Event)? {
  claim if result is some((key, event)) {
    key.0 == call and key.1 > sequence and state.events.row(key) == event
  }

  claim every other: Int {
    if other > sequence and state.events.row((call, other)) is not none {
      result is some((key, _)) and other >= key.1
    }
  }

  key: (Text, Int) = (call, sequence)
  state.events.all().under(call).after(key).limit(1).to_list().first()
}
