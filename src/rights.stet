// Who may play what, in terms of the stored rows. These are the definitions that history.stet and
// links.stet are proved against. They read rows one at a time by their keys, and use no index.
part harms

import ./access { Participant }
import ./attendance { Movement, is_forgiven, was_present }
import ./gaps { Reason }
import ./history
import ./playlists { Frame, shows }
import ./recordings { Recording }
import ./sessions { Session }
import ./state { Event, State }
import ./timelines { Step, Timeline }

// Whose events to read: a person's movements, or a recording's pauses, resumes and stops.
pub type Subject = person(Text) | recording(Text)

pub spec fn is_about(event: Event, subject: Subject) -> Bool {
  match event.happening {
    :movement(person, _) => subject == :person(person)
    :control(recording, _) => subject == :recording(recording)
    :start(_, _) => false
  }
}

// A subject's events whose numbers are above `after` and no more than `last`, in order.
pub spec fn events_about(
  state: State,
  call: Text,
  subject: Subject,
  after: Int,
  last: Int,
) -> [Event] {
  decreases last - after

  if last <= after { return [] }
  earlier = events_about(state, call, subject, after, last - 1)
  if Size.of(last) is some(sequence)
      and state.events.row((call, sequence)) is some(event)
      and is_about(event, subject) {
    earlier + [event]
  } else {
    earlier
  }
}

// The timeline has just this person's movements in this call, as far as its events count.
pub spec fn are_movements_of(
  state: State,
  call: Text,
  person: Text,
  movements: Timeline<Movement>,
) -> Bool {
  row = state.calls.row(call) else return false
  events = events_about(state, call, :person(person), 0, row.known_events)
  movements.until == row.known_until
    and movements.steps.size == events.size
    and every i, step in movements.steps {
      events[i] == Event { at: step.at, happening: :movement(person, step.action) }
    }
}

// The event numbered `start` counts and starts this recording, which has just the controls that
// count and came after it.
pub spec fn is_started_by(state: State, call: Text, start: Int, recording: Recording) -> Bool {
  row = state.calls.row(call) else return false
  events = events_about(state, call, :recording(recording.id), start, row.known_events)
  1 <= start <= row.known_events
    and state.events.row((call, start))
      == Event { at: recording.started, happening: :start(recording.id, recording.room) }
    and recording.controls.until == row.known_until
    and recording.controls.steps.size == events.size
    and every i, step in recording.controls.steps {
      events[i] == Event { at: step.at, happening: :control(recording.id, step.action) }
    }
}

pub spec fn is_recording_of(state: State, call: Text, recording: Recording) -> Bool {
  any start: Int { is_started_by(state, call, start, recording) }
}

pub spec fn is_recorded(state: State, call: Text, room: Text, time: Int) -> Bool {
  any recording: Recording {
    is_recording_of(state, call, recording)
      and recording.room == room
      and recording.is_rolling(time)
  }
}

// One of the call's recordings really has the frame, at the position that the frame gives.
pub spec fn is_on_tape(state: State, call: Text, frame: Frame) -> Bool {
  any recording: Recording {
    is_recording_of(state, call, recording) and recording.holds(frame)
  }
}

// They were in the room, or in a drop that the call forgives.
pub spec fn attended(state: State, call: Text, person: Text, room: Text, time: Int) -> Bool {
  row = state.calls.row(call) else return false
  any movements: Timeline<Movement> {
    are_movements_of(state, call, person, movements)
      and (was_present(movements, room, time)
        or is_forgiven(movements, row.forgiven_drop_ms, room, time))
  }
}

pub spec fn is_granted(state: State, call: Text, person: Text, room: Text, time: Int) -> Bool {
  any id: Text {
    state.grants.row((call, person, id)) is not none
      and state.agenda.row((call, id)) is some(item)
      and item.passage.has(room, time)
  }
}

pub spec fn is_withdrawn(state: State, call: Text, person: Text, room: Text, time: Int) -> Bool {
  any id: Text {
    state.withdrawals.row((call, id)) is some(withdrawal)
      and (withdrawal.person else person) == person
      and withdrawal.passage.has(room, time)
  }
}

pub spec fn is_closed(state: State, call: Text, room: Text, time: Int) -> Bool {
  any id: Text {
    state.sessions.row((call, id)) is some(session) and session.has(room, time)
  }
}

// One of the sessions that cover the moment doesn't have them as a member.
pub spec fn is_shut_out(state: State, call: Text, person: Text, room: Text, time: Int) -> Bool {
  any id: Text {
    state.sessions.row((call, id)) is some(session)
      and session.has(room, time)
      and not session.members.has(person)
  }
}

pub spec fn may_play(state: State, call: Text, person: Text, room: Text, time: Int) -> Bool {
  is_recorded(state, call, room, time)
    and not is_withdrawn(state, call, person, room, time)
    and not is_shut_out(state, call, person, room, time)
    and (attended(state, call, person, room, time) or is_granted(state, call, person, room, time))
}

pub spec fn may_share(state: State, call: Text, person: Text, room: Text, time: Int) -> Bool {
  may_play(state, call, person, room, time) and not is_closed(state, call, room, time)
}

pub spec fn is_between_pieces(
  state: State,
  call: Text,
  person: Text,
  room: Text,
  time: Int,
) -> Bool {
  (any earlier: Int {
    earlier < time and may_play(state, call, person, room, earlier)
  }) and any later: Int { time < later and may_play(state, call, person, room, later) }
}

// What they're told of a moment that they may not play.
pub spec fn why_skipped(state: State, call: Text, person: Text, room: Text, time: Int) -> Reason? {
  if not (attended(state, call, person, room, time)
      or is_granted(state, call, person, room, time)) {
    return :absent
  }

  if not is_recorded(state, call, room, time) { return :not_recorded }
  if is_withdrawn(state, call, person, room, time) { return :withdrawn }
  if not is_shut_out(state, call, person, room, time) { return none }
  if state.participants.row((call, person)) == :host { :closed } else { :withdrawn }
}
