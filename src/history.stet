// Reads a call's stored rows into the plain values that the playlist rules work on. Nothing is
// cached, so every change applies from the next request.
import ./access { Participant }
import ./attendance { Movement }
import ./entitlements { Entitlement }
import ./passages { Passage }
import ./playlists { Playlist }
import ./recordings { Recording }
import ./state { State }
import ./timelines { Step, Timeline }

// Returns a call's recordings, in the order that they started.
pub fn recordings_of(state: State, call: Str) -> List<Recording> {
  row = state.call(call)
  last: (Text, Int) = (call, row.known_events)
  var found = List<Recording>()
  for (key, start) in state.events
      .all_with_key(it => it.any_recording, call)
      .through(last)
      .to_list() {
    :start(id, room) = start.happening else continue
    controls = state.events.all_with_key(it => it.controls, (call, id)).after(key).through(last)
    steps = controls.values().map(event => {
      :control(_, action) = event.happening else panic("this index has only controls")
      Step { at: event.at, action }
    })

    found.push(Recording {
      id,
      room,
      started: start.at,
      controls: Timeline { steps, until: row.known_until },
    })
  }

  found
}

// This includes a start that's waiting for earlier events, so that a host can act before it counts.
pub fn has_recorded(state: State, call: Str, room: Str) -> Bool {
  events = state.events.all_with_key(it => it.any_recording, call).values()
  events.any(event => event.happening is :start(_, recorded) and recorded == room)
}

fn movements_of(state: State, call: Str, person: Str) -> Timeline<Movement> {
  row = state.call(call)
  events = state.events.all_with_key(it => it.movements, (call, person))
  steps = events.through((call, row.known_events)).values().map(event => {
    :movement(_, action) = event.happening else panic("this index has only movements")
    Step { at: event.at, action }
  })

  Timeline { steps, until: row.known_until }
}

fn granted_to(state: State, viewer: Participant) -> List<Passage> {
  state.grants.all().under((viewer.call, viewer.person)).keys().map(((call, _, id)) => {
    item = state.agenda.get((call, id)) else panic("an item's grants are removed with it")
    item.passage
  })
}

fn withdrawn_from(state: State, viewer: Participant) -> List<Passage> {
  state.withdrawals.all()
    .under(viewer.call)
    .values()
    .filter(withdrawal => withdrawal.person is none or withdrawal.person == viewer.person)
    .map(withdrawal => withdrawal.passage)
}

pub fn playlist_of(state: State, viewer: Participant) -> Playlist {
  entitlement = Entitlement {
    movements: movements_of(state, viewer.call, viewer.person),
    forgiven_drop_ms: state.call(viewer.call).forgiven_drop_ms,
    granted: granted_to(state, viewer),
    withdrawn: withdrawn_from(state, viewer),
  }

  entitlement.playlist(recordings_of(state, viewer.call))
}
