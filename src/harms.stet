// What must never happen, worded without the rules in rights.stet.
part of rights

// The stored event with this number, if it's one of this person's movements.
spec fn step_at(state: State, call: Text, person: Text, number: Size) -> Step<Movement>? {
  event = try state.events.row((call, number))
  :movement(who, action) = event.happening else return none
  if who == person { Step { at: event.at, action } } else { none }
}

// Once someone has left or been ejected, they get nothing but grants until they join again. That
// holds even while the event that says so is waiting for earlier ones.
pub proof fn nothing_plays_after_leaving(
  state: State,
  call: Text,
  person: Text,
  room: Text,
  time: Int,
  out: Size,
) {
  require state.is_valid(), may_play(state, call, person, room, time), out >= 1
  require step_at(state, call, person, out) is some(step)
    and step.action is :leave | :eject
    and step.at <= time
  claim is_granted(state, call, person, room, time) or any back: Size {
    back > out
      and step_at(state, call, person, back) is some(step)
      and step.action is :join(_)
      and step.at <= time
  }

  row = state.calls.row(call) else return

  // An event that's waiting is no earlier than any that counts, so this one has to count.
  prove time < row.known_until and out <= row.known_events
  prove every movements: Timeline<Movement> {
    if are_movements_of(state, call, person, movements)
        and (was_present(movements, room, time)
          or is_forgiven(movements, row.forgiven_drop_ms, room, time)) {
      any back: Size {
        back > out
          and step_at(state, call, person, back) is some(step)
          and step.action is :join(_)
          and step.at <= time
      }
    }
  } by {
    numbers = numbers_about(state, call, :person(person), row.known_events)
    prove every i, step in movements.steps { step_at(state, call, person, numbers[i]) == step }
    if numbers.find(out) is some(index) {
      attendance.only_joining_ends_an_absence(movements, row.forgiven_drop_ms, room, time, index)
    }
  }
}

// The numbers of the events that `events_about` gives.
spec fn numbers_about(state: State, call: Text, subject: Subject, last: Size) -> [Size] {
  claim result.size == events_about(state, call, subject, 0, last).size
  claim every i, number in result {
    number <= last
      and state.events.row((call, number)) == events_about(state, call, subject, 0, last)[i]
  }

  claim every later in 0..result.size {
    every earlier in 0..later { result[earlier] < result[later] }
  }

  claim every number in 1..last + 1 {
    if state.events.row((call, number)) is some(event) and is_about(event, subject) {
      result.has(number)
    }
  }

  if last == 0 { return [] }
  earlier = numbers_about(state, call, subject, last - 1)
  if state.events.row((call, last)) is some(event) and is_about(event, subject) {
    earlier + [last]
  } else {
    earlier
  }
}

// Closing a passage never gives anyone a moment, whoever its members are, and nor does it give one
// to their links. Nothing calls this.
pub fn closing_gives_nothing(
  edit state: State,
  viewer: Participant,
  key: (Text, Text),
  session: Session,
) -> ProofOnly<Bool> fails nothing {
  claim result

  if state.sessions.has(key) { return proof_only(true) }
  (played, shared) = (history.playlist_of(state, viewer), history.shareable_by(state, viewer))
  (call, person) = (viewer.call, viewer.person)
  spec before = state
  state.sessions.insert(key, session)

  prove every room: Text, time: Int {
    if is_shut_out(before, call, person, room, time) {
      is_shut_out(state, call, person, room, time)
    }
  }

  prove every room: Text, time: Int {
    if is_closed(before, call, room, time) { is_closed(state, call, room, time) }
  }

  prove every room: Text, time: Int {
    if may_play(state, call, person, room, time) { may_play(before, call, person, room, time) }
  }

  (plays, shares) = (history.playlist_of(state, viewer), history.shareable_by(state, viewer))
  proof_only(
    every room: Text,
    time: Int {
      (if shows(plays.pieces, room, time) { shows(played.pieces, room, time) })
        and if shows(shares.pieces, room, time) { shows(shared.pieces, room, time) }
    },
  )
}

// Whatever else is stored, no piece of a non-member's playlist reaches into a session, and no piece
// of anyone's link does. Nothing calls this.
pub fn sessions_stay_closed(state: State, viewer: Participant, id: Text) -> ProofOnly<Bool>
    fails nothing {
  claim result

  session = state.sessions.get((viewer.call, id)) else return proof_only(true)
  (played, shared) = (history.playlist_of(state, viewer), history.shareable_by(state, viewer))
  proof_only(
    every time: Int {
      if shows(shared.pieces, session.room, time)
          or (shows(played.pieces, session.room, time) and not session.members.has(viewer.person)) {
        time < session.from or (session.to is some(to) and to <= time)
      }
    }
  )
}

// From the start of someone's first piece of a room to the end of their last, each moment is in a
// piece or in a gap, and never in both. No other moment is in a gap. Nothing calls this.
pub fn gaps_fill_the_playlist(
  state: State,
  viewer: Participant,
  room: Text,
  time: Int,
) -> ProofOnly<Bool> fails nothing {
  claim result

  (pieces, skipped) = (history.playlist_of(state, viewer).pieces, history.gaps_of(state, viewer))
  has_begun = pieces.any(piece => piece.passage.room == room and piece.passage.from <= time)
  has_more = pieces.any(piece => piece.passage.room == room and time < piece.passage.to)
  (call, person) = (viewer.call, viewer.person)
  prove every piece in pieces {
    shows(pieces, piece.passage.room, piece.passage.from)
      and shows(pieces, piece.passage.room, piece.passage.to - 1)
  }

  prove if not shows(pieces, room, time) {
    is_between_pieces(state, call, person, room, time) == (has_begun and has_more)
  }

  prove (why_skipped(state, call, person, room, time) is none) == shows(pieces, room, time)
  prove every gap in skipped {
    if gap.passage.has(room, time) { gaps.explains(skipped, room, time, gap.reason) }
  }

  prove if why_skipped(state, call, person, room, time) is some(reason) {
    gaps.explains(skipped, room, time, reason) == (has_begun and has_more)
  }

  proof_only(
    (any gap in skipped { gap.passage.has(room, time) })
      == (has_begun and has_more and not shows(pieces, room, time))
  )
}

// Whatever is stored, no gap tells someone who isn't a host that it's closed. Nothing calls this.
pub fn only_hosts_hear_of_sessions(state: State, viewer: Participant) -> ProofOnly<Bool>
    fails nothing {
  claim result

  skipped = history.gaps_of(state, viewer)
  prove every gap in skipped {
    gaps.explains(skipped, gap.passage.room, gap.passage.from, gap.reason)
  }

  proof_only(
    state.is_host(viewer.call, viewer.person) or every gap in skipped { gap.reason is not :closed }
  )
}
