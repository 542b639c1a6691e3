// Where one person was during a call, and which of their connection drops are forgiven.
import ./passages { Passage, Time, covers }
import ./timelines { Step, Timeline }

// `join` and `move` name a room. A reconnection is a `join`.
pub type Movement = join(Text) | move(Text) | leave | drop | eject

// The room that someone is in after these steps. Only a join connects them, so a move that's made
// while they're away, as when breakout rooms are assigned, puts them nowhere.
pub spec fn room_after(steps: [Step<Movement>]) -> Text? {
  last = try steps.last()
  match last.action {
    :join(room) => room
    :move(room) => if room_after(steps[..steps.size - 1]) is none { none } else { room }
    :leave | :drop | :eject => none
  }
}

// The latest step by this time left them in the room.
pub spec fn was_present(movements: Timeline<Movement>, room: Text, time: Int) -> Bool {
  steps = movements.steps
  time < movements.until and any i, step in steps {
    step.at <= time
      and (i + 1 == steps.size or time < steps[i + 1].at)
      and room_after(steps[..i + 1]) == room
  }
}

// They dropped out of `room` at the step `dropped`, and joined it again at the step `back`, within
// the allowance. Nothing but repeats of the drop came between, and they had never been ejected.
spec fn is_reconnection(
  steps: [Step<Movement>],
  allowance: Int,
  room: Text,
  dropped: Int,
  back: Int,
) -> Bool {
  0 <= dropped < back < steps.size
    and room_after(steps[..dropped]) == room
    and (every i in dropped..back { steps[i].action is :drop })
    and steps[back].action is :join(joined)
    and joined == room
    and steps[back].at - steps[dropped].at <= allowance
    and every i in 0..back { steps[i].action is not :eject }
}

pub spec fn is_forgiven(
  movements: Timeline<Movement>,
  allowance: Int,
  room: Text,
  time: Int,
) -> Bool {
  steps = movements.steps
  any back in 0..steps.size {
    any dropped in 0..back {
      steps[dropped].at <= time < steps[back].at
        and is_reconnection(steps, allowance, room, dropped, back)
    }
  }
}

fn next_room(room: Text?, movement: Movement) -> Text? {
  match movement {
    :join(next) => next
    :move(next) if room is not none => next
    :move(_) | :leave | :drop | :eject => none
  }
}

// Returns the passages for which someone was connected and in the room.
pub fn stays(movements: Timeline<Movement>) -> List<Passage> {
  claim every room: Text, time: Int {
    covers(result, room, time) == was_present(movements, room, time)
  }

  steps = movements.steps
  var found = List<Passage>(), current: Text? = none
  for at, step in steps {
    invariant current == room_after(steps[..at])
    invariant every room: Text, time: Int {
      covers(found, room, time) == any i in 0..at {
        steps[i].at <= time < movements.end_of(i) and room_after(steps[..i + 1]) == room
      }
    }

    current = next_room(current, step.action)
    to = movements.end_of(at)
    if current is some(room) and step.at < to { found.push(Passage { room, from: step.at, to }) }
  }

  found
}

// The room that someone dropped out of, and the index of the step at which they did.
data Outage { room: Text, dropped: Size }

// Returns the passages that someone missed during the drops that are forgiven.
pub fn forgiven_drops(movements: Timeline<Movement>, allowance: Int) -> List<Passage> {
  claim every room: Text, time: Int {
    covers(result, room, time) == is_forgiven(movements, allowance, room, time)
  }

  steps = movements.steps
  var found = List<Passage>(), current: Text? = none, outage: Outage? = none
  for at, step in steps {
    invariant current == room_after(steps[..at])
    invariant every i in 0..at { steps[i].action is not :eject }
    invariant if outage is some(open) {
      open.dropped < at
        and room_after(steps[..open.dropped]) == open.room
        and every i in open.dropped..at { steps[i].action is :drop }
    }

    invariant every dropped in 0..at {
      if room_after(steps[..dropped]) is not none
          and (every i in dropped..at { steps[i].action is :drop }) {
        outage is some(open) and open.dropped == dropped
      }
    }

    invariant every room: Text, time: Int {
      covers(found, room, time) == any back in 0..at {
        any dropped in 0..back {
          steps[dropped].at <= time < steps[back].at
            and is_reconnection(steps, allowance, room, dropped, back)
        }
      }
    }

    match step.action {
      :eject => break
      :drop => if current is some(room) { outage = Outage { room, dropped: at } }
      :join(room) => if outage.take() is some(ended) and ended.room == room {
        from = steps[ended.dropped].at
        if 0 < step.at - from <= allowance { found.push(Passage { room, from, to: step.at }) }
      }
      :move(_) | :leave => outage = none
    }

    current = next_room(current, step.action)
  }

  found
}

// The claims below are about harm, and are worded without the rules above.

pub proof fn nothing_is_forgiven_after_an_ejection(
  movements: Timeline<Movement>,
  allowance: Int,
  room: Text,
  time: Int,
) {
  claim if is_forgiven(movements, allowance, room, time) {
    every step in movements.steps {
      if step.action is :eject { time < step.at }
    }
  }
}

// Whoever is present was sent to that room, and has joined since they last left, dropped or were
// ejected.
pub proof fn nobody_slips_into_a_room(steps: [Step<Movement>], room: Text) {
  require room_after(steps) == room
  claim steps.last() is some(last)
    and last.action is :join(entered) | :move(entered)
    and entered == room
  claim every out, step in steps {
    if step.action is :leave | :drop | :eject {
      any back in out..steps.size { steps[back].action is :join(_) }
    }
  }

  earlier = steps[..steps.size - 1]
  if room_after(earlier) is some(previous) { nobody_slips_into_a_room(earlier, previous) }
}

// Someone who has left or been ejected is neither present nor forgiven until they join again.
pub proof fn only_joining_ends_an_absence(
  movements: Timeline<Movement>,
  allowance: Int,
  room: Text,
  time: Int,
  out: Size,
) {
  require out < movements.steps.size
    and movements.steps[out].action is :leave | :eject
    and movements.steps[out].at <= time
  require was_present(movements, room, time) or is_forgiven(movements, allowance, room, time)
  claim any back, step in movements.steps {
    back > out and step.action is :join(_) and step.at <= time
  }

  steps = movements.steps
  prove every end in out + 1..steps.size + 1 {
    if room_after(steps[..end]) == room {
      any back in out + 1..end { steps[back].action is :join(_) }
    }
  } by {
    nobody_slips_into_a_room(steps[..end], room)
  }
}
