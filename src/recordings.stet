// Which clock times a recording holds, and where in it they are.
import ./passages { Passage, Time, covers }
import ./playlists { Frame, Piece, plays, shows }
import ./timelines { Timeline }

pub type Control = pause | resume | stop

pub data Recording { id: Text, room: Text, started: Time, controls: Timeline<Control> }
  where started <= controls.until and every step in controls.steps { started <= step.at }

// By this time the recording has started and not stopped, and each pause has been followed by a
// resume.
pub spec fn Recording.is_rolling(self, time: Int) -> Bool {
  steps = @controls.steps
  @started <= time < @controls.until and every i, step in steps {
    if step.at <= time {
      match step.action {
        :stop => false
        :resume => true
        :pause => any later in i + 1..steps.size {
          steps[later].action is :resume and steps[later].at <= time
        }
      }
    }
  }
}

// How many milliseconds were recorded before this time, counted one by one.
pub spec fn Recording.length_at(self, time: Int) -> Int {
  decreases time - @started

  if time <= @started { 0 } else { @length_at(time - 1) + Int(@is_rolling(time - 1)) }
}

// This recording really has the frame, at the position that the frame gives.
pub spec fn Recording.holds(self, frame: Frame) -> Bool {
  frame.recording == @id
    and frame.room == @room
    and @is_rolling(frame.time)
    and frame.position == @length_at(frame.time)
}

// A recording grows with the clock while it rolls, and not at all while it doesn't.
proof fn grows_steadily(recording: Recording, from: Int, to: Int, is_rolling: Bool) {
  require every time in from..to { recording.is_rolling(time) == is_rolling }
  claim every time in from..to + 1 {
    recording.length_at(time)
      == recording.length_at(from) + if is_rolling { time - from } else { 0 }
  }

  decreases to - from

  if from < to { grows_steadily(recording, from, to - 1, is_rolling) }
}

// Returns the stretches between pauses, each with its position.
pub fn Recording.takes(self) -> List<Piece> {
  claim every room: Text, time: Int {
    shows(result, room, time) == (room == @room and @is_rolling(time))
  }

  claim every frame: Frame {
    if plays(result, frame) { @holds(frame) }
  }

  var takes = List<Piece>(), position = 0
  stretches = @stretches()
  for at, passage in stretches {
    spec paused = if at == 0 { @started } else { stretches[at - 1].to }

    invariant takes.size == at and every i, piece in takes { piece.passage == stretches[i] }
    invariant position == @length_at(paused)

    proof grows_steadily(self, paused, passage.from, false)
    proof grows_steadily(self, passage.from, passage.to, true)
    piece = Piece { recording: @id, position, passage }
    position = piece.end_position()
    takes.push(piece)
  }

  takes
}

pub fn Recording.has_any_of(self, passage: Passage) -> Bool {
  claim result
    == (passage.room == @room and any time in passage.from..passage.to { @is_rolling(time) })

  parts = passage.inside(@stretches())
  prove every part in parts { covers(parts, passage.room, part.from) }
  not parts.is_empty()
}

fn Recording.stretches(self) -> List<Passage> {
  claim every time: Int { covers(result, @room, time) == @is_rolling(time) }
  claim every passage in result { passage.room == @room and @started <= passage.from }
  claim every later in 0..result.size {
    every earlier in 0..later { result[earlier].to <= result[later].from }
  }

  steps = @controls.steps
  var stretches = List<Passage>(), rolling_since: Time? = @started
  for at, step in steps {
    spec now = if at == 0 { @started } else { steps[at - 1].at }

    invariant every passage in stretches {
      passage.room == @room and @started <= passage.from and passage.to <= (rolling_since else now)
    }

    invariant @started <= (rolling_since else now) <= now
    invariant (rolling_since is none) == (at > 0 and steps[at - 1].action is :pause)
    invariant every time: Int {
      if time < now {
        @is_rolling(time) == (covers(stretches, @room, time) or (rolling_since else now) <= time)
      }
    }

    if step.action is :resume {
      rolling_since = rolling_since else step.at
    } else if rolling_since.take() is some(from) and from < step.at {
      stretches.push(Passage { room: @room, from, to: step.at })
    }

    if step.action is :stop { return stretches }
  }

  if rolling_since is some(from) and from < @controls.until {
    stretches.push(Passage { room: @room, from, to: @controls.until })
  }

  stretches
}

// Two moments never share a position, so pieces that don't overlap on the clock don't overlap in
// the recording either, and they come in the same order in both.
pub proof fn positions_follow_the_clock(recording: Recording, earlier: Frame, later: Frame) {
  require recording.holds(earlier), recording.holds(later), earlier.time < later.time
  claim earlier.position < later.position
}
