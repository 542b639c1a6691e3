// Which clock times a recording holds, and where in it they are.
import ./passages { Passage, Time, covers }
import ./playlists { Piece, shows }
import ./timelines { Timeline }

pub type Control = pause | resume | stop

pub data Recording { id: Text, room: Text, started: Time, controls: Timeline<Control> }
  where started <= controls.until and every step in controls.steps { started <= step.at }

// By this time the recording has started and not stopped, and each pause has been followed by a
// resume.
pub spec fn Recording.is_rolling(self, time: Int) -> Bool {
  steps = @controls.steps
  @started <= time < @controls.until and every i, step in steps {
    if step.at <= time {
      match step.action {
        :stop => false
        :resume => true
        :pause => any later in i + 1..steps.size {
          steps[later].action is :resume and steps[later].at <= time
        }
      }
    }
  }
}

// The first take starts the recording, and each of the others starts where the last one ended.
spec fn are_back_to_back(takes: [Piece]) -> Bool {
  every i, piece in takes {
    if i == 0 {
      piece.position == 0
    } else {
      last = takes[i - 1]
      last.passage.to <= piece.passage.from
        and piece.position == last.position + last.passage.to - last.passage.from
    }
  }
}

// Returns the stretches between pauses.
pub fn Recording.takes(self) -> List<Piece> {
  claim every time: Int { shows(result, @room, time) == @is_rolling(time) }
  claim every piece in result { piece.recording == @id and piece.passage.room == @room }
  claim are_back_to_back(result)

  var takes = List<Piece>(), position = 0
  stretches = @stretches()
  for at, passage in stretches {
    invariant takes.size == at and are_back_to_back(takes)
    invariant every i, piece in takes { piece.recording == @id and piece.passage == stretches[i] }
    invariant position == if at == 0 { 0 } else { takes[at - 1].end_position() }

    piece = Piece { recording: @id, position, passage }
    position = piece.end_position()
    takes.push(piece)
  }

  takes
}

fn Recording.stretches(self) -> List<Passage> {
  claim every time: Int { covers(result, @room, time) == @is_rolling(time) }
  claim every passage in result { passage.room == @room }
  claim every i in 1..result.size { result[i - 1].to <= result[i].from }

  steps = @controls.steps
  var stretches = List<Passage>(), rolling_since: Time? = @started
  proof timelines.steps_are_in_order(@controls)
  for at, step in steps {
    spec now = if at == 0 { @started } else { steps[at - 1].at }

    invariant every passage in stretches {
      passage.room == @room and passage.to <= (rolling_since else now)
    }

    invariant (rolling_since else now) <= now
    invariant every i in 1..stretches.size { stretches[i - 1].to <= stretches[i].from }
    invariant every done in steps[..at] { done.action is not :stop }
    invariant (rolling_since is none) == (at > 0 and steps[at - 1].action is :pause)
    invariant every time: Int {
      if time < now {
        @is_rolling(time) == (covers(stretches, @room, time) or (rolling_since else now) <= time)
      }
    }

    if step.action is :resume {
      rolling_since = rolling_since else step.at
    } else if rolling_since.take() is some(from) and from < step.at {
      stretches.push(Passage { room: @room, from, to: step.at })
    }

    if step.action is :stop { return stretches }
  }

  if rolling_since is some(from) and from < @controls.until {
    stretches.push(Passage { room: @room, from, to: @controls.until })
  }

  stretches
}
