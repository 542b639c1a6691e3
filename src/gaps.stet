// Where a playlist skips, and why.
import ./passages { Passage, end_of_time }

pub type Reason = absent | not_recorded | withdrawn | closed

pub data Gap { passage: Passage, reason: Reason }

// What decides one person's playlist. It has all that's both given and recorded, and is neither
// withdrawn nor closed. Each list may be in any order, and its passages may overlap.
pub data Causes {
  given: List<Passage>,
  recorded: List<Passage>,
  withdrawn: List<Passage>,
  closed: List<Passage>,
}

// Returns every room's gaps, by their starts and then by room.
pub fn Causes.gaps(self) -> List<Gap> {
  // Someone may have 98,000 stays in 2,000 rooms, so each room looks only at its own.
  (given, recorded) = (by_room(@given), by_room(@recorded))
  (withdrawn, closed) = (by_room(@withdrawn), by_room(@closed))
  var found = List<Gap>()
  for room in recorded.keys() {
    here = Causes {
      given: given.get(room) else [],
      recorded: recorded[room],
      withdrawn: withdrawn.get(room) else [],
      closed: closed.get(room) else [],
    }

    found.append(here.gaps_in(room))
  }

  found.sorted_by(gap => (gap.passage.from, gap.passage.room[..]))
}

fn by_room(passages: [Passage]) -> Map<Text, List<Passage>> {
  passages.group_by(passage => passage.room)
}

fn Causes.gaps_in(self, room: Str) -> List<Gap> {
  played = @played_in(room)
  if played.is_empty() { return [] }
  span = Passage { room, from: played[0].from, to: played[played.size - 1].to }

  absent = span.outside(@given)
  not_recorded = span.outside(absent + @recorded)

  // The rest was withdrawn or closed, and counts as withdrawn where it's both.
  explained = played + absent + not_recorded
  closed = span.outside(explained + @withdrawn)
  withdrawn = span.outside(explained + closed)

  labeled(absent, :absent)
    + labeled(not_recorded, :not_recorded)
    + labeled(withdrawn, :withdrawn)
    + labeled(closed, :closed)
}

fn Causes.played_in(self, room: Str) -> List<Passage> {
  whole = Passage { room, from: 0, to: end_of_time }
  whole.outside(whole.outside(@given) + whole.outside(@recorded) + @withdrawn + @closed)
}

fn labeled(parts: [Passage], reason: Reason) -> List<Gap> {
  parts.map(passage => Gap { passage, reason })
}
