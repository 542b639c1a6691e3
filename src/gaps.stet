// Where a playlist skips, and why.
import ./passages { Passage, all_time_in, are_parts_of, covers, none_overlap }

pub type Reason = absent | not_recorded | withdrawn | closed

pub data Gap { passage: Passage, reason: Reason }

pub spec fn explains(gaps: [Gap], room: Str, time: Int, reason: Reason) -> Bool {
  any gap in gaps { gap.reason == reason and gap.passage.has(room, time) }
}

// No two gaps overlap, and two that touch have different reasons.
pub spec fn are_separate(gaps: [Gap]) -> Bool {
  every later in 0..gaps.size {
    every earlier in 0..later { gaps[earlier].is_separate_from(gaps[later]) }
  }
}

spec fn Gap.is_separate_from(self, other: Gap) -> Bool {
  distance = max(other.passage.from - @passage.to, @passage.from - other.passage.to)
  @passage.room != other.passage.room or distance > 0 or (distance == 0 and @reason != other.reason)
}

// What decides one person's playlist. It has all that's both given and recorded, unless that's
// withdrawn or they're shut out of it. Each list may be in any order, and its passages may overlap.
pub data Causes {
  given: List<Passage>,
  recorded: List<Passage>,
  withdrawn: List<Passage>,
  shut_out: List<Passage>,
  is_host: Bool,  // Only a host may tell a session that they're shut out of from a withdrawal.
}

// The first reason that fits, or none if the moment plays.
pub spec fn Causes.reason_at(self, room: Str, time: Int) -> Reason? {
  if not covers(@given, room, time) { return :absent }
  if not covers(@recorded, room, time) { return :not_recorded }
  if covers(@withdrawn, room, time) { return :withdrawn }
  if not covers(@shut_out, room, time) { return none }
  if @is_host { :closed } else { :withdrawn }
}

pub spec fn Causes.is_between_pieces(self, room: Str, time: Int) -> Bool {
  (any earlier: Int { earlier < time and @reason_at(room, earlier) is none })
    and any later: Int { time < later and @reason_at(room, later) is none }
}

// Returns every room's gaps, by their starts and then by room.
pub fn Causes.gaps(self) -> List<Gap> {
  claim are_separate(result)
  claim every room: Text, time: Int, reason: Reason {
    explains(result, room, time, reason)
      == (@is_between_pieces(room, time) and @reason_at(room, time) == reason)
  }

  claim every i in 1..result.size {
    (first, second) = (result[i - 1].passage, result[i].passage)
    first.from < second.from or (first.from == second.from and first.room <= second.room)
  }

  // Someone may have 98,000 stays in 2,000 rooms, so each room looks only at its own.
  (given, recorded) = (by_room(@given), by_room(@recorded))
  (withdrawn, shut_out) = (by_room(@withdrawn), by_room(@shut_out))
  var found = List<Gap>()
  rooms = recorded.keys()
  for at, room in rooms {
    invariant are_separate(found) and every gap in found { rooms[..at].has(gap.passage.room) }
    invariant every done: Text, time: Int, reason: Reason {
      explains(found, done, time, reason)
        == (rooms[..at].has(done)
          and @is_between_pieces(done, time)
          and @reason_at(done, time) == reason)
    }

    here = Causes {
      given: given.get(room) else [],
      recorded: recorded[room],
      withdrawn: withdrawn.get(room) else [],
      shut_out: shut_out.get(room) else [],
      is_host: @is_host,
    }

    prove every time: Int { here.reason_at(room, time) == @reason_at(room, time) }
    found.append(here.gaps_in(room))
  }

  found.sorted_by(gap => (gap.passage.from, gap.passage.room[..]))
}

fn by_room(passages: [Passage]) -> Map<Text, List<Passage>> {
  claim every room: Text, time: Int {
    covers(passages, room, time) == (result.get(room) is some(group) and covers(group, room, time))
  }

  passages.group_by(passage => passage.room)
}

fn Causes.gaps_in(self, room: Str) -> List<Gap> {
  claim are_separate(result) and every gap in result { gap.passage.room == room }
  claim every time: Int, reason: Reason {
    explains(result, room, time, reason)
      == (@is_between_pieces(room, time) and @reason_at(room, time) == reason)
  }

  played = @played_in(room)
  if played.is_empty() { return [] }
  span = Passage { room, from: played[0].from, to: played[played.size - 1].to }
  prove @reason_at(room, span.from) is none and @reason_at(room, span.to - 1) is none

  @gaps_within(span, played)
}

fn Causes.gaps_within(self, span: Passage, played: [Passage]) -> List<Gap> {
  proved require every time: Int {
    covers(played, span.room, time) == (@reason_at(span.room, time) is none)
  }

  claim are_separate(result) and every gap in result { gap.passage.room == span.room }
  claim every time: Int, reason: Reason {
    explains(result, span.room, time, reason)
      == (span.has(span.room, time) and @reason_at(span.room, time) == reason)
  }

  absent = span.outside(@given)
  not_recorded = span.outside(absent + @recorded)

  // The rest is withdrawn, except that a host is told of what's only closed.
  explained = played + absent + not_recorded
  closed: List<Passage> = if @is_host { span.outside(explained + @withdrawn) } else { [] }
  withdrawn = span.outside(explained + closed)

  prove every time: Int {
    covers(absent, span.room, time)
      == (span.has(span.room, time) and @reason_at(span.room, time) == :absent)
  }

  prove every time: Int {
    covers(not_recorded, span.room, time)
      == (span.has(span.room, time) and @reason_at(span.room, time) == :not_recorded)
  }

  // The prover can do without this step, but it shows that each list has just its own reason.
  prove every time: Int {
    covers(closed, span.room, time)
      == (span.has(span.room, time) and @reason_at(span.room, time) == :closed)
  }

  prove every time: Int {
    covers(withdrawn, span.room, time)
      == (span.has(span.room, time) and @reason_at(span.room, time) == :withdrawn)
  }

  var found = List<Gap>()
  add(edit found, absent, :absent)
  add(edit found, not_recorded, :not_recorded)
  add(edit found, withdrawn, :withdrawn)
  add(edit found, closed, :closed)
  found
}

fn Causes.played_in(self, room: Str) -> List<Passage> {
  claim are_parts_of(result, all_time_in(room))
  claim every time: Int {
    covers(result, room, time) == (@reason_at(room, time) is none)
  }

  whole = all_time_in(room)
  whole.outside(whole.outside(@given) + whole.outside(@recorded) + @withdrawn + @shut_out)
}

fn add(edit gaps: List<Gap>, parts: [Passage], reason: Reason) {
  proved require are_separate(gaps) and every gap in gaps { gap.reason != reason }
  proved require every later in 0..parts.size {
    every earlier in 0..later { parts[earlier].to < parts[later].from }
  }

  proved require every room: Text, time: Int, other: Reason {
    not (covers(parts, room, time) and explains(gaps, room, time, other))
  }

  claim are_separate(gaps)
  claim every gap in gaps {
    (old gaps).has(gap) or (gap.reason == reason and parts.has(gap.passage))
  }

  claim every room: Text, time: Int, other: Reason {
    explains(gaps, room, time, other)
      == (explains(old gaps, room, time, other) or (other == reason and covers(parts, room, time)))
  }

  proof none_overlap(gaps.map(gap => gap.passage), parts)
  gaps.append(parts.map(passage => Gap { passage, reason }))
}
