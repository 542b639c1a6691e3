// Stretches of a room's time, and how to cut one by others.

pub const end_of_time = 253_402_300_800_000  // the end of the year 9999

// A clock time, in milliseconds since 1970 UTC.
pub type Time = Int where 0 <= it <= end_of_time

// What happened in a room from one time up to, but not including, another.
pub data Passage { room: Text, from: Time, to: Time } where from < to

pub fn all_time_in(room: Str) -> Passage { Passage { room, from: 0, to: end_of_time } }

pub spec fn Passage.has(self, room: Str, time: Int) -> Bool {
  @room == room and @from <= time < @to
}

pub spec fn covers(passages: [Passage], room: Str, time: Int) -> Bool {
  any passage in passages { passage.has(room, time) }
}

// The parts lie inside the whole, in order, and no two of them touch.
pub spec fn are_parts_of(parts: [Passage], whole: Passage) -> Bool {
  (every part in parts {
    part.room == whole.room and whole.from <= part.from and part.to <= whole.to
  })
    and every later in 0..parts.size {
      every earlier in 0..later { parts[earlier].to < parts[later].from }
    }
}

pub fn Passage.overlaps(self, other: Passage) -> Bool {
  claim every room: Text, time: Int {
    if @has(room, time) and other.has(room, time) { result }
  }

  @from < other.to and other.from < @to and @room == other.room
}

// If two passages overlapped, both would have the later of their starts.
pub proof fn none_overlap(firsts: [Passage], seconds: [Passage]) {
  require every room: Text, time: Int {
    not (covers(firsts, room, time) and covers(seconds, room, time))
  }

  claim every first in firsts {
    every second in seconds { not first.overlaps(second) }
  } by {
    spec start = max(first.from, second.from)
    prove (covers(firsts, first.room, start) and covers(seconds, first.room, start))
      or not first.overlaps(second)
  }
}

// Returns the parts of this passage that none of `others` covers. Those may be in any order, and
// may overlap.
pub fn Passage.outside(self, others: [Passage]) -> List<Passage> {
  claim are_parts_of(result, self)
  claim every time: Int {
    covers(result, @room, time) == (@has(@room, time) and not covers(others, @room, time))
  }

  cuts = others.filter(other => @overlaps(other)).sorted_by(other => other.from)
  var parts = List<Passage>(), from = @from
  for at, cut in cuts {
    invariant @from <= from and are_parts_of(parts, self)
    invariant every part in parts { part.to < from }
    invariant every done in cuts[..at] { done.to <= from }
    invariant every part in parts {
      every left in at..cuts.size { part.to <= cuts[left].from }
    }

    invariant every time: Int {
      covers(parts, @room, time) == (@from <= time < from and not covers(cuts[..at], @room, time))
    }

    if from < cut.from { parts.push(Passage { room: @room, from, to: cut.from }) }
    from = max(from, cut.to)
  }

  if from < @to { parts.push(Passage { room: @room, from, to: @to }) }
  parts
}

// Returns the parts of this passage that any of `others` covers, joined where they touch.
pub fn Passage.inside(self, others: [Passage]) -> List<Passage> {
  claim are_parts_of(result, self)
  claim every time: Int {
    covers(result, @room, time) == (@has(@room, time) and covers(others, @room, time))
  }

  @outside(@outside(others))
}
