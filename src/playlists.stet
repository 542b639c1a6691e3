// Playlists, and the ways to narrow one without moving a frame.
import ./passages { Passage, Time, are_parts_of, covers, end_of_time, none_overlap }

// A number of milliseconds from the start of a recording.
pub type Position = Int where 0 <= it <= end_of_time

// A passage that a recording holds with no pause in it, starting at `position`.
pub data Piece { recording: Text, position: Position, passage: Passage, is_closed: Bool = false }
  where position <= passage.from

pub fn Piece.end_position(self) -> Position { @position + (@passage.to - @passage.from) }

// One millisecond of a recording, and the room and the clock time that it shows.
pub spec data Frame { recording: Text, position: Int, room: Text, time: Int }

pub spec fn Piece.has(self, frame: Frame) -> Bool {
  frame.recording == @recording
    and @passage.has(frame.room, frame.time)
    and frame.position - @position == frame.time - @passage.from
}

pub spec fn plays(pieces: [Piece], frame: Frame) -> Bool {
  any piece in pieces { piece.has(frame) }
}

pub spec fn shows(pieces: [Piece], room: Str, time: Int) -> Bool {
  any piece in pieces { piece.passage.has(room, time) }
}

spec fn never_overlap(pieces: [Piece]) -> Bool {
  every later in 0..pieces.size {
    every earlier in 0..later { not pieces[earlier].passage.overlaps(pieces[later].passage) }
  }
}

pub type Playlist { pub readonly pieces: List<Piece> }
  // The pieces are in clock order, and no moment of a room is in two of them.
  claim every i in 1..@pieces.size { @pieces[i - 1].passage.from <= @pieces[i].passage.from }
  claim never_overlap(@pieces)

// The frame is in a take that began no later than any other which shows that moment of the room.
spec fn is_from_earliest(takes: [Piece], frame: Frame) -> Bool {
  any piece in takes {
    piece.has(frame) and every other in takes {
      if other.passage.has(frame.room, frame.time) { piece.passage.from <= other.passage.from }
    }
  }
}

// Returns a playlist of all that `takes` show. If several of them show a room at the same moment,
// the one that began first is played.
pub fn Playlist.of(takes: [Piece]) -> Playlist {
  claim every frame: Frame {
    if plays(result.pieces, frame) { plays(takes, frame) and is_from_earliest(takes, frame) }
  }

  claim every room: Text, time: Int { shows(result.pieces, room, time) == shows(takes, room, time) }

  by_start = takes.sorted_by(piece => piece.passage.from)
  passages = by_start.map(piece => piece.passage)
  var pieces = List<Piece>()
  for at, piece in by_start {
    invariant every frame: Frame {
      if plays(pieces, frame) { is_from_earliest(by_start, frame) }
    }

    invariant every room: Text {
      every time: Int {
        shows(pieces, room, time) == covers(passages[..at], room, time)
      }
    }

    parts = piece.passage.outside(passages[..at])
    proof none_overlap(pieces.map(kept => kept.passage), parts)
    pieces.append(piece.cut_to(parts))
  }

  in_order(pieces)
}

// Keeps just the moments that `passages` cover.
pub fn Playlist.inside(self, passages: [Passage]) -> Playlist { @narrowed(passages, keeps: true) }

// Cuts out the moments that `passages` cover.
pub fn Playlist.outside(self, passages: [Passage]) -> Playlist { @narrowed(passages, keeps: false) }

// Marks just the moments that `closed` covers. A piece is split where closed meets open, and not
// where two closed passages meet.
pub fn Playlist.marked(self, closed: [Passage]) -> Playlist {
  claim every frame: Frame { plays(result.pieces, frame) == plays(@pieces, frame) }
  claim every room: Text, time: Int {
    shows(result.pieces, room, time) == shows(@pieces, room, time)
  }

  claim every piece in result.pieces {
    every room: Text, time: Int {
      if piece.passage.has(room, time) { piece.is_closed == covers(closed, room, time) }
    }
  }

  // Most calls have no sessions, and this saves them several copies of each piece.
  if closed.is_empty() and not @pieces.any(piece => piece.is_closed) { return self }

  open_pieces = @outside(closed).pieces.map(piece => Piece { ..piece, is_closed: false })
  closed_pieces = @inside(closed).pieces.map(piece => Piece { ..piece, is_closed: true })

  proof none_overlap(open_pieces.map(it => it.passage), closed_pieces.map(it => it.passage))
  in_order(open_pieces + closed_pieces)
}

pub fn Playlist.open_part(self) -> Playlist {
  claim every piece: Piece {
    result.pieces.has(piece) == (@pieces.has(piece) and not piece.is_closed)
  }

  in_order(@pieces.filter(piece => not piece.is_closed))
}

fn Playlist.narrowed(self, passages: [Passage], keeps: Bool) -> Playlist {
  claim every frame: Frame {
    plays(result.pieces, frame)
      == (plays(@pieces, frame) and covers(passages, frame.room, frame.time) == keeps)
  }

  claim every room: Text, time: Int {
    shows(result.pieces, room, time)
      == (shows(@pieces, room, time) and covers(passages, room, time) == keeps)
  }

  var pieces = List<Piece>()
  for at, piece in @pieces {
    invariant every kept in pieces {
      every left in at..@pieces.size { not kept.passage.overlaps(@pieces[left].passage) }
    }

    invariant every frame: Frame {
      plays(pieces, frame)
        == (plays(@pieces[..at], frame) and covers(passages, frame.room, frame.time) == keeps)
    }

    invariant every room: Text, time: Int {
      shows(pieces, room, time)
        == (shows(@pieces[..at], room, time) and covers(passages, room, time) == keeps)
    }

    parts = if keeps { piece.passage.inside(passages) } else { piece.passage.outside(passages) }
    pieces.append(piece.cut_to(parts))
  }

  in_order(pieces)
}

// This is where a clock time becomes a position in a recording.
fn Piece.cut_to(self, parts: [Passage]) -> List<Piece> {
  proved require are_parts_of(parts, @passage)
  claim result.size == parts.size and every i, piece in result { piece.passage == parts[i] }
  claim every frame: Frame {
    plays(result, frame) == (@has(frame) and covers(parts, frame.room, frame.time))
  }

  parts.map(part => Piece {
    recording: @recording,
    position: @position + (part.from - @passage.from),
    passage: part,
    is_closed: @is_closed,
  })
}

fn in_order(pieces: [Piece]) -> Playlist {
  proved require never_overlap(pieces)
  claim every frame: Frame { plays(result.pieces, frame) == plays(pieces, frame) }
  claim every room: Text {
    every time: Int {
      shows(result.pieces, room, time) == shows(pieces, room, time)
    }
  }

  Playlist { pieces: pieces.sorted_by(piece => piece.passage.from) }
}
