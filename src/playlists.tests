fn piece(recording: Str, position: Position, room: Str, from: Time, to: Time) -> Piece {
  Piece { recording, position, passage: Passage { room, from, to } }
}

test "narrowing a playlist moves each position with its clock time" {
  whole = Playlist.of([piece("a", 0, "main", 100, 200), piece("a", 100, "main", 300, 400)])
  middle = [Passage { room: "main", from: 199, to: 301 }]
  expect whole.inside(middle).pieces
    == [piece("a", 99, "main", 199, 200), piece("a", 100, "main", 300, 301)]

  expect whole.outside(middle).pieces
    == [piece("a", 0, "main", 100, 199), piece("a", 101, "main", 301, 400)]
}

test "two recordings of a room play each moment once, but two rooms both play" {
  takes = [
    piece("a", 0, "main", 100, 200),
    piece("b", 0, "main", 150, 250),
    piece("c", 0, "side", 160, 170),
  ]
  expect Playlist.of(takes).pieces == [takes[0], takes[2], piece("b", 50, "main", 200, 250)]
}

test "marking splits a piece where closed meets open, and not where closed passages meet" {
  whole = Playlist.of([piece("a", 0, "main", 100, 200), piece("b", 0, "side", 100, 200)])
  closed = [
    Passage { room: "main", from: 150, to: 170 },
    Passage { room: "main", from: 120, to: 150 },
    Passage { room: "main", from: 160, to: 180 },
  ]

  expect whole.marked(closed).pieces == [
    piece("a", 0, "main", 100, 120),
    piece("b", 0, "side", 100, 200),
    Piece { ..piece("a", 20, "main", 120, 180), is_closed: true },
    piece("a", 80, "main", 180, 200),
  ]

  expect whole.marked([]).pieces == whole.pieces
}

expect Playlist.of([]).inside([]).pieces.is_empty()
