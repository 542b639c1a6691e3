import ./timelines { Step }

// The position, start and end of each take of a recording that starts at 100, in a call that's
// known up to 1,000.
fn takes_of(controls: [(Time, Control)]) -> List<(Int, Int, Int)> {
  steps = controls.map(((at, action)) => Step { at, action })
  recording = Recording {
    id: "a",
    room: "main",
    started: 100,
    controls: Timeline { steps, until: 1000 },
  }

  recording.takes()
    .map(piece => (Int(piece.position), Int(piece.passage.from), Int(piece.passage.to)))
}

test "a pause takes up no room in the recording" {
  expect takes_of([(200, :pause), (500, :resume), (501, :pause), (600, :resume), (700, :stop)])
    == [(0, 100, 200), (100, 500, 501), (101, 600, 700)]
}

test "a recording that's still rolling reaches as far as the call is known" {
  expect takes_of([]) == [(0, 100, 1000)]
}

test "a repeated pause or resume changes nothing" {
  expect takes_of([(150, :resume), (200, :pause), (300, :pause), (400, :resume)])
    == [(0, 100, 200), (100, 400, 1000)]
}

test "a stopped recording can't be resumed" {
  expect takes_of([(200, :pause), (300, :stop), (400, :resume)]) == [(0, 100, 200)]
  expect takes_of([(100, :stop), (100, :resume)]).is_empty()
}
