import ./passages { Time }
import ./timelines { Step }

fn main_room(from: Time, to: Time) -> Passage { Passage { room: "main", from, to } }

// The positions that are played for someone who was in the main room from 120 to 160, apart from a
// short drop. Its recording runs from 100 to 200.
fn positions(granted: [Passage], withdrawn: [Passage], shut_out: [Passage] = []) -> Text {
  steps: List<Step<Movement>> = [
    Step { at: 120, action: :join("main") },
    Step { at: 130, action: :drop },
    Step { at: 135, action: :join("main") },
    Step { at: 160, action: :leave },
  ]

  entitlement = Entitlement {
    movements: Timeline { steps, until: 200 },
    forgiven_drop_ms: 5,
    granted,
    withdrawn,
    shut_out,
  }

  recording = Recording {
    id: "a",
    room: "main",
    started: 100,
    controls: Timeline { steps: [], until: 200 },
  }

  entitlement.playlist([recording]).pieces.map(it => "{it.position}-{it.end_position()}").join(" ")
}

test "stays, forgiven drops and grants that touch play as one piece" {
  expect positions([], []) == "20-60"
  expect positions([main_room(150, 170), main_room(0, 120)], []) == "0-70"
}

test "a withdrawal beats a stay, a forgiven drop and a grant" {
  expect positions([main_room(160, 900)], [main_room(125, 199)]) == "20-25 99-100"
}

test "being shut out of a session beats a stay, a forgiven drop and a grant" {
  expect positions([main_room(160, 900)], [], shut_out: [main_room(125, 199)]) == "20-25 99-100"
}
