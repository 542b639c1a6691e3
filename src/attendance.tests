// The call is known up to 1,000.
fn timeline(steps: [(Time, Movement)]) -> Timeline<Movement> {
  Timeline { steps: steps.map(((at, action)) => Step { at, action }), until: 1000 }
}

fn describe(found: [Passage]) -> Text { found.map(it => "{it.room} {it.from}-{it.to}").join(", ") }

fn present(steps: [(Time, Movement)]) -> Text { describe(stays(timeline(steps))) }

// What's forgiven, with an allowance of 30, for someone who joined the main room at 0.
fn forgiven(later_steps: [(Time, Movement)]) -> Text {
  var steps: List<(Time, Movement)> = [(0, :join("main"))]
  steps.extend(later_steps)
  describe(forgiven_drops(timeline(steps), 30))
}

test "a person is followed into a breakout room and back" {
  expect present([(0, :join("main")), (10, :move("side")), (20, :move("main")), (30, :leave)])
    == "main 0-10, side 10-20, main 20-30"
}

test "a stay that hasn't ended reaches as far as the call is known" {
  expect present([(5, :join("main"))]) == "main 5-1000"
  expect present([]) == ""
}

test "moving someone who isn't connected puts them nowhere" {
  gone: Movement = each(:leave, :drop, :eject)
  expect present([(0, :join("main")), (10, gone), (20, :move("closed"))]) == "main 0-10"
}

test "of two steps at the same time, the later one stands" {
  expect present([(10, :join("main")), (10, :eject)]) == ""
  expect present([(10, :eject), (10, :join("main"))]) == "main 10-1000"
}

test "a drop is forgiven up to the allowance, and not at all beyond it" {
  expect forgiven([(100, :drop), (130, :join("main"))]) == "main 100-130"
  expect forgiven([(100, :drop), (131, :join("main"))]) == ""
}

test "a repeated drop doesn't restart the allowance" {
  expect forgiven([(100, :drop), (120, :drop), (130, :join("main"))]) == "main 100-130"
  expect forgiven([(100, :drop), (120, :drop), (140, :join("main"))]) == ""
}

test "a drop is forgiven only if they come straight back to the same room" {
  expect forgiven([(990, :drop)]) == ""
  expect forgiven([(100, :drop), (110, :join("side"))]) == ""
  expect forgiven([(100, :leave), (105, :drop), (110, :join("main"))]) == ""
  meanwhile: Movement = each(:leave, :move("lobby"), :eject)
  expect forgiven([(100, :drop), (105, meanwhile), (110, :join("main"))]) == ""
}

test "an ejection ends forgiveness for good, but leaves earlier drops forgiven" {
  expect forgiven([(100, :eject), (100, :drop), (110, :join("main"))]) == ""
  expect forgiven([
    (10, :drop),
    (20, :join("main")),
    (30, :eject),
    (40, :join("main")),
    (50, :drop),
    (60, :join("main")),
  ]) == "main 10-20"
}
