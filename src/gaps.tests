import ./passages { Time, end_of_time }

fn during(from: Time, to: Time, room: Str = "main") -> Passage { Passage { room, from, to } }

fn gap(from: Time, to: Time, reason: Reason, room: Str = "main") -> Gap {
  Gap { passage: during(from, to, room), reason }
}

test "a moment has the first reason that fits" {
  causes = Causes {
    given: [during(50, 100), during(0, 40)],
    recorded: [during(60, 100), during(0, 30)],
    withdrawn: [during(20, 70)],
    shut_out: [during(10, 80)],
    is_host: true,
  }

  expect causes.gaps() == [
    gap(10, 20, :closed),
    gap(20, 30, :withdrawn),
    gap(30, 40, :not_recorded),
    gap(40, 50, :absent),
    gap(50, 60, :not_recorded),
    gap(60, 70, :withdrawn),
    gap(70, 80, :closed),
  ]

  expect Causes { ..causes, is_host: false }.gaps() == [
    gap(10, 30, :withdrawn),
    gap(30, 40, :not_recorded),
    gap(40, 50, :absent),
    gap(50, 60, :not_recorded),
    gap(60, 80, :withdrawn),
  ]
}

test "passages that touch or overlap make one gap, and those at either end make none" {
  always = during(0, end_of_time)
  causes = Causes {
    given: [always],
    recorded: [always, always],
    withdrawn: [during(30, 40), during(0, 10), during(20, 30), during(22, 24)],
    shut_out: [during(90, end_of_time), during(41, 60), during(50, 70)],
    is_host: true,
  }

  expect causes.gaps() == [gap(20, 40, :withdrawn), gap(41, 70, :closed)]
  expect Causes { ..causes, given: [] }.gaps().is_empty()
  expect Causes { ..causes, recorded: [] }.gaps().is_empty()
  expect Causes { ..causes, withdrawn: [always] }.gaps().is_empty()
}

test "each room has its own gaps, which are listed by start and then by room" {
  rooms: List<Text> = ["main", "b1", "Z", "unvisited"]
  causes = Causes {
    given: [during(0, 50), during(0, 50, "b1"), during(0, 10, "Z"), during(30, 50, "Z")],
    recorded: rooms.map(room => during(0, 100, room)),
    withdrawn: rooms.map(room => during(10, 20, room)),
    shut_out: [during(5, 6)],
    is_host: true,
  }

  expect causes.gaps() == [
    gap(5, 6, :closed),
    gap(10, 30, :absent, "Z"),
    gap(10, 20, :withdrawn, "b1"),
    gap(10, 20, :withdrawn),
  ]
}
