import server/scenarios { TestClient, anonymous, power_loss, start }
import ./scenes {
  add_item, close_passage, media, new_call, person, played, report, share, tell, with_server,
  withdraw_passage,
}

with scenarios

test "a playlist follows a breakout room, a pause and a reconnection, and outlasts a power loss" {
  with_server(() => {
    (call, ann, hana) = (new_call(["hana"], forgiven_drop_ms: 30), person("ann"), person("hana"))
    tell(call, [
      "1000 recording_started plenary main",
      "1100 joined ann main",
      "1150 recording_started huddle side",
      "1200 moved ann side",
      "1250 recording_paused plenary",
      "1300 moved ann main",
      "1400 recording_resumed plenary",
      "1500 dropped ann",
      "1530 joined ann main",
      "1601 left ann",
      "2000 recording_stopped plenary",
    ])

    power_loss()
    start([])
    expect played(ann, call) == "plenary 100-200, huddle 50-150, plenary 250-451"
    playlist = ann.get("{call}/playlist")
    expect playlist.header("cache-control") == "no-store"
    expect playlist.json_at("pieces.1")
      == `{"recording":"huddle","start_ms":50,"end_ms":150,"room":"side","from_ms":1200,"to_ms":1300}`

    expect media().get("{call}/participants/ann/playlist").body == playlist.body
    expect hana.get("{call}/participants/ann/playlist").status() == 403
    expect person("bo").get("{call}/playlist").status() == 404
  })
}

test "a host sees what was recorded, but plays only what they attended" {
  with_server(() => {
    (call, hana) = (new_call(["hana"]), person("hana"))
    tell(call, ["0 joined ann side", "5 recording_started a side", "9 recording_stopped a"])
    expect hana.get("{call}/recorded").json_at("recorded")
      == `[{"room":"side","from_ms":5,"to_ms":9}]`
    expect played(hana, call) == ""
    expect person("ann").get("{call}/recorded").status() == 403
  })
}

test "a delayed ejection doesn't let anyone play what came after it" {
  with_server(() => {
    (call, ann) = (new_call(["hana"]), person("ann"))
    tell(call, ["0 recording_started a main", "0 joined ann main", "40 joined bo main"])
    _ = report(call, "5 100 recording_stopped a; 6 100 left ann")
    expect played(ann, call) == "a 0-40"
    _ = report(call, "4 50 ejected ann")
    expect played(ann, call) == "a 0-50"
  })
}

test "a pause or a stop before a recording's start is ignored" {
  with_server(() => {
    call = new_call(["hana"])
    tell(call, [
      "0 joined ann main",
      "1 recording_paused a",
      "2 recording_stopped a",
      "3 recording_started a main",
      "9 left ann",
    ])
    expect played(person("ann"), call) == "a 0-6"
  })
}

test "of two recordings of a room, the one that has rolled longer without a pause is played" {
  with_server(() => {
    call = new_call(["hana"])
    tell(call, [
      "0 joined ann main",
      "0 recording_started a main",
      "10 recording_paused a",
      "20 recording_started b main",
      "50 recording_resumed a",
      "80 recording_stopped b",
      "100 left ann",
    ])
    expect played(person("ann"), call) == "a 0-10, b 0-60, a 40-60"
  })
}

// Hana and Hal host. Ann's first drop is forgiven and her second isn't, and Gil is away for a
// while.
fn skipping_meeting() -> Text {
  call = new_call(["hana", "hal"])
  tell(call, [
    "0 recording_started r1 main",
    "0 joined hana main",
    "0 joined hal main",
    "0 joined ann main",
    "0 joined gil main",
    "60000 dropped ann",
    "70000 joined ann main",
    "110000 left gil",
    "150000 recording_paused r1",
    "155000 joined gil main",
    "160000 recording_resumed r1",
    "200000 dropped ann",
    "240000 joined ann main",
    "300000 recording_stopped r1",
  ])

  call
}

const the_pause = "main 150000-160000 not_recorded"
const long_drop = "main 200000-240000 absent"

data SentGap { room: Text, from_ms: Int, to_ms: Int, reason: Text }
data SentGaps is Json { gaps: List<SentGap> }

// Someone's gaps, each written as "ROOM FROM-TO REASON".
fn gaps_of(viewer: TestClient, call: Str) -> List<Text> {
  reply = viewer.get("{call}/gaps")
  expect reply.status() == 200 and reply.header("cache-control") == "no-store"
  json.decode_strict<SentGaps>(reply.body).gaps
    .map(gap => "{gap.room} {gap.from_ms}-{gap.to_ms} {gap.reason}")
}

test "a pause and an absence are gaps, and a forgiven drop isn't" {
  with_server(() => {
    call = skipping_meeting()
    expect gaps_of(person("ann"), call) == [the_pause, long_drop]
    expect gaps_of(person("gil"), call)
      == ["main 110000-155000 absent", "main 155000-160000 not_recorded"]
    expect gaps_of(person("hal"), call) == [the_pause]
  })
}

test "a withdrawal makes gaps only for its own person, until it's lifted" {
  with_server(() => {
    (call, hana) = (skipping_meeting(), person("hana"))
    withdrawn = withdraw_passage(hana, call, 140_000, 210_000, only: "ann")
    expect gaps_of(person("ann"), call)
      == ["main 140000-150000 withdrawn", the_pause, "main 160000-200000 withdrawn", long_drop]
    expect gaps_of(person("hal"), call) == [the_pause]

    _ = hana.delete("{call}/withdrawals/{withdrawn.text_at("id")}")
    expect gaps_of(person("ann"), call) == [the_pause, long_drop]
  })
}

test "a grant fills part of a gap" {
  with_server(() => {
    (call, hana) = (skipping_meeting(), person("hana"))
    _ = hana.put("{add_item(hana, call, "main", 120_000, 130_000)}/grants/gil", "")
    expect gaps_of(person("gil"), call) == [
      "main 110000-120000 absent",
      "main 130000-155000 absent",
      "main 155000-160000 not_recorded",
    ]
  })
}

test "a host who isn't a member is told what's closed, unless it's withdrawn from them too" {
  with_server(() => {
    (call, hana) = (skipping_meeting(), person("hana"))
    _ = close_passage(hana, call, 20_000, 50_000, ["hana", "ann", "gil"])
    expect withdraw_passage(hana, call, 30_000, 35_000).status() == 201
    if each(false, true) {
      expect withdraw_passage(hana, call, 20_000, 50_000, only: "gil").status() == 201
    }

    expect gaps_of(person("hal"), call) == [
      "main 20000-30000 closed",
      "main 30000-35000 withdrawn",
      "main 35000-50000 closed",
      the_pause,
    ]

    expect gaps_of(person("ann"), call) == ["main 30000-35000 withdrawn", the_pause, long_drop]
  })
}

test "a non-member who isn't a host is told that a session was withdrawn" {
  with_server(() => {
    (call, hana) = (skipping_meeting(), person("hana"))
    _ = close_passage(hana, call, 20_000, 50_000, ["hana"])
    expect withdraw_passage(hana, call, 30_000, 35_000).status() == 201

    // Being a member of another session doesn't tell Ann of this one.
    if each(false, true) {
      _ = close_passage(hana, call, 10_000, 60_000, ["hal", "ann"])
    }

    expect gaps_of(person("ann"), call) == ["main 20000-50000 withdrawn", the_pause, long_drop]

    // Nor does having been a host, or being one elsewhere.
    _ = new_call(["hal"])
    _ = media().delete("{call}/hosts/hal")
    expect gaps_of(person("hal"), call) == ["main 20000-50000 withdrawn", the_pause]
  })
}

test "withdrawals that meet are one gap, and those at a playlist's ends are none" {
  with_server(() => {
    (call, hana) = (skipping_meeting(), person("hana"))
    for from in [0, 80_000, 290_000] {
      expect withdraw_passage(hana, call, from, from + 10_000).status() == 201
    }

    expect withdraw_passage(hana, call, 90_000, 100_000, only: "hal").status() == 201
    expect gaps_of(person("hal"), call) == ["main 80000-100000 withdrawn", the_pause]
  })
}

test "time in another room is a gap only between pieces" {
  with_server(() => {
    call = new_call(["hana"])
    tell(call, [
      "0 recording_started r1 main",
      "0 recording_started r2 b1",
      "0 joined ann main",
      "10000 moved ann b1",
      "20000 moved ann main",
      "30000 moved ann b1",
      "40000 left ann",
    ])

    expect gaps_of(person("ann"), call) == ["main 10000-20000 absent", "b1 20000-30000 absent"]
    expect gaps_of(person("hana"), call).is_empty()
    expect person("zed").get("{call}/gaps").status() == 404
  })
}

test "gaps have a playlist's refusals, and a link has no gaps" {
  with_server(() => {
    (call, removed) = (skipping_meeting(), skipping_meeting())
    _ = media().delete(removed)
    for (client, path, status) in [
      (anonymous(), call, 401),
      (media(), call, 404),
      (person("zed"), call, 404),
      (person("ann"), removed, 404),
    ] {
      reply = client.get("{path}/gaps")
      expect reply.status() == status and reply.body == client.get("{path}/playlist").body
    }

    expect anonymous().get("{share(person("ann"), call)}/gaps").status() == 404
  })
}

test "a drop that's reported after the reconnection counts, until `joined` is sent again" {
  with_server(() => {
    call = new_call([])
    tell(call, [
      "0 recording_started r1 main",
      "0 joined ann main",
      "60000 joined ann main",
      "65000 dropped ann",
    ])

    (rest, expected) = each(
      ("5 3600000 left ann", "r1 0-65000"),
      ("5 66000 joined ann main; 6 3600000 left ann", "r1 0-3600000"),
    )

    expect report(call, rest).status() == 200 and played(person("ann"), call) == expected
  })
}
