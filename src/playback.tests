import server/scenarios { power_loss, start }
import ./scenes { media, new_call, person, played, report, tell, with_server }

with scenarios

test "a playlist follows a breakout room, a pause and a reconnection, and outlasts a power loss" {
  with_server(() => {
    (call, ann, hana) = (new_call("hana"), person("ann"), person("hana"))
    tell(call, [
      "1000 recording_started plenary main",
      "1100 joined ann main",
      "1150 recording_started huddle side",
      "1200 moved ann side",
      "1250 recording_paused plenary",
      "1300 moved ann main",
      "1400 recording_resumed plenary",
      "1500 dropped ann",
      "1530 joined ann main",
      "1601 left ann",
      "2000 recording_stopped plenary",
    ])

    power_loss()
    start([])
    expect played(ann, call) == "plenary 100-200, huddle 50-150, plenary 250-451"
    playlist = ann.get("{call}/playlist")
    expect playlist.header("cache-control") == "no-store"
    expect playlist.json_at("pieces.1")
      == `{"recording":"huddle","start_ms":50,"end_ms":150,"room":"side","from_ms":1200,"to_ms":1300}`

    expect media().get("{call}/participants/ann/playlist").body == playlist.body
    expect hana.get("{call}/participants/ann/playlist").status() == 403
    expect person("bo").get("{call}/playlist").status() == 404
  })
}

test "a host sees what was recorded, but plays only what they attended" {
  with_server(() => {
    (call, hana) = (new_call("hana"), person("hana"))
    tell(call, ["0 joined ann side", "5 recording_started a side", "9 recording_stopped a"])
    expect hana.get("{call}/recorded").json_at("recorded")
      == `[{"room":"side","from_ms":5,"to_ms":9}]`
    expect played(hana, call) == ""
    expect person("ann").get("{call}/recorded").status() == 403
  })
}

test "a delayed ejection doesn't let anyone play what came after it" {
  with_server(() => {
    (call, ann) = (new_call("hana"), person("ann"))
    tell(call, ["0 recording_started a main", "0 joined ann main", "40 joined bo main"])
    _ = report(call, "5 100 recording_stopped a; 6 100 left ann")
    expect played(ann, call) == "a 0-40"
    _ = report(call, "4 50 ejected ann")
    expect played(ann, call) == "a 0-50"
  })
}

test "a pause or a stop before a recording's start is ignored" {
  with_server(() => {
    call = new_call("hana")
    tell(call, [
      "0 joined ann main",
      "1 recording_paused a",
      "2 recording_stopped a",
      "3 recording_started a main",
      "9 left ann",
    ])
    expect played(person("ann"), call) == "a 0-6"
  })
}

test "of two recordings of a room, the one that has rolled longer without a pause is played" {
  with_server(() => {
    call = new_call("hana")
    tell(call, [
      "0 joined ann main",
      "0 recording_started a main",
      "10 recording_paused a",
      "20 recording_started b main",
      "50 recording_resumed a",
      "80 recording_stopped b",
      "100 left ann",
    ])
    expect played(person("ann"), call) == "a 0-10, b 0-60, a 40-60"
  })
}
