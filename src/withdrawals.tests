import server/scenarios
import ./scenes {
  add_item, board_meeting, live_call, media, new_call, person, played, refusal, report, tell,
  with_server, withdraw_passage,
}

with scenarios

test "a withdrawal applies to attendees, hosts and later grants, until it's lifted" {
  with_server(() => {
    (call, hana, ann) = (board_meeting(), person("hana"), person("ann"))
    withdrawn = withdraw_passage(hana, call, 400, 401)
    _ = hana.put("{add_item(hana, call, "main", 350, 450)}/grants/bo", "")
    expect played(ann, call) == "a 200-400, a 401-500"
    expect played(hana, call) == "a 0-400, a 401-1000"
    expect played(person("bo"), call) == "b 0-500, a 350-400, a 401-450"
    expect hana.get("{call}/withdrawals").json_at("withdrawals.0") == withdrawn.body

    path = "{call}/withdrawals/{withdrawn.text_at("id")}"
    expect ann.delete(path).status() == 403
    expect hana.delete(path).status() == 204
    expect played(ann, call) == "a 200-500"
  })
}

test "a passage can be withdrawn from one person, and stays so when its host steps down" {
  with_server(() => {
    (call, hana) = (board_meeting(), person("hana"))
    _ = withdraw_passage(hana, call, 0, 300, only: "ann")
    _ = media().delete("{call}/hosts/hana")
    expect played(person("ann"), call) == "a 300-500"
    expect played(hana, call) == "a 0-1000"
    expect withdraw_passage(hana, call, 400, 401).status() == 403
  })
}

test "a withdrawal with a misspelled room or person is refused" {
  with_server(() => {
    (call, hana) = (board_meeting(), person("hana"))
    expect refusal(withdraw_passage(hana, call, 400, 401, "Main")) == "409 room_not_recorded"
    expect withdraw_passage(hana, call, 0, 1, only: "Ann").status() == 404
  })
}

test "a withdrawal has to cover something recorded, or reach past what's known" {
  with_server(() => {
    (call, hana, t) = (new_call(["hana"]), person("hana"), 1_700_000_000_000)
    tell(call, [
      "{t} recording_started r1 main",
      "{t + 60_000} recording_paused r1",
      "{t + 120_000} recording_resumed r1",
      "{t + 180_000} joined ann main",
    ])

    expect refusal(withdraw_passage(hana, call, 1_700_000_010, 1_700_000_020))
      == "409 nothing_recorded"
    expect refusal(withdraw_passage(hana, call, t + 60_000, t + 120_000)) == "409 nothing_recorded"
    expect hana.get("{call}/withdrawals").int_at("withdrawals.size") == 0
    expect withdraw_passage(hana, call, t + 60_000, t + 120_001).status() == 201
    expect withdraw_passage(hana, call, t + 59_999, t + 120_000).status() == 201

    _ = report(call, "5 {t + 200_000} recording_paused r1; 6 {t + 300_000} left ann")
    expect refusal(withdraw_passage(hana, call, t + 250_000, t + 300_000)) == "409 nothing_recorded"
    expect withdraw_passage(hana, call, t + 250_000, t + 300_001).status() == 201
  })
}

test "another room's recording doesn't justify a withdrawal, and other refusals come first" {
  with_server(() => {
    (call, hana) = (board_meeting(), person("hana"))
    expect refusal(withdraw_passage(hana, call, 0, 300, "side")) == "409 nothing_recorded"
    expect refusal(withdraw_passage(hana, call, 0, 300, "hall")) == "409 room_not_recorded"
    expect withdraw_passage(hana, call, 0, 300, "side", only: "stranger").status() == 404
    expect withdraw_passage(person("ann"), call, 0, 300, "side", only: "stranger").status() == 403

    for _ in 0..2000 {
      expect withdraw_passage(hana, call, 0, 301, "side").status() == 201
    }

    expect refusal(withdraw_passage(hana, call, 0, 300, "side")) == "409 too_many"
  })
}

test "whatever fails, an acknowledged withdrawal holds and a retry doesn't save it twice" {
  with_server(() => {
    (call, ann) = (board_meeting(), person("ann"))
    hana = person("hana").with_header("idempotency-key", "once")
    reply = simulate(() => withdraw_passage(hana, call, 400, 401))
    if reply.end is :status(201) { expect played(ann, call) == "a 200-400, a 401-500" }
    expect withdraw_passage(hana, call, 400, 401).status() == 201
    expect hana.get("{call}/withdrawals").int_at("withdrawals.size") == 1
  })
}

test "withdrawals are listed in the order that they were made" {
  with_server(() => {
    (call, hana) = (live_call(), person("hana"))
    for from in [300, 100, 200] {
      expect withdraw_passage(hana, call, from, 900).status() == 201
    }

    listed = hana.get("{call}/withdrawals")
    count = listed.int_at("withdrawals.size")
    expect List.filled_by(count, i => listed.int_at("withdrawals.{i}.from_ms")) == [300, 100, 200]
  })
}
