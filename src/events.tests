import tasks
import server/scenarios { TestClient, stored_rows }
import ./scenes {
  add_item, close_passage, live_call, media, new_call, person, played, report, tell, times_of,
  with_server, withdraw_passage,
}

with scenarios

test "an event waits for those before it, and a repeat changes nothing" {
  with_server(() => {
    call = new_call(["hana"])
    expect report(call, "3 30 left ann").body == `{"next_sequence":1,"waiting":1}`
    expect report(call, "1 10 joined ann main").body == `{"next_sequence":2,"waiting":1}`
    expect report(call, "2 20 moved ann side; 1 10 joined ann main").body
      == `{"next_sequence":4,"waiting":0}`
  })
}

test "joining makes a participant, and leaves a host a host" {
  with_server(() => {
    call = new_call(["hana"])
    _ = report(call, "1 0 joined hana main; 2 0 joined ann main; 3 0 moved bo main")
    expect person("hana").get("{call}/participants").json_at("participants")
      == `[{"person":"ann","role":"attendee"},{"person":"hana","role":"host"}]`
  })
}

test "a batch with a bad event saves nothing" {
  with_server(() => {
    call = new_call(["hana"])
    _ = report(call, "2 20 recording_started a main; 4 40 recording_stopped a")
    cases = [
      ("2 21 recording_started a main", 409, "event_differs"),
      ("3 19 left ann", 409, "out_of_order"),
      ("3 41 left ann", 409, "out_of_order"),
      ("5 50 recording_started a side", 409, "already_started"),
      ("5 4000000000000 left ann", 400, "in_the_future"),
    ]

    for (bad, status, code) in cases {
      refused = report(call, "1 10 joined ann main; {bad}")
      expect refused.status() == status and refused.text_at("error") == code
    }

    for malformed in [
      "0 0 left ann", "100001 50 left ann", "1 -1 left ann", "1 0 left a:b", "1 0 joined ann",
      "1 0 waved ann",
    ] {
      expect report(call, malformed).status() == 400
    }

    expect report(call, "").body == `{"next_sequence":1,"waiting":2}`
    expect report("/calls/unknown", "").status() == 404
  })
}

test "a call has at most 2,000 recording events" {
  with_server(() => {
    call = new_call(["hana"])
    pauses = List.filled_by(2001, i => "{i + 1} 0 recording_paused a")
    expect pauses.chunks(1000).map(batch => report(call, batch.join(";")).status())
      == [200, 200, 409]
    expect report(call, "2001 0 left ann").status() == 200
  })
}

test "events that are sent at the same time all count" {
  with_server(() => {
    call = new_call(["hana"])
    statuses = simulate(
      only: [],
      () => tasks.map_index(3, i => report(call, "{i + 1} {i} joined ann main").status()),
    )
    expect statuses == [200, 200, 200] and report(call, "").int_at("next_sequence") == 4
  })
}

// The store keeps 100,000 keys a day for a caller, and one call may have that many events.
test "a report uses up none of the media system's idempotency keys" {
  with_server(() => {
    (call, keyed) = (new_call(["hana"]), media().with_header("idempotency-key", "once"))
    second = `{"events":[{"sequence":2,"at_ms":20,"type":"left","person":"ann"}]}`
    expect keyed.post("{call}/events", second).body == `{"next_sequence":1,"waiting":1}`
    expect stored_rows("kit_keys_used").is_empty()
    _ = report(call, "1 10 joined ann main")
    expect keyed.post("{call}/events", second).body == `{"next_sequence":3,"waiting":0}`
  })
}

const an_item = `{"title":"The rest","room":"main","from_ms":160000,"to_ms":200000}`
const hals_ejection = "4 160000 ejected hal"

// Hana and Hal host it, and its first two events have arrived.
fn call_with_hal() -> Text {
  call = new_call(["hana", "hal"])
  _ = report(call, "1 0 recording_started r1 main; 2 0 joined hal main")
  call
}

fn can_add_item(client: TestClient, call: Str) -> Bool {
  reply = client.post("{call}/agenda", an_item)
  expect reply.status() == 201 or (reply.status() == 403 and reply.text_at("error") == "not_a_host")
  reply.status() == 201
}

test "an ejected host loses their role and their grants, until the role alone is given back" {
  with_server(() => {
    (call, hana, hal, ann) = (call_with_hal(), person("hana"), person("hal"), person("ann"))
    _ = report(call, "3 100000 joined ann main")
    grant = "{add_item(hal, call, "main", 0, 10_000)}/grants/ann"
    expect hal.put(grant, "").status() == 204
    withdrawal = "{call}/withdrawals/{withdraw_passage(hal, call, 20_000, 30_000).text_at("id")}"
    expect report(call, "{hals_ejection}; 5 200000 recording_stopped r1").status() == 200

    expect not can_add_item(hal, call)
    for refused in [
      hal.delete(withdrawal),
      hal.put(grant, ""),
      withdraw_passage(hal, call, 20_000, 30_000),
    ] {
      expect refused.status() == 403 and refused.text_at("error") == "not_a_host"
    }

    expect hana.get("{call}/participants").json_at("participants.1")
      == `{"person":"hal","role":"attendee"}`
    expect played(hal, call) == "r1 0-20000, r1 30000-160000"
    expect played(ann, call) == "r1 100000-200000"

    _ = media().put("{call}/hosts/hal", "")
    expect report(call, hals_ejection).status() == 200
    expect can_add_item(hal, call) and played(ann, call) == "r1 100000-200000"

    refused = report(call, "6 210000 ejected hana; 5 200001 recording_stopped r1")
    expect refused.status() == 409 and refused.text_at("error") == "event_differs"
    expect can_add_item(hana, call)
  })
}

test "an ejection ends a role when it arrives and not when it counts, and only in its own call" {
  with_server(() => {
    (call, other, hal) = (call_with_hal(), call_with_hal(), person("hal"))
    expect report(call, hals_ejection).body == `{"next_sequence":3,"waiting":1}`
    expect not can_add_item(hal, call) and can_add_item(hal, other)

    _ = media().put("{call}/hosts/hal", "")
    expect report(call, "3 100000 joined ann main").int_at("waiting") == 0
    expect can_add_item(hal, call)
  })
}

test "a call's only host can be ejected, and rejoins as an attendee" {
  with_server(() => {
    call = new_call(["hana"])
    expect report(call, "1 0 ejected hana; 2 1 joined hana main").status() == 200
    expect not can_add_item(person("hana"), call)
  })
}

test "an ejected host isn't sent the reply to an earlier write again" {
  with_server(() => {
    (call, keyed) = (call_with_hal(), person("hal").with_header("idempotency-key", "once"))
    expect can_add_item(keyed, call)
    _ = report(call, hals_ejection)
    expect keyed.post("{call}/agenda", an_item).text_at("error") == "already_done"
  })
}

// README.md gives these steps.
test "a call that has stalled for good can be replaced without a withdrawn passage playing" {
  with_server(() => {
    (stalled, hana, ann) = (new_call(["hana"]), person("hana"), person("ann"))
    _ = report(stalled, "1 0 recording_started r1 main; 2 0 joined ann main; 100000 5 left bo")
    expect report(stalled, "3 40000 left ann").text_at("error") == "out_of_order"

    call = new_call(["hana"])
    _ = report(call, "2 0 recording_started r1 main; 3 0 joined ann main; 4 40000 left ann")
    expect played(ann, call) == ""
    expect withdraw_passage(hana, call, 20_000, 30_000).status() == 201
    _ = report(call, "1 0 left nobody")
    expect media().delete(stalled).status() == 204
    expect played(ann, call) == "r1 0-20000, r1 30000-40000"
  })
}

test "a call that's carried on as a new one forgets its closed sessions and ejections" {
  with_server(() => {
    old_call = live_call()
    expect close_passage(person("hana"), old_call, 500_000, none, ["hana"]).status() == 201
    expect report(old_call, "4 600000 ejected ann").status() == 200

    call = new_call(["hana", "hal"])
    tell(call, [
      "600000 recording_started r2 main",
      "600000 joined ann main",
      "610000 dropped ann",
      "620000 joined ann main",
      "700000 left ann",
    ])

    expect times_of(person("ann"), old_call) == "0-500000"
      and times_of(person("ann"), call) == "600000-700000"
  })
}
