import tasks
import server/scenarios { stored_rows }
import ./scenes { media, new_call, person, report, with_server }

with scenarios

test "an event waits for those before it, and a repeat changes nothing" {
  with_server(() => {
    call = new_call("hana")
    expect report(call, "3 30 left ann").body == `{"next_sequence":1,"waiting":1}`
    expect report(call, "1 10 joined ann main").body == `{"next_sequence":2,"waiting":1}`
    expect report(call, "2 20 moved ann side; 1 10 joined ann main").body
      == `{"next_sequence":4,"waiting":0}`
  })
}

test "joining makes a participant, and leaves a host a host" {
  with_server(() => {
    call = new_call("hana")
    _ = report(call, "1 0 joined hana main; 2 0 joined ann main; 3 0 moved bo main")
    expect person("hana").get("{call}/participants").json_at("participants")
      == `[{"person":"ann","role":"attendee"},{"person":"hana","role":"host"}]`
  })
}

test "a batch with a bad event saves nothing" {
  with_server(() => {
    call = new_call("hana")
    _ = report(call, "2 20 recording_started a main; 4 40 recording_stopped a")
    cases = [
      ("2 21 recording_started a main", 409, "event_differs"),
      ("3 19 left ann", 409, "out_of_order"),
      ("3 41 left ann", 409, "out_of_order"),
      ("5 50 recording_started a side", 409, "already_started"),
      ("5 4000000000000 left ann", 400, "in_the_future"),
    ]

    for (bad, status, code) in cases {
      refused = report(call, "1 10 joined ann main; {bad}")
      expect refused.status() == status and refused.text_at("error") == code
    }

    for malformed in [
      "0 0 left ann", "100001 50 left ann", "1 -1 left ann", "1 0 left a:b", "1 0 joined ann",
      "1 0 waved ann",
    ] {
      expect report(call, malformed).status() == 400
    }

    expect report(call, "").body == `{"next_sequence":1,"waiting":2}`
    expect report("/calls/unknown", "").status() == 404
  })
}

test "a call has at most 2,000 recording events" {
  with_server(() => {
    call = new_call("hana")
    pauses = List.filled_by(2001, i => "{i + 1} 0 recording_paused a")
    expect pauses.chunks(1000).map(batch => report(call, batch.join(";")).status())
      == [200, 200, 409]
    expect report(call, "2001 0 left ann").status() == 200
  })
}

test "events that are sent at the same time all count" {
  with_server(() => {
    call = new_call("hana")
    statuses = simulate(
      only: [],
      () => tasks.map_index(3, i => report(call, "{i + 1} {i} joined ann main").status()),
    )
    expect statuses == [200, 200, 200] and report(call, "").int_at("next_sequence") == 4
  })
}

// The store keeps 100,000 keys a day for a caller, and one call may have that many events.
test "a report uses up none of the media system's idempotency keys" {
  with_server(() => {
    (call, keyed) = (new_call("hana"), media().with_header("idempotency-key", "once"))
    second = `{"events":[{"sequence":2,"at_ms":20,"type":"left","person":"ann"}]}`
    expect keyed.post("{call}/events", second).body == `{"next_sequence":1,"waiting":1}`
    expect stored_rows("kit_keys_used").is_empty()
    _ = report(call, "1 10 joined ann main")
    expect keyed.post("{call}/events", second).body == `{"next_sequence":3,"waiting":0}`
  })
}
