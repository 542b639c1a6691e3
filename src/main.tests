// These tests find every route by themselves, including any that's added later.
import server/access_test { Customer }
import server/request_search
import server/scenarios { anonymous }
import server/two_worlds
import ./scenes {
  add_item, close_passage, media, new_call, person, share, tell, with_server, withdraw_passage,
}

// One call, with its host and a guest, and a second host who is later shut out.
fn set_up_customer(name: Str) -> Customer {
  (call, host, guest, spare) = (
    new_call([name], forgiven_drop_ms: 30),
    person(name),
    person("{name}-guest"),
    person("{name}-spare"),
  )
  _ = media().put("{call}/hosts/{spare.name}", "")
  tell(call, [
    "0 recording_started {name}-recording {name}-room",
    "0 joined {name} {name}-room",
    "0 joined {spare.name} {name}-room",
    "50 joined {guest.name} {name}-room",
    "100 recording_stopped {name}-recording",
  ])

  _ = host.put("{add_item(host, call, "{name}-room", 0, 10)}/grants/{guest.name}", "")
  _ = withdraw_passage(host, call, 60, 70, "{name}-room")
  _ = close_passage(host, call, 80, none, [name, spare.name], "{name}-room")
  _ = anonymous().get(share(host, call))

  Customer {
    people: [host, guest],
    staff: [media()],
    staff_only: [
      "/people/*",
      "POST /calls",
      "DELETE /calls/:call",
      "/calls/:call/hosts/*",
      "/calls/:call/events",
      "/calls/:call/participants/:person/playlist",
    ],
    refused: [
      (guest, "/calls/:call/* except /calls/:call/playlist /calls/:call/gaps /calls/:call/links/*"),
    ],
    leavers: [(spare, media().new_request("DELETE", "/people/{spare.name}/tokens", ""))],
  }
}

test "each route keeps calls apart, and refuses those it isn't for" with scenarios {
  set_time_limit(5m)
  access_test.run(with_server, set_up_customer, [:shared_input("GET /shared/:token", "token")])
}

test "no sequence of requests breaks a rule" (seed: request_search.Seed) with scenarios {
  set_time_limit(5m)
  request_search.run(with_server, seed, set_up_customer)
}

test "attendees can't tell what a host has put on the agenda" with scenarios {
  set_time_limit(5m)
  two_worlds.run(with_server, worlds => {
    (call, hana, ann) = (new_call(["hana"]), person("hana"), person("ann"))
    tell(call, ["0 joined ann main"])
    item = `{"title":"Layoffs","room":"main","from_ms":600,"to_ms":900}`
    _ = worlds.secretly(owner: hana, outsiders: [ann], () => hana.post("{call}/agenda", item))
    _ = ann.post("{call}/links", `{"expires_in_seconds":60}`)
    _ = withdraw_passage(ann, call, 600, 900)
    _ = close_passage(ann, call, 600, 900, ["ann"])
  })
}
