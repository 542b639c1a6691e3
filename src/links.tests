import tasks
import server/scenarios { anonymous, kill, start, wait }
import ./scenes {
  add_item, board_meeting, close_passage, closed_meeting, live_call, media, new_call, person,
  pieces_in, report, share, times_in, with_server, withdraw_passage, without_session,
}

with scenarios

const for_an_hour = `{"expires_in_seconds":3600}`

fn offered_by(path: Str) -> Text { pieces_in(anonymous().get(path)) }

test "a link shrinks with its maker's playlist, and doesn't grow with it" {
  with_server(() => {
    (call, hana) = (board_meeting(), person("hana"))
    grant = "{add_item(hana, call, "side", 700, 800)}/grants/ann"
    _ = hana.put(grant, "")
    link = share(person("ann"), call)
    _ = hana.put("{add_item(hana, call, "main", 0, 1000)}/grants/ann", "")
    expect offered_by(link) == "a 200-500, b 400-500"

    _ = hana.delete(grant)
    _ = withdraw_passage(hana, call, 0, 300, only: "ann")
    expect offered_by(link) == "a 300-500"
  })
}

test "a link to a passage offers the part of it that its maker can play" {
  with_server(() => {
    (call, ann) = (board_meeting(), person("ann"))
    body = `{"expires_in_seconds":60,"only":{"room":"main","from_ms":450,"to_ms":900}}`
    expect offered_by("/shared/{ann.post("{call}/links", body).text_at("token")}") == "a 450-500"
    expect ann.post("{call}/links", body.replace("main", "side")).text_at("error")
      == "nothing_to_share"
    expect ann.post("{new_call(["hana"])}/links", body).status() == 404
  })
}

test "a link outlasts a crash, and once it expires looks like one that never existed" {
  with_server(() => {
    (call, ann) = (board_meeting(), person("ann"))
    link = share(ann, call)
    kill()
    start([])
    wait(59m)
    expect offered_by(link) == "a 200-500"
    wait(1m)
    expired = anonymous().get(link)
    expect expired.status() == 404 and expired.body == anonymous().get("/shared/unknown").body
    expect ann.get("{call}/links").int_at("links.size") == 0
  })
}

test "a link lasts from a second up to 30 days" {
  with_server(() => {
    (path, ann) = ("{live_call()}/links", person("ann"))
    for (seconds, status) in [(1, 201), (2_592_000, 201), (0, 400), (2_592_001, 400)] {
      expect ann.post(path, "\{\"expires_in_seconds\":{seconds}}").status() == status
    }
  })
}

test "only its maker lists and revokes a link" {
  with_server(() => {
    (call, ann, bo) = (board_meeting(), person("ann"), person("bo"))
    link = share(ann, call)
    path = "{call}/links/{ann.get("{call}/links").text_at("links.0.id")}"
    expect bo.get("{call}/links").int_at("links.size") == 0 and bo.delete(path).status() == 404
    expect ann.delete(path).status() == 204 and anonymous().get(link).status() == 404
  })
}

test "revoking someone's tokens ends their links, and nobody else's" {
  with_server(() => {
    call = board_meeting()
    (anns, bos) = (share(person("ann"), call), share(person("bo"), call))
    _ = media().delete("/people/ann/tokens")
    expect anonymous().get(anns).status() == 404 and offered_by(bos) == "b 0-500"
  })
}

test "a link's token doesn't sign anyone in" {
  with_server(() => {
    made = person("ann").post("{board_meeting()}/links", for_an_hour)
    expect anonymous().with_login(made).get("/calls").status() == 401
  })
}

test "a person has at most 200 links in all their calls, and expired ones make room" {
  with_server(() => {
    (path, ann) = ("{board_meeting()}/links", person("ann"))
    for _ in 0..200 { expect ann.post(path, for_an_hour).status() == 201 }
    expect ann.post("{board_meeting()}/links", for_an_hour).text_at("error") == "too_many"
    wait(61m)
    expect ann.post(path, for_an_hour).status() == 201
  })
}

// Returns a call in which Ann's playlist has 1,000 pieces.
fn call_of_many_visits() -> Text {
  call = new_call(["hana"])
  _ = report(call, "1 0 recording_started a main")
  visits = List.filled_by(1000, i => {
    "{2 * i + 2} {2 * i} joined ann main; {2 * i + 3} {2 * i + 1} left ann"
  })

  for batch in visits.chunks(500) { expect report(call, batch.join(";")).status() == 200 }
  call
}

test "a person's links hold at most 10,000 pieces in all their calls, and ended ones make room" {
  set_time_limit(120s)
  with_server(() => {
    (call, other, ann) = (call_of_many_visits(), board_meeting(), person("ann"))
    for _ in 0..10 { expect ann.post("{call}/links", for_an_hour).status() == 201 }
    refused = ann.post("{other}/links", for_an_hour)
    expect refused.status() == 409 and refused.text_at("error") == "too_many"
    expect person("bo").post("{other}/links", for_an_hour).status() == 201

    _ = ann.delete("{call}/links/{ann.get("{call}/links").text_at("links.0.id")}")
    expect ann.post("{call}/links", for_an_hour).status() == 201

    // A link counts the pieces that it started with, whatever it offers now.
    _ = withdraw_passage(person("hana"), call, 0, 2000)
    kill()
    start([])
    expect ann.post("{other}/links", for_an_hour).text_at("error") == "too_many"

    match each(0..3) {
      0 => wait(1h)
      1 => _ = media().delete("/people/ann/tokens")
      else => _ = media().delete(call)
    }

    wait(1m)
    expect person("ann").post("{other}/links", for_an_hour).status() == 201
  })
}

test "links that are made at the same time don't share the last 1,000 pieces" {
  set_time_limit(120s)
  with_server(() => {
    (path, ann) = ("{call_of_many_visits()}/links", person("ann"))
    for _ in 0..9 { _ = ann.post(path, for_an_hour) }
    statuses = tasks.map_index(3, _ => ann.post(path, for_an_hour).status())
    expect statuses.sorted() == [201, 409, 409]
  })
}

test "a link that's being made as its maker's token is revoked doesn't survive" {
  with_server(() => {
    (path, thief) = ("{board_meeting()}/links", person("ann"))
    _ = simulate(only: [], () => tasks.map_index(2, i => {
      if i == 0 { thief.post(path, for_an_hour) } else { media().delete("/people/ann/tokens") }
    }))

    expect person("ann").get(path).int_at("links.size") == 0
  })
}

test "no link offers a closed moment, not even a member's or an earlier one" {
  with_server(() => {
    (meeting, ann) = (closed_meeting(), person("ann"))
    for link in [meeting.earlier_link, share(ann, meeting.call)] {
      expect times_in(anonymous().get(link)) == without_session
    }

    body = `{"expires_in_seconds":60,"only":{"room":"main","from_ms":120000,"to_ms":140000}}`
    refused = ann.post("{meeting.call}/links", body)
    expect refused.status() == 409 and refused.text_at("error") == "nothing_to_share"
  })
}

test "a new link's limit on pieces goes by what's left once closed moments are out" {
  with_server(() => {
    (call, ann) = (call_of_many_visits(), person("ann"))
    _ = report(call, "2002 2000 joined ann main; 2003 2001 left ann")
    expect ann.post("{call}/links", for_an_hour).text_at("error") == "too_many"
    _ = close_passage(person("hana"), call, 0, 1, ["ann"])
    expect anonymous().get(share(ann, call)).int_at("pieces.size") == 1000
  })
}
