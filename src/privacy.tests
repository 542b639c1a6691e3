// What a guest, or a link's holder, mustn't be able to tell.
//
// `two_worlds` plays a scene with a secret and without it, and fails if any route sends an outsider
// anything different. It tries every pair of the scene's words and numbers, so these use few,
// and name each recording after its room.
import server/scenarios { TestClient, anonymous }
import server/two_worlds
import ./scenes {
  add_item, board_meeting, close_passage, media, new_call, person, report, share, tell, with_server,
  withdraw_passage,
}

with scenarios

// main.tests shows that these refuse every person, before they read anything.
const media_writes: List<Text> = [
  "POST /people/:person/tokens",
  "DELETE /people/:person/tokens",
  "POST /calls",
  "DELETE /calls/:call",
  "PUT /calls/:call/hosts/:person",
  "DELETE /calls/:call/hosts/:person",
  "POST /calls/:call/events",
]

const link_to_side_room = `{"expires_in_seconds":3600,"only":{"room":"side","from_ms":0,"to_ms":4}}`

test "a guest and their link's holder can't tell what happened in another room" {
  set_time_limit(5m)
  two_worlds.run(with_server, except: media_writes, worlds => {
    (call, hana, ann) = (new_call(["hana"]), person("hana"), person("ann"))
    tell(call, ["0 recording_started main main", "0 joined ann main"])
    _ = worlds.secretly_either(
      owner: hana,
      outsiders: [ann],
      () => report(
        call,
        "3 1 recording_started side side; 4 1 joined bo side; 5 2 left ann; 6 4 left bo",
      ),
      () => report(call, "3 2 left ann"),
    )

    worlds.also_get([share(ann, call)])
    _ = ann.post("{call}/links", link_to_side_room)
    _ = withdraw_passage(ann, call, 0, 4, "side")
  })
}

test "a guest and their link's holder can't tell what others were granted or denied" {
  set_time_limit(5m)
  two_worlds.run(with_server, except: media_writes, worlds => {
    (call, hana, ann) = (new_call(["hana"]), person("hana"), person("ann"))
    tell(call, [
      "0 recording_started main main",
      "0 recording_started side side",
      "0 joined ann main",
      "3 left ann",
      "4 joined bo main",
    ])
    grant = "{add_item(hana, call, "main", 1, 4)}/grants/bo"
    withdrawn = worlds.secretly(owner: hana, outsiders: [ann], () => {
      expect hana.put(grant, "").status() == 204
      expect withdraw_passage(hana, call, 0, 4, "side").status() == 201
      withdraw_passage(hana, call, 1, 2, only: "bo")
    })

    worlds.also_get([share(ann, call)])
    _ = ann.post("{call}/links", link_to_side_room)
    _ = ann.delete(grant)
    _ = ann.delete("{call}/withdrawals/{withdrawn.text_at("id")}")
  })
}

test "to a guest who isn't a member, and to their link's holder, a session looks like a withdrawal" {
  set_time_limit(5m)
  two_worlds.run(with_server, except: media_writes, worlds => {
    (call, hana, ann) = (new_call(["hana"]), person("hana"), person("ann"))
    tell(call, ["0 recording_started main main", "0 joined ann main", "4 left ann"])
    made = worlds.secretly_either(
      owner: hana,
      outsiders: [ann],
      () => close_passage(hana, call, 1, 2, ["hana"]),
      () => withdraw_passage(hana, call, 1, 2),
    )

    worlds.also_get([share(ann, call)])
    session = "{call}/closed-sessions/{made.text_at("id")}"
    _ = ann.post(
      "{call}/links",
      `{"expires_in_seconds":3600,"only":{"room":"main","from_ms":1,"to_ms":2}}`,
    )
    _ = close_passage(ann, call, 1, 2, ["ann"])
    _ = ann.put("{session}/members/ann", "")
    _ = ann.delete("{session}/members/hana")
    _ = ann.post("{session}/end", `{"to_ms":2}`)
    _ = ann.delete(session)
  })
}

// All that a person is sent when they read a call and a link.
fn view(client: TestClient, call: Str, link: Str) -> List<(Int, Text)> {
  var paths: List<Text> = ["/calls", link]
  for part in ["playlist", "gaps", "links", "participants", "recorded", "agenda", "withdrawals"] {
    paths.push("{call}/{part}")
  }

  paths.map(path => {
    reply = client.get(path)
    (Int(reply.status()), copy reply.body)
  })
}

// `two_worlds` can't test this, since it gives the outsiders the secret link's token.
test "nobody else can tell that someone has made links, not even a host" {
  with_server(() => {
    (call, ann, bo) = (board_meeting(), person("ann"), person("bo"))
    (link, others) = (share(ann, call), [person("hana"), ann, media(), anonymous()])
    before = others.map(other => view(other, call, link))
    for _ in 0..200 { _ = share(bo, call) }
    expect others.map(other => view(other, call, link)) == before

    id = bo.get("{call}/links").text_at("links.0.id")
    for other in others {
      expect other.delete("{call}/links/{id}").body == other.delete("{call}/links/unknown").body
    }

    expect ann.post("{call}/links", `{"expires_in_seconds":1}`).status() == 201
  })
}

test "a link's holder can't tell why it has ended" {
  with_server(() => {
    (call, ann) = (board_meeting(), person("ann"))
    link = share(ann, call)
    revoke = "{call}/links/{ann.get("{call}/links").text_at("links.0.id")}"
    _ = match each(0..3) {
      0 => ann.delete(revoke)
      1 => media().delete("/people/ann/tokens")
      else => media().delete(call)
    }

    ended = anonymous().get(link)
    expect ended.status() == 404 and ended.body == anonymous().get("/shared/unknown").body
  })
}
