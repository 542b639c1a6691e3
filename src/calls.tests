import server/scenarios { anonymous, kill, start, stored_rows, wait }
import ./scenes {
  add_item, board_meeting, close_passage, media, new_call, person, share, with_server,
}

with scenarios

test "only the media system creates a call" {
  with_server(() => {
    body = `{"title":"Board","hosts":["hana"]}`
    expect anonymous().post("/calls", body).status() == 401
    expect person("hana").post("/calls", body).status() == 403
    created = media().post("/calls", body)
    expect created.status() == 201 and created.int_at("forgiven_drop_ms") == 30_000
  })
}

test "a call forgives drops of from nothing up to an hour" {
  with_server(() => {
    for (allowance, status) in [(0, 201), (3_600_000, 201), (-1, 400), (3_600_001, 400)] {
      body = "\{\"title\":\"Board\",\"hosts\":[],\"forgiven_drop_ms\":{allowance}}"
      expect media().post("/calls", body).status() == status
    }
  })
}

test "people list their own calls, newest first" {
  with_server(() => {
    (first, _, second) = (new_call(["hana"]), new_call(["bo"]), new_call(["hana"]))
    hana = person("hana")
    page = hana.get("/calls?limit=1")
    expect second.ends_with(page.text_at("calls.0.id")) and page.text_at("calls.0.role") == "host"
    rest = hana.get("/calls?cursor={page.text_at("next")}")
    expect rest.int_at("calls.size") == 1 and first.ends_with(rest.text_at("calls.0.id"))
  })
}

test "only a current host sees who took part" {
  with_server(() => {
    (call, ann) = (new_call(["hana"]), person("ann"))
    expect ann.get("{call}/participants").status() == 404
    expect media().put("{call}/hosts/ann", "").status() == 204
    expect ann.get("{call}/participants").json_at("participants")
      == `[{"person":"ann","role":"host"},{"person":"hana","role":"host"}]`

    expect media().delete("{call}/hosts/ann").status() == 204
    expect ann.get("{call}/participants").status() == 403
    expect media().delete("{call}/hosts/ann").status() == 404
    expect media().put("/calls/unknown/hosts/ann", "").status() == 404
  })
}

test "removing a call ends its playlists and links, and its rows go even after a crash" {
  with_server(() => {
    (call, hana, ann) = (board_meeting(), person("hana"), person("ann"))
    _ = hana.put("{add_item(hana, call, "main", 0, 10)}/grants/ann", "")
    link = share(ann, call)
    expect close_passage(hana, call, 0, 10, []).status() == 201
    expect media().delete(call).status() == 204
    expect ann.get("{call}/playlist").status() == 404 and anonymous().get(link).status() == 404
    expect ann.get("/calls").int_at("calls.size") == 0

    kill()
    start([])
    wait(1m)
    for name in ["participants", "events", "agenda", "grants", "sessions", "links", "removals"] {
      expect stored_rows(name).is_empty()
    }
  })
}
