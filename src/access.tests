// Access has to be able to end on a server that's too full for ordinary writes. A scene has no
// memory limit, so this fills its disk, which lets the same changes through, or pretends that
// memory is short. test/full_memory.stet fills the built program's memory.
import runtime
import server/scenarios { Reply, anonymous, main_host }
import ./scenes {
  add_item, board_meeting, close_passage, media, person, pieces_in, played, report, share,
  with_server, withdraw_passage,
}

with scenarios

test "every way of ending access works on a full disk" {
  with_server(() => {
    (call, hana, ann) = (board_meeting(), person("hana"), person("ann"))
    item = add_item(hana, call, "main", 0, 10)
    _ = hana.put("{item}/grants/ann", "")
    link = share(ann, call)
    link_id = ann.get("{call}/links").text_at("links.0.id")

    main_host().edit_disk(disk => disk.free_bytes = 0)
    expect hana.put("{item}/grants/bo", "").status() == 507

    // The reply, its status, and what the link offers afterward if it still opens.
    (reply, status, offered): (Reply, Int, Text?) = match each(0..8) {
      0 => (withdraw_passage(hana, call, 0, 300), 201, "a 300-500")
      1 => (hana.delete("{item}/grants/ann"), 204, "a 200-500")
      2 => (hana.delete(item), 204, "a 200-500")
      3 => (media().delete("{call}/hosts/hana"), 204, "a 200-500")
      4 => (report(call, "9 1000 ejected hana"), 200, "a 200-500")
      5 => (ann.delete("{call}/links/{link_id}"), 204, none)
      6 => (media().delete("/people/ann/tokens"), 204, none)
      else => (media().delete(call), 204, none)
    }

    expect reply.status() == status
    if offered is some(pieces) {
      expect played(ann, call) == pieces and pieces_in(anonymous().get(link)) == pieces
    } else {
      expect anonymous().get(link).status() == 404
    }
  })
}

test "closing a passage and removing a member work on a full disk" {
  with_server(() => {
    (call, hana, ann) = (board_meeting(), person("hana"), person("ann"))
    (item, link) = (add_item(hana, call, "main", 0, 10), share(ann, call))
    main_host().edit_disk(disk => disk.free_bytes = 0)
    expect hana.put("{item}/grants/bo", "").status() == 507

    closed = close_passage(hana, call, 0, 300, ["ann"])
    expect closed.status() == 201
    expect played(hana, call) == "a 300-1000" and pieces_in(anonymous().get(link)) == "a 300-500"
    expect played(ann, call) == "a 200-300, a 300-500"

    expect hana.delete("{call}/closed-sessions/{closed.text_at("id")}/members/ann").status() == 204
    expect played(ann, call) == "a 300-500"
  })
}

test "new calls and events leave the last of the memory for ending access" {
  with_server(() => {
    (call, hana) = (board_meeting(), person("hana"))
    (new, joined) = (`{"title":"Next","hosts":[]}`, "10 1000 joined cy main")
    runtime.simulate_memory_shortage(true)
    refused = hana.post("{call}/agenda", `{"title":"Pay","room":"main","from_ms":0,"to_ms":1}`)
    expect refused.status() == 507
    for reply in [media().post("/calls", new), report(call, joined)] {
      expect reply.status() == 507 and reply.body == refused.body
    }

    // A report that adds nothing gets its usual answer.
    expect report(call, "8 1000 recording_stopped a").status() == 200
    expect report(call, "8 1000 left hana").status() == 409

    // A host can still be appointed and sign in, and another can be ejected.
    expect media().put("{call}/hosts/hal", "").status() == 204
    expect person("hal").get("{call}/closed-sessions").status() == 200
    expect report(call, "9 1000 ejected hana").status() == 200
    expect hana.get("{call}/closed-sessions").status() == 403

    runtime.simulate_memory_shortage(false)
    expect media().post("/calls", new).status() == 201 and report(call, joined).status() == 200
  })
}
