import tasks
import server/scenarios
import ./scenes {
  add_item, board_meeting, live_call, media, new_call, person, played, post_item, report,
  with_server,
}

with scenarios

test "a grant adds one item for one person, until it's revoked or the item is removed" {
  with_server(() => {
    (call, hana, ann) = (board_meeting(), person("hana"), person("ann"))
    item = add_item(hana, call, "main", 700, 801)
    expect played(ann, call) == "a 200-500"
    for _ in 0..2 { expect hana.put("{item}/grants/ann", "").status() == 204 }
    expect played(ann, call) == "a 200-500, a 700-801"
    expect played(person("bo"), call) == "b 0-500"
    expect hana.get("{call}/agenda").json_at("items.0.granted_to") == `["ann"]`

    undo = item + each("/grants/ann", "")
    expect hana.delete(undo).status() == 204
    expect played(ann, call) == "a 200-500"
    expect hana.delete(undo).status() == 404
  })
}

test "only a host of the call uses its agenda, and only for its participants" {
  with_server(() => {
    (call, hana, ann) = (board_meeting(), person("hana"), person("ann"))
    item = add_item(hana, call, "side", 0, 1000)
    expect ann.get("{call}/agenda").status() == 403
    expect ann.put("{item}/grants/ann", "").status() == 403
    expect ann.delete(item).status() == 403
    expect ann.put("{item.replace(call, new_call(["ann"]))}/grants/ann", "").status() == 404
    expect hana.put("{item}/grants/stranger", "").status() == 404
  })
}

test "a host's grants end for good when they stop being a host" {
  with_server(() => {
    (call, hana, ann) = (board_meeting(), person("hana"), person("ann"))
    _ = media().put("{call}/hosts/ann", "")
    _ = hana.put("{add_item(hana, call, "main", 0, 10)}/grants/ann", "")
    _ = ann.put("{add_item(ann, call, "side", 0, 1000)}/grants/ann", "")
    expect played(ann, call) == "a 0-10, a 200-500, b 0-500"
    _ = media().delete("{call}/hosts/ann")
    _ = media().put("{call}/hosts/ann", "")
    expect played(ann, call) == "a 0-10, a 200-500"
  })
}

// Returns the paths of a live call, and of an item that Hana and then Hal have granted Gil.
fn call_with_joint_grant() -> (Text, Text) {
  call = live_call()
  item = add_item(person("hana"), call, "main", 1000, 9000)
  grant_jointly(item)
  (call, item)
}

fn grant_jointly(item: Str) {
  for host in ["hana", "hal"] {
    expect person(host).put("{item}/grants/gil", "").status() == 204
  }
}

test "a grant that two hosts made lasts until both have gone" {
  with_server(() => {
    ((call, _), gil) = (call_with_joint_grant(), person("gil"))
    expect person("hana").get("{call}/agenda").json_at("items.0.granted_to") == `["gil"]`

    for i, host in each(["hal", "hana"], ["hana", "hal"]) {
      if host == "hal" {
        expect report(call, "4 600000 ejected hal").status() == 200
      } else {
        expect media().delete("{call}/hosts/hana").status() == 204
      }

      expect played(gil, call) == if i == 0 { "r1 1000-9000" } else { "" }
    }
  })
}

test "a role that's given back has no part in a grant, and any host takes one back wholly" {
  with_server(() => {
    ((call, item), gil) = (call_with_joint_grant(), person("gil"))
    expect media().delete("{call}/hosts/hal").status() == 204
    expect media().put("{call}/hosts/hal", "").status() == 204
    expect played(gil, call) == "r1 1000-9000"
    expect media().delete("{call}/hosts/hana").status() == 204
    expect played(gil, call) == ""

    expect media().put("{call}/hosts/hana", "").status() == 204
    grant_jointly(item)
    expect played(gil, call) == "r1 1000-9000"
    expect person("hal").delete("{item}/grants/gil").status() == 204
    expect played(gil, call) == ""
  })
}

test "an item has to end after it starts" {
  with_server(() => {
    empty = `{"title":"Budget","room":"main","from_ms":5,"to_ms":5}`
    expect person("hana").post("{board_meeting()}/agenda", empty).status() == 400
  })
}

test "a grant that races with its item's removal doesn't outlive it" {
  with_server(() => {
    (call, hana) = (board_meeting(), person("hana"))
    item = add_item(hana, call, "side", 0, 1000)
    _ = simulate(only: [], () => tasks.map_index(2, i => if i == 0 {
      hana.put("{item}/grants/ann", "")
    } else {
      hana.delete(item)
    }))

    expect played(person("ann"), call) == "a 200-500"
  })
}

test "a grant that races with its host's stepping down doesn't outlive their role" {
  with_server(() => {
    (call, hana) = (board_meeting(), person("hana"))
    item = add_item(hana, call, "side", 0, 1000)
    statuses = simulate(only: [], () => tasks.map_index(2, i => if i == 0 {
      hana.put("{item}/grants/ann", "").status()
    } else {
      media().delete("{call}/hosts/hana").status()
    }))

    expect statuses is [204 | 403, 204] and played(person("ann"), call) == "a 200-500"
  })
}

test "a grant that races with its host's ejection doesn't outlive their role" {
  with_server(() => {
    (call, hana) = (board_meeting(), person("hana"))
    item = add_item(hana, call, "side", 0, 1000)
    statuses = simulate(only: [], () => tasks.map_index(2, i => if i == 0 {
      hana.put("{item}/grants/hana", "").status()
    } else {
      report(call, "9 1000 ejected hana").status()
    }))

    expect statuses is [204 | 403, 200] and played(hana, call) == "a 0-1000"
  })
}

test "items are listed by their start, and oldest first on a tie" {
  with_server(() => {
    (call, hana) = (live_call(), person("hana"))
    for (title, from) in [("A", 300), ("B", 100), ("C", 300), ("D", 200)] {
      expect post_item(hana, call, "main", from, 900, title).status() == 201
    }

    agenda = hana.get("{call}/agenda")
    titles = List.filled_by(agenda.int_at("items.size"), i => agenda.text_at("items.{i}.title"))
    expect titles == ["B", "D", "A", "C"]
  })
}

test "a title has 1 to 500 bytes" {
  with_server(() => {
    (call, hana) = (live_call(), person("hana"))
    for (letters, status) in [(250, 201), (251, 400), (0, 400)] {
      expect post_item(hana, call, "main", 0, 1, "é".repeat(letters)).status() == status
    }
  })
}
