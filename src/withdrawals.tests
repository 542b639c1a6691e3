import server/scenarios
import ./scenes { add_item, board_meeting, media, person, played, with_server }

with scenarios

const remark = `{"room":"main","from_ms":400,"to_ms":401}`

test "a withdrawal applies to attendees, hosts and later grants, until it's lifted" {
  with_server(() => {
    (call, hana, ann) = (board_meeting(), person("hana"), person("ann"))
    withdrawn = hana.post("{call}/withdrawals", remark)
    _ = hana.put("{add_item(hana, call, "main", 350, 450)}/grants/bo", "")
    expect played(ann, call) == "a 200-400, a 401-500"
    expect played(hana, call) == "a 0-400, a 401-1000"
    expect played(person("bo"), call) == "b 0-500, a 350-400, a 401-450"
    expect hana.get("{call}/withdrawals").json_at("withdrawals.0") == withdrawn.body

    path = "{call}/withdrawals/{withdrawn.text_at("id")}"
    expect ann.delete(path).status() == 403
    expect hana.delete(path).status() == 204
    expect played(ann, call) == "a 200-500"
  })
}

test "a passage can be withdrawn from one person, and stays so when its host steps down" {
  with_server(() => {
    (call, hana) = (board_meeting(), person("hana"))
    _ = hana.post("{call}/withdrawals", `{"room":"main","from_ms":0,"to_ms":300,"person":"ann"}`)
    _ = media().delete("{call}/hosts/hana")
    expect played(person("ann"), call) == "a 300-500"
    expect played(hana, call) == "a 0-1000"
    expect hana.post("{call}/withdrawals", remark).status() == 403
  })
}

test "a withdrawal with a misspelled room or person is refused" {
  with_server(() => {
    (path, hana) = ("{board_meeting()}/withdrawals", person("hana"))
    expect hana.post(path, remark.replace("main", "Main")).text_at("error") == "room_not_recorded"
    expect hana.post(path, `{"room":"main","from_ms":0,"to_ms":1,"person":"Ann"}`).status() == 404
  })
}

test "whatever fails, an acknowledged withdrawal holds and a retry doesn't save it twice" {
  with_server(() => {
    (call, ann) = (board_meeting(), person("ann"))
    hana = person("hana").with_header("idempotency-key", "once")
    reply = simulate(() => hana.post("{call}/withdrawals", remark))
    if reply.end is :status(201) { expect played(ann, call) == "a 200-400, a 401-500" }
    expect hana.post("{call}/withdrawals", remark).status() == 201
    expect hana.get("{call}/withdrawals").int_at("withdrawals.size") == 1
  })
}
