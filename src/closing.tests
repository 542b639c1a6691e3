import tasks
import server/scenarios { anonymous, power_loss, start }
import ./scenes {
  ClosedMeeting, add_item, board_meeting, close_passage, closed_meeting, live_call, media, new_call,
  person, refusal, report, share, tell, times_in, times_of, with_server, with_session,
  withdraw_passage, without_session,
}

with scenarios

test "closing replies with the session, whose members are sorted and have no repeats" {
  with_server(() => {
    (path, hana) = ("{board_meeting()}/closed-sessions", person("hana"))
    fields = `"title":"Pay","room":"main","from_ms":5,"to_ms":9,"members":`
    closed = hana.post(path, "\{{fields}[\"hana\",\"ann\",\"hana\",\"bo\"]}")
    expect closed.status() == 201
    expect closed.body == "\{\"id\":\"{closed.text_at("id")}\",{fields}[\"ann\",\"bo\",\"hana\"]}"
    expect hana.get(path).json_at("sessions") == "[{closed.body}]"

    unended = hana.post(path, `{"title":"Pay","room":"main","from_ms":5,"members":[]}`)
    expect unended.status() == 201 and not unended.contains("to_ms")
    expect hana.post(path, `{"title":"Pay","room":"main","from_ms":5}`).status() == 400
  })
}

test "sessions are listed by their start, and oldest first on a tie" {
  with_server(() => {
    (call, hana) = (board_meeting(), person("hana"))
    made = [300, 100, 300, 200, 100].map(from => close_passage(hana, call, from, 900, []).body)
    expect hana.get("{call}/closed-sessions").json_at("sessions")
      == "[{[1, 4, 3, 0, 2].map(i => made[i]).join(",")}]"
  })
}

test "closing has a withdrawal's refusals" {
  with_server(() => {
    (call, hana) = (closed_meeting().call, person("hana"))
    expect refusal(close_passage(hana, call, 150_000, 160_000, [])) == "409 nothing_recorded"
    expect refusal(close_passage(hana, call, 0, 10_000, [], "mian")) == "409 room_not_recorded"
    expect close_passage(hana, call, 0, 10_000, ["ann", "zed"]).status() == 404
    expect refusal(close_passage(hana, call, 10_000, each(0, 10_000), [])) == "400 empty_passage"
    expect refusal(close_passage(person("ann"), call, 0, 10_000, [])) == "403 not_a_host"
    expect close_passage(person("zed"), call, 0, 10_000, []).status() == 404
    expect hana.get("{call}/closed-sessions").int_at("sessions.size") == 1
  })
}

test "a session may reach past what's known, as one with no end always does" {
  with_server(() => {
    (call, hana) = (board_meeting(), person("hana"))
    expect refusal(close_passage(hana, call, 800, 1000, [], "side")) == "409 nothing_recorded"
    expect close_passage(hana, call, 800, 1001, [], "side").status() == 201
    expect close_passage(hana, call, each(800, 253_402_300_800_000), none, [], "side").status()
      == 201
    expect refusal(close_passage(hana, call, 0, none, [], "hall")) == "409 room_not_recorded"
  })
}

test "a room can be closed once its recording's start has been reported, even if that waits" {
  with_server(() => {
    (call, hana) = (live_call(), person("hana"))
    expect refusal(close_passage(hana, call, 600_000, none, ["hana"], "b1"))
      == "409 room_not_recorded"
    expect report(call, "5 610000 recording_started r2 b1").int_at("waiting") == 1
    expect close_passage(hana, call, 600_000, none, ["hana"], "b1").status() == 201

    expect report(call, "4 605000 moved ann b1; 6 700000 left ann").int_at("waiting") == 0
    expect person("ann").get("{call}/playlist").json_at("pieces")
      == `[{"recording":"r1","start_ms":0,"end_ms":605000,"room":"main","from_ms":0,"to_ms":605000}]`
  })
}

// Returns a call that Hana hosts, and its 201 guests.
fn crowded_call() -> (Text, List<Text>) {
  (call, guests) = (new_call(["hana"]), List.filled_by(201, i => "guest{i}"))
  joins = guests.map(guest => "0 joined {guest} main")
  tell(call, joins + ["0 recording_started a main"])
  (call, guests)
}

test "a call has up to 100 sessions, of up to 200 members" {
  with_server(() => {
    ((call, guests), hana) = (crowded_call(), person("hana"))
    expect refusal(close_passage(hana, call, 0, 1, guests)) == "409 too_many"
    expect close_passage(hana, call, 0, 1, guests[..200] + guests[..200]).int_at("members.size")
      == 200
    for _ in 2..100 { expect close_passage(hana, call, 0, 1, []).status() == 201 }

    // A retry of the last is no new session.
    retrier = hana.with_header("idempotency-key", "last")
    for _ in 0..2 {
      expect close_passage(retrier, call, 0, 1, []).status() == 201
    }

    expect refusal(close_passage(hana, call, 0, 1, [])) == "409 too_many"
    expect close_passage(hana, board_meeting(), 0, 1, []).status() == 201
  })
}

test "a closed moment plays only for members who attended it, even after a restart" {
  with_server(() => {
    call = closed_meeting().call
    if each(false, true) {
      power_loss()
      start([])
    }

    expect times_of(person("ann"), call) == with_session
      and times_of(person("hana"), call) == with_session
    expect times_of(person("hal"), call) == without_session
    expect times_of(person("gil"), call) == "0-100000"
      and times_of(person("bo"), call) == "250000-300000"

    playlist = person("ann").get("{call}/playlist")
    expect playlist.json_at("pieces.0")
      == `{"recording":"r1","start_ms":0,"end_ms":100000,"room":"main","from_ms":0,"to_ms":100000}`
    expect playlist.json_at("pieces.2")
      == `{"recording":"r1","start_ms":150000,"end_ms":190000,"room":"main","from_ms":160000,"to_ms":200000,"closed":true}`
    expect media().get("{call}/participants/ann/playlist").body == playlist.body
  })
}

test "a grant gives a closed moment only to a member, and a withdrawal still wins" {
  with_server(() => {
    (call, hana) = (closed_meeting().call, person("hana"))
    item = add_item(hana, call, "main", 0, 300_000)
    for name in ["bo", "gil"] { _ = hana.put("{item}/grants/{name}", "") }
    expect times_of(person("bo"), call) == with_session
      and times_of(person("gil"), call) == without_session

    _ = withdraw_passage(hana, call, 100_000, 120_000, only: "bo")
    expect times_of(person("bo"), call) == with_session.replace("100000-150000", "120000-150000")
  })
}

test "where sessions overlap, a person must be a member of each" {
  with_server(() => {
    call = closed_meeting().call
    _ = close_passage(person("hal"), call, 180_000, 220_000, ["hana", "hal"])
    before = "0-100000, 100000-150000 closed"
    expect times_of(person("hana"), call) == "{before}, 160000-220000 closed, 220000-300000"
    expect times_of(person("ann"), call) == "{before}, 160000-180000 closed, 220000-300000"
    expect times_of(person("hal"), call) == "0-100000, 200000-220000 closed, 220000-300000"
  })
}

test "a session with no end covers what's still to come, in its own room and call" {
  with_server(() => {
    (call, other, hana) = (board_meeting(), board_meeting(), person("hana"))
    _ = close_passage(hana, call, 400, none, ["hana"])
    _ = close_passage(hana, call, 253_402_300_800_000, none, [])
    _ = report(call, "9 2000 recording_started c main; 10 2000 joined ann main; 11 3000 left ann")
    expect times_of(person("hana"), call) == "0-400, 400-1000 closed, 2000-3000 closed"
    expect times_of(person("ann"), call) == "200-400" and times_of(person("bo"), call) == "300-800"
    expect times_of(person("ann"), other) == "200-500"
  })
}

test "whatever fails, an acknowledged session holds and a retry doesn't save it twice" {
  with_server(() => {
    call = board_meeting()
    hana = person("hana").with_header("idempotency-key", "once")
    reply = simulate(() => close_passage(hana, call, 400, none, []))
    if reply.end is :status(201) { expect times_of(person("ann"), call) == "200-400" }
    expect close_passage(hana, call, 400, none, []).status() == 201
    expect hana.get("{call}/closed-sessions").int_at("sessions.size") == 1
  })
}

test "members are added and removed" {
  with_server(() => {
    (ClosedMeeting { call, session, .. }, hana) = (closed_meeting(), person("hana"))
    expect hana.delete("{session}/members/ann").status() == 204
    expect times_of(person("ann"), call) == without_session
    expect hana.delete("{session}/members/ann").status() == 404

    for _ in 0..2 { expect hana.put("{session}/members/gil", "").status() == 204 }
    expect times_of(person("gil"), call) == "0-100000, 100000-110000 closed"
    expect hana.put("{session}/members/zed", "").status() == 404
    expect hana.put("{call}/closed-sessions/unknown/members/gil", "").status() == 404
    expect hana.get("{call}/closed-sessions").json_at("sessions.0.members") == `["bo","gil","hana"]`
  })
}

test "members who are added at the same time don't share a session's last place" {
  with_server(() => {
    ((call, guests), hana) = (crowded_call(), person("hana"))
    path = "{call}/closed-sessions/{close_passage(hana, call, 0, 1, guests[..199]).text_at("id")}"
    statuses = tasks.map_index(2, i => hana.put("{path}/members/{guests[199 + i]}", "").status())
    expect statuses.sorted() == [204, 409]
    expect refusal(hana.put("{path}/members/hana", "")) == "409 too_many"
    expect hana.put("{path}/members/{guests[0]}", "").status() == 204
  })
}

test "reopening gives a passage back to an earlier link, and not to one that was made meanwhile" {
  with_server(() => {
    ClosedMeeting { call, session, earlier_link } = closed_meeting()
    later_link = share(person("ann"), call)
    expect person("hana").delete(session).status() == 204
    expect times_of(person("ann"), call) == "0-150000, 160000-300000"
    expect times_in(anonymous().get(earlier_link)) == "0-150000, 160000-300000"
    expect times_in(anonymous().get(later_link)) == without_session
    expect person("hana").delete(session).status() == 404
  })
}

test "other hosts can't change a session until none of its members is a host" {
  with_server(() => {
    (ClosedMeeting { call, session, .. }, hal, ann) =
      (closed_meeting(), person("hal"), person("ann"))
    expect hal.get("{call}/closed-sessions").int_at("sessions.size") == 1
    expect refusal(hal.put("{session}/members/hal", "")) == "403 not_a_member"
    expect refusal(hal.delete("{session}/members/hana")) == "403 not_a_member"
    expect refusal(hal.post("{session}/end", `{"to_ms":100001}`)) == "403 not_a_member"
    expect refusal(hal.delete(session)) == "403 not_a_member"
    expect refusal(ann.get("{call}/closed-sessions")) == "403 not_a_host"
    expect refusal(ann.delete(session)) == "403 not_a_host"

    names = ["hana", "hal", "ann", "gil", "bo"]
    before = names.map(name => times_of(person(name), call))
    expect report(call, "13 310000 ejected hana").status() == 200
    expect names.map(name => times_of(person(name), call)) == before
    expect refusal(person("hana").delete(session)) == "403 not_a_host"

    // It goes by who is a host now.
    _ = media().put("{call}/hosts/bo", "")
    expect refusal(hal.delete(session)) == "403 not_a_member"
    _ = media().delete("{call}/hosts/bo")
    expect hal.delete(session).status() == 204
  })
}

test "two hosts who remove each other at the same time don't both succeed" {
  with_server(() => {
    (session, hosts) = (closed_meeting().session, [person("hana"), person("hal")])
    _ = hosts[0].put("{session}/members/hal", "")
    statuses = simulate(only: [], () => tasks.map_index(2, i => {
      hosts[i].delete("{session}/members/{hosts[1 - i].name}").status()
    }))

    expect statuses.sorted() == [204, 403]
  })
}

test "a session is ended once, after its start" {
  with_server(() => {
    (call, hana) = (new_call(["hana"]), person("hana"))
    tell(call, ["0 recording_started r1 main", "0 joined hana main", "0 joined gil main"])
    path =
      "{call}/closed-sessions/{close_passage(hana, call, 50_000, none, ["hana"]).text_at("id")}/end"
    _ = report(call, "4 90000 joined ann main")
    expect times_of(person("gil"), call) == "0-50000"

    expect refusal(hana.post(path, `{"to_ms":50000}`)) == "400 empty_passage"
    ended = hana.post(path, `{"to_ms":70000}`)
    expect ended.status() == 200 and ended.int_at("to_ms") == 70_000
    expect hana.get("{call}/closed-sessions").json_at("sessions.0") == ended.body
    expect times_of(person("gil"), call) == "0-50000, 70000-90000"

    expect refusal(hana.post(path, each(`{"to_ms":70000}`, `{"to_ms":0}`))) == "409 already_ended"
    expect refusal(hana.post("{closed_meeting().session}/end", `{"to_ms":150000}`))
      == "409 already_ended"
  })
}
