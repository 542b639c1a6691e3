import server/scenarios { TestClient, kill, start }
import ./scenes {
  ClosedMeeting, add_item, close_passage, closed_meeting, new_call, person, report, tell,
  with_server, withdraw_passage,
}

with scenarios

fn audience_of(host: TestClient, session: Str, query: Str = "") -> Audience {
  reply = host.get("{session}/audience{query}")
  expect reply.status() == 200
  json.decode<Audience>(reply.body)
}

fn playable_ms(session: Str, name: Str) -> Int? {
  audience_of(person("hana"), session).audience.first_where(it => it.person == name)?.playable_ms
}

test "any host sees who overheard a session and who missed some, even after a restart" {
  with_server(() => {
    ClosedMeeting { call, session, .. } = closed_meeting()
    if each(false, true) {
      kill()
      start([])
    }

    listeners = [
      `{"person":"ann","member":true,"present_ms":80000,"playable_ms":90000}`,
      `{"person":"bo","member":true,"present_ms":0,"playable_ms":0}`,
      `{"person":"gil","member":false,"present_ms":10000,"playable_ms":0}`,
      `{"person":"hal","member":false,"present_ms":90000,"playable_ms":0}`,
      `{"person":"hana","member":true,"present_ms":90000,"playable_ms":90000}`,
    ]

    for host in [person("hana"), person("hal")] {
      expect host.get("{session}/audience").body
        == "\{\"recorded_ms\":90000,\"audience\":[{listeners.join(",")}]}"
    }

    expect person("ann").get("{session}/audience").text_at("error") == "not_a_host"
    expect person("hal").get("{call}/closed-sessions/unknown/audience").status() == 404
  })
}

test "what's playable follows grants, withdrawals, members and overlapping sessions" {
  with_server(() => {
    (ClosedMeeting { call, session, .. }, hana) = (closed_meeting(), person("hana"))
    item = add_item(hana, call, "main", 0, 300_000)
    for name in ["bo", "gil"] { _ = hana.put("{item}/grants/{name}", "") }
    _ = withdraw_passage(hana, call, 100_000, 120_000, only: "bo")
    expect playable_ms(session, "bo") == 70_000 and playable_ms(session, "gil") == 0
    _ = hana.put("{session}/members/gil", "")
    expect playable_ms(session, "gil") == 90_000

    _ = close_passage(person("hal"), call, 180_000, 220_000, ["hana", "hal"])
    expect playable_ms(session, "ann") == 70_000
  })
}

test "a moment counts once however many recordings hold it, and only once it's recorded" {
  with_server(() => {
    (call, hana) = (new_call(["hana"]), person("hana"))
    tell(call, [
      "0 joined hana main",
      "0 recording_started a main",
      "0 recording_started b side",
      "20 recording_started c main",
      "50 recording_stopped a",
    ])

    made = [10, 253_402_300_800_000].map(from => close_passage(hana, call, from, none, ["hana"]))
    [session, never_begun] =
      made.map(it => "{call}/closed-sessions/{it.text_at("id")}") else panic("there are two")
    expect audience_of(hana, session).recorded_ms == 40
    _ = report(call, "6 70 moved hana side; 7 100 left hana")
    expect audience_of(hana, session).recorded_ms == 90
    expect audience_of(hana, session).audience
      == [Listener { person: "hana", member: true, present_ms: 60, playable_ms: 60 }]
    expect audience_of(hana, never_begun).recorded_ms == 0 and playable_ms(never_begun, "hana") == 0
  })
}

test "the audience has the order and the cursors of the participants' list" {
  with_server(() => {
    (call, hana) = (new_call(["hana"]), person("hana"))
    guests = List.filled_by(250, i => "guest{i}")
    joins = guests.map(guest => "0 joined {guest} main")
    tell(call, joins + ["0 recording_started a main"])
    session = "{call}/closed-sessions/{close_passage(hana, call, 0, none, []).text_at("id")}"
    expect audience_of(hana, session, "?limit=2").next
      == hana.get("{call}/participants?limit=2").text_at("next")

    var found = List<Text>(), cursor: Text? = ""
    while cursor is some(from) {
      page = audience_of(hana, session, "?limit=1000&cursor={from}")
      found.append(page.audience.map(it => it.person))
      cursor = page.next
    }

    expect found == guests.sorted() + ["hana"]
  })
}
