// These tests break each rule in `State.rules` on purpose. The routes never do, so nothing else
// would notice if a rule were weakened.

const media = "media:sfu"
const opening = Passage { room: "main", from: 0, to: 1 }
const old_link: (Text, Text, Text) = ("call", "ann", "link")

fn link_for(lifetime: Duration, token_hash: Str = "hash") -> Link {
  Link { token_hash, expires: Moment.epoch() + lifetime, shared: [opening] }
}

fn leaving_at(at: Time) -> Event { Event { at, happening: :movement("ann", :leave) } }

// The call's first event counts, and its fourth is waiting for the two between.
fn sample_state() -> State {
  var state = State {}
  state.calls.insert("call", Call {
    title: "Board",
    forgiven_drop_ms: 0,
    known_events: 1,
    known_until: 10,
  })

  state.participants.insert(("call", "host"), :host)
  state.participants.insert(("call", "chair"), :host)
  state.participants.insert(("call", "ann"), :attendee)
  state.participants.insert(("other call", "stranger"), :host)
  state.events.insert(("call", 1), Event { at: 10, happening: :movement("ann", :eject) })
  state.events.insert(("call", 4), leaving_at(40))
  state.agenda.insert(("call", "item"), AgendaItem { title: "Budget", passage: opening })
  state.grants.insert(("call", "host", "item"), Grant { hosts: ["host"] })
  state.withdrawals.insert(("call", "old"), Withdrawal { passage: opening, person: none })
  state.sessions.insert(("call", "guarded"), session_until(none, ["ann", "chair"]))
  state.sessions.insert(("call", "host's"), session_until(none, ["chair", "host"]))
  state.sessions.insert(("call", "unguarded"), session_until(none, ["ann", "stranger"]))
  state.links.insert(old_link, link_for(1h))
  state.links.insert(("call", "ann", "expired"), link_for(0s, "expired"))
  state.tokens.insert("live", Token { person: "ann", expires: Moment.epoch() + 1ms })
  state.tokens.insert("expired", Token { person: "ann", expires: Moment.epoch() })
  state
}

// Returns whether the rules let `caller` make this edit to the sample state.
fn is_allowed(caller: Str, make_edit: fn(edit State)) -> Bool {
  is_allowed_in(sample_state(), caller, make_edit)
}

fn is_allowed_in(before: State, caller: Str, make_edit: fn(edit State)) -> Bool {
  role = if caller == media { media_role } else { 0 }
  var after = copy before, tx = saved_state.fake_tx(caller, Moment.epoch(), role)
  make_edit(edit after)
  saved_state.run_rules(before, after, edit tx)
  tx.broken_rule is none
}

fn who_may(make_edit: fn(edit State)) -> Text {
  [media, "host", "ann", "stranger"].filter(caller => is_allowed(caller, make_edit)).join(" ")
}

test "only the media system changes calls" {
  expect who_may(state => _ = state.calls.update("call", call => { call.forgiven_drop_ms = 9 }))
    == media
}

const everyone = "media:sfu host ann stranger"

test "only the media system issues or revokes tokens" {
  token = Token { person: "ann", expires: Moment.epoch() + 1h }
  expect who_may(state => state.tokens.insert("hash", token)) == media
  expect who_may(state => state.tokens.put("expired", token)) == media
  expect who_may(state => state.tokens.remove("expired")) == everyone
  expect who_may(state => {
    state.end_tokens_of("ann")
    state.end_links_of("ann")
  }) == media
}

test "a revocation isn't undone while any of its tokens is stored" {
  var before = sample_state()
  before.generations.put("ann", 2)
  before.end_links_of("ann")
  var after = copy before, tx = saved_state.fake_tx(media, Moment.epoch(), media_role)
  if each(true, false) { after.generations.put("ann", 1) } else { after.generations.remove("ann") }
  saved_state.run_rules(before, after, edit tx)
  expect tx.broken_rule is not none
}

test "only the media system says who takes part and who hosts" {
  expect who_may(state => state.participants.put(("call", "ann"), :host)) == media
}

test "whoever joins is a participant for good" {
  joining = Event { at: 30, happening: :movement("bo", :join("main")) }
  expect who_may(state => state.events.put(("call", 3), joining)) == ""
  expect who_may(state => {
    state.events.put(("call", 3), joining)
    state.participants.put(("call", "bo"), :attendee)
  }) == media

  expect who_may(state => state.participants.remove(("call", "ann"))) == ""
}

test "whoever is ejected stops being a host, even while the event waits" {
  ejection = Event { at: 30, happening: :movement("host", :eject) }
  expect who_may(state => state.events.put(("call", 3), ejection)) == ""
  expect who_may(state => {
    state.events.put(("call", 3), ejection)
    state.participants.put(("call", "host"), :attendee)
    state.grants.remove(old_grant)
  }) == media
}

test "only the media system reports events, and nobody rewrites one" {
  event = Event { at: 10, happening: :movement("ann", :join("closed")) }
  expect who_may(state => state.events.put(("call", 3), event)) == media
  expect who_may(state => state.events.put(("call", 1), event)) == ""
  expect who_may(state => state.events.remove(("call", each(1, 4)))) == ""
}

// Whether the media system may add events with these numbers and times, and count this many.
fn may_report(events: [(Int, Time)], known_events: Size, known_until: Time) -> Bool {
  is_allowed(media, state => {
    for (sequence, at) in events { state.events.insert(("call", sequence), leaving_at(at)) }
    state.calls.put("call", Call { title: "Board", forgiven_drop_ms: 0, known_events, known_until })
  })
}

test "an event counts just when all before it have arrived, and for good" {
  expect may_report([(2, 20)], 2, 20) and may_report([(2, 20), (3, 30)], 4, 40)
  expect not may_report([(2, 20)], 4, 40) and not may_report([(3, 30)], 4, 40)
  expect not may_report([], 2, 10)
  expect not may_report([(2, 20)], 1, 10) and not may_report([(2, 20), (3, 30)], 3, 30)
  expect not may_report([], 0, each(0, 10))
}

test "a call's time is that of the last event that counts" {
  expect not may_report([], 1, each(9, 11, 40))
  expect not may_report([(2, 20)], 2, each(10, 19, 21, 40))
  new = Call { title: "Board", forgiven_drop_ms: 0 }
  expect who_may(state => state.calls.insert("new", new)) == media
  expect who_may(state => state.calls.insert("new", Call { ..new, known_until: 1 })) == ""
  expect who_may(state => state.calls.insert("new", Call { ..new, known_events: 1 })) == ""
}

test "an event has a call, a number from 1 and a time that's in order" {
  expect may_report([(2, 10), (3, 40)], 4, 40)
  expect not may_report([(2, 9)], 2, 9) and not may_report([(3, 41)], 1, 10)
  expect not may_report([(0, 0)], 1, 10)
  expect who_may(state => state.events.insert(("unknown", 2), leaving_at(0))) == ""
}

test "only a host changes the agenda" {
  item = AgendaItem { title: "Budget", passage: opening }
  expect who_may(state => state.agenda.put(("call", "new"), item)) == "host"
}

test "only a host grants, and in their own name" {
  expect who_may(state => state.grants.put(("call", "ann", "item"), Grant { hosts: ["host"] }))
    == "host"
  expect who_may(state => state.grants.put(("call", "ann", "item"), Grant { hosts: ["ann"] })) == ""
}

const old_grant: (Text, Text, Text) = ("call", "host", "item")

test "only a host takes a grant back" {
  expect who_may(state => state.grants.remove(old_grant)) == "host"
}

// Whether `caller` may leave these makers on a grant that "chair" and "host" made, while the roles
// of `leaving` end.
fn may_leave_makers(caller: Str, hosts: List<Text>?, leaving: [Text] = []) -> Bool {
  var before = sample_state()
  before.grants.put(old_grant, Grant { hosts: ["chair", "host"] })
  is_allowed_in(before, caller, state => {
    for host in leaving { state.participants.put(("call", host), :attendee) }
    if hosts is some(makers) {
      state.grants.put(old_grant, Grant { hosts: makers })
    } else {
      state.grants.remove(old_grant)
    }
  })
}

test "a host's part in a grant ends with their role, and nobody else's does" {
  expect may_leave_makers(media, ["chair"], leaving: ["host"])
  expect not may_leave_makers(media, none, leaving: ["host"])
  expect not may_leave_makers(media, ["chair", "host"], leaving: ["host"])
  expect may_leave_makers(media, none, leaving: ["chair", "host"])
  expect not may_leave_makers(media, some([]), leaving: ["chair", "host"])
  expect may_leave_makers("host", none) and not may_leave_makers("host", [each("host", "chair")])
}

test "a host may join in a grant, but can't name another" {
  joint = Grant { hosts: ["host", "chair"] }
  expect is_allowed("chair", state => state.grants.put(old_grant, joint))
  expect who_may(state => state.grants.put(old_grant, joint)) == ""
}

expect Grant.upgrade(GrantV1 { host: "hal" }) == Grant { hosts: ["hal"] }

test "a grant is of an item in its call, to a participant" {
  grant = Grant { hosts: ["host"] }
  expect who_may(state => state.grants.put(("call", "ann", "unknown"), grant)) == ""
  expect who_may(state => state.grants.put(("call", "stranger", "item"), grant)) == ""
}

test "an item's grants have to go before it's removed or widened" {
  wider = AgendaItem { title: "Budget", passage: Passage { ..opening, to: 2 } }
  expect who_may(state => state.agenda.put(("call", "item"), wider)) == ""
  expect who_may(state => state.agenda.remove(("call", "item"))) == ""
  expect who_may(state => {
    state.agenda.remove(("call", "item"))
    state.grants.remove(old_grant)
  }) == "host"
}

test "a host's grants have to go when they step down" {
  expect who_may(state => state.participants.put(("call", "host"), :attendee)) == ""
  expect who_may(state => {
    state.participants.put(("call", "host"), :attendee)
    state.grants.remove(old_grant)
  }) == media
}

fn withdraw_until(edit state: State, to: Time) {
  passage = Passage { ..opening, to }
  state.withdrawals.put(("call", "new"), Withdrawal { passage, person: none })
}

test "only a host withdraws a passage or puts it back" {
  expect who_may(state => withdraw_until(edit state, 11)) == "host"
  expect who_may(state => state.withdrawals.remove(("call", "old"))) == "host"
}

test "nobody withdraws what's known not to have been recorded" {
  expect who_may(state => withdraw_until(edit state, 10)) == ""
}

fn session_until(to: Time?, members: [Text] = []) -> Session {
  Session { title: "Pay", room: "main", from: 0, to, members }
}

test "only a host closes a passage, and not one that's known not to have been recorded" {
  expect who_may(state => state.sessions.put(("call", "new"), session_until(11))) == "host"
  expect who_may(state => state.sessions.put(("call", "new"), session_until(none))) == "host"
  expect who_may(state => state.sessions.put(("call", "new"), session_until(10))) == ""
}

test "only a host changes or reopens a session, and while a member is a host, only a member" {
  changed: Session? =
    [none, some(session_until(5)), some(session_until(none, ["host"]))][each(0..3)]
  for (id, allowed) in [("guarded", ""), ("host's", "host"), ("unguarded", "host")] {
    expect who_may(state => if changed is some(row) {
      state.sessions.put(("call", id), row)
    } else {
      state.sessions.remove(("call", id))
    }) == allowed
  }
}

test "only a participant makes a link, in their own name and for at most 30 days" {
  expect who_may(state => state.links.put(("call", "ann", "new"), link_for(720h, "new"))) == "ann"
  expect who_may(state => state.links.put(("call", "ann", "new"), link_for(720h + 1ms, "new")))
    == ""
  call = each("call", "other call")  // They weren't in the first, and the second has been removed.
  expect who_may(state => state.links.put((call, "stranger", "new"), link_for(1h, "new"))) == ""
}

test "a link isn't lengthened or widened, even under a new id" {
  wider = Link { ..link_for(1h), shared: [Passage { ..opening, to: 2 }] }
  changed = [link_for(2h), wider][each(0..2)]
  expect who_may(state => state.links.put(old_link, changed)) == ""
  expect who_may(state => state.links.put(old_link, Link { ..changed, token_hash: "new" })) == ""
  expect who_may(state => {
    state.links.remove(old_link)
    state.links.put(("call", "ann", "new"), changed)
  }) == ""
}

test "only its maker removes a link before it expires" {
  expect who_may(state => state.links.remove(old_link)) == "ann"
  expect who_may(state => state.links.remove(("call", "ann", "expired"))) == everyone
}

test "a token isn't revoked without its holder's links" {
  expect who_may(state => state.end_tokens_of("ann")) == ""
  expect who_may(state => state.tokens.remove("live")) == ""
}

test "nobody saves more grants or links than one change can remove" {
  over = each(0, 1)
  expect is_allowed(
    "host",
    state => for i in 1..max_grants + over {
      state.agenda.insert(("call", "{i}"), AgendaItem { title: "Budget", passage: opening })
      state.grants.insert(("call", "ann", "{i}"), Grant { hosts: ["host"] })
    },
  ) == (over == 0)

  expect is_allowed(
    "ann",
    state => for i in 2..max_links + over {
      state.links.insert(("call", "ann", "{i}"), link_for(1h, "{i}"))
    },
  ) == (over == 0)
}

fn link_of(pieces: Size) -> Link {
  Link { ..link_for(1h, "large"), shared: List.filled(pieces, opening) }
}

// Ann's two links have a piece each.
test "no new link takes its maker past 10,000 pieces" {
  expect who_may(state => state.links.put(("call", "ann", "new"), link_of(9998))) == "ann"
  expect who_may(state => state.links.put(("call", "ann", "new"), link_of(9999))) == ""
  expect who_may(state => state.links.put(("call", "host", "new"), link_of(10_000))) == "host"
}

test "someone who is over the quota of pieces can still end a link" {
  var before = sample_state()
  before.links.insert(("call", "ann", "large"), link_of(20_000))
  var after = copy before, tx = saved_state.fake_tx("ann", Moment.epoch(), 0)
  after.links.remove(old_link)
  saved_state.run_rules(before, after, edit tx)
  expect tx.broken_rule is none
}

test "tokens have no quota, so they're removed one at a time" {
  expect who_may(state => {
    for hash in ["live", "expired"] { state.tokens.remove(hash) }
    state.end_links_of("ann")
  }) == ""
}

test "only the media system removes a call" {
  expect who_may(state => state.remove_call("call")) == media
}

test "a removed call is swept a part at a time, and other calls are left alone" {
  var state = sample_state()
  state.remove_call("call")
  for removed in [2, 2, 2, 1, 1, 1, 1, 1, 1, 0] { expect state.sweep("call", 2) == removed }
  expect state.participants.all().keys() == [("other call", "stranger")]
}
