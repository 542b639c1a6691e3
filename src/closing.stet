// The routes by which hosts close a passage to all but its members, and change or reopen it.
import error
import json { Json }
import server/http { Created, Reply, Request, Response, SignedIn }
import server/verbs { Verbs }
import ./access
import ./inputs { Name, Title }
import ./passages { Passage, Time }
import ./refusals
import ./reserve
import ./sessions { Session }
import ./state { State, database }

const max_sessions = 100
const max_members = 200

pub fn add_routes(edit router: http.Router<Text>) {
  router.read("GET /calls/:call/closed-sessions", list)
  router.write("POST /calls/:call/closed-sessions", close)
  router.write("DELETE /calls/:call/closed-sessions/:session", reopen)
  router.write("POST /calls/:call/closed-sessions/:session/end", end)
  router.write("PUT /calls/:call/closed-sessions/:session/members/:person", add_member)
  router.write("DELETE /calls/:call/closed-sessions/:session/members/:person", remove_member)
}

data SessionReply is Json {
  id: Text,
  title: Text,
  room: Text,
  from_ms: Int,
  to_ms: Int?,
  members: List<Text>,
}

data Sessions is Json { sessions: List<SessionReply> }

fn describe(id: Str, session: Session) -> SessionReply {
  Session { title, room, from, to, members } = session
  SessionReply { id, title, room, from_ms: from, to_ms: to, members }
}

fn list(caller: SignedIn<Text>, request: Request, call: Str) -> Sessions {
  database.read(request, state => {
    host = access.host(state, call, caller.id)
    rows = state.sessions.all().under(host.call)

    // The ids are in the order that they were made, and the sort is stable.
    var found = rows.map(row => row.read(session => describe(row.key().1, session)))
    found.sort_by(session => session.from_ms)
    Sessions { sessions: found }
  })
}

data NewSession is Json {
  title: Title,
  room: Name,
  from_ms: Time,
  to_ms: Time? = none,
  members: List<Name>,
}

fn close(caller: SignedIn<Text>, request: Request, call: Str, new: NewSession) -> Response {
  if new.to_ms is some(to) { _ = inputs.passage(new.room, new.from_ms, to) }
  var members: List<Text> = new.members.map(name => name)
  members.sort()
  members.dedup()
  session = Session { title: new.title, room: new.room, from: new.from_ms, to: new.to_ms, members }

  // A refusal that followed the reserve's changes would be marked as partly done, so they're only
  // made if none is coming. The write gives it, since a repeat has to get its first reply.
  if may_close(caller, request, call, session) { reserve.set_aside_for_session(caller, session) }

  budget = reserve.measure()
  database.write(request, caller, (state, tx) => {
    host = access.host(state, call, tx.user_id)
    check_new(state, host, session)
    budget.spend_on_session(edit state, edit tx, session)
    id = tx.new_id()
    state.sessions.insert((host.call, id), session)
    Created(describe(id, session)).respond()
  })
}

fn may_close(caller: SignedIn<Text>, request: Request, call: Str, session: Session) -> Bool {
  database.read(
    request,
    state => check_new(state, access.host(state, call, caller.id), session),
  ) catch _ {
    return false
  }

  true
}

fn check_new(state: State, host: access.Host, session: Session) {
  for member in session.members { _ = access.participant(state, host.call, member) }
  refusals.check_room(state, host.call, session.room)
  if state.sessions.count_under(host.call) >= max_sessions {
    fail error.conflict("the call has too many closed sessions", code: "too_many")
  }

  check_size(session)

  // A session with no end covers whatever is still to be recorded.
  if session.to is some(to) {
    refusals.check_times(state, host.call, Passage { room: session.room, from: session.from, to })
  }
}

fn check_size(session: Session) {
  if session.members.size > max_members {
    fail error.conflict("the session has too many members", code: "too_many")
  }
}

fn reopen(caller: SignedIn<Text>, request: Request, call: Str, session: Str) -> Response {
  database.write(request, caller, (state, tx) => {
    host = access.host(state, call, tx.user_id)
    _ = access.session_to_change(state, host, session)
    state.sessions.remove((host.call, session))
    http.empty(204)
  })
}

data Ending is Json { to_ms: Time }

fn end(
  caller: SignedIn<Text>,
  request: Request,
  call: Str,
  session: Str,
  ending: Ending,
) -> Response {
  budget = reserve.measure()
  database.write(request, caller, (state, tx) => {
    host = access.host(state, call, tx.user_id)
    var row = access.session_to_change(state, host, session)
    if row.to is not none {
      fail error.conflict("the session has already ended", code: "already_ended")
    }

    row.to = inputs.passage(row.room, row.from, ending.to_ms).to
    budget.spend(edit state, rows: reserve.rows_for(row.members))
    state.sessions.put((host.call, session), row)
    http.json_of(200, describe(session, row))
  })
}

fn add_member(
  caller: SignedIn<Text>,
  request: Request,
  call: Str,
  session: Str,
  person: Name,
) -> Response {
  budget = reserve.measure()
  database.write(request, caller, (state, tx) => {
    host = access.host(state, call, tx.user_id)
    var row = access.session_to_change(state, host, session)
    member = access.participant(state, host.call, person)
    row.members.push_unique(member.person)
    row.members.sort()
    check_size(row)
    budget.spend(edit state, rows: reserve.rows_for(row.members))
    state.sessions.put((host.call, session), row)
    http.empty(204)
  })
}

fn remove_member(
  caller: SignedIn<Text>,
  request: Request,
  call: Str,
  session: Str,
  person: Name,
) -> Response {
  budget = reserve.measure()
  database.write(request, caller, (state, tx) => {
    host = access.host(state, call, tx.user_id)
    var row = access.session_to_change(state, host, session)
    if not row.members.has(person) { fail error.not_found() }
    row.members.retain(member => member != person)
    budget.spend_on_ending(edit state, edit tx, reserve.rows_for(row.members))
    state.sessions.put((host.call, session), row)
    http.empty(204)
  })
}
