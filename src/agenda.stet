// The routes by which hosts mark out agenda items and grant them to participants.
import error
import json { Json }
import server/http { Created, Reply, Request, Response, SignedIn }
import server/verbs { Verbs }
import ./access
import ./inputs { Name, Title }
import ./passages { Time }
import ./reserve
import ./state { AgendaItem, Grant, State, database, max_grants }

const max_items = 500

pub fn add_routes(edit router: http.Router<Text>) {
  router.read("GET /calls/:call/agenda", list)
  router.write("POST /calls/:call/agenda", add)
  router.write("DELETE /calls/:call/agenda/:item", remove)
  router.write("PUT /calls/:call/agenda/:item/grants/:person", grant)
  router.write("DELETE /calls/:call/agenda/:item/grants/:person", revoke)
}

data ItemReply is Json {
  id: Text,
  title: Text,
  room: Text,
  from_ms: Int,
  to_ms: Int,
  granted_to: List<Text>,
}

data Agenda is Json { items: List<ItemReply> }

fn describe(state: State, call: Str, id: Str, item: AgendaItem) -> ItemReply {
  grants = state.grants.all_with_key(it => it.item, (call, id)).keys()
  ItemReply {
    id,
    title: item.title,
    room: item.passage.room,
    from_ms: item.passage.from,
    to_ms: item.passage.to,
    granted_to: grants.map(((_, person, _)) => person),
  }
}

fn list(caller: SignedIn<Text>, request: Request, call: Str) -> Agenda {
  database.read(request, state => {
    host = access.host(state, call, caller.id)
    rows = state.agenda.all().under(host.call).to_list()
    items = rows.map((((_, id), item)) => describe(state, host.call, id, item))
    Agenda { items: items.sorted_by(item => item.from_ms) }
  })
}

data NewItem is Json { title: Title, room: Name, from_ms: Time, to_ms: Time }

fn add(caller: SignedIn<Text>, request: Request, call: Str, new: NewItem) -> Response {
  item = AgendaItem { title: new.title, passage: inputs.passage(new.room, new.from_ms, new.to_ms) }
  budget = reserve.measure()
  database.write(request, caller, (state, tx) => {
    host = access.host(state, call, tx.user_id)
    if state.agenda.count_under(host.call) >= max_items {
      fail error.conflict("the call has too many agenda items", code: "too_many")
    }

    budget.spend(edit state)
    id = tx.new_id()
    state.agenda.insert((host.call, id), item)
    Created(describe(state, host.call, id, item)).respond()
  })
}

fn remove(caller: SignedIn<Text>, request: Request, call: Str, item: Str) -> Response {
  database.write(request, caller, (state, tx) => {
    host = access.host(state, call, tx.user_id)
    if not state.agenda.has((host.call, item)) { fail error.not_found() }
    state.agenda.remove((host.call, item))
    state.end_grants_of(host.call, item)
    http.empty(204)
  })
}

fn grant(caller: SignedIn<Text>, request: Request, call: Str, item: Str, person: Name) -> Response {
  budget = reserve.measure()
  database.write(request, caller, (state, tx) => {
    host = access.host(state, call, tx.user_id)
    grantee = access.participant(state, host.call, person)
    if not state.agenda.has((host.call, item)) { fail error.not_found() }
    key: (Text, Text, Text) = (host.call, grantee.person, item)
    var row = state.grants.get(key) else Grant { hosts: [] }
    row.hosts.push_unique(host.person)
    state.grants.put(key, row)
    if state.grants.count_under(host.call) > max_grants {
      fail error.conflict("the call has too many grants", code: "too_many")
    }

    budget.spend(edit state, rows: reserve.rows_for(row.hosts))
    http.empty(204)
  })
}

fn revoke(
  caller: SignedIn<Text>,
  request: Request,
  call: Str,
  item: Str,
  person: Name,
) -> Response {
  database.write(request, caller, (state, tx) => {
    host = access.host(state, call, tx.user_id)
    if not state.grants.has((host.call, person, item)) { fail error.not_found() }
    state.grants.remove((host.call, person, item))
    http.empty(204)
  })
}
