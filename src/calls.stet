// The routes for calls and their participants.
import error
import json { Json }
import server/http { Created, Reply, Request, Response, SignedIn, Staff }
import server/verbs { Verbs }
import ./access
import ./cleanup
import ./inputs { Name, Title, WantedPage }
import ./reserve
import ./state { Allowance, Call, Role, database }

pub fn add_routes(edit router: http.Router<Text>) {
  router.write("POST /calls", create)
  router.read("GET /calls", list)
  router.write("DELETE /calls/:call", remove)
  router.read("GET /calls/:call/participants", list_participants)
  router.write("PUT /calls/:call/hosts/:person", add_host)
  router.write("DELETE /calls/:call/hosts/:person", remove_host)
  router.background(() => cleanup.run())
}

data NewCall is Json { title: Title, hosts: List<Name>, forgiven_drop_ms: Allowance = 30_000 }
data CallReply is Json { id: Text, title: Text, forgiven_drop_ms: Int }

fn create(media: Staff<Text>, request: Request, new: NewCall) -> Response {
  budget = reserve.measure()
  database.write(request, media, (state, tx) => {
    access.only_media(tx)
    budget.spend(edit state, rows: 1 + new.hosts.size)
    id = tx.new_id()
    NewCall { title, hosts, forgiven_drop_ms } = new
    state.calls.insert(id, Call { title, forgiven_drop_ms })
    for host in hosts { state.participants.put((id, host), :host) }
    Created(CallReply { id, title, forgiven_drop_ms }).respond()
  })
}

fn remove(media: Staff<Text>, request: Request, call: Str) -> Response {
  database.write(request, media, (state, tx) => {
    access.only_media(tx)
    if not state.calls.has(call) { fail error.not_found() }
    tx.allow_when_full()
    state.remove_call(call)
    http.empty(204)
  })
}

data OwnCall { id: Text, title: Text, role: Role }
data OwnCalls is Json { calls: List<OwnCall>, next: Text? }

fn list(caller: SignedIn<Text>, request: Request, wanted: WantedPage) -> OwnCalls {
  database.read(request, state => {
    rows = state.participants.all_with_key(it => it.person, caller.id).reversed()
    page = rows.page(wanted.cursor, wanted.limit, ((id, _), role) => {
      call = try state.calls.get(id)  // It may have been removed, and not yet swept.
      OwnCall { id, title: call.title, role }
    })

    OwnCalls { calls: page.items, next: page.next }
  })
}

data Listed { person: Text, role: Role }
data Participants is Json { participants: List<Listed>, next: Text? }

fn list_participants(
  caller: SignedIn<Text>,
  request: Request,
  call: Str,
  wanted: WantedPage,
) -> Participants {
  database.read(request, state => {
    host = access.host(state, call, caller.id)
    rows = state.participants.all().under(host.call)
    page = rows.page(wanted.cursor, wanted.limit, ((_, person), role) => Listed { person, role })
    Participants { participants: page.items, next: page.next }
  })
}

fn add_host(media: Staff<Text>, request: Request, call: Str, person: Name) -> Response {
  budget = reserve.measure()
  database.write(request, media, (state, tx) => {
    access.only_media(tx)
    if not state.calls.has(call) { fail error.not_found() }
    budget.spend(edit state, :role)
    state.participants.put((call, person), :host)
    http.empty(204)
  })
}

fn remove_host(media: Staff<Text>, request: Request, call: Str, person: Name) -> Response {
  database.write(request, media, (state, tx) => {
    access.only_media(tx)
    if not state.is_host(call, person) { fail error.not_found() }
    state.end_role(edit tx, call, person)
    http.empty(204)
  })
}
