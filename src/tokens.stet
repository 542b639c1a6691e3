// The routes by which the media system, which knows who people are, lets them sign in.
import codec
import json { Json }
import server/auth
import server/http { Created, Reply, Request, Response, Staff }
import server/jobs
import server/rules
import server/saved_state { Tx }
import server/verbs { Verbs }
import ./access
import ./inputs { Name }
import ./reserve
import ./state { State, Token, database }

const lifetime = 720h

pub fn add_routes(edit router: http.Router<Text>) {
  router.write("POST /people/:person/tokens", issue)
  router.write("DELETE /people/:person/tokens", revoke_all)
  router.background(
    () => jobs.when_due(database, state => state.tokens.times(it => it.expires), forget)
  )
}

data Issued is Json { person: Text, expires_at_ms: Int }

// A repeat gets a new token, since the first can't be sent again. Saving a key for each sign-in
// would use up the media system's quota.
fn issue(media: Staff<Text>, request: Request, person: Name) -> Response {
  token = auth.new_token()
  budget = reserve.measure()
  database
    .write(request, rules.staff(media).ignore_idempotency_key(), (state, tx) => {
      access.only_media(tx)
      budget.spend_on_token(edit state, person)
      expires = tx.now + lifetime
      generation = state.generation_of(person)
      state.tokens.insert(codec.hex(token.hash), Token { person, expires, generation })
      Created(Issued { person, expires_at_ms: expires.ms() }).respond()
    })
    .with_token("token", token)
}

// Their share links end too, since whoever stole a token could have made some.
fn revoke_all(media: Staff<Text>, request: Request, person: Name) -> Response {
  var author = rules.staff(media)
  if not reserve.measure().allows_key_for_revoking() { author = author.ignore_idempotency_key() }

  database.write(request, author, (state, tx) => {
    access.only_media(tx)
    tx.allow_when_full()
    state.end_tokens_of(person)
    state.end_links_of(person)
    http.empty(204)
  })
}

fn forget(edit state: State, edit tx: Tx, hash: Str) {
  if state.tokens.get(hash) is some(token) and token.expires <= tx.now { state.forget_token(hash) }
}
