// Who is calling, and what they may do.
import codec
import error
import server/auth
import server/config
import server/http
import server/saved_state { Tx }
import ./sessions { Session }
import ./state { State, database, media_role }

pub fn sign_in(media_tokens: config.Tokens, request: http.SignInRequest) -> auth.SignIn<Text> {
  if auth.verify_token(request.bearer(), media_tokens) is some(verified) {
    return auth.by_proof_lookup(verified, media => :found("media:{media.id}", media_role))
  }

  auth.by_hash(request.bearer(), hash => {
    person = database.state().token_holder(codec.hex(hash), Clock.now()) else return :unknown
    :found(person, 0)
  })
}

// A `Staff` route has already refused anyone else, but a proof of the rules doesn't know that.
pub fn only_media(tx: Tx) {
  if tx.role != media_role { fail error.forbidden() }
}

// Someone who was found to have taken part in a call.
pub check Participant { pub readonly call: Text, pub readonly person: Text }

// An outsider gets 404, as if the call didn't exist.
pub fn participant(state: State, call: Str, person: Str) -> Participant {
  if not (state.calls.has(call) and state.participants.has((call, person))) {
    fail error.not_found()
  }

  Participant { call, person }
}

// Someone who was found to be one of a call's hosts.
pub check Host { pub readonly call: Text, pub readonly person: Text }

pub fn host(state: State, call: Str, person: Str) -> Host {
  _ = participant(state, call, person)
  if not state.is_host(call, person) {
    fail error.forbidden("only a host may do this", code: "not_a_host")
  }

  Host { call, person }
}

// While any of a session's members is a host, the other hosts can't change or reopen it.
pub fn session_to_change(state: State, by: Host, id: Str) -> Session {
  session = error.found(state.sessions.get((by.call, id)))
  if not session.members.has(by.person)
      and session.members.any(member => state.is_host(by.call, member)) {
    fail error.forbidden("only a host who is a member may do this", code: "not_a_member")
  }

  session
}
