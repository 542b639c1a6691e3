// The stored data, and the rules that every change to it has to pass.
import error
import server/saved_state { Tx }
import server/store
import ./names { Title }

// The role that the media system signs in with. People have role 0.
pub const media_role = 1

// The longest connection drop that a call forgives, in milliseconds.
pub type Allowance = Int where 0 <= it <= 3_600_000

pub data Call { title: Title, forgiven_drop_ms: Allowance }

pub type Role = host | attendee
pub data ParticipantIndexes { person: store.Index<Text> }

pub ParticipantIndexes is store.Indexes<(Text, Text), Role> {
  fn add_keys(edit self, key: (Text, Text), _role: Role) { @person.add(key.1) }
}

pub data Token { person: Text, expires: Moment }
pub data TokenIndexes { person: store.Index<Text>, expires: store.Due }

pub TokenIndexes is store.Indexes<Text, Token> {
  fn add_keys(edit self, _hash: Text, token: Token) {
    @person.add(token.person)
    @expires.add(token.expires)
  }
}

pub type State {
  // By the token's hash.
  pub tokens: store.Table<Text, Token, store.InMemory, TokenIndexes> = store.Table(),
  // By id.
  pub calls: store.Table<Text, Call> = store.Table(),
  // By call and person. It has everyone who has joined the call or been one of its hosts.
  pub participants: store.Table<(Text, Text), Role, store.InMemory, ParticipantIndexes> =
    store.Table(),
}

pub State is store.Tables

pub const database = saved_state.Database<State>.new()

// Use this for an id that came from another row, and not from a request.
pub fn State.call(self, id: Str) -> Call { @calls.get(id) else panic("a row's call exists") }

pub fn State.is_host(self, call: Str, person: Str) -> Bool {
  @participants.get((call, person)) is some(:host)
}

// Returns none if the token has expired, has been revoked or was never issued.
pub fn State.token_holder(self, hash: Str, now: Moment) -> Text? {
  token = try @tokens.get(hash)
  if now < token.expires { token.person } else { none }
}

pub State is saved_state.Stored {
  fn check_caller(self, user: saved_state.AppUser, now: Moment) {
    hash = user.key_hash else return
    if @token_holder(hash, now) is none { fail error.new(401, code: "token_ended") }
  }

  fn rules(before: State, after: State, edit tx: Tx) {
    // A new table won't compile until it's listed here.
    State { tokens, calls, participants } = after
    is_media = tx.role == media_role

    calls_by_media = calls.all_changes(before.calls, (_, _, _) => is_media)
    tx.guard_rule("only the media system changes calls", calls_by_media)

    tokens_by_media = tokens.all_changes(before.tokens, (_, _, token) => is_media or token is none)
    tx.guard_rule("only the media system issues tokens", tokens_by_media)

    roles_by_media = participants.all_changes(before.participants, (_, _, _) => is_media)
    tx.guard_rule("only the media system says who takes part and who hosts", roles_by_media)
  }
}
