// The stored data. rules.stet has the rules that every change to it has to pass.
part rules

import error
import server/saved_state { Tx }
import server/store
import ./attendance { Movement }
import ./history
import ./inputs { Title }
import ./passages { Passage, Time }
import ./recordings { Control }
import ./sessions { Session }
import ./sharing { Link }

// The role that the media system signs in with. People have role 0.
pub const media_role = 1

// One change has to be able to remove all of a call's grants, or all of a person's links.
pub const max_grants = 10_000
pub const max_links = 200

// What all of a person's links may hold together, so that a few guests can't fill the server.
pub const max_pieces_per_maker = 10_000

// The longest connection drop that a call forgives, in milliseconds.
pub type Allowance = Int where 0 <= it <= 3_600_000

pub data Call {
  title: Title,
  forgiven_drop_ms: Allowance,
  known_events: Size = 0,  // Every event up to this number has arrived, and only those count.
  known_until: Time = 0,   // The time of the last of those.
}

pub type Happening =
  | movement(person: Text, movement: Movement)
  | start(recording: Text, room: Text)
  | control(recording: Text, control: Control)

pub data Event { at: Time, happening: Happening }

// Each key begins with the call's id.
pub data EventIndexes {
  movements: store.Index<(Text, Text)>,
  start: store.Index<(Text, Text)>,
  controls: store.Index<(Text, Text)>,
  any_recording: store.Index<Text>,
}

pub EventIndexes is store.Indexes<(Text, Int), Event> {
  fn add_keys(edit self, key: (Text, Int), event: Event) {
    call = key.0
    match event.happening {
      :movement(person, _) => @movements.add((call, person))
      :start(recording, _) => @start.add_unique((call, recording))
      :control(recording, _) => @controls.add((call, recording))
    }

    if event.happening is not :movement(_, _) { @any_recording.add(call) }
  }
}

pub type Role = host | attendee
pub data ParticipantIndexes { person: store.Index<Text> }

pub ParticipantIndexes is store.Indexes<(Text, Text), Role> {
  fn add_keys(edit self, key: (Text, Text), _role: Role) { @person.add(key.1) }
}

pub data AgendaItem { title: Title, passage: Passage }

// `hosts` has each host who made the grant, and has kept their role since.
pub data Grant { hosts: List<Text> }

pub Grant is store.Row {
  version = 2
  fn upgrade(take old: GrantV1) -> Grant { Grant { hosts: [old.host] } }
}

data GrantV1 { host: Text }
pub GrantV1 is store.Row

pub fn is_maker(host: Str, grant: Grant?) -> Bool { grant is some(row) and row.hosts.has(host) }

// Each key begins with the call's id.
pub data GrantIndexes { item: store.Index<(Text, Text)>, host: store.Index<(Text, Text)> }

pub GrantIndexes is store.Indexes<(Text, Text, Text), Grant> {
  fn add_keys(edit self, key: (Text, Text, Text), grant: Grant) {
    claim every found: (Text, Text) {
      @item.has(found) == ((old @item).has(found) or found == (key.0, key.2))
    }

    claim every found: (Text, Text) {
      @host.has(found)
        == ((old @host).has(found) or (found.0 == key.0 and grant.hosts.has(found.1)))
    }

    (call, _, item) = key
    @item.add((call, item))
    for host in grant.hosts { @host.add((call, host)) }
  }
}

// With no person, the passage is withdrawn from everyone.
pub data Withdrawal { passage: Passage, person: Text? }

pub data LinkIndexes { token_hash: store.Index<Text>, maker: store.Index<Text>, expires: store.Due }

pub LinkIndexes is store.Indexes<(Text, Text, Text), Link> {
  fn add_keys(edit self, key: (Text, Text, Text), link: Link) {
    @token_hash.add_unique(link.token_hash)
    @maker.add_amount(key.1, link.shared.size)
    @expires.add(link.expires)
  }
}

// A removed call that may still have rows in other tables.
pub data Removal {}
pub Removal is store.Row { removed = ["due"] }

// A token works only while its person's generation is the one that it was issued in. So starting a
// new generation revokes all of their tokens, however many there are.
pub data Token { person: Text, expires: Moment, generation: Size = 0 }
pub data TokenIndexes { person: store.Index<Text>, expires: store.Due }

pub TokenIndexes is store.Indexes<Text, Token> {
  fn add_keys(edit self, _hash: Text, token: Token) {
    @person.add(token.person)
    @expires.add(token.expires)
  }
}

// How many rows reserve.stet has let in for one need since the server started, and how many of the
// latest were past that need's share.
pub data Spent { rows: Int = 0, extra_rows: Int = 0 }

pub type State {
  // By the token's hash.
  pub tokens: store.Table<Text, Token, store.InMemory, TokenIndexes> = store.Table(),
  // By person. Someone who has no row is in generation 0.
  pub generations: store.Table<Text, Size> = store.Table(),
  // By id.
  pub calls: store.Table<Text, Call> = store.Table(),
  // By call and person. It has everyone who has joined the call or been one of its hosts.
  pub participants: store.Table<(Text, Text), Role, store.InMemory, ParticipantIndexes> =
    store.Table(),
  // By call and sequence number.
  pub events: store.Table<(Text, Int), Event, store.InMemory, EventIndexes> = store.Table(),
  // By call and id.
  pub agenda: store.Table<(Text, Text), AgendaItem> = store.Table(),
  // By call, person and agenda item.
  pub grants: store.Table<(Text, Text, Text), Grant, store.InMemory, GrantIndexes> = store.Table(),
  // By call and id.
  pub withdrawals: store.Table<(Text, Text), Withdrawal> = store.Table(),
  // By call and id.
  pub sessions: store.Table<(Text, Text), Session> = store.Table(),
  // By call, maker and id.
  pub links: store.Table<(Text, Text, Text), Link, store.InMemory, LinkIndexes> = store.Table(),
  // By call.
  pub removals: store.Table<Text, Removal> = store.Table(),
  // Blocks of memory that reserve.stet has set aside, by number. Nothing reads them.
  pub set_aside: store.Table<Int, List<u8>, store.Unsaved> = store.Table(),
  // By the need's name.
  pub spent: store.Table<Text, Spent, store.Unsaved> = store.Table(),
}

pub State is store.Tables

pub const database = saved_state.Database<State>.new()

// Use this once access.stet has let the caller in.
pub fn State.call(self, id: Str) -> Call {
  @calls.get(id) else panic("a participant's call exists")
}

pub fn State.is_host(self, call: Str, person: Str) -> Bool {
  // The routes and the rules both call this, so only this claim would notice a slip in it.
  claim result == (@participants.row((call, person)) == :host)

  @participants.get((call, person)) is some(:host)
}

pub fn State.hosts_any_call(self, person: Str) -> Bool {
  for row in @participants.all_with_key(it => it.person, person).reversed() {
    if row.value() == :host and @calls.has(row.key().0) { return true }
  }

  false
}

pub fn State.end_grants_of(edit self, call: Str, item: Str) {
  claim @grants.count_by(it => it.item, (call, item)) == 0

  for key in @grants.all_with_key(it => it.item, (call, item)).keys() { @grants.remove(key) }
}

// Makes a host an ordinary participant. The grants that only they made go too, or they would keep
// whatever they had granted themselves.
pub fn State.end_role(edit self, edit tx: Tx, call: Str, host: Str) {
  tx.allow_when_full()
  @participants.put((call, host), :attendee)
  @end_grants_by(call, host)
  tx.withhold_stored_responses(host)
}

fn State.end_grants_by(edit self, call: Str, host: Str) {
  claim @grants.count_by(it => it.host, (call, host)) == 0
  claim every key: (Text, Text, Text) {
    was = (old @grants).row(key)
    if key.0 == call and is_maker(host, was) {
      is_without(host, was, @grants.row(key))
    } else {
      @grants.row(key) == was
    }
  }

  keys = @grants.all_with_key(it => it.host, (call, host)).keys()
  for done, key in keys {
    invariant every other: (Text, Text, Text) {
      was = (old @grants).row(other)
      if keys[..done].has(other) {
        is_without(host, was, @grants.row(other))
      } else {
        @grants.row(other) == was
      }
    }

    var grant = @grants.get(key) else panic("an index finds only rows that exist")
    grant.hosts.retain(maker => maker != host)
    if grant.hosts.is_empty() { @grants.remove(key) } else { @grants.put(key, grant) }
  }

  prove @grants.count_by(it => it.host, (call, host)) == 0 by {
    no_grants_are_counted(self, call, host)
  }
}

// The index of makers has nothing for someone who made none of a call's grants.
pub proof fn no_grants_are_counted(state: State, call: Text, host: Text) {
  claim if (every key: (Text, Text, Text) {
    key.0 != call or not is_maker(host, state.grants.row(key))
  }) {
    state.grants.count_by(it => it.host, (call, host)) == 0
  }
}

// The grant has all of its makers but `host`, and has ended if there are no others.
spec fn is_without(host: Text, was: Grant?, now: Grant?) -> Bool {
  (if now is some(grant) { not grant.hosts.is_empty() }) and every maker: Text {
    is_maker(maker, now) == (is_maker(maker, was) and maker != host)
  }
}

pub fn State.generation_of(self, person: Str) -> Size { @generations.get(person) else 0 }

pub fn State.end_tokens_of(edit self, person: Str) {
  claim if (old self).has_no_token_ahead() {
    every hash: Text, now: Moment {
      holder = (old self).token_holder(hash, now)
      @token_holder(hash, now) == if holder == person { none } else { holder }
    }
  }

  // A full store refuses a change that adds data, so one token makes room for the generation's
  // row. The rest stay until they expire.
  claim @tokens.size() + @generations.size() <= old @tokens.size() + old @generations.size()

  hash = @tokens.all_with_key(it => it.person, person).limit(1).keys().first() else return
  @generations.put(person, @generation_of(person) + 1)
  @forget_token(hash)
}

pub fn State.forget_token(edit self, hash: Str) {
  token = @tokens.get(hash) else return
  @tokens.remove(hash)
  if @tokens.count_by(it => it.person, token.person) == 0 { @generations.remove(token.person) }
}

pub fn State.end_links_of(edit self, maker: Str) {
  claim @links.count_by(it => it.maker, maker) == 0
  claim every key: (Text, Text, Text) {
    @links.row(key) == if key.1 == maker { none } else { (old @links).row(key) }
  }

  keys = @links.all_with_key(it => it.maker, maker).keys()
  for done, key in keys {
    invariant every other: (Text, Text, Text) {
      @links.row(other) == if keys[..done].has(other) { none } else { (old @links).row(other) }
    }

    @links.remove(key)
  }
}

// A large call has too many rows to remove in one change, so this leaves most of them to `sweep`. A
// full store refuses a change that adds data, so one of them goes now, to make room for the
// removal's row.
pub fn State.remove_call(edit self, id: Str) {
  @calls.remove(id)
  if @sweep(id, 1) > 0 { @removals.put(id, Removal {}) }
}

// A session or a link can take as much memory as this many other rows.
const rows_per_large_row = 100

// Removes up to `limit` of a removed call's rows, or fewer large ones, and returns how many. That's
// 0 only if none were left.
pub fn State.sweep(edit self, call: Str, limit: Int) -> Int {
  if @calls.has(call) { panic("only a removed call is swept") }
  var removed: Int = @participants.remove_range(:under(call), limit).size
  removed += @events.remove_range(:under(call), limit - removed).size
  removed += @agenda.remove_range(:under(call), limit - removed).size
  removed += @grants.remove_range(:under(call), limit - removed).size
  removed += @withdrawals.remove_range(:under(call), limit - removed).size
  if removed > 0 { return removed }

  large_limit = limit.ceil_div(rows_per_large_row)
  removed = @sessions.remove_range(:under(call), large_limit).size
  removed + @links.remove_range(:under(call), large_limit - removed).size
}

// Returns none if the token has expired, has been revoked or was never issued.
pub fn State.token_holder(self, hash: Str, now: Moment) -> Text? {
  Token { person, expires, generation } = try @tokens.get(hash)
  if now < expires and generation == @generation_of(person) { person } else { none }
}
