// Keeps the last of a full server's memory and disk for ending access, and for removing calls.
//
// The store's own limits don't. It refuses a host's change from 77% of the memory limit, even after
// `allow_when_full`, but lets the media system go on to 80%, and use up the disk. So each route
// that adds data calls `measure` before its change, and spends from that `Budget` inside it, after
// its other refusals. A route only says what it adds, and this module decides how far that may go.
import error
import runtime
import server/http { SignedIn }
import server/saved_state { Tx }
import ./disk
import ./sessions { Session }
import ./state { Spent, State, database }

// The percentages that a write may fill. Each need is closer to ending access than the one before,
// so it's refused later. They all leave half of the disk, which removing calls may take.
// - `role` is for appointing a host, or a batch of events that has an ejection.
// - `host_ejection` is for a batch that ejects a host, and has other events too.
// - `ending` is for withdrawing, closing or removing a member. The store limits its memory.
//
// Something else may fill the disk at once, so a few `extra_rows` get in past those shares.
pub table Need  | memory: Int | disk: Int | extra_rows: Int {
  ordinary      | 66          | 25        | 0
  role          | 68          | 28        | 100
  host_token    | 70          | 31        | 100
  host_ejection | 72          | 34        | 100
  ending        | 100         | 40        | 2000
}

// About the most that a row takes, or a link's piece.
const row_bytes = 300

// What a row that lists these people counts as. Each name takes 30 bytes more than its letters.
pub fn rows_for(names: [Text]) -> Int { 1 + names.sum(name => name.size + 30) / row_bytes }

data Memory { used: Int, limit: Int }

// How full the server was, and how many rows had been spent by then.
pub type Budget { memory: Memory?, disk: disk.Usage?, spent: Int }

pub fn measure() -> Budget {
  // This comes first, so that a write that lands meanwhile is counted twice, and isn't missed.
  spent = rows_spent(database.state())
  Budget { memory: measure_memory(), disk: disk.measure(), spent }
}

fn measure_memory() -> Memory? {
  limit = try runtime.read(:memory_limit)
  rows = try runtime.read(:memory_long_lived)

  // The store also counts the code that doesn't fit under a small limit.
  code = runtime.read(:code_memory) else 0
  Memory { used: rows + code, limit }
}

fn rows_spent(state: State) -> Int { state.spent.all().values().sum(spent => spent.rows) }

// Fails with 507 unless there's space for this change, and for those that have got in ahead of it
// since the budget was measured.
pub fn Budget.spend(self, edit state: State, need: Need = :ordinary, rows: Int = 1) {
  var spent = state.spent.get(need.name) else Spent {}
  if @shortage(need, @rows_ahead(state) + rows) is some(what) {
    spent.extra_rows += rows
    if spent.extra_rows > @max_extra_rows(need) { fail refusal(what) }
  } else {
    spent.extra_rows = 0
  }

  spent.rows += rows
  state.spent.put(need.name, spent)
}

// A host has to sign in to end access, so their token may go past the ordinary share. Finding out
// who is a host means reading their calls, so that's only done once it matters.
pub fn Budget.spend_on_token(self, edit state: State, person: Str) {
  is_full = @shortage(:ordinary, @rows_ahead(state) + 1) is not none
  @spend(edit state, if is_full and state.hosts_any_call(person) { :host_token } else { :ordinary })
}

// Revoking tokens can be repeated without end, and each idempotency key would take from the
// reserve.
pub fn Budget.allows_key_for_revoking(self) -> Bool { @shortage(:host_token, 0) is none }

// What storing a batch of events did. `has_ejection` is true even if the ejection was a repeat.
pub data StoredBatch { new_events: Int, ended_roles: Int, has_ejection: Bool }

pub fn Budget.spend_on_batch(self, edit state: State, batch: StoredBatch) {
  // A batch that does nothing but end roles is never refused here.
  if batch.new_events > batch.ended_roles {
    @spend(edit state, need_of(batch.has_ejection, batch.ended_roles > 0), batch.new_events)
  }
}

table need_of(has_ejection: Bool, ends_a_role: Bool) -> Need {
  _     | true  => :host_ejection
  true  | false => :role
  false | false => :ordinary
}

// A change that ends access may also go past the store's own limit.
pub fn Budget.spend_on_ending(self, edit state: State, edit tx: Tx, rows: Int = 1) {
  @spend(edit state, :ending, rows)
  tx.allow_when_full()
}

// A block holds this many of the longest names.
const block_bytes = 1000
const members_per_block = 5

// A full store refuses a change that adds more than about 2 KB, even after `allow_when_full`, and a
// session can take 30 KB. So this takes that much from the store's reserve in small changes, and
// `spend_on_session` gives it back in the change that saves the session.
pub fn set_aside_for_session(caller: SignedIn<Text>, session: Session) {
  for block in 0..=session.members.size.ceil_div(members_per_block) {
    database.change(caller, (state, tx) => {
      tx.allow_when_full()
      state.set_aside.put(block, List.filled(block_bytes, u8(0)))
    })
  }
}

pub fn Budget.spend_on_session(self, edit state: State, edit tx: Tx, session: Session) {
  @spend_on_ending(edit state, edit tx, rows_for(session.members))
  _ = state.set_aside.remove_range(:all)
}

// How many rows other changes have spent since the budget was measured.
fn Budget.rows_ahead(self, state: State) -> Int { rows_spent(state) - @spent }

type Shortage = memory | disk

// Returns what this many more rows would take past a need's share, if anything.
fn Budget.shortage(self, need: Need, rows: Int) -> Shortage? {
  bytes = rows * row_bytes
  if @memory is some(memory) and memory.used + bytes > memory.limit / 100 * need.memory {
    :memory
  } else if @disk is some(usage) and usage.journal + bytes > usage.percent(need.disk) {
    :disk
  } else {
    none
  }
}

// On a very small disk, they mustn't take what's left for removing calls.
fn Budget.max_extra_rows(self, need: Need) -> Int {
  if @disk is some(usage) and not usage.is_exhausted() {
    min(need.extra_rows, usage.percent(5) / row_bytes)
  } else {
    need.extra_rows
  }
}

// A client can't tell this from the store's own refusal.
fn refusal(what: Shortage) -> error.Error {
  refused = match what {
    :memory => error.new(507, "the memory that's left is kept in reserve", code: "memory")
    :disk => error.new(507, "the disk that's left is kept in reserve", code: "full")
  }

  error.with_client_message(refused, "there's no room to save it")
}
