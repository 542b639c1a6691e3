// Keeps the last of a full server's memory and disk for ending access, and for removing calls.
//
// The store's own limits don't. It refuses a host's change from 77% of the memory limit, even after
// `allow_when_full`, but lets the media system go on to 80%, and use up the disk. So each route
// that adds data calls `measure` before its change, and spends from that `Room` inside it.
import error
import runtime
import ./disk
import ./state { Spent, State, database }

// The percentages that a write may fill. Each need is closer to ending access than the one before,
// so it's refused later. They all leave half of the disk, which removing calls may take.
// - `role` is for appointing a host, or a batch of events that has an ejection.
// - `host_ejection` is for a batch that ejects a host, and has other events too.
// - `ending` is for withdrawing, closing or removing a member. The store limits its memory.
//
// Something else may fill the disk at once, so a few `extra_rows` get in past those shares.
pub table Need  | memory: Int | disk: Int | extra_rows: Int {
  ordinary      | 66          | 25        | 0
  role          | 68          | 28        | 100
  host_token    | 70          | 31        | 100
  host_ejection | 72          | 34        | 100
  ending        | 100         | 40        | 2000
}

// About the most that a row takes, or a link's piece.
const row_bytes = 300

// What a row that lists these people counts as. Each name takes 30 bytes more than its letters.
pub fn rows_for(names: [Text]) -> Int { 1 + names.sum(name => name.size + 30) / row_bytes }

data Memory { used: Int, limit: Int }

// How full the server was, and how many rows had been spent by then.
pub type Room { memory: Memory?, disk: disk.Usage?, spent: Int }

pub fn measure() -> Room {
  // This comes first, so that a write that lands meanwhile is counted twice, and isn't missed.
  spent = rows_spent(database.state())
  Room { memory: measure_memory(), disk: disk.measure(), spent }
}

fn measure_memory() -> Memory? {
  limit = try runtime.read(:memory_limit)
  rows = try runtime.read(:memory_long_lived)

  // The store also counts the code that a small limit has no room for.
  code = runtime.read(:code_memory) else 0
  Memory { used: rows + code, limit }
}

fn rows_spent(state: State) -> Int { state.spent.all().values().sum(spent => spent.rows) }

pub type Shortage = memory | disk

// Returns what this many more rows would take past a need's share, if anything.
pub fn Room.shortage(self, need: Need, rows: Int = 0) -> Shortage? {
  bytes = rows * row_bytes
  if @memory is some(memory) and memory.used + bytes > memory.limit / 100 * need.memory {
    :memory
  } else if @disk is some(usage) and usage.journal + bytes > usage.percent(need.disk) {
    :disk
  } else {
    none
  }
}

// Fails with 507 unless there's room for this change, and for those that have got in ahead of it
// since the room was measured. Call it after the change's other refusals.
pub fn Room.spend(self, edit state: State, need: Need = :ordinary, rows: Int = 1) {
  var spent = state.spent.get(need.name) else Spent {}
  if @shortage(need, rows_spent(state) - @spent + rows) is some(what) {
    spent.extra_rows += rows
    if spent.extra_rows > @max_extra_rows(need) { fail refusal(what) }
  } else {
    spent.extra_rows = 0
  }

  spent.rows += rows
  state.spent.put(need.name, spent)
}

// On a very small disk, they mustn't take what's left for removing calls.
fn Room.max_extra_rows(self, need: Need) -> Int {
  if @disk is some(usage) and not usage.is_exhausted() {
    min(need.extra_rows, usage.percent(5) / row_bytes)
  } else {
    need.extra_rows
  }
}

// A client can't tell this from the store's own refusal.
fn refusal(what: Shortage) -> error.Error {
  refused = match what {
    :memory => error.new(507, "the memory that's left is kept in reserve", code: "memory")
    :disk => error.new(507, "the disk that's left is kept in reserve", code: "full")
  }

  error.with_client_message(refused, "there's no room to save it")
}
