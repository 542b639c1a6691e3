// Gives back the memory and the disk that removed calls took.
//
// The journal only grows, even as rows are removed, until the store rewrites it. Left to itself,
// the store may wait until it has doubled, which a full server never lets it do. Sweeping and
// rewriting both take room for a while, so one task does them in turn, and looks at the disk before
// each.
import tasks
import server/rules
import ./disk { Usage }
import ./reserve { Need }
import ./state { database }

// With 80% of 72 MiB in use, a change may take about 600 KB, and each row takes some to remove.
const rows_per_sweep = 200

pub fn run() {
  var rewritten = Usage { journal: 0, free: 0, size: 0 }, has_swept = false
  loop {
    removed = database.state().removals.all().limit(1).keys().first()
    usage = disk.measure()
    if usage is some(now) and is_rewrite_due(now, rewritten, has_swept and removed is none) {
      database.erase_removed_data() catch e { Log.line("couldn't rewrite the journal: {e}") }
      (rewritten, has_swept) = (disk.measure() else now, false)
    } else if removed is some(call) and not (usage is some(now) and now.is_exhausted()) {
      sweep(call)
      has_swept = true
    } else if tasks.sleep(1s) is not :woke {
      return
    }
  }
}

// `rewritten` is the usage just after the last try. A rewrite is due once the journal has grown
// half way from there to its share, so ordinary writes go on meanwhile. If that try failed, more
// free space is a reason too.
fn is_rewrite_due(now: Usage, rewritten: Usage, is_sweep_done: Bool) -> Bool {
  share = now.percent(Need.ordinary.disk)
  if now.journal < share / 2 or now.is_exhausted() { return false }

  step = max((share - rewritten.journal).abs(), now.percent(1)) / 2
  is_sweep_done or now.journal - rewritten.journal > step or now.free - rewritten.free > step
}

fn sweep(call: Str) {
  database.change(rules.no_caller(), (state, tx) => {
    tx.allow_when_full()
    if state.sweep(call, rows_per_sweep) == 0 { state.removals.remove(call) }
  })
}
