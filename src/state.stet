// The stored data, and the rules that every change to it has to pass.
import server/saved_state { Tx }
import server/store
import ./names { Title }

// The role that the media system signs in with. People have role 0.
pub const media_role = 1

// The longest connection drop that a call forgives, in milliseconds.
pub type Allowance = Int where 0 <= it <= 3_600_000

pub data Call { title: Title, forgiven_drop_ms: Allowance }

pub type State { pub calls: store.Table<Text, Call> = store.Table() }
pub State is store.Tables

pub const database = saved_state.Database<State>.new()

pub State is saved_state.Stored {
  fn rules(before: State, after: State, edit tx: Tx) {
    // A new table won't compile until it's listed here.
    State { calls } = after
    is_media = tx.role == media_role

    calls_by_media = calls.all_changes(before.calls, (_, _, _) => is_media)
    tx.guard_rule("only the media system changes calls", calls_by_media)
  }
}
