// Keeps the last of a full server's memory for ending access.
//
// The store refuses ordinary writes once 75% of the memory limit is in use, and from 77% it refuses
// a host's even after `allow_when_full`. But the media system is staff, and may go on to 80%, so
// its new calls and events would leave no room to withdraw or close a passage.
import error
import runtime

// What the media system may fill, in thousandths of the limit. The rest of the reserve also has to
// cover the store's rewriting its journal, which briefly takes nearly 1% of 80 MiB.
const media_share = 755

// A change can't ask this, so ask just before it.
pub fn is_low() -> Bool {
  limit = runtime.read(:memory_limit) else return false
  rows = runtime.read(:memory_long_lived) else return false

  // The store also counts the code that a small limit has no room for.
  code = runtime.read(:code_memory) else 0
  rows + code > limit / 1000 * media_share
}

// A client can't tell this from the store's own refusal.
pub fn refusal() -> error.Error {
  refused = error.new(507, "the memory that's left is kept for ending access", code: "memory")
  error.with_client_message(refused, "there's no room to save it")
}
