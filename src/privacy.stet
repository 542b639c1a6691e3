// Proves that someone's playlist, down to where its pieces are cut, doesn't depend on other
// people's grants and withdrawals, or on anyone's links. Nothing calls this code. It says nothing
// of other replies, which privacy.tests covers, or of timing.
import ./access { Participant }
import ./history
import ./sharing { Link }
import ./state { Grant, State, Withdrawal }

// Adds, changes or removes a grant that's for someone else, or in another call.
pub fn others_grants_are_hidden(
  edit state: State,
  viewer: Participant,
  key: (Text, Text, Text),
  grant: Grant?,
) -> ProofOnly<Bool> fails nothing {
  claim result

  if key.0 == viewer.call and key.1 == viewer.person { return proof_only(true) }
  (keys_before, before) = (history.grants_for(state, viewer), history.playlist_of(state, viewer))
  if grant is some(row) { state.grants.put(key, row) } else { state.grants.remove(key) }
  (keys_after, after) = (history.grants_for(state, viewer), history.playlist_of(state, viewer))
  proof same_members_sorted(keys_before, keys_after, (a, b) => a < b)
  proof_only(identical(before, after))
}

// The same for a withdrawal that names someone else, or is in another call.
pub fn others_withdrawals_are_hidden(
  edit state: State,
  viewer: Participant,
  key: (Text, Text),
  withdrawal: Withdrawal?,
) -> ProofOnly<Bool> fails nothing {
  claim result

  if key.0 == viewer.call
      and (applies_to(viewer, withdrawal) or applies_to(viewer, state.withdrawals.get(key))) {
    return proof_only(true)
  }

  (rows_before, before) =
    (history.withdrawals_for(state, viewer), history.playlist_of(state, viewer))
  if withdrawal is some(row) {
    state.withdrawals.put(key, row)
  } else {
    state.withdrawals.remove(key)
  }

  (rows_after, after) = (history.withdrawals_for(state, viewer), history.playlist_of(state, viewer))
  prove every (id, row) in rows_before { state.withdrawals.row((viewer.call, id.1)) == row }
  proof same_members_sorted(rows_before, rows_after, (a, b) => a.0 < b.0)
  proof_only(identical(before, after))
}

fn applies_to(viewer: Participant, withdrawal: Withdrawal?) -> Bool {
  withdrawal is some(row) and (row.person else viewer.person) == viewer.person
}

// The same for any link.
pub fn links_are_hidden(
  edit state: State,
  viewer: Participant,
  key: (Text, Text, Text),
  link: Link?,
) -> ProofOnly<Bool> fails nothing {
  claim result

  before = history.playlist_of(state, viewer)
  if link is some(row) { state.links.put(key, row) } else { state.links.remove(key) }
  proof_only(identical(before, history.playlist_of(state, viewer)))
}
