# Notes

## Open questions
None.

## Rules that must always hold
1. Nobody gets a moment from a room they weren't in, unless a host granted it or it falls within a
   forgiven connection drop. Time after being ejected is never forgiven.
2. A person gets every recorded moment that they attended or were granted, with two exceptions. A
   withdrawn passage doesn't play for anyone it was withdrawn from, and a closed moment plays only
   for members of every session that covers it. Closing a passage never gives anyone a moment.
3. Playlist pieces are in order, exact to the millisecond, and never overlap. In each room, a
   person's pieces and gaps together cover every moment from their first piece to their last,
   exactly once.
4. A share link offers only what its maker can still play, never a closed moment, and nothing once
   it has expired. It's never lengthened or widened. Only its maker ends it early, unless their
   tokens are revoked or the call is removed.
5. No new link takes its maker past 10,000 shared pieces.
6. Only the media system says what happened, and what it has said is never rewritten. An event
   counts exactly when all before it have arrived. A call is known up to the time of the last that
   counts, and its events' times never go back.
7. Only a call's hosts grant, withdraw or close anything, undo any of those, or change a session.
   Once a host's ejection has been accepted, they can do none of it until the media system makes
   them a host again. While a member is a host, only members can change or reopen that session.
8. A grant has its agenda item. Unless a host takes it back, it lasts just while any host who made
   it has kept their role.
9. A withdrawal or a new closed session that's accepted covers something recorded, or reaches past
   what's known of the call.
10. A guest, or a link's holder, learns nothing of a room that the guest wasn't in or granted, apart
    from the timing in README.md's limits, or of anyone else's grants, withdrawals and links. To a
    non-member who isn't a host, a session looks just like a withdrawal.
11. Revoking ends all of a person's tokens at once and for good, however many they have.
12. However the service's own data filled the server, calls can be removed, and that gives back the
    room that those calls took. Ordinary writes and removed calls never leave a host unable to
    withdraw or close a passage.

## Other rules
- Events with the same time take effect in the order of their numbers.
- A person is in at most one room, even on two devices.
- Only `joined` connects someone. Moving a person who has left, dropped or been ejected puts them in
  no room.
- A repeated drop doesn't restart the allowance. Drops that ended before an ejection stay forgiven.
- A stopped recording can't be resumed, and its name can't be used for another start in that call.
  A pause, resume or stop that comes before a recording's start is ignored.
- If two recordings of one room roll at once, the one that has been rolling longer without a pause
  is played. Pausing one doesn't take the room off the record, since the other is played.
- Pieces overlap only if they play a moment of one room twice. Someone who attended one room and is
  granted another that ran at the same time gets both, as pieces of different recordings.
- A batch of events is refused whole if one of them differs from an earlier report of its number,
  has a time that's out of order, or is more than five minutes ahead of the server's clock.
- Only a participant can be granted an item, named in a withdrawal or made a member of a session.
- An ejection ends the role of even a call's only host. A repeat of it ends nothing, and nor does
  one in a refused batch or one that a release without this rule stored.
- When someone stops being a host, their role and their part in each grant end together or not at
  all. Their withdrawals, sessions and memberships stay.
- A grant that was stored by a release that kept only its last maker has just that one.
- On a full server, a write gets 507 only if it has no other fault, and a repeated report or
  idempotency key gets its usual answer. Lifting a withdrawal and reopening a session add nothing,
  so they still work.
- A link that would offer nothing is refused. If its maker loses a passage and gets it back, so does
  the link.
- A new link leaves closed moments out for good, and its refusals and piece limits go by what's
  left. An earlier link gets them back once they're open again, and so may one whose request was
  already under way when they were closed.
- Revoking a person's tokens ends their links, as a token's expiry doesn't, and undoes nothing else.
  So grants that a thief made stay until a host takes them back, or the role ends.
- Whoever closes a passage is a member only if they're named.
- Agenda items and sessions that start together are listed oldest first.
- A session's `end` may be in the past, which opens what came after it, and is accepted even if the
  session then covers nothing recorded.
- A change to a session is refused for `not_a_host`, then an unknown session, then `not_a_member`,
  and only then for what it asks. `already_ended` comes before `empty_passage`.
- A gap is `closed` only for someone who is a host of the call now. Having been one isn't enough,
  and nor is being a member of another session that covers the gap.
- Gaps that start together are ordered by the bytes of their rooms' names, so `Z` comes before `a`.
