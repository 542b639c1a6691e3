# Notes

## Open questions
- Should revoking tokens free their room at once? If tokens alone take up the ordinary share,
  removing calls can't bring the server back under it, and rule 21 then has to wait for them to
  expire. The same goes for a day's idempotency keys. Nothing that's still in use is dropped.

## Rules that must always hold
1. Nobody gets a moment from a room they weren't in, unless a host granted it or it falls within a
   forgiven connection drop.
2. Time after being ejected is never forgiven.
3. I get every recorded moment that I attended or was granted, unless a host withdrew it, or it's in
   a closed session that I'm not a member of.
4. A withdrawn passage doesn't play for anyone it was withdrawn from.
5. Playlist pieces are in order, exact to the millisecond, and never overlap.
6. A share link offers only what its maker can still play, and nothing once it has expired.
7. Only a call's hosts grant and withdraw. Only the media system says what happened, and what it
   has said is never rewritten.
8. An event counts exactly when all before it have arrived. A call is known up to the time of the
   last that counts, and its events' times never go back.
9. A grant has its agenda item, and lasts just while a host who made it has kept their role. Nobody
   loses it through one host's going while another who made it stays. Only a host takes it back.
10. A link is never lengthened or widened. Only its maker ends it early, unless their tokens are
    revoked or the call is removed.
11. A guest, or a link's holder, learns nothing of a room that the guest wasn't in or granted, apart
    from the timing in README.md's limits, or of anyone else's grants, withdrawals and links.
12. Revoking ends all of a person's tokens at once and for good, however many they have.
13. Once a host's ejection has been accepted, they can't grant, withdraw, close or put back anything
    in that call, or change a session, until the media system makes them a host again.
14. A withdrawal or a new closed session that's accepted covers something recorded, or reaches past
    what's known of the call.
15. No new link takes its maker past 10,000 shared pieces.
16. A closed moment plays only for members of every session that covers it, and never through a
    link.
17. Closing a passage never gives anyone a moment.
18. Only a call's hosts close a passage, or change or reopen a session. While a member is a host,
    only members can change or reopen that session.
19. To a non-member who isn't a host, a session looks just like a withdrawal.
20. In each room, my pieces and gaps together cover every moment from my first piece to my last,
    exactly once.
21. However the service's own data filled the server, calls can be removed, and that makes room
    again.
22. Ordinary writes and removed calls never leave a host unable to withdraw or close a passage.

## Other rules
- Playlists reach only as far as the latest event that counts, so during a call they lag behind it.
- Events with the same time take effect in the order of their numbers.
- A person is in at most one room, even on two devices. The latest event about them says which.
- A drop is forgiven if it ends with the person joining the same room within the call's allowance.
  No part of a longer drop is.
- Someone who is ejected and then let back in gets the time that they're present, but no later drop
  in that call is forgiven.
- Only `joined` connects someone. Moving a person who has left, dropped or been ejected puts them in
  no room, and means that their drop isn't forgiven.
- A repeated drop doesn't restart the allowance. Drops that ended before an ejection stay forgiven.
- A stopped recording can't be resumed, and its name can't be used for another start in that call.
  A pause, resume or stop that comes before a recording's start is ignored.
- If two recordings of one room roll at once, the one that has been rolling longer without a pause
  is played. Pausing one doesn't take the room off the record, since the other is played.
- Pieces overlap only if they play a moment of one room twice. Someone who attended one room and is
  granted another that ran at the same time gets both, as pieces of different recordings.
- A batch of events is refused whole if one of them differs from an earlier report of its number,
  has a time that's out of order, or is more than five minutes ahead of the server's clock.
- A participant is anyone who has joined the call or been its host. Only they can be granted items.
- A host gets a room that they weren't in only by a grant, which they may give themselves.
- A withdrawal beats a grant, even a later one, until a host lifts the withdrawal.
- A host's `ejected` event ends their role when it first arrives, even if it's waiting for earlier
  ones or they're the only host. A repeat of it ends nothing, and nor does one in a refused batch or
  one that a release without this rule stored.
- When someone stops being a host, their part in each grant ends for good, and their withdrawals,
  sessions and memberships stay.
- A grant that was stored by a release that kept only its last maker has just that one.
- A host's role and grants end together or not at all, even on a full server.
- On a full server, a write gets 507 only if it has no other fault, and a repeated report or
  idempotency key gets its usual answer. Lifting a withdrawal and reopening a session add nothing,
  so they still work.
- A withdrawal is refused if no recording has started in its room, or its person isn't a
  participant, since that's probably a misspelling.
- A link never offers more than it did when it was made, even if its maker is granted more.
- A link that would offer nothing is refused. If its maker loses a passage and gets it back, so does
  the link.
- A new link leaves closed moments out for good, and its refusals and piece limits go by what's
  left. An earlier link gets them back once they're open again, and so may one whose request was
  already under way when they were closed.
- Revoking a person's tokens ends all their links. A token that merely expires doesn't.
- Revoking a host's tokens undoes nothing else that they did. Grants that a thief made stay until a
  host takes them back, or the role ends.
- Membership of a session gives nothing by itself. A member still needs attendance, a forgiven drop
  or a grant, and a withdrawal still wins. Whoever closes a passage is a member only if they're
  named.
- A session's `end` may be in the past, which opens what came after it, and is accepted even if the
  session then covers nothing recorded.
- A change to a session is refused for `not_a_host`, then an unknown session, then `not_a_member`,
  and only then for what it asks. `already_ended` comes before `empty_passage`.
- A gap is `closed` only for someone who is a host of the call now. Anyone else gets `withdrawn`, as
  one gap with any withdrawal next to it, even if they're a member of another session that covers it.
- A withdrawal from someone else is never the reason for a gap, even a host's.
- Gaps that start together are ordered by the bytes of their rooms' names, so `Z` comes before `a`.
