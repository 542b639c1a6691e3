# Notes

## Open questions
Where the spec can be read two ways, the service takes the reading that shows less.

- **Does "never forgiven" outlast being let back in?** Today it does. Someone who is ejected and
  then readmitted gets the time that they're present, but no later drop in that call is forgiven.
- **Which drops are forgiven?** Those that end with the person joining the same room within the
  call's allowance, which is 30 seconds unless the call sets another. No part of a longer drop is.
- **Does a withdrawal beat a grant?** Yes, even a later one, until a host lifts the withdrawal.
- **Do hosts get rooms that they weren't in?** Only by a grant, which they may give themselves.
- **Does a share link grow with its maker's playlist?** No. It never offers more than it did when
  it was made, so a later grant of a closed session can't leak through an old link.
- **What counts as overlapping?** Playing a moment of one room twice. Someone who attended one room
  and is granted another that ran at the same time gets both, as pieces of different recordings.
- **Can someone be in two rooms at once, on two devices?** No. The media system reports people and
  not connections, and its latest report about a person says where they are.
- **May a guest learn when something last happened in another room?** Today they can, during a call.
  While a room that they're in or were granted is being recorded, their playlist ends at the time of
  the call's latest event, wherever that was. It doesn't say what happened, or where. Hiding that
  would make playlists lag further, unless the media system reported the time regularly. A playlist
  also takes longer when other rooms have many recordings, which hints at their number.
- **Should revoking a host's tokens undo what they did?** Today it ends only their links. Grants
  that a thief made stay until a host takes them back, or the media system removes the role.
- **Should there be a limit on forgiven time?** Today each drop is judged alone, so someone who
  reconnects for an instant every 30 seconds gets all of that room.
- **Does pausing one of a room's two recordings take the room off the record?** Today it doesn't,
  and the other recording is played.
- **What if an event can never be accepted?** Today the call stops there, and nothing later plays
  until the media system sends an acceptable event with that number. That happens when it reuses a
  recording's name, or its clock steps back. A call that's at a limit on events, or has a waiting
  event with too high a number, may never go on. Skipping an event could show too much.

## Rules that must always hold
1. Nobody gets a moment from a room they weren't in, unless a host granted it or it falls within a
   forgiven connection drop.
2. Time after being ejected is never forgiven.
3. I get every recorded moment that I attended or was granted, unless a host withdrew it.
4. A withdrawn passage doesn't play for anyone it was withdrawn from.
5. Playlist pieces are in order, exact to the millisecond, and never overlap.
6. A share link offers only what its maker can still play, and nothing once it has expired.
7. Only a call's hosts grant and withdraw. Only the media system says what happened, and what it
   has said is never rewritten.
8. An event counts exactly when all before it have arrived. A call is known up to the time of the
   last that counts, and its events' times never go back.
9. A grant has its agenda item, and its maker is still a host. Only a host takes it back.
10. A link is never lengthened or widened. Only its maker ends it early, unless their tokens are
    revoked or the call is removed.
11. A guest, or a link's holder, learns nothing of a room that the guest wasn't in or granted, apart
    from the timing in the question above, or of anyone else's grants, withdrawals and links.
12. Revoking ends all of a person's tokens at once and for good, however many they have.
13. Once a host's ejection has been accepted, they can't grant, withdraw or put back anything in
    that call until the media system makes them a host again.
14. A withdrawal that's accepted covers something recorded, or reaches past what's known of the
    call.
15. No new link takes its maker past 10,000 shared pieces.

## Other rules
- Playlists reach only as far as the latest event that counts, so during a call they lag behind it.
- Events with the same time take effect in the order of their numbers.
- Only `joined` connects someone. Moving a person who has left, dropped or been ejected puts them in
  no room, and means that their drop isn't forgiven.
- A repeated drop doesn't restart the allowance. Drops that ended before an ejection stay forgiven.
- A stopped recording can't be resumed, and its name can't be used for another start in that call.
  A pause, resume or stop that comes before a recording's start is ignored.
- If two recordings of one room roll at once, the one that has been rolling longer without a pause
  is played.
- A batch of events is refused whole if one of them differs from an earlier report of its number,
  has a time that's out of order, or is more than five minutes ahead of the server's clock.
- A participant is anyone who has joined the call or been its host. Only they can be granted items.
- A host's `ejected` event ends their role when it first arrives, even if it's waiting for earlier
  ones or they're the only host. A repeat of it ends nothing, and nor does one in a refused batch or
  one that a release without this rule stored.
- When someone stops being a host, the grants that they made end for good, and their withdrawals
  stay. A grant belongs to the host who made it last.
- A withdrawal is refused if no recording has started in its room, or its person isn't a
  participant, since that's probably a misspelling.
- A link that would offer nothing is refused. If its maker loses a passage and gets it back, so does
  the link.
- Revoking a person's tokens ends all their links. A token that merely expires doesn't.
