# Notes

## Open questions
Where the spec can be read two ways, the service takes the reading that shows less.

- **Does "never forgiven" outlast being let back in?** Today it does. Someone who is ejected and
  then readmitted gets the time that they're present, but no later drop in that call is forgiven.
- **Which drops are forgiven?** Those that end with the person joining the same room within the
  call's allowance, which is 30 seconds unless the call sets another. No part of a longer drop is.
- **Does a withdrawal beat a grant?** Yes, even a later one, until a host lifts the withdrawal.
- **Do hosts get rooms that they weren't in?** Only by a grant, which they may give themselves.
- **Does a share link grow with its maker's playlist?** No. It never offers more than it did when
  it was made, so a later grant of a closed session can't leak through an old link.
- **What counts as overlapping?** Playing a moment of one room twice. Someone who attended one room
  and is granted another that ran at the same time gets both, as pieces of different recordings.
- **Can someone be in two rooms at once, on two devices?** No. The media system reports people and
  not connections, and its latest report about a person says where they are.

## Rules that must always hold
1. Nobody gets a moment from a room they weren't in, unless a host granted it or it falls within a
   forgiven connection drop.
2. Time after being ejected is never forgiven.
3. I get every recorded moment that I attended or was granted, unless a host withdrew it.
4. A withdrawn passage doesn't play for anyone it was withdrawn from.
5. Playlist pieces are in order, exact to the millisecond, and never overlap.
6. A share link offers only what its maker can still play, and nothing once it has expired.
7. Only a call's hosts grant and withdraw. Only the media system says what happened, and what it
   has said is never rewritten.
