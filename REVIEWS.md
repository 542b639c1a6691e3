# Reviews

## 2027-01-09, of e615707: one bug

### Bug: removing calls doesn't free a full server
**Input.** Start the built server with `STET_MEMORY=72M`. As the media system, keep creating calls,
each with one recording and 3,000 joins and leaves by 50 people (`person0@example.com` and so on),
sent 200 at a time. At the first refusal, wait five seconds and go on until the next, which makes
about 167 calls. Then send `DELETE /calls/:call` for every one of them.

**Right answer.** Their memory is freed, and writes work again. README.md says that this route
removes a call "and everything in it", and that removing calls is what to do at the first 507.

**What it did.** Every `DELETE` got 204, but five minutes later new calls, agenda items and events
for the one live call still got 507. The log kept repeating `jobs: due is stuck at row …: it ran out
of memory`. Writes came back only after a restart. Until then no call can report anything, and the
calls that were reported removed are still stored.

It depends on how large the calls are for the limit:

| `STET_MEMORY` | Each removed call | Afterward |
|-|-|-|
| 72M | 3,000 events, 50 people | Stuck, in both of two runs |
| 128M | 5,000 events, 2,500 people | Stuck, in both of two runs |
| 256M | The same with 100-character names and 2,000 grants (10 calls removed) | Stuck |
| 128M | 3,000 events, 50 or 1,000 people | Freed within 10 s |
| 256M | 5,000 events, 2,500 people with short names, 2,000 grants (10 calls removed) | Freed within 10 s |

### For the owner to decide
Each of these was seen, follows from what README.md or NOTES.md says, and could hurt a user.
- **Carrying on a stalled call as a new one forgets its closed sessions and ejections.** With a
  session still open in the old call, Ann, a non-member who had been ejected and let back in, got all
  of the room in the new call, and a drop was forgiven too. README.md warns that sessions don't carry
  over only where a call is replaced.
- **A withdrawal with the wrong hour gets 201, even after the recording has stopped.** One that was
  an hour late withdrew nothing, and the passage still played.
- **A non-member host can reopen a session once its last member host is ejected.** Hal got 403, and
  then 204 after Hana's ejection, though he may be the one who was discussed.
- **Pausing one of a room's two recordings doesn't take it off the record.** The other one plays.
- **Connecting for an instant every 30 seconds gets the whole room.** With no time present, Ann got a
  full hour.
- **A stalled call can refuse a host's ejection.** With an event 100,000 waiting, a later `ejected`
  got 409 `out_of_order`, so the media system has to remove the role itself.
- **A few guests can take most of a small server's memory with idempotency keys.** Four who kept
  making and revoking a link took over 60% of 128M in about a minute, and keys are kept for a day.
  Other people's writes still worked.
- **A guest is told `withdrawn` for a closed session,** where the ticket says `closed`. It's the open
  question in NOTES.md.

### Tried, with no bug found
- 1,200 random calls against a separate model that goes by the millisecond, comparing playlists,
  positions, gaps, links and audiences. Events were shuffled, repeated, tied and held back.
- Strangers, other calls' cursors, odd names, titles and numbers, misspelled fields, repeats under
  one key, an expired link, and tokens in the log.
- A grant racing an ejection, a link racing a revocation, a kill while busy, a second server on the
  same data, and a journal cut short.
- 100,000 events in 1 and in 2,000 rooms. The slowest playlist took 1.7 s, and gaps 0.2 s.
- Revoking links and tokens with memory full.

Not tried: a full disk, and a token reaching its 30 days.

## 2027-01-09, of a3bfc37: one more bug
The code is as it was in the review above, so that bug still stands.

### Bug: on a full disk, removing calls frees nothing, and stops hosts from withdrawing
**Input.** Start the built server with plenty of memory, and with `DATA` on a disk of 100 MiB. Make
one live call that Hana hosts, with a recording, a grant and a guest's link. As the media system,
keep creating other calls, each with 3,000 joins by 50 people (`person0@example.com` and so on), sent
1,000 at a time. Stop at the first 507, which comes after about 385 calls. Hana can still withdraw a
passage then. Send `DELETE /calls/:call` for some of those calls, wait ten seconds, and have her
withdraw another.

**Right answer.** 201, and with the calls gone, ordinary writes work again. README.md says that
access can still be ended when the disk is full, and that removing calls at the first 507 is the way
to keep the reserve from being used up.

**What it did.** Every `DELETE` got 204, but no space was freed, and her withdrawal got 507. So
following README.md leaves the server worse off than doing nothing.

| Calls removed | Withdrawing | Closing, taking back a grant, revoking a link | Ordinary writes |
|-|-|-|-|
| None | 201 | Work | 507 |
| 2, 5 or 10 | 507 | Work | 507 |
| All but the live one (two runs) | 507 | 507, but for one closing | 507 |

It was the same after a restart, and after five minutes in the runs that waited so long (none, 10
and all). The log had `jobs: due is stuck at row …: it can't be saved now`. In a third run that
removed all, with events sent 200 at a time, removing a host and revoking tokens also got 507 after
the restart, and the token kept working. Only a larger disk brought the writes back.

The full disk was emulated. The committed build ran under a small ptrace wrapper, which failed
`pwrite64` and `fallocate` with ENOSPC once the blocks of the files in `DATA` would pass the cap, and
had `fstatfs` report what was left. A scene's `set_disk_fault(:full)` can't show this, since there
even the first withdrawal gets 507.

### For the owner to decide
Each of these was seen, isn't ruled out by README.md or NOTES.md, and could hurt a user.
- **The reserve can be gone by the first 507.** With the disk filled by batches of 25 events, the
  very next withdrawal got 507. With 256M of memory full, withdrawals got 507 once about 8,000 more
  tokens had been issued, and issuing them was never refused.
- **A host with many grants can't be ejected from a server whose memory is full.** Hal had made
  10,000, so his ejection got 507, and he then lifted Hana's withdrawal. He can make them on purpose.
- **One host can lock the others out.** Hal closed the whole call with himself as the only member,
  100 times. Nobody else could play any of it, and Hana could neither reopen a session (403) nor
  close one of her own (409). Revoking his tokens didn't help, so his role has to be removed.
- **A drop that's reported after the reconnection costs the rest of the call.** Ann joined again at
  60 s, and her old connection's `dropped` came at 65 s. She got 65 s of an hour. README.md doesn't
  tell the media system to leave such a drop out.
- **A grant that two hosts made ends with the second one's role,** though the first is still a host.
- **A room can't be closed before its first recording starts** (409 `room_not_recorded`), so a host
  can't prepare a closed breakout room, and it's open until they get to it.
- **The largest playlist can fail on a server that isn't full.** With 98,000 pieces and 100-character
  names, it got 500 on 128M, as did making a link, while small writes worked. On 256M it took 1.2 s
  alone, but with 24 callers at a time only 3 of 48 requests for it or its link succeeded.

### Tried, with no bug found
- Data from the first release (f92b4b6), opened by this one. Going back is refused and loses nothing.
- With memory full: sessions of up to 200 long names, with and without idempotency keys, and a restart.
- Removing a call with 2,000 links of 1,000 pieces, and ejecting a host who has used 100,000 keys.
- A link to the largest call, opened by 48 strangers at once with plenty of memory.
- Eight callers at once sending shuffled events, closing under one key, and ending one session. Links
  racing to the limit of 200, and their places being freed as they expire.
- Paging past removed calls and odd names, names with `+` in a path, links opened with a wrong or
  revoked token, and repeated or stray JSON fields.

Not tried: a real full disk, and a token reaching its 30 days outside src/tokens.tests.
