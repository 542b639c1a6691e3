# Reviews

## 2027-01-09, of e615707: one bug

### Bug: removing calls doesn't free a full server
**Input.** Start the built server with `STET_MEMORY=72M`. As the media system, keep creating calls,
each with one recording and 3,000 joins and leaves by 50 people (`person0@example.com` and so on),
sent 200 at a time. At the first refusal, wait five seconds and go on until the next, which makes
about 167 calls. Then send `DELETE /calls/:call` for every one of them.

**Right answer.** Their memory is freed, and writes work again. README.md says that this route
removes a call "and everything in it", and that removing calls is what to do at the first 507.

**What it did.** Every `DELETE` got 204, but five minutes later new calls, agenda items and events
for the one live call still got 507. The log kept repeating `jobs: due is stuck at row …: it ran out
of memory`. Writes came back only after a restart. Until then no call can report anything, and the
calls that were reported removed are still stored.

It depends on how large the calls are for the limit:

| `STET_MEMORY` | Each removed call | Afterward |
|-|-|-|
| 72M | 3,000 events, 50 people | Stuck, in both of two runs |
| 128M | 5,000 events, 2,500 people | Stuck, in both of two runs |
| 256M | The same with 100-character names and 2,000 grants (10 calls removed) | Stuck |
| 128M | 3,000 events, 50 or 1,000 people | Freed within 10 s |
| 256M | 5,000 events, 2,500 people with short names, 2,000 grants (10 calls removed) | Freed within 10 s |

### For the owner to decide
Each of these was seen, follows from what README.md or NOTES.md says, and could hurt a user.
- **Carrying on a stalled call as a new one forgets its closed sessions and ejections.** With a
  session still open in the old call, Ann, a non-member who had been ejected and let back in, got all
  of the room in the new call, and a drop was forgiven too. README.md warns that sessions don't carry
  over only where a call is replaced.
- **A withdrawal with the wrong hour gets 201, even after the recording has stopped.** One that was
  an hour late withdrew nothing, and the passage still played.
- **A non-member host can reopen a session once its last member host is ejected.** Hal got 403, and
  then 204 after Hana's ejection, though he may be the one who was discussed.
- **Pausing one of a room's two recordings doesn't take it off the record.** The other one plays.
- **Connecting for an instant every 30 seconds gets the whole room.** With no time present, Ann got a
  full hour.
- **A stalled call can refuse a host's ejection.** With an event 100,000 waiting, a later `ejected`
  got 409 `out_of_order`, so the media system has to remove the role itself.
- **A few guests can take most of a small server's memory with idempotency keys.** Four who kept
  making and revoking a link took over 60% of 128M in about a minute, and keys are kept for a day.
  Other people's writes still worked.
- **A guest is told `withdrawn` for a closed session,** where the ticket says `closed`. It's the open
  question in NOTES.md.

### Tried, with no bug found
- 1,200 random calls against a separate model that goes by the millisecond, comparing playlists,
  positions, gaps, links and audiences. Events were shuffled, repeated, tied and held back.
- Strangers, other calls' cursors, odd names, titles and numbers, misspelled fields, repeats under
  one key, an expired link, and tokens in the log.
- A grant racing an ejection, a link racing a revocation, a kill while busy, a second server on the
  same data, and a journal cut short.
- 100,000 events in 1 and in 2,000 rooms. The slowest playlist took 1.7 s, and gaps 0.2 s.
- Revoking links and tokens with memory full.

Not tried: a full disk, and a token reaching its 30 days.
