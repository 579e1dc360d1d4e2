# Reviews

## 2027-01-07, of b76aa17

**No bug was found.** All of this was tried on the built server:

- 6,000 random walks, flights, withdrawals, revisions, divisions and changes of terms or season, on 120
  maps, with kills between. Credit, dates, patches, deadlines and paged lists matched a separate model.
- Malformed and partial seasons, dates from 1900 to 9999, odd text, and bad cursors.
- Strangers, waiting people, admins changing each other's roles, and a restart that names a shut-out one.
- Repeated `Idempotency-Key`s: at once, by another person, and after a division or a kill. Reports that
  race the daily limit, walks that race revisions, and a kill among eight writers.
- Data from the build before revisions, which read back the same. A journal that's cut short, altered
  or missing one of its files stops the start, and so does a second server on the same data.
- The largest requests. The slowest walk took 4 s, and twelve at once took 17 s without holding up
  other writes. Listing 200 full maps took 0.2 s, and a withdrawal across 200 full parcels took 2 s.

### For the owner to decide

Each of these follows the rules as they're written, but could hurt a user.

1. **A closed season doesn't give the nearest open day, as its ticket asked.** This is the open question
   in NOTES.md, and a long season makes it stark. With 10-01 to 03-31, a 180-day interval and a walk
   dated 2026-10-01, the cell is due 2027-03-30. The ticket's words give 2027-04-01. The server gives
   2026-09-30, which is before that walk, so a property with nothing overdue is listed as months late.
2. **A map in the wrong place can't be removed once it has a visit.** A `grid` with no `origin` is put
   at (0, 0), which README.md doesn't say. A walk in UTM meters is then saved with no credit. Even after
   that's withdrawn, DELETE gets 409, and both a PATCH of `grid` and releasing every cell get 400. So
   the map stays in `GET /properties` for good, as would land that the trust no longer monitors.
3. **A lot line that's half moved hides overdue land.** After an overdue cell is released from one
   parcel, no list counts it until staff add it to the other, and nothing reminds them. A walk over it
   that's reported meanwhile never counts for it.
4. **A change of intervals leaves no record that staff can see.** One PATCH to 36,600 days cleared
   every overdue cell and moved `next_visit_by` to 2125. Unlike a revision or a withdrawal, it takes no
   reason, and no route shows who did it or what the intervals were.
5. **A stranger can join under a name that looks like a member's.** `Ada` is refused as taken, but `аda`
   with a Cyrillic first letter is accepted, and staff choose whom to let in from a list of names.

## 2027-01-07, of 0113cad

**No bug was found, though point 6 comes close.** This looked where the review above didn't, on the
built server:

- A long history: 3,000 flights of 10,000 cells each. The other parcel's visits were listed in 0.2 s, a
  withdrawal or a revision took under 1 s, and a restart 4 s. Sparse and diagonal full maps were as quick
  as solid ones.
- Running out of room. With memory full, staff could still log in, withdraw, delete and shut someone
  out. With files unable to grow, writes got 507 and nothing acknowledged was lost.
- 15 kills among 3,700 walks on a full map, with the data folder reached through a link. None was lost.
- Data from the first release (9fa680c), with divisions and withdrawals. 723 replies read back the same,
  apart from the new fields. That release then refused the upgraded data, and left it unharmed.
- Requests whose bodies were held back until their senders had been demoted, shut out or logged out.
  All were refused. Guessing a password was slowed, and didn't lock its owner out.
- Starts with `ADMIN_NAME` or `ADMIN_PASSWORD` missing, empty, padded or in another Unicode form.
- Duplicate, misspelled, null and deeply nested JSON fields, and odd numbers in bodies and paths.
- README.md's example commands, from the first login to the closed season, run as they're written.

### For the owner to decide

Points 1 to 5 above still stand.

6. **A server that's working can be unusable after a restart, once its data passes half of its memory.**
   With `STET_MEMORY=400M`, map 200 by 100 cells of 10 m with `needs_foot` false, and have staff report
   flights whose one photograph shows them all.
   - After 420 flights, nothing has been refused, and logins, reads and walks all work. After a clean stop
     and start, logins and reads get 503 and a walk gets 500, while `/healthz` says 200. Neither waiting
     30 s nor restarting again helps.
   - After 480, writes begin to get 507, and the next start exits with "the loaded data leaves no room to
     serve requests". With 1G, that happened after 1,362.

   Nothing was lost, and `STET_MEMORY=600M` brought both back. Filling memory with small walks didn't
   cause it. It isn't counted as a bug, since it's the server library holding off callers, past the half
   of memory that its manual allows, and the log warned of that at flight 304. But visits can never be
   removed, so the data only grows, and README.md says nothing about memory.
7. **A cell's `monitored_from` can't be corrected.** Add land by a revision and forget that field, and the
   cell starts today for good. Sending it again with 2020-01-01 gets 400, "this revision changes nothing",
   and releasing it and adding it back gets 201 but keeps today. So land that has gone unseen since 2020
   isn't due until 2029, and a walk over it dated 2026 is saved with no credit.
8. **A mistaken division can't be undone, and parcels can't be joined again.** Deleting the parent or a
   parcel gets 409, and moving all of a parcel's cells to its neighbor gets 400 for the last one. So a
   parcel that shouldn't exist, or that its neighbor has bought, stays a separate obligation.
9. **A wrong sight distance leaves credit that's hard to trace.** With `open` at 10,000 m, a walk of one
   point was credited with all 20,000 cells. Correcting it to 100 m left none of them overdue, as NOTES.md
   says, and no visit shows the distances that it was measured by. Staff have to guess which to withdraw.
