# Reviews

## 2027-01-07, of b76aa17

**No bug was found.** All of this was tried on the built server:

- 6,000 random walks, flights, withdrawals, revisions, divisions and changes of terms or season, on 120
  maps, with kills between. Credit, dates, patches, deadlines and paged lists matched a separate model.
- Malformed and partial seasons, dates from 1900 to 9999, odd text, and bad cursors.
- Strangers, waiting people, admins changing each other's roles, and a restart that names a shut-out one.
- Repeated `Idempotency-Key`s: at once, by another person, and after a division or a kill. Reports that
  race the daily limit, walks that race revisions, and a kill among eight writers.
- Data from the build before revisions, which read back the same. A journal that's cut short, altered
  or missing one of its files stops the start, and so does a second server on the same data.
- The largest requests. The slowest walk took 4 s, and twelve at once took 17 s without holding up
  other writes. Listing 200 full maps took 0.2 s, and a withdrawal across 200 full parcels took 2 s.

### For the owner to decide

Each of these follows the rules as they're written, but could hurt a user.

1. **A closed season doesn't give the nearest open day, as its ticket asked.** This is the open question
   in NOTES.md, and a long season makes it stark. With 10-01 to 03-31, a 180-day interval and a walk
   dated 2026-10-01, the cell is due 2027-03-30. The ticket's words give 2027-04-01. The server gives
   2026-09-30, which is before that walk, so a property with nothing overdue is listed as months late.
2. **A map in the wrong place can't be removed once it has a visit.** A `grid` with no `origin` is put
   at (0, 0), which README.md doesn't say. A walk in UTM meters is then saved with no credit. Even after
   that's withdrawn, DELETE gets 409, and both a PATCH of `grid` and releasing every cell get 400. So
   the map stays in `GET /properties` for good, as would land that the trust no longer monitors.
3. **A lot line that's half moved hides overdue land.** After an overdue cell is released from one
   parcel, no list counts it until staff add it to the other, and nothing reminds them. A walk over it
   that's reported meanwhile never counts for it.
4. **A change of intervals leaves no record that staff can see.** One PATCH to 36,600 days cleared
   every overdue cell and moved `next_visit_by` to 2125. Unlike a revision or a withdrawal, it takes no
   reason, and no route shows who did it or what the intervals were.
5. **A stranger can join under a name that looks like a member's.** `Ada` is refused as taken, but `аda`
   with a Cyrillic first letter is accepted, and staff choose whom to let in from a list of names.
