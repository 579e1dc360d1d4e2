# Notes

## Open questions
There are none.

## What must always hold
1. A visit refreshes only the cells that it covers, so a quick walk can't put off the rest.
2. A cell's date is that of the latest visit that was credited with it and hasn't been withdrawn. If it
   needs a visit on foot, only walks count, so no photograph satisfies it, however its map is revised.
3. A property's deadline, `next_visit_by`, is never later than the day that any of its cells is due, and
   never in its closed season. Every overdue cell is reported.
4. A closed season changes no cell's dates and no visit's credit.
5. Dividing a property puts every cell in exactly one new parcel, with its history intact, and no cell is
   ever in two parcels.
6. A division gives nobody more time, and nothing moves a cell's `monitored_from` later, not even
   releasing it and adding it back.
7. A recorded visit is never lost or rewritten, and never gains or loses credit.
8. A property's cells are always those that it started with, plus its recorded revisions in order, and no
   revision is ever rewritten.
9. A property's intervals, sight distances, season and grid change only along with an amendment that
   records it, and no amendment is ever rewritten.
10. A parcel's grid never changes, and nor does that of a map with a visit that isn't withdrawn.
11. Only staff set or change an obligation.
12. Nobody sees or changes a property until staff let them in, or once they've been shut out, whatever
    role they had. A restart doesn't let them back in.
13. Only the head admin can lower an admin's role. No request can lower the head admin's, or make anyone
    head admin.
14. A steward stores only so much in a day, so that one can't quickly use up everyone's room.
15. Whatever the server has accepted, it can serve after a restart with the same memory. When it's full,
    people can still log in, read, withdraw a visit and shut someone out.

## Other rules
These are the ones that neither SPEC.md nor README.md gives.

### Maps and deadlines
- A map needs at least one cell, and can't list one twice. Its cells have its `monitored_from`.
- A name or an owner has 1 to 400 bytes. Notes and reasons have at most 10,000, and only notes may be
  blank.
- "Today" is the date in UTC. A visit's date or a `monitored_from` may be ahead of that only if it has
  begun in some time zone.
- A patch is overdue cells that touch at a side or a corner.
- `?on=` refuses a date in the past.
- New intervals and seasons apply at once.
- A PATCH that gives one end of a season keeps the other, as it does with intervals, and gets 400 if
  there's no season to take it from.
- A PATCH that would change the grid gets 409 `has_history` even if its property's standing visits were
  credited with no cells. One that gives the grid as it is doesn't, and a bad field's 400 comes first.

### Visits
- What lies between a steward and a cell doesn't affect whether they see it.
- A visit can't be dated before its property's `monitored_from`, so set that early enough to enter old
  records.
- A visit that's credited with no cells is still recorded.
- A visit counts for one property. A walk that crosses two parcels is reported to each.
- A withdrawn visit still counts toward its steward's daily limit.

### Revisions
- A revision's `monitored_from` can't be before the property's own, or in the future. A bad one gets 400
  even if no cell would take it. If it's left out, no start moves, and a new cell starts today, or on the
  property's own day if that's ahead of UTC.
- A revision ignores a cell that's already exactly so, and whose start it doesn't move back. It gets
  400 if it names a place twice, releases a cell that the property lacks, changes nothing, or would
  leave no cells or over 20,000. Only one with none of those faults gets 409 `taken`.
- A changed cell keeps its place in the list of cells, and added cells go at the end.
- Flights that were credited with a cell stay in its history while it needs a visit on foot.

### Parcels
- A parcel needs at least one cell, and gets a cell once even if it lists it twice. Its cells needn't
  touch, and it can be divided again. It has its parent's grid and `monitored_from`.
- A divided property gets 409 `divided` for a PATCH, and for anything about its cells. A visit from
  before the division that's reported after it goes to the parcels.
- A parcel lists its own visits, and any others that were credited with a cell that it has now. A
  divided property lists only its own visits and revisions.

### People
- Accounts aren't deleted, and a forgotten password needs a new one.
- `ADMIN_NAME` is matched as a name is at a login.
- An ordinary admin who tries to change another admin's role gets 403 `outranked`, as does anyone who
  tries to change their own role or the head admin's. Stewards and waiting people can't use that route at
  all, so they get 403 `forbidden` whoever they name.
- The head admin's role is shown as `admin`. Only `GET /members` has `head`.

### A full server
- It gives 507 only to a request that it would otherwise have accepted, apart from joining. A repeat of
  one that it did accept still gets its first reply. While it's past its limit, as older data may be,
  even a PATCH that adds nothing gets 507.
