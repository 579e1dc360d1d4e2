# Notes

## Open questions
There are none.

## What must always hold
1. A visit refreshes only the cells that it covers, so a quick walk can't put off the rest.
2. An aerial photograph never satisfies a cell that needs a visit on foot. However a map is revised,
   no flight dates such a cell.
3. A property's deadline, `next_visit_by`, is never later than the day that any of its cells is due,
   and every overdue cell is reported.
4. Dividing a property puts every cell in exactly one new parcel, with its history intact, and gives
   nobody more time.
5. A recorded visit is never lost or rewritten.
6. Only staff set or change an obligation, and nobody sees a property until staff let them in.
7. A cell's date is that of the latest visit that was credited with it and hasn't been withdrawn. If
   it needs a visit on foot, only walks count.
8. A steward stores only so much in a day, so that one can't quickly use up everyone's room.
9. Only the head admin can lower an admin's role, and no request can lower the head admin's.
10. Someone who has been shut out sees and changes no property, whatever role they had, and a restart
    doesn't let them back in.
11. A property's cells are always those that it started with, plus its recorded revisions in order,
    and no revision is ever rewritten.
12. No cell is in two parcels, and nothing moves a cell's `monitored_from` later, not even releasing it
    and adding it back.
13. `next_visit_by` is never a day in the property's closed season.
14. A closed season changes no cell's dates and no visit's credit.
15. Whatever the server has accepted, it can serve after a restart with the same memory. When it's
    full, people can still log in, read, withdraw a visit and shut someone out.
16. A property's intervals, sight distances, season and grid change only along with an amendment that
    records it, and no amendment is ever rewritten.
17. A parcel's grid never changes, and nor does that of a map with a visit that isn't withdrawn.

## Other rules
- One server holds one trust. All of its stewards and staff see all of its properties.
- Coordinates are whole meters in the map's own projection, so a client converts from latitude and
  longitude.
- Columns and rows run from -65,535 to 65,535, so land may be west or south of the origin.
- A walk sees a cell when its center is in sight. The distance is that of the cell's own terrain, and
  what lies between it and the steward isn't considered.
- A route is walked in straight lines between its points, however far apart they are.
- Each cell has its own `monitored_from`, which is the property's unless a revision added it. Until
  it's seen, it's due one interval after that, and a visit dated earlier isn't credited with it.
- A map with no visits and no division can be deleted, and its revisions and amendments go with it.
- A PATCH that would change the grid gets 409 `has_history` even if its property's standing visits were
  credited with no cells. One that gives the grid as it is doesn't, and a bad field's 400 comes first.
- A revision's `monitored_from` can't be before the property's own, or in the future, which is judged
  as for a visit's date. A bad one gets 400 even if no cell would take it. If it's left out, no start
  moves, and a new cell starts today, or on the property's own day if that's ahead of UTC.
- A revision ignores a cell that's already exactly so, and whose start it doesn't move back. It gets
  400 if it names a place twice, releases a cell that the property lacks, changes nothing, or would
  leave no cells or over 20,000. Only one with none of those faults gets 409 `taken`, for adding a cell
  that another current parcel of the same original map has.
- A changed cell keeps its visits and its place in the list of cells, and its new feature's interval
  applies at once. Added cells go at the end of that list.
- Flights that were credited with a cell stay in its history while it needs a visit on foot, and count
  again if it stops needing one.
- Recorded visits never gain or lose credit. A new one is credited by the map and grid as they stand
  when it's saved, even if they changed while it was being measured.
- A released cell that's added again, to any parcel of the same original map, comes back with its
  standing visits and the `monitored_from` that it had, unless the request gives an earlier one.
- A property lists only its own revisions and amendments, also once it's divided.
- A full server gives 507 only to a request that it would otherwise have accepted, apart from joining.
  A repeat of one that it did accept still gets its first reply. While it's past its limit, as older
  data may be, even a PATCH that adds nothing gets 507.
- A steward's daily limit is the one that README.md gives, and staff have none.
- "Today" is the date in UTC. A visit's date may be ahead of that, if it has begun in some time zone.
- A visit can't be dated before its property's `monitored_from`, so set that early enough to enter old
  records.
- A visit that's credited with no cells is still recorded.
- A photograph has to show the whole of a cell. Two that each show half don't add up.
- A patch is overdue cells that touch at a side or a corner. It's due when its earliest cell was, and
  needs a visit on foot if any of its cells does.
- `?on=` refuses a date in the past.
- A property may have one closed season, which comes every year and includes both of its ends. It runs
  over New Year if `to` is earlier than `from`. February 29 is closed only if it falls inside, and
  can't be an end. A season that would close all 365 days of an ordinary year gets 400.
- If the first day that a cell is due is closed, `next_visit_by` is the last open day before it, even
  if that's past, or before the latest visit or `monitored_from`. Properties are listed by that day.
- A PATCH that gives one end of a season keeps the other, as it does with intervals, and gets 400 if
  there's no season to take it from.
- A parcel starts with its parent's grid, intervals, sight distances, closed season and
  `monitored_from`, and each cell keeps its own. Its cells needn't touch, and it can be divided again.
- A visit counts for one property. A walk that crosses two parcels is reported to each.
- A divided property gets 409 `divided` for anything about its cells. A visit from before the division
  that's reported after it goes to the parcels.
- A parcel lists its own visits, and any others that were credited with a cell that it has now. A
  divided property lists only its own.
- New intervals and seasons apply at once. New sight distances apply only to walks that are saved
  afterward, including one that was being measured when they changed.
- A withdrawn visit stays in every list, marked with who withdrew it and why. That can't be undone,
  but the visit can be reported again. It still counts toward its steward's daily limit.
- Joining needs no invitation. Staff check who an account belongs to before they let it in, and a
  forgotten password needs a new account.
- Accounts aren't deleted. To shut someone out, a person above them sets their role to `waiting`, and
  for an admin that's the head admin. It applies from their next request, on the tokens that they
  already hold. Their visits and withdrawals stay on record under their name, and the people whom
  they let in keep their roles.
- The head admin is the member whom `ADMIN_NAME` named at the latest start, matched as at a login, if
  they were an admin once it had started. Otherwise there's none until the next start. No request
  makes anyone head admin, and a start never changes an existing member's role or password.
- The head admin may give any other admin any role. An ordinary admin who tries gets 403 `outranked`,
  as does anyone who tries to change their own role or the head admin's. Stewards and waiting people
  can't use that route at all, so they get 403 `forbidden` whoever they name.
- The head admin's role is shown as `admin`. Only `GET /members` has `head`.
