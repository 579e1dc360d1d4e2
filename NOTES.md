# Notes

## Open questions
SPEC.md is a short brief, so these were decided without the owner.

- **How should an admin be removed?** Nobody can change an admin's role, not even a new admin from
  `ADMIN_NAME`, so one who leaves the trust keeps full access. Admins could be allowed to demote each
  other, but then one stolen password could shut out the rest. Until then, give people `staff`.
- **Should people need an invitation to join?** Anyone can make 600 waiting accounts an hour from one
  address, under any free name, and they stay in the list of members. Staff have to check who an
  account belongs to before they let it in. A forgotten password needs a new account.
- **Are coordinates in meters good enough?** Routes are whole meters east and north in the map's own
  projection, such as a UTM zone. A client converts from latitude and longitude.
- **How much of a cell has to be in sight?** Its center. The distance is that of the cell's own
  terrain, and what lies between it and the steward isn't considered.
- **Should a long gap between two points of a route count as walked?** It does, as a straight line.
  A steward who drove, or whose GPS was off, has to send separate routes.
- **When is a cell that has never been seen due?** One interval after monitoring began, and not at once.
- **Should staff be able to remap cells, as when a barn is built?** They can't yet. A map can be
  deleted and drawn again until its first visit or division.
- **Is a steward's daily limit right?** README.md gives it. Without one, a steward could fill the
  server in seconds, and no visit can be removed to make room. Staff are trusted to have none.
- **Does one server hold several trusts?** No. All of its stewards and staff see all of its properties.

## What must always hold
1. A visit refreshes only the cells that it covers, so a quick walk can't put off the rest.
2. An aerial photograph never satisfies a cell that needs a visit on foot.
3. A property's deadline is never later than the day that any of its cells is due, and every overdue
   cell is reported.
4. Dividing a property puts every cell in exactly one new parcel, with its history intact, and gives
   nobody more time.
5. A recorded visit is never lost or rewritten.
6. Only staff set or change an obligation, and nobody sees a property until staff let them in.
7. A cell's date is that of the latest visit that was credited with it and hasn't been withdrawn.
8. A steward stores only so much in a day, so that one can't quickly use up everyone's room.

## Other rules
- "Today" is the date in UTC. A visit's date may be ahead of that, if it has begun in some time zone.
- A visit can't be dated before `monitored_from`, so set that early enough to enter old records.
- A visit that's credited with no cells is still recorded.
- A photograph has to show the whole of a cell. Two that each show half don't add up.
- A patch is overdue cells that touch at a side or a corner. It's due when its earliest cell was, and
  needs a visit on foot if any of its cells does.
- `?on=` refuses a date in the past.
- A parcel starts with its parent's grid, intervals, sight distances and `monitored_from`. Its cells
  needn't touch, and it can be divided again.
- A visit counts for one property. A walk that crosses two parcels is reported to each.
- A divided property gets 409 `divided` for anything about its cells. A visit from before the division
  that's reported after it goes to the parcels.
- A parcel lists its own visits, and earlier ones that were credited with any of its cells. A divided
  property lists only its own.
- New intervals apply at once. New sight distances apply only to walks that are saved afterward,
  including one that was being measured when they changed.
- A withdrawn visit stays in every list, marked with who withdrew it and why. That can't be undone,
  but the visit can be reported again. It still counts toward its steward's daily limit.
- Accounts aren't deleted. To shut out a steward or one of the staff, someone above them sets their
  role to `waiting`. That doesn't affect the people whom they let in.
