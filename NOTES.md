# Notes

## Open questions
SPEC.md is a short brief, so these were decided without the owner.

- **Are coordinates in meters good enough?** Routes are whole meters east and north in the map's own
  projection, such as a UTM zone. A client converts from latitude and longitude.
- **How much of a cell has to be in sight?** Its center. The distance is that of the cell's own
  terrain, and what lies between it and the steward isn't considered.
- **Should a long gap between two points of a route count as walked?** It does, as a straight line.
  A steward who drove, or whose GPS was off, has to send separate routes.
- **When is a cell that has never been seen due?** One interval after monitoring began, and not at once.
- **Does one server hold several trusts?** No. All of its stewards and staff see all of its properties.

## What must always hold
1. A visit refreshes only the cells that it covers, so a quick walk can't put off the rest.
2. An aerial photograph never satisfies a cell that needs a visit on foot.
3. A property's deadline is never later than the day that any of its cells is due, and every overdue
   cell is reported.
4. Dividing a property puts every cell in exactly one new parcel, with its history intact, and gives
   nobody more time.
5. A recorded visit is never lost or rewritten.
6. Only staff set or change an obligation, and nobody sees a property until staff let them in.
