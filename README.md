# Conserved Land Walkovers

A land trust promises to check the properties that it protects, but stewards tend to walk the same easy
paths. This HTTP service tracks when each part of a property was last seen, so that a quick visit can't
pass for a whole one. Staff map a property as grid cells, and stewards report the routes that they
walked. The service then says which patches are overdue, and when the next visit has to be.

The first example below does that job from start to finish. The [routes](#routes) come next, then the
[other jobs](#other-jobs), the [limits](#limits) and [what's proved](#whats-proved-and-whats-only-tested).

## Running it

Build the server and start it. This also makes its first admin:

    stet build
    ADMIN_NAME=ada ADMIN_PASSWORD='a long password' tmp/main

It listens on `HOST` and `PORT` (127.0.0.1:8080), and keeps its data in the folder `DATA` (data/).
Set `HOSTS` to its public names if it has any. One server holds one trust, whose stewards and staff all
see all of its properties.

## Finding what's overdue

The examples need bash, Python 3 and curl 7.82 or later. Each builds on those before it, so paste them
in order into a second shell. First log in:

    pick() { python3 -c "import json, sys; print(json.load(sys.stdin)$1)"; }
    TOKEN=$(curl -s 127.0.0.1:8080/login --json '{"name": "ada", "password": "a long password"}' | pick "['token']")
    api() { curl -s -w '\n' -H "Authorization: Bearer $TOKEN" "127.0.0.1:8080$@"; }

Map a farm with three cells in a row, which are an open boundary, some woods and a building:

    FARM=$(api /properties --json '{
      "name": "Hill Farm", "owner": "The Hills", "monitored_from": "2025-01-01",
      "grid": {"origin": {"x": 650000, "y": 4900000}, "cell_meters": 100},
      "revisit_days": {"boundary": 365, "building": 180, "interior": 730},
      "sight_meters": {"open": 100, "woods": 30, "thicket": 10},
      "cells": [
        {"column": 0, "row": 0, "feature": "boundary", "terrain": "open"},
        {"column": 1, "row": 0, "feature": "interior", "terrain": "woods", "needs_foot": false},
        {"column": 2, "row": 0, "feature": "building", "terrain": "thicket"}]}' | pick "['id']")

Report a walk along the road. It passes 50 m from each cell's center, so only the open one is credited:

    api /properties/$FARM/walks --json '{"date": "2026-11-02",
      "routes": [[{"x": 650000, "y": 4900000}, {"x": 650300, "y": 4900000}]]}'

Report a flight. Its photograph shows all three cells, but only the woods will accept a photograph:

    api /properties/$FARM/flights --json '{"date": "2026-11-03",
      "photographs": [{"west": 650000, "south": 4900000, "east": 650300, "north": 4900100}]}'

Now ask what's overdue:

    api /properties/$FARM/overdue

On 2027-01-07, the answer is:

```json
{"on": "2027-01-07", "next_visit_by": "2025-06-30", "patches": [
  {"due": "2025-06-30", "days_overdue": 556, "needs_foot": true, "cells": [{"column": 2, "row": 0}]}]}
```

Neither visit saw the building, so it has been due since 180 days after monitoring began. That day is
still the farm's deadline, `next_visit_by`, and someone has to walk there to move it.

Coordinates are whole meters east (`x`) and north (`y`) in a flat projection, such as a UTM zone,
and are within 20,000,000 of zero. `origin`, which has to be given, is the southwest corner of column 0,
row 0, and columns and rows run from -65,535 to 65,535. A cell's `feature` sets how often it has to be
seen, and its `terrain` sets how far away its center can be seen from. It needs a visit on foot unless
`needs_foot` is false.

**Stewards: a route counts as walked in a straight line from each point to the next,** however far
apart they are. If you drove part of the way, or your GPS was off, end the route there and start
another. Otherwise cells that you never saw will be credited.

## Routes

People who join are `waiting` until they're given a role: `steward`, `staff` or `admin`. Each role
may do all that the ones before it may.

| Route | Who | What it does |
|-|-|-|
| `POST /join`, `POST /login` | anyone | Takes `name` and `password`, and returns a `token` |
| `POST /logout`, `POST /password` | signed in | The second takes `old_password` and `new_password` |
| `GET /members` | staff | Lists people and their roles. `head` is true for the head admin |
| `PUT /members/:id/role` | staff | Sets the `role` of someone below the caller, up to the caller's own. The head admin is above the other admins |
| `POST /properties` | staff | Maps a property. `monitored_from` is today if it's left out |
| `GET /properties` | steward | Lists current obligations, with the earliest `next_visit_by` first |
| `GET /properties/:id` | steward | Shows its terms and deadline, or its parcels if it was divided |
| `PATCH /properties/:id` | staff | Changes `name`, `owner`, `grid`, `revisit_days`, `sight_meters` or `closed_season` |
| `DELETE /properties/:id` | staff | Removes a map that has no visits and no division, and its revisions and amendments |
| `GET /properties/:id/overdue` | steward | Lists overdue patches. `?on=DATE` looks ahead |
| `GET /properties/:id/cells` | steward | Shows each cell's `monitored_from`, and when it was last seen and is due |
| `GET /properties/:id/cells/:column/:row` | steward | Shows one cell, and the visits that were credited with it |
| `POST /properties/:id/walks` | steward | Records `routes` walked on a `date`, with any `notes` |
| `POST /properties/:id/flights` | steward | Records aerial `photographs` in the same way |
| `GET /properties/:id/visits` | steward | Lists its visits, with the newest first |
| `POST /properties/:id/revisions` | staff | Adds or changes `cells`, and lets go of those in `release`, with a `reason` |
| `GET /properties/:id/revisions` | steward | Lists its own revisions, with the last made first |
| `GET /revisions/:id` | steward | Shows a revision and its `changes`, each with `column`, `row`, `before` and `after`. A side has `feature`, `terrain`, `needs_foot` and `monitored_from` |
| `GET /properties/:id/amendments` | steward | Lists its own amendments, with the last made first |
| `POST /properties/:id/division` | staff | Divides it into `parcels`, each of which is a new property |
| `GET /visits/:id` | steward | Shows a visit's routes or photographs, and the cells credited |
| `POST /visits/:id/withdrawal` | staff | Takes back a mistaken visit's credit, with a `reason` |
| `GET /healthz` | anyone | Says that the server is up |

Lists of members, properties, visits, revisions and amendments take `limit`, and `from`, which is the
previous page's `next`. A write that repeats an `Idempotency-Key` header isn't done twice. An error has
`error` and `message`, and `field` if one is at fault.

## Other jobs

### Letting someone in

Anyone may join, but sees nothing until staff give them a role:

    BO=$(curl -s 127.0.0.1:8080/join --json '{"name": "bo", "password": "another long one"}' | pick "['id']")
    api /members/$BO/role -X PUT --json '{"role": "steward"}'

**Two members' names can look alike.** A stranger can join as `аda`, with a Cyrillic first letter, even
though `ada` is taken. So before you give someone a role, have them tell you the `id` that they got
when they joined.

### Withdrawing a visit

If a visit was reported by mistake, staff withdraw it. Here a walk to the building is sent for the
wrong farm, and then taken back:

    VISIT=$(api /properties/$FARM/walks --json '{"date": "2026-11-04",
      "routes": [[{"x": 650250, "y": 4900050}]]}' | pick "['visit']['id']")
    api /visits/$VISIT/withdrawal --json '{"reason": "This was another farm"}'

Each of its cells goes back to the latest visit that still stands, so the building is overdue again.
The visit stays in every list, marked with who withdrew it and why. A withdrawal can't be undone, but
the visit can be reported again.

### Dividing a property

When land passes to several owners, staff divide it. Each cell has to be in exactly one of two or more
parcels, and keeps its history, so the building stays overdue under its new owner:

    WEST=$(api /properties/$FARM/division --json '{"parcels": [
      {"name": "West lot", "owner": "Kim", "cells": [{"column": 0, "row": 0}, {"column": 1, "row": 0}]},
      {"name": "East lot", "owner": "Lee", "cells": [{"column": 2, "row": 0}]}]}' | pick "['parcels'][0]['id']")

**Staff: a division is final.** It can't be undone, and parcels can't be joined again or deleted.

### Revising a map

When the land changes, staff revise its map. Here a barn has gone up in the West lot's woods, a field
has been added to the south, and a road has taken its first cell:

    api /properties/$WEST/revisions --json '{"reason": "Survey of December 2026",
      "cells": [
        {"column": 1, "row": 0, "feature": "building", "terrain": "woods"},
        {"column": 1, "row": -1, "feature": "boundary", "terrain": "open"}],
      "release": [{"column": 0, "row": 0}],
      "monitored_from": "2026-12-01"}'
    api /properties/$WEST/revisions

The reply has the updated `property`, and a `revision` with `id`, `property`, `by`, `at`, `reason` and
the counts `added`, `changed` and `released`. Either list may be left out, and a revision is saved
whole or not at all.

- **A cell at a place that the property has is changed.** It keeps its visits, and its new interval
  applies at once. Leaving out `needs_foot` makes it true, so the photograph no longer dates the barn.
  It would count again if the cell stopped needing a visit on foot.
- **Any other cell is added,** and has its own `monitored_from`, which is today if that's left out.
  Until it's seen, it's due one interval after that, and no visit dated earlier is credited with it.
- **A released cell leaves the obligation.** If it's added again, to any parcel of the same original
  map, it comes back with its standing visits and its `monitored_from`. So to move a lot line, release
  the cells from one parcel and then add them to the other. Adding them first gets 409 `taken`.
- **A cell's start can move back, but never forward.** If a revision gives `monitored_from`, each of its
  `cells` that started later now starts on that day, and counts as changed, or as added if it's coming
  back. So if you forgot the date, send the cell again with it. A visit that was too early to be
  credited with the cell has to be reported again.

**While a lot line is half moved, its cells are in no list,** however overdue they are, and no visit
is credited with them. Nothing reminds you, so send the second revision right after the first.

### Closed seasons

If an owner asks that nobody come for part of each year, staff give the property a `closed_season`,
when they map it or later. The West lot's barn is due on 2025-06-30, while birds are nesting:

    api /properties/$WEST -X PATCH --json '{"closed_season": {"from": "05-01", "to": "07-15"}}'

Its `next_visit_by` is now 2025-04-30, and `GET /properties` lists it by that day. **It's always the
last open day before the season,** even if that's past, or the day after the season is nearer, since a
visit then would be late. Each cell's `due`, the patches and `overdue_count` don't change, and a visit
dated in the season is credited as usual.

Both ends are closed, and are written as `MM-DD`. If `to` is earlier than `from`, the season runs over
New Year. February 29 is closed only if it falls inside, and can't be an end. A season that would close
all 365 days of an ordinary year gets 400. A PATCH that leaves the season out keeps it, and null
removes it. Parcels start with their parent's.

### Correcting a grid

If a map is in the wrong place, or its cells are the wrong size, withdraw its visits and PATCH its
`grid`. Any part that's left out is kept. Here a meadow is mapped at the wrong origin, and then moved:

    MEADOW=$(api /properties --json '{"name": "Meadow", "owner": "Kim",
      "grid": {"origin": {"x": 0, "y": 0}, "cell_meters": 100},
      "revisit_days": {"boundary": 365, "building": 180, "interior": 730},
      "sight_meters": {"open": 100, "woods": 30, "thicket": 10},
      "cells": [{"column": 0, "row": 0, "feature": "boundary", "terrain": "open"}]}' | pick "['id']")
    api /properties/$MEADOW -X PATCH --json '{"grid": {"origin": {"x": 651000, "y": 4900000}}}'

Then report the visits again. A parcel, or a property with a visit that isn't withdrawn, gets 409
`has_history` and nothing changes, so check a map's grid before you divide it. Its cells and withdrawn
visits stay as they are, and a map with a withdrawn visit still can't be deleted.

### Amendments

Each PATCH that changes `revisit_days`, `sight_meters`, `closed_season` or `grid` is recorded as one
amendment:

    api /properties/$WEST/amendments

Each of the `amendments` has `by`, `at`, `before` and `after`, and each side shows all four whole. So
to find the walks that a wrong sight distance measured, look for those whose `reported_at` is between
two amendments. A PATCH that changes only `name` or `owner`, or nothing, records none.

A property lists only its own, also once it's divided, so look at a parcel's `parent` for earlier ones.

### Removing an admin

The head admin is the admin whom `ADMIN_NAME` named when the server last started, and `GET /members`
shows them with `head` true. Only they can change another admin's role, and nobody can change theirs.
To shut out an admin who has left, or whose password is stolen, the head admin finds their `id` in
that list and sets their role to `waiting`. Here Bo is made an admin, and then shut out:

    api /members/$BO/role -X PUT --json '{"role": "admin"}'
    api /members/$BO/role -X PUT --json '{"role": "waiting"}'

That applies from their next request, even on tokens that they already hold, and a restart doesn't
undo it. Their visits and withdrawals stay on record. Anyone whom they let in keeps their role, so
look through the list for accounts that they may have made for themselves. If a password was stolen,
have its owner join under a new name, since letting the old account back in lets the thief in too.

**If the head admin is the one who left,** whoever runs the server has to choose another:

1. Restart it with `ADMIN_NAME` set to another admin, who keeps their own password. Or set it to a
   name that no member has, with an `ADMIN_PASSWORD`, which adds a new admin. That's the safer way if
   the old head may have demoted the others.
2. Have that person check that `GET /members` shows them with `head` true.
3. The old head is now an ordinary admin, so the new one shuts them out as above.

Keep the new `ADMIN_NAME` for every later start. If it's unset, or names a member who isn't an admin,
there's no head admin until the next start. A start never changes an existing member's role or
password.

## Limits

A property may have 20,000 cells, a walk 20,000 points, a flight 5,000 photographs and a division
200 parcels. The slowest of those, the longest walk on the largest map, takes up to about 5 seconds.
If staff change the sight distances, the grid or the cells meanwhile, it's measured again, and other
writes don't wait for that.

Visits are kept for good, so a steward may report only so much in a day (UTC). Each visit counts as
500, plus its points or photographs, plus the cells that it's credited with, and one that would take
the total past 500,000 gets 429 `daily_limit`. That's twelve of the largest walks on the largest
map, or about 200 with 2,000 points each. Staff have no such limit.

### Memory

The server keeps all of its data in memory, and **the data may take half of `STET_MEMORY`.** If that's
unset, it's half of the container's limit, or of the machine's memory. Below 80M, it's whatever leaves
40M spare. A request that would go past the limit gets 507 `full`, and saves nothing. People can still
log in, read, withdraw a visit, delete a map and change a role, before and after a restart.

**To raise the limit,** restart the server with a larger `STET_MEMORY`, such as `STET_MEMORY=2G`, on a
machine that has that much. Visits are kept for good, so a full server stays full until you do.

| Each | Counts as this many bytes |
|-|-|
| Property | 4,000, plus 200 for each cell |
| Visit | 24,000, which includes room to withdraw it, plus 48 for each cell credited, 40 for each point, 100 for each route or photograph, and twice its notes |
| Revision | 4,000, plus 200 for each place that it changed, and twice its reason |
| Amendment | 4,000 |

So 400M holds about 200 flights that each show all of a 20,000-cell map, or 1,300 walks that each have
2,000 points and see 1,000 cells. Accounts, and the replies that are kept for a day for an
`Idempotency-Key`, aren't counted. But the server is also full whenever what it keeps really takes
half of its memory, and then nobody can join.

### Older data

Data from an earlier release opens as it is, with no revisions, seasons or amendments if that release had
none. **Make a backup before you upgrade,** since going back takes one. Older data may be over the limit
on memory, and the server is then full. If it's near three quarters of the memory, large reads get 503
until you raise that.

## What's proved, and what's only tested

A trust can rely on these, which are proved of the saved data for every route, including any that's
added later:

- **A visit counts only for what it saw.** It's credited with exactly the cells that it shows and that
  were being monitored on its date.
- **A cell was last seen on its latest visit that still stands.** If it needs a visit on foot, only
  walks count, so no photograph ever satisfies it. That holds through any revisions, divisions and
  withdrawals.
- **A division loses nothing, and gives nobody more time.** Each cell goes to exactly one parcel, with
  the same `last_seen`, `monitored_from` and `due`.
- **The record isn't rewritten.** A visit is never removed or changed, except to withdraw it once. A
  property's cells change only with a revision that records exactly what changed, and its grid,
  intervals, sight distances and season only with such an amendment. Those records never change, and go
  only with their map. Only a map with no visits and no division is ever deleted.

It's also proved, for every map, that **the deadline is never after a cell is due,** and that the
patches have every overdue cell and no others.

**Everything between a request and those rules is only tested.** That includes reading the request,
who may send it and writing the reply. So is what happens in a crash, when requests overlap, and when
the memory is full.

### What else is proved

- A walk shows exactly the cells whose centers are within their terrain's sight distance of some point
  along one of its routes. A flight shows exactly those that are wholly inside one photograph and don't
  need a visit on foot. Both go by the cells, grid and sight distances that stand when the visit is saved.
- A cell is due one interval after it was last seen, or after its `monitored_from` if it hasn't been,
  and is overdue on exactly the days after that. A patch is due when its earliest cell was, and needs a
  visit on foot exactly if one of its cells does.
- The deadline is the latest day that's neither in the closed season nor after any cell is due. A season
  leaves a day of an ordinary year open, and changes no cell's dates and no visit's credit.
- No cell is in two current parcels of the same original map, and nothing moves a cell's
  `monitored_from` later, even if it's released and added again.
- A grid changes only on an original map whose visits have all been withdrawn.
- Each change saves what it's given, and the rules refuse it only for a reason that this page or
  NOTES.md gives. Parcels start with their parent's *terms*, which are its intervals, sight distances
  and season.
- A visit, a withdrawal, a revision or a division changes no property's name, owner, grid or terms. A new
  grid or new terms change no visit and no `last_seen`. Deleting a map removes only it and its records.
- Once someone is an admin, only the head admin can change their role, and nobody changes the head
  admin's. The member whom `ADMIN_NAME` names at a start is head admin exactly if they're an admin then.

### Where the proofs stop

- A request that these rules accept can still be refused: for who sent it, a date in the future, a bad
  field, a limit on size, the daily limit, a full server, one of the checks below or a panic. It then
  saves nothing.
- They trust the store to keep its tables and indexes, and to save them. They trust the accounts
  library to say who is calling, and to change a role only through its `set_role`.
- They assume that data saved by an earlier version kept these rules. Nothing checks that at a start.

### What's checked, but not proved

Every save checks that only staff change an obligation or withdraw a visit, and that only people who are
let in report one. It checks that no visit is dated in the future, that a steward keeps to the daily
limit, that a parcel is listed by its parent's division, and that a new revision or amendment comes first
in its property's list. It also checks the rows that it changed against the proved rules, though it
doesn't measure routes or photographs again.

The compiler checks that only the account routes admit people who haven't been let in, that a head admin
is chosen only at the start, and that no visit is measured while other writers wait. It also checks that
every change to a property or its records goes through the limit on memory, except a withdrawal and a
deletion.

### What's only tested

- Each route passes on what it was sent, and reports the right answer. To test that, the server is
  compared with a plain model after generated visits, withdrawals, revisions, divisions, amendments and
  restarts.
- The right cells go together in a patch, each list is in order, a revision's counts are right, and a
  parcel or a cell lists the right visits.
- A PATCH reads and merges a season or a grid rightly, no valid season is refused, and the search for an
  open day ends within a year.
- A revision takes the right day for today, and its `monitored_from` isn't in the future.
- Each route needs the role that's listed for it, and no reply tells an outsider what's been mapped,
  visited or divided.
- `ADMIN_NAME` finds the right member, and a start changes nobody's role or password. The head admin can
  give another admin any role, and other roles are given only as the list of routes says.
- Someone who has been shut out sees and changes no property, even by a retry or after a restart.
- A full server still works after a restart. test/memory.stet tries that with each kind of data, along
  with slow/memory.stet, which is run by hand.
- A withdrawal's work grows only in proportion to what's stored for that land.
