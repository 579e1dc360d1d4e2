# Conserved Land Walkovers

An HTTP service that tracks when each part of a protected property was last seen. Staff map a
property as grid cells, stewards report the routes that they walked, and it says which patches are
overdue and when the next visit has to be. One server belongs to one land trust.

## Running it

    stet build
    ADMIN_NAME=ada ADMIN_PASSWORD='a long password' tmp/main

It listens on `HOST` and `PORT` (127.0.0.1:8080), and keeps its data in the folder `DATA` (data/).
Set `HOSTS` to its public names if it has any. In another shell:

    field() { python3 -c "import json, sys; print(json.load(sys.stdin)['$1'])"; }
    TOKEN=$(curl -s 127.0.0.1:8080/login --json '{"name": "ada", "password": "a long password"}' | field token)
    api() { curl -s -H "Authorization: Bearer $TOKEN" "127.0.0.1:8080$@"; }

    FARM=$(api /properties --json '{
      "name": "Hill Farm", "owner": "The Hills", "monitored_from": "2025-01-01",
      "grid": {"origin": {"x": 650000, "y": 4900000}, "cell_meters": 100},
      "revisit_days": {"boundary": 365, "building": 180, "interior": 730},
      "sight_meters": {"open": 100, "woods": 30, "thicket": 10},
      "cells": [
        {"column": 0, "row": 0, "feature": "boundary", "terrain": "open"},
        {"column": 1, "row": 0, "feature": "interior", "terrain": "woods", "needs_foot": false},
        {"column": 2, "row": 0, "feature": "building", "terrain": "thicket"}]}' | field id)

    # The road passes 50 m from each cell's center, so only the open one is credited.
    api /properties/$FARM/walks --json '{"date": "2026-11-02",
      "routes": [[{"x": 650000, "y": 4900000}, {"x": 650300, "y": 4900000}]]}'

    # The photograph shows all three, but only the woods will accept it.
    api /properties/$FARM/flights --json '{"date": "2026-11-03",
      "photographs": [{"west": 650000, "south": 4900000, "east": 650300, "north": 4900100}]}'

    # So the building is still overdue, and stays so under its new owner.
    api /properties/$FARM/overdue
    api /properties/$FARM/division --json '{"parcels": [
      {"name": "West lot", "owner": "Kim", "cells": [{"column": 0, "row": 0}, {"column": 1, "row": 0}]},
      {"name": "East lot", "owner": "Lee", "cells": [{"column": 2, "row": 0}]}]}'

Coordinates are whole meters east (`x`) and north (`y`) in a flat projection, such as a UTM zone.
`origin` is the southwest corner of column 0, row 0. A cell's `feature` sets how often it has to be
seen, and its `terrain` sets how far away its center can be seen from. It needs a visit on foot
unless `needs_foot` is false.

## Routes

People who join are `waiting` until they're given a role: `steward`, `staff` or `admin`. Each role
may do all that the ones before it may.

| Route | Who | What it does |
|-|-|-|
| `POST /join`, `POST /login` | anyone | Takes `name` and `password`, and returns a `token` |
| `POST /logout`, `POST /password` | signed in | The second takes `old_password` and `new_password` |
| `GET /members` | staff | Lists people and their roles |
| `PUT /members/:id/role` | staff | Sets the `role` of someone below the caller, up to the caller's own |
| `POST /properties` | staff | Maps a property. `monitored_from` is today if it's left out |
| `GET /properties` | steward | Lists current obligations, with the earliest `next_visit_by` first |
| `GET /properties/:id` | steward | Shows its terms and deadline, or its parcels if it was divided |
| `PATCH /properties/:id` | staff | Changes `name`, `owner`, `revisit_days` or `sight_meters` |
| `DELETE /properties/:id` | staff | Removes a map that has no visits and no division |
| `GET /properties/:id/overdue` | steward | Lists overdue patches. `?on=DATE` looks ahead |
| `GET /properties/:id/cells` | steward | Shows when each cell was last seen, and is due |
| `GET /properties/:id/cells/:column/:row` | steward | Shows one cell, and the visits that were credited with it |
| `POST /properties/:id/walks` | steward | Records `routes` walked on a `date`, with any `notes` |
| `POST /properties/:id/flights` | steward | Records aerial `photographs` in the same way |
| `GET /properties/:id/visits` | steward | Lists its visits, with the newest first |
| `POST /properties/:id/division` | staff | Divides it into `parcels`, each of which is a new property |
| `GET /visits/:id` | steward | Shows a visit's routes or photographs, and the cells credited |
| `POST /visits/:id/withdrawal` | staff | Takes back a mistaken visit's credit, with a `reason` |
| `GET /healthz` | anyone | Says that the server is up |

Lists of members, properties and visits take `limit`, and `from`, which is the previous page's `next`.
A write that repeats an `Idempotency-Key` header isn't done twice. An error has `error` and `message`,
and `field` if one is at fault.

A property may have 20,000 cells, a walk 20,000 points, a flight 5,000 photographs and a division 200
parcels. The slowest of those, the longest walk on the largest map, takes about 2 seconds.

## What's proved

These are proved of the functions in src/land.stet, src/sight.stet and src/grid.stet, for every input.

- A walk is credited with exactly the cells whose centers are within their terrain's sight distance
  of some point along one of its routes.
- A flight is credited with exactly the cells that are wholly inside one photograph and don't need a
  visit on foot.
- Recording a visit changes only the cells that it's credited with, and each keeps its latest date.
- A cell is due one interval after it was last seen, and is overdue on exactly the days after that. A
  property's deadline is the earliest day that any of its cells is due.
- A division is accepted exactly when it names two or more parcels, none empty, that share out all of
  the property's cells and no others. Each cell is then in exactly one, with the same last-seen date
  and the same due date.
- Withdrawing a visit sets each of its cells to the latest of the other visits, and changes no other
  cell. Finding those visits, and the parcels that now have the cells, is only tested.

**Checked on every save** (src/state.stet): only staff change an obligation, a visit is never removed
or rewritten, a cell's date moves only for a visit that was credited with it, and the parcels that
are saved have each cell once and unchanged.

**Only tested:** that the routes call those functions and report their answers, grouping cells into
patches, listing a cell's visits across divisions, who may read what, and what happens in a crash or
when requests overlap.
