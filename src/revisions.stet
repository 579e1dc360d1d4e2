// The routes that revise a property's map, and show what each revision did.
import error
import json { Json }
import time
import server/http { Created, Reply, Request, Response, Staff }
import server/verbs { Verbs }
import ./access { Steward }
import ./days
import ./grid { Spot }
import ./land { max_cells, BadRevision, Feature, Mapping, Proposal, Terrain }
import ./paging { Paging }
import ./properties { MappedCells, PropertyView }
import ./room
import ./state { database, Reason, Revision, Stamp, Taken }

pub fn add_routes(edit router: http.Router<Text>) {
  router.read("GET /properties/:id/revisions", list)
  router.read("GET /revisions/:id", show)

  // This may replace a whole map, and looks through all that's stored for the same land.
  router.with(http.Options { max_body: 6_000_000, cpu: 10s }, group => {
    group.write("POST /properties/:id/revisions", revise)
  })
}

data RevisionView is Json {
  id: Text,
  property: Text,
  by: Text,
  at: Moment,
  reason: Text,
  added: Int,
  changed: Int,
  released: Int,
}

fn view(id: Str, revision: Revision) -> RevisionView {
  Revision { property, by, at, reason, changes, .. } = revision
  added = changes.count((_, change) => change.before is none)
  released = changes.count((_, change) => change.after is none)
  RevisionView {
    id,
    property,
    by,
    at,
    reason,
    added,
    changed: changes.size - added - released,
    released,
  }
}

data RevisionList { revisions: List<RevisionView>, next: Text? }
RevisionList is Json { writes_null = true }

fn list(_: Steward, request: Request, id: Str, paging: Paging) -> RevisionList {
  database.read(request, state => {
    _ = error.found(state.properties.get(id))
    page = state.revisions_of(id).page(paging.from, paging.limit, view)
    RevisionList { revisions: page.items, next: page.next }
  })
}

data MappingView { feature: Feature, terrain: Terrain, needs_foot: Bool, monitored_from: time.Date }

fn view_of_side(side: Mapping?) -> MappingView? {
  Mapping { feature, terrain, needs_foot, monitored_from } = try side
  MappingView { feature, terrain, needs_foot, monitored_from: days.date_of(monitored_from) }
}

data ChangeView { column: Int, row: Int, before: MappingView?, after: MappingView? }
ChangeView is Json { writes_null = true }

data RevisionDetails is Json { revision: RevisionView, changes: List<ChangeView> }

fn show(_: Steward, request: Request, id: Str) -> RevisionDetails {
  database.read(request, state => {
    revision = error.found(state.revisions.get(id))
    changes = revision.changes.map((spot, change) => ChangeView {
      column: spot.column,
      row: spot.row,
      before: view_of_side(change.before),
      after: view_of_side(change.after),
    })

    RevisionDetails {
      revision: view(id, revision),
      changes: changes.sorted_by(it => (it.column, it.row)),
    }
  })
}

type ReleasedCells = List<Spot> where it.size <= max_cells

data NewRevision is Json {
  reason: Reason,
  cells: MappedCells = [],
  release: ReleasedCells = [],
  monitored_from: time.Date?,
}

data Revised is Json { revision: RevisionView, property: PropertyView }

fn revise(caller: Staff<Text>, request: Request, id: Str, new: NewRevision) -> Response {
  room.write(request, caller, (state, tx) => {
    today = days.today(tx.now)
    _ = error.found(state.properties.get(id)).land()  // 404 and 409 come before a bad date's 400.
    monitored_from = match new.monitored_from {
      some(date) => some(days.past_day("monitored_from", date, tx.now))
      none => none
    }

    proposal = Proposal { cells: new.cells, release: new.release, monitored_from, today }
    stamp = Stamp(edit tx, id)
    (revision, property) = state.revise(stamp, new.reason, proposal) catch e {
      fail match e {
        BadRevision(problem) => revision_error(problem)
        Taken(taken) => taken_error(taken.spot)
        error.Error(other) => other
      }
    }

    reply = Revised {
      revision: view(stamp.record_id, revision),
      property: properties.view(id, property, today),
    }

    Created(reply).respond()
  })
}

fn revision_error(problem: BadRevision) -> error.Error {
  match problem {
    :too_early =>
      error.with_field(error.bad_request("that date is before monitoring began"), "monitored_from")
    :repeated(spot) => error.bad_request("column {spot.column}, row {spot.row} is named twice")
    :not_mapped(spot) => error.with_field(
      error.bad_request("column {spot.column}, row {spot.row} isn't in this property"),
      "release",
    )
    :no_change => error.bad_request("this revision changes nothing")
    :no_cells =>
      error.with_field(error.bad_request("a property needs at least one cell"), "release")
    :too_many_cells =>
      error.with_field(error.bad_request("a property can't have over 20,000 cells"), "cells")
  }
}

fn taken_error(spot: Spot) -> error.Error {
  error.conflict("column {spot.column}, row {spot.row} is in another parcel", code: "taken")
}
