// The routes that map, show and correct a property.
import error
import json { Json }
import time
import server/http { Created, Reply, Request, Response, Staff }
import server/verbs { Verbs }
import ./access { Steward }
import ./days { Day }
import ./paging { Paging }
import ./grid { Grid }
import ./land { max_cells, BadMap, Land, MappedCell, RevisitDays, Setup, SightMeters, Terms }
import ./room
import ./seasons { Season }
import ./state { database, Division, Name, Property, Stamp }

pub fn add_routes(edit router: http.Router<Text>) {
  router.read("GET /properties", list)
  router.read("GET /properties/:id", show)
  router.write("PATCH /properties/:id", amend)
  router.with(http.Options { max_body: 4_000_000 }, group => {
    group.write("POST /properties", create)
  })

  // This removes each of a map's revisions and amendments, however many there are.
  router.with(http.Options { cpu: 10s }, group => { group.write("DELETE /properties/:id", delete) })
}

pub type PropertyView = monitored(MonitoredView) | divided(DividedView)
pub PropertyView is Json { tag = :member("status") }

pub data MonitoredView {
  id: Text,
  name: Text,
  owner: Text,
  parent: Text?,
  grid: Grid,
  monitored_from: time.Date,
  revisit_days: RevisitDays,
  sight_meters: SightMeters,
  closed_season: Season??,  // With no season this is null, where a missing `parent` is left out.
  cell_count: Int,
  overdue_count: Int,
  next_visit_by: time.Date,
}

pub data DividedView {
  id: Text,
  name: Text,
  owner: Text,
  parent: Text?,
  divided_at: Moment,
  parcels: List<Text>,
}

pub fn view(id: Str, property: Property, today: Day) -> PropertyView {
  Property { name, owner, parent, standing, .. } = property
  match standing {
    :monitored(land) => :monitored(MonitoredView {
      id,
      name,
      owner,
      parent,
      grid: land.grid,
      monitored_from: days.date_of(land.monitored_from),
      revisit_days: land.terms.revisit_days,
      sight_meters: land.terms.sight_meters,
      closed_season: some(land.terms.closed_season),
      cell_count: land.cells.size,
      overdue_count: land.overdue(today).size,
      next_visit_by: days.date_of(land.deadline()),
    })
    :divided(Division { at, parcels }) =>
      :divided(DividedView { id, name, owner, parent, divided_at: at, parcels })
  }
}

fn show(_: Steward, request: Request, id: Str) -> PropertyView {
  today = days.today(Clock.now())
  database.read(request, state => view(id, error.found(state.properties.get(id)), today))
}

data PropertyList { properties: List<PropertyView>, next: Text? }
PropertyList is Json { writes_null = true }

// The most urgent come first. A divided property has no deadline, and isn't listed.
fn list(_: Steward, request: Request, paging: Paging) -> PropertyList {
  today = days.today(Clock.now())
  database.read(request, state => {
    rows = state.properties.all_by(it => it.deadline)
    page = rows.page(paging.from, paging.limit, (id, property) => view(id, property, today))
    PropertyList { properties: page.items, next: page.next }
  })
}

pub type MappedCells = List<MappedCell> where it.size <= max_cells

data NewProperty is Json {
  name: Name,
  owner: Name,
  grid: Grid,
  monitored_from: time.Date?,
  revisit_days: RevisitDays,
  sight_meters: SightMeters,
  closed_season: Season?,
  cells: MappedCells,
}

fn create(caller: Staff<Text>, request: Request, new: NewProperty) -> Response {
  room.write(request, caller, (state, tx) => {
    start = days.past_day("monitored_from", new.monitored_from else time.date(tx.now), tx.now)
    NewProperty { revisit_days, sight_meters, closed_season, .. } = new
    terms = Terms { revisit_days, sight_meters, closed_season }
    mapped = Land(new.grid, start, terms, new.cells) catch e { fail map_error(e) }
    id = tx.new_id()
    property = state.add_map(id, new.name, new.owner, mapped)
    Created(view(id, property, days.today(tx.now))).respond()
  })
}

fn map_error(problem: BadMap) -> error.Error {
  refusal = match problem {
    :no_cells => error.bad_request("a property needs at least one cell")
    :repeated(spot) => error.bad_request("column {spot.column}, row {spot.row} is mapped twice")
  }

  error.with_field(refusal, "cells")
}

data Amendable is Json {
  name: Name,
  owner: Name,
  grid: Grid,
  revisit_days: RevisitDays,
  sight_meters: SightMeters,
  closed_season: Season?,
}

fn amend(caller: Staff<Text>, request: Request, id: Str, patch: http.Patch<Amendable>) -> Response {
  room.write(request, caller, (state, tx) => {
    was = error.found(state.properties.get(id))
    Setup { grid, terms } = was.land().setup()
    new = patch.applied_to(Amendable {
      name: was.name,
      owner: was.owner,
      grid,
      revisit_days: terms.revisit_days,
      sight_meters: terms.sight_meters,
      closed_season: terms.closed_season,
    })

    Amendable { revisit_days, sight_meters, closed_season, .. } = new
    setup = Setup { grid: new.grid, terms: Terms { revisit_days, sight_meters, closed_season } }
    stamp = Stamp(edit tx, id)
    property = state.amend(stamp, new.name, new.owner, setup)
    http.json_of(200, view(id, property, days.today(tx.now)))
  })
}

pub fn delete(caller: Staff<Text>, request: Request, id: Str) -> Response {
  database.write(request, caller, (state, _) => {
    state.remove_map(id)
    http.empty(204)
  })
}
