// The routes that report on a property's cells.
import error
import json { Json }
import time
import server/http { Request }
import server/verbs { Verbs }
import ./access { Steward }
import ./days
import ./grid { Line, Spot }
import ./land { Cell, Feature, Land, Terrain }
import ./paging { Paging }
import ./patches
import ./state { database }
import ./visits { VisitView }

pub fn add_routes(edit router: http.Router<Text>) {
  router.read("GET /properties/:id/cells", list)
  router.read("GET /properties/:id/cells/:column/:row", history)
  router.read("GET /properties/:id/overdue", overdue)
}

data CellView {
  column: Int,
  row: Int,
  feature: Feature,
  terrain: Terrain,
  needs_foot: Bool,
  monitored_from: time.Date,
  last_seen: time.Date?,
  due: time.Date,
}

CellView is Json { writes_null = true }

fn view(land: Land, spot: Spot, cell: Cell) -> CellView {
  CellView {
    column: spot.column,
    row: spot.row,
    feature: cell.feature,
    terrain: cell.terrain,
    needs_foot: cell.needs_foot,
    monitored_from: days.date_of(land.start_of(cell)),
    last_seen: cell.last_seen.map(day => days.date_of(day)),
    due: days.date_of(land.due(cell)),
  }
}

data CellList is Json { cells: List<CellView> }

fn list(_: Steward, request: Request, id: Str) -> CellList {
  database.read(request, state => {
    land = error.found(state.properties.get(id)).land()
    CellList { cells: land.cells.map((spot, cell) => view(land, spot, cell)) }
  })
}

data History { cell: CellView, visits: List<VisitView>, next: Text? }
History is Json { writes_null = true }

fn history(
  _: Steward,
  request: Request,
  id: Str,
  column: Line,
  row: Line,
  paging: Paging,
) -> History {
  database.read(request, state => {
    property = error.found(state.properties.get(id))
    (land, spot) = (property.land(), Spot { column, row })
    cell = error.found(land.cells.get(spot))
    page = state.visits_around(property.root).page(paging.from, paging.limit, (visit_id, visit) => {
      if visit.sighting.spots.has(spot) { some(visits.view(visit_id, visit)) } else { none }
    })

    History { cell: view(land, spot, cell), visits: page.items, next: page.next }
  })
}

// `on` looks ahead, to what will be overdue by then if nobody visits.
data LookAhead is http.Query { on: time.Date? }

data PatchView is Json { due: time.Date, days_overdue: Int, needs_foot: Bool, cells: List<Spot> }
data Overdue is Json { on: time.Date, next_visit_by: time.Date, patches: List<PatchView> }

fn overdue(_: Steward, request: Request, id: Str, query: LookAhead) -> Overdue {
  today = time.date(Clock.now())
  on = query.on else today

  // Cells only know their latest visit, so an answer about the past would be wrong.
  if on < today {
    fail error.with_field(error.bad_request("that date is in the past"), "on")
  }

  database.read(request, state => {
    land = error.found(state.properties.get(id)).land()
    views = patches.overdue_patches(land, on.day_number()).map(patch => PatchView {
      due: days.date_of(patch.due),
      days_overdue: on.day_number() - patch.due,
      needs_foot: patch.needs_foot,
      cells: patch.spots,
    })

    Overdue { on, next_visit_by: days.date_of(land.deadline()), patches: views }
  })
}
