// The routes that report on a property's cells.
import error
import json { Json }
import time
import server/http { Request }
import server/verbs { Verbs }
import ./access { Steward }
import ./days
import ./grid { Spot }
import ./land { Cell, Feature, Land, Terrain }
import ./state { database }

pub fn add_routes(edit router: http.Router<Text>) { router.read("GET /properties/:id/cells", list) }

data CellView {
  column: Int,
  row: Int,
  feature: Feature,
  terrain: Terrain,
  needs_foot: Bool,
  last_seen: time.Date?,
  due: time.Date,
}

CellView is Json { writes_null = true }

fn view(land: Land, spot: Spot, cell: Cell) -> CellView {
  CellView {
    column: spot.column,
    row: spot.row,
    feature: cell.feature,
    terrain: cell.terrain,
    needs_foot: cell.needs_foot,
    last_seen: cell.last_seen.map(day => days.date_of(day)),
    due: days.date_of(land.due(cell)),
  }
}

data CellList is Json { cells: List<CellView> }

fn list(_: Steward, request: Request, id: Str) -> CellList {
  database.read(request, state => {
    land = error.found(state.properties.get(id)).land
    CellList { cells: land.cells.map((spot, cell) => view(land, spot, cell)) }
  })
}
