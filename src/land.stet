// A monitoring obligation: some mapped cells, how often each has to be seen, and when it last was.
part land/deadlines, land/visits, land/revision, land/division, proofs/land

import json { Json }
import time { DayNumber }
import server/store
import ./days { Day }
import ./grid { Footprint, Grid, Line, Spot, is_inside }
import ./seasons { is_closed, Season }
import ./sight { Route, Sight }

// What a cell has on it, which sets how often it has to be seen.
pub type Feature = boundary | building | interior

// What covers a cell, which sets how far away it can be seen from.
pub type Terrain = open | woods | thicket

pub type Interval = Int where 1 <= it <= days.longest_interval
pub data RevisitDays is Json { boundary: Interval, building: Interval, interior: Interval }

pub data SightMeters is Json { open: Sight, woods: Sight, thicket: Sight }

pub data Terms {
  revisit_days: RevisitDays,
  sight_meters: SightMeters,
  closed_season: Season? = none,
}

// Only a cell that a revision added has a `monitored_from`. The others share their land's.
pub data Cell {
  feature: Feature,
  terrain: Terrain,
  needs_foot: Bool,
  last_seen: Day? = none,
  monitored_from: Day? = none,
}

// Only this module can change the cells, so its claims cover all that can happen to one.
pub type Land {
  pub grid: Grid,
  pub readonly monitored_from: Day,
  pub terms: Terms,
  pub readonly cells: Map<Spot, Cell>,
}
  claim not @cells.is_empty()

pub Land is store.Row
pub Land is Equal

// What an amendment records: where the cells are, and the terms that they're monitored on.
pub data Setup { grid: Grid, terms: Terms }

pub fn Land.setup(self) -> Setup {
  claim result.grid == @grid and result.terms == @terms

  Setup { grid: @grid, terms: @terms }
}

// A cell as staff map it. Unless they say otherwise, a photograph won't do for it.
pub data MappedCell is Json {
  column: Line,
  row: Line,
  feature: Feature,
  terrain: Terrain,
  needs_foot: Bool = true,
}

pub fn MappedCell.spot(self) -> Spot { Spot { column: @column, row: @row } }

pub const max_cells = 20_000

pub type BadMap = no_cells | repeated(Spot)

pub fn Land.new(grid: Grid, monitored_from: Day, terms: Terms, mapped: [MappedCell]) -> Land {
  claim succeeds
    == (not mapped.is_empty() and every i in 0..mapped.size {
      every j in 0..i {
        mapped[i].column != mapped[j].column or mapped[i].row != mapped[j].row
      }
    })

  claim if succeeds {
    result.grid == grid and result.monitored_from == monitored_from and result.terms == terms
  }

  claim if succeeds {
    every spot, cell in result.cells {
      cell.last_seen is none
        and any given in mapped { given.column == spot.column and given.row == spot.row }
    }
  }

  claim if succeeds {
    every given in mapped {
      result.cells.get(Spot { column: given.column, row: given.row })
        == Cell { feature: given.feature, terrain: given.terrain, needs_foot: given.needs_foot }
    }
  }

  var cells = Map<Spot, Cell>()
  for at, each_cell in mapped {
    invariant every spot, _ in cells {
      any i in 0..at {
        mapped[i].column == spot.column and mapped[i].row == spot.row
      }
    }

    MappedCell { column, row, feature, terrain, needs_foot } = each_cell
    spot = Spot { column, row }
    if cells.has(spot) { fail BadMap.repeated(spot) }
    cells[spot] = Cell { feature, terrain, needs_foot }
  }

  if cells.is_empty() { fail BadMap.no_cells }
  Land { grid, monitored_from, terms, cells }
}

// The same obligation, as if nobody had ever visited.
pub fn Land.unvisited(self) -> Land {
  claim identical(result, Land { ..self, cells: result.cells })
  claim every spot: Spot {
    if @cells.get(spot) is some(cell) {
      result.cells.get(spot) == Cell { ..cell, last_seen: none }
    } else {
      not result.cells.has(spot)
    }
  }

  var land = copy self
  for _, edit cell in land.cells { cell.last_seen = none }
  land
}

// Whether both have the same cells since the same days, whatever their grids, terms and visits.
pub fn Land.has_same_cells(self, other: Land) -> Bool {
  claim result == are_mapped_alike(self, other)

  @monitored_from == other.monitored_from and @unvisited().cells == other.unvisited().cells
}

pub spec fn are_mapped_alike(a: Land, b: Land) -> Bool {
  a.monitored_from == b.monitored_from and every spot: Spot {
    if a.cells.get(spot) is some(cell) {
      b.cells.get(spot) is some(other) and other == Cell { ..cell, last_seen: other.last_seen }
    } else {
      not b.cells.has(spot)
    }
  }
}
