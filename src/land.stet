// A monitoring obligation: some mapped cells, how often each has to be seen, and when it last was.
import json { Json }
import server/store
import ./days { Day }
import ./grid { Grid, Spot }

// What a cell has on it, which sets how often it has to be seen.
pub type Feature = boundary | building | interior

// What covers a cell, which sets how far away it can be seen from.
pub type Terrain = open | woods | thicket

pub type Interval = Int where 1 <= it <= days.longest_interval
pub data RevisitDays is Json { boundary: Interval, building: Interval, interior: Interval }

pub type Sight = Int where 0 <= it <= 10_000
pub data SightMeters is Json { open: Sight, woods: Sight, thicket: Sight }

pub data Terms { revisit_days: RevisitDays, sight_meters: SightMeters }

pub data Cell { feature: Feature, terrain: Terrain, needs_foot: Bool, last_seen: Day? = none }

// Only this module can change the cells, so its claims cover all that can happen to one.
pub type Land {
  pub readonly grid: Grid,
  pub readonly monitored_from: Day,
  pub terms: Terms,
  pub readonly cells: Map<Spot, Cell>,
}
  claim not @cells.is_empty()

pub Land is store.Row
pub Land is Equal

// A cell as staff map it. Unless they say otherwise, a photograph won't do for it.
pub data MappedCell is Json {
  column: u16,
  row: u16,
  feature: Feature,
  terrain: Terrain,
  needs_foot: Bool = true,
}

pub type BadMap = no_cells | repeated(Spot)

pub fn Land.new(grid: Grid, monitored_from: Day, terms: Terms, mapped: [MappedCell]) -> Land {
  claim if succeeds {
    every _, cell in result.cells { cell.last_seen is none }
  }

  var cells = Map<Spot, Cell>()
  for each_cell in mapped {
    MappedCell { column, row, feature, terrain, needs_foot } = each_cell
    spot = Spot { column, row }
    if cells.has(spot) { fail BadMap.repeated(spot) }
    cells[spot] = Cell { feature, terrain, needs_foot }
  }

  if cells.is_empty() { fail BadMap.no_cells }
  Land { grid, monitored_from, terms, cells }
}
