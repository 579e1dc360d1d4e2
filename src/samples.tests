// Small pieces of land for tests. They're made from few values, so that generated ones overlap.
import ./grid { Grid, Point, Spot }
import ./land { Feature, Land, MappedCell, RevisitDays, SightMeters, Terms, Terrain }

pub type Near = i32 where -2 <= it <= 5

pub data SampleCell {
  column: Near,
  row: Near,
  feature: Feature,
  terrain: Terrain,
  needs_foot: Bool,
}

pub fn woods(column: Near, row: Near) -> SampleCell {
  SampleCell { column, row, feature: :interior, terrain: :woods, needs_foot: true }
}

pub fn SampleCell.spot(self) -> Spot { Spot { column: @column, row: @row } }

pub const terms = Terms {
  revisit_days: RevisitDays { boundary: 10, building: 20, interior: 30 },
  sight_meters: SightMeters { open: 25, woods: 10, thicket: 3 },
}

// The cells are 10 m wide, and are monitored from day 0. If a spot is given twice, the last one
// wins, and with no cells there's one at the origin.
pub fn land_of(cells: [SampleCell]) -> Land {
  if cells.is_empty() { return land_of([woods(0, 0)]) }
  by_spot = Map.of(cells, cell => (cell.spot(), cell))
  mapped = by_spot.values().map(cell => {
    SampleCell { column, row, feature, terrain, needs_foot } = cell
    MappedCell { column, row, feature, terrain, needs_foot }
  })

  Land(Grid { origin: Point { x: 0, y: 0 }, cell_meters: 10 }, 0, terms, mapped) catch _ {
    panic("the spots are distinct")
  }
}
