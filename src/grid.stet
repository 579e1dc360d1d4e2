// Where things are. All distances are in meters, on a flat projection such as a UTM zone.
import json { Json }

// Half of the way around the Earth is enough for any projection.
pub type Coordinate = Int where -20_000_000 <= it <= 20_000_000

// x runs east, and y runs north.
pub data Point is Json { x: Coordinate, y: Coordinate }

// A column or a row. It's negative for land that's west or south of the origin.
pub type Line = i32 where -65_535 <= it <= 65_535

// A cell's place in its grid. Columns run east from the origin, and rows run north.
pub data Spot is Json { column: Line, row: Line }

// Corners count, since a boundary that runs across the grid at an angle touches only at those.
pub fn Spot.neighbors(self) -> List<Spot> {
  var found = List<Spot>()
  for east in -1..=1 {
    for north in -1..=1 {
      column = Line.of(Int(@column) + east) else continue
      row = Line.of(Int(@row) + north) else continue
      if east != 0 or north != 0 { found.push(Spot { column, row }) }
    }
  }

  found
}

pub type CellSize = Int where 1 <= it <= 1_000

// `origin` is the southwest corner of the cell at column 0, row 0.
pub data Grid is Json { origin: Point, cell_meters: CellSize }

// The ground that a photograph shows.
pub data Footprint { west: Coordinate, south: Coordinate, east: Coordinate, north: Coordinate }
  where @west < @east and @south < @north, "must have west below east, and south below north"

pub Footprint is Json

pub fn Footprint.shows_all_of(self, grid: Grid, spot: Spot) -> Bool {
  claim result == is_inside(self, grid, spot)

  x = grid.origin.x + spot.column * grid.cell_meters
  y = grid.origin.y + spot.row * grid.cell_meters
  @west <= x <= @east - grid.cell_meters and @south <= y <= @north - grid.cell_meters
}

pub spec fn is_inside(photo: Footprint, grid: Grid, spot: Spot) -> Bool {
  photo.west - grid.origin.x <= spot.column * grid.cell_meters
    and photo.east - grid.origin.x >= (spot.column + 1) * grid.cell_meters
    and photo.south - grid.origin.y <= spot.row * grid.cell_meters
    and photo.north - grid.origin.y >= (spot.row + 1) * grid.cell_meters
}
