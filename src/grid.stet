// Where things are. All distances are in meters, on a flat projection such as a UTM zone.
import json { Json }

// Half of the way around the Earth is enough for any projection.
pub type Coordinate = Int where -20_000_000 <= it <= 20_000_000

// x runs east, and y runs north.
pub data Point is Json { x: Coordinate, y: Coordinate }

// A cell's place in its grid. Columns run east from the origin, and rows run north.
pub data Spot is Json { column: u16, row: u16 }

// Corners count, since a boundary that runs across the grid at an angle touches only at those.
pub fn Spot.neighbors(self) -> List<Spot> {
  var found = List<Spot>()
  for east in -1..=1 {
    for north in -1..=1 {
      column = u16.of(Int(@column) + east) else continue
      row = u16.of(Int(@row) + north) else continue
      if east != 0 or north != 0 { found.push(Spot { column, row }) }
    }
  }

  found
}

pub type CellSize = Int where 1 <= it <= 1_000

// `origin` is the southwest corner of the cell at column 0, row 0.
pub data Grid is Json { origin: Point = Point { x: 0, y: 0 }, cell_meters: CellSize }
