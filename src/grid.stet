// Where things are. All distances are in meters, on a flat projection such as a UTM zone.
import json { Json }

// Half of the way around the Earth is enough for any projection.
pub type Coordinate = Int where -20_000_000 <= it <= 20_000_000

// x runs east, and y runs north.
pub data Point is Json { x: Coordinate, y: Coordinate }

// A cell's place in its grid. Columns run east from the origin, and rows run north.
pub data Spot is Json { column: u16, row: u16 }

pub type CellSize = Int where 1 <= it <= 1_000

// `origin` is the southwest corner of the cell at column 0, row 0.
pub data Grid is Json { origin: Point = Point { x: 0, y: 0 }, cell_meters: CellSize }
