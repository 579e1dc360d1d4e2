// Whether a route comes within sight of a cell's center. The arithmetic is exact. It counts in half
// meters, since a center is on one when the cell's size is odd.
part proofs/sight

import ./grid { Grid, Point, Spot }

pub type Sight = Int where 0 <= it <= 10_000

// The steward walked in a straight line from each point to the next. With one, they stood there.
pub type Route = List<Point> where not it.is_empty(), "needs at least one point"

pub fn is_in_sight(grid: Grid, spot: Spot, sight: Sight, route: Route) -> Bool {
  claim result == passes_in_sight(grid, spot, sight, route)

  x = 2 * (grid.origin.x + spot.column * grid.cell_meters) + grid.cell_meters
  y = 2 * (grid.origin.y + spot.row * grid.cell_meters) + grid.cell_meters
  for i, to in route {
    start = route[max(i - 1, 0)]
    target = Offset { x: x - 2 * start.x, y: y - 2 * start.y }
    step = Offset { x: 2 * (to.x - start.x), y: 2 * (to.y - start.y) }
    if comes_within(2 * sight, target, step) { return true }
  }

  false
}

pub spec fn passes_in_sight(grid: Grid, spot: Spot, sight: Int, route: [Point]) -> Bool {
  any i in 0..route.size {
    can_reach(
      2 * sight,
      2 * (grid.origin.x - route[max(i - 1, 0)].x) + (2 * spot.column + 1) * grid.cell_meters,
      2 * (grid.origin.y - route[max(i - 1, 0)].y) + (2 * spot.row + 1) * grid.cell_meters,
      2 * (route[i].x - route[max(i - 1, 0)].x),
      2 * (route[i].y - route[max(i - 1, 0)].y),
    )
  }
}

spec data Fraction { part: Int, whole: Int }

// Somewhere on the way from (0, 0) to (dx, dy) is within `reach` of (x, y).
spec fn can_reach(reach: Int, x: Int, y: Int, dx: Int, dy: Int) -> Bool {
  any way: Fraction { reaches_from(way, reach, x, y, dx, dy) }
}

// This is Pythagoras for the point that's `way` along, multiplied through by `way.whole`.
spec fn reaches_from(way: Fraction, reach: Int, x: Int, y: Int, dx: Int, dy: Int) -> Bool {
  0 <= way.part <= way.whole
    and way.whole > 0
    and square(way.whole * x - way.part * dx) + square(way.whole * y - way.part * dy)
      <= square(way.whole * reach)
}

spec fn square(n: Int) -> Int { n * n }

// Two points of a grid and a route are never further apart than this, so no product overflows.
type Distance = Int where -250_000_000 <= it <= 250_000_000
data Offset { x: Distance, y: Distance }

fn Offset.dot(self, other: Offset) -> Int { @x * other.x + @y * other.y }

// Both offsets are from where the step starts.
fn comes_within(reach: Distance, target: Offset, step: Offset) -> Bool {
  claim result == can_reach(reach, target.x, target.y, step.x, step.y)

  proof nearest_point_decides(reach, target.x, target.y, step.x, step.y)
  along = target.dot(step)
  length_squared = step.dot(step)
  if along <= 0 { return target.dot(target) <= reach * reach }
  if along >= length_squared {
    (x, y) = (target.x - step.x, target.y - step.y)
    return x * x + y * y <= reach * reach
  }

  across = i128(target.x * step.y - target.y * step.x)
  across * across <= i128(reach * reach) * i128(length_squared)
}
