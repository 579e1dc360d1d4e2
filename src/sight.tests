fn route_of(points: [(Int, Int)]) -> Route { points.map(((x, y)) => Point { x, y }) }

// The cell's center is at (1050, 2050).
fn sees(sight: Sight, points: [(Int, Int)]) -> Bool {
  grid = Grid { origin: Point { x: 900, y: 1800 }, cell_meters: 100 }
  is_in_sight(grid, Spot { column: 1, row: 2 }, sight, route_of(points))
}

test "a cell at exactly the sight distance is seen" {
  expect sees(50, [(1080, 2090)]) and not sees(49, [(1080, 2090)])
  expect sees(0, [(1000, 2000), (1100, 2100)])
}

test "a cell is seen from between two points, but not from past the end" {
  expect sees(30, [(0, 2020), (5000, 2020)]) and not sees(29, [(0, 2020), (5000, 2020)])
  expect not sees(30, [(0, 2050), (1019, 2050)]) and not sees(30, [(1081, 2050), (5000, 2050)])
}

test "a route isn't closed into a loop, and doesn't see what it only goes around" {
  expect not sees(40, [(1000, 2000), (1100, 2000), (1100, 2100)])
}

test "an odd cell's center is on a half meter" {
  (grid, spot) = (Grid { origin: Point { x: 0, y: 0 }, cell_meters: 5 }, Spot { column: 0, row: 0 })
  beside = route_of([(each(0, 5), 0)]).flat_map(point => [point, Point { ..point, y: 9 }])
  expect is_in_sight(grid, spot, 3, beside) and not is_in_sight(grid, spot, 2, beside)
}

test "the furthest coordinates don't overflow" {
  far = each(-20_000_000, 20_000_000)
  grid = Grid { origin: Point { x: far, y: -far }, cell_meters: 1_000 }
  route = route_of([(-far, -far), (far, far), (-far, far)])
  spot = Spot { column: each(-65_535, 65_535), row: each(-65_535, 65_535) }
  expect not is_in_sight(grid, spot, 10_000, route)
}
