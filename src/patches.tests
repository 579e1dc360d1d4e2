import ./samples { SampleCell, land_of, woods }

type Soon = Int where 0 <= it <= 35

fn touch(a: Spot, b: Spot) -> Bool {
  (Int(a.column) - Int(b.column)).abs() <= 1 and (Int(a.row) - Int(b.row)).abs() <= 1
}

fn is_in_one_piece(spots: [Spot]) -> Bool {
  var reached: List<Spot> = [spots[0]]
  for _ in spots {
    reached = spots.filter(spot => reached.any(other => touch(spot, other)))
  }

  reached.size == spots.size
}

test "patches are the connected pieces of what's overdue" (cells: List<SampleCell>, today: Soon) {
  sample = land_of(cells)
  patches = overdue_patches(sample, today)
  for spot, cell in sample.cells {
    listed = patches.flat_map(patch => patch.spots).count(other => other == spot)
    expect listed == if sample.due(cell) < today { 1 } else { 0 }
  }

  expect patches.map(patch => patch.due).is_sorted()
  for i, patch in patches {
    expect is_in_one_piece(patch.spots)
    expect patch.spots.map(spot => sample.due(sample.cells[spot])).min() == patch.due
    expect patch.needs_foot == patch.spots.any(spot => sample.cells[spot].needs_foot)
    for other in patches[..i] {
      expect not patch.spots.any(a => other.spots.any(b => touch(a, b)))
    }
  }
}

test "cells that touch at a corner are one patch" {
  patches = overdue_patches(land_of([woods(0, 0), woods(1, 1), woods(2, 0), woods(4, 0)]), 31)
  expect patches.map(patch => patch.spots.size) == [3, 1]
}

test "the grid doesn't wrap around at its edges" {
  expect Spot { column: -65_535, row: 65_535 }.neighbors().size == 3
  expect Spot { column: 0, row: 0 }.neighbors().size == 8
}
