// Groups overdue cells into patches, each of which is one place to go and look at.
import graph { Graph }
import time { DayNumber }
import ./grid { Spot }
import ./land { time_runs_out, Land }

// `due` is the earliest of its cells' days, and `needs_foot` is true if any of them does.
pub data Patch { due: DayNumber, needs_foot: Bool, spots: List<Spot> }

// The longest overdue come first.
pub fn overdue_patches(land: Land, today: Int) -> List<Patch> {
  claim every spot: Spot {
    (any patch in result { patch.spots.has(spot) })
      == (land.cells.get(spot) is some(cell) and time_runs_out(land, cell) < today)
  }

  claim every patch in result { sums_up(patch, land) }

  overdue = land.overdue(today)
  spots = overdue.keys()
  touching = Graph.of(spots, (edit edges, spot) => {
    for neighbor in spot.neighbors() {
      if overdue.position(neighbor) is some(node) { edges.add(node) }
    }
  })

  labels = touching.connected_components().labels
  groups = spots.group_by(spot => labels[overdue.position(spot) else panic("it's one of the keys")])
  prove every _, group in groups {
    every spot in group { spots.has(spot) }
  }

  patches = groups.values().map(group => patch_of(land, group))
  prove every patch in patches {
    every spot in patch.spots { overdue.has(spot) }
  }

  patches.sorted_by(patch => patch.due)
}

fn patch_of(land: Land, spots: [Spot]) -> Patch {
  claim result.spots == spots and sums_up(result, land)

  cells = spots.map(spot => land.cells[spot])
  Patch {
    due: cells.map(cell => land.due(cell)).min() else panic("a group has a cell"),
    needs_foot: cells.any(cell => cell.needs_foot),
    spots,
  }
}

spec fn sums_up(patch: Patch, land: Land) -> Bool {
  (every spot in patch.spots {
    land.cells.get(spot) is some(cell) and patch.due <= time_runs_out(land, cell)
  })
    and (any spot in patch.spots {
      land.cells.get(spot) is some(cell) and patch.due == time_runs_out(land, cell)
    })
    and patch.needs_foot == any spot in patch.spots { land.cells.get(spot)?.needs_foot == true }
}
