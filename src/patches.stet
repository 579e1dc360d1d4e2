// Groups overdue cells into patches, each of which is one place to go and look at.
import graph { Graph }
import time { DayNumber }
import ./grid { Spot }
import ./land { Land }

// `due` is the earliest of its cells' days, and `needs_foot` is true if any of them does.
pub data Patch { due: DayNumber, needs_foot: Bool, spots: List<Spot> }

// The longest overdue come first.
pub fn overdue_patches(land: Land, today: Int) -> List<Patch> {
  overdue = land.overdue(today)
  spots = overdue.keys()
  touching = Graph.of(spots, (edit edges, spot) => {
    for neighbor in spot.neighbors() {
      if overdue.position(neighbor) is some(node) { edges.add(node) }
    }
  })

  patches = touching.connected_components().to_lists().map(nodes => {
    cells = nodes.map(node => overdue.value_at(node))
    Patch {
      due: cells.map(cell => land.due(cell)).min() else panic("a component has a node"),
      needs_foot: cells.any(cell => cell.needs_foot),
      spots: nodes.map(node => spots[node]),
    }
  })

  patches.sorted_by(patch => patch.due)
}
