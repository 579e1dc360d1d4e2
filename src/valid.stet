// What's true of the saved data between changes. It's true of a new store, and `State.rules` has
// every route prove that it stays so.
part of state

spec fn State.is_valid(self) -> Bool {
  @roots_exist() and @cells_are_unshared() and @dates_are_latest()
}

pub proof fn new_state_is_valid() { claim State {}.is_valid() }

// A property's cell, as long as that property is monitored.
spec fn State.cell(self, id: Str, spot: Spot) -> Cell? {
  if @properties.row(id)?.standing is some(:monitored(land)) { land.cells.get(spot) } else { none }
}

spec fn State.is_divided(self, id: Str) -> Bool {
  @properties.row(id)?.standing is some(:divided(_))
}

spec fn State.root_of(self, id: Str) -> Text? { @properties.row(id)?.root }

// So a new map can't inherit another's visits or parcels.
spec fn State.roots_exist(self) -> Bool {
  (every id: Text {
    if @properties.row(id) is some(property) {
      if property.parent is none { property.root == id } else { @is_divided(property.root) }
    }
  })
    and every id: Text {
      if @visits.row(id) is some(visit) { @properties.row(visit.root) is not none }
    }
}

// No two parcels of one map have the same cell.
spec fn State.cells_are_unshared(self) -> Bool {
  every a: Text {
    every b: Text {
      every spot: Spot {
        if @cell(a, spot) is not none
            and @cell(b, spot) is not none
            and @root_of(a) == @root_of(b) {
          a == b
        }
      }
    }
  }
}

spec fn State.dates_are_latest(self) -> Bool {
  every id: Text {
    every spot: Spot { @has_right_date(id, spot) }
  }
}

spec fn State.has_right_date(self, id: Str, spot: Spot) -> Bool {
  if @cell(id, spot) is some(cell) and @root_of(id) is some(root) {
    @is_last_seen(root, spot, cell.last_seen)
  }
}

// Whether this is the latest of the standing visits that were credited with a cell, or none if
// there are no such visits.
spec fn State.is_last_seen(self, root: Str, spot: Spot, last_seen: Day?) -> Bool {
  (every id: Text {
    if @day_credited(id, root, spot) is some(day) { last_seen is some(latest) and day <= latest }
  }) and (last_seen is none or any id: Text { @day_credited(id, root, spot) == last_seen })
}

spec fn State.day_credited(self, id: Str, root: Str, spot: Spot) -> Day? {
  if @standing_credit(id, root) is some(credit) and credit.spots.has(spot) {
    credit.day
  } else {
    none
  }
}

// A visit's credit, if it's for land that was mapped as `root` and hasn't been withdrawn.
spec fn State.standing_credit(self, id: Str, root: Str) -> Sighting? {
  visit = @visits.row(id) else return none
  if visit.root == root and visit.withdrawal is none { visit.sighting } else { none }
}
