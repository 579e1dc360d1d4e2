// What's always true of the saved data, and of each change to it. None of this runs. It's true of a
// new store, and `State.rules` has every route prove that it stays so.
part of state

spec fn State.is_valid(self) -> Bool {
  @roots_exist() and @cells_are_unshared() and @dates_are_latest() and @released_starts_hold()
}

pub proof fn new_state_is_valid() { claim State {}.is_valid() }

// A property's land, as long as it's monitored.
spec fn State.land(self, id: Str) -> Land? {
  if @properties.row(id)?.standing is some(:monitored(land)) { land } else { none }
}

spec fn State.cell(self, id: Str, spot: Spot) -> Cell? {
  if @land(id) is some(land) { land.cells.get(spot) } else { none }
}

spec fn State.is_divided(self, id: Str) -> Bool {
  @properties.row(id)?.standing is some(:divided(_))
}

spec fn State.root_of(self, id: Str) -> Text? { @properties.row(id)?.root }

// So a new map can't inherit another's visits, revisions or parcels.
spec fn State.roots_exist(self) -> Bool {
  (every id: Text {
    if @properties.row(id) is some(property) {
      if property.parent is none { property.root == id } else { @is_divided(property.root) }
    }
  })
    and every id: Text {
      if @visits.row(id) is some(visit) { @properties.row(visit.root) is not none }
    }
    and every id: Text {
      if @revisions.row(id) is some(revision) { @root_of(revision.property) == revision.root }
    }
}

// No two parcels of one map have the same cell.
spec fn State.cells_are_unshared(self) -> Bool {
  every a: Text {
    every b: Text {
      every spot: Spot {
        if @cell(a, spot) is not none
            and @cell(b, spot) is not none
            and @root_of(a) == @root_of(b) {
          a == b
        }
      }
    }
  }
}

spec fn State.dates_are_latest(self) -> Bool {
  every id: Text {
    every spot: Spot { @has_right_date(id, spot) }
  }
}

spec fn State.has_right_date(self, id: Str, spot: Spot) -> Bool {
  if @cell(id, spot) is some(cell) and @root_of(id) is some(root) {
    @is_last_seen(root, spot, cell.needs_foot, cell.last_seen)
  }
}

// Whether this is the latest of the standing visits that were credited with a cell and count for
// it, or none if there are no such visits.
spec fn State.is_last_seen(self, root: Str, spot: Spot, needs_foot: Bool, last_seen: Day?) -> Bool {
  (every id: Text {
    if @day_credited(id, root, spot, needs_foot) is some(day) {
      last_seen is some(latest) and day <= latest
    }
  })
    and (last_seen is none
      or any id: Text { @day_credited(id, root, spot, needs_foot) == last_seen })
}

spec fn State.day_credited(self, id: Str, root: Str, spot: Spot, needs_foot: Bool) -> Day? {
  if @standing_credit(id, root, needs_foot) is some(credit) and credit.spots.has(spot) {
    credit.day
  } else {
    none
  }
}

// A visit's credit, if it's for land that was mapped as `root` and hasn't been withdrawn. A flight
// has none to give a cell that needs a visit on foot.
spec fn State.standing_credit(self, id: Str, root: Str, needs_foot: Bool) -> Sighting? {
  visit = @visits.row(id) else return none
  if needs_foot and visit.evidence is :aerial(_) { return none }
  if visit.root == root and visit.withdrawal is none { visit.sighting } else { none }
}

// No flight dates a cell that needs a visit on foot, whatever that cell needed when it was flown.
pub proof fn only_walks_date_a_cell_that_needs_foot(state: State, id: Str, spot: Spot) {
  require state.is_valid()
  claim if state.cell(id, spot) is some(cell) and cell.needs_foot and cell.last_seen is some(day) {
    any visit_id: Text {
      state.visits.row(visit_id) is some(visit)
        and visit.evidence is :walk(_)
        and visit.withdrawal is none
        and visit.root == state.root_of(id)
        and visit.sighting.day == day
        and visit.sighting.spots.has(spot)
    }
  }
}

// A cell that was ever released starts no later than it did then, in whichever parcel has it now.
spec fn State.released_starts_hold(self) -> Bool {
  every id: Text {
    every spot: Spot {
      if @revisions.row(id) is some(revision)
          and @start_released(id, revision.root, spot) is some(start) {
        @starts_by(revision.root, spot, start)
      }
    }
  }
}

spec fn State.starts_by(self, root: Str, spot: Spot, day: Day) -> Bool {
  every id: Text {
    if @root_of(id) == root and @start_in(id, spot) is some(start) { start <= day }
  }
}

spec fn State.start_in(self, id: Str, spot: Spot) -> Day? {
  if @land(id) is some(land) { mapping_in(land, spot)?.monitored_from } else { none }
}

// A cell's `monitored_from`, if this revision released it from land that was mapped as `root`.
spec fn State.start_released(self, id: Str, root: Str, spot: Spot) -> Day? {
  revision = @revisions.row(id) else return none
  change = revision.changes.get(spot) else return none
  if revision.root == root and change.after is none { change.before?.monitored_from } else { none }
}

// ## What a change may do

// Whether each new visit is credited with just the cells of its property that its evidence shows.
spec fn State.credits_exactly(self, before: State) -> Bool {
  every id: Text {
    if before.visits.row(id) is none and @visits.row(id) is some(visit) {
      before.land(visit.property) is some(land)
        and before.root_of(visit.property) == visit.root
        and is_credit_for(visit.sighting, land, visit.evidence)
    }
  }
}

// Whether each cell starts no later than it did, in whichever parcel has it now.
spec fn State.delays_no_start(self, before: State) -> Bool {
  every id: Text {
    every spot: Spot {
      if before.start_in(id, spot) is some(start) and before.root_of(id) is some(root) {
        @starts_by(root, spot, start)
      }
    }
  }
}

// Whether each visit is as it was, except that one that stood may have been withdrawn.
spec fn State.keeps_visits(self, before: State) -> Bool {
  every id: Text {
    if before.visits.row(id) is some(was) {
      @visits.row(id) is some(now)
        and identical(now, Visit { ..was, withdrawal: was.withdrawal else now.withdrawal })
    }
  }
}

// Whether each property that had been divided is still on record, as it was.
spec fn State.keeps_divisions(self, before: State) -> Bool {
  every id: Text {
    if before.is_divided(id) { identical(@properties.row(id), before.properties.row(id)) }
  }
}

// Whether each revision is as it was, or has gone along with its map.
spec fn State.keeps_revisions(self, before: State) -> Bool {
  every id: Text {
    if before.revisions.row(id) is some(was) {
      identical(@revisions.row(id), some(was))
        or (@revisions.row(id) is none and @properties.row(was.property) is none)
    }
  }
}

spec fn State.is_new_revision(self, before: State, id: Str, property: Str) -> Bool {
  before.revisions.row(id) is none and @revisions.row(id)?.property == property
}

// Whether each new revision is its property's only one, and lists just what's different on its map.
spec fn State.records_exactly(self, before: State) -> Bool {
  every id: Text {
    if before.revisions.row(id) is none and @revisions.row(id) is some(revision) {
      before.land(revision.property) is some(was)
        and @land(revision.property) is some(now)
        and now.grid == was.grid
        and now.monitored_from == was.monitored_from
        and are_changes_between(revision.changes, was, now)
        and every other: Text {
          other == id or not @is_new_revision(before, other, revision.property)
        }
    }
  }
}

// Whether each amendment is as it was, or has gone along with its map.
spec fn State.keeps_amendments(self, before: State) -> Bool {
  every id: Text {
    if before.amendments.row(id) is some(was) {
      identical(@amendments.row(id), some(was))
        or (@amendments.row(id) is none and @properties.row(was.property) is none)
    }
  }
}

spec fn State.is_new_amendment(self, before: State, id: Str, property: Str) -> Bool {
  before.amendments.row(id) is none and @amendments.row(id)?.property == property
}

// Whether each new amendment is its property's only one, and shows a real change from both sides.
spec fn State.amends_exactly(self, before: State) -> Bool {
  every id: Text {
    if before.amendments.row(id) is none and @amendments.row(id) is some(amendment) {
      before.land(amendment.property) is some(was)
        and @land(amendment.property) is some(now)
        and amendment.before == Setup { grid: was.grid, terms: was.terms }
        and amendment.after == Setup { grid: now.grid, terms: now.terms }
        and amendment.before != amendment.after
        and every other: Text {
          other == id or not @is_new_amendment(before, other, amendment.property)
        }
    }
  }
}

// Whether each property has the grid and terms that it had, or else a new amendment.
spec fn State.records_every_amendment(self, before: State) -> Bool {
  every id: Text {
    if before.land(id) is some(was) and @land(id) is some(now) {
      (now.grid == was.grid and now.terms == was.terms)
        or any amendment: Text { @is_new_amendment(before, amendment, id) }
    }
  }
}

// Whether each property with a new grid is an original map, whose visits have all been withdrawn.
spec fn State.moves_no_history(self, before: State) -> Bool {
  every id: Text {
    if before.land(id) is some(was) and @land(id) is some(now) and now.grid != was.grid {
      @properties.row(id) is some(property) and @is_movable(property)
    }
  }
}

// Whether each property still has its cells, or has a revision that says what became of them, or
// has passed them to its parcels, or was a map that nobody had visited.
spec fn State.keeps_cells(self, before: State) -> Bool {
  every id: Text {
    if before.land(id) is some(was) {
      if @land(id) is some(now) {
        @root_of(id) == before.root_of(id)
          and (are_mapped_alike(was, now)
            or any revision: Text { @is_new_revision(before, revision, id) })
      } else if @is_divided(id) {
        @has_passed_on(before, id, was)
      } else {
        before.root_of(id) == id and every visit: Text { @visits.row(visit)?.root != id }
      }
    }
  }
}

// Whether each of a divided property's cells is in one of the parcels that it lists, unchanged and
// due on the same day.
spec fn State.has_passed_on(self, before: State, id: Str, was: Land) -> Bool {
  @properties.row(id)?.standing is some(:divided(division)) and every spot, cell in was.cells {
    any parcel in division.parcels {
      @root_of(parcel) == before.root_of(id)
        and @land(parcel) is some(now)
        and now.grid == was.grid
        and now.monitored_from == was.monitored_from
        and now.cells.get(spot) == cell
        and time_runs_out(now, cell) == time_runs_out(was, cell)
    }
  }
}
