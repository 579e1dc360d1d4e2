// Why a visit, a withdrawal, a revision and a division keep the State valid.
part of state

// Whether `visit` is the only visit that differs between two states.
spec fn only_saves(before: State, after: State, id: Str, visit: Visit) -> Bool {
  identical(after.visits.row(id), some(visit)) and every other: Text {
    other == id or identical(after.visits.row(other), before.visits.row(other))
  }
}

proof fn other_cells_keep_dates(
  before: State,
  after: State,
  id: Str,
  visit: Visit,
  root: Str,
  spot: Spot,
  cell: Cell,
) {
  require only_saves(before, after, id, visit)
  require before.day_credited(id, root, spot, cell.needs_foot) is none
  require visit.root != root or not visit.sighting.spots.has(spot)
  require before.is_last_seen(root, spot, cell.needs_foot, cell.last_seen)
  claim after.is_last_seen(root, spot, cell.needs_foot, cell.last_seen)
}

proof fn later_date_wins(
  before: State,
  after: State,
  id: Str,
  visit: Visit,
  spot: Spot,
  cell: Cell,
) {
  require only_saves(before, after, id, visit), before.visits.row(id) is none
  require visit.withdrawal is none, visit.sighting.spots.has(spot)
  require visit.evidence is :walk(_) or not cell.needs_foot
  require before.is_last_seen(visit.root, spot, cell.needs_foot, cell.last_seen)
  claim after.is_last_seen(
    visit.root,
    spot,
    cell.needs_foot,
    max(visit.sighting.day, cell.last_seen else visit.sighting.day),
  )
}

// Whether each property has the same place in the tree, and the same cells but for their dates.
spec fn only_redates(before: State, after: State) -> Bool {
  (every id: Text {
    after.properties.row(id)?.root == before.properties.row(id)?.root
      and after.properties.row(id)?.parent == before.properties.row(id)?.parent
      and after.is_divided(id) == before.is_divided(id)
      and after.land(id)?.monitored_from == before.land(id)?.monitored_from
  })
    and identical(after.revisions, before.revisions)
    and every id: Text {
      every spot: Spot {
        if before.cell(id, spot) is some(was) {
          after.cell(id, spot) is some(now) and now == Cell { ..was, last_seen: now.last_seen }
        } else {
          after.cell(id, spot) is none
        }
      }
    }
}

proof fn redating_keeps_released_starts(before: State, after: State) {
  require before.released_starts_hold(), only_redates(before, after)
  claim after.released_starts_hold()
}

proof fn visit_keeps_valid(before: State, after: State, id: Str, visit: Visit) {
  require before.is_valid(), only_redates(before, after)
  require only_saves(before, after, id, visit),
    before.visits.row(id) is none,
    visit.withdrawal is none
  require before.root_of(visit.property) == visit.root
  require every spot in visit.sighting.spots {
    before.cell(visit.property, spot) is some(cell)
      and (visit.evidence is :walk(_) or not cell.needs_foot)
  }

  require every property: Text {
    every spot: Spot {
      if property == visit.property and visit.sighting.spots.has(spot) {
        after.cell(property, spot)?.last_seen
          == max(visit.sighting.day, before.cell(property, spot)?.last_seen else visit.sighting.day)
      } else {
        after.cell(property, spot) == before.cell(property, spot)
      }
    }
  }

  claim after.is_valid()

  redating_keeps_released_starts(before, after)
  prove after.cells_are_unshared()
  prove every property: Text {
    every spot: Spot { after.has_right_date(property, spot) }
  } by {
    if before.cell(property, spot) is some(was) and before.root_of(property) is some(root) {
      if root == visit.root and visit.sighting.spots.has(spot) {
        later_date_wins(before, after, id, visit, spot, was)
      } else {
        other_cells_keep_dates(before, after, id, visit, root, spot, was)
      }
    }
  }
}

// Whether a cell has been dated again from `dates`.
spec fn is_redated(state: State, id: Str, spot: Spot, dates: Dates) -> Bool {
  if state.cell(id, spot) is some(cell) { cell.last_seen == dates.of(spot, cell.needs_foot) }
}

proof fn withdrawal_keeps_valid(before: State, after: State, id: Str, visit: Visit, dates: Dates) {
  require before.is_valid(), only_redates(before, after), only_saves(before, after, id, visit)
  require before.visits.row(id) is some(was)
    and identical(visit, Visit { ..was, withdrawal: visit.withdrawal })
  require after.are_dates_of(visit.root, visit.sighting.spots, dates)
  require every property: Text {
    every spot: Spot {
      if before.root_of(property) == visit.root and visit.sighting.spots.has(spot) {
        is_redated(after, property, spot, dates)
      } else {
        after.cell(property, spot) == before.cell(property, spot)
      }
    }
  }

  claim after.is_valid()

  redating_keeps_released_starts(before, after)
  prove after.roots_exist()
  prove every property: Text {
    every spot: Spot { after.has_right_date(property, spot) }
  } by {
    if after.cell(property, spot) is some(cell) and before.root_of(property) is some(root) {
      // The visit's own cells have been dated again, so only the others need a reason.
      if root != visit.root or not visit.sighting.spots.has(spot) {
        other_cells_keep_dates(before, after, id, visit, root, spot, cell)
      }
    }
  }
}

// Whether `revision` is new, and has taken its property from `was` to `now`, and nothing else
// differs.
spec fn only_revises(
  before: State,
  after: State,
  id: Str,
  revision: Revision,
  was: Land,
  now: Land,
) -> Bool {
  identical(after.visits, before.visits)
    and before.revisions.row(id) is none
    and identical(after.revisions.row(id), some(revision))
    and (every other: Text {
      other == id or identical(after.revisions.row(other), before.revisions.row(other))
    })
    and (every other: Text {
      other == revision.property
        or identical(after.properties.row(other), before.properties.row(other))
    })
    and identical(before.land(revision.property), some(was))
    and identical(after.land(revision.property), some(now))
    and before.root_of(revision.property) == revision.root
    and after.root_of(revision.property) == revision.root
    and after.properties.row(revision.property)?.parent
      == before.properties.row(revision.property)?.parent
    and are_changes_between(revision.changes, was, now)
}

// Whether a cell is in no other parcel, and starts no later than whenever it was released.
spec fn may_enter(before: State, revision: Revision, spot: Spot, start: Day) -> Bool {
  before.is_free_for(revision.property, revision.root, spot) and every id: Text {
    if before.start_released(id, revision.root, spot) is some(first) { start <= first }
  }
}

// Whether each cell starts no later than it did, or is one that could be added.
spec fn adds_fairly(before: State, revision: Revision, was: Land, now: Land) -> Bool {
  every spot: Spot {
    if mapping_in(now, spot) is some(mapping) {
      if mapping_in(was, spot) is some(earlier) {
        mapping.monitored_from <= earlier.monitored_from
      } else {
        may_enter(before, revision, spot, mapping.monitored_from)
      }
    }
  }
}

proof fn proposal_adds_fairly(
  before: State,
  revision: Revision,
  was: Land,
  now: Land,
  proposal: Proposal,
  starts: Map<Spot, Day>,
) {
  require now.monitored_from == was.monitored_from, is_as_proposed(was, now, proposal, starts)
  require every given in proposal.cells {
    before.is_released_start(revision.root, given.spot(), starts.get(given.spot()))
      and before.is_free_for(revision.property, revision.root, given.spot())
  }

  claim adds_fairly(before, revision, was, now)
}

proof fn revision_delays_no_start(
  before: State,
  after: State,
  id: Str,
  revision: Revision,
  was: Land,
  now: Land,
) {
  require before.cells_are_unshared()
  require only_revises(before, after, id, revision, was, now),
    adds_fairly(before, revision, was, now)
  claim after.delays_no_start(before)
}

proof fn revision_keeps_released_starts(
  before: State,
  after: State,
  id: Str,
  revision: Revision,
  was: Land,
  now: Land,
) {
  require before.released_starts_hold(), before.cells_are_unshared()
  require only_revises(before, after, id, revision, was, now),
    adds_fairly(before, revision, was, now)
  claim after.released_starts_hold()

  prove every other: Text {
    every spot: Spot {
      if after.revisions.row(other) is some(row)
          and after.start_released(other, row.root, spot) is some(start) {
        after.starts_by(row.root, spot, start)
      }
    }
  } by {
    if after.revisions.row(other) is some(row)
        and after.start_released(other, row.root, spot) is some(start) {
      if other != id {
        prove before.starts_by(row.root, spot, start)  // It was released before.
      }
    }
  }
}

proof fn revision_keeps_valid(
  before: State,
  after: State,
  id: Str,
  revision: Revision,
  was: Land,
  now: Land,
) {
  require before.is_valid()
  require only_revises(before, after, id, revision, was, now),
    adds_fairly(before, revision, was, now)
  require every spot, cell in now.cells {
    before.is_last_seen(revision.root, spot, cell.needs_foot, cell.last_seen)
  }

  claim after.is_valid()

  revision_keeps_released_starts(before, after, id, revision, was, now)
  prove after.roots_exist()
  prove after.cells_are_unshared()
  prove every property: Text {
    every spot: Spot { after.has_right_date(property, spot) }
  } by {
    prove before.has_right_date(property, spot)
  }
}

// Whether each of `ids` is a new parcel of `whole` with the land at the same position, and no other
// row is different, but for `whole`'s own.
spec fn adds_parcels(before: State, after: State, whole: Str, ids: [Text], lands: [Land]) -> Bool {
  ids.size <= lands.size
    and identical(after.visits, before.visits)
    and identical(after.revisions, before.revisions)
    and (every i, id in ids {
      before.properties.row(id) is none
        and after.properties.row(id) is some(parcel)
        and parcel.parent == whole
        and parcel.root == before.root_of(whole)
        and parcel.standing is :monitored(land)
        and identical(land, lands[i])
    })
    and every id: Text {
      id == whole or ids.has(id) or identical(after.properties.row(id), before.properties.row(id))
    }
}

proof fn division_keeps_valid(before: State, after: State, whole: Str, ids: [Text], lands: [Land]) {
  require before.is_valid(), adds_parcels(before, after, whole, ids, lands)
  require before.properties.row(whole) is some(was)
    and after.properties.row(whole) is some(now)
    and now.root == was.root
    and now.parent == was.parent
    and now.standing is :divided(_)
  require every land in lands {
    before.land(whole)?.monitored_from == land.monitored_from
      and every spot, cell in land.cells { before.cell(whole, spot) == cell }
  }

  require every i, a in lands {
    every j, b in lands {
      every spot, _ in a.cells { i == j or not b.cells.has(spot) }
    }
  }

  claim after.is_valid()

  prove before.root_of(whole) is some(root) and after.is_divided(root)

  // Each cell comes from one that had the same root and the same date.
  prove every id: Text {
    every spot: Spot {
      if after.cell(id, spot) is some(cell) {
        source = if ids.has(id) { whole } else { id }
        id != whole
          and before.cell(source, spot) == cell
          and before.root_of(source) == after.root_of(id)
          and before.start_in(source, spot) == after.start_in(id, spot)
      }
    }
  }

  prove after.roots_exist()
  prove after.released_starts_hold()
  prove after.cells_are_unshared()
  prove every id: Text {
    every spot: Spot { after.has_right_date(id, spot) }
  } by {
    prove before.has_right_date(id, spot) and before.has_right_date(whole, spot)
  }
}

proof fn division_keeps_cells(
  before: State,
  after: State,
  whole: Str,
  ids: [Text],
  lands: [Land],
  was: Land,
) {
  require adds_parcels(before, after, whole, ids, lands), ids.size == lands.size
  require identical(before.land(whole), some(was))
  require after.properties.row(whole)?.standing is some(:divided(division))
    and division.parcels == ids
  require every land in lands {
    land.grid == was.grid and land.terms == was.terms and land.monitored_from == was.monitored_from
  }

  require every spot, cell in was.cells {
    any land in lands { land.cells.get(spot) == cell }
  }

  claim after.keeps_cells(before)
}
