// The rules that every change has to pass before it's saved. src/state.tests breaks each on
// purpose.
part of state

pub State is saved_state.Stored {
  keeps_members = true

  // This runs after every change, whichever route made it. If a rule is broken, nothing is saved.
  fn rules(before: State, after: State, edit tx: Tx) {
    // A new table won't compile until it's listed here.
    State { properties, visits, revisions, amendments } = after

    only_staff = tx.role >= Role.staff.level
      or properties.all_changes(before.properties, (_, was, now) => {
        was is some(earlier) and now is some(later) and is_same_obligation(earlier, later)
      })

    tx.guard_rule("only staff set or change an obligation", only_staff)

    var changed = List<Visit>()
    visits_stand = visits.all_changes(before.visits, (_, was, now) => {
      visit = now else return false
      changed.push(visit)
      was is none or was == Visit { ..visit, withdrawal: none }
    })

    tx.guard_rule("a visit is never lost or rewritten", visits_stand)

    may_report = changed.all(visit => {
      tx.role >= if visit.withdrawal is none { Role.steward.level } else { Role.staff.level }
    })

    tx.guard_rule("stewards report visits, and only staff withdraw them", may_report)

    is_within_limit = not changed.any(visit => after.is_over_limit(visit, tx.role))
    tx.guard_rule("a steward stores only so much in a day", is_within_limit)

    may_be_credited = visits.all_changes(before.visits, (_, was, now) => {
      was is not none or (now is some(visit) and after.may_credit(visit))
    })

    tx.guard_rule("a visit is credited only with cells that it can satisfy", may_be_credited)

    has_happened = visits.all_new_values(
      before.visits,
      visit => visit.sighting.day,
      day => days.has_begun(day, tx.now),
    )
    tx.guard_rule("a visit isn't dated in the future", has_happened)

    var revised = List<Revision>()
    revisions_stand = revisions.all_changes(before.revisions, (id, was, now) => {
      if was is some(earlier) { return now is none and not properties.has(earlier.property) }
      revision = now else return false
      revised.push(revision)
      after.revisions_of(revision.property).limit(1).keys() == [id]
    })

    tx.guard_rule("revisions are kept in order, and never rewritten", revisions_stand)

    are_true = revised.all(revision => after.has_applied(revision, before))
    tx.guard_rule("a revision records just what changed on its map", are_true)

    may_be_added = revised.all(revision => after.may_take_in(revision, before))
    tx.guard_rule("a revised cell is in no other parcel, and starts no later", may_be_added)

    var amended = List<Amendment>()
    amendments_stand = amendments.all_changes(before.amendments, (id, was, now) => {
      if was is some(earlier) { return now is none and not properties.has(earlier.property) }
      amendment = now else return false
      amended.push(amendment)
      after.amendments_of(amendment.property).limit(1).keys() == [id]
    })

    tx.guard_rule("amendments are kept in order, and never rewritten", amendments_stand)

    are_recorded = properties.all_changes(before.properties, (id, was, now) => {
      (some(:monitored(earlier)), some(:monitored(later))) =
        (was?.standing, now?.standing) else return true
      earlier.setup() == later.setup() or amended.any(amendment => amendment.property == id)
    })

    are_exact = amended.all(amendment => after.has_amended(amendment, before))
    tx.guard_rule(
      "a grid and terms change just as an amendment records",
      are_recorded and are_exact,
    )

    may_have_moved = properties.all_changes(before.properties, (_, was, now) => {
      property = now else return true
      (some(:monitored(earlier)), :monitored(later)) =
        (was?.standing, property.standing) else return true
      earlier.grid == later.grid or after.may_move(property)
    })

    tx.guard_rule("no parcel moves, and no map with a standing visit", may_have_moved)

    only_covered = properties.all_changes(before.properties, (id, was, now) => {
      (some(:monitored(earlier)), some(:monitored(later))) =
        (was?.standing, now?.standing) else return true
      later.cells.all((spot, cell) => {
        last_seen = earlier.cells.get(spot)?.last_seen
        cell.last_seen == last_seen
          or revised.any(revision => revision.property == id and revision.changes.has(spot))
          or changed.any(
            visit => visit.root == now?.root and explains(visit, spot, last_seen, cell.last_seen)
          )
      })
    })

    tx.guard_rule("a visit refreshes only the cells that it covers", only_covered)

    dates_follow = changed.all(visit => {
      if visit.withdrawal is none {
        after.has_counted(visit)
      } else {
        after.has_redated(visit.root, visit.sighting.spots)
      }
    })

    are_redated =
      revised.all(revision => after.has_redated(revision.root, Set.of(revision.changes.keys())))
    tx.guard_rule("a cell has the date of its latest standing visit", dates_follow and are_redated)

    cells_stay = properties.all_changes(before.properties, (id, was, now) => {
      match (was?.standing, now?.standing) {
        (none, _) => true  // The next rule is for these.
        (some(:monitored(earlier)), some(:monitored(later))) =>
          revised.any(revision => revision.property == id) or earlier.has_same_cells(later)
        (some(:monitored(whole)), some(:divided(division))) => after.shares_out(id, whole, division)
        (some(:monitored(_)), none) => was?.root == id and not after.has_visits(id)
        (some(:divided(_)), _) => false
      }
    })

    tx.guard_rule("each cell is in exactly one property, with its history", cells_stay)

    has_origin = properties.all_changes(before.properties, (id, was, now) => {
      property = now else return true
      earlier = was else return after.may_add(id, property)
      earlier.root == property.root and earlier.parent == property.parent
    })

    tx.guard_rule(
      "a property starts as an unvisited map or a parcel, and keeps that origin",
      has_origin,
    )

    // These are proved of every route. Only the tests that break a rule on purpose skip them.
    if not tx.skips_proof {
      proved require after.credits_exactly(before)
      proved require after.keeps_visits(before)
      proved require after.keeps_divisions(before)
      proved require after.keeps_revisions(before)
      proved require after.records_exactly(before)
      proved require after.keeps_amendments(before)
      proved require after.amends_exactly(before)
      proved require after.records_every_amendment(before)
      proved require after.moves_no_history(before)
      proved require if before.is_valid() { after.is_valid() }
      proved require if before.is_valid() { after.keeps_cells(before) }
      proved require if before.is_valid() { after.delays_no_start(before) }
    }
  }
}

// Whether two versions of a property differ only in when their cells were seen.
fn is_same_obligation(a: Property, b: Property) -> Bool {
  (:monitored(earlier), :monitored(later)) = (a.standing, b.standing) else return false
  a == Property { ..b, standing: a.standing } and earlier.unvisited() == later.unvisited()
}

// Whether a new visit's cells are all in its own property, and accept that kind of visit. Measuring
// its routes again would keep other writers waiting for seconds, so that's left to the proof.
fn State.may_credit(self, visit: Visit) -> Bool {
  property = @properties.get(visit.property) else return false
  :monitored(land) = property.standing else return false
  visit.root == property.root
    and visit.sighting.day >= land.monitored_from
    and visit.sighting.spots.all(spot => {
      land.cells.get(spot) is some(cell)
        and visit.sighting.day >= land.start_of(cell)
        and (visit.evidence is :walk(_) or not cell.needs_foot)
    })
}

// Whether this visit, which has just been added or withdrawn, can have moved a cell's day.
fn explains(visit: Visit, spot: Spot, was: Day?, now: Day?) -> Bool {
  day = visit.sighting.day
  if not visit.sighting.spots.has(spot) { return false }
  if visit.withdrawal is none {
    now == day and (was else day) <= day
  } else {
    was == day and (now else day) <= day
  }
}

// Whether none of this visit's cells has an earlier date than it does.
fn State.has_counted(self, visit: Visit) -> Bool {
  some(:monitored(land)) = @properties.get(visit.property)?.standing else return false
  Sighting { day, spots } = visit.sighting
  spots.all(spot => land.cells.get(spot)?.last_seen is some(seen) and seen >= day)
}

// Whether each of these cells, in whichever parcel has it now, is dated by the visits that count.
fn State.has_redated(self, root: Str, spots: Set<Spot>) -> Bool {
  walked = days_found(spots, @standing_around(root, needs_foot: true))
  seen = days_found(spots, @standing_around(root, needs_foot: false))
  @monitored_around(root).all(id => {
    some(:monitored(land)) = @properties.get(id)?.standing else return false
    land.cells.all((spot, cell) => {
      not spots.has(spot)
        or cell.last_seen == if cell.needs_foot { walked.get(spot) } else { seen.get(spot) }
    })
  })
}

// The day of the first sighting in the list that has each of these cells.
fn days_found(spots: Set<Spot>, sightings: [Sighting]) -> Map<Spot, Day> {
  var dates = Map<Spot, Day>(), undated = copy spots
  for sighting in sightings {
    for spot in undated.intersection(sighting.spots) {
      dates[spot] = sighting.day
      _ = undated.swap_remove(spot)
    }
  }

  dates
}

// Whether a new revision's changes are all that's different about its property's map.
fn State.has_applied(self, revision: Revision, before: State) -> Bool {
  property = @properties.get(revision.property) else return false
  (some(:monitored(was)), :monitored(now)) =
    (before.properties.get(revision.property)?.standing, property.standing) else return false
  revision.root == property.root
    and now.grid == was.grid
    and now.monitored_from == was.monitored_from
    and not revision.changes.is_empty()
    and revision.changes.value == now.changes_since(was)
}

// Whether a new amendment has what its property had before and after, and those differ.
fn State.has_amended(self, amendment: Amendment, before: State) -> Bool {
  id = amendment.property
  (some(:monitored(was)), some(:monitored(now))) =
    (before.properties.get(id)?.standing, @properties.get(id)?.standing) else return false
  amendment.before == was.setup() and amendment.after == now.setup() and was.setup() != now.setup()
}

// Whether the cells that a new revision gives are in no other parcel, and start no later than they
// ever have.
fn State.may_take_in(self, revision: Revision, before: State) -> Bool {
  spots = Set.of(revision.changes.filter((_, change) => change.after is not none).keys())
  starts = before.released_around(revision.root, spots)
  @taken_around(revision.root, revision.property, spots) is none
    and revision.changes.all((spot, change) => {
      now = change.after else return true
      first = change.before?.monitored_from else starts.get(spot)
      now.monitored_from <= (first else now.monitored_from)
    })
}

// Whether a new property is a map with no dates, or a parcel that its parent's division lists.
fn State.may_add(self, id: Str, property: Property) -> Bool {
  :monitored(land) = property.standing else return false
  parent = property.parent else return property.root == id and land == land.unvisited()
  whole = @properties.get(parent) else return false
  whole.standing is :divided(division) and division.parcels.has(id) and property.root == whole.root
}

// Whether the saved parcels have each of `whole`'s cells once, unchanged and due on the same day.
fn State.shares_out(self, whole_id: Str, whole: Land, division: Division) -> Bool {
  var placed = Set<Spot>()
  for id in division.parcels {
    some(Property { standing: :monitored(parcel), parent, .. }) =
      @properties.get(id) else return false
    if parent != whole_id or parcel.grid != whole.grid { return false }
    for spot, cell in parcel.cells {
      is_intact = cell == whole.cells.get(spot) and parcel.due(cell) == whole.due(cell)
      if not is_intact or not placed.add(spot) { return false }
    }
  }

  placed.size == whole.cells.size
}
