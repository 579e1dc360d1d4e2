// The rules that every change has to pass before it's saved. src/state.tests breaks each of them.
part of state

pub State is saved_state.Stored {
  keeps_members = true

  // This runs after every change, whichever route made it. If a rule is broken, nothing is saved.
  fn rules(before: State, after: State, edit tx: Tx) {
    save = Save(before, after, tx.role, tx.now)
    tx.guard_rule("only staff set or change an obligation", save.leaves_obligations_to_staff())
    tx.guard_rule("a visit is never lost or rewritten", save.keeps_visits())
    tx.guard_rule("stewards report visits, and only staff withdraw them", save.may_change_visits())
    tx.guard_rule("a steward stores only so much in a day", save.is_within_daily_limit())
    tx.guard_rule("a visit is credited only with cells that it can satisfy", save.credits_fairly())
    tx.guard_rule("a visit isn't dated in the future", save.adds_no_future_visit())
    tx.guard_rule("revisions are kept in order, and never rewritten", save.keeps_revisions())
    tx.guard_rule("a revision records just what changed on its map", save.has_true_revisions())
    tx.guard_rule("a revised cell is in no other parcel, and starts no later", save.may_add_cells())
    tx.guard_rule("amendments are kept in order, and never rewritten", save.keeps_amendments())
    tx.guard_rule(
      "a grid and terms change just as an amendment records",
      save.records_new_setups() and save.has_true_amendments(),
    )

    tx.guard_rule("no parcel moves, and no map with a standing visit", save.moves_no_history())
    tx.guard_rule("a visit refreshes only the cells that it covers", save.explains_new_dates())
    tx.guard_rule("a cell has the date of its latest standing visit", save.keeps_dates_latest())
    tx.guard_rule("each cell is in exactly one property, with its history", save.keeps_cells())
    tx.guard_rule(
      "a property starts as an unvisited map or a parcel, and keeps that origin",
      save.keeps_origins(),
    )

    // These are proved of every route. Only the tests that break a rule on purpose skip them.
    if not tx.skips_proof {
      proved require after.credits_exactly(before)
      proved require after.keeps_visits(before)
      proved require after.keeps_divisions(before)
      proved require after.keeps_revisions(before)
      proved require after.records_exactly(before)
      proved require after.keeps_amendments(before)
      proved require after.amends_exactly(before)
      proved require after.records_every_amendment(before)
      proved require after.moves_no_history(before)
      proved require if before.is_valid() { after.is_valid() }
      proved require if before.is_valid() { after.keeps_cells(before) }
      proved require if before.is_valid() { after.delays_no_start(before) }
    }
  }
}

// One change that's about to be saved, with the role of whoever made it.
type Save {
  before: read State,
  after: read State,
  role: Int,
  at: Moment,

  // The rows that it has added or edited, as they are now.
  visits: List<Visit>,
  revisions: List<Revision>,
  amendments: List<Amendment>,
}

fn Save.new(before: State, after: State, role: Int, at: Moment) -> Save {
  // A new table won't compile until it's listed here.
  State { properties: _, visits, revisions, amendments } = after
  Save {
    before,
    after,
    role,
    at,
    visits: written_rows(before.visits, visits),
    revisions: written_rows(before.revisions, revisions),
    amendments: written_rows(before.amendments, amendments),
  }
}

fn written_rows<V: Copy + Equal + Owned, By: store.Indexes<Text, V>>(
  before: store.Table<Text, V, store.InMemory, By>,
  after: store.Table<Text, V, store.InMemory, By>,
) -> List<V> {
  var rows = List<V>()
  _ = after.all_changes(before, (_, _, now) => {
    if now is some(row) { rows.push(row) }
    true
  })

  rows
}

// A property's land before and after a change, if it's monitored both times.
fn both_lands(was: Property?, now: Property?) -> (read Land, read Land)? {
  some(Property { standing: :monitored(earlier), .. }) = was else return none
  some(Property { standing: :monitored(later), .. }) = now else return none
  (earlier, later)
}

// ## Who may change what

fn Save.leaves_obligations_to_staff(self) -> Bool {
  if @role >= Role.staff.level { return true }
  @after.properties.all_changes(@before.properties, (_, was, now) => is_same_obligation(was, now))
}

// Whether two versions of a property differ only in when their cells were seen.
fn is_same_obligation(was: Property?, now: Property?) -> Bool {
  was is some(a)
    and now is some(b)
    and both_lands(was, now) is some((earlier, later))
    and a == Property { ..b, standing: a.standing }
    and earlier.unvisited() == later.unvisited()
}

fn Save.may_change_visits(self) -> Bool {
  @visits.all(visit => {
    @role >= if visit.withdrawal is none { Role.steward.level } else { Role.staff.level }
  })
}

fn Save.is_within_daily_limit(self) -> Bool {
  not @visits.any(visit => @after.is_over_limit(visit, @role))
}

// ## Visits

fn Save.keeps_visits(self) -> Bool {
  @after.visits.all_changes(@before.visits, (_, was, now) => {
    visit = now else return false
    was is none or was == Visit { ..visit, withdrawal: none }
  })
}

fn Save.adds_no_future_visit(self) -> Bool {
  @after.visits.all_new_values(
    @before.visits,
    visit => visit.sighting.day,
    day => days.has_begun(day, @at),
  )
}

fn Save.credits_fairly(self) -> Bool {
  @after.visits.all_changes(@before.visits, (_, was, now) => {
    was is not none or (now is some(visit) and @after.may_credit(visit))
  })
}

// Whether a new visit's cells are all in its own property, and accept that kind of visit. Measuring
// its routes again would keep other writers waiting for seconds, so that's left to the proof.
fn State.may_credit(self, visit: Visit) -> Bool {
  property = @properties.get(visit.property) else return false
  :monitored(land) = property.standing else return false
  visit.root == property.root
    and visit.sighting.day >= land.monitored_from
    and visit.sighting.spots.all(spot => {
      land.cells.get(spot) is some(cell)
        and visit.sighting.day >= land.start_of(cell)
        and (visit.evidence is :walk(_) or not cell.needs_foot)
    })
}

// ## Revisions and amendments

fn Save.keeps_revisions(self) -> Bool {
  @after.revisions.all_changes(@before.revisions, (id, was, now) => {
    @keeps_record(id, was?.property, now?.property, of => @after.revisions_of(of).limit(1).keys())
  })
}

fn Save.keeps_amendments(self) -> Bool {
  @after.amendments.all_changes(@before.amendments, (id, was, now) => {
    @keeps_record(id, was?.property, now?.property, of => @after.amendments_of(of).limit(1).keys())
  })
}

// Whether a record that has changed is new and its property's latest, or has gone along with its
// property. `was` and `now` name that property, or are none where there's no record.
fn Save.keeps_record(
  self,
  id: Str,
  was: Text?,
  now: Text?,
  latest_of: fn(Str) -> List<Text>,
) -> Bool {
  if was is some(property) { return now is none and not @after.properties.has(property) }
  now is some(property) and latest_of(property) == [id]
}

// Whether each new revision's changes are all that's different about its property's map.
fn Save.has_true_revisions(self) -> Bool {
  @revisions.all(revision => {
    id = revision.property
    (was, now) = (@before.properties.get(id), @after.properties.get(id))
    (earlier, later) = both_lands(was, now) else return false
    revision.root == now?.root
      and later.grid == earlier.grid
      and later.monitored_from == earlier.monitored_from
      and not revision.changes.is_empty()
      and revision.changes.value == later.changes_since(earlier)
  })
}

// Whether the cells that each new revision gives are in no other parcel, and start no later than
// they ever have.
fn Save.may_add_cells(self) -> Bool {
  @revisions.all(revision => {
    spots = Set.of(revision.changes.filter((_, change) => change.after is not none).keys())
    starts = @before.released_around(revision.root, spots)
    @after.taken_around(revision.root, revision.property, spots) is none
      and revision.changes.all((spot, change) => {
        now = change.after else return true
        first = change.before?.monitored_from else starts.get(spot)
        now.monitored_from <= (first else now.monitored_from)
      })
  })
}

// Whether each property with a new grid or new terms has a new amendment.
fn Save.records_new_setups(self) -> Bool {
  @after.properties.all_changes(@before.properties, (id, was, now) => {
    (earlier, later) = both_lands(was, now) else return true
    earlier.setup() == later.setup() or @amendments.any(amendment => amendment.property == id)
  })
}

// Whether each new amendment has what its property had before and after, and those differ.
fn Save.has_true_amendments(self) -> Bool {
  @amendments.all(amendment => {
    id = amendment.property
    (was, now) = (@before.properties.get(id), @after.properties.get(id))
    (earlier, later) = both_lands(was, now) else return false
    amendment.before == earlier.setup()
      and amendment.after == later.setup()
      and earlier.setup() != later.setup()
  })
}

fn Save.moves_no_history(self) -> Bool {
  @after.properties.all_changes(@before.properties, (_, was, now) => {
    (earlier, later) = both_lands(was, now) else return true
    earlier.grid == later.grid or (now is some(property) and @after.may_move(property))
  })
}

// ## When cells were last seen

// Whether each cell whose date has changed was revised, or is in a visit that explains the change.
fn Save.explains_new_dates(self) -> Bool {
  @after.properties.all_changes(@before.properties, (id, was, now) => {
    (earlier, later) = both_lands(was, now) else return true
    later.cells.all((spot, cell) => {
      last_seen = earlier.cells.get(spot)?.last_seen
      cell.last_seen == last_seen
        or @revisions.any(revision => revision.property == id and revision.changes.has(spot))
        or @visits.any(
          visit => visit.root == now?.root and explains(visit, spot, last_seen, cell.last_seen)
        )
    })
  })
}

// Whether this visit, which has just been added or withdrawn, can have moved a cell's day.
fn explains(visit: Visit, spot: Spot, was: Day?, now: Day?) -> Bool {
  day = visit.sighting.day
  if not visit.sighting.spots.has(spot) { return false }
  if visit.withdrawal is none {
    now == day and (was else day) <= day
  } else {
    was == day and (now else day) <= day
  }
}

fn Save.keeps_dates_latest(self) -> Bool {
  follow_visits = @visits.all(visit => {
    if visit.withdrawal is none {
      @after.has_counted(visit)
    } else {
      @after.has_redated(visit.root, visit.sighting.spots)
    }
  })

  follow_visits and @revisions.all(revision => {
    @after.has_redated(revision.root, Set.of(revision.changes.keys()))
  })
}

// Whether none of this visit's cells has an earlier date than it does.
fn State.has_counted(self, visit: Visit) -> Bool {
  some(:monitored(land)) = @properties.get(visit.property)?.standing else return false
  Sighting { day, spots } = visit.sighting
  spots.all(spot => land.cells.get(spot)?.last_seen is some(seen) and seen >= day)
}

// Whether each of these cells, in whichever parcel has it now, is dated by the visits that count.
fn State.has_redated(self, root: Str, spots: Set<Spot>) -> Bool {
  walked = days_found(spots, @standing_around(root, needs_foot: true))
  seen = days_found(spots, @standing_around(root, needs_foot: false))
  @monitored_around(root).all(id => {
    some(:monitored(land)) = @properties.get(id)?.standing else return false
    land.cells.all((spot, cell) => {
      not spots.has(spot)
        or cell.last_seen == if cell.needs_foot { walked.get(spot) } else { seen.get(spot) }
    })
  })
}

// The latest day that each of these cells was seen. It takes the first sighting that has the cell,
// so the list has to be newest first, as `standing_around`'s is. The dates that it checks came from
// `latest_days`, so it mustn't call that: a slip there would then pass its own check.
fn days_found(spots: Set<Spot>, newest_first: [Sighting]) -> Map<Spot, Day> {
  var dates = Map<Spot, Day>(), undated = copy spots
  for sighting in newest_first {
    for spot in undated.intersection(sighting.spots) {
      dates[spot] = sighting.day
      _ = undated.swap_remove(spot)
    }
  }

  dates
}

// ## Which property has each cell

fn Save.keeps_cells(self) -> Bool {
  @after.properties.all_changes(@before.properties, (id, was, now) => {
    match (was?.standing, now?.standing) {
      (none, _) => true  // `keeps_origins` is for these.
      (some(:monitored(earlier)), some(:monitored(later))) =>
        @revisions.any(revision => revision.property == id) or earlier.has_same_cells(later)
      (some(:monitored(whole)), some(:divided(division))) => @after.shares_out(id, whole, division)
      (some(:monitored(_)), none) => was?.root == id and not @after.has_visits(id)
      (some(:divided(_)), _) => false
    }
  })
}

// Whether the saved parcels have each of `whole`'s cells once, unchanged and due on the same day.
fn State.shares_out(self, whole_id: Str, whole: Land, division: Division) -> Bool {
  var placed = Set<Spot>()
  for id in division.parcels {
    some(Property { standing: :monitored(parcel), parent, .. }) =
      @properties.get(id) else return false
    if parent != whole_id or parcel.grid != whole.grid { return false }
    for spot, cell in parcel.cells {
      is_intact = cell == whole.cells.get(spot) and parcel.due(cell) == whole.due(cell)
      if not is_intact or not placed.add(spot) { return false }
    }
  }

  placed.size == whole.cells.size
}

fn Save.keeps_origins(self) -> Bool {
  @after.properties.all_changes(@before.properties, (id, was, now) => {
    property = now else return true
    earlier = was else return @after.may_add(id, property)
    earlier.root == property.root and earlier.parent == property.parent
  })
}

// Whether a new property is a map with no dates, or a parcel that its parent's division lists.
fn State.may_add(self, id: Str, property: Property) -> Bool {
  :monitored(land) = property.standing else return false
  parent = property.parent else return property.root == id and land == land.unvisited()
  whole = @properties.get(parent) else return false
  whole.standing is :divided(division) and division.parcels.has(id) and property.root == whole.root
}
