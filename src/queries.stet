// Lookups in the stored data, for the routes, the changes and the rules.
part of state

// The visits to all of the land that was first mapped as `root`, with the newest first.
pub fn State.visits_around(
  self,
  root: Str,
) -> store.Iter<Text, Visit, store.InMemory, store.ByIndex<(Text, Int)>> {
  from self
  claim not result.has_started

  @visits.all_by(it => it.root_and_day).under(root).reversed()
}

fn State.has_visits(self, root: Str) -> Bool {
  claim result == any id: Text { @visits.row(id)?.root == root }

  not @visits_around(root).limit(1).keys().is_empty()
}

// Whether a saved visit took its reporter past the daily limit. Staff have none, so that they can
// enter old records.
pub fn State.is_over_limit(self, visit: Visit, role: Int) -> Bool {
  if role >= Role.staff.level { return false }
  that_day = @visits.all_with_key(it => it.steward_and_date, visit.steward_and_date())
  that_day.map(row => row.value().daily_cost()).sum() > daily_limit
}

// The properties that now share the land that was first mapped as `root`.
fn State.monitored_around(self, root: Str) -> List<Text> {
  claim every id: Text {
    result.has(id)
      == (@properties.row(id) is some(property)
        and property.root == root
        and property.standing is :monitored(_))
  }

  @properties.all_with_key(it => it.root, root).keys()
}

// The credit of each visit around `root` that hasn't been withdrawn, with the newest first. For
// cells that need a visit on foot, it's only that of the walks.
fn State.standing_around(self, root: Str, needs_foot: Bool) -> List<Sighting> {
  claim @are_standing(root, needs_foot, result)

  ids = @visits_around(root).keys()
  prove every id in ids { @visits.row(id)?.root == root }
  prove every id: Text {
    if @visits.row(id)?.root == root { ids.has(id) }
  }

  ids.filter_map(id => {
    @visits.read(id, visit => {
      counts = visit.withdrawal is none and (visit.evidence is :walk(_) or not needs_foot)
      if counts { some(visit.sighting) } else { none }
    }) else panic("it has just been found")
  })
}

spec fn State.are_standing(self, root: Str, needs_foot: Bool, sightings: [Sighting]) -> Bool {
  (every id: Text {
    if @standing_credit(id, root, needs_foot) is some(credit) {
      any sighting in sightings { identical(sighting, credit) }
    }
  })
    and every sighting in sightings {
      any id: Text {
        identical(@standing_credit(id, root, needs_foot), some(sighting))
      }
    }
}

// Whether a property's grid may change. A parcel shares its grid with the rest of its original map,
// and a standing visit's credit would end up on ground that nobody saw.
fn State.may_move(self, property: Property) -> Bool {
  claim result == @is_movable(property)

  property.parent is none and @standing_around(property.root, needs_foot: false).is_empty()
}

spec fn State.is_movable(self, property: Property) -> Bool {
  property.parent is none and every id: Text {
    if @visits.row(id) is some(visit) and visit.root == property.root {
      visit.withdrawal is not none
    }
  }
}

// When each of these cells was last seen, whichever parcel of `root` had it then.
fn State.dates_around(self, root: Str, spots: Set<Spot>) -> Dates {
  claim @are_dates_of(root, spots, result)

  Dates {
    walked: latest_days(spots, @standing_around(root, needs_foot: true)),
    seen: latest_days(spots, @standing_around(root, needs_foot: false)),
  }
}

spec fn State.are_dates_of(self, root: Str, spots: Set<Spot>, dates: Dates) -> Bool {
  every spot in spots {
    @is_last_seen(root, spot, true, dates.walked.get(spot))
      and @is_last_seen(root, spot, false, dates.seen.get(spot))
  }
}

// One property's own revisions, with the last made first.
pub fn State.revisions_of(
  self,
  property: Str,
) -> store.Iter<Text, Revision, store.InMemory, store.ByIndex<Text>> {
  from self
  claim not result.has_started

  @revisions.all_with_key(it => it.property, property).reversed()
}

// One property's own amendments, with the last made first.
pub fn State.amendments_of(
  self,
  property: Str,
) -> store.Iter<Text, Amendment, store.InMemory, store.ByIndex<Text>> {
  from self
  claim not result.has_started

  @amendments.all_with_key(it => it.property, property).reversed()
}

// The earliest `monitored_from` that each of these cells has had when a parcel of `root` released
// it.
fn State.released_around(self, root: Str, spots: Set<Spot>) -> Map<Spot, Day> {
  claim every spot in spots { @is_released_start(root, spot, result.get(spot)) }

  var starts = Map<Spot, Day>()
  ids = @revisions.all_with_key(it => it.root, root).keys()
  prove every id: Text { ids.has(id) == (@revisions.row(id)?.root == root) }
  for done, id in ids {
    invariant every spot, start in starts {
      any other: Text { @start_released(other, root, spot) == start }
    }

    invariant every i in 0..done {
      every spot in spots {
        if @start_released(ids[i], root, spot) is some(start) {
          starts.get(spot) is some(earliest) and earliest <= start
        }
      }
    }

    revision = @revisions.get(id) else panic("it has just been found")
    spec earlier = starts
    for spot, change in revision.changes {
      invariant every other: Spot {
        if spots.has(other)
            and not _rest.has(other)
            and @start_released(id, root, other) is some(start) {
          starts.get(other) == min(start, earlier.get(other) else start)
        } else {
          starts.get(other) == earlier.get(other)
        }
      }

      if change.after is none and change.before is some(released) and spots.has(spot) {
        start = released.monitored_from
        starts[spot] = min(start, starts.get(spot) else start)
      }
    }
  }

  starts
}

spec fn State.is_released_start(self, root: Str, spot: Spot, start: Day?) -> Bool {
  (every id: Text {
    if @start_released(id, root, spot) is some(day) { start is some(earliest) and earliest <= day }
  }) and (start is none or any id: Text { @start_released(id, root, spot) == start })
}

// One of these cells that's in a parcel of `root` other than `id`, if any is.
fn State.taken_around(self, root: Str, id: Str, spots: Set<Spot>) -> Spot? {
  claim (result is none) == every spot in spots { @is_free_for(id, root, spot) }

  parcels = @monitored_around(root)
  for done, other in parcels {
    invariant every i in 0..done {
      every spot in spots { parcels[i] == id or @cell(parcels[i], spot) is none }
    }

    if other == id { continue }
    parcel = @properties.get(other) else panic("it has just been found")
    :monitored(land) = parcel.standing else panic("only a monitored property is in that index")
    for spot, _ in land.cells {
      if spots.has(spot) { return spot }
    }
  }

  none
}

spec fn State.is_free_for(self, id: Str, root: Str, spot: Spot) -> Bool {
  every other: Text {
    other == id or @root_of(other) != root or @cell(other, spot) is none
  }
}
