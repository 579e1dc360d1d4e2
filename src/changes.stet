// Every change that can be made to the State. No other module can edit its tables. Each says when
// it's accepted and what it saves, since a server that refused everything would keep the rules too.
part of state

// Whether one property's row is all that has changed of the properties and the visits.
spec fn State.saves_only(self, before: State, id: Str, row: Property?) -> Bool {
  identical(@properties.row(id), row)
    and @properties.differs_only_at(before.properties, id)
    and identical(@visits, before.visits)
}

// Whether each property that there was has the same name and owner, and the same grid and terms
// unless it's now divided.
spec fn State.keeps_terms(self, before: State) -> Bool {
  every id: Text {
    if before.properties.row(id) is some(was) {
      @properties.row(id)?.name == was.name
        and @properties.row(id)?.owner == was.owner
        and (@is_divided(id) or @land(id)?.terms == before.land(id)?.terms)
        and (@is_divided(id) or @land(id)?.grid == before.land(id)?.grid)
    }
  }
}

// Who changes which property, and when. `record_id` is for the visit, revision or amendment that
// the change adds.
pub type Stamp {
  pub readonly record_id: Text,
  pub readonly property_id: Text,
  pub readonly by: Text,
  pub readonly at: Moment,
}

// A route gives only the property's id, so it can't mix that up with the record's.
pub fn Stamp.new(edit tx: Tx, property_id: Str) -> Stamp {
  Stamp { record_id: tx.new_id(), property_id, by: caller_name(tx), at: tx.now }
}

// ## Maps

pub fn State.add_map(edit self, id: Str, name: Name, owner: Name, land: Land) -> Property {
  proved require every _, cell in land.cells { cell.last_seen is none }
  claim @saves_only(old self, id, result) and identical(@land(id), some(land))
  claim result.name == name and result.owner == owner
  claim if (old self).is_valid() { @is_valid() }

  property = Property { name, owner, root: id, parent: none, standing: :monitored(land) }
  @properties.insert(id, property)
  property
}

// New intervals and seasons apply at once. New sight distances and a new grid apply only to visits
// that are saved later.
pub fn State.amend(edit self, stamp: Stamp, name: Name, owner: Name, setup: Setup) -> Property {
  claim succeeds
    == ((old @properties).row(stamp.property_id) is some(property)
      and property.standing is :monitored(was)
      and (setup.grid == was.grid or (old self).is_movable(property)))
  claim if succeeds and (old self).land(stamp.property_id) is some(was) {
    @saves_only(old self, stamp.property_id, result)
      and @land(stamp.property_id) is some(now)
      and now.grid == setup.grid
      and now.terms == setup.terms
      and identical(now.cells, was.cells)
      and result.name == name
      and result.owner == owner
  }

  claim if succeeds and (old self).land(stamp.property_id) is some(was) and was.setup() != setup {
    @amendments.row(stamp.record_id) is some(amendment)
      and amendment.property == stamp.property_id
      and amendment.by == stamp.by
      and amendment.at == stamp.at
  }

  claim if (old self).is_valid() { @is_valid() }

  was = error.found(@properties.get(stamp.property_id))
  var land = was.land()
  before = land.setup()
  if setup.grid != before.grid and not @may_move(was) {
    fail error.conflict(
      "a parcel, or a map with a visit that stands, can't be moved",
      code: "has_history",
    )
  }

  if setup != before {
    Stamp { record_id, property_id, by, at } = stamp
    @amendments.insert(record_id, Amendment { property: property_id, by, at, before, after: setup })
  }

  land.grid = setup.grid
  land.terms = setup.terms
  property = Property { ..was, name, owner, standing: :monitored(land) }
  @properties.put(stamp.property_id, property)
  property
}

// This is for a map that was drawn wrong. Its revisions and amendments go with it.
pub fn State.remove_map(edit self, id: Str) {
  claim succeeds
    == ((old self).land(id) is not none
      and (old @properties).row(id)?.parent is none
      and every visit: Text { (old @visits).row(visit)?.root != id })

  claim if succeeds { @saves_only(old self, id, none) }
  claim if succeeds {
    every revision: Text {
      was = (old @revisions).row(revision)
      if was?.property == id {
        @revisions.row(revision) is none
      } else {
        identical(@revisions.row(revision), was)
      }
    }
  }

  claim if succeeds {
    every amendment: Text {
      was = (old @amendments).row(amendment)
      if was?.property == id {
        @amendments.row(amendment) is none
      } else {
        identical(@amendments.row(amendment), was)
      }
    }
  }

  claim if (old self).is_valid() { @is_valid() }

  property = error.found(@properties.get(id))
  if property.parent is not none or property.standing is :divided(_) or @has_visits(id) {
    fail error.conflict("this property has a history, so it has to be kept", code: "has_history")
  }

  own = @revisions_of(id).keys()
  prove every revision: Text {
    own.has(revision) == (@revisions.row(revision)?.property == id)
  }

  for done, revision in own {
    invariant identical(@properties, old @properties) and identical(@visits, old @visits)
    invariant every other: Text {
      if own[..done].has(other) {
        @revisions.row(other) is none
      } else {
        identical(@revisions.row(other), (old @revisions).row(other))
      }
    }

    @revisions.remove(revision)
  }

  @remove_amendments(id)
  @properties.remove(id)
}

fn State.remove_amendments(edit self, property: Str) {
  claim identical(self, State { ..old self, amendments: @amendments })
  claim every id: Text {
    was = (old @amendments).row(id)
    identical(@amendments.row(id), if was?.property == property { none } else { was })
  }

  own = @amendments_of(property).keys()
  for done, id in own {
    invariant every other: Text {
      if own[..done].has(other) {
        @amendments.row(other) is none
      } else {
        identical(@amendments.row(other), (old @amendments).row(other))
      }
    }

    @amendments.remove(id)
  }
}

// ## Visits

// The sight distances, the grid or the cells have changed since the visit was measured.
pub data StaleSurvey {}

// Returns the visit as it was saved, and the land with its new dates.
pub fn State.add_visit(edit self, stamp: Stamp, notes: Str, survey: Survey) -> (Visit, Land) {
  claim succeeds
    == ((old self).land(stamp.property_id) is some(was)
      and survey.sighting.day >= was.monitored_from
      and survey.holds_on(was))
  claim if succeeds {
    (visit, land) = result
    identical(@visits.row(stamp.record_id), some(visit))
      and @visits.differs_only_at(old @visits, stamp.record_id)
      and identical(@land(stamp.property_id), some(land))
      and @properties.differs_only_at(old @properties, stamp.property_id)
      and @keeps_terms(old self)
      and visit.property == stamp.property_id
      and visit.steward == stamp.by
      and visit.reported_at == stamp.at
      and visit.notes == notes
      and visit.sighting.day == survey.sighting.day
      and visit.evidence == survey.evidence
      and visit.withdrawal is none
  }

  claim if (old self).is_valid() { @is_valid() }

  property = error.found(@properties.get(stamp.property_id))
  var land = property.land()
  sighting = survey.sighting
  if sighting.day < land.monitored_from {
    fail error.with_field(error.bad_request("that date is before monitoring began"), "date")
  }

  if not survey.holds_on(land) { fail StaleSurvey {} }
  visit = Visit {
    property: stamp.property_id,
    root: property.root,
    steward: stamp.by,
    reported_at: stamp.at,
    notes,
    evidence: survey.evidence,
    sighting,
  }

  land.record(sighting)
  @properties.put(stamp.property_id, Property { ..property, standing: :monitored(land) })
  @visits.insert(stamp.record_id, visit)
  prove if (old self).is_valid() { @is_valid() } by {
    visit_keeps_valid(old self, self, stamp.record_id, visit)
  }

  (visit, land)
}

pub fn State.withdraw(edit self, id: Str, withdrawal: Withdrawal) -> Visit {
  claim succeeds == ((old @visits).row(id) is some(was) and was.withdrawal is none)
  claim if succeeds {
    identical(@visits.row(id), some(result))
      and @visits.differs_only_at(old @visits, id)
      and result.withdrawal == withdrawal
      and @keeps_terms(old self)
  }

  claim if (old self).is_valid() { @is_valid() }

  var visit = error.found(@visits.get(id))
  if visit.withdrawal is not none {
    fail error.conflict("this visit has already been withdrawn", code: "withdrawn")
  }

  visit.withdrawal = withdrawal
  @visits.put(id, visit)

  dates = @dates_around(visit.root, visit.sighting.spots)
  heirs = @monitored_around(visit.root)
  spec visits = @visits
  for done, heir_id in heirs {
    invariant identical(@visits, visits) and only_redates(old self, self)
    invariant @keeps_terms(old self)
    invariant every property: Text {
      every spot: Spot {
        if heirs[..done].has(property) and visit.sighting.spots.has(spot) {
          is_redated(self, property, spot, dates)
        } else {
          @cell(property, spot) == (old self).cell(property, spot)
        }
      }
    }

    heir = @properties.get(heir_id) else panic("it has just been found")
    :monitored(was) = heir.standing else panic("only a monitored property is in that index")
    if not was.cells.any((spot, _) => visit.sighting.spots.has(spot)) { continue }
    var land = copy was
    land.redate(visit.sighting.spots, dates)
    @properties.put(heir_id, Property { ..heir, standing: :monitored(land) })
  }

  prove if (old self).is_valid() { @is_valid() } by {
    withdrawal_keeps_valid(old self, self, id, visit, dates)
  }

  visit
}

// ## Revision

// Another parcel of the same map has this cell.
pub data Taken { spot: Spot }

// Returns the revision and its property, as they were saved.
pub fn State.revise(
  edit self,
  stamp: Stamp,
  reason: Str,
  proposal: Proposal,
) -> (Revision, Property) {
  claim succeeds
    == ((old self).land(stamp.property_id) is some(was)
      and (old self).root_of(stamp.property_id) is some(root)
      and is_acceptable(was, proposal)
      and every given in proposal.cells {
        (old self).is_free_for(stamp.property_id, root, given.spot())
      })

  claim if succeeds {
    (revision, property) = result
    identical(@revisions.row(stamp.record_id), some(revision))
      and @revisions.differs_only_at(old @revisions, stamp.record_id)
      and identical(@properties.row(stamp.property_id), some(property))
      and @properties.differs_only_at(old @properties, stamp.property_id)
      and @keeps_terms(old self)
      and revision.property == stamp.property_id
      and revision.by == stamp.by
      and revision.at == stamp.at
      and revision.reason == reason
  }

  claim if succeeds and (old self).land(stamp.property_id) is some(was) {
    @land(stamp.property_id) is some(now)
      and is_as_proposed(
        was,
        now,
        proposal,
        (old self).released_around(result.0.root, proposal.given_spots()),
      )
  }

  claim if (old self).is_valid() { @is_valid() }
  claim if succeeds and (old self).is_valid() { @delays_no_start(old self) }

  var property = error.found(@properties.get(stamp.property_id))
  (was, root, given) = (property.land(), copy property.root, proposal.given_spots())
  starts = @released_around(root, given)
  var land = was.revised(proposal, starts)
  if @taken_around(root, stamp.property_id, given) is some(spot) { fail Taken { spot } }

  changes = land.changes_since(was)
  spots = Set.of(changes.keys())
  dates = @dates_around(root, spots)
  spec undated = land
  land.redate(spots, dates)
  spec now = land
  prove every spot: Spot { mapping_in(now, spot) == mapping_in(undated, spot) }
  prove if @is_valid() {
    every spot, cell in now.cells { @is_last_seen(root, spot, cell.needs_foot, cell.last_seen) }
  } by {
    prove every spot, cell in now.cells {
      @is_last_seen(root, spot, cell.needs_foot, cell.last_seen)
    } by {
      if spots.has(spot) {
        prove cell.last_seen == dates.of(spot, cell.needs_foot)
      } else {
        prove mapping_in(was, spot) == mapping_in(now, spot)
        prove @has_right_date(stamp.property_id, spot)
      }
    }
  }

  property.standing = :monitored(land)

  Stamp { by, at, .. } = stamp
  revision = Revision {
    property: stamp.property_id,
    root,
    by,
    at,
    reason,
    changes: Frozen.of(changes),
  }

  @properties.put(stamp.property_id, property)
  @revisions.insert(stamp.record_id, revision)
  prove adds_fairly(old self, revision, was, now) by {
    proposal_adds_fairly(old self, revision, was, undated, proposal, starts)
  }

  prove if (old self).is_valid() { @is_valid() and @delays_no_start(old self) } by {
    revision_keeps_valid(old self, self, stamp.record_id, revision, was, now)
    revision_delays_no_start(old self, self, stamp.record_id, revision, was, now)
  }

  (revision, property)
}

// ## Division

// What one new owner gets. `id` is the parcel's.
pub data Share { id: Text, name: Name, owner: Name, spots: Set<Spot> }

pub fn State.divide(edit self, id: Str, shares: [Share], at: Moment) {
  claim succeeds
    == ((old self).land(id) is some(was) and are_fair_shares(was, shares.map(share => share.spots)))
  claim if succeeds {
    @is_divided(id) and every share in shares {
      @properties.row(share.id) is some(parcel)
        and parcel.name == share.name
        and parcel.owner == share.owner
        and parcel.parent == id
        and @land(share.id)?.terms == (old self).land(id)?.terms
        and @land(share.id)?.monitored_from == (old self).land(id)?.monitored_from
        and every spot: Spot { (@cell(share.id, spot) is not none) == share.spots.has(spot) }
    }
  }

  claim if (old self).is_valid() { @is_valid() }
  claim @keeps_cells(old self)
  claim @keeps_terms(old self)

  whole = error.found(@properties.get(id))
  was = whole.land()
  lands = was.divide(shares.map(share => share.spots))
  spec ids = shares.map(share => share.id)
  for i, land in lands {
    invariant @properties.row(id) is not none and adds_parcels(old self, self, id, ids[..i], lands)
    invariant every j in 0..i {
      @properties.row(ids[j])?.name == shares[j].name
        and @properties.row(ids[j])?.owner == shares[j].owner
    }

    Share { name, owner, .. } = shares[i]
    parcel = Property { name, owner, root: whole.root, parent: id, standing: :monitored(land) }
    @properties.insert(shares[i].id, parcel)
  }

  division = Division { at, parcels: shares.map(share => share.id) }
  @properties.put(id, Property { ..whole, standing: :divided(division) })
  proof division_keeps_cells(old self, self, id, ids, lands, was)
  prove if (old self).is_valid() { @is_valid() } by {
    division_keeps_valid(old self, self, id, ids, lands)
  }
}
