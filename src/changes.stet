// Every change that can be made to the State. No other module can edit its tables.
part of state

pub fn State.add_map(edit self, id: Str, name: Name, owner: Name, land: Land) -> Property {
  proved require every _, cell in land.cells { cell.last_seen is none }
  claim if (old self).is_valid() { @is_valid() }

  property = Property { name, owner, root: id, parent: none, standing: :monitored(land) }
  @properties.insert(id, property)
  property
}

// New intervals apply at once. New sight distances apply only to walks that are reported later.
pub fn State.amend(edit self, id: Str, name: Name, owner: Name, terms: Terms) -> Property {
  claim if (old self).is_valid() { @is_valid() }

  was = error.found(@properties.get(id))
  var land = was.land()
  land.terms = terms
  property = Property { ..was, name, owner, standing: :monitored(land) }
  @properties.put(id, property)
  property
}

// This is for a map that was drawn wrong.
pub fn State.remove_map(edit self, id: Str) {
  claim if (old self).is_valid() { @is_valid() }

  property = error.found(@properties.get(id))
  if property.parent is not none or property.standing is :divided(_) or @has_visits(id) {
    fail error.conflict("this property has a history, so it has to be kept", code: "has_history")
  }

  @properties.remove(id)
}

// ## Visits

pub data Report { property: Text, steward: Text, at: Moment, notes: Text }

// Returns the visit as it was saved, and the land with its new dates.
pub fn State.add_visit(edit self, id: Str, report: Report, survey: Survey) -> (Visit, Land) {
  claim if (old self).is_valid() { @is_valid() }

  property = error.found(@properties.get(report.property))
  var land = property.land()
  sighting = survey.credit_on(land)
  if sighting.day < land.monitored_from {
    fail error.with_field(error.bad_request("that date is before monitoring began"), "date")
  }

  visit = Visit {
    property: report.property,
    root: property.root,
    steward: report.steward,
    reported_at: report.at,
    notes: report.notes,
    evidence: survey.evidence,
    sighting,
  }

  land.record(sighting)
  @properties.put(report.property, Property { ..property, standing: :monitored(land) })
  @visits.insert(id, visit)
  prove if (old self).is_valid() { @is_valid() } by { visit_keeps_valid(old self, self, id, visit) }
  (visit, land)
}

pub fn State.withdraw(edit self, id: Str, withdrawal: Withdrawal) -> Visit {
  claim if (old self).is_valid() { @is_valid() }

  var visit = error.found(@visits.get(id))
  if visit.withdrawal is not none {
    fail error.conflict("this visit has already been withdrawn", code: "withdrawn")
  }

  visit.withdrawal = withdrawal
  @visits.put(id, visit)

  others = @standing_around(visit.root)
  heirs = @monitored_around(visit.root)
  spec visits = @visits
  for done, heir_id in heirs {
    invariant identical(@visits, visits) and only_redates(old self, self)
    invariant every property: Text {
      every spot: Spot {
        if heirs[..done].has(property) and visit.sighting.spots.has(spot) {
          is_redated(self, property, spot, others)
        } else {
          @cell(property, spot) == (old self).cell(property, spot)
        }
      }
    }

    heir = @properties.get(heir_id) else panic("it has just been found")
    :monitored(was) = heir.standing else panic("only a monitored property is in that index")
    if not was.cells.any((spot, _) => visit.sighting.spots.has(spot)) { continue }
    var land = copy was
    land.withdraw(visit.sighting, others)
    @properties.put(heir_id, Property { ..heir, standing: :monitored(land) })
  }

  prove if (old self).is_valid() { @is_valid() } by {
    withdrawal_keeps_valid(old self, self, id, visit, others)
  }

  visit
}

// ## Division

// What one new owner gets. `id` is the parcel's.
pub data Share { id: Text, name: Name, owner: Name, spots: Set<Spot> }

pub fn State.divide(edit self, id: Str, shares: [Share], at: Moment) {
  claim if (old self).is_valid() { @is_valid() }
  claim @keeps_cells(old self)

  whole = error.found(@properties.get(id))
  was = whole.land()
  lands = was.divide(shares.map(share => share.spots))
  spec ids = shares.map(share => share.id)
  for i, land in lands {
    invariant @properties.row(id) is not none and adds_parcels(old self, self, id, ids[..i], lands)

    Share { name, owner, .. } = shares[i]
    parcel = Property { name, owner, root: whole.root, parent: id, standing: :monitored(land) }
    @properties.insert(shares[i].id, parcel)
  }

  division = Division { at, parcels: shares.map(share => share.id) }
  @properties.put(id, Property { ..whole, standing: :divided(division) })
  proof division_keeps_cells(old self, self, id, ids, lands, was)
  prove if (old self).is_valid() { @is_valid() } by {
    division_keeps_valid(old self, self, id, ids, lands)
  }
}
