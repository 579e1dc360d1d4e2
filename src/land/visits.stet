// Which cells a visit is credited with, and the dates that this gives them.
part of land

pub type Evidence = walk(List<Route>) | aerial(List<Footprint>)

// The cells that one visit is credited with. Only `Land.sighting` makes a new one.
pub type Sighting { pub readonly day: Day, pub readonly spots: Frozen<Set<Spot>> }
pub Sighting is Equal

pub data SavedSighting { day: Day, spots: Frozen<Set<Spot>> }

// A Set grows by doubling as it's read. Without this, visits would take up to half as much memory
// again after a restart as they did before it.
pub Sighting is StandIn {
  fn stand_in(self) -> SavedSighting { SavedSighting { day: @day, spots: @spots } }

  fn from_stand_in(take saved: SavedSighting) -> Sighting? {
    SavedSighting { day, spots } = take saved
    var fitted = take spots
    fitted.edit_value(set => set.shrink_to_fit())
    Sighting { day, spots: fitted }
  }
}

fn SightMeters.of(self, terrain: Terrain) -> Sight {
  match terrain {
    :open => @open
    :woods => @woods
    :thicket => @thicket
  }
}

pub fn Land.sighting(self, day: Day, evidence: Evidence) -> Sighting {
  claim result.day == day
  claim is_credit_for(result, self, evidence)

  // A photograph never satisfies a cell that needs a visit on foot.
  claim every spot, cell in @cells {
    if cell.needs_foot and result.spots.has(spot) { evidence is :walk(_) }
  }

  seen = @cells.filter((spot, cell) => @start_of(cell) <= day and @is_shown(evidence, spot, cell))
  Sighting { day, spots: Frozen.of(Set.of(seen.keys())) }
}

// Whether a sighting has all of the cells that this evidence shows and that were being monitored on
// its day, and no others.
pub spec fn is_credit_for(sighting: Sighting, land: Land, evidence: Evidence) -> Bool {
  every spot: Spot {
    sighting.spots.has(spot)
      == (land.cells.get(spot) is some(cell)
        and first_day(land, cell) <= sighting.day
        and shows(land, evidence, spot, cell))
  }
}

// A visit's credit, worked out ahead of time, along with the land as it was then.
pub type Survey {
  pub readonly land: Land,
  pub readonly evidence: Evidence,
  pub readonly sighting: Sighting,
}
  claim is_credit_for(@sighting, @land, @evidence)

pub fn Survey.new(land: Land, day: Day, evidence: Evidence) -> Survey {
  claim identical(result.land, land) and result.sighting.day == day and result.evidence == evidence

  Survey { land, evidence, sighting: land.sighting(day, evidence) }
}

// Whether this credit still holds on the land as it is now. Other visits, and new intervals
// or seasons, don't affect it.
pub fn Survey.holds_on(self, land: Land) -> Bool {
  claim if result { is_credit_for(@sighting, land, @evidence) }
  claim if are_mapped_alike(land, @land)
      and land.grid == @land.grid
      and land.terms.sight_meters == @land.terms.sight_meters {
    result
  }

  sees_as_far = @evidence is :aerial(_) or land.terms.sight_meters == @land.terms.sight_meters
  sees_as_far and land.grid == @land.grid and land.has_same_cells(@land)
}

fn Land.is_shown(self, evidence: Evidence, spot: Spot, cell: Cell) -> Bool {
  claim result == shows(self, evidence, spot, cell)

  match evidence {
    :walk(routes) => {
      reach = @terms.sight_meters.of(cell.terrain)
      routes.any(route => sight.is_in_sight(@grid, spot, reach, route))
    }
    :aerial(photos) => not cell.needs_foot and photos.any(photo => photo.shows_all_of(@grid, spot))
  }
}

pub spec fn shows(land: Land, evidence: Evidence, spot: Spot, cell: Cell) -> Bool {
  reach = match cell.terrain {
    :open => land.terms.sight_meters.open
    :woods => land.terms.sight_meters.woods
    :thicket => land.terms.sight_meters.thicket
  }

  match evidence {
    :walk(routes) => any route in routes { sight.passes_in_sight(land.grid, spot, reach, route) }
    :aerial(photos) => not cell.needs_foot
      and any photo in photos { is_inside(photo, land.grid, spot) }
  }
}

// Whatever its season, land has the same due days and overdue cells, and gives the same credit.
pub proof fn seasons_change_no_dates_or_credit(a: Land, b: Land, day: Day, evidence: Evidence) {
  require identical(b, Land {
    ..a,
    terms: Terms { ..a.terms, closed_season: b.terms.closed_season },
  })

  claim every _, cell in a.cells { b.due(cell) == a.due(cell) }
  claim every spot: Spot { b.overdue(day).get(spot) == a.overdue(day).get(spot) }
  claim every spot: Spot {
    b.sighting(day, evidence).spots.has(spot) == a.sighting(day, evidence).spots.has(spot)
  }
}

// Visits may be reported in any order, so a cell keeps the later of its two days.
pub fn Land.record(edit self, sighting: Sighting) {
  claim identical(self, Land { ..old self, cells: @cells })
  claim every spot: Spot {
    if (old @cells).get(spot) is some(cell) and sighting.spots.has(spot) {
      @cells.get(spot)
        == Cell { ..cell, last_seen: max(sighting.day, cell.last_seen else sighting.day) }
    } else {
      @cells.get(spot) == (old @cells).get(spot)
    }
  }

  // A visit buys no time for a cell that it missed, and never brings a deadline forward.
  claim every spot, cell in old @cells {
    @cells.get(spot) is some(now)
      and (sighting.spots.has(spot) or time_runs_out(self, now) == time_runs_out(old self, cell))
      and (sighting.day < first_day(self, cell)
        or time_runs_out(self, now) >= time_runs_out(old self, cell))
  }

  for spot in sighting.spots {
    if edit @cells.get(spot) is some(cell) {
      if (cell.last_seen else sighting.day) <= sighting.day { cell.last_seen = sighting.day }
    }
  }
}

// When some cells were last seen, going by walks alone and by visits of any kind.
pub data Dates { walked: Map<Spot, Day>, seen: Map<Spot, Day> }

pub fn Dates.of(self, spot: Spot, needs_foot: Bool) -> Day? {
  if needs_foot { @walked.get(spot) } else { @seen.get(spot) }
}

// Gives each of these cells its day from `dates`, or none.
pub fn Land.redate(edit self, spots: Set<Spot>, dates: Dates) {
  claim identical(self, Land { ..old self, cells: @cells })
  claim every spot: Spot {
    if (old @cells).get(spot) is some(was) and spots.has(spot) {
      @cells.get(spot) == Cell { ..was, last_seen: dates.of(spot, was.needs_foot) }
    } else {
      @cells.get(spot) == (old @cells).get(spot)
    }
  }

  for spot, edit cell in @cells {
    if spots.has(spot) { cell.last_seen = dates.of(spot, cell.needs_foot) }
  }
}

// The latest day that each of these cells was seen, for those that were.
pub fn latest_days(spots: Set<Spot>, sightings: [Sighting]) -> Map<Spot, Day> {
  claim every spot in spots { is_latest(result.get(spot), spot, sightings) }

  newest_first = sightings.sorted_by(sighting => -sighting.day)
  var dates = Map<Spot, Day>(), undated = copy spots
  for done, sighting in newest_first {
    invariant every spot in spots { undated.has(spot) != dates.has(spot) }
    invariant every spot in undated {
      every i in 0..done { not newest_first[i].spots.has(spot) }
    }

    invariant every spot, day in dates { is_latest(day, spot, newest_first) }

    found = undated.intersection(sighting.spots)
    prove every spot in found { is_latest(sighting.day, spot, newest_first) }
    spec dated_before = dates
    spec undated_before = undated
    for spot in found {
      invariant every other: Spot {
        if found.has(other) and not _rest.has(other) {
          dates.get(other) == sighting.day and not undated.has(other)
        } else {
          dates.get(other) == dated_before.get(other)
            and undated.has(other) == undated_before.has(other)
        }
      }

      dates[spot] = sighting.day
      undated.swap_remove(spot)
    }
  }

  prove every spot in spots { is_latest(dates.get(spot), spot, newest_first) }
  dates
}

pub spec fn is_latest(last_seen: Day?, spot: Spot, sightings: [Sighting]) -> Bool {
  if last_seen is some(day) {
    (any sighting in sightings { sighting.spots.has(spot) and sighting.day == day })
      and every sighting in sightings { not sighting.spots.has(spot) or sighting.day <= day }
  } else {
    every sighting in sightings { not sighting.spots.has(spot) }
  }
}
