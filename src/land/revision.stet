// Adding, changing and releasing cells, and the record of what that changed.
part of land

// What staff ask for, and when. None of its `cells` is to start later than its `monitored_from`.
pub data Proposal { cells: List<MappedCell>, release: List<Spot>, monitored_from: Day?, today: Day }

pub fn Proposal.given_spots(self) -> Set<Spot> { Set.of(@cells.map(given => given.spot())) }

pub type BadRevision =
  | too_early
  | repeated(Spot)
  | not_mapped(Spot)
  | no_change
  | no_cells
  | too_many_cells

pub spec fn is_acceptable(land: Land, proposal: Proposal) -> Bool {
  Proposal { cells, release, monitored_from, .. } = proposal
  kept = land.cells.count((spot, _) => not release.has(spot))
  added = cells.count(given => not land.cells.has(given.spot()))
  (monitored_from else land.monitored_from) >= land.monitored_from
    and are_distinct(cells.map(given => given.spot()) + release)
    and (every spot in release { land.cells.has(spot) })
    and (not release.is_empty() or any given in cells { not is_already_so(land, given, proposal) })
    and 1 <= kept + added <= 20_000
}

spec fn are_distinct(spots: [Spot]) -> Bool {
  every i in 0..spots.size {
    every j in 0..i { spots[i] != spots[j] }
  }
}

spec fn is_already_so(land: Land, given: MappedCell, proposal: Proposal) -> Bool {
  land.cells.get(given.spot()) is some(cell)
    and is_as_given(cell, given)
    and not moves_back(proposal, first_day(land, cell))
}

spec fn moves_back(proposal: Proposal, start: Day) -> Bool {
  proposal.monitored_from is some(day) and day < start
}

spec fn is_as_given(cell: Cell, given: MappedCell) -> Bool {
  cell.feature == given.feature
    and cell.terrain == given.terrain
    and cell.needs_foot == given.needs_foot
}

// Whether `now` has the cells that were given, lacks those released, and has the rest as they were.
pub spec fn is_as_proposed(
  was: Land,
  now: Land,
  proposal: Proposal,
  starts: Map<Spot, Day>,
) -> Bool {
  (every given in proposal.cells { is_placed(was, now.cells, given, proposal, starts) })
    and (every spot in proposal.release { not now.cells.has(spot) })
    and every spot: Spot {
      proposal.release.has(spot)
        or (any given in proposal.cells { given.spot() == spot })
        or now.cells.get(spot) == was.cells.get(spot)
    }
}

// Whether `cells` has one as it was given, with the right start.
spec fn is_placed(
  was: Land,
  cells: Map<Spot, Cell>,
  given: MappedCell,
  proposal: Proposal,
  starts: Map<Spot, Day>,
) -> Bool {
  cells.get(given.spot()) is some(cell)
    and is_as_given(cell, given)
    and cell.monitored_from == proposed_start(was, given.spot(), proposal, starts)
}

// A cell keeps the start that it has, or had when it was released, unless the proposal's is
// earlier. A new one gets the proposal's, or else today's.
spec fn proposed_start(was: Land, spot: Spot, proposal: Proposal, starts: Map<Spot, Day>) -> Day? {
  if was.cells.get(spot) is some(earlier) {
    if moves_back(proposal, first_day(was, earlier)) {
      proposal.monitored_from
    } else {
      earlier.monitored_from
    }
  } else if starts.get(spot) is some(start) {
    if moves_back(proposal, start) { proposal.monitored_from } else { some(start) }
  } else {
    some(proposal.monitored_from else max(proposal.today, was.monitored_from))
  }
}

// For any cell that's coming back, `starts` has the earliest `monitored_from` that it was released
// with. This leaves the dates as they were, so the cells that it changes still have to go through
// `redate`.
pub fn Land.revised(self, proposal: Proposal, starts: Map<Spot, Day>) -> Land {
  claim succeeds == is_acceptable(self, proposal)
  claim if succeeds { identical(result, Land { ..self, cells: result.cells }) }
  claim if succeeds { is_as_proposed(self, result, proposal, starts) }
  claim if succeeds {
    every spot, cell in result.cells { cell.last_seen == @cells.get(spot)?.last_seen }
  }

  if proposal.monitored_from is some(day) and day < @monitored_from { fail BadRevision.too_early }
  named = proposal.cells.map(given => given.spot()) + proposal.release
  if first_repeat(named) is some(spot) { fail BadRevision.repeated(spot) }
  for spot in proposal.release {
    if not @cells.has(spot) { fail BadRevision.not_mapped(spot) }
  }

  released = Set.of(proposal.release)
  var cells = @cells.filter((spot, _) => not released.has(spot))
  spec kept = cells.size
  prove kept == @cells.count((spot, _) => not released.has(spot))  // This only makes it quicker.
  prove kept == @cells.count((spot, _) => not proposal.release.has(spot))
  for done, given in proposal.cells {
    invariant every i in 0..done { is_placed(self, cells, proposal.cells[i], proposal, starts) }
    invariant cells.size == kept + proposal.cells[..done].count(each => not @cells.has(each.spot()))
    invariant every spot: Spot {
      (any i in 0..done { proposal.cells[i].spot() == spot })
        or cells.get(spot) == if released.has(spot) { none } else { @cells.get(spot) }
    }

    cells[given.spot()] = @cell_as_given(given, proposal, starts)
  }

  // The cells are unchanged exactly if none was released and each one given was already so.
  prove if not proposal.release.is_empty() {
    not cells.has(proposal.release[0]) and @cells.has(proposal.release[0])
  }

  prove if cells == @cells {
    every given in proposal.cells { is_already_so(self, given, proposal) }
  }

  prove if proposal.release.is_empty()
      and every given in proposal.cells { is_already_so(self, given, proposal) } {
    cells == @cells
  } by {
    prove every i in 0..proposal.cells.size {
      cells.get(proposal.cells[i].spot()) == @cells.get(proposal.cells[i].spot())
    }

    prove every spot: Spot { cells.get(spot) == @cells.get(spot) }
  }

  prove cells.size
    == @cells.count((spot, _) => not proposal.release.has(spot))
      + proposal.cells.count(given => not @cells.has(given.spot()))
  if cells == @cells { fail BadRevision.no_change }
  if cells.is_empty() { fail BadRevision.no_cells }
  if cells.size > max_cells { fail BadRevision.too_many_cells }
  Land { ..self, cells }
}

fn Land.cell_as_given(self, given: MappedCell, proposal: Proposal, starts: Map<Spot, Day>) -> Cell {
  claim is_as_given(result, given) and result.last_seen == @cells.get(given.spot())?.last_seen
  claim result.monitored_from == proposed_start(self, given.spot(), proposal, starts)

  MappedCell { feature, terrain, needs_foot, .. } = given
  var cell = if @cells.get(given.spot()) is some(was) {
    Cell { ..was, feature, terrain, needs_foot }
  } else {
    // A map that was drawn in a time zone ahead of UTC may start tomorrow.
    if_new = proposal.monitored_from else max(proposal.today, @monitored_from)
    Cell { feature, terrain, needs_foot, monitored_from: starts.get(given.spot()) else if_new }
  }

  // A proposal can move any cell's start back, but never forward.
  if proposal.monitored_from is some(day) and day < @start_of(cell) { cell.monitored_from = day }
  cell
}

fn first_repeat(spots: [Spot]) -> Spot? {
  claim (result is none) == are_distinct(spots)

  var earlier = Set<Spot>()
  for spot in spots {
    if not earlier.add(spot) { return spot }
  }

  none
}

// All that a map says about one cell, apart from its visits.
pub data Mapping { feature: Feature, terrain: Terrain, needs_foot: Bool, monitored_from: Day }

pub fn Land.mapping_at(self, spot: Spot) -> Mapping? {
  claim result == mapping_in(self, spot)

  cell = try @cells.get(spot)
  Cell { feature, terrain, needs_foot, .. } = cell
  Mapping { feature, terrain, needs_foot, monitored_from: @start_of(cell) }
}

pub spec fn mapping_in(land: Land, spot: Spot) -> Mapping? {
  cell = land.cells.get(spot) else return none
  Mapping {
    feature: cell.feature,
    terrain: cell.terrain,
    needs_foot: cell.needs_foot,
    monitored_from: first_day(land, cell),
  }
}

// What a revision did at one place. Each side is none if there's no cell.
pub data Change { before: Mapping?, after: Mapping? }

pub fn Land.changes_since(self, was: Land) -> Map<Spot, Change> {
  claim are_changes_between(result, was, self)

  var changes = Map<Spot, Change>()
  spots = was.cells.keys() + @cells.keys()
  for done, spot in spots {
    invariant every other: Spot {
      changes.get(other)
        == if spots[..done].has(other) { change_at(other, was, self) } else { none }
    }

    (before, after) = (was.mapping_at(spot), @mapping_at(spot))
    if before != after { changes[spot] = Change { before, after } }
  }

  changes
}

// Whether these are all of the places where two maps differ, with what each map has there.
pub spec fn are_changes_between(changes: Map<Spot, Change>, was: Land, now: Land) -> Bool {
  every spot: Spot { changes.get(spot) == change_at(spot, was, now) }
}

spec fn change_at(spot: Spot, was: Land, now: Land) -> Change? {
  (before, after) = (mapping_in(was, spot), mapping_in(now, spot))
  if before == after { none } else { Change { before, after } }
}
