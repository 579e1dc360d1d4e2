// A monitoring obligation: some mapped cells, how often each has to be seen, and when it last was.
part proofs/land

import json { Json }
import time { DayNumber }
import server/store
import ./days { Day }
import ./grid { Footprint, Grid, Line, Spot, is_inside }
import ./seasons { is_closed, Season }
import ./sight { Route, Sight }

// What a cell has on it, which sets how often it has to be seen.
pub type Feature = boundary | building | interior

// What covers a cell, which sets how far away it can be seen from.
pub type Terrain = open | woods | thicket

pub type Interval = Int where 1 <= it <= days.longest_interval
pub data RevisitDays is Json { boundary: Interval, building: Interval, interior: Interval }

pub data SightMeters is Json { open: Sight, woods: Sight, thicket: Sight }

pub data Terms {
  revisit_days: RevisitDays,
  sight_meters: SightMeters,
  closed_season: Season? = none,
}

// Only a cell that a revision added has a `monitored_from`. The others share their land's.
pub data Cell {
  feature: Feature,
  terrain: Terrain,
  needs_foot: Bool,
  last_seen: Day? = none,
  monitored_from: Day? = none,
}

// Only this module can change the cells, so its claims cover all that can happen to one.
pub type Land {
  pub grid: Grid,
  pub readonly monitored_from: Day,
  pub terms: Terms,
  pub readonly cells: Map<Spot, Cell>,
}
  claim not @cells.is_empty()

pub Land is store.Row
pub Land is Equal

// What an amendment records: where the cells are, and the terms that they're monitored on.
pub data Setup { grid: Grid, terms: Terms }

pub fn Land.setup(self) -> Setup {
  claim result.grid == @grid and result.terms == @terms

  Setup { grid: @grid, terms: @terms }
}

// A cell as staff map it. Unless they say otherwise, a photograph won't do for it.
pub data MappedCell is Json {
  column: Line,
  row: Line,
  feature: Feature,
  terrain: Terrain,
  needs_foot: Bool = true,
}

pub fn MappedCell.spot(self) -> Spot { Spot { column: @column, row: @row } }

pub const max_cells = 20_000

pub type BadMap = no_cells | repeated(Spot)

pub fn Land.new(grid: Grid, monitored_from: Day, terms: Terms, mapped: [MappedCell]) -> Land {
  claim succeeds
    == (not mapped.is_empty() and every i in 0..mapped.size {
      every j in 0..i {
        mapped[i].column != mapped[j].column or mapped[i].row != mapped[j].row
      }
    })

  claim if succeeds {
    result.grid == grid and result.monitored_from == monitored_from and result.terms == terms
  }

  claim if succeeds {
    every spot, cell in result.cells {
      cell.last_seen is none
        and any given in mapped { given.column == spot.column and given.row == spot.row }
    }
  }

  claim if succeeds {
    every given in mapped {
      result.cells.get(Spot { column: given.column, row: given.row })
        == Cell { feature: given.feature, terrain: given.terrain, needs_foot: given.needs_foot }
    }
  }

  var cells = Map<Spot, Cell>()
  for at, each_cell in mapped {
    invariant every spot, _ in cells {
      any i in 0..at {
        mapped[i].column == spot.column and mapped[i].row == spot.row
      }
    }

    MappedCell { column, row, feature, terrain, needs_foot } = each_cell
    spot = Spot { column, row }
    if cells.has(spot) { fail BadMap.repeated(spot) }
    cells[spot] = Cell { feature, terrain, needs_foot }
  }

  if cells.is_empty() { fail BadMap.no_cells }
  Land { grid, monitored_from, terms, cells }
}

// The same obligation, as if nobody had ever visited.
pub fn Land.unvisited(self) -> Land {
  claim identical(result, Land { ..self, cells: result.cells })
  claim every spot: Spot {
    if @cells.get(spot) is some(cell) {
      result.cells.get(spot) == Cell { ..cell, last_seen: none }
    } else {
      not result.cells.has(spot)
    }
  }

  var land = copy self
  for _, edit cell in land.cells { cell.last_seen = none }
  land
}

// Whether both have the same cells since the same days, whatever their grids, terms and visits.
pub fn Land.has_same_cells(self, other: Land) -> Bool {
  claim result == are_mapped_alike(self, other)

  @monitored_from == other.monitored_from and @unvisited().cells == other.unvisited().cells
}

pub spec fn are_mapped_alike(a: Land, b: Land) -> Bool {
  a.monitored_from == b.monitored_from and every spot: Spot {
    if a.cells.get(spot) is some(cell) {
      b.cells.get(spot) is some(other) and other == Cell { ..cell, last_seen: other.last_seen }
    } else {
      not b.cells.has(spot)
    }
  }
}

// ## Deadlines

fn RevisitDays.of(self, feature: Feature) -> Interval {
  match feature {
    :boundary => @boundary
    :building => @building
    :interior => @interior
  }
}

// The day that this cell's monitoring began.
pub fn Land.start_of(self, cell: Cell) -> Day {
  claim result == first_day(self, cell)

  cell.monitored_from else @monitored_from
}

pub spec fn first_day(land: Land, cell: Cell) -> Day {
  if cell.monitored_from is some(day) { day } else { land.monitored_from }
}

// The last day on which this cell can be seen in time.
pub fn Land.due(self, cell: Cell) -> DayNumber {
  claim result == time_runs_out(self, cell)

  (cell.last_seen else @start_of(cell)) + @terms.revisit_days.of(cell.feature)
}

// The claims use this, and not `due`, so that a slip in either one fails the proof.
pub spec fn time_runs_out(land: Land, cell: Cell) -> Int {
  start = if cell.last_seen is some(day) { day } else { first_day(land, cell) }
  match cell.feature {
    :boundary => start + land.terms.revisit_days.boundary
    :building => start + land.terms.revisit_days.building
    :interior => start + land.terms.revisit_days.interior
  }
}

// The last day for the next visit. A closed season only brings it forward, even when the day after
// the season is nearer, since by then a cell would be overdue.
pub fn Land.deadline(self) -> DayNumber {
  claim every _, cell in @cells { result <= time_runs_out(self, cell) }
  claim not is_closed(@terms.closed_season, result)

  // It's no earlier than it has to be.
  claim every later: DayNumber {
    later <= result
      or is_closed(@terms.closed_season, later)
      or any _, cell in @cells { time_runs_out(self, cell) < later }
  }

  due = @first_due()
  if @terms.closed_season is some(season) { season.last_open_by(due) } else { due }
}

fn Land.first_due(self) -> DayNumber {
  claim every _, cell in @cells { result <= time_runs_out(self, cell) }
  claim any _, cell in @cells { result == time_runs_out(self, cell) }

  @cells.map((_, cell) => @due(cell)).min() else panic("land has at least one cell")
}

pub fn Land.overdue(self, today: Int) -> Map<Spot, Cell> {
  claim every spot: Spot {
    if @cells.get(spot) is some(cell) and time_runs_out(self, cell) < today {
      result.get(spot) == cell
    } else {
      not result.has(spot)
    }
  }

  @cells.filter((_, cell) => @due(cell) < today)
}

// ## Visits

pub type Evidence = walk(List<Route>) | aerial(List<Footprint>)

// The cells that one visit is credited with. Only `Land.sighting` makes a new one.
pub type Sighting { pub readonly day: Day, pub readonly spots: Frozen<Set<Spot>> }
pub Sighting is Equal

pub data SavedSighting { day: Day, spots: Frozen<Set<Spot>> }

// A Set grows by doubling as it's read. Without this, visits would take up to half as much memory
// again after a restart as they did before it.
pub Sighting is StandIn {
  fn stand_in(self) -> SavedSighting { SavedSighting { day: @day, spots: @spots } }

  fn from_stand_in(take saved: SavedSighting) -> Sighting? {
    SavedSighting { day, spots } = take saved
    var fitted = take spots
    fitted.edit_value(set => set.shrink_to_fit())
    Sighting { day, spots: fitted }
  }
}

fn SightMeters.of(self, terrain: Terrain) -> Sight {
  match terrain {
    :open => @open
    :woods => @woods
    :thicket => @thicket
  }
}

pub fn Land.sighting(self, day: Day, evidence: Evidence) -> Sighting {
  claim result.day == day
  claim is_credit_for(result, self, evidence)

  // A photograph never satisfies a cell that needs a visit on foot.
  claim every spot, cell in @cells {
    if cell.needs_foot and result.spots.has(spot) { evidence is :walk(_) }
  }

  seen = @cells.filter((spot, cell) => @start_of(cell) <= day and @is_shown(evidence, spot, cell))
  Sighting { day, spots: Frozen.of(Set.of(seen.keys())) }
}

// Whether a sighting has all of the cells that this evidence shows and that were being monitored on
// its day, and no others.
pub spec fn is_credit_for(sighting: Sighting, land: Land, evidence: Evidence) -> Bool {
  every spot: Spot {
    sighting.spots.has(spot)
      == (land.cells.get(spot) is some(cell)
        and first_day(land, cell) <= sighting.day
        and shows(land, evidence, spot, cell))
  }
}

// A visit's credit, worked out ahead of time, along with the land as it was then.
pub type Survey {
  pub readonly land: Land,
  pub readonly evidence: Evidence,
  pub readonly sighting: Sighting,
}
  claim is_credit_for(@sighting, @land, @evidence)

pub fn Survey.new(land: Land, day: Day, evidence: Evidence) -> Survey {
  claim identical(result.land, land) and result.sighting.day == day and result.evidence == evidence

  Survey { land, evidence, sighting: land.sighting(day, evidence) }
}

// Whether this credit still holds on the land as it is now. Other visits, and new intervals
// or seasons, don't affect it.
pub fn Survey.holds_on(self, land: Land) -> Bool {
  claim if result { is_credit_for(@sighting, land, @evidence) }
  claim if are_mapped_alike(land, @land)
      and land.grid == @land.grid
      and land.terms.sight_meters == @land.terms.sight_meters {
    result
  }

  sees_as_far = @evidence is :aerial(_) or land.terms.sight_meters == @land.terms.sight_meters
  sees_as_far and land.grid == @land.grid and land.has_same_cells(@land)
}

fn Land.is_shown(self, evidence: Evidence, spot: Spot, cell: Cell) -> Bool {
  claim result == shows(self, evidence, spot, cell)

  match evidence {
    :walk(routes) => {
      reach = @terms.sight_meters.of(cell.terrain)
      routes.any(route => sight.is_in_sight(@grid, spot, reach, route))
    }
    :aerial(photos) => not cell.needs_foot and photos.any(photo => photo.shows_all_of(@grid, spot))
  }
}

pub spec fn shows(land: Land, evidence: Evidence, spot: Spot, cell: Cell) -> Bool {
  reach = match cell.terrain {
    :open => land.terms.sight_meters.open
    :woods => land.terms.sight_meters.woods
    :thicket => land.terms.sight_meters.thicket
  }

  match evidence {
    :walk(routes) => any route in routes { sight.passes_in_sight(land.grid, spot, reach, route) }
    :aerial(photos) => not cell.needs_foot
      and any photo in photos { is_inside(photo, land.grid, spot) }
  }
}

// Whatever its season, land has the same due days and overdue cells, and gives the same credit.
pub proof fn seasons_change_no_dates_or_credit(a: Land, b: Land, day: Day, evidence: Evidence) {
  require identical(b, Land {
    ..a,
    terms: Terms { ..a.terms, closed_season: b.terms.closed_season },
  })

  claim every _, cell in a.cells { b.due(cell) == a.due(cell) }
  claim every spot: Spot { b.overdue(day).get(spot) == a.overdue(day).get(spot) }
  claim every spot: Spot {
    b.sighting(day, evidence).spots.has(spot) == a.sighting(day, evidence).spots.has(spot)
  }
}

// Visits may be reported in any order, so a cell keeps the later of its two days.
pub fn Land.record(edit self, sighting: Sighting) {
  claim identical(self, Land { ..old self, cells: @cells })
  claim every spot: Spot {
    if (old @cells).get(spot) is some(cell) and sighting.spots.has(spot) {
      @cells.get(spot)
        == Cell { ..cell, last_seen: max(sighting.day, cell.last_seen else sighting.day) }
    } else {
      @cells.get(spot) == (old @cells).get(spot)
    }
  }

  // A visit buys no time for a cell that it missed, and never brings a deadline forward.
  claim every spot, cell in old @cells {
    @cells.get(spot) is some(now)
      and (sighting.spots.has(spot) or time_runs_out(self, now) == time_runs_out(old self, cell))
      and (sighting.day < first_day(self, cell)
        or time_runs_out(self, now) >= time_runs_out(old self, cell))
  }

  for spot in sighting.spots {
    if edit @cells.get(spot) is some(cell) {
      if (cell.last_seen else sighting.day) <= sighting.day { cell.last_seen = sighting.day }
    }
  }
}

// When some cells were last seen, going by walks alone and by visits of any kind.
pub data Dates { walked: Map<Spot, Day>, seen: Map<Spot, Day> }

pub fn Dates.of(self, spot: Spot, needs_foot: Bool) -> Day? {
  if needs_foot { @walked.get(spot) } else { @seen.get(spot) }
}

// Gives each of these cells its day from `dates`, or none.
pub fn Land.redate(edit self, spots: Set<Spot>, dates: Dates) {
  claim identical(self, Land { ..old self, cells: @cells })
  claim every spot: Spot {
    if (old @cells).get(spot) is some(was) and spots.has(spot) {
      @cells.get(spot) == Cell { ..was, last_seen: dates.of(spot, was.needs_foot) }
    } else {
      @cells.get(spot) == (old @cells).get(spot)
    }
  }

  for spot, edit cell in @cells {
    if spots.has(spot) { cell.last_seen = dates.of(spot, cell.needs_foot) }
  }
}

// The latest day that each of these cells was seen, for those that were.
pub fn latest_days(spots: Set<Spot>, sightings: [Sighting]) -> Map<Spot, Day> {
  claim every spot in spots { is_latest(result.get(spot), spot, sightings) }

  newest_first = sightings.sorted_by(sighting => -sighting.day)
  var dates = Map<Spot, Day>(), undated = copy spots
  for done, sighting in newest_first {
    invariant every spot in spots { undated.has(spot) != dates.has(spot) }
    invariant every spot in undated {
      every i in 0..done { not newest_first[i].spots.has(spot) }
    }

    invariant every spot, day in dates { is_latest(day, spot, newest_first) }

    found = undated.intersection(sighting.spots)
    prove every spot in found { is_latest(sighting.day, spot, newest_first) }
    spec dated_before = dates
    spec undated_before = undated
    for spot in found {
      invariant every other: Spot {
        if found.has(other) and not _rest.has(other) {
          dates.get(other) == sighting.day and not undated.has(other)
        } else {
          dates.get(other) == dated_before.get(other)
            and undated.has(other) == undated_before.has(other)
        }
      }

      dates[spot] = sighting.day
      undated.swap_remove(spot)
    }
  }

  prove every spot in spots { is_latest(dates.get(spot), spot, newest_first) }
  dates
}

pub spec fn is_latest(last_seen: Day?, spot: Spot, sightings: [Sighting]) -> Bool {
  if last_seen is some(day) {
    (any sighting in sightings { sighting.spots.has(spot) and sighting.day == day })
      and every sighting in sightings { not sighting.spots.has(spot) or sighting.day <= day }
  } else {
    every sighting in sightings { not sighting.spots.has(spot) }
  }
}

// ## Revision

// What staff ask for, and when. None of its `cells` is to start later than its `monitored_from`.
pub data Proposal { cells: List<MappedCell>, release: List<Spot>, monitored_from: Day?, today: Day }

pub fn Proposal.given_spots(self) -> Set<Spot> { Set.of(@cells.map(given => given.spot())) }

pub type BadRevision =
  | too_early
  | repeated(Spot)
  | not_mapped(Spot)
  | no_change
  | no_cells
  | too_many_cells

pub spec fn is_acceptable(land: Land, proposal: Proposal) -> Bool {
  Proposal { cells, release, monitored_from, .. } = proposal
  kept = land.cells.count((spot, _) => not release.has(spot))
  added = cells.count(given => not land.cells.has(given.spot()))
  (monitored_from else land.monitored_from) >= land.monitored_from
    and are_distinct(cells.map(given => given.spot()) + release)
    and (every spot in release { land.cells.has(spot) })
    and (not release.is_empty() or any given in cells { not is_already_so(land, given, proposal) })
    and 1 <= kept + added <= 20_000
}

spec fn are_distinct(spots: [Spot]) -> Bool {
  every i in 0..spots.size {
    every j in 0..i { spots[i] != spots[j] }
  }
}

spec fn is_already_so(land: Land, given: MappedCell, proposal: Proposal) -> Bool {
  land.cells.get(given.spot()) is some(cell)
    and is_as_given(cell, given)
    and not moves_back(proposal, first_day(land, cell))
}

spec fn moves_back(proposal: Proposal, start: Day) -> Bool {
  proposal.monitored_from is some(day) and day < start
}

spec fn is_as_given(cell: Cell, given: MappedCell) -> Bool {
  cell.feature == given.feature
    and cell.terrain == given.terrain
    and cell.needs_foot == given.needs_foot
}

// Whether `now` has the cells that were given, lacks those released, and has the rest as they were.
pub spec fn is_as_proposed(
  was: Land,
  now: Land,
  proposal: Proposal,
  starts: Map<Spot, Day>,
) -> Bool {
  (every given in proposal.cells { is_placed(was, now.cells, given, proposal, starts) })
    and (every spot in proposal.release { not now.cells.has(spot) })
    and every spot: Spot {
      proposal.release.has(spot)
        or (any given in proposal.cells { given.spot() == spot })
        or now.cells.get(spot) == was.cells.get(spot)
    }
}

// Whether `cells` has one as it was given. It keeps the start that it has, or had when it was
// released, unless the proposal's is earlier. A new one gets the proposal's, or else today's.
spec fn is_placed(
  was: Land,
  cells: Map<Spot, Cell>,
  given: MappedCell,
  proposal: Proposal,
  starts: Map<Spot, Day>,
) -> Bool {
  cells.get(given.spot()) is some(cell)
    and is_as_given(cell, given)
    and cell.monitored_from
      == if was.cells.get(given.spot()) is some(earlier) {
        if moves_back(proposal, first_day(was, earlier)) {
          proposal.monitored_from
        } else {
          earlier.monitored_from
        }
      } else if starts.get(given.spot()) is some(start) {
        if moves_back(proposal, start) { proposal.monitored_from } else { some(start) }
      } else {
        some(proposal.monitored_from else max(proposal.today, was.monitored_from))
      }
}

// `starts` has the last `monitored_from` of any cell that's coming back. This leaves the dates as
// they were, so the cells that it changes still have to go through `redate`.
pub fn Land.revised(self, proposal: Proposal, starts: Map<Spot, Day>) -> Land {
  claim succeeds == is_acceptable(self, proposal)
  claim if succeeds { identical(result, Land { ..self, cells: result.cells }) }
  claim if succeeds { is_as_proposed(self, result, proposal, starts) }
  claim if succeeds {
    every spot, cell in result.cells { cell.last_seen == @cells.get(spot)?.last_seen }
  }

  since = proposal.monitored_from
  if since is some(day) and day < @monitored_from { fail BadRevision.too_early }
  named = proposal.cells.map(given => given.spot()) + proposal.release
  if first_repeat(named) is some(spot) { fail BadRevision.repeated(spot) }
  for spot in proposal.release {
    if not @cells.has(spot) { fail BadRevision.not_mapped(spot) }
  }

  released = Set.of(proposal.release)
  var cells = @cells.filter((spot, _) => not released.has(spot))
  spec kept = cells.size
  prove kept == @cells.count((spot, _) => not released.has(spot))  // This only makes it quicker.
  prove kept == @cells.count((spot, _) => not proposal.release.has(spot))
  for done, given in proposal.cells {
    invariant every i in 0..done { is_placed(self, cells, proposal.cells[i], proposal, starts) }
    invariant cells.size == kept + proposal.cells[..done].count(each => not @cells.has(each.spot()))
    invariant every spot: Spot {
      (any i in 0..done { proposal.cells[i].spot() == spot })
        or cells.get(spot) == if released.has(spot) { none } else { @cells.get(spot) }
    }

    MappedCell { feature, terrain, needs_foot, .. } = given
    spot = given.spot()
    cells[spot] = if @cells.get(spot) is some(was) {
      is_earlier = since is some(day) and day < @start_of(was)
      monitored_from = if is_earlier { since } else { was.monitored_from }
      Cell { ..was, feature, terrain, needs_foot, monitored_from }
    } else {
      // A map that was drawn in a time zone ahead of UTC may start tomorrow.
      start = starts.get(spot) else since else max(proposal.today, @monitored_from)
      Cell { feature, terrain, needs_foot, monitored_from: min(start, since else start) }
    }
  }

  // The cells are unchanged exactly if none was released and each one given was already so.
  prove if not proposal.release.is_empty() {
    not cells.has(proposal.release[0]) and @cells.has(proposal.release[0])
  }

  prove if cells == @cells {
    every given in proposal.cells { is_already_so(self, given, proposal) }
  }

  prove if proposal.release.is_empty()
      and every given in proposal.cells { is_already_so(self, given, proposal) } {
    cells == @cells
  } by {
    prove every i in 0..proposal.cells.size {
      cells.get(proposal.cells[i].spot()) == @cells.get(proposal.cells[i].spot())
    }

    prove every spot: Spot { cells.get(spot) == @cells.get(spot) }
  }

  prove cells.size
    == @cells.count((spot, _) => not proposal.release.has(spot))
      + proposal.cells.count(given => not @cells.has(given.spot()))
  if cells == @cells { fail BadRevision.no_change }
  if cells.is_empty() { fail BadRevision.no_cells }
  if cells.size > max_cells { fail BadRevision.too_many_cells }
  Land { ..self, cells }
}

fn first_repeat(spots: [Spot]) -> Spot? {
  claim (result is none) == are_distinct(spots)

  var earlier = Set<Spot>()
  for spot in spots {
    if not earlier.add(spot) { return spot }
  }

  none
}

// All that a map says about one cell, apart from its visits.
pub data Mapping { feature: Feature, terrain: Terrain, needs_foot: Bool, monitored_from: Day }

pub fn Land.mapping_at(self, spot: Spot) -> Mapping? {
  claim result == mapping_in(self, spot)

  cell = try @cells.get(spot)
  Cell { feature, terrain, needs_foot, .. } = cell
  Mapping { feature, terrain, needs_foot, monitored_from: @start_of(cell) }
}

pub spec fn mapping_in(land: Land, spot: Spot) -> Mapping? {
  cell = land.cells.get(spot) else return none
  Mapping {
    feature: cell.feature,
    terrain: cell.terrain,
    needs_foot: cell.needs_foot,
    monitored_from: first_day(land, cell),
  }
}

// What a revision did at one place. Each side is none if there's no cell.
pub data Change { before: Mapping?, after: Mapping? }

pub fn Land.changes_since(self, was: Land) -> Map<Spot, Change> {
  claim are_changes_between(result, was, self)

  var changes = Map<Spot, Change>()
  spots = was.cells.keys() + @cells.keys()
  for done, spot in spots {
    invariant every other: Spot {
      changes.get(other)
        == if spots[..done].has(other) { change_at(other, was, self) } else { none }
    }

    (before, after) = (was.mapping_at(spot), @mapping_at(spot))
    if before != after { changes[spot] = Change { before, after } }
  }

  changes
}

// Whether these are all of the places where two maps differ, with what each map has there.
pub spec fn are_changes_between(changes: Map<Spot, Change>, was: Land, now: Land) -> Bool {
  every spot: Spot { changes.get(spot) == change_at(spot, was, now) }
}

spec fn change_at(spot: Spot, was: Land, now: Land) -> Change? {
  (before, after) = (mapping_in(was, spot), mapping_in(now, spot))
  if before == after { none } else { Change { before, after } }
}

// ## Division

pub type BadDivision = too_few | empty_parcel | not_mapped(Spot) | left_out(Spot) | shared(Spot)

pub spec fn are_fair_shares(land: Land, shares: [Set<Spot>]) -> Bool {
  shares.size >= 2
    and every share in shares {
      not share.is_empty() and every spot in share { land.cells.has(spot) }
    }
    and every spot, _ in land.cells { shares.count(share => share.has(spot)) == 1 }
}

// Returns a parcel for each share, in the same order.
pub fn Land.divide(self, shares: [Set<Spot>]) -> List<Land> {
  claim succeeds == are_fair_shares(self, shares)
  claim if succeeds {
    result.size == shares.size and every i, parcel in result {
      parcel.grid == @grid
        and parcel.monitored_from == @monitored_from
        and parcel.terms == @terms
        and every spot: Spot {
          parcel.cells.get(spot) == if shares[i].has(spot) { @cells.get(spot) } else { none }
        }
    }
  }

  // No cell is dropped or doubled, and no new owner gets more time.
  claim if succeeds {
    every spot, _ in @cells { result.count(parcel => parcel.cells.has(spot)) == 1 }
  }

  claim if succeeds {
    every i, a in result {
      every j, b in result {
        every spot, _ in a.cells { i == j or not b.cells.has(spot) }
      }
    }
  }

  claim if succeeds {
    every parcel in result {
      every spot, cell in parcel.cells {
        @cells.get(spot) is some(was) and time_runs_out(parcel, cell) == time_runs_out(self, was)
      }
    }
  }

  if shares.size < 2 { fail BadDivision.too_few }
  for share in shares {
    if share.is_empty() { fail BadDivision.empty_parcel }
    for spot in share {
      if not @cells.has(spot) { fail BadDivision.not_mapped(spot) }
    }
  }

  for spot, _ in @cells {
    owners = shares.count(share => share.has(spot))
    if owners == 0 { fail BadDivision.left_out(spot) }
    if owners > 1 { fail BadDivision.shared(spot) }
  }

  // This step only makes the proof quicker.
  prove every i in 0..shares.size {
    every j in i + 1..shares.size {
      every spot, _ in @cells { not (shares[i].has(spot) and shares[j].has(spot)) }
    }
  } by {
    only_one_share_has(shares, spot, i, j)
  }

  shares.map(share => Land {
    grid: @grid,
    monitored_from: @monitored_from,
    terms: @terms,
    cells: @cells.filter((spot, _) => share.has(spot)),
  })
}
