// A plain model of the service, written from SPEC.md and NOTES.md, and sharing no code with it. It
// only remembers what was reported, and works out each date and list from that when it's asked.
// Its days count from 2027-03-01, and its properties, visits and revisions are numbered as they're
// added.
import json { Json }
import time

pub fn date(day: Int) -> time.Date { time.Date.from_day_number(20_878 + day) }

pub const monitored_from = -10

pub type Column = Int where -1 <= it <= 3
pub type Row = Int where 0 <= it <= 2
pub data Place is Json { column: Column, row: Row }

pub data Square is Json { column: Column, row: Row, feature: Text, terrain: Text, needs_foot: Bool }

pub fn Square.place(self) -> Place { Place { column: @column, row: @row } }

// Every farm has this map of 100 m squares, so a visit that reached the wrong one would show. It
// has a gap, so that patches can be apart or touch only at a corner.
pub fn farm_squares() -> List<Square> {
  List
    .filled_by(12, i => Square {
      column: i % 4,
      row: i / 4,
      feature: ["boundary", "building", "interior"][i % 3],
      terrain: ["open", "woods", "thicket"][i / 2 % 3],
      needs_foot: i % 5 < 2,
    })
    .filter(square => square.place() != Place { column: 1, row: 1 })
}

pub const west = 650_000
pub const south = -4_900_000

pub type Days = Int where 1 <= it <= 12
pub data Intervals is Json { boundary: Days, building: Days, interior: Days }
pub data Sights is Json { open: u8, woods: u8, thicket: u8 }

pub data Corner is Json { x: Int, y: Int }
pub data Rectangle is Json { west: Int, south: Int, east: Int, north: Int }

fn center(place: Place) -> Corner {
  Corner { x: west + 100 * place.column + 50, y: south + 100 * place.row + 50 }
}

// Goes along a row and then along a column, 20 m east and 10 m north of the centers.
pub fn route(start: Place, end: Place) -> List<Corner> {
  turn = Place { column: end.column, row: start.row }
  [start, turn, end].map(place => Corner { x: center(place).x + 20, y: center(place).y + 10 })
}

// Shows these two squares and those between, and half of the next ones to the east and south.
pub fn photograph(a: Place, b: Place) -> Rectangle {
  Rectangle {
    west: min(center(a).x, center(b).x) - 50,
    south: min(center(a).y, center(b).y) - 100,
    east: max(center(a).x, center(b).x) + 100,
    north: max(center(a).y, center(b).y) + 50,
  }
}

// A season's ends are near the days when cells come due, and the model never meets a leap day.
pub type SeasonEnd = Int where -10 <= it <= 12
pub data Closure { from: SeasonEnd, to: SeasonEnd }

pub fn Closure.length(self) -> Int { (@to - @from).floor_mod(365) + 1 }
fn Closure.has(self, day: Int) -> Bool { (day - @from).floor_mod(365) < @length() }

pub data WrittenSeason is Json { from: Text, to: Text }

pub fn Closure.written(self) -> WrittenSeason {
  WrittenSeason { from: "{date(@from)}".last_bytes(5), to: "{date(@to)}".last_bytes(5) }
}

pub type Fate = monitored | divided | deleted

// How many squares east of the usual place a map is.
pub type Shift = Int where 0 <= it <= 2
pub data WrittenGrid is Json { origin: Corner, cell_meters: Int }

// One side of an amendment.
pub data Side is Json {
  revisit_days: Intervals,
  sight_meters: Sights,
  closed_season: WrittenSeason?,
  grid: WrittenGrid,
}

pub data Amended is Json { before: Side, after: Side }

pub data Lot {
  parent: Int? = none,
  shift: Shift = 0,
  squares: List<Square> = farm_squares(),
  intervals: Intervals = Intervals { boundary: 4, building: 8, interior: 11 },
  sights: Sights = Sights { open: 100, woods: 30, thicket: 10 },
  closure: Closure? = none,
  fate: Fate = :monitored,
  amendments: List<Amended> = [],
}

pub fn Lot.side(self) -> Side {
  Side {
    revisit_days: @intervals,
    sight_meters: @sights,
    closed_season: @closure.map(it => it.written()),
    grid: WrittenGrid { origin: Corner { x: west + 100 * @shift, y: south }, cell_meters: 100 },
  }
}

pub fn Lot.amend(edit self, take changed: Lot) {
  (before, after) = (@side(), changed.side())
  if before != after { changed.amendments.insert(0, Amended { before, after }) }
  self = changed
}

fn Lot.center_of(self, square: Square) -> Corner {
  Corner { x, y } = center(square.place())
  Corner { x: x + 100 * @shift, y }
}

pub fn Lot.seen_from(self, corners: [Corner]) -> List<Place> {
  seen = @squares.filter(square => {
    reach: Int = match square.terrain {
      "open" => @sights.open
      "woods" => @sights.woods
      else => @sights.thicket
    }

    Corner { x, y } = @center_of(square)
    [(corners[0], corners[1]), (corners[1], corners[2])].any(((a, b)) => {
      east = x - x.clamp(min(a.x, b.x), max(a.x, b.x))
      north = y - y.clamp(min(a.y, b.y), max(a.y, b.y))
      east * east + north * north <= reach * reach
    })
  })

  seen.map(square => square.place())
}

pub fn Lot.seen_in(self, photo: Rectangle) -> List<Place> {
  seen = @squares.filter(square => {
    Corner { x, y } = @center_of(square)
    not square.needs_foot
      and photo.west + 50 <= x <= photo.east - 50
      and photo.south + 50 <= y <= photo.north - 50
  })

  seen.map(square => square.place())
}

pub data Report {
  lot: Int,
  day: Int,
  is_walk: Bool,
  places: List<Place>,
  is_withdrawn: Bool = false,
}

// A lot's squares on each side of one revision, the day that it was made, and what it asked for.
pub data Revised {
  lot: Int,
  before: List<Square>,
  after: List<Square>,
  day: Int,
  given: List<Square>,
  since: Int?,
}

pub fn square_at(squares: [Square], place: Place) -> Square? {
  squares.first_where(square => square.place() == place)
}

pub data Model {
  today: Int = 0,
  lots: List<Lot> = [],
  reports: List<Report> = [],
  revisions: List<Revised> = [],
}

fn Model.original(self, lot: Int) -> Int {
  if @lots[lot].parent is some(parent) { @original(parent) } else { lot }
}

fn Model.are_related(self, lot: Int, other: Int) -> Bool { @original(lot) == @original(other) }

// The current parcel of this lot's original map that has a place, if any does.
pub fn Model.holder(self, lot: Int, place: Place) -> Int? {
  List.filled_by(@lots.size, i => i).first_where(other => {
    @are_related(lot, other)
      and @lots[other].fate == :monitored
      and square_at(@lots[other].squares, place) is not none
  })
}

pub fn Model.start(self, lot: Int, place: Place) -> Int { @start_after(@revisions, lot, place) }

// The earliest day that these revisions gave a place in any part of this lot's original map. If the
// one that first added it gave none, the day that it was made counts too.
pub fn Model.start_after(self, revisions: [Revised], lot: Int, place: Place) -> Int {
  if square_at(farm_squares(), place) is not none { return monitored_from }
  naming =
    revisions.filter(it => @are_related(lot, it.lot) and square_at(it.given, place) is not none)
  first = naming.first() else panic("only a revision adds a square")
  days = naming.filter_map(it => it.since) + [first.since else first.day]
  days.min() else panic("there's at least one")
}

// Returns the status that it should get, and only revises the lot if that's 201.
pub fn Model.revise(edit self, lot: Int, given: [Square], release: [Place], since: Int?) -> Int {
  before = copy @lots[lot].squares
  named = given.map(square => square.place()) + release
  added = given.filter(square => square_at(before, square.place()) is none)
  kept = before.filter(square => not release.has(square.place()))
  after = kept.map(square => square_at(given, square.place()) else square) + added
  moves_back = since is some(day) and given.any(square => {
    square_at(before, square.place()) is not none and day < @start(lot, square.place())
  })

  is_bad = Set.of(named).size < named.size
    or release.any(place => square_at(before, place) is none)
    or (after == before and not moves_back)
    or after.is_empty()
    or (since else @today) < monitored_from
  if is_bad { return 400 }
  if added.any(square => @holder(lot, square.place()) is not none) { return 409 }
  if @lots[lot].fate == :monitored {
    @lots[lot].squares = after
    @revisions.push(Revised { lot, before, after, day: @today, given, since })
  }

  201
}

// The newest come first, and within a day, the last to be reported.
fn Model.reports_where(self, keeps: fn(Report) -> Bool) -> List<Int> {
  numbers = List.filled_by(@reports.size, i => i).filter(i => keeps(@reports[i]))
  numbers.sorted_by(i => @reports[i].day).reversed()
}

pub fn Model.history(self, lot: Int, place: Place) -> List<Int> {
  @reports_where(report => @are_related(lot, report.lot) and report.places.has(place))
}

pub fn Model.visits(self, lot: Int) -> List<Int> {
  @reports_where(
    report => report.lot == lot
      or (@lots[lot].fate == :monitored
        and @are_related(lot, report.lot)
        and @lots[lot].squares.any(square => report.places.has(square.place())))
  )
}

pub fn Model.may_move(self, lot: Int) -> Bool {
  @lots[lot].parent is none and @reports.all(report => report.lot != lot or report.is_withdrawn)
}

pub fn Model.last_seen(self, lot: Int, square: Square) -> Int? {
  standing = @history(lot, square.place()).filter(i => not @reports[i].is_withdrawn)
  standing.filter(i => @reports[i].is_walk or not square.needs_foot).map(i => @reports[i].day).max()
}

pub fn Model.due(self, lot: Int, square: Square) -> Int {
  intervals = @lots[lot].intervals
  (@last_seen(lot, square) else @start(lot, square.place())) + match square.feature {
    "boundary" => intervals.boundary
    "building" => intervals.building
    else => intervals.interior
  }
}

pub fn Model.first_due(self, lot: Int, squares: [Square]) -> Int {
  squares.map(square => @due(lot, square)).min() else panic("there's always a square")
}

// The last open day on or before the first that a square is due.
pub fn Model.deadline(self, lot: Int) -> Int {
  due = @first_due(lot, @lots[lot].squares)
  closure = @lots[lot].closure else return due
  year_to_due = List.filled_by(366, i => due - i)
  year_to_due.filter(day => not closure.has(day)).max() else panic("each year has an open day")
}

pub fn Model.overdue(self, lot: Int, on: Int) -> List<Square> {
  @lots[lot].squares.filter(square => @due(lot, square) < on)
}

// Each overdue square joins together all of the patches that it touches.
pub fn Model.patches(self, lot: Int, on: Int) -> List<List<Square>> {
  var found = List<List<Square>>()
  for square in @overdue(lot, on) {
    joined = found.filter(patch => touches(square, patch)).flat_map(patch => patch)
    found.retain(patch => not touches(square, patch))
    found.push(joined + [square])
  }

  found
}

fn touches(square: Square, patch: [Square]) -> Bool {
  patch.any(
    other => (other.column - square.column).abs() <= 1 and (other.row - square.row).abs() <= 1
  )
}
