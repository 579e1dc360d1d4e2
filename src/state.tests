// These break each rule in `State.rules` on purpose. The routes never do, so nothing else would
// notice if one were weakened.
import tasks
import ./grid { Coordinate, Footprint, Grid, Line, Point }
import ./land { Cell, Interval, MappedCell }
import ./samples { SampleCell, land_of, woods }
import ./sight { Route }

// Only the last cell will accept a photograph.
fn whole() -> Land {
  land_of([woods(0, 0), woods(2, 0), SampleCell { ..woods(4, 0), needs_foot: false }])
}

fn farm(land: Land) -> Property {
  Property { name: "Farm", owner: "Kim", root: "farm", parent: none, standing: :monitored(land) }
}

fn parcel(land: Land) -> Property { Property { ..farm(land), parent: "farm" } }

fn State.put_land(edit self, id: Str, land: Land) {
  @properties.put(id, Property { ..farm(land), root: id })
}

fn State.put_division(edit self, parcels: [Property]) {
  ids = List.filled_by(parcels.size, i => "parcel {i}")
  for i, id in ids { @properties.put(id, parcels[i]) }
  standing = Standing.divided(Division { at: Moment.epoch(), parcels: ids })
  @properties.put("farm", Property { ..farm(whole()), standing })
}

// A visit to the center of one cell.
fn visit_to(column: Line, day: Day) -> Visit {
  evidence = Evidence.walk([[Point { x: 10 * Int(column) + 5, y: 5 }]])
  Visit {
    property: "farm",
    root: "farm",
    steward: "wes",
    reported_at: Moment.epoch(),
    notes: "",
    evidence,
    sighting: whole().sighting(day, evidence),
  }
}

fn after_visits(visits: [Visit]) -> Land {
  var land = whole()
  for visit in visits { land.record(visit.sighting) }
  land
}

fn first_visit() -> Visit { visit_to(0, 5) }
fn visited() -> Land { after_visits([first_visit()]) }

// Returns the name of the rule that this edit breaks, or "", starting from a farm with one visit.
fn broken_by(role: Role, make_edit: fn(edit State)) -> Text {
  var before = State {}
  before.put_land("farm", visited())
  before.visits.put("first", first_visit())
  broken_from(before, role, make_edit)
}

const today = 20

fn broken_from(before: State, role: Role, make_edit: fn(edit State)) -> Text {
  var after = copy before
  var tx = saved_state.fake_tx("someone", Moment.epoch() + 24h * today, role.level)
  make_edit(edit after)
  saved_state.run_rules(before, after, edit tx)
  if tx.broken_rule is some(rule) { "{rule.text()}" } else { "" }
}

test "only staff set or change an obligation" {
  (role, is_new) = (each(Role.steward, Role.staff), each(false, true))
  broken = broken_by(role, state => {
    if is_new {
      state.put_land("new", whole())
    } else {
      state.put_amendment("a", relaxed(visited(), 999))
    }
  })

  expect if role == :staff { broken == "" } else { broken.contains("only staff set") }
}

test "a visit is never lost or rewritten" {
  expect broken_by(:admin, state => state.visits.remove("first")).contains("never lost")
  expect broken_by(:admin, state => state.visits.put("first", visit_to(0, 6)))
    .contains("never lost")
}

fn withdrawn(visit: Visit) -> Visit {
  Visit { ..visit, withdrawal: Withdrawal { by: "x", at: Moment.epoch(), reason: "y" } }
}

fn State.withdraw_first(edit self) {
  @visits.put("first", withdrawn(first_visit()))
  @put_land("farm", whole())
}

test "stewards report visits, and only staff withdraw them" {
  expect broken_by(:steward, state => state.visits.put("next", first_visit())) == ""
  expect broken_by(:waiting, state => state.visits.put("next", first_visit()))
    .contains("stewards report")

  expect broken_by(:staff, state => state.withdraw_first()) == ""
  expect broken_by(:steward, state => state.withdraw_first()).contains("stewards report")
}

fn broken_by_reporting(visit: Visit) -> Text {
  broken_by(:steward, state => {
    state.visits.put("next", visit)
    state.put_land("farm", after_visits([first_visit(), visit]))
  })
}

test "a flight isn't credited with a cell that needs a visit on foot" {
  evidence = Evidence.aerial([Footprint { west: 0, south: 0, east: 50, north: 10 }])
  expect broken_by_reporting(Visit { ..visit_to(4, 9), evidence }) == ""
  expect broken_by_reporting(Visit { ..visit_to(2, 9), evidence }).contains("can satisfy")
}

test "a visit is credited only with its own property's cells, since monitoring began" {
  fair = visit_to(2, 0)
  next_door = land_of([woods(2, 0), woods(2, 1)]).sighting(0, fair.evidence)
  expect broken_by_reporting(fair) == ""
  for visit in [
    Visit { ..fair, sighting: next_door },
    Visit { ..fair, property: "nowhere" },
    Visit { ..fair, root: "elsewhere" },
    visit_to(2, -1),
  ] {
    expect broken_by_reporting(visit).contains("can satisfy")
  }
}

test "a visit isn't dated in the future" {
  expect broken_by_reporting(visit_to(2, today)) == ""
  expect broken_by_reporting(visit_to(2, each(today + 1, 2_000_000))).contains("future")
}

// Saves a visit with this many points, after twelve that each have 39,499 and are credited with one
// cell. Those leave 20,000 of the daily limit, of which any visit takes 500.
fn broken_by_long_walk(role: Role, points: Size, take next: Visit) -> Text {
  var before = State {}
  before.put_land("farm", visited())
  for i in 0..12 {
    visit = Visit { ..first_visit(), evidence: :walk([standing_for(39_499)]) }
    before.visits.put("visit {i}", if i == 0 { withdrawn(visit) } else { visit })
  }

  next.evidence = :walk([standing_for(1), standing_for(points - 1)])
  broken_from(before, role, state => state.visits.put("next", next))
}

fn standing_for(points: Size) -> Route { List.filled(points, Point { x: 5, y: 5 }) }

test "a steward stores only so much in a day, even if some of it is withdrawn" {
  visit = first_visit()
  expect broken_by_long_walk(:steward, 19_499, visit) == ""
  expect broken_by_long_walk(:steward, 19_500, visit).contains("only so much")
  expect broken_by_long_walk(:steward, 19_500, visit_to(0, 4)).contains("only so much")

  expect broken_by_long_walk(:staff, 19_500, visit) == ""
  expect broken_by_long_walk(:steward, 19_500, Visit { ..visit, steward: "kim" }) == ""
  tomorrow = Visit { ..visit, reported_at: Moment.epoch() + 24h }
  expect broken_by_long_walk(:steward, 19_500, tomorrow) == ""
}

// Saves a visit to column 2 on day 9, but gives the land the credit for another.
fn broken_by_crediting(credited: Visit) -> Text {
  broken_by(:steward, state => {
    state.visits.put("next", visit_to(2, 9))
    state.put_land("farm", after_visits([first_visit(), credited]))
  })
}

test "a visit refreshes only the cells that it covers" {
  expect broken_by_crediting(visit_to(2, 9)) == ""
  expect broken_by_crediting(each(visit_to(4, 9), visit_to(2, 10))).contains("refreshes only")
  expect broken_by(:admin, state => state.put_land("farm", whole())).contains("refreshes only")
}

fn halves(land: Land) -> List<Land> {
  spots = land.cells.keys()
  land.divide([Set.of(spots[..1]), Set.of(spots[1..])])
}

fn broken_by_dividing(parcels: [Land]) -> Text {
  broken_by(:staff, state => state.put_division(parcels.map(land => parcel(land))))
}

test "each cell is in exactly one property, with its history" {
  fair = halves(visited())
  later: List<Land> = [fair[0], relaxed(fair[1], 999)]
  expect broken_by_dividing(fair) == ""
  for parcels in [fair + fair, fair.filter(parcel => parcel == fair[0]), halves(whole()), later] {
    expect broken_by_dividing(parcels).contains("exactly one")
  }

  expect broken_by(:admin, state => state.put_land("farm", fair[0])).contains("exactly one")
  expect broken_by(:admin, state => state.properties.remove("farm")).contains("exactly one")
}

// The farm as it was mapped, but on a grid with larger cells.
fn stretched() -> Land {
  mapped = whole().cells.map((Spot { column, row }, Cell { feature, terrain, needs_foot, .. }) => {
    MappedCell { column, row, feature, terrain, needs_foot }
  })

  var land = Land(Grid { origin: Point { x: 0, y: 0 }, cell_meters: 20 }, 0, samples.terms, mapped)
  land.record(first_visit().sighting)
  land
}

test "visited cells don't move to other ground" {
  land = stretched()
  expect broken_by(:admin, state => state.put_amendment("a", land)).contains("standing visit")
  expect broken_by_dividing(halves(land)).contains("exactly one")
}

test "a map moves once its visits are withdrawn, but a parcel never does" {
  var before = State {}
  before.put_land("farm", whole())
  before.visits.put("first", withdrawn(first_visit()))
  moved = stretched().unvisited()
  expect broken_from(before, :staff, state => state.put_amendment("a", moved)) == ""
  expect broken_from(before, :admin, state => state.put_land("farm", moved))
    .contains("an amendment records")

  before.put_division(halves(whole()).map(land => parcel(land)))
  (was, now) = (halves(whole())[0], halves(moved)[0])
  expect broken_from(before, :admin, state => {
    state.amendments.put("a", Amendment { ..amendment(was, now), property: "parcel 0" })
    state.properties.put("parcel 0", parcel(now))
  }).contains("no parcel moves")
}

test "a new map is its own root, and has no dates" {
  expect broken_by(:staff, state => state.put_land("new", whole())) == ""
  no_parcels = Standing.divided(Division { at: Moment.epoch(), parcels: [] })
  for property in [
    Property { ..farm(visited()), root: "new" },
    Property { ..farm(whole()), root: "new", standing: no_parcels },
    farm(whole()),
  ] {
    expect broken_by(:admin, state => state.properties.put("new", property)).contains("origin")
  }
}

test "a parcel is listed by its parent's division, and has its parent's root" {
  [west, east] = halves(visited()).map(land => parcel(land)) else panic("there are two halves")
  expect broken_by(:admin, state => state.properties.put("stray", west)).contains("origin")
  expect broken_by(:admin, state => {
    state.put_division([west, east])
    state.properties.put("stray", west)
  }).contains("origin")

  cut_off = Property { ..east, root: "parcel 1" }
  expect broken_by(:admin, state => state.put_division([west, cut_off])).contains("origin")
  orphan = Property { ..cut_off, parent: none }
  expect broken_by(:admin, state => state.put_division([west, orphan])).contains("exactly one")
}

test "a property keeps its root and its parent" {
  moved = each(Property { ..farm(visited()), root: "elsewhere" }, parcel(visited()))
  expect broken_by(:admin, state => state.properties.put("farm", moved)).contains("origin")
}

test "a new visit's cells get its date, unless they have a later one" {
  expect broken_by(:steward, state => state.visits.put("next", visit_to(0, 4))) == ""
  uncounted = each(visit_to(0, 6), visit_to(2, 4))
  expect broken_by(:steward, state => state.visits.put("next", uncounted)).contains("latest")
}

// Withdraws the last of three visits to column 4, which a division has since moved to a parcel, and
// leaves that cell with the credit of `counted`.
fn broken_by_withdrawing(counted: [Visit]) -> Text {
  visits = [visit_to(4, 3), visit_to(4, 6), visit_to(4, 9)]
  var before = State {}
  for i, visit in visits { before.visits.put("visit {i}", visit) }
  before.visits.put("mistake", withdrawn(visit_to(4, 7)))
  before.put_division(halves(after_visits(visits)).map(land => parcel(land)))
  broken_from(before, :staff, state => {
    state.visits.put("visit 2", withdrawn(visits[2]))
    state.properties.put("parcel 1", parcel(halves(after_visits(counted))[1]))
  })
}

test "a withdrawal gives each of its cells the date of the latest visit that still stands" {
  expect broken_by_withdrawing([visit_to(4, 6)]) == ""
  expect broken_by_withdrawing([visit_to(4, each(3, 5, 7, 9))]).contains("latest")
  expect broken_by_withdrawing([]).contains("latest")
  expect broken_by(:staff, state => state.visits.put("first", withdrawn(first_visit())))
    .contains("latest")
}

// A flight from day 7, when column 2 would still accept a photograph.
fn earlier_flight() -> Visit {
  Visit {
    ..visit_to(2, 7),
    evidence: :aerial([Footprint { west: 0, south: 0, east: 50, north: 10 }]),
  }
}

test "a withdrawal dates a cell that needs a visit on foot by its walks alone" {
  var before = State {}
  (early, late) = (visit_to(2, 3), visit_to(2, 9))
  before.put_land("farm", after_visits([early, late]))
  for i, visit in [early, earlier_flight(), late] { before.visits.put("visit {i}", visit) }

  expect broken_from(before, :staff, state => {
    _ = state.withdraw("visit 2", Withdrawal { by: "x", at: Moment.epoch(), reason: "y" })
    expect error.found(state.properties.get("farm")).land() == after_visits([early])
  }) == ""

  expect broken_from(before, :staff, state => {
    state.visits.put("visit 2", withdrawn(late))
    state.put_land("farm", after_visits([earlier_flight()]))
  }).contains("latest")
}

test "a withdrawal isn't undone, and rewrites nothing else" {
  var before = State {}
  before.put_land("farm", whole())
  before.visits.put("first", withdrawn(first_visit()))
  expect broken_from(before, :admin, state => {
    state.visits.put("first", first_visit())
    state.put_land("farm", visited())
  }).contains("never lost")

  expect broken_by(:admin, state => {
    state.withdraw_first()
    state.visits.put("first", Visit { ..withdrawn(first_visit()), steward: "zed" })
  }).contains("never lost")
}

// ## Revisions

// Gives one cell of woods, and releases others.
fn proposal(column: Line, needs_foot: Bool, release: [Line] = []) -> Proposal {
  Proposal {
    cells: [MappedCell { column, row: 0, feature: :interior, terrain: :woods, needs_foot }],
    release: release.map(released => Spot { column: released, row: 0 }),
    monitored_from: 8,
    today,
  }
}

fn State.land_now(self, id: Str) -> Land { error.found(@properties.get(id)).land() }

// Saves a property's new land with a true record, but without any of `revise`'s care.
fn State.put_revision(edit self, id: Str, property: Str, land: Land) {
  changes = Frozen.of(land.changes_since(@land_now(property)))
  @revisions.put(id, Revision {
    property,
    root: "farm",
    by: "x",
    at: Moment.epoch(),
    reason: "y",
    changes,
  })

  _ = @properties.update(property, row => { row.standing = :monitored(land) })
}

fn stamp_of(record_id: Str, property_id: Str) -> Stamp {
  Stamp { record_id, property_id, by: "x", at: Moment.epoch() }
}

fn State.revise_as(edit self, id: Str, property: Str, asked: Proposal) {
  _ = @revise(stamp_of(id, property), "y", asked)
}

// The visited farm, once it has gained column 1 and released column 0.
fn revised_farm() -> State {
  var state = State {}
  state.put_land("farm", visited())
  state.visits.put("first", first_visit())
  state.revise_as("b", "farm", proposal(1, true, [0]))
  state
}

test "only staff revise a map" {
  expect broken_by(:staff, state => state.revise_as("a", "farm", proposal(1, true))) == ""
  expect broken_by(:steward, state => state.revise_as("a", "farm", proposal(1, true)))
    .contains("only staff set")
}

test "revisions are kept in order, and never rewritten" {
  before = revised_farm()
  reworded = Revision { ..error.found(before.revisions.get("b")), reason: "z" }
  expect broken_from(before, :admin, state => state.revisions.put("b", reworded))
    .contains("in order")
  expect broken_from(before, :admin, state => state.revisions.remove("b")).contains("in order")
  expect broken_from(before, :admin, state => state.revise_as("c", "farm", proposal(3, true))) == ""
  expect broken_from(before, :admin, state => state.revise_as("a", "farm", proposal(3, true)))
    .contains("in order")
}

test "a revision records just what changed on its map" {
  other = visited().revised(proposal(3, true), Map())
  for land in [visited(), other, stretched().revised(proposal(1, true), Map())] {
    expect broken_by(:admin, state => {
      state.revise_as("a", "farm", proposal(1, true))
      state.put_land("farm", land)
    }).contains("just what changed")
  }

  expect broken_by(:admin, state => state.put_revision("a", "farm", visited()))
    .contains("just what changed")
  expect broken_by(:admin, state => state.put_land("farm", other)).contains("exactly one")
  expect broken_by(:admin, state => {
    state.revise_as("a", "farm", proposal(1, true))
    _ = state.revisions.update("a", revision => { revision.root = "elsewhere" })
  }).contains("just what changed")
}

test "a cell that comes back has its first start and its visits" {
  before = revised_farm()
  expect broken_from(before, :staff, state => {
    state.revise_as("c", "farm", proposal(0, true, [1]))
    expect state.land_now("farm").mapping_at(Spot { column: 0, row: 0 })?.monitored_from == 0
    expect state.land_now("farm").cells[Spot { column: 0, row: 0 }].last_seen == 5
  }) == ""

  restarted = before.land_now("farm").revised(proposal(0, true), Map())
  expect broken_from(before, :admin, state => state.put_revision("c", "farm", restarted))
    .contains("starts no later")

  starts = Map.of_pairs([(Spot { column: 0, row: 0 }, Day(0))])
  undated = before.land_now("farm").revised(proposal(0, true), starts)
  expect broken_from(before, :admin, state => state.put_revision("c", "farm", undated))
    .contains("latest")
}

test "a cell's start may move back, but not forward" {
  before = revised_farm()
  without = before.land_now("farm").revised(proposal(2, true, [1]), Map())
  for (day, is_allowed) in [(Day(7), true), (Day(9), false)] {
    land = without.revised(Proposal { ..proposal(1, true), monitored_from: day }, Map())
    broken = broken_from(before, :admin, state => state.put_revision("c", "farm", land))
    expect if is_allowed { broken == "" } else { broken.contains("starts no later") }
  }
}

test "an added cell is in no other parcel" {
  var before = State {}
  before.put_division(halves(whole()).map(land => parcel(land)))
  for (column, rule) in [
    (1, ""),
    (2, "a revised cell is in no other parcel, and starts no later"),
  ] {
    land = before.land_now("parcel 0").revised(proposal(i32(column), true), Map())
    expect broken_from(before, :admin, state => state.put_revision("a", "parcel 0", land)) == rule
  }
}

test "a cell that comes to need a visit on foot loses a flight's date" {
  var before = State {}
  flight = Visit { ..visit_to(4, 7), evidence: earlier_flight().evidence }
  before.put_land("farm", after_visits([flight]))
  before.visits.put("flight", flight)
  expect broken_from(before, :staff, state => state.revise_as("a", "farm", proposal(4, true))) == ""

  flown = before.land_now("farm").revised(proposal(4, true), Map())
  expect broken_from(before, :admin, state => state.put_revision("a", "farm", flown))
    .contains("latest")
}

test "a visit isn't credited with a cell from before that was added" {
  before = revised_farm()
  sighting = land_of([woods(1, 0)]).sighting(each(7, 8), visit_to(1, 0).evidence)
  var land = before.land_now("farm")
  land.record(sighting)
  broken = broken_from(before, :steward, state => {
    state.visits.put("next", Visit { ..visit_to(1, 0), sighting })
    state.put_land("farm", land)
  })

  expect if sighting.day == 8 { broken == "" } else { broken.contains("can satisfy") }
}

test "a deleted map's revisions go with it, and no other's do" {
  var before = revised_farm()
  before.put_land("new", whole())
  before.revise_as("c", "new", proposal(1, true))
  expect broken_from(before, :staff, state => {
    state.remove_map("new")
    expect state.revisions.all().keys() == ["b"]
  }) == ""
}

// ## Amendments

fn relaxed(take land: Land, interior: Interval) -> Land {
  land.terms.revisit_days.interior = interior
  land
}

fn amendment(was: Land, now: Land) -> Amendment {
  Amendment {
    property: "farm",
    by: "x",
    at: Moment.epoch(),
    before: was.setup(),
    after: now.setup(),
  }
}

// Saves the farm's new land with a true record, but without any of `amend`'s care.
fn State.put_amendment(edit self, id: Str, land: Land) {
  @amendments.put(id, amendment(@land_now("farm"), land))
  @put_land("farm", land)
}

test "a grid and terms change just as an amendment records" {
  (was, now, other) = (visited(), relaxed(visited(), 99), relaxed(visited(), 98))
  expect broken_by(:staff, state => state.put_amendment("a", now)) == ""
  expect broken_by(:admin, state => state.put_land("farm", now)).contains("an amendment records")
  expect broken_by(:admin, state => state.put_amendment("a", was)).contains("an amendment records")
  for untrue in [
    amendment(other, now),
    amendment(was, other),
    Amendment { ..amendment(was, now), property: "elsewhere" },
  ] {
    expect broken_by(:admin, state => {
      state.put_land("farm", now)
      state.amendments.put("a", untrue)
    }).contains("an amendment records")
  }
}

test "amendments are kept in order, and never rewritten" {
  var before = State {}
  before.put_land("farm", whole())
  before.put_amendment("b", relaxed(whole(), 99))
  (forged, next) = (Amendment { ..error.found(before.amendments.get("b")), by: "z" }, whole())
  expect broken_from(before, :admin, state => state.amendments.put("b", forged))
    .contains("in order")
  expect broken_from(before, :admin, state => state.amendments.remove("b")).contains("in order")
  expect broken_from(before, :admin, state => state.put_amendment("c", next)) == ""
  expect broken_from(before, :admin, state => state.put_amendment("a", next)).contains("in order")
}

// ## Room

test "each row takes the room that README.md gives, and a withdrawal takes no more" {
  var state = State {}
  state.put_land("farm", visited())
  expect state.room_taken() == 4_000 + 3 * 200

  state.visits.put("first", Visit { ..first_visit(), notes: "wet" })
  state.visits.put("flight", earlier_flight())
  visits = (24_000 + 3 * 2 + 48 + 100 + 40) + (24_000 + 48 + 100)
  expect state.room_taken() == 4_600 + visits
  _ = state.withdraw("first", Withdrawal {
    by: "x",
    at: Moment.epoch(),
    reason: "y".repeat(10_000),
  })

  expect state.room_taken() == 4_600 + visits

  // A deleted map gives back its own room, its revision's and its amendment's.
  state.put_land("new", whole())
  state.revise_as("a", "new", proposal(1, true))
  setup = relaxed(whole(), 99).setup()
  _ = state.amend(stamp_of("a", "new"), "Farm", "Kim", setup)
  expect state.room_taken() == 4_600 + visits + 4_800 + (4_000 + 2 + 200) + 4_000
  state.remove_map("new")
  expect state.room_taken() == 4_600 + visits
}

// ## The largest map

// Part of a map of 200 by 100 cells of 1 m, row by row. They all accept a photograph.
fn part_of_largest(first: Size, size: Size) -> Land {
  mapped = List.filled_by(size, i => MappedCell {
    column: i32((first + i) % 200),
    row: i32((first + i) / 200),
    feature: :interior,
    terrain: :woods,
    needs_foot: false,
  })

  Land(Grid { origin: Point { x: 0, y: 0 }, cell_meters: 1 }, 0, samples.terms, mapped)
}

fn flight_over(land: Land, day: Day, east: Coordinate, north: Coordinate) -> Visit {
  evidence = Evidence.aerial([Footprint { west: 0, south: 0, east, north }])
  Visit { ..first_visit(), evidence, sighting: land.sighting(day, evidence) }
}

test "a withdrawal on the largest map is quick, after many small visits" {
  var before = State {}, land = part_of_largest(0, 20_000)
  (mistake, small) = (flight_over(land, 9, 200, 100), flight_over(land, 5, 1, 1))
  land.record(mistake.sighting)
  before.put_land("farm", land)
  before.visits.put("mistake", mistake)
  for i in 0..10_000 { before.visits.put("visit {i}", small) }

  broken = tasks.isolated(limits: tasks.Limits { cpu: :total(500ms) }, () => {
    broken_from(before, :staff, state => {
      _ = state.withdraw("mistake", Withdrawal { by: "x", at: Moment.epoch(), reason: "y" })
      expect error.found(state.properties.get("farm")).land().overdue(31).size == 19_999
    })
  })

  expect broken == ""
}

test "a withdrawal's work grows only with what's stored, whatever its shape" {
  (east, north, count) = each((1, 1, 3_000), (200, 1, 1_000), (100, 100, 20), (200, 100, 20))
  (parcels, whole_map) = (each(1, 2_000), part_of_largest(0, 20_000))
  mistake = flight_over(whole_map, 9, each(1, 200), 100)
  other = flight_over(whole_map, 5, east, north)

  var before = State {}
  before.visits.put("mistake", mistake)
  for i in 0..count { before.visits.put("visit {i}", other) }
  before.put_division(List.filled_by(parcels, i => {
    var land = part_of_largest(i * 20_000 / parcels, 20_000 / parcels)
    for visit in [other, mistake] {
      land.record(land.sighting(visit.sighting.day, visit.evidence))
    }

    parcel(land)
  }))

  // A test measures CPU time in steps, so this doesn't depend on the machine.
  rows = parcels + count
  spots = 20_000 + mistake.sighting.spots.size + count * other.sighting.spots.size
  limits = tasks.Limits { cpu: :total(10us * rows + 1us * spots) }
  expect tasks.isolated(limits: limits, () => broken_from(before, :staff, state => {
    _ = state.withdraw("mistake", Withdrawal { by: "x", at: Moment.epoch(), reason: "y" })
  })) == ""
}
