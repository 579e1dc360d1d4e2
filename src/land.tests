import ./grid { Point }
import ./samples { land_of, woods }

fn spot(column: Line) -> Spot { Spot { column, row: 0 } }
fn share(columns: [Line]) -> Set<Spot> { Set.of(columns.map(column => spot(column))) }
fn strip() -> Land { land_of([woods(0, 0), woods(2, 0), woods(4, 0)]) }

// Stands at the center of one cell.
fn Land.walk_to(self, day: Day, column: Line) -> Sighting {
  @sighting(day, :walk([[Point { x: 10 * Int(column) + 5, y: 5 }]]))
}

test "on the same grid and cells, a survey holds until the sight distances change" {
  var land = strip()
  survey = Survey(land, 7, :walk([[Point { x: 5, y: 5 }]]))
  expect survey.sighting.spots.keys() == [spot(0)]

  land.record(land.walk_to(9, 2))
  land.terms.revisit_days.interior = 99
  expect survey.holds_on(land)

  land.terms.sight_meters.woods = 20
  expect not survey.holds_on(land)
  expect Survey(land, 7, survey.evidence).sighting.spots.keys() == [spot(0), spot(2)]
}

test "a survey doesn't hold on another grid" {
  var land = strip()
  survey = Survey(land, 7, :walk([[Point { x: 5, y: 5 }]]))
  land.grid.origin.x = -20
  expect not survey.holds_on(land)
}

test "a cell's own start sets when it's due and which visits count, also in a parcel" {
  var whole = strip()
  whole.cells[spot(2)].monitored_from = 8
  land = each(whole, whole.divide([share([0]), share([2, 4])])[1])
  expect land.due(land.cells[spot(2)]) == 38 and land.due(land.cells[spot(4)]) == 30
  expect land.walk_to(7, 2).spots.is_empty() and land.walk_to(8, 2).spots.has(spot(2))
}

test "each parcel has its own deadline, from its own cells' history" {
  var whole = strip()
  whole.record(whole.walk_to(7, 2))
  parcels = whole.divide([share([0, 4]), share([2])])
  expect parcels.map(parcel => parcel.deadline()) == [30, 37]
  expect parcels[1].cells[spot(2)].last_seen == 7
}

test "a division says what's wrong with it" {
  whole = strip()
  expect whole.divide([share([0, 2, 4])]) fails BadDivision.too_few
  expect whole.divide([share([0, 2, 4]), share([])]) fails BadDivision.empty_parcel
  expect whole.divide([share([0, 2]), share([3, 4])]) fails BadDivision.not_mapped(Spot {
    column: 3,
    ..,
  })

  expect whole.divide([share([0]), share([4])]) fails BadDivision.left_out(Spot { column: 2, .. })
  expect whole.divide([share([0, 2]), share([2, 4])]) fails BadDivision.shared(Spot {
    column: 2,
    ..,
  })
}

fn given(column: Line, terrain: Terrain) -> MappedCell {
  MappedCell { column, row: 0, feature: :interior, terrain }
}

fn proposal(cells: [MappedCell], release: [Line]) -> Proposal {
  Proposal { cells, release: release.map(column => spot(column)), monitored_from: 5, today: 9 }
}

test "a revision keeps the order of cells, and lists only the places that differ" {
  asked = proposal([given(-1, :open), given(4, :thicket), given(2, :woods), given(7, :open)], [0])
  revised = strip().revised(asked, Map.of_pairs([(spot(7), Day(3)), (spot(4), Day(3))]))
  expect revised.cells.map((at, cell) => (Int(at.column), Int(revised.start_of(cell))))
    == [(2, 0), (4, 0), (-1, 5), (7, 3)]

  changes = revised.changes_since(strip())
  expect Set.of(changes.keys()) == share([-1, 0, 4, 7])
  expect changes[spot(-1)].before is none and changes[spot(0)].after is none
  expect changes[spot(4)].before?.terrain == :woods and changes[spot(4)].after?.terrain == :thicket
}

test "a revision says what's wrong with it" {
  (whole, starts, new) = (strip(), Map<Spot, Day>(), given(1, :open))
  for (asked, problem) in [
    (Proposal { ..proposal([new], []), monitored_from: -1 }, BadRevision.too_early),
    (proposal([new, new], []), BadRevision.repeated(spot(1))),
    (proposal([], [2, 2]), BadRevision.repeated(spot(2))),
    (proposal([given(2, :woods)], [2]), BadRevision.repeated(spot(2))),
    (proposal([new], [3]), BadRevision.not_mapped(spot(3))),
    (proposal([], []), BadRevision.no_change),
    (proposal([given(2, :woods)], []), BadRevision.no_change),
    (proposal([], [0, 2, 4]), BadRevision.no_cells),
  ] {
    _ = whole.revised(asked, starts) catch e {
      expect e == problem
      continue
    }

    panic("it should have been refused")
  }
}

test "a revision may replace every cell, and fill a map but not overfill it" {
  (whole, starts) = (strip(), Map<Spot, Day>())
  added = List.filled_by(20_000, i => given(i32(-1 - i), :open))
  expect whole.revised(proposal(added, [0, 2, 4]), starts).cells.size == 20_000
  expect whole.revised(proposal(added, [0, 2]), starts) fails BadRevision.too_many_cells
}
