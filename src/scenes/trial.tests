// Takes the same generated steps on the server and on src/model.tests, and compares their answers.
import json { Json }
import time
import server/scenarios { Reply, TestClient, day, kill, start, wait }
import ../model {
  Closure, Intervals, Lot, Model, Place, Report, Row, Sights, Square, date, square_at,
}
import ./helpers { items_of, log_in, set_season, with_server }

// These pick a property or a visit, counting back from the newest and wrapping around.
type Pick = Int where 0 <= it <= 4

// The furthest back is before monitoring began.
type DaysAgo = Int where 0 <= it <= 11

type Third = Int where 0 <= it <= 2
data Kind { feature: Third, terrain: Third, needs_foot: Bool }

fn Kind.at(self, place: Place) -> Square {
  Square {
    column: place.column,
    row: place.row,
    feature: ["boundary", "building", "interior"][@feature],
    terrain: ["open", "woods", "thicket"][@terrain],
    needs_foot: @needs_foot,
  }
}

// A place with no kind is released.
type Edits = List<(Place, Kind?)> where it.size <= 4

type Step =
  | map
  | walk(Pick, DaysAgo, Place, Place)
  | fly(Pick, DaysAgo, Place, Place)
  | withdraw(Pick)
  | divide(Pick, Place)
  | amend(Pick, Intervals, Sights)
  | close(Pick, Closure?)
  | shift(Pick, model.Shift)
  | revise(Pick, DaysAgo?, Edits)
  | move(Pick, DaysAgo, Place, Kind)
  | redate(Pick, Row, DaysAgo?, DaysAgo?)
  | delete(Pick)
  | wait_a_day
  | restart

type Steps = List<Step> where 12 <= it.size <= 30

// The server and the model, side by side. The lists have the server's ids for the model's numbers.
type Trial {
  ada: TestClient,
  plain: Model = Model {},
  lots: List<Text> = [],
  visits: List<Text> = [],
  revisions: List<Text> = [],
}

fn picked(pick: Pick, among: [Text]) -> Int { among.size - 1 - pick % among.size }
fn Trial.path(self, lot: Int) -> Text { "/properties/{@lots[lot]}" }

// Expects the refusal of a property that's no longer monitored, or else `status`. Returns whether
// the request was accepted.
fn Trial.expect_status(self, lot: Int, reply: Reply, status: Int) -> Bool {
  expect reply.status() == match @plain.lots[lot].fate {
    :monitored => status
    :divided => 409
    :deleted => 404
  }

  reply.status() < 300
}

fn Trial.take_step(edit self, step: Step) {
  match step {
    :map => @map()
    :walk(pick, ago, first, last) => {
      (lot, route) = (picked(pick, @lots), model.route(first, last))
      places = @plain.lots[lot].seen_from(route)
      @report(
        Report { lot, day: @plain.today - ago, is_walk: true, places },
        "walks",
        json.object().put("routes", [route]),
      )
    }
    :fly(pick, ago, first, last) => {
      (lot, photo) = (picked(pick, @lots), model.photograph(first, last))
      places = @plain.lots[lot].seen_in(photo)
      @report(
        Report { lot, day: @plain.today - ago, is_walk: false, places },
        "flights",
        json.object().put("photographs", [photo]),
      )
    }
    :withdraw(pick) => if not @visits.is_empty() {
      visit = picked(pick, @visits)
      reply = @ada.post("/visits/{@visits[visit]}/withdrawal", `{"reason": "a mistake"}`)
      expect reply.status() == if @plain.reports[visit].is_withdrawn { 409 } else { 200 }
      @plain.reports[visit].is_withdrawn = true
    }
    :divide(pick, corner) => @divide(picked(pick, @lots), corner)
    :amend(pick, intervals, sights) => {
      lot = picked(pick, @lots)
      body = json.object().put("revisit_days", intervals).put("sight_meters", sights)
      if @expect_status(lot, @ada.patch(@path(lot), body.finish()), 200) {
        @plain.lots[lot].amend(Lot { ..@plain.lots[lot], intervals, sights })
      }
    }
    :close(pick, closure) => {
      lot = picked(pick, @lots)
      closed = closure.map(it => json.encode(it.written())) else "null"
      status = if closure?.length() == 365 { 400 } else { 200 }
      if @expect_status(lot, set_season(@ada, @path(lot), closed), status) {
        @plain.lots[lot].amend(Lot { ..@plain.lots[lot], closure })
      }
    }
    :shift(pick, shift) => {
      lot = picked(pick, @lots)
      moved = Lot { ..@plain.lots[lot], shift }
      reply = @ada.patch(@path(lot), json.object().put("grid", moved.side().grid).finish())
      is_allowed = shift == @plain.lots[lot].shift or @plain.may_move(lot)
      if @expect_status(lot, reply, if is_allowed { 200 } else { 409 }) {
        @plain.lots[lot].amend(moved)
      }
    }
    :revise(pick, ago, edits) => {
      given = edits.filter_map(((place, kind)) => kind.map(it => it.at(place)))
      release = edits.filter(((_, kind)) => kind is none).map(((place, _)) => place)
      @revise(picked(pick, @lots), given, release, ago)
    }
    :move(pick, ago, place, kind) => {
      lot = picked(pick, @lots)
      if @plain.holder(lot, place) is some(holder) { @revise(holder, [], [place], none) }
      @revise(lot, [kind.at(place)], [], ago)
    }
    // Gives a square that the farm wasn't mapped with, and then sends the whole map again.
    :redate(pick, row, first, second) => {
      lot = picked(pick, @lots)
      kind = Kind { feature: 0, terrain: 0, needs_foot: true }
      @revise(lot, [kind.at(Place { column: -1, row })], [], first)
      @revise(lot, @plain.lots[lot].squares, [], second)
    }
    :delete(pick) => {
      lot = picked(pick, @lots)
      has_history = @plain.lots[lot].parent is not none or not @plain.visits(lot).is_empty()
      if @expect_status(lot, @ada.delete(@path(lot)), if has_history { 409 } else { 204 }) {
        @plain.lots[lot].fate = :deleted
        @map()  // So that there's always a property for the other steps.
      }
    }
    :wait_a_day => {
      wait(day)
      @plain.today += 1
    }
    :restart => {
      kill()
      start([])
    }
  }
}

fn Trial.map(edit self) {
  lot = Lot {}
  body = json.object()
    .put("name", "Farm")
    .put("owner", "Kim")
    .put("monitored_from", date(model.monitored_from))
    .put("grid", lot.side().grid)
    .put("revisit_days", lot.intervals)
    .put("sight_meters", lot.sights)
    .put("cells", lot.squares)
  @lots.push(@ada.post("/properties", body.finish()).text_at("id"))
  @plain.lots.push(lot)
}

fn Trial.revise(edit self, lot: Int, given: [Square], release: [Place], ago: DaysAgo?) {
  since = ago.map(days => @plain.today - days)
  var body = json.object().put("reason", "a survey").put("cells", given).put("release", release)
  if since is some(given_day) { body = body.put("monitored_from", date(given_day)) }
  reply = @ada.post("{@path(lot)}/revisions", body.finish())
  status = @plain.revise(lot, given, release, since)
  if @expect_status(lot, reply, status) { @revisions.push(reply.text_at("revision.id")) }
}

fn Trial.report(edit self, take report: Report, kind: Str, take evidence: json.Writer) {
  (lot, visited) = (report.lot, report.day)
  report.places.retain(place => @plain.start(lot, place) <= visited)
  reply = @ada.post("{@path(lot)}/{kind}", evidence.put("date", date(report.day)).finish())
  if @expect_status(lot, reply, if report.day < model.monitored_from { 400 } else { 201 }) {
    @visits.push(reply.text_at("visit.id"))
    @plain.reports.push(report)
    expect reply.text_at("next_visit_by") == "{date(@plain.deadline(lot))}"
    expect reply.int_at("overdue_count") == @plain.overdue(lot, @plain.today).size
  }
}

// Cuts a property into as many as four parcels, along the east and north sides of one square.
fn Trial.divide(edit self, lot: Int, corner: Place) {
  whole = copy @plain.lots[lot]
  shares = whole.squares.group_by(it => (it.column > corner.column, it.row > corner.row)).values()
  parcels = shares.map(share => {
    json.object()
      .put("name", "Lot")
      .put("owner", "Lee")
      .put("cells", share.map(it => it.place()))
      .finish()
  })

  reply = @ada.post("{@path(lot)}/division", "\{\"parcels\": [{parcels.join(", ")}]}")
  if @expect_status(lot, reply, if shares.size < 2 { 400 } else { 201 }) {
    @plain.lots[lot].fate = :divided
    for i, squares in shares {
      @lots.push(reply.text_at("parcels.{i}.id"))
      @plain.lots.push(Lot { ..whole, parent: lot, squares, amendments: [] })
    }
  }
}

data SentProperty is Json {
  id: Text,
  parent: Text?,
  grid: model.WrittenGrid,
  revisit_days: Intervals,
  sight_meters: Sights,
  closed_season: model.WrittenSeason?,
  cell_count: Int,
  overdue_count: Int,
  next_visit_by: time.Date,
}

data SentKind is Json { feature: Text, terrain: Text, needs_foot: Bool, monitored_from: time.Date }
data SentChange is Json { column: Int, row: Int, before: SentKind?, after: SentKind? }
data SentRevision is Json { id: Text, added: Int, changed: Int, released: Int }

data SentCell is Json {
  column: Int,
  row: Int,
  monitored_from: time.Date,
  last_seen: time.Date?,
  due: time.Date,
}

data SentPatch is Json { due: time.Date, days_overdue: Int, needs_foot: Bool, cells: Set<Place> }
data SentWithdrawal is Json {}

data SentVisit is Json {
  id: Text,
  date: time.Date,
  credited_count: Int,
  withdrawal: SentWithdrawal?,
}

// Follows a list through all of its pages.
fn Trial.list<T: Json + Owned>(self, path: Str, field: Str) -> List<T> {
  var items = List<T>(), cursor = ""
  loop {
    page = @ada.get("{path}?limit=4&from={cursor}")
    items.append(items_of<T>(page, field))
    if page.json_at("next") == "null" { return items }
    cursor = page.text_at("next")
  }
}

fn Trial.monitored(self) -> List<Int> {
  List.filled_by(@lots.size, i => i).filter(lot => @plain.lots[lot].fate == :monitored)
}

fn Trial.compare_deadlines(self) {
  expected = @monitored().sorted_by(lot => @plain.deadline(lot)).map(lot => SentProperty {
    id: @lots[lot],
    parent: @plain.lots[lot].parent.map(parent => copy @lots[parent]),
    grid: @plain.lots[lot].side().grid,
    revisit_days: @plain.lots[lot].intervals,
    sight_meters: @plain.lots[lot].sights,
    closed_season: @plain.lots[lot].closure.map(it => it.written()),
    cell_count: @plain.lots[lot].squares.size,
    overdue_count: @plain.overdue(lot, @plain.today).size,
    next_visit_by: date(@plain.deadline(lot)),
  })

  expect @list<SentProperty>("/properties", "properties") == expected
}

fn Trial.compare_visits(self, path: Str, expected: [Int]) {
  expect @list<SentVisit>(path, "visits") == expected.map(visit => SentVisit {
    id: @visits[visit],
    date: date(@plain.reports[visit].day),
    credited_count: @plain.reports[visit].places.size,
    withdrawal: if @plain.reports[visit].is_withdrawn { SentWithdrawal {} } else { none },
  })
}

fn Trial.compare_cells(self, lot: Int) {
  squares = @plain.lots[lot].squares
  reply = @ada.get("{@path(lot)}/cells")
  expect items_of<Square>(reply, "cells") == squares
  expect items_of<SentCell>(reply, "cells") == squares.map(square => SentCell {
    column: square.column,
    row: square.row,
    monitored_from: date(@plain.start(lot, square.place())),
    last_seen: @plain.last_seen(lot, square).map(seen => date(seen)),
    due: date(@plain.due(lot, square)),
  })

  for square in squares {
    @compare_visits(
      "{@path(lot)}/cells/{square.column}/{square.row}",
      @plain.history(lot, square.place()),
    )
  }
}

// What a lot with these squares had at a place, once `done` revisions had been made.
fn Trial.kind_at(self, done: Int, lot: Int, squares: [Square], place: Place) -> SentKind? {
  Square { feature, terrain, needs_foot, .. } = try square_at(squares, place)
  monitored_from = date(@plain.start_after(@plain.revisions[..done], lot, place))
  SentKind { feature, terrain, needs_foot, monitored_from }
}

fn Trial.changes_of(self, revision: Int) -> List<SentChange> {
  revised = @plain.revisions[revision]
  places = Set.of((revised.before + revised.after).map(square => square.place())).keys()
  sides = places.map(place => SentChange {
    column: place.column,
    row: place.row,
    before: @kind_at(revision, revised.lot, revised.before, place),
    after: @kind_at(revision + 1, revised.lot, revised.after, place),
  })

  sides.filter(it => it.before != it.after).sorted_by(it => (it.column, it.row))
}

fn Trial.compare_revisions(self, lot: Int) {
  var expected = List<SentRevision>()
  for i, revised in reverse @plain.revisions {
    if revised.lot != lot { continue }
    changes = @changes_of(i)
    expect items_of<SentChange>(@ada.get("/revisions/{@revisions[i]}"), "changes") == changes
    expected.push(SentRevision {
      id: @revisions[i],
      added: changes.count(it => it.before is none),
      changed: changes.count(it => it.before is not none and it.after is not none),
      released: changes.count(it => it.after is none),
    })
  }

  expect @list<SentRevision>("{@path(lot)}/revisions", "revisions") == expected
}

// Patches that were due on the same day may come in either order.
fn Trial.compare_patches(self, lot: Int, on: Int, query: Str) {
  reply = @ada.get("{@path(lot)}/overdue{query}")
  sent = items_of<SentPatch>(reply, "patches")
  expected = @plain.patches(lot, on).map(squares => SentPatch {
    due: date(@plain.first_due(lot, squares)),
    days_overdue: on - @plain.first_due(lot, squares),
    needs_foot: squares.any(square => square.needs_foot),
    cells: Set.of(squares.map(square => square.place())),
  })

  expect sent.size == expected.size and expected.all(patch => sent.has(patch))
  expect sent.map(patch => patch.due).is_sorted()
  expect reply.text_at("next_visit_by") == "{date(@plain.deadline(lot))}"
}

fn compare_with_model(steps: [Step]) {
  var trial = Trial { ada: log_in("ada") }
  trial.map()
  for step in steps {
    trial.take_step(step)
    trial.compare_deadlines()
  }

  Trial { ada, plain, visits, .. } = trial
  for lot in trial.monitored() {
    trial.compare_cells(lot)
    trial.compare_patches(lot, plain.today, "")
    trial.compare_patches(lot, plain.today + 4, "?on={date(plain.today + 4)}")
  }

  for lot, Lot { fate, amendments, .. } in plain.lots {
    if fate != :deleted {
      trial.compare_visits("{trial.path(lot)}/visits", plain.visits(lot))
      trial.compare_revisions(lot)
      expect trial.list<model.Amended>("{trial.path(lot)}/amendments", "amendments") == amendments
    }
  }

  for i, id in visits {
    expect Set.of(items_of<Place>(ada.get("/visits/{id}"), "credited"))
      == Set.of(plain.reports[i].places)
  }
}

test "after any steps, the server agrees with a plain model" (steps: Steps) with scenarios {
  set_time_limit(5m)
  with_server(() => compare_with_model(steps))
}
