// Sends the built server the largest request that each route allows, prints how long each took,
// and checks that the results are still there after a kill.
import json
import random
import tasks
import ./bodies { columns, list_of, long_text, spot, thickets }
import ./harness { Client, Options, Server }

const rows = 100
const cells = columns * rows
const points = 20_000
const photographs = 5_000

// Far from zero, so that the numbers in a body are as long as they can be.
const origin = -19_000_000

fn main() {
  options = Options { folder: "largest", shows_log: true }
  var server = Server(options)
  (ada, wes) = (copy server.ada, let_in_steward(server))
  id = map_and_correct(ada)

  // A steward sends the visits, since staff have no daily limit.
  walk_out_of_sight(ada, wes, id)
  visit = visit_every_cell(ada, wes, id)
  revision = replace_every_cell(ada, id)
  divided = post(ada, "division", "/properties/{id}/division", division())
  _ = timed("withdrawal", ada, 200, "POST", "/visits/{visit}/withdrawal", `{"reason": "a test"}`)
  check_count("head admins", count_head_admins(ada), 1)

  server.kill_and_start(Options { ..options, names_admin: false })
  check_count("head admins with no ADMIN_NAME", count_head_admins(ada), 0)
  check_parcels(ada, divided.at("parcels").item(0).at("id").text())
  check_records(ada, id, revision)
  server.stop(10s)
}

// ## The steps

fn let_in_steward(server: Server) -> Client {
  joined = server.join("wes")
  _ = server.ada.call(200, "PUT", "/members/{joined.at("id").text()}/role", `{"role": "steward"}`)
  server.ada.with_login(joined)
}

// Maps the property in the wrong place and then moves it. Returns its id.
fn map_and_correct(ada: Client) -> Text {
  // This leaves one day open, which is as far as can be from the day that the cells are due.
  season = `{"from": "01-02", "to": "12-31"}`
  id = post(ada, "map", "/properties", bodies.map(cells, point(500, 500), season)).at("id").text()
  correction = "\{\"grid\": \{\"origin\": {point(0, 0)}}}"
  _ = timed("grid", ada, 200, "PATCH", "/properties/{id}", correction)

  check_list(ada, "/properties/{id}/cells", "cells", cells)
  overdue = get(ada, "overdue", "/properties/{id}/overdue")
  check_count("overdue cells", overdue.at("patches").item(0).at("cells").items().count(), cells)
  id
}

fn walk_out_of_sight(ada: Client, wes: Client, id: Str) {
  began = Clock.monotonic()
  missed = post(wes, "slowest walk", "/properties/{id}/walks", slowest_walk())
  check_count("cells seen by the slowest walk", missed.at("visit").at("credited_count").int(), 0)
  write_during_walk(ada, id, Clock.monotonic() - began)
}

// Changes a sight distance while the slowest walk is being measured, and keeps writing until that's
// saved. `usual` is how long the walk takes by itself, and no write may wait for half of that.
fn write_during_walk(ada: Client, id: Str, usual: Duration) {
  change = `{"sight_meters": {"open": 99}}`
  _ = tasks.cancel_when(
    () => post(ada, "amended walk", "/properties/{id}/walks", slowest_walk()),
    () => {
      while tasks.sleep(usual / 4) is :woke {
        began = Clock.monotonic()
        _ = tasks.uncanceled(
          120s,
          () => ada.call(200, "PATCH", "/properties/{id}", change),
        ) catch e {
          panic("{e}")
        }

        waited = Clock.monotonic() - began
        if waited > usual / 2 { panic("a write waited {waited} for a walk to be measured") }
      }
    },
  )
}

// Flies over one cell, and then walks to them all. Returns the walk's id.
fn visit_every_cell(ada: Client, wes: Client, id: Str) -> Text {
  flown = post(wes, "flight", "/properties/{id}/flights", flight())
  check_count("cells seen by the flight", flown.at("visit").at("credited_count").int(), 1)
  walked = post(wes, "fullest walk", "/properties/{id}/walks", fullest_walk())
  visit = walked.at("visit").at("id").text()
  check_list(ada, "/visits/{visit}", "credited", cells)
  visit
}

// Swaps every cell for another, backdates those and swaps them back. Returns the last revision's
// id.
fn replace_every_cell(ada: Client, id: Str) -> Text {
  path: Url = "/properties/{id}/revisions"
  _ = post(ada, "revision", path, replacement(far_spot, spot))
  backdated = post(ada, "backdating", path, backdating())
  check_count("backdated cells", backdated.at("revision").at("changed").int(), cells)
  restored = post(ada, "second revision", path, replacement(spot, far_spot))
  check_count("restored cells", restored.at("revision").at("added").int(), cells)
  restored.at("revision").at("id").text()
}

fn count_head_admins(ada: Client) -> Int {
  get(ada, "members", "/members").at("members").items().filter(it => it.at("head").bool()).size
}

// `first` is the parcel with the cell that was flown over.
fn check_parcels(ada: Client, first: Str) {
  listed = get(ada, "list", "/properties?limit=200").at("properties")
  check_count("parcels", listed.items().count(), columns)
  on_open_day = listed.items().filter(it => it.at("next_visit_by").text() == "2020-01-01")
  check_count("parcels to visit by 2020-01-01", on_open_day.size, columns)

  check_list(ada, "/properties/{first}/visits", "visits", 2)
  history = get(ada, "history", "/properties/{first}/cells/0/0")
  if history.at("cell").at("last_seen").text() != "2020-05-01" { panic("the withdrawal is lost") }
}

fn check_records(ada: Client, id: Str, revision: Str) {
  check_list(ada, "/properties/{id}/revisions", "revisions", 3)
  check_list(ada, "/properties/{id}/amendments", "amendments", 2)
  check_list(ada, "/revisions/{revision}", "changes", 2 * cells)
}

// ## Timing and checking

fn timed(label: Str, client: Client, status: Int, method: Str, path: Url, body: Str) -> json.Tree {
  began = Clock.monotonic()
  response = client.send(method, path, body)
  Console.print("{label}: {(Clock.monotonic() - began).ms()} ms")
  client.read(response, status)
}

fn get(client: Client, label: Str, path: Url) -> json.Tree {
  timed(label, client, 200, "GET", path, "")
}

fn post(client: Client, label: Str, path: Url, body: Str) -> json.Tree {
  timed(label, client, 201, "POST", path, body)
}

fn check_count(what: Str, found: Int, expected: Int) {
  if found != expected { panic("{what}: expected {expected}, but found {found}") }
}

fn check_list(client: Client, path: Url, field: Str, expected: Int) {
  check_count(
    "{field} of {Str(path)}",
    get(client, field, path).at(field).items().count(),
    expected,
  )
}

// ## The bodies

fn point(x: Int, y: Int) -> Text { "\{\"x\": {origin + x}, \"y\": {origin + y}}" }
fn walk(routes: Str) -> Text { "\{\"date\": \"2020-06-01\", \"routes\": {routes}}" }

// Every step is out of sight of every cell, so no search ends early. They go in all directions,
// which takes about three times as long as going back and forth.
fn slowest_walk() -> Text {
  var rng = random.new(1)
  walk("[" + list_of(points, _ => point(rng.below(2000), -50 - rng.below(2000))) + "]")
}

// A separate route for the center of each cell.
fn fullest_walk() -> Text {
  walk(list_of(points, i => "[" + point(i % columns * 10 + 5, i / columns * 10 + 5) + "]"))
}

// Each photograph shows the same one cell.
fn flight() -> Text {
  photo =
    "\{\"west\": {origin}, \"south\": {origin}, \"east\": {origin + 10}, \"north\": {origin + 10}}"
  "\{\"date\": \"2020-05-01\", \"photographs\": {list_of(photographs, _ => copy photo)}}"
}

// A parcel for each column.
fn division() -> Text {
  parcels = list_of(columns, column => {
    spots = list_of(rows, row => "\{{spot(row * columns + column)}}")
    "\{\"name\": \"Lot {column}\", \"owner\": \"Heir\", \"cells\": {spots}}"
  })

  "\{\"parcels\": {parcels}}"
}

// A whole map's worth of cells, as far southwest as they can be.
fn far_spot(i: Int) -> Text {
  "\"column\": {i % columns - 65_535}, \"row\": {i / columns - 65_535}"
}

// Releases every cell of a full map and adds as many others, with the longest reason.
fn replacement(given: fn(Int) -> Text, released: fn(Int) -> Text) -> Text {
  release = list_of(cells, i => "\{{released(i)}}")
  "\{\"reason\": {long_text()}, \"cells\": {thickets(cells, given)}, \"release\": {release}}"
}

// Moves back the start of each cell that the first replacement added.
fn backdating() -> Text {
  given = thickets(cells, far_spot)
  "\{\"reason\": \"a test\", \"cells\": {given}, \"monitored_from\": \"2020-01-01\"}"
}
