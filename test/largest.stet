// Sends the built server the largest request that each route allows, prints how long each took,
// and checks that the results are still there after a kill.
import error
import exec
import json { Json }
import random
import settings
import tasks
import web

const columns = 200
const rows = 100
const cells = columns * rows
const points = 20_000
const photographs = 5_000

// Far from zero, so that the numbers in a body are as long as they can be.
const origin = -19_000_000

const first_admin: List<exec.Variable> = [
  exec.Variable { name: "ADMIN_NAME", value: "ada" },
  exec.Variable { name: "ADMIN_PASSWORD", value: "a long password" },
]

fn start(env: [exec.Variable]) -> exec.Child {
  program = settings.program("PROGRAM") else panic("PROGRAM isn't set")
  options = exec.Start { output: :pipe, error: :inherit, env, overrides: exec.any_environment() }

  :started(server) = exec.start(program, options) else panic("the server didn't start")
  if Exec.stream(server, :output)?.next() is none { panic("the server didn't start") }
  server
}

fn timed(label: Str, call: fn() -> web.Response fails error.Error) -> json.Tree {
  began = Clock.monotonic()
  response = call()
  Console.print("{label}: {(Clock.monotonic() - began).ms()} ms")
  json.parse(response.body).root().tree()
}

fn get(api: web.Client, label: Str, path: Url) -> json.Tree { timed(label, () => api.get(path)) }

fn post(api: web.Client, label: Str, path: Url, body: Str) -> json.Tree {
  timed(label, () => api.post(path, :bytes("application/json", copy body.bytes)))
}

fn check_count(found: Int, expected: Int) {
  if found != expected { panic("expected {expected}, but found {found}") }
}

fn list_of(size: Size, item: fn(Int) -> Text) -> Text {
  "[" + List.filled_by(size, i => item(i)).join(", ") + "]"
}

fn spot(i: Int) -> Text { "\"column\": {i % columns}, \"row\": {i / columns}" }
fn point(x: Int, y: Int) -> Text { "\{\"x\": {origin + x}, \"y\": {origin + y}}" }
fn walk(routes: Str) -> Text { "\{\"date\": \"2020-06-01\", \"routes\": {routes}}" }

// Its season leaves one day open, which is as far as can be from the day that its cells are due.
fn map_body() -> Text {
  """
    \{"name": "Big Woods", "owner": "Kim", "monitored_from": "2020-01-01",
     "grid": \{"origin": {point(500, 500)}, "cell_meters": 10},
     "revisit_days": \{"boundary": 365, "building": 365, "interior": 365},
     "closed_season": \{"from": "01-02", "to": "12-31"},
     "sight_meters": \{"open": 100, "woods": 30, "thicket": 5}, "cells": {thickets(spot)}}
    """
}

// Every step is out of sight of every cell, so no search ends early. They go in all directions,
// which takes about three times as long as going back and forth.
fn slowest_walk() -> Text {
  var rng = random.new(1)
  walk("[" + list_of(points, _ => point(rng.below(2000), -50 - rng.below(2000))) + "]")
}

// A separate route for the center of each cell.
fn fullest_walk() -> Text {
  walk(list_of(points, i => "[" + point(i % columns * 10 + 5, i / columns * 10 + 5) + "]"))
}

// Each photograph shows the same one cell.
fn flight() -> Text {
  photo =
    "\{\"west\": {origin}, \"south\": {origin}, \"east\": {origin + 10}, \"north\": {origin + 10}}"
  "\{\"date\": \"2020-05-01\", \"photographs\": {list_of(photographs, _ => copy photo)}}"
}

// A parcel for each column.
fn division() -> Text {
  parcels = list_of(columns, column => {
    spots = list_of(rows, row => "\{{spot(row * columns + column)}}")
    "\{\"name\": \"Lot {column}\", \"owner\": \"Heir\", \"cells\": {spots}}"
  })

  "\{\"parcels\": {parcels}}"
}

// A whole map's worth of cells, as far southwest as they can be.
fn far_spot(i: Int) -> Text {
  "\"column\": {i % columns - 65_535}, \"row\": {i / columns - 65_535}"
}

fn thickets(given: fn(Int) -> Text) -> Text {
  list_of(cells, i => {
    "\{{given(i)}, \"feature\": \"interior\", \"terrain\": \"thicket\", \"needs_foot\": false}"
  })
}

// Releases every cell of a full map and adds as many others, with the longest reason.
fn replacement(given: fn(Int) -> Text, released: fn(Int) -> Text) -> Text {
  release = list_of(cells, i => "\{{released(i)}}")
  "\{\"reason\": \"{"x".repeat(10_000)}\", \"cells\": {thickets(given)}, \"release\": {release}}"
}

// Moves back the start of each cell that the first replacement added.
fn backdating() -> Text {
  "\{\"reason\": \"a test\", \"cells\": {thickets(far_spot)}, \"monitored_from\": \"2020-01-01\"}"
}

// Changes a sight distance while the slowest walk is being measured, and keeps writing until that's
// saved. `usual` is how long the walk takes by itself, and no write may wait for half of that.
fn write_during_walk(api: web.Client, id: Str, usual: Duration) {
  body = web.Body.bytes("application/json", copy `{"sight_meters": {"open": 99}}`.bytes)
  amendment = web.Request { method: "PATCH", body }
  _ = tasks.cancel_when(
    () => post(api, "amended walk", "/properties/{id}/walks", slowest_walk()),
    () => {
      while tasks.sleep(usual / 4) is :woke {
        began = Clock.monotonic()
        _ = tasks.uncanceled(120s, () => api.request("/properties/{id}", amendment)) catch e {
          panic("{e}")
        }

        waited = Clock.monotonic() - began
        if waited > usual / 2 { panic("a write waited {waited} for a walk to be measured") }
      }
    },
  )
}

// Lets in a new steward, and returns a client who is signed in as them.
fn steward(admin: web.Client, url: Url) -> web.Client {
  anyone = web.Client { ..admin, auth: none }
  joined = post(anyone, "join", "/join", `{"name": "wes", "password": "a long password"}`)
  body = web.Body.bytes("application/json", copy `{"role": "steward"}`.bytes)
  _ = admin.request("/members/{joined.at("id").text()}/role", web.Request { method: "PUT", body })
  web.Client { ..admin, auth: web.bearer_from_secret(joined.at("token").text(), url) }
}

fn count_head_admins(api: web.Client) -> Int {
  get(api, "members", "/members").at("members").items().filter(it => it.at("head").bool()).size
}

fn main() {
  url = settings.url("URL") else panic("URL isn't set")
  var api = web.Client { site: web.site(url), timeout: 120s }, server = start(first_admin)
  login = post(api, "log in", "/login", `{"name": "ada", "password": "a long password"}`)
  api.auth = web.bearer_from_secret(login.at("token").text(), url)

  id = post(api, "map", "/properties", map_body()).at("id").text()
  correction = "\{\"grid\": \{\"origin\": {point(0, 0)}}}"
  body = web.Body.bytes("application/json", copy correction.bytes)
  _ = timed("grid", () => api.request("/properties/{id}", web.Request { method: "PATCH", body }))
  check_count(get(api, "cells", "/properties/{id}/cells").at("cells").items().count(), cells)
  overdue = get(api, "overdue", "/properties/{id}/overdue")
  check_count(overdue.at("patches").item(0).at("cells").items().count(), cells)

  // A steward sends the visits, since staff have no daily limit.
  wes = steward(api, url)
  began = Clock.monotonic()
  missed = post(wes, "slowest walk", "/properties/{id}/walks", slowest_walk())
  check_count(missed.at("visit").at("credited_count").int(), 0)
  write_during_walk(api, id, Clock.monotonic() - began)

  flown = post(wes, "flight", "/properties/{id}/flights", flight())
  check_count(flown.at("visit").at("credited_count").int(), 1)
  visit =
    post(wes, "fullest walk", "/properties/{id}/walks", fullest_walk()).at("visit").at("id").text()
  check_count(get(api, "visit", "/visits/{visit}").at("credited").items().count(), cells)

  _ = post(api, "revision", "/properties/{id}/revisions", replacement(far_spot, spot))
  backdated = post(api, "backdating", "/properties/{id}/revisions", backdating())
  check_count(backdated.at("revision").at("changed").int(), cells)
  restored = post(api, "second revision", "/properties/{id}/revisions", replacement(spot, far_spot))
  revision = restored.at("revision").at("id").text()
  check_count(restored.at("revision").at("added").int(), cells)

  divided = post(api, "division", "/properties/{id}/division", division())
  first = divided.at("parcels").item(0).at("id").text()
  _ = post(api, "withdrawal", "/visits/{visit}/withdrawal", `{"reason": "a test"}`)

  check_count(count_head_admins(api), 1)

  _ = exec.stop(server, :kill, 0s)
  server = start([])
  check_count(count_head_admins(api), 0)
  listed = get(api, "list", "/properties?limit=200").at("properties")
  check_count(listed.items().count(), columns)
  check_count(
    listed.items().filter(it => it.at("next_visit_by").text() == "2020-01-01").size,
    columns,
  )
  check_count(get(api, "visits", "/properties/{first}/visits").at("visits").items().count(), 2)
  check_count(
    get(api, "revisions", "/properties/{id}/revisions").at("revisions").items().count(),
    3,
  )
  check_count(
    get(api, "amendments", "/properties/{id}/amendments").at("amendments").items().count(),
    2,
  )
  check_count(get(api, "changes", "/revisions/{revision}").at("changes").items().count(), 2 * cells)
  history = get(api, "history", "/properties/{first}/cells/0/0")
  if history.at("cell").at("last_seen").text() != "2020-05-01" { panic("the withdrawal is lost") }

  if exec.stop(server, :term, 10s) is not :exited(0) { panic("the server didn't stop cleanly") }
}
