// Fills the built server with each kind of data, and checks that it still works after a restart
// with the same memory. A scene can't, since it has no memory limit.
import exec
import json
import settings
import web

// The built server, and a client who's signed in as its head admin.
type Server { folder: Text, memory: Text, api: web.Client, child: exec.Child }

fn launch(folder: Str, memory: Str) -> exec.Child {
  program = settings.program("PROGRAM") else panic("PROGRAM isn't set")
  env: List<exec.Variable> = [
    exec.Variable { name: "ADMIN_NAME", value: "ada" },
    exec.Variable { name: "ADMIN_PASSWORD", value: "a long password" },
    exec.Variable { name: "DATA", value: "{folder}" },
    exec.Variable { name: "STET_MEMORY", value: "{memory}" },
  ]

  options = exec.Start { output: :pipe, error: :discard, env, overrides: exec.any_environment() }
  :started(child) = exec.start(program, options) else panic("the server didn't start")
  if Exec.stream(child, :output)?.next() is none { panic("the server didn't start on {folder}") }
  child
}

fn url() -> Url { settings.url("URL") else panic("URL isn't set") }

fn Server.new(folder: Str, memory: Str) -> Server {
  api = web.Client { site: web.site(url()), timeout: 120s }
  var server = Server { folder, memory, api, child: launch(folder, memory) }
  server.log_in()
  server
}

fn Server.stop(self) {
  if exec.stop(@child, :term, 30s) is not :exited(0) { panic("the server didn't stop cleanly") }
}

fn Server.restart(edit self) {
  @stop()
  @child = launch(@folder, @memory)
}

fn Server.log_in(edit self) {
  @api.auth = none
  login = @call(200, "POST", "/login", `{"name": "ada", "password": "a long password"}`)
  @api.auth = web.bearer_from_secret(login.at("token").text(), url())
}

fn Server.send(self, method: Str, path: Url, body: Str, key: Str = "") -> web.Response {
  content: web.Body = if body == "" { :empty } else { :bytes("application/json", copy body.bytes) }
  headers: List<(Str, Str)> = if key == "" { [] } else { [("idempotency-key", key)] }
  :response(response) = @api.send(path, web.Request { method, headers, body: content }) else {
    panic("{@folder}: {method} {path} got no response")
  }

  response
}

fn Server.read(self, response: web.Response, status: Int) -> json.Tree {
  if response.status != status {
    panic("{@folder}: expected {status}, but got {response.status} {response.lossy_text()}")
  }

  json.parse(response.body).root().tree()
}

fn Server.call(self, status: Int, method: Str, path: Url, body: Str = "") -> json.Tree {
  @read(@send(method, path, body), status)
}

// Returns the reply, or none if there was no room.
fn Server.add(self, path: Url, body: Str) -> json.Tree? {
  response = @send("POST", path, body)
  if response.status == 507 { none } else { @read(response, 201) }
}

// The ids in every page of a list.
fn Server.list(self, path: Url, field: Str) -> Set<Text> {
  var ids = Set<Text>(), cursor = ""
  loop {
    page = @call(200, "GET", "{path}?limit=200&from={cursor}")
    for item in page.at(field).items() { ids.add(item.at("id").text()) }
    cursor = page.at("next").opt_text() else return ids
  }
}

fn list_of(size: Size, item: fn(Int) -> Text) -> Text {
  "[" + List.filled_by(size, i => item(i)).join(",") + "]"
}

fn spot(i: Int) -> Text { "\"column\":{i % 200},\"row\":{i / 200}" }

fn cells(size: Size, feature: Str = "interior") -> Text {
  list_of(size, i => {
    "\{{spot(i)},\"feature\":\"{feature}\",\"terrain\":\"open\",\"needs_foot\":false}"
  })
}

fn long_names() -> Text {
  "\"name\": \"{"n".repeat(400)}\", \"owner\": \"{"o".repeat(400)}\""
}

fn long_text() -> Text { "\"{"x".repeat(10_000)}\"" }

// Rows of 200 cells, which are 10 m wide and accept a photograph.
fn map(size: Size) -> Text {
  """
    \{{long_names()}, "monitored_from": "2020-01-01",
     "grid": \{"origin": \{"x": 0, "y": 0}, "cell_meters": 10},
     "revisit_days": \{"boundary": 365, "building": 365, "interior": 365},
     "sight_meters": \{"open": 10, "woods": 10, "thicket": 10}, "cells": {cells(size)}}
    """
}

const whole_flight =
  `{"date": "2020-06-01", "photographs": [{"west": 0, "south": 0, "east": 2000, "north": 1000}]}`

const short_walk = `{"date": "2020-06-01", "routes": [[{"x": 5, "y": 5}]]}`

fn visit_id(reply: json.Tree) -> Text { reply.at("visit").at("id").text() }

// Flies over the largest map 420 times, and then until there's no room.
pub fn fly_until_full() {
  var server = Server("flights", "400M"), visits = List<Text>()
  id = server.call(201, "POST", "/properties", map(20_000)).at("id").text()
  for i in 0..420 {
    if server.add("/properties/{id}/flights", whole_flight) is some(reply) {
      visits.push(visit_id(reply))
    } else if i < 200 {
      panic("there was room for only {i} flights")
    }
  }

  for round in 0..2 {
    server.restart()
    server.log_in()
    if server.list("/properties", "properties").keys() != [id] { panic("the map isn't listed") }
    if server.list("/properties/{id}/visits", "visits") != Set.of(visits) {
      panic("the visits that are listed aren't those that were accepted")
    }

    if server.add("/properties/{id}/walks", short_walk) is some(reply) {
      visits.push(visit_id(reply))
    }

    _ = server.call(200, "POST", "/visits/{visits[round]}/withdrawal", `{"reason": "a test"}`)
    while server.add("/properties/{id}/flights", whole_flight) is some(reply) {
      visits.push(visit_id(reply))
    }
  }

  Console.print("400M took {visits.size} visits")
  server.stop()
}

// Six of the largest maps fill a small server, and deleting one makes room for just one more.
pub fn delete_to_make_room() {
  (server, largest) = (Server("deletion", "64M"), map(20_000))
  ids = List.filled_by(6, _ => server.call(201, "POST", "/properties", largest).at("id").text())
  full = server.call(507, "POST", "/properties", largest)
  if full.at("error").text() != "full" { panic("the seventh map's error isn't `full`") }

  // A full server still says what's wrong with a bad map.
  repeated = server.call(400, "POST", "/properties", largest.replace("{spot(1)},", "{spot(0)},"))
  if repeated.at("field").text() != "cells" { panic("a repeated cell's field isn't `cells`") }

  if server.send("DELETE", "/properties/{ids[0]}", "").status != 204 { panic("it wasn't deleted") }
  _ = server.call(201, "POST", "/properties", largest)
  _ = server.call(507, "POST", "/properties", largest)
  server.stop()
}

// ## Every kind of data

// Each is sent over and over, with this many cells, points, photographs or parcels.
pub type Kind =
  | flights
  | photographs
  | points
  | routes
  | notes
  | maps
  | revisions
  | parcels
  | amendments
  | replies

// The ids of all that a server has accepted. Its visits and revisions are all for `farm`.
data Accepted { farm: Text, properties: Set<Text>, visits: Set<Text>, revisions: Set<Text> }

fn Server.check_lists(self, accepted: Accepted) {
  listed = Accepted {
    farm: accepted.farm,
    properties: @list("/properties", "properties"),
    visits: @list("/properties/{accepted.farm}/visits", "visits"),
    revisions: @list("/properties/{accepted.farm}/revisions", "revisions"),
  }

  if listed != accepted { panic("{@folder}: what's listed isn't what was accepted") }
}

fn visit_body(kind: Kind, size: Size) -> Text {
  point = `{"x":5,"y":5}`
  photo = `{"west":0,"south":0,"east":10,"north":10}`
  evidence = match kind {
    :photographs => "\"photographs\": {list_of(size, _ => copy photo)}"
    :points => "\"routes\": [{list_of(size, _ => copy point)}]"
    :routes => "\"routes\": {list_of(size, _ => "[{point}]")}"
    :notes => "\"routes\": [[{point}]], \"notes\": {long_text()}"
    else => return whole_flight
  }

  "\{\"date\": \"2020-06-01\", {evidence}}"
}

// Sends the nth request of one kind, and returns none if there was no room for it.
fn Server.add_nth(self, edit accepted: Accepted, kind: Kind, size: Size, n: Int) -> ()? {
  farm = copy accepted.farm
  match kind {
    :flights | :photographs =>
      accepted.visits.add(visit_id(try @add("/properties/{farm}/flights", visit_body(kind, size))))
    :points | :routes | :notes =>
      accepted.visits.add(visit_id(try @add("/properties/{farm}/walks", visit_body(kind, size))))
    :maps => accepted.properties.add((try @add("/properties", map(size))).at("id").text())
    :revisions => {
      given = cells(size, if n % 2 == 0 { "boundary" } else { "building" })
      body = "\{\"reason\": {long_text()}, \"cells\": {given}}"
      reply = try @add("/properties/{farm}/revisions", body)
      accepted.revisions.add(reply.at("revision").at("id").text())
    }
    :parcels => {
      whole = (try @add("/properties", map(size))).at("id").text()
      accepted.properties.add(whole)
      parcels = list_of(size, i => "\{{long_names()}, \"cells\": [\{{spot(i)}}]}")
      reply = try @add("/properties/{whole}/division", "\{\"parcels\": {parcels}}")
      accepted.properties.swap_remove(whole)
      for parcel in reply.at("parcels").items() { accepted.properties.add(parcel.at("id").text()) }
    }
    :amendments => {
      change = "\{\"sight_meters\": \{\"open\": {n % 2}}}"
      response = @send("PATCH", "/properties/{farm}", change)
      if response.status == 507 { return none }
      _ = @read(response, 200)
    }
    // This changes nothing, but its reply is kept for a day.
    :replies => {
      response = @send("PATCH", "/properties/{farm}", "\{}", key: "key-{n}")
      if response.status == 507 { return none }
      _ = @read(response, 200)
    }
  }

  ()
}

pub fn fill_with(kind: Kind, size: Size) {
  var server = Server("{kind}-{size}", "64M")
  wes = server.call(200, "POST", "/join", `{"name": "wes", "password": "a long password"}`)
  role_path: Url = "/members/{wes.at("id").text()}/role"
  _ = server.call(200, "PUT", role_path, `{"role": "steward"}`)

  // Measuring a long walk on a large map would take seconds.
  farm_size = if kind is :flights | :revisions { size } else { 1 }
  farm = server.call(201, "POST", "/properties", map(farm_size)).at("id").text()
  first = visit_id(server.call(201, "POST", "/properties/{farm}/flights", whole_flight))
  var accepted = Accepted {
    farm,
    properties: Set.of([farm]),
    visits: Set.of([first]),
    revisions: Set(),
  }

  var sent = 0
  while server.add_nth(edit accepted, kind, size, sent) is not none { sent += 1 }
  if sent < 3 { panic("{server.folder}: there was room for only {sent}") }

  // All that has to work when it's full, including the most that withdrawals can add.
  server.restart()
  server.log_in()
  server.check_lists(accepted)
  for visit in accepted.visits {
    _ = server.call(200, "POST", "/visits/{visit}/withdrawal", "\{\"reason\": {long_text()}}")
  }

  server.restart()
  server.log_in()
  server.check_lists(accepted)
  _ = server.call(200, "GET", "/properties/{farm}/cells")
  _ = server.call(200, "GET", "/visits/{first}")
  _ = server.call(200, "PUT", role_path, `{"role": "waiting"}`)
  Console.print("{server.memory} took {sent} of {server.folder}")
  server.stop()
}
