// Fills the built server with each kind of data, and checks that it still works after a restart
// with the same memory. A scene can't, since it has no memory limit.
import json
import ./bodies { list_of, long_names, long_text, map, spot, thickets }
import ./harness { Client, Options, Server }

// Returns the reply, or none if there was no room.
fn add(ada: Client, path: Url, body: Str) -> json.Tree? {
  response = ada.send("POST", path, body)
  if response.status == 507 { none } else { ada.read(response, 201) }
}

// The ids in every page of a list.
fn list(ada: Client, path: Url, field: Str) -> Set<Text> {
  var ids = Set<Text>(), cursor = ""
  loop {
    page = ada.call(200, "GET", "{path}?limit=200&from={cursor}")
    for item in page.at(field).items() { ids.add(item.at("id").text()) }
    cursor = page.at("next").opt_text() else return ids
  }
}

const whole_flight =
  `{"date": "2020-06-01", "photographs": [{"west": 0, "south": 0, "east": 2000, "north": 1000}]}`

const short_walk = `{"date": "2020-06-01", "routes": [[{"x": 5, "y": 5}]]}`

fn visit_id(reply: json.Tree) -> Text { reply.at("visit").at("id").text() }

// Flies over the largest map 420 times, and then until there's no room.
pub fn fly_until_full() {
  var server = Server(Options { folder: "flights", memory: "400M" }), visits = List<Text>()
  id = server.ada.call(201, "POST", "/properties", map(20_000)).at("id").text()
  for i in 0..420 {
    if add(server.ada, "/properties/{id}/flights", whole_flight) is some(reply) {
      visits.push(visit_id(reply))
    } else if i < 200 {
      panic("there was room for only {i} flights")
    }
  }

  for round in 0..2 {
    server.restart_and_log_in()
    if list(server.ada, "/properties", "properties").keys() != [id] {
      panic("the map isn't listed")
    }

    if list(server.ada, "/properties/{id}/visits", "visits") != Set.of(visits) {
      panic("the visits that are listed aren't those that were accepted")
    }

    if add(server.ada, "/properties/{id}/walks", short_walk) is some(reply) {
      visits.push(visit_id(reply))
    }

    _ = server.ada.call(200, "POST", "/visits/{visits[round]}/withdrawal", `{"reason": "a test"}`)
    while add(server.ada, "/properties/{id}/flights", whole_flight) is some(reply) {
      visits.push(visit_id(reply))
    }
  }

  Console.print("400M took {visits.size} visits")
  server.stop()
}

// Six of the largest maps fill a small server, and deleting one makes room for just one more.
pub fn delete_to_make_room() {
  (server, largest) = (Server(Options { folder: "deletion", memory: "64M" }), map(20_000))
  ids = List.filled_by(6, _ => server.ada.call(201, "POST", "/properties", largest).at("id").text())
  full = server.ada.call(507, "POST", "/properties", largest)
  if full.at("error").text() != "full" { panic("the seventh map's error isn't `full`") }

  // A full server still says what's wrong with a bad map.
  repeated =
    server.ada.call(400, "POST", "/properties", largest.replace("{spot(1)},", "{spot(0)},"))
  if repeated.at("field").text() != "cells" { panic("a repeated cell's field isn't `cells`") }

  if server.ada.send("DELETE", "/properties/{ids[0]}").status != 204 { panic("it wasn't deleted") }
  _ = server.ada.call(201, "POST", "/properties", largest)
  _ = server.ada.call(507, "POST", "/properties", largest)
  server.stop()
}

// ## Every kind of data

// Each is sent over and over, with this many cells, points, photographs or parcels.
pub type Kind =
  | flights
  | photographs
  | points
  | routes
  | notes
  | maps
  | revisions
  | parcels
  | amendments
  | replies

// The ids of all that a server has accepted. Its visits and revisions are all for `farm`.
data Accepted { farm: Text, properties: Set<Text>, visits: Set<Text>, revisions: Set<Text> }

fn check_lists(server: Server, accepted: Accepted) {
  ada = server.ada
  listed = Accepted {
    farm: accepted.farm,
    properties: list(ada, "/properties", "properties"),
    visits: list(ada, "/properties/{accepted.farm}/visits", "visits"),
    revisions: list(ada, "/properties/{accepted.farm}/revisions", "revisions"),
  }

  if listed != accepted {
    panic("{server.options.folder}: what's listed isn't what was accepted")
  }
}

fn visit_body(kind: Kind, size: Size) -> Text {
  point = `{"x":5,"y":5}`
  photo = `{"west":0,"south":0,"east":10,"north":10}`
  evidence = match kind {
    :photographs => "\"photographs\": {list_of(size, _ => copy photo)}"
    :points => "\"routes\": [{list_of(size, _ => copy point)}]"
    :routes => "\"routes\": {list_of(size, _ => "[{point}]")}"
    :notes => "\"routes\": [[{point}]], \"notes\": {long_text()}"
    else => return whole_flight
  }

  "\{\"date\": \"2020-06-01\", {evidence}}"
}

// Sends the nth request of one kind, and returns none if there was no room for it.
fn add_nth(ada: Client, edit accepted: Accepted, kind: Kind, size: Size, n: Int) -> ()? {
  farm = copy accepted.farm
  match kind {
    :flights | :photographs => accepted.visits.add(
      visit_id(try add(ada, "/properties/{farm}/flights", visit_body(kind, size)))
    )
    :points | :routes | :notes => accepted.visits.add(
      visit_id(try add(ada, "/properties/{farm}/walks", visit_body(kind, size)))
    )
    :maps => accepted.properties.add((try add(ada, "/properties", map(size))).at("id").text())
    :revisions => {
      given = thickets(size, spot, if n % 2 == 0 { "boundary" } else { "building" })
      body = "\{\"reason\": {long_text()}, \"cells\": {given}}"
      reply = try add(ada, "/properties/{farm}/revisions", body)
      accepted.revisions.add(reply.at("revision").at("id").text())
    }
    :parcels => {
      whole = (try add(ada, "/properties", map(size))).at("id").text()
      accepted.properties.add(whole)
      parcels = list_of(size, i => "\{{long_names()}, \"cells\": [\{{spot(i)}}]}")
      reply = try add(ada, "/properties/{whole}/division", "\{\"parcels\": {parcels}}")
      accepted.properties.swap_remove(whole)
      for parcel in reply.at("parcels").items() { accepted.properties.add(parcel.at("id").text()) }
    }
    :amendments => {
      change = "\{\"sight_meters\": \{\"open\": {n % 2}}}"
      response = ada.send("PATCH", "/properties/{farm}", change)
      if response.status == 507 { return none }
      _ = ada.read(response, 200)
    }
    // This changes nothing, but its reply is kept for a day.
    :replies => {
      response = ada.send("PATCH", "/properties/{farm}", "\{}", key: "key-{n}")
      if response.status == 507 { return none }
      _ = ada.read(response, 200)
    }
  }

  ()
}

pub fn fill_with(kind: Kind, size: Size) {
  (folder, memory) = ("{kind}-{size}", "64M")
  var server = Server(Options { folder, memory })
  wes = server.join("wes")
  role_path: Url = "/members/{wes.at("id").text()}/role"
  _ = server.ada.call(200, "PUT", role_path, `{"role": "steward"}`)

  // Measuring a long walk on a large map would take seconds.
  farm_size = if kind is :flights | :revisions { size } else { 1 }
  farm = server.ada.call(201, "POST", "/properties", map(farm_size)).at("id").text()
  first = visit_id(server.ada.call(201, "POST", "/properties/{farm}/flights", whole_flight))
  var accepted = Accepted {
    farm,
    properties: Set.of([farm]),
    visits: Set.of([first]),
    revisions: Set(),
  }

  var sent = 0
  while add_nth(server.ada, edit accepted, kind, size, sent) is not none { sent += 1 }
  if sent < 3 { panic("{folder}: there was room for only {sent}") }

  // All that has to work when it's full, including the most that withdrawals can add.
  server.restart_and_log_in()
  check_lists(server, accepted)
  for visit in accepted.visits {
    _ = server.ada.call(200, "POST", "/visits/{visit}/withdrawal", "\{\"reason\": {long_text()}}")
  }

  server.restart_and_log_in()
  check_lists(server, accepted)
  _ = server.ada.call(200, "GET", "/properties/{farm}/cells")
  _ = server.ada.call(200, "GET", "/visits/{first}")
  _ = server.ada.call(200, "PUT", role_path, `{"role": "waiting"}`)
  Console.print("{memory} took {sent} of {folder}")
  server.stop()
}
