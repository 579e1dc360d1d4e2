// Reporting, reading and withdrawing visits.
import tasks
import server/scenarios { TestClient, kill, start, wait }
import ./helpers {
  Farm, divide, is_bad_field, let_in, log_in, map_farm, of_cells, parcel_path, photograph,
  post_farm, sign_up, two_cell_farm, visit_dates, walk_body, walk_to, with_server, withdraw,
}

// ## Walks

test "the easy path refreshes only what can be seen from it" with scenarios {
  with_server(() => {
    (sue, wes) = (let_in("sue", "staff"), let_in("wes", "steward"))
    path = map_farm(sue)

    // The road is 30 m from each center, which is too far only in the thicket.
    road = wes.post("{path}/walks", walk_body("2027-02-25", 20, [(0, 400)]))
    expect road.status() == 201 and road.int_at("visit.credited_count") == 3
    expect road.text_at("next_visit_by") == "2027-01-31" and road.int_at("overdue_count") == 1
    expect of_cells(wes, path, "last_seen") == "2027-02-25 2027-02-25 2027-02-25 null"
    expect wes.get("{path}/overdue").json_at("patches.0.cells") == `[{"column":3,"row":0}]`

    expect walk_to(wes, path, "2027-03-01", 3).text_at("next_visit_by") == "2027-03-27"
    expect wes.get("{path}/overdue").int_at("patches.size") == 0

    saved = sue.get("/visits/{road.text_at("visit.id")}")
    expect saved.text_at("visit.steward") == "wes" and saved.int_at("credited.size") == 3
    expect saved.json_at("routes") == `[[{"x":0,"y":20},{"x":400,"y":20}]]`
  })
}

test "the gap between two routes isn't credited" with scenarios {
  with_server(() => {
    ada = log_in("ada")
    path = map_farm(ada)
    _ = ada.post("{path}/walks", walk_body("2027-03-01", 50, [(0, 10), (350, 400)]))
    expect of_cells(ada, path, "last_seen") == "2027-03-01 null null 2027-03-01"
  })
}

test "a late report doesn't hide a newer visit" with scenarios {
  with_server(() => {
    ada = log_in("ada")
    path = map_farm(ada)
    _ = walk_to(ada, path, "2027-02-20", 0)
    _ = ada.post("{path}/walks", walk_body("2027-01-01", 50, [(0, 400)]))
    expect of_cells(ada, path, "last_seen") == "2027-02-20 2027-01-01 2027-01-01 2027-01-01"
  })
}

test "a walk needs a route, and a date from the start of monitoring to today" with scenarios {
  with_server(() => {
    ada = log_in("ada")
    path = map_farm(ada)
    for body in [
      walk_body("2027-03-02", 50, [(0, 400)]),
      walk_body("9999-12-31", 50, [(0, 400)]),
      walk_body("2026-12-31", 50, [(0, 400)]),
      walk_body("2027-03-01", 50, []),
      walk_body("2027-03-01", 50, [(0, 20_000_001)]),
      `{"date": "2027-03-01", "routes": [[]]}`,
    ] {
      expect ada.post("{path}/walks", body).status() == 400
    }

    expect walk_to(ada, "/properties/none", "2027-03-01", 0).status() == 404
    expect walk_to(sign_up("zed"), path, "2027-03-01", 0).status() == 403
    expect of_cells(ada, path, "last_seen") == "null null null null"
  })
}

test "walks that arrive together are all credited" with scenarios {
  with_server(() => {
    ada = log_in("ada")
    path = map_farm(ada)
    _ = simulate(only: [], () => tasks.map_index(4, i => walk_to(ada, path, "2027-02-1{i}", i)))
    expect of_cells(ada, path, "last_seen") == "2027-02-10 2027-02-11 2027-02-12 2027-02-13"
  })
}

test "a walk is credited by the sight distances that stand when it's saved" with scenarios {
  with_server(() => {
    ada = log_in("ada")
    path = map_farm(ada)
    walker = if each(false, true) { ada.with_header("idempotency-key", "k") } else { copy ada }
    change = `{"revisit_days": {"boundary": 365, "building": 365}, "sight_meters": {"open": 10}}`
    replies = simulate(only: [], () => tasks.map_index(2, i => {
      if i == 0 {
        ada.patch(path, change)
      } else {
        walker.post("{path}/walks", walk_body("2027-03-01", 20, [(0, 400)]))
      }
    }))

    // The walk's deadline shows which of the two was saved first.
    outcome = (replies[1].text_at("next_visit_by"), of_cells(ada, path, "last_seen"))
    expect replies[0].status() == 200
    expect outcome == ("2027-01-31", "2027-03-01 2027-03-01 2027-03-01 null")
      or outcome == ("2027-04-20", "null null 2027-03-01 null")
    expect visit_dates(ada, "{path}/visits") == "2027-03-01"
  })
}

// ## Photographs

test "a photograph of everything leaves the cells that need a visit on foot" with scenarios {
  with_server(() => {
    ada = log_in("ada")
    path = map_farm(ada)
    flight = photograph(ada, path, "2027-03-01", -1000, 1000)
    expect flight.text_at("visit.method") == "aerial" and flight.int_at("overdue_count") == 2
    expect flight.text_at("next_visit_by") == "2027-01-31"
    expect of_cells(ada, path, "last_seen") == "null null 2027-03-01 null"
    expect ada.get("/visits/{flight.text_at("visit.id")}").int_at("photographs.0.west") == -1000
  })
}

test "a photograph has to show the whole of a cell" with scenarios {
  with_server(() => {
    ada = log_in("ada")
    path = map_farm(ada)
    for (west, east, credited) in [(201, 300, 0), (200, 299, 0), (200, 300, 1)] {
      flight = photograph(ada, path, "2027-03-01", west, east)
      expect flight.int_at("visit.credited_count") == credited
    }

    expect photograph(ada, path, "2027-03-01", 300, 200).status() == 400
  })
}

// ## Limits

test "a visit with too many points, photographs or bytes of notes isn't saved" with scenarios {
  with_server(() => {
    ada = log_in("ada")
    path = map_farm(ada, two_cell_farm)
    routes = [10_000, 10_001].map(size => "[" + List.filled(size, `{"x":5,"y":5}`).join(",") + "]")
    photos = List.filled(5_001, `{"west":0,"south":0,"east":100,"north":100}`)
    for (kind, fields, at_fault) in [
      ("walks", "\"routes\": [{routes.join(",")}]", "routes"),
      ("flights", "\"photographs\": [{photos.join(",")}]", "photographs"),
      ("walks", "\"routes\": [[\{\"x\":5,\"y\":5}]], \"notes\": \"{"x".repeat(10_001)}\"", "notes"),
    ] {
      reply = ada.post("{path}/{kind}", "\{\"date\": \"2026-11-12\", {fields}}")
      expect is_bad_field(reply, at_fault)
    }

    expect visit_dates(ada, "{path}/visits") == ""
  })
}

// 200 by 100 cells of 1 m, which all accept a photograph. Returns its path.
fn map_largest(staff: TestClient) -> Text {
  squares = List.filled_by(20_000, i => {
    spot = "\"column\": {i % 200}, \"row\": {i / 200}"
    "\{{spot}, \"feature\": \"interior\", \"terrain\": \"open\", \"needs_foot\": false}"
  })

  map_farm(staff, Farm { grid: `{"origin": {"x": 0, "y": 0}, "cell_meters": 1}`, cells: squares })
}

test "one steward's small requests can't fill the server" with scenarios {
  set_time_limit(5m)
  with_server(() => {
    (sue, wes, kim) = (let_in("sue", "staff"), let_in("wes", "steward"), let_in("kim", "steward"))
    (path, small) = (map_largest(sue), map_farm(sue))

    // Each of these takes about 100 bytes to send, and half a megabyte to keep.
    replies = tasks.map_index(27, max_tasks: 4, _ => photograph(wes, path, "2027-03-01", 0, 200))
    expect replies.map(reply => reply.status()).sorted() == List.filled(24, 201) + [429, 429, 429]
    expect sue.get("{path}/visits?limit=200").int_at("visits.size") == 24

    // What's left is still enough for a small one, and nobody else is affected.
    expect walk_to(wes, small, "2027-03-01", 0).status() == 201
    expect photograph(kim, path, "2027-03-01", 0, 200).status() == 201

    kill()
    start([])
    expect photograph(wes, path, "2027-02-01", 0, 200).text_at("error") == "daily_limit"
    wait(15h)
    expect photograph(wes, path, "2027-03-01", 0, 200).status() == 201
  })
}

// ## History

test "a map and a visit read back as they were sent" with scenarios {
  with_server(() => {
    (sue, wes) = (let_in("sue", "staff"), let_in("wes", "steward"))
    grid = `{"origin":{"x":7,"y":-9},"cell_meters":100}`
    id = post_farm(sue, Farm { grid }).text_at("id")
    (kind, field, evidence) = each(
      ("walks", "routes", `[[{"x":1,"y":2}],[{"x":3,"y":4},{"x":5,"y":6}]]`),
      ("flights", "photographs", `[{"west":1,"south":2,"east":3,"north":4}]`),
    )
    body = "\{\"date\": \"2027-02-03\", \"notes\": \"A fence is down\", \"{field}\": {evidence}}"
    visit_id = wes.post("/properties/{id}/{kind}", body).text_at("visit.id")

    kill()
    start([])
    property = wes.get("/properties/{id}")
    expect property.json_at("grid") == grid and property.text_at("owner") == "The Hills"
    expect property.text_at("monitored_from") == "2027-01-01"
    expect of_cells(wes, "/properties/{id}", "feature") == "boundary building interior boundary"
    expect of_cells(wes, "/properties/{id}", "terrain") == "open open woods thicket"

    saved = sue.get("/visits/{visit_id}")
    expect saved.json_at(field) == evidence and saved.text_at("visit.notes") == "A fence is down"
    expect saved.text_at("visit.property") == id and saved.text_at("visit.steward") == "wes"
    expect saved.text_at("visit.date") == "2027-02-03"
    expect saved.text_at("visit.reported_at").starts_with("2027-03-01T09:00")
  })
}

test "whatever fails, an acknowledged walk is kept and a retry doesn't save it twice"
    with scenarios {
  with_server(() => {
    ada = log_in("ada")
    path = map_farm(ada)
    clients = List.filled_by(2, i => ada.with_header("idempotency-key", "key-{i}"))
    replies = simulate(() => tasks.map_index(2, i => walk_to(clients[i], path, "2027-03-01", i)))
    for i, reply in replies {
      cell = ada.get("{path}/cells/{i}/0")
      expect (cell.json_at("cell.last_seen") != "null") == (cell.int_at("visits.size") == 1)
      if reply.end is :status(201) { expect cell.contains(reply.text_at("visit.id")) }
      expect walk_to(clients[i], path, "2027-03-01", i).status() == 201
    }

    expect visit_dates(ada, "{path}/visits") == "2027-03-01 2027-03-01"
  })
}

test "a withdrawn visit stays on record, but stops counting in every parcel" with scenarios {
  with_server(() => {
    (ada, wes) = (log_in("ada"), let_in("wes", "steward"))
    path = map_farm(ada)
    early = walk_to(wes, path, "2027-01-15", 0)
    _ = walk_to(wes, path, "2027-02-20", 2)
    mistake = wes.post("{path}/walks", walk_body("2027-02-20", 50, [(0, 400)]))
    first = divide(ada, path, [[0], [1, 2, 3]])
    second = divide(ada, parcel_path(first, 1), [[1, 2], [3]])
    parcels = [parcel_path(first, 0), parcel_path(second, 0), parcel_path(second, 1)]
    _ = walk_to(wes, parcels[2], "2027-03-01", 3)

    expect withdraw(wes, mistake).status() == 403
    expect withdraw(ada, mistake).text_at("withdrawal.by") == "ada"
    expect withdraw(ada, mistake).status() == 409
    expect parcels.map(parcel => of_cells(ada, parcel, "last_seen"))
      == ["2027-01-15", "null 2027-02-20", "2027-03-01"]
    expect ada.get("{parcels[0]}/cells/0/0").text_at("visits.0.withdrawal.reason") == "wrong farm"

    // The first withdrawal doesn't come back to fill the gap.
    expect withdraw(ada, early).status() == 200
    expect ada.get("/properties").text_at("properties.0.next_visit_by") == "2027-01-31"
  })
}
