// Changing a property's terms or its grid, and the record of that.
import tasks
import server/scenarios { Reply, kill, start }
import ./helpers {
  count_amendments, credited, divide, is_bad_field, is_refused, let_in, log_in, map_farm, of_cells,
  old_farm, parcel_path, photograph, revise, season, set_season, sign_up, square, two_cell_farm,
  walk_body, walk_to, with_server, withdraw,
}

// ## Terms

// One side of an amendment to the old farm.
fn side(boundary: Int, open: Int) -> Text {
  "\{\"revisit_days\":\{\"boundary\":{boundary},\"building\":180,\"interior\":730},"
    + "\"sight_meters\":\{\"open\":{open},\"woods\":10,\"thicket\":10},"
    + `"closed_season":null,"grid":{"origin":{"x":0,"y":0},"cell_meters":100}}`
}

test "each change of terms is on record, for its own property alone" with scenarios {
  with_server(() => {
    (ada, wes) = (log_in("ada"), let_in("wes", "steward"))
    path = map_farm(ada, old_farm)
    fields = [1, 2].map(column => square(column, "interior", "open"))
    expect revise(ada, path, fields).status() == 201
    far = `{"sight_meters": {"open": 10000}}`
    for change in [`{"revisit_days": {"boundary": 36600}}`, far, `{"name": "Hills"}`, far] {
      expect ada.patch(path, change).status() == 200
    }

    listed = wes.get("{path}/amendments")
    expect listed.int_at("amendments.size") == 2 and listed.json_at("next") == "null"
    sides = [side(36_600, 10_000), side(36_600, 10), side(365, 10)]
    for i in 0..2 {
      expect listed.text_at("amendments.{i}.by") == "ada"
      expect listed.text_at("amendments.{i}.at").starts_with("2027-03-01T09:00")
      expect listed.json_at("amendments.{i}.after") == sides[i]
      expect listed.json_at("amendments.{i}.before") == sides[i + 1]
    }

    first = wes.get("{path}/amendments?limit=1")
    second = wes.get("{path}/amendments?limit=1&from={first.text_at("next")}")
    expect [first, second].map(page => page.json_at("amendments"))
      == [0, 1].map(i => "[" + listed.json_at("amendments.{i}") + "]")
    expect second.json_at("next") == "null"
    expect sign_up("zed").get("{path}/amendments").status() == 403

    division = divide(ada, path, [[0], [1, 2]])
    (west, east) = (parcel_path(division, 0), parcel_path(division, 1))
    kill()
    start([])
    expect wes.get("{path}/amendments").body == listed.body and count_amendments(wes, west) == 0

    fall = season("11-10", "12-10")
    expect set_season(let_in("sue", "staff"), west, fall).status() == 200
    expect [path, west, east].map(it => count_amendments(wes, it)) == [2, 1, 0]
    closed = wes.get("{west}/amendments")
    expect closed.text_at("amendments.0.by") == "sue"
    expect closed.json_at("amendments.0.before") == sides[0]
    expect closed.json_at("amendments.0.after") == sides[0].replace("null", fall)
  })
}

test "one PATCH changes the grid and every term, and the next walk goes by them" with scenarios {
  with_server(() => {
    ada = log_in("ada")
    path = map_farm(ada, two_cell_farm)
    change = `{"grid": {"cell_meters": 50}, "revisit_days": {"boundary": 30},`
      + `"sight_meters": {"open": 0}, "closed_season": {"from": "12-01", "to": "12-31"}}`
    expect ada.patch(path, change).status() == 200
    listed = ada.get("{path}/amendments")
    expect listed.int_at("amendments.size") == 1
    expect listed.json_at("amendments.0.before") == side(365, 10)
    expect listed.json_at("amendments.0.after")
      == side(30, 0)
        .replace("null", season("12-01", "12-31"))
        .replace(`"cell_meters":100`, `"cell_meters":50`)

    walk = ada.post("{path}/walks", walk_body("2026-11-12", 25, [(25, 75)]))
    expect credited(ada, walk) == [0, 1] and walk.text_at("next_visit_by") == "2026-11-30"
    expect of_cells(ada, path, "due") == "2026-12-12 2026-12-12"

    // The walk holds the grid in place, but a bad field's 400 comes before that 409.
    expect is_refused(ada.patch(path, `{"grid": {"cell_meters": 100}}`), 409, "has_history")
    both = `{"grid": {"cell_meters": 100}, "revisit_days": {"boundary": 0}}`
    expect is_bad_field(ada.patch(path, both), "revisit_days.boundary")
    expect count_amendments(ada, path) == 1
  })
}

test "a map with amendments can still be deleted" with scenarios {
  with_server(() => {
    ada = log_in("ada")
    paths = [map_farm(ada), map_farm(ada)]
    for path in paths {
      expect set_season(ada, path, season("11-10", "12-10")).status() == 200
    }

    expect ada.delete(paths[0]).status() == 204
    expect ada.get("{paths[0]}/amendments").status() == 404 and count_amendments(ada, paths[1]) == 1
  })
}

test "whatever fails, amendments that are sent at once each follow on from the last"
    with scenarios {
  with_server(() => {
    ada = log_in("ada")
    path = map_farm(ada, old_farm)
    changes = [`{"revisit_days": {"boundary": 30}}`, `{"sight_meters": {"open": 50}}`]
    clients = List.filled_by(2, i => ada.with_header("idempotency-key", "key-{i}"))
    _ = simulate(() => tasks.map_index(2, i => clients[i].patch(path, changes[i])))
    saved = ["\"boundary\":30,", "\"open\":50,"].count(it => ada.get(path).body.contains(it))
    expect count_amendments(ada, path) == saved

    for i in 0..2 { expect clients[i].patch(path, changes[i]).status() == 200 }
    listed = ada.get("{path}/amendments")
    expect listed.int_at("amendments.size") == 2
    expect listed.json_at("amendments.1.before") == side(365, 10)
    expect listed.json_at("amendments.1.after") == listed.json_at("amendments.0.before")
    expect listed.json_at("amendments.0.after") == side(30, 50)
  })
}

test "staff change one parcel's terms, without changing what has been credited" with scenarios {
  with_server(() => {
    ada = log_in("ada")
    division = divide(ada, map_farm(ada), [[0, 1], [2, 3]])
    (west, east) = (parcel_path(division, 0), parcel_path(division, 1))
    road = walk_body("2027-03-01", 20, [(0, 400)])
    _ = ada.post("{east}/walks", road)

    change = `{"owner": "Kim", "revisit_days": {"boundary": 365}, "sight_meters": {"thicket": 30}}`
    expect ada.patch(east, change).text_at("owner") == "Kim"
    expect of_cells(ada, east, "due") == "2027-04-20 2028-01-01"
    expect of_cells(ada, west, "due") == "2027-01-31 2027-04-01"
    expect ada.post("{east}/walks", road).int_at("visit.credited_count") == 2

    expect ada.patch(east, `{"revisit_days": {"boundary": 0}}`).status() == 400
    expect ada.patch(east, `{"monitored_from": "2027-03-01"}`).status() == 400
  })
}

// ## Correcting a grid

fn is_kept_for_history(reply: Reply) -> Bool { is_refused(reply, 409, "has_history") }

test "a misplaced map can be moved once its visits are withdrawn" with scenarios {
  with_server(() => {
    ada = log_in("ada")
    (path, walk) =
      (map_farm(ada, old_farm), walk_body("2026-11-01", 4_900_050, [(650_050, 650_050)]))
    missed = ada.post("{path}/walks", walk)
    expect credited(ada, missed) == []

    (before, cells) = (ada.get(path).body, ada.get("{path}/cells").body)
    correction = `{"name": "Orchard", "grid": {"origin": {"x": 650000, "y": 4900000}}}`
    expect is_kept_for_history(ada.patch(path, correction))
    expect ada.get(path).body == before and count_amendments(ada, path) == 0

    expect withdraw(ada, missed).status() == 200
    moved = ada.patch(path, correction)
    grid = `{"origin":{"x":650000,"y":4900000},"cell_meters":100}`
    expect moved.text_at("name") == "Orchard" and moved.json_at("grid") == grid
    expect ada.get("{path}/cells").body == cells and is_kept_for_history(ada.delete(path))

    again = ada.post("{path}/walks", walk)
    expect credited(ada, again) == [0] and again.text_at("next_visit_by") == "2027-11-01"
    visits = ada.get("{path}/visits")
    expect visits.text_at("visits.1.id") == missed.text_at("visit.id")
    expect visits.int_at("visits.1.credited_count") == 0

    listed = ada.get("{path}/amendments")
    expect listed.int_at("amendments.size") == 1
    expect listed.json_at("amendments.0.before") == side(365, 10)
    expect listed.json_at("amendments.0.after.grid") == grid
  })
}

test "a PATCH keeps any part of the grid that it leaves out" with scenarios {
  with_server(() => {
    ada = log_in("ada")
    path = map_farm(ada, old_farm)
    for (change, grid) in [
      (`{"origin": {"y": -7}}`, `{"origin":{"x":0,"y":-7},"cell_meters":100}`),
      (`{"cell_meters": 5}`, `{"origin":{"x":0,"y":-7},"cell_meters":5}`),
      (`{}`, `{"origin":{"x":0,"y":-7},"cell_meters":5}`),
    ] {
      expect ada.patch(path, "\{\"grid\": {change}}").json_at("grid") == grid
    }

    for change in [
      "null",
      `{"origin": null}`,
      `{"cell_meters": 0}`,
      `{"origin": {"x": 20000001}}`,
    ] {
      expect ada.patch(path, "\{\"grid\": {change}}").status() == 400
    }

    expect count_amendments(ada, path) == 2
  })
}

test "a parcel's grid can't be changed, though it has no visits" with scenarios {
  with_server(() => {
    ada = log_in("ada")
    path = map_farm(ada, old_farm)
    expect revise(ada, path, [square(1, "interior", "open")]).status() == 201
    west = parcel_path(divide(ada, path, [[0], [1]]), 0)
    moved = `{"grid": {"origin": {"x": 1, "y": 0}}}`
    expect is_kept_for_history(ada.patch(west, moved))
    expect ada.patch(path, moved).text_at("error") == "divided"
    same = `{"grid": {"origin": {"x": 0, "y": 0}, "cell_meters": 100}}`
    expect ada.patch(west, same).status() == 200 and count_amendments(ada, west) == 0
  })
}

test "a visit is credited by the grid that stands when it's saved" with scenarios {
  with_server(() => {
    ada = log_in("ada")
    (path, on_foot) = (map_farm(ada), each(false, true))
    replies = simulate(only: [], () => tasks.map_index(2, i => {
      if i == 0 { return ada.patch(path, `{"grid": {"origin": {"x": 100}}}`) }
      if on_foot {
        walk_to(ada, path, "2027-03-01", 2)
      } else {
        photograph(ada, path, "2027-03-01", 200, 300)
      }
    }))

    // Once the map has moved, that ground is a cell that needs a visit on foot.
    outcome = (replies[0].status(), credited(ada, replies[1]))
    moved: List<Int> = if on_foot { [1] } else { [] }
    expect outcome == (409, [2]) or outcome == (200, moved)
  })
}
