// Mapping a property, and deleting a map.
import json
import server/scenarios { kill, start, wait }
import ./helpers {
  Farm, divide, is_bad_field, log_in, map_farm, of_cells, old_farm, parcel_path, path_of, post_farm,
  season, sign_up, two_cell_farm, walk_body, walk_to, with_server,
}

test "staff map a property, and a retry after a crash gets the same one" with scenarios {
  with_server(() => {
    ada = log_in("ada").with_header("idempotency-key", "k")
    created = post_farm(ada)
    expect created.status() == 201 and created.int_at("cell_count") == 4
    expect post_farm(sign_up("zed")).status() == 403

    kill()
    start([])
    expect post_farm(ada).text_at("id") == created.text_at("id")
  })
}

test "a map with no start is monitored from today, in UTC" with scenarios {
  with_server(() => {
    wait(each(0s, 2h))  // After two hours, it's 2 March in the earliest time zone.
    created = post_farm(log_in("ada"), Farm { ..two_cell_farm, monitored_from: none })
    expect created.text_at("monitored_from") == "2027-03-01"
    expect created.text_at("next_visit_by") == "2028-02-29" and created.int_at("overdue_count") == 0
  })
}

test "a name's limit is in bytes" with scenarios {
  with_server(() => {
    ada = log_in("ada")
    (path, longest) = (map_farm(ada, two_cell_farm), "é".repeat(200))
    expect is_bad_field(ada.patch(path, "\{\"name\": \"{longest}é\"}"), "name")
    renamed = ada.patch(path, "\{\"name\": \"{longest}\"}")
    expect renamed.status() == 200 and renamed.text_at("name") == longest
  })
}

test "a map that makes no sense is refused, with the field at fault" with scenarios {
  with_server(() => {
    (ada, usual) = (log_in("ada"), Farm {}.body())
    for (body, field) in [
      (usual.replace(`"column":1`, `"column":0`), "cells"),
      (Farm { cells: [] }.body(), "cells"),
      (usual.replace(`"column":1`, `"column":-65536`), "cells[1].column"),
      (usual.replace(`"row":0`, `"row":65536`), "cells[0].row"),
      (usual.replace(`"boundary":30`, `"boundary":0`), "revisit_days.boundary"),
      (Farm { monitored_from: "2027-03-02" }.body(), "monitored_from"),
      (Farm { monitored_from: "1899-12-31" }.body(), "monitored_from"),
      (Farm { name: " " }.body(), "name"),
      (Farm { closed_season: season("11-10", "02-29") }.body(), "closed_season.to"),
      (Farm { closed_season: season("03-01", "02-28") }.body(), "closed_season"),
      (Farm { closed_season: `{"from": "11-10"}` }.body(), "closed_season.to"),
    ] {
      reply = ada.post("/properties", body)
      expect is_bad_field(reply, field)
    }
  })
}

test "land may be west and south of the origin" with scenarios {
  with_server(() => {
    ada = log_in("ada")
    body = Farm {}.body()
      .replace(`"column":1,"row":0`, `"column":-65535,"row":-65535`)
      .replace(`"column":2,"row":0`, `"column":-1,"row":-1`)
    path = path_of(ada.post("/properties", body))
    expect ada.get("{path}/overdue").json_at("patches.0.cells")
      == `[{"column":0,"row":0},{"column":-1,"row":-1}]`

    _ = ada.post("{path}/walks", walk_body("2027-02-01", -6_553_450, [(-6_553_450, -6_553_450)]))
    photo = `{"west": -100, "south": -100, "east": 0, "north": 0}`
    _ = ada.post("{path}/flights", "\{\"date\": \"2027-02-02\", \"photographs\": [{photo}]}")
    expect of_cells(ada, path, "last_seen") == "null 2027-02-01 2027-02-02 null"
    expect ada.get("{path}/cells/-65535/-65535").text_at("cell.last_seen") == "2027-02-01"
    expect ada.get("{path}/cells/-65536/0").status() == 404
  })
}

test "a new map has to say where it is" with scenarios {
  with_server(() => {
    reply = post_farm(log_in("ada"), Farm { ..old_farm, grid: `{"cell_meters": 100}` })
    expect is_bad_field(reply, "grid.origin")
  })
}

// The path of each field in some JSON, through objects at any depth.
fn field_paths(tree: json.Tree) -> List<List<Text>> {
  var paths = List<List<Text>>()
  if tree is not :object(_) { return paths }
  for member in tree.root().entries() {
    first: List<Text> = [copy member.name]
    paths.push(first)
    for rest in field_paths(member.value.tree()) { paths.push(first + rest) }
  }

  paths
}

test "nothing that a new map leaves out is made up, except as README.md says" with scenarios {
  with_server(() => {
    ada = log_in("ada")
    farm = Farm { ..old_farm, closed_season: season("11-10", "12-10") }
    whole = json.parse(farm.body()).root().tree()
    paths = field_paths(whole)
    expect paths.size == 20
    for path in paths {
      var body = copy whole
      _ = body.remove_at(path.map(name => name[..]))
      (reply, field) = (ada.post("/properties", body.json()), path.join("."))
      outcome = if reply.status() == 400 { reply.text_at("field") } else { "{reply.status()}" }
      expect outcome == if field is "monitored_from" | "closed_season" { "201" } else { field }
    }
  })
}

test "a property can be deleted only while it has no history" with scenarios {
  with_server(() => {
    ada = log_in("ada")
    (untouched, visited, divided) = (map_farm(ada), map_farm(ada), map_farm(ada))
    _ = walk_to(ada, visited, "2027-03-01", 0)
    parcel = parcel_path(divide(ada, divided, [[0], [1, 2, 3]]), 0)
    for path in [visited, divided, parcel] { expect ada.delete(path).status() == 409 }
    expect ada.delete(untouched).status() == 204 and ada.get(untouched).status() == 404
  })
}
