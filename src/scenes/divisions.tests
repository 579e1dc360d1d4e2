// Dividing a property into parcels.
import tasks
import server/scenarios
import ./helpers {
  divide, is_bad_field, is_refused, let_in, log_in, map_farm, of_cells, parcel_path, photograph,
  revise, square, two_cell_farm, visit_dates, walk_body, walk_to, with_server,
}

test "parcels keep their cells' dates, and are separate obligations from then on" with scenarios {
  with_server(() => {
    ada = log_in("ada")
    path = map_farm(ada)
    _ = walk_to(ada, path, "2027-02-20", 0)
    division = divide(ada, path, [[0, 1], [2, 3]])
    (west, east) = (parcel_path(division, 0), parcel_path(division, 1))
    expect of_cells(ada, west, "last_seen") == "2027-02-20 null"
    expect of_cells(ada, west, "due") == "2027-03-22 2027-04-01"
    expect of_cells(ada, east, "due") == "2027-02-20 2027-01-31"

    // This passes every cell, but is only a visit to the west.
    _ = ada.post("{west}/walks", walk_body("2027-03-01", 50, [(0, 400)]))
    listed = ada.get("/properties")
    expect listed.int_at("properties.size") == 2
    expect listed.text_at("properties.0.owner") == "Heir [2, 3]"
    expect listed.text_at("properties.0.next_visit_by") == "2027-01-31"
    expect listed.text_at("properties.1.next_visit_by") == "2027-03-31"
    expect "/properties/" + listed.text_at("properties.0.parent") == path
  })
}

test "a divided property points to its parcels, and takes no more visits" with scenarios {
  with_server(() => {
    ada = log_in("ada")
    (path, retrying) = (map_farm(ada), ada.with_header("idempotency-key", "k"))
    earlier = walk_to(retrying, path, "2027-03-01", 0)
    division = divide(ada, path, [[0], [1, 2, 3]])
    expect ada.get(path).text_at("status") == "divided"
    expect ada.get(path).text_at("parcels.1") == division.text_at("parcels.1.id")
    expect walk_to(ada, path, "2027-03-01", 0).text_at("error") == "divided"
    expect ada.get("{path}/overdue").status() == 409
    expect walk_to(retrying, path, "2027-03-01", 0).body == earlier.body
  })
}

test "a division that drops, doubles or invents a cell changes nothing" with scenarios {
  with_server(() => {
    ada = log_in("ada")
    path = map_farm(ada)
    left_out = divide(ada, path, [[0, 1], [3]])
    expect left_out.text_at("message") == "parcels: column 2, row 0 isn't in any parcel"
    expect divide(ada, path, [[0, 1, 2], [2, 3]]).status() == 400
    expect divide(ada, path, [[0, 1], [2, 3, 4]]).status() == 400
    expect divide(let_in("wes", "steward"), path, [[0, 1], [2, 3]]).status() == 403
    expect ada.get("/properties").int_at("properties.size") == 1
    expect ada.get(path).int_at("cell_count") == 4
  })
}

test "a parcel that lists a cell twice gets it once" with scenarios {
  with_server(() => {
    ada = log_in("ada")
    division = divide(ada, map_farm(ada, two_cell_farm), [[0, 0], [1]])
    expect division.status() == 201
    expect [0, 1].map(i => division.int_at("parcels.{i}.cell_count")) == [1, 1]
  })
}

test "a future date is refused after a revision's 404 or 409, but before a walk's 409"
    with scenarios {
  with_server(() => {
    ada = log_in("ada")
    (path, field) = (map_farm(ada, two_cell_farm), square(2, "boundary", "open"))
    west = parcel_path(divide(ada, path, [[0, 0], [1]]), 0)
    expect is_refused(revise(ada, path, [field], since: "2999-01-01"), 409, "divided")
    expect revise(ada, "/properties/none", [field], since: "2999-01-01").status() == 404
    expect is_bad_field(revise(ada, west, [field], since: "2999-01-01"), "monitored_from")

    expect is_bad_field(walk_to(ada, path, "2999-01-01", 0), "date")
    expect is_refused(walk_to(ada, path, "2019-12-31", 0), 409, "divided")
  })
}

test "of two divisions at once one wins, and a walk at that moment is kept or refused"
    with scenarios {
  with_server(() => {
    ada = log_in("ada")
    path = map_farm(ada)
    replies = simulate(only: [], () => tasks.map_index(3, i => {
      if i == 0 { walk_to(ada, path, "2027-03-01", 0) } else { divide(ada, path, [[0], [1, 2, 3]]) }
    }))

    expect replies[1..].map(reply => reply.status()).sorted() == [201, 409]
    west = parcel_path(replies[if replies[1].status() == 201 { 1 } else { 2 }], 0)
    outcome = (replies[0].status(), of_cells(ada, west, "last_seen"))
    expect outcome == (201, "2027-03-01") or outcome == (409, "null")
  })
}

test "a cell's history follows it through two divisions" with scenarios {
  with_server(() => {
    ada = log_in("ada")
    (path, other_farm) = (map_farm(ada), map_farm(ada))
    _ = walk_to(ada, other_farm, "2027-02-28", 2)
    _ = photograph(ada, path, "2027-02-02", 0, 400)
    _ = walk_to(ada, path, "2027-02-01", 2)
    _ = walk_to(ada, path, "2027-02-03", 0)
    before = ada.get("{path}/cells/2/0")
    expect visit_dates(ada, "{path}/cells/2/0") == "2027-02-02 2027-02-01"

    first = divide(ada, path, [[0], [1, 2, 3]])
    (west, east) = (parcel_path(first, 0), parcel_path(first, 1))
    expect ada.get("{east}/cells/2/0").body == before.body
    expect ada.get("{west}/cells/2/0").status() == 404
    _ = walk_to(ada, east, "2027-02-04", 2)
    _ = walk_to(ada, east, "2027-02-05", 3)

    middle = parcel_path(divide(ada, east, [[1, 2], [3]]), 0)
    expect visit_dates(ada, "{middle}/cells/2/0") == "2027-02-04 2027-02-02 2027-02-01"
    expect visit_dates(ada, "{middle}/cells/1/0") == ""
    expect visit_dates(ada, "{middle}/visits") == "2027-02-04 2027-02-02 2027-02-01"
    expect visit_dates(ada, "{west}/visits") == "2027-02-03"
    expect visit_dates(ada, "{path}/visits") == "2027-02-03 2027-02-02 2027-02-01"

    next = ada.get("{middle}/visits?limit=2").text_at("next")
    expect visit_dates(ada, "{middle}/visits?from={next}") == "2027-02-01"
  })
}

test "whatever fails, a division is saved whole or not at all" with scenarios {
  with_server(() => {
    ada = log_in("ada")
    path = map_farm(ada)
    reply = simulate(() => divide(ada, path, [[0], [1, 2, 3]]))
    listed = ada.get("/properties")
    sizes = List.filled_by(
      listed.int_at("properties.size"),
      i => listed.int_at("properties.{i}.cell_count"),
    )
    expect sizes.sorted() == [1, 3] or (sizes == [4] and reply.end is not :status(201))
  })
}
