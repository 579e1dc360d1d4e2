// Closed seasons, and what they do to a property's deadline.
import tasks
import server/scenarios { Reply, TestClient, kill, start }
import ./helpers {
  Farm, credited, dates_of, divide, is_bad_field, let_in, log_in, map_farm, old_farm, parcel_path,
  path_of, post_farm, revise, season, set_season, square, walk_body, with_server,
}

test "every reply that shows a property's intervals shows its season, or null" with scenarios {
  with_server(() => {
    (ada, closed) = (log_in("ada"), each(season("12-20", "03-31"), "null"))
    created = post_farm(ada, Farm { closed_season: closed })
    path = path_of(created)
    expect not created.contains("parent")
    for (reply, at) in [
      (created, ""),
      (ada.get(path), ""),
      (ada.get("/properties"), "properties.0."),
      (ada.patch(path, `{"revisit_days": {"boundary": 31}}`), ""),
      (revise(ada, path, [], [3]), "property."),
      (divide(ada, path, [[0], [1, 2]]), "parcels.1."),
    ] {
      expect reply.json_at("{at}closed_season") == closed
    }
  })
}

test "a PATCH may give one end of a season, if the whole is then valid" with scenarios {
  with_server(() => {
    ada = log_in("ada")
    path = map_farm(ada)
    expect set_season(ada, path, each(`{}`, `{"to": "12-10"}`)).status() == 400
    expect set_season(ada, path, season("11-10", "12-10")).status() == 200
    expect set_season(ada, path, `{"to": "01-05"}`).json_at("closed_season")
      == season("11-10", "01-05")

    before = ada.get(path).body
    for (closed, field) in [
      (`{"to": "11-09"}`, "closed_season"),
      (`{"to": null}`, "closed_season.to"),
      (`{"from": "02-29"}`, "closed_season.from"),
      (`{"from": 1110}`, "closed_season.from"),
      (`"11-10"`, "closed_season"),
    ] {
      reply = ada.patch(path, "\{\"name\": \"Other\", \"closed_season\": {closed}}")
      expect is_bad_field(reply, field)
    }

    expect ada.get(path).body == before
  })
}

// Its two cells come due a year apart.
const hunted_farm = Farm {
  ..old_farm,
  name: "Farm",
  monitored_from: "2025-01-01",
  cells: old_farm.cells + [square(1, "interior", "open")],
}

fn season_and_deadline(reply: Reply) -> (Text, Text) {
  (reply.json_at("closed_season"), reply.text_at("next_visit_by"))
}

fn set_season_and_interval(client: TestClient, path: Str, closed: Str, boundary: Int) -> Reply {
  client.patch(
    path,
    "\{\"closed_season\": {closed}, \"revisit_days\": \{\"boundary\": {boundary}}}",
  )
}

fn listed_names(client: TestClient) -> Text {
  reply = client.get("/properties")
  List
    .filled_by(reply.int_at("properties.size"), i => reply.text_at("properties.{i}.name"))
    .join(" ")
}

test "a farm's next visit keeps out of its season, as that changes and the farm is divided"
    with scenarios {
  with_server(() => {
    (ada, fall) = (log_in("ada"), season("11-10", "12-10"))
    created = post_farm(ada, Farm { ..hunted_farm, closed_season: fall })
    path = path_of(created)
    expect season_and_deadline(created) == (fall, "2026-01-01")
    walk = ada.post("{path}/walks", walk_body("2026-11-12", 50, [(50, 150)]))
    expect credited(ada, walk) == [0, 1] and walk.text_at("next_visit_by") == "2027-11-09"
    expect season_and_deadline(ada.get(path)) == (fall, "2027-11-09")
    expect dates_of(ada, path, 0) == "2025-01-01 2026-11-12 2027-11-12"

    // The season makes nothing overdue any sooner.
    in_time = ada.get("{path}/overdue?on=2027-11-12")
    expect in_time.text_at("next_visit_by") == "2027-11-09" and in_time.int_at("patches.size") == 0
    expect ada.get("{path}/overdue?on=2027-11-13").json_at("patches")
      == `[{"due":"2027-11-12","days_overdue":1,"needs_foot":true,"cells":[{"column":0,"row":0}]}]`

    orchard = map_farm(ada, Farm { ..hunted_farm, name: "Orchard" })
    expect ada.post("{orchard}/walks", walk_body("2026-11-11", 50, [(50, 150)])).status() == 201
    expect season_and_deadline(ada.get(orchard)) == ("null", "2027-11-11")
    expect listed_names(ada) == "Farm Orchard"

    one_day = season("11-12", "11-12")
    expect season_and_deadline(set_season(ada, path, one_day)) == (one_day, "2027-11-11")
    expect season_and_deadline(ada.patch(path, `{"name": "Hills"}`)) == (one_day, "2027-11-11")
    expect season_and_deadline(set_season(ada, path, "null")) == ("null", "2027-11-12")
    expect listed_names(ada) == "Orchard Hills"

    for (closed, interval, due, deadline) in [
      (season("12-20", "03-31"), 420, "2028-01-06", "2027-12-19"),
      (season("03-01", "04-30"), 476, "2028-03-02", "2028-02-29"),
    ] {
      amended = set_season_and_interval(ada, path, closed, interval)
      expect season_and_deadline(amended) == (closed, deadline)
      expect dates_of(ada, path, 0) == "2025-01-01 2026-11-12 {due}"
    }

    for closed in [
      season("02-29", "03-10"),
      season("11-31", "12-10"),
      season("1-5", "2-5"),
      season("2027-11-10", "2027-12-10"),
      season("01-01", "12-31"),
      season("03-01", "02-28"),
      `{"from": "11-10"}`,
    ] {
      expect set_season(ada, orchard, closed).status() == 400
      expect ada.get(orchard).json_at("closed_season") == "null"
    }

    expect set_season(let_in("wes", "steward"), orchard, fall).status() == 403

    expect set_season_and_interval(ada, path, fall, 365).status() == 200
    division = divide(ada, path, [[0], [1]])
    (west, east) = (parcel_path(division, 0), parcel_path(division, 1))
    kill()
    start([])
    expect season_and_deadline(ada.get(west)) == (fall, "2027-11-09")
    expect season_and_deadline(ada.get(east)) == (fall, "2028-11-09")
    expect dates_of(ada, east, 1) == "2025-01-01 2026-11-12 2028-11-11"
  })
}

// The day after each season is nearer, but a visit then would be late (NOTES.md, rule 3).
test "a season never puts the next visit after a cell is due" with scenarios {
  with_server(() => {
    ada = log_in("ada")
    path = map_farm(ada, hunted_farm)
    expect ada.post("{path}/walks", walk_body("2026-12-08", 50, [(50, 150)])).status() == 201
    for (closed, deadline) in [
      (season("11-10", "12-10"), "2027-11-09"),
      (season("12-07", "12-08"), "2027-12-06"),
      (season("01-01", "12-30"), "2026-12-31"),  // This is already past.
    ] {
      expect set_season(ada, path, closed).text_at("next_visit_by") == deadline
      expect dates_of(ada, path, 0) == "2025-01-01 2026-12-08 2027-12-08"
      expect ada.get(path).int_at("overdue_count") == 0
    }
  })
}

test "a walk and a change to each end of a season, sent at once, all count" with scenarios {
  with_server(() => {
    ada = log_in("ada")
    path = map_farm(ada, Farm { ..hunted_farm, closed_season: season("11-10", "11-11") })
    replies = simulate(only: [], () => tasks.map_index(3, i => match i {
      0 => ada.post("{path}/walks", walk_body("2026-11-12", 50, [(50, 150)]))
      1 => set_season(ada, path, `{"from": "11-01"}`)
      else => set_season(ada, path, `{"to": "12-10"}`)
    }))

    expect replies.map(reply => reply.status()) == [201, 200, 200]
    expect credited(ada, replies[0]) == [0, 1]
    expect season_and_deadline(ada.get(path)) == (season("11-01", "12-10"), "2027-10-31")
  })
}
