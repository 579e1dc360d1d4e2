// Adding, changing and releasing a property's cells.
import tasks
import server/scenarios { Reply, kill, start, wait }
import ./helpers {
  Farm, credited, dates_of, divide, is_bad_field, is_refused, let_in, log_in, map_farm, of_cells,
  old_farm, parcel_path, photograph, revise, square, visit_dates, walk_body, walk_to, with_server,
  withdraw,
}

fn counts(reply: Reply, at: Str = "revision") -> List<Int> {
  ["added", "changed", "released"].map(field => reply.int_at("{at}.{field}"))
}

test "a farm gains a barn and some land, and then a lot line moves" with scenarios {
  with_server(() => {
    (ada, wes) = (log_in("ada"), let_in("wes", "steward"))
    woods = [1, 2].map(column => square(column, "interior", "woods", needs_foot: false))
    path = map_farm(ada, Farm {
      monitored_from: "2025-01-01",
      revisit_days: old_farm.revisit_days,
      cells: old_farm.cells + woods,
    })

    walk = wes.post("{path}/walks", walk_body("2026-03-01", 50, [(-100, 150)]))
    flight = photograph(wes, path, "2026-09-01", 0, 300)
    expect credited(wes, walk) == [0, 1] and credited(wes, flight) == [1, 2]
    expect flight.text_at("next_visit_by") == "2027-03-01"

    // Two cells come to need a visit on foot, and then one stops.
    (fence, barn) = (square(0, "boundary", "open"), square(1, "building", "woods"))
    built = revise(ada, path, [fence, barn, square(2, "interior", "open")])
    expect built.status() == 201 and counts(built) == [0, 2, 0]
    expect built.text_at("property.next_visit_by") == "2026-08-28"
    expect dates_of(wes, path, 1) == "2025-01-01 2026-03-01 2026-08-28"
    expect dates_of(wes, path, 2) == "2025-01-01 null 2027-01-01"
    expect credited(wes, walk) == [0, 1] and credited(wes, flight) == [1, 2]

    expect revise(ada, path, [square(2, "interior", "open", needs_foot: false)]).status() == 201
    expect dates_of(wes, path, 2) == "2025-01-01 2026-09-01 2028-08-31"

    // Land is added to the west.
    strip = square(-1, "boundary", "open")
    expect revise(ada, path, [strip], since: "2026-06-01").status() == 201
    expect dates_of(wes, path, -1) == "2026-06-01 null 2027-06-01"
    expect of_cells(wes, path, "monitored_from") == "2025-01-01 2025-01-01 2025-01-01 2026-06-01"
    expect credited(wes, wes.post("{path}/walks", walk_body("2026-05-31", 50, [(-50, -50)]))) == [0]

    // Two cells leave, and come back.
    smaller = revise(ada, path, [], [-1, 1])
    expect smaller.int_at("property.cell_count") == 2
    expect smaller.text_at("property.next_visit_by") == "2027-05-31"
    expect wes.get("{path}/cells/1/0").status() == 404
    expect counts(revise(ada, path, [strip, barn], since: "2026-12-01")) == [2, 0, 0]
    expect dates_of(wes, path, -1) == "2026-06-01 null 2027-06-01"
    expect dates_of(wes, path, 1) == "2025-01-01 2026-03-01 2026-08-28"

    (before, field) = (wes.get("{path}/cells").body, square(3, "interior", "open"))
    for refused in [
      revise(ada, path, [field], [9]),
      revise(ada, path, [square(2, "interior", "thicket")], [2]),
      revise(ada, path, [fence]),
      revise(ada, path, [], [-1, 0, 1, 2]),
      revise(ada, path, [field], since: "2024-12-31"),
      revise(ada, path, [square(-65_536, "interior", "open")]),
    ] {
      expect refused.status() == 400
    }

    expect revise(wes, path, [field]).status() == 403
    expect wes.get("{path}/cells").body == before

    // The barn moves from one parcel to the other.
    division = divide(ada, path, [[-1, 0], [1, 2]])
    (west, east) = (parcel_path(division, 0), parcel_path(division, 1))
    (too_late, too_soon) = (revise(ada, path, [field]), revise(ada, west, [barn]))
    expect is_refused(too_late, 409, "divided")
    expect is_refused(too_soon, 409, "taken")
    expect visit_dates(wes, "{west}/visits") == "2026-05-31 2026-03-01"
    expect revise(ada, east, [], [1]).status() == 201 and revise(ada, west, [barn]).status() == 201
    expect dates_of(wes, west, 1) == "2025-01-01 2026-03-01 2026-08-28"
    expect visit_dates(wes, "{west}/visits") == "2026-09-01 2026-05-31 2026-03-01"
    expect dates_of(wes, west, -1) == "2026-06-01 null 2027-06-01"

    // The flight doesn't fill the gap that a withdrawal leaves.
    expect withdraw(ada, walk).status() == 200
    expect dates_of(wes, west, 1) == "2025-01-01 null 2025-06-30"
    expect wes.get(west).text_at("next_visit_by") == "2025-06-30"
    expect dates_of(wes, west, 0) == "2025-01-01 2026-05-31 2027-05-31"
    expect credited(wes, wes.post("{west}/walks", walk_body("2026-06-01", 50, [(-50, -50)])))
      == [-1, 0]

    kill()
    start([])
    listed = wes.get("{path}/revisions")
    expect List.filled_by(listed.int_at("revisions.size"), i => counts(listed, "revisions.{i}"))
      == [[2, 0, 0], [0, 0, 2], [1, 0, 0], [0, 1, 0], [0, 2, 0]]
    expect [west, east].all(parcel => wes.get("{parcel}/revisions").int_at("revisions.size") == 1)

    second = wes.get("/revisions/{listed.text_at("revisions.1.id")}")
    expect second.json_at("revision") == smaller.json_at("revision")
    expect second.text_at("revision.by") == "ada" and second.int_at("changes.size") == 2
    expect second.json_at("changes.0")
      == `{"column":-1,"row":0,"before":`
        + `{"feature":"boundary","terrain":"open","needs_foot":true,`
        + `"monitored_from":"2026-06-01"},"after":null}`
    expect second.json_at("changes.1")
      == `{"column":1,"row":0,"before":`
        + `{"feature":"building","terrain":"woods","needs_foot":true,`
        + `"monitored_from":"2025-01-01"},"after":null}`
  })
}

test "a revision reads back as it was sent, until its map is deleted" with scenarios {
  with_server(() => {
    (sue, wes) = (let_in("sue", "staff"), let_in("wes", "steward"))
    (path, other_farm) = (map_farm(sue), map_farm(sue))
    field = square(4, "interior", "open")
    (made, other) = (revise(sue, path, [field]), revise(sue, other_farm, [field]))
    revision_path = "/revisions/{made.text_at("revision.id")}"
    saved = wes.get(revision_path)
    expect "/properties/" + saved.text_at("revision.property") == path
    expect saved.text_at("revision.by") == "sue"
      and saved.text_at("revision.reason") == "a new survey"
    expect saved.text_at("revision.at").starts_with("2027-03-01T09:00")
    expect saved.json_at("changes.0.before") == "null"
    expect made.json_at("property") == wes.get(path).body

    expect sue.delete(path).status() == 204
    expect wes.get(revision_path).status() == 404 and wes.get("{path}/revisions").status() == 404
    expect wes.get("/revisions/{other.text_at("revision.id")}").status() == 200
  })
}

test "a revision that makes no sense is refused, with the field at fault" with scenarios {
  with_server(() => {
    ada = log_in("ada")
    (path, field) = (map_farm(ada), square(4, "interior", "open"))
    for (reply, at_fault) in [
      (ada.post("{path}/revisions", "\{\"cells\": [{field}]}"), "reason"),
      (ada.post("{path}/revisions", "\{\"reason\": \" \", \"cells\": [{field}]}"), "reason"),
      (revise(ada, path, [field], since: "2027-03-02"), "monitored_from"),
      (revise(ada, path, [], [0], since: "2026-12-31"), "monitored_from"),
      (revise(ada, path, [], [4]), "release"),
      (revise(ada, path, [], [65_536]), "release[0].column"),
    ] {
      expect is_bad_field(reply, at_fault)
    }

    expect revise(ada, path, []).text_at("message") == "this revision changes nothing"
    expect revise(ada, path, [field, field]).text_at("message") == "column 4, row 0 is named twice"
    expect revise(ada, "/properties/none", [field]).status() == 404
    expect of_cells(ada, path, "column") == "0 1 2 3"
  })
}

test "an added cell is monitored from today, or from its map's start if that's later"
    with scenarios {
  with_server(() => {
    ada = log_in("ada")
    wait(2h)  // It's now 2 March in the earliest time zone.
    for (mapped, expected) in [("2027-01-01", "2027-03-01"), ("2027-03-02", "2027-03-02")] {
      path = map_farm(ada, Farm { monitored_from: mapped })
      expect revise(ada, path, [square(4, "interior", "open")]).status() == 201
      expect dates_of(ada, path, 4).starts_with(expected)
    }
  })
}

test "land that was added without its date can be given it later" with scenarios {
  with_server(() => {
    ada = log_in("ada")
    (path, field) = (map_farm(ada, old_farm), square(1, "interior", "open"))
    expect revise(ada, path, [field]).status() == 201
    expect dates_of(ada, path, 1) == "2027-03-01 null 2029-02-28"
    walk = walk_body("2026-06-01", 50, [(150, 150)])
    too_early = ada.post("{path}/walks", walk)
    expect credited(ada, too_early) == []

    moved = revise(ada, path, [field], since: "2020-01-01")
    expect moved.status() == 201 and counts(moved) == [0, 1, 0]
    shown = ada.get("/revisions/{moved.text_at("revision.id")}")
    expect shown.text_at("changes.0.before.monitored_from") == "2027-03-01"
    expect shown.text_at("changes.0.after.monitored_from") == "2020-01-01"
    expect dates_of(ada, path, 1) == "2020-01-01 null 2021-12-31"
    expect moved.int_at("property.overdue_count") == 2 and credited(ada, too_early) == []
    expect credited(ada, ada.post("{path}/walks", walk)) == [1]
    expect dates_of(ada, path, 1) == "2020-01-01 2026-06-01 2028-05-31"

    for since in ["2024-01-01", ""] {
      refused = revise(ada, path, [field], since: since)
      expect refused.status() == 400
      expect refused.text_at("message") == "this revision changes nothing"
    }

    refused = revise(ada, path, [field], since: "2019-12-31")
    expect is_bad_field(refused, "monitored_from")
  })
}

test "a cell that comes back may start earlier than it did, but never later" with scenarios {
  with_server(() => {
    ada = log_in("ada")
    (path, field) = (map_farm(ada, old_farm), square(2, "interior", "open"))
    expect revise(ada, path, [field], since: "2025-01-01").status() == 201
    for since in ["2023-01-01", "2026-01-01", ""] {
      expect revise(ada, path, [], [2]).status() == 201
      expect counts(revise(ada, path, [field], since: since)) == [1, 0, 0]
      expect dates_of(ada, path, 2) == "2023-01-01 null 2024-12-31"
    }
  })
}

test "a revision with no date moves no start, even one that's after today" with scenarios {
  with_server(() => {
    ada = log_in("ada")
    wait(2h)  // It's now 2 March in the earliest time zone.
    (path, field) = (map_farm(ada, old_farm), square(1, "interior", "open"))
    expect revise(ada, path, [field], since: "2027-03-02").status() == 201
    expect revise(ada, path, [field]).status() == 400
    expect revise(ada, path, [square(1, "interior", "woods")]).status() == 201
    expect revise(ada, path, [], [1]).status() == 201 and revise(ada, path, [field]).status() == 201
    expect dates_of(ada, path, 1) == "2027-03-02 null 2029-03-01"
  })
}

test "a walk is credited by the map that stands when it's saved" with scenarios {
  with_server(() => {
    ada = log_in("ada")
    path = map_farm(ada)
    replies = simulate(only: [], () => tasks.map_index(2, i => {
      if i == 0 {
        revise(ada, path, [square(4, "boundary", "open")], [0], since: "2027-01-01")
      } else {
        ada.post("{path}/walks", walk_body("2027-03-01", 50, [(0, 500)]))
      }
    }))

    // The revision's count of overdue cells shows which of the two was saved first.
    outcome = (replies[0].int_at("property.overdue_count"), credited(ada, replies[1]))
    expect outcome == (1, [0, 1, 2, 3]) or outcome == (3, [1, 2, 3, 4])
    expect visit_dates(ada, "{path}/visits") == "2027-03-01"
  })
}

test "a flight and a withdrawal don't date a cell that's just come to need a walk" with scenarios {
  with_server(() => {
    ada = log_in("ada")
    path = map_farm(ada)
    _ = walk_to(ada, path, "2027-02-01", 2)
    mistake = walk_to(ada, path, "2027-02-03", 2)
    replies = simulate(only: [], () => tasks.map_index(3, i => match i {
      0 => revise(ada, path, [square(2, "building", "woods")])
      1 => photograph(ada, path, "2027-02-02", 0, 400)
      else => withdraw(ada, mistake)
    }))

    expect replies.map(reply => reply.status()) == [201, 201, 200]
    expect of_cells(ada, path, "last_seen") == "null null 2027-02-01 null"
  })
}

test "of two parcels that add a cell at once, one gets it" with scenarios {
  with_server(() => {
    (ada, field) = (log_in("ada"), square(4, "interior", "open"))
    division = divide(ada, map_farm(ada), [[0, 1], [2, 3]])
    parcels = [0, 1].map(i => parcel_path(division, i))
    replies = simulate(only: [], () => tasks.map_index(2, i => revise(ada, parcels[i], [field])))
    outcome = (replies.map(reply => reply.status()), parcels.map(it => of_cells(ada, it, "column")))
    expect outcome == ([201, 409], ["0 1 4", "2 3"]) or outcome == ([409, 201], ["0 1", "2 3 4"])
  })
}

test "whatever fails, a revision is saved with its record or not at all, and only once"
    with scenarios {
  with_server(() => {
    ada = log_in("ada")
    (path, retrying) = (map_farm(ada), ada.with_header("idempotency-key", "k"))
    field = square(4, "interior", "open")
    reply = simulate(() => revise(retrying, path, [field], [0]))
    outcome = (of_cells(ada, path, "column"), ada.get("{path}/revisions").int_at("revisions.size"))
    expect outcome == ("1 2 3 4", 1)
      or (outcome == ("0 1 2 3", 0) and reply.end is not :status(201))

    expect revise(retrying, path, [field], [0]).status() == 201
    expect ada.get("{path}/revisions").int_at("revisions.size") == 1
  })
}
