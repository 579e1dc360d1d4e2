// These tests run the real server on a simulated network, disk and clock, from 2027-03-01.
import json
import runtime
import tasks
import server/access_test { Customer }
import server/request_search
import server/scenarios { Reply, TestClient, anonymous, day, kill, power_loss, start, wait }
import server/two_worlds
import ./scenes/helpers {
  Farm, count_amendments, credited, dates_of, divide, is_bad_field, is_refused, let_in, log_in,
  map_farm, member_id, of_cells, old_farm, parcel_path, path_of, photograph, post_farm, revise,
  roles, season, set_role, set_season, sign_up, square, two_cell_farm, visit_dates, walk_body,
  walk_to, with_server, withdraw,
}

// ## People

test "someone sees a property only while staff let them in" with scenarios {
  with_server(() => {
    (sue, zed) = (let_in("sue", "staff"), sign_up("zed"))
    path = map_farm(sue)
    expect anonymous().get(path).status() == 401 and zed.get(path).status() == 403
    expect sue.get("/members").text_at("members.2.role") == "waiting"

    expect set_role(sue, "zed", "steward").status() == 200
    expect zed.get(path).text_at("name") == "Hill Farm"
    expect post_farm(zed).status() == 403
    expect set_role(zed, "zed", "staff").status() == 403

    expect set_role(sue, "zed", "waiting").status() == 200
    expect zed.get(path).status() == 403
  })
}

test "staff can't promote anyone past themselves, or demote a peer or the admin" with scenarios {
  with_server(() => {
    (sue, _, _) = (let_in("sue", "staff"), let_in("sam", "staff"), sign_up("zed"))
    expect set_role(sue, "zed", "admin").status() == 403
    expect set_role(sue, each("sam", "ada"), "waiting").status() == 403
    expect set_role(log_in("ada"), "sam", "waiting").status() == 200
  })
}

test "a steward who is shut out during a report has it saved or refused" with scenarios {
  with_server(() => {
    (ada, wes) = (log_in("ada"), let_in("wes", "steward"))
    (path, role_path) = (map_farm(ada), "/members/{member_id("wes")}/role")
    replies = simulate(only: [], () => tasks.map_index(2, i => {
      if i == 0 {
        walk_to(wes, path, "2027-03-01", 0)
      } else {
        ada.put(role_path, `{"role": "waiting"}`)
      }
    }))

    expect replies[1].status() == 200
    outcome = (replies[0].status(), of_cells(ada, path, "last_seen"))
    expect outcome == (201, "2027-03-01 null null null") or outcome == (403, "null null null null")
  })
}

test "someone who isn't let in can't tell what's been mapped, visited or divided" with scenarios {
  set_time_limit(5m)
  two_worlds.run(with_server, worlds => {
    (ada, zed, wes) = (log_in("ada"), sign_up("zed"), let_in("wes", "steward"))
    path = map_farm(ada)
    expect walk_to(wes, path, "2027-02-01", 0).status() == 201
    expect set_role(ada, "wes", "waiting").status() == 200
    outsiders = [zed, wes, anonymous()]
    _ = worlds.secretly(owner: ada, outsiders, () => {
      _ = post_farm(ada, Farm { name: "Hidden Acres" })
      _ = walk_to(ada, path, "2027-03-01", 3)
      _ = set_season(ada, path, season("11-10", "12-10"))
      _ = revise(ada, path, [square(4, "building", "open")])
      divide(ada, path, [[0], [1, 2, 3, 4]])
    })

    for outsider in outsiders {
      _ = photograph(outsider, path, "2027-03-01", 0, 400)
      _ = revise(outsider, path, [], [4])
    }
  })
}

test "a new password replaces the old one" with scenarios {
  with_server(() => {
    change = `{"old_password": "ada password", "new_password": "a better one"}`
    expect log_in("ada").post("/password", change).status() == 200
    expect anonymous().post("/login", "name=ada&password=ada+password", :form).status() == 401
    expect anonymous().post("/login", "name=ada&password=a+better+one", :form).status() == 200
  })
}

test "a session ends at a new password or a logout, but not at a wrong guess" with scenarios {
  with_server(() => {
    (phone, laptop) = (log_in("ada"), log_in("ada"))
    change = `{"old_password": "ada password", "new_password": "a better one"}`
    expect laptop.post("/password", change.replace("ada ", "wrong ")).status() == 403
    expect phone.get("/properties").status() == 200

    renewed = laptop.with_login(laptop.post("/password", change))
    expect phone.get("/properties").status() == 401 and renewed.get("/properties").status() == 200
    expect renewed.post("/logout", "").status() == 204
    expect renewed.get("/properties").status() == 401
  })
}

// ## The head admin

fn restart_as(name: Str) {
  start(["ADMIN_NAME={name}", "ADMIN_PASSWORD={name} password"])
}

test "the head admin is the admin who was named at the latest start" with scenarios {
  with_server(() => {
    (ada, _, _) = (log_in("ada"), let_in("bo", "admin"), let_in("sue", "staff"))
    expect roles(ada) == "ada admin*, bo admin, sue staff"
    restart_as("bo")
    expect roles(ada) == "ada admin, bo admin*, sue staff"
    restart_as("dee")
    expect roles(ada) == "ada admin, bo admin, sue staff, dee admin*"

    // An admin from before needs no password.
    start(["ADMIN_NAME=ada", "ADMIN_PASSWORD="])
    expect roles(ada) == "ada admin*, bo admin, sue staff, dee admin"
  })
}

test "the head admin's name is matched as at a login" with scenarios {
  with_server(() => {
    (ada, _) = (log_in("ada"), let_in("zoë", "admin"))
    for (name, matches) in [
      ("ZOË", true),
      (" zoë\t", true),
      ("zoe\u{308}", true),
      ("zoe", false),
      ("zoë\u{a0}", false),
    ] {
      login = json.object().put("name", name).put("password", "zoë password").finish()
      expect anonymous().post("/login", login).status() == if matches { 200 } else { 401 }
      start(["ADMIN_NAME={name}", "ADMIN_PASSWORD="])
      expect roles(ada) == "ada admin, zoë admin" + if matches { "*" } else { "" }
    }
  })
}

test "someone who is made an admin after the start isn't head until the next" with scenarios {
  with_server(() => {
    ada = log_in("ada")
    role = each("nobody", "waiting", "steward", "staff")
    if role != "nobody" { _ = let_in("bo", role) }
    start(["ADMIN_NAME=bo", "ADMIN_PASSWORD="])
    if role == "nobody" { _ = sign_up("bo") }
    expect not roles(ada).contains("*")

    expect set_role(ada, "bo", "admin").status() == 200
    expect roles(ada) == "ada admin, bo admin"
    start([])
    expect roles(ada) == "ada admin, bo admin*"
  })
}

fn is_outranked(reply: Reply) -> Bool { is_refused(reply, 403, "outranked") }

test "a trust shuts out an admin, and its head admin changes from start to start" with scenarios {
  with_server(() => {
    (ada, bo, cy) = (log_in("ada"), let_in("bo", "admin"), let_in("cy", "admin"))
    _ = let_in("sam", "steward")
    path = map_farm(bo)
    expect walk_to(bo, path, "2027-02-20", 0).status() == 201
    expect roles(ada) == "ada admin*, bo admin, cy admin, sam steward"

    expect is_outranked(set_role(bo, "cy", "waiting"))
    expect is_outranked(set_role(bo, "ada", "waiting"))
    expect is_outranked(set_role(bo, "bo", "staff"))
    expect is_outranked(set_role(ada, "ada", "staff"))
    expect roles(ada) == "ada admin*, bo admin, cy admin, sam steward"

    shut_out = set_role(ada, "bo", "waiting")
    expect shut_out.status() == 200
    expect shut_out.body == "\{\"id\":\"{member_id("bo")}\",\"name\":\"bo\",\"role\":\"waiting\"}"
    expect bo.get("/properties").status() == 403 and bo.get("/members").status() == 403
    expect post_farm(bo).status() == 403
    expect ada.get("{path}/visits").text_at("visits.0.steward") == "bo"
    expect of_cells(ada, path, "last_seen") == "2027-02-20 null null null"

    restart_as("bo")
    expect roles(ada) == "ada admin, bo waiting, cy admin, sam steward"
    expect is_outranked(set_role(ada, "cy", "staff"))
    expect set_role(ada, "bo", "admin").status() == 200
    expect is_outranked(set_role(bo, "ada", "waiting"))
    expect roles(ada) == "ada admin, bo admin, cy admin, sam steward"

    restart_as("CY")
    expect roles(log_in("cy")) == "ada admin, bo admin, cy admin*, sam steward"
    expect anonymous().post("/login", "name=cy&password=CY+password", :form).status() == 401
    expect is_outranked(set_role(ada, "bo", "staff"))
    expect set_role(cy, "ada", "steward").status() == 200
    expect ada.get("/properties").status() == 200 and post_farm(ada).status() == 403

    restart_as("dee")
    dee = log_in("dee")
    expect roles(dee) == "ada steward, bo admin, cy admin, sam steward, dee admin*"
    for name in ["cy", "bo"] { expect set_role(dee, name, "waiting").status() == 200 }

    // A scene can only empty a variable, so test/largest.stet starts without them.
    start(["ADMIN_NAME=", "ADMIN_PASSWORD="])
    expect roles(dee) == "ada steward, bo waiting, cy waiting, sam steward, dee admin"
  })
}

test "who may give each role to whom" with scenarios {
  with_server(() => {
    (given, ada) = (each(Role.all), log_in("ada"))
    for role in Role.all {
      (actor, name) = (let_in(role.name, role.name), "other-{role.name}")
      _ = sign_up(name)
      for was in Role.all {
        expect set_role(ada, name, was.name).text_at("role") == was.name
        reply = set_role(actor, name, given.name)
        is_allowed = role.level >= 2 and was.level < role.level and given.level <= role.level
        refusal = if role.level >= 2 { "outranked" } else { "forbidden" }
        expect reply.status() == if is_allowed { 200 } else { 403 }
        expect is_allowed or reply.text_at("error") == refusal
        expect roles(ada).ends_with("{name} {if is_allowed { given.name } else { was.name }}")
        for untouchable in [role.name, "ada"] {
          expect set_role(actor, untouchable, given.name).text_at("error") == refusal
        }
      }

      expect set_role(ada, name, given.name).text_at("role") == given.name
    }

    expect is_outranked(set_role(ada, "ada", given.name))
    expect ada.put("/members/nobody/role", `{"role": "waiting"}`).status() == 404
    expect roles(ada).starts_with("ada admin*,")
  })
}

test "someone who is shut out stays out, whatever they retry and whoever a start names"
    with scenarios {
  with_server(() => {
    (ada, bo) = (log_in("ada"), let_in("bo", each("steward", "staff", "admin")))
    (path, retrying) = (map_farm(ada), bo.with_header("idempotency-key", "k"))
    walk = walk_to(retrying, path, "2027-02-20", 0)
    expect walk.status() == 201 and set_role(ada, "bo", "waiting").status() == 200
    before = (ada.get(path).body, ada.get("{path}/visits").body)

    for name in ["ada", "bo", " BO ", ""] {
      for client in [bo, retrying, log_in("bo")] {
        for reply in [
          client.get(path),
          client.get("/visits/{walk.text_at("visit.id")}"),
          walk_to(client, path, "2027-02-20", 0),
          client.patch(path, `{"owner": "Bo"}`),
          withdraw(client, walk),
          set_role(client, "bo", "admin"),
        ] {
          expect reply.status() == 403
        }
      }

      power_loss()
      restart_as(name)
      expect roles(ada).replace("*", "") == "ada admin, bo waiting" and bo.get(path).status() == 403
    }

    expect (ada.get(path).body, ada.get("{path}/visits").body) == before
  })
}

test "a head admin who has left is shut out by the next, and their work stays on record"
    with scenarios {
  with_server(() => {
    ada = log_in("ada")
    path = map_farm(ada)
    expect withdraw(ada, walk_to(ada, path, "2027-02-20", 0)).status() == 200
    restart_as("dee")
    dee = log_in("dee")
    expect set_role(dee, "ada", "waiting").status() == 200

    restart_as("ada")  // As when the old settings come back by mistake.
    expect roles(dee) == "ada waiting, dee admin" and ada.get(path).status() == 403
    listed = dee.get("{path}/visits")
    expect listed.text_at("visits.0.steward") == "ada"
    expect listed.text_at("visits.0.withdrawal.by") == "ada"
  })
}

test "an admin who fights being shut out gets nothing saved afterward" with scenarios {
  with_server(() => {
    (ada, bo, _) = (log_in("ada"), let_in("bo", "admin"), sign_up("pal"))
    path = map_farm(ada)
    paths = ["ada", "bo", "pal"].map(name => "/members/{member_id(name)}/role")
    views = simulate(only: [], () => tasks.map_index(5, i => {
      match i {
        0 => {
          expect ada.put(paths[1], `{"role": "waiting"}`).status() == 200
          return (roles(ada), ada.get(path).text_at("owner"))
        }
        1 => expect bo.put(paths[0], `{"role": "waiting"}`).status() == 403
        2 => expect bo.put(paths[1], `{"role": "admin"}`).status() == 403
        3 => expect bo.put(paths[2], `{"role": "admin"}`).status() is 200 | 403
        else => expect bo.patch(path, `{"owner": "Bo"}`).status() is 200 | 403
      }

      ("", "")
    }))

    // What the head admin saw just after shutting them out is final.
    expect views[0] == (roles(ada), ada.get(path).text_at("owner"))
    expect roles(ada).starts_with("ada admin*, bo waiting,")
  })
}

test "whatever fails, an admin who was reported as shut out stays so" with scenarios {
  with_server(() => {
    (ada, bo) = (log_in("ada"), let_in("bo", "admin"))
    path = "/members/{member_id("bo")}/role"
    reply = simulate(() => ada.put(path, `{"role": "waiting"}`))
    outcome = (roles(ada), bo.get("/properties").status())
    expect outcome == ("ada admin*, bo waiting", 403)
      or (outcome == ("ada admin*, bo admin", 200) and reply.end is not :status(200))
  })
}

// ## Mapping

test "staff map a property, and a retry after a crash gets the same one" with scenarios {
  with_server(() => {
    ada = log_in("ada").with_header("idempotency-key", "k")
    created = post_farm(ada)
    expect created.status() == 201 and created.int_at("cell_count") == 4
    expect post_farm(sign_up("zed")).status() == 403

    kill()
    start([])
    expect post_farm(ada).text_at("id") == created.text_at("id")
  })
}

test "a map with no start is monitored from today, in UTC" with scenarios {
  with_server(() => {
    wait(each(0s, 2h))  // After two hours, it's 2 March in the earliest time zone.
    created = post_farm(log_in("ada"), Farm { ..two_cell_farm, monitored_from: none })
    expect created.text_at("monitored_from") == "2027-03-01"
    expect created.text_at("next_visit_by") == "2028-02-29" and created.int_at("overdue_count") == 0
  })
}

test "a name's limit is in bytes" with scenarios {
  with_server(() => {
    ada = log_in("ada")
    (path, longest) = (map_farm(ada, two_cell_farm), "é".repeat(200))
    expect is_bad_field(ada.patch(path, "\{\"name\": \"{longest}é\"}"), "name")
    renamed = ada.patch(path, "\{\"name\": \"{longest}\"}")
    expect renamed.status() == 200 and renamed.text_at("name") == longest
  })
}

test "a map that makes no sense is refused, with the field at fault" with scenarios {
  with_server(() => {
    (ada, usual) = (log_in("ada"), Farm {}.body())
    for (body, field) in [
      (usual.replace(`"column":1`, `"column":0`), "cells"),
      (Farm { cells: [] }.body(), "cells"),
      (usual.replace(`"column":1`, `"column":-65536`), "cells[1].column"),
      (usual.replace(`"row":0`, `"row":65536`), "cells[0].row"),
      (usual.replace(`"boundary":30`, `"boundary":0`), "revisit_days.boundary"),
      (Farm { monitored_from: "2027-03-02" }.body(), "monitored_from"),
      (Farm { monitored_from: "1899-12-31" }.body(), "monitored_from"),
      (Farm { name: " " }.body(), "name"),
      (Farm { closed_season: season("11-10", "02-29") }.body(), "closed_season.to"),
      (Farm { closed_season: season("03-01", "02-28") }.body(), "closed_season"),
      (Farm { closed_season: `{"from": "11-10"}` }.body(), "closed_season.to"),
    ] {
      reply = ada.post("/properties", body)
      expect is_bad_field(reply, field)
    }
  })
}

test "land may be west and south of the origin" with scenarios {
  with_server(() => {
    ada = log_in("ada")
    body = Farm {}.body()
      .replace(`"column":1,"row":0`, `"column":-65535,"row":-65535`)
      .replace(`"column":2,"row":0`, `"column":-1,"row":-1`)
    path = path_of(ada.post("/properties", body))
    expect ada.get("{path}/overdue").json_at("patches.0.cells")
      == `[{"column":0,"row":0},{"column":-1,"row":-1}]`

    _ = ada.post("{path}/walks", walk_body("2027-02-01", -6_553_450, [(-6_553_450, -6_553_450)]))
    photo = `{"west": -100, "south": -100, "east": 0, "north": 0}`
    _ = ada.post("{path}/flights", "\{\"date\": \"2027-02-02\", \"photographs\": [{photo}]}")
    expect of_cells(ada, path, "last_seen") == "null 2027-02-01 2027-02-02 null"
    expect ada.get("{path}/cells/-65535/-65535").text_at("cell.last_seen") == "2027-02-01"
    expect ada.get("{path}/cells/-65536/0").status() == 404
  })
}

// ## Deadlines

test "each cell is due after its own interval, and the first sets the deadline" with scenarios {
  with_server(() => {
    ada = log_in("ada")
    path = map_farm(ada)
    expect of_cells(ada, path, "due") == "2027-01-31 2027-04-01 2027-02-20 2027-01-31"
    expect of_cells(ada, path, "last_seen") == "null null null null"
    expect of_cells(ada, path, "needs_foot") == "true true false true"
    expect of_cells(ada, path, "monitored_from") == "2027-01-01 2027-01-01 2027-01-01 2027-01-01"
    expect ada.get(path).text_at("next_visit_by") == "2027-01-31"
    expect ada.get(path).int_at("overdue_count") == 3
  })
}

test "a cell is in time on the day that it's due, and overdue on the next" with scenarios {
  with_server(() => {
    ada = log_in("ada")
    created = post_farm(ada, Farm { monitored_from: "2027-01-30" })
    expect created.text_at("next_visit_by") == "2027-03-01" and created.int_at("overdue_count") == 0
    wait(day)
    expect ada.get(path_of(created)).int_at("overdue_count") == 2
  })
}

test "properties are listed by deadline, in pages" with scenarios {
  with_server(() => {
    ada = log_in("ada")
    for date in ["2027-01-10", "2026-01-01", "2027-03-01"] {
      expect post_farm(ada, Farm { monitored_from: date }).status() == 201
    }

    first = ada.get("/properties?limit=2")
    expect first.text_at("properties.0.next_visit_by") == "2026-01-31"
    expect first.text_at("properties.1.next_visit_by") == "2027-02-09"
    second = ada.get("/properties?limit=2&from={first.text_at("next")}")
    expect second.text_at("properties.0.next_visit_by") == "2027-03-31"
    expect second.json_at("next") == "null"
  })
}

test "overdue cells come in patches, today or on a later day" with scenarios {
  with_server(() => {
    ada = log_in("ada")
    path = map_farm(ada)
    now = ada.get("{path}/overdue")
    expect now.int_at("patches.size") == 2 and now.text_at("next_visit_by") == "2027-01-31"
    expect now.json_at("patches.1.cells") == `[{"column":2,"row":0},{"column":3,"row":0}]`
    expect now.text_at("patches.1.due") == "2027-01-31"
      and now.int_at("patches.1.days_overdue") == 29

    expect ada.get("{path}/overdue?on=2027-04-01").int_at("patches.size") == 2
    expect ada.get("{path}/overdue?on=2027-04-02").int_at("patches.0.cells.size") == 4
    expect ada.get("{path}/overdue?on=9999-12-31").int_at("patches.size") == 1
    expect ada.get("{path}/overdue?on=2027-02-28").status() == 400
  })
}

// ## Walks

test "the easy path refreshes only what can be seen from it" with scenarios {
  with_server(() => {
    (sue, wes) = (let_in("sue", "staff"), let_in("wes", "steward"))
    path = map_farm(sue)

    // The road is 30 m from each center, which is too far only in the thicket.
    road = wes.post("{path}/walks", walk_body("2027-02-25", 20, [(0, 400)]))
    expect road.status() == 201 and road.int_at("visit.credited_count") == 3
    expect road.text_at("next_visit_by") == "2027-01-31" and road.int_at("overdue_count") == 1
    expect of_cells(wes, path, "last_seen") == "2027-02-25 2027-02-25 2027-02-25 null"
    expect wes.get("{path}/overdue").json_at("patches.0.cells") == `[{"column":3,"row":0}]`

    expect walk_to(wes, path, "2027-03-01", 3).text_at("next_visit_by") == "2027-03-27"
    expect wes.get("{path}/overdue").int_at("patches.size") == 0

    saved = sue.get("/visits/{road.text_at("visit.id")}")
    expect saved.text_at("visit.steward") == "wes" and saved.int_at("credited.size") == 3
    expect saved.json_at("routes") == `[[{"x":0,"y":20},{"x":400,"y":20}]]`
  })
}

test "the gap between two routes isn't credited" with scenarios {
  with_server(() => {
    ada = log_in("ada")
    path = map_farm(ada)
    _ = ada.post("{path}/walks", walk_body("2027-03-01", 50, [(0, 10), (350, 400)]))
    expect of_cells(ada, path, "last_seen") == "2027-03-01 null null 2027-03-01"
  })
}

test "a late report doesn't hide a newer visit" with scenarios {
  with_server(() => {
    ada = log_in("ada")
    path = map_farm(ada)
    _ = walk_to(ada, path, "2027-02-20", 0)
    _ = ada.post("{path}/walks", walk_body("2027-01-01", 50, [(0, 400)]))
    expect of_cells(ada, path, "last_seen") == "2027-02-20 2027-01-01 2027-01-01 2027-01-01"
  })
}

test "a walk needs a route, and a date from the start of monitoring to today" with scenarios {
  with_server(() => {
    ada = log_in("ada")
    path = map_farm(ada)
    for body in [
      walk_body("2027-03-02", 50, [(0, 400)]),
      walk_body("9999-12-31", 50, [(0, 400)]),
      walk_body("2026-12-31", 50, [(0, 400)]),
      walk_body("2027-03-01", 50, []),
      walk_body("2027-03-01", 50, [(0, 20_000_001)]),
      `{"date": "2027-03-01", "routes": [[]]}`,
    ] {
      expect ada.post("{path}/walks", body).status() == 400
    }

    expect walk_to(ada, "/properties/none", "2027-03-01", 0).status() == 404
    expect walk_to(sign_up("zed"), path, "2027-03-01", 0).status() == 403
    expect of_cells(ada, path, "last_seen") == "null null null null"
  })
}

test "walks that arrive together are all credited" with scenarios {
  with_server(() => {
    ada = log_in("ada")
    path = map_farm(ada)
    _ = simulate(only: [], () => tasks.map_index(4, i => walk_to(ada, path, "2027-02-1{i}", i)))
    expect of_cells(ada, path, "last_seen") == "2027-02-10 2027-02-11 2027-02-12 2027-02-13"
  })
}

test "a walk is credited by the sight distances that stand when it's saved" with scenarios {
  with_server(() => {
    ada = log_in("ada")
    path = map_farm(ada)
    walker = if each(false, true) { ada.with_header("idempotency-key", "k") } else { copy ada }
    change = `{"revisit_days": {"boundary": 365, "building": 365}, "sight_meters": {"open": 10}}`
    replies = simulate(only: [], () => tasks.map_index(2, i => {
      if i == 0 {
        ada.patch(path, change)
      } else {
        walker.post("{path}/walks", walk_body("2027-03-01", 20, [(0, 400)]))
      }
    }))

    // The walk's deadline shows which of the two was saved first.
    outcome = (replies[1].text_at("next_visit_by"), of_cells(ada, path, "last_seen"))
    expect replies[0].status() == 200
    expect outcome == ("2027-01-31", "2027-03-01 2027-03-01 2027-03-01 null")
      or outcome == ("2027-04-20", "null null 2027-03-01 null")
    expect visit_dates(ada, "{path}/visits") == "2027-03-01"
  })
}

// ## Photographs

test "a photograph of everything leaves the cells that need a visit on foot" with scenarios {
  with_server(() => {
    ada = log_in("ada")
    path = map_farm(ada)
    flight = photograph(ada, path, "2027-03-01", -1000, 1000)
    expect flight.text_at("visit.method") == "aerial" and flight.int_at("overdue_count") == 2
    expect flight.text_at("next_visit_by") == "2027-01-31"
    expect of_cells(ada, path, "last_seen") == "null null 2027-03-01 null"
    expect ada.get("/visits/{flight.text_at("visit.id")}").int_at("photographs.0.west") == -1000
  })
}

test "a photograph has to show the whole of a cell" with scenarios {
  with_server(() => {
    ada = log_in("ada")
    path = map_farm(ada)
    for (west, east, credited) in [(201, 300, 0), (200, 299, 0), (200, 300, 1)] {
      flight = photograph(ada, path, "2027-03-01", west, east)
      expect flight.int_at("visit.credited_count") == credited
    }

    expect photograph(ada, path, "2027-03-01", 300, 200).status() == 400
  })
}

test "a visit with too many points, photographs or bytes of notes isn't saved" with scenarios {
  with_server(() => {
    ada = log_in("ada")
    path = map_farm(ada, two_cell_farm)
    routes = [10_000, 10_001].map(size => "[" + List.filled(size, `{"x":5,"y":5}`).join(",") + "]")
    photos = List.filled(5_001, `{"west":0,"south":0,"east":100,"north":100}`)
    for (kind, fields, at_fault) in [
      ("walks", "\"routes\": [{routes.join(",")}]", "routes"),
      ("flights", "\"photographs\": [{photos.join(",")}]", "photographs"),
      ("walks", "\"routes\": [[\{\"x\":5,\"y\":5}]], \"notes\": \"{"x".repeat(10_001)}\"", "notes"),
    ] {
      reply = ada.post("{path}/{kind}", "\{\"date\": \"2026-11-12\", {fields}}")
      expect is_bad_field(reply, at_fault)
    }

    expect visit_dates(ada, "{path}/visits") == ""
  })
}

// 200 by 100 cells of 1 m, which all accept a photograph. Returns its path.
fn map_largest(staff: TestClient) -> Text {
  squares = List.filled_by(20_000, i => {
    spot = "\"column\": {i % 200}, \"row\": {i / 200}"
    "\{{spot}, \"feature\": \"interior\", \"terrain\": \"open\", \"needs_foot\": false}"
  })

  map_farm(staff, Farm { grid: `{"origin": {"x": 0, "y": 0}, "cell_meters": 1}`, cells: squares })
}

test "one steward's small requests can't fill the server" with scenarios {
  set_time_limit(5m)
  with_server(() => {
    (sue, wes, kim) = (let_in("sue", "staff"), let_in("wes", "steward"), let_in("kim", "steward"))
    (path, small) = (map_largest(sue), map_farm(sue))

    // Each of these takes about 100 bytes to send, and half a megabyte to keep.
    replies = tasks.map_index(27, max_tasks: 4, _ => photograph(wes, path, "2027-03-01", 0, 200))
    expect replies.map(reply => reply.status()).sorted() == List.filled(24, 201) + [429, 429, 429]
    expect sue.get("{path}/visits?limit=200").int_at("visits.size") == 24

    // What's left is still enough for a small one, and nobody else is affected.
    expect walk_to(wes, small, "2027-03-01", 0).status() == 201
    expect photograph(kim, path, "2027-03-01", 0, 200).status() == 201

    kill()
    start([])
    expect photograph(wes, path, "2027-02-01", 0, 200).text_at("error") == "daily_limit"
    wait(15h)
    expect photograph(wes, path, "2027-03-01", 0, 200).status() == 201
  })
}

// ## Division

test "parcels keep their cells' dates, and are separate obligations from then on" with scenarios {
  with_server(() => {
    ada = log_in("ada")
    path = map_farm(ada)
    _ = walk_to(ada, path, "2027-02-20", 0)
    division = divide(ada, path, [[0, 1], [2, 3]])
    (west, east) = (parcel_path(division, 0), parcel_path(division, 1))
    expect of_cells(ada, west, "last_seen") == "2027-02-20 null"
    expect of_cells(ada, west, "due") == "2027-03-22 2027-04-01"
    expect of_cells(ada, east, "due") == "2027-02-20 2027-01-31"

    // This passes every cell, but is only a visit to the west.
    _ = ada.post("{west}/walks", walk_body("2027-03-01", 50, [(0, 400)]))
    listed = ada.get("/properties")
    expect listed.int_at("properties.size") == 2
    expect listed.text_at("properties.0.owner") == "Heir [2, 3]"
    expect listed.text_at("properties.0.next_visit_by") == "2027-01-31"
    expect listed.text_at("properties.1.next_visit_by") == "2027-03-31"
    expect "/properties/" + listed.text_at("properties.0.parent") == path
  })
}

test "a divided property points to its parcels, and takes no more visits" with scenarios {
  with_server(() => {
    ada = log_in("ada")
    (path, retrying) = (map_farm(ada), ada.with_header("idempotency-key", "k"))
    earlier = walk_to(retrying, path, "2027-03-01", 0)
    division = divide(ada, path, [[0], [1, 2, 3]])
    expect ada.get(path).text_at("status") == "divided"
    expect ada.get(path).text_at("parcels.1") == division.text_at("parcels.1.id")
    expect walk_to(ada, path, "2027-03-01", 0).text_at("error") == "divided"
    expect ada.get("{path}/overdue").status() == 409
    expect walk_to(retrying, path, "2027-03-01", 0).body == earlier.body
  })
}

test "a division that drops, doubles or invents a cell changes nothing" with scenarios {
  with_server(() => {
    ada = log_in("ada")
    path = map_farm(ada)
    left_out = divide(ada, path, [[0, 1], [3]])
    expect left_out.text_at("message") == "parcels: column 2, row 0 isn't in any parcel"
    expect divide(ada, path, [[0, 1, 2], [2, 3]]).status() == 400
    expect divide(ada, path, [[0, 1], [2, 3, 4]]).status() == 400
    expect divide(let_in("wes", "steward"), path, [[0, 1], [2, 3]]).status() == 403
    expect ada.get("/properties").int_at("properties.size") == 1
    expect ada.get(path).int_at("cell_count") == 4
  })
}

test "a parcel that lists a cell twice gets it once" with scenarios {
  with_server(() => {
    ada = log_in("ada")
    division = divide(ada, map_farm(ada, two_cell_farm), [[0, 0], [1]])
    expect division.status() == 201
    expect [0, 1].map(i => division.int_at("parcels.{i}.cell_count")) == [1, 1]
  })
}

test "a future date is refused after a revision's 404 or 409, but before a walk's 409"
    with scenarios {
  with_server(() => {
    ada = log_in("ada")
    (path, field) = (map_farm(ada, two_cell_farm), square(2, "boundary", "open"))
    west = parcel_path(divide(ada, path, [[0, 0], [1]]), 0)
    expect is_refused(revise(ada, path, [field], since: "2999-01-01"), 409, "divided")
    expect revise(ada, "/properties/none", [field], since: "2999-01-01").status() == 404
    expect is_bad_field(revise(ada, west, [field], since: "2999-01-01"), "monitored_from")

    expect is_bad_field(walk_to(ada, path, "2999-01-01", 0), "date")
    expect is_refused(walk_to(ada, path, "2019-12-31", 0), 409, "divided")
  })
}

test "of two divisions at once one wins, and a walk at that moment is kept or refused"
    with scenarios {
  with_server(() => {
    ada = log_in("ada")
    path = map_farm(ada)
    replies = simulate(only: [], () => tasks.map_index(3, i => {
      if i == 0 { walk_to(ada, path, "2027-03-01", 0) } else { divide(ada, path, [[0], [1, 2, 3]]) }
    }))

    expect replies[1..].map(reply => reply.status()).sorted() == [201, 409]
    west = parcel_path(replies[if replies[1].status() == 201 { 1 } else { 2 }], 0)
    outcome = (replies[0].status(), of_cells(ada, west, "last_seen"))
    expect outcome == (201, "2027-03-01") or outcome == (409, "null")
  })
}

// ## History

test "a map and a visit read back as they were sent" with scenarios {
  with_server(() => {
    (sue, wes) = (let_in("sue", "staff"), let_in("wes", "steward"))
    grid = `{"origin":{"x":7,"y":-9},"cell_meters":100}`
    id = post_farm(sue, Farm { grid }).text_at("id")
    (kind, field, evidence) = each(
      ("walks", "routes", `[[{"x":1,"y":2}],[{"x":3,"y":4},{"x":5,"y":6}]]`),
      ("flights", "photographs", `[{"west":1,"south":2,"east":3,"north":4}]`),
    )
    body = "\{\"date\": \"2027-02-03\", \"notes\": \"A fence is down\", \"{field}\": {evidence}}"
    visit_id = wes.post("/properties/{id}/{kind}", body).text_at("visit.id")

    kill()
    start([])
    property = wes.get("/properties/{id}")
    expect property.json_at("grid") == grid and property.text_at("owner") == "The Hills"
    expect property.text_at("monitored_from") == "2027-01-01"
    expect of_cells(wes, "/properties/{id}", "feature") == "boundary building interior boundary"
    expect of_cells(wes, "/properties/{id}", "terrain") == "open open woods thicket"

    saved = sue.get("/visits/{visit_id}")
    expect saved.json_at(field) == evidence and saved.text_at("visit.notes") == "A fence is down"
    expect saved.text_at("visit.property") == id and saved.text_at("visit.steward") == "wes"
    expect saved.text_at("visit.date") == "2027-02-03"
    expect saved.text_at("visit.reported_at").starts_with("2027-03-01T09:00")
  })
}

test "a cell's history follows it through two divisions" with scenarios {
  with_server(() => {
    ada = log_in("ada")
    (path, other_farm) = (map_farm(ada), map_farm(ada))
    _ = walk_to(ada, other_farm, "2027-02-28", 2)
    _ = photograph(ada, path, "2027-02-02", 0, 400)
    _ = walk_to(ada, path, "2027-02-01", 2)
    _ = walk_to(ada, path, "2027-02-03", 0)
    before = ada.get("{path}/cells/2/0")
    expect visit_dates(ada, "{path}/cells/2/0") == "2027-02-02 2027-02-01"

    first = divide(ada, path, [[0], [1, 2, 3]])
    (west, east) = (parcel_path(first, 0), parcel_path(first, 1))
    expect ada.get("{east}/cells/2/0").body == before.body
    expect ada.get("{west}/cells/2/0").status() == 404
    _ = walk_to(ada, east, "2027-02-04", 2)
    _ = walk_to(ada, east, "2027-02-05", 3)

    middle = parcel_path(divide(ada, east, [[1, 2], [3]]), 0)
    expect visit_dates(ada, "{middle}/cells/2/0") == "2027-02-04 2027-02-02 2027-02-01"
    expect visit_dates(ada, "{middle}/cells/1/0") == ""
    expect visit_dates(ada, "{middle}/visits") == "2027-02-04 2027-02-02 2027-02-01"
    expect visit_dates(ada, "{west}/visits") == "2027-02-03"
    expect visit_dates(ada, "{path}/visits") == "2027-02-03 2027-02-02 2027-02-01"

    next = ada.get("{middle}/visits?limit=2").text_at("next")
    expect visit_dates(ada, "{middle}/visits?from={next}") == "2027-02-01"
  })
}

test "whatever fails, an acknowledged walk is kept and a retry doesn't save it twice"
    with scenarios {
  with_server(() => {
    ada = log_in("ada")
    path = map_farm(ada)
    clients = List.filled_by(2, i => ada.with_header("idempotency-key", "key-{i}"))
    replies = simulate(() => tasks.map_index(2, i => walk_to(clients[i], path, "2027-03-01", i)))
    for i, reply in replies {
      cell = ada.get("{path}/cells/{i}/0")
      expect (cell.json_at("cell.last_seen") != "null") == (cell.int_at("visits.size") == 1)
      if reply.end is :status(201) { expect cell.contains(reply.text_at("visit.id")) }
      expect walk_to(clients[i], path, "2027-03-01", i).status() == 201
    }

    expect visit_dates(ada, "{path}/visits") == "2027-03-01 2027-03-01"
  })
}

test "whatever fails, a division is saved whole or not at all" with scenarios {
  with_server(() => {
    ada = log_in("ada")
    path = map_farm(ada)
    reply = simulate(() => divide(ada, path, [[0], [1, 2, 3]]))
    listed = ada.get("/properties")
    sizes = List.filled_by(
      listed.int_at("properties.size"),
      i => listed.int_at("properties.{i}.cell_count"),
    )
    expect sizes.sorted() == [1, 3] or (sizes == [4] and reply.end is not :status(201))
  })
}

// ## Mistakes

test "a withdrawn visit stays on record, but stops counting in every parcel" with scenarios {
  with_server(() => {
    (ada, wes) = (log_in("ada"), let_in("wes", "steward"))
    path = map_farm(ada)
    early = walk_to(wes, path, "2027-01-15", 0)
    _ = walk_to(wes, path, "2027-02-20", 2)
    mistake = wes.post("{path}/walks", walk_body("2027-02-20", 50, [(0, 400)]))
    first = divide(ada, path, [[0], [1, 2, 3]])
    second = divide(ada, parcel_path(first, 1), [[1, 2], [3]])
    parcels = [parcel_path(first, 0), parcel_path(second, 0), parcel_path(second, 1)]
    _ = walk_to(wes, parcels[2], "2027-03-01", 3)

    expect withdraw(wes, mistake).status() == 403
    expect withdraw(ada, mistake).text_at("withdrawal.by") == "ada"
    expect withdraw(ada, mistake).status() == 409
    expect parcels.map(parcel => of_cells(ada, parcel, "last_seen"))
      == ["2027-01-15", "null 2027-02-20", "2027-03-01"]
    expect ada.get("{parcels[0]}/cells/0/0").text_at("visits.0.withdrawal.reason") == "wrong farm"

    // The first withdrawal doesn't come back to fill the gap.
    expect withdraw(ada, early).status() == 200
    expect ada.get("/properties").text_at("properties.0.next_visit_by") == "2027-01-31"
  })
}

test "staff change one parcel's terms, without changing what has been credited" with scenarios {
  with_server(() => {
    ada = log_in("ada")
    division = divide(ada, map_farm(ada), [[0, 1], [2, 3]])
    (west, east) = (parcel_path(division, 0), parcel_path(division, 1))
    road = walk_body("2027-03-01", 20, [(0, 400)])
    _ = ada.post("{east}/walks", road)

    change = `{"owner": "Kim", "revisit_days": {"boundary": 365}, "sight_meters": {"thicket": 30}}`
    expect ada.patch(east, change).text_at("owner") == "Kim"
    expect of_cells(ada, east, "due") == "2027-04-20 2028-01-01"
    expect of_cells(ada, west, "due") == "2027-01-31 2027-04-01"
    expect ada.post("{east}/walks", road).int_at("visit.credited_count") == 2

    expect ada.patch(east, `{"revisit_days": {"boundary": 0}}`).status() == 400
    expect ada.patch(east, `{"monitored_from": "2027-03-01"}`).status() == 400
  })
}

test "a property can be deleted only while it has no history" with scenarios {
  with_server(() => {
    ada = log_in("ada")
    (untouched, visited, divided) = (map_farm(ada), map_farm(ada), map_farm(ada))
    _ = walk_to(ada, visited, "2027-03-01", 0)
    parcel = parcel_path(divide(ada, divided, [[0], [1, 2, 3]]), 0)
    for path in [visited, divided, parcel] { expect ada.delete(path).status() == 409 }
    expect ada.delete(untouched).status() == 204 and ada.get(untouched).status() == 404
  })
}

// ## Revisions

fn counts(reply: Reply, at: Str = "revision") -> List<Int> {
  ["added", "changed", "released"].map(field => reply.int_at("{at}.{field}"))
}

test "a farm gains a barn and some land, and then a lot line moves" with scenarios {
  with_server(() => {
    (ada, wes) = (log_in("ada"), let_in("wes", "steward"))
    woods = [1, 2].map(column => square(column, "interior", "woods", needs_foot: false))
    path = map_farm(ada, Farm {
      monitored_from: "2025-01-01",
      revisit_days: old_farm.revisit_days,
      cells: old_farm.cells + woods,
    })

    walk = wes.post("{path}/walks", walk_body("2026-03-01", 50, [(-100, 150)]))
    flight = photograph(wes, path, "2026-09-01", 0, 300)
    expect credited(wes, walk) == [0, 1] and credited(wes, flight) == [1, 2]
    expect flight.text_at("next_visit_by") == "2027-03-01"

    // Two cells come to need a visit on foot, and then one stops.
    (fence, barn) = (square(0, "boundary", "open"), square(1, "building", "woods"))
    built = revise(ada, path, [fence, barn, square(2, "interior", "open")])
    expect built.status() == 201 and counts(built) == [0, 2, 0]
    expect built.text_at("property.next_visit_by") == "2026-08-28"
    expect dates_of(wes, path, 1) == "2025-01-01 2026-03-01 2026-08-28"
    expect dates_of(wes, path, 2) == "2025-01-01 null 2027-01-01"
    expect credited(wes, walk) == [0, 1] and credited(wes, flight) == [1, 2]

    expect revise(ada, path, [square(2, "interior", "open", needs_foot: false)]).status() == 201
    expect dates_of(wes, path, 2) == "2025-01-01 2026-09-01 2028-08-31"

    // Land is added to the west.
    strip = square(-1, "boundary", "open")
    expect revise(ada, path, [strip], since: "2026-06-01").status() == 201
    expect dates_of(wes, path, -1) == "2026-06-01 null 2027-06-01"
    expect of_cells(wes, path, "monitored_from") == "2025-01-01 2025-01-01 2025-01-01 2026-06-01"
    expect credited(wes, wes.post("{path}/walks", walk_body("2026-05-31", 50, [(-50, -50)]))) == [0]

    // Two cells leave, and come back.
    smaller = revise(ada, path, [], [-1, 1])
    expect smaller.int_at("property.cell_count") == 2
    expect smaller.text_at("property.next_visit_by") == "2027-05-31"
    expect wes.get("{path}/cells/1/0").status() == 404
    expect counts(revise(ada, path, [strip, barn], since: "2026-12-01")) == [2, 0, 0]
    expect dates_of(wes, path, -1) == "2026-06-01 null 2027-06-01"
    expect dates_of(wes, path, 1) == "2025-01-01 2026-03-01 2026-08-28"

    (before, field) = (wes.get("{path}/cells").body, square(3, "interior", "open"))
    for refused in [
      revise(ada, path, [field], [9]),
      revise(ada, path, [square(2, "interior", "thicket")], [2]),
      revise(ada, path, [fence]),
      revise(ada, path, [], [-1, 0, 1, 2]),
      revise(ada, path, [field], since: "2024-12-31"),
      revise(ada, path, [square(-65_536, "interior", "open")]),
    ] {
      expect refused.status() == 400
    }

    expect revise(wes, path, [field]).status() == 403
    expect wes.get("{path}/cells").body == before

    // The barn moves from one parcel to the other.
    division = divide(ada, path, [[-1, 0], [1, 2]])
    (west, east) = (parcel_path(division, 0), parcel_path(division, 1))
    (too_late, too_soon) = (revise(ada, path, [field]), revise(ada, west, [barn]))
    expect is_refused(too_late, 409, "divided")
    expect is_refused(too_soon, 409, "taken")
    expect visit_dates(wes, "{west}/visits") == "2026-05-31 2026-03-01"
    expect revise(ada, east, [], [1]).status() == 201 and revise(ada, west, [barn]).status() == 201
    expect dates_of(wes, west, 1) == "2025-01-01 2026-03-01 2026-08-28"
    expect visit_dates(wes, "{west}/visits") == "2026-09-01 2026-05-31 2026-03-01"
    expect dates_of(wes, west, -1) == "2026-06-01 null 2027-06-01"

    // The flight doesn't fill the gap that a withdrawal leaves.
    expect withdraw(ada, walk).status() == 200
    expect dates_of(wes, west, 1) == "2025-01-01 null 2025-06-30"
    expect wes.get(west).text_at("next_visit_by") == "2025-06-30"
    expect dates_of(wes, west, 0) == "2025-01-01 2026-05-31 2027-05-31"
    expect credited(wes, wes.post("{west}/walks", walk_body("2026-06-01", 50, [(-50, -50)])))
      == [-1, 0]

    kill()
    start([])
    listed = wes.get("{path}/revisions")
    expect List.filled_by(listed.int_at("revisions.size"), i => counts(listed, "revisions.{i}"))
      == [[2, 0, 0], [0, 0, 2], [1, 0, 0], [0, 1, 0], [0, 2, 0]]
    expect [west, east].all(parcel => wes.get("{parcel}/revisions").int_at("revisions.size") == 1)

    second = wes.get("/revisions/{listed.text_at("revisions.1.id")}")
    expect second.json_at("revision") == smaller.json_at("revision")
    expect second.text_at("revision.by") == "ada" and second.int_at("changes.size") == 2
    expect second.json_at("changes.0")
      == `{"column":-1,"row":0,"before":`
        + `{"feature":"boundary","terrain":"open","needs_foot":true,`
        + `"monitored_from":"2026-06-01"},"after":null}`
    expect second.json_at("changes.1")
      == `{"column":1,"row":0,"before":`
        + `{"feature":"building","terrain":"woods","needs_foot":true,`
        + `"monitored_from":"2025-01-01"},"after":null}`
  })
}

test "a revision reads back as it was sent, until its map is deleted" with scenarios {
  with_server(() => {
    (sue, wes) = (let_in("sue", "staff"), let_in("wes", "steward"))
    (path, other_farm) = (map_farm(sue), map_farm(sue))
    field = square(4, "interior", "open")
    (made, other) = (revise(sue, path, [field]), revise(sue, other_farm, [field]))
    revision_path = "/revisions/{made.text_at("revision.id")}"
    saved = wes.get(revision_path)
    expect "/properties/" + saved.text_at("revision.property") == path
    expect saved.text_at("revision.by") == "sue"
      and saved.text_at("revision.reason") == "a new survey"
    expect saved.text_at("revision.at").starts_with("2027-03-01T09:00")
    expect saved.json_at("changes.0.before") == "null"
    expect made.json_at("property") == wes.get(path).body

    expect sue.delete(path).status() == 204
    expect wes.get(revision_path).status() == 404 and wes.get("{path}/revisions").status() == 404
    expect wes.get("/revisions/{other.text_at("revision.id")}").status() == 200
  })
}

test "a revision that makes no sense is refused, with the field at fault" with scenarios {
  with_server(() => {
    ada = log_in("ada")
    (path, field) = (map_farm(ada), square(4, "interior", "open"))
    for (reply, at_fault) in [
      (ada.post("{path}/revisions", "\{\"cells\": [{field}]}"), "reason"),
      (ada.post("{path}/revisions", "\{\"reason\": \" \", \"cells\": [{field}]}"), "reason"),
      (revise(ada, path, [field], since: "2027-03-02"), "monitored_from"),
      (revise(ada, path, [], [0], since: "2026-12-31"), "monitored_from"),
      (revise(ada, path, [], [4]), "release"),
      (revise(ada, path, [], [65_536]), "release[0].column"),
    ] {
      expect is_bad_field(reply, at_fault)
    }

    expect revise(ada, path, []).text_at("message") == "this revision changes nothing"
    expect revise(ada, path, [field, field]).text_at("message") == "column 4, row 0 is named twice"
    expect revise(ada, "/properties/none", [field]).status() == 404
    expect of_cells(ada, path, "column") == "0 1 2 3"
  })
}

test "an added cell is monitored from today, or from its map's start if that's later"
    with scenarios {
  with_server(() => {
    ada = log_in("ada")
    wait(2h)  // It's now 2 March in the earliest time zone.
    for (mapped, expected) in [("2027-01-01", "2027-03-01"), ("2027-03-02", "2027-03-02")] {
      path = map_farm(ada, Farm { monitored_from: mapped })
      expect revise(ada, path, [square(4, "interior", "open")]).status() == 201
      expect dates_of(ada, path, 4).starts_with(expected)
    }
  })
}

test "land that was added without its date can be given it later" with scenarios {
  with_server(() => {
    ada = log_in("ada")
    (path, field) = (map_farm(ada, old_farm), square(1, "interior", "open"))
    expect revise(ada, path, [field]).status() == 201
    expect dates_of(ada, path, 1) == "2027-03-01 null 2029-02-28"
    walk = walk_body("2026-06-01", 50, [(150, 150)])
    too_early = ada.post("{path}/walks", walk)
    expect credited(ada, too_early) == []

    moved = revise(ada, path, [field], since: "2020-01-01")
    expect moved.status() == 201 and counts(moved) == [0, 1, 0]
    shown = ada.get("/revisions/{moved.text_at("revision.id")}")
    expect shown.text_at("changes.0.before.monitored_from") == "2027-03-01"
    expect shown.text_at("changes.0.after.monitored_from") == "2020-01-01"
    expect dates_of(ada, path, 1) == "2020-01-01 null 2021-12-31"
    expect moved.int_at("property.overdue_count") == 2 and credited(ada, too_early) == []
    expect credited(ada, ada.post("{path}/walks", walk)) == [1]
    expect dates_of(ada, path, 1) == "2020-01-01 2026-06-01 2028-05-31"

    for since in ["2024-01-01", ""] {
      refused = revise(ada, path, [field], since: since)
      expect refused.status() == 400
      expect refused.text_at("message") == "this revision changes nothing"
    }

    refused = revise(ada, path, [field], since: "2019-12-31")
    expect is_bad_field(refused, "monitored_from")
  })
}

test "a cell that comes back may start earlier than it did, but never later" with scenarios {
  with_server(() => {
    ada = log_in("ada")
    (path, field) = (map_farm(ada, old_farm), square(2, "interior", "open"))
    expect revise(ada, path, [field], since: "2025-01-01").status() == 201
    for since in ["2023-01-01", "2026-01-01", ""] {
      expect revise(ada, path, [], [2]).status() == 201
      expect counts(revise(ada, path, [field], since: since)) == [1, 0, 0]
      expect dates_of(ada, path, 2) == "2023-01-01 null 2024-12-31"
    }
  })
}

test "a revision with no date moves no start, even one that's after today" with scenarios {
  with_server(() => {
    ada = log_in("ada")
    wait(2h)  // It's now 2 March in the earliest time zone.
    (path, field) = (map_farm(ada, old_farm), square(1, "interior", "open"))
    expect revise(ada, path, [field], since: "2027-03-02").status() == 201
    expect revise(ada, path, [field]).status() == 400
    expect revise(ada, path, [square(1, "interior", "woods")]).status() == 201
    expect revise(ada, path, [], [1]).status() == 201 and revise(ada, path, [field]).status() == 201
    expect dates_of(ada, path, 1) == "2027-03-02 null 2029-03-01"
  })
}

test "a walk is credited by the map that stands when it's saved" with scenarios {
  with_server(() => {
    ada = log_in("ada")
    path = map_farm(ada)
    replies = simulate(only: [], () => tasks.map_index(2, i => {
      if i == 0 {
        revise(ada, path, [square(4, "boundary", "open")], [0], since: "2027-01-01")
      } else {
        ada.post("{path}/walks", walk_body("2027-03-01", 50, [(0, 500)]))
      }
    }))

    // The revision's count of overdue cells shows which of the two was saved first.
    outcome = (replies[0].int_at("property.overdue_count"), credited(ada, replies[1]))
    expect outcome == (1, [0, 1, 2, 3]) or outcome == (3, [1, 2, 3, 4])
    expect visit_dates(ada, "{path}/visits") == "2027-03-01"
  })
}

test "a flight and a withdrawal don't date a cell that's just come to need a walk" with scenarios {
  with_server(() => {
    ada = log_in("ada")
    path = map_farm(ada)
    _ = walk_to(ada, path, "2027-02-01", 2)
    mistake = walk_to(ada, path, "2027-02-03", 2)
    replies = simulate(only: [], () => tasks.map_index(3, i => match i {
      0 => revise(ada, path, [square(2, "building", "woods")])
      1 => photograph(ada, path, "2027-02-02", 0, 400)
      else => withdraw(ada, mistake)
    }))

    expect replies.map(reply => reply.status()) == [201, 201, 200]
    expect of_cells(ada, path, "last_seen") == "null null 2027-02-01 null"
  })
}

test "of two parcels that add a cell at once, one gets it" with scenarios {
  with_server(() => {
    (ada, field) = (log_in("ada"), square(4, "interior", "open"))
    division = divide(ada, map_farm(ada), [[0, 1], [2, 3]])
    parcels = [0, 1].map(i => parcel_path(division, i))
    replies = simulate(only: [], () => tasks.map_index(2, i => revise(ada, parcels[i], [field])))
    outcome = (replies.map(reply => reply.status()), parcels.map(it => of_cells(ada, it, "column")))
    expect outcome == ([201, 409], ["0 1 4", "2 3"]) or outcome == ([409, 201], ["0 1", "2 3 4"])
  })
}

test "whatever fails, a revision is saved with its record or not at all, and only once"
    with scenarios {
  with_server(() => {
    ada = log_in("ada")
    (path, retrying) = (map_farm(ada), ada.with_header("idempotency-key", "k"))
    field = square(4, "interior", "open")
    reply = simulate(() => revise(retrying, path, [field], [0]))
    outcome = (of_cells(ada, path, "column"), ada.get("{path}/revisions").int_at("revisions.size"))
    expect outcome == ("1 2 3 4", 1)
      or (outcome == ("0 1 2 3", 0) and reply.end is not :status(201))

    expect revise(retrying, path, [field], [0]).status() == 201
    expect ada.get("{path}/revisions").int_at("revisions.size") == 1
  })
}

// ## Closed seasons

test "every reply that shows a property's intervals shows its season, or null" with scenarios {
  with_server(() => {
    (ada, closed) = (log_in("ada"), each(season("12-20", "03-31"), "null"))
    created = post_farm(ada, Farm { closed_season: closed })
    path = path_of(created)
    expect not created.contains("parent")
    for (reply, at) in [
      (created, ""),
      (ada.get(path), ""),
      (ada.get("/properties"), "properties.0."),
      (ada.patch(path, `{"revisit_days": {"boundary": 31}}`), ""),
      (revise(ada, path, [], [3]), "property."),
      (divide(ada, path, [[0], [1, 2]]), "parcels.1."),
    ] {
      expect reply.json_at("{at}closed_season") == closed
    }
  })
}

test "a PATCH may give one end of a season, if the whole is then valid" with scenarios {
  with_server(() => {
    ada = log_in("ada")
    path = map_farm(ada)
    expect set_season(ada, path, each(`{}`, `{"to": "12-10"}`)).status() == 400
    expect set_season(ada, path, season("11-10", "12-10")).status() == 200
    expect set_season(ada, path, `{"to": "01-05"}`).json_at("closed_season")
      == season("11-10", "01-05")

    before = ada.get(path).body
    for (closed, field) in [
      (`{"to": "11-09"}`, "closed_season"),
      (`{"to": null}`, "closed_season.to"),
      (`{"from": "02-29"}`, "closed_season.from"),
      (`{"from": 1110}`, "closed_season.from"),
      (`"11-10"`, "closed_season"),
    ] {
      reply = ada.patch(path, "\{\"name\": \"Other\", \"closed_season\": {closed}}")
      expect is_bad_field(reply, field)
    }

    expect ada.get(path).body == before
  })
}

// Its two cells come due a year apart.
const hunted_farm = Farm {
  ..old_farm,
  name: "Farm",
  monitored_from: "2025-01-01",
  cells: old_farm.cells + [square(1, "interior", "open")],
}

fn season_and_deadline(reply: Reply) -> (Text, Text) {
  (reply.json_at("closed_season"), reply.text_at("next_visit_by"))
}

fn set_season_and_interval(client: TestClient, path: Str, closed: Str, boundary: Int) -> Reply {
  client.patch(
    path,
    "\{\"closed_season\": {closed}, \"revisit_days\": \{\"boundary\": {boundary}}}",
  )
}

fn listed_names(client: TestClient) -> Text {
  reply = client.get("/properties")
  List
    .filled_by(reply.int_at("properties.size"), i => reply.text_at("properties.{i}.name"))
    .join(" ")
}

test "a farm's next visit keeps out of its season, as that changes and the farm is divided"
    with scenarios {
  with_server(() => {
    (ada, fall) = (log_in("ada"), season("11-10", "12-10"))
    created = post_farm(ada, Farm { ..hunted_farm, closed_season: fall })
    path = path_of(created)
    expect season_and_deadline(created) == (fall, "2026-01-01")
    walk = ada.post("{path}/walks", walk_body("2026-11-12", 50, [(50, 150)]))
    expect credited(ada, walk) == [0, 1] and walk.text_at("next_visit_by") == "2027-11-09"
    expect season_and_deadline(ada.get(path)) == (fall, "2027-11-09")
    expect dates_of(ada, path, 0) == "2025-01-01 2026-11-12 2027-11-12"

    // The season makes nothing overdue any sooner.
    in_time = ada.get("{path}/overdue?on=2027-11-12")
    expect in_time.text_at("next_visit_by") == "2027-11-09" and in_time.int_at("patches.size") == 0
    expect ada.get("{path}/overdue?on=2027-11-13").json_at("patches")
      == `[{"due":"2027-11-12","days_overdue":1,"needs_foot":true,"cells":[{"column":0,"row":0}]}]`

    orchard = map_farm(ada, Farm { ..hunted_farm, name: "Orchard" })
    expect ada.post("{orchard}/walks", walk_body("2026-11-11", 50, [(50, 150)])).status() == 201
    expect season_and_deadline(ada.get(orchard)) == ("null", "2027-11-11")
    expect listed_names(ada) == "Farm Orchard"

    one_day = season("11-12", "11-12")
    expect season_and_deadline(set_season(ada, path, one_day)) == (one_day, "2027-11-11")
    expect season_and_deadline(ada.patch(path, `{"name": "Hills"}`)) == (one_day, "2027-11-11")
    expect season_and_deadline(set_season(ada, path, "null")) == ("null", "2027-11-12")
    expect listed_names(ada) == "Orchard Hills"

    for (closed, interval, due, deadline) in [
      (season("12-20", "03-31"), 420, "2028-01-06", "2027-12-19"),
      (season("03-01", "04-30"), 476, "2028-03-02", "2028-02-29"),
    ] {
      amended = set_season_and_interval(ada, path, closed, interval)
      expect season_and_deadline(amended) == (closed, deadline)
      expect dates_of(ada, path, 0) == "2025-01-01 2026-11-12 {due}"
    }

    for closed in [
      season("02-29", "03-10"),
      season("11-31", "12-10"),
      season("1-5", "2-5"),
      season("2027-11-10", "2027-12-10"),
      season("01-01", "12-31"),
      season("03-01", "02-28"),
      `{"from": "11-10"}`,
    ] {
      expect set_season(ada, orchard, closed).status() == 400
      expect ada.get(orchard).json_at("closed_season") == "null"
    }

    expect set_season(let_in("wes", "steward"), orchard, fall).status() == 403

    expect set_season_and_interval(ada, path, fall, 365).status() == 200
    division = divide(ada, path, [[0], [1]])
    (west, east) = (parcel_path(division, 0), parcel_path(division, 1))
    kill()
    start([])
    expect season_and_deadline(ada.get(west)) == (fall, "2027-11-09")
    expect season_and_deadline(ada.get(east)) == (fall, "2028-11-09")
    expect dates_of(ada, east, 1) == "2025-01-01 2026-11-12 2028-11-11"
  })
}

// The day after each season is nearer, but a visit then would be late (NOTES.md, rule 3).
test "a season never puts the next visit after a cell is due" with scenarios {
  with_server(() => {
    ada = log_in("ada")
    path = map_farm(ada, hunted_farm)
    expect ada.post("{path}/walks", walk_body("2026-12-08", 50, [(50, 150)])).status() == 201
    for (closed, deadline) in [
      (season("11-10", "12-10"), "2027-11-09"),
      (season("12-07", "12-08"), "2027-12-06"),
      (season("01-01", "12-30"), "2026-12-31"),  // This is already past.
    ] {
      expect set_season(ada, path, closed).text_at("next_visit_by") == deadline
      expect dates_of(ada, path, 0) == "2025-01-01 2026-12-08 2027-12-08"
      expect ada.get(path).int_at("overdue_count") == 0
    }
  })
}

test "a walk and a change to each end of a season, sent at once, all count" with scenarios {
  with_server(() => {
    ada = log_in("ada")
    path = map_farm(ada, Farm { ..hunted_farm, closed_season: season("11-10", "11-11") })
    replies = simulate(only: [], () => tasks.map_index(3, i => match i {
      0 => ada.post("{path}/walks", walk_body("2026-11-12", 50, [(50, 150)]))
      1 => set_season(ada, path, `{"from": "11-01"}`)
      else => set_season(ada, path, `{"to": "12-10"}`)
    }))

    expect replies.map(reply => reply.status()) == [201, 200, 200]
    expect credited(ada, replies[0]) == [0, 1]
    expect season_and_deadline(ada.get(path)) == (season("11-01", "12-10"), "2027-10-31")
  })
}

// ## Amendments

// One side of an amendment to the old farm.
fn side(boundary: Int, open: Int) -> Text {
  "\{\"revisit_days\":\{\"boundary\":{boundary},\"building\":180,\"interior\":730},"
    + "\"sight_meters\":\{\"open\":{open},\"woods\":10,\"thicket\":10},"
    + `"closed_season":null,"grid":{"origin":{"x":0,"y":0},"cell_meters":100}}`
}

test "each change of terms is on record, for its own property alone" with scenarios {
  with_server(() => {
    (ada, wes) = (log_in("ada"), let_in("wes", "steward"))
    path = map_farm(ada, old_farm)
    fields = [1, 2].map(column => square(column, "interior", "open"))
    expect revise(ada, path, fields).status() == 201
    far = `{"sight_meters": {"open": 10000}}`
    for change in [`{"revisit_days": {"boundary": 36600}}`, far, `{"name": "Hills"}`, far] {
      expect ada.patch(path, change).status() == 200
    }

    listed = wes.get("{path}/amendments")
    expect listed.int_at("amendments.size") == 2 and listed.json_at("next") == "null"
    sides = [side(36_600, 10_000), side(36_600, 10), side(365, 10)]
    for i in 0..2 {
      expect listed.text_at("amendments.{i}.by") == "ada"
      expect listed.text_at("amendments.{i}.at").starts_with("2027-03-01T09:00")
      expect listed.json_at("amendments.{i}.after") == sides[i]
      expect listed.json_at("amendments.{i}.before") == sides[i + 1]
    }

    first = wes.get("{path}/amendments?limit=1")
    second = wes.get("{path}/amendments?limit=1&from={first.text_at("next")}")
    expect [first, second].map(page => page.json_at("amendments"))
      == [0, 1].map(i => "[" + listed.json_at("amendments.{i}") + "]")
    expect second.json_at("next") == "null"
    expect sign_up("zed").get("{path}/amendments").status() == 403

    division = divide(ada, path, [[0], [1, 2]])
    (west, east) = (parcel_path(division, 0), parcel_path(division, 1))
    kill()
    start([])
    expect wes.get("{path}/amendments").body == listed.body and count_amendments(wes, west) == 0

    fall = season("11-10", "12-10")
    expect set_season(let_in("sue", "staff"), west, fall).status() == 200
    expect [path, west, east].map(it => count_amendments(wes, it)) == [2, 1, 0]
    closed = wes.get("{west}/amendments")
    expect closed.text_at("amendments.0.by") == "sue"
    expect closed.json_at("amendments.0.before") == sides[0]
    expect closed.json_at("amendments.0.after") == sides[0].replace("null", fall)
  })
}

test "one PATCH changes the grid and every term, and the next walk goes by them" with scenarios {
  with_server(() => {
    ada = log_in("ada")
    path = map_farm(ada, two_cell_farm)
    change = `{"grid": {"cell_meters": 50}, "revisit_days": {"boundary": 30},`
      + `"sight_meters": {"open": 0}, "closed_season": {"from": "12-01", "to": "12-31"}}`
    expect ada.patch(path, change).status() == 200
    listed = ada.get("{path}/amendments")
    expect listed.int_at("amendments.size") == 1
    expect listed.json_at("amendments.0.before") == side(365, 10)
    expect listed.json_at("amendments.0.after")
      == side(30, 0)
        .replace("null", season("12-01", "12-31"))
        .replace(`"cell_meters":100`, `"cell_meters":50`)

    walk = ada.post("{path}/walks", walk_body("2026-11-12", 25, [(25, 75)]))
    expect credited(ada, walk) == [0, 1] and walk.text_at("next_visit_by") == "2026-11-30"
    expect of_cells(ada, path, "due") == "2026-12-12 2026-12-12"

    // The walk holds the grid in place, but a bad field's 400 comes before that 409.
    expect is_refused(ada.patch(path, `{"grid": {"cell_meters": 100}}`), 409, "has_history")
    both = `{"grid": {"cell_meters": 100}, "revisit_days": {"boundary": 0}}`
    expect is_bad_field(ada.patch(path, both), "revisit_days.boundary")
    expect count_amendments(ada, path) == 1
  })
}

test "a map with amendments can still be deleted" with scenarios {
  with_server(() => {
    ada = log_in("ada")
    paths = [map_farm(ada), map_farm(ada)]
    for path in paths {
      expect set_season(ada, path, season("11-10", "12-10")).status() == 200
    }

    expect ada.delete(paths[0]).status() == 204
    expect ada.get("{paths[0]}/amendments").status() == 404 and count_amendments(ada, paths[1]) == 1
  })
}

test "whatever fails, amendments that are sent at once each follow on from the last"
    with scenarios {
  with_server(() => {
    ada = log_in("ada")
    path = map_farm(ada, old_farm)
    changes = [`{"revisit_days": {"boundary": 30}}`, `{"sight_meters": {"open": 50}}`]
    clients = List.filled_by(2, i => ada.with_header("idempotency-key", "key-{i}"))
    _ = simulate(() => tasks.map_index(2, i => clients[i].patch(path, changes[i])))
    saved = ["\"boundary\":30,", "\"open\":50,"].count(it => ada.get(path).body.contains(it))
    expect count_amendments(ada, path) == saved

    for i in 0..2 { expect clients[i].patch(path, changes[i]).status() == 200 }
    listed = ada.get("{path}/amendments")
    expect listed.int_at("amendments.size") == 2
    expect listed.json_at("amendments.1.before") == side(365, 10)
    expect listed.json_at("amendments.1.after") == listed.json_at("amendments.0.before")
    expect listed.json_at("amendments.0.after") == side(30, 50)
  })
}

// ## Correcting a grid

fn is_kept_for_history(reply: Reply) -> Bool { is_refused(reply, 409, "has_history") }

test "a new map has to say where it is" with scenarios {
  with_server(() => {
    reply = post_farm(log_in("ada"), Farm { ..old_farm, grid: `{"cell_meters": 100}` })
    expect is_bad_field(reply, "grid.origin")
  })
}

// The path of each field in some JSON, through objects at any depth.
fn field_paths(tree: json.Tree) -> List<List<Text>> {
  var paths = List<List<Text>>()
  if tree is not :object(_) { return paths }
  for member in tree.root().entries() {
    first: List<Text> = [copy member.name]
    paths.push(first)
    for rest in field_paths(member.value.tree()) { paths.push(first + rest) }
  }

  paths
}

test "nothing that a new map leaves out is made up, except as README.md says" with scenarios {
  with_server(() => {
    ada = log_in("ada")
    farm = Farm { ..old_farm, closed_season: season("11-10", "12-10") }
    whole = json.parse(farm.body()).root().tree()
    paths = field_paths(whole)
    expect paths.size == 20
    for path in paths {
      var body = copy whole
      _ = body.remove_at(path.map(name => name[..]))
      (reply, field) = (ada.post("/properties", body.json()), path.join("."))
      outcome = if reply.status() == 400 { reply.text_at("field") } else { "{reply.status()}" }
      expect outcome == if field is "monitored_from" | "closed_season" { "201" } else { field }
    }
  })
}

test "a misplaced map can be moved once its visits are withdrawn" with scenarios {
  with_server(() => {
    ada = log_in("ada")
    (path, walk) =
      (map_farm(ada, old_farm), walk_body("2026-11-01", 4_900_050, [(650_050, 650_050)]))
    missed = ada.post("{path}/walks", walk)
    expect credited(ada, missed) == []

    (before, cells) = (ada.get(path).body, ada.get("{path}/cells").body)
    correction = `{"name": "Orchard", "grid": {"origin": {"x": 650000, "y": 4900000}}}`
    expect is_kept_for_history(ada.patch(path, correction))
    expect ada.get(path).body == before and count_amendments(ada, path) == 0

    expect withdraw(ada, missed).status() == 200
    moved = ada.patch(path, correction)
    grid = `{"origin":{"x":650000,"y":4900000},"cell_meters":100}`
    expect moved.text_at("name") == "Orchard" and moved.json_at("grid") == grid
    expect ada.get("{path}/cells").body == cells and is_kept_for_history(ada.delete(path))

    again = ada.post("{path}/walks", walk)
    expect credited(ada, again) == [0] and again.text_at("next_visit_by") == "2027-11-01"
    visits = ada.get("{path}/visits")
    expect visits.text_at("visits.1.id") == missed.text_at("visit.id")
    expect visits.int_at("visits.1.credited_count") == 0

    listed = ada.get("{path}/amendments")
    expect listed.int_at("amendments.size") == 1
    expect listed.json_at("amendments.0.before") == side(365, 10)
    expect listed.json_at("amendments.0.after.grid") == grid
  })
}

test "a PATCH keeps any part of the grid that it leaves out" with scenarios {
  with_server(() => {
    ada = log_in("ada")
    path = map_farm(ada, old_farm)
    for (change, grid) in [
      (`{"origin": {"y": -7}}`, `{"origin":{"x":0,"y":-7},"cell_meters":100}`),
      (`{"cell_meters": 5}`, `{"origin":{"x":0,"y":-7},"cell_meters":5}`),
      (`{}`, `{"origin":{"x":0,"y":-7},"cell_meters":5}`),
    ] {
      expect ada.patch(path, "\{\"grid\": {change}}").json_at("grid") == grid
    }

    for change in [
      "null",
      `{"origin": null}`,
      `{"cell_meters": 0}`,
      `{"origin": {"x": 20000001}}`,
    ] {
      expect ada.patch(path, "\{\"grid\": {change}}").status() == 400
    }

    expect count_amendments(ada, path) == 2
  })
}

test "a parcel's grid can't be changed, though it has no visits" with scenarios {
  with_server(() => {
    ada = log_in("ada")
    path = map_farm(ada, old_farm)
    expect revise(ada, path, [square(1, "interior", "open")]).status() == 201
    west = parcel_path(divide(ada, path, [[0], [1]]), 0)
    moved = `{"grid": {"origin": {"x": 1, "y": 0}}}`
    expect is_kept_for_history(ada.patch(west, moved))
    expect ada.patch(path, moved).text_at("error") == "divided"
    same = `{"grid": {"origin": {"x": 0, "y": 0}, "cell_meters": 100}}`
    expect ada.patch(west, same).status() == 200 and count_amendments(ada, west) == 0
  })
}

test "a visit is credited by the grid that stands when it's saved" with scenarios {
  with_server(() => {
    ada = log_in("ada")
    (path, on_foot) = (map_farm(ada), each(false, true))
    replies = simulate(only: [], () => tasks.map_index(2, i => {
      if i == 0 { return ada.patch(path, `{"grid": {"origin": {"x": 100}}}`) }
      if on_foot {
        walk_to(ada, path, "2027-03-01", 2)
      } else {
        photograph(ada, path, "2027-03-01", 200, 300)
      }
    }))

    // Once the map has moved, that ground is a cell that needs a visit on foot.
    outcome = (replies[0].status(), credited(ada, replies[1]))
    moved: List<Int> = if on_foot { [1] } else { [] }
    expect outcome == (409, [2]) or outcome == (200, moved)
  })
}

// ## Running out of room

// test/memory.stet fills the built server, and tries what has to go on working.
test "a full server refuses new data and saves none of it, but answers a repeat" with scenarios {
  with_server(() => {
    ada = log_in("ada")
    (path, retrying) = (map_farm(ada), ada.with_header("idempotency-key", "k"))
    walk = walk_to(retrying, path, "2027-02-20", 0)
    before = (ada.get("/properties").body, ada.get("{path}/visits").body, roles(ada))

    runtime.simulate_memory_shortage(true)
    for reply in [
      anonymous().post("/join", "name=zed&password=zed+password", :form),
      post_farm(ada),
      ada.patch(path, `{"revisit_days": {"boundary": 365}}`),
      walk_to(ada, path, "2027-03-01", 1),
      photograph(ada, path, "2027-03-01", 0, 400),
      revise(ada, path, [], [3]),
      divide(ada, path, [[0], [1, 2, 3]]),
    ] {
      expect is_refused(reply, 507, "full")
    }

    expect walk_to(retrying, path, "2027-02-20", 0).body == walk.body
    runtime.simulate_memory_shortage(false)
    expect (ada.get("/properties").body, ada.get("{path}/visits").body, roles(ada)) == before
  })
}

// ## Every route

// Everyone who is let in shares everything, so a "customer" here is only a set of roles.
fn set_up_people(name: Str) -> Customer {
  (staff, steward) = (let_in("{name}-staff", "staff"), let_in("{name}-steward", "steward"))
  var admin = let_in("{name}-admin", "admin"), waiting = sign_up("{name}-waiting")
  passwords =
    json.object().put("old_password", "{name}-spare password").put("new_password", "a better one")
  expect sign_up("{name}-spare").post("/password", passwords.finish()).status() == 200

  // This leaves the password as it was, so the search can send it again.
  same = "{name}-waiting password"
  renewal = waiting.post(
    "/password",
    json.object().put("old_password", same).put("new_password", same).finish(),
  )
  expect renewal.status() == 200
  waiting = waiting.with_login(renewal)

  path = map_farm(staff)
  expect withdraw(staff, walk_to(steward, path, "2027-02-01", 0)).status() == 200
  expect photograph(steward, path, "2027-02-02", 0, 400).status() == 201
  parcel = parcel_path(divide(staff, path, [[0, 1], [2, 3]]), 0)
  expect steward.get("{parcel}/cells/0/0").status() == 200
  expect staff.patch(parcel, `{"owner": "Kim"}`).status() == 200
  expect set_season(staff, parcel, season("12-20", "03-31")).status() == 200
  expect count_amendments(steward, parcel) == 1
  added = [
    square(-1, "building", "open"),
    square(-2, "boundary", "thicket"),
    square(-3, "interior", "woods", needs_foot: false),
  ]

  revision = revise(staff, parcel, added, [1]).text_at("revision.id")
  expect steward.get("/revisions/{revision}").status() == 200
  misplaced = map_farm(staff)
  expect staff.patch(misplaced, `{"grid": {"origin": {"x": 100}}}`).status() == 200
  expect staff.delete(misplaced).status() == 204
  former = let_in("{name}-former", "admin")
  expect set_role(log_in("ada"), "{name}-former", "waiting").status() == 200
  Customer {
    people: [admin, staff, steward, waiting, former],
    refused: [
      (former, "/* except /join /login /logout /password /healthz"),
      (waiting, "/* except /join /login /logout /password /healthz"),
      (steward, "/members/*"),
      (
        steward,
        "POST PUT PATCH DELETE /properties/* except /properties/:id/walks /properties/:id/flights",
      ),
      (steward, "POST /visits/*"),
    ],
  }
}

test "each route refuses the roles that it isn't for" with scenarios {
  set_time_limit(5m)
  access_test.run(with_server, set_up_people, [:shared("/*")])
}

test "no sequence of requests breaks a rule" (seed: request_search.Seed) with scenarios {
  set_time_limit(5m)
  request_search.run(with_server, seed, set_up_people)
}
