// Joining, logging in, roles and the head admin.
import json
import tasks
import server/scenarios { Reply, anonymous, power_loss, start }
import server/two_worlds
import ../access { Role }
import ./helpers {
  Farm, divide, is_refused, let_in, log_in, map_farm, member_id, of_cells, photograph, post_farm,
  revise, roles, season, set_role, set_season, sign_up, square, walk_to, with_server, withdraw,
}

test "someone sees a property only while staff let them in" with scenarios {
  with_server(() => {
    (sue, zed) = (let_in("sue", "staff"), sign_up("zed"))
    path = map_farm(sue)
    expect anonymous().get(path).status() == 401 and zed.get(path).status() == 403
    expect sue.get("/members").text_at("members.2.role") == "waiting"

    expect set_role(sue, "zed", "steward").status() == 200
    expect zed.get(path).text_at("name") == "Hill Farm"
    expect post_farm(zed).status() == 403
    expect set_role(zed, "zed", "staff").status() == 403

    expect set_role(sue, "zed", "waiting").status() == 200
    expect zed.get(path).status() == 403
  })
}

test "staff can't promote anyone past themselves, or demote a peer or the admin" with scenarios {
  with_server(() => {
    (sue, _, _) = (let_in("sue", "staff"), let_in("sam", "staff"), sign_up("zed"))
    expect set_role(sue, "zed", "admin").status() == 403
    expect set_role(sue, each("sam", "ada"), "waiting").status() == 403
    expect set_role(log_in("ada"), "sam", "waiting").status() == 200
  })
}

test "a steward who is shut out during a report has it saved or refused" with scenarios {
  with_server(() => {
    (ada, wes) = (log_in("ada"), let_in("wes", "steward"))
    (path, role_path) = (map_farm(ada), "/members/{member_id("wes")}/role")
    replies = simulate(only: [], () => tasks.map_index(2, i => {
      if i == 0 {
        walk_to(wes, path, "2027-03-01", 0)
      } else {
        ada.put(role_path, `{"role": "waiting"}`)
      }
    }))

    expect replies[1].status() == 200
    outcome = (replies[0].status(), of_cells(ada, path, "last_seen"))
    expect outcome == (201, "2027-03-01 null null null") or outcome == (403, "null null null null")
  })
}

test "someone who isn't let in can't tell what's been mapped, visited or divided" with scenarios {
  set_time_limit(5m)
  two_worlds.run(with_server, worlds => {
    (ada, zed, wes) = (log_in("ada"), sign_up("zed"), let_in("wes", "steward"))
    path = map_farm(ada)
    expect walk_to(wes, path, "2027-02-01", 0).status() == 201
    expect set_role(ada, "wes", "waiting").status() == 200
    outsiders = [zed, wes, anonymous()]
    _ = worlds.secretly(owner: ada, outsiders, () => {
      _ = post_farm(ada, Farm { name: "Hidden Acres" })
      _ = walk_to(ada, path, "2027-03-01", 3)
      _ = set_season(ada, path, season("11-10", "12-10"))
      _ = revise(ada, path, [square(4, "building", "open")])
      divide(ada, path, [[0], [1, 2, 3, 4]])
    })

    for outsider in outsiders {
      _ = photograph(outsider, path, "2027-03-01", 0, 400)
      _ = revise(outsider, path, [], [4])
    }
  })
}

test "a new password replaces the old one" with scenarios {
  with_server(() => {
    change = `{"old_password": "ada password", "new_password": "a better one"}`
    expect log_in("ada").post("/password", change).status() == 200
    expect anonymous().post("/login", "name=ada&password=ada+password", :form).status() == 401
    expect anonymous().post("/login", "name=ada&password=a+better+one", :form).status() == 200
  })
}

test "a session ends at a new password or a logout, but not at a wrong guess" with scenarios {
  with_server(() => {
    (phone, laptop) = (log_in("ada"), log_in("ada"))
    change = `{"old_password": "ada password", "new_password": "a better one"}`
    expect laptop.post("/password", change.replace("ada ", "wrong ")).status() == 403
    expect phone.get("/properties").status() == 200

    renewed = laptop.with_login(laptop.post("/password", change))
    expect phone.get("/properties").status() == 401 and renewed.get("/properties").status() == 200
    expect renewed.post("/logout", "").status() == 204
    expect renewed.get("/properties").status() == 401
  })
}

// ## The head admin

fn restart_as(name: Str) {
  start(["ADMIN_NAME={name}", "ADMIN_PASSWORD={name} password"])
}

test "the head admin is the admin who was named at the latest start" with scenarios {
  with_server(() => {
    (ada, _, _) = (log_in("ada"), let_in("bo", "admin"), let_in("sue", "staff"))
    expect roles(ada) == "ada admin*, bo admin, sue staff"
    restart_as("bo")
    expect roles(ada) == "ada admin, bo admin*, sue staff"
    restart_as("dee")
    expect roles(ada) == "ada admin, bo admin, sue staff, dee admin*"

    // An admin from before needs no password.
    start(["ADMIN_NAME=ada", "ADMIN_PASSWORD="])
    expect roles(ada) == "ada admin*, bo admin, sue staff, dee admin"
  })
}

test "the head admin's name is matched as at a login" with scenarios {
  with_server(() => {
    (ada, _) = (log_in("ada"), let_in("zoë", "admin"))
    for (name, matches) in [
      ("ZOË", true),
      (" zoë\t", true),
      ("zoe\u{308}", true),
      ("zoe", false),
      ("zoë\u{a0}", false),
    ] {
      login = json.object().put("name", name).put("password", "zoë password").finish()
      expect anonymous().post("/login", login).status() == if matches { 200 } else { 401 }
      start(["ADMIN_NAME={name}", "ADMIN_PASSWORD="])
      expect roles(ada) == "ada admin, zoë admin" + if matches { "*" } else { "" }
    }
  })
}

test "someone who is made an admin after the start isn't head until the next" with scenarios {
  with_server(() => {
    ada = log_in("ada")
    role = each("nobody", "waiting", "steward", "staff")
    if role != "nobody" { _ = let_in("bo", role) }
    start(["ADMIN_NAME=bo", "ADMIN_PASSWORD="])
    if role == "nobody" { _ = sign_up("bo") }
    expect not roles(ada).contains("*")

    expect set_role(ada, "bo", "admin").status() == 200
    expect roles(ada) == "ada admin, bo admin"
    start([])
    expect roles(ada) == "ada admin, bo admin*"
  })
}

fn is_outranked(reply: Reply) -> Bool { is_refused(reply, 403, "outranked") }

test "a trust shuts out an admin, and its head admin changes from start to start" with scenarios {
  with_server(() => {
    (ada, bo, cy) = (log_in("ada"), let_in("bo", "admin"), let_in("cy", "admin"))
    _ = let_in("sam", "steward")
    path = map_farm(bo)
    expect walk_to(bo, path, "2027-02-20", 0).status() == 201
    expect roles(ada) == "ada admin*, bo admin, cy admin, sam steward"

    expect is_outranked(set_role(bo, "cy", "waiting"))
    expect is_outranked(set_role(bo, "ada", "waiting"))
    expect is_outranked(set_role(bo, "bo", "staff"))
    expect is_outranked(set_role(ada, "ada", "staff"))
    expect roles(ada) == "ada admin*, bo admin, cy admin, sam steward"

    shut_out = set_role(ada, "bo", "waiting")
    expect shut_out.status() == 200
    expect shut_out.body == "\{\"id\":\"{member_id("bo")}\",\"name\":\"bo\",\"role\":\"waiting\"}"
    expect bo.get("/properties").status() == 403 and bo.get("/members").status() == 403
    expect post_farm(bo).status() == 403
    expect ada.get("{path}/visits").text_at("visits.0.steward") == "bo"
    expect of_cells(ada, path, "last_seen") == "2027-02-20 null null null"

    restart_as("bo")
    expect roles(ada) == "ada admin, bo waiting, cy admin, sam steward"
    expect is_outranked(set_role(ada, "cy", "staff"))
    expect set_role(ada, "bo", "admin").status() == 200
    expect is_outranked(set_role(bo, "ada", "waiting"))
    expect roles(ada) == "ada admin, bo admin, cy admin, sam steward"

    restart_as("CY")
    expect roles(log_in("cy")) == "ada admin, bo admin, cy admin*, sam steward"
    expect anonymous().post("/login", "name=cy&password=CY+password", :form).status() == 401
    expect is_outranked(set_role(ada, "bo", "staff"))
    expect set_role(cy, "ada", "steward").status() == 200
    expect ada.get("/properties").status() == 200 and post_farm(ada).status() == 403

    restart_as("dee")
    dee = log_in("dee")
    expect roles(dee) == "ada steward, bo admin, cy admin, sam steward, dee admin*"
    for name in ["cy", "bo"] { expect set_role(dee, name, "waiting").status() == 200 }

    // A scene can only empty a variable, so test/largest.stet starts without them.
    start(["ADMIN_NAME=", "ADMIN_PASSWORD="])
    expect roles(dee) == "ada steward, bo waiting, cy waiting, sam steward, dee admin"
  })
}

test "who may give each role to whom" with scenarios {
  with_server(() => {
    (given, ada) = (each(Role.all), log_in("ada"))
    for role in Role.all {
      (actor, name) = (let_in(role.name, role.name), "other-{role.name}")
      _ = sign_up(name)
      for was in Role.all {
        expect set_role(ada, name, was.name).text_at("role") == was.name
        reply = set_role(actor, name, given.name)
        is_allowed = role.level >= 2 and was.level < role.level and given.level <= role.level
        refusal = if role.level >= 2 { "outranked" } else { "forbidden" }
        expect reply.status() == if is_allowed { 200 } else { 403 }
        expect is_allowed or reply.text_at("error") == refusal
        expect roles(ada).ends_with("{name} {if is_allowed { given.name } else { was.name }}")
        for untouchable in [role.name, "ada"] {
          expect set_role(actor, untouchable, given.name).text_at("error") == refusal
        }
      }

      expect set_role(ada, name, given.name).text_at("role") == given.name
    }

    expect is_outranked(set_role(ada, "ada", given.name))
    expect ada.put("/members/nobody/role", `{"role": "waiting"}`).status() == 404
    expect roles(ada).starts_with("ada admin*,")
  })
}

test "someone who is shut out stays out, whatever they retry and whoever a start names"
    with scenarios {
  with_server(() => {
    (ada, bo) = (log_in("ada"), let_in("bo", each("steward", "staff", "admin")))
    (path, retrying) = (map_farm(ada), bo.with_header("idempotency-key", "k"))
    walk = walk_to(retrying, path, "2027-02-20", 0)
    expect walk.status() == 201 and set_role(ada, "bo", "waiting").status() == 200
    before = (ada.get(path).body, ada.get("{path}/visits").body)

    for name in ["ada", "bo", " BO ", ""] {
      for client in [bo, retrying, log_in("bo")] {
        for reply in [
          client.get(path),
          client.get("/visits/{walk.text_at("visit.id")}"),
          walk_to(client, path, "2027-02-20", 0),
          client.patch(path, `{"owner": "Bo"}`),
          withdraw(client, walk),
          set_role(client, "bo", "admin"),
        ] {
          expect reply.status() == 403
        }
      }

      power_loss()
      restart_as(name)
      expect roles(ada).replace("*", "") == "ada admin, bo waiting" and bo.get(path).status() == 403
    }

    expect (ada.get(path).body, ada.get("{path}/visits").body) == before
  })
}

test "a head admin who has left is shut out by the next, and their work stays on record"
    with scenarios {
  with_server(() => {
    ada = log_in("ada")
    path = map_farm(ada)
    expect withdraw(ada, walk_to(ada, path, "2027-02-20", 0)).status() == 200
    restart_as("dee")
    dee = log_in("dee")
    expect set_role(dee, "ada", "waiting").status() == 200

    restart_as("ada")  // As when the old settings come back by mistake.
    expect roles(dee) == "ada waiting, dee admin" and ada.get(path).status() == 403
    listed = dee.get("{path}/visits")
    expect listed.text_at("visits.0.steward") == "ada"
    expect listed.text_at("visits.0.withdrawal.by") == "ada"
  })
}

test "an admin who fights being shut out gets nothing saved afterward" with scenarios {
  with_server(() => {
    (ada, bo, _) = (log_in("ada"), let_in("bo", "admin"), sign_up("pal"))
    path = map_farm(ada)
    paths = ["ada", "bo", "pal"].map(name => "/members/{member_id(name)}/role")
    views = simulate(only: [], () => tasks.map_index(5, i => {
      match i {
        0 => {
          expect ada.put(paths[1], `{"role": "waiting"}`).status() == 200
          return (roles(ada), ada.get(path).text_at("owner"))
        }
        1 => expect bo.put(paths[0], `{"role": "waiting"}`).status() == 403
        2 => expect bo.put(paths[1], `{"role": "admin"}`).status() == 403
        3 => expect bo.put(paths[2], `{"role": "admin"}`).status() is 200 | 403
        else => expect bo.patch(path, `{"owner": "Bo"}`).status() is 200 | 403
      }

      ("", "")
    }))

    // What the head admin saw just after shutting them out is final.
    expect views[0] == (roles(ada), ada.get(path).text_at("owner"))
    expect roles(ada).starts_with("ada admin*, bo waiting,")
  })
}

test "whatever fails, an admin who was reported as shut out stays so" with scenarios {
  with_server(() => {
    (ada, bo) = (log_in("ada"), let_in("bo", "admin"))
    path = "/members/{member_id("bo")}/role"
    reply = simulate(() => ada.put(path, `{"role": "waiting"}`))
    outcome = (roles(ada), bo.get("/properties").status())
    expect outcome == ("ada admin*, bo waiting", 403)
      or (outcome == ("ada admin*, bo admin", 200) and reply.end is not :status(200))
  })
}
