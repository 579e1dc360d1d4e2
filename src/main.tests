// The scenes that try every route at once. Those for each subject are in src/scenes/.
import json
import runtime
import server/access_test { Customer }
import server/request_search
import server/scenarios { anonymous }
import ./scenes/helpers {
  count_amendments, divide, is_refused, let_in, log_in, map_farm, parcel_path, photograph,
  post_farm, revise, roles, season, set_role, set_season, sign_up, square, walk_to, with_server,
  withdraw,
}

// ## Running out of room

// test/memory.stet fills the built server, and tries what has to go on working.
test "a full server refuses new data and saves none of it, but answers a repeat" with scenarios {
  with_server(() => {
    ada = log_in("ada")
    (path, retrying) = (map_farm(ada), ada.with_header("idempotency-key", "k"))
    walk = walk_to(retrying, path, "2027-02-20", 0)
    before = (ada.get("/properties").body, ada.get("{path}/visits").body, roles(ada))

    runtime.simulate_memory_shortage(true)
    for reply in [
      anonymous().post("/join", "name=zed&password=zed+password", :form),
      post_farm(ada),
      ada.patch(path, `{"revisit_days": {"boundary": 365}}`),
      walk_to(ada, path, "2027-03-01", 1),
      photograph(ada, path, "2027-03-01", 0, 400),
      revise(ada, path, [], [3]),
      divide(ada, path, [[0], [1, 2, 3]]),
    ] {
      expect is_refused(reply, 507, "full")
    }

    expect walk_to(retrying, path, "2027-02-20", 0).body == walk.body
    runtime.simulate_memory_shortage(false)
    expect (ada.get("/properties").body, ada.get("{path}/visits").body, roles(ada)) == before
  })
}

// ## Every route

// Everyone who is let in shares everything, so a "customer" here is only a set of roles.
fn set_up_people(name: Str) -> Customer {
  (staff, steward) = (let_in("{name}-staff", "staff"), let_in("{name}-steward", "steward"))
  var admin = let_in("{name}-admin", "admin"), waiting = sign_up("{name}-waiting")
  passwords =
    json.object().put("old_password", "{name}-spare password").put("new_password", "a better one")
  expect sign_up("{name}-spare").post("/password", passwords.finish()).status() == 200

  // This leaves the password as it was, so the search can send it again.
  same = "{name}-waiting password"
  renewal = waiting.post(
    "/password",
    json.object().put("old_password", same).put("new_password", same).finish(),
  )
  expect renewal.status() == 200
  waiting = waiting.with_login(renewal)

  path = map_farm(staff)
  expect withdraw(staff, walk_to(steward, path, "2027-02-01", 0)).status() == 200
  expect photograph(steward, path, "2027-02-02", 0, 400).status() == 201
  parcel = parcel_path(divide(staff, path, [[0, 1], [2, 3]]), 0)
  expect steward.get("{parcel}/cells/0/0").status() == 200
  expect staff.patch(parcel, `{"owner": "Kim"}`).status() == 200
  expect set_season(staff, parcel, season("12-20", "03-31")).status() == 200
  expect count_amendments(steward, parcel) == 1
  added = [
    square(-1, "building", "open"),
    square(-2, "boundary", "thicket"),
    square(-3, "interior", "woods", needs_foot: false),
  ]

  revision = revise(staff, parcel, added, [1]).text_at("revision.id")
  expect steward.get("/revisions/{revision}").status() == 200
  misplaced = map_farm(staff)
  expect staff.patch(misplaced, `{"grid": {"origin": {"x": 100}}}`).status() == 200
  expect staff.delete(misplaced).status() == 204
  former = let_in("{name}-former", "admin")
  expect set_role(log_in("ada"), "{name}-former", "waiting").status() == 200
  Customer {
    people: [admin, staff, steward, waiting, former],
    refused: [
      (former, "/* except /join /login /logout /password /healthz"),
      (waiting, "/* except /join /login /logout /password /healthz"),
      (steward, "/members/*"),
      (
        steward,
        "POST PUT PATCH DELETE /properties/* except /properties/:id/walks /properties/:id/flights",
      ),
      (steward, "POST /visits/*"),
    ],
  }
}

test "each route refuses the roles that it isn't for" with scenarios {
  set_time_limit(5m)
  access_test.run(with_server, set_up_people, [:shared("/*")])
}

test "no sequence of requests breaks a rule" (seed: request_search.Seed) with scenarios {
  set_time_limit(5m)
  request_search.run(with_server, seed, set_up_people)
}
