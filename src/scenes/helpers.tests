// What the scenes share. Each runs the real server on a simulated network, disk and clock, from
// 2027-03-01.
import json { Json }
import server/scenarios { Reply, TestClient, anonymous, as_user }
import ../main

// ## The server and its people

pub fn with_server(scenario: fn()) {
  scenarios.run(main.main, settings: ["ADMIN_NAME=ada", "ADMIN_PASSWORD=ada password"], scenario)
}

pub fn sign_up(name: Str) -> TestClient {
  as_user(name).with_login(anonymous().post("/join", "name={name}&password={name}+password", :form))
}

pub fn log_in(name: Str) -> TestClient {
  as_user(name)
    .with_login(anonymous().post("/login", "name={name}&password={name}+password", :form))
}

pub fn member_id(name: Str) -> Text {
  anonymous().post("/login", "name={name}&password={name}+password", :form).text_at("id")
}

pub fn set_role(by: TestClient, name: Str, role: Str) -> Reply {
  by.put("/members/{member_id(name)}/role", json.object().put("role", role).finish())
}

pub fn let_in(name: Str, role: Str) -> TestClient {
  client = sign_up(name)
  expect set_role(log_in("ada"), name, role).status() == 200
  client
}

// ## Farms

// A cell in row 0, which leaves out `needs_foot` unless it's false.
pub fn square(column: Int, feature: Str, terrain: Str, needs_foot: Bool = true) -> Text {
  given = json.object()
    .put("column", column)
    .put("row", 0)
    .put("feature", feature)
    .put("terrain", terrain)
  if needs_foot { given.finish() } else { given.put("needs_foot", false).finish() }
}

pub fn season(from: Str, to: Str) -> Text { json.object().put("from", from).put("to", to).finish() }

// A request to map a property. Its parts are JSON text, so that a test can send a bad one. Unless a
// test says otherwise, it has one row of 100 m cells, with centers at x = 50, 150, 250 and 350, and
// only the third will accept a photograph.
pub data Farm {
  name: Text = "Hill Farm",
  monitored_from: Text? = "2027-01-01",
  grid: Text = `{"origin": {"x": 0, "y": 0}, "cell_meters": 100}`,
  revisit_days: Text = `{"boundary": 30, "building": 90, "interior": 50}`,
  sight_meters: Text = `{"open": 100, "woods": 30, "thicket": 10}`,
  closed_season: Text? = none,
  cells: List<Text> = [
    square(0, "boundary", "open"),
    square(1, "building", "open"),
    square(2, "interior", "woods", needs_foot: false),
    square(3, "boundary", "thicket"),
  ],
}

// A farm with long intervals and short sight. Its one cell has been overdue for years.
pub const old_farm = Farm {
  monitored_from: "2020-01-01",
  revisit_days: `{"boundary": 365, "building": 180, "interior": 730}`,
  sight_meters: `{"open": 10, "woods": 10, "thicket": 10}`,
  cells: [square(0, "boundary", "open")],
}

pub const two_cell_farm = Farm {
  ..old_farm,
  cells: old_farm.cells + [square(1, "boundary", "open")],
}

pub fn Farm.body(self) -> Text {
  var body = json.object()
    .put("name", @name)
    .put("owner", "The Hills")
    .raw("grid", @grid)
    .raw("revisit_days", @revisit_days)
    .raw("sight_meters", @sight_meters)
  if @monitored_from is some(since) { body = body.put("monitored_from", since) }
  if @closed_season is some(closed) { body = body.raw("closed_season", closed) }
  body.raw_list("cells", @cells).finish()
}

pub fn post_farm(client: TestClient, farm: Farm = Farm {}) -> Reply {
  client.post("/properties", farm.body())
}

pub fn path_of(property: Reply) -> Text { "/properties/" + property.text_at("id") }

// Returns the new property's path.
pub fn map_farm(staff: TestClient, farm: Farm = Farm {}) -> Text { path_of(post_farm(staff, farm)) }

// ## Other requests

// Each route runs due east or west, from one x to another, at the given y.
pub fn walk_body(date: Str, y: Int, routes: [(Int, Int)]) -> Text {
  lines = routes.map(((from, to)) => "[\{\"x\": {from}, \"y\": {y}}, \{\"x\": {to}, \"y\": {y}}]")
  "\{\"date\": \"{date}\", \"routes\": [{lines.join(", ")}]}"
}

// Stands 5 m from one cell's center, which is just out of sight of its neighbors.
pub fn walk_to(client: TestClient, path: Str, date: Str, column: Int) -> Reply {
  x = 100 * column + 50
  client.post("{path}/walks", walk_body(date, 45, [(x, x)]))
}

pub fn photograph(client: TestClient, path: Str, date: Str, west: Int, east: Int) -> Reply {
  photo = "\{\"west\": {west}, \"south\": 0, \"east\": {east}, \"north\": 100}"
  client.post("{path}/flights", "\{\"date\": \"{date}\", \"photographs\": [{photo}]}")
}

pub fn withdraw(client: TestClient, recorded: Reply) -> Reply {
  client.post("/visits/{recorded.text_at("visit.id")}/withdrawal", `{"reason": "wrong farm"}`)
}

// Leaves out whichever of `cells`, `release` and `monitored_from` are empty.
pub fn revise(
  client: TestClient,
  path: Str,
  cells: [Text],
  release: [Int] = [],
  since: Str = "",
) -> Reply {
  var body = "\{\"reason\": \"a new survey\""
  if not cells.is_empty() { body.add(", \"cells\": [{cells.join(", ")}]") }
  if not release.is_empty() {
    spots = release.map(column => "\{\"column\": {column}, \"row\": 0}")
    body.add(", \"release\": [{spots.join(", ")}]")
  }

  if since != "" { body.add(", \"monitored_from\": \"{since}\"") }
  client.post("{path}/revisions", body + "}")
}

pub fn set_season(client: TestClient, path: Str, closed: Str) -> Reply {
  client.patch(path, "\{\"closed_season\": {closed}}")
}

// Each share lists the columns of one parcel.
pub fn divide(client: TestClient, path: Str, shares: [List<Int>]) -> Reply {
  parcels = shares.map(columns => {
    spots = columns.map(column => "\{\"column\": {column}, \"row\": 0}")
    "\{\"name\": \"Lot\", \"owner\": \"Heir {columns}\", \"cells\": [{spots.join(", ")}]}"
  })

  client.post("{path}/division", "\{\"parcels\": [{parcels.join(", ")}]}")
}

pub fn parcel_path(division: Reply, i: Int) -> Text {
  "/properties/" + division.text_at("parcels.{i}.id")
}

// ## Reading replies

pub fn is_bad_field(reply: Reply, field: Str) -> Bool {
  reply.status() == 400 and reply.text_at("field") == field
}

pub fn is_refused(reply: Reply, status: Int, code: Str) -> Bool {
  reply.status() == status and reply.text_at("error") == code
}

pub fn items_of<T: Json + Owned>(reply: Reply, field: Str) -> List<T> {
  json.decode<List<T>>(reply.json_at(field)) catch e { panic("{e}") }
}

// Lists one field of each of a property's cells, with spaces between them.
pub fn of_cells(client: TestClient, path: Str, field: Str) -> Text {
  reply = client.get("{path}/cells")
  values = List.filled_by(reply.int_at("cells.size"), i => reply.json_at("cells.{i}.{field}"))
  values.join(" ").replace(`"`, "")
}

// A cell's `monitored_from`, `last_seen` and `due`.
pub fn dates_of(client: TestClient, path: Str, column: Int) -> Text {
  reply = client.get("{path}/cells/{column}/0")
  dates = ["monitored_from", "last_seen", "due"].map(field => reply.json_at("cell.{field}"))
  dates.join(" ").replace(`"`, "")
}

pub fn credited(client: TestClient, recorded: Reply) -> List<Int> {
  saved = client.get("/visits/{recorded.text_at("visit.id")}")
  List.filled_by(saved.int_at("credited.size"), i => saved.int_at("credited.{i}.column")).sorted()
}

pub fn visit_dates(client: TestClient, path: Str) -> Text {
  reply = client.get(path)
  List.filled_by(reply.int_at("visits.size"), i => reply.text_at("visits.{i}.date")).join(" ")
}

pub fn count_amendments(client: TestClient, path: Str) -> Int {
  client.get("{path}/amendments").int_at("amendments.size")
}

data SentMember is Json { name: Text, role: Text, head: Bool }

// Lists each member's name and role in the order that they joined, with a * after the head admin.
pub fn roles(staff: TestClient) -> Text {
  listed = items_of<SentMember>(staff.get("/members"), "members")
  listed.map(it => "{it.name} {it.role}" + if it.head { "*" } else { "" }).join(", ")
}
