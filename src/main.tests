// Starts the real server on a simulated network, disk and clock, and tries every route at once. The
// tests of each subject are in src/scenes.
import server/access_test { Customer }
import server/request_search
import server/scenarios { TestClient, anonymous, as_user }
import ./scenes/helpers {
  accept, add_person, add_tickets, change_password, log_in_admin, push_back, refresh,
  refresh_failed, reject, submit, undo,
}

pub fn with_server(scenario: fn()) {
  scenarios.run(main, settings: ["ADMIN_NAME=root", "ADMIN_PASSWORD=a long password"], scenario)
}

// Starts the server on data that an earlier release saved. A test can't check a password that the
// real program hashed, so this adds another admin.
pub fn with_data(journal: [u8], scenario: fn(TestClient)) {
  settings: List<Str> = ["ADMIN_NAME=mia", "ADMIN_PASSWORD=mia password"]
  scenarios.run(main, settings: settings, files: [("data/state.1", journal)], () => {
    login = anonymous().post("/login", "name=mia&password=mia+password", :form)
    scenario(as_user("mia").with_login(login))
  })
}

// Gives the next two tests a person in each role, and a request that works for each route.
fn set_up_team(name: Str) -> Customer {
  root = log_in_admin()
  manager = add_person(root, "{name}-manager", :manager).client
  analyst = add_person(root, "{name}-analyst", :analyst).client
  joined = add_person(root, "{name}-guest", :guest).client
  password = "{name}-guest password"
  guest = joined.with_login(change_password(joined, password, password))
  ids = add_tickets(manager, name)
  edits = List.filled_by(3, _ => push_back(analyst, name))
  changes = `{"values":{"priority":2,"title":"Scanner"}}`
  expect analyst.patch("/tables/{name}/records/{ids[0]}", changes).status() == 200
  for id in edits[..2] { expect accept(manager, id).status() == 200 }
  expect refresh(analyst, edits[0]).status() == 201
  expect refresh_failed(analyst, edits[0]).status() == 201
  expect undo(analyst, edits[0]).status() == 201
  expect submit(analyst, "true", [("title", "status"), ("status", "title")], name).status() == 201
  expect reject(analyst, push_back(analyst, name)).status() == 200
  pair = `{"records":[{"title":"Chair"},{"title":"Lamp"}]}`
  expect analyst.post("/tables/{name}/records", pair).status() == 201
  Customer {
    people: [root, manager, analyst],
    refused: [
      (guest, "/* except /join /login /logout /password /healthz"),
      (analyst, "POST /tables"),
      (analyst, "POST /edits/:id/accept"),
      (analyst, "DELETE /edits/:id"),
      (analyst, "/members/*"),
      (manager, "/members/*"),
    ],
  }
}

test "each route refuses the roles that may not use it" with scenarios {
  set_time_limit(5m)
  access_test.run(with_server, set_up_team, [:shared("/*")])
}

// This sends thousands of generated requests, and fails if one breaks a rule in src/rules, causes
// a panic or gets a 500.
test "no sequence of requests breaks a rule" (seed: request_search.Seed) with scenarios {
  request_search.run(with_server, seed, set_up_team)
}
