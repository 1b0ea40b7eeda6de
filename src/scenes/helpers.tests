// What the scenes in this folder share. Each runs the real server on a simulated network, disk and
// clock, and talks to it as a client would.
import json { Json }
import server/scenarios { Reply, TestClient, anonymous, as_user, kill, start }
import ../access { Role }
import ../main { with_server }

// The server, and its replies.

pub fn crash_and_restart() {
  kill()
  start([])
}

pub fn is_refused(reply: Reply, status: Int, code: Str) -> Bool {
  reply.status() == status and reply.text_at("error") == code
}

// What each item of a page has at that path.
pub fn listed(page: Reply, path: Str) -> List<Text> {
  List.filled_by(page.int_at("items.size"), at => page.text_at("items.{at}.{path}"))
}

// Members.

pub fn log_in(name: Str, password: Str) -> Reply {
  anonymous().post("/login", json.object().put("name", name).put("password", password).finish())
}

pub fn log_in_admin() -> TestClient {
  as_user("root")
    .with_login(anonymous().post("/login", "name=root&password=a+long+password", :form))
}

pub fn change_password(client: TestClient, old_password: Str, new_password: Str) -> Reply {
  body = json.object().put("old_password", old_password).put("new_password", new_password)
  client.post("/password", body.finish())
}

pub fn set_role(client: TestClient, id: Str, role: Role) -> Reply {
  client.put("/members/{id}/role", json.object().put("role", role.name).finish())
}

pub data Person { client: TestClient, id: Text }

pub fn add_person(admin: TestClient, name: Str, role: Role) -> Person {
  joined = anonymous().post("/join", "name={name}&password={name}+password", :form)
  id = joined.text_at("id")
  expect set_role(admin, id, role).status() == 204
  Person { client: as_user(name).with_login(joined), id }
}

// Runs a scenario with Ann, who is an analyst, and Mia, who is a manager.
pub fn with_team(scenario: fn(TestClient, TestClient)) {
  with_server(() => {
    root = log_in_admin()
    scenario(add_person(root, "ann", :analyst).client, add_person(root, "mia", :manager).client)
  })
}

// Runs a scenario with Root and Ann, who are the only admins.
pub fn with_two_admins(scenario: fn(Person, Person)) {
  with_server(() => {
    root = log_in_admin()
    id = root.get("/members").text_at("items.0.id")
    scenario(Person { client: root, id }, add_person(root, "ann", :admin))
  })
}

// Tickets.

pub const tickets =
  `{"name":"tickets","fields":{"title":"text","status":"text","priority":"number","due":"date"}}`

const four_tickets = """
  \{"records": [
    \{"title": "Printer", "status": "open", "priority": 1, "due": "2027-03-10"},
    \{"title": "Laptop", "status": "open", "priority": 3, "due": "2027-03-30"},
    \{"title": "Badge", "status": "closed", "priority": 2, "due": "2027-03-01"},
    \{"title": "Desk", "status": "open", "due": "2027-04-01"}
  ]}
  """

// Makes the table, and returns the ids of Printer, Laptop, Badge and Desk.
pub fn add_tickets(manager: TestClient, table_name: Str = "tickets") -> List<Text> {
  expect manager.post("/tables", tickets.replace("tickets", table_name)).status() == 201
  added = manager.post("/tables/{table_name}/records", four_tickets)
  List.filled_by(4, index => added.text_at("ids.{index}"))
}

data OpenTicket is Json { status: Text = "open", priority: Int?, due: Text = "2027-03-10" }

// Makes the table with a ticket for each priority, and returns their ids.
pub fn add_open_tickets(manager: TestClient, priorities: [Int?]) -> List<Text> {
  expect manager.post("/tables", tickets).status() == 201
  records = priorities.map(priority => OpenTicket { priority })
  added = manager.post("/tables/tickets/records", json.object().put("records", records).finish())
  List.filled_by(priorities.size, at => added.text_at("ids.{at}"))
}

pub fn change(client: TestClient, id: Str, values: Str) -> Reply {
  client.patch("/tables/tickets/records/{id}", "\{\"values\":{values}}")
}

pub fn ticket(client: TestClient, id: Str) -> Text {
  client.get("/tables/tickets/records/{id}").json_at("values")
}

// Each ticket's values in those fields, with a space between them.
pub fn values_of(client: TestClient, fields: [Text]) -> List<Text> {
  records = client.get("/tables/tickets/records")
  List.filled_by(records.int_at("items.size"), at => {
    fields.map(field => records.text_at("items.{at}.values.{field}")).join(" ")
  })
}

pub fn due_dates(client: TestClient) -> List<Text> { values_of(client, ["due"]) }

// Edits.

pub fn edit_body(table_name: Str, filter: Str, set: [(Text, Text)]) -> Text {
  json.object()
    .put("table", table_name)
    .put("filter", filter)
    .put("set", Map.of_pairs(set))
    .finish()
}

pub fn submit(
  client: TestClient,
  filter: Str,
  set: [(Text, Text)],
  table_name: Str = "tickets",
) -> Reply {
  client.post("/edits", edit_body(table_name, filter, set))
}

// Previews the spec's example, and returns the edit's id. Desk fails, since it has no priority.
pub fn push_back(client: TestClient, table_name: Str = "tickets") -> Text {
  submit(client, "status = 'open'", [("due", "due + priority")], table_name).text_at("id")
}

// When the tickets of `add_tickets` are due, once that edit has been accepted.
pub const pushed_back_once: List<Text> = ["2027-03-11", "2027-04-02", "2027-03-01", "2027-04-01"]

pub fn accept(client: TestClient, id: Str) -> Reply { client.post("/edits/{id}/accept", "") }

pub fn reject(client: TestClient, id: Str) -> Reply { client.post("/edits/{id}/reject", "") }

pub fn refresh(client: TestClient, id: Str) -> Reply { client.post("/edits/{id}/refresh", "") }

pub fn refresh_failed(client: TestClient, id: Str) -> Reply {
  client.post("/edits/{id}/refresh-failed", "")
}

pub fn undo(client: TestClient, id: Str) -> Reply { client.post("/edits/{id}/undo", "") }

// The id of the edit that this one names in that field. The field has to be there even if it's
// null, and to be the same in the list of edits.
pub fn linked(client: TestClient, id: Str, field: Str) -> Text? {
  shown = client.get("/edits/{id}")
  expect client.get("/edits").body.contains(shown.body)
  json.decode<Text?>(shown.json_at(field))
}
