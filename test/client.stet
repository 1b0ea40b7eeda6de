// Starts the built server and sends it requests, for the trials in run.stet.
import exec
import json { Json }
import settings
import web

pub data Login is Json { name: Text, password: Text }
pub data Session is Json { id: Text, token: Text }
pub data Counts is Json { ready: Int, failed: Int, written: Int, set_aside: Int, undone: Int }
data Added is Json { ids: List<Text> }

pub data Edit is Json {
  id: Text,
  status: Text,
  rows: Counts,
  refreshed_as: Text?,
  failed_refreshed_as: Text?,
}

pub data Record<T> { values: T }
pub Record<T: Json> is Json

pub data Listing<T> { items: List<T>, next: Text? }
pub Listing<T: Json> is Json

pub const admin = Login { name: "root", password: "a long password" }
const largest_batch = 10_000

// Starts the server on the data in that folder, and waits until it says that it's ready.
pub fn start(folder: Setting = "data") -> exec.Child {
  program = settings.program("PROGRAM") else panic("PROGRAM isn't set")
  options = exec.Start {
    output: :pipe,
    error: :inherit,
    overrides: exec.any_environment(),
    settings: [
      exec.EnvVar { name: "DATA", value: folder },
      exec.EnvVar { name: "ADMIN_NAME", value: "root" },
      exec.EnvVar { name: "ADMIN_PASSWORD", value: "a long password" },
    ],
  }

  :started(server) = exec.start(program, options) else panic("the server didn't start")
  if Exec.stream(server, :output)?.next() is none { panic("the server didn't start") }
  server
}

pub fn crash_and_restart(edit server: exec.Child) {
  _ = exec.stop(server, :kill, 0s)
  server = start()
}

// Returns a client that's signed in, and its member's id.
pub fn log_in(login: Login) -> (web.Client, Text) {
  url = settings.url("URL") else panic("URL isn't set")
  var api = web.Client { site: web.site(url), timeout: 60s }
  session = api.post_json<Session>("/login", json.encode(login))
  api.auth = web.bearer_from_secret(session.token, url)
  (api, session.id)
}

pub fn expect_status(api: web.Client, expected: Int, method: Str, path: Url, body: Str = "") {
  sent = api.send(path, web.Request { method, body: :bytes("application/json", body) })
  :response(response) = sent else panic("there was no response")
  if response.status != expected {
    panic("{method} {path} got {response.status}, and not {expected}")
  }
}

// Each field is a name and a type.
pub fn make_table(api: web.Client, name: Str, fields: [(Text, Text)]) {
  body = json.object().put("name", name).put("fields", Map.of_pairs(fields)).finish()
  expect_status(api, 201, "POST", "/tables", body)
}

// Adds them in the largest batches allowed, and returns their ids.
pub fn add_records<T: Json + Copy>(api: web.Client, table_name: Str, records: [T]) -> List<Text> {
  var ids = List<Text>()
  for batch in records.chunks(largest_batch) {
    body = json.object().put("records", copy batch).finish()
    ids.append(api.post_json<Added>("/tables/{table_name}/records", body).ids)
  }

  ids
}

pub fn values_of<T: Json + Owned>(api: web.Client, table_name: Str, id: Str) -> T {
  api.get_json<Record<T>>("/tables/{table_name}/records/{id}").values
}

pub fn change_records<T: Json>(api: web.Client, table_name: Str, ids: [Text], values: T) {
  body = json.object().put("values", values).finish()
  for id in ids {
    expect_status(api, 200, "PATCH", "/tables/{table_name}/records/{id}", body)
  }
}

// Each assignment is a field's name and a formula.
pub fn edit_body(table_name: Str, filter: Str, set: [(Text, Text)]) -> Text {
  json.object()
    .put("table", table_name)
    .put("filter", filter)
    .put("set", Map.of_pairs(set))
    .finish()
}

pub fn submit(api: web.Client, body: Str) -> Edit { api.post_json<Edit>("/edits", body) }

pub fn show(api: web.Client, id: Str) -> Edit { api.get_json<Edit>("/edits/{id}") }

// `action` is the end of the route, such as "accept" or "undo". Returns the edit in the reply.
pub fn act_on(api: web.Client, id: Str, action: Str) -> Edit {
  api.post_json<Edit>("/edits/{id}/{action}", "\{}")
}

pub fn submit_and_accept(api: web.Client, body: Str) -> Edit {
  act_on(api, submit(api, body).id, "accept")
}

// `page_at` gives the address of the page that starts at a `from`.
pub fn all_items<T: Json + Owned>(api: web.Client, page_at: fn(Str) -> Url) -> List<T> {
  var all = List<T>(), from = ""
  loop {
    Listing { items, next } = api.get_json<Listing<T>>(page_at(from))
    all.append(items)
    from = next else return all
  }
}
