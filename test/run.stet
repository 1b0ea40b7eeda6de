// Runs the largest requests through the built server, with real sockets and files. It starts in an
// empty folder, with the program's path in PROGRAM, a free port in PORT, and its address in URL.
import exec
import io
import json { Json }
import settings
import web

data Login is Json { name: Text, password: Text }
data Session is Json { id: Text, token: Text }
data Added is Json { ids: List<Text> }
data Counts is Json { ready: Int, failed: Int, written: Int, set_aside: Int, undone: Int }

data Edit is Json {
  id: Text,
  status: Text,
  rows: Counts,
  refreshed_as: Text?,
  failed_refreshed_as: Text?,
}

data Ticket is Json { priority: Int, due: Text }
data Record is Json { values: Ticket }

const admin = Login { name: "root", password: "a long password" }
const largest_batch = 10_000
const largest_edit = 20_000

// Starts the server, and waits until it says that it's ready.
fn start(folder: Setting = "data") -> exec.Child {
  program = settings.program("PROGRAM") else panic("PROGRAM isn't set")
  options = exec.Start {
    output: :pipe,
    error: :inherit,
    overrides: exec.any_environment(),
    settings: [
      exec.EnvVar { name: "DATA", value: folder },
      exec.EnvVar { name: "ADMIN_NAME", value: "root" },
      exec.EnvVar { name: "ADMIN_PASSWORD", value: "a long password" },
    ],
  }

  :started(server) = exec.start(program, options) else panic("the server didn't start")
  if Exec.stream(server, :output)?.next() is none { panic("the server didn't start") }
  server
}

fn status_of(api: web.Client, method: Str, path: Url, body: Str) -> Int {
  sent = api.send(path, web.Request { method, body: :bytes("application/json", body) })
  :response(response) = sent else panic("there was no response")
  response.status
}

// Submits an edit of every ticket, always under the same idempotency key.
fn submit_with_key(api: web.Client) -> Edit {
  body = edit_body("true", "due + 1")
  request = web.Request {
    method: "POST",
    headers: [("idempotency-key", "every-ticket")],
    body: :bytes("application/json", body),
  }

  json.decode<Edit>(api.request("/edits", request).body)
}

fn edit_body(filter: Str, due: Str) -> Text {
  set = json.object().put("due", due)
  json.object().put("table", "tickets").put("filter", filter).object("set", set).finish()
}

// Adds one batch of tickets, whose priorities are 0, 1, 2, 3, 4, 0 and so on.
fn add_tickets(api: web.Client) -> List<Text> {
  records = List.filled_by(largest_batch, at => Ticket { priority: at % 5, due: "2027-03-01" })
  api.post_json<Added>(
    "/tables/tickets/records",
    json.object().put("records", records).finish(),
  ).ids
}

fn expect_due(api: web.Client, id: Str, due: Str) {
  if api.get_json<Record>("/tables/tickets/records/{id}").values.due != due {
    panic("a date is wrong")
  }
}

data Page is Json { n: Int }
data PageRecord is Json { values: Page }

const texts = List.filled_by(99, at => "text_{at}")

// Makes a table of 70 small records, and returns their ids.
fn add_pages(api: web.Client) -> List<Text> {
  var fields = Map.of(texts, name => (name, "text"))
  fields["n"] = "number"
  pages = json.object().put("name", "pages").put("fields", fields).finish()
  if status_of(api, "POST", "/tables", pages) != 201 { panic("the table wasn't made") }

  records = json.object().put("records", List.filled_by(70, n => Page { n })).finish()
  api.post_json<Added>("/tables/pages/records", records).ids
}

// Has an edit set every page aside, and refreshes it. Returns its id and the fresh preview's.
fn refreshed_edit(api: web.Client, ids: [Text]) -> (Text, Text) {
  id = add_hundred(api, "text_0 != 'skip'").id
  for record_id in ids {
    change_page(api, record_id, `{"values":{"text_0":"changed"}}`)
  }

  _ = api.post_json<Edit>("/edits/{id}/accept", "\{}")
  (id, api.post_json<Edit>("/edits/{id}/refresh", "\{}").id)
}

// The pages have grown too large for one edit since that refresh.
fn refresh_outgrown_pages(api: web.Client, id: Str, fresh_id: Str, ids: [Text]) {
  status = status_of(api, "POST", "/edits/{id}/refresh", "\{}")
  if status != 409 { panic("an edit that's already refreshed got {status}") }

  _ = api.post_json<Edit>("/edits/{fresh_id}/reject", "\{}")
  if status_of(api, "POST", "/edits/{id}/refresh", "\{}") != 422 { panic("it wasn't refused") }
  if api.get_json<Edit>("/edits/{id}").refreshed_as is not none { panic("the refresh was saved") }

  for record_id in ids[20..] {
    _ = status_of(api, "DELETE", "/tables/pages/records/{record_id}", "")
  }

  if api.post_json<Edit>("/edits/{id}/refresh", "\{}").rows.ready != 20 {
    panic("the pages that are left weren't previewed")
  }
}

// Previews an edit of the pages, which then grow to about 1 MB each. Accepting it would write over
// 64 MiB. One of its rows has a conflict too. Returns the edit's id.
fn outgrown_edit(api: web.Client, ids: [Text]) -> Text {
  id = add_hundred(api, "true").id

  full = json.object().put("values", Map.of(texts, name => (name, "a".repeat(10_000)))).finish()
  for record_id in ids { change_page(api, record_id, full) }
  change_page(api, ids[0], `{"values":{"n":-1}}`)
  id
}

fn add_hundred(api: web.Client, filter: Str) -> Edit {
  set = json.object().put("n", "n + 100")
  body = json.object().put("table", "pages").put("filter", filter).object("set", set).finish()
  api.post_json<Edit>("/edits", body)
}

fn change_page(api: web.Client, id: Str, body: Str) {
  if status_of(api, "PATCH", "/tables/pages/records/{id}", body) != 200 {
    panic("a record wasn't changed")
  }
}

fn expect_nothing_happened(api: web.Client, edit_id: Str, ids: [Text]) {
  shown = api.get_json<Edit>("/edits/{edit_id}")
  if shown.status != "pending" or shown.rows.ready != ids.size { panic("the edit isn't pending") }
  if status_of(api, "POST", "/edits/{edit_id}/refresh", "\{}") != 409 {
    panic("a row was set aside")
  }

  for at, id in ids {
    n = api.get_json<PageRecord>("/tables/pages/records/{id}").values.n
    if n != (if at == 0 { -1 } else { at }) { panic("a record was written") }
  }
}

// Sets each of 100 fields by a formula of the greatest length, which takes well under a second.
fn submit_longest_formulas(api: web.Client) {
  names = List.filled_by(100, at => "n{at}")
  fields = Map.of(names, name => (name, "number"))
  wide = json.object().put("name", "wide").put("fields", fields).finish()
  if status_of(api, "POST", "/tables", wide) != 201 { panic("the table wasn't made") }

  set = Map.of(names, name => (name, "n0" + "+1".repeat(1_999)))
  body = json.object().put("table", "wide").put("filter", "true").put("set", set).finish()
  began = Clock.monotonic()
  _ = api.post_json<Edit>("/edits", body)
  taken = Clock.monotonic() - began
  if taken > 5s { panic("the longest formulas took {taken}") }
}

data Note is Json { body: Text? }
data NoteRecord is Json { values: Note }
data Listing<T> { items: List<T>, next: Text? }
Listing<T: Json> is Json

// Has an edit fill 20,000 blank notes with as much text as its limit allows, and undoes that.
fn undo_largest_growth(api: web.Client) {
  notes = `{"name":"notes","fields":{"body":"text"}}`
  if status_of(api, "POST", "/tables", notes) != 201 { panic("the table wasn't made") }
  blanks = json.object().put("records", List.filled(largest_batch, Note { body: none })).finish()
  for _ in 0..2 { _ = api.post_json<Added>("/tables/notes/records", blanks) }

  if status_of(api, "POST", "/edits", filling_notes(1_350)) != 422 { panic("it wasn't refused") }
  for size in [1_000, 1_349] {
    filling = api.post_json<Edit>("/edits", filling_notes(size))
    _ = api.post_json<Edit>("/edits/{filling.id}/accept", "\{}")
    undo = api.post_json<Edit>("/edits/{filling.id}/undo", "\{}")
    if undo.rows.ready != largest_edit { panic("the undo left rows out") }

    _ = api.post_json<Edit>("/edits/{undo.id}/accept", "\{}")
    if api.get_json<Edit>("/edits/{filling.id}").rows.undone != largest_edit {
      panic("the edit wasn't undone")
    }

    if count_notes(api, "notes", none) != largest_edit { panic("a note isn't blank") }
  }
}

// Has an edit fail on all 20,000 blank notes, and previews them again once they're filled. That's
// refused if each is a byte too long for the limit.
fn refresh_largest_failure(api: web.Client) {
  failing = accepted_edit(api, setting_notes("upper(body)"))
  _ = accepted_edit(api, filling_notes(448))
  status = status_of(api, "POST", "/edits/{failing.id}/refresh-failed", "\{}")
  if status != 422 { panic("the oversized preview of failed rows got {status}") }

  _ = accepted_edit(api, filling_notes(447))
  fresh = api.post_json<Edit>("/edits/{failing.id}/refresh-failed", "\{}")
  if api.post_json<Edit>("/edits/{fresh.id}/accept", "\{}").rows.written != largest_edit {
    panic("the failed rows weren't written")
  }
}

fn accepted_edit(api: web.Client, body: Str) -> Edit {
  api.post_json<Edit>("/edits/{api.post_json<Edit>("/edits", body).id}/accept", "\{}")
}

fn filling_notes(size: Size) -> Text { setting_notes("'{"a".repeat(size)}'") }

fn setting_notes(formula: Str, table_name: Str = "notes") -> Text {
  set = json.object().put("body", formula)
  json.object().put("table", table_name).put("filter", "true").object("set", set).finish()
}

fn count_notes(api: web.Client, table_name: Str, body: Text?) -> Int {
  all_items<NoteRecord>(api, from => "/tables/{table_name}/records?limit=1000&from={from}")
    .count(record => record.values.body == body)
}

fn all_items<T: Json + Owned>(api: web.Client, page_at: fn(Str) -> Url) -> List<T> {
  var all = List<T>(), from = ""
  loop {
    Listing { items, next } = api.get_json<Listing<T>>(page_at(from))
    all.append(items)
    from = next else return all
  }
}

data Write is Json { value: Text }
data Problem is Json { code: Text }
data Row is Json { seen: Map<Text, Text>, set: Map<Text, Write>? = none, problem: Problem? = none }

const long_text = "c".repeat(10_000)

// Has an edit change 20,000 memos from a to b, and undoes it once some have become long texts.
fn undo_around_long_texts(api: web.Client) {
  memos = `{"name":"memos","fields":{"body":"text"}}`
  if status_of(api, "POST", "/tables", memos) != 201 { panic("the table wasn't made") }
  batch = json.object().put("records", List.filled(largest_batch, Note { body: "a" })).finish()
  ids = [0, 1].flat_map(_ => api.post_json<Added>("/tables/memos/records", batch).ids)
  id = accepted_edit(api, setting_notes("'b'", "memos")).id

  // There's room to show 2,000 of them.
  for record_id in ids[..2_000] { change_memo(api, record_id, long_text) }
  unwanted = undo_memos(api, id, ready: 18_000, failed: 2_000, seen: [("body", long_text)])
  _ = api.post_json<Edit>("/edits/{unwanted}/reject", "\{}")

  for record_id in ids[2_000..2_800] { change_memo(api, record_id, long_text) }
  undo = undo_memos(api, id, ready: 17_200, failed: 2_800, seen: [])
  _ = api.post_json<Edit>("/edits/{undo}/accept", "\{}")
  if count_notes(api, "memos", "a") != 17_200 { panic("a memo wasn't put back") }
  if count_notes(api, "memos", long_text) != 2_800 { panic("a long text was overwritten") }
  Counts { undone, written, .. } = api.get_json<Edit>("/edits/{id}").rows
  if (undone, written) != (17_200, 2_800) { panic("the original's counts are wrong") }

  change_memo(api, ids[0], "b")
  _ = undo_memos(api, id, ready: 1, failed: 2_799, seen: [("body", long_text)])
}

fn change_memo(api: web.Client, id: Str, body: Str) {
  change = json.encode(NoteRecord { values: Note { body } })
  if status_of(api, "PATCH", "/tables/memos/records/{id}", change) != 200 {
    panic("a record wasn't changed")
  }
}

// Asks for an undo, checks all its rows and returns its id. `seen` is what each failed row shows.
fn undo_memos(api: web.Client, id: Str, ready: Int, failed: Int, seen: [(Text, Text)]) -> Text {
  undo = api.post_json<Edit>("/edits/{id}/undo", "\{}")
  if (undo.rows.ready, undo.rows.failed) != (ready, failed) { panic("the undo's counts are wrong") }

  rows = all_items<Row>(api, from => "/edits/{undo.id}/rows?limit=1000&from={from}")
  set = Map<Text, Write>.of_pairs([("body", Write { value: "a" })])
  ready_row = Row { seen: Map.of_pairs([("body", "b")]), set }
  failed_row = Row { seen: Map.of_pairs(seen), problem: Problem { code: "changed_since" } }
  if rows.count(row => row == ready_row) != ready { panic("a ready row is wrong") }
  if rows.count(row => row == failed_row) != failed { panic("a failed row is wrong") }
  undo.id
}

// The last release that took any name wrote this. José joined and was made an admin, and then an
// accepted edit's failed row got a fresh preview. Only the built server can check his password.
const journal_before_ascii_names: [u8] = embed "data/before_ascii_names.journal"

fn start_on_earlier_data(url: Url) {
  io.make_folders("earlier")
  io.save("earlier/state.1", journal_before_ascii_names)
  server = start("earlier")
  var root = web.Client { site: web.site(url), timeout: 60s }, jose = copy root
  root.auth =
    web.bearer_from_secret(root.post_json<Session>("/login", json.encode(admin)).token, url)
  [fresh, first] = root.get_json<Listing<Edit>>("/edits").items else panic("there are two edits")
  if first.failed_refreshed_as != fresh.id { panic("the fresh preview isn't named") }

  login = json.encode(Login { name: "José", password: "his first password" })
  session = jose.post_json<Session>("/login", login)
  jose.auth = web.bearer_from_secret(session.token, url)
  change = `{"old_password":"his first password","new_password":"his second password"}`
  if status_of(jose, "POST", "/password", change) != 200 { panic("the password wasn't changed") }
  if status_of(root, "PUT", "/members/{session.id}/role", `{"role":"analyst"}`) != 204 {
    panic("the role wasn't changed")
  }

  _ = exec.stop(server, :term, 10s)
}

fn main() {
  url = settings.url("URL") else panic("URL isn't set")
  var api = web.Client { site: web.site(url), timeout: 60s }, server = start()
  api.auth = web.bearer_from_secret(api.post_json<Session>("/login", json.encode(admin)).token, url)
  tickets = `{"name":"tickets","fields":{"priority":"number","due":"date"}}`
  if status_of(api, "POST", "/tables", tickets) != 201 { panic("the table wasn't made") }
  ids = add_tickets(api) + add_tickets(api)

  // Two edits of every ticket, so the first sets all of the second's rows aside.
  first = submit_with_key(api)
  second = api.post_json<Edit>("/edits", edit_body("true", "due + priority"))
  if api.post_json<Edit>("/edits/{first.id}/accept", "\{}").rows.written != largest_edit {
    panic("the first edit wasn't written")
  }

  // Both edits are really on the disk.
  _ = exec.stop(server, :kill, 0s)
  server = start()
  if api.post_json<Edit>("/edits/{second.id}/accept", "\{}").rows.set_aside != largest_edit {
    panic("the second edit wasn't set aside")
  }

  // Its first fresh preview is rejected and deleted, and the next is accepted.
  unwanted = api.post_json<Edit>("/edits/{second.id}/refresh", "\{}")
  _ = api.post_json<Edit>("/edits/{unwanted.id}/reject", "\{}")
  if status_of(api, "DELETE", "/edits/{unwanted.id}", "") != 204 { panic("it wasn't deleted") }
  fresh = api.post_json<Edit>("/edits/{second.id}/refresh", "\{}")
  _ = api.post_json<Edit>("/edits/{fresh.id}/accept", "\{}")
  expect_due(api, ids[0], "2027-03-02")
  expect_due(api, ids[largest_edit - 1], "2027-03-06")

  // One row too many is refused.
  _ = api.post_json<Added>(
    "/tables/tickets/records",
    `{"records":[{"priority":9,"due":"2027-03-01"}]}`,
  )
  if status_of(api, "POST", "/edits", edit_body("true", "due")) != 422 {
    panic("it wasn't refused")
  }

  // But a retry of a submit that was saved gets its first reply.
  if submit_with_key(api) != first { panic("the retry got another reply") }

  // The longest formula, which is also the deepest tree.
  longest = api.post_json<Edit>("/edits", edit_body("priority = 9", "due" + "+1".repeat(1_998)))
  if longest.rows.ready != 1 { panic("the longest formula failed") }
  submit_longest_formulas(api)
  undo_largest_growth(api)
  refresh_largest_failure(api)
  undo_around_long_texts(api)

  // A value of 8 MB is a bad request, and doesn't run the server's request out of memory.
  huge = `{"values":{"priority":[` + "0,".repeat(4_000_000) + "0]}}"
  if status_of(api, "PATCH", "/tables/tickets/records/{ids[0]}", huge) != 400 {
    panic("the huge value wasn't refused")
  }

  page_ids = add_pages(api)
  (refreshed, fresh_of_pages) = refreshed_edit(api, page_ids)

  // An accept that's too large writes nothing, in memory or on the disk.
  outgrown = outgrown_edit(api, page_ids)
  status = status_of(api, "POST", "/edits/{outgrown}/accept", "\{}")
  if status != 413 { panic("the outgrown edit got {status}") }
  expect_nothing_happened(api, outgrown, page_ids)
  _ = exec.stop(server, :kill, 0s)
  server = start()
  expect_nothing_happened(api, outgrown, page_ids)

  // It can still be rejected, and a smaller edit works.
  _ = api.post_json<Edit>("/edits/{outgrown}/reject", "\{}")
  smaller = add_hundred(api, "n < 30")
  if api.post_json<Edit>("/edits/{smaller.id}/accept", "\{}").rows.written != 30 {
    panic("the smaller edit wasn't written")
  }

  refresh_outgrown_pages(api, refreshed, fresh_of_pages, page_ids)
  if exec.stop(server, :term, 10s) is not :exited(0) { panic("the server didn't stop cleanly") }

  start_on_earlier_data(url)
}
