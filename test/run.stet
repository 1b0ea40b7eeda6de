// Runs the largest requests through the built server, with real sockets and files. It starts in an
// empty folder, with the program's path in PROGRAM, a free port in PORT, and its address in URL.
import exec
import io
import json { Json }
import web
import ./client {
  Counts, Edit, Listing, Login, Record, act_on, add_records, admin, all_items, change_records,
  crash_and_restart, edit_body, expect_status, log_in, make_table, show, start, submit,
  submit_and_accept, values_of,
}

const largest_edit = 20_000

data Ticket is Json { priority: Int, due: Text }

// Submits an edit of every ticket, always under the same idempotency key.
fn submit_with_key(api: web.Client) -> Edit {
  body = edit_body("tickets", "true", [("due", "due + 1")])
  request = web.Request {
    method: "POST",
    headers: [("idempotency-key", "every-ticket")],
    body: :bytes("application/json", body),
  }

  json.decode<Edit>(api.request("/edits", request).body)
}

// Their priorities are 0, 1, 2, 3, 4, 0 and so on.
fn add_tickets(api: web.Client) -> List<Text> {
  make_table(api, "tickets", [("priority", "number"), ("due", "date")])
  tickets = List.filled_by(largest_edit, at => Ticket { priority: at % 5, due: "2027-03-01" })
  add_records(api, "tickets", tickets)
}

fn expect_due(api: web.Client, id: Str, due: Str) {
  if values_of<Ticket>(api, "tickets", id).due != due { panic("a date is wrong") }
}

data Page is Json { n: Int }

const texts = List.filled_by(99, at => "text_{at}")

// Makes a table of 70 small records, and returns their ids.
fn add_pages(api: web.Client) -> List<Text> {
  fields: List<(Text, Text)> = texts.map(name => (name, Text("text"))) + [("n", "number")]
  make_table(api, "pages", fields)
  add_records(api, "pages", List.filled_by(70, n => Page { n }))
}

// Has an edit set every page aside, and refreshes it. Returns its id and the fresh preview's.
fn refreshed_edit(api: web.Client, ids: [Text]) -> (Text, Text) {
  id = submit(api, edit_body("pages", "text_0 != 'skip'", [("n", "n + 100")])).id
  change_records(api, "pages", ids, Map<Text, Text>.of_pairs([("text_0", "changed")]))
  _ = act_on(api, id, "accept")
  (id, act_on(api, id, "refresh").id)
}

// The pages have grown too large for one edit since that refresh.
fn refresh_outgrown_pages(api: web.Client, id: Str, fresh_id: Str, ids: [Text]) {
  expect_status(api, 409, "POST", "/edits/{id}/refresh")

  _ = act_on(api, fresh_id, "reject")
  expect_status(api, 422, "POST", "/edits/{id}/refresh")
  if show(api, id).refreshed_as is not none { panic("the refresh was saved") }

  for record_id in ids[20..] {
    expect_status(api, 204, "DELETE", "/tables/pages/records/{record_id}")
  }

  if act_on(api, id, "refresh").rows.ready != 20 {
    panic("the pages that are left weren't previewed")
  }
}

// Previews an edit of the pages, which then grow to about 1 MB each. Accepting it would write over
// 64 MiB. One of its rows has a conflict too. Returns the edit's id.
fn outgrown_edit(api: web.Client, ids: [Text]) -> Text {
  id = submit(api, edit_body("pages", "true", [("n", "n + 100")])).id

  change_records(api, "pages", ids, Map.of(texts, name => (name, long_text)))
  change_records(api, "pages", ids[..1], Page { n: -1 })
  id
}

fn expect_nothing_happened(api: web.Client, edit_id: Str, ids: [Text]) {
  shown = show(api, edit_id)
  if shown.status != "pending" or shown.rows.ready != ids.size { panic("the edit isn't pending") }
  expect_status(api, 409, "POST", "/edits/{edit_id}/refresh")

  for at, id in ids {
    n = values_of<Page>(api, "pages", id).n
    if n != (if at == 0 { -1 } else { at }) { panic("a record was written") }
  }
}

// Sets each of 100 fields by a formula of the greatest length, which takes well under a second.
fn submit_longest_formulas(api: web.Client) {
  names = List.filled_by(100, at => "n{at}")
  make_table(api, "wide", names.map(name => (name, Text("number"))))
  body = edit_body("wide", "true", names.map(name => (name, "n0" + "+1".repeat(1_999))))
  began = Clock.monotonic()
  _ = submit(api, body)
  taken = Clock.monotonic() - began
  if taken > 5s { panic("the longest formulas took {taken}") }
}

data Note is Json { body: Text? }

// Has an edit fill 20,000 blank notes with as much text as its limit allows, and undoes that.
fn undo_largest_growth(api: web.Client) {
  make_table(api, "notes", [("body", "text")])
  _ = add_records(api, "notes", List.filled(largest_edit, Note { body: none }))

  expect_status(api, 422, "POST", "/edits", filling_notes(1_350))
  for size in [1_000, 1_349] {
    filling = submit(api, filling_notes(size))
    _ = act_on(api, filling.id, "accept")
    undo = act_on(api, filling.id, "undo")
    if undo.rows.ready != largest_edit { panic("the undo left rows out") }

    _ = act_on(api, undo.id, "accept")
    if show(api, filling.id).rows.undone != largest_edit { panic("the edit wasn't undone") }

    if count_notes(api, "notes", none) != largest_edit { panic("a note isn't blank") }
  }
}

// Has an edit fail on all 20,000 blank notes, and previews them again once they're filled. That's
// refused if each is a byte too long for the limit.
fn refresh_largest_failure(api: web.Client) {
  failing = submit_and_accept(api, edit_body("notes", "true", [("body", "upper(body)")]))
  _ = submit_and_accept(api, filling_notes(448))
  expect_status(api, 422, "POST", "/edits/{failing.id}/refresh-failed")

  _ = submit_and_accept(api, filling_notes(447))
  fresh = act_on(api, failing.id, "refresh-failed")
  if act_on(api, fresh.id, "accept").rows.written != largest_edit {
    panic("the failed rows weren't written")
  }
}

fn filling_notes(size: Size) -> Text {
  edit_body("notes", "true", [("body", "'{"a".repeat(size)}'")])
}

fn count_notes(api: web.Client, table_name: Str, body: Text?) -> Int {
  all_items<Record<Note>>(api, from => "/tables/{table_name}/records?limit=1000&from={from}")
    .count(record => record.values.body == body)
}

data Write is Json { value: Text }
data Problem is Json { code: Text }
data Row is Json { seen: Map<Text, Text>, set: Map<Text, Write>? = none, problem: Problem? = none }

const long_text = "c".repeat(10_000)

// Has an edit change 20,000 memos from a to b, and undoes it once some have become long texts.
fn undo_around_long_texts(api: web.Client) {
  make_table(api, "memos", [("body", "text")])
  ids = add_records(api, "memos", List.filled(largest_edit, Note { body: "a" }))
  id = submit_and_accept(api, edit_body("memos", "true", [("body", "'b'")])).id

  // There's room to show 2,000 of them.
  change_records(api, "memos", ids[..2_000], Note { body: long_text })
  unwanted = undo_memos(api, id, ready: 18_000, failed: 2_000, seen: [("body", long_text)])
  _ = act_on(api, unwanted, "reject")

  change_records(api, "memos", ids[2_000..2_800], Note { body: long_text })
  undo = undo_memos(api, id, ready: 17_200, failed: 2_800, seen: [])
  _ = act_on(api, undo, "accept")
  if count_notes(api, "memos", "a") != 17_200 { panic("a memo wasn't put back") }
  if count_notes(api, "memos", long_text) != 2_800 { panic("a long text was overwritten") }
  Counts { undone, written, .. } = show(api, id).rows
  if (undone, written) != (17_200, 2_800) { panic("the original's counts are wrong") }

  change_records(api, "memos", ids[..1], Note { body: "b" })
  _ = undo_memos(api, id, ready: 1, failed: 2_799, seen: [("body", long_text)])
}

// Asks for an undo, checks all its rows and returns its id. `seen` is what each failed row shows.
fn undo_memos(api: web.Client, id: Str, ready: Int, failed: Int, seen: [(Text, Text)]) -> Text {
  undo = act_on(api, id, "undo")
  if (undo.rows.ready, undo.rows.failed) != (ready, failed) { panic("the undo's counts are wrong") }

  rows = all_items<Row>(api, from => "/edits/{undo.id}/rows?limit=1000&from={from}")
  set = Map<Text, Write>.of_pairs([("body", Write { value: "a" })])
  ready_row = Row { seen: Map.of_pairs([("body", "b")]), set }
  failed_row = Row { seen: Map.of_pairs(seen), problem: Problem { code: "changed_since" } }
  if rows.count(row => row == ready_row) != ready { panic("a ready row is wrong") }
  if rows.count(row => row == failed_row) != failed { panic("a failed row is wrong") }
  undo.id
}

// The last release that took any name wrote this. José joined and was made an admin, and then an
// accepted edit's failed row got a fresh preview. Only the built server can check his password.
const journal_before_ascii_names: [u8] = embed "data/before_ascii_names.journal"

fn start_on_earlier_data() {
  io.make_folders("earlier")
  io.save("earlier/state.1", journal_before_ascii_names)
  server = start("earlier")
  (root, _) = log_in(admin)
  [fresh, first] = root.get_json<Listing<Edit>>("/edits").items else panic("there are two edits")
  if first.failed_refreshed_as != fresh.id { panic("the fresh preview isn't named") }

  (jose, id) = log_in(Login { name: "José", password: "his first password" })
  change = `{"old_password":"his first password","new_password":"his second password"}`
  expect_status(jose, 200, "POST", "/password", change)
  expect_status(root, 204, "PUT", "/members/{id}/role", `{"role":"analyst"}`)

  _ = exec.stop(server, :term, 10s)
}

fn main() {
  var server = start()
  (api, _) = log_in(admin)
  ids = add_tickets(api)

  // Two edits of every ticket, so the first sets all of the second's rows aside.
  first = submit_with_key(api)
  second = submit(api, edit_body("tickets", "true", [("due", "due + priority")]))
  if act_on(api, first.id, "accept").rows.written != largest_edit {
    panic("the first edit wasn't written")
  }

  // Both edits are really on the disk.
  crash_and_restart(edit server)
  if act_on(api, second.id, "accept").rows.set_aside != largest_edit {
    panic("the second edit wasn't set aside")
  }

  // Its first fresh preview is rejected and deleted, and the next is accepted.
  unwanted = act_on(api, second.id, "refresh")
  _ = act_on(api, unwanted.id, "reject")
  expect_status(api, 204, "DELETE", "/edits/{unwanted.id}")
  fresh = act_on(api, second.id, "refresh")
  _ = act_on(api, fresh.id, "accept")
  expect_due(api, ids[0], "2027-03-02")
  expect_due(api, ids[largest_edit - 1], "2027-03-06")

  // One row too many is refused.
  _ = add_records(api, "tickets", [Ticket { priority: 9, due: "2027-03-01" }])
  expect_status(api, 422, "POST", "/edits", edit_body("tickets", "true", [("due", "due")]))

  // But a retry of a submit that was saved gets its first reply.
  if submit_with_key(api) != first { panic("the retry got another reply") }

  // The longest formula, which is also the deepest tree.
  longest = submit(api, edit_body("tickets", "priority = 9", [("due", "due" + "+1".repeat(1_998))]))
  if longest.rows.ready != 1 { panic("the longest formula failed") }
  submit_longest_formulas(api)
  undo_largest_growth(api)
  refresh_largest_failure(api)
  undo_around_long_texts(api)

  // A value of 8 MB is a bad request, and doesn't run the server's request out of memory.
  huge = `{"values":{"priority":[` + "0,".repeat(4_000_000) + "0]}}"
  expect_status(api, 400, "PATCH", "/tables/tickets/records/{ids[0]}", huge)

  page_ids = add_pages(api)
  (refreshed, fresh_of_pages) = refreshed_edit(api, page_ids)

  // An accept that's too large writes nothing, in memory or on the disk.
  outgrown = outgrown_edit(api, page_ids)
  expect_status(api, 413, "POST", "/edits/{outgrown}/accept")
  expect_nothing_happened(api, outgrown, page_ids)
  crash_and_restart(edit server)
  expect_nothing_happened(api, outgrown, page_ids)

  // It can still be rejected, and a smaller edit works.
  _ = act_on(api, outgrown, "reject")
  smaller = submit(api, edit_body("pages", "n < 30", [("n", "n + 100")]))
  if act_on(api, smaller.id, "accept").rows.written != 30 {
    panic("the smaller edit wasn't written")
  }

  refresh_outgrown_pages(api, refreshed, fresh_of_pages, page_ids)
  if exec.stop(server, :term, 10s) is not :exited(0) { panic("the server didn't stop cleanly") }

  start_on_earlier_data()
}
