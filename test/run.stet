// Runs the largest requests through the built server, with real sockets and files. It starts in an
// empty folder, with the program's path in PROGRAM, a free port in PORT, and its address in URL.
//
// The trials share a server, but each makes its own table, so they can run alone or in any order.
import exec
import io
import json { Json }
import web
import ./client {
  Counts, Edit, Listing, Login, Record, act_on, add_records, admin, all_items, change_records,
  crash_and_restart, edit_body, expect_status, log_in, make_table, show, start, submit,
  submit_and_accept, values_of,
}

const largest_edit = 20_000
const long_text = "c".repeat(10_000)

fn main() {
  var server = start()
  (api, _) = log_in(admin)
  refresh_largest_conflict(api, edit server)
  retry_outgrown_submit(api, edit server)
  preview_deepest_formula(api)
  submit_longest_formulas(api)
  refuse_huge_value(api)
  undo_largest_growth(api)
  refresh_largest_failure(api)
  undo_around_long_texts(api)
  accept_outgrown_edit(api, edit server)
  refresh_outgrown_edit(api, edit server)
  if exec.stop(server, :term, 10s) is not :exited(0) { panic("the server didn't stop cleanly") }

  start_on_earlier_data()
}

// Trials on small records.

data Ticket is Json { priority: Int, due: Text }

// Makes the table, and returns the tickets' ids. Their priorities are 0, 1, 2, 3, 4, 0 and so on.
fn add_tickets(api: web.Client, table_name: Str, count: Size) -> List<Text> {
  make_table(api, table_name, [("priority", "number"), ("due", "date")])
  tickets = List.filled_by(count, at => Ticket { priority: at % 5, due: "2027-03-01" })
  add_records(api, table_name, tickets)
}

// Makes two edits of 20,000 tickets, so that the first sets all of the second's rows aside.
fn refresh_largest_conflict(api: web.Client, edit server: exec.Child) {
  table_name = "contested_tickets"
  ids = add_tickets(api, table_name, largest_edit)
  first = submit(api, edit_body(table_name, "true", [("due", "due + 1")]))
  second = submit(api, edit_body(table_name, "true", [("due", "due + priority")]))
  if act_on(api, first.id, "accept").rows.written != largest_edit {
    panic("the first edit wasn't written")
  }

  // Both edits are really on the disk.
  crash_and_restart(edit server)
  if act_on(api, second.id, "accept").rows.set_aside != largest_edit {
    panic("the second edit wasn't set aside")
  }

  // Its first fresh preview is rejected and deleted, and the next is accepted.
  unwanted = act_on(api, second.id, "refresh")
  _ = act_on(api, unwanted.id, "reject")
  expect_status(api, 204, "DELETE", "/edits/{unwanted.id}")
  _ = act_on(api, act_on(api, second.id, "refresh").id, "accept")
  for (id, due) in [(ids[0], "2027-03-02"), (ids[largest_edit - 1], "2027-03-06")] {
    if values_of<Ticket>(api, table_name, id).due != due { panic("a date is wrong") }
  }
}

// An edit with one row too many is refused, but a retry of one that was saved gets its first reply.
fn retry_outgrown_submit(api: web.Client, edit server: exec.Child) {
  table_name = "growing_tickets"
  _ = add_tickets(api, table_name, largest_edit)
  body = edit_body(table_name, "true", [("due", "due + 1")])
  request = web.Request {
    method: "POST",
    headers: [("idempotency-key", "every-ticket")],
    body: :bytes("application/json", body),
  }

  first = json.decode<Edit>(api.request("/edits", request).body)
  _ = act_on(api, first.id, "accept")
  crash_and_restart(edit server)
  _ = add_records(api, table_name, [Ticket { priority: 9, due: "2027-03-01" }])
  expect_status(api, 422, "POST", "/edits", body)
  if json.decode<Edit>(api.request("/edits", request).body) != first {
    panic("the retry got another reply")
  }
}

// A formula has up to 4,000 bytes, and each `+1` makes its tree a level deeper.
fn preview_deepest_formula(api: web.Client) {
  table_name = "distant_tickets"
  _ = add_tickets(api, table_name, 1)
  deepest = submit(api, edit_body(table_name, "true", [("due", "due" + "+1".repeat(1_998))]))
  if deepest.rows.ready != 1 { panic("the deepest formula failed") }
}

// Sets each of 100 fields by a formula of the greatest length, which takes well under a second.
fn submit_longest_formulas(api: web.Client) {
  names = List.filled_by(100, at => "n{at}")
  make_table(api, "wide", names.map(name => (name, Text("number"))))
  body = edit_body("wide", "true", names.map(name => (name, "n0" + "+1".repeat(1_999))))
  began = Clock.monotonic()
  _ = submit(api, body)
  taken = Clock.monotonic() - began
  if taken > 5s { panic("the longest formulas took {taken}") }
}

// A value of 8 MB is a bad request, and doesn't run the server's request out of memory.
fn refuse_huge_value(api: web.Client) {
  table_name = "misused_tickets"
  id = add_tickets(api, table_name, 1)[0]
  huge = `{"values":{"priority":[` + "0,".repeat(4_000_000) + "0]}}"
  expect_status(api, 400, "PATCH", "/tables/{table_name}/records/{id}", huge)
}

// Trials on 20,000 notes, at the limit on an edit's bytes.

data Note is Json { body: Text? }

// An edit's 32 MiB leave 1,677 bytes for each of 20,000 rows. The server counts 256 for the row,
// and then the record's value, the value that the row saw and the one that it writes. Those are 16,
// 24 and 32 bytes more than their texts, and a formula adds 8 for each field that it reads.
const longest_filling = 1_349  // Filling a blank with n bytes takes 328 + n.
const longest_rewrite = 447    // Rewriting n bytes by `upper(body)` takes 336 + 3 * n.

// Makes the table, and returns the notes' ids.
fn add_notes(api: web.Client, table_name: Str, body: Text?) -> List<Text> {
  make_table(api, table_name, [("body", "text")])
  add_records(api, table_name, List.filled(largest_edit, Note { body }))
}

// The body of an edit that puts this text in every note.
fn filling(table_name: Str, text: Str) -> Text {
  edit_body(table_name, "true", [("body", "'{text}'")])
}

fn count_notes(api: web.Client, table_name: Str, body: Text?) -> Int {
  all_items<Record<Note>>(api, from => "/tables/{table_name}/records?limit=1000&from={from}")
    .count(record => record.values.body == body)
}

// Has an edit fill blank notes with as much text as its limit allows, and undoes that.
fn undo_largest_growth(api: web.Client) {
  table_name = "filled_notes"
  _ = add_notes(api, table_name, none)
  expect_status(api, 422, "POST", "/edits", filling(table_name, "a".repeat(longest_filling + 1)))
  for size in [1_000, longest_filling] {
    original = submit_and_accept(api, filling(table_name, "a".repeat(size)))
    undo = act_on(api, original.id, "undo")
    if undo.rows.ready != largest_edit { panic("the undo left rows out") }

    _ = act_on(api, undo.id, "accept")
    if show(api, original.id).rows.undone != largest_edit { panic("the edit wasn't undone") }
    if count_notes(api, table_name, none) != largest_edit { panic("a note isn't blank") }
  }
}

// Has an edit fail on blank notes, and previews them again once they're filled. That's refused if
// each is a byte too long for the limit.
fn refresh_largest_failure(api: web.Client) {
  table_name = "failing_notes"
  _ = add_notes(api, table_name, none)
  failing = submit_and_accept(api, edit_body(table_name, "true", [("body", "upper(body)")]))
  _ = submit_and_accept(api, filling(table_name, "a".repeat(longest_rewrite + 1)))
  expect_status(api, 422, "POST", "/edits/{failing.id}/refresh-failed")

  _ = submit_and_accept(api, filling(table_name, "a".repeat(longest_rewrite)))
  fresh = act_on(api, failing.id, "refresh-failed")
  if act_on(api, fresh.id, "accept").rows.written != largest_edit {
    panic("the failed rows weren't written")
  }
}

data Write is Json { value: Text }
data Problem is Json { code: Text }
data Row is Json { seen: Map<Text, Text>, set: Map<Text, Write>? = none, problem: Problem? = none }

// Has an edit change 20,000 notes from a to b, and undoes it once some have become long texts.
fn undo_around_long_texts(api: web.Client) {
  table_name = "changed_notes"
  ids = add_notes(api, table_name, "a")
  id = submit_and_accept(api, filling(table_name, "b")).id

  // In 32 MiB, there's room to show 2,000 of them, but not 2,800.
  change_records(api, table_name, ids[..2_000], Note { body: long_text })
  unwanted = checked_undo(api, id, ready: 18_000, failed: 2_000, seen: [("body", long_text)])
  _ = act_on(api, unwanted, "reject")

  change_records(api, table_name, ids[2_000..2_800], Note { body: long_text })
  undo = checked_undo(api, id, ready: 17_200, failed: 2_800, seen: [])
  _ = act_on(api, undo, "accept")
  if count_notes(api, table_name, "a") != 17_200 { panic("a note wasn't put back") }
  if count_notes(api, table_name, long_text) != 2_800 { panic("a long text was overwritten") }
  Counts { undone, written, .. } = show(api, id).rows
  if (undone, written) != (17_200, 2_800) { panic("the original's counts are wrong") }

  change_records(api, table_name, ids[..1], Note { body: "b" })
  _ = checked_undo(api, id, ready: 1, failed: 2_799, seen: [("body", long_text)])
}

// Asks for an undo, checks all its rows and returns its id. `seen` is what each failed row shows.
fn checked_undo(api: web.Client, id: Str, ready: Int, failed: Int, seen: [(Text, Text)]) -> Text {
  undo = act_on(api, id, "undo")
  if (undo.rows.ready, undo.rows.failed) != (ready, failed) { panic("the undo's counts are wrong") }

  rows = all_items<Row>(api, from => "/edits/{undo.id}/rows?limit=1000&from={from}")
  set = Map<Text, Write>.of_pairs([("body", Write { value: "a" })])
  ready_row = Row { seen: Map.of_pairs([("body", "b")]), set }
  failed_row = Row { seen: Map.of_pairs(seen), problem: Problem { code: "changed_since" } }
  if rows.count(row => row == ready_row) != ready { panic("a ready row is wrong") }
  if rows.count(row => row == failed_row) != failed { panic("a failed row is wrong") }
  undo.id
}

// Trials on 70 reports, which grow to about 1 MB each after they've been previewed.

// A report has a number, and 99 texts.
data Report is Json { n: Int }
const report_texts = List.filled_by(99, at => "text_{at}")

// Makes the table, and returns the reports' ids. Their numbers count from 0, and their texts are
// blank.
fn add_reports(api: web.Client, table_name: Str) -> List<Text> {
  texts = report_texts.map(name => (name, Text("text")))
  make_table(api, table_name, texts + [("n", "number")])
  add_records(api, table_name, List.filled_by(70, n => Report { n }))
}

fn grow_reports(api: web.Client, table_name: Str, ids: [Text]) {
  change_records(api, table_name, ids, Map.of(report_texts, name => (name, long_text)))
}

// An accept that would write over 64 MiB writes nothing, in memory or on the disk.
fn accept_outgrown_edit(api: web.Client, edit server: exec.Child) {
  table_name = "unaccepted_reports"
  ids = add_reports(api, table_name)
  id = submit(api, edit_body(table_name, "true", [("n", "n + 100")])).id
  grow_reports(api, table_name, ids)
  change_records(api, table_name, ids[..1], Report { n: -1 })  // So one row has a conflict too.

  expect_status(api, 413, "POST", "/edits/{id}/accept")
  expect_nothing_happened(api, id, table_name, ids)
  crash_and_restart(edit server)
  expect_nothing_happened(api, id, table_name, ids)

  // It can still be rejected, and a smaller edit works.
  _ = act_on(api, id, "reject")
  smaller = submit_and_accept(api, edit_body(table_name, "n < 30", [("n", "n + 100")]))
  if smaller.rows.written != 30 { panic("the smaller edit wasn't written") }
}

fn expect_nothing_happened(api: web.Client, edit_id: Str, table_name: Str, ids: [Text]) {
  shown = show(api, edit_id)
  if shown.status != "pending" or shown.rows.ready != ids.size { panic("the edit isn't pending") }
  expect_status(api, 409, "POST", "/edits/{edit_id}/refresh")  // No row was set aside.

  for at, id in ids {
    n = values_of<Report>(api, table_name, id).n
    if n != (if at == 0 { -1 } else { at }) { panic("a record was written") }
  }
}

// Has an edit set every report aside, and refreshes it. They then grow too large for one edit.
fn refresh_outgrown_edit(api: web.Client, edit server: exec.Child) {
  table_name = "set_aside_reports"
  ids = add_reports(api, table_name)
  id = submit(api, edit_body(table_name, "text_0 != 'skip'", [("n", "n + 100")])).id
  change_records(api, table_name, ids, Map<Text, Text>.of_pairs([("text_0", "changed")]))
  _ = act_on(api, id, "accept")
  fresh = act_on(api, id, "refresh")
  grow_reports(api, table_name, ids)
  crash_and_restart(edit server)
  expect_status(api, 409, "POST", "/edits/{id}/refresh")

  _ = act_on(api, fresh.id, "reject")
  expect_status(api, 422, "POST", "/edits/{id}/refresh")
  if show(api, id).refreshed_as is not none { panic("the refresh was saved") }

  for record_id in ids[20..] {
    expect_status(api, 204, "DELETE", "/tables/{table_name}/records/{record_id}")
  }

  if act_on(api, id, "refresh").rows.ready != 20 {
    panic("the reports that are left weren't previewed")
  }
}

// A trial on an earlier release's data, which needs a server of its own.

// The last release that took any name wrote this. José joined and was made an admin, and then an
// accepted edit's failed row got a fresh preview. Only the built server can check his password.
const journal_before_ascii_names: [u8] = embed "data/before_ascii_names.journal"

fn start_on_earlier_data() {
  io.make_folders("earlier")
  io.save("earlier/state.1", journal_before_ascii_names)
  server = start("earlier")
  (root, _) = log_in(admin)
  [fresh, first] = root.get_json<Listing<Edit>>("/edits").items else panic("there are two edits")
  if first.failed_refreshed_as != fresh.id { panic("the fresh preview isn't named") }

  (jose, id) = log_in(Login { name: "José", password: "his first password" })
  change = `{"old_password":"his first password","new_password":"his second password"}`
  expect_status(jose, 200, "POST", "/password", change)
  expect_status(root, 204, "PUT", "/members/{id}/role", `{"role":"analyst"}`)

  _ = exec.stop(server, :term, 10s)
}
