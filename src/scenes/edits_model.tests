// Compares the server with the plain model in src/model_edits.tests, through generated histories of
// requests.
import json { Json }
import random { Rng }
import time
import server/scenarios { Call, Reply, TestClient, day, wait }
import ../model { Slot, pick }
import ../model_edits { ModelEdit, Rows, ShownRow, shown_values }
import ./helpers { crash_and_restart, edit_body, with_team }

// Takes each step on the server and in a plain model. The tables t and t2 have the same fields, so
// an edit that strayed into the other one would be noticed.
type History {
  client: TestClient,
  rng: Rng,
  records: Map<Text, Rows> = Map.of_pairs([("t", Rows()), ("t2", Rows())]),
  edits: List<(Text, ModelEdit)> = [],  // each with its table
  keys_used: Int = 0,
  saved: List<(Call, Reply)> = [],  // the writes that succeeded, and whose keys haven't expired
}

// Sends a write under an idempotency key of its own.
fn History.write(edit self, method: Str, path: Str, body: Str = "") -> Reply {
  @keys_used += 1
  call = @client.with_header("idempotency-key", "k{@keys_used}").new_request(method, path, body)
  reply = call.send()
  if reply.status() < 300 { @saved.push((call, reply)) }
  reply
}

type Step =
  | add
  | change
  | remove
  | submit
  | accept
  | reject
  | refresh
  | refresh_failed
  | undo
  | delete
  | crash
  | next_day

// Most steps are those that make conflicts and settle them.
const usual_steps: List<Step> = [
  :submit,
  :submit,
  :change,
  :change,
  :accept,
  :accept,
  :accept,
  :refresh,
  :refresh_failed,
  :undo,
]

fn History.any_table(edit self) -> Text {
  if @rng.below(6) == 0 { "t2" } else { "t" }
}

fn History.add(edit self, name: Str) {
  row = model.any_row(edit @rng)
  body = json.object().put("records", [shown_values(row, row.keys())]).finish()
  id = @write("POST", "/tables/{name}/records", body).text_at("ids.0")
  @records[name][id] = row
}

fn History.take_step(edit self, step: Step) {
  name = @any_table()
  match step {
    :add => @add(name)
    :change | :remove => {
      if @records[name].is_empty() { return }
      id = pick(edit @rng, @records[name].keys())
      path = "/tables/{name}/records/{id}"
      if step is :remove {
        @records[name].retain((other, _) => other != id)
        expect @write("DELETE", path).status() == 204
      } else {
        slot = pick(edit @rng, Slot.all)
        @records[name][id][slot.name] = model.any_held(edit @rng, slot.sort)
        body = json.object().put("values", shown_values(@records[name][id], [slot.name])).finish()
        expect @write("PATCH", path, body).status() == 200
      }
    }
    :submit => {
      formulas = model_edits.any_formulas(edit @rng)
      set = formulas.set.map(((field, term)) => (field, term.source()))
      id = @write("POST", "/edits", edit_body(name, formulas.filter.source(), set)).text_at("id")
      rows = formulas.preview(@records[name], time.date(Clock.now()))
      @edits.push((name, ModelEdit { id, formulas, rows }))
    }
    :accept | :reject | :refresh | :refresh_failed | :undo | :delete => if @edit_for(step)
        is some(at) {
      @act_on(at, step)
    }
    :crash => crash_and_restart()
    :next_day => {
      wait(day)
      @saved.clear()
    }
  }
}

// Usually picks an edit that's ready for the step, and otherwise any, which may be refused.
fn History.edit_for(edit self, step: Step) -> Size? {
  if @edits.is_empty() { return none }
  anywhere = List.filled_by(@edits.size, at => at)
  ready = anywhere.filter(at => refusal_of(step, @edits[at].1) is none)
  pick(edit @rng, if ready.is_empty() or @rng.below(5) == 0 { anywhere } else { ready })
}

fn refusal_of(step: Step, target: ModelEdit) -> Text? {
  match step {
    :accept | :reject if target.status != "pending" => "already_decided"
    :refresh | :refresh_failed | :undo if target.undo_of is not none => "is_undo"
    :undo if target.pending_undo is not none => "undo_pending"
    :undo if target.ids_with("written").is_empty() => "nothing_to_undo"
    :refresh if target.ids_with("set_aside").is_empty() => "nothing_set_aside"
    :refresh if target.refreshed_as is not none => "already_refreshed"
    :refresh_failed if target.status != "accepted" => "nothing_failed"
    :refresh_failed if target.ids_with("failed").is_empty() => "nothing_failed"
    :refresh_failed if target.failed_refreshed_as is not none => "already_refreshed"
    :delete if target.status == "pending" => "still_pending"
    else => none
  }
}

fn History.act_on(edit self, at: Size, step: Step) {
  (name, target) = copy @edits[at]
  path = "/edits/{target.id}"
  reply = if step is :delete {
    @write("DELETE", path)
  } else {
    @write("POST", "{path}/{step.name.replace("_", "-")}")
  }

  if refusal_of(step, target) is some(code) {
    expect reply.status() == 409 and reply.text_at("error") == code
    return
  }

  match step {
    :accept => @edits[at].1.accept(edit @records[name])
    :reject => {
      @edits[at].1.reject()
      for edit each in @edits {
        if each.1.refreshed_as == target.id { each.1.refreshed_as = none }
        if each.1.failed_refreshed_as == target.id { each.1.failed_refreshed_as = none }
      }
    }
    :refresh | :refresh_failed => {
      fresh = reply.text_at("id")
      if step is :refresh {
        @edits[at].1.refreshed_as = fresh
      } else {
        @edits[at].1.failed_refreshed_as = fresh
      }

      wanted = target.ids_with(if step is :refresh { "set_aside" } else { "failed" })
      var records = copy @records[name]
      records.retain((id, _) => wanted.has(id))
      formulas = target.formulas else panic("an undo is never refreshed")
      rows = formulas.preview(records, time.date(Clock.now()))
      @edits.push((name, ModelEdit { id: fresh, formulas, rows, refresh_of: target.id }))
    }
    :undo => {
      id = reply.text_at("id")
      @edits[at].1.pending_undo = id
      rows = target.preview_undo(@records[name])
      @edits.push((name, ModelEdit { id, formulas: none, rows, undo_of: target.id }))
    }
    else => {
      _ = @edits.remove(at)
      expect reply.status() == 204 and @client.get(path).status() == 404
    }
  }

  if step is :accept | :reject {
    decided = copy @edits[at].1
    for edit each in @edits {
      if decided.undo_of == each.1.id { each.1.finish_undo(decided) }
    }
  }
}

data ShownRecord is Json { id: Text, values: Map<Text, json.Tree> }

data ShownEdit is Json {
  id: Text,
  status: Text,
  rows: Map<Text, Int>,
  refresh_of: Text?,
  refreshed_as: Text?,
  failed_refreshed_as: Text?,
  undo_of: Text?,
  pending_undo: Text?,
}

fn History.items<T: Json + Owned>(self, path: Str) -> List<T> {
  json.decode<List<T>>(@client.get(path).json_at("items"))
}

const row_statuses: List<Text> = ["ready", "failed", "written", "set_aside", "discarded", "undone"]

fn History.compare_records_and_counts(self) {
  for name, rows in @records {
    expect @items<ShownRecord>("/tables/{name}/records")
      == rows.map((id, row) => ShownRecord { id, values: shown_values(row, row.keys()) })
  }

  shown = @items<ShownEdit>("/edits")
  expect_links_to_fresh_previews(shown)
  expect shown.reversed() == @edits.map(((_, each)) => {
    rows = Map.of(row_statuses, status => (status, Int(each.ids_with(status).size)))
    ModelEdit {
      id,
      status,
      refresh_of,
      refreshed_as,
      failed_refreshed_as,
      undo_of,
      pending_undo,
      ..,
    } = each

    ShownEdit {
      id,
      status,
      rows,
      refresh_of,
      refreshed_as,
      failed_refreshed_as,
      undo_of,
      pending_undo,
    }
  })
}

// Every fresh preview that may write or has written can be found from the edit that it came from.
// This doesn't ask the model, which could lack the same link as the server.
fn expect_links_to_fresh_previews(shown: [ShownEdit]) {
  for fresh in shown.filter(each => each.status != "rejected") {
    earlier = shown.first_where(each => fresh.refresh_of == each.id) else continue
    expect earlier.refreshed_as == fresh.id or earlier.failed_refreshed_as == fresh.id
  }
}

fn History.compare_rows(self) {
  for (_, each) in @edits {
    expect @items<ShownRow>("/edits/{each.id}/rows") == each.rows.map(row => row.shown)
  }
}

// Whatever has happened since a write, its retry gets the first reply and changes nothing.
fn History.retry_every_write(self) {
  for (call, first) in @saved {
    again = call.send()
    expect (again.status(), again.body) == (first.status(), first.body)
  }

  @compare_records_and_counts()
}

fn History.delete_every_edit(edit self) {
  for at in reverse 0..@edits.size {
    if @edits[at].1.status == "pending" { @act_on(at, :reject) }
    @act_on(at, :delete)
    @compare_records_and_counts()
  }
}

test "any history of requests agrees with a plain model" (seed: u64) with scenarios {
  set_time_limit(5m)
  with_team((_, mia) => {
    var history = History { client: mia, rng: random.new(seed) }
    fields = Map.of(Slot.all, slot => (slot.name, slot.sort.name))
    for name in ["t", "t2"] {
      body = json.object().put("name", name).put("fields", fields).finish()
      expect history.write("POST", "/tables", body).status() == 201
      for _ in 0..4 { history.add(name) }
    }

    for done in 1..=50 {
      steps = if history.rng.below(3) == 0 { Step.all[..] } else { usual_steps[..] }
      history.take_step(pick(edit history.rng, steps))
      history.compare_records_and_counts()
      if done % 10 == 0 { history.compare_rows() }
    }

    history.delete_every_edit()
    history.retry_every_write()
  })
}
