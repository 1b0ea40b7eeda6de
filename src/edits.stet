// The routes for mass edits.
import error
import json { Json }
import time { Date }
import server/http { Created, Reply, Request, Response }
import server/marks
import server/saved_state { Tx }
import server/verbs { Verbs }
import ./access { Analyst, Manager, Role }
import ./decisions
import ./edit_views { EditView }
import ./mass_edit { Recipe, Stamp }
import ./paging { PageSize, Wanted }
import ./row_status { RowStatus }
import ./selection { Selection }
import ./state { State, database }

pub fn add_routes(edit router: http.Router<Text>) {
  router.read("GET /edits", list)
  router.read("GET /edits/:id", show)
  router.read("GET /edits/:id/rows", list_rows)
  router.with(http.Options { max_body: 1 << 20, cpu: 2s }, group => {
    group.write("POST /edits", submit)
    group.write("POST /edits/:id/accept", accept)
    group.write("POST /edits/:id/refresh", refresh)
    group.write("POST /edits/:id/refresh-failed", refresh_failed)
    group.write("POST /edits/:id/undo", undo)
    group.write("POST /edits/:id/reject", reject)
    group.write("DELETE /edits/:id", delete)
  })
}

type FormulaText = Text where it.size <= 4_000, "must have at most 4,000 bytes"
type Assignments = Map<Text, FormulaText> where not it.is_empty(), "must set at least one field"

data NewEdit { table_name: Text, filter: FormulaText, set: Assignments }
NewEdit is Json { table_name as "table" }

fn submit(analyst: Analyst, request: Request, new: NewEdit) -> Response {
  assignments = new.set.map((name, source) => (Text(name), Text(source)))
  recipe = Recipe { table_name: new.table_name, filter: new.filter, assignments }
  preview_and_save(analyst, request, (state, today) => selection.of_table(state, recipe, today))
}

fn refresh(analyst: Analyst, request: Request, id: Str) -> Response {
  preview_and_save(analyst, request, (state, today) => selection.of_set_aside(state, id, today))
}

fn refresh_failed(analyst: Analyst, request: Request, id: Str) -> Response {
  preview_and_save(analyst, request, (state, today) => selection.of_failed(state, id, today))
}

// The preview is worked out on a snapshot, so other writers don't wait for it. A record that
// changes before it's saved is noticed like any later change, since each row has the values it saw.
fn preview_and_save(
  analyst: Analyst,
  request: Request,
  preview: pure fn(State, Date) -> Selection fails error.Error allowing marks.Rows,
) -> Response {
  // A retry isn't previewed again, since the data may have changed so that it would be refused.
  if first_reply(analyst, request) is some(reply) { return reply }

  today = time.date(Clock.now())
  selected = database.read(request, state => preview(state, today))
  database.write(request, analyst.caller, (state, tx) => {
    id = tx.new_id()
    decisions.submit(edit state, id, selected, stamp(tx))
    Created(edit_views.of_edit(state, id)).respond()
  })
}

// Returns the stored reply, if this request repeats one that was saved. Only a write can look that
// up. This one rolls back and rejects, which leaves the request free to make its real write.
fn first_reply(analyst: Analyst, request: Request) -> Response? {
  if request.header("idempotency-key") is none { return none }

  reply = database.write(request, analyst.caller, (_, tx) => {
    tx.rollback()
    http.empty(404)
  })

  if reply.is_repeat { reply } else { none }
}

fn undo(analyst: Analyst, request: Request, id: Str) -> Response {
  database.write(request, analyst.caller, (state, tx) => {
    undo_id = tx.new_id()
    decisions.submit_undo(edit state, undo_id, id, stamp(tx))
    Created(edit_views.of_edit(state, undo_id)).respond()
  })
}

fn accept(manager: Manager, request: Request, id: Str) -> Response {
  database.write(request, manager.caller, (state, tx) => {
    access.check_manager(tx)
    decisions.accept(edit state, id, stamp(tx))
    http.json_of(200, edit_views.of_edit(state, id))
  })
}

fn reject(analyst: Analyst, request: Request, id: Str) -> Response {
  database.write(request, analyst.caller, (state, tx) => {
    decisions.reject(edit state, id, stamp(tx), Role.of_rank(tx.role))
    http.json_of(200, edit_views.of_edit(state, id))
  })
}

fn delete(manager: Manager, request: Request, id: Str) -> Response {
  database.write(request, manager.caller, (state, tx) => {
    access.check_manager(tx)
    decisions.delete(edit state, id)
    http.empty(204)
  })
}

fn stamp(tx: Tx) -> Stamp {
  member = tx.members.get(tx.user_id) else panic("the caller is a member")
  Stamp { member_id: tx.user_id, name: member.name, at: tx.now }
}

// The newest come first.
fn list(_: Analyst, request: Request, wanted: Wanted) -> Response {
  paging.respond(database.read(request, state => {
    state.edits.all()
      .reversed()
      .page(wanted.from, wanted.limit, (id, _) => edit_views.of_edit(state, id))
  }))
}

fn show(_: Analyst, id: Str) -> EditView { edit_views.of_edit(database.state(), id) }

data WantedRows is http.Query { status: RowStatus? = none, from: Text = "", limit: PageSize = 100 }

fn list_rows(_: Analyst, request: Request, id: Str, wanted: WantedRows) -> Response {
  paging.respond(database.read(request, state => {
    found = state.mass_edit(id)
    schema = state.schema(found.table_name())
    state.previews.all().under(id).page(wanted.from, wanted.limit, (key, preview) => {
      status = row_status.of_row(state, found, key, preview)
      if wanted.status is some(only) and only != status { return none }
      conflict = if status is :set_aside { state.conflicts.get(key) } else { none }
      edit_views.of_row(schema, key.1, status, preview, conflict)
    })
  }))
}
