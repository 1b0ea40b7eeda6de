// Checks a recipe's formulas, and previews them on a table's records.
import error
import time { Date }
import ./failures
import ./formula { Formula }
import ./mass_edit { Recipe }
import ./parser { Scope }
import ./plan { Assignment, Preview, Program }
import ./schema { Cell, Record }
import ./state { State }
import ./value { Kind, Value }

// An edit is previewed in one change to the store and accepted in another, so it has to fit in one.
// The bytes are half of what a change may write, which leaves room for records to grow in between.
pub data Limits { rows: Size = 20_000, bytes: Size = 32 << 20 }

pub type Selection {
  pub readonly rows: List<(Text, Preview)> = [],  // by the record's id
  bytes: Int = 0,
  limits: Limits,
}

pub fn of_table(
  state: State,
  recipe: Recipe,
  today: Date,
  limits: Limits = Limits {},
) -> Selection {
  program = compile(state, recipe, today)
  var selection = Selection { limits }
  for row in state.records.all().under(recipe.table_name) {
    selection.consider(program, row.key().1, row.value())
  }

  selection
}

// Previews again the rows that an edit set aside. One that has been deleted, or that the filter no
// longer selects, is left out.
pub fn of_set_aside(state: State, id: Str, today: Date) -> Selection {
  recipe = state.mass_edit(id).recipe
  if state.conflicts.count_under(id) == 0 {
    fail error.conflict("the edit has set no rows aside", code: "nothing_set_aside")
  }

  program = compile(state, recipe, today)
  var selection = Selection { limits: Limits {} }
  for (_, record_id) in state.conflicts.keys_in(:under(id)) {
    record = state.records.get((recipe.table_name, record_id)) else continue
    selection.consider(program, record_id, record)
  }

  selection
}

fn Selection.consider(edit self, program: Program, id: Str, record: Record) {
  preview = program.preview(record) else return
  @bytes += record.values.sum(value => value_bytes(value)) + preview_bytes(preview)
  if @rows.size == @limits.rows or @bytes > @limits.bytes {
    fail error.new(422, "the filter selects too much for one edit", code: "too_large")
  }

  @rows.push((id, preview))
}

// These are a little over what the store writes.
fn preview_bytes(preview: Preview) -> Int {
  256 + match preview {
    :ready(plan) => cell_bytes(plan.seen)
      + 8 * plan.filter_reads.size
      + plan.writes.sum(write => 16 + value_bytes(write.value) + 8 * write.reads.size)
    :failed(failure) => cell_bytes(failure.seen)
  }
}

fn cell_bytes(cells: [Cell]) -> Int { cells.sum(cell => 8 + value_bytes(cell.value)) }

fn value_bytes(value: Value) -> Int {
  if value is :text(text) { 16 + text.size } else { 16 }
}

fn compile(state: State, recipe: Recipe, today: Date) -> Program {
  schema =
    state.tables.get(recipe.table_name) else fail failures.bad_field("table", "isn't a table")
  scope = Scope { schema, today }
  filter = read_formula("filter", recipe.filter, scope, :boolean)
  assignments = recipe.assignments.map(((name, source)) => {
    column = schema.column(name) else fail failures.bad_field("set.{name}", "isn't a field")
    kind = schema.fields[column].kind
    Assignment { column, formula: read_formula("set.{name}", source, scope, kind) }
  })

  Program(schema, filter, assignments)
}

// `path` says where the formula is in the request.
fn read_formula(path: Str, source: Str, scope: Scope, wanted: Kind) -> Formula {
  parser.parse(source, scope, wanted) catch e {
    fail failures.bad_field(path, "{e.message}, at line {e.line}, column {e.column}")
  }
}
