// How an edit and its rows are shown to clients.
import json { Json }
import ./mass_edit { Stamp }
import ./plan { Conflict, Failure, Plan, Preview }
import ./row_status { Counts, RowStatus }
import ./schema { Cell, Column, Schema }
import ./state { State }

data StampView is Json { by: Text, at: Moment }

fn stamp_view(stamp: Stamp) -> StampView { StampView { by: stamp.name, at: stamp.at } }

type EditStatus = pending | accepted | rejected

pub data EditView {
  id: Text,
  status: EditStatus,
  table_name: Text,
  filter: Text?,
  set: Map<Text, Text>?,
  rows: Counts,
  submitted: StampView,
  decided: StampView?,
  refresh_of: Text?,
  refreshed_as: Text??,         // Always there, so a none inside it is shown as null.
  failed_refreshed_as: Text??,  // Always there too.
  undo_of: Text?,
  pending_undo: Text??,  // Always there too.
}

pub EditView is Json { table_name as "table" }

pub fn of_edit(state: State, id: Str) -> EditView {
  mass_edit = state.mass_edit(id)
  (status, decided): (EditStatus, StampView?) = match mass_edit.status {
    :pending => (:pending, none)
    :rejected(by) => (:rejected, stamp_view(by))
    :accepted(by) => (:accepted, stamp_view(by))
  }

  (filter, set): (Text?, Map<Text, Text>?) = match mass_edit.origin {
    :formulas(recipe) => (recipe.filter, Map.of_pairs(recipe.assignments))
    :undo(_) => (none, none)
  }

  EditView {
    id,
    status,
    table_name: mass_edit.table_name(),
    filter,
    set,
    rows: row_status.count_rows(state, id, mass_edit),
    submitted: stamp_view(mass_edit.submitted),
    decided,
    refresh_of: mass_edit.refresh_of,
    refreshed_as: some(state.fresh_preview_of(id, :set_aside)),
    failed_refreshed_as: some(state.fresh_preview_of(id, :failed)),
    undo_of: mass_edit.undo_of(),
    pending_undo: some(state.pending_undo_of(id)),
  }
}

data WriteView is Json { value: json.Tree, reads: List<Text> }

// `formula` is "filter", or "set." and a field's name. An undo's problem has none.
data ProblemView is Json { formula: Text? = none, code: Text, message: Text }

type Reason = deleted | changed
data ConflictView is Json { reason: Reason, fields: List<Text>? = none }

pub data RowView is Json {
  record: Text,
  status: RowStatus,
  seen: Map<Text, json.Tree>,
  filter_reads: List<Text>? = none,
  set: Map<Text, WriteView>? = none,
  problem: ProblemView? = none,
  conflict: ConflictView? = none,
}

pub fn of_row(
  schema: Schema,
  record: Str,
  status: RowStatus,
  preview: Preview,
  conflict: Conflict?,
) -> RowView {
  match preview {
    :ready(plan) => RowView {
      record,
      status,
      seen: cells_view(schema, plan.seen),
      filter_reads: names(schema, plan.filter_reads),
      set: writes_view(schema, plan),
      conflict: conflict.map(found => conflict_view(schema, found)),
    }
    :failed(failure) => RowView {
      record,
      status,
      seen: cells_view(schema, failure.seen),
      problem: problem_view(schema, failure),
    }
    :blocked(:record_deleted) => RowView {
      record,
      status,
      seen: Map(),
      problem: ProblemView { code: "record_deleted", message: "the record has been deleted" },
    }
    :blocked(:changed_since(cells)) => RowView {
      record,
      status,
      seen: cells_view(schema, cells),
      problem: ProblemView {
        code: "changed_since",
        message: "a field that was written has changed",
      },
    }
  }
}

fn writes_view(schema: Schema, plan: Plan) -> Map<Text, WriteView> {
  Map.of(plan.writes, write => {
    view = WriteView { value: write.value.to_json(), reads: names(schema, write.reads) }
    (schema.fields[write.column].name, view)
  })
}

fn problem_view(schema: Schema, failure: Failure) -> ProblemView {
  formula = failure.column.map(column => "set.{schema.fields[column].name}") else "filter"
  ProblemView { formula, code: failure.problem.name, message: failure.problem.message }
}

fn conflict_view(schema: Schema, conflict: Conflict) -> ConflictView {
  match conflict {
    :deleted => ConflictView { reason: :deleted }
    :changed(columns) => ConflictView { reason: :changed, fields: names(schema, columns) }
  }
}

fn cells_view(schema: Schema, cells: [Cell]) -> Map<Text, json.Tree> {
  Map.of(cells, cell => (schema.fields[cell.column].name, cell.value.to_json()))
}

fn names(schema: Schema, columns: [Column]) -> List<Text> {
  columns.map(column => schema.fields[column].name)
}
