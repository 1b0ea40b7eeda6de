// How an edit and its rows are shown to clients.
import json { Json }
import ./mass_edit { MassEdit, Stamp }
import ./plan { Failure, Plan, Preview }
import ./schema { Cell, Column, Schema }

data StampView is Json { by: Text, at: Moment }

fn stamp_view(stamp: Stamp) -> StampView { StampView { by: stamp.name, at: stamp.at } }

data Counts is Json { ready: Int, failed: Int }

pub data EditView {
  id: Text,
  table_name: Text,
  filter: Text,
  set: Map<Text, Text>,
  rows: Counts,
  submitted: StampView,
}

pub EditView is Json { table_name as "table" }

pub fn of_edit(id: Str, mass_edit: MassEdit) -> EditView {
  EditView {
    id,
    table_name: mass_edit.recipe.table_name,
    filter: mass_edit.recipe.filter,
    set: Map.of_pairs(mass_edit.recipe.assignments),
    rows: Counts { ready: mass_edit.ready, failed: mass_edit.failed },
    submitted: stamp_view(mass_edit.submitted),
  }
}

pub type RowStatus = ready | failed

pub fn row_status(preview: Preview) -> RowStatus {
  match preview {
    :ready(_) => :ready
    :failed(_) => :failed
  }
}

data WriteView is Json { value: json.Tree, reads: List<Text> }

// `formula` is "filter", or "set." and a field's name.
data ProblemView is Json { formula: Text, code: Text, message: Text }

pub data RowView is Json {
  record: Text,
  status: RowStatus,
  seen: Map<Text, json.Tree>,
  filter_reads: List<Text>? = none,
  set: Map<Text, WriteView>? = none,
  problem: ProblemView? = none,
}

pub fn of_row(schema: Schema, record: Str, status: RowStatus, preview: Preview) -> RowView {
  match preview {
    :ready(plan) => RowView {
      record,
      status,
      seen: cells_view(schema, plan.seen),
      filter_reads: names(schema, plan.filter_reads),
      set: writes_view(schema, plan),
    }
    :failed(failure) => RowView {
      record,
      status,
      seen: cells_view(schema, failure.seen),
      problem: problem_view(schema, failure),
    }
  }
}

fn writes_view(schema: Schema, plan: Plan) -> Map<Text, WriteView> {
  Map.of(plan.writes, write => {
    view = WriteView { value: write.value.to_json(), reads: names(schema, write.reads) }
    (schema.fields[write.column].name, view)
  })
}

fn problem_view(schema: Schema, failure: Failure) -> ProblemView {
  formula = failure.column.map(column => "set.{schema.fields[column].name}") else "filter"
  ProblemView { formula, code: failure.problem.name, message: failure.problem.message }
}

fn cells_view(schema: Schema, cells: [Cell]) -> Map<Text, json.Tree> {
  Map.of(cells, cell => (schema.fields[cell.column].name, cell.value.to_json()))
}

fn names(schema: Schema, columns: [Column]) -> List<Text> {
  columns.map(column => schema.fields[column].name)
}
