// Previews the undo of an accepted edit. That runs no formula, and works from the edit's own rows.
import ./plan { Plan, Preview, Write }
import ./row_status
import ./schema { Cell, Column, Record }
import ./sizes
import ./state { State }
import ./value { Value }

// Previews the undo of each of an edit's written rows, by the record's id.
//
// An undo can't be split, so it's never refused for its size. A ready row is no larger than the
// original's, and accepting it shrinks back what that made grow. Only the values in changed rows
// can take it past the limit. So the rows are made without those, and get them if they all fit.
pub fn of_edit(
  state: State,
  id: Str,
  max_bytes: Size = sizes.max_edit_bytes,
) -> Map<Text, Preview> {
  claim succeeds == (state.edits.row(id) is not none)
  claim if succeeds {
    any lists_changes: Bool {
      every record_id: Text {
        is_undo_row(state, id, record_id, result.get(record_id), lists_changes)
      }
    }
  }

  original = state.mass_edit(id)
  var rows = Map<Text, Preview>(), bytes = 0
  var changed_values: Map<Text, List<Cell>>? = Map()      // by the record's id, while they fit
  if original.status is not :accepted(_) { return rows }  // This only saves visiting each row.

  table_name = original.table_name()
  for row in state.previews.all().under(id) {
    invariant every each: Text {
      if _rest.rows_left().has((id, each)) {
        not rows.has(each)
      } else {
        is_undo_row(state, id, each, rows.get(each), false)
      }
    }

    invariant if changed_values is some(values) {
      every each: Text {
        if _rest.rows_left().has((id, each)) {
          not values.has(each)
        } else {
          is_undo_row(state, id, each, with_values(rows.get(each), values.get(each)), true)
        }
      }
    }

    key = row.key()
    if row_status.of_ready_row(state, original, key) is not :written { continue }
    :ready(plan) = row.value() else continue

    // The records may have grown to gigabytes in all, so they aren't copied.
    preview: Preview = state.records.read((table_name, key.1), record => {
      match of_plan(plan, record) {
        :ready(undo) => Preview.ready(undo)
        :changed(columns) => {
          if edit changed_values is some(values) {
            cells = record.cells(columns)
            bytes += sizes.of_cells(cells)
            values[key.1] = cells
          }

          :blocked(:changed_since([]))
        }
      }
    }) else :blocked(:record_deleted)

    bytes += sizes.of_preview(preview)
    rows[key.1] = preview
    if bytes > max_bytes { changed_values = none }
  }

  add_values(edit rows, changed_values.take() else return rows)
  rows
}

fn add_values(edit rows: Map<Text, Preview>, take values: Map<Text, List<Cell>>) {
  claim every each: Text {
    rows.get(each) == with_values((old rows).get(each), (old values).get(each))
  }

  for record_id, edit cells in values {
    invariant every each: Text {
      added = if _rest.has(each) { none } else { (old values).get(each) }
      rows.get(each) == with_values((old rows).get(each), added)
    }

    rows[record_id] = :blocked(:changed_since(replace(edit cells, [])))
  }
}

// The plan that takes back what was written, or the written fields that no longer hold it.
type Reversal = ready(Plan) | changed(List<Column>)

// Previews the undo of a plan that was written, for the record as it is now.
fn of_plan(plan: Plan, record: Record) -> Reversal {
  claim (result is :ready(_)) == still_holds(record, plan)
  claim if result is :ready(undo) { reverses(undo, plan) }
  claim if result is :changed(columns) { are_changed(columns, plan, record) }

  changed = plan.writes.filter(write => record.values[write.column] != write.value)
  if not changed.is_empty() { return :changed(changed.map(write => write.column)) }

  writes = plan.writes.map(Write { column, .. } => {
    Write { column, value: replaced(plan, column), reads: [] }
  })

  seen = plan.writes.map(write => Cell { column: write.column, value: write.value })
  :ready(Plan { filter_reads: [], writes, seen })
}

// A plan is only written to a record that has the values it saw, so this is what was overwritten.
fn replaced(plan: Plan, column: Column) -> Value {
  cell = plan.seen.first_where(each => each.column == column)
    else panic("a plan has seen each field that it writes")
  cell.value
}

// Whether this is what the edit's undo should have for the record, which is none unless the edit's
// own row is `written`.
pub spec fn is_undo_row(
  state: State,
  id: Text,
  record_id: Text,
  row: Preview?,
  lists_changes: Bool,
) -> Bool {
  if state.edits.row(id) is some(original)
      and original.status is :accepted(_)
      and state.has_written(id, record_id)
      and state.previews.row((id, record_id)) is some(:ready(plan)) {
    current = state.records.row((original.table_name(), record_id))
    row is some(preview) and is_undone_by(plan, preview, current, lists_changes)
  } else {
    row is none
  }
}

spec fn with_values(row: Preview?, values: List<Cell>?) -> Preview? {
  cells = values else return row
  :blocked(:changed_since(cells))
}

// Whether this is the right row for the plan's undo, given the record as it is now.
spec fn is_undone_by(plan: Plan, row: Preview, current: Record?, lists_changes: Bool) -> Bool {
  record = current else return row is :blocked(:record_deleted)
  if still_holds(record, plan) {
    row is :ready(undo) and reverses(undo, plan)
  } else if not lists_changes {
    row is :blocked(:changed_since(cells)) and cells.is_empty()
  } else {
    row is :blocked(:changed_since(cells))
      and (every cell in cells { record.values.get(cell.column) == cell.value })
      and every column: Column {
        (any cell in cells { cell.column == column }) == any write in plan.writes {
          write.column == column and record.values.get(column) != write.value
        }
      }
  }
}

// Whether the record holds all that the plan wrote.
spec fn still_holds(record: Record, plan: Plan) -> Bool {
  every write in plan.writes { record.values.get(write.column) == write.value }
}

// Whether these are just the fields that the plan wrote, and in which the record now differs.
spec fn are_changed(columns: [Column], plan: Plan, record: Record) -> Bool {
  every column: Column {
    columns.has(column) == any write in plan.writes {
      write.column == column and record.values.get(column) != write.value
    }
  }
}

// Whether it watches just what the original wrote, and sets those fields to what the original saw.
spec fn reverses(undo: Plan, original: Plan) -> Bool {
  undo.filter_reads.is_empty()
    and undo.writes.size == original.writes.size
    and undo.seen.size == original.writes.size
    and every at in 0..original.writes.size {
      undo.seen[at].column == original.writes[at].column
        and undo.seen[at].value == original.writes[at].value
        and undo.writes[at].column == original.writes[at].column
        and undo.writes[at].reads.is_empty()
        and any cell in original.seen {
          cell.column == undo.writes[at].column and cell.value == undo.writes[at].value
        }
    }
}

// A plan is written to `before`, which gives `after`. The record is `seen` when the undo is
// previewed, and `now` when that's accepted. If it still holds all that was written, the undo puts
// back what those fields had in `before`, and keeps every other. If not, it writes nothing.
pub proof fn undo_puts_back_what_was_replaced(
  plan: Plan,
  before: Record,
  seen: Record,
  now: Record,
) {
  claim if plan.settle(before) returns :written(after)
      and of_plan(plan, seen) returns :ready(undo)
      and undo.settle(now) returns outcome {
    if every write in plan.writes {
      now.values.get(write.column) == after.values.get(write.column)
    } {
      outcome is :written(restored) and every column: Column {
        source = if any write in plan.writes { write.column == column } { before } else { now }
        restored.values.get(column) == source.values.get(column)
      }
    } else {
      outcome is :set_aside(_)
    }
  }
}

// So if nobody has touched the record, undoing leaves it just as it was before the edit.
pub proof fn undo_leaves_no_trace(plan: Plan, before: Record) {
  claim if plan.settle(before) returns :written(after) and of_plan(plan, after) returns row {
    row is :ready(undo) and if undo.settle(after) returns outcome { outcome == :written(before) }
  }
}
