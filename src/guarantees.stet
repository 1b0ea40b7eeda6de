// Lemmas that join the claims of single functions into the promises in SPEC.md. None of this runs.
part of decisions

// Follows one record from its preview to the accept.
// `previewed` is the record that the selection saw, or none if it saw none with this id. Anything
// may happen to the records between then and `before`, which is the data just before the accept.
pub proof fn from_preview_to_accept(
  selected: Selection,
  previewed: Record?,
  before: State,
  after: State,
  id: Text,
  record_id: Text,
) {
  spec table_name = selected.recipe.table_name

  // `of_table`, `of_set_aside` and `of_failed` claim the first. `submit` claims the second, which
  // stays true since a preview never changes. `accept` claims the third.
  require selected.is_right_about(record_id, previewed)
  require has_rows_of(before, id, selected)
  require is_settled(before, after, id, table_name, record_id)

  spec program = selected.program
  spec was = before.records.row((table_name, record_id))
  spec now = after.records.row((table_name, record_id))
  spec conflict = after.conflicts.row((id, record_id))
  spec has_no_new_conflict = conflict == before.conflicts.row((id, record_id))
  claim if previewed is some(earlier) and program.is_ready_for(earlier) {
    if was is some(record) and has_same_inputs(program, earlier, record) {
      now is some(written)
        and is_edited_from(written, record, program, earlier)
        and is_edited_from(written, record, program, record)
        and has_no_new_conflict
    } else {
      now == was and conflict is not none
    }
  } else {
    now == was and has_no_new_conflict
  }
}

spec fn has_same_inputs(program: Program, earlier: Record, record: Record) -> Bool {
  every column: Column {
    if program.relies_on(earlier, column) {
      record.values.get(column) == earlier.values.get(column)
    }
  }
}

// Whether `written` is `record`, with each assigned field set to its formula's result for `inputs`.
spec fn is_edited_from(written: Record, record: Record, program: Program, inputs: Record) -> Bool {
  (every each in program.assignments {
    written.values.get(each.column) == meaning(each.formula, inputs)
  })
    and every column: Column {
      written.values.get(column) == record.values.get(column)
        or any each in program.assignments { each.column == column }
    }
}

// In each lemma below, a record is previewed as `earlier`, and has become `now` by the time that
// the edit is accepted.

// It's set aside exactly when a field that the edit relied on is different.
// `from_preview_to_accept` says that of the stored rows, given what its `require` lines assume.
// This says it of `preview` and `settle` themselves, for any program, and needs nothing to have
// been stored.
pub proof fn set_aside_exactly_when_needed(program: Program, earlier: Record, now: Record) {
  require program.schema.allows(earlier)
  claim if program.preview(earlier) returns some(:ready(plan))
      and plan.settle(now) returns outcome {
    (outcome is :set_aside(_)) == any column: Column {
      program.relies_on(earlier, column) and now.values.get(column) != earlier.values.get(column)
    }
  }
}

// Its conflict then names each of those fields, and no other.
pub proof fn conflict_names_what_changed(program: Program, earlier: Record, now: Record) {
  require program.schema.allows(earlier)
  claim if program.preview(earlier) returns some(:ready(plan))
      and plan.settle(now) returns :set_aside(conflict) {
    conflict is :changed(columns) and every column: Column {
      columns.has(column)
        == (program.relies_on(earlier, column)
          and now.values.get(column) != earlier.values.get(column))
    }
  }
}

// Whatever has changed in between, a row that's written gets no stale result: the filter still
// selects it, and each formula gives the previewed value for the record just before the edit.
// `from_preview_to_accept` says neither that the filter still selects it, nor that what's written
// is the plan's own `writes`, which are what the client was shown.
pub proof fn nothing_stale_is_written(program: Program, earlier: Record, now: Record) {
  require program.schema.allows(earlier)
  claim if program.preview(earlier) returns some(:ready(plan))
      and plan.settle(now) returns :written(after) {
    program.gives(now, plan.writes) and is_result_of(after, now, plan.writes)
  }
}

// Whatever anyone has changed in between is still there afterward.
pub proof fn no_change_is_lost(program: Program, earlier: Record, now: Record) {
  require program.schema.allows(earlier)
  claim if program.preview(earlier) returns some(:ready(plan))
      and plan.settle(now) returns :written(after) {
    every column in 0..now.values.size {
      now.values[column] == earlier.values.get(column) or after.values[column] == now.values[column]
    }
  }
}
