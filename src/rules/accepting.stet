// The rules for what accepting an edit writes and sets aside, which no other step of an edit may
// do.
part of state

fn accepting_rules(before: State, after: State, edit tx: Tx) {
  as_previewed = after.edits.all_changes(before.edits, (id, old_edit, new_edit) => {
    not is_acceptance(old_edit, new_edit) or writes_only_previewed_values(before, after, id)
  })

  kept_as_previewed = tx.keeps_rule("accepting writes only what the preview showed", as_previewed)
  proved require kept_as_previewed

  aside_by_acceptance = after.conflicts.all_changes(before.conflicts, ((id, _), _, new_row) => {
    if new_row is none {
      not after.edits.has(id)
    } else {
      is_acceptance(before.edits.get(id), after.edits.get(id))
    }
  })

  kept_aside_by_acceptance =
    tx.keeps_rule("only accepting sets a row aside, and it stays there", aside_by_acceptance)
  proved require kept_aside_by_acceptance

  records_untouched = after.records.all_changes(before.records, (_, _, _) => false)
  only_accepting_writes = after.edits.all_changes(before.edits, (_, old_edit, new_edit) => {
    records_untouched or is_acceptance(old_edit, new_edit)
  })

  kept_only_accepting_writes = tx.keeps_rule(
    "submitting, refreshing, rejecting or deleting an edit changes no record",
    only_accepting_writes,
  )
  proved require kept_only_accepting_writes
}

fn is_acceptance(old_edit: MassEdit?, new_edit: MassEdit?) -> Bool {
  old_edit?.status is some(:pending) and new_edit?.status is some(:accepted(_))
}

// This doesn't call `Plan.settle`, so that a mistake there can't be repeated here.
fn writes_only_previewed_values(before: State, after: State, id: Str) -> Bool {
  edited_table = before.edits.get(id)?.table_name() else return false
  after.records.all_changes(before.records, ((table_name, record_id), old_record, new_record) => {
    (some(was), some(new)) = (old_record, new_record) else return false
    some(:ready(plan)) = before.previews.get((id, record_id)) else return false
    table_name == edited_table
      and plan.seen.all(cell => was.values.get(cell.column) == cell.value)
      and every column, value in new.values {
        match plan.writes.first_where(write => write.column == column) {
          some(write) => value == write.value
          none => value == was.values.get(column)
        }
      }
  })
}
