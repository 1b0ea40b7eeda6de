// The rules for asking for an undo, and for marking the rows that it writes.
part of state

fn undo_rules(before: State, after: State, edit tx: Tx) {
  // This only follows the edit's link, and doesn't search the other edits for undos of it.
  undo_named = after.edits.all_changes(before.edits, (id, old_edit, new_edit) => {
    new = new_edit else return true
    if old_edit is none and new.undo_of() is some(original_id) {
      if not is_new_undo(before, after, original_id, id) { return false }
    }

    if new.latest_undo == old_edit?.latest_undo { return true }
    new.latest_undo is some(undo_id) and is_new_undo(before, after, id, undo_id)
  })

  kept_undo_named = tx.keeps_rule(
    "an edit names each new undo, and gets none while it names a pending one",
    undo_named,
  )
  proved require kept_undo_named

  undo_reverses = after.edits.all_changes(before.edits, (id, old_edit, new_edit) => {
    (none, some(MassEdit { origin: :undo(undo), .. })) = (old_edit, new_edit) else return true
    reverses_written_rows(before, after, id, undo)
  })

  kept_undo_reverses =
    tx.keeps_rule("an undo reverses rows that are written, and nothing else", undo_reverses)
  proved require kept_undo_reverses

  undone_once = after.edits.all_changes(before.edits, (_, old_edit, new_edit) => {
    original_id = old_edit?.undo_of() else return true
    not is_acceptance(old_edit, new_edit)
      or not after.edits.has(original_id)
      or after.records.all_changes(before.records, ((_, record_id), _, _) => {
        not before.undone.has((original_id, record_id))
          and after.undone.has((original_id, record_id))
      })
  })

  kept_undone_once =
    tx.keeps_rule("an undo writes no row that's undone, and marks those it writes", undone_once)
  proved require kept_undone_once

  undone_by_acceptance = after.undone.all_changes(before.undone, ((id, _), old_row, new_row) => {
    undo_id = new_row else return not after.edits.has(id)
    old_row is none
      and after.edits.has(id)
      and after.edits.get(undo_id)?.undo_of() == id
      and is_acceptance(before.edits.get(undo_id), after.edits.get(undo_id))
  })

  kept_undone_by_acceptance =
    tx.keeps_rule("only accepting its undo marks a row undone, for good", undone_by_acceptance)
  proved require kept_undone_by_acceptance
}

// Whether the change adds `undo_id` as the undo of an edit that had no pending one.
fn is_new_undo(before: State, after: State, id: Str, undo_id: Str) -> Bool {
  before.pending_undo_of(id) is none
    and not before.edits.has(undo_id)
    and after.edits.get(id)?.latest_undo == undo_id
    and after.edits.get(undo_id)?.undo_of() == id
}

// This doesn't call row_status or undo_preview, so their mistakes can't be repeated here.
fn reverses_written_rows(before: State, after: State, id: Str, undo: Undo) -> Bool {
  some(MassEdit { origin: :formulas(recipe), status: :accepted(_), .. }) =
    before.edits.get(undo.original_id) else return false
  recipe.table_name == undo.table_name
    and after.previews.all_changes(before.previews, ((owner_id, record_id), _, new_row) => {
      key = (undo.original_id, record_id)
      some(:ready(original)) = before.previews.get(key) else return false
      owner_id == id
        and not before.conflicts.has(key)
        and not before.undone.has(key)
        and if new_row is some(:ready(plan)) { is_reverse_of(plan, original) } else { true }
    })
}

// Whether the plan watches all that the original wrote, and writes what that saw in those fields.
fn is_reverse_of(plan: Plan, original: Plan) -> Bool {
  plan.writes.size == original.writes.size
    and plan.seen.size == original.writes.size
    and every at, write in original.writes {
      plan.seen[at].column == write.column
        and plan.seen[at].value == write.value
        and plan.writes[at].column == write.column
        and original.seen.any(cell => {
          cell.column == write.column and cell.value == plan.writes[at].value
        })
    }
}
