// The rules that keep an edit and its preview as they were submitted.
part of state

fn edit_rules(before: State, after: State, edit tx: Tx) {
  // A row can only be added along with its edit, or removed along with it.
  is_frozen = after.previews.all_changes(before.previews, ((id, _), old_row, new_row) => {
    (old_row is none and not before.edits.has(id) and after.edits.has(id))
      or (new_row is none and not after.edits.has(id))
  })

  kept_is_frozen = tx.keeps_rule("a preview never changes", is_frozen)
  proved require kept_is_frozen

  moves_forward = after.edits.all_changes(before.edits, (_, old_edit, new_edit) => {
    match (old_edit, new_edit) {
      (none, some(new)) => new.status is :pending
      (some(was), some(new)) => is_next_step(was, new)
      (was, none) => was?.status is not some(:pending)
    }
  })

  kept_moves_forward = tx.keeps_rule("an edit is decided once, as it was submitted", moves_forward)
  proved require kept_moves_forward
}

fn is_next_step(was: MassEdit, new: MassEdit) -> Bool {
  match was.status {
    :pending => new == MassEdit { ..was, status: new.status }
    :accepted(_) => {
      MassEdit { latest_set_aside_refresh, latest_failed_refresh, latest_undo, .. } = new
      new == MassEdit { ..was, latest_set_aside_refresh, latest_failed_refresh, latest_undo }
    }
    :rejected(_) => false
  }
}
