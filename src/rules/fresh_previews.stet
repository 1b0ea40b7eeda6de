// The rules for previewing set-aside and failed rows again.
part of state

fn fresh_preview_rules(before: State, after: State, edit tx: Tx) {
  one_fresh_preview = after.edits.all_changes(before.edits, (id, old_edit, new_edit) => {
    new = new_edit else return true
    if old_edit is none and new.refresh_of is some(earlier_id) {
      of_set_aside = is_refresh(before, after, earlier_id, :set_aside, id)
      of_failed = is_refresh(before, after, earlier_id, :failed, id)
      if of_set_aside == of_failed { return false }
    }

    Unwritten.all.all(kind => {
      if new.latest_refresh(kind) == old_edit?.latest_refresh(kind) { return true }
      fresh_id = new.latest_refresh(kind) else return before.fresh_preview_of(id, kind) is none
      is_refresh(before, after, id, kind, fresh_id)
    })
  })

  kept_one_fresh_preview = tx.keeps_rule(
    "an edit has one fresh preview of each kind, apart from rejected ones",
    one_fresh_preview,
  )
  proved require kept_one_fresh_preview

  rows_given_back = after.edits.all_changes(before.edits, (id, old_edit, new_edit) => {
    some(MassEdit { status: :rejected(_), refresh_of: some(earlier_id), .. }) =
      (new_edit else old_edit) else return true
    Unwritten.all.all(kind => after.fresh_preview_of(earlier_id, kind) != id)
  })

  kept_rows_given_back = tx.keeps_rule(
    "a fresh preview that was rejected never stops another, even once it's deleted",
    rows_given_back,
  )
  proved require kept_rows_given_back

  // Only guarded, since the rows were picked from an earlier snapshot.
  only_failed_rows = after.edits.all_changes(before.edits, (id, old_edit, new_edit) => {
    fresh_id = new_edit?.latest_failed_refresh else return true
    old_edit?.latest_failed_refresh == fresh_id or adds_only_failed_rows(before, after, id)
  })

  tx.guard_rule("a fresh preview of failed rows has only records that failed", only_failed_rows)
}

// Whether the change adds `fresh_id` as the fresh preview of rows that had none.
fn is_refresh(before: State, after: State, id: Str, kind: Unwritten, fresh_id: Str) -> Bool {
  before.fresh_preview_of(id, kind) is none
    and not before.edits.has(fresh_id)
    and after.edits.get(id)?.latest_refresh(kind) == fresh_id
    and after.edits.get(fresh_id)?.refresh_of == id
}

// Whether each row that the change adds is for a record that failed in that edit.
fn adds_only_failed_rows(before: State, after: State, id: Str) -> Bool {
  after.previews.all_changes(before.previews, ((_, record_id), _, _) => {
    before.previews.get((id, record_id)) is some(:failed(_))
  })
}
