// What happens to the stored data when an edit is submitted, decided or deleted.
part guarantees

import error
import ./access { Role }
import ./formula { meaning }
import ./mass_edit { MassEdit, Origin, Stamp, Undo, Unwritten }
import ./plan { Preview, Program, is_result_of }
import ./schema { Column, Record }
import ./selection { Refresh, Selection }
import ./state { State }
import ./undo_preview

// Saves a preview as a pending edit, under a new id.
pub fn submit(edit state: State, id: Str, selected: Selection, by: Stamp) {
  claim succeeds == may_submit(old state, selected)
  claim if succeeds {
    state.edits.row(id) is some(saved)
      and saved.status is :pending
      and saved.origin == :formulas(selected.recipe)
      and saved.refresh_of == selected.refresh?.earlier_id
      and saved.ready == selected.rows.values().count(preview => preview is :ready(_))
      and saved.failed == selected.rows.values().count(preview => preview is :failed(_))
  }

  claim if succeeds { has_rows_of(state, id, selected) }
  claim if succeeds and (old state).is_valid() { state.is_valid() }
  claim if succeeds and selected.refresh is some(Refresh { earlier_id, kind }) {
    state.edits.row(earlier_id) is some(earlier) and earlier.latest_refresh(kind) == id
  }

  state.confirm_schema(selected.recipe.table_name, selected.program.schema)
  if selected.refresh is some(Refresh { earlier_id, kind }) {
    state.check_not_refreshed(earlier_id, kind)  // Another may have been saved since the preview.
    set_latest_refresh(edit state, earlier_id, kind, id)
  }

  refresh_of = selected.refresh?.earlier_id
  add_pending(edit state, id, :formulas(selected.recipe), selected.rows, by, refresh_of)
}

// Previews an edit's undo, and saves that as a pending edit under a new id. Unlike other previews,
// it's made in the change that saves it. It runs no formula, so it's quick, and no other undo can
// take its rows in between.
pub fn submit_undo(edit state: State, id: Str, original_id: Str, by: Stamp) {
  claim succeeds == may_undo(old state, original_id)
  claim if succeeds {
    state.edits.row(id) is some(saved)
      and saved.status is :pending
      and saved.undo_of() == original_id
  }

  claim if succeeds {
    any lists_changes: Bool {
      every record_id: Text {
        undo_preview.is_undo_row(
          old state,
          original_id,
          record_id,
          state.previews.row((id, record_id)),
          lists_changes,
        )
      }
    }
  }

  claim if succeeds and (old state).is_valid() { state.is_valid() }

  table_name = state.recipe_of(original_id).table_name
  if state.pending_undo_of(original_id) is not none {
    fail error.conflict("the edit already has a pending undo", code: "undo_pending")
  }

  rows = undo_preview.of_edit(state, original_id)
  if rows.is_empty() {
    fail error.conflict("the edit has no written rows", code: "nothing_to_undo")
  }

  state.edits.put(original_id, MassEdit { ..state.mass_edit(original_id), latest_undo: id })
  add_pending(edit state, id, :undo(Undo { table_name, original_id }), rows, by)
}

pub fn reject(edit state: State, id: Str, by: Stamp, role: Role) {
  pending = pending_edit(state, id)
  if not access.may_reject(role, by.member_id, pending.submitted.member_id) {
    fail error.forbidden("only a manager can reject someone else's edit", code: "not_allowed")
  }

  state.edits.put(id, MassEdit { ..pending, status: :rejected(by) })
}

// Frees the space that a decided edit takes. What it wrote stays written.
pub fn delete(edit state: State, id: Str) {
  decided = state.mass_edit(id)
  if decided.status is :pending {
    fail error.conflict("accept or reject the edit first", code: "still_pending")
  }

  // Once it's gone, nothing would show the earlier edit that this fresh preview was rejected.
  if decided.status is :rejected(_) and decided.refresh_of is some(earlier_id) {
    for kind in Unwritten.all {
      if state.edits.get(earlier_id)?.latest_refresh(kind) == id {
        set_latest_refresh(edit state, earlier_id, kind, none)
      }
    }
  }

  _ = state.previews.remove_range(:under(id))
  _ = state.conflicts.remove_range(:under(id))
  _ = state.undone.remove_range(:under(id))
  state.edits.remove(id)
}

// Writes each ready row whose preview still stands, and sets the other ready rows aside. Each row
// that an undo writes is marked undone in the original, unless that has been deleted.
pub fn accept(edit state: State, id: Str, by: Stamp) {
  claim succeeds == ((old state).edits.row(id)?.status is some(:pending))
  claim if succeeds { state.edits.row(id)?.status is some(:accepted(_)) }
  claim if succeeds and (old state).edits.row(id) is some(accepted) {
    every name: Text, record_id: Text {
      if name == accepted.table_name() {
        is_settled(old state, state, id, name, record_id)
      } else {
        state.records.row((name, record_id)) == (old state).records.row((name, record_id))
      }
    }
  }

  claim if succeeds {
    every other: Text, record_id: Text {
      if undoes(old state, id, other, record_id) {
        state.undone.row((other, record_id)) == id
          and (old state).undone.row((other, record_id)) is none
      } else {
        state.undone.row((other, record_id)) == (old state).undone.row((other, record_id))
      }
    }
  }

  pending = pending_edit(state, id)
  table_name = pending.table_name()
  keys = state.previews.keys_in(:under(id))
  for done, key in keys {
    invariant every name: Text, record_id: Text {
      if name == table_name and keys[..done].has((id, record_id)) {
        is_settled(old state, state, id, name, record_id)
      } else {
        state.records.row((name, record_id)) == (old state).records.row((name, record_id))
      }
    }

    invariant every record_id: Text {
      keys[..done].has((id, record_id))
        or state.conflicts.row((id, record_id)) == (old state).conflicts.row((id, record_id))
    }

    invariant every other: Text, record_id: Text {
      if keys[..done].has((id, record_id)) and undoes(old state, id, other, record_id) {
        state.undone.row((other, record_id)) == id
          and (old state).undone.row((other, record_id)) is none
      } else {
        state.undone.row((other, record_id)) == (old state).undone.row((other, record_id))
      }
    }

    some(:ready(plan)) = state.previews.get(key) else continue
    record_key = (table_name, key.1)
    match plan.settle(state.records.get(record_key)) {
      :written(record) => {
        state.records.put(record_key, record)
        if pending.undo_of() is some(original_id) and state.edits.has(original_id) {
          state.undone.insert((original_id, key.1), id)
        }
      }
      :set_aside(conflict) => state.conflicts.put(key, conflict)
    }
  }

  state.edits.put(id, MassEdit { ..pending, status: :accepted(by) })
}

fn pending_edit(state: State, id: Str) -> MassEdit {
  found = state.mass_edit(id)
  if found.status is not :pending {
    fail error.conflict("the edit has already been decided", code: "already_decided")
  }

  found
}

fn set_latest_refresh(edit state: State, id: Str, kind: Unwritten, fresh_id: Text?) {
  earlier = state.mass_edit(id)
  if earlier.status is not :accepted(_) { panic("only an accepted edit is refreshed") }
  state.edits.put(id, match kind {
    :set_aside => MassEdit { ..earlier, latest_set_aside_refresh: fresh_id }
    :failed => MassEdit { ..earlier, latest_failed_refresh: fresh_id }
  })
}

fn add_pending(
  edit state: State,
  id: Str,
  origin: Origin,
  rows: Map<Text, Preview>,
  by: Stamp,
  refresh_of: Text? = none,
) {
  claim every record_id: Text { state.previews.row((id, record_id)) == rows.get(record_id) }
  claim every other: Text, each: Text {
    other == id or state.previews.row((other, each)) == (old state).previews.row((other, each))
  }

  if state.previews.count_under(id) != 0 { panic("a new id has no rows") }
  for record_id, preview in rows {
    invariant every other: Text, each: Text {
      other == id or state.previews.row((other, each)) == (old state).previews.row((other, each))
    }

    invariant every each: Text {
      state.previews.row((id, each)) == if _rest.has(each) { none } else { rows.get(each) }
    }

    state.previews.insert((id, record_id), preview)
  }

  ready = rows.count((_, preview) => preview is :ready(_))
  state.edits.insert(id, MassEdit {
    origin,
    submitted: by,
    ready,
    failed: rows.size - ready,
    refresh_of,
  })
}

// The rest is only for the claims above, and for those in guarantees.stet.

spec fn may_submit(state: State, selected: Selection) -> Bool {
  some(Refresh { earlier_id, kind }) = selected.refresh else return true
  earlier = state.edits.row(earlier_id) else return false
  last_id = earlier.latest_refresh(kind) else return true
  state.edits.row(last_id)?.status is some(:rejected(_))
}

// Whether the edit's stored rows are the selection's, with none added or left out.
spec fn has_rows_of(state: State, id: Text, selected: Selection) -> Bool {
  every record_id: Text {
    state.previews.row((id, record_id)) == selected.rows.get(record_id)
  }
}

// This doesn't look at the records, so nothing that happens to them can stop an undo.
spec fn may_undo(state: State, id: Text) -> Bool {
  state.edits.row(id) is some(MassEdit { origin: :formulas(_), status: :accepted(_), .. })
    and state.pending_undo_of(id) is none
    and any record_id: Text { state.has_written(id, record_id) }
}

// Whether `id` is an undo of that stored edit, and accepting it now would write this record.
spec fn undoes(state: State, id: Text, original_id: Text, record_id: Text) -> Bool {
  state.edits.row(id)?.origin is some(:undo(undo))
    and undo.original_id == original_id
    and state.edits.row(original_id) is not none
    and state.previews.row((id, record_id)) is some(:ready(plan))
    and state.records.row((undo.table_name, record_id)) is some(record)
    and plan.stands_for(record)
}

// What accepting the edit does to one record of its table.
spec fn is_settled(
  before: State,
  after: State,
  id: Text,
  table_name: Text,
  record_id: Text,
) -> Bool {
  (was, now) =
    (before.records.row((table_name, record_id)), after.records.row((table_name, record_id)))
  conflict = after.conflicts.row((id, record_id))
  has_no_new_conflict = conflict == before.conflicts.row((id, record_id))
  some(:ready(plan)) =
    before.previews.row((id, record_id)) else return now == was and has_no_new_conflict
  if was is some(record) and plan.stands_for(record) {
    now is some(written) and is_result_of(written, record, plan.writes) and has_no_new_conflict
  } else {
    now == was and conflict is some(reason) and plan.is_explained_by(reason, was)
  }
}
