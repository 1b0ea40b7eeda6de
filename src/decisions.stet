// What happens to the stored data when an edit is decided, or deleted.
import error
import ./access { Role }
import ./mass_edit { MassEdit, Stamp }
import ./state { State }

// Writes each ready row whose preview still stands, and sets the other ready rows aside.
pub fn accept(edit state: State, id: Str, by: Stamp) {
  pending = pending_edit(state, id)
  table_name = pending.recipe.table_name
  for key in state.previews.keys_in(:under(id)) {
    some(:ready(plan)) = state.previews.get(key) else continue
    record_key = (table_name, key.1)
    match plan.settle(state.records.get(record_key)) {
      :written(record) => state.records.put(record_key, record)
      :set_aside(conflict) => state.conflicts.put(key, conflict)
    }
  }

  state.edits.put(id, MassEdit { ..pending, status: :accepted(by) })
}

pub fn reject(edit state: State, id: Str, by: Stamp, role: Role) {
  pending = pending_edit(state, id)
  if not access.may_reject(role, by.member_id, pending.submitted.member_id) {
    fail error.forbidden("only a manager can reject someone else's edit", code: "not_allowed")
  }

  state.edits.put(id, MassEdit { ..pending, status: :rejected(by) })
}

// Frees the space that a decided edit takes. What it wrote stays written.
pub fn forget(edit state: State, id: Str) {
  if state.mass_edit(id).status is :pending {
    fail error.conflict("accept or reject the edit first", code: "still_pending")
  }

  _ = state.previews.remove_range(:under(id))
  _ = state.conflicts.remove_range(:under(id))
  state.edits.remove(id)
}

fn pending_edit(state: State, id: Str) -> MassEdit {
  found = state.mass_edit(id)
  if found.status is not :pending {
    fail error.conflict("the edit has already been decided", code: "already_decided")
  }

  found
}
