// What happens to the stored data when an edit is decided.
import error
import ./mass_edit { MassEdit, Stamp }
import ./state { State }

// Writes each ready row whose preview still stands, and sets the other ready rows aside.
pub fn accept(edit state: State, id: Str, by: Stamp) {
  pending = pending_edit(state, id)
  table_name = pending.recipe.table_name
  for key in state.previews.keys_in(:under(id)) {
    some(:ready(plan)) = state.previews.get(key) else continue
    record_key = (table_name, key.1)
    match plan.settle(state.records.get(record_key)) {
      :written(record) => state.records.put(record_key, record)
      :set_aside(conflict) => state.conflicts.put(key, conflict)
    }
  }

  state.edits.put(id, MassEdit { ..pending, status: :accepted(by) })
}

fn pending_edit(state: State, id: Str) -> MassEdit {
  found = state.mass_edit(id)
  if found.status is not :pending {
    fail error.conflict("the edit has already been decided", code: "already_decided")
  }

  found
}
