// What happens to the stored data when an edit is decided, or deleted.
import error
import ./access { Role }
import ./mass_edit { MassEdit, Stamp }
import ./plan { is_result_of }
import ./state { State }

// Writes each ready row whose preview still stands, and sets the other ready rows aside.
pub fn accept(edit state: State, id: Str, by: Stamp) {
  claim succeeds == ((old state).edits.row(id)?.status is some(:pending))
  claim if succeeds { state.edits.row(id)?.status is some(:accepted(_)) }
  claim if succeeds and (old state).edits.row(id) is some(accepted) {
    every name: Text, record_id: Text {
      if name == accepted.recipe.table_name {
        is_settled(old state, state, id, name, record_id)
      } else {
        state.records.row((name, record_id)) == (old state).records.row((name, record_id))
      }
    }
  }

  pending = pending_edit(state, id)
  table_name = pending.recipe.table_name
  keys = state.previews.keys_in(:under(id))
  for done, key in keys {
    invariant every name: Text, record_id: Text {
      if name == table_name and keys[..done].has((id, record_id)) {
        is_settled(old state, state, id, name, record_id)
      } else {
        state.records.row((name, record_id)) == (old state).records.row((name, record_id))
      }
    }

    invariant every record_id: Text {
      keys[..done].has((id, record_id))
        or state.conflicts.row((id, record_id)) == (old state).conflicts.row((id, record_id))
    }

    some(:ready(plan)) = state.previews.get(key) else continue
    record_key = (table_name, key.1)
    match plan.settle(state.records.get(record_key)) {
      :written(record) => state.records.put(record_key, record)
      :set_aside(conflict) => state.conflicts.put(key, conflict)
    }
  }

  state.edits.put(id, MassEdit { ..pending, status: :accepted(by) })
}

// What accepting the edit does to one record of its table.
spec fn is_settled(
  before: State,
  after: State,
  id: Text,
  table_name: Text,
  record_id: Text,
) -> Bool {
  (was, now) =
    (before.records.row((table_name, record_id)), after.records.row((table_name, record_id)))
  conflict = after.conflicts.row((id, record_id))
  has_no_new_conflict = conflict == before.conflicts.row((id, record_id))
  some(:ready(plan)) =
    before.previews.row((id, record_id)) else return now == was and has_no_new_conflict
  if was is some(record) and plan.stands_for(record) {
    now is some(written) and is_result_of(written, record, plan.writes) and has_no_new_conflict
  } else {
    now == was and conflict is some(reason) and plan.is_explained_by(reason, was)
  }
}

pub fn reject(edit state: State, id: Str, by: Stamp, role: Role) {
  pending = pending_edit(state, id)
  if not access.may_reject(role, by.member_id, pending.submitted.member_id) {
    fail error.forbidden("only a manager can reject someone else's edit", code: "not_allowed")
  }

  state.edits.put(id, MassEdit { ..pending, status: :rejected(by) })
}

// Frees the space that a decided edit takes. What it wrote stays written.
pub fn forget(edit state: State, id: Str) {
  if state.mass_edit(id).status is :pending {
    fail error.conflict("accept or reject the edit first", code: "still_pending")
  }

  _ = state.previews.remove_range(:under(id))
  _ = state.conflicts.remove_range(:under(id))
  state.edits.remove(id)
}

fn pending_edit(state: State, id: Str) -> MassEdit {
  found = state.mass_edit(id)
  if found.status is not :pending {
    fail error.conflict("the edit has already been decided", code: "already_decided")
  }

  found
}
