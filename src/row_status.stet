// What has become of an edit's rows. A preview never changes, so a row's status isn't stored in it.
// It follows from the edit's status, and from the State's `conflicts` and `undone`.
import json { Json }
import ./mass_edit { MassEdit }
import ./plan { Preview }
import ./state { State }

pub type RowStatus = ready | failed | written | set_aside | discarded | undone

// The number of rows with each status.
pub data Counts is Json {
  ready: Int = 0,
  failed: Int,
  written: Int = 0,
  set_aside: Int = 0,
  discarded: Int = 0,
  undone: Int = 0,
}

// `owner` is the row's edit, and `key` has the ids of that edit and the record.
pub fn of_row(state: State, owner: MassEdit, key: (Text, Text), preview: Preview) -> RowStatus {
  if preview is :ready(_) { of_ready_row(state, owner, key) } else { :failed }
}

// The same for a row that was previewed as ready. This lets an undo pass over most rows that aren't
// written without unpacking them.
pub fn of_ready_row(state: State, owner: MassEdit, key: (Text, Text)) -> RowStatus {
  match owner.status {
    :pending => :ready
    :rejected(_) => :discarded
    :accepted(_) if state.conflicts.has(key) => :set_aside
    :accepted(_) if state.undone.has(key) => :undone
    :accepted(_) => :written
  }
}

// Counts what `of_row` would say. It visits no row, since one page may list 1,000 edits of 20,000
// rows each. Nothing marks a row as written, so those are the ones that are left over.
pub fn count_rows(state: State, id: Str, owner: MassEdit) -> Counts {
  MassEdit { ready, failed, .. } = owner
  match owner.status {
    :pending => Counts { failed, ready }
    :rejected(_) => Counts { failed, discarded: ready }
    :accepted(_) => {
      set_aside = state.conflicts.count_under(id)
      undone = state.undone.count_under(id)
      Counts { failed, set_aside, undone, written: ready - set_aside - undone }
    }
  }
}
