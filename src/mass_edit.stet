// A mass edit as it's stored. Its rows are kept beside it, in the State's `previews`,
// `conflicts` and `undone`.
import server/store

// What the analyst submitted. Each assignment is a field's name and a formula.
pub data Recipe { table_name: Text, filter: Text, assignments: List<(Text, Text)> }

// An undo has its own copy of the table's name, since the original may be deleted.
pub data Undo { table_name: Text, original_id: Text }

// Where an edit's rows come from.
pub type Origin = formulas(Recipe) | undo(Undo)

// Who did something, and when.
pub data Stamp { member_id: Text, name: Text, at: Moment }

pub type Status = pending | accepted(Stamp) | rejected(Stamp)

// The two kinds of row that an accepted edit didn't write. Each kind gets its own fresh preview.
pub type Unwritten = set_aside | failed

// `ready` and `failed` count the preview's rows.
pub data MassEdit {
  origin: Origin,
  submitted: Stamp,
  ready: Size,
  failed: Size,
  status: Status = :pending,
  refresh_of: Text? = none,  // the edit whose unwritten rows this one previews again

  // The newest fresh previews and undo, even if they've been rejected or deleted since. A reply
  // shows only those that still count, by `State.fresh_preview_of` and `State.pending_undo_of`.
  latest_set_aside_refresh: Text? = none,
  latest_undo: Text? = none,
  latest_failed_refresh: Text? = none,
}

pub fn MassEdit.latest_refresh(self, kind: Unwritten) -> Text? {
  match kind {
    :set_aside => @latest_set_aside_refresh
    :failed => @latest_failed_refresh
  }
}

pub fn MassEdit.table_name(self) -> Text {
  match @origin {
    :formulas(recipe) => recipe.table_name
    :undo(undo) => undo.table_name
  }
}

pub fn MassEdit.undo_of(self) -> Text? {
  if @origin is :undo(undo) { undo.original_id } else { none }
}

pub MassEdit is store.Row {
  version = 2

  // These keep the names that they were first saved under.
  origin as "source"
  latest_set_aside_refresh as "refreshed_as"
  latest_failed_refresh as "failed_refreshed_as"

  fn upgrade(take old: MassEditV1) -> MassEdit {
    MassEdit {
      origin: :formulas(old.recipe),
      submitted: old.submitted,
      ready: old.ready,
      failed: old.failed,
      status: old.status,
      refresh_of: old.refresh_of,
      latest_set_aside_refresh: old.refreshed_as,
    }
  }
}

// An edit as it was saved when every edit had formulas.
data MassEditV1 {
  recipe: Recipe,
  submitted: Stamp,
  ready: Size,
  failed: Size,
  status: Status = :pending,
  refresh_of: Text? = none,
  refreshed_as: Text? = none,
}

pub MassEditV1 is store.Row
