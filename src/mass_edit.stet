// A mass edit as it's stored. Its rows are kept beside it, in the State's `previews`,
// `conflicts` and `undone`.
import server/store

// What the analyst submitted. Each assignment is a field's name and a formula.
pub data Recipe { table_name: Text, filter: Text, assignments: List<(Text, Text)> }

// An undo has its own copy of the table's name, since the original may be deleted.
pub data Undo { table_name: Text, original_id: Text }

// Where an edit's rows come from.
pub type Source = formulas(Recipe) | undo(Undo)

// Who did something, and when.
pub data Stamp { member_id: Text, name: Text, at: Moment }

pub type Status = pending | accepted(Stamp) | rejected(Stamp)

// The two kinds of row that an accepted edit didn't write. Each kind gets its own fresh preview.
pub type Unwritten = set_aside | failed

// `ready` and `failed` count the preview's rows.
pub data MassEdit {
  source: Source,
  submitted: Stamp,
  ready: Size,
  failed: Size,
  status: Status = :pending,
  refresh_of: Text? = none,           // the edit whose unwritten rows this one previews again
  refreshed_as: Text? = none,         // its set-aside rows' latest fresh preview, even if rejected
  latest_undo: Text? = none,          // which may have been decided, or deleted
  failed_refreshed_as: Text? = none,  // like `refreshed_as`, for its failed rows
}

pub fn MassEdit.latest_refresh(self, kind: Unwritten) -> Text? {
  match kind {
    :set_aside => @refreshed_as
    :failed => @failed_refreshed_as
  }
}

pub fn MassEdit.table_name(self) -> Text {
  match @source {
    :formulas(recipe) => recipe.table_name
    :undo(undo) => undo.table_name
  }
}

pub fn MassEdit.undo_of(self) -> Text? {
  if @source is :undo(undo) { undo.original_id } else { none }
}

pub MassEdit is store.Row {
  version = 2
  fn upgrade(take old: MassEditV1) -> MassEdit {
    MassEdit {
      source: :formulas(old.recipe),
      submitted: old.submitted,
      ready: old.ready,
      failed: old.failed,
      status: old.status,
      refresh_of: old.refresh_of,
      refreshed_as: old.refreshed_as,
    }
  }
}

// An edit as it was saved when every edit had formulas.
data MassEditV1 {
  recipe: Recipe,
  submitted: Stamp,
  ready: Size,
  failed: Size,
  status: Status = :pending,
  refresh_of: Text? = none,
  refreshed_as: Text? = none,
}

pub MassEditV1 is store.Row
