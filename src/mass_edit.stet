// A mass edit as it's stored. Its rows are kept beside it, in the State's `previews` and
// `conflicts`.

// What the analyst submitted. Each assignment is a field's name and a formula.
pub data Recipe { table_name: Text, filter: Text, assignments: List<(Text, Text)> }

// Who did something, and when.
pub data Stamp { member_id: Text, name: Text, at: Moment }

pub type Status = pending | accepted(Stamp) | rejected(Stamp)

// `ready` and `failed` count the preview's rows.
pub data MassEdit {
  recipe: Recipe,
  submitted: Stamp,
  ready: Size,
  failed: Size,
  status: Status = :pending,
  refresh_of: Text? = none,    // the edit whose set-aside rows this one previews again
  refreshed_as: Text? = none,  // its latest fresh preview, which may have been rejected
}
