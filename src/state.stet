// The stored data, and the rules that every change to it has to follow.
part rules/accepting, rules/edits, rules/fresh_previews, rules/roles, rules/tables, rules/undos

import error
import server/saved_state { Tx }
import server/store
import ./access { Role }
import ./mass_edit { MassEdit, Recipe, Undo, Unwritten }
import ./plan { Conflict, Plan, Preview }
import ./schema { Record, Schema }

pub type State {
  pub tables: store.Table<Text, Schema> = store.Table(),             // by name
  pub records: store.Table<(Text, Text), Record> = store.Table(),    // by table and id
  pub edits: store.Table<Text, MassEdit> = store.Table(),            // by id
  pub previews: store.Table<(Text, Text), Preview> = store.Table(),  // by edit and record

  // The rows that were set aside, by edit and record. An accepted edit wrote its other ready rows.
  pub conflicts: store.Table<(Text, Text), Conflict> = store.Table(),

  // The written rows that have been undone, by edit and record. Each has the id of its undo.
  pub undone: store.Table<(Text, Text), Text> = store.Table(),
}

pub State is store.Tables

pub const database = saved_state.Database<State>.new()

pub fn State.schema(self, name: Str) -> Schema {
  @tables.get(name) else fail error.not_found("there's no such table")
}

// For a change that saves what was checked against an earlier snapshot's schema. The rules keep a
// table's fields fixed, but a proof about one change can't look back that far.
pub fn State.confirm_schema(self, name: Str, schema: Schema) {
  if @tables.get(name) != schema { panic("a table's fields never change") }
}

pub fn State.mass_edit(self, id: Str) -> MassEdit {
  @edits.get(id) else fail error.not_found("there's no such edit")
}

// Fails for an undo, which has no recipe, and can't be refreshed or undone.
pub fn State.recipe_of(self, id: Str) -> Recipe {
  :formulas(recipe) = @mass_edit(id).origin
    else fail error.conflict("an undo can't be undone or refreshed", code: "is_undo")
  recipe
}

// The fresh preview of those rows that's pending or was accepted. If they have none, they can be
// refreshed. One that has been deleted counts as accepted, since deleting a rejected one clears the
// edit's link to it.
pub fn State.fresh_preview_of(self, id: Str, kind: Unwritten) -> Text? {
  latest_id = try @edits.get(id)?.latest_refresh(kind)
  if @edits.get(latest_id)?.status is some(:rejected(_)) { none } else { latest_id }
}

// Each kind of row has one fresh preview, apart from rejected ones. With two of a row, the second
// would be set aside by the first, and refreshing that would apply the formula to the row twice.
pub fn State.check_not_refreshed(self, id: Str, kind: Unwritten) {
  if @fresh_preview_of(id, kind) is not none {
    fail error.conflict("its rows already have a fresh preview", code: "already_refreshed")
  }
}

pub fn State.pending_undo_of(self, id: Str) -> Text? {
  latest_id = try @edits.get(id)?.latest_undo
  if @edits.get(latest_id)?.status is some(:pending) { latest_id } else { none }
}

// Whether an accepted edit's row for this record is `written`.
pub spec fn State.has_written(self, id: Text, record_id: Text) -> Bool {
  key = (id, record_id)
  @previews.row(key) is some(:ready(_)) and @conflicts.row(key) is none and @undone.row(key) is none
}

pub State is saved_state.Stored {
  keeps_members = true

  // Each subject's rules are in src/rules, with their helpers and tests. A `keeps_rule` is checked
  // on every change and also proved for every route, and a `guard_rule` is only checked.
  fn rules(before: State, after: State, edit tx: Tx) {
    // A new table won't compile until it's listed here. Give it rules too.
    State { tables: _, records: _, edits: _, previews: _, conflicts: _, undone: _ } = after

    role_rules(before, after, edit tx)
    table_rules(before, after, edit tx)
    edit_rules(before, after, edit tx)
    fresh_preview_rules(before, after, edit tx)
    undo_rules(before, after, edit tx)
    accepting_rules(before, after, edit tx)

    // Keep this here. Without a `proved require` of its own, this function wouldn't pass those of
    // the calls above on to each route, and they couldn't be proved.
    if not tx.skips_proof {
      proved require if before.is_valid() { after.is_valid() }
    }
  }
}

// Whether every record fits its table, and so does every value that a preview would write.
pub spec fn State.is_valid(self) -> Bool {
  (every name: Text, id: Text {
    if @records.row((name, id)) is some(record) {
      @tables.row(name) is some(schema) and schema.allows(record)
    }
  })
    and every id: Text, record_id: Text {
      if @previews.row((id, record_id)) is some(preview) {
        @edits.row(id) is some(owner)
          and @tables.row(owner.table_name()) is some(schema)
          and preview.fits(schema)
      }
    }
}

pub proof fn new_state_is_valid() { claim State {}.is_valid() }
