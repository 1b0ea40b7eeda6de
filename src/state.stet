// The stored data, and the rules that every change to it has to follow.
import error
import server/saved_state { Tx }
import server/store
import ./access { Role }
import ./mass_edit { MassEdit }
import ./plan { Preview }
import ./schema { Record, Schema }

pub type State {
  pub tables: store.Table<Text, Schema> = store.Table(),             // by name
  pub records: store.Table<(Text, Text), Record> = store.Table(),    // by table and id
  pub edits: store.Table<Text, MassEdit> = store.Table(),            // by id
  pub previews: store.Table<(Text, Text), Preview> = store.Table(),  // by edit and record
}

pub State is store.Tables

pub const database = saved_state.Database<State>.new()

pub fn State.schema(self, name: Str) -> Schema {
  @tables.get(name) else fail error.not_found("there's no such table")
}

pub fn State.mass_edit(self, id: Str) -> MassEdit {
  @edits.get(id) else fail error.not_found("there's no such edit")
}

pub State is saved_state.Stored {
  keeps_members = true

  fn rules(before: State, after: State, edit tx: Tx) {
    // A new table won't compile until it's listed here.
    State { tables, records, edits, previews } = after

    // Records and previews refer to fields by position, and formulas were checked against them.
    tx.guard_rule("a table's fields never change", tables.all_old_rows(before.tables, _ => false))

    is_manager = tx.role >= Role.manager.rank
    tx.guard_rule(
      "only a manager adds a table",
      tables.all_changes(before.tables, (_, _, _) => is_manager),
    )

    records_fit = records.all_changes(before.records, ((name, _), _, new) => {
      record = new else return true
      tables.read(name, schema => schema.allows(record)) == true
    })

    tx.guard_rule("a record fits its table", records_fit)

    // A row can only be added along with its edit, or removed along with it.
    is_frozen = previews.all_changes(before.previews, ((id, _), old_row, new_row) => {
      (old_row is none and not before.edits.has(id) and edits.has(id))
        or (new_row is none and not edits.has(id))
    })

    tx.guard_rule("a preview never changes", is_frozen)
  }
}
