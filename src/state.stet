// The stored data, and the rules that every change to it has to follow.
import error
import server/saved_state { Tx }
import server/store
import ./access { Role }
import ./schema { Record, Schema }

pub type State {
  pub tables: store.Table<Text, Schema> = store.Table(),           // by name
  pub records: store.Table<(Text, Text), Record> = store.Table(),  // by table and id
}

pub State is store.Tables

pub const database = saved_state.Database<State>.new()

pub fn State.schema(self, name: Str) -> Schema {
  @tables.get(name) else fail error.not_found("there's no such table")
}

pub State is saved_state.Stored {
  keeps_members = true

  fn rules(before: State, after: State, edit tx: Tx) {
    // A new table won't compile until it's listed here.
    State { tables, records } = after

    // Records and previews refer to fields by position, and formulas were checked against them.
    tx.guard_rule("a table's fields never change", tables.all_old_rows(before.tables, _ => false))

    is_manager = tx.role >= Role.manager.rank
    tx.guard_rule(
      "only a manager adds a table",
      tables.all_changes(before.tables, (_, _, _) => is_manager),
    )

    records_fit = records.all_changes(before.records, ((name, _), _, new) => {
      record = new else return true
      tables.read(name, schema => schema.allows(record)) == true
    })

    tx.guard_rule("a record fits its table", records_fit)
  }
}
