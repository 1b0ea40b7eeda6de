// The rules that keep each record in the shape of its table.
part of state

fn table_rules(before: State, after: State, edit tx: Tx) {
  // Records and previews refer to fields by position, and formulas were checked against them.
  fields_fixed = after.tables.all_old_rows(before.tables, _ => false)
  kept_fields_fixed = tx.keeps_rule("a table's fields never change", fields_fixed)
  proved require kept_fields_fixed

  records_fit = after.records.all_changes(before.records, ((name, _), _, new) => {
    record = new else return true
    after.tables.read(name, schema => schema.allows(record)) == true
  })

  tx.guard_rule("a record fits its table", records_fit)

  // Accepting copies values from a preview, so `records_fit` rests on what was saved earlier.
  if not tx.skips_proof {
    proved require if before.is_valid() { records_fit }
  }
}
