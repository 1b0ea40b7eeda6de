import ./decisions
import ./mass_edit { Recipe }
import ./plan { a, b, c, d, plan_for, program, row, scope }
import ./samples { stamp, today }
import ./selection { notes }

fn undo_of(plan: Plan, record: Record) -> Plan {
  :ready(undo) = of_plan(plan, record) else panic("the row should be ready")
  undo
}

test "an undo watches and puts back only the fields that were written" {
  plan = plan_for(program("a = 1", [(c, "b * 10"), (d, "c")]), row([1, 2, 3, 4]))
  undo = undo_of(plan, row([8, 8, 20, 3]))
  expect undo.settle(row([9, 9, 20, 3])) == :written(row([9, 9, 3, 4]))
  expect undo.settle(row([8, 8, 20, 4])) == :set_aside(:changed([d]))
}

test "an undo puts back a blank" {
  before = scope.schema.blank_record().with_cells([Cell { column: a, value: :number(1) }])
  plan = plan_for(program("true", [(a, "b"), (b, "a")]), before)
  :written(after) = plan.settle(before) else panic("nothing has changed")
  expect undo_of(plan, after).settle(after) == :written(before)
}

test "a row can't be undone if one written field differs" {
  plan = plan_for(program("a = 1", [(c, "b * 10"), (d, "c")]), row([1, 2, 3, 4]))
  expect of_plan(plan, row([8, 8, 20, 4])) == :changed([d])
}

// Has the edit e set every note by this formula. Returns how many bytes it took of its limit.
fn edit_notes(edit state: State, formula: Str) -> Size {
  recipe = Recipe { table_name: "notes", filter: "true", assignments: [("body", formula)] }
  selected = selection.of_table(state, recipe, today)
  decisions.submit(edit state, "e", selected, stamp)
  decisions.accept(edit state, "e", stamp)
  selected.bytes
}

test "an edit's undo fits the limits that it did, whether its records grew or shrank" {
  var state = notes()
  taken = edit_notes(edit state, each("blank", "body", "replace(body, 'a', 'aaaaaaaaaa')"))
  rows = of_edit(state, "e", taken)
  expect rows.size == 4 and rows.all((_, preview) => preview is :ready(_))
}

test "an undo that other changes would make too large leaves out their values, and no row" {
  var state = notes()
  taken = edit_notes(edit state, "blank")
  state.records.put(("notes", "3"), Record { values: [:text("b".repeat(10_000))] })
  rows = of_edit(state, "e", taken)
  expect rows.count((_, preview) => preview is :ready(_)) == 3
  expect rows["3"] == :blocked(:changed_since([]))
}

type Length = Size where it <= 10_000
type Fate = kept | deleted | changed(Length)

test "whatever becomes of the records, an undo lists their changes exactly if it has room" (
  fates: [Fate; 4],
) {
  var state = notes()
  taken = edit_notes(edit state, "upper(body)")
  var full = of_edit(state, "e"), bare = of_edit(state, "e")
  for index, fate in fates {
    id = "{index}"
    match fate {
      :kept => expect full[id] is :ready(_)
      :deleted => {
        state.records.remove(("notes", id))
        full[id] = :blocked(:record_deleted)
        bare[id] = :blocked(:record_deleted)
      }
      :changed(length) => {
        text = Value.text("b".repeat(length))
        state.records.put(("notes", id), Record { values: [text] })
        full[id] = :blocked(:changed_since([Cell { column: 0, value: text }]))
        bare[id] = :blocked(:changed_since([]))
      }
    }
  }

  needed = full.values().sum(preview => sizes.of_preview(preview))
  expect of_edit(state, "e", needed) == full
  for bytes in [needed - 1, needed / 2, 0] { expect of_edit(state, "e", bytes) == bare }

  expect bare.values().sum(preview => sizes.of_preview(preview)) <= taken
}
