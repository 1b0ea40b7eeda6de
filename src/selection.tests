import ./decisions
import ./samples { stamp, today }
import ./schema { Cell, Field, Schema }
import ./value { Value }

// Three notes of 1,000 bytes, and a short one.
fn notes() -> State {
  var state = State {}
  state.tables.insert("notes", Schema { fields: [Field { name: "body", kind: :text }] })
  for index, size in [1_000, 1_000, 1_000, 1] {
    state.records.insert(("notes", "{index}"), Record { values: [:text("a".repeat(size))] })
  }

  state
}

fn select(limits: Limits) -> Selection {
  recipe = Recipe {
    table_name: "notes",
    filter: "body != 'a'",
    assignments: [("body", "upper(body)")],
  }

  of_table(notes(), recipe, today, limits)
}

test "a selection that's too large is refused, and never cut short" {
  expect select(Limits { rows: 3, bytes: 11_000 }).rows.keys() == ["0", "1", "2"]
  expect select(each(Limits { rows: 2 }, Limits { bytes: 9_000 })) fails error.Error {
    status: 422,
    ..,
  }
}

test "the refusal counts failed rows apart, since the filter may not have selected them" {
  recipe = Recipe {
    table_name: "notes",
    filter: "number(body) > 3",
    assignments: [("body", "'late'")],
  }

  _ = of_table(notes(), recipe, today, Limits { rows: 3 }) catch e {
    expect e.public_message()
      == "it's too large for one edit, which was full at 0 ready and 3 failed rows"
    return
  }

  panic("it wasn't refused")
}

// Has the edit e set every note by this formula. Returns the smallest limits that it would fit.
fn edit_notes(edit state: State, formula: Str) -> Limits {
  recipe = Recipe { table_name: "notes", filter: "true", assignments: [("body", formula)] }
  selected = of_table(state, recipe, today)
  decisions.submit(edit state, "e", selected, stamp)
  decisions.accept(edit state, "e", stamp)
  Limits { rows: selected.rows.size, bytes: selected.bytes }
}

test "an edit's undo fits the limits that it did, whether its records grew or shrank" {
  var state = notes()
  limits = edit_notes(edit state, each("blank", "body", "replace(body, 'a', 'aaaaaaaaaa')"))
  rows = of_written(state, "e", limits)
  expect rows.size == 4 and rows.all((_, preview) => preview is :ready(_))
}

test "an undo that other changes would make too large leaves out their values, and no row" {
  var state = notes()
  limits = edit_notes(edit state, "blank")
  state.records.put(("notes", "3"), Record { values: [:text("b".repeat(10_000))] })
  rows = of_written(state, "e", limits)
  expect rows.count((_, preview) => preview is :ready(_)) == 3
  expect rows["3"] == :blocked(:changed_since([]))
}

type Length = Size where it <= 10_000
type Fate = kept | deleted | changed(Length)

test "whatever becomes of the records, an undo lists their changes exactly if it has room" (
  fates: [Fate; 4],
) {
  var state = notes()
  limits = edit_notes(edit state, "upper(body)")
  var full = of_written(state, "e"), bare = of_written(state, "e")
  for index, fate in fates {
    id = "{index}"
    match fate {
      :kept => expect full[id] is :ready(_)
      :deleted => {
        state.records.remove(("notes", id))
        full[id] = :blocked(:record_deleted)
        bare[id] = :blocked(:record_deleted)
      }
      :changed(length) => {
        text = Value.text("b".repeat(length))
        state.records.put(("notes", id), Record { values: [text] })
        full[id] = :blocked(:changed_since([Cell { column: 0, value: text }]))
        bare[id] = :blocked(:changed_since([]))
      }
    }
  }

  needed = full.values().sum(preview => sizes.of_preview(preview))
  expect of_written(state, "e", Limits { bytes: needed }) == full
  for bytes in [needed - 1, needed / 2, 0] {
    expect of_written(state, "e", Limits { bytes }) == bare
  }

  expect bare.values().sum(preview => sizes.of_preview(preview)) <= limits.bytes
}
