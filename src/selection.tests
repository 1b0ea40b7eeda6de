import ./samples { today }
import ./schema { Field, Schema }

// Three notes of 1,000 bytes, and a short one.
pub fn notes() -> State {
  var state = State {}
  state.tables.insert("notes", Schema { fields: [Field { name: "body", kind: :text }] })
  for index, size in [1_000, 1_000, 1_000, 1] {
    state.records.insert(("notes", "{index}"), Record { values: [:text("a".repeat(size))] })
  }

  state
}

fn select(limits: Limits) -> Selection {
  recipe = Recipe {
    table_name: "notes",
    filter: "body != 'a'",
    assignments: [("body", "upper(body)")],
  }

  of_table(notes(), recipe, today, limits)
}

test "a selection that's too large is refused, and never cut short" {
  expect select(Limits { rows: 3, bytes: 11_000 }).rows.keys() == ["0", "1", "2"]
  expect select(each(Limits { rows: 2 }, Limits { bytes: 9_000 })) fails error.Error {
    status: 422,
    ..,
  }
}

test "the refusal counts failed rows apart, since the filter may not have selected them" {
  recipe = Recipe {
    table_name: "notes",
    filter: "number(body) > 3",
    assignments: [("body", "'late'")],
  }

  _ = of_table(notes(), recipe, today, Limits { rows: 3 }) catch e {
    expect e.public_message()
      == "it's too large for one edit, which was full at 0 ready and 3 failed rows"
    return
  }

  panic("it wasn't refused")
}
