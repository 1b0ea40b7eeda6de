import ../samples { stamp }

test "accepting can't write another value or record, or over someone's change" {
  rule = "accepting writes only what the preview showed"
  expect refusal_to_accept(:manager, example(), "a", 3) == rule
  expect refusal_to_accept(:manager, example(), "b", 2) == rule

  var changed = example()
  changed.records.put(("t", "a"), counter(7))
  expect refusal_to_accept(:manager, changed, "a", 2) == rule
}

test "a row is set aside only as its edit is accepted, and stays so" {
  rule = "only accepting sets a row aside, and it stays there"
  expect refusal(:admin, example(), state => state.conflicts.put(("e", "a"), :deleted)) == rule

  var accepted = example()
  mark_accepted(edit accepted)
  accepted.conflicts.put(("e", "a"), :deleted)
  expect refusal(:admin, accepted, state => state.conflicts.remove(("e", "a"))) == rule
}

type Paperwork = submit | refresh | refresh_failed | undo | reject | delete

fn Paperwork.apply(self, edit state: State) {
  match self {
    :submit => state.edits.put("f", doubling)
    :refresh => add_fresh_preview(edit state, "done", :set_aside, "f")
    :refresh_failed => add_fresh_preview(edit state, "done", :failed, "f")
    :undo => {
      state.edits.put("u", MassEdit {
        ..undoing,
        origin: :undo(Undo { table_name: "t", original_id: "done" }),
      })

      state.edits.put("done", MassEdit { ..state.mass_edit("done"), latest_undo: "u" })
    }
    :reject => state.edits.put("e", MassEdit { ..doubling, status: :rejected(stamp) })
    :delete => state.edits.remove("done")
  }
}

test "no step of an edit but accepting can add, change or remove a record" {
  var before = example()
  before.edits.put("done", MassEdit { ..doubling, status: :accepted(stamp) })
  step = each(Paperwork.all)
  expect refusal(:admin, before, state => step.apply(edit state)) == ""

  (id, record): (Text, Record?) =
    each(("a", some(counter(2))), ("c", some(counter(1))), ("b", none))
  broken = refusal(:admin, before, state => {
    step.apply(edit state)
    if record is some(new) {
      state.records.put(("t", id), new)
    } else {
      state.records.remove(("t", id))
    }
  })

  expect broken == "submitting, refreshing, rejecting or deleting an edit changes no record"
}
