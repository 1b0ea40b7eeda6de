import ../mass_edit { Status }
import ../plan { Failure }
import ../samples { stamp }

// The edit e was accepted, and has the fresh preview f.
fn refreshed(kind: Unwritten, status: Status) -> State {
  var state = example()
  mark_accepted(edit state)
  add_fresh_preview(edit state, "e", kind, "f", status)
  state
}

const one_fresh_preview = "an edit has one fresh preview of each kind, apart from rejected ones"

test "a fresh preview that's pending or was accepted can't be replaced or forgotten" {
  kind = each(Unwritten.all)
  var before = refreshed(kind, each(:pending, :accepted(stamp)))
  if before.mass_edit("f").status is :accepted(_) and each(false, true) { before.edits.remove("f") }
  expect refusal(:admin, before, state => add_fresh_preview(edit state, "e", kind, "g"))
    == one_fresh_preview
  expect refusal(:admin, before, state => link(edit state, "e", kind, none)) == one_fresh_preview
}

test "an edit and its new fresh preview have to name each other" {
  kind = each(Unwritten.all)
  var before = refreshed(kind, :rejected(stamp))
  if each(false, true) { link(edit before, "e", kind, none) }
  expect refusal(:analyst, before, state => add_fresh_preview(edit state, "e", kind, "g")) == ""

  unnamed = MassEdit { ..doubling, refresh_of: "e" }
  expect refusal(:admin, before, state => state.edits.put("g", unnamed)) == one_fresh_preview
  expect refusal(:admin, before, state => link(edit state, "e", kind, "g")) == one_fresh_preview
}

test "set-aside and failed rows each get a fresh preview, and can't share one" {
  (kind, other): (Unwritten, Unwritten) = each((:set_aside, :failed), (:failed, :set_aside))
  before = refreshed(kind, each(:pending, :accepted(stamp)))
  expect refusal(:analyst, before, state => add_fresh_preview(edit state, "e", other, "g")) == ""
  expect refusal(:admin, before, state => link(edit state, "e", other, "f")) == one_fresh_preview

  for_both = refusal(:admin, refreshed(kind, :rejected(stamp)), state => {
    add_fresh_preview(edit state, "e", kind, "g")
    link(edit state, "e", other, "g")
  })

  expect for_both == one_fresh_preview
}

test "a rejected fresh preview can't be deleted while its edit names it" {
  kind = each(Unwritten.all)
  var before = refreshed(kind, :rejected(stamp))
  expect refusal(:admin, before, state => state.edits.remove("f"))
    == "a fresh preview that was rejected never stops another, even once it's deleted"

  link(edit before, "e", kind, none)
  expect refusal(:admin, before, state => state.edits.remove("f")) == ""
}

test "a fresh preview of failed rows can't have one that was written, set aside or left out" {
  var before = example()
  mark_accepted(edit before)
  if each(false, true) { before.conflicts.put(("e", "a"), :deleted) }
  before.previews.put(("e", "c"), :failed(Failure { column: 0, problem: :blank_value, seen: [] }))

  rule = "a fresh preview of failed rows has only records that failed"
  for (record_id, expected) in [("a", rule), ("b", rule), ("c", "")] {
    broken = refusal(:analyst, before, state => {
      add_fresh_preview(edit state, "e", :failed, "f")
      state.previews.put(("f", record_id), one_to(2))
    })

    expect broken == expected
  }
}
