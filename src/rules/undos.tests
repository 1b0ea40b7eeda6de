import ../plan { Write }
import ../samples { stamp }
import ../schema { Cell }
import ../value { Number }

// The preview of an undo, for a record that goes from 2 to `n`.
fn two_to(n: Number) -> Preview {
  writes: List<Write> = [Write { column: 0, value: :number(n), reads: [] }]
  :ready(Plan { filter_reads: [], writes, seen: [Cell { column: 0, value: :number(2) }] })
}

// The edit e was accepted, and wrote the record a.
fn written() -> State {
  var state = example()
  mark_accepted(edit state)
  state.records.put(("t", "a"), counter(2))
  state
}

fn add_undo(edit state: State, id: Str, row: Preview = two_to(1)) {
  state.edits.put(id, undoing)
  state.previews.put((id, "a"), row)
  state.edits.put("e", MassEdit { ..state.mass_edit("e"), latest_undo: id })
}

// The edit e has the pending undo u.
fn being_undone() -> State {
  var state = written()
  add_undo(edit state, "u")
  state
}

fn accept_undo(edit state: State) {
  state.edits.put("u", MassEdit { ..undoing, status: :accepted(stamp) })
  state.records.put(("t", "a"), counter(1))
  state.undone.put(("e", "a"), "u")
}

const undo_reverses = "an undo reverses rows that are written, and nothing else"

test "a row is marked undone only as its undo is accepted, and stays so" {
  rule = "only accepting its undo marks a row undone, for good"
  expect refusal(:manager, being_undone(), state => accept_undo(edit state)) == ""
  expect refusal(:admin, being_undone(), state => state.undone.put(("e", "a"), "u")) == rule

  var undone = being_undone()
  accept_undo(edit undone)
  expect refusal(:admin, undone, state => state.undone.remove(("e", "a"))) == rule

  var twice = being_undone()
  twice.undone.put(("e", "a"), "earlier")
  twice.records.put(("t", "a"), counter(1))
  expect refusal(:admin, twice, state => accept_undo(edit state)) == rule
}

test "an undo can't write a row again, or without marking it" {
  rule = "an undo writes no row that's undone, and marks those it writes"
  var twice = being_undone()
  twice.undone.put(("e", "a"), "earlier")
  expect refusal(:admin, twice, state => accept_undo(edit state)) == rule

  unmarked = refusal(:admin, being_undone(), state => {
    accept_undo(edit state)
    state.undone.remove(("e", "a"))
  })

  expect unmarked == rule
}

test "an edit gets no second pending undo, and has to name its first" {
  rule = "an edit names each new undo, and gets none while it names a pending one"
  expect refusal(:analyst, written(), state => add_undo(edit state, "u")) == ""
  expect refusal(:admin, being_undone(), state => add_undo(edit state, "v")) == rule
  expect refusal(:admin, written(), state => state.edits.put("u", undoing)) == rule
  expect refusal(:admin, being_undone(), state => mark_accepted(edit state)) == rule
}

test "an undo has to watch what was written, and put back what that replaced" {
  :ready(right) = two_to(1) else panic("it's ready")
  wrong: Preview = each(
    two_to(0),
    one_to(1),
    :ready(Plan { ..right, seen: [] }),
    :ready(Plan { ..right, writes: [] }),
  )

  expect refusal(:admin, written(), state => add_undo(edit state, "u", wrong)) == undo_reverses
}

test "an undo can't have a row that was set aside, undone or never selected" {
  var before = written()
  match each(0..3) {
    0 => before.conflicts.put(("e", "a"), :deleted)
    1 => before.undone.put(("e", "a"), "earlier")
    else => before.previews.remove(("e", "a"))
  }

  expect refusal(:admin, before, state => add_undo(edit state, "u")) == undo_reverses
}
