// What the tests in src/rules share. Those break each rule on purpose. The routes never do, so
// nothing else would notice if a rule were weakened or removed.
import ./mass_edit { Status }
import ./plan { Write }
import ./samples { stamp }
import ./schema { Cell, Field }
import ./value { Number }

const counters = Schema { fields: [Field { name: "n", kind: :number }] }

fn counter(n: Number) -> Record { Record { values: [:number(n)] } }

const recipe = Recipe { table_name: "t", filter: "true", assignments: [("n", "n * 2")] }
const doubling = MassEdit { origin: :formulas(recipe), submitted: stamp, ready: 1, failed: 0 }

// The preview of a record that goes from 1 to `n`.
fn one_to(n: Number) -> Preview {
  writes: List<Write> = [Write { column: 0, value: :number(n), reads: [0] }]
  :ready(Plan { filter_reads: [], writes, seen: [Cell { column: 0, value: :number(1) }] })
}

// One table with the records a and b, and the edit e, which selected only a.
fn example() -> State {
  var state = State {}
  state.tables.insert("t", counters)
  for id in ["a", "b"] { state.records.insert(("t", id), counter(1)) }
  state.edits.insert("e", doubling)
  state.previews.insert(("e", "a"), one_to(2))
  state
}

// Returns the name of the rule that stops someone in this role from making the change, or "".
fn refusal(role: Role, before: State, change: fn(edit State)) -> Text {
  var after = copy before, tx = saved_state.fake_tx(stamp.member_id, Moment.epoch(), role.rank)
  change(edit after)
  saved_state.run_rules(before, after, edit tx)
  tx.broken_rule?.text() else ""
}

fn mark_accepted(edit state: State) {
  state.edits.put("e", MassEdit { ..doubling, status: :accepted(stamp) })
}

// The rule that stops a change which accepts the edit, and puts `n` in that record.
fn refusal_to_accept(role: Role, before: State, id: Str, n: Number) -> Text {
  refusal(role, before, state => {
    mark_accepted(edit state)
    state.records.put(("t", id), counter(n))
  })
}

fn link(edit state: State, id: Str, kind: Unwritten, fresh_id: Text?) {
  state.edits.put(id, match kind {
    :set_aside => MassEdit { ..state.mass_edit(id), latest_set_aside_refresh: fresh_id }
    :failed => MassEdit { ..state.mass_edit(id), latest_failed_refresh: fresh_id }
  })
}

fn add_fresh_preview(
  edit state: State,
  id: Str,
  kind: Unwritten,
  fresh_id: Str,
  status: Status = :pending,
) {
  state.edits.put(fresh_id, MassEdit { ..doubling, status, refresh_of: id })
  link(edit state, id, kind, fresh_id)
}

const undoing = MassEdit { ..doubling, origin: :undo(Undo { table_name: "t", original_id: "e" }) }
