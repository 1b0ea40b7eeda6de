// These tests break each rule in `State.rules` on purpose. The routes never do, so nothing else
// would notice if a rule were weakened or removed.
import ./mass_edit { Recipe, Stamp }
import ./plan { Plan, Write }
import ./schema { Cell, Field }
import ./value { Number }

const counters = Schema { fields: [Field { name: "n", kind: :number }] }

fn counter(n: Number) -> Record { Record { values: [:number(n)] } }

const stamp = Stamp { member_id: "someone", name: "Someone", at: Moment.epoch() }

const doubling = MassEdit {
  recipe: Recipe { table_name: "t", filter: "true", assignments: [("n", "n * 2")] },
  submitted: stamp,
  ready: 1,
  failed: 0,
}

// The preview of a record that goes from 1 to `n`.
fn one_to(n: Number) -> Preview {
  writes: List<Write> = [Write { column: 0, value: :number(n), reads: [0] }]
  :ready(Plan { filter_reads: [], writes, seen: [Cell { column: 0, value: :number(1) }] })
}

// One table with the records a and b, and the edit e, which selected only a.
fn example() -> State {
  var state = State {}
  state.tables.insert("t", counters)
  for id in ["a", "b"] { state.records.insert(("t", id), counter(1)) }
  state.edits.insert("e", doubling)
  state.previews.insert(("e", "a"), one_to(2))
  state
}

// Returns the name of the rule that stops someone in this role from making the change, or "".
fn refusal(role: Role, before: State, change: fn(edit State)) -> Text {
  var after = copy before, tx = saved_state.fake_tx("someone", Moment.epoch(), role.rank)
  change(edit after)
  saved_state.run_rules(before, after, edit tx)
  tx.broken_rule?.text() else ""
}

test "only a manager adds a table, and it then stays as it is" {
  expect refusal(:manager, example(), state => state.tables.put("u", counters)) == ""
  expect refusal(:analyst, example(), state => state.tables.put("u", counters))
    == "only a manager adds a table"
  expect refusal(:admin, example(), state => state.tables.remove("t"))
    == "a table's fields never change"
}

test "a record has to fit its table" {
  expect refusal(:analyst, example(), state => state.records.put(("t", "a"), counter(2))) == ""

  rule = "a record fits its table"
  misfit = each(
    Record { values: [] },
    Record { values: [:text("1")] },
    Record { values: [:blank, :blank] },
  )
  expect refusal(:analyst, example(), state => state.records.put(("t", "a"), misfit)) == rule
  expect refusal(:analyst, example(), state => state.records.put(("u", "a"), counter(1))) == rule
}

test "a preview's rows can't be changed, added to or removed" {
  rule = "a preview never changes"
  key = each(("e", "a"), ("e", "b"), ("other", "a"))
  expect refusal(:admin, example(), state => state.previews.put(key, one_to(3))) == rule
  expect refusal(:admin, example(), state => state.previews.remove(("e", "a"))) == rule
}
