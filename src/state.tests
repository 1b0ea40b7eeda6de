// These tests break each rule in `State.rules` on purpose. The routes never do, so nothing else
// would notice if a rule were weakened or removed.
import ./schema { Field }
import ./value { Number }

const counters = Schema { fields: [Field { name: "n", kind: :number }] }

fn counter(n: Number) -> Record { Record { values: [:number(n)] } }

// One table, with the records a and b.
fn example() -> State {
  var state = State {}
  state.tables.insert("t", counters)
  for id in ["a", "b"] { state.records.insert(("t", id), counter(1)) }
  state
}

// Returns the name of the rule that stops someone in this role from making the change, or "".
fn refusal(role: Role, before: State, change: fn(edit State)) -> Text {
  var after = copy before, tx = saved_state.fake_tx("someone", Moment.epoch(), role.rank)
  change(edit after)
  saved_state.run_rules(before, after, edit tx)
  tx.broken_rule?.text() else ""
}

test "only a manager adds a table, and it then stays as it is" {
  expect refusal(:manager, example(), state => state.tables.put("u", counters)) == ""
  expect refusal(:analyst, example(), state => state.tables.put("u", counters))
    == "only a manager adds a table"
  expect refusal(:admin, example(), state => state.tables.remove("t"))
    == "a table's fields never change"
}

test "a record has to fit its table" {
  expect refusal(:analyst, example(), state => state.records.put(("t", "a"), counter(2))) == ""

  rule = "a record fits its table"
  misfit = each(
    Record { values: [] },
    Record { values: [:text("1")] },
    Record { values: [:blank, :blank] },
  )
  expect refusal(:analyst, example(), state => state.records.put(("t", "a"), misfit)) == rule
  expect refusal(:analyst, example(), state => state.records.put(("u", "a"), counter(1))) == rule
}
