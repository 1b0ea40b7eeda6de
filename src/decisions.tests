// Compares previewing and accepting with a plain model, over generated histories. The model is
// written from the spec, and shares nothing with the code: it keeps whole copies of the records,
// and each recipe's effect is spelled out by hand.
import ./edit_views
import ./mass_edit { Recipe }
import ./samples { stamp, today }
import ./schema { Field, Record, Schema }
import ./value { Value }

type Small = Int where 0 <= it <= 2

type Example = swap | branch | ratio

fn Example.recipe(self) -> Recipe {
  (filter, assignments): (Text, List<(Text, Text)>) = match self {
    :swap => ("true", [("a", "b"), ("b", "a")])
    :branch => ("a = 1 or b = 1", [("c", "if(a = 1, 2, b)")])
    :ratio => ("c != 1", [("a", "b / b + 1")])
  }

  Recipe { table_name: "t", filter, assignments }
}

// The fields that are used or written, and the values to write, by position.
data Effect { relied_on: List<Size>, writes: List<(Size, Int)> }

// Returns none if the row isn't selected, or has no result.
fn Example.effect(self, row: [Int; 3]) -> Effect? {
  [a, b, c] = row
  match self {
    :swap => Effect { relied_on: [0, 1], writes: [(0, b), (1, a)] }
    :branch if a == 1 => Effect { relied_on: [0, 2], writes: [(2, 2)] }
    :branch if b == 1 => Effect { relied_on: [0, 1, 2], writes: [(2, b)] }
    :ratio if c != 1 and b != 0 => Effect { relied_on: [0, 1, 2], writes: [(0, 2)] }
    else => none
  }
}

fn Example.fails_for(self, row: [Int; 3]) -> Bool { self is :ratio and row[2] != 1 and row[1] == 0 }

data ModelEdit {
  example: Example,
  copies: Map<Int, [Int; 3]>,
  is_accepted: Bool = false,
  is_refreshed: Bool = false,
  are_failed_refreshed: Bool = false,
  set_aside: List<Int> = [],
}

data Model { rows: Map<Int, [Int; 3]>, edits: List<ModelEdit> = [] }

fn Model.accept(edit self, at: Size) {
  edit accepted = @edits[at]
  accepted.is_accepted = true
  for id, earlier in accepted.copies {
    effect = accepted.example.effect(earlier) else continue
    if edit @rows.get(id) is some(row)
        and effect.relied_on.all(field => row[field] == earlier[field]) {
      for (field, number) in effect.writes { row[field] = number }
    } else {
      accepted.set_aside.push(id)
    }
  }
}

fn record_of(row: [Int; 3]) -> Record {
  Record { values: row.map(number => Value.number(value.Wide(number))) }
}

fn save(edit state: State, selected: Selection) {
  submit(edit state, "{state.edits.size()}", selected, stamp)
}

// `accept`, `refresh` and `refresh_failed` count back from the newest edit.
type Step =
  | set(Small, Small, Small)
  | delete(Small)
  | submit(Example)
  | accept(Small)
  | refresh(Small)
  | refresh_failed(Small)

test "any history of changes and edits agrees with a plain model" (
  start: [[Small; 3]; 3],
  steps: [Step; 16],
) {
  var state = State {}, model = Model { rows: Map() }
  fields = ["a", "b", "c"].map(name => Field { name, kind: :number })
  state.tables.insert("t", Schema { fields })
  for id, [a, b, c] in start {
    model.rows[id] = [a, b, c]
    state.records.insert(("t", "{id}"), record_of([a, b, c]))
  }

  for step in steps {
    match step {
      :set(id, field, number) => {
        edit row = model.rows.get(id) else continue
        row[field] = number
        state.records.put(("t", "{id}"), record_of(row))
      }
      :delete(id) => {
        model.rows.retain((other, _) => other != id)
        state.records.remove(("t", "{id}"))
      }
      :submit(example) => {
        model.edits.push(ModelEdit { example, copies: model.rows })
        save(edit state, selection.of_table(state, example.recipe(), today))
      }
      :accept(back) => {
        at = Size.of(model.edits.size - 1 - back) else continue
        if model.edits[at].is_accepted {
          expect accept(edit state, "{at}", stamp) fails error.Error { status: 409, .. }
        } else {
          model.accept(at)
          accept(edit state, "{at}", stamp)
        }

        set_aside = state.conflicts.keys_in(:under("{at}")).map(key => key.1)
        expect set_aside == model.edits[at].set_aside.map(id => "{id}")
      }
      :refresh(back) => {
        at = Size.of(model.edits.size - 1 - back) else continue
        ModelEdit { example, set_aside, .. } = copy model.edits[at]
        if set_aside.is_empty() { continue }
        if model.edits[at].is_refreshed {
          expect selection.of_set_aside(state, "{at}", today) fails error.Error { status: 409, .. }
          continue
        }

        model.edits[at].is_refreshed = true
        var copies = copy model.rows
        copies.retain((id, _) => set_aside.has(id))
        model.edits.push(ModelEdit { example, copies })
        save(edit state, selection.of_set_aside(state, "{at}", today))
      }
      :refresh_failed(back) => {
        at = Size.of(model.edits.size - 1 - back) else continue
        earlier = copy model.edits[at]
        failed = earlier.copies.keys().filter(id => earlier.example.fails_for(earlier.copies[id]))
        if not earlier.is_accepted or failed.is_empty() or earlier.are_failed_refreshed {
          expect selection.of_failed(state, "{at}", today) fails error.Error { status: 409, .. }
          continue
        }

        model.edits[at].are_failed_refreshed = true
        var copies = copy model.rows
        copies.retain((id, _) => failed.has(id))
        model.edits.push(ModelEdit { example: earlier.example, copies })
        save(edit state, selection.of_failed(state, "{at}", today))
      }
    }

    for id in 0..3 {
      expect state.records.get(("t", "{id}")) == model.rows.get(id).map(row => record_of(row))
    }
  }
}

// The data as earlier releases left it, when they refreshed an edit only once. Edit "a" set a row
// aside, and its fresh preview "b" was rejected. They kept "a" as it is if "b" was then deleted.
fn rejected_by_an_earlier_release() -> State {
  var state = State {}
  fields = ["a", "b", "c"].map(name => Field { name, kind: :number })
  state.tables.insert("t", Schema { fields })
  state.records.insert(("t", "0"), record_of([0, 1, 2]))

  pending = MassEdit {
    origin: :formulas(Example.swap.recipe()),
    submitted: stamp,
    ready: 1,
    failed: 0,
  }

  state.edits.insert("a", MassEdit {
    ..pending,
    status: :accepted(stamp),
    latest_set_aside_refresh: "b",
  })

  state.conflicts.insert(("a", "0"), :changed([1]))
  state.edits.insert("b", MassEdit { ..pending, status: :rejected(stamp), refresh_of: "a" })
  state
}

fn refresh(edit state: State, id: Str, fresh_id: Str) {
  selected = selection.of_set_aside(state, id, today)
  submit(edit state, fresh_id, selected, stamp)
}

fn shown_refreshed_as(state: State, id: Str) -> Text? {
  edit_views.of_edit(state, id).refreshed_as else panic("it's always shown")
}

test "an edit whose fresh preview an earlier release rejected can be refreshed" {
  var state = rejected_by_an_earlier_release()
  if each(false, true) { delete(edit state, "b") }
  expect shown_refreshed_as(state, "a") is none
  refresh(edit state, "a", "c")
  expect shown_refreshed_as(state, "a") == "c" and state.mass_edit("c").ready == 1
}

test "an edit whose fresh preview an earlier release deleted stays refreshed" {
  var state = rejected_by_an_earlier_release()
  state.edits.remove("b")
  expect shown_refreshed_as(state, "a") == "b"
  expect refresh(edit state, "a", "c") fails error.Error { status: 409, .. }
}
