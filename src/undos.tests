// Follows one edit and all its undos through generated histories. Someone keeps putting the edit's
// value back in the records, so only the stored marks can stop a row from being undone twice.
import ./decisions
import ./edit_views
import ./mass_edit { Recipe }
import ./samples { stamp, today }
import ./schema { Field, Record, Schema }
import ./selection
import ./state { State }
import ./value { Number }

const record_ids: List<Text> = ["a", "b", "c"]

// A record's value before the edit, after it, and after someone else's change. Only an undo ever
// writes the first again.
const replaced: Number = 0
const written: Number = 1
const other: Number = 2

fn holding(n: Number) -> Record { Record { values: [:number(n)] } }

type Trial {
  state: State = State {},
  undos: List<Text> = [],  // every undo that there has been
  pending: Text? = none,
  put_back: List<Text> = [],  // a record's id, for each time that an undo changed it
}

// Starts with the accepted edit e, which wrote every record.
fn Trial.new() -> Trial {
  var state = State {}
  state.tables.insert("t", Schema { fields: [Field { name: "n", kind: :number }] })
  for id in record_ids { state.records.insert(("t", id), holding(replaced)) }

  recipe = Recipe { table_name: "t", filter: "true", assignments: [("n", "n + 1")] }
  selected = selection.of_table(state, recipe, today)
  decisions.submit(edit state, "e", selected, stamp)
  decisions.accept(edit state, "e", stamp)
  Trial { state }
}

// The status and code that asking for an undo should get. A 404 only gets its code as it's sent.
fn Trial.refusal(self) -> Text? {
  if not @state.edits.has("e") { return "404 " }
  if @pending is not none { return "409 undo_pending" }
  if @put_back.size == record_ids.size { "409 nothing_to_undo" } else { none }
}

fn Trial.ask(edit self) {
  id = "u{@undos.size}"
  expected = @refusal()
  decisions.submit_undo(edit @state, id, "e", stamp) catch e {
    expect expected == "{e.status} {e.client_code()}"
    return
  }

  expect expected is none
  @undos.push(id)
  @pending = id
}

fn Trial.accept(edit self) {
  id = @pending.take() else return
  before = copy @state.records
  decisions.accept(edit @state, id, stamp)
  for record_id in record_ids {
    (was, now) = (before.get(("t", record_id)), @state.records.get(("t", record_id)))
    if was == now { continue }
    expect was == holding(written) and now == holding(replaced)
    expect not @put_back.has(record_id)
    @put_back.push(record_id)
  }
}

// The number picks a record or an undo.
type Step = change(u8) | rewrite(u8) | ask | accept | reject | delete(u8)

fn Trial.take_step(edit self, step: Step) {
  match step {
    :change(number) => @state.records.put(("t", record_ids[number % 3]), holding(other))
    :rewrite(number) => @state.records.put(("t", record_ids[number % 3]), holding(written))
    :ask => @ask()
    :accept => @accept()
    :reject => decisions.reject(edit @state, @pending.take() else return, stamp, :manager)
    :delete(number) => {
      // Deleting the edit itself soon ends the history, so it's rare.
      id = if number == 7 { "e" } else { @undos.get(number % 4) else return }
      if @state.edits.has(id) and @pending != id { decisions.delete(edit @state, id) }
    }
  }
}

test "whatever is changed, rejected or deleted, each row can be undone just once" (
  steps: [Step; 48],
) {
  var trial = Trial()
  for step in steps {
    trial.take_step(step)
    if trial.state.edits.has("e") {
      expect edit_views.of_edit(trial.state, "e").pending_undo == some(trial.pending)
      expect trial.state.undone.all().keys().map(key => key.1) == trial.put_back.sorted()
    } else {
      expect trial.state.undone.size() == 0
    }
  }

  // Once every record holds the edit's value again, one more undo finishes the job.
  trial.take_step(:reject)
  for at in 0..3 { trial.take_step(:rewrite(u8(at))) }
  trial.ask()
  trial.accept()
  expect trial.put_back.sorted() == record_ids or not trial.state.edits.has("e")
}
