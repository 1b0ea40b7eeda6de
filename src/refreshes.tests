// Follows one edit and all its fresh previews through generated histories. The edit adds 1 to each
// record's `writes`, so the records themselves show a row that's written twice, or never.
import time { Date }
import ./decisions
import ./edit_views
import ./mass_edit { Recipe, Stamp }
import ./schema { Field, Record, Schema }
import ./selection { Selection }
import ./state { State }
import ./value { Value }

const today = Date { year: 2027, month: 3, day: 1 }
const stamp = Stamp { member_id: "mia", name: "Mia", at: Moment.epoch() }
const record_ids: List<Text> = ["a", "b", "c"]

const counting = Recipe {
  table_name: "t",
  filter: "changes >= 0",
  assignments: [("writes", "writes + 1")],
}

type Family {
  state: State = State {},
  saved: Int = 0,                 // how many edits there have been
  changes: Int = 0,               // how many changes to records there have been
  unsaved: List<Selection> = [],  // the refreshes that are between their preview and save
  finished: Set<Text> = Set(),    // the edits that have had a fresh preview accepted
}

// Starts with an accepted edit, which wrote the first record and set the others aside.
fn Family.new() -> Family {
  var family = Family {}
  fields = ["writes", "changes"].map(name => Field { name, kind: :number })
  family.state.tables.insert("t", Schema { fields })
  for id in record_ids {
    family.state.records.insert(("t", id), Record { values: [:number(0), :number(0)] })
  }

  first = family.save(selection.of_table(family.state, counting, today))
  for id in record_ids[1..] { family.change(id) }
  family.accept(first)
  family
}

fn Family.writes(self, id: Str) -> Value {
  record = @state.records.get(("t", id)) else panic("no record is deleted")
  record.values[0]
}

fn Family.change(edit self, id: Str) {
  @changes += 1
  @state.records.put(("t", id), Record { values: [@writes(id), :number(value.Wide(@changes))] })
}

fn Family.save(edit self, selected: Selection) -> Text {
  @saved += 1
  id = @saved.zero_pad(3)
  decisions.submit(edit @state, id, selected, stamp)
  id
}

fn Family.accept(edit self, id: Str) {
  decisions.accept(edit @state, id, stamp)
  if @state.mass_edit(id).refresh_of is some(earlier) { @finished.add(earlier) }
}

fn Family.edits(self) -> List<Text> { @state.edits.all().keys() }

fn Family.pending(self) -> List<Text> {
  @edits().filter(id => @state.mass_edit(id).status is :pending)
}

fn Family.set_aside(self, id: Str) -> List<Text> {
  @state.conflicts.keys_in(:under(id)).map(key => key.1)
}

// Whether the edit has set-aside rows that no fresh preview is dealing with, or has dealt with.
fn Family.is_waiting(self, id: Str) -> Bool {
  not @set_aside(id).is_empty()
    and not @finished.has(id)
    and @pending().all(other => @state.mass_edit(other).refresh_of != id)
}

// The number picks one of the records, edits or unsaved refreshes that the step could be for.
type Step = change(u8) | preview(u8) | save(u8) | accept(u8) | reject(u8) | delete(u8)

fn one_of(ids: [Text], number: u8) -> Text? {
  if ids.is_empty() { none } else { ids[number % ids.size] }
}

fn Family.take_step(edit self, step: Step) {
  match step {
    :change(number) => @change(record_ids[number % record_ids.size])
    :preview(number) => {
      id = one_of(@edits().filter(each => @is_waiting(each)), number) else return

      // Two analysts ask at once, and anything may happen before either one's is saved.
      for _ in 0..2 { @unsaved.push(selection.of_set_aside(@state, id, today)) }
    }
    :save(number) => {
      if @unsaved.is_empty() { return }
      selected = @unsaved.remove(number % @unsaved.size)
      id = selected.refresh?.earlier_id else panic("it's a refresh")
      if @is_waiting(id) {
        _ = @save(selected)
      } else {
        status = if @state.edits.has(id) { 409 } else { 404 }
        expect (@save(selected) catch e { "{e.status}" }) == "{status}"
      }
    }
    :accept(number) => @accept(one_of(@pending(), number) else return)
    :reject(number) => @reject(one_of(@pending(), number) else return)
    :delete(number) => {
      id = one_of(@edits().filter(each => not @pending().has(each)), number) else return

      // Deleting the last edit that has rows waiting would usually end the history.
      if number < 32 or not @is_waiting(id) { decisions.forget(edit @state, id) }
    }
  }
}

fn Family.reject(edit self, id: Str) { decisions.reject(edit @state, id, stamp, :manager) }

test "whatever is refreshed, rejected or deleted, no row is written twice or stranded" (
  steps: [Step; 48],
) {
  var family = Family()
  for step in steps {
    family.take_step(step)
    expect record_ids.all(id => family.writes(id) is :number(writes) and writes <= 1)
    for id in family.edits().filter(each => not family.set_aside(each).is_empty()) {
      is_shown_waiting = edit_views.of_edit(family.state, id).refreshed_as is some(none)
      expect is_shown_waiting == family.is_waiting(id)
    }
  }

  // Even if everything that's pending is now rejected, each waiting row can be written, once.
  for id in family.pending() { family.reject(id) }
  for id in family.edits().filter(each => family.is_waiting(each)) {
    family.accept(family.save(selection.of_set_aside(family.state, id, today)))
    expect family.set_aside(id).all(record_id => family.writes(record_id) == :number(1))
  }
}
