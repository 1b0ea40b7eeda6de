// Follows one edit and all its fresh previews through generated histories. The edit adds 1 to each
// record's `writes`, so the records themselves show a row that's written twice, or never. A
// row fails while its `changes` is blank.
import ./decisions
import ./edit_views
import ./mass_edit { Recipe, Unwritten }
import ./samples { stamp, today }
import ./schema { Field, Record, Schema }
import ./selection { Refresh, Selection }
import ./state { State }
import ./value { Value }

const record_ids: List<Text> = ["a", "b", "c", "d", "e"]

const counting = Recipe {
  table_name: "t",
  filter: "changes >= 0",
  assignments: [("writes", "writes + 1")],
}

type Family {
  state: State = State {},
  saved: Int = 0,                         // how many edits there have been
  changes: Int = 0,                       // how many changes to records there have been
  unsaved: List<Selection> = [],          // the refreshes that are between their preview and save
  made_from: Map<Text, Refresh> = Map(),  // by the fresh preview's id
  finished: List<Refresh> = [],           // the rows that have had a fresh preview accepted
}

// Starts with an accepted edit, which wrote the first record, set two aside and failed on two.
fn Family.new() -> Family {
  var family = Family {}
  fields = ["writes", "changes"].map(name => Field { name, kind: :number })
  family.state.tables.insert("t", Schema { fields })
  for id in record_ids {
    family.state.records.insert(("t", id), Record { values: [:number(0), :number(0)] })
  }

  for id in record_ids[3..] { family.clear(id) }
  first = family.save(selection.of_table(family.state, counting, today))
  for id in record_ids[1..3] { family.change(id) }
  family.accept(first)
  family
}

fn Family.writes(self, id: Str) -> Value {
  record = @state.records.get(("t", id)) else panic("no record is deleted")
  record.values[0]
}

fn Family.change(edit self, id: Str) {
  @changes += 1
  @state.records.put(("t", id), Record { values: [@writes(id), :number(value.Wide(@changes))] })
}

fn Family.clear(edit self, id: Str) {
  @state.records.put(("t", id), Record { values: [@writes(id), :blank] })
}

fn Family.preview(self, rows: Refresh) -> Selection {
  match rows.kind {
    :set_aside => selection.of_set_aside(@state, rows.earlier_id, today)
    :failed => selection.of_failed(@state, rows.earlier_id, today)
  }
}

fn Family.save(edit self, selected: Selection) -> Text {
  @saved += 1
  id = @saved.zero_pad(3)
  decisions.submit(edit @state, id, selected, stamp)
  if selected.refresh is some(rows) { @made_from[id] = rows }
  id
}

fn Family.accept(edit self, id: Str) {
  decisions.accept(edit @state, id, stamp)
  if @made_from.get(id) is some(rows) { @finished.push(rows) }
}

fn Family.edits(self) -> List<Text> { @state.edits.all().keys() }

fn Family.pending(self) -> List<Text> {
  @edits().filter(id => @state.mass_edit(id).status is :pending)
}

fn Family.records_of(self, rows: Refresh) -> List<Text> {
  record_ids.filter(id => match rows.kind {
    :set_aside => @state.conflicts.has((rows.earlier_id, id))
    :failed => @state.previews.get((rows.earlier_id, id)) is some(:failed(_))
  })
}

// Whether an accepted edit has such rows, and no fresh preview is dealing with them or has done so.
fn Family.is_waiting(self, rows: Refresh) -> Bool {
  @state.edits.get(rows.earlier_id)?.status is some(:accepted(_))
    and not @records_of(rows).is_empty()
    and not @finished.has(rows)
    and @pending().all(other => @made_from.get(other) != rows)
}

fn Family.waiting(self) -> List<Refresh> {
  @edits()
    .flat_map(earlier_id => Unwritten.all.map(kind => Refresh { earlier_id, kind }))
    .filter(rows => @is_waiting(rows))
}

// The number picks one of the records, edits or unsaved refreshes that the step could be for.
type Step = change(u8) | clear(u8) | preview(u8) | save(u8) | accept(u8) | reject(u8) | delete(u8)

fn one_of(ids: [Text], number: u8) -> Text? {
  if ids.is_empty() { none } else { ids[number % ids.size] }
}

fn Family.take_step(edit self, step: Step) {
  match step {
    :change(number) => @change(record_ids[number % record_ids.size])
    :clear(number) => @clear(record_ids[number % record_ids.size])
    :preview(number) => {
      waiting = @waiting()
      if waiting.is_empty() { return }

      // Two analysts ask at once, and anything may happen before either one's is saved.
      for _ in 0..2 { @unsaved.push(@preview(waiting[number % waiting.size])) }
    }
    :save(number) => {
      if @unsaved.is_empty() { return }
      selected = @unsaved.remove(number % @unsaved.size)
      rows = selected.refresh else panic("it's a refresh")
      if @is_waiting(rows) {
        _ = @save(selected)
      } else {
        status = if @state.edits.has(rows.earlier_id) { 409 } else { 404 }
        expect (@save(selected) catch e { "{e.status}" }) == "{status}"
      }
    }
    :accept(number) => @accept(one_of(@pending(), number) else return)
    :reject(number) => @reject(one_of(@pending(), number) else return)
    :delete(number) => {
      id = one_of(@edits().filter(each => not @pending().has(each)), number) else return

      // Deleting the last edit that has rows waiting would usually end the history.
      if number < 32 or @waiting().all(rows => rows.earlier_id != id) {
        decisions.delete(edit @state, id)
      }
    }
  }
}

fn Family.reject(edit self, id: Str) { decisions.reject(edit @state, id, stamp, :manager) }

test "whatever is refreshed, rejected or deleted, no row is written twice or stranded" (
  steps: [Step; 56],
) {
  var family = Family()
  for step in steps {
    family.take_step(step)
    expect record_ids.all(id => family.writes(id) is :number(writes) and writes <= 1)
    for id in family.edits() {
      set_aside = Refresh { earlier_id: id, kind: :set_aside }
      if family.records_of(set_aside).is_empty() { continue }
      is_shown_waiting = edit_views.of_edit(family.state, id).refreshed_as is some(none)
      expect is_shown_waiting == family.is_waiting(set_aside)
    }
  }

  // Even if everything that's pending is now rejected, each waiting row can be written, once.
  for id in family.pending() { family.reject(id) }
  for id in record_ids { family.change(id) }
  for rows in family.waiting() {
    family.accept(family.save(family.preview(rows)))
    expect family.records_of(rows).all(record_id => family.writes(record_id) == :number(1))
  }
}
