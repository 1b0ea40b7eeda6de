// A plain model of a mass edit, written from SPEC.md and README.md. It keeps a whole copy of each
// record that it previewed, and says what the API should show.
import json { Json }
import random { Rng }
import time { Date }
import ./model { Row, Slot, Term }

// A table's records, by id.
pub type Rows = Map<Text, Row>

pub data Formulas { filter: Term, set: List<(Text, Term)> }

// A random filter, and one to three assignments.
pub fn any_formulas(edit rng: Rng) -> Formulas {
  var slots = Slot.all.map(slot => slot), set = List<(Text, Term)>()
  rng.shuffle(edit slots)
  for slot in slots[..1 + rng.below(3)] {
    set.push((slot.name, model.any_term(edit rng, slot.sort, rng.below(3))))
  }

  Formulas { filter: model.any_term(edit rng, :boolean, rng.below(3)), set }
}

pub data ShownWrite is Json { value: json.Tree, reads: Set<Text> }
pub data ShownProblem is Json { formula: Text? = none, code: Text }
pub data ShownConflict is Json { reason: Text, fields: Set<Text>? = none }

pub data ShownRow is Json {
  record: Text,
  status: Text,
  seen: Map<Text, json.Tree>,
  filter_reads: Set<Text>? = none,
  set: Map<Text, ShownWrite>? = none,
  problem: ShownProblem? = none,
  conflict: ShownConflict? = none,
}

// `overwritten` is the whole record, just before this row was written to it.
pub data PreviewedRow {
  shown: ShownRow,
  earlier: Row,
  results: Row = Map(),
  overwritten: Row = Map(),
}

pub data ModelEdit {
  id: Text,
  formulas: Formulas?,  // An undo has none.
  rows: List<PreviewedRow>,
  status: Text = "pending",
  refresh_of: Text? = none,
  refreshed_as: Text? = none,  // its set-aside rows' fresh preview that's pending or was accepted
  failed_refreshed_as: Text? = none,  // the same for its failed rows
  undo_of: Text? = none,
  pending_undo: Text? = none,
}

pub fn Formulas.preview(self, records: Rows, today: Date) -> List<PreviewedRow> {
  records.filter_map((id, row) => @preview_one(id, row, today))
}

fn Formulas.preview_one(self, id: Str, row: Row, today: Date) -> PreviewedRow? {
  var filter_reads = Set<Text>()
  is_selected = @filter.holds(row, today, edit filter_reads) catch e {
    return failed_row(id, row, filter_reads, ShownProblem { formula: "filter", code: e.code })
  }

  if not is_selected { return none }

  var used = copy filter_reads, set = Map<Text, ShownWrite>(), results = Row()
  for (name, term) in @set {
    var reads = Set<Text>()
    results[name] = term.work_out(row, today, edit reads) catch e {
      return failed_row(id, row, reads, ShownProblem { formula: "set.{name}", code: e.code })
    }

    set[name] = ShownWrite { value: results[name].tree(), reads }
    used.add_all(reads)
    used.add(name)
  }

  shown = ShownRow {
    record: id,
    status: "ready",
    seen: shown_values(row, used.keys()),
    filter_reads,
    set,
  }

  PreviewedRow { shown, earlier: row, results }
}

fn failed_row(id: Str, row: Row, reads: Set<Text>, problem: ShownProblem) -> PreviewedRow {
  shown = ShownRow { record: id, status: "failed", seen: shown_values(row, reads.keys()), problem }
  PreviewedRow { shown, earlier: row }
}

pub fn shown_values(row: Row, names: [Text]) -> Map<Text, json.Tree> {
  Map.of(names, name => (name, row[name].tree()))
}

pub fn ModelEdit.accept(edit self, edit records: Rows) {
  @status = "accepted"
  for edit row in @rows {
    if row.shown.status == "failed" { continue }
    row.shown.status = "set_aside"
    edit record = records.get(row.shown.record) else {
      row.shown.conflict = ShownConflict { reason: "deleted" }
      continue
    }

    changed = row.shown.seen.keys().filter(name => record[name] != row.earlier[name])
    if changed.is_empty() {
      row.shown.status = "written"
      row.overwritten = record
      for name, held in row.results { record[name] = held }
    } else {
      row.shown.conflict = ShownConflict { reason: "changed", fields: Set.of(changed) }
    }
  }
}

pub fn ModelEdit.reject(edit self) {
  @status = "rejected"
  for edit row in @rows {
    if row.shown.status == "ready" { row.shown.status = "discarded" }
  }
}

pub fn ModelEdit.preview_undo(self, records: Rows) -> List<PreviewedRow> {
  @rows.filter(row => row.shown.status == "written").map(row => undo_row(row, records))
}

fn undo_row(written: PreviewedRow, records: Rows) -> PreviewedRow {
  id = written.shown.record
  record = records.get(id)
    else return failed_row(id, Row(), Set(), ShownProblem { code: "record_deleted" })
  names = written.results.keys()
  differing = names.filter(name => record[name] != written.results[name])
  if not differing.is_empty() {
    return failed_row(id, record, Set.of(differing), ShownProblem { code: "changed_since" })
  }

  results = Map.of(names, name => (name, written.overwritten[name]))
  shown = ShownRow {
    record: id,
    status: "ready",
    seen: shown_values(record, names),
    filter_reads: Set<Text>(),
    set: Map.of(names, name => (name, ShownWrite { value: results[name].tree(), reads: Set() })),
  }

  PreviewedRow { shown, earlier: record, results }
}

// Follows an undo of this edit that has just been accepted or rejected.
pub fn ModelEdit.finish_undo(edit self, undo: ModelEdit) {
  @pending_undo = none
  for edit row in @rows {
    if undo.ids_with("written").has(row.shown.record) { row.shown.status = "undone" }
  }
}

pub fn ModelEdit.ids_with(self, status: Str) -> List<Text> {
  @rows.filter(row => row.shown.status == status).map(row => row.shown.record)
}
