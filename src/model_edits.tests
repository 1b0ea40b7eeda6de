// A plain model of a mass edit, written from SPEC.md and README.md. It keeps a whole copy of each
// record that it previewed, and says what the API should show.
import json { Json }
import random { Rng }
import time { Date }
import ./model { Row, Slot, Term }

// A table's records, by id.
pub type Rows = Map<Text, Row>

pub data Formulas { filter: Term, set: List<(Text, Term)> }

// A random filter, and one to three assignments.
pub fn any_formulas(edit rng: Rng) -> Formulas {
  var slots = Slot.all.map(slot => slot), set = List<(Text, Term)>()
  rng.shuffle(edit slots)
  for slot in slots[..1 + rng.below(3)] {
    set.push((slot.name, model.any_term(edit rng, slot.sort, rng.below(3))))
  }

  Formulas { filter: model.any_term(edit rng, :boolean, rng.below(3)), set }
}

pub data ShownWrite is Json { value: json.Tree, reads: Set<Text> }
pub data ShownProblem is Json { formula: Text, code: Text }
pub data ShownConflict is Json { reason: Text, fields: Set<Text>? = none }

pub data ShownRow is Json {
  record: Text,
  status: Text,
  seen: Map<Text, json.Tree>,
  filter_reads: Set<Text>? = none,
  set: Map<Text, ShownWrite>? = none,
  problem: ShownProblem? = none,
  conflict: ShownConflict? = none,
}

pub data PreviewedRow { shown: ShownRow, earlier: Row, results: Row = Map() }

pub data ModelEdit {
  id: Text,
  formulas: Formulas,
  rows: List<PreviewedRow>,
  status: Text = "pending",
  refresh_of: Text? = none,
  refreshed_as: Text? = none,  // its fresh preview that's pending or was accepted
}

pub fn Formulas.preview(self, records: Rows, today: Date) -> List<PreviewedRow> {
  records.filter_map((id, row) => @preview_one(id, row, today))
}

fn Formulas.preview_one(self, id: Str, row: Row, today: Date) -> PreviewedRow? {
  var filter_reads = Set<Text>()
  is_selected = @filter.holds(row, today, edit filter_reads) catch e {
    return failed_row(id, row, filter_reads, ShownProblem { formula: "filter", code: e.code })
  }

  if not is_selected { return none }

  var used = copy filter_reads, set = Map<Text, ShownWrite>(), results = Row()
  for (name, term) in @set {
    var reads = Set<Text>()
    results[name] = term.work_out(row, today, edit reads) catch e {
      return failed_row(id, row, reads, ShownProblem { formula: "set.{name}", code: e.code })
    }

    set[name] = ShownWrite { value: results[name].tree(), reads }
    used.add_all(reads)
    used.add(name)
  }

  shown = ShownRow {
    record: id,
    status: "ready",
    seen: shown_values(row, used.keys()),
    filter_reads,
    set,
  }

  PreviewedRow { shown, earlier: row, results }
}

fn failed_row(id: Str, row: Row, reads: Set<Text>, problem: ShownProblem) -> PreviewedRow {
  shown = ShownRow { record: id, status: "failed", seen: shown_values(row, reads.keys()), problem }
  PreviewedRow { shown, earlier: row }
}

pub fn shown_values(row: Row, names: [Text]) -> Map<Text, json.Tree> {
  Map.of(names, name => (name, row[name].tree()))
}

pub fn ModelEdit.accept(edit self, edit records: Rows) {
  @status = "accepted"
  for edit row in @rows {
    if row.shown.status == "failed" { continue }
    row.shown.status = "set_aside"
    edit record = records.get(row.shown.record) else {
      row.shown.conflict = ShownConflict { reason: "deleted" }
      continue
    }

    changed = row.shown.seen.keys().filter(name => record[name] != row.earlier[name])
    if changed.is_empty() {
      row.shown.status = "written"
      for name, held in row.results { record[name] = held }
    } else {
      row.shown.conflict = ShownConflict { reason: "changed", fields: Set.of(changed) }
    }
  }
}

pub fn ModelEdit.reject(edit self) {
  @status = "rejected"
  for edit row in @rows {
    if row.shown.status == "ready" { row.shown.status = "discarded" }
  }
}

pub fn ModelEdit.ids_with(self, status: Str) -> List<Text> {
  @rows.filter(row => row.shown.status == status).map(row => row.shown.record)
}
