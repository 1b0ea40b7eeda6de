// What a mass edit does to one record: the preview, and later whether that preview still stands.
import ./formula { Formula }
import ./operations { Problem }
import ./schema { Cell, Column, Record }
import ./value { Value }

pub data Assignment { column: Column, formula: Formula }

pub data Program { filter: Formula, assignments: List<Assignment> }
  where every i in 0..assignments.size, j in 0..i { assignments[i].column != assignments[j].column }

// One assignment's result, and the fields that its formula read.
pub data Write { column: Column, value: Value, reads: List<Column> }

// `seen` has the value, at the time of the preview, of each field that was read or will be written.
pub data Plan { filter_reads: List<Column>, writes: List<Write>, seen: List<Cell> }
  where every i in 0..writes.size, j in 0..i { writes[i].column != writes[j].column }

// `column` is the field whose formula has no result, or none for the filter. `seen` is what that
// formula had read.
pub data Failure { column: Column?, problem: Problem, seen: List<Cell> }

pub type Preview = ready(Plan) | failed(Failure)

// Returns none if the filter leaves the record out.
pub fn Program.preview(self, record: Record) -> Preview? {
  var filter_reads = List<Column>()
  is_selected = @filter.test(record, edit filter_reads) catch problem {
    return :failed(Failure { column: none, problem, seen: record.cells(filter_reads) })
  }

  if not is_selected { return none }

  var writes = List<Write>(), watched = copy filter_reads
  for Assignment { column, formula } in @assignments {
    var reads = List<Column>()
    value = formula.evaluate(record, edit reads) catch problem {
      return :failed(Failure { column, problem, seen: record.cells(reads) })
    }

    for each in reads { watched.push_unique(each) }
    watched.push_unique(column)
    writes.push(Write { column, value, reads })
  }

  :ready(Plan { filter_reads, writes, seen: record.cells(watched) })
}

pub type Conflict = deleted | changed(List<Column>)

pub type Outcome = written(Record) | set_aside(Conflict)

// Decides what accepting does to the record as it is now, which is none if it has been deleted.
// No formula runs here, so what's written can only be what the preview showed.
pub fn Plan.settle(self, current: Record?) -> Outcome {
  record = current else return :set_aside(:deleted)
  stale = @seen.filter(cell => record.values[cell.column] != cell.value)
  if not stale.is_empty() { return :set_aside(:changed(stale.map(cell => cell.column))) }

  :written(record.with_cells(@writes.map(write => Cell {
    column: write.column,
    value: write.value,
  })))
}
