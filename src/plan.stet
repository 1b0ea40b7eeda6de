// What a mass edit does to one record: the preview, and later whether that preview still stands.
import ./formula { Formula, agree_on, is_typed, looks_at, meaning }
import ./operations { Problem }
import ./schema { Cell, Column, Record, Schema }
import ./value { Value }

pub data Assignment { column: Column, formula: Formula }

// A filter and assignments whose types have been checked against a table's fields.
pub type Program {
  pub readonly schema: Schema,
  pub readonly filter: Formula,
  pub readonly assignments: List<Assignment>,
} where every i in 0..assignments.size, j in 0..i { assignments[i].column != assignments[j].column }
  claim is_typed(@filter, @schema, :boolean)
  claim every each in @assignments { each.suits(@schema) }

pub fn Program.new(schema: Schema, filter: Formula, assignments: List<Assignment>) -> Program {
  proved require is_typed(filter, schema, :boolean)
  proved require every each in assignments { each.suits(schema) }

  Program { schema, filter, assignments }
}

pub spec fn Assignment.suits(self, schema: Schema) -> Bool {
  schema.fields.get(@column) is some(field) and is_typed(@formula, schema, field.kind)
}

// One assignment's result, and the fields that its formula read.
pub data Write { column: Column, value: Value, reads: List<Column> }

// `seen` has the value, at the time of the preview, of each field that was read or will be written.
pub data Plan { filter_reads: List<Column>, writes: List<Write>, seen: List<Cell> }
  where every i in 0..writes.size, j in 0..i { writes[i].column != writes[j].column }

// `column` is the field whose formula has no result, or none for the filter. `seen` is what that
// formula had read.
pub data Failure { column: Column?, problem: Problem, seen: List<Cell> }

// Why a row can't be undone. The cells are the written fields that differ, as they are now. An undo
// that has no room for them all lists none.
pub type Obstacle = record_deleted | changed_since(List<Cell>)

// Only an undo has `blocked` rows, which clients see as failed.
pub type Preview = ready(Plan) | failed(Failure) | blocked(Obstacle)

// Returns none if the filter leaves the record out.
pub fn Program.preview(self, record: Record) -> Preview? {
  require @schema.allows(record)
  claim never panics except ["deep recursion"]
  claim if result is some(preview) { preview.fits(@schema) and preview is not :blocked(_) }
  claim (result is none) == (meaning(@filter, record) is some(:boolean(false)))
  claim (result is some(:ready(_))) == @is_ready_for(record)

  // The plan holds exactly the fields that matter, as they are in this record.
  claim if result is some(:ready(plan)) {
    (every cell in plan.seen { record.values.get(cell.column) == cell.value })
      and every column: Column {
        (any cell in plan.seen { cell.column == column }) == @relies_on(record, column)
      }
  }

  // It lists what each calculation read.
  claim if result is some(:ready(plan)) {
    lists_reads(plan.filter_reads, @filter, record) and every i in 0..plan.writes.size {
      lists_reads(plan.writes[i].reads, @assignments[i].formula, record)
    }
  }

  // It's right for this record, and for any other in which those fields are the same.
  claim if result is some(:ready(plan)) {
    plan.stands_for(record) and every other: Record {
      if plan.stands_for(other) { @gives(other, plan.writes) }
    }
  }

  claim if result is some(:failed(failure)) { @fails_as(record, failure) }

  var filter_reads = List<Column>()
  is_selected = @filter.test(record, edit filter_reads) catch problem {
    return :failed(Failure { column: none, problem, seen: record.cells(filter_reads) })
  }

  if not is_selected { return none }

  var writes = List<Write>(), watched = copy filter_reads
  for done, Assignment { column, formula } in @assignments {
    invariant writes.size == done
    invariant every each in watched { each < record.values.size }
    invariant every i in 0..done {
      lists_reads(writes[i].reads, @assignments[i].formula, record)
    }

    invariant every i in 0..done {
      writes[i].column == @assignments[i].column
        and meaning(@assignments[i].formula, record) is not none
    }

    invariant every each: Column {
      watched.has(each)
        == (filter_reads.has(each) or any i in 0..done { @assignments[i].touches(record, each) })
    }

    invariant every other: Record {
      if agree_on(watched, record, other) {
        every i in 0..done { meaning(@assignments[i].formula, other) == writes[i].value }
      }
    }

    var reads = List<Column>()
    value = formula.evaluate(record, edit reads) catch problem {
      return :failed(Failure { column, problem, seen: record.cells(reads) })
    }

    for each in reads { watched.push_unique(each) }
    watched.push_unique(column)
    writes.push(Write { column, value, reads })
  }

  :ready(Plan { filter_reads, writes, seen: record.cells(watched) })
}

pub type Conflict = deleted | changed(List<Column>)

pub type Outcome = written(Record) | set_aside(Conflict)

// Decides what accepting does to the record as it is now, which is none if it has been deleted.
// No formula runs here, so what's written can only be what the preview showed.
pub fn Plan.settle(self, current: Record?) -> Outcome {
  claim (result is :set_aside(:deleted)) == (current is none)
  claim if current is some(record) { (result is :written(_)) == @stands_for(record) }
  claim if current is some(record) and result is :written(after) {
    is_result_of(after, record, @writes)
  }

  claim if result is :set_aside(conflict) { @is_explained_by(conflict, current) }

  record = current else return :set_aside(:deleted)
  stale = @seen.filter(cell => record.values[cell.column] != cell.value)
  if not stale.is_empty() { return :set_aside(:changed(stale.map(cell => cell.column))) }

  :written(record.with_cells(@writes.map(write => Cell {
    column: write.column,
    value: write.value,
  })))
}

// Whether each value that would be written, or put back by an undo, is of its field's type or
// blank.
pub spec fn Preview.fits(self, schema: Schema) -> Bool {
  if self is :ready(plan) {
    (every write in plan.writes {
      schema.fields.get(write.column) is some(field) and write.value.fits(field.kind)
    })
      and every cell in plan.seen {
        schema.fields.get(cell.column) is some(field) and cell.value.fits(field.kind)
      }
  }
}

spec fn lists_reads(reads: [Column], formula: Formula, record: Record) -> Bool {
  every column: Column { reads.has(column) == looks_at(formula, record, column) }
}

spec fn Assignment.touches(self, record: Record, column: Column) -> Bool {
  column == @column or looks_at(@formula, record, column)
}

// Whether the filter selects this record, and every formula has a result for it.
pub spec fn Program.is_ready_for(self, record: Record) -> Bool {
  meaning(@filter, record) is some(:boolean(true))
    and every each in @assignments { meaning(each.formula, record) is not none }
}

// Whether the filter or a formula uses that field for this record, or it's being written.
pub spec fn Program.relies_on(self, record: Record, column: Column) -> Bool {
  looks_at(@filter, record, column) or any each in @assignments { each.touches(record, column) }
}

// Whether the filter selects this record, and each write is its formula's result for it.
pub spec fn Program.gives(self, record: Record, writes: [Write]) -> Bool {
  meaning(@filter, record) is some(:boolean(true))
    and writes.size == @assignments.size
    and every i in 0..writes.size {
      writes[i].column == @assignments[i].column
        and meaning(@assignments[i].formula, record) == writes[i].value
    }
}

// Whether the failure names a formula that has no result for this record, and says what it saw.
spec fn Program.fails_as(self, record: Record, failure: Failure) -> Bool {
  column = failure.column else return meaning(@filter, record) is not some(:boolean(_))
    and saw(failure.seen, @filter, record)

  meaning(@filter, record) is some(:boolean(true)) and any each in @assignments {
    each.column == column
      and meaning(each.formula, record) is none
      and saw(failure.seen, each.formula, record)
  }
}

// Whether these are just the fields that the formula looks at, with the record's values.
spec fn saw(seen: [Cell], formula: Formula, record: Record) -> Bool {
  (every cell in seen { record.values.get(cell.column) == cell.value }) and every column: Column {
    (any cell in seen { cell.column == column }) == looks_at(formula, record, column)
  }
}

// Whether the conflict says truly that the record is gone, or which of the plan's fields differ.
pub spec fn Plan.is_explained_by(self, conflict: Conflict, current: Record?) -> Bool {
  record = current else return conflict is :deleted
  conflict is :changed(columns) and every column: Column {
    columns.has(column) == any cell in @seen {
      cell.column == column and record.values.get(column) != cell.value
    }
  }
}

pub spec fn Plan.stands_for(self, record: Record) -> Bool {
  every cell in @seen { record.values.get(cell.column) == cell.value }
}

// Whether `after` is `before` with these writes, and with no other change.
pub spec fn is_result_of(after: Record, before: Record, writes: [Write]) -> Bool {
  after.values.size == before.values.size
    and (every write in writes { after.values.get(write.column) == write.value })
    and every column in 0..before.values.size {
      after.values[column] == before.values[column]
        or any write in writes { write.column == column }
    }
}
