import ./parser { Scope }
import ./samples { today }
import ./schema { Field, Schema }
import ./value { Number }

pub const scope = Scope {
  schema: Schema { fields: ["a", "b", "c", "d"].map(name => Field { name, kind: :number }) },
  today,
}

pub const a: Column = 0
pub const b: Column = 1
pub const c: Column = 2
pub const d: Column = 3

pub fn program(filter: Str, assignments: [(Column, Str)]) -> Program {
  Program {
    schema: scope.schema,
    filter: parser.parse(filter, scope, :boolean),
    assignments: assignments.map(((column, source)) => {
      Assignment { column, formula: parser.parse(source, scope, :number) }
    }),
  }
}

pub fn row(numbers: [Number]) -> Record {
  Record { values: numbers.map(number => Value.number(number)) }
}

pub fn plan_for(program: Program, record: Record) -> Plan {
  some(:ready(plan)) = program.preview(record) else panic("the row should be ready")
  plan
}

test "two assignments can swap their fields" {
  record = row([1, 2, 3, 4])
  plan = plan_for(program("true", [(a, "b"), (b, "a")]), record)
  expect plan.settle(record) == :written(row([2, 1, 3, 4]))
}

test "a row is set aside for a field that was read or is written, and for no other" {
  plan = plan_for(program("a = 1", [(c, "b * 10")]), row([1, 2, 3, 4]))
  expect plan.settle(row([9, 2, 3, 4])) == :set_aside(:changed([a]))
  expect plan.settle(row([1, 9, 9, 9])) == :set_aside(:changed([b, c]))
  expect plan.settle(row([1, 2, 20, 4])) == :set_aside(:changed([c]))
  expect plan.settle(row([1, 2, 3, 9])) == :written(row([1, 2, 20, 9]))
  expect plan.settle(none) == :set_aside(:deleted)
}

test "a field that's named only in a branch that wasn't taken may change" {
  edits = program("a = 1 or b = 1", [(d, "if(a = 1, 7, c)")])
  expect plan_for(edits, row([1, 0, 0, 0])).settle(row([1, 5, 5, 0])) == :written(row([1, 5, 5, 7]))
  expect plan_for(edits, row([0, 1, 0, 0])).settle(row([0, 1, 5, 0])) == :set_aside(:changed([c]))
}

test "filling in a blank that was read is a change" {
  plan = plan_for(program("true", [(a, "coalesce(b, 0)")]), scope.schema.blank_record())
  filled = scope.schema.blank_record().with_cells([Cell { column: b, value: :number(0) }])
  expect plan.settle(filled) == :set_aside(:changed([b]))
}

test "a row whose filter or formula has no result fails, and one that's left out doesn't" {
  edits = program("1 / a > 0", [(c, "1"), (d, "1 / b")])
  zero = Value.number(0)
  expect edits.preview(row([-1, 0, 0, 0])) is none
  expect edits.preview(row([0, 1, 0, 0])) == :failed(Failure {
    column: none,
    problem: :division_by_zero,
    seen: [Cell { column: a, value: zero }],
  })

  expect edits.preview(row([1, 0, 0, 0])) == :failed(Failure {
    column: d,
    problem: :division_by_zero,
    seen: [Cell { column: b, value: zero }],
  })
}
