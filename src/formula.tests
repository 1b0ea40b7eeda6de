const record = Record { values: [:boolean(true), :boolean(false), :number(2), :number(0), :blank] }

fn field(column: Column) -> Formula { :field(column) }

fn apply(operation: Operation, take arguments: List<Formula>) -> Formula {
  :apply(operation, Frozen.of(arguments))
}

fn choose(condition: Formula, then: Formula, otherwise: Formula) -> Formula {
  :choose(Frozen.of(condition), Frozen.of(then), Frozen.of(otherwise))
}

fn fall_back(first: Formula, second: Formula) -> Formula {
  :fall_back(Frozen.of(first), Frozen.of(second))
}

// The result, if there is one, and the fields that were read.
fn run(formula: Formula) -> (Value?, List<Column>) {
  var reads = List<Column>()
  value: Value? = formula.evaluate(record, edit reads) catch _ { none }
  (value, reads)
}

test "an operation reads all of its arguments, and lists each field once" {
  expect run(apply(:minus, [field(3), field(2)])) == (:number(-2), [3, 2])
  expect run(apply(:times, [field(2), field(2)])) == (:number(4), [2])
  expect run(:literal(:blank)) == (:blank, [])
}

test "a branch that isn't taken is neither read nor worked out" {
  faulty = apply(:divide, [field(4), field(3)])
  expect run(choose(field(0), field(2), faulty)) == (:number(2), [0, 2])
  expect run(choose(field(1), faulty, field(2))) == (:number(2), [1, 2])
  expect run(fall_back(field(2), faulty)) == (:number(2), [2])
  expect run(fall_back(field(4), field(2))) == (:number(2), [4, 2])
}

test "a formula that fails still says what it read" {
  expect run(apply(:divide, [field(2), field(3)])) == (none, [2, 3])
  expect run(apply(:plus, [apply(:abs, [field(4)]), field(2)])) == (none, [4])
  expect run(choose(field(4), field(2), field(3))) == (none, [4])
}
