// A formula whose types have been checked, and how it's worked out for one record.
import ./operations { Operation, Problem }
import ./schema { Column, Record, Schema }
import ./value { Kind, Value }

// `and`, `or` and `not` are written with `choose`. The parts are Frozen, so building a formula from
// smaller ones shares them. Copying them at each operator would take quadratic time.
pub type Formula =
  | literal(Value)
  | field(Column)
  | apply(Operation, Frozen<List<Formula>>)
  | choose(Frozen<Formula>, Frozen<Formula>, Frozen<Formula>)  // if(condition, then, otherwise)
  | fall_back(Frozen<Formula>, Frozen<Formula>)                // coalesce(first, second)

// Adds each field that it looks at to `reads`, even if it then fails. A branch that isn't taken
// reads nothing.
pub fn Formula.evaluate(self, record: Record, edit reads: List<Column>) -> Value fails Problem {
  proved require is_safe(self, record)
  claim never panics except ["deep recursion"]
  claim if fails { meaning(self, record) is none }
  claim every column: Column {
    reads.has(column) == ((old reads).has(column) or looks_at(self, record, column))
  }

  claim every column in reads { (old reads).has(column) or column < record.values.size }

  // No read goes unrecorded: it ends the same way for any record that agrees on those fields.
  claim if fails {
    every other: Record {
      if agree_on(reads, record, other) { meaning(self, other) is none }
    }
  }

  claim if succeeds {
    every other: Record {
      if agree_on(reads, record, other) { meaning(self, other) == result }
    }
  }

  match self {
    :literal(value) => value
    :field(column) => {
      reads.push_unique(column)
      record.values[column]
    }
    :apply(operation, arguments) => {
      var values = List<Value>()
      for done, argument in arguments {
        invariant values.size == done
        invariant every column in reads { (old reads).has(column) or column < record.values.size }
        invariant every column: Column {
          reads.has(column)
            == ((old reads).has(column)
              or any at in 0..done { looks_at(arguments[at], record, column) })
        }

        invariant every other: Record {
          if agree_on(reads, record, other) {
            every at in 0..done { meaning(arguments[at], other) == values[at] }
          }
        }

        values.push(argument.evaluate(record, edit reads))
      }

      operation.apply(values)
    }
    :choose(condition, then, otherwise) => {
      :boolean(holds) = condition.evaluate(record, edit reads) else fail Problem.blank_value
      if holds { then.evaluate(record, edit reads) } else { otherwise.evaluate(record, edit reads) }
    }
    :fall_back(first, second) => {
      value = first.evaluate(record, edit reads)
      if value is :blank { second.evaluate(record, edit reads) } else { value }
    }
  }
}

// Works out a formula whose type is boolean. A blank is neither true nor false.
pub fn Formula.test(self, record: Record, edit reads: List<Column>) -> Bool fails Problem {
  proved require is_safe(self, record)

  :boolean(holds) = @evaluate(record, edit reads) else fail Problem.blank_value
  holds
}

pub spec fn agree_on(columns: [Column], a: Record, b: Record) -> Bool {
  every column in columns { a.values.get(column) == b.values.get(column) }
}

// What a formula comes to for a record, or none if it has no result.
pub spec fn meaning(formula: Formula, record: Record) -> Value? {
  match formula {
    :literal(value) => value
    :field(column) => record.values.get(column)
    :apply(operation, arguments) => {
      meanings = arguments.map(argument => meaning(argument, record))
      values = meanings.map(value => value else :blank)
      if meanings.has(none) or not operation.can_take(values) {
        none
      } else {
        answer(operation, values)
      }
    }
    :choose(condition, then, otherwise) => match meaning(condition, record) {
      some(:boolean(true)) => meaning(then, record)
      some(:boolean(false)) => meaning(otherwise, record)
      else => none
    }
    :fall_back(first, second) => {
      if meaning(first, record) is some(:blank) {
        meaning(second, record)
      } else {
        meaning(first, record)
      }
    }
  }
}

// Whether working the formula out for this record gets to that field. It goes from left to right,
// and stops at the first part that has no result.
pub spec fn looks_at(formula: Formula, record: Record, column: Column) -> Bool {
  match formula {
    :literal(_) => false
    :field(named) => named == column
    :apply(_, arguments) => any at in 0..arguments.size {
      looks_at(arguments[at], record, column)
        and every earlier in 0..at { meaning(arguments[earlier], record) is not none }
    }
    :choose(condition, then, otherwise) => looks_at(condition, record, column)
      or match meaning(condition, record) {
        some(:boolean(true)) => looks_at(then, record, column)
        some(:boolean(false)) => looks_at(otherwise, record, column)
        else => false
      }
    :fall_back(first, second) => looks_at(first, record, column)
      or (meaning(first, record) is some(:blank) and looks_at(second, record, column))
  }
}

// Whether the formula is of this type for every record that fits the table.
pub spec fn is_typed(formula: Formula, schema: Schema, kind: Kind?) -> Bool {
  every record: Record {
    if schema.allows(record) { is_typed_for(formula, record, kind) }
  }
}

// Whether it's safe to work out, and any result that it has is of this type or blank.
pub spec fn is_typed_for(formula: Formula, record: Record, kind: Kind?) -> Bool {
  is_safe(formula, record)
    and if meaning(formula, record) is some(value) { value is :blank or value.kind() == kind }
}

// Whether the record has each field that's named, and each operation gets arguments that it takes.
pub spec fn is_safe(formula: Formula, record: Record) -> Bool {
  match formula {
    :literal(_) => true
    :field(column) => column < record.values.size
    :apply(operation, arguments) => (every each in arguments { is_safe(each, record) })
      and operation.can_take(arguments.map(each => meaning(each, record) else :blank))
    :choose(condition, then, otherwise) =>
      is_safe(condition, record) and is_safe(then, record) and is_safe(otherwise, record)
    :fall_back(first, second) => is_safe(first, record) and is_safe(second, record)
  }
}

fn answer(operation: Operation, values: [Value]) -> Value? {
  proved require operation.can_take(values)

  operation.apply(values) catch _ { none }
}
