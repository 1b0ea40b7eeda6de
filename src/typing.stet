// Builds formulas from their parts, and refuses parts whose types don't go together.
import ./formula { Formula, is_typed_for, looks_at, meaning }
import ./operations { Operation }
import ./schema { Column, Record }
import ./value { Kind, Value }

// `kind` is none for a formula that can only be blank.
pub data Typed { formula: Formula, kind: Kind? }
  where if formula is :literal(value) { value.kind() == kind }

pub spec fn Typed.is_right_for(self, record: Record) -> Bool {
  is_typed_for(@formula, record, @kind)
}

pub data Mismatch { message: Text }

pub fn literal(value: Value) -> Typed { Typed { formula: :literal(value), kind: value.kind() } }

// `name` is an operator or the name of a function.
pub fn call(name: Str, arguments: [Typed]) -> Typed fails Mismatch {
  claim if succeeds {
    every record: Record, column: Column {
      acts_as_described(name, arguments, result.formula, record, column)
    }
  }

  claim if succeeds {
    every record: Record {
      if every each in arguments { each.is_right_for(record) } { result.is_right_for(record) }
    }
  }

  (yes, no) = (literal(:boolean(true)), literal(:boolean(false)))
  match (name, arguments) {
    ("not", [a]) => choose(name, a, no, yes)

    // The second test is there so that a blank on the right is a problem, and not the result.
    ("and", [a, b]) => choose(name, a, choose(name, b, yes, no), no)
    ("or", [a, b]) => choose(name, a, yes, choose(name, b, yes, no))
    ("if", [condition, then, otherwise]) => choose(name, condition, then, otherwise)
    ("if", _) => fail Mismatch { message: "if takes a condition and two values" }
    ("coalesce", [first, second]) => Typed {
      formula: :fall_back(Frozen.of(first.formula), Frozen.of(second.formula)),
      kind: common_kind(name, first, second),
    }
    ("coalesce", _) => fail Mismatch { message: "coalesce takes two values" }
    else => {
      operation = Operation.all.first_where(each => each.spelling == name)
        else fail Mismatch { message: "there's no function called {name}" }
      apply(operation, arguments)
    }
  }
}

// What README.md says that each name gives and reads, however `call` has rewritten it.
spec fn acts_as_described(
  name: Str,
  arguments: [Typed],
  built: Formula,
  record: Record,
  column: Column,
) -> Bool {
  (given, reads) = (meaning(built, record), looks_at(built, record, column))
  match (name, arguments) {
    ("not", [a]) => reads == a.reads(record, column) and match a.truth(record) {
      some(holds) => given == :boolean(not holds)
      none => given is none
    }
    ("and", [a, b]) | ("or", [a, b]) => {
      // The right side is needed only if the left is true for `and`, or false for `or`.
      needs_right = a.truth(record) == (name == "and")
      truth = if needs_right { b.truth(record) } else { a.truth(record) }
      reads == (a.reads(record, column) or (needs_right and b.reads(record, column)))
        and given == truth.map(holds => Value.boolean(holds))
    }
    ("if", [condition, a, b]) =>
      built == :choose(Frozen.of(condition.formula), Frozen.of(a.formula), Frozen.of(b.formula))
    ("coalesce", [a, b]) => built == :fall_back(Frozen.of(a.formula), Frozen.of(b.formula))
    else => true  // `apply` has a claim of its own.
  }
}

spec fn Typed.reads(self, record: Record, column: Column) -> Bool {
  looks_at(@formula, record, column)
}

// This is none if it's blank, or has no result.
spec fn Typed.truth(self, record: Record) -> Bool? {
  if meaning(@formula, record) is some(:boolean(holds)) { holds } else { none }
}

fn choose(name: Str, condition: Typed, then: Typed, otherwise: Typed) -> Typed {
  if condition.kind != :boolean {
    fail Mismatch { message: "{name} needs a boolean, not {kind_name(condition.kind)}" }
  }

  Typed {
    formula: :choose(
      Frozen.of(condition.formula),
      Frozen.of(then.formula),
      Frozen.of(otherwise.formula),
    ),
    kind: common_kind(name, then, otherwise),
  }
}

fn common_kind(name: Str, a: Typed, b: Typed) -> Kind? {
  if a.kind is some(one) and b.kind is some(other) and one != other {
    fail Mismatch { message: "{name} can't give both {one.name} and {other.name}" }
  }

  a.kind else b.kind
}

fn apply(operation: Operation, arguments: [Typed]) -> Typed {
  claim if succeeds {
    every record: Record {
      if every each in arguments { each.is_right_for(record) } { result.is_right_for(record) }
    }
  }

  // Working out constants early changes neither the result nor what's read.
  spec plain = Formula.apply(operation, Frozen.of(arguments.map(each => each.formula)))
  claim if succeeds {
    every record: Record { meaning(result.formula, record) == meaning(plain, record) }
  }

  claim if succeeds {
    every record: Record, column: Column {
      looks_at(result.formula, record, column) == looks_at(plain, record, column)
    }
  }

  kinds = arguments.map(argument => argument.kind)
  signatures = operation.signatures()
  signature = signatures.first_where(each => accepts(operation, each.takes, kinds)) else {
    wanted = signatures.map(each => kind_list(each.takes.map(kind => some(kind)))).join(" or ")
    fail Mismatch { message: "{operation.spelling} takes {wanted}, not {kind_list(kinds)}" }
  }

  // Constants are worked out now, so that date('2027-02-30') is refused once, and not for each row.
  constants =
    arguments.filter_map(each => if each.formula is :literal(value) { value } else { none })
  if constants.size == arguments.size {
    prove every at, each in arguments { each.formula == :literal(constants[at]) }
    return literal(operation.apply(constants) catch problem {
      fail Mismatch { message: problem.message }
    })
  }

  Typed {
    formula: :apply(operation, Frozen.of(arguments.map(each => each.formula))),
    kind: signature.gives,
  }
}

fn accepts(operation: Operation, takes: [Kind], given: [Kind?]) -> Bool {
  takes.size == given.size and every at, kind in given {
    kind == takes[at] or (kind is none and operation.takes_blanks())
  }
}

pub fn kind_name(kind: Kind?) -> Text { kind?.name else "blank" }

fn kind_list(kinds: [Kind?]) -> Text { "({kinds.map(kind => kind_name(kind)).join(", ")})" }
