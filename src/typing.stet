// Builds formulas from their parts, and refuses parts whose types don't go together.
import ./formula { Formula }
import ./operations { Operation }
import ./value { Kind, Value }

// `kind` is none for a formula that can only be blank.
pub data Typed { formula: Formula, kind: Kind? }

pub data Mismatch { message: Text }

pub fn literal(value: Value) -> Typed { Typed { formula: :literal(value), kind: value.kind() } }

// `name` is an operator or the name of a function.
pub fn call(name: Str, arguments: [Typed]) -> Typed fails Mismatch {
  (yes, no) = (literal(:boolean(true)), literal(:boolean(false)))
  match (name, arguments) {
    ("not", [a]) => choose(name, a, no, yes)

    // The second test is there so that a blank on the right is a problem, and not the result.
    ("and", [a, b]) => choose(name, a, choose(name, b, yes, no), no)
    ("or", [a, b]) => choose(name, a, yes, choose(name, b, yes, no))
    ("if", [condition, then, otherwise]) => choose(name, condition, then, otherwise)
    ("if", _) => fail Mismatch { message: "if takes a condition and two values" }
    ("coalesce", [first, second]) => Typed {
      formula: :fall_back(first.formula, second.formula),
      kind: common_kind(name, first, second),
    }
    ("coalesce", _) => fail Mismatch { message: "coalesce takes two values" }
    else => {
      operation = Operation.all.first_where(each => each.spelling == name)
        else fail Mismatch { message: "there's no function called {name}" }
      apply(operation, arguments)
    }
  }
}

fn choose(name: Str, condition: Typed, then: Typed, otherwise: Typed) -> Typed {
  if condition.kind != :boolean {
    fail Mismatch { message: "{name} needs a boolean, not {kind_name(condition.kind)}" }
  }

  Typed {
    formula: :choose(condition.formula, then.formula, otherwise.formula),
    kind: common_kind(name, then, otherwise),
  }
}

fn common_kind(name: Str, a: Typed, b: Typed) -> Kind? {
  if a.kind is some(one) and b.kind is some(other) and one != other {
    fail Mismatch { message: "{name} can't give both {one.name} and {other.name}" }
  }

  a.kind else b.kind
}

fn apply(operation: Operation, arguments: [Typed]) -> Typed {
  kinds = arguments.map(argument => argument.kind)
  signatures = operation.signatures()
  signature = signatures.first_where(each => accepts(operation, each.takes, kinds)) else {
    wanted = signatures.map(each => kind_list(each.takes.map(kind => some(kind)))).join(" or ")
    fail Mismatch { message: "{operation.spelling} takes {wanted}, not {kind_list(kinds)}" }
  }

  // Constants are worked out now, so that date('2027-02-30') is refused once, and not for each row.
  constants =
    arguments.filter_map(each => if each.formula is :literal(value) { value } else { none })
  if constants.size == arguments.size {
    return literal(operation.apply(constants) catch problem {
      fail Mismatch { message: problem.message }
    })
  }

  Typed { formula: :apply(operation, arguments.map(each => each.formula)), kind: signature.gives }
}

fn accepts(operation: Operation, takes: [Kind], given: [Kind?]) -> Bool {
  takes.size == given.size and every at, kind in given {
    kind == takes[at] or (kind is none and operation.takes_blanks())
  }
}

pub fn kind_name(kind: Kind?) -> Text { kind?.name else "blank" }

fn kind_list(kinds: [Kind?]) -> Text { "({kinds.map(kind => kind_name(kind)).join(", ")})" }
