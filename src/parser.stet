// Reads the text of a formula, and checks its types as it goes. README.md describes the language.
import scan { ParseError, Scanner }
import time { Date }
import ./formula { Formula, is_typed }
import ./schema { Schema, name_characters }
import ./typing { Typed }
import ./value { FieldText, Kind }

// What the names in a formula stand for. `today` is fixed here, so it can't move after a preview.
pub data Scope { schema: Schema, today: Date }

// Returns a formula whose result is always of the `wanted` type, or blank.
pub fn parse(source: Str, scope: Scope, wanted: Kind) -> Formula fails ParseError {
  claim never panics except ["deep recursion"]
  claim if succeeds { is_typed(result, scope.schema, wanted) }

  var input = scan.new(source)
  typed = read_level(edit input, scope, 0) catch TooDeep(_) {
    fail input.error("it's nested too deeply")
  }

  input.expect_end()
  if typed.kind is some(kind) and kind != wanted {
    fail input.error_at(0, "it gives {kind.name}, where {wanted.name} is needed")
  }

  typed.formula
}

type Operator = Text where not it.is_empty()
type Level = infix(List<Operator>) | prefix(Operator)

// From the loosest to the tightest. An operator comes before any other that it starts with.
const levels: List<Level> = [
  :infix(["or"]),
  :infix(["and"]),
  :prefix("not"),
  :infix(["=", "!=", "<=", "<", ">=", ">"]),
  :infix(["&"]),
  :infix(["+", "-"]),
  :infix(["*", "/"]),
  :prefix("-"),
]

fn read_level(edit input: Scanner, scope: Scope, level: Size) -> Typed {
  max_depth 600  // A pair of parentheses takes one call for each level, so this allows over 60.
  claim if succeeds { is_typed(result.formula, scope.schema, result.kind) }

  match levels.get(level) else return read_operand(edit input, scope) {
    :prefix(operator) => {
      at = eat_operator(edit input, operator) else return read_level(edit input, scope, level + 1)
      operand = read_level(edit input, scope, level)
      call(input, at, operator, [operand])
    }
    :infix(operators) => {
      var left = read_level(edit input, scope, level + 1)
      while eat_any_operator(edit input, operators) is some((at, operator)) {
        right = read_level(edit input, scope, level + 1)
        left = call(input, at, operator, [left, right])
      }

      left
    }
  }
}

// Returns where the operator was, if it came next.
fn eat_operator(edit input: Scanner, operator: Operator) -> Size? {
  _ = input.skip_to_token()
  at = input.offset()
  is_word = operator[0].is_letter()
  found = if is_word { input.eat_keyword(operator, word_characters) } else { input.eat(operator) }
  if found { at } else { none }
}

fn eat_any_operator(edit input: Scanner, operators: [Operator]) -> (Size, Text)? {
  for operator in operators {
    if eat_operator(edit input, operator) is some(at) { return (at, operator) }
  }

  none
}

// Names have no capitals, but reading them as part of a word makes for a clearer error.
const word_characters = ascii_set_where(c => c.is_letter() or name_characters.has(c))

const number_characters = ascii_set("0123456789.")

fn read_operand(edit input: Scanner, scope: Scope) -> Typed {
  claim if succeeds { is_typed(result.formula, scope.schema, result.kind) }

  first = input.skip_to_token() else fail input.error("expected a value")
  if input.eat("(") {
    inner = read_level(edit input, scope, 0)
    input.expect_token(")")
    return inner
  }

  if first == '\'' { return read_text(edit input) }
  if first.is_digit() { return read_number(edit input) }

  at = input.offset()
  word = input.eat_while(word_characters)
  match word {
    "" => fail input.error("expected a value")
    "true" => typing.literal(:boolean(true))
    "false" => typing.literal(:boolean(false))
    "blank" => typing.literal(:blank)
    _ if input.eat_token("(") => read_call(edit input, scope, at, word)
    else => {
      column =
        scope.schema.column(word) else fail input.error_at(at, "there's no field called {word}")
      Typed { formula: :field(column), kind: scope.schema.fields[column].kind }
    }
  }
}

fn read_call(edit input: Scanner, scope: Scope, at: Size, name: Str) -> Typed {
  claim if succeeds { is_typed(result.formula, scope.schema, result.kind) }

  if name == "today" {
    input.expect_token(")")
    return typing.literal(:date(scope.today))
  }

  var arguments: List<Typed> = [read_level(edit input, scope, 0)]
  while input.eat_token(",") {
    invariant every each in arguments { is_typed(each.formula, scope.schema, each.kind) }

    arguments.push(read_level(edit input, scope, 0))
  }

  input.expect_token(")")
  call(input, at, name, arguments)
}

// A quote inside a text is written twice.
fn read_text(edit input: Scanner) -> Typed {
  at = input.offset()
  var parts = List<Str>()
  while input.eat("'") {
    parts.push(input.eat_until('\''))
    if not input.eat("'") { fail input.error_at(at, "this text has no closing quote") }
  }

  text = FieldText.of(parts.join("'")) else fail input.error_at(at, "this text is too long")
  typing.literal(:text(text))
}

fn read_number(edit input: Scanner) -> Typed {
  at = input.offset()
  number = value.read_number(input.eat_while(number_characters))
    else fail input.error_at(at, "expected {value.describe(:number)}")
  typing.literal(:number(number))
}

fn call(input: Scanner, at: Size, name: Str, arguments: [Typed]) -> Typed {
  typing.call(name, arguments) catch mismatch { fail input.error_at(at, mismatch.message) }
}
