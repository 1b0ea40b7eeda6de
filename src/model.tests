// A plain model of the formula language, written from README.md, and random formulas for it. It
// shares no code with the service. Its numbers are whole and small, so that values often repeat,
// and operations.tests has the rest of the arithmetic.
import json
import random { Rng }
import time { Date }

pub type Sort = text | number | date | boolean

pub table Slot | sort: Sort {
  note         | :text
  tag          | :text
  size         | :number
  rank         | :number
  due          | :date
  done         | :boolean
}

pub type Held = blank | text(Text) | number(Int) | date(Date) | boolean(Bool)

// A record's values, by the field's name.
pub type Row = Map<Text, Held>

pub fn Held.tree(self) -> json.Tree {
  match self {
    :blank => :null
    :text(text) => :text(text)
    :number(n) => :number(json.Number.of("{n}") else panic("that's a number"))
    :date(date) => :text("{date}")
    :boolean(truth) => :bool(truth)
  }
}

// A call's name is an operator or a function.
pub type Term = constant(Held) | field(Text) | today | call(Text, List<Term>)

// `code` is the problem's name in the API.
pub data NoResult { code: Text }

pub fn Term.work_out(self, row: Row, today: Date, edit reads: Set<Text>) -> Held fails NoResult {
  match self {
    :constant(held) => held
    :today => :date(today)
    :field(name) => {
      reads.add(name)
      row[name]
    }
    :call("not", [a]) => :boolean(not a.holds(row, today, edit reads))
    :call("and", [a, b]) =>
      :boolean(a.holds(row, today, edit reads) and b.holds(row, today, edit reads))
    :call("or", [a, b]) =>
      :boolean(a.holds(row, today, edit reads) or b.holds(row, today, edit reads))
    :call("if", [condition, a, b]) => {
      taken = if condition.holds(row, today, edit reads) { a } else { b }
      taken.work_out(row, today, edit reads)
    }
    :call("coalesce", [a, b]) => {
      first = a.work_out(row, today, edit reads)
      if first is :blank { b.work_out(row, today, edit reads) } else { first }
    }
    :call(name, terms) => {
      var values = List<Held>()
      for term in terms { values.push(term.work_out(row, today, edit reads)) }
      compute(name, values)
    }
  }
}

pub fn Term.holds(self, row: Row, today: Date, edit reads: Set<Text>) -> Bool fails NoResult {
  :boolean(truth) = @work_out(row, today, edit reads) else fail NoResult { code: "blank_value" }
  truth
}

fn compute(name: Str, values: [Held]) -> Held fails NoResult {
  match (name, values) {
    ("=", [a, b]) => :boolean(a == b)
    ("!=", [a, b]) => :boolean(a != b)
    _ if values.has(:blank) => fail NoResult { code: "blank_value" }
    ("<", [:number(a), :number(b)]) => :boolean(a < b)
    (">=", [:date(a), :date(b)]) => :boolean(a >= b)
    ("<=", [:text(a), :text(b)]) => :boolean(a <= b)
    ("+", [:number(a), :number(b)]) => :number(a + b)
    ("-", [:number(a), :number(b)]) => :number(a - b)
    ("-", [:number(a)]) => :number(-a)
    ("*", [:number(a), :number(b)]) => :number(a * b)
    ("/", [_, :number(0)]) => fail NoResult { code: "division_by_zero" }
    ("/", [:number(a), :number(b)]) => :number(a / b)
    ("min", [:number(a), :number(b)]) => :number(min(a, b))
    ("length", [:text(text)]) => :number(text.size)
    ("day", [:date(date)]) => :number(date.day)
    ("&", [:text(a), :text(b)]) => :text(a + b)
    ("upper", [:text(text)]) => :text(text.upper_ascii())
    ("text", [:number(n)]) => :text("{n}")
    ("+", [:date(date), :number(days)]) => :date(days_after(date, days))
    ("-", [:date(date), :number(days)]) => :date(days_after(date, -days))
    else => panic("the model has no such operation")
  }
}

fn days_after(date: Date, days: Int) -> Date {
  date.plus_days(days) else panic("the model's numbers are small")
}

// Its text, with only the parentheses that README.md's order of operators calls for.
pub fn Term.source(self) -> Text {
  level = @level()
  match self {
    :constant(:blank) => "blank"
    :constant(:text(text)) => "'{text.replace("'", "''")}'"
    :constant(:date(date)) => "date('{date}')"
    :constant(held) => held.tree().json()
    :field(name) => name
    :today => "today()"
    :call(name, [a]) if level < tightest => "{name} {a.source_at(level)}"
    :call(name, [a, b]) if level < tightest =>
      "{a.source_at(level)} {name} {b.source_at(level + 1)}"
    :call(name, terms) => "{name}({terms.map(term => term.source()).join(", ")})"
  }
}

fn Term.source_at(self, level: Int) -> Text {
  if @level() < level { "({@source()})" } else { @source() }
}

const tightest = 9

fn Term.level(self) -> Int {
  match self {
    :call("or", _) => 1
    :call("and", _) => 2
    :call("not", _) => 3
    :call("=" | "!=" | "<" | "<=" | ">=", _) => 4
    :call("&", _) => 5
    :call("+" | "-", [_, _]) => 6
    :call("*" | "/", _) => 7
    :call("-", _) => 8
    else => tightest
  }
}

pub fn pick<T: Copy>(edit rng: Rng, choices: [T]) -> T { choices[rng.below(choices.size)] }

fn any_constant(edit rng: Rng, sort: Sort) -> Held {
  match sort {
    :text => :text(pick<Text>(edit rng, ["", "a", "it's"]))
    :number => :number(rng.below(3))
    :date => :date(Date { year: 2027, month: 3, day: 1 + rng.below(3) })
    :boolean => :boolean(rng.below(3) > 0)
  }
}

pub fn any_held(edit rng: Rng, sort: Sort) -> Held {
  if rng.below(7) == 0 { :blank } else { any_constant(edit rng, sort) }
}

pub fn any_row(edit rng: Rng) -> Row {
  var row = Row()
  for slot in Slot.all { row[slot.name] = any_held(edit rng, slot.sort) }
  row
}

fn any_field(edit rng: Rng, sort: Sort) -> Term {
  :field(pick(edit rng, Slot.all.filter(slot => slot.sort == sort)).name)
}

// Each form is a name, and then a letter for each argument. T, N, D and B are formulas of each
// type, K is one of the same type, C is a constant of that type, and _ is `blank`.
table forms(sort: Sort) -> Str {
  :text    => "&:TC upper:T text:N"
  :number  => "+:NN -:NN -:N *:NC /:FF min:NN length:T day:D"
  :date    => "+:DN -:DN"
  :boolean => "and:BB and:BB or:BB or:BB not:B =:NN !=:TT =:BB =:D_ !=:_N <:NN >=:DD <=:TT"
}

pub fn any_term(edit rng: Rng, sort: Sort, depth: Int) -> Term {
  if depth == 0 or rng.below(5) == 0 {
    return match rng.below(4) {
      0 if sort is :date and rng.below(2) == 0 => :today
      0 => :constant(any_constant(edit rng, sort))
      else => any_field(edit rng, sort)
    }
  }

  choices = "{forms(sort)} if:BKK if:B_K coalesce:KK"
  (name, letters) = choices.words().list()[rng.below(choices.words().count())].cut(':')

  // F is one field, which is only divided by itself, so that the result is whole.
  divisor = any_field(edit rng, :number)
  var terms = List<Term>()
  for letter in (letters else "").bytes {
    terms.push(match letter {
      'T' => any_term(edit rng, :text, depth - 1)
      'N' => any_term(edit rng, :number, depth - 1)
      'D' => any_term(edit rng, :date, depth - 1)
      'B' => any_term(edit rng, :boolean, depth - 1)
      'K' => any_term(edit rng, sort, depth - 1)
      'C' => :constant(any_constant(edit rng, sort))
      'F' => divisor
      else => :constant(:blank)
    })
  }

  :call(name, terms)
}
