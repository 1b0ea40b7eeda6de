import json
import random
import tasks
import ./model { Slot, Sort }
import ./samples { today }
import ./schema { Column, Field, Record }
import ./value { Number, Value }
import ./operations

const scope = Scope {
  schema: Schema {
    fields: [
      Field { name: "note", kind: :text },
      Field { name: "order", kind: :number },
      Field { name: "day", kind: :date },
      Field { name: "done", kind: :boolean },
      Field { name: "unknown", kind: :boolean },
    ],
  },
  today,
}

const record = Record {
  values: [
    :text("Hi"),
    :number(3),
    :date(Date { year: 2027, month: 3, day: 9 }),
    :boolean(true),
    :blank,
  ],
}

// The formula's result for `record` as JSON, or the name of its problem.
fn result_of(source: Str, wanted: Kind) -> Text {
  formula = parse(source, scope, wanted)
  var reads = List<Column>()
  formula.evaluate(record, edit reads).to_json().json() catch problem { problem.name }
}

fn refusal(source: Str, wanted: Kind = :number) -> Text {
  _ = parse(source, scope, wanted) catch e { return "{e.column}: {e.message}" }
  "accepted"
}

test "operators bind in the usual order, from the left" {
  expect result_of("1 + order * 2", :number) == "7"
  expect result_of("(1 + order) * 2", :number) == "8"
  expect result_of("10 - order - -2", :number) == "9"
  expect result_of("12 / order / 2", :number) == "2"
  expect result_of("done or done and false", :boolean) == "true"
  expect result_of("not order >= 4 and order<=3", :boolean) == "true"
  expect result_of("note & '!' = 'Hi!'", :boolean) == "true"
}

test "a name may start with a keyword, or be a function's too" {
  expect result_of("false or order != day(day)", :boolean) == "true"
  expect result_of("note", :text) == `"Hi"`
}

test "texts, dates and blanks can be written" {
  expect result_of("'it''s ' & '' & 'é'''", :text) == `"it's é'"`
  expect result_of("day - today()", :number) == "8"
  expect result_of("date('2027-03-30') + order", :date) == `"2027-04-02"`
  expect result_of("if(done, blank, day)", :date) == "null"
  expect result_of("unknown = blank and coalesce(unknown, done)", :boolean) == "true"
}

test "a blank condition is a problem, unless it's never reached" {
  expect result_of(each("done and unknown", "false or unknown", "not unknown"), :boolean)
    == "blank_value"
  expect result_of("done or unknown", :boolean) == "true"
  expect result_of("not done and unknown", :boolean) == "false"
}

fn fields_read(source: Str) -> Text {
  formula = parse(source, scope, :boolean)
  var reads = List<Column>()
  _ = formula.evaluate(record, edit reads) catch _ {}
  reads.map(column => scope.schema.fields[column].name).join(" ")
}

test fields_read {
  "not done"                             => "done"
  "done and order = 3"                   => "done order"
  "not done and order = 3"               => "done"
  "done or order = 3"                    => "done"
  "not done or order = 3"                => "done order"
  "unknown or done"                      => "unknown"
  "order = 1 and done or note = 'Hi'"    => "order note"
  "order = 3 and (done or note = 'Bye')" => "order done"
}

test "wrong types are refused, even in a branch that's never taken" {
  expect refusal("day") == "1: it gives date, where number is needed"
  expect refusal("order * note") == "7: * takes (number, number), not (number, text)"
  expect refusal("if(true, 1, abs(day))") == "13: abs takes (number), not (date)"
  expect refusal("abs(blank)") == "1: abs takes (number), not (blank)"
  expect refusal("abs(1, 2)") == "1: abs takes (number), not (number, number)"
  expect refusal("if(done, 1, 'a')") == "1: if can't give both number and text"
  expect refusal("coalesce(order, day)") == "1: coalesce can't give both number and date"
  expect refusal("done and order", :boolean) == "6: and needs a boolean, not number"
  expect refusal(each("order = '3'", "1 < order < 5"), :boolean).contains(" takes ")
}

test "other mistakes are refused with their place" {
  expect refusal("") == "1: expected a value"
  expect refusal("1 + Order") == "5: there's no field called Order"
  expect refusal("sqrt(4)") == "1: there's no function called sqrt"
  expect refusal("length('a)") == "8: this text has no closing quote"
  expect refusal("day(date('2027-02-30'))") == "5: a text isn't a date such as 2027-01-31"
  expect refusal("if(true, 1, 1 / 0)") == "15: it divides by zero"
  expect refusal(each("0.00001", "1.2.3", "100000000000")).starts_with("1: expected a number")
  expect refusal(each("1 2", "(1", "abs(1,)", "if(done, 1)", "today(1)")) != "accepted"
}

test "nesting has a limit" {
  expect refusal("(".repeat(60) + "1" + ")".repeat(60)) == "accepted"
  expect refusal(each("(", "-", "not ", "abs(").repeat(1_000)).ends_with("it's nested too deeply")
}

// A test counts CPU time in steps, so this doesn't depend on the machine. The formulas are four
// times as long as a route allows, to make any growth that's faster than their length stand out.
test "the work of checking a formula is in proportion to its length, whatever its shape" {
  (first, link, kind) = each(
    ("order", "+1", Kind.number),
    ("day", "-1", Kind.date),
    ("order", "*1/1", Kind.number),
    ("note", "&''", Kind.text),
    ("done", "=done", Kind.boolean),
    ("done", " and done", Kind.boolean),
    ("done", " or not done", Kind.boolean),
  )

  (before, after) = each(("", ""), ("coalesce(", ",blank)"), ("if(done,blank,", ")"))
  source = before.repeat(50) + first + link.repeat(16_000 / link.size) + after.repeat(50)
  limits = tasks.Limits { cpu: :total(6ms) }
  expect tasks.isolated(limits, f: () => refusal(source, kind)) == "accepted"
}

// Builds a formula's text from numbers, which choose among the forms of each type.
fn generate(kind: Kind, edit choices: List<u8>) -> Text {
  forms: List<Text> = match kind {
    :text => ["note", "'2'", "(T & T)", "text(N)", "text(D)", "replace(T, T, T)", "upper(T)"]
    :number => ["order", "0.5", "(N * N)", "(N / N)", "(D - D)", "number(T)", "round(N, N)"]
    :date => ["day", "today()", "(D + N)", "add_months(D, N)", "max(D, D)", "date(T)"]
    :boolean => ["done", "unknown", "(B and B)", "(B or B)", "(not B)", "(N < N)", "(T = T)"]
  }

  all_forms = forms + ["if(B, K, K)", "coalesce(K, K)", "if(B, blank, K)"]
  var source = ""
  for byte in all_forms[Int(choices.pop() else 0) % all_forms.size].bytes {
    source.add(match byte {
      'T' => generate(:text, edit choices)
      'N' => generate(:number, edit choices)
      'D' => generate(:date, edit choices)
      'B' => generate(:boolean, edit choices)
      'K' => generate(kind, edit choices)
      else => "{Char(byte)}"
    })
  }

  source
}

data Sample { note: FieldText?, order: Number?, day: Date?, done: Bool? }

test "a formula is accepted only for its own type, and gives that type" (
  kind: Kind,
  choices: [u8; 12],
  sample: Sample,
) {
  var left: List<u8> = copy choices[..]
  source = generate(kind, edit left)
  for other in Kind.all {
    if other != kind { expect parse(source, scope, other) fails ParseError { .. } }
  }

  formula = parse(source, scope, kind) catch e {
    // Only a constant that has no result can be refused.
    expect operations.Problem.all.any(problem => problem.message == e.message)
    return
  }

  values: List<Value> = [
    sample.note.map(text => Value.text(text)) else :blank,
    sample.order.map(number => Value.number(number)) else :blank,
    sample.day.map(date => Value.date(date)) else :blank,
    sample.done.map(truth => Value.boolean(truth)) else :blank,
    :blank,
  ]

  var reads = List<Column>()
  answer = formula.evaluate(Record { values }, edit reads) catch _ { return }
  expect answer.fits(kind)
}

test "no text makes the parser panic" (source: Text) { _ = refusal(source) }

fn kind_of(sort: Sort) -> Kind {
  Kind.from_name(sort.name) else panic("they have the same names")
}

test "a formula's text gives the result and the reads that a plain model does" (seed: u64) {
  schema = Schema {
    fields: Slot.all.map(slot => Field { name: slot.name, kind: kind_of(slot.sort) }),
  }

  var rng = random.new(seed)
  for _ in 0..25 {
    sort = model.pick(edit rng, Sort.all)
    (term, row) = (model.any_term(edit rng, sort, 4), model.any_row(edit rng))
    var expected_reads = Set<Text>(), reads = List<Column>()
    expected = term.work_out(row, scope.today, edit expected_reads).tree().json() catch e { e.code }

    source = term.source()
    values = schema.fields.map(field => {
      sent = json.decode<json.RawJson>(row[field.name].tree().json())
      Value.from_json(sent, field.kind) else panic("it fits its field")
    })

    formula = parse(source, Scope { ..scope, schema }, kind_of(sort))
    given = formula.evaluate(Record { values }, edit reads).to_json().json() catch e { e.name }
    expect (source, given) == (source, expected)
    expect (source, Set.of(reads.map(column => schema.fields[column].name)))
      == (source, expected_reads)
  }
}
