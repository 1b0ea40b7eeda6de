fn n(number: Number) -> Value { :number(number) }
fn t(text: Str) -> Value { :text(text) }
fn d(text: Str) -> Value { :date(Date.parse(text) else panic("that's a date")) }

const largest: Number = 99_999_999_999.9999

data Sample { text: FieldText, number: Number, date: Date, truth: Bool }

fn Sample.of_kind(self, kind: Kind) -> Value {
  match kind {
    :text => :text(@text)
    :number => :number(@number)
    :date => :date(@date)
    :boolean => :boolean(@truth)
  }
}

test "each signature gives its type or a problem, and never panics" (samples: [Sample; 3]) {
  for operation in Operation.all {
    for Signature { takes, gives } in operation.signatures() {
      arguments = List.filled_by(takes.size, at => samples[at].of_kind(takes[at]))
      answer = operation.apply(arguments) catch _ { continue }
      expect answer.kind() == gives
    }
  }
}

test "only = and != take a blank" {
  expect Operation.equal.apply([:blank, :blank]) == :boolean(true)
  expect Operation.unequal.apply([t(""), :blank]) == :boolean(true)
  expect Operation.plus.apply([d("2027-01-31"), :blank]) fails :blank_value
  expect Operation.less.apply([:blank, n(1)]) fails :blank_value
}

test "arithmetic is decimal, and rounds halves away from zero" {
  expect Operation.plus.apply([n(0.1), n(0.2)]) == n(0.3)
  expect Operation.minus.apply([n(0.1), n(0.3)]) == n(-0.2)
  expect Operation.times.apply([n(-0.0001), n(0.5)]) == n(-0.0001)
  expect Operation.divide.apply([n(2), n(-3)]) == n(-0.6667)
  expect Operation.divide.apply([n(largest), n(largest)]) == n(1)
  expect Operation.round.apply([n(-2.345), n(2)]) == n(-2.35)
  expect Operation.abs.apply([n(-2)]) == n(2) and Operation.minus.apply([n(2)]) == n(-2)
}

test "arithmetic that has no answer says why" {
  expect Operation.divide.apply([n(1), n(0)]) fails :division_by_zero
  expect Operation.plus.apply([n(largest), n(0.0001)]) fails :number_too_large
  expect Operation.times.apply([n(largest), n(largest)]) fails :number_too_large
  expect Operation.divide.apply([n(largest), n(0.0001)]) fails :number_too_large
  expect Operation.round.apply([n(largest), n(0)]) fails :number_too_large
  expect Operation.round.apply([n(1), each(n(-1), n(0.5), n(5))]) fails :bad_places
}

test "dates move by whole days or months" {
  expect Operation.plus.apply([d("2028-02-28"), n(2)]) == d("2028-03-01")
  expect Operation.plus.apply([n(1), d("2027-12-31")]) == d("2028-01-01")
  expect Operation.minus.apply([d("2027-03-01"), n(1)]) == d("2027-02-28")
  expect Operation.minus.apply([d("2027-03-01"), d("2027-03-04")]) == n(-3)
  expect Operation.add_months.apply([d("2027-01-31"), n(1)]) == d("2027-02-28")
  expect Operation.plus.apply([d("2027-01-01"), n(1.5)]) fails :not_whole
  expect Operation.plus.apply([d("9999-12-31"), n(1)]) fails :date_out_of_range
  expect Operation.add_months.apply([d("2027-01-01"), n(-99_999_999_999)]) fails :date_out_of_range

  parts = [Operation.year, :month, :day, :weekday].map(part => part.apply([d("2027-03-07")]))
  expect parts == [n(2027), n(3), n(7), n(7)]
}

test "each comparison orders texts, numbers and dates" {
  (low, high) = each((t("Z"), t("a")), (n(9), n(10)), (d("2026-12-31"), d("2027-01-01")))
  for (operation, answers) in [
    (Operation.less, [true, false, false]),
    (Operation.at_most, [true, true, false]),
    (Operation.equal, [false, true, false]),
    (Operation.unequal, [true, false, true]),
    (Operation.at_least, [false, true, true]),
    (Operation.greater, [false, false, true]),
  ] {
    for at, pair in [[low, high], [low, low], [high, low]] {
      expect operation.apply(pair) == :boolean(answers[at])
    }
  }

  expect Operation.min.apply([high, low]) == low and Operation.max.apply([low, high]) == high
}

test "texts are edited, searched and converted" {
  expect Operation.join.apply([t("a"), t("b")]) == t("ab")
  expect Operation.upper.apply([t("né")]) == t("NÉ") and Operation.lower.apply([t("NÉ")]) == t("né")
  expect Operation.trim.apply([t(" a b\n")]) == t("a b")
    and Operation.length.apply([t("né")]) == n(2)
  expect Operation.contains.apply([t("abc"), t("bc")]) == :boolean(true)
  expect Operation.starts_with.apply([t("abc"), t("bc")]) == :boolean(false)
  expect Operation.replace.apply([t("aaa"), t("aa"), t("b")]) == t("ba")
  expect Operation.replace.apply([t("aaa"), t(""), t("b")]) == t("aaa")
  expect Operation.text.apply([n(2.5)]) == t("2.5")
    and Operation.number.apply([t("2.50")]) == n(2.5)
  expect Operation.text.apply([d("2027-01-02")]) == t("2027-01-02")
  expect Operation.number.apply([t("two")]) fails :not_a_number
  expect Operation.date.apply([t("2027-02-30")]) fails :not_a_date
}

test "a text can reach its limit, but not pass it" {
  half = t("a".repeat(5_000))
  full = t("a".repeat(10_000))
  expect Operation.join.apply([half, half]) == full
  expect Operation.replace.apply([half, t("aa"), t("aaaa")]) == full
  expect Operation.join.apply([full, t("a")]) fails :text_too_long
  expect Operation.replace.apply([full, t("a"), full]) fails :text_too_long
}
