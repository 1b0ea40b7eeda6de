// The operators and functions of the formula language: the types that each takes, and what it
// computes. None of them can see a record, so an answer depends on its arguments alone.
import time { Date }
import unicode
import ./value { FieldText, Kind, Number, Value, Wide, max_text_bytes }

pub table Operation | spelling: Str {
  plus              | "+"
  minus             | "-"
  times             | "*"
  divide            | "/"
  join              | "&"
  equal             | "="
  unequal           | "!="
  less              | "<"
  at_most           | "<="
  greater           | ">"
  at_least          | ">="
  min               | "min"
  max               | "max"
  abs               | "abs"
  round             | "round"
  upper             | "upper"
  lower             | "lower"
  trim              | "trim"
  length            | "length"
  contains          | "contains"
  starts_with       | "starts_with"
  replace           | "replace"
  add_months        | "add_months"
  year              | "year"
  month             | "month"
  day               | "day"
  weekday           | "weekday"
  text              | "text"
  number            | "number"
  date              | "date"
}

pub data Signature { takes: List<Kind>, gives: Kind }

fn signature(takes: [Kind], gives: Kind) -> Signature { Signature { takes: copy takes, gives } }

const ordered_kinds: List<Kind> = [:text, :number, :date]

pub fn Operation.signatures(self) -> List<Signature> {
  arithmetic = signature([:number, :number], :number)
  shift = signature([:date, :number], :date)
  match self {
    :plus => [arithmetic, shift, signature([:number, :date], :date)]
    :minus => [arithmetic, shift, signature([:date, :date], :number), signature([:number], :number)]
    :times | :divide | :round => [arithmetic]
    :join => [signature([:text, :text], :text)]
    :equal | :unequal => Kind.all.map(kind => signature([kind, kind], :boolean))
    :less | :at_most | :greater | :at_least =>
      ordered_kinds.map(kind => signature([kind, kind], :boolean))
    :min | :max => ordered_kinds.map(kind => signature([kind, kind], kind))
    :abs => [signature([:number], :number)]
    :upper | :lower | :trim => [signature([:text], :text)]
    :length | :number => [signature([:text], :number)]
    :contains | :starts_with => [signature([:text, :text], :boolean)]
    :replace => [signature([:text, :text, :text], :text)]
    :add_months => [shift]
    :year | :month | :day | :weekday => [signature([:date], :number)]
    :text => [signature([:number], :text), signature([:date], :text)]
    :date => [signature([:text], :date)]
  }
}

// Any other operation stops at a blank. If it passed the blank on, `due + priority` would erase the
// due date of a ticket that has no priority.
pub fn Operation.takes_blanks(self) -> Bool { self is :equal | :unequal }

// Why a formula with the right types has no result for some record.
pub table Problem   | message: Str {
  blank_value       | "a value that it needs is blank"
  division_by_zero  | "it divides by zero"
  number_too_large  | "a number has more than 11 digits before the point"
  date_out_of_range | "a date is outside the years 0 to 9999"
  text_too_long     | "a text is longer than 10,000 bytes"
  not_whole         | "a count of days or months isn't a whole number"
  bad_places        | "round takes 0, 1, 2, 3 or 4 places"
  not_a_number      | "a text isn't a number with up to 11 digits before the point and 4 after it"
  not_a_date        | "a text isn't a date such as 2027-01-31"
}

// Whether each argument is of the signature's type, or blank.
pub spec fn Signature.fits(self, arguments: [Value]) -> Bool {
  arguments.size == @takes.size and every at, argument in arguments { argument.fits(@takes[at]) }
}

pub spec fn Operation.can_take(self, arguments: [Value]) -> Bool {
  any signature in @signatures() { signature.fits(arguments) }
}

pub fn Operation.apply(self, arguments: [Value]) -> Value fails Problem {
  proved require @can_take(arguments)
  claim never panics
  claim if succeeds {
    every signature in @signatures() {
      if signature.fits(arguments) { result.kind() == signature.gives }
    }
  }

  if not @takes_blanks() and arguments.has(:blank) { fail Problem.blank_value }

  match (self, arguments) {
    (:plus, [:number(a), :number(b)]) => as_number(Wide(a) + b)
    (:plus, [:date(date), :number(days)]) | (:plus, [:number(days), :date(date)]) =>
      as_date(date.plus_days(whole(days)))
    (:minus, [:number(a), :number(b)]) => as_number(Wide(a) - b)
    (:minus, [:date(date), :number(days)]) => as_date(date.plus_days(-whole(days)))
    (:minus, [:date(a), :date(b)]) => as_number(Wide(time.days_between(b, a)))
    (:minus, [:number(a)]) => as_number(-a)
    (:times, [:number(a), :number(b)]) => as_number(Wide(a).mul(Wide(b), :half_up))
    (:divide, [:number(a), :number(b)]) => divide(a, b)
    (:join, [:text(a), :text(b)]) => as_text(a + b)
    (:equal, [a, b]) => :boolean(a == b)
    (:unequal, [a, b]) => :boolean(a != b)
    (:less, [a, b]) => :boolean(is_before(a, b))
    (:at_most, [a, b]) => :boolean(not is_before(b, a))
    (:greater, [a, b]) => :boolean(is_before(b, a))
    (:at_least, [a, b]) => :boolean(not is_before(a, b))
    (:min, [a, b]) => if is_before(b, a) { b } else { a }
    (:max, [a, b]) => if is_before(a, b) { b } else { a }
    (:abs, [:number(a)]) => as_number(Wide(a).abs())
    (:round, [:number(a), :number(places)]) => round(a, places)
    (:upper, [:text(text)]) => as_text(unicode.upper(text))
    (:lower, [:text(text)]) => as_text(unicode.lower(text))
    (:trim, [:text(text)]) => as_text(unicode.trim(text))
    (:length, [:text(text)]) => as_number(Wide(text.char_count()))
    (:contains, [:text(text), :text(part)]) => :boolean(text.contains(part))
    (:starts_with, [:text(text), :text(part)]) => :boolean(text.starts_with(part))
    (:replace, [:text(text), :text(part), :text(new)]) => replace_all(text, part, new)
    (:add_months, [:date(date), :number(months)]) => as_date(date.plus_months(whole(months)))
    (:year, [:date(date)]) => as_number(Wide(date.year))
    (:month, [:date(date)]) => as_number(Wide(date.month))
    (:day, [:date(date)]) => as_number(Wide(date.day))
    (:weekday, [:date(date)]) => as_number(Wide(date.weekday()))
    (:text, [:number(number)]) => as_text(value.number_text(number))
    (:text, [:date(date)]) => as_text("{date}")
    (:number, [:text(text)]) => :number(value.read_number(text) else fail Problem.not_a_number)
    (:date, [:text(text)]) => :date(Date.parse(text) else fail Problem.not_a_date)
    else => panic("the formula's types were checked")
  }
}

fn as_number(computed: Wide?) -> Value {
  wide = computed else fail Problem.number_too_large
  :number(Number.of(wide) else fail Problem.number_too_large)
}

fn as_date(computed: Date?) -> Value { :date(computed else fail Problem.date_out_of_range) }

fn as_text(take computed: Text) -> Value {
  if computed.size > max_text_bytes { fail Problem.text_too_long }
  :text(computed)
}

fn whole(number: Wide) -> Int {
  if number % 1 != 0 { fail Problem.not_whole }
  number.to_int(:down)
}

fn divide(a: Wide, b: Wide) -> Value {
  if b == 0 { fail Problem.division_by_zero }
  as_number(Wide.from_ratio(a.units, b.units, :half_up))
}

fn round(number: Wide, places: Wide) -> Value {
  if places % 1 != 0 or not (0 <= places <= 4) { fail Problem.bad_places }
  as_number(number.round(whole(places), :half_up))
}

fn replace_all(text: Str, part: Str, new: Str) -> Value {
  if part.is_empty() { return as_text(text) }

  // The size is tested first, since the result could be 10,000 times too long.
  size = text.size + text.count(part) * (new.size - part.size)
  if size > max_text_bytes { fail Problem.text_too_long }
  as_text(text.replace(part, new))
}

fn is_before(a: Value, b: Value) -> Bool {
  match (a, b) {
    (:text(x), :text(y)) => x < y
    (:number(x), :number(y)) => x < y
    (:date(x), :date(y)) => x < y
    else => panic("the formula's types were checked")
  }
}
