// The values that fields hold and formulas compute.
import json
import time { Date }

pub type Kind = text | number | date | boolean

pub type Wide = Decimal(4)

// At most 15 digits, so that a client which reads JSON numbers as floats still sees them exactly.
pub type Number = Wide where -99_999_999_999.9999 <= it <= 99_999_999_999.9999

pub const max_text_bytes = 10_000

pub type FieldText = Text where it.size <= max_text_bytes

pub type Value = blank | text(FieldText) | number(Number) | date(Date) | boolean(Bool)

// A blank has no type of its own, and fits any field.
pub fn Value.kind(self) -> Kind? {
  match self {
    :blank => none
    :text(_) => :text
    :number(_) => :number
    :date(_) => :date
    :boolean(_) => :boolean
  }
}

pub fn Value.fits(self, kind: Kind) -> Bool { self is :blank or @kind() == kind }

// Returns none if the number is out of range or has too many places, since it's never rounded.
pub fn read_number(text: Str) -> Number? { Number.of(try Wide.read(text)) }

pub fn number_text(number: Number) -> Text { number.text().without_trailing_zeros() }

pub fn Value.to_json(self) -> json.Tree {
  match self {
    :blank => :null
    :text(text) => :text(text)
    :number(number) => :number(json.Number.of(number_text(number)) else panic("it's a decimal"))
    :date(date) => :text("{date}")
    :boolean(truth) => :bool(truth)
  }
}

// Returns none if a field of this type can't hold what was sent. That's taken unparsed, since a
// huge list that was sent by mistake would fill a request's memory as a Tree.
pub fn Value.from_json(sent: json.RawJson, kind: Kind) -> Value? {
  source = sent.text()
  if source == "null" { return :blank }

  match kind {
    :text => :text(try FieldText.of(try json.try_decode<Text>(source)))
    :number => :number(try read_number(source))
    :date => :date(try Date.parse(try json.try_decode<Text>(source)))
    :boolean => :boolean(try json.try_decode<Bool>(source))
  }
}

pub table describe(kind: Kind) -> Str {
  :text    => "a text of up to 10,000 bytes"
  :number  => "a number with up to 11 digits before the point and 4 after it"
  :date    => "a date such as 2027-01-31"
  :boolean => "true or false"
}
