fn sent(text: Str, kind: Kind) -> Value? { Value.from_json(json.decode<json.RawJson>(text), kind) }

test "what's shown reads back as the same value" (value: Value) {
  expect sent(value.to_json().json(), value.kind() else :text) == value
}

test "a number is taken exactly or not at all" {
  expect sent("1.5e2", :number) == :number(150)
  expect sent("-99999999999.9999", :number) == :number(-99_999_999_999.9999)
  expect sent(each("0.00001", "100000000000", "1e999", `"1"`), :number) is none
}

test "a number is shown without trailing zeros" {
  expect [number_text(100), number_text(0), number_text(-0.25)] == ["100", "0", "-0.25"]
}

test "other values have to be of the field's type" {
  expect sent(each(`"2027-02-29"`, `"2027-1-1"`, `""`, "20270101"), :date) is none
  expect sent(each("1", "true", "[]", json.quote("a".repeat(10_001))), :text) is none
  expect sent(each("1", `"true"`), :boolean) is none
  expect sent("null", each(Kind.all)) == :blank
}

test "space around a value is ignored" {
  expect sent(" null ", :text) == :blank and sent("\n1.5 ", :number) == :number(1.5)
}
