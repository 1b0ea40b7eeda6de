test "only a manager adds a table, and it then stays as it is" {
  expect refusal(:manager, example(), state => state.tables.put("u", counters)) == ""
  expect refusal(:analyst, example(), state => state.tables.put("u", counters))
    == "only a manager adds a table"
  expect refusal(:admin, example(), state => state.tables.remove("t"))
    == "a table's fields never change"
}

test "a record has to fit its table" {
  expect refusal(:analyst, example(), state => state.records.put(("t", "a"), counter(2))) == ""

  rule = "a record fits its table"
  misfit = each(
    Record { values: [] },
    Record { values: [:text("1")] },
    Record { values: [:blank, :blank] },
  )
  expect refusal(:analyst, example(), state => state.records.put(("t", "a"), misfit)) == rule
  expect refusal(:analyst, example(), state => state.records.put(("u", "a"), counter(1))) == rule
}
