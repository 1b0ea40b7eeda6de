import ../samples { stamp }

test "a preview's rows can't be changed, added to or removed" {
  rule = "a preview never changes"
  key = each(("e", "a"), ("e", "b"), ("other", "a"))
  expect refusal(:admin, example(), state => state.previews.put(key, one_to(3))) == rule
  expect refusal(:admin, example(), state => state.previews.remove(("e", "a"))) == rule
}

test "a rejected edit stays rejected, and a pending one can't be deleted" {
  rule = "an edit is decided once, as it was submitted"
  expect refusal(:admin, example(), state => state.edits.remove("e")) == rule

  var rejected = example()
  rejected.edits.put("e", MassEdit { ..doubling, status: :rejected(stamp) })
  expect refusal(:admin, rejected, state => mark_accepted(edit state)) == rule
}

test "an edit can't be rewritten, reopened or made as already accepted" {
  rule = "an edit is decided once, as it was submitted"
  rewritten = MassEdit { ..doubling, origin: :formulas(Recipe { ..recipe, filter: "false" }) }
  expect refusal(:admin, example(), state => state.edits.put("e", rewritten)) == rule
  expect refusal(:admin, State {}, state => mark_accepted(edit state)) == rule

  var accepted = example()
  mark_accepted(edit accepted)
  expect refusal(:admin, accepted, state => state.edits.put("e", doubling)) == rule
}
