import server/members
import ../mass_edit { Stamp }
import ../samples { stamp }

test "only an admin changes a role, and never their own" {
  rule = "only an admin changes a role, and never their own"
  var joining = saved_state.fake_tx("", Moment.epoch())
  id = members.add_account(edit joining, "ann", members.no_password(), database).id
  (caller, role, broken): (Text, Role, Text) =
    each(("other", :admin, ""), ("other", :manager, rule), (id, :admin, rule))
  var tx = saved_state.fake_tx(caller, Moment.epoch(), role.rank)
  tx.members = joining.members
  members.set_role(edit tx, id, Role.analyst.rank, members.allowed_by_app(), database)
  saved_state.run_rules(State {}, State {}, edit tx)
  expect (tx.broken_rule?.text() else "") == broken
}

test "only a manager accepts an edit" {
  expect refusal_to_accept(:manager, example(), "a", 2) == ""
  expect refusal_to_accept(:analyst, example(), "a", 2) == "only a manager accepts an edit"
}

test "an analyst can reject only their own edit, and can't delete one" {
  rule = "only a manager deletes an edit, or rejects someone else's"
  for (author, role, broken) in [
    (stamp.member_id, Role.analyst, ""),
    ("other", Role.analyst, rule),
    ("other", Role.manager, ""),
  ] {
    submitted = MassEdit { ..doubling, submitted: Stamp { ..stamp, member_id: author } }
    rejected = MassEdit { ..submitted, status: :rejected(stamp) }
    var before = State {}
    before.edits.put("e", submitted)
    expect refusal(role, before, state => state.edits.put("e", rejected)) == broken

    before.edits.put("e", rejected)
    expect refusal(role, before, state => state.edits.remove("e"))
      == if role is :manager { "" } else { rule }
  }
}
