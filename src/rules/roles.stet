// The rules for who may make which change.
part of state

fn role_rules(before: State, after: State, edit tx: Tx) {
  // So whoever changes a role is an admin who's left. It's only guarded, since a proof doesn't
  // know that a change starts with no new roles.
  by_another_admin =
    tx.members.new_roles().all(new => tx.role >= Role.admin.rank and new.id != tx.user_id)
  tx.guard_rule("only an admin changes a role, and never their own", by_another_admin)

  is_manager = tx.role >= Role.manager.rank
  added_by_manager = after.tables.all_changes(before.tables, (_, _, _) => is_manager)
  kept_added_by_manager = tx.keeps_rule("only a manager adds a table", added_by_manager)
  proved require kept_added_by_manager

  accepted_by_manager = after.edits.all_changes(before.edits, (_, old_edit, new_edit) => {
    is_manager or not is_acceptance(old_edit, new_edit)
  })

  kept_accepted_by_manager = tx.keeps_rule("only a manager accepts an edit", accepted_by_manager)
  proved require kept_accepted_by_manager

  dropped_by_manager = after.edits.all_changes(before.edits, (_, _, new_edit) => {
    new = new_edit else return is_manager
    is_manager or new.status is not :rejected(_) or new.submitted.member_id == tx.user_id
  })

  kept_dropped_by_manager =
    tx.keeps_rule("only a manager deletes an edit, or rejects someone else's", dropped_by_manager)
  proved require kept_dropped_by_manager
}
