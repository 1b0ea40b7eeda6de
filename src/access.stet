// Who may do what. Everyone who has been given a role works on the same tables.
import error
import server/http
import server/saved_state { Tx }
import server/verbs

// These have names since `Analyst` and `Manager` need them too, and a type can't read a table.
const analyst_rank = 1
const manager_rank = 2

// A role may do all that those of lower rank may. Someone who has just joined is a guest, and can
// see nothing.
pub table Role | rank: Int {
  guest        | 0
  analyst      | analyst_rank
  manager      | manager_rank
  admin        | 3
}

pub fn Role.of_rank(rank: Int) -> Role {
  Role.all.first_where(role => role.rank == rank) else panic("every rank comes from a Role")
}

// A route's `Manager` has already refused anyone else, but a proof can't see that. So a change that
// only a manager may make calls this, and `State.rules` isn't proved if one forgets to.
pub fn check_manager(tx: Tx) {
  if tx.role < Role.manager.rank {
    fail error.forbidden("only a manager can do that", code: "not_allowed")
  }
}

// An analyst may withdraw their own edit, and a manager may reject anyone's.
pub fn may_reject(role: Role, member_id: Str, submitter_id: Str) -> Bool {
  role.rank >= Role.manager.rank or member_id == submitter_id
}

// A handler takes one of these to say who may call it.
pub type Analyst = verbs.HasRole<Text, analyst_rank>
pub type Manager = verbs.HasRole<Text, manager_rank>
pub type Admin = http.Staff<Text>
