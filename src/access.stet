// Who may do what. Everyone who has been given a role works on the same tables.
import server/http
import server/verbs

// Each role includes those above it. Someone who has just joined is a guest, and can see nothing.
pub table Role | rank: Int {
  guest        | 0
  analyst      | 1
  manager      | 2
  admin        | 3
}

pub fn Role.of_rank(rank: Int) -> Role {
  Role.all.first_where(role => role.rank == rank) else panic("every rank comes from a Role")
}

// An analyst may withdraw their own edit, and a manager may reject anyone's.
pub fn may_reject(role: Role, member_id: Str, submitter_id: Str) -> Bool {
  role.rank >= Role.manager.rank or member_id == submitter_id
}

// A handler takes one of these to say who may call it.
pub type Analyst = verbs.HasRole<Text, 1>
pub type Manager = verbs.HasRole<Text, 2>
pub type Admin = http.Staff<Text>
