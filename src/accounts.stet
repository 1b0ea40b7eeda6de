// Signing up, logging in and out, changing passwords, and giving people roles.
import error
import json { Json }
import server/account
import server/http { Anyone, NoLimit, Request, Response, SignedIn }
import server/members
import server/store
import server/verbs { Verbs }
import ./access { Admin, Role }
import ./paging { Wanted }
import ./state { database }

pub fn add_routes(edit router: http.Router<Text>) {
  router.write("POST /logout", log_out)
  router.read("GET /members", list)
  router.write("PUT /members/:id/role", set_role)

  // These hash a password, so they get a longer time limit.
  router.with(members.slow, group => {
    group.write("POST /join", join)
    group.write("POST /login", log_in)
    group.write("POST /password", change_password)
  })
}

// server/members limits the rate of these two itself.
fn join(_: Anyone<NoLimit>, request: Request) -> Response {
  // Other scripts have letters that look just like these, so a stranger could pass for a member.
  if not members.login_in(request, "name").name.bytes.all(byte => byte is ' '..='~') {
    fail error.bad_request("a name can only have printable ASCII characters", code: "bad_name")
  }

  members.sign_up_by_name(request, database)
}

fn log_in(_: Anyone<NoLimit>, request: Request) -> Response {
  members.log_in_by_name(request, database)
}

fn log_out(caller: SignedIn<Text>, request: Request) -> Response {
  members.log_out(request, caller, database)
}

// Ends all the caller's sessions, and responds as a login does.
fn change_password(caller: SignedIn<Text>, request: Request) -> Response {
  old_password = account.password_in(request, "old_password")
  new_password = account.password_in(request, "new_password")
  members.new_password(request, caller, old_password, new_password, database, (_, member) => {
    member.to_response()
  })
}

data MemberView is Json { id: Text, name: Text, role: Role }

fn list(_: Admin, wanted: Wanted) -> Response {
  page = database.members().list(wanted.from, wanted.limit)
  items = page.items.map(member => {
    MemberView { id: member.id, name: member.name, role: Role.of_rank(member.role) }
  })

  paging.respond(store.Page { items, next: page.next })
}

data NewRole is Json { role: Role }

// `members.as_staff` wouldn't cover another admin. The caller keeps their own role, and the store
// refuses their write if it has been lowered meanwhile, so there's always an admin left.
fn set_role(admin: Admin, request: Request, id: Str, new: NewRole) -> Response {
  database.write(request, admin, (_, tx) => {
    _ = error.found(tx.members.get(id))
    if id == tx.user_id {
      fail error.forbidden("you can't change your own role", code: "outranked")
    }

    members.set_role(edit tx, id, new.role.rank, members.allowed_by_app(), database)
    http.empty(204)
  })
}
