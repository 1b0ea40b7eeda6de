// Joining, logging in, passwords and roles.
import json
import tasks
import server/scenarios { Reply, anonymous, as_user, start }
import ../access { Role }
import ../main { with_server }
import ./helpers {
  Person, accept, add_open_tickets, add_person, add_tickets, change_password, crash_and_restart,
  is_refused, log_in, log_in_admin, push_back, reject, set_role, submit, tickets, with_two_admins,
}

fn join(name: Str) -> Reply {
  anonymous()
    .post("/join", json.object().put("name", name).put("password", "a fine password").finish())
}

// server/members itself refuses a slash, and a space at either end.
fn expect_join_with(character: Char, name: Str) {
  if character is ' '..='~' and character != '/' and name == name.trim() {
    expect join(name).text_at("name") == name
  } else {
    expect is_refused(join(name), 400, "bad_name")
  }
}

test "logging out ends one token for good, and the health check needs none" with scenarios {
  with_server(() => {
    (ended, kept) = (log_in_admin(), log_in_admin())
    expect ended.post("/logout", "").status() == 204
    if each(false, true) { crash_and_restart() }
    expect ended.get("/tables").status() == 401 and kept.get("/tables").status() == 200
    expect anonymous().get("/healthz").status() == 200
  })
}

test "a member's role applies from their next request" with scenarios {
  with_server(() => {
    root = log_in_admin()
    Person { client: bo, id } = add_person(root, "bo", :guest)
    expect anonymous().get("/tables").status() == 401
    expect bo.get("/tables").status() == 403
    expect bo.put("/members/{id}/role", `{"role":"manager"}`).status() == 403

    expect root.put("/members/{id}/role", `{"role":"analyst"}`).status() == 204
    expect root.get("/members").text_at("items.1.role") == "analyst"
    expect bo.get("/tables").body == `{"items":[],"next":null}`
    expect bo.post("/tables", tickets).status() == 403
    root_id = root.get("/members").text_at("items.0.id")
    expect root.put("/members/{root_id}/role", `{"role":"guest"}`).status() == 403
    expect root.put("/members/nobody/role", `{"role":"analyst"}`).status() == 404
  })
}

test "a retry is refused once its sender's role is lowered, and their edit stays theirs"
    with scenarios {
  with_server(() => {
    root = log_in_admin()
    mia = add_person(root, "mia", :manager)
    _ = add_open_tickets(mia.client, [1])
    retrying = mia.client.with_header("idempotency-key", "k")
    id = push_back(retrying)
    expect set_role(root, mia.id, :analyst).status() == 204

    again = submit(retrying, "status = 'open'", [("due", "due + priority")])
    expect is_refused(again, 409, "role_lowered")
    expect root.get("/edits").int_at("items.size") == 1
    expect accept(mia.client, id).status() == 403
    expect reject(mia.client, id).status() == 200
  })
}

test "an admin takes away another admin's access, but never their own" with scenarios {
  with_two_admins((root, ann) => {
    bob = add_person(root.client, "bob", :manager).client
    _ = add_tickets(bob)
    id = push_back(bob)
    expect set_role(bob, ann.id, :guest).status() == 403
    expect set_role(root.client, ann.id, :guest).status() == 204
    expect accept(ann.client, id).status() == 403

    crash_and_restart()
    expect accept(ann.client, id).status() == 403
    for role in Role.all {
      expect is_refused(set_role(root.client, root.id, role), 403, "outranked")
    }
  })
}

test "an admin who's added by a new ADMIN_NAME can take over" with scenarios {
  with_two_admins((root, _) => {
    start(["ADMIN_NAME=heir", "ADMIN_PASSWORD=heir password"])
    heir = as_user("heir").with_login(log_in("heir", "heir password"))
    expect set_role(heir, root.id, :guest).status() == 204

    // Going back to the first name doesn't give the role back.
    start(["ADMIN_NAME=root", "ADMIN_PASSWORD=a long password"])
    expect root.client.get("/members").status() == 403
  })
}

test "of two admins who demote each other at the same moment, one is left" with scenarios {
  with_two_admins((root, ann) => {
    admins = [root, ann]
    statuses = simulate(only: [], () => {
      tasks.map_index(2, at => set_role(admins[at].client, admins[1 - at].id, :guest).status())
    })

    expect statuses.sorted() == [204, 403]
    for at, admin in admins {
      expect admin.client.get("/members").status() == if statuses[at] == 204 { 200 } else { 403 }
    }
  })
}

test "nobody joins under a lookalike from outside ASCII" with scenarios {
  with_server(() => {
    for name in ["r\u{43E}ot", "\u{FF52}oot", "José"] {
      expect is_refused(join(name), 400, "bad_name")
    }

    expect is_refused(
      anonymous().post("/join", "name=r%D0%BEot&password=a+fine+password", :form),
      400,
      "bad_name",
    )
    expect log_in_admin().get("/members").int_at("items.size") == 1

    for name in ["ann lee", "o'neil", "r00t", "kim"] { expect join(name).status() == 200 }
    expect is_refused(join("Root"), 409, "taken")

    // The Kelvin sign's lower case is an ASCII k.
    expect is_refused(join("\u{212A}im"), 400, "bad_name")
  })
}

test "a new name can have the printable ASCII characters, and not their neighbors" with scenarios {
  with_server(() => {
    for code in 0..=255 { expect_join_with(Char(u8(code)), "a{Char(u8(code))}{code}") }
  })
}

test "no other character gets into a new name, wherever it's put" (character: Char) with scenarios {
  with_server(() => {
    for name in ["{character}al", "b{character}o", "cy{character}"] {
      expect_join_with(character, name)
    }
  })
}

test "a new password ends the old one and every earlier token" with scenarios {
  with_server(() => {
    earlier = [log_in_admin(), log_in_admin()]
    root = earlier[0]
    expect is_refused(
      change_password(root, "a wrong password", "a new password"),
      403,
      "bad_password",
    )
    expect change_password(root, "a long password", "short").status() == 400
    expect root.post("/password", `{"new_password":"a new password"}`).status() == 400
    for client in earlier { expect client.get("/members").status() == 200 }

    changed = change_password(root, "a long password", "a new password")
    expect changed.status() == 200
    expect as_user("root").with_login(changed).get("/members").status() == 200
    for client in earlier { expect client.get("/members").status() == 401 }

    crash_and_restart()
    expect log_in("root", "a long password").status() == 401
    expect log_in("root", "a new password").status() == 200
  })
}

test "an ADMIN_NAME needn't be ASCII, and a new password can be the old one" with scenarios {
  with_server(() => {
    start(["ADMIN_NAME=Zoë", "ADMIN_PASSWORD=her password"])
    zoe = as_user("zoe").with_login(log_in("Zoë", "her password"))
    expect change_password(zoe, "a wrong password", "short").status() == 400

    changed = change_password(zoe, "her password", "her password")
    expect changed.status() == 200
    expect zoe.get("/members").status() == 401
    expect as_user("zoe").with_login(changed).get("/members").status() == 200
  })
}

test "a guest can change their password, and a stranger can't" with scenarios {
  with_server(() => {
    guest = add_person(log_in_admin(), "gus", :guest).client
    expect change_password(anonymous(), "gus password", "a new password").status() == 401
    expect change_password(guest, "gus password", "a new password").status() == 200
  })
}

test "nobody keeps their access by racing a change of password" with scenarios {
  with_server(() => {
    clients = [log_in_admin(), log_in_admin()]
    replies = simulate(only: [], () => tasks.map_index(3, at => match at {
      2 => log_in("root", "a long password")
      else => change_password(clients[at], "a long password", "new password {at}")
    }))

    expect replies[..2].count(reply => reply.status() == 200) == 1
    for at, reply in replies {
      if reply.status() != 200 { continue }
      status = as_user("root").with_login(reply).get("/members").status()
      expect status == if at == 2 { 401 } else { 200 }
    }
  })
}

test "whatever fails, a password and its tokens end together" with scenarios {
  with_server(() => {
    root = log_in_admin()
    reply = simulate(() => change_password(root, "a long password", "a new password"))

    is_changed = log_in("root", "a new password").status() == 200
    expect is_changed or reply.end is not :status(200)
    for earlier in [root.get("/members"), log_in("root", "a long password")] {
      expect earlier.status() == if is_changed { 401 } else { 200 }
    }
  })
}
