// Compares who has access with a plain model, through generated changes of role and password.
import server/scenarios { TestClient, as_user }
import ../access { Role }
import ./helpers {
  add_person, change_password, crash_and_restart, log_in, set_role, with_two_admins,
}

// `account` is a position in `accounts`.
data Account { id: Text, name: Text, role: Role, password: Text }
data Token { client: TestClient, account: Size, is_live: Bool = true }
type Team { accounts: List<Account>, tokens: List<Token> = [] }

// A number picks a token or an account, and a Bool says whether the old password is right.
type AccessStep = set_role(u8, u8, Role) | change_password(u8, Bool) | log_in(u8) | restart

fn Team.log_in(edit self, account: Size) {
  Account { name, password, .. } = copy @accounts[account]
  @tokens.push(Token { client: as_user(name).with_login(log_in(name, password)), account })
}

fn Team.live_token(self, number: u8) -> Token {
  live = @tokens.filter(token => token.is_live)
  live[number % live.size]
}

fn Team.set_role(edit self, by: Token, account: Size, role: Role) {
  is_allowed = @accounts[by.account].role is :admin and account != by.account
  status = set_role(by.client, @accounts[account].id, role).status()
  expect status == if is_allowed { 204 } else { 403 }
  if is_allowed { @accounts[account].role = role }
}

fn Team.change_password(edit self, by: Token, is_right: Bool) {
  Account { name, password, .. } = copy @accounts[by.account]
  reply = change_password(by.client, if is_right { password } else { "a guess" }, "{password}!")
  expect reply.status() == if is_right { 200 } else { 403 }
  if not is_right { return }

  expect log_in(name, password).status() == 401
  @accounts[by.account].password = "{password}!"
  for edit token in @tokens {
    if token.account == by.account { token.is_live = false }
  }

  @tokens.push(Token { client: as_user(name).with_login(reply), account: by.account })
}

fn Team.take_step(edit self, step: AccessStep) {
  match step {
    :set_role(by, number, role) => @set_role(@live_token(by), number % @accounts.size, role)
    :change_password(by, is_right) => @change_password(@live_token(by), is_right)
    :log_in(number) => @log_in(number % @accounts.size)
    :restart => crash_and_restart()
  }
}

fn Team.try_every_token(self) {
  for Token { client, account, is_live } in @tokens {
    for (path, needed) in [("/tables", Role.analyst), ("/members", Role.admin)] {
      status = if @accounts[account].role.rank >= needed.rank { 200 } else { 403 }
      expect client.get(path).status() == if is_live { status } else { 401 }
    }
  }
}

test "after any changes of role and password, each token has just the access that it should" (
  steps: [AccessStep; 10],
) with scenarios {
  set_time_limit(120s)
  with_two_admins((root, ann) => {
    bo = add_person(root.client, "bo", :manager)
    var team = Team {
      accounts: [
        Account { id: root.id, name: "root", role: :admin, password: "a long password" },
        Account { id: ann.id, name: "ann", role: :admin, password: "ann password" },
        Account { id: bo.id, name: "bo", role: :manager, password: "bo password" },
      ],
    }

    for account in 0..3 { team.log_in(account) }
    for step in steps {
      team.take_step(step)
      team.try_every_token()
      expect team.accounts.any(account => account.role is :admin)
    }
  })
}
