// These tests run the real server on a simulated network, disk and clock.
import server/scenarios { TestClient, anonymous, as_user, kill, start }

fn with_server(scenario: fn()) { scenarios.run(main, scenario) }

fn sign_up(name: Str) -> TestClient {
  as_user(name).with_login(anonymous().post("/join", "name={name}&password={name}+password", :form))
}

const tickets =
  `{"name":"tickets","fields":{"title":"text","status":"text","priority":"number","due":"date"}}`

test "a table is made once, and survives a crash" with scenarios {
  with_server(() => {
    mia = sign_up("mia")
    made = mia.post("/tables", tickets)
    expect made.status() == 201 and made.body == tickets

    kill()
    start([])
    expect mia.post("/tables", tickets).status() == 409
  })
}

test "a table needs fields that a formula can name, of known types" with scenarios {
  with_server(() => {
    mia = sign_up("mia")
    for fields in [
      `{}`,
      `{"and":"text"}`,
      `{"Due":"date"}`,
      `{"a":"money"}`,
      `{"a":"text","a":"date"}`,
    ] {
      expect mia.post("/tables", `{"name":"t","fields":` + fields + "}").status() == 400
    }
  })
}
