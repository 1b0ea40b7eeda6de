// Tables, and single records.
import json
import server/scenarios
import ./helpers {
  add_open_tickets, add_tickets, change, crash_and_restart, listed, submit, ticket, tickets,
  with_team,
}

test "a table is made once, and survives a crash" with scenarios {
  with_team((_, mia) => {
    made = mia.post("/tables", tickets)
    expect made.status() == 201 and made.body == tickets

    crash_and_restart()
    expect mia.post("/tables", tickets).status() == 409
  })
}

test "a table needs fields that a formula can name, of known types" with scenarios {
  with_team((_, mia) => {
    for fields in [
      `{}`,
      `{"and":"text"}`,
      `{"Due":"date"}`,
      `{"a":"money"}`,
      `{"a":"text","a":"date"}`,
    ] {
      expect mia.post("/tables", `{"name":"t","fields":` + fields + "}").status() == 400
    }
  })
}

test "tables are listed by name, up to 1,000 to a page" with scenarios {
  with_team((ann, mia) => {
    for name in ["c", "a", "b"] {
      expect mia.post("/tables", tickets.replace("tickets", name)).status() == 201
    }

    first = ann.get("/tables?limit=2")
    rest = ann.get("/tables?limit=2&from={first.text_at("next")}")
    expect listed(first, "name") == ["a", "b"]
    expect listed(rest, "name") == ["c"] and rest.json_at("next") == "null"
    for (limit, status) in [(0, 400), (1_000, 200), (1_001, 400)] {
      expect ann.get("/tables?limit={limit}").status() == status
    }
  })
}

test "records are added, paged, changed and removed" with scenarios {
  with_team((ann, mia) => {
    ids = add_tickets(mia)
    first = ann.get("/tables/tickets/records?limit=3")
    rest = ann.get("/tables/tickets/records?from={first.text_at("next")}")
    expect first.int_at("items.size") == 3 and rest.text_at("items.0.id") == ids[3]
    expect rest.json_at("items.0.values")
      == `{"title":"Desk","status":"open","priority":null,"due":"2027-04-01"}`

    expect change(ann, ids[0], `{"priority":2.50,"due":null}`).status() == 200
    expect ticket(ann, ids[0]) == `{"title":"Printer","status":"open","priority":2.5,"due":null}`

    expect ann.delete("/tables/tickets/records/{ids[0]}").status() == 204
    expect ann.delete("/tables/tickets/records/{ids[0]}").status() == 404
    expect change(ann, ids[0], `{}`).status() == 404
    expect ann.get("/tables/orders/records").status() == 404
  })
}

test "a record can't be reached through another table" with scenarios {
  with_team((ann, mia) => {
    id = add_open_tickets(mia, [1])[0]
    before = ticket(ann, id)
    expect mia.post("/tables", tickets.replace("tickets", "u")).status() == 201

    path = "/tables/u/records/{id}"
    expect ann.get(path).status() == 404
    expect ann.patch(path, `{"values":{"priority":2}}`).status() == 404
    expect ann.delete(path).status() == 404
    expect ticket(ann, id) == before
  })
}

test "a batch with one bad value adds nothing, and says where it is" with scenarios {
  with_team((ann, mia) => {
    ids = add_tickets(mia)
    refused = ann.post("/tables/tickets/records", `{"records":[{},{"due":"soon"}]}`)
    expect refused.status() == 400
    expect refused.text_at("message") == "records[1].due: must be null or a date such as 2027-01-31"
    expect ann.get("/tables/tickets/records").int_at("items.size") == 4
    expect change(ann, ids[0], `{"owner":"me"}`).text_at("field") == "values.owner"
  })
}

test "a table, a batch and a formula can reach their limits, but not pass them" with scenarios {
  with_team((ann, mia) => {
    for (count, status) in [(101, 400), (100, 201)] {
      fields = Map.of(List.filled_by(count, at => "f{at}"), name => (name, "number"))
      body = json.object().put("name", "wide").put("fields", fields).finish()
      expect mia.post("/tables", body).status() == status
    }

    for (size, status) in [(4_001, 400), (4_000, 201)] {
      expect submit(ann, "true".pad_end(size), [("f0", "1")], "wide").status() == status
      expect submit(ann, "true", [("f0", "1".pad_end(size))], "wide").status() == status
    }

    // test/run.stet adds a batch of 10,000.
    too_many = `{"records":[` + "\{},".repeat(10_000) + "\{}]}"
    expect ann.post("/tables/wide/records", too_many).status() == 400
  })
}
