// Submitting, accepting, rejecting and deleting an edit.
import tasks
import server/scenarios { day, power_loss, start, wait }
import ./helpers {
  accept, add_open_tickets, add_tickets, change, due_dates, listed, push_back, pushed_back_once,
  refresh, reject, submit, ticket, with_team,
}

test "a preview shows each result and what it read, and writes nothing" with scenarios {
  with_team((ann, mia) => {
    ids = add_tickets(mia)
    records = ann.get("/tables/tickets/records").body
    id = push_back(ann)
    expect ann.get("/tables/tickets/records").body == records

    shown = mia.get("/edits/{id}")
    expect shown.int_at("rows.ready") == 2 and shown.int_at("rows.failed") == 1
    expect shown.text_at("submitted.by") == "ann" and shown.text_at("set.due") == "due + priority"
    expect mia.get("/edits").json_at("items.0") == shown.body

    rows = mia.get("/edits/{id}/rows")
    expect rows.int_at("items.size") == 3 and rows.text_at("items.1.record") == ids[1]
    expect rows.json_at("items.1.seen") == `{"status":"open","due":"2027-03-30","priority":3}`
    expect rows.json_at("items.1.filter_reads") == `["status"]`
    expect rows.json_at("items.1.set")
      == `{"due":{"value":"2027-04-02","reads":["due","priority"]}}`

    failed = mia.get("/edits/{id}/rows?status=failed")
    expect failed.int_at("items.size") == 1 and failed.text_at("items.0.record") == ids[3]
    expect failed.text_at("items.0.problem.formula") == "set.due"
    expect failed.text_at("items.0.problem.code") == "blank_value"
  })
}

test "edits are paged from the newest, and their rows by status" with scenarios {
  with_team((ann, mia) => {
    ids = add_open_tickets(mia, [1, none, 2, none, 3])
    (a, b, c) = (push_back(ann), push_back(ann), push_back(ann))
    newest = ann.get("/edits?limit=2")
    oldest = ann.get("/edits?limit=2&from={newest.text_at("next")}")
    expect listed(newest, "id") == [c, b]
    expect listed(oldest, "id") == [a] and oldest.json_at("next") == "null"

    first = ann.get("/edits/{a}/rows?status=ready&limit=2")
    rest = ann.get("/edits/{a}/rows?status=ready&limit=2&from={first.text_at("next")}")
    expect listed(first, "record") == [ids[0], ids[2]]
    expect listed(rest, "record") == [ids[4]] and rest.json_at("next") == "null"
    expect ann.get("/edits/{a}/rows?status=done").status() == 400
  })
}

test "an edit with a mistake in it is refused, and says where" with scenarios {
  with_team((ann, mia) => {
    _ = add_tickets(mia)
    for (reply, message) in [
      (
        submit(ann, "priority", [("due", "due")]),
        "filter: it gives number, where boolean is needed, at line 1, column 1",
      ),
      (
        submit(ann, "true", [("due", "due + prio")]),
        "set.due: there's no field called prio, at line 1, column 7",
      ),
      (submit(ann, "true", [("owner", "'me'")]), "set.owner: isn't a field"),
      (submit(ann, "true", []), "set: must set at least one field"),
      (submit(ann, "true", [("due", "due")], "orders"), "table: isn't a table"),
    ] {
      expect reply.status() == 400 and reply.text_at("message") == message
    }

    twice = `{"table":"tickets","filter":"true","set":{"due":"due","due":"blank"}}`
    expect ann.post("/edits", twice).status() == 400
    expect ann.get("/edits").int_at("items.size") == 0
  })
}

test "a manager accepts an edit once, and its ready rows are written" with scenarios {
  with_team((ann, mia) => {
    _ = add_tickets(mia)
    id = push_back(ann)
    expect accept(ann, id).status() == 403

    accepted = accept(mia, id)
    expect accepted.text_at("status") == "accepted" and accepted.text_at("decided.by") == "mia"
    expect accepted.json_at("rows")
      == `{"ready":0,"failed":1,"written":2,"set_aside":0,"discarded":0,"undone":0}`
    expect accept(mia, id).text_at("error") == "already_decided"
    expect due_dates(ann) == pushed_back_once
  })
}

test "a row whose input changed is set aside, and one with another change is written"
    with scenarios {
  with_team((ann, mia) => {
    ids = add_tickets(mia)
    id = push_back(ann)
    _ = change(mia, ids[0], `{"title":"Scanner"}`)
    _ = change(mia, ids[1], `{"priority":5,"title":"Tablet"}`)
    expect accept(mia, id).json_at("rows")
      == `{"ready":0,"failed":1,"written":1,"set_aside":1,"discarded":0,"undone":0}`
    expect ticket(ann, ids[0])
      == `{"title":"Scanner","status":"open","priority":1,"due":"2027-03-11"}`
    expect ticket(ann, ids[1])
      == `{"title":"Tablet","status":"open","priority":5,"due":"2027-03-30"}`

    aside = ann.get("/edits/{id}/rows?status=set_aside")
    expect aside.int_at("items.size") == 1 and aside.text_at("items.0.record") == ids[1]
    expect aside.json_at("items.0.conflict") == `{"reason":"changed","fields":["priority"]}`
  })
}

test "a deleted record stays deleted, and a value that was changed back counts as unchanged"
    with scenarios {
  with_team((ann, mia) => {
    ids = add_tickets(mia)
    id = push_back(ann)
    _ = mia.delete("/tables/tickets/records/{ids[0]}")
    for priority in [`{"priority":9}`, `{"priority":3.0}`] { _ = change(mia, ids[1], priority) }
    _ = accept(mia, id)
    expect due_dates(ann) == pushed_back_once[1..]
    expect ann.get("/edits/{id}/rows").json_at("items.0.conflict") == `{"reason":"deleted"}`
  })
}

test "neither the selection nor today() moves after the preview" with scenarios {
  with_team((ann, mia) => {
    ids = add_tickets(mia)
    id = submit(ann, "status = 'closed'", [("due", "today() + 7")]).text_at("id")
    _ = change(mia, ids[0], `{"status":"closed"}`)
    _ = mia.post("/tables/tickets/records", `{"records":[{"status":"closed","due":"2027-01-01"}]}`)
    wait(2 * day)
    expect accept(mia, id).int_at("rows.written") == 1
    expect due_dates(ann) == ["2027-03-10", "2027-03-30", "2027-03-08", "2027-04-01", "2027-01-01"]
  })
}

test "an edit is rejected by its author or a manager, and is then never written" with scenarios {
  with_team((ann, mia) => {
    _ = add_tickets(mia)
    before = due_dates(ann)
    expect reject(ann, push_back(mia)).status() == 403
    for client in [ann, mia] {
      id = push_back(ann)
      expect reject(client, id).text_at("status") == "rejected"
      expect accept(mia, id).text_at("error") == "already_decided"
      expect ann.get("/edits/{id}").int_at("rows.discarded") == 2
      expect ann.get("/edits/{id}/rows?status=discarded").int_at("items.size") == 2
    }

    expect due_dates(ann) == before
  })
}

test "a manager deletes a decided edit, which undoes nothing" with scenarios {
  with_team((ann, mia) => {
    _ = add_tickets(mia)
    (first, second) = (push_back(ann), push_back(ann))
    expect mia.delete("/edits/{first}").text_at("error") == "still_pending"
    for id in [first, second] { _ = accept(mia, id) }
    expect reject(mia, first).text_at("error") == "already_decided"
    expect ann.delete("/edits/{first}").status() == 403
    expect mia.delete("/edits/{first}").status() == 204
    expect ann.get("/edits/{first}/rows").status() == 404
    expect due_dates(ann) == pushed_back_once

    // Deleting an accepted fresh preview doesn't allow another.
    fresh = refresh(ann, second).text_at("id")
    _ = accept(mia, fresh)
    expect mia.delete("/edits/{fresh}").status() == 204
    expect refresh(ann, second).text_at("error") == "already_refreshed"
  })
}

// `simulate(only: [])` has no faults, and tries many orders of the server's tasks.
test "of two accepts and a reject at the same time, just one succeeds" with scenarios {
  with_team((ann, mia) => {
    _ = add_tickets(mia)
    before = due_dates(ann)
    id = push_back(ann)
    statuses = simulate(only: [], () => {
      tasks.map_index(3, at => if at == 0 {
        reject(ann, id).status()
      } else {
        accept(mia, id).status()
      })
    })

    expect statuses.sorted() == [200, 409, 409]
    expect due_dates(ann) == if statuses[0] == 200 { before } else { pushed_back_once }
  })
}

test "a change that races with a preview and two accepts is never overwritten" with scenarios {
  with_team((ann, mia) => {
    ids = add_tickets(mia)
    statuses = simulate(only: [], () => tasks.map_index(3, at => {
      if at == 0 {
        change(ann, ids[1], `{"due":"2030-01-10"}`).status()
      } else {
        accept(mia, push_back(ann)).status()
      }
    }))

    // It's pushed back once for each edit that saw the new date and was written.
    expect statuses == [200, 200, 200]
    edits = ann.get("/edits")
    pushes = [0, 1].count(at => {
      row = ann.get("/edits/{edits.text_at("items.{at}.id")}/rows")
      row.text_at("items.1.status") == "written" and row.text_at("items.1.seen.due") >= "2030"
    })

    expect due_dates(ann)[1] == "2030-01-{10 + 3 * pushes}"
  })
}

// This runs many times, with a crash, a power loss, a full disk or a failed sync at each write.
test "whatever fails, an edit is written whole or not at all, and a retry is safe" with scenarios {
  with_team((ann, mia) => {
    _ = add_tickets(mia)
    before = due_dates(ann)
    id = push_back(ann)
    retrying = mia.with_header("idempotency-key", "k")
    reply = simulate(() => accept(retrying, id))

    is_accepted = ann.get("/edits/{id}").text_at("status") == "accepted"
    expect is_accepted or reply.end is not :status(200)
    expect due_dates(ann) == if is_accepted { pushed_back_once } else { before }

    expect accept(retrying, id).int_at("rows.written") == 2
    expect due_dates(ann) == pushed_back_once
  })
}

test "submits that share an idempotency key and race save one edit" with scenarios {
  with_team((ann, mia) => {
    _ = add_tickets(mia)
    retrying = ann.with_header("idempotency-key", "k")
    expect submit(retrying, "nonsense", [("due", "due")]).status() == 400

    ids = simulate(only: [], () => tasks.map_index(3, _ => push_back(retrying)))
    expect ids.all(id => id == ids[0]) and ann.get("/edits").int_at("items.size") == 1
    expect submit(retrying, "true", [("due", "due")]).text_at("error") == "key_reused"
  })
}

test "a preview and what it read survive a power loss" with scenarios {
  with_team((ann, mia) => {
    ids = add_tickets(mia)
    id = push_back(ann)
    rows = ann.get("/edits/{id}/rows").body
    _ = change(mia, ids[0], `{"status":"closed"}`)
    power_loss()
    start([])
    expect ann.get("/edits/{id}/rows").body == rows
    _ = accept(mia, id)
    expect due_dates(ann)[..2] == ["2027-03-10", "2027-04-02"]
  })
}
