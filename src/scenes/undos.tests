// Undoing an accepted edit.
import tasks
import server/scenarios { TestClient }
import ./helpers {
  accept, add_open_tickets, add_tickets, change, crash_and_restart, due_dates, is_refused, linked,
  listed, push_back, refresh, refresh_failed, reject, submit, ticket, undo, values_of, with_team,
}

const moved_fields: List<Text> = ["status", "due"]
const all_open = List.filled(4, Text("open 2027-03-10"))

const two_moved: List<Text> = [
  "moved 2027-03-11", "moved 2027-03-12", "open 2027-03-10", "open 2027-03-10",
]

// The accepted edit `moving` wrote the first two tickets, set the third aside and failed on the
// last.
data Moved { ann: TestClient, mia: TestClient, ids: List<Text>, moving: Text }

fn with_moved_tickets(scenario: fn(Moved)) {
  with_team((ann, mia) => {
    ids = add_open_tickets(mia, [1, 2, 3, none])
    set: List<(Text, Text)> = [("status", "'moved'"), ("due", "due + priority")]
    moving = submit(ann, "status = 'open'", set).text_at("id")
    _ = change(ann, ids[2], `{"priority":6}`)
    _ = accept(mia, moving)
    expect values_of(ann, moved_fields) == two_moved
    scenario(Moved { ann, mia, ids, moving })
  })
}

test "an undo is a pending edit of the written rows, whatever else has changed" with scenarios {
  with_moved_tickets(Moved { ann, ids, moving, .. } => {
    _ = change(ann, ids[0], `{"priority":9}`)
    expect linked(ann, moving, "pending_undo") is none
    made = undo(ann, moving)
    id = made.text_at("id")
    expect made.status() == 201 and made.text_at("status") == "pending"
    expect made.text_at("undo_of") == moving and made.text_at("table") == "tickets"
    expect not made.body.contains(`"filter"`) and not made.body.contains(`"set"`)
    expect made.int_at("rows.ready") == 2 and made.int_at("rows.failed") == 0
    expect ann.get("/edits").json_at("items.0") == made.body
    expect values_of(ann, moved_fields) == two_moved

    rows = ann.get("/edits/{id}/rows")
    expect rows.int_at("items.size") == 2 and rows.text_at("items.0.record") == ids[0]
    expect rows.json_at("items.0.seen") == `{"status":"moved","due":"2027-03-11"}`
    expect rows.json_at("items.0.filter_reads") == "[]"
    expect rows.json_at("items.0.set")
      == `{"status":{"value":"open","reads":[]},"due":{"value":"2027-03-10","reads":[]}}`

    expect linked(ann, moving, "pending_undo") == id and linked(ann, id, "pending_undo") is none
    expect is_refused(undo(ann, moving), 409, "undo_pending")
    expect is_refused(undo(ann, id), 409, "is_undo")
      and is_refused(refresh(ann, id), 409, "is_undo")
  })
}

test "once a manager accepts an undo, the old values are back and the rows are undone"
    with scenarios {
  with_moved_tickets(Moved { ann, mia, ids, moving } => {
    _ = change(ann, ids[0], `{"priority":9}`)
    id = undo(ann, moving).text_at("id")
    expect accept(ann, id).status() == 403
    expect accept(mia, id).json_at("rows")
      == `{"ready":0,"failed":0,"written":2,"set_aside":0,"discarded":0,"undone":0}`
    expect values_of(ann, moved_fields) == all_open
    expect ticket(ann, ids[0]) == `{"title":null,"status":"open","priority":9,"due":"2027-03-10"}`

    original = ann.get("/edits/{moving}")
    expect original.text_at("status") == "accepted" and linked(ann, moving, "pending_undo") is none
    expect original.json_at("rows")
      == `{"ready":0,"failed":1,"written":0,"set_aside":1,"discarded":0,"undone":2}`
    expect ann.get("/edits/{moving}/rows?status=undone").int_at("items.size") == 2
    expect ann.get("/edits/{moving}/rows?status=written").int_at("items.size") == 0

    expect is_refused(undo(ann, moving), 409, "nothing_to_undo")
    expect is_refused(undo(ann, id), 409, "is_undo")
      and is_refused(refresh(ann, id), 409, "is_undo")
  })
}

test "a row stays undone once its undo is deleted, and the others get another chance"
    with scenarios {
  with_moved_tickets(Moved { ann, mia, ids, moving } => {
    id = undo(ann, moving).text_at("id")
    _ = change(ann, ids[1], `{"due":"2027-04-01"}`)
    expect accept(mia, id).int_at("rows.written") == 1
    expect ann.get("/edits/{id}/rows").json_at("items.1.conflict")
      == `{"reason":"changed","fields":["due"]}`
    expect mia.delete("/edits/{id}").status() == 204
    crash_and_restart()

    _ = change(ann, ids[0], `{"status":"moved","due":"2027-03-11"}`)
    _ = change(ann, ids[1], `{"due":"2027-03-12"}`)
    again = undo(ann, moving).text_at("id")
    rows = ann.get("/edits/{again}/rows")
    expect rows.int_at("items.size") == 1 and rows.text_at("items.0.record") == ids[1]
    _ = accept(mia, again)
    expect values_of(ann, moved_fields)[..2] == ["moved 2027-03-11", "open 2027-03-10"]
  })
}

test "an undone edit can still be refreshed, and its fresh preview is undone by itself"
    with scenarios {
  with_moved_tickets(Moved { ann, mia, ids, moving } => {
    _ = accept(mia, undo(ann, moving).text_at("id"))
    fresh = refresh(ann, moving).text_at("id")
    rows = ann.get("/edits/{fresh}/rows")
    expect rows.int_at("items.size") == 1 and rows.text_at("items.0.record") == ids[2]
    expect is_refused(undo(ann, fresh), 409, "nothing_to_undo")

    _ = accept(mia, fresh)
    expect values_of(ann, moved_fields)[2] == "moved 2027-03-16"
    expect is_refused(undo(ann, moving), 409, "nothing_to_undo")

    _ = accept(mia, undo(ann, fresh).text_at("id"))
    expect ticket(ann, ids[2]) == `{"title":null,"status":"open","priority":6,"due":"2027-03-10"}`
    expect is_refused(refresh(ann, moving), 409, "already_refreshed")
  })
}

test "an edit that's pending, rejected or wrote nothing has nothing to undo" with scenarios {
  with_team((ann, mia) => {
    _ = add_tickets(mia)
    (first, second, third) = (push_back(ann), push_back(ann), push_back(ann))
    expect is_refused(undo(ann, first), 409, "nothing_to_undo")
    _ = accept(mia, first)
    expect accept(mia, second).int_at("rows.set_aside") == 2
    _ = reject(ann, third)
    for id in [second, third] { expect is_refused(undo(ann, id), 409, "nothing_to_undo") }
    expect undo(ann, "unknown").status() == 404
    expect ann.get("/edits").int_at("items.size") == 3
  })
}

test "an undo's row fails if its record has changed or gone" with scenarios {
  with_moved_tickets(Moved { ann, mia, ids, moving } => {
    _ = change(ann, ids[1], `{"due":"2027-04-01"}`)
    id = undo(ann, moving).text_at("id")
    rows = ann.get("/edits/{id}/rows")
    expect rows.text_at("items.0.status") == "ready" and rows.text_at("items.1.status") == "failed"
    expect rows.text_at("items.1.problem.code") == "changed_since"
    expect rows.json_at("items.1.seen") == `{"due":"2027-04-01"}`

    _ = ann.delete("/tables/tickets/records/{ids[0]}")
    expect accept(mia, id).int_at("rows.set_aside") == 1
    expect ann.get("/edits/{id}/rows").json_at("items.0.conflict") == `{"reason":"deleted"}`
    expect values_of(ann, moved_fields)[0] == "moved 2027-04-01"
    expect is_refused(refresh(ann, id), 409, "is_undo")

    again = undo(ann, moving)
    expect again.status() == 201 and again.int_at("rows.failed") == 2
    failed = ann.get("/edits/{again.text_at("id")}/rows?status=failed")
    expect failed.text_at("items.0.problem.code") == "record_deleted"
    expect failed.json_at("items.0.seen") == "\{}"
    expect failed.text_at("items.1.problem.code") == "changed_since"
  })
}

test "an edit can be undone once a later edit of its records has been" with scenarios {
  with_moved_tickets(Moved { ann, mia, moving, .. } => {
    later = submit(ann, "status = 'moved'", [("due", "due + 7")]).text_at("id")
    _ = accept(mia, later)
    early = undo(ann, moving)
    expect early.int_at("rows.failed") == 2 and early.int_at("rows.ready") == 0
    expect reject(ann, early.text_at("id")).status() == 200

    _ = accept(mia, undo(ann, later).text_at("id"))
    expect values_of(ann, moved_fields) == two_moved
    _ = accept(mia, undo(ann, moving).text_at("id"))
    expect values_of(ann, moved_fields) == all_open
  })
}

test "an undo only compares values, so it takes back a later edit of the same value"
    with scenarios {
  with_team((ann, mia) => {
    _ = add_open_tickets(mia, [1])
    closing = List.filled_by(2, _ => {
      accept(mia, submit(ann, "true", [("status", "'closed'")]).text_at("id")).text_at("id")
    })

    _ = accept(mia, undo(ann, closing[0]).text_at("id"))
    expect values_of(ann, ["status"]) == ["open"]
    expect ann.get("/edits/{closing[1]}").int_at("rows.written") == 1

    rows = ann.get("/edits/{undo(ann, closing[1]).text_at("id")}/rows")
    expect listed(rows, "status") == ["failed"]
      and listed(rows, "problem.code") == ["changed_since"]
  })
}

test "a whole job is taken back by following the first edit's links" with scenarios {
  with_team((ann, mia) => {
    ids = add_open_tickets(mia, [1, 2, none])
    first = push_back(ann)
    _ = change(ann, ids[1], `{"priority":6}`)
    _ = accept(mia, first)
    _ = accept(mia, refresh(ann, first).text_at("id"))
    _ = change(ann, ids[2], `{"priority":3}`)
    pending = refresh_failed(ann, first).text_at("id")
    expect due_dates(ann) == ["2027-03-11", "2027-03-16", "2027-03-10"]

    of_set_aside = linked(ann, first, "refreshed_as") else panic("it was refreshed")
    for id in [first, of_set_aside] { _ = accept(mia, undo(ann, id).text_at("id")) }
    _ = reject(ann, linked(ann, first, "failed_refreshed_as") else panic("it was refreshed"))
    expect values_of(ann, ["priority", "due"]) == ["1 2027-03-10", "6 2027-03-10", "3 2027-03-10"]
    expect is_refused(accept(mia, pending), 409, "already_decided")
  })
}

test "an undo is retried and raced like any edit, and outlasts its original" with scenarios {
  with_moved_tickets(Moved { ann, mia, moving, .. } => {
    retrying = ann.with_header("idempotency-key", "k")
    made = undo(retrying, moving)
    expect reject(ann, made.text_at("id")).status() == 200
    again = undo(retrying, moving)
    expect (again.status(), again.body) == (201, made.body)
    expect ann.get("/edits").int_at("items.size") == 2

    replies = simulate(only: [], () => {
      tasks.map_index(2, at => undo(ann.with_header("idempotency-key", "new{at}"), moving))
    })

    expect replies.count(reply => reply.status() == 201) == 1
    expect replies.count(reply => is_refused(reply, 409, "undo_pending")) == 1

    id = linked(ann, moving, "pending_undo") else panic("one was saved")
    expect mia.delete("/edits/{moving}").status() == 204
    expect undo(ann, moving).status() == 404
    expect accept(mia, id).int_at("rows.written") == 2
    expect values_of(ann, moved_fields) == all_open
  })
}

test "undos that race with an accept, a reject and a delete undo each row once" with scenarios {
  with_moved_tickets(Moved { ann, mia, ids, moving } => {
    id = undo(ann, moving).text_at("id")
    replies = simulate(only: [], () => tasks.map_index(4, at => match at {
      0 => accept(mia, id)
      1 => {
        _ = reject(ann, id)
        mia.delete("/edits/{id}")
      }
      else => undo(ann, moving)
    }))

    // Whichever won, the tickets now hold what the edit wrote, so another undo would be written.
    was_undone = replies[0].status() == 200
    expect values_of(ann, moved_fields) == if was_undone { all_open } else { two_moved }
    expect replies.count(reply => reply.status() == 201) <= if was_undone { 0 } else { 1 }
    _ = change(ann, ids[0], `{"status":"moved","due":"2027-03-11"}`)
    _ = change(ann, ids[1], `{"status":"moved","due":"2027-03-12"}`)

    _ = undo(ann, moving)
    if linked(ann, moving, "pending_undo") is some(last) { _ = accept(mia, last) }
    expect values_of(ann, moved_fields) == if was_undone { two_moved } else { all_open }
    expect ann.get("/edits/{moving}").int_at("rows.undone") == 2
  })
}

test "whatever fails, an undo is saved whole or not at all, and only once" with scenarios {
  set_time_limit(120s)
  with_moved_tickets(Moved { ann, moving, .. } => {
    retrying = ann.with_header("idempotency-key", "k")
    reply = simulate(() => undo(retrying, moving))

    is_saved = linked(ann, moving, "pending_undo") is not none
    expect is_saved or reply.end is not :status(201)
    expect ann.get("/edits").int_at("items.size") == if is_saved { 2 } else { 1 }

    id = undo(retrying, moving).text_at("id")
    expect linked(ann, moving, "pending_undo") == id and ann.get("/edits").int_at("items.size") == 2
    expect ann.get("/edits/{id}/rows?status=ready").int_at("items.size") == 2
  })
}

test "whatever fails, an undo's records and its original's rows change together" with scenarios {
  set_time_limit(120s)
  with_moved_tickets(Moved { ann, mia, moving, .. } => {
    id = undo(ann, moving).text_at("id")
    retrying = mia.with_header("idempotency-key", "k")
    reply = simulate(() => accept(retrying, id))

    is_accepted = linked(ann, moving, "pending_undo") is none
    expect is_accepted or reply.end is not :status(200)
    expect values_of(ann, moved_fields) == if is_accepted { all_open } else { two_moved }
    expect ann.get("/edits/{moving}").int_at("rows.undone") == if is_accepted { 2 } else { 0 }

    expect accept(retrying, id).int_at("rows.written") == 2
    expect values_of(ann, moved_fields) == all_open
  })
}
