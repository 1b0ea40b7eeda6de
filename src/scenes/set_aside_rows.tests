// Fresh previews of the rows that an edit set aside.
import tasks
import server/scenarios { Reply, TestClient, day, wait }
import ../main { with_server }
import ./helpers {
  accept, add_open_tickets, add_person, add_tickets, change, crash_and_restart, due_dates,
  is_refused, linked, log_in_admin, push_back, refresh, reject, submit, with_team,
}

// Ann's `first` edit of three tickets wrote one and set two aside. `fresh` is their pending fresh
// preview, and `made` is the reply that Bo, another analyst, got for it under the key "k".
data Refreshed {
  bo: TestClient,
  mia: TestClient,
  ids: List<Text>,
  first: Text,
  fresh: Text,
  made: Reply,
}

fn with_fresh_preview(scenario: fn(Refreshed)) {
  with_server(() => {
    root = log_in_admin()
    ann = add_person(root, "ann", :analyst).client
    bo = add_person(root, "bo", :analyst).client
    mia = add_person(root, "mia", :manager).client
    ids = add_open_tickets(mia, [1, 2, 3])
    first = push_back(ann)
    _ = change(ann, ids[1], `{"priority":5}`)
    _ = change(ann, ids[2], `{"priority":6}`)
    expect accept(mia, first).int_at("rows.set_aside") == 2
    made = refresh(bo.with_header("idempotency-key", "k"), first)
    scenario(Refreshed { bo, mia, ids, first, fresh: made.text_at("id"), made })
  })
}

test "set-aside rows get one fresh preview, which has to be accepted too" with scenarios {
  with_team((ann, mia) => {
    ids = add_tickets(mia)
    id = push_back(ann)
    expect refresh(ann, id).text_at("error") == "nothing_set_aside"
    _ = change(mia, ids[1], `{"priority":5}`)
    _ = accept(mia, id)
    expect linked(ann, id, "refreshed_as") is none

    // Badge now matches the filter, but it was never part of the selection.
    _ = change(mia, ids[2], `{"status":"open"}`)
    fresh = refresh(ann, id)
    expect fresh.status() == 201 and fresh.text_at("refresh_of") == id
    expect fresh.json_at("rows")
      == `{"ready":1,"failed":0,"written":0,"set_aside":0,"discarded":0,"undone":0}`
    expect ann.get("/edits/{id}").text_at("refreshed_as") == fresh.text_at("id")
    expect refresh(ann, id).text_at("error") == "already_refreshed"
    expect due_dates(ann)[1] == "2027-03-30"

    _ = accept(mia, fresh.text_at("id"))
    expect due_dates(ann) == ["2027-03-11", "2027-04-04", "2027-03-01", "2027-04-01"]
    expect refresh(ann, fresh.text_at("id")).text_at("error") == "nothing_set_aside"
  })
}

test "a fresh preview leaves out a row that's gone or no longer matches" with scenarios {
  with_team((ann, mia) => {
    ids = add_tickets(mia)
    id = push_back(ann)
    _ = mia.delete("/tables/tickets/records/{ids[0]}")
    _ = change(mia, ids[1], `{"status":"closed"}`)
    expect accept(mia, id).int_at("rows.set_aside") == 2
    expect ann.get("/edits/{refresh(ann, id).text_at("id")}/rows").int_at("items.size") == 0
  })
}

test "a fresh preview has its own today()" with scenarios {
  with_team((ann, mia) => {
    ids = add_tickets(mia)
    id = submit(ann, "title = 'Printer'", [("due", "today() + priority")]).text_at("id")
    _ = change(mia, ids[0], `{"priority":2}`)
    _ = accept(mia, id)
    wait(5 * day)
    _ = accept(mia, refresh(ann, id).text_at("id"))
    expect due_dates(ann)[0] == "2027-03-08"
  })
}

test "once a fresh preview is rejected, its rows can be previewed as they are now" with scenarios {
  with_fresh_preview(Refreshed { bo, mia, ids, first, fresh, .. } => {
    expect is_refused(refresh(mia, first), 409, "already_refreshed")
    expect reject(bo, fresh).text_at("refresh_of") == first
    expect linked(bo, first, "refreshed_as") is none

    _ = change(bo, ids[1], `{"priority":7}`)
    again = refresh(mia, first)
    expect again.status() == 201 and again.int_at("rows.ready") == 2
    _ = accept(mia, again.text_at("id"))
    expect due_dates(bo) == ["2027-03-11", "2027-03-17", "2027-03-16"]
  })
}

test "an edit is refreshed after each rejection, even one that's deleted" with scenarios {
  with_fresh_preview(Refreshed { bo, mia, first, fresh, .. } => {
    _ = reject(bo, fresh)
    expect mia.delete("/edits/{fresh}").status() == 204
    crash_and_restart()
    expect reject(mia, refresh(bo, first).text_at("id")).status() == 200
    _ = accept(mia, refresh(bo, first).text_at("id"))
    expect due_dates(bo) == ["2027-03-11", "2027-03-15", "2027-03-16"]
  })
}

test "an accepted fresh preview is the last, even once it's deleted" with scenarios {
  with_fresh_preview(Refreshed { bo, mia, first, fresh, .. } => {
    _ = accept(mia, fresh)
    expect is_refused(refresh(bo, first), 409, "already_refreshed")
    expect mia.delete("/edits/{fresh}").status() == 204
    expect is_refused(refresh(bo, first), 409, "already_refreshed")
    expect linked(bo, first, "refreshed_as") == fresh
  })
}

test "deleting a rejected fresh preview leaves the next one in place" with scenarios {
  with_fresh_preview(Refreshed { bo, mia, first, fresh, .. } => {
    _ = reject(bo, fresh)
    next = refresh(bo, first).text_at("id")
    expect mia.delete("/edits/{fresh}").status() == 204
    expect linked(bo, first, "refreshed_as") == next
    expect is_refused(refresh(bo, first), 409, "already_refreshed")
  })
}

test "rows that a fresh preview sets aside are refreshed from it alone" with scenarios {
  with_fresh_preview(Refreshed { bo, mia, ids, first, fresh, .. } => {
    _ = change(bo, ids[2], `{"priority":9}`)
    expect accept(mia, fresh).int_at("rows.set_aside") == 1
    expect reject(bo, refresh(bo, fresh).text_at("id")).status() == 200
    expect is_refused(refresh(bo, first), 409, "already_refreshed")

    last = refresh(bo, fresh)
    expect last.int_at("rows.ready") == 1
    _ = accept(mia, last.text_at("id"))
    expect due_dates(bo) == ["2027-03-11", "2027-03-15", "2027-03-19"]
  })
}

test "a fresh preview can be rejected and deleted after the edit that it came from" with scenarios {
  with_fresh_preview(Refreshed { bo, mia, first, fresh, .. } => {
    expect mia.delete("/edits/{first}").status() == 204
    expect reject(bo, fresh).status() == 200
    expect refresh(bo, first).status() == 404
    expect mia.delete("/edits/{fresh}").status() == 204
    expect bo.get("/edits").int_at("items.size") == 0
  })
}

test "an edit that's already refreshed says so, even if it couldn't be previewed now"
    with scenarios {
  with_team((ann, mia) => {
    ids = add_tickets(mia)
    id = submit(ann, "priority = 1", [("priority", "1 / (day(today()) - 2)")]).text_at("id")
    _ = change(mia, ids[0], `{"priority":5}`)
    _ = accept(mia, id)
    fresh = refresh(ann, id).text_at("id")
    wait(day)
    expect is_refused(refresh(ann, id), 409, "already_refreshed")

    _ = reject(ann, fresh)
    expect refresh(ann, id).status() == 400
    wait(day)
    expect refresh(ann, id).status() == 201
  })
}

test "after a rejection, a retry saves nothing, and one of two new refreshes wins" with scenarios {
  with_fresh_preview(Refreshed { bo, first, fresh, made, .. } => {
    _ = reject(bo, fresh)
    again = refresh(bo.with_header("idempotency-key", "k"), first)
    expect (again.status(), again.body) == (201, made.body)
    expect bo.get("/edits").int_at("items.size") == 2

    replies = simulate(only: [], () => {
      tasks.map_index(2, at => refresh(bo.with_header("idempotency-key", "new{at}"), first))
    })

    expect replies.count(reply => reply.status() == 201) == 1
    expect replies.count(reply => is_refused(reply, 409, "already_refreshed")) == 1
  })
}

test "refreshes that race with the accept make one fresh preview, with every row" with scenarios {
  with_team((ann, mia) => {
    ids = add_tickets(mia)
    id = push_back(ann)
    _ = change(mia, ids[1], `{"priority":5}`)
    var replies = simulate(only: [], () => {
      tasks.map_index(3, at => if at == 0 { accept(mia, id) } else { refresh(ann, id) })
    })

    replies.push(refresh(ann, id))
    made = replies.filter(reply => reply.status() == 201)
    expect made.size == 1 and made[0].int_at("rows.ready") == 1
  })
}

test "whatever fails, a fresh preview is saved whole or not at all, and only once" with scenarios {
  with_team((ann, mia) => {
    ids = add_tickets(mia)
    id = push_back(ann)
    for at in 0..2 { _ = change(mia, ids[at], `{"priority":5}`) }
    _ = accept(mia, id)
    retrying = ann.with_header("idempotency-key", "k")
    reply = simulate(() => refresh(retrying, id))

    is_refreshed = linked(ann, id, "refreshed_as") is not none
    expect is_refreshed or reply.end is not :status(201)
    expect ann.get("/edits").int_at("items.size") == if is_refreshed { 2 } else { 1 }

    fresh = refresh(retrying, id).text_at("id")
    expect ann.get("/edits").int_at("items.size") == 2
    expect ann.get("/edits/{id}").text_at("refreshed_as") == fresh
    expect accept(mia, fresh).int_at("rows.written") == 2
    expect due_dates(ann)[..2] == ["2027-03-15", "2027-04-04"]
  })
}

test "an accept, a reject, a delete and refreshes that race write each row once" with scenarios {
  with_fresh_preview(Refreshed { bo, mia, first, fresh, .. } => {
    _ = simulate(only: [], () => tasks.map_index(4, at => match at {
      0 => accept(mia, fresh)
      1 => {
        _ = reject(bo, fresh)
        mia.delete("/edits/{fresh}")
      }
      else => refresh(bo, first)
    }))

    _ = refresh(bo, first)
    edits = bo.get("/edits")
    for at in 0..edits.int_at("items.size") {
      id = edits.text_at("items.{at}.id")
      _ = accept(mia, id)
      if id != first {
        expect refresh(bo, id).text_at("error") == "nothing_set_aside"
      }
    }

    expect due_dates(bo) == ["2027-03-11", "2027-03-15", "2027-03-16"]
  })
}

test "whatever fails as a rejected fresh preview is deleted, its rows can be refreshed"
    with scenarios {
  set_time_limit(120s)
  with_fresh_preview(Refreshed { bo, mia, first, fresh, .. } => {
    _ = reject(bo, fresh)
    _ = simulate(() => mia.delete("/edits/{fresh}"))
    expect refresh(bo, first).int_at("rows.ready") == 2
  })
}

test "a refresh that's retried gets its first reply, even once the earlier edit is deleted"
    with scenarios {
  with_team((ann, mia) => {
    ids = add_tickets(mia)
    id = push_back(ann)
    _ = change(mia, ids[1], `{"priority":5}`)
    _ = accept(mia, id)
    retrying = ann.with_header("idempotency-key", "k")
    first = refresh(retrying, id)
    expect mia.delete("/edits/{id}").status() == 204

    again = refresh(retrying, id)
    expect (again.status(), again.body) == (201, first.body)
    expect refresh(ann.with_header("idempotency-key", "other"), id).status() == 404
  })
}
