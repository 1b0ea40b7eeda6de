// Fresh previews of the rows that failed in an accepted edit.
import json
import tasks
import server/scenarios { TestClient }
import ../model_edits { ShownRow }
import ./helpers {
  accept, add_open_tickets, add_person, change, crash_and_restart, due_dates, is_refused, linked,
  log_in_admin, push_back, refresh, refresh_failed, reject, submit, tickets, undo, with_team,
}

// The accepted edit `first` wrote the first of five tickets, set the second aside and failed on the
// others, which have no priority.
data Failing { ann: TestClient, mia: TestClient, ids: List<Text>, first: Text }

const one_one_and_three =
  `{"ready":0,"failed":3,"written":1,"set_aside":1,"discarded":0,"undone":0}`

fn with_failed_rows(scenario: fn(Failing)) {
  with_team((ann, mia) => {
    ids = add_open_tickets(mia, [1, 2, none, none, none])
    first = push_back(ann)
    _ = change(ann, ids[1], `{"priority":6}`)
    expect accept(mia, first).json_at("rows") == one_one_and_three
    scenario(Failing { ann, mia, ids, first })
  })
}

// Each of an edit's rows, as its ticket's number, its status and any value that it has for `field`.
fn outline(client: TestClient, id: Str, ids: [Text], field: Str = "due") -> List<Text> {
  json.decode<List<ShownRow>>(client.get("/edits/{id}/rows").json_at("items")).map(row => {
    number = 1 + (ids.find(row.record) else panic("it's one of the tickets"))
    set = row.set else return "{number} {row.status}"
    "{number} {row.status} {set[field].value.as_text() else "?"}"
  })
}

fn mark_urgent(client: TestClient) -> Text {
  submit(client, "priority > 1", [("status", "'urgent'")]).text_at("id")
}

test "failed rows get a fresh preview as they are now, which a manager accepts" with scenarios {
  with_failed_rows(Failing { ann, mia, ids, first } => {
    _ = change(ann, ids[2], `{"priority":3}`)
    _ = change(ann, ids[3], `{"priority":4,"due":"2027-03-20"}`)
    records = ann.get("/tables/tickets/records").body
    (earlier, earlier_rows) = (ann.get("/edits/{first}").body, ann.get("/edits/{first}/rows").body)
    made = refresh_failed(ann, first)
    fresh = made.text_at("id")
    expect made.status() == 201 and made.text_at("status") == "pending"
    expect made.text_at("refresh_of") == first and made.text_at("filter") == "status = 'open'"
    expect made.json_at("set") == `{"due":"due + priority"}`
    expect ann.get("/edits").json_at("items.0") == made.body
    expect ann.get("/tables/tickets/records").body == records
    expect outline(ann, fresh, ids) == ["3 ready 2027-03-13", "4 ready 2027-03-24", "5 failed"]
    link = `"failed_refreshed_as":`
    expect ann.get("/edits/{first}").body == earlier.replace("{link}null", link + json.quote(fresh))

    expect accept(ann, fresh).status() == 403
    expect accept(mia, fresh).status() == 200
    expect due_dates(ann) == ["2027-03-11", "2027-03-10", "2027-03-13", "2027-03-24", "2027-03-10"]
    expect ann.get("/edits/{first}").json_at("rows") == one_one_and_three
    expect ann.get("/edits/{first}/rows").body == earlier_rows
    expect linked(ann, first, "refreshed_as") is none
  })
}

test "a failed row that's gone or no longer matches is left out" with scenarios {
  with_failed_rows(Failing { ann, ids, first, .. } => {
    _ = ann.delete("/tables/tickets/records/{ids[2]}")
    _ = change(ann, ids[3], `{"status":"closed","priority":4}`)
    _ = change(ann, ids[4], `{"priority":5}`)
    fresh = refresh_failed(ann, first).text_at("id")
    expect outline(ann, fresh, ids) == ["5 ready 2027-03-15"]

    // It's saved even if that leaves none.
    _ = reject(ann, fresh)
    _ = ann.delete("/tables/tickets/records/{ids[4]}")
    empty = refresh_failed(ann, first)
    expect empty.status() == 201 and outline(ann, empty.text_at("id"), ids).is_empty()
  })
}

test "rows that fail again are previewed from the fresh preview" with scenarios {
  with_failed_rows(Failing { ann, mia, ids, first } => {
    _ = change(ann, ids[2], `{"priority":3}`)
    fresh = refresh_failed(ann, first).text_at("id")
    _ = accept(mia, fresh)
    crash_and_restart()
    _ = change(ann, ids[3], `{"priority":4}`)
    expect is_refused(refresh_failed(ann, first), 409, "already_refreshed")
    last = refresh_failed(ann, fresh)
    expect last.text_at("refresh_of") == fresh
    expect outline(ann, last.text_at("id"), ids) == ["4 ready 2027-03-14", "5 failed"]
  })
}

test "failed and set-aside rows are dealt with at once, in either order" with scenarios {
  with_failed_rows(Failing { ann, mia, ids, first } => {
    _ = change(ann, ids[2], `{"priority":3}`)
    (of_failed, of_set_aside) = if each(true, false) {
      earlier = refresh_failed(ann, first).text_at("id")
      (earlier, refresh(ann, first).text_at("id"))
    } else {
      earlier = refresh(ann, first).text_at("id")
      (refresh_failed(ann, first).text_at("id"), earlier)
    }

    expect outline(ann, of_set_aside, ids) == ["2 ready 2027-03-16"]
    expect linked(ann, first, "refreshed_as") == of_set_aside
    for id in [of_failed, of_set_aside] { _ = accept(mia, id) }
    expect due_dates(ann) == ["2027-03-11", "2027-03-16", "2027-03-13", "2027-03-10", "2027-03-10"]
  })
}

test "a fresh preview of failed rows is refreshed and undone like any other" with scenarios {
  with_failed_rows(Failing { ann, mia, ids, first } => {
    _ = change(ann, ids[2], `{"priority":3}`)
    _ = change(ann, ids[3], `{"priority":4}`)
    fresh = refresh_failed(ann, first).text_at("id")
    _ = change(ann, ids[2], `{"priority":7}`)
    _ = accept(mia, fresh)
    expect outline(ann, fresh, ids)
      == ["3 set_aside 2027-03-13", "4 written 2027-03-14", "5 failed"]

    _ = accept(mia, refresh(ann, fresh).text_at("id"))
    expect due_dates(ann) == ["2027-03-11", "2027-03-10", "2027-03-17", "2027-03-14", "2027-03-10"]
    _ = accept(mia, undo(ann, fresh).text_at("id"))
    expect due_dates(ann) == ["2027-03-11", "2027-03-10", "2027-03-17", "2027-03-10", "2027-03-10"]
    expect is_refused(refresh_failed(ann, first), 409, "already_refreshed")
  })
}

test "rows whose filter failed are previewed again, once their edit is accepted" with scenarios {
  with_failed_rows(Failing { ann, mia, ids, .. } => {
    (id, rejected) = (mark_urgent(ann), mark_urgent(ann))
    _ = reject(ann, rejected)
    for other in [id, rejected] {
      expect is_refused(refresh_failed(ann, other), 409, "nothing_failed")
    }

    _ = accept(mia, id)
    _ = change(ann, ids[2], `{"priority":3}`)
    _ = change(ann, ids[3], `{"priority":1}`)
    fresh = refresh_failed(ann, id).text_at("id")
    expect outline(ann, fresh, ids, "status") == ["3 ready urgent", "5 failed"]
  })
}

test "failed rows aren't previewed for a guest, an undo or an edit that has none" with scenarios {
  with_failed_rows(Failing { ann, mia, ids, first } => {
    guest = add_person(log_in_admin(), "gus", :guest).client
    expect refresh_failed(guest, first).status() == 403

    fresh = refresh(ann, first).text_at("id")
    _ = accept(mia, fresh)
    expect is_refused(refresh_failed(ann, fresh), 409, "nothing_failed")
    expect refresh_failed(ann, "unknown").status() == 404

    // That holds for an undo that's accepted and has a failed row, too.
    _ = change(ann, ids[0], `{"due":"2027-04-01"}`)
    undoing = undo(ann, first).text_at("id")
    expect is_refused(refresh_failed(ann, undoing), 409, "is_undo")
    expect accept(mia, undoing).int_at("rows.failed") == 1
    expect is_refused(refresh_failed(ann, undoing), 409, "is_undo")
  })
}

test "failed rows get another fresh preview only once the last is rejected" with scenarios {
  with_failed_rows(Failing { ann, mia, ids, first } => {
    of_set_aside = refresh(ann, first).text_at("id")
    unwanted = refresh_failed(ann, first).text_at("id")
    expect is_refused(refresh_failed(mia, first), 409, "already_refreshed")
    _ = reject(ann, unwanted)
    if each(false, true) { expect mia.delete("/edits/{unwanted}").status() == 204 }
    expect linked(ann, first, "refreshed_as") == of_set_aside

    _ = change(ann, ids[2], `{"priority":3}`)
    fresh = refresh_failed(ann, first).text_at("id")
    _ = accept(mia, fresh)
    _ = reject(ann, of_set_aside)
    for id in [fresh, of_set_aside] { expect mia.delete("/edits/{id}").status() == 204 }
    expect is_refused(refresh_failed(ann, first), 409, "already_refreshed")
    expect due_dates(ann) == ["2027-03-11", "2027-03-10", "2027-03-13", "2027-03-10", "2027-03-10"]
  })
}

test "an edit names its failed rows' fresh preview, unless that was rejected" with scenarios {
  with_failed_rows(Failing { ann, mia, first, .. } => {
    expect linked(ann, first, "failed_refreshed_as") is none
    unwanted = refresh_failed(ann, first).text_at("id")
    of_set_aside = refresh(ann, first).text_at("id")
    expect linked(ann, first, "failed_refreshed_as") == unwanted
      and linked(ann, first, "refreshed_as") == of_set_aside

    _ = reject(ann, unwanted)
    expect linked(ann, first, "failed_refreshed_as") is none
    expect mia.delete("/edits/{unwanted}").status() == 204
    expect linked(ann, first, "failed_refreshed_as") is none

    fresh = refresh_failed(ann, first).text_at("id")
    _ = accept(mia, fresh)
    expect mia.delete("/edits/{fresh}").status() == 204
    expect linked(ann, first, "failed_refreshed_as") == fresh
    expect linked(ann, undo(ann, first).text_at("id"), "failed_refreshed_as") is none
  })
}

test "a preview of failed rows is retried like any other, and outlasts its edit" with scenarios {
  with_failed_rows(Failing { ann, mia, ids, first } => {
    _ = change(ann, ids[2], `{"priority":3}`)
    retrying = ann.with_header("idempotency-key", "k")
    made = refresh_failed(retrying, first)
    expect refresh(retrying, first).text_at("error") == "key_reused"
    expect mia.delete("/edits/{first}").status() == 204

    again = refresh_failed(retrying, first)
    expect (again.status(), again.body) == (201, made.body)
    expect refresh_failed(ann, first).status() == 404
    expect accept(mia, made.text_at("id")).int_at("rows.written") == 1
  })
}

test "previews of failed and set-aside rows that race make one of each" with scenarios {
  with_failed_rows(Failing { ann, first, .. } => {
    replies = simulate(only: [], () => {
      tasks.map_index(3, at => if at == 0 {
        refresh(ann, first)
      } else {
        refresh_failed(ann, first)
      })
    })

    expect linked(ann, first, "refreshed_as") == replies[0].text_at("id")
    expect replies[1..].count(reply => reply.status() == 201) == 1
    expect replies[1..].count(reply => is_refused(reply, 409, "already_refreshed")) == 1
    expect is_refused(refresh_failed(ann, first), 409, "already_refreshed")
  })
}

test "previews that race with an accept, a reject and a delete write a failed row once"
    with scenarios {
  with_failed_rows(Failing { ann, mia, ids, first } => {
    _ = change(ann, ids[2], `{"priority":3}`)
    fresh = refresh_failed(ann, first).text_at("id")
    _ = simulate(only: [], () => tasks.map_index(3, at => match at {
      0 => accept(mia, fresh)
      1 => {
        _ = reject(ann, fresh)
        mia.delete("/edits/{fresh}")
      }
      else => refresh_failed(ann, first)
    }))

    _ = refresh_failed(ann, first)
    edits = ann.get("/edits")
    for at in 0..edits.int_at("items.size") {
      id = edits.text_at("items.{at}.id")
      _ = accept(mia, id)
      if id != first {
        expect is_refused(refresh(ann, id), 409, "nothing_set_aside")
      }
    }

    expect due_dates(ann) == ["2027-03-11", "2027-03-10", "2027-03-13", "2027-03-10", "2027-03-10"]
  })
}

test "whatever fails, a preview of failed rows is saved whole or not at all, and only once"
    with scenarios {
  set_time_limit(120s)
  with_failed_rows(Failing { ann, ids, first, .. } => {
    retrying = ann.with_header("idempotency-key", "k")
    reply = simulate(() => refresh_failed(retrying, first))
    expect ann.get("/edits").int_at("items.size") == 2 or reply.end is not :status(201)

    fresh = refresh_failed(retrying, first).text_at("id")
    expect ann.get("/edits").int_at("items.size") == 2
    expect outline(ann, fresh, ids) == ["3 failed", "4 failed", "5 failed"]
    expect is_refused(refresh_failed(ann, first), 409, "already_refreshed")
  })
}
