// Data that earlier releases saved. test/run.stet has one more case, which needs real passwords.
import server/scenarios { TestClient }
import ../main { with_data }
import ./helpers { accept, change, due_dates, is_refused, linked, refresh, refresh_failed, undo }

// The last release without undo wrote this. The table `pairs` had the numbers `a` and `b`, and two
// records. An edit that swaps them was accepted. It wrote the first record, whose `a` was 1 and
// whose `b` was blank, and set the second aside. That one has a pending fresh preview.
const journal_before_undo: [u8] = embed "../../test/data/before_undo.journal"

// The last release that couldn't preview failed rows wrote this. It has the tickets and the edit of
// `with_failed_rows`, and that edit's set-aside row has a fresh preview, which was accepted.
const journal_before_refresh_failed: [u8] = embed "../../test/data/before_refresh_failed.journal"

fn pair(client: TestClient, at: Int) -> Text {
  client.get("/tables/pairs/records").json_at("items.{at}.values")
}

test "the edits that an earlier release saved are as it left them" with scenarios {
  with_data(journal_before_undo, mia => {
    edits = mia.get("/edits")
    (fresh, swap) = (edits.text_at("items.0.id"), edits.text_at("items.1.id"))
    expect edits.text_at("items.1.table") == "pairs" and edits.text_at("items.1.filter") == "true"
    expect edits.json_at("items.1.set") == `{"a":"b","b":"a"}`
    expect edits.text_at("items.1.submitted.by") == "root"
    expect edits.int_at("items.1.rows.written") == 1 and edits.int_at("items.1.rows.set_aside") == 1
    expect edits.text_at("items.0.refresh_of") == swap
      and linked(mia, swap, "refreshed_as") == fresh

    _ = accept(mia, fresh)
    expect pair(mia, 0) == `{"a":null,"b":1}` and pair(mia, 1) == `{"a":null,"b":3}`
  })
}

test "an edit that an earlier release accepted can be undone" with scenarios {
  with_data(journal_before_undo, mia => {
    swap = mia.get("/edits").text_at("items.1.id")
    expect accept(mia, undo(mia, swap).text_at("id")).int_at("rows.written") == 1
    expect pair(mia, 0) == `{"a":1,"b":null}` and pair(mia, 1) == `{"a":3,"b":null}`
  })
}

test "rows that failed under an earlier release can be previewed again" with scenarios {
  with_data(journal_before_refresh_failed, mia => {
    edits = mia.get("/edits")
    (of_set_aside, first) = (edits.text_at("items.0.id"), edits.text_at("items.1.id"))
    _ = change(mia, mia.get("/tables/tickets/records").text_at("items.2.id"), `{"priority":3}`)
    _ = accept(mia, refresh_failed(mia, first).text_at("id"))
    expect due_dates(mia) == ["2027-03-11", "2027-03-16", "2027-03-13", "2027-03-10", "2027-03-10"]
    expect linked(mia, first, "refreshed_as") == of_set_aside
      and is_refused(refresh(mia, first), 409, "already_refreshed")
  })
}
