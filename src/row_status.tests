import ./mass_edit { Recipe, Status }
import ./plan { Failure, Plan }
import ./samples { stamp }

test "an edit's counts agree with its rows' statuses" {
  (status, expected): (Status, List<RowStatus>) = each(
    (:pending, [:ready, :ready, :ready, :failed, :failed]),
    (:rejected(stamp), [:discarded, :discarded, :discarded, :failed, :failed]),
    (:accepted(stamp), [:written, :set_aside, :undone, :failed, :failed]),
  )

  recipe = Recipe { table_name: "t", filter: "true", assignments: [] }
  owner = MassEdit { origin: :formulas(recipe), submitted: stamp, ready: 3, failed: 2, status }
  ready = Preview.ready(Plan { filter_reads: [], writes: [], seen: [] })
  failed = Preview.failed(Failure { column: none, problem: :blank_value, seen: [] })
  previews = [ready, ready, ready, failed, Preview.blocked(:record_deleted)]
  var state = State {}
  if status is :accepted(_) {
    state.conflicts.put(("e", "1"), :deleted)
    state.undone.put(("e", "2"), "u")
  }

  expect List.filled_by(5, at => of_row(state, owner, ("e", "{at}"), previews[at])) == expected

  counts = json.parse(json.encode(count_rows(state, "e", owner)))
  for kind in RowStatus.all {
    expect counts.at(kind.name).int() == expected.count(other => other == kind)
  }
}
