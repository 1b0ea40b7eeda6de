// Previews a recipe's formulas on a table's records.
import error
import time { Date }
import ./compiler
import ./mass_edit { Recipe, Unwritten }
import ./plan { Preview, Program }
import ./schema { Record }
import ./sizes
import ./state { State }

// An edit is previewed in one change to the store and accepted in another, so it has to fit in one.
pub data Limits { rows: Size = 20_000, bytes: Size = sizes.max_edit_bytes }

// Which rows of which edit a fresh preview is made from.
pub data Refresh { earlier_id: Text, kind: Unwritten }

// An edit that has been previewed, and isn't saved yet. Only this module can make one.
pub type Selection {
  pub readonly recipe: Recipe,
  pub readonly program: Program,
  pub readonly refresh: Refresh? = none,
  pub readonly rows: Map<Text, Preview> = Map(),  // by the record's id
  pub readonly bytes: Int = 0,
  limits: Limits,
}
  claim every _, preview in @rows { preview.fits(@program.schema) and preview is not :blocked(_) }

pub fn of_table(
  state: State,
  recipe: Recipe,
  today: Date,
  limits: Limits = Limits {},
) -> Selection {
  claim if succeeds {
    result.is_for(state, recipe, today) and result.refresh is none
  }

  claim if succeeds {
    every id: Text {
      result.is_right_about(id, state.records.row((recipe.table_name, id)))
    }
  }

  var selection = Selection { recipe, program: compiler.compile(state, recipe, today), limits }
  for row in state.records.all().under(recipe.table_name) {
    invariant every id: Text {
      if _rest.rows_left().has((recipe.table_name, id)) {
        not selection.rows.has(id)
      } else {
        selection.is_right_about(id, state.records.row((recipe.table_name, id)))
      }
    }

    selection.consider(row.key().1, row.value())
  }

  selection
}

// Previews again the rows that an edit set aside. One that has been deleted, or that the filter no
// longer selects, is left out.
pub fn of_set_aside(state: State, id: Str, today: Date) -> Selection {
  claim if succeeds {
    state.edits.row(id) is some(earlier)
      and earlier.origin is :formulas(recipe)
      and result.is_for(state, recipe, today)
      and result.refresh == Refresh { earlier_id: id, kind: :set_aside }
  }

  claim if succeeds {
    every record_id: Text {
      if state.conflicts.row((id, record_id)) is none {
        not result.rows.has(record_id)
      } else {
        result.is_right_about(record_id, state.records.row((result.recipe.table_name, record_id)))
      }
    }
  }

  // Whatever its records and formulas would give now.
  claim if state.fresh_preview_of(id, :set_aside) is not none {
    fails error.Error { status: 409, .. }
  }

  claim if state.edits.row(id)?.origin is some(:undo(_)) { fails error.Error { status: 409, .. } }

  recipe = state.recipe_of(id)
  state.check_not_refreshed(id, :set_aside)
  if state.conflicts.count_under(id) == 0 {
    fail error.conflict("the edit has set no rows aside", code: "nothing_set_aside")
  }

  refresh = Refresh { earlier_id: id, kind: :set_aside }
  of_rows(state, recipe, today, refresh, state.conflicts.keys_in(:under(id)))
}

// Does the same for the rows that failed in an accepted edit.
pub fn of_failed(state: State, id: Str, today: Date) -> Selection {
  claim if succeeds {
    state.edits.row(id) is some(earlier)
      and earlier.origin is :formulas(recipe)
      and result.is_for(state, recipe, today)
      and result.refresh == Refresh { earlier_id: id, kind: :failed }
  }

  claim if succeeds {
    every record_id: Text {
      if state.previews.row((id, record_id)) is some(:failed(_)) {
        result.is_right_about(record_id, state.records.row((result.recipe.table_name, record_id)))
      } else {
        not result.rows.has(record_id)
      }
    }
  }

  // So no record gets the formula twice, from the edit itself or from its other fresh preview.
  claim if succeeds {
    state.edits.row(id)?.status is some(:accepted(_))
      and state.fresh_preview_of(id, :failed) is none
      and every record_id, _ in result.rows {
        state.previews.row((id, record_id)) is not some(:ready(_))
      }
  }

  recipe = state.recipe_of(id)
  earlier = state.mass_edit(id)
  if earlier.status is not :accepted(_) or earlier.failed == 0 {
    fail error.conflict("the edit isn't accepted, or has no failed rows", code: "nothing_failed")
  }

  state.check_not_refreshed(id, :failed)
  keys =
    state.previews.keys_in(:under(id)).filter(key => state.previews.get(key) is some(:failed(_)))
  of_rows(state, recipe, today, Refresh { earlier_id: id, kind: :failed }, keys)
}

// Previews the records of some of the earlier edit's rows, as they are now.
fn of_rows(
  state: State,
  recipe: Recipe,
  today: Date,
  refresh: Refresh,
  keys: [(Text, Text)],
) -> Selection {
  proved require every key in keys { key.0 == refresh.earlier_id }
  claim if succeeds {
    result.is_for(state, recipe, today) and result.refresh == refresh
  }

  claim if succeeds {
    every id: Text {
      if keys.has((refresh.earlier_id, id)) {
        result.is_right_about(id, state.records.row((recipe.table_name, id)))
      } else {
        not result.rows.has(id)
      }
    }
  }

  program = compiler.compile(state, recipe, today)
  var selection = Selection { recipe, program, refresh, limits: Limits {} }
  for done, (_, record_id) in keys {
    invariant every each: Text {
      if keys[..done].has((refresh.earlier_id, each)) {
        selection.is_right_about(each, state.records.row((recipe.table_name, each)))
      } else {
        not selection.rows.has(each)
      }
    }

    record = state.records.get((recipe.table_name, record_id)) else continue
    selection.consider(record_id, record)
  }

  selection
}

// Whether its row for this id is the record's preview. It has none if there's no such record, or
// the filter leaves it out.
pub spec fn Selection.is_right_about(self, id: Text, stored: Record?) -> Bool {
  record = stored else return not @rows.has(id)
  @program.schema.allows(record)
    and @program.preview(record) returns _
    and @rows.get(id) == @program.preview(record)
}

spec fn Selection.is_for(self, state: State, recipe: Recipe, today: Date) -> Bool {
  @recipe == recipe and compiler.is_compiled(@program, state, recipe, today)
}

fn Selection.consider(edit self, id: Str, record: Record) {
  preview = @program.preview(record) else return
  @bytes += sizes.of_record(record) + sizes.of_preview(preview)
  if @rows.size == @limits.rows or @bytes > @limits.bytes { fail too_large(@rows) }

  @rows[id] = preview
}

// A filter that selects little can still fill an edit, with the rows that it has no result for.
fn too_large(rows: Map<Text, Preview>) -> error.Error {
  ready = rows.count((_, preview) => preview is :ready(_))
  failed = rows.size - ready
  error.new(
    422,
    "it's too large for one edit, which was full at {ready} ready and {failed} failed rows",
    code: "too_large",
  )
}
