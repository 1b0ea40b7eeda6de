// Checks a recipe's formulas against its table, and turns them into a Program.
import time { Date }
import ./field_errors
import ./formula { Formula }
import ./mass_edit { Recipe }
import ./parser { Scope }
import ./plan { Assignment, Program }
import ./state { State }
import ./value { Kind }

pub fn compile(state: State, recipe: Recipe, today: Date) -> Program {
  claim if succeeds { is_compiled(result, state, recipe, today) }

  schema =
    state.tables.get(recipe.table_name) else fail field_errors.bad_field("table", "isn't a table")
  scope = Scope { schema, today }
  filter = read_formula("filter", recipe.filter, scope, :boolean)
  assignments = recipe.assignments.map(((name, source)) => {
    column = schema.column(name) else fail field_errors.bad_field("set.{name}", "isn't a field")
    kind = schema.fields[column].kind
    Assignment { column, formula: read_formula("set.{name}", source, scope, kind) }
  })

  Program(schema, filter, assignments)
}

// `path` says where the formula is in the request.
fn read_formula(path: Str, source: Str, scope: Scope, wanted: Kind) -> Formula {
  parser.parse(source, scope, wanted) catch e {
    fail field_errors.bad_field(path, "{e.message}, at line {e.line}, column {e.column}")
  }
}

// Whether the program is this recipe's own formulas, each assigned to the field that it names.
pub spec fn is_compiled(program: Program, state: State, recipe: Recipe, today: Date) -> Bool {
  scope = Scope { schema: program.schema, today }
  state.tables.row(recipe.table_name) == program.schema
    and parser.parse(recipe.filter, scope, :boolean) returns filter
    and filter == program.filter
    and program.assignments.size == recipe.assignments.size
    and every at, (name, source) in recipe.assignments {
      program.schema.fields.get(program.assignments[at].column) is some(field)
        and field.name == name
        and parser.parse(source, scope, field.kind) returns formula
        and formula == program.assignments[at].formula
    }
}
