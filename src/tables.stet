// The routes that define tables.
import error
import json { Json }
import server/http { Created, Reply, Request, Response }
import server/verbs { Verbs }
import ./access { Analyst, Manager }
import ./paging { Wanted }
import ./schema { Field, Name, Schema, max_fields }
import ./state { database }
import ./value { Kind }

pub fn add_routes(edit router: http.Router<Text>) {
  router.write("POST /tables", create)
  router.read("GET /tables", list)
}

type Fields = Map<Name, Kind> where 1 <= it.size <= max_fields, "must have 1 to 100 fields"
data NewTable is Json { name: Name, fields: Fields }
data TableView is Json { name: Text, fields: Map<Text, Kind> }

fn view_of(name: Str, schema: Schema) -> TableView {
  TableView { name, fields: Map.of(schema.fields, field => (field.name, field.kind)) }
}

fn create(manager: Manager, request: Request, new: NewTable) -> Response {
  schema = Schema { fields: new.fields.map((name, kind) => Field { name, kind }) }
  database.write(request, manager.caller, (state, tx) => {
    access.check_manager(tx)
    if state.tables.has(new.name) { fail error.conflict("that name is taken", code: "taken") }
    state.tables.insert(new.name, schema)
    Created(view_of(new.name, schema)).respond()
  })
}

fn list(_: Analyst, request: Request, wanted: Wanted) -> Response {
  paging.respond(database.read(request, state => {
    state.tables.all().page(wanted.from, wanted.limit, (name, schema) => view_of(name, schema))
  }))
}
