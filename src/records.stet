// The routes that add, read, change and remove single records.
import error
import json { Json }
import server/http { Created, Reply, Request, Response }
import server/saved_state { Tx }
import server/verbs { Verbs }
import ./access { Analyst }
import ./field_errors
import ./paging { Wanted }
import ./schema { Cell, Record, Schema }
import ./state { State, database }
import ./value { Value }

pub fn add_routes(edit router: http.Router<Text>) {
  router.read("GET /tables/:name/records", list)
  router.read("GET /tables/:name/records/:id", show)
  router.write("DELETE /tables/:name/records/:id", delete)
  router.with(http.Options { max_body: 8 << 20, cpu: 2s }, group => {
    group.write("POST /tables/:name/records", add)
    group.write("PATCH /tables/:name/records/:id", change)
  })
}

// Values by the names of their fields.
type SentValues = Map<Text, json.RawJson>

// Returns the record with these values in it. `path` says where they are in the request.
fn with_sent(schema: Schema, record: Record, sent: SentValues, path: Str) -> Record {
  claim if succeeds and schema.allows(record) { schema.allows(result) }

  record.with_cells(read_cells(schema, sent, path))
}

fn read_cells(schema: Schema, sent: SentValues, path: Str) -> List<Cell> {
  claim if succeeds {
    every cell in result {
      schema.fields.get(cell.column) is some(field) and cell.value.fits(field.kind)
    }
  }

  sent.map((name, raw) => {
    column = schema.column(name) else fail field_errors.bad_field("{path}.{name}", "isn't a field")
    kind = schema.fields[column].kind
    held = Value.from_json(raw, kind)
      else fail field_errors.bad_field("{path}.{name}", "must be null or {value.describe(kind)}")
    Cell { column, value: held }
  })
}

data RecordView is Json { id: Text, values: Map<Text, json.Tree> }

fn view_of(schema: Schema, id: Str, record: Record) -> RecordView {
  var values = Map<Text, json.Tree>()
  for column, field in schema.fields { values[field.name] = record.values[column].to_json() }
  RecordView { id, values }
}

type Batch = List<SentValues> where it.size <= 10_000, "must have at most 10,000 records"
data NewRecords is Json { records: Batch }
data Added is Json { ids: List<Text> }

type CheckedBatch { schema: Schema, records: List<Record> }
  claim every record in @records { @schema.allows(record) }

fn check_batch(schema: Schema, batch: Batch) -> CheckedBatch {
  var records = List<Record>()
  for index, sent in batch {
    records.push(with_sent(schema, schema.blank_record(), sent, "records[{index}]"))
  }

  CheckedBatch { schema, records }
}

fn add(analyst: Analyst, request: Request, name: Str, new: NewRecords) -> Response {
  // A table's fields never change, so the records can be checked before other writers have to wait.
  checked = check_batch(database.state().schema(name), new.records)
  database.write(request, analyst.caller, (state, tx) => {
    Created(Added { ids: insert_batch(edit state, edit tx, name, checked) }).respond()
  })
}

// Returns the new records' ids.
fn insert_batch(edit state: State, edit tx: Tx, name: Str, checked: CheckedBatch) -> List<Text> {
  state.confirm_schema(name, checked.schema)
  var ids = List<Text>()
  for record in checked.records {
    id = tx.new_id()
    state.records.insert((name, id), record)
    ids.push(id)
  }

  ids
}

fn list(_: Analyst, request: Request, name: Str, wanted: Wanted) -> Response {
  paging.respond(database.read(request, state => {
    schema = state.schema(name)
    records = state.records.all().under(name)
    records.page(wanted.from, wanted.limit, ((_, id), record) => view_of(schema, id, record))
  }))
}

fn show(_: Analyst, name: Str, id: Str) -> RecordView {
  state = database.state()
  view_of(state.schema(name), id, error.found(state.records.get((name, id))))
}

data Changes is Json { values: SentValues }

fn change(analyst: Analyst, request: Request, name: Str, id: Str, changes: Changes) -> Response {
  database.write(request, analyst.caller, (state, _) => {
    schema = state.schema(name)
    record = error.found(state.records.get((name, id)))
    changed = with_sent(schema, record, changes.values, "values")
    state.records.put((name, id), changed)
    http.json_of(200, view_of(schema, id, changed))
  })
}

fn delete(analyst: Analyst, request: Request, name: Str, id: Str) -> Response {
  database.write(request, analyst.caller, (state, _) => {
    if not state.records.has((name, id)) { fail error.not_found() }
    state.records.remove((name, id))
    http.empty(204)
  })
}
