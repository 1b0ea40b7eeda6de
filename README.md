# Mass edits by formula

An HTTP service for changing thousands of records at once. An analyst submits a filter and some assignments. The service checks their types, previews each result, and records which fields each calculation read. When a manager accepts, rows whose inputs have changed are set aside for a fresh preview, and the others are written exactly as they were shown.

## Running it

    stet build
    ADMIN_NAME=root ADMIN_PASSWORD='a long password' tmp/main

It listens on 127.0.0.1:8080 (`HOST`, `PORT`), and keeps its data in data/ (`DATA`). In another shell:

    first() { grep -o "\"$1\":\[*\"[^\"]*" | head -1 | sed 's/.*"//'; }
    TOKEN=$(curl -s 127.0.0.1:8080/login --json '{"name": "root", "password": "a long password"}' | first token)
    api() { route=$1; shift; curl -s -w '\n' "127.0.0.1:8080$route" -H "Authorization: Bearer $TOKEN" "$@"; }

    api /tables --json '{"name": "tickets", "fields": {"status": "text", "priority": "number", "due": "date"}}'
    TICKET=$(api /tables/tickets/records --json '{"records": [
      {"status": "open", "priority": 1, "due": "2027-03-10"},
      {"status": "open", "priority": 3, "due": "2027-03-30"}]}' | first ids)

    # Push each open ticket's due date back by its priority, and look at the preview.
    EDIT=$(api /edits --json "{\"table\": \"tickets\", \"filter\": \"status = 'open'\",
      \"set\": {\"due\": \"due + priority\"}}" | first id)
    api /edits/$EDIT/rows

    # Someone changes a priority, so accepting writes one row and sets the other aside.
    api /tables/tickets/records/$TICKET -X PATCH --json '{"values": {"priority": 5}}'
    api /edits/$EDIT/accept -X POST

    FRESH=$(api /edits/$EDIT/refresh -X POST | first id)
    api /edits/$FRESH/accept -X POST
    api /tables/tickets/records

A row of a preview looks like this. `seen` has the values that it relies on.

    {"record": "…", "status": "ready",
     "seen": {"status": "open", "due": "2027-03-30", "priority": 3},
     "filter_reads": ["status"],
     "set": {"due": {"value": "2027-04-02", "reads": ["due", "priority"]}}}

A row is `ready` until its edit is decided, and then `written`, `set_aside` (with a `conflict` that names the changed fields) or `discarded`. One whose filter or formula has no result, as on a division by zero, is `failed`. It has a `problem`, and is never written.

## Routes

The roles are guest, analyst, manager and admin, and each includes those before it. Anyone can join, as a guest who can see nothing.

| Route | Who | Body or query |
|-|-|-|
| `POST /join`, `POST /login` | anyone | `name`, `password` |
| `POST /logout` | guest | |
| `GET /members`, `PUT /members/:id/role` | admin | `role` |
| `POST /tables` | manager | `name`, and `fields`, each `text`, `number`, `date` or `boolean` |
| `GET /tables` | analyst | |
| `GET`, `POST /tables/:name/records` | analyst | `records`, which are all added or all refused |
| `GET`, `PATCH`, `DELETE /tables/:name/records/:id` | analyst | `values` |
| `GET`, `POST /edits` | analyst | `table`, `filter`, `set` |
| `GET /edits/:id`, `GET /edits/:id/rows` | analyst | `?status=` picks some of the rows |
| `POST /edits/:id/accept` | manager | |
| `POST /edits/:id/reject` | its author, or a manager | |
| `POST /edits/:id/refresh` | analyst | Makes a new edit from the rows that were set aside |
| `DELETE /edits/:id` | manager | Forgets a decided edit, and undoes nothing |
| `GET /healthz` | anyone | |

A list returns `items` and `next`, and takes `?from=NEXT&limit=100`. An error has an `error` code and a `message`. Send an `Idempotency-Key` header to make a write safe to retry.

## Formulas

| | |
|-|-|
| Values | a field's name, `12.5`, `'it''s'`, `date('2027-01-31')`, `today()`, `true`, `false`, `blank` |
| Operators, loosest first | `or`; `and`; `not`; `=` `!=` `<` `<=` `>` `>=`; `&`, which joins texts; `+` `-`; `*` `/`; a leading `-` |
| Choices | `if(condition, a, b)`, and `coalesce(a, b)`, which is `b` if `a` is blank |
| Numbers | `abs(n)`, `round(n, places)`, `min(a, b)`, `max(a, b)`. The last two also take dates or texts |
| Dates | `date + days`, `date - days`, `date - date`, `add_months(d, n)`, `year(d)`, `month(d)`, `day(d)`, `weekday(d)` (Monday is 1) |
| Texts | `upper(t)`, `lower(t)`, `trim(t)`, `length(t)`, `contains(t, part)`, `starts_with(t, part)`, `replace(t, part, new)` |
| Conversions, which are never automatic | `text(number or date)`, `number(text)`, `date(text)` |

- `and`, `or`, `if` and `coalesce` work out only what they need. A field that they skip isn't read, so changing it sets nothing aside.
- Any field may be blank (`null` in JSON). A blank can be compared with `=` and `!=`, given to `coalesce`, or assigned. Any other use fails the row, so a missing priority can't erase a due date.
- Numbers are exact decimals, with up to 11 digits before the point and 4 after it. `*` and `/` round to 4 places, with halves going away from zero, as they do in `round`.

## Limits

A table has up to 100 fields, a text 10,000 bytes, and a formula 4,000 bytes and about 60 levels of parentheses. One request adds up to 10,000 records in 8 MiB. An edit has up to 20,000 rows and about 32 MiB of records and results, and a larger one gets 422. Previewing 20,000 rows of a table of 200,000 took about 0.1 s, and so did accepting them.

## What's proved, and what isn't

Proved, for any formulas that the parser produces and any records:
- A ready row lists exactly the fields that its filter and each formula looked at. It watches those and the fields that it writes, and no others.
- Accepting sets a ready row aside exactly when its record is gone, or one of those fields has a different value.
- Otherwise it writes the stored preview's values, and changes no other field and no other record. Those values are also what each formula gives for the record just before the edit, the filter still selects it, and any change that someone made in between is kept.
- No route changes a table's fields. Until an edit is deleted, no route changes its preview, or, once it's decided, its status or the rows that it set aside.

The proofs are about calls that return, and they trust the store.

Checked on every change to the data, which is refused if it breaks one: records fit their table's types, only a manager accepts an edit or adds a table, and accepting writes nothing but previewed values.

Only tested: parsing and type checking, what each operator and function computes, the walk that finds a preview's records, which fields a conflict names, that the JSON shows the stored values, the other permissions, and that an edit is written whole through races, crashes and power losses.
