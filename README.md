# Mass edits by formula

An HTTP service for changing thousands of records at once. An analyst submits a filter and some assignments. The service checks their types, previews each result, and records which fields each calculation read. When a manager accepts, rows whose inputs have changed are set aside for a fresh preview, and the others are written exactly as they were shown. Rows that had no result can be previewed again too. An edit that was accepted by mistake can be undone.

## Running it

    stet build
    ADMIN_NAME=root ADMIN_PASSWORD='a long password' tmp/main

It listens on 127.0.0.1:8080 (`HOST`, `PORT`), and keeps its data in data/ (`DATA`). In another shell:

    first() { grep -o "\"$1\":\[*\"[^\"]*" | head -1 | sed 's/.*"//'; }
    TOKEN=$(curl -s 127.0.0.1:8080/login --json '{"name": "root", "password": "a long password"}' | first token)
    api() { route=$1; shift; curl -s -w '\n' "127.0.0.1:8080$route" -H "Authorization: Bearer $TOKEN" "$@"; }

    api /tables --json '{"name": "tickets", "fields": {"status": "text", "priority": "number", "due": "date"}}'
    TICKET=$(api /tables/tickets/records --json '{"records": [
      {"status": "open", "priority": 1, "due": "2027-03-10"},
      {"status": "open", "priority": 3, "due": "2027-03-30"}]}' | first ids)

    # Push each open ticket's due date back by its priority, and look at the preview.
    EDIT=$(api /edits --json "{\"table\": \"tickets\", \"filter\": \"status = 'open'\",
      \"set\": {\"due\": \"due + priority\"}}" | first id)
    api /edits/$EDIT/rows

    # Someone changes a priority, so accepting writes one row and sets the other aside.
    api /tables/tickets/records/$TICKET -X PATCH --json '{"values": {"priority": 5}}'
    api /edits/$EDIT/accept -X POST

    FRESH=$(api /edits/$EDIT/refresh -X POST | first id)
    api /edits/$FRESH/accept -X POST
    api /tables/tickets/records

    # Take the first edit back. The fresh preview is undone by itself, so its ticket stays as it is.
    UNDO=$(api /edits/$EDIT/undo -X POST | first id)
    api /edits/$UNDO/accept -X POST

A row of a preview looks like this. `seen` has the values that it relies on.

    {"record": "…", "status": "ready",
     "seen": {"status": "open", "due": "2027-03-30", "priority": 3},
     "filter_reads": ["status"],
     "set": {"due": {"value": "2027-04-02", "reads": ["due", "priority"]}}}

A row is `ready` until its edit is decided, and then `written`, `set_aside` (with a `conflict` that names the changed fields) or `discarded`. A written row may later be `undone`. One whose filter or formula has no result, as on a division by zero, is `failed`. It has a `problem`, and that edit never writes it.

An edit's `refreshed_as` names the fresh preview of its set-aside rows that's pending or was accepted. If that's null, any rows that it set aside are still to be dealt with, and it can be refreshed. Its `failed_refreshed_as` does the same for its failed rows. Both go on naming an accepted fresh preview once that's deleted.

An accepted edit's failed rows get a fresh preview of their own from `refresh-failed`, before, after or alongside that one. It runs the same filter and formulas on those records as they are now, and leaves out any that are deleted or no longer match. Its `refresh_of` names the earlier edit, whose rows stay `failed`. Rows that fail again are previewed from the fresh preview, once it's accepted. Asking the earlier edit again gets 409 `already_refreshed`, unless the fresh preview was rejected. An undo gets 409 `is_undo`, and an edit that isn't accepted or has no failed row gets 409 `nothing_failed`.

An undo is a pending edit with a row for each `written` row of the original, which its `undo_of` names. It has no `filter` or `set`, and runs no formula. A row is `ready` if every field that the original wrote still holds what was written, and it sets those fields to the values that were replaced. Otherwise it's `failed`, with the problem `record_deleted`, or `changed_since` and the fields that differ in `seen`, if there's room for them (see Limits). Accepting an undo works as for any edit, and each row that it writes becomes `undone` in the original. The original's `pending_undo` names the undo until that's decided, and is otherwise null. The rows that are still `written` can then be undone again.

**Deleting an edit gives up its set-aside and failed rows,** and the chance to undo it. A fresh preview that's already pending can still be accepted, but if it's rejected, those rows get no other.

### Taking back a whole job

Undoing an edit leaves its fresh previews alone: what they wrote stays, and a pending one can still be accepted. To take everything back, start at the first edit:

1. If it's pending, reject it. If it has written rows, ask for its undo, and have a manager accept that.
2. Do the same for the edits that its `refreshed_as` and `failed_refreshed_as` name, and for those that they name in turn, until both are null.

One that gets 404 was accepted and then deleted, so it can't be undone. Any fresh previews of its own are in `GET /edits`, with its id as their `refresh_of`.

## Members

The roles are guest, analyst, manager and admin, and each includes those before it. Anyone can join, as a guest who can see nothing.

A new member's name can only have printable ASCII characters, and any other gets 400 `bad_name`. Those who joined under an earlier release keep their names. A lookalike such as `r00t` is still allowed, so before you give someone a role, ask them for the `id` that joining returned.

An admin can give any other member any role, even another admin, and it applies from that member's next request. Changing your own role gets 403 `outranked`, so there's always an admin left.

`POST /password` changes your own password, and returns a new `token`. Your old password and all your earlier tokens stop working, so if the reply is lost, log in with the new password. A wrong old password gets 403 `bad_password`, a new one that joining would refuse gets 400, and neither changes anything.

`ADMIN_PASSWORD` only counts when that admin is first added, and starting with another doesn't change their password. If you're locked out, the way back in is to start with a new `ADMIN_NAME`, which no member has. That adds another admin, who can change the others' roles.

## Routes

| Route | Who | Body or query |
|-|-|-|
| `POST /join`, `POST /login` | anyone | `name`, `password` |
| `POST /logout` | guest | |
| `POST /password` | guest | `old_password`, `new_password` |
| `GET /members`, `PUT /members/:id/role` | admin | `role` |
| `POST /tables` | manager | `name`, and `fields`, each `text`, `number`, `date` or `boolean` |
| `GET /tables` | analyst | |
| `GET`, `POST /tables/:name/records` | analyst | `records`, which are all added or all refused |
| `GET`, `PATCH`, `DELETE /tables/:name/records/:id` | analyst | `values` |
| `GET`, `POST /edits` | analyst | `table`, `filter`, `set` |
| `GET /edits/:id`, `GET /edits/:id/rows` | analyst | `?status=` picks some of the rows |
| `POST /edits/:id/accept` | manager | |
| `POST /edits/:id/reject` | its author, or a manager | |
| `POST /edits/:id/refresh` | analyst | Makes a new edit from the rows that were set aside, and another if that one is rejected |
| `POST /edits/:id/refresh-failed` | analyst | The same for an accepted edit's failed rows |
| `POST /edits/:id/undo` | analyst | Makes a new edit that puts back what this one's written rows replaced |
| `DELETE /edits/:id` | manager | Forgets a decided edit. What it wrote stays, and no new undo of it can be made |
| `GET /healthz` | anyone | |

A list returns `items` and `next`, and takes `?from=NEXT&limit=100`. An error has an `error` code and a `message`. Send an `Idempotency-Key` header to make a write safe to retry: for a day, a retry gets the first reply, however the data has changed since. It gets 409 instead if that reply was over about 1 MB, or your role has been lowered.

## Formulas

| | |
|-|-|
| Values | a field's name, `12.5`, `'it''s'`, `date('2027-01-31')`, `today()`, `true`, `false`, `blank` |
| Operators, loosest first | `or`; `and`; `not`; `=` `!=` `<` `<=` `>` `>=`; `&`, which joins texts; `+` `-`; `*` `/`; a leading `-` |
| Choices | `if(condition, a, b)`, and `coalesce(a, b)`, which is `b` if `a` is blank |
| Numbers | `abs(n)`, `round(n, places)`, `min(a, b)`, `max(a, b)`. The last two also take dates or texts |
| Dates | `date + days`, `date - days`, `date - date`, `add_months(d, n)`, `year(d)`, `month(d)`, `day(d)`, `weekday(d)` (Monday is 1) |
| Texts | `upper(t)`, `lower(t)`, `trim(t)`, `length(t)`, `contains(t, part)`, `starts_with(t, part)`, `replace(t, part, new)` |
| Conversions, which are never automatic | `text(number or date)`, `number(text)`, `date(text)` |

- `and`, `or`, `if` and `coalesce` work out only what they need. A field that they skip isn't read, so changing it sets nothing aside.
- Any field may be blank (`null` in JSON). A blank can be compared with `=` and `!=`, given to `coalesce`, or assigned. Any other use fails the row, so a missing priority can't erase a due date.
- Numbers are exact decimals, with up to 11 digits before the point and 4 after it. `*` and `/` round to 4 places, with halves going away from zero, as they do in `round`.

## Limits

A table has up to 100 fields, a text 10,000 bytes, and a formula 4,000 bytes and about 60 levels of parentheses. One request adds up to 10,000 records in 8 MiB. An edit has up to 20,000 rows and about 32 MiB of records and results, counting the failed rows in both, and a larger one gets 422. Previewing 20,000 rows of a table of 200,000 took about 0.1 s, and so did accepting them.

An undo counts only its own rows toward the 32 MiB, and not their records, and is never refused for its size. If the changed values in its failed rows would take it past that, it's saved with an empty `seen` in all of them, and each keeps its problem's code. Accepting any edit gets 413 if its records have grown so much that it would write over 64 MiB. Asking to undo 20,000 short rows took about 0.15 s, and the largest edits up to 0.5 s. Other writes wait meanwhile, as they do for an accept.

All the data is in memory, and a preview stays there until its edit is deleted. One of 20,000 short rows takes about 10 MB. When memory is full, writes that add data get 507. Give the server 1 GB or more (`STET_MEMORY`). Even then, one that's completely full may have no room to reject an edit or delete a large one, and needs a higher limit.

Data from earlier releases opens as it is, or is upgraded at the first start. A release without `refresh-failed` can't open it afterward. So take a backup first, if you may want to go back.

## What's proved, and what isn't

Proved of formulas:
- No text makes the parser or the type check panic. A formula that passes the check gives a value of its type, a blank or a problem, for any record of its table, and previewing it never panics. Running out of stack is left out, and only tested with the deepest formulas allowed.
- `and` and `or` read their right side only if the left doesn't settle the answer, `not` reads just its operand, and each gives the usual answer. Working out constants early changes no result and no read.

Proved of an edit, for any formulas that the parser produces and any records:
- Submitting saves a row for each record that the filter selects or has no result for, and for no other. Each row is that record's preview under the submitted formulas, and the saved counts of ready and failed rows are right.
- A refresh does the same for just the rows that were set aside, and `refresh-failed` for just those that failed in an accepted edit. Both work from the records, and not from the values that the earlier preview saw.
- A ready row lists exactly the fields that its filter and each formula looked at. It watches those and the fields that it writes, and no others. A failed row names a formula that has no result, with exactly the fields and values that it had read.
- Accepting sets a ready row aside exactly when its record is gone, or one of the watched fields has a different value. The conflict says which, and names exactly those fields.
- Otherwise it writes the stored preview's values, and changes no other field and no other record. Those values are also what each formula gives for the record just before the edit, the filter still selects it, and any change that someone made in between is kept.

Proved of an undo:
- Asking for one succeeds exactly when the edit was accepted, isn't an undo, has a written row and names no pending undo, whatever has become of its records. The server's own limits on memory and time are left out.
- It's saved with a row for each of the original's written rows, and for no other. A row is ready exactly when its record holds all that the original wrote. Otherwise it says whether the record is gone or has changed. Either every changed row has exactly the written fields that differ, with their values, or none has any. That they're left out just when they don't fit is only tested.
- Accepting it writes a ready row exactly when the record still holds all that the original wrote. Those fields get the values that they had just before the original was accepted, and no other field or record changes.
- Accepting it marks exactly the rows that it writes as undone, if the original is still stored.

Those proofs are about the functions that the routes call. It's only tested that each route calls the right one, with the current data and what the request said, and that a valid edit or fresh preview isn't refused. To follow one record through the proofs, read `from_preview_to_accept` in src/decisions.stet, and then `undo_puts_back_what_was_replaced` in src/plan.stet.

Proved for every route, and also checked on every change to the data:
- Only a manager accepts an edit, deletes one, rejects someone else's or adds a table.
- Accepting writes nothing but previewed values. Submitting, refreshing, rejecting or deleting an edit changes no record, and nor does asking for its undo or previewing its failed rows.
- A field only holds a value of its type, or a blank. The proof starts from an empty store.
- No route changes a table's fields. Until an edit is deleted, no route changes its preview, or, once it's decided, its status or the rows that it set aside.
- An edit has at most one fresh preview of its set-aside rows, and one of its failed rows. Rejected ones don't count, even once they're deleted.
- Only an accepted edit can be undone, and never an undo. An undo has only rows that are written and not yet undone. Each of its ready rows watches what was written, and puts back what that replaced.
- An edit gets no new undo while its `pending_undo` names one. Finding that pending undo is only tested, and so is the rule that there are never two.
- A row is only marked undone as an undo of its edit is accepted, and stays so until that edit is deleted.

Apart from those about panics, the proofs are about calls that return. They trust the store to keep what's saved, to give the caller's true role, and never to reuse a deleted edit's id.

Checked as the server runs, so that a request which broke one would fail and save nothing:
- Only an admin changes a role, and never their own.
- An undo never writes a row that's already undone, and has the earlier value of each field that it puts back.
- Only an accepted edit gets a fresh preview, and one of failed rows is saved with no other record.
- A record that's previewed fits its table, and the table's fields are the same when a batch or a preview is saved.
- A new edit's id is unused, and it assigns no field twice.

Only tested:
- That the parser reads a text as this page describes and accepts every valid formula, what the other operators and functions compute, and which problem a failed row reports.
- The limits, the date that `today()` is given, the other permissions, who is recorded as submitting and deciding an edit, and that the JSON shows the stored values, with the right statuses and counts.
- That an edit and all its fresh previews write each record at most once between them, and that set-aside and failed rows can really be previewed and written after any rejections. The proofs above cover each step, but not a whole history (src/refreshes.tests).
- That an edit shows each of its fresh previews that's pending or was accepted.
- That one admin is left when two demote each other at once, that a lowered role or a new password takes access away, even through a crash, and which names can join.
- Which code a refused `refresh-failed` gets, and that it works on edits that an earlier release saved.
- That each row is undone at most once over a whole history, and that the others can still be undone (src/undos.tests). Also that an edit which fitted the limits can be undone in one go, which code a refused undo gets, and that edits saved by a release without undo open and can be undone.
- That a retry gets its first reply, and that the time to check a formula is in proportion to its length.
- That an edit is written whole or not at all through races, crashes and power losses, and that an accept which gets 413 writes nothing and stays pending.

The broadest tests compare random formulas, and random histories of requests, with a plain model (src/model.tests and src/model_edits.tests).
