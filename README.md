# Mass edits by formula

This is an HTTP service for changing thousands of records at once, without overwriting anyone else's work. An analyst submits an *edit*, which is a filter and some assignments, such as "push each open ticket's due date back by its priority". The service previews each result, and notes which fields each calculation read. Nothing is written until a manager accepts the edit. If someone has changed a value that a row relied on by then, that row is set aside, and the others are written exactly as they were shown.

## Trying it

Build the server, and start it with its first admin:

    stet build
    ADMIN_NAME=root ADMIN_PASSWORD='a long password' tmp/main

It listens on 127.0.0.1:8080 and keeps its data in data/, unless you set `HOST`, `PORT` or `DATA`. While it's still empty, run this in another shell:

    # `api TOKEN ROUTE` sends a request, and `first NAME` picks a text out of the reply.
    api() { token=$1 route=$2; shift 2; curl -s -w '\n' "127.0.0.1:8080$route" -H "Authorization: Bearer $token" "$@"; }
    first() { grep -o "\"$1\":\[*\"[^\"]*" | head -1 | sed 's/.*"//'; }

    # Ann and Mia join, and the admin makes Ann an analyst and Mia a manager.
    ROOT=$(curl -s 127.0.0.1:8080/login --json '{"name": "root", "password": "a long password"}' | first token)
    add_member() {
      joined=$(curl -s 127.0.0.1:8080/join --json "{\"name\": \"$1\", \"password\": \"the password of $1\"}")
      api $ROOT /members/$(echo "$joined" | first id)/role -X PUT --json "{\"role\": \"$2\"}" >&2
      echo "$joined" | first token
    }
    ANN=$(add_member ann analyst)
    MIA=$(add_member mia manager)

    # Mia makes a table, and Ann adds two tickets.
    api $MIA /tables --json '{"name": "tickets", "fields": {"status": "text", "priority": "number", "due": "date"}}'
    TICKET=$(api $ANN /tables/tickets/records --json '{"records": [
      {"status": "open", "priority": 1, "due": "2027-03-10"},
      {"status": "open", "priority": 3, "due": "2027-03-30"}]}' | first ids)

    # Ann previews pushing each open ticket back by its priority.
    EDIT=$(api $ANN /edits --json "{\"table\": \"tickets\", \"filter\": \"status = 'open'\",
      \"set\": {\"due\": \"due + priority\"}}" | first id)
    api $ANN /edits/$EDIT/rows

    # The first ticket's priority changes. So when Mia accepts, it's set aside, and the other is written.
    api $ANN /tables/tickets/records/$TICKET -X PATCH --json '{"values": {"priority": 5}}'
    api $MIA /edits/$EDIT/accept -X POST

    # Ann previews that ticket again, and Mia accepts. They're now due on March 15 and April 2.
    FRESH=$(api $ANN /edits/$EDIT/refresh -X POST | first id)
    api $MIA /edits/$FRESH/accept -X POST
    api $ANN /tables/tickets/records

    # They undo the first edit, which puts the second ticket back to March 30.
    UNDO=$(api $ANN /edits/$EDIT/undo -X POST | first id)
    api $MIA /edits/$UNDO/accept -X POST
    api $ANN /tables/tickets/records

## How an edit works

An edit is `pending` until it's `accepted` or `rejected`. Its preview has a row for each record that the filter selects or has no result for, and never changes. A row looks like this, where `seen` has the values that it relies on:

    {"record": "…", "status": "ready",
     "seen": {"status": "open", "due": "2027-03-30", "priority": 3},
     "filter_reads": ["status"],
     "set": {"due": {"value": "2027-04-02", "reads": ["due", "priority"]}}}

| A row's status | What it means |
|-|-|
| `ready` | It has a result, and its edit is pending. |
| `failed` | Its filter or a formula has no result, as on a division by zero, and its `problem` says why. This edit never writes it, but can still write the others. |
| `written` | Its edit was accepted, and wrote it. |
| `set_aside` | Its edit was accepted, but its record had been deleted or a value in `seen` had changed. Its `conflict` says which, and names the changed fields. |
| `discarded` | Its edit was rejected. |
| `undone` | It was written, and an undo has since put the old values back. |

Only edits need a manager's approval. An analyst can add, change or delete single records with no preview, and that can't be undone.

### Fresh previews

An accepted edit may leave some rows unwritten. An analyst can then ask for a *fresh preview* of them, with `refresh` for the rows that were set aside, or `refresh-failed` for those that failed. The two can be asked for in either order, or alongside each other.

A fresh preview is a new edit, which a manager has to accept too. It runs the same filter and formulas on just those records, as they are now, and leaves out any that are deleted or no longer match. Its `refresh_of` names the earlier edit, whose rows keep their status. If it sets rows aside or fails on them in turn, ask it for the next fresh preview, and not the earlier edit.

Each kind of row gets one fresh preview, not counting any that are rejected. The earlier edit names the one that's pending or was accepted: `refreshed_as` is for its set-aside rows, and `failed_refreshed_as` for its failed ones. If such a field is null, any rows of that kind are still to be dealt with. Both go on naming an accepted fresh preview once that's deleted.

### Undoing an edit

An *undo* is a new edit too, with a row for each `written` row of the original, which its `undo_of` names. It has no `filter` or `set`, and runs no formula. A row is `ready` if every field that the original wrote still holds what was written, and it sets those fields to the values that were replaced. Otherwise it's `failed`, with the problem `record_deleted` or `changed_since`. A changed row's `seen` has the fields that differ, if there's room for them (see Limits).

A manager accepts an undo like any edit, and each row that it writes becomes `undone` in the original. The original's `pending_undo` names the undo until that's decided, and is otherwise null. Any rows that are still `written` can then get another undo.

**An undo only compares values, so it can take back a later edit that wrote the same value.** If edits A and B both set a ticket's status to `'closed'`, undoing A reopens it with no warning, and B still counts its row as written.

**Undoing an edit leaves its fresh previews alone.** What they wrote stays, and a pending one can still be accepted. To take back a whole job, start at its first edit:

1. If it's pending, reject it. If it has written rows, ask for its undo, and have a manager accept that.
2. Do the same for the edits that its `refreshed_as` and `failed_refreshed_as` name, and for those that they name in turn, until both are null.

One that gets 404 was accepted and then deleted, so it can't be undone. Any fresh previews of its own are in `GET /edits`, with its id as their `refresh_of`.

### Deleting an edit

A manager can delete a decided edit to free its memory, and what it wrote stays written. **Deleting an edit gives up its set-aside and failed rows, and the chance to undo it.** A fresh preview or an undo that's already pending can still be accepted or rejected, but there's no other after it.

## Members

The roles are guest, analyst, manager and admin, and each can do all that the ones before it can. Anyone can join, as a guest who can see nothing.

A new member's name can only have printable ASCII characters, and any other gets 400 `bad_name`. Those who joined under an earlier release keep their names. A lookalike such as `r00t` is still allowed, so before you give someone a role, ask them for the `id` that joining returned.

An admin can give any other member any role, even another admin, and it applies from that member's next request. Changing your own role gets 403 `outranked`, so there's always an admin left.

`POST /password` changes your own password, and returns a new `token`. Your old password and all your earlier tokens stop working, so if the reply is lost, log in with the new password. A wrong old password gets 403 `bad_password`, a new one that joining would refuse gets 400, and neither changes anything.

`ADMIN_PASSWORD` only counts when that admin is first added, and starting with another doesn't change their password. If you're locked out, the way back in is to start with a new `ADMIN_NAME`, which no member has. That adds another admin, who can change the others' roles.

## Routes

| Route | Who | What it takes or does |
|-|-|-|
| `POST /join`, `POST /login` | anyone | They take `name` and `password`, and return a `token`. |
| `POST /logout` | guest | It ends the token that's sent. |
| `POST /password` | guest | It takes `old_password` and `new_password`. |
| `GET /members`, `PUT /members/:id/role` | admin | The `PUT` takes a `role`. |
| `POST /tables` | manager | It takes a `name`, and `fields` that are each `text`, `number`, `date` or `boolean`. |
| `GET /tables` | analyst | It lists the tables by name. |
| `GET`, `POST /tables/:name/records` | analyst | The `POST` takes `records`, which are all added or all refused. |
| `GET`, `PATCH`, `DELETE /tables/:name/records/:id` | analyst | The `PATCH` takes `values`. |
| `GET`, `POST /edits` | analyst | The `POST` takes `table`, `filter` and `set`. The newest edits are listed first. |
| `GET /edits/:id`, `GET /edits/:id/rows` | analyst | `?status=` picks some of the rows. |
| `POST /edits/:id/accept` | manager | It writes the ready rows, or sets them aside. |
| `POST /edits/:id/reject` | its author, or a manager | It discards the ready rows. |
| `POST /edits/:id/refresh` | analyst | It makes a fresh preview of the set-aside rows. |
| `POST /edits/:id/refresh-failed` | analyst | It makes a fresh preview of the failed rows. |
| `POST /edits/:id/undo` | analyst | It makes an undo of the written rows. |
| `DELETE /edits/:id` | manager | It deletes a decided edit. |
| `GET /healthz` | anyone | It answers 200 while the server is up. |

A list returns `items` and `next`, and takes `?from=NEXT&limit=100`, with a limit of 1 to 1,000. Send an `Idempotency-Key` header to make a write safe to retry: for a day, a retry gets the first reply, however the data has changed since. It gets 409 instead if that reply was over about 1 MB, or your role has been lowered.

An error has an `error` code and a `message`. A step that an edit isn't ready for gets 409, with the first of these codes that applies:

| Step | Codes |
|-|-|
| `accept`, `reject` | `already_decided` if it isn't pending |
| `refresh` | `is_undo` if it's an undo, `already_refreshed` if its `refreshed_as` isn't null, and `nothing_set_aside` if it has no such row |
| `refresh-failed` | `is_undo`, `nothing_failed` if it isn't accepted or has no failed row, and `already_refreshed` if its `failed_refreshed_as` isn't null |
| `undo` | `is_undo`, `undo_pending` if its `pending_undo` isn't null, and `nothing_to_undo` if it has no written row |
| `DELETE` | `still_pending` if it hasn't been decided |

## Formulas

A filter is a formula that gives true or false, and an assignment is one that gives its field's type. Every formula reads the values from before the edit, so two assignments can swap their fields.

| | |
|-|-|
| Values | a field's name, `12.5`, `'it''s'`, `date('2027-01-31')`, `today()`, `true`, `false`, `blank` |
| Operators, loosest first | `or`; `and`; `not`; `=` `!=` `<` `<=` `>` `>=`; `&`, which joins texts; `+` `-`; `*` `/`; a leading `-` |
| Choices | `if(condition, a, b)`, and `coalesce(a, b)`, which is `b` if `a` is blank |
| Numbers | `abs(n)`, `round(n, places)`, `min(a, b)`, `max(a, b)`. The last two also take dates or texts |
| Dates | `date + days`, `date - days`, `date - date`, `add_months(d, n)`, `year(d)`, `month(d)`, `day(d)`, `weekday(d)` (Monday is 1) |
| Texts | `upper(t)`, `lower(t)`, `trim(t)`, `length(t)`, `contains(t, part)`, `starts_with(t, part)`, `replace(t, part, new)` |
| Conversions, which are never automatic | `text(number or date)`, `number(text)`, `date(text)` |

- `and`, `or`, `if` and `coalesce` work out only what they need. A field that they skip isn't read, so changing it sets nothing aside.
- Any field may be blank (`null` in JSON). A blank can be compared with `=` and `!=`, given to `coalesce`, or assigned. Any other use fails the row, so a missing priority can't erase a due date.
- Numbers are exact decimals, with up to 11 digits before the point and 4 after it. `*` and `/` round to 4 places, with halves going away from zero, as they do in `round`.

## Limits

- A table has up to 100 fields, a text 10,000 bytes, and a formula 4,000 bytes and about 60 levels of parentheses. One request adds up to 10,000 records in 8 MiB.
- An edit has up to 20,000 rows and about 32 MiB of records and results, counting the failed rows in both. A larger one gets 422, and saves nothing. So does a fresh preview, which can't be split, but may be tried again once its records are smaller.
- A preview has 30 seconds, which only very long formulas over a large table can use up. It then gets 503, and saves nothing.
- An undo is never refused for its size. It counts only its own rows toward the 32 MiB, and not their records, so an edit that fitted can be undone in one go. If the changed values in its failed rows would take it past that, it's saved with an empty `seen` in all of them, and each keeps its problem's code.
- Accepting any edit or undo gets 413, and writes nothing, if other changes have made its records grow so much that it would write over 64 MiB. Reject it, and submit smaller edits. If it's a fresh preview, ask the earlier edit for another once the records are smaller.
- Previewing 20,000 rows of a table of 200,000 took about 0.1 s, and so did accepting them. Asking to undo 20,000 short rows took about 0.15 s, and the largest edits up to 0.5 s. Other writes wait for an accept, and while an undo is asked for.
- All the data is in memory. An edit stays there until it's deleted, with no expiry and no quota, and one of 20,000 short rows takes about 10 MB. When memory is full, writes that add data get 507. Give the server 1 GB or more (`STET_MEMORY`). Even then, one that's completely full may have no room to reject an edit or delete a large one, and needs a higher limit.
- Data from earlier releases opens as it is, or is upgraded at the first start. A release without `refresh-failed` can't open it afterward. So take a backup first, if you may want to go back.

## What's proved, and what's only tested

A proof covers every input, and a test covers those that it tries. The broadest tests compare random formulas, and random histories of requests, with a plain model.

The proofs about formulas, previews, accepting and undoing are about the functions that the routes call. It's only tested that each route calls the right one, with the current data and what the request said, and that the JSON shows the stored values with the right statuses and counts. Apart from those about panics, the proofs are about calls that return. They trust the store to keep what's saved, to give the caller's true role, and never to reuse a deleted edit's id.

### Formulas

It's proved that no text makes the parser or the type check panic. A formula that passes gives a value of its type, a blank or a problem for any record of its table, and previewing it never panics. `and`, `or` and `not` give the usual answers and read only what they need, and working out constants early changes no result and no read.

It's only tested that the parser reads every valid formula as this page describes, in time that's in proportion to its length, and that the deepest ones don't run out of stack. So are the results of the other operators and functions, the date that `today()` is given, and which problem a failed row reports.

### Previews

It's proved that an edit is saved with a row for each record that its filter selects or has no result for, and for no other, and with the right counts of ready and failed rows. Each row is that record's preview under the submitted formulas. A ready row lists exactly the fields that each calculation read, and watches just those and the ones that it writes. A failed row names a formula that has no result, with exactly the values that it had read.

The same is proved of a fresh preview, for just the rows that were set aside or that failed in an accepted edit. It works from the records, and not from the values that the earlier preview saw.

It's only tested that a valid edit or fresh preview isn't refused, that an edit shows each fresh preview that's pending or was accepted, and that its rows can really be previewed and written after any rejections. It's also only tested that an edit and all its fresh previews write each record at most once between them, since the proofs cover each step but not a whole history.

### Accepting

It's proved that a ready row is set aside exactly when its record is gone or a watched field has a different value, and that its conflict names exactly those fields. Otherwise the stored preview's values are written, and no other field or record changes. Those values are what each formula gives for the record just before the edit, the filter still selects it, and any change that someone made in between is kept.

It's only tested that an edit is written whole or not at all through races, crashes and power losses, and that an accept which gets 413 writes nothing and stays pending.

### Undoing

It's proved that asking for an undo succeeds exactly when the edit was accepted, isn't an undo, has a written row and names no pending undo, whatever has become of its records. That leaves out the server's own limits on memory and time. The undo has a row for each written row and for no other, which is ready exactly when its record holds all that was written. Otherwise the row says whether the record is gone or has changed, and either every changed row has exactly the written fields that differ, with their values, or none has any.

It's also proved that accepting the undo writes a ready row exactly when its record still holds all that was written. Those fields get the values that they had just before the original was accepted, and nothing else changes. Exactly those rows are marked undone, if the original is still stored.

It's only tested that changed values are left out just when they don't fit, that an edit which fitted the limits can be undone in one go, and that over a whole history each row is undone at most once while the others can still be. So are finding an edit's pending undo, and the rule that it never has two.

### Every change to the data

These rules are proved for every route, and are also checked on every change:
- Only a manager accepts an edit, deletes one, rejects someone else's or adds a table.
- A table's fields never change, and a field only holds a value of its type or a blank. The proof of that starts from an empty store.
- Until an edit is deleted, its preview never changes. Nor, once it's decided, do its status and the rows that it set aside.
- Accepting writes nothing but previewed values, and no other step of an edit changes a record.
- An edit has at most one fresh preview of each kind. Rejected ones don't count, even once they're deleted.
- Only an accepted edit can be undone, never an undo, and not while it names a pending undo. An undo has only rows that are written, and each ready one watches what was written and puts back what that replaced.
- A row is only marked undone as an undo of its edit is accepted, and stays so until that edit is deleted.

These are checked as the server runs, so a request that broke one would fail and save nothing:
- Only an admin changes a role, and never their own.
- Only an accepted edit gets a fresh preview, and one of failed rows has no other record.
- An undo never writes a row that's already undone, and has the earlier value of each field that it puts back.
- A record that's previewed fits its table, and the table's fields are the same when a batch or a preview is saved.
- A new edit's id is unused, and it assigns no field twice.

### Everything else

The rest is only tested. That includes the other permissions, which names can join, that one admin is left when two demote each other at once, and that a lowered role or a new password takes access away even through a crash. It also includes the limits, the codes of refusals, retries, who is recorded as submitting and deciding an edit, and the data of earlier releases.

## Working on the code

Read NOTES.md for the rules that must always hold. Run `stet test` as you work, and .ci/run before a change lands.

| Files in src | What they do |
|-|-|
| accounts, tables, records, edits | These have the routes, and edit_views has an edit's JSON. |
| parser, typing, operations, formula, compiler | These check formulas, and work them out. |
| plan | This previews one record, and later decides whether that preview still stands. |
| selection, undo_preview, sizes | These preview a whole edit or undo, within its limits. |
| decisions | This saves, accepts, rejects and deletes an edit. |
| state, mass_edit, row_status | These have the stored data, and say what has become of each row. |
| rules/ | These are the rules that every change has to pass, by subject. |
| guarantees | This joins the proofs. To follow one record, read `from_preview_to_accept`, and then `undo_puts_back_what_was_replaced` in undo_preview. |
| scenes/ | These tests run the whole server on a simulated network, disk and clock. |
| refreshes.tests, undos.tests, model.tests, model_edits.tests | The first two follow whole histories of an edit, and the others are the plain model. |

test/run.stet sends the largest requests to the built server.
