# Reviews

## 2027-01-06, at 8f30f0d
No bug found.

### What I tried
All of it went through the built server.
- About 75 formulas at the edges of numbers, dates, Unicode, blanks, nesting and length. Odd JSON, repeated keys and odd page cursors.
- 120 random histories of 120 steps, against a model of my own. They change and delete records, and submit, accept, reject, refresh (both kinds), undo and delete edits. The values, statuses, counts and 409 codes all agreed.
- The routes for members, tables, records and edits, as a stranger, a guest and an analyst who isn't the author. Retries after a new login, a change of role and a restart.
- Eight callers at once who refresh, reject, accept and delete, for 25 rounds. Each record was written once. Ten kills around an accept of 20,000 rows each left all of it or none. Both older releases' data opened, and its edits could be undone.
- The largest batches, records, pages, edits and undos, 16 large previews at once, a preview that uses up its 30 seconds, and a full server of 1 GB.

### For the owner to decide
I saw each of these. They look deliberate, or come from the server library, but could hurt a user. The worst come first.

1. **Failed rows can be too large to preview again, and can't be split.** 20,000 records have a blank `p` and a `body` of 1,000 bytes. An edit with the filter `p > 1` sets `body` to `upper(body)`, and is accepted with all its rows failed. Once every `p` is 2, `refresh-failed` gets 422 at 9,915 rows. Unless the records shrink, the analyst needs new edits, and in general no filter can pick just the failed rows. Should they be previewed in parts?
2. **A failed row gets just one more chance.** Two tickets fail in edit A. One is closed, so A's fresh preview F leaves it out, and the other fails again. F is accepted and deleted. The first is reopened, and both get a priority. Neither was ever written, but A's `refresh-failed` gets 409 `already_refreshed`. This is the open question in NOTES.md, and deleting F widens it to rows that always matched. A still shows 2 failed rows, and nothing in it says whether they've been dealt with.
3. **An undo can take back a later edit's value.** Edits A and B both set `status` to `'closed'`, and are accepted in turn. Undoing A reopens the tickets with no warning, and B still counts them as written. Only values are compared, as rule 11 says.
4. **A full server can refuse the step that would free it.** With `STET_MEMORY=1G`, after about 600 pending edits of 20,000 rows and then more records, both accepting and rejecting got 507, and a pending edit can't be deleted. README.md names this. There's no quota, so one analyst can do it in about a minute. In a second run, a full server took 37 s to restart, and kept every edit.
5. **Anyone can join under a name that looks like a member's.** `rоot`, with a Cyrillic о, and `ｒoot` both joined beside `root`. An admin has little but the name to go by when giving a role.
6. **Two kinds of retry get 409 in place of their first reply.** A PATCH that fills 100 text fields, and whose reply is 1.1 MB, gets `already_done` when it's retried. A reply of 1.0 MB is sent again. A manager who submits an edit, is made an analyst, and retries gets `role_lowered`. Both refusals are safe and say why, so I don't count them as bugs. But README.md promised the first reply "whatever has changed since".
