# Reviews

## 2027-01-06, at 8f30f0d
No bug found.

### What I tried
All of it went through the built server.
- About 75 formulas at the edges of numbers, dates, Unicode, blanks, nesting and length. Odd JSON, repeated keys and odd page cursors.
- 120 random histories of 120 steps, against a model of my own. They change and delete records, and submit, accept, reject, refresh (both kinds), undo and delete edits. The values, statuses, counts and 409 codes all agreed.
- The routes for members, tables, records and edits, as a stranger, a guest and an analyst who isn't the author. Retries after a new login, a change of role and a restart.
- Eight callers at once who refresh, reject, accept and delete, for 25 rounds. Each record was written once. Ten kills around an accept of 20,000 rows each left all of it or none. Both older releases' data opened, and its edits could be undone.
- The largest batches, records, pages, edits and undos, 16 large previews at once, a preview that uses up its 30 seconds, and a full server of 1 GB.

### For the owner to decide
I saw each of these. They look deliberate, or come from the server library, but could hurt a user. The worst come first.

1. **Failed rows can be too large to preview again, and can't be split.** 20,000 records have a blank `p` and a `body` of 1,000 bytes. An edit with the filter `p > 1` sets `body` to `upper(body)`, and is accepted with all its rows failed. Once every `p` is 2, `refresh-failed` gets 422 at 9,915 rows. Unless the records shrink, the analyst needs new edits, and in general no filter can pick just the failed rows. Should they be previewed in parts?
2. **A failed row gets just one more chance.** Two tickets fail in edit A. One is closed, so A's fresh preview F leaves it out, and the other fails again. F is accepted and deleted. The first is reopened, and both get a priority. Neither was ever written, but A's `refresh-failed` gets 409 `already_refreshed`. This is the open question in NOTES.md, and deleting F widens it to rows that always matched. A still shows 2 failed rows, and nothing in it says whether they've been dealt with.
3. **An undo can take back a later edit's value.** Edits A and B both set `status` to `'closed'`, and are accepted in turn. Undoing A reopens the tickets with no warning, and B still counts them as written. Only values are compared, as rule 11 says.
4. **A full server can refuse the step that would free it.** With `STET_MEMORY=1G`, after about 600 pending edits of 20,000 rows and then more records, both accepting and rejecting got 507, and a pending edit can't be deleted. README.md names this. There's no quota, so one analyst can do it in about a minute. In a second run, a full server took 37 s to restart, and kept every edit.
5. **Anyone can join under a name that looks like a member's.** `rоot`, with a Cyrillic о, and `ｒoot` both joined beside `root`. An admin has little but the name to go by when giving a role.
6. **Two kinds of retry get 409 in place of their first reply.** A PATCH that fills 100 text fields, and whose reply is 1.1 MB, gets `already_done` when it's retried. A reply of 1.0 MB is sent again. A manager who submits an edit, is made an analyst, and retries gets `role_lowered`. Both refusals are safe and say why, so I don't count them as bugs. But README.md promised the first reply "whatever has changed since".

## 2027-01-06, second review, at ea87049
No bug found.

### What I tried
I looked where the first review didn't, and all of it went through the built server.
- 5,000 random formulas on 100 records, against a model of my own. They had only the parentheses that precedence needs, fields with names like `order`, `if` and `today`, and texts that look like operators or comments. The server refused 63, for a constant with no result. For the rest, the values, reads and problems all agreed.
- Twelve copies of a request at once under one `Idempotency-Key`, for each route that changes an edit: 400 rounds with 4 records, and 12 with 20,000. The copies always got the same reply.
- Demoting or logging out a manager while their PATCH, submit, accept or reject was half sent. Each was refused. Starting with `ADMIN_NAME` set to a guest's name didn't promote the guest.
- Each data file cut short, emptied, removed or with a bit flipped. The server either kept everything or refused to start. Also data behind a link, a second server on the same data, the folder replaced or removed while in use, and a disk write that fails during an accept. None reported a write that it hadn't saved.
- 300 MB of data files from a build of the first release (ad92466), which was then killed. They opened unchanged, a retry got its old reply, and both kinds of fresh preview worked. Two older builds then refused the data, and left it whole.
- Edits at the size limit that set 5 to 100 fields, or read up to 100 fields in each formula, or whose records are all newlines, NULs or emoji. Each was accepted and undone. Also a table of a million records, searches that nearly match, and large accepts while 24 other callers preview and write.

### For the owner to decide
I saw each of these. NOTES.md allows them, or they come from the server library, but they could hurt a user. The worst come first, and the numbers go on from the first review's.

7. **An admin's access can never be taken away, and no password can be changed.** `root` makes `ann` an admin. Making her a guest again gets 403 `outranked`, even from a new admin who's added by `ADMIN_NAME`. No route removes a member or changes a password. After a restart with a new `ADMIN_PASSWORD`, root's old password still works and the new one gets 401. So an admin who leaves, or whose password leaks, can read and change everything for good. NOTES.md gives only the rule about roles.
8. **Undoing a mistaken edit can leave part of the mistake.** Edit A writes one ticket, sets a second aside, and fails on a third. Its refresh is accepted, and the fresh preview of its failed row is pending. Undoing A puts back only the first ticket, and the pending fresh preview can still be accepted afterward, which writes the third. No field of A or its undo names that fresh preview, so the analyst has to search `GET /edits` for `refresh_of`.
9. **Deleting an edit gives up its unfinished rows with no warning.** A sets a row aside, and its refresh G is pending. Deleting A gets 204. G is then rejected, and the row can't be previewed again: A gets 404, and G gets 409 `nothing_set_aside`. A's undo is gone too. Deleting is the only way to free an edit's memory, so managers will do it routinely.
10. **An analyst can make a mass change with no manager.** One overwrote a field in 2,800 records in about 4 seconds, by a PATCH for each. There's no preview or undo for those, and no route shows who made them.
11. **Rows that can't be undone can block the undo of all the others.** An edit sets a text to `'b'` in 20,000 records, and 2,800 of those texts are later changed to 10,000 bytes. Asking for the undo gets 422, so the 17,200 untouched records can't be put back until the others shrink or are deleted. Should an undo's failed rows count toward its size?

## 2027-01-06, the owner's decisions
Findings 5, 7, 8 and 11 have been dealt with, and README.md says what holds now. The others (1, 2, 3, 4, 6, 9 and 10) need no change to the program. The question that was open in NOTES.md is now one of its rules.
