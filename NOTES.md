# Notes

## Rules that must always hold
1. What's written is exactly what the preview showed, and nothing else in the record changes.
2. Nobody's change is overwritten or ignored: a row is set aside if a field that its filter or formulas read, or that's being written, has changed since the preview.
3. A row is set aside for no other reason.
4. Every assignment reads the values from before the edit.
5. The selection is frozen: a preview never changes, and no record outside it is written.
6. Only a manager accepts an edit, and it's applied once, all together or not at all.
7. A field only ever holds a value of its type, or a blank.
8. Submitting, refreshing, rejecting or deleting an edit changes no record, and nor does asking for its undo. Previewing its failed rows changes no record either, and none of its rows.
9. An edit and all the fresh previews that come from it, of set-aside rows or of failed ones, write each record at most once between them, whatever is refreshed, rejected or deleted, in any order or at the same moment.
10. No rejection, by anyone, takes away the chance to preview set-aside or failed rows again.
11. An undo puts back exactly the values that the edit replaced, only in records that still hold all that it wrote, and changes nothing else. It's an edit too, so rules 1, 5 and 6 hold for it.
12. Each row that an edit wrote is undone at most once, whatever is rejected, deleted or sent at the same moment.
13. A fresh preview of failed rows has only records that failed in the earlier edit, and each is worked out from its values as they are now.
14. Only an admin changes a role, and there's always an admin left, whatever is sent at the same moment.
15. Rows that can't be undone never stop the others from being put back, and are never written.
16. Each of a stored edit's fresh previews that's pending or was accepted can be found from that edit.

## Other rules
- A value that was changed and then changed back counts as unchanged.
- A manager may accept their own edit.
- Analysts and managers change single records with no approval.
- A fresh preview isn't automatic. Someone asks for it, and it's a new edit that a manager has to accept too.
- A fresh preview that's too large for one edit gets 422, saves nothing, and may be tried again.
- An edit can be refreshed again each time its fresh preview is rejected, even once that one is deleted. While one is pending, and for good once it's accepted, a refresh gets 409 `already_refreshed`. Rows that a fresh preview sets aside are refreshed from it, by the same rules.
- An accepted edit's failed rows get a fresh preview of their own, by the same rules, and whatever has been done about its set-aside rows. That's refused with 409 and the first of `is_undo`, `nothing_failed` and `already_refreshed` that applies. Rows that fail in any fresh preview are previewed again from it, once it's accepted.
- A second `refresh-failed` of an edit gets 409 `already_refreshed` while the first is pending, and for good once that's accepted. A failed row that the accepted one left out, since it didn't match at the time, then needs a new edit.
- An edit's `refreshed_as` names the fresh preview of its set-aside rows that's pending or was accepted, even if that's deleted, and is otherwise null. Its `failed_refreshed_as` does the same for its failed rows. Every fresh preview keeps its `refresh_of`.
- If a fresh preview was deleted by a release that allowed only one, nothing shows how it was decided. It counts as accepted.
- Deleting an edit gives up its set-aside and failed rows, and the chance to undo it. A pending fresh preview or undo can still be accepted or rejected, but there's no other after it.
- A fresh preview runs the filter again on the set-aside rows alone, or on the failed rows alone, and leaves out those that are deleted or no longer match. It's saved even if that leaves none. The earlier edit's rows stay `set_aside` or `failed`.
- Only the fields that an edit wrote matter to its undo, and not those that its filter or formulas read. An undo with only failed rows is still saved.
- An undo's failed row has no `formula` in its problem, and its `seen` is empty if the record was deleted. If the changed values would take the undo past 32 MiB, every failed row's `seen` is empty, and each keeps its problem's code. `undo_of` is left out of an edit that isn't an undo, as `refresh_of` is.
- A row stays `undone` for good, even once the undo is deleted, and its edit stays `accepted`.
- An edit can be undone again each time its undo is decided, either way, for the rows that are still `written`.
- An undo is refused with 409 and the first of `is_undo`, `undo_pending` and `nothing_to_undo` that applies. Refreshing an undo gets `is_undo`, whatever its status.
- An accepted fresh preview is undone by itself, and not along with the edit that it came from. Undone rows are never refreshed, and set-aside and failed rows still can be.
- An edit that fitted the size limits can be undone in one go, however much it made its own records grow. Asking is never refused for the undo's size. Accepting gets 413 if other changes since the edit's preview have made the records grow so much that it would write over 64 MiB.
- `today()` is the date in UTC when the preview is made, so a fresh preview has its own.
- A row is set aside if a field that it writes has changed, even to the value that it would have written.
- A row whose filter has no result is listed as failed, and not silently left out. Failed rows don't stop the others from being accepted.
- An edit that selects nothing is still saved.
- An edit, pending or not, is kept until a manager deletes it. There's no expiry and no quota.
- An operation on constants that has no result, such as `1 / 0`, is refused when it's submitted, even in a branch that's never taken.
- Texts are compared by code point, so case matters, and `length` counts code points. An empty text isn't a blank.
- Days and months have to be whole numbers. `add_months` moves a day that the new month lacks to that month's last day.
- A number with more than 4 places is refused as input, and never rounded.
- Tables and fields are named by up to 64 of a-z, 0-9 and _, with no digit first and no keyword. A table can't be altered or dropped.
- If an edit's records grow so much after its preview that accepting would write over 64 MiB, that gets 413 and writes nothing. Reject it, and submit smaller edits. If it's a fresh preview, ask the earlier edit for another once the records are smaller.
- A preview has the server's usual 30 seconds, which only very long formulas over a large table can use up. It then gets 503, and saves nothing.
- An admin who sets their own role gets 403 `outranked`, even if it's the role that they have.
- A change of password whose old password is wrong and whose new one is refused gets the 400. A new password may be the same as the old, which still ends the earlier tokens.
- Only joining is limited to printable ASCII names. `ADMIN_NAME` isn't.
