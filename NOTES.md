# Notes

## Rules that must always hold
1. What's written is exactly what the preview showed, and nothing else in the record changes.
2. Nobody's change is overwritten or ignored. A row is set aside if a field that its filter or formulas read, or that's being written, has changed since the preview, and for no other reason.
3. Every assignment reads the values from before the edit.
4. The selection is frozen: a preview never changes, and no record outside it is written.
5. Only a manager accepts an edit, and it's applied once, all together or not at all. No other step of an edit changes a record.
6. A field only ever holds a value of its type, or a blank.
7. An edit and all the fresh previews that come from it write each record at most once between them, whatever is refreshed, rejected or deleted, in any order or at the same moment.
8. A fresh preview of failed rows has only records that failed in the earlier edit, and changes none of that edit's rows. Each is worked out from its values as they are now.
9. No rejection, by anyone, takes away the chance to preview set-aside or failed rows again.
10. Each of a stored edit's fresh previews that's pending or was accepted can be found from that edit.
11. An undo puts back exactly the values that the edit replaced, only in records that still hold all that it wrote, and changes nothing else. The rows that can't be undone never stop the others. It's an edit too, so rules 1, 4 and 5 hold for it.
12. Each row that an edit wrote is undone at most once, whatever is rejected, deleted or sent at the same moment.
13. Only an admin changes a role, and there's always an admin left, whatever is sent at the same moment.

## Other rules
- A value that was changed and then changed back counts as unchanged. A field that a row writes counts as changed even if it now has the value that the row would have written.
- A manager may accept their own edit.
- An edit is saved even if it selects nothing. So is a fresh preview that has no rows left, and an undo that has only failed ones.
- Only a rejection allows a second fresh preview of the same kind, and it still does once the rejected one is deleted. So a row that an accepted one left out, since it didn't match at the time, needs a new edit. One that was deleted by a release that allowed no second counts as accepted, since nothing shows how it was decided.
- A row stays `undone` even once its undo is deleted, and is never refreshed. Its edit stays `accepted`, and that edit's set-aside and failed rows can still get fresh previews.
- An undo's failed row has no `formula` in its problem, and its `seen` is empty if the record was deleted. `undo_of` and `refresh_of` are left out of an edit that has none.
- `today()` is the date in UTC when the preview is made, so a fresh preview has its own.
- An operation on constants that has no result, such as `1 / 0`, is refused when it's submitted, even in a branch that's never taken.
- Texts are compared by code point, so case matters, and `length` counts code points. An empty text isn't a blank.
- Days and months have to be whole numbers. `add_months` moves a day that the new month lacks to that month's last day.
- A number with more than 4 places is refused as input, and never rounded.
- Tables and fields are named by up to 64 of a-z, 0-9 and _, with no digit first and no keyword. A table can't be altered or dropped.
- An admin who sets their own role gets 403 `outranked`, even if it's the role that they have.
- A change of password whose old password is wrong and whose new one is refused gets the 400. A new password may be the same as the old, which still ends the earlier tokens.
- Only joining is limited to printable ASCII names. `ADMIN_NAME` isn't.
