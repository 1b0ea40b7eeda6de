# Notes

## Open questions about the spec
- **Is a value that was changed, and then changed back, "changed"?** Taken as no. Values are compared, not their histories, since the preview is then still right.
- **May a manager accept an edit that they submitted?** Taken as yes, since the spec asks for no second person. The edit shows who submitted it and who decided.
- **Who changes single records?** Taken as any analyst or manager, with no approval. Only mass edits wait for a manager.
- **Is the fresh preview automatic?** Taken as no. Someone asks for it, and it's a new edit that a manager has to accept too.

## Rules that must always hold
1. What's written is exactly what the preview showed, and nothing else in the record changes.
2. Nobody's change is overwritten or ignored: a row is set aside if a field that its filter or formulas read, or that's being written, has changed since the preview.
3. A row is set aside for no other reason.
4. Every assignment reads the values from before the edit.
5. The selection is frozen: a preview never changes, and no record outside it is written.
6. Only a manager accepts an edit, and it's applied once, all together or not at all.
7. A field only ever holds a value of its type, or a blank.
