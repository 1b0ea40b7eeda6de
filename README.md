# Mass edits by formula

An HTTP service that applies formulas to a frozen selection of records, and notices when someone changes a value that the preview relied on.
