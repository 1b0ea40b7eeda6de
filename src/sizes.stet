// Estimates how many bytes an edit takes. Each estimate is a little over what the store writes.
import ./plan { Preview }
import ./schema { Cell, Record }
import ./value { Value }

// This is half of what one change to the store may write, which leaves room for records to grow
// between an edit's preview and its accept.
pub const max_edit_bytes = 32 << 20

pub fn of_record(record: Record) -> Int { record.values.sum(value => of_value(value)) }

pub fn of_preview(preview: Preview) -> Int {
  256 + match preview {
    :ready(plan) => of_cells(plan.seen)
      + 8 * plan.filter_reads.size
      + plan.writes.sum(write => 16 + of_value(write.value) + 8 * write.reads.size)
    :failed(failure) => of_cells(failure.seen)
    :blocked(:changed_since(cells)) => of_cells(cells)
    :blocked(:record_deleted) => 0
  }
}

pub fn of_cells(cells: [Cell]) -> Int { cells.sum(cell => 8 + of_value(cell.value)) }

fn of_value(value: Value) -> Int {
  if value is :text(text) { 16 + text.size } else { 16 }
}
