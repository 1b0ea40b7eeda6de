// A table's fields, and the records that hold a value for each of them.
import ./value { Kind, Value }

pub const max_fields = 100

pub const name_characters = ascii_set("abcdefghijklmnopqrstuvwxyz0123456789_")

// A formula couldn't name a field that was called one of these.
const keywords: List<Text> = ["and", "or", "not", "true", "false", "blank"]

pub type Name = Text
  where is_name(it),
    "must be 1 to 64 of a-z, 0-9 and _, not start with a digit, and not be a keyword"

fn is_name(text: Str) -> Bool {
  first = text.get(0) else return false
  text.size <= 64
    and not first.is_digit()
    and text.bytes.all(byte => name_characters.has(byte))
    and not keywords.has(text)
}

pub data Field { name: Text, kind: Kind }

pub data Schema { fields: List<Field> }

// The position of a field in its schema, and of its value in a record.
pub type Column = Size

pub data Record { values: List<Value> }

pub data Cell { column: Column, value: Value }

pub fn Schema.column(self, name: Str) -> Column? { @fields.find_where(field => field.name == name) }

pub fn Schema.blank_record(self) -> Record { Record { values: @fields.map(_ => Value.blank) } }

pub fn Schema.allows(self, record: Record) -> Bool {
  record.values.size == @fields.size
    and every column, field in @fields { record.values[column].fits(field.kind) }
}

pub fn Record.cells(self, columns: [Column]) -> List<Cell> {
  columns.map(column => Cell { column, value: @values[column] })
}

pub fn Record.with_cells(self, cells: [Cell]) -> Record {
  claim result.values.size == @values.size
  claim every column in 0..@values.size {
    result.values[column] == @values[column] or any cell in cells {
      cell.column == column and cell.value == result.values[column]
    }
  }

  claim every i in 0..cells.size {
    result.values.get(cells[i].column) == cells[i].value
      or any later in i + 1..cells.size { cells[later].column == cells[i].column }
  }

  var values = copy @values
  for cell in cells { values[cell.column] = cell.value }

  Record { values }
}

expect is_name("due_date2") and is_name("a".repeat(64))
expect not is_name(each("", "2nd", "Due", "due date", "not", "a".repeat(65)))
