// The shape of a table: its fields, and their types.
import ./value { Kind }

pub const max_fields = 100

pub const name_characters = ascii_set("abcdefghijklmnopqrstuvwxyz0123456789_")

// A formula couldn't name a field that was called one of these.
const keywords: List<Text> = ["and", "or", "not", "true", "false", "blank"]

pub type Name = Text
  where is_name(it),
    "must be 1 to 64 of a-z, 0-9 and _, not start with a digit, and not be a keyword"

fn is_name(text: Str) -> Bool {
  first = text.get(0) else return false
  text.size <= 64
    and not first.is_digit()
    and text.bytes.all(byte => name_characters.has(byte))
    and not keywords.has(text)
}

pub data Field { name: Text, kind: Kind }

pub data Schema { fields: List<Field> }

expect is_name("due_date2") and is_name("a".repeat(64))
expect not is_name(each("", "2nd", "Due", "due date", "not", "a".repeat(65)))
