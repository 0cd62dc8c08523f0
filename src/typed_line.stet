// What kind of line has been typed.
import ./top_lines { shift_prefix, title_prefix }

const blanks = ascii_set(" \t")
const name_ends = ascii_set("| \t")

// A title and a shift have what follows their prefixes, and a row has all that follows its indent.
pub type Kind = blank | title([u8]) | shift([u8]) | comment | row([u8])

// `column` is where its indent ends.
pub data Line { bytes: [u8], column: Size, kind: Kind }

pub inline fn Line.new(bytes: [u8]) -> Line {
  text = bytes.trim_start()
  Line { bytes, column: bytes.size - text.size + 1, kind: kind_of(text) }
}

inline fn kind_of(text: [u8]) -> Kind {
  if text.is_empty() { return :blank }
  if text.strip_prefix(title_prefix) is some(title) { return :title(title) }
  if text.strip_prefix(shift_prefix) is some(value) { return :shift(value.trim_chars(blanks)) }
  if text.starts_with("#") { :comment } else { :row(text) }
}

// Returns what should be a row's note.
pub inline fn name_in(row: [u8]) -> [u8] { row[..row.find_in_or_end(name_ends)] }
