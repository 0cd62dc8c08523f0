// What kind of line has been typed, and whether an editor may show it as more than one.
import ./top_lines { shift_prefix, title_prefix }

const blanks = ascii_set(" \t")
const name_ends = ascii_set("| \t")

// A title and a shift have what follows their prefixes, and a row has all that follows its indent.
pub type Kind = blank | title([u8]) | shift([u8]) | comment | row([u8])

// `column` is where its indent ends.
pub data Line { bytes: [u8], column: Size, kind: Kind }

pub inline fn Line.new(bytes: [u8]) -> Line {
  text = bytes.trim_start()
  Line { bytes, column: bytes.size - text.size + 1, kind: kind_of(text) }
}

inline fn kind_of(text: [u8]) -> Kind {
  if text.is_empty() { return :blank }
  if text.strip_prefix(title_prefix) is some(title) { return :title(title) }
  if text.strip_prefix(shift_prefix) is some(value) { return :shift(value.trim_chars(blanks)) }
  if text.starts_with("#") { :comment } else { :row(text) }
}

// A break is a byte where an editor may start a new line, and so show rows or staves that weren't
// read as such. A carriage return is one anywhere, and a form feed in the indent of a row or a
// comment. Returns the offset of the first, which is the only one that's reported.
pub inline fn Line.first_break(self) -> Size? {
  match @kind {
    :blank | :title(_) | :shift(_) => @bytes.find('\r')
    :comment => @break_in_indent() else @bytes.find('\r')
    :row(_) => @break_in_indent()  // One after that is refused as part of the note or beats.
  }
}

inline fn Line.break_in_indent(self) -> Size? {
  @bytes[..@column - 1].find_where(byte => byte is '\r' | '\u{c}')
}

// Returns what should be a row's note.
pub inline fn name_in(row: [u8]) -> [u8] { row[..row.find_in_or_end(name_ends)] }
