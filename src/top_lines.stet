// The lines at the top of a tune: its title and its shift. Typed tunes and printed strips both have
// them.
import ./box { Shift }

pub const title_prefix = "tune:"
pub const shift_prefix = "shift:"
pub const untitled = "Untitled"

const printable_ascii = ascii_set_where(char => char is ' '..='~')

// Where the first character or byte is that couldn't be printed safely.
pub data BadTitle { offset: Size }

pub fn parse_title(typed: [u8]) -> [u8] {
  claim if succeeds { not result.has('\n') }

  title = typed.trim()
  indent = typed.size - typed.trim_start().size
  var at = title.skip(0, printable_ascii)
  while at < title.size {
    invariant not title[..at].has('\n')

    (char, size) = title.decode_char(at) else fail BadTitle { offset: indent + at }
    if char.is_unsafe_to_print() and not is_direction_mark(char) {
      fail BadTitle { offset: indent + at }
    }

    at += size
  }

  if title.is_empty() { untitled.bytes } else { title }
}

// Text that's pasted in Hebrew or Arabic often has these, unseen.
fn is_direction_mark(char: Char) -> Bool { char is '\u{200e}' | '\u{200f}' | '\u{61c}' }

pub fn parse_shift(typed: [u8]) -> Shift? { Shift.of(try typed.to_int()) }
