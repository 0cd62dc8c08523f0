// Cuts input that comes in pieces into whole lines, for a reader of either format.
import ./pages { Page }
import ./problem { Rejected }

pub trait LineReader {
  // Reads lines that each end with a line feed, except perhaps the last of the input.
  add_lines(edit self, text: [u8]) fails Rejected
  finish(take self) -> List<Page> fails Rejected
}

const byte_order_mark = "\u{feff}"

pub type Splitter<R> { reader: R, part_line: List<u8> = [], is_at_start: Bool = true }

pub fn Splitter.new<R: LineReader>(take reader: R) -> Splitter<R> { Splitter { reader } }

pub fn Splitter.add<R: LineReader>(edit self, piece: [u8]) {
  first_end = piece.find('\n') else return @part_line.extend(piece)
  @part_line.extend(piece[..=first_end])
  @end_line()
  last_end = piece.find_last('\n') else first_end
  @reader.add_lines(piece[first_end + 1..=last_end])
  @part_line.extend(piece[last_end + 1..])
}

pub fn Splitter.finish<R: LineReader>(take self) -> List<Page> {
  var last = self
  last.end_line()
  (take last.reader).finish()
}

fn Splitter.end_line<R: LineReader>(edit self) {
  has_mark = @is_at_start and @part_line.starts_with(byte_order_mark)
  @reader.add_lines(@part_line[if has_mark { byte_order_mark.size } else { 0 }..])
  @part_line.clear()
  @is_at_start = false
}

// Returns the line that begins at `at`, without its LF or CR LF, and moves `at` past it.
pub inline fn next_line(text: [u8], edit at: Size) -> [u8] {
  from text

  rest = text[at..]
  end = rest.find_or_end('\n')
  if end == rest.size {
    at = text.size
    return rest
  }

  at += end + 1
  if end > 0 and rest[end - 1] == '\r' { rest[..end - 1] } else { rest[..end] }
}
