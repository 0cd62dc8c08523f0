// Cuts input that comes in pieces into whole lines, for a reader of either format.
import ./pages { Page }
import ./problem { Rejected }

// Whole tunes with no mistakes, and the number of lines that they took.
pub data Tunes { pages: List<Page>, lines: Size }

pub trait LineReader: Owned + Copy {
  // Reads lines that each end with a line feed, except perhaps the last of the input.
  add_lines(edit self, text: [u8]) fails Rejected
  finish(take self) -> Tunes fails Rejected

  // Returns where some lines of `piece` start and end that a new reader would read just as one that
  // had accepted everything before them. A line feed comes before them.
  whole_tunes_in(piece: [u8]) -> (Size, Size)?

  // Goes on as if it had read those lines itself.
  add_tunes(edit self, take tunes: Tunes)
}

const byte_order_mark = "\u{feff}"

pub type Splitter<R> { reader: R, waiting: List<u8> = [] }

pub fn Splitter.new<R: LineReader>(take reader: R) -> Splitter<R> { Splitter { reader } }

pub fn Splitter.add<R: LineReader>(edit self, piece: [u8]) {
  first_end = piece.find('\n') else return @waiting.extend(piece)
  @waiting.extend(piece[..=first_end])
  @read_waiting()
  last_end = piece.find_last('\n') else first_end
  @reader.add_lines(piece[first_end + 1..=last_end])
  @waiting.extend(piece[last_end + 1..])
}

// Adds a piece whose middle has been read. The tail waits for the rest of its tune, since a stave
// that's cut in two would be read slowly.
pub fn Splitter.add_around<R: LineReader>(edit self, head: [u8], take middle: Tunes, tail: [u8]) {
  @waiting.extend(head)
  @read_waiting()
  @reader.add_tunes(middle)
  @waiting.extend(tail)
}

pub fn Splitter.finish<R: LineReader>(take self) -> List<Page> {
  var last = self
  last.read_waiting()
  (take last.reader).finish().pages
}

fn Splitter.read_waiting<R: LineReader>(edit self) {
  @reader.add_lines(@waiting)
  @waiting.clear()
}

pub fn read_tunes<R: LineReader>(take reader: R, text: [u8]) -> Tunes {
  reader.add_lines(text)
  reader.finish()
}

// Returns the line that begins at `at`, without the byte-order marks at its start or its LF or
// CR LF, and moves `at` past it. Marks that end the input aren't a line, and so don't move a
// report.
pub inline fn next_line(text: [u8], edit at: Size) -> [u8]? {
  from text

  while text[at..].starts_with(byte_order_mark) { at += byte_order_mark.size }
  rest = text[at..]
  if rest.is_empty() { return none }
  end = rest.find_or_end('\n')
  if end == rest.size {
    at = text.size
    return rest
  }

  at += end + 1
  if end > 0 and rest[end - 1] == '\r' { rest[..end - 1] } else { rest[..end] }
}
