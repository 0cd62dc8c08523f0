// Reads printed strips, a line at a time. It stops at the first line that differs from what would
// have been printed, so that a damaged strip isn't taken for another tune.
import ./buffer { Buffer }
import ./grid { Strip, max_beats }
import ./lines { LineReader, Tunes }
import ./pages { Book }
import ./paper
import ./problem { Problem, Reason, Rejected }
import ./songbook { title_prefix }

// The part of a strip that the next line should be.
type Part = title | heading(Size) | beat_or_edge | tally

pub type Reader {
  book: Book = Book(),
  line: Size = 0,
  next: Part = :title,
  beats: Size = 0,               // In the latest tune.
  strip: Strip = Strip(),        // Its beats that aren't in the book yet.
  reprinted: Buffer = Buffer(),  // The latest line, as it should be.
}

pub Reader is LineReader {
  fn new() -> Reader { Reader {} }

  fn add_lines(edit self, text: [u8]) fails Rejected {
    var at: Size = 0
    while at < text.size {
      if @next == :heading(0) and text[at..].starts_with(paper.heading_text) {
        at += paper.heading_text.size
        @line += paper.heading.size
        @next = :beat_or_edge
      }

      if @next is :beat_or_edge { at = @add_printed_beats(text, at) }
      if at < text.size { @add_line(lines.next_line(text, edit at)) }
    }
  }

  fn finish(take self) -> Tunes fails Rejected {
    if @next is not :title { fail rejection(@line, 1, :unfinished_strip) }
    if @book.is_empty() { fail rejection(1, 1, :no_tunes) }
    Tunes { lines: @line, pages: (take @book).finish() }
  }

  // A blank line is only accepted between strips.
  fn whole_tunes_in(piece: [u8]) -> (Size, Size)? {
    blank = if piece[..piece.find_or_end('\n')].ends_with("\r") { "\n\r\n" } else { "\n\n" }
    start = (try piece.find_bytes(blank)) + blank.size
    (start, start + (try piece[start..].find_last_bytes(blank)) + blank.size)
  }

  fn add_tunes(edit self, take tunes: Tunes) {
    @line += tunes.lines
    @book.append(take tunes.pages)
  }
}

// Returns where the first line is that has to be read by itself.
simd fn Reader.add_printed_beats(edit self, text: [u8], start: Size) -> Size {
  proved require start <= text.size

  var at = start
  loop {
    count = paper.read_beats(text, edit at, @beats, edit @strip)
    @line += count
    @beats += count
    if @beats - @book.beats < max_beats { return at }
    @end_stave()
  }
}

fn Reader.add_line(edit self, line: [u8]) fails Rejected {
  @line += 1
  match @next {
    :title => if not line.is_empty() { @start_tune(line) }
    :heading(at) => {
      @check(line, paper.heading[at])
      @next = if at + 1 < paper.heading.size { :heading(at + 1) } else { :beat_or_edge }
    }
    :beat_or_edge => if line.starts_with("+") and @beats > 0 {
      @check(line, paper.last_edge)
      if @beats > @book.beats { @end_stave() }
      @next = :tally
    } else {
      @add_beat(line)
    }
    :tally => {
      @reprinted.clear()
      paper.add_tally(edit @reprinted, @book.beats, @book.holes)
      @check_reprinted(line)
      @next = :title
    }
  }
}

fn Reader.start_tune(edit self, line: [u8]) {
  typed_title =
    line.strip_prefix(title_prefix) else fail rejection(@line, 1, :damaged_strip(title_prefix))
  title = songbook.parse_title(typed_title) else fail rejection(@line, 1, :bad_title)
  @book.start_tune(title)
  @beats = 0
  @next = :heading(0)
}

fn Reader.add_beat(edit self, line: [u8]) {
  holes = paper.holes_in(line)
  @reprinted.clear()
  paper.add_beat(edit @reprinted, holes, @beats + 1)
  @check_reprinted(line)

  @strip.set(@beats % max_beats / 8, @beats % 8, holes)
  @beats += 1
  if @beats - @book.beats == max_beats { @end_stave() }
}

// Transposes the latest beats back into their melody.
simd fn Reader.end_stave(edit self) { @book.add_stave(@strip.to_stave(@beats - @book.beats)) }

// Compares a line with the reprinted one, apart from its line feed.
fn Reader.check_reprinted(self, line: [u8]) {
  @check(line, @reprinted.written()[..@reprinted.size - 1])
}

fn Reader.check(self, line: [u8], expected: [u8]) {
  if line != expected {
    column = line.common_prefix(expected).size + 1
    fail rejection(@line, column, :damaged_strip(expected.utf8_lossy()))
  }
}

fn rejection(line: Size, column: Size, take reason: Reason) -> Rejected {
  Rejected { problems: [Problem { line, column, reason }] }
}
