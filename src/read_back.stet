// Reads printed strips, a line at a time. It stops at the first line that differs from what would
// have been printed, so that a damaged strip isn't taken for another tune.
import ./appearance { beat_lines, segment_chords, strip_chords }
import ./box { Shift }
import ./buffer { Buffer }
import ./grid { Beats, Strip, max_beats }
import ./lines { LineReader, Tunes }
import ./pages { Book, Stored }
import ./paper
import ./problem { Problem, Reason, Rejected }
import ./top_lines { shift_prefix, title_prefix }

// The part of a strip that the next line should be.
type Part = title | heading(Size) | beat_or_edge | tally

pub type Reader {
  book: Book = Book(),
  line: Size = 0,
  next: Part = :title,
  beats: Size = 0,               // In the latest tune.
  strip: Strip = Strip(),        // Its beats that aren't in the book yet.
  reprinted: Buffer = Buffer(),  // The latest line, as it should be.
}
  claim @next is :title or @book.is_in_tune
  claim if @next is :heading(_) | :beat_or_edge {
    @book.beats % max_beats == 0 and @book.beats <= @beats < @book.beats + max_beats
  }

// The lines that would be printed for all the beats that have been read.
spec fn Reader.lines_of_beats(self) -> [u8] {
  if @next is :title | :tally { stored_lines(@book) } else { all_lines(@book, @strip, @beats) }
}

spec fn stored_lines(book: Book) -> [u8] { book.stored().flat_map(stored => lines_of(stored)) }

spec fn lines_of(stored: Stored) -> [u8] {
  if stored.content is :segment(segment) {
    beat_lines(segment_chords(segment), stored.beats_before)
  } else {
    []
  }
}

spec fn all_lines(book: Book, strip: Strip, beats: Int) -> [u8] {
  stored_lines(book) + beat_lines(strip_chords(strip, 0, beats - book.beats), book.beats)
}

pub fn Reader.new() -> Reader { Reader {} }

pub Reader is LineReader {
  fn add_lines(edit self, text: [u8]) fails Rejected {
    var at: Size = 0
    while at < text.size {
      if @next == :heading(0) and text[at..].starts_with(paper.heading_text) {
        at += paper.heading_text.size
        @line += paper.heading.size
        @next = :beat_or_edge
      }

      if @next is :beat_or_edge { at = @add_printed_beats(text, at) }
      if lines.next_line(text, edit at) is some(line) { @add_line(line) }
    }
  }

  fn finish(take self) -> Tunes fails Rejected {
    // The end of the input loses no beat.
    claim if succeeds {
      pages.stored_in(result.pages).flat_map(stored => lines_of(stored)) == @lines_of_beats()
    }

    if @next is not :title { fail rejection(@line, 1, :unfinished_strip) }
    if @book.is_empty() { fail rejection(1, 1, :no_tunes) }
    Tunes { lines: @line, pages: (take @book).finish() }
  }

  // A blank line is only accepted between strips.
  fn whole_tunes_in(piece: [u8]) -> (Size, Size)? {
    blank = if piece[..piece.find_or_end('\n')].ends_with("\r") { "\n\r\n" } else { "\n\n" }
    start = (try piece.find_bytes(blank)) + blank.size
    (start, start + (try piece[start..].find_last_bytes(blank)) + blank.size)
  }

  fn add_tunes(edit self, take tunes: Tunes) {
    if @next is not :title { panic("whole tunes only come after a blank line") }
    @line += tunes.lines
    @book.append(take tunes.pages)
  }
}

// Returns where the first line is that has to be read by itself.
simd fn Reader.add_printed_beats(edit self, text: [u8], start: Size) -> Size {
  proved require start <= text.size and @next is :beat_or_edge

  // The beats that are added would be printed as exactly the lines that are passed over.
  claim start <= result <= text.size
    and @lines_of_beats() == (old self).lines_of_beats() + text[start..result]

  var at = start
  loop {
    invariant @book.beats % max_beats == 0 and @book.beats <= @beats < @book.beats + max_beats
    invariant all_lines(@book, @strip, @beats) == (old self).lines_of_beats() + text[start..at]

    spec (from, was) = (at, @strip)
    count = paper.read_beats(text, edit at, @beats, edit @strip)
    proof more_lines(was, @strip, @beats - @book.beats, count, @book.beats)
    @line += count
    @beats += count
    if @beats - @book.beats < max_beats { return at }
    store_segment(edit @book, @strip, max_beats)
  }
}

proof fn more_lines(was: Strip, strip: Strip, first: Int, count: Int, beats_before: Int) {
  require 0 <= first, 0 <= count
  require every beat in 0..first {
    appearance.strip_chord(strip, beat) == appearance.strip_chord(was, beat)
  }

  claim beat_lines(strip_chords(strip, 0, first + count), beats_before)
    == beat_lines(strip_chords(was, 0, first), beats_before)
      + beat_lines(strip_chords(strip, first, first + count), beats_before + first)

  if count == 0 {
    prove strip_chords(strip, 0, first) == strip_chords(was, 0, first)
  } else {
    more_lines(was, strip, first, count - 1, beats_before)
    prove strip_chords(strip, 0, first + count)[..first + count - 1]
      == strip_chords(strip, 0, first + count - 1)
  }
}

fn Reader.add_line(edit self, line: [u8]) fails Rejected {
  // A beat that's added would be printed as exactly this line. No other line adds or drops one.
  claim if succeeds {
    is_beat = old @next is :beat_or_edge and @next is :beat_or_edge
    @lines_of_beats() == (old self).lines_of_beats() + if is_beat { line + ['\n'] } else { [] }
  }

  @line += 1
  match @next {
    :title => if not line.is_empty() { @start_tune(line) }
    :heading(at) => if at == 0 and @book.shift == 0 and shift_in(line) is some(shift) {
      @shift_tune(line, shift)
    } else {
      @check(line, paper.heading[at])
      @next = if at + 1 < paper.heading.size { :heading(at + 1) } else { :beat_or_edge }
    }
    :beat_or_edge => if line.starts_with("+") and @beats > 0 {
      @check(line, paper.last_edge)
      if @beats > @book.beats { store_segment(edit @book, @strip, @beats - @book.beats) }
      @next = :tally
    } else {
      @add_beat(line)
    }
    :tally => {
      @reprinted.clear()
      paper.add_tally(edit @reprinted, @book.beats, @book.holes)
      @check_reprinted(line)
      @next = :title
    }
  }
}

fn Reader.start_tune(edit self, line: [u8]) {
  proved require @next is :title
  claim if succeeds {
    @next is :heading(_) and @lines_of_beats() == (old self).lines_of_beats()
  }

  typed_title =
    line.strip_prefix(title_prefix) else fail rejection(@line, 1, :damaged_strip(title_prefix))
  title = top_lines.parse_title(typed_title) catch bad {
    fail rejection(@line, 1 + title_prefix.size + bad.offset, :bad_title)
  }

  @book.start_tune(title)
  @beats = 0
  @next = :heading(0)
}

// Returns the shift that a line is meant to give. A shift of zero has no line.
fn shift_in(line: [u8]) -> Shift? {
  shift = try top_lines.parse_shift((try line.strip_prefix(shift_prefix)).trim())
  if shift == 0 { none } else { shift }
}

fn Reader.shift_tune(edit self, line: [u8], shift: Shift) {
  proved require @next is :heading(_)

  // The shift that's stored would be printed as exactly this line.
  claim if succeeds { appearance.shift_line(@book.shift) == line + ['\n'] }
  claim if succeeds { @lines_of_beats() == (old self).lines_of_beats() }

  @reprinted.clear()
  paper.add_shift(edit @reprinted, shift)
  @check_reprinted(line)
  @book.shift_tune(shift)
}

fn Reader.add_beat(edit self, line: [u8]) {
  proved require @next is :beat_or_edge
  claim if succeeds {
    @next is :beat_or_edge and @lines_of_beats() == (old self).lines_of_beats() + line + ['\n']
  }

  holes = paper.holes_in(line)
  @reprinted.clear()
  paper.add_beat(edit @reprinted, holes, @beats + 1)
  @check_reprinted(line)

  spec was = @strip
  @strip.set(@beats % max_beats / 8, @beats % 8, holes)
  proof appearance.new_beat_adds_line(was, @strip, 0, @beats - @book.beats, holes, @book.beats)
  @beats += 1
  if @beats - @book.beats == max_beats { store_segment(edit @book, @strip, max_beats) }
}

// Transposes the latest beats back into their melody.
simd fn store_segment(edit book: Book, strip: Strip, beats: Beats) {
  proved require book.is_in_tune
  claim book.is_in_tune and book.beats == old book.beats + beats
  claim stored_lines(book) == all_lines(old book, strip, book.beats)

  segment = strip.to_segment(beats)

  prove segment_chords(segment) == strip_chords(strip, 0, beats)
  book.add_segment(segment)
}

// Compares a line with the reprinted one, apart from its line feed.
fn Reader.check_reprinted(self, line: [u8]) {
  @check(line, @reprinted.written()[..@reprinted.size - 1])
}

fn Reader.check(self, line: [u8], expected: [u8]) {
  if line != expected {
    column = line.common_prefix(expected).size + 1
    fail rejection(@line, column, :damaged_strip(expected.utf8_lossy()))
  }
}

fn rejection(line: Size, column: Size, take reason: Reason) -> Rejected {
  Rejected { problems: [Problem { line, column, reason }] }
}
