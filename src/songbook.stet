// Reads typed tunes, a line at a time. README.md describes the format.
import ./aligned
import ./box
import ./lines { LineReader, Tunes }
import ./notation {
  beats_in, has_no_blank_bar, has_no_stray, has_plain_line_ends, keys_of, pitch_of,
  shifted_tooth_of,
}
import ./pages { Book, Stored }
import ./problem { Problem, Reason, Rejected }
import ./row
import ./stave { Stave }
import ./top_lines { title_prefix, untitled }
import ./tune_shift { TuneShift }
import ./typed_line { Line, name_in }

const title_line = "\n{title_prefix}"

pub type Reader {
  fits_all: Bool,  // Whether a tune is fitted without asking to be.
  book: Book = Book(),
  problems: List<Problem> = [],
  line: Size = 0,
  is_in_stave: Bool = false,
  stave: Stave = Stave(),  // The latest that was read a row at a time.
  line_of_bare_title: Size? = none,  // The latest title, until a row follows it.
  runs: List<row.Run> = [],  // The latest row's beats.
  shift: TuneShift,  // Of the latest tune. The book is given it with the first stave.
}
  claim not @is_in_stave or @book.is_in_tune
  claim @line_of_bare_title is none or @book.is_in_tune
  // Once a tune has a stave, its rows are read under just one shift, which is the one on its strip.
  claim @book.shift == @shift.semitones and not @shift.is_holding() and @line_of_bare_title is none
    or not @is_in_stave and @book.beats == 0 and @book.shift == 0
  // No problem is on a line that hasn't been read.
  claim every found in @problems { found.line <= @line }
  claim if @line_of_bare_title is some(line) { line <= @line }
  // No problem that has been found is forgotten.
  claim every method { (old @problems).is_prefix_of(@problems) }

// What the book will have once the latest stave has been stored.
spec fn Reader.gathered(self) -> [Stored] {
  if not @is_in_stave { return @book.stored() }
  melody = @stave.melody
  @book.stored() + pages.segments_of(melody, @book.beats, @book.shift, melody.segment_count())
}

spec fn has_lone_return(text: [u8]) -> Bool { not has_plain_line_ends(text, 0, text.size) }

pub fn Reader.new(fits_all: Bool = false) -> Reader {
  Reader { fits_all, shift: TuneShift(fits_all) }
}

pub Reader is LineReader {
  fn add_lines(edit self, text: [u8]) {
    // Either I see the lines that were read, whatever my editor, or I'm told of a mistake.
    // A carriage return in lines that are held stays there until it's told.
    spec was_held = has_lone_return(old @shift.held()) and (old @shift.held()).ends_with("\n")
    claim if has_lone_return(text) or was_held {
      @problems.size > old @problems.size or has_lone_return(@shift.held())
    }

    var at: Size = 0
    while at < text.size {
      invariant has_plain_line_ends(text, 0, at) or @problems.size > old @problems.size
      invariant not was_held
        or @shift.held() == old @shift.held()
        or @problems.size > old @problems.size

      if @shift.is_holding() {
        at = @shift.hold(text, at)
        if at == text.size { return }
        @fit_tune()
      }

      at = @read_next(text, at)
    }
  }

  fn finish(take self) -> Tunes fails Rejected {
    // There's no book to print if there was a problem.
    claim if succeeds { @problems.is_empty() and not has_lone_return(@shift.held()) }

    // Every problem is told, in the order of the lines.
    claim if fails rejected {
      every found in @problems {
        rejected.problems.count(told => told == found) >= @problems.count(had => had == found)
      }
    }

    claim if fails Rejected { problems } {
      every at in 1..problems.size { problems[at - 1].line <= problems[at].line }
    }

    // The end of the input loses no stave.
    claim if succeeds { @gathered().is_prefix_of(pages.stored_in(result.pages)) }

    @fit_tune()
    @end_tune()
    if @book.is_empty() {
      @problems.push(Problem { line: 1, column: 1, reason: :no_tunes })
    }

    @problems.sort_by(found => found.rank())
    if not @problems.is_empty() { fail Rejected { problems: take @problems } }
    Tunes { lines: @line, pages: (take @book).finish() }
  }

  // A title ends whatever came before it.
  fn whole_tunes_in(piece: [u8]) -> (Size, Size)? {
    start = (try piece.find_bytes(title_line)) + 1
    (start, start + (try piece[start..].find_last_bytes(title_line)) + 1)
  }

  fn add_tunes(edit self, take tunes: Tunes) {
    // No stave is lost on either side of the seam.
    spec added = pages.stored_in((old tunes).pages)
    claim {
      seam = @gathered().size - added.size
      (old self).gathered().is_prefix_of(@gathered()[..seam]) and @gathered()[seam..] == added
    }

    @fit_tune()
    @end_tune()
    @line += tunes.lines
    @book.append(take tunes.pages)
  }
}

// Reads the lines that were held, if there are any, under the shift that suits them best.
fn Reader.fit_tune(edit self) {
  claim @shift.held().is_empty() and (old self).gathered().is_prefix_of(@gathered())
  claim if has_lone_return(old @shift.held()) { @problems.size > old @problems.size }

  if not @shift.is_holding() { return }
  text = @shift.fit()
  var at: Size = 0
  while at < text.size {
    invariant has_plain_line_ends(text, 0, at) or @problems.size > old @problems.size

    at = @read_next(text, at)
  }
}

// Reads any staves that can be read at once, and then one line. Returns where that ends.
inline fn Reader.read_next(edit self, text: [u8], start: Size) -> Size {
  require not @shift.is_holding()

  claim has_plain_line_ends(text, start, result) or @problems.size > old @problems.size
  claim (old @book).stored().is_prefix_of(@book.stored()) and @shift.held().is_empty()

  var at = start
  if @book.is_in_tune and not @is_in_stave and @shift.semitones == 0 {
    at = @add_aligned_staves(text, at)
  }

  if lines.next_line(text, edit at) is some(line) { @add_line(line) }
  at
}

// The book has gained the staves that are typed from `start` to `end`, and nothing else.
spec fn has_gained(stored: [Stored], before: [Stored], text: [u8], start: Int, end: Int) -> Bool {
  decreases stored.size
  claim if result { before.is_prefix_of(stored) }

  if stored.size <= before.size { return stored == before and start == end }
  any found: aligned.Found {
    any last_start: Size {
      found.is_typed_at(text, last_start)
        and found.end == end
        and stored[stored.size - 1].content == :segment(found.segment)
        and has_gained(stored[..stored.size - 1], before, text, start, last_start)
    }
  }
}

// Returns where the first line is that has to be read by itself.
simd fn Reader.add_aligned_staves(edit self, text: [u8], start: Size) -> Size {
  // These staves are read at their typed pitches.
  proved require @book.is_in_tune
    and @shift.semitones == 0
    and @book.shift == 0
    and not @shift.is_holding()
  claim has_gained(@book.stored(), (old @book).stored(), text, start, result)
  claim has_plain_line_ends(text, start, result)

  var at = start
  while aligned.read_stave(text, at) is some(found) {
    proof aligned.stave_has_plain_line_ends(found, text, at)
    @book.add_segment(found.segment)
    @line += found.lines
    @line_of_bare_title = none
    at = found.end
  }

  at
}

fn Reader.add_line(edit self, line: [u8]) {
  proved require not @shift.is_holding()

  // A line that ends a stave doesn't lose it.
  claim if not @is_in_stave { (old self).gathered().is_prefix_of(@gathered()) }
  claim (old @book).stored().is_prefix_of(@book.stored()) and @shift.held().is_empty()
  claim if line.has('\r') { @problems.size > old @problems.size }

  // No editor shows a break in the indent of a row or a comment that's accepted.
  claim every start in 0..line.size {
    if notation.is_row_or_comment(line, start) and @problems.size == old @problems.size {
      every at in 0..start { notation.is_blank(line[at]) }
    }
  }

  @line += 1
  typed = Line(line)
  prove every start in 0..line.size {
    not notation.is_row_or_comment(line, start) or start == typed.column - 1
  }

  match typed.kind {
    :blank => @end_stave()
    :title(title) => @add_title(title, typed.column + title_prefix.size)
    :shift(value) => @set_shift(value) catch reason { @report(typed.column, reason) }
    :comment => {}
    :row(text) => @add_row(text, typed.column)
  }

  // A break is only reported if its line hasn't been refused for another mistake.
  if typed.first_break() is some(at) and @problems.last()?.line != @line {
    @report(at + 1, if line[at] == '\r' { :lone_return } else { :form_feed })
  }
}

fn Reader.add_title(edit self, typed: [u8], column: Size) {
  title = top_lines.parse_title(typed) catch bad {
    @start_tune(untitled)
    return @report(column + bad.offset, :bad_title)
  }

  @start_tune(title)
}

fn Reader.start_tune(edit self, title: [u8]) {
  proved require not title.has('\n')
  claim @book.is_in_tune and not @is_in_stave and @line == old @line
  claim (old self).gathered().is_prefix_of(@gathered())
  claim (old @book).stored().is_prefix_of(@book.stored())
  claim if not old @book.is_in_tune { @problems == old @problems }

  @end_tune()
  @book.start_tune(title)
  @line_of_bare_title = @line
  @shift = TuneShift(@fits_all)
}

// Starts the first tune at a row or a shift line that comes before any title. It keeps the shift
// that the reader began with, which may have been fitted to it already.
fn Reader.start_untitled_tune(edit self) {
  proved require not @book.is_in_tune
  claim @book.is_in_tune and not @is_in_stave and @line == old @line and @problems == old @problems
  claim (old self).gathered().is_prefix_of(@gathered())
  claim (old @book).stored().is_prefix_of(@book.stored())

  @book.start_tune(untitled)
  @line_of_bare_title = @line
}

fn Reader.end_tune(edit self) {
  @end_stave()
  if @line_of_bare_title.take() is some(line) {
    @problems.push(Problem { line, column: 1, reason: :empty_tune })
  }
}

fn Reader.set_shift(edit self, value: [u8]) fails Reason {
  // A line that's refused does no more than a comment.
  claim if fails { identical(self, old self) }

  request = tune_shift.parse_request(value) else fail :bad_shift
  if @book.is_in_tune and @line_of_bare_title is none { fail :late_shift }
  @shift.set(request, @line)
  if not @book.is_in_tune { @start_untitled_tune() }
}

fn Reader.add_row(edit self, text: [u8], column: Size) {
  proved require not @shift.is_holding()

  // A note that the box can't play is reported where it was typed.
  claim if pitch_of(text) is some(pitch) and shifted_tooth_of(text, @shift.semitones) is none {
    any found in @problems {
      found.line == @line
        and found.column == column
        and found.reason is :unplayable(_, named, shift)
        and named == pitch
        and shift == @shift.semitones
    }
  }

  // A row that's accepted adds exactly its marks to its stave, at its own note.
  spec beats = beats_in(keys_of(text))
  spec had_beats = old @is_in_stave and old @stave.melody.beats > 0
  claim if @problems.size == old @problems.size {
    shifted_tooth_of(text, @shift.semitones) is some(tooth)
      and has_no_stray(keys_of(text))
      and @is_in_stave
      and @stave.has_added(tooth, beats, old @stave.melody, had_beats)
  }

  // No bar is dropped from the tune for being left blank.
  claim if @problems.size == old @problems.size { has_no_blank_bar(keys_of(text)) }

  // However many rows its note has had, one that's otherwise right is refused only if it repeats
  // a mark.
  spec fits_stave = beats.size > 0 and (not had_beats or beats.size == old @stave.melody.beats)
  claim if shifted_tooth_of(text, @shift.semitones) is some(tooth)
      and has_no_stray(keys_of(text))
      and has_no_blank_bar(keys_of(text))
      and fits_stave {
    (@problems.size == old @problems.size)
      == (not had_beats or row.has_no_repeat(old @stave.melody, tooth, beats, beats.size))
  }

  if not @book.is_in_tune { @start_untitled_tune() }
  @line_of_bare_title = none

  name = name_in(text)
  pitch = box.parse_pitch(name) else return @report(column, :not_a_note)
  tooth = box.tooth_for(pitch + @shift.semitones)
  prove text[name.size..] == keys_of(text)
  if tooth is none {
    @report(column, :unplayable(name.utf8_lossy(), pitch, @shift.semitones))
  }

  if not @is_in_stave { @start_stave() }
  row.pack(text[name.size..], edit @runs) catch mistake {
    return @report(column + name.size + mistake.offset, mistake.reason)
  }

  @stave.add_row(@line, tooth, @runs) catch reason { @report(column, reason) }
}

fn Reader.start_stave(edit self) {
  proved require @book.is_in_tune and not @shift.is_holding() and @line_of_bare_title is none

  if @book.shift != @shift.semitones { @book.shift_tune(@shift.semitones) }
  @is_in_stave = true
  @stave.clear()
}

simd fn Reader.end_stave(edit self) {
  // A stave is stored once, and whole.
  claim @book.stored() == (old self).gathered()
  claim not @is_in_stave

  if not @is_in_stave { return }
  @book.add_melody(@stave.melody)
  @is_in_stave = false
}

fn Reader.report(edit self, column: Size, take reason: Reason) {
  @problems.push(Problem { line: @line, column, reason })
}
