// Runs the program's own readers and printers on text in memory, for the tests of any module.
import io
import ./buffer { Buffer }
import ./lines
import ./pages { Page }
import ./paper
import ./plain { Outcome }
import ./problem { Rejected }
import ./read_back
import ./retype
import ./songbook

// The wording of the reports that are expected in several places.
pub const not_a_note = "expected a note such as C4, F#4 or Bb4, and then a space or a bar line"
pub const stray = "expected x for a mark, . or - for a rest, or a bar line"
pub const blank_bar = "this bar has no beats (type . for each rest)"
pub const bad_title = "a title has to be UTF-8, with no control characters"
pub const bad_shift = "a shift has to be fit, or a whole number from -36 to 36"
pub const late_shift = "a shift has to come before its tune's first row"
pub const lone_return = "a carriage return has to have a line feed straight after it"
pub const form_feed = "a form feed can't come before a row or a comment"

pub fn repeated(line: Int, beat: Int) -> Text {
  "line {line} already has this note at beat {beat} (a blank line starts a new stave)"
}

pub fn typed_book(typed: [u8]) -> List<Page> { lines.read_tunes(songbook.Reader(), typed).pages }

pub fn recovered_book(strips: [u8]) -> List<Page> {
  lines.read_tunes(read_back.Reader(), strips).pages
}

pub fn outcome_of(
  read_book: fn() -> List<Page> fails Rejected | io.Error,
  add_page: fn(edit Buffer, Page),
) -> Outcome {
  book = read_book() catch Rejected(rejected) { return Outcome { problems: rejected.problems } }
  Outcome { printed: pages.text_of(book, add_page) }
}

// These two are the program's answers to `plain.punch` and `plain.recover`.
pub fn punched(typed: [u8]) -> Outcome { outcome_of(() => typed_book(typed), paper.add_page) }

pub fn recovered(strips: [u8]) -> Outcome {
  outcome_of(() => recovered_book(strips), retype.add_page)
}

// Returns each problem as the command reports it, after the name of the input.
pub fn reports_of(outcome: Outcome) -> List<Text> {
  outcome.problems.map(found => "{found.line}:{found.column}: {found.reason.message()}")
}
