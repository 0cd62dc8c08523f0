// The mistakes that a typed songbook or a printed strip can have, and what the user is told about
// each.
import ./box

// Lines, columns and beats are counted from 1.
pub data Problem { line: Size, column: Size, reason: Reason }

// Every problem in a songbook, in the order of its lines.
pub data Rejected { problems: List<Problem> }

pub type Reason =
  | unplayable(name: Text, pitch: box.Pitch, shift: box.Shift)
  | not_a_note
  | stray
  | blank_bar
  | repeated_mark(first_line: Size, beat: Size)
  | empty_row
  | uneven_row(beats: Size, first_line: Size, first_beats: Size)
  | bad_title
  | bad_shift
  | late_shift
  | repeated_shift(first_line: Size)
  | lone_return
  | form_feed
  | empty_tune
  | no_tunes
  | damaged_strip(expected: Text)
  | unfinished_strip

// Problems are reported in this order, and otherwise as they were found. That rows are missing is
// only found after later lines, and so after any break in its own. But a break is the least of a
// line's mistakes, so it still comes last.
pub fn Problem.rank(self) -> (Size, Bool) { (@line, @reason.is_break()) }

// `typed_line.Line.first_break` says what a break is.
fn Reason.is_break(self) -> Bool { self is :lone_return | :form_feed }

pub fn Reason.message(self) -> Text {
  match self {
    :unplayable(name, pitch, shift) => {
      shifted = if shift == 0 {
        ""
      } else {
        " shifted by {if shift > 0 { "+" } else { "" }}{shift}"
      }

      "the box can't play {name}{shifted} (nearest: {box.neighbors(pitch, shift).join(" or ")})"
    }
    :not_a_note => "expected a note such as C4, F#4 or Bb4, and then a space or a bar line"
    :stray => "expected x for a mark, . or - for a rest, or a bar line"
    :blank_bar => "this bar has no beats (type . for each rest)"
    :repeated_mark(first_line, beat) => "line {first_line} already has this note at beat {beat.with_commas()} (a blank line starts a new stave)"
    :empty_row => "this row has no beats"
    :uneven_row(beats, first_line, first_beats) => "this row has {beats.with_noun("beat", "beats")}, but line {first_line} has {first_beats.with_commas()}"
    :bad_title => "a title has to be UTF-8, with no control characters"
    :bad_shift =>
      "a shift has to be fit, or a whole number from -{box.max_shift} to {box.max_shift}"
    :late_shift => "a shift has to come before its tune's first row"
    :repeated_shift(first_line) => "line {first_line} already gives this tune's shift"
    :lone_return => "a carriage return has to have a line feed straight after it"
    :form_feed => "a form feed can't come before a row or a comment"
    :empty_tune => "this tune has no rows"
    :no_tunes => "there's no tune here"
    :damaged_strip(expected) => "this isn't a strip as it was printed: expected \"{expected}\""
    :unfinished_strip => "the strip is cut short"
  }
}
