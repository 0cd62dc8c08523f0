// The shift of the tune that's being read, whether its shift line gives one or it's fitted.
import ./box { Pitch, Shift }
import ./fit
import ./lines
import ./problem { Reason }
import ./top_lines
import ./typed_line { Line, name_in }

// What a shift line asks for.
pub type Request = number(Shift) | fit

// No row of a tune that's to be fitted can be placed before its last is seen. So its lines are held
// until then, and only their rows' pitches are read.
type Fitting = not_asked | holding(Held) | done
type Held { text: List<u8> = [], pitches: List<Pitch> = [] }

pub type TuneShift {
  pub readonly semitones: Shift = 0,
  line: Size? = none,  // Of its shift line.
  fitting: Fitting,
}

pub spec fn TuneShift.held(self) -> [u8] {
  if @fitting is :holding(held) { held.text } else { [] }
}

// A tune that's fitted from its start has any shift line read afterwards, with its other lines.
pub inline fn TuneShift.new(is_fitted: Bool) -> TuneShift {
  TuneShift { fitting: if is_fitted { :holding(Held {}) } else { :not_asked } }
}

pub inline fn TuneShift.is_holding(self) -> Bool { @fitting is :holding(_) }

pub fn parse_request(value: [u8]) -> Request? {
  if value == "fit".bytes { :fit } else { :number(try top_lines.parse_shift(value)) }
}

// A number overrules any fitting that's been done, and a tune is never fitted twice.
pub fn TuneShift.set(edit self, request: Request, line: Size) fails Reason {
  if @line is some(first_line) { fail :repeated_shift(first_line) }
  @line = line
  match request {
    :number(semitones) => @semitones = semitones
    :fit => if @fitting is :not_asked { @fitting = :holding(Held {}) }
  }
}

// Holds the lines before the next title, and returns where they end.
pub fn TuneShift.hold(edit self, text: [u8], start: Size) -> Size {
  proved require @is_holding() and start <= text.size
  claim start <= result <= text.size and @held() == (old self).held() + text[start..result]

  :holding(held) = edit @fitting else panic("the tune is being held")
  end = gather_pitches(text, start, edit held.pitches)
  held.text.extend(text[start..end])
  end
}

// Adds the pitch of each row whose note can be read, as far as the next title. Returns where that
// title's line begins, or else where the text ends.
fn gather_pitches(text: [u8], start: Size, edit pitches: List<Pitch>) -> Size {
  var at = start
  loop {
    line_start = at
    line = lines.next_line(text, edit at) else return text.size
    match Line(line).kind {
      :title(_) => return line_start
      :row(row) => if box.parse_pitch(name_in(row)) is some(pitch) { pitches.push(pitch) }
      :blank | :shift(_) | :comment => {}
    }
  }
}

// Takes the shift that suits the held lines best, and gives them back to be read under it.
pub fn TuneShift.fit(edit self) -> List<u8> {
  proved require @is_holding()
  claim result == (old self).held() and not @is_holding()

  :holding(held) = replace(edit @fitting, :done) else panic("the tune is being held")
  @semitones = fit.best_shift(held.pitches)
  take held.text
}
