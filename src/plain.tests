// The whole program, written plainly, for the tests to compare the fast one with. It works from
// README.md and NOTES.md, and moves one mark at a time. It shares only the box and the wording of
// the problems with the program.
import ./box { Shift, note_names, tooth_count }
import ./problem { Problem, Reason }

// Each beat says which teeth are played.
pub data Tune { title: Text, shift: Shift = 0, beats: List<List<Bool>> = [] }

// Nothing is printed if there's a problem.
pub data Outcome { printed: Text = "", problems: List<Problem> = [] }

const heading: List<Text> = [
  "  C D E F F G A B B C D E F F G A B B C D",
  "          #     b           #     b",
  "  4 4 4 4 4 4 4 4 4 5 5 5 5 5 5 5 5 5 6 6",
  "+-------------- this end in --------------+",
]

const last_edge = "+-----------------------------------------+"

const blanks = ascii_set(" \t")

fn lines_of(input: [u8]) -> List<List<u8>> {
  unmarked = input.split('\n').map(line => without_marks(line)).join("\n")
  unmarked.lines().map(line => copy line)
}

fn without_marks(line: [u8]) -> List<u8> {
  if line.strip_prefix("\u{feff}") is some(rest) { without_marks(rest) } else { copy line }
}

// Control characters, line breaks, those that turn a stretch of text around, and the library's
// stand-ins for bytes that aren't UTF-8.
pub fn is_refused_in_title(char: Char) -> Bool {
  Int(char) is 0..=0x1f | 0x7f..=0x9f | 0x2028..=0x202e | 0x2066..=0x2069 | 0x10_fe80..=0x10_feff
}

// Returns the offset of the first character or byte that a title can't have.
fn fault_in_title(typed: [u8]) -> Int? {
  title = typed.trim()
  for end in reverse 0..=title.size {
    text = title[..end].utf8() else continue
    if text.chars.any(char => is_refused_in_title(char)) { continue }
    if end < title.size { return typed.size - typed.trim_start().size + end }
    break
  }

  none
}

fn title_in(typed: [u8]) -> Text {
  if typed.trim().is_empty() { "Untitled" } else { typed.trim().utf8_lossy() }
}

fn shift_in(typed: [u8]) -> Shift? {
  digits = if typed.starts_with("+") or typed.starts_with("-") { typed[1..] } else { typed }
  if digits.is_empty() { return none }
  var size = 0
  for digit in digits {
    size = 10 * size + (try digit.to_digit(10))
    if size > 36 { return none }
  }

  Shift(if typed[0] == '-' { -size } else { size })
}

fn shift_line(shift: Shift) -> Text { "shift: {if shift > 0 { "+" } else { "" }}{shift}" }

fn top_lines(tune: Tune) -> Text {
  "tune: {tune.title}\n{if tune.shift == 0 { "" } else { "{shift_line(tune.shift)}\n" }}"
}

fn beat_line(beat: [Bool], number: Int) -> Text {
  "| {beat.map(is_played => if is_played { "O" } else { "." }).join(" ")} | {number}"
}

fn tally(tune: Tune) -> Text {
  holes = tune.beats.sum(beat => beat.count(is_played => is_played))
  "{tune.beats.size.with_noun("beat")}, {holes.with_noun("hole")}"
}

fn first_word(text: [u8]) -> [u8] {
  text[..text.find_where(key => key is '|' | ' ' | '\t') else text.size]
}

pub fn first_blank_bar(keys: [u8]) -> Int? {
  for at, key in keys {
    if key != '|' { continue }
    (bar, some(_)) = keys[at + 1..].cut('|') else return none
    if not bar.is_empty() and bar.all(inner => inner is ' ' | '\t') { return at }
  }

  none
}

pub fn best_shift(rows: [Int]) -> Shift {
  ranks = List.filled_by(73, at => at - 36).map(shift => {
    (rows.count(pitch => box.tooth_for(pitch + shift) is none), shift.abs(), -shift)
  })

  Shift(-ranks.sorted()[0].2)
}

// Fits the rows that come before any title.
fn fitted(lines: [List<u8>]) -> Shift {
  end = lines.find_where(line => line.trim_start().starts_with("tune:")) else lines.size
  best_shift(lines[..end].filter_map(line => box.parse_pitch(first_word(line.trim_start()))))
}

data Row { line: Size, beats: Size }

type Typist {
  tunes: List<Tune> = [],
  problems: List<Problem> = [],
  line: Size = 0,
  first_row: Row? = none,  // Of those in the stave whose beats could be counted.
  line_of_mark: Map<(Int, Int), Size> = Map(),  // By its tooth, and its beat in the stave.
  line_of_bare_title: Size? = none,
  line_of_shift: Size? = none,
}

fn Typist.report(edit self, column: Size, take reason: Reason) {
  @problems.push(Problem { line: @line, column, reason })
}

// Reports that rows are missing, before that line's carriage return or form feed, and before any
// later line's mistake.
fn Typist.report_earlier(edit self, line: Size, take reason: Reason) {
  at = @problems.find_where(
    found => found.line > line or found.line == line and found.reason is :lone_return | :form_feed
  )
  @problems.insert(at else @problems.size, Problem { line, column: 1, reason })
}

fn Typist.end_stave(edit self) { (@first_row, @line_of_mark) = (none, Map()) }

fn Typist.end_tune(edit self) {
  @end_stave()
  if @line_of_bare_title is some(line) { @report_earlier(line, :empty_tune) }
  @line_of_shift = none
}

fn Typist.add_shift(edit self, value: [u8], column: Size, later: [List<u8>]) {
  given = if value == "fit".bytes { fitted(later) } else { shift_in(value) }
  shift = given else return @report(column, :bad_shift)
  if @tunes.is_empty() {
    @tunes.push(Tune { title: "Untitled" })
    @line_of_bare_title = @line
  }

  if @line_of_bare_title is none { return @report(column, :late_shift) }
  if @line_of_shift is some(line) { return @report(column, :repeated_shift(line)) }
  @line_of_shift = @line
  @tunes[@tunes.size - 1].shift = shift
}

fn Typist.add_row(edit self, text: [u8], column: Size) {
  @line_of_bare_title = none
  name = first_word(text)
  pitch = box.parse_pitch(name) else return @report(column, :not_a_note)
  shift = @tunes[@tunes.size - 1].shift
  tooth = box.tooth_for(pitch + shift).map(found => Int(found))
  if tooth is none {
    @report(column, :unplayable(name.utf8_lossy(), pitch, shift))
  }

  var marks = List<Bool>()
  blank_bar = first_blank_bar(text)
  for at in name.size..text.size {
    if at == blank_bar { return @report(column + at, :blank_bar) }
    match text[at] {
      'x' | 'X' => marks.push(true)
      '.' | '-' => marks.push(false)
      '|' | ' ' | '\t' => {}
      else => return @report(column + at, :stray)
    }
  }

  if marks.is_empty() { return @report(column, :empty_row) }
  if @first_row is some(first) and first.beats != marks.size {
    return @report(column, :uneven_row(marks.size, first.line, first.beats))
  }

  edit beats = @tunes[@tunes.size - 1].beats
  if @first_row is none {
    @first_row = Row { line: @line, beats: marks.size }
    beats.grow_by(marks.size, List.filled(tooth_count, false))
  }

  played = tooth else return
  var repeats = List<Reason>()
  for at, is_marked in marks {
    if not is_marked { continue }
    beats[beats.size - marks.size + at][played] = true
    first_line = @line_of_mark.get_or_insert((played, at), @line)
    if first_line != @line { repeats.push(:repeated_mark(first_line, at + 1)) }
  }

  if repeats.first() is some(reason) { @report(column, reason) }
}

fn Typist.check_breaks(edit self, line: [u8]) {
  text = line.trim_start()
  is_row_or_comment =
    not (text.is_empty() or text.starts_with("tune:") or text.starts_with("shift:"))
  for at, byte in line {
    if byte == '\r' { return @report(at + 1, :lone_return) }
    if byte == '\u{c}' and is_row_or_comment and at < line.size - text.size {
      return @report(at + 1, :form_feed)
    }
  }
}

pub fn punch(input: [u8], fits_all: Bool = false) -> Outcome {
  lines = lines_of(input)
  var typist = Typist {}
  for line in lines {
    typist.line += 1
    text = line.trim_start()
    column = line.size - text.size + 1
    if text.is_empty() {
      typist.end_stave()
    } else if text.strip_prefix("tune:") is some(typed) {
      typist.end_tune()
      if fault_in_title(typed) is some(at) { typist.report(column + 5 + at, :bad_title) }
      shift: Shift = if fits_all { fitted(lines[typist.line..]) } else { 0 }
      typist.tunes.push(Tune { title: title_in(typed), shift })
      typist.line_of_bare_title = typist.line
    } else if text.strip_prefix("shift:") is some(value) {
      typist.add_shift(value.trim_chars(blanks), column, lines[typist.line..])
    } else if text[0] != '#' {
      if typist.tunes.is_empty() {
        typist.tunes.push(Tune {
          title: "Untitled",
          shift: if fits_all { fitted(lines) } else { 0 },
        })
      }

      typist.add_row(text, column)
    }

    is_refused = typist.problems.any(found => found.line == typist.line)
    if not is_refused { typist.check_breaks(line) }
  }

  typist.end_tune()
  if typist.tunes.is_empty() { typist.report_earlier(1, :no_tunes) }
  if not typist.problems.is_empty() { return Outcome { problems: typist.problems } }
  Outcome { printed: typist.tunes.map(tune => strip_of(tune)).join("\n") }
}

fn strip_of(tune: Tune) -> Text {
  var strip = "{top_lines(tune)}{heading.join("\n")}\n"
  for at, beat in tune.beats { strip.add("{beat_line(beat, at + 1)}\n") }
  "{strip}{last_edge}\n{tally(tune)}\n"
}

fn refusal(line: Size, column: Size, take reason: Reason) -> Outcome {
  Outcome { problems: [Problem { line, column, reason }] }
}

pub fn recover(input: [u8]) -> Outcome {
  lines = lines_of(input)
  var tunes = List<Tune>(), lines_in_strip = 0, has_edge = false
  for at, line in lines {
    if lines_in_strip == 0 {
      if line.is_empty() { continue }
      typed = line.strip_prefix("tune:") else return refusal(at + 1, 1, :damaged_strip("tune:"))
      if fault_in_title(typed) is some(fault) { return refusal(at + 1, 6 + fault, :bad_title) }
      tunes.push(Tune { title: title_in(typed) })
      lines_in_strip = 1
      continue
    }

    edit tune = tunes[tunes.size - 1]
    var expected = ""
    lines_in_strip += 1
    shift = if line.strip_prefix("shift:") is some(value) { shift_in(value.trim()) } else { none }
    if lines_in_strip == 2 and tune.shift == 0 and shift is some(given) and given != 0 {
      (expected, lines_in_strip, tune.shift) = (shift_line(given), 1, given)
    } else if lines_in_strip - 2 < heading.size {
      expected = heading[lines_in_strip - 2]
    } else if has_edge {
      (expected, lines_in_strip, has_edge) = (tally(tune), 0, false)
    } else if line.starts_with("+") and not tune.beats.is_empty() {
      (expected, has_edge) = (last_edge, true)
    } else {
      beat = List.filled_by(tooth_count, tooth => line.get(2 + 2 * tooth) == 'O')
      expected = beat_line(beat, tune.beats.size + 1)
      tune.beats.push(beat)
    }

    if line != expected.bytes {
      return refusal(at + 1, line.common_prefix(expected).size + 1, :damaged_strip(expected))
    }
  }

  if lines_in_strip > 0 { return refusal(lines.size, 1, :unfinished_strip) }
  if tunes.is_empty() { return refusal(1, 1, :no_tunes) }
  Outcome { printed: tunes.map(tune => typed_out(tune)).join("\n") }
}

fn typed_out(tune: Tune) -> Text {
  top_lines(tune) + tune.beats.chunks(64).map(stave => typed_stave(stave, tune.shift)).join("\n")
}

// The note that shifts to a tooth.
pub fn typed_note(tooth: Int, shift: Int) -> Text {
  pitch = (box.parse_pitch(note_names[tooth]) else panic("not a note")) - shift
  "{"C C# D Eb E F F# G Ab A Bb B".words().list()[pitch % 12]}{pitch / 12}"
}

fn typed_stave(beats: [List<Bool>], shift: Shift) -> Text {
  var typed = ""
  for tooth in reverse 0..tooth_count {
    is_last_chance = tooth == 0 and typed.is_empty()
    if not is_last_chance and not beats.any(beat => beat[tooth]) { continue }
    typed.add("{typed_note(tooth, shift).pad_end(3)} |")
    for bar in beats.chunks(8) {
      for beat in bar {
        typed.add(if beat[tooth] { "x" } else { "." })
      }

      typed.add("|")
    }

    typed.add("\n")
  }

  typed
}
