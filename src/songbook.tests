import ./helpers {
  bad_shift, bad_title, blank_bar, form_feed, late_shift, lone_return, not_a_note, punched,
  repeated, reports_of, stray, typed_book,
}
import ./plain

fn problems_in(typed: [u8]) -> List<Text> { reports_of(punched(typed)) }

fn holes_in(typed: Str) -> List<u32> {
  pages.tunes_in(typed_book(typed)).flat_map(tune => tune.beats).map(beat => {
    var holes = u32(0)
    for tooth, is_played in beat { holes |= u32(Int(is_played)) << tooth }
    holes
  })
}

fn shifts_in(typed: Str) -> List<Int> {
  pages.tunes_in(typed_book(typed)).map(tune => Int(tune.shift))
}

// Rows and their mistakes

test "a stave's rows sound together, and staves follow each other" {
  expect holes_in("E4 |x.x|\n# a comment\n  C4|xx.\n\n \nD6\t.x\n") == [0b101, 1, 0b100, 0, 1 << 19]
}

test "every note that the box can't play is reported where it was typed" {
  expect problems_in("tune: a\nC4 x.\n  Eb4 .x\n\ntune: b\nb3 x\nC7 .") == [
    "3:3: the box can't play Eb4 (nearest: D4 or E4)",
    "6:1: the box can't play b3 (nearest: C4)",
    "7:1: the box can't play C7 (nearest: D6)",
  ]
}

test "a row with an unplayable note still has its other mistakes found" {
  expect problems_in("C3 x.\nC4 x\nC7 ?") == [
    "1:1: the box can't play C3 (nearest: C4)",
    "2:1: this row has 1 beat, but line 1 has 2",
    "3:1: the box can't play C7 (nearest: D6)",
    "3:4: {stray}",
  ]
}

test "the first row whose beats can be counted sets a stave's length" {
  typed = "C4 x?\nC4 x.\nD4 x"
  expect problems_in(typed)[1..] == ["3:1: this row has 1 beat, but line 2 has 2"]
  expect plain.punch(typed).problems.map(found => found.line) == [1, 3]
}

test "only the leftmost of a row's blank bars and stray characters is reported" {
  (row, report) = each(
    ("C4 | |", "1:4: {blank_bar}"),
    ("  C4|\t|x| |", "1:5: {blank_bar}"),
    ("C4 |x|| |?", "1:7: {blank_bar}"),
    ("C4 |?| |x", "1:5: {stray}"),
    ("C4 x| ? |", "1:7: {stray}"),
    ("C4 x|\u{c}|", "1:6: {stray}"),
    ("\rC4 x| |", "1:6: {blank_bar}"),
  )

  expect problems_in(row) == [report]
}

test "a row with a blank bar has its note checked, but sets no length and marks nothing" {
  expect problems_in("C3 x| |") == ["1:1: the box can't play C3 (nearest: C4)", "1:5: {blank_bar}"]
  expect problems_in("C4 x| |\nC4 x.\nC4 x| |") == ["1:5: {blank_bar}", "3:5: {blank_bar}"]
  expect problems_in("shift: fit\nC4 x\nB3 x| |") == ["3:5: {blank_bar}"]
}

test "each other mistake is named" {
  expect problems_in(" H4 x") == ["1:2: {not_a_note}"]
  expect problems_in("C4 ||") == ["1:1: this row has no beats"]
  expect problems_in("C4 x\nD4 .x") == ["2:1: this row has 2 beats, but line 1 has 1"]
  expect problems_in("tune: a\ntune: b\nC4 x\ntune: c")
    == ["1:1: this tune has no rows", "4:1: this tune has no rows"]
  expect problems_in(each("", "# only a comment\n\n")) == ["1:1: there's no tune here"]
}

// Several rows for a note

test "a note can have any number of rows, in any spelling, with or without marks" {
  typed = """
    Bb4 |x...|....|
    A#4 |..x.|....|
    F4  |x...|x...|
    Bb4 |....|....|
    Bb4 |....|...x|

    Bb4 |x.|
    Bb4 |.x|
    """
  expect holes_in(typed) == holes_in("Bb4 x.x....xxx\nF4 x...x.....")
}

test "a note's rows are combined past the 64th beat" {
  rests = ".".repeat(62)
  expect holes_in("D6 x{rests}x..\nD6 .{rests}.x.") == holes_in("D6 x{rests}xx.")
}

test "each of a note's rows needs its stave's beats, and a note that the box can play" {
  expect problems_in("G4 x...\nG4 .x..\nG4 ..x") == ["3:1: this row has 3 beats, but line 1 has 4"]
  expect problems_in("Eb4 x.\nC4 x.\nEb4 {each(".x", "x.")}") == [
    "1:1: the box can't play Eb4 (nearest: D4 or E4)",
    "3:1: the box can't play Eb4 (nearest: D4 or E4)",
  ]
}

test "two marks can't share a hole, however their note is spelled" {
  expect problems_in("A#4 x\nBb4 x") == ["2:1: {repeated(line: 1, beat: 1)}"]
}

test "a row's first repeated mark is reported, with its beat in the stave and its first line" {
  expect problems_in("G4 xx\n\nG4 ...x\nC4 .x..\nG4 .x..\nG4 x...\n  G4 .|X.x")
    == ["7:3: {repeated(line: 5, beat: 2)}"]
}

test "a repeated mark isn't traced to an earlier stave" {
  expect problems_in("G4 x.\nG4 .x\n\nG4 .x\nG4 .x") == ["5:1: {repeated(line: 4, beat: 2)}"]
}

test "a repeated mark is reported even if its first row repeats another" {
  expect problems_in("D4 x.\nD4 xx\nD4 .x\nD4 x.") == [
    "2:1: {repeated(line: 1, beat: 1)}",
    "3:1: {repeated(line: 2, beat: 2)}",
    "4:1: {repeated(line: 1, beat: 1)}",
  ]
}

test "a row whose beats are wrong doesn't make a mistake of its note's next row" {
  wrong_row = each("D4 x?", "D4 ||", "D4 x")
  expect problems_in("C4 x.\n{wrong_row}\nD4 {each(".x", "x.")}")
    == problems_in("C4 x.\n{wrong_row}")
  expect problems_in("D4 x?\nD4 .x") == problems_in("D4 x?")
}

// Titles

test "a title starts a tune, and the first tune doesn't need one" {
  tunes = pages.tunes_in(typed_book("C4 x..\ntune:  Für Elise \nC4 x\n\nC4 ..\ntune:\nC4 ."))
  expect tunes.map(tune => tune.title) == ["Untitled", "Für Elise", "Untitled"]
  expect tunes.map(tune => tune.beats.size) == [3, 3, 1]
}

test "a title can't send commands to a printer or a terminal" {
  expect problems_in(concat(["tune: a", [each(u8(0x1b), u8(0xff))], "b\nC4 x"]))
    == ["1:8: {bad_title}"]
}

test "a title's first fault is reported at its byte, whether it's a character or not UTF-8" {
  cut_short = "\u{200f}".bytes[..2]
  (title, column) = each(
    (concat([" \tü\u{200f}\t", cut_short]), 14),
    (concat([" \rü", cut_short, "\u{1b}"]), 11),
    (concat([cut_short]), 7),
  )

  expect problems_in(concat(["\u{feff} tune:", title, "\nC4 x"])) == ["1:{column}: {bad_title}"]
}

// Shift lines

test "a shift moves every stave of its own tune, and no other" {
  // The comment leaves room for the staves to be read all at once.
  typed = "shift: 2\nC4 x\n\nD4 x\n\ntune: b\nC4 x\n\n#{"-".repeat(200)}"
  expect holes_in(typed) == [0b10, 0b100, 1]
  expect shifts_in(typed) == [2, 0]
  expect holes_in("shift: 36\nC1 x\ntune:\nshift: -36\nD9 x") == [1, 1 << 19]
}

test "a shift may have a sign, leading zeros, and spaces and tabs around it" {
  line = each("shift:2", " \tshift:\t +2 \t", "shift: {"0".repeat(40)}2\r", "\u{feff}shift: 2")
  expect shifts_in("tune: a\n\n# up\n{line}\n\nC4 x") == [2]
  expect shifts_in("shift: {each("0", "-0", "+00")}\nC4 x") == [0]
}

test "any other value is a mistake" {
  value = each(
    "",
    "+",
    "37",
    "-37",
    "+-2",
    "- 2",
    "2 2",
    "1_0",
    "0x2",
    "2.0",
    "2 # up",
    "Fit",
    "2\u{c}",
    "2\r ",
    "18446744073709551618",
  )
  expect problems_in("tune: a\n  shift: {value}\nC4 x") == ["2:3: {bad_shift}"]
}

test "a shift line that's refused counts as a comment" {
  expect problems_in("shift: 99\ntune: a\nC4 x") == ["1:1: {bad_shift}"]
  expect problems_in("shift: 99\nshift: 1\nB3 x") == ["1:1: {bad_shift}"]
  expect problems_in("shift: 0\n shift: 1\nC4 x") == ["2:2: line 1 already gives this tune's shift"]
  expect problems_in("C4 x\nshift: 1\nD4 xx")
    == ["2:1: {late_shift}", "3:1: this row has 2 beats, but line 1 has 1"]
}

test "missing rows are reported before a later line's refused shift" {
  typed = "{each("tune:Für Elise ", "# no tune")}\n\nshift:"
  expect problems_in(typed)[1..] == ["3:1: {bad_shift}"]
  expect plain.punch(typed).problems.map(found => found.line) == [1, 3]
}

test "a shift is too late after any row, however that was read" {
  expect problems_in("tune: A\nC4 x\n\n  shift: 2\nD4 x\n#{"-".repeat(each(0, 200))}")
    == ["4:3: {late_shift}"]
  expect problems_in("H4 x\nshift: 2")[1..] == ["2:1: {late_shift}"]
}

test "a shift before any title starts a tune, which needs rows" {
  expect problems_in("\nshift: 2\ntune: a\nC4 x") == ["2:1: this tune has no rows"]
}

test "a note that's unplayable once it's shifted is reported as it was typed" {
  expect problems_in("tune: A\nshift: -2\nF4 x.\nC#5 .x\n")
    == ["3:1: the box can't play F4 shifted by -2 (nearest: E4 or F#4)"]
  expect problems_in("shift: 1\n d4 .")
    == ["2:2: the box can't play d4 shifted by +1 (nearest: C#4 or Eb4)"]
}

// Fitting

test "fitting looks at all of a tune's staves, and stops at the next title" {
  title = each("tune: b", " \ttune: b", "\u{feff}tune: b")
  expect shifts_in("shift: fit\nD4 x.\nF#4 .x\n\n\u{feff} C#5 x.\nG4 .x\n{title}\nC4 x") == [-2, 0]
}

test "fitting counts a row with no marks or with another mistake, but not a comment" {
  expect shifts_in("shift: fit\nC4 x\nB3 .\n# C2 x") == [5]
  expect problems_in("shift: fit\nC4 x\nB3 ?") == ["3:4: {stray}"]
}

test "fitting counts each of a note's rows" {
  expect problems_in("shift: fit\nC4 x.\nD7 x.\nD7 .x")
    == ["2:1: the box can't play C4 shifted by -12 (nearest: C5)"]
}

test "rows that are still unplayable are reported under the fitted shift" {
  typed = "tune: Chromatic\nshift: fit\nC4  x....\nDb4 .x...\nD4  ..x..\nEb4 ...x.\nE4  ....x\n"
  expect problems_in(typed) == ["4:1: the box can't play Db4 shifted by +2 (nearest: C4 or D4)"]
}

test "a fitted tune's other mistakes keep their lines" {
  expect problems_in("shift: fit\nshift: 2\nEb4 x\n#\rC4 x\nD#4 x\nshift: fit\ntune:\nshift: fit")
    == [
      "2:1: line 1 already gives this tune's shift",
      "4:2: {lone_return}",
      "5:1: {repeated(line: 3, beat: 1)}",
      "6:1: {late_shift}",
      "7:1: this tune has no rows",
    ]
}

// Carriage returns, form feeds and byte-order marks

test "a line's first carriage return that has no line feed is reported, at its byte" {
  (line, column) = each(
    ("# für\rD4 x\rE4 x\n", 7),
    ("# a\r\r\n", 4),
    ("# a\r", 4),
    ("\r# a\n", 1),
    (" \r\rD4 x\r\n", 2),
    ("\r\r\n", 1),
    ("\t\r \n", 2),
    ("\r", 1),
    ("\rtune: b\nC4 x", 1),
    ("tune: \rb\nC4 x", 7),
    ("tune: b\r\r\nC4 x", 8),
  )

  expect problems_in("C4 x\n{line}") == ["2:{column}: {lone_return}"]
}

test "a line that has another mistake as well as a carriage return is reported for that" {
  expect problems_in("tune: a\rC4 x\nC4 x\rD4 x\n\rEb4 x")
    == ["1:8: {bad_title}", "2:5: {stray}", "3:2: the box can't play Eb4 (nearest: D4 or E4)"]
}

test "a carriage return neither hides another mistake nor makes one, and all are in order" {
  expect problems_in("tune: a\r\r\n#\rC4 x\n\rtune: b\n\rC4 x\nC4 x\n\r\r\nC4 xx") == [
    "1:1: this tune has no rows",
    "1:8: {lone_return}",
    "2:2: {lone_return}",
    "3:1: {lone_return}",
    "4:1: {lone_return}",
    "5:1: {repeated(line: 4, beat: 1)}",
    "6:1: {lone_return}",
  ]

  expect problems_in("\n# a\rC4 x\r") == ["1:1: there's no tune here", "2:4: {lone_return}"]
}

test "of a form feed in an indent and a carriage return, only the line's first is reported" {
  (line, report) = each(
    (" \u{c}\t\u{c}D4 x", "2:2: {form_feed}"),
    ("\u{feff}\u{c}# a", "2:1: {form_feed}"),
    ("\u{c}\rD4 x", "2:1: {form_feed}"),
    ("\u{c}# a\rD4 x", "2:1: {form_feed}"),
    ("\r\u{c}D4 x", "2:1: {lone_return}"),
    ("#\u{c}\rD4 x", "2:3: {lone_return}"),
    ("\u{c}\r ", "2:2: {lone_return}"),
    ("\u{c}\rtune: b\nC4 x", "2:2: {lone_return}"),
  )

  expect problems_in("C4 x\n{line}") == [report]
}

test "a form feed neither hides another mistake nor makes one, and all are in order" {
  expect problems_in("\u{c}C4 x\n\u{c}C4 x\n\u{c}Eb4 x\n\u{c}D4 x| |\n\u{c}shift: 1") == [
    "1:1: {form_feed}",
    "2:2: {repeated(line: 1, beat: 1)}",
    "3:2: the box can't play Eb4 (nearest: D4 or E4)",
    "4:6: {blank_bar}",
    "5:2: {late_shift}",
  ]

  expect problems_in("\u{c}# a") == ["1:1: there's no tune here", "1:1: {form_feed}"]
}

test "a form feed is accepted on a blank line, before a title or a shift, and in a comment" {
  expect holes_in("\u{c}tune: a\n \u{c}shift: 2\nC4 x\n # a\u{c}b\n \u{c}\t\r\nD4 x")
    == [0b10, 0b100]
}

test "a byte-order mark is only ignored whole, and at the very start of a line" {
  expect problems_in("C4 x\n \u{feff}D4 x") == ["2:2: {not_a_note}"]
  expect problems_in(concat(["C4 x\n", "\u{feff}".bytes[..2], "D4 x"])) == ["2:1: {not_a_note}"]
  expect problems_in("C4 x\u{feff}") == ["1:5: {stray}"]
  expect problems_in("C4 x\n\u{feff}# \u{feff}\rD4 x") == ["2:6: {lone_return}"]
}
