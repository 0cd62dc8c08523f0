// These tests run the real main on a simulated machine.
import sim
import server/scenarios { CommandResult, run_command, start_command, write_file }
import ./helpers { bad_shift, bad_title, blank_bar, form_feed, lone_return, repeated, reports_of }
import ./plain { Outcome }
import ./samples

const waltz = """
  tune: Waltz
  D6  |...|..x|
  F#4 |.xx|...|
  C4  |x..|..x|

  Bb5 |x

  """

const waltz_strip = """
  tune: Waltz
    C D E F F G A B B C D E F F G A B B C D
            #     b           #     b
    4 4 4 4 4 4 4 4 4 5 5 5 5 5 5 5 5 5 6 6
  +-------------- this end in --------------+
  | O . . . . . . . . . . . . . . . . . . . | 1
  | . . . . O . . . . . . . . . . . . . . . | 2
  | . . . . O . . . . . . . . . . . . . . . | 3
  | . . . . . . . . . . . . . . . . . . . . | 4
  | . . . . . . . . . . . . . . . . . . . . | 5
  | O . . . . . . . . . . . . . . . . . . O | 6
  | . . . . . . . . . . . . . . . . O . . . | 7
  +-----------------------------------------+
  7 beats, 6 holes

  """

const wrong = "C4 x\n\ntune: Wrong\n C#4 x\nA3 x\n"

fn with_tool(scene: fn()) {
  scenarios.run(main, autostart: false, files: [("waltz.txt", waltz), ("wrong.txt", wrong)], scene)
}

fn as_command(outcome: Outcome) -> CommandResult {
  stderr = reports_of(outcome).map(report => "<stdin>:{report}\n").join("")
  CommandResult {
    exit_code: if stderr.is_empty() { 0 } else { 1 },
    stdout: outcome.printed,
    stderr,
  }
}

// The strip for some rows of the box's own notes, under these lines.
fn strip_under(top: Str, rows: Str) -> Text {
  plain.punch(rows).printed.replace("tune: Untitled", top)
}

// Both ends of the file have the note, and `middle` is how many bytes are between them.
fn spread_out(note: Str, middle: Size) -> Text {
  "tune: a\n{note} x.\n#{"-".repeat(middle)}\ntune: b\n{note} .x\n"
}

// Punching

test "a tune is read from a file or from standard input" with scenarios {
  with_tool(() => {
    expect run_command("waltz.txt") == CommandResult { stdout: waltz_strip }
    expect run_command("", input: waltz) == CommandResult { stdout: waltz_strip }
  })
}

test "each tune of a songbook gets a strip of its own" with scenarios {
  with_tool(() => {
    expect run_command("", input: waltz + waltz)
      == CommandResult { stdout: "{waltz_strip}\n{waltz_strip}" }
  })
}

test "tunes that are printed on several cores come out in order" with scenarios {
  var typed = ""
  for number in 0..40 { typed.add("tune: No. {number}\nG5 {"x..".repeat(200)}\n") }
  with_tool(() => {
    lines = run_command("", input: typed).stdout.lines().map(line => "{line}")
    expect lines.size == 40 * 608 - 1
    for number in 0..40 {
      expect lines[608 * number] == "tune: No. {number}"
      expect lines[608 * number + 606] == "600 beats, 200 holes"
    }
  })
}

test "the command punches as the plain version does" (size: u8, is_damaged: Bool) with scenarios {
  typed = samples.any_songbook(size)
  input = if is_damaged { samples.damaged(typed) } else { copy typed.bytes }
  trace(input.utf8_lossy())
  with_tool(() => {
    expect run_command("", input) == as_command(plain.punch(input))
  })
}

test "unplayable notes are reported with their places, and no strip is printed" with scenarios {
  report = """
    wrong.txt:4:2: the box can't play C#4 (nearest: C4 or D4)
    wrong.txt:5:1: the box can't play A3 (nearest: C4)

    """
  with_tool(() => {
    expect run_command("wrong.txt") == CommandResult { exit_code: 1, stderr: report }
    expect run_command("", input: "")
      == CommandResult { exit_code: 1, stderr: "<stdin>:1:1: there's no tune here\n" }
  })
}

test "many mistakes each get a line" with scenarios {
  typed = "Eb4 x\n\n".repeat(600)
  with_tool(() => {
    expect run_command("", input: typed) == as_command(plain.punch(typed))
  })
}

// Reading strips back

test "--back types out the tune on a strip" with scenarios {
  typed = """
    tune: Waltz
    D6  |.....x.|
    Bb5 |......x|
    F#4 |.xx....|
    C4  |x....x.|

    """
  with_tool(() => {
    expect run_command("--back", input: waltz_strip) == CommandResult { stdout: typed }
    expect run_command("--back", input: "tune: Waltz\n")
      == CommandResult { exit_code: 1, stderr: "<stdin>:1:1: the strip is cut short\n" }
  })
}

test "--back types 64 beats to a stave, from a strip with CR LF and no last line ending"
    with scenarios {
  strip = strip_under("tune: Long\nshift: +3", "C5 x{".".repeat(62)}x..")
  typed = "tune: Long\nshift: +3\nA4  |x.......|{"........|".repeat(6)}.......x|\n\nA3  |..|\n"
  with_tool(() => {
    expect run_command("--back", input: strip.trim_end().replace("\n", "\r\n"))
      == CommandResult { stdout: typed }
  })
}

test "--back refuses a strip whose count of holes is wrong" with scenarios {
  strip = strip_under("tune: A", "C4 x.\nD4 .x").replace("2 holes", "1 hole")
  stderr = "<stdin>:9:10: this isn't a strip as it was printed: expected \"2 beats, 2 holes\"\n"
  with_tool(() => {
    expect run_command("--back", input: strip) == CommandResult { exit_code: 1, stderr }
  })
}

test "--back recovers as the plain version does" (size: u8, is_damaged: Bool) with scenarios {
  strips = samples.with_any_line_ends(plain.punch(samples.any_songbook(size)).printed)
  input = if is_damaged { samples.damaged(strips) } else { copy strips.bytes }
  trace(input.utf8_lossy())
  with_tool(() => {
    expect run_command("--back", input) == as_command(plain.recover(input))
  })
}

// Rows and comments

test "two hands can share a note, and --back types one row for it" with scenarios {
  typed = "tune: Two hands\n# right\nC5 |x...|\nG4 |.x..|\n# left\nG4 |...x|\nC4 |x.x.|\n"
  strip = strip_under("tune: Two hands", "C5 x...\nG4 .x.x\nC4 x.x.")
  with_tool(() => {
    expect run_command("", input: typed) == CommandResult { stdout: strip }
    expect run_command("--back", input: strip)
      == CommandResult { stdout: "tune: Two hands\nC5  |x...|\nG4  |.x.x|\nC4  |x.x.|\n" }
  })
}

test "a note can have several rows in a fitted or a shifted tune" with scenarios {
  typed =
    "tune: In D\nC#5 x...\nD4 .x..\nDb5 ..|x.\nD4 ---X\n\ntune: Low\nshift: 12\nG3 .x\nG3 x.\n"
  strips = [
    strip_under("tune: In D\nshift: -2", "B4 x.x.\nC4 .x.x"),
    strip_under("tune: Low\nshift: +12", "G4 xx"),
  ]
  with_tool(() => {
    expect run_command("--fit", input: typed) == CommandResult { stdout: strips.join("\n") }
  })
}

test "each row that repeats a mark is told which line had it first" with scenarios {
  typed = "G4 xx\n\nG4 ...x\nA#4 .x..\nG4 .x..\n  Bb4 xx..\nG4 .x.x\n"
  stderr = "<stdin>:6:3: {repeated(line: 4, beat: 2)}\n<stdin>:7:1: {repeated(line: 5, beat: 2)}\n"
  with_tool(() => {
    expect run_command("", input: typed) == CommandResult { exit_code: 1, stderr }
  })
}

test "a bar of spaces isn't dropped from the tune without a word" with scenarios {
  with_tool(() => {
    stderr = "<stdin>:1:9: {blank_bar}\n<stdin>:2:4: {blank_bar}\n"
    expect run_command("", input: "C4 |x...|    |\nE4 |    |x...|\n")
      == CommandResult { exit_code: 1, stderr }

    write_file("song.txt", "tune: In D\nC#5 |x.|.x|\nD4  |x.||\t |o.|\n")
    expect run_command("--fit song.txt")
      == CommandResult { exit_code: 1, stderr: "song.txt:3:9: {blank_bar}\n" }
  })
}

test "double bar lines, other spaces and other form feeds are still accepted" with scenarios {
  typed = "\u{c}tune: A\nC4   || x . ||. x|  \nE4 .x|\tx.\n# page\u{c} two\n\u{c}\nG4 |x|\n"
  with_tool(() => {
    expect run_command("", input: typed)
      == CommandResult { stdout: strip_under("tune: A", "C4 x..x.\nE4 .xx..\nG4 ....x") }
  })
}

test "a comment doesn't end a stave, so a row can be commented out" with scenarios {
  typed = "tune: A\r\nC4 x.\r\n# verse 2\r\n# E4 xx\r\nG4 .x\r\n\r\nC5 x\r\n"
  strip = plain.punch("tune: A\nC4 x..\nG4 .x.\nC5 ..x\n").printed
  with_tool(() => {
    expect run_command("", input: typed) == CommandResult { stdout: strip }
  })
}

test "a row with a sharp before its letter is a comment" with scenarios {
  with_tool(() => {
    expect run_command("", input: "tune: A\nC4 x.\n#F4 .x\n")
      == CommandResult { stdout: strip_under("tune: A", "C4 x.") }
  })
}

// Titles

test "white space around a title is dropped, and spaces beside one bar line take no time"
    with scenarios {
  typed = "tune:\u{c} Air \t\nC4     |x...|\nE4 |.x..|\n\ntune:\ng4 -\n"
  strips = [strip_under("tune: Air", "C4 x...\nE4 .x.."), strip_under("tune: Untitled", "G4 .")]
  with_tool(() => {
    expect run_command("", input: typed) == CommandResult { stdout: strips.join("\n") }
  })
}

test "a title keeps its direction marks, there and back" with scenarios {
  top = "tune: שלום\u{200f} \u{200e}2\u{61c}"
  with_tool(() => {
    expect run_command("", input: "{top}\nC4 x.\n")
      == CommandResult { stdout: strip_under(top, "C4 x.") }
    expect run_command("--back", input: strip_under(top, "G4 .x"))
      == CommandResult { stdout: "{top}\nG4  |.x|\n" }
  })
}

test "a title's report points at the character that has to go" with scenarios {
  with_tool(() => {
    expect run_command("", input: "  tune: Für\u{202e}Elise\nC4 x\n")
      == CommandResult { exit_code: 1, stderr: "<stdin>:1:13: {bad_title}\n" }
    expect run_command("--back", input: strip_under("tune: Für\u{202e}Elise", "C4 x"))
      == CommandResult { exit_code: 1, stderr: "<stdin>:1:11: {bad_title}\n" }
  })
}

test "any title comes through both ways as typed, or its first fault is reported" (
  is_indented: Bool,
) with scenarios {
  title = samples.any_title()
  trace(title)
  typed = concat([if is_indented { "\u{feff} \ttune: \t" } else { "tune:" }, title, "\nC4 x\n"])
  strip = concat(["\u{feff}tune: ", title, strip_under("", "C4 x")])
  with_tool(() => {
    punched = run_command("", input: typed)
    expect punched == as_command(plain.punch(typed))
    expect run_command("--back", input: strip) == as_command(plain.recover(strip))
    if punched.exit_code == 0 and not title.trim().is_empty() {
      expect run_command("--back", input: punched.stdout).stdout.bytes
        == concat(["tune: ", title.trim(), "\nC4  |x|\n"])
    }
  })
}

test "a joined file with no title is played on top of the one before, and shifted" with scenarios {
  with_tool(() => {
    expect run_command("", input: "tune: A\nshift: 2\nC4 x.\n" + "G4 .x\n")
      == CommandResult { stdout: strip_under("tune: A\nshift: +2", "D4 x.\nA4 .x") }
  })
}

// Shifting and fitting

test "a shifted strip says so under its title, and has the box's own columns" with scenarios {
  typed = "tune: In D\nshift: -2\nD5  |...x|\nC#5 |..x.|\nF#4 |.x..|\nD4  |x..x|\n\ntune: As typed\nD4 x.\n"
  strips = [
    strip_under("tune: In D\nshift: -2", "C5 ...x\nB4 ..x.\nE4 .x..\nC4 x..x"),
    strip_under("tune: As typed", "D4 x."),
  ]
  with_tool(() => {
    expect run_command("", input: typed) == CommandResult { stdout: strips.join("\n") }
    expect run_command("", input: "shift: 05\nG3 x")
      == CommandResult { stdout: strip_under("tune: Untitled\nshift: +5", "C4 x") }
    expect run_command("", input: waltz.replace("Waltz", "Waltz\nshift: 0"))
      == CommandResult { stdout: waltz_strip }
  })
}

test "--back types a strip's shift, and its rows at the pitches that were typed" with scenarios {
  strips = [
    strip_under("tune: In E\nshift: +8", "C4 x..\nE4 .x.\nB4 ..x"),
    strip_under("tune: Silence\nshift: -1", "C4 .."),
    strip_under("tune: Plain", "Bb4 x"),
  ].join("\n")
  typed = """
    tune: In E
    shift: +8
    Eb4 |..x|
    Ab3 |.x.|
    E3  |x..|

    tune: Silence
    shift: -1
    C#4 |..|

    tune: Plain
    Bb4 |x|

    """
  with_tool(() => {
    expect run_command("--back", input: strips) == CommandResult { stdout: typed }
    expect run_command("", input: typed) == CommandResult { stdout: strips }
  })
}

test "a tune's second shift line is refused, not counting one with a bad value" with scenarios {
  stderr = "<stdin>:1:1: {bad_shift}\n<stdin>:3:2: line 2 already gives this tune's shift\n"
  with_tool(() => {
    expect run_command("", input: "shift: 99\nshift: 1\n shift: 2\nB3 x\n")
      == CommandResult { exit_code: 1, stderr }
  })
}

test "a fitted strip gives the shift that was chosen" with scenarios {
  with_tool(() => {
    expect run_command("", input: "shift: fit\nEb4 x.x\n")
      == CommandResult { stdout: strip_under("tune: Untitled\nshift: +1", "E4 x.x") }
  })
}

test "a fitted tune ends at an indented title, and its comments aren't fitted" with scenarios {
  typed = "shift: fit\nEb4 x.\n# C2 xx\n \ttune: Next\nF#4 .x\n"
  strips = [strip_under("tune: Untitled\nshift: +1", "E4 x."), strip_under("tune: Next", "F#4 .x")]
  with_tool(() => {
    expect run_command("", input: typed) == CommandResult { stdout: strips.join("\n") }
  })
}

test "--fit fits each tune that has no shift line" with scenarios {
  typed = """
    tune: Fits
    G4 x.

    tune: Late sharp
    D4 x.
    F#4 .x

    C#5 x.
    G4 .x

    tune: Low
    # an octave up
      shift:12
    G3 x

    """
  strips = [
    strip_under("tune: Fits", "G4 x."),
    strip_under("tune: Late sharp\nshift: -2", "C4 x...\nE4 .x..\nB4 ..x.\nF4 ...x"),
    strip_under("tune: Low\nshift: +12", "G4 x"),
  ]
  with_tool(() => {
    write_file("book.txt", typed)
    expect run_command("--fit book.txt") == CommandResult { stdout: strips.join("\n") }
  })
}

test "--fit leaves a tune with a shift of zero, and fits one that asks as well" with scenarios {
  typed = "tune: Kept\nshift: 0\nG4 x\ntune: Fitted\nAb4 x\ntune: Asked\nshift: fit\nB3 x\n"
  strips = [
    strip_under("tune: Kept", "G4 x"),
    strip_under("tune: Fitted\nshift: +1", "A4 x"),
    strip_under("tune: Asked\nshift: +1", "C4 x"),
  ]
  with_tool(() => {
    expect run_command("--fit", input: typed) == CommandResult { stdout: strips.join("\n") }
  })
}

test "a shift of zero keeps a tune from --fit, but a refused shift line doesn't" with scenarios {
  with_tool(() => {
    expect run_command("--fit", input: "shift: 0\nEb4 x").stderr
      == "<stdin>:2:1: the box can't play Eb4 (nearest: D4 or E4)\n"
    expect run_command("--fit", input: "Eb4 x\nshift: 0").stderr
      == "<stdin>:2:1: a shift has to come before its tune's first row\n"
  })
}

// Line endings, form feeds and byte-order marks

test "a file from Windows gives the same strip" with scenarios {
  typed = "\u{feff}" + waltz.replace("\n", "\r\n").trim_end()
  with_tool(() => {
    expect run_command("", input: typed) == CommandResult { stdout: waltz_strip }
  })
}

test "rows that a carriage return hides in a comment aren't lost without a word" with scenarios {
  typed = "tune: A\nC4 x.\n\n# chorus\rE4 .x\rG4 x.\n\nC5 xx\n"
  with_tool(() => {
    write_file("song.txt", typed)
    expect run_command("song.txt")
      == CommandResult { exit_code: 1, stderr: "song.txt:4:9: {lone_return}\n" }
    expect run_command("", input: typed)
      == CommandResult { exit_code: 1, stderr: "<stdin>:4:9: {lone_return}\n" }
  })
}

test "two staves with a carriage return between them aren't punched as one" with scenarios {
  with_tool(() => {
    expect run_command("", input: "C4 x.\n\rD4 .x\n")
      == CommandResult { exit_code: 1, stderr: "<stdin>:2:1: {lone_return}\n" }
  })
}

test "two staves with a form feed between them aren't punched as one" with scenarios {
  with_tool(() => {
    expect run_command("", input: "C4 x.\n\u{c}D4 .x\n")
      == CommandResult { exit_code: 1, stderr: "<stdin>:2:1: {form_feed}\n" }
    expect run_command("", input: "C4 x.\n  \u{c}# verse 2\nD4 .x\n")
      == CommandResult { exit_code: 1, stderr: "<stdin>:2:3: {form_feed}\n" }
  })
}

test "a line's break is reported after missing rows, and not beside another mistake"
    with scenarios {
  stderr = """
    <stdin>:1:1: this tune has no rows
    <stdin>:1:1: {lone_return}
    <stdin>:3:2: the box can't play Eb4 (nearest: D4 or E4)
    <stdin>:4:1: {form_feed}

    """
  with_tool(() => {
    expect run_command("", input: "\rtune: A\ntune: B\n\u{c}Eb4 x\n\u{c}\rC4 x\n")
      == CommandResult { exit_code: 1, stderr }
  })
}

test "files that each have a byte-order mark can be joined" with scenarios {
  files = [
    "\u{feff}tune: A\r\nC4 x\r\n",
    "\u{feff}tune: B\r\nD4 .x\r\n",
    "\u{feff}# third\r\ntune: C\r\nE4 x\r\n",
  ]
  strips = plain.punch("tune: A\nC4 x\ntune: B\nD4 .x\ntune: C\nE4 x\n").printed
  with_tool(() => {
    expect run_command("", input: files.join("")) == CommandResult { stdout: strips }
  })
}

test "files of strips that each have a byte-order mark can be joined" with scenarios {
  strips = ["tune: A\nC4 x.", "tune: B\nD6 .x"].map(typed => "\u{feff}{plain.punch(typed).printed}")
  with_tool(() => {
    expect run_command("--back", input: strips.join(""))
      == CommandResult { stdout: "tune: A\nC4  |x.|\n\ntune: B\nD6  |.x|\n" }
  })
}

test "byte-order marks end no stave and take no column, and alone they're blank" with scenarios {
  with_tool(() => {
    expect run_command("", input: "C4 x.\n\u{feff}D4 .x\n\u{feff}\n\u{feff}\u{feff}C4 x\n")
      == CommandResult { stdout: plain.punch("C4 x.x\nD4 .x.").printed }
    stderr = "<stdin>:3:3: the box can't play Eb4 (nearest: D4 or E4)\n"
    expect run_command("", input: "\u{feff}tune: A\nC4 x\n\u{feff}  Eb4 x\n")
      == CommandResult { exit_code: 1, stderr }
  })
}

// Options, files and output

test "a missing file or a wrong option exits with 2" with scenarios {
  with_tool(() => {
    expect run_command("x")
      == CommandResult { exit_code: 2, stderr: "punchstrip: \"x\": no such file or folder\n" }
    expect run_command("--loud").exit_code == 2
  })
}

test "--fit with --back is a wrong option" with scenarios {
  with_tool(() => {
    result = run_command(each("--fit --back", "--back --fit"), input: waltz_strip)
    expect result.exit_code == 2 and result.stdout == ""
    expect result.stderr.contains("--fit can't be used with --back")
  })
}

test "a reader that goes away ends the tool with 141" with scenarios {
  with_tool(() => {
    process = start_command("waltz.txt")
    process.close_output()
    expect process.wait_for_exit(1m) == 141
  })
}

test "a songbook that's saved again during its reading isn't mixed with the old one"
    with scenarios {
  first = "tune: a\nC4 x.\n".repeat(400)
  with_tool(() => {
    write_file("book.txt", first)
    (result, _) = sim.pause_at_file_operation(
      5,  // The second read.
      1m,
      () => run_command("book.txt"),
      _ => write_file("book.txt", first.replace("C4", "D4")),
    )

    expect not (result.stdout.contains("| O .") and result.stdout.contains("| . O"))
  })
}

test "a file that's written at any moment gives one version's strips, or none" with scenarios {
  // The larger one is read in pieces, on several cores.
  middle = each(10_000, 1_200_000)
  before = spread_out("C4", middle)
  after = spread_out("D4", middle + each(-3, 0, 3))
  (operation, last_operation) = (each(1..=12), 12)
  with_tool(() => {
    write_file("book.txt", before)
    (result, written) = sim.pause_at_file_operation(
      operation,
      1m,
      () => run_command("book.txt"),
      _ => write_file("book.txt", after),
    )

    if operation == last_operation { expect written is none }  // So none was left out.
    if result.exit_code == 2 and written is not none {
      stderr = "punchstrip: \"book.txt\": it has changed since it was read\n"
      expect result == CommandResult { exit_code: 2, stderr }
    } else {
      expect [before, after].any(typed => result == as_command(plain.punch(typed)))
    }
  })
}
