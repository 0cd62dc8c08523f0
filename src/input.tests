// Pieces are tiny here, so that a small songbook is cut in many places and shared among the cores.
import sim
import system { FakeDisk, FakeStdin }
import ./buffer { Buffer }
import ./helpers { outcome_of }
import ./paper
import ./plain { Outcome }
import ./read_back
import ./retype
import ./samples
import ./songbook

with Fs, Disk, FileInfo, FileControl = FakeDisk.new()

// Small pieces cut lines at every place, but another core only reads from a piece that has a whole
// tune in it. So the range of sizes that a test draws from goes with the size of its tunes.
table Pieces     | step: Int {
  for_fitting    | 1  // These are small, so that a tune is often held over several of them.
  for_tunes      | 3
  for_strips     | 8  // Even a strip of one beat takes nearly 300 bytes.
  for_long_tunes | 9  // Sharing marks out, or adding blank bars, can make a tune much larger.
}

fn size_of(pieces: Pieces, drawn: u8) -> Size { 1 + pieces.step * Int(drawn) }

// Reads the input both at offsets and in order.
fn check<R: LineReader>(
  fresh: R,
  input: [u8],
  piece_size: Size,
  add_page: fn(edit Buffer, Page),
  expected: Outcome,
) {
  io.save("book", input)
  expect outcome_of(() => read_file(fresh, io.open("book"), input.size, piece_size), add_page)
    == expected
  expect outcome_of(() => read_stream(fresh, io.reader("book"), piece_size), add_page) == expected
}

fn check_punch(typed: [u8], piece_size: Size, expected: Outcome, fits_all: Bool = false) {
  check(songbook.Reader(fits_all), typed, piece_size, paper.add_page, expected)
}

fn check_back(strips: [u8], piece_size: Size, expected: Outcome) {
  check(read_back.Reader(), strips, piece_size, retype.add_page, expected)
}

fn with_mistakes(input: [u8], count: Int) -> List<u8> {
  var changed = copy input
  for _ in 0..count {
    if not changed.is_empty() { changed = samples.damaged(changed) }
  }

  changed
}

// Cutting the input into pieces

test "a songbook that's read in pieces is the plain version's" (size: u8, piece: u8, mistakes: u8) {
  typed = "{samples.any_songbook(size)}\n{"tune: a\nC4 x.\n\nD4 .\n".repeat(size % 32)}"
  input = with_mistakes(typed, mistakes % 3)
  trace(input.utf8_lossy())
  check_punch(input, size_of(:for_tunes, piece), plain.punch(input))
}

test "strips that are read in pieces are the plain version's" (size: u8, piece: u8, mistakes: u8) {
  strips = plain.punch("tune: a\nC4 x.\nD6 xx\ntune: b\nG4 x\n".repeat(1 + size % 12)).printed
  input = with_mistakes(samples.with_any_line_ends(strips), mistakes % 3)
  trace(input.utf8_lossy())
  check_back(input, size_of(:for_strips, piece), plain.recover(input))
}

test "mistakes keep their order and their lines beside tunes that other cores have read" {
  tunes = "tune: a\nC4 x\n".repeat(4)
  typed = "{tunes}tune: bare\n{tunes}C4 x\n{tunes}D4 xx\n{tunes}tune: last"
  expect plain.punch(typed).problems.map(found => found.line) == [9, 18, 27, 36]
  check_punch(typed, each(1..=80), plain.punch(typed))
}

test "the middle of an ordinary piece is read by the core that has it" {
  typed = "tune: a\nC4 x\n".repeat(4)
  expect read_piece(songbook.Reader(), typed) is :read(_, Tunes { lines: 4, .. }, _)
  strips = plain.punch(typed).printed
  for piece in [strips, strips.replace("\n", "\r\n")] {
    expect read_piece(read_back.Reader(), piece) is :read(_, Tunes { lines: 18, .. }, _)
  }
}

test "a file that has become shorter isn't taken for a whole songbook" {
  io.save("book", "C4 x\n")
  expect read_file(songbook.Reader(), io.open("book"), 9, 2) fails io.Error { reason: :busy, .. }
}

// Rows

test "sharing a row's marks out doesn't change the strip" (size: u8, piece: u8, fits_all: Bool) {
  typed = samples.any_songbook(size).replace("shift: ", if fits_all { "# " } else { "shift: " })
  input = samples.with_marks_shared_out(typed)
  trace(input)
  expected = plain.punch(typed, fits_all)
  expect expected.problems.is_empty()
  check_punch(input, size_of(:for_long_tunes, piece), expected, fits_all)
}

test "mistakes among a note's rows are the plain version's" (size: u8, piece: u8, mistakes: u8) {
  var input = with_mistakes(samples.with_marks_shared_out(samples.any_songbook(size)), mistakes % 3)

  // Another row may have these marks already.
  for _ in 0..min(mistakes / 8, input.size) {
    at = Sim.below(input.size)
    if input[at] == '.' { input[at] = 'x' }
  }

  trace(input.utf8_lossy())
  check_punch(input, size_of(:for_long_tunes, piece), plain.punch(input))
}

test "a blank bar anywhere in a songbook is reported" (size: u8, piece: u8, fits_all: Bool) {
  tunes = "tune: a\nC4 |x.|..|\nE4 |.x|x.|\n\n".repeat(size % 16)
  input = samples.with_blank_bar("{samples.any_songbook(size).trim_end()}\n{tunes}")
  trace(input)
  expected = plain.punch(input, fits_all)
  expect expected.problems.any(found => found.reason is :blank_bar)
  check_punch(input, size_of(:for_long_tunes, piece), expected, fits_all)
}

// Fitting

test "a tune is fitted as a whole, wherever the pieces are cut" {
  late_sharp = "tune: a\nshift: fit\nD4 x.\nF#4 .x\n\nG4 x\n\nC#5 x\n"
  typed = "{late_sharp}tune: b\nC4 x\ntune: c\nshift: 12\nG3 x\n".repeat(4) + each("", "C9 x")
  check_punch(typed, size_of(:for_tunes, u8(each(0..50))), plain.punch(typed))
}

test "fitting every tune, in pieces, is as the plain version does it" (
  size: u8,
  piece: u8,
  mistakes: u8,
) {
  tunes = "tune: a\nD4 x.\nF#4 .x\n\nC#5 .\n".repeat(size % 8)
  typed = "{samples.any_songbook(size)}\n{tunes}".replace("shift: ", "# ")
  input = samples.with_byte_order_marks(with_mistakes(typed, mistakes % 3))
  trace(input.utf8_lossy())
  expected = plain.punch(input, fits_all: true)
  if mistakes % 3 == 0 { expect expected.problems.is_empty() }
  check_punch(input, size_of(:for_fitting, piece), expected, fits_all: true)
}

test "fitting every tune moves none in a songbook that's accepted already" (size: u8, piece: u8) {
  typed = samples.any_songbook(size)
  trace(typed)
  check_punch(typed, size_of(:for_tunes, piece), plain.punch(typed), fits_all: true)
}

// Line endings, indents and byte-order marks

test "whatever the line endings, every row is punched or there's a mistake" (size: u8, piece: u8) {
  tunes = "tune: a\n# verse\nC4 x.\nE4 .x\n\n# chorus\nD4 x\n".repeat(size % 16)
  typed = "{samples.any_songbook(size).trim_end()}\n{tunes}"
  input = samples.with_mixed_line_ends(typed)
  trace(input)
  expected = plain.punch(input)
  with_line_feeds = input.replace("\r\n", "\n")
  if with_line_feeds.has('\r') {
    expect not expected.problems.is_empty()
  } else {
    expect expected == plain.punch(with_line_feeds)
  }

  check_punch(input, size_of(:for_tunes, piece), expected)
}

test "a row or a comment is only accepted after spaces and tabs" (
  size: u8,
  piece: u8,
  fits_all: Bool,
) {
  tunes = "tune: a\n# verse\nC4 x.\nE4 .x\n\n# chorus\nD4 x\n".repeat(size % 16)
  typed = samples.with_odd_indents("{samples.any_songbook(size).trim_end()}\n{tunes}")
  trace(typed)
  expected = plain.punch(typed, fits_all)
  for at, line in typed.lines() {
    text = line.trim_start()
    if text.is_empty() or text.starts_with("tune:") or text.starts_with("shift:") { continue }
    if line[..line.size - text.size].bytes.any(byte => byte is not ' ' | '\t') {
      expect expected.problems.any(found => found.line == at + 1)
    }
  }

  input = samples.with_byte_order_marks(typed)
  check_punch(input, size_of(:for_tunes, piece), expected, fits_all)
}

test "byte-order marks that start lines change no strip or report" (
  size: u8,
  piece: u8,
  mistakes: u8,
) {
  typed = "{samples.any_songbook(size)}\n{"tune: a\nC4 x.\n\nD4 .\n".repeat(size % 32)}"
  unmarked = with_mistakes(typed, mistakes % 3)
  input = samples.with_byte_order_marks(unmarked)
  trace(input.utf8_lossy())
  check_punch(input, size_of(:for_tunes, piece), plain.punch(unmarked))
}

test "byte-order marks that start lines change nothing for --back" (
  size: u8,
  piece: u8,
  mistakes: u8,
) {
  strips = plain.punch(
    "tune: a\nC4 x.\nD6 xx\ntune: b\nG4 {"x..".repeat(25)}\n".repeat(1 + size % 4)
  ).printed
  unmarked = with_mistakes(samples.with_any_line_ends(strips), mistakes % 3)
  input = samples.with_byte_order_marks(unmarked)
  trace(input.utf8_lossy())
  check_back(input, size_of(:for_strips, piece), plain.recover(unmarked))
}

test "a strip that's cut short is reported in the same place if byte-order marks follow it" {
  strip = plain.punch("C4 x.").printed.lines()
  unmarked = "{strip[..each(1..=strip.size)].join("\n")}\n"
  input = "{unmarked}{"\u{feff}".repeat(each(1, 2))}"
  check_back(input, each(1, 100), plain.recover(unmarked))
}
