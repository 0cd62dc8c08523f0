import ./helpers { punched }
import ./plain
import ./samples

// This comes after a sample, so that its last stave isn't too near the end to be read at once.
const filler = "#{"-".repeat(reach)}\n"

const narrow = "C4 |x..|.X|\nF#4 |-.x|..|\nbb5   |...|x.|\n"
const wide = "D6|{"x.......|".repeat(8)}\r\nGb4|{".......x|".repeat(8)}\r\n"

test "ordinary staves are read at once" {
  var rows = [u64(0); tooth_count]
  (rows[0], rows[4], rows[16]) = (0b10001, 0b00100, 0b01000)
  expect read_stave("{narrow}\n{filler}", 0)
    == Found { segment: Segment { beats: 5, rows }, end: narrow.size + 1, lines: 4 }
  expect read_stave("{narrow}tune: b\n{filler}", 0)?.end == narrow.size
  expect read_stave("{wide}\r\n{filler}", 0)?.segment.rows[4] == 0x8080_8080_8080_8080
  expect read_stave("C4 x..x\nD4  ....\n\n{filler}", 0)?.segment.rows[0] == 0b1001
}

test "so are staves with spaces and double bar lines, even just before a blank bar" {
  keys = "|| x . ||\tx |" + " . |".repeat(each(0, 20))
  expect read_stave("C4 {keys} \nD4 {keys} \n\n{filler}", 0)?.lines == 3
  expect read_stave("C4 {keys}\n\n| |\n{filler}", 0)?.lines == 2
}

test "a row's line feed can be anywhere in either window" {
  for beats in 1..=66 {
    for spaces_after in [0, 1, 61, 62, 63] {
      row = "{"x.x".repeat(beats)[..beats]}{" ".repeat(spaces_after)}\n"
      typed = "tune: a\nC4 {row}A#4 {row}\n{filler}"
      expect punched(typed) == plain.punch(typed)
    }
  }
}

test "a lined-up stave loses none of a note's rows, and no repeated mark gets through" {
  keys = ["..", "x.", ".x", "xx"]
  typed = "tune: a\nBb4 |{each(keys)}|\nC4  |x.|\nA#4 |{each(keys)}|\n\n{filler}"
  expect punched(typed) == plain.punch(typed)
}

test "a lined-up blank bar is reported, wherever it begins and ends in the windows" {
  (width, opening) = (each(1, 2, 62, 63, 64, 65), each(" ", ""))
  for start in 0..130 - width {
    keys = "{opening}{"|x ".repeat(start)[..start]}|{" ".repeat(width)}|x\n"
    typed = "tune: a\nC4{keys}A#4{keys}\n{filler}"
    expect punched(typed) == plain.punch(typed)
  }
}

test "a stave with any one byte changed is read as the plain version reads it" {
  stave = each("{narrow}\n", "C4 x.\nD4 .x\n\n", "{wide}\r\n")
  byte = each("xX.,/-| \t\r\n#b48\u{0}@`".bytes)
  for at in 0..stave.size {
    typed = concat(["tune: a\n", stave[..at], [byte], stave[at + 1..], filler])
    expect punched(typed) == plain.punch(typed)
  }
}

test "generated songbooks are read as the plain version reads them" (size: u8, mistakes: u8) {
  var typed = concat(["\n", samples.any_songbook(size), "\n"])
  for _ in 0..mistakes % 3 { typed = concat([samples.damaged(typed), "\n"]) }
  typed.extend(filler)
  trace(typed.utf8_lossy())
  expect punched(typed) == plain.punch(typed)
}
