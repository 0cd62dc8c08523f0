import ./helpers { recovered, recovered_book, reports_of, typed_book }
import ./plain { Outcome }
import ./retype

fn printed(book: [pages.Page]) -> List<u8> { pages.text_of(book, paper.add_page).into_bytes() }

fn problems_in(strips: [u8]) -> List<Text> { reports_of(recovered(strips)) }

const two_tunes = "tune: a\nC4 x..\nD6 .xx\ntune: b\nF5 x.x.x.x.x.x\n"

test "printed strips read back as the tunes that were typed" {
  book = typed_book(two_tunes)
  expect pages.tunes_in(recovered_book(printed(book))) == pages.tunes_in(book)
}

test "a lost beat, a lost hole and a stray character are each noticed" {
  strips = printed(typed_book(two_tunes))
  damaged = "this isn't a strip as it was printed: expected"
  second_beat = "| . . . . . . . . . . . . . . . . . . . O | 2"
  expect problems_in(strips.replace("{second_beat}\n", "")) == ["7:45: {damaged} \"{second_beat}\""]
  expect problems_in(strips.replace("| O", "| .")) == ["10:10: {damaged} \"3 beats, 2 holes\""]
  expect problems_in(strips.replace("| .", "| ?")) == ["7:3: {damaged} \"{second_beat}\""]
  expect problems_in("C4 x") == ["1:1: {damaged} \"tune:\""]
}

test "a strip that's cut short anywhere is refused" {
  strip = printed(typed_book("C4 x.x"))
  for size in 0..strip.size - 1 { expect not problems_in(strip[..size]).is_empty() }
}

test "no change to one byte reads back as another melody" (position: u16, byte: u8) {
  book = typed_book(two_tunes)
  var strips = printed(book)
  strips[Int(position) % strips.size] = byte
  changed = recovered_book(strips) catch _ { return }
  expect pages.tunes_in(changed).map(tune => tune.beats)
    == pages.tunes_in(book).map(tune => tune.beats)
}

test "ordinary lines are read many at once" {
  strip = plain.punch("C4 {"x.".repeat(100)}").printed
  var at: Size = strip.find_bytes("| O") else panic("no beats"), read = Strip()
  expect paper.read_beats(strip, edit at, 0, edit read) == 64
  expect paper.read_beats(strip, edit at, 64, edit read) == 64
  expect strip[at..].starts_with("| O {". ".repeat(19)}| 129\n")
}

test "a line with any one byte changed is read as the plain version reads it" {
  strip = plain.punch("C4 {"x.".repeat(6)}\nD6 {"x..".repeat(4)}").printed.bytes
  start = (strip.find_bytes("| 9\n") else panic("no ninth beat")) + 2
  byte = each("O.| 1\r\n".bytes)
  for at in start..start + 50 {
    changed = concat([strip[..at], [byte], strip[at + 1..]])
    expect recovered(changed) == plain.recover(changed)
  }
}

test "a strip is read past the end of the table of numbers" {
  book = typed_book("G5 {"x..".repeat(3400)}")
  expect pages.text_of(recovered_book(printed(book)), retype.add_page)
    == pages.text_of(book, retype.add_page)
}

test "every shift is read back, with the note that was typed for each tooth" {
  shift = each(-36..=36)
  rows = List.filled_by(20, tooth => "{plain.typed_note(19 - tooth, shift).pad_end(3)} |x|\n")
  line = if shift == 0 { "" } else { "shift: {if shift > 0 { "+" } else { "" }}{shift}\n" }
  typed = "tune: a\n{line}{rows.join("")}"
  expect recovered(printed(typed_book(typed))) == Outcome { printed: typed }
}

test "a shift line is only taken as it would be printed, and straight under the title" {
  (line, place) = each(
    ("shift: 2", "2:8:"),
    ("shift: +02", "2:9:"),
    ("shift:+2", "2:7:"),
    ("shift: +2 ", "2:10:"),
    (" shift: +2", "2:2:"),
    ("shift: +0", "2:1:"),
    ("shift: +37", "2:1:"),
    ("shift: fit", "2:1:"),
    ("\nshift: +2", "2:1:"),
    ("shift: +2\nshift: +2", "3:1:"),
    ("{paper.heading[0]}\nshift: +2", "3:1:"),
  )

  strip = printed(typed_book("shift: 2\nC4 x")).replace("shift: +2", line)
  expect problems_in(strip) is [report] and report.starts_with(place)
  expect recovered(strip) == plain.recover(strip)
}
