import ./plain

fn shift_for(notes: Str) -> Shift {
  best_shift(notes.words().map(name => box.parse_pitch(name) else panic("{name} isn't a note")))
}

test "the fewest unplayable rows win, then the nearest shift, then the upward one" {
  expect shift_for("D4 E4 F#4 G4 A4 B4 C#5 D5") == -2
  expect shift_for("G4") == 0
  expect shift_for("Eb4") == 1
}

test "rows are counted, and not notes" {
  expect shift_for("C2 C8") == -22
  expect shift_for("C2 C8 C2") == 24
}

test "the whole range is tried, and no more" {
  expect shift_for("C1") == 36 and shift_for("D9") == -36
  expect shift_for(each("", "B0", "Eb9", "Cb0 B#9")) == 0
}

test "the shift is the plain version's" (notes: List<u8>, lowest: u8, span: u8) {
  rows = notes.map(note => Int(lowest) % 90 + Int(note) % (1 + Int(span) % 40))
  expect best_shift(rows) == plain.best_shift(rows)
}
