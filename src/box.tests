fn pitch_of(name: Str) -> Pitch { parse_pitch(name) else panic("{name} isn't a note") }

test "the comb, in semitones above C0" {
  expect pitches == [48, 50, 52, 53, 54, 55, 57, 58, 59, 60, 62, 64, 65, 66, 67, 69, 70, 71, 72, 74]
  expect note_names.size == tooth_count
}

test "each tooth is found by its name" (tooth: Tooth) {
  expect tooth_for(pitch_of(note_names[tooth])) == tooth
}

test "two spellings of a note are one pitch" {
  (one, other) = each(("A#4", "Bb4"), ("Gb5", "F#5"), ("Cb5", "B4"), ("B#3", "C4"), ("bb4", "Bb4"))
  expect pitch_of(one) == pitch_of(other)
}

test "other words aren't notes" {
  expect parse_pitch(each("", "C", "4", "H4", "C#", "C##4", "CB4", "C44", "C-1")) is none
}

test "a note that the box lacks has no tooth, but has neighbors" {
  expect tooth_for(pitch_of(each("B3", "C#4", "D#6"))) is none
  expect neighbors(pitch_of("B3"), 0) == ["C4"]
  expect neighbors(pitch_of("C#4"), 0) == ["C4", "D4"]
  expect neighbors(pitch_of("D#6"), 0) == ["D6"]
}

test "under a shift, the neighbors are notes to type" {
  expect neighbors(pitch_of("F4"), -2) == ["E4", "F#4"]
  expect neighbors(pitch_of("Cb0"), 36) == ["C1"]
  expect neighbors(pitch_of("B#9"), -36) == ["D9"]
}
