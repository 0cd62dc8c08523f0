import ./plain

table Key | byte: u8 | is_marked: Bool? {
  mark    | 'x'      | true
  capital | 'X'      | true
  dot     | '.'      | false
  dash    | '-'      | false
  bar     | '|'      | none
  space   | ' '      | none
  tab     | '\t'     | none
}

fn packed(typed: [u8]) -> List<Run> {
  var runs: List<Run> = [Run { beats: 1, marks: 1 }]  // This is left over from an earlier row.
  pack(typed, edit runs)
  runs
}

test "bar lines and spaces take no time" {
  expect packed("|x..x| .x-X|") == [Run { beats: 8, marks: 0b1010_1001 }]
  expect packed("") == []
}

test "a block can be all marks, or have one at its very end" {
  expect packed("x".repeat(64)) == [Run { beats: 64, marks: u64.max_value() }]
  expect packed("|".repeat(63) + "x") == [Run { beats: 1, marks: 1 }]
}

// The keys are repeated so that a row crosses several blocks, at a different place each time.
test "packing agrees with reading one key at a time" (pattern: List<Key>, size: u8) {
  keys = if pattern.is_empty() {
    pattern
  } else {
    List.filled_by(size, at => pattern[at % pattern.size])
  }

  typed = keys.map(key => key.byte)
  blank_bar = plain.first_blank_bar(typed)
  runs = packed(typed) catch mistake {
    expect mistake.offset == blank_bar and mistake.reason is :blank_bar
    return
  }

  expect blank_bar is none
  var beats = List<Bool>()
  for run in runs {
    expect run.marks.bit_width() <= run.beats
    for bit in 0..run.beats { beats.push((run.marks >> bit) & 1 == 1) }
  }

  expect beats == keys.filter_map(key => key.is_marked)
}

test "every other byte is refused, at its own offset" {
  for offset in [0, 31, 32, 63, 64, 129] {
    for byte in 0..256 {
      if Key.all.any(key => key.byte == byte) { continue }
      var typed = List.filled(130, u8('.'))
      typed[offset] = u8(byte)
      _ = packed(typed) catch mistake {
        expect mistake == Mistake { offset, reason: :stray }
        continue
      }

      panic("byte {byte} was accepted")
    }
  }
}

test "a blank bar is found across any number of blocks, and needs both of its bar lines" {
  spaces = " ".repeat(each(1, 2, 62, 63, 64, 65, 128, 200))
  for offset in 0..130 {
    before = "x".repeat(offset)
    expect packed("{before}|{spaces}|") fails Mistake { offset: found, reason: :blank_bar }
      and found == offset
    for after in ["|{spaces}x|", "|x{spaces}|", "{spaces}||{spaces}x"] {
      expect packed(before + after).sum(run => run.beats) == offset + 1
    }
  }
}

test "a row's first repeated mark is found at any beat, wherever the bar lines are" {
  beats = 140
  for beat in 0..beats {
    var melody = Melody()
    melody.reset(beats)
    add_to(edit melody, 3, packed(".".repeat(beat) + "x".repeat(beats - beat)))

    expect first_repeat(melody, 3, packed("x| ".repeat(beats))) == beat
    expect first_repeat(melody, 3, packed("x| ".repeat(beat) + ".".repeat(beats - beat))) is none
    expect first_repeat(melody, 4, packed("x".repeat(beats))) is none
  }
}
