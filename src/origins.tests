data TypedRow { tooth: Tooth, marked: List<u8> }

test "each mark is traced to the first line that typed it" (rows: List<TypedRow>) {
  var melody = Melody(), origins = Origins(), runs = List<Run>()
  melody.reset(256)
  for line, typed in rows {
    keys = List.filled_by(256, beat => if typed.marked.has(u8(beat)) { "x|" } else { "." })
    row.pack(keys.join(""), edit runs)
    origins.add_row(line, melody, typed.tooth, runs)
    row.add_to(edit melody, typed.tooth, runs)
  }

  for typed in rows {
    for beat in typed.marked {
      first = rows.find_where(other => other.tooth == typed.tooth and other.marked.has(beat))
      expect origins.line_of(typed.tooth, beat) == first
    }
  }
}

test "rows that add no marks don't make a search longer" {
  var melody = Melody(), origins = Origins()
  melody.reset(2)
  for line, marks in [u64(0b01), 0b00, 0b10, 0b10, 0b11] {
    origins.add_row(line, melody, 0, [Run { beats: 2, marks }])
    melody.add_marks(0, 0, marks)
  }

  expect origins.later.size == 1
}
