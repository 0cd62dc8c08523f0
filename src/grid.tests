// Some marks for one tooth, which may begin anywhere in a tile.
data Run { tooth: Tooth, first_beat: u8, marks: u64 }

fn melody_of(runs: [Run]) -> Melody {
  var melody = Melody()
  for run in runs {
    melody.lengthen(max(run.first_beat + run.marks.bit_width() - melody.beats, 0))
    melody.add_marks(run.tooth, run.first_beat, run.marks)
  }

  melody
}

test "the strip is the one made by moving marks one at a time" (runs: List<Run>) {
  strip = melody_of(runs).to_strip()
  var expected = List.filled(strip.beats, u32(0))
  for run in runs {
    for bit in 0..64 {
      if (run.marks >> bit) & 1 == 1 { expected[run.first_beat + bit] |= u32(1) << run.tooth }
    }
  }

  for beat, holes in expected { expect strip.holes_at(beat) == holes }
  expect strip.tiles.sum(tile => tile.count_ones()) == expected.sum(holes => holes.count_ones())
}

test "transposing back recovers the melody" (runs: List<Run>) {
  melody = melody_of(runs)
  expect melody.to_strip().to_melody() == melody
}

test "padding stays empty beside a melody that's all marks" {
  beats = each(1..=17)
  var melody = Melody()
  melody.lengthen(beats)
  for tooth in 0..tooth_count { melody.add_marks(tooth, 0, (u64(1) << beats) - 1) }
  expect melody.to_strip().tiles.sum(tile => tile.count_ones()) == tooth_count * beats
}
