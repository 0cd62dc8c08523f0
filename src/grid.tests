// Some marks for one tooth, which may begin anywhere in a tile.
data Run { tooth: Tooth, first_beat: u8, marks: u64 }

fn melody_of(runs: [Run]) -> Melody {
  var melody = Melody()
  melody.reset(runs.map(run => run.first_beat + run.marks.bit_width()).max() else 0)
  for run in runs { melody.add_marks(run.tooth, run.first_beat, run.marks) }
  melody
}

fn strip_of(segment: Segment) -> Strip {
  var marks = Marks()
  for tooth, row in segment.rows { marks.set(tooth, row) }
  marks.to_strip()
}

fn segments_of(melody: Melody) -> List<Segment> {
  List.filled_by(melody.segment_count(), at => melody.segment(at))
}

fn strips_of(melody: Melody) -> List<Strip> {
  segments_of(melody).map(segment => strip_of(segment))
}

fn holes_of(strip: Strip, beat: Size) -> Holes { strip.holes_at(beat / 8, beat % 8) }

// This counts those in the padding too.
fn count_holes(strips: [Strip]) -> Int {
  strips.sum(strip => strip.tiles.sum(row => row.sum(byte => byte.count_ones())))
}

test "the strip is the one made by moving marks one at a time" (runs: List<Run>) {
  melody = melody_of(runs)
  strips = strips_of(melody)
  expect segments_of(melody).sum(segment => segment.beats) == melody.beats
  var expected = List.filled(melody.beats, u32(0))
  for run in runs {
    for bit in 0..64 {
      if (run.marks >> bit) & 1 == 1 { expected[run.first_beat + bit] |= u32(2) << run.tooth }
    }
  }

  for beat, holes in expected { expect holes_of(strips[beat / 64], beat % 64) == holes }
  expect count_holes(strips) == expected.sum(holes => holes.count_ones())
}

test "a tooth's marks can be read from any beat" (run: Run, first_beat: u8) {
  marks = melody_of([run]).marks_from(run.tooth, first_beat)
  for bit in 0..64 {
    in_run = Int(first_beat) + bit - run.first_beat
    expect (marks >> bit) & 1 == if 0 <= in_run < 64 { (run.marks >> in_run) & 1 } else { 0 }
  }
}

test "transposing back recovers the melody" (runs: List<Run>) {
  for segment in segments_of(melody_of(runs)) {
    expect strip_of(segment).to_segment(segment.beats) == segment
  }
}

test "a strip that's read a beat at a time is the same strip" (segment: Segment) {
  strip = strip_of(segment)
  var read = Strip()
  for beat in 0..max_beats { read.set(beat / 8, beat % 8, holes_of(strip, beat)) }
  expect read == strip
}

test "holes in the padding aren't transposed back" (beats: Beats) {
  var full = Strip()
  for beat in 0..max_beats { full.set(beat / 8, beat % 8, tooth_columns) }
  expect full.to_segment(beats).rows.sum(row => row.count_ones()) == tooth_count * beats
}

test "padding stays empty beside a melody that's all marks" {
  beats = each(1..=17)
  var melody = Melody()
  melody.reset(beats)
  for tooth in 0..tooth_count { melody.add_marks(tooth, 0, (u64(1) << beats) - 1) }
  expect count_holes(strips_of(melody)) == tooth_count * beats
}
