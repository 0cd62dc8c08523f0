// What's printed for a strip, a mark at a time. Only claims use this, and the code shares none of
// it.
import ./box { tooth_count }
import ./grid { Holes, Melody, Segment, Strip }

// A chord says for each tooth whether it's played at a beat.
pub spec fn chord_of(holes: Holes) -> [Bool] {
  range_list(0, tooth_count).map(tooth => has_bit(holes, tooth + 1))
}

pub spec fn strip_chord(strip: Strip, beat: Int) -> [Bool] {
  range_list(0, tooth_count).map(tooth => strip.plays(tooth, beat))
}

pub spec fn strip_chords(strip: Strip, from: Int, to: Int) -> [[Bool]] {
  range_list(from, to).map(beat => strip_chord(strip, beat))
}

pub spec fn segment_chord(segment: Segment, beat: Int) -> [Bool] {
  range_list(0, tooth_count).map(tooth => has_bit(segment.rows[tooth], beat))
}

pub spec fn segment_chords(segment: Segment) -> [[Bool]] {
  range_list(0, segment.beats).map(beat => segment_chord(segment, beat))
}

pub spec fn melody_chord(melody: Melody, beat: Int) -> [Bool] {
  range_list(0, tooth_count).map(tooth => melody.plays(tooth, beat))
}

pub spec fn melody_chords(melody: Melody, count: Int) -> [[Bool]] {
  range_list(0, count).map(beat => melody_chord(melody, beat))
}

pub spec fn cells(chord: [Bool]) -> [u8] {
  claim result.size == 2 * chord.size
  claim every at in 0..result.size {
    result[at] == if at % 2 == 1 { ' ' } else if chord[at / 2] { 'O' } else { '.' }
  }

  last = chord.last() else return []
  cells(chord[..chord.size - 1]) + if last { "O ".bytes } else { ". ".bytes }
}

pub spec fn edged(chord: [Bool]) -> [u8] { "| ".bytes + cells(chord) + "| ".bytes }

pub spec fn line_end(number: Int) -> [u8] { signed_decimal(number) + ['\n'] }

pub spec fn beat_line(chord: [Bool], number: Int) -> [u8] { edged(chord) + line_end(number) }

// A line for each chord, numbered on from the beats before them.
pub spec fn beat_lines(chords: [[Bool]], beats_before: Int) -> [u8] {
  last = chords.last() else return []
  beat_lines(chords[..chords.size - 1], beats_before) + beat_line(last, beats_before + chords.size)
}

pub spec fn title_lines(title: [u8]) -> [u8] { "\ntune: ".bytes + title + ['\n'] }

pub spec fn shift_line(shift: Int) -> [u8] {
  (if shift > 0 { "shift: +".bytes } else { "shift: ".bytes }) + signed_decimal(shift) + ['\n']
}

pub spec fn tally_line(beats: Int, holes: Int) -> [u8] {
  decimal_with_commas(beats)
    + (if beats == 1 { " beat, ".bytes } else { " beats, ".bytes })
    + decimal_with_commas(holes)
    + (if holes == 1 { " hole\n".bytes } else { " holes\n".bytes })
}

// One beat has been given these holes.
pub spec fn has_new_beat(was: Strip, strip: Strip, new_beat: Int, holes: Holes) -> Bool {
  every tooth in 0..tooth_count {
    every beat in 0..64 {
      strip.plays(tooth, beat)
        == if beat == new_beat { has_bit(holes, tooth + 1) } else { was.plays(tooth, beat) }
    }
  }
}

pub proof fn new_beat_adds_line(
  was: Strip,
  strip: Strip,
  from: Int,
  to: Int,
  holes: Holes,
  beats_before: Int,
) {
  require 0 <= from <= to < 64, has_new_beat(was, strip, to, holes)
  claim beat_lines(strip_chords(strip, from, to + 1), beats_before)
    == beat_lines(strip_chords(was, from, to), beats_before)
      + beat_line(chord_of(holes), beats_before + to - from + 1)
  claim every beat in 0..64 {
    beat == to or strip_chord(strip, beat) == strip_chord(was, beat)
  }

  prove every beat in 0..64 {
    beat == to or strip_chord(strip, beat) == strip_chord(was, beat)
  }

  prove strip_chord(strip, to) == chord_of(holes)
}

// Two melodies never print alike. So what --back stores, which is proved to print as the lines that
// it read, is the melody that those lines were printed from, however it was cut into segments.
pub proof fn lines_give_back_melody(punched: [[Bool]], read: [[Bool]], beats_before: Int) {
  require every chord in punched { chord.size == tooth_count }
  require every chord in read { chord.size == tooth_count }
  require beat_lines(punched, beats_before) == beat_lines(read, beats_before)
  claim punched == read

  if punched.size < read.size { more_beats_take_more_bytes(punched, read, beats_before) }
  if read.size < punched.size { more_beats_take_more_bytes(read, punched, beats_before) }
  same_lines_have_same_chords(punched, read, beats_before)
}

proof fn more_beats_take_more_bytes(shorter: [[Bool]], longer: [[Bool]], beats_before: Int) {
  require every chord in shorter { chord.size == tooth_count }
  require every chord in longer { chord.size == tooth_count }
  require shorter.size <= longer.size
  claim beat_lines(shorter, beats_before).size <= beat_lines(longer, beats_before).size
  claim (beat_lines(shorter, beats_before).size == beat_lines(longer, beats_before).size)
    == (shorter.size == longer.size)

  if shorter.size < longer.size {
    more_beats_take_more_bytes(shorter, longer[..longer.size - 1], beats_before)
  } else if longer.size > 0 {
    more_beats_take_more_bytes(shorter[..shorter.size - 1], longer[..longer.size - 1], beats_before)
  }
}

proof fn same_lines_have_same_chords(a: [[Bool]], b: [[Bool]], beats_before: Int) {
  require a.size == b.size
  require every at in 0..a.size { a[at].size == tooth_count and b[at].size == tooth_count }
  require beat_lines(a, beats_before) == beat_lines(b, beats_before)
  claim a == b

  if a.size > 0 {
    last = a.size - 1
    (lines, size) = (beat_lines(a, beats_before), beat_lines(a[..last], beats_before).size)
    same_lines_have_same_chords(a[..last], b[..last], beats_before)
    prove every tooth in 0..tooth_count { a[last][tooth] == b[last][tooth] } by {
      prove lines[size + 2 + 2 * tooth] == cells(a[last])[2 * tooth]
    }
  }
}

// Cutting a tune into segments doesn't change its lines.
pub proof fn lines_join(first: [[Bool]], second: [[Bool]], beats_before: Int) {
  claim beat_lines(first + second, beats_before)
    == beat_lines(first, beats_before) + beat_lines(second, beats_before + first.size)

  if second.size > 0 { lines_join(first, second[..second.size - 1], beats_before) }
}
