// What's printed for a strip, a mark at a time. Only claims use this, and the code shares none of
// it.
import ./box { tooth_count }
import ./grid { Holes, Stave, Strip }

// A chord says for each tooth whether it's played at a beat.
pub spec fn chord_of(holes: Holes) -> [Bool] {
  range_list(0, tooth_count).map(tooth => has_bit(holes, tooth + 1))
}

pub spec fn strip_chord(strip: Strip, beat: Int) -> [Bool] {
  range_list(0, tooth_count).map(tooth => strip.plays(tooth, beat))
}

pub spec fn strip_chords(strip: Strip, from: Int, to: Int) -> [[Bool]] {
  range_list(from, to).map(beat => strip_chord(strip, beat))
}

pub spec fn stave_chord(stave: Stave, beat: Int) -> [Bool] {
  range_list(0, tooth_count).map(tooth => has_bit(stave.rows[tooth], beat))
}

pub spec fn stave_chords(stave: Stave) -> [[Bool]] {
  range_list(0, stave.beats).map(beat => stave_chord(stave, beat))
}

pub spec fn cells(chord: [Bool]) -> [u8] {
  claim result.size == 2 * chord.size
  claim every at in 0..result.size {
    result[at] == if at % 2 == 1 { ' ' } else if chord[at / 2] { 'O' } else { '.' }
  }

  last = chord.last() else return []
  cells(chord[..chord.size - 1]) + if last { "O ".bytes } else { ". ".bytes }
}

pub spec fn edged(chord: [Bool]) -> [u8] { "| ".bytes + cells(chord) + "| ".bytes }

pub spec fn line_end(number: Int) -> [u8] { signed_decimal(number) + ['\n'] }

pub spec fn beat_line(chord: [Bool], number: Int) -> [u8] { edged(chord) + line_end(number) }

// A line for each chord, numbered on from the beats before them.
pub spec fn beat_lines(chords: [[Bool]], beats_before: Int) -> [u8] {
  last = chords.last() else return []
  beat_lines(chords[..chords.size - 1], beats_before) + beat_line(last, beats_before + chords.size)
}

pub spec fn title_lines(title: [u8]) -> [u8] { "\ntune: ".bytes + title + ['\n'] }

pub spec fn tally_line(beats: Int, holes: Int) -> [u8] {
  decimal_with_commas(beats)
    + (if beats == 1 { " beat, ".bytes } else { " beats, ".bytes })
    + decimal_with_commas(holes)
    + (if holes == 1 { " hole\n".bytes } else { " holes\n".bytes })
}

// One beat has been given these holes.
pub spec fn has_new_beat(was: Strip, strip: Strip, new_beat: Int, holes: Holes) -> Bool {
  every tooth in 0..tooth_count {
    every beat in 0..64 {
      strip.plays(tooth, beat)
        == if beat == new_beat { has_bit(holes, tooth + 1) } else { was.plays(tooth, beat) }
    }
  }
}

pub proof fn new_beat_adds_line(
  was: Strip,
  strip: Strip,
  from: Int,
  to: Int,
  holes: Holes,
  beats_before: Int,
) {
  require 0 <= from <= to < 64, has_new_beat(was, strip, to, holes)
  claim beat_lines(strip_chords(strip, from, to + 1), beats_before)
    == beat_lines(strip_chords(was, from, to), beats_before)
      + beat_line(chord_of(holes), beats_before + to - from + 1)
  claim every beat in 0..64 {
    beat == to or strip_chord(strip, beat) == strip_chord(was, beat)
  }

  prove every beat in 0..64 {
    beat == to or strip_chord(strip, beat) == strip_chord(was, beat)
  }

  prove strip_chord(strip, to) == chord_of(holes)
  prove strip_chords(strip, from, to + 1)[..to - from] == strip_chords(was, from, to)
}
