// What's printed for a strip, a mark at a time. Only claims use this, and the code shares none of
// it.
import ./box { tooth_count }
import ./grid { Holes, Stave, Strip }

// A chord says for each tooth whether it's played at a beat.
pub spec fn chord_of(holes: Holes) -> [Bool] {
  range_list(0, tooth_count).map(tooth => has_bit(holes, tooth + 1))
}

pub spec fn strip_chord(strip: Strip, beat: Int) -> [Bool] {
  range_list(0, tooth_count).map(tooth => strip.plays(tooth, beat))
}

pub spec fn strip_chords(strip: Strip, from: Int, to: Int) -> [[Bool]] {
  range_list(from, to).map(beat => strip_chord(strip, beat))
}

pub spec fn stave_chord(stave: Stave, beat: Int) -> [Bool] {
  range_list(0, tooth_count).map(tooth => has_bit(stave.rows[tooth], beat))
}

pub spec fn stave_chords(stave: Stave) -> [[Bool]] {
  range_list(0, stave.beats).map(beat => stave_chord(stave, beat))
}

pub spec fn cells(chord: [Bool]) -> [u8] {
  claim result.size == 2 * chord.size
  claim every at in 0..result.size {
    result[at] == if at % 2 == 1 { ' ' } else if chord[at / 2] { 'O' } else { '.' }
  }

  last = chord.last() else return []
  cells(chord[..chord.size - 1]) + if last { "O ".bytes } else { ". ".bytes }
}

pub spec fn edged(chord: [Bool]) -> [u8] { "| ".bytes + cells(chord) + "| ".bytes }

pub spec fn line_end(number: Int) -> [u8] { signed_decimal(number) + ['\n'] }

pub spec fn beat_line(chord: [Bool], number: Int) -> [u8] { edged(chord) + line_end(number) }

// A line for each chord, numbered on from the beats before them.
pub spec fn beat_lines(chords: [[Bool]], beats_before: Int) -> [u8] {
  last = chords.last() else return []
  beat_lines(chords[..chords.size - 1], beats_before) + beat_line(last, beats_before + chords.size)
}

pub spec fn title_lines(title: [u8]) -> [u8] { "\ntune: ".bytes + title + ['\n'] }

pub spec fn tally_line(beats: Int, holes: Int) -> [u8] {
  decimal_with_commas(beats)
    + (if beats == 1 { " beat, ".bytes } else { " beats, ".bytes })
    + decimal_with_commas(holes)
    + (if holes == 1 { " hole\n".bytes } else { " holes\n".bytes })
}
