// A melody and its strip, as bits, up to 64 beats at a time.
//
// A strip's columns are its left edge and then the teeth. Each eight columns by a bar of eight
// beats is a tile. In `Marks` a tile's rows are columns, and in a `Strip` they're beats, so one
// becomes the other by transposing every tile. Columns that have no tooth are padding, as are any
// beats after the last.
import ./box { Tooth, tooth_count }
import ./tiles { Tiles, tile_count, transposed }

pub const max_beats = 64
pub type Beats = Int where 1 <= it <= max_beats

// The marks of each tooth at up to 64 beats. Tunes are stored and transposed a segment at a time,
// however long their staves were typed. A row's lowest bit is the first beat.
pub data Segment { beats: Beats, rows: [u64; tooth_count] }

// It has no mark after its last beat.
pub spec fn Segment.is_trim(self) -> Bool {
  every tooth in 0..tooth_count {
    every beat in @beats..64 { not has_bit(@rows[tooth], beat) }
  }
}

// The holes of one beat, with a bit for each column. Tooth 0 is column 1.
pub type Holes = u32

pub const tooth_columns: u32 = (1 << (tooth_count + 1)) - 2

pub spec fn is_on_teeth(holes: Holes) -> Bool { holes & ~tooth_columns == 0 }

// A segment's marks, ready to be transposed. The tiles of each eight columns are next to each
// other, so a tooth's row is one word.
pub type Marks { tiles: Tiles }
  // The padding has no marks.
  claim every column in 0..32 {
    every beat in 0..64 {
      if has_cell(@tiles, column, beat) { 1 <= column <= tooth_count }
    }
  }

// Here the tiles of each bar are next to each other, so a beat's holes are one word.
pub type Strip { tiles: Tiles }
  // There's no hole beside the teeth.
  claim every column in 0..32 {
    every beat in 0..64 {
      if has_hole(@tiles, column, beat) { 1 <= column <= tooth_count }
    }
  }

// The marks of a stave, which can have any number of beats. A row may stop after its last mark.
pub type Melody { pub readonly beats: Size = 0, rows: [List<u64>; tooth_count] }
  // The padding has no marks.
  claim every tooth in 0..tooth_count {
    every beat in @beats..64 * @rows[tooth].size { not has_mark(@rows[tooth], beat) }
  }

// These three say what the bits mean, the padding's included, for the claims.
spec fn has_mark(row: [u64], beat: Int) -> Bool {
  0 <= beat < 64 * row.size and has_bit(row[beat / 64], beat % 64)
}

spec fn has_cell(tiles: Tiles, column: Int, beat: Int) -> Bool {
  require 0 <= column < 32, 0 <= beat < 64

  has_bit(tiles[column % 8][column / 8 * 8 + beat / 8], beat % 8)
}

spec fn has_hole(tiles: Tiles, column: Int, beat: Int) -> Bool {
  require 0 <= column < 32, 0 <= beat < 64

  has_bit(tiles[beat % 8][beat / 8 * 4 + column / 8], column % 8)
}

pub spec fn Melody.plays(self, tooth: Int, beat: Int) -> Bool {
  0 <= tooth < tooth_count and has_mark(@rows[tooth], beat)
}

pub spec fn Marks.plays(self, tooth: Int, beat: Int) -> Bool {
  0 <= tooth < tooth_count and 0 <= beat < 64 and has_cell(@tiles, tooth + 1, beat)
}

pub spec fn Strip.plays(self, tooth: Int, beat: Int) -> Bool {
  0 <= tooth < tooth_count and 0 <= beat < 64 and has_hole(@tiles, tooth + 1, beat)
}

pub fn Melody.new() -> Melody { Melody { rows: [[]; tooth_count] } }

// Makes it all rests. Its memory is kept for the new marks.
pub fn Melody.reset(edit self, beats: Size) {
  claim @beats == beats
  claim every tooth in 0..tooth_count {
    every beat: Int { not @plays(tooth, beat) }
  }

  @beats = beats
  for edit row in @rows { row.clear() }
}

// Marks a tooth at up to 64 beats. The lowest bit of `marks` stands for `first_beat`.
pub fn Melody.add_marks(edit self, tooth: Tooth, first_beat: Size, marks: u64) {
  require first_beat + marks.bit_width() <= @beats

  claim @beats == old @beats

  // Exactly these marks are added, and none is lost.
  claim every other in 0..tooth_count {
    every beat in 0..@beats {
      is_new = other == tooth and has_bit(marks, beat - first_beat)
      has_mark(@rows[other], beat) == (is_new or has_mark((old @rows)[other], beat))
    }
  }

  add_to_row(edit @rows[tooth], first_beat, marks)
}

inline fn add_to_row(edit row: List<u64>, first_beat: Size, marks: u64) {
  claim every beat: Int {
    has_mark(row, beat) == (has_bit(marks, beat - first_beat) or has_mark(old row, beat))
  }

  (at, shift) = (first_beat / 64, first_beat % 64)
  row.grow_to(at + 2, 0)
  (low, high) = with_marks(row[at], row[at + 1], shift, marks)
  row[at] = low
  row[at + 1] = high
}

// Adds marks to two words of a row, from bit `shift` of the first on.
inline fn with_marks(low: u64, high: u64, shift: Int, marks: u64) -> (u64, u64) {
  require 0 <= shift < 64

  claim every at in 0..64 {
    has_bit(result.0, at) == (has_bit(low, at) or has_bit(marks, at - shift))
      and has_bit(result.1, at) == (has_bit(high, at) or has_bit(marks, 64 + at - shift))
  } by bits

  (low | (marks <<% shift), high | ((marks >> 1) >> (63 - shift)))
}

// Returns a tooth's marks at 64 beats. The lowest bit stands for `first_beat`.
pub inline fn Melody.marks_from(self, tooth: Tooth, first_beat: Size) -> u64 {
  claim every bit in 0..64 {
    has_bit(result, bit) == has_mark(@rows[tooth], first_beat + bit)
  }

  row = @rows[tooth]
  (at, shift) = (first_beat / 64, first_beat % 64)

  // It's all rests after the row stops.
  marks_across(row.get(at) else 0, row.get(at + 1) else 0, shift)
}

// Reads 64 marks from two words of a row, from bit `shift` of the first on.
inline fn marks_across(low: u64, high: u64, shift: Int) -> u64 {
  require 0 <= shift < 64

  claim every at in 0..64 {
    has_bit(result, at) == (has_bit(low, at + shift) or has_bit(high, at + shift - 64))
  } by bits

  (low >> shift) | ((high <<% 1) <<% (63 - shift))
}

pub fn Melody.segment_count(self) -> Size { @beats.ceil_div(max_beats) }

// Returns the beats from `64 * at` on.
pub inline fn Melody.segment(self, at: Size) -> Segment {
  require max_beats * at < @beats

  claim result.beats == min(64, @beats - 64 * at), result.is_trim()
  claim every tooth in 0..tooth_count {
    every beat in 0..64 {
      has_bit(result.rows[tooth], beat) == has_mark(@rows[tooth], 64 * at + beat)
    }
  }

  var rows = [u64(0); tooth_count]
  for tooth in 0..tooth_count {
    if at < @rows[tooth].size { rows[tooth] = @rows[tooth][at] }
  }

  Segment { beats: min(max_beats, @beats - max_beats * at), rows }
}

pub inline fn Marks.new() -> Marks {
  claim every column in 0..32 {
    every beat in 0..64 { not has_cell(result.tiles, column, beat) }
  }

  Marks { tiles: [[0; tile_count]; 8] }
}

pub inline fn Marks.set(edit self, tooth: Tooth, row: u64) {
  // The tooth gets exactly these marks, and no other tooth is changed.
  claim every column in 0..32 {
    every beat in 0..64 {
      has_cell(@tiles, column, beat)
        == if column == tooth + 1 { has_bit(row, beat) } else { has_cell(old @tiles, column, beat) }
    }
  }

  @tiles[(tooth + 1) % 8].store_le64((tooth + 1) / 8 * 8, row)
}

pub inline fn Marks.to_strip(self) -> Strip {
  // There's a hole where there was a mark, and nowhere else.
  claim every column in 0..32 {
    every beat in 0..64 {
      has_hole(result.tiles, column, beat) == has_cell(@tiles, column, beat)
    }
  }

  Strip { tiles: transposed_forward(@tiles) }
}

inline fn transposed_forward(tiles: Tiles) -> Tiles {
  claim every column in 0..32 {
    every beat in 0..64 {
      has_hole(result, column, beat) == has_cell(tiles, column, beat)
    }
  }

  interleaved(transposed(tiles), 4)
}

// Takes the tiles as `count` runs, and returns the first of each, then the second, and so on.
inline fn interleaved(tiles: Tiles, count: Int) -> Tiles {
  require count == 4 or count == 8

  claim every row in 0..8 {
    every at in 0..tile_count {
      result[row][at]
        == tiles[row][if count == 4 { at % 4 * 8 + at / 4 } else { at % 8 * 4 + at / 8 }]
    }
  }

  var moved: Tiles = [[0; tile_count]; 8]
  for row in 0..8 {
    for at in 0..tile_count {
      moved[row][at] = tiles[row][at % count * (tile_count / count) + at / count]
    }
  }

  moved
}

pub inline fn Strip.new() -> Strip { Strip { tiles: [[0; tile_count]; 8] } }

pub inline fn Strip.holes_at(self, bar: Int, beat_in_bar: Int) -> Holes {
  require 0 <= bar < 8, 0 <= beat_in_bar < 8

  claim every column in 0..32 {
    has_bit(result, column) == has_hole(@tiles, column, 8 * bar + beat_in_bar)
  }

  claim is_on_teeth(result)

  @tiles[beat_in_bar].load_le32(4 * bar)
}

pub inline fn Strip.set(edit self, bar: Int, beat_in_bar: Int, holes: Holes) {
  require 0 <= bar < 8, 0 <= beat_in_bar < 8
  proved require is_on_teeth(holes)

  // The beat gets exactly these holes, and no other beat is changed.
  claim every column in 0..32 {
    every beat in 0..64 {
      has_hole(@tiles, column, beat)
        == if beat == 8 * bar + beat_in_bar {
          has_bit(holes, column)
        } else {
          has_hole(old @tiles, column, beat)
        }
    }
  }

  @tiles[beat_in_bar].store_le32(4 * bar, holes)
}

// Transposes the first beats back. Whatever is in the padding is left out.
pub inline fn Strip.to_segment(self, beats: Beats) -> Segment {
  claim result.beats == beats, result.is_trim()
  claim every tooth in 0..tooth_count {
    every beat in 0..64 {
      has_bit(result.rows[tooth], beat) == (beat < beats and has_hole(@tiles, tooth + 1, beat))
    }
  }

  tiles = transposed_back(@tiles)
  var rows = [u64(0); tooth_count]
  for tooth in 0..tooth_count { rows[tooth] = first_beats(row_of(tiles, tooth), beats) }

  Segment { beats, rows }
}

inline fn transposed_back(tiles: Tiles) -> Tiles {
  claim every column in 0..32 {
    every beat in 0..64 {
      has_cell(result, column, beat) == has_hole(tiles, column, beat)
    }
  }

  transposed(interleaved(tiles, 8))
}

inline fn row_of(tiles: Tiles, tooth: Tooth) -> u64 {
  claim every beat in 0..64 { has_bit(result, beat) == has_cell(tiles, tooth + 1, beat) }

  tiles[(tooth + 1) % 8].load_le64((tooth + 1) / 8 * 8)
}

pub inline fn first_beats(row: u64, beats: Beats) -> u64 {
  claim every beat in 0..64 {
    has_bit(result, beat) == (beat < beats and has_bit(row, beat))
  } by bits

  row & (u64.max_value() >> (max_beats - beats))
}

pub proof fn transposing_back_recovers(marks: Marks, beats: Beats) {
  claim every tooth in 0..tooth_count {
    every beat in 0..beats {
      has_bit(marks.to_strip().to_segment(beats).rows[tooth], beat)
        == has_cell(marks.tiles, tooth + 1, beat)
    }
  }
}
