// A melody and its strip, as bits, up to 64 beats at a time.
//
// A strip's columns are its left edge and then the teeth. Each eight columns and eight beats are a
// tile. In a stave a tile's rows are columns, and in a strip they're beats, so one becomes the
// other by transposing every tile where it is. Columns that have no tooth are padding, as are any
// beats after the last.
import ./box { Tooth, tooth_count }
import ./tiles { Tiles, tile_count, transposed }

pub const max_beats = 64
pub type Beats = Int where 1 <= it <= max_beats

// The marks of each tooth. A row's lowest bit is the first beat.
pub data Stave { beats: Beats, rows: [u64; tooth_count] }

// The holes of one beat, with a bit for each column. Tooth 0 is column 1.
pub type Holes = u32

pub type Strip { pub readonly beats: Beats, tiles: Tiles }

// A stave as it's typed, which can have any number of beats. A row may stop after its last mark.
pub type Melody { pub readonly beats: Size = 0, rows: [List<u64>; tooth_count] }
  // The padding has no marks.
  tested claim every tooth in 0..tooth_count {
    every beat in @beats..64 * @rows[tooth].size { not has_mark(@rows[tooth], beat) }
  }

// These two say what the bits mean, the padding's included, for the claims.
spec fn has_mark(row: [u64], beat: Int) -> Bool {
  0 <= beat < 64 * row.size and has_bit(row[beat / 64], beat % 64)
}

spec fn has_hole(tiles: Tiles, column: Int, beat: Int) -> Bool {
  require 0 <= column < 32, 0 <= beat < 64

  has_bit(tiles[beat % 8][column / 8 * 8 + beat / 8], column % 8)
}

pub fn Melody.new() -> Melody { Melody { rows: [[]; tooth_count] } }

// Makes it all rests. Its memory is kept for the new marks.
pub fn Melody.reset(edit self, beats: Size) {
  @beats = beats
  for edit row in @rows { row.clear() }
}

// Marks a tooth at up to 64 beats. The lowest bit of `marks` stands for `first_beat`.
pub fn Melody.add_marks(edit self, tooth: Tooth, first_beat: Size, marks: u64) {
  require first_beat + marks.bit_width() <= @beats

  // Exactly these marks are added, and none is lost.
  tested claim every other in 0..tooth_count {
    every beat in 0..@beats {
      is_new = other == tooth and has_bit(marks, beat - first_beat)
      has_mark(@rows[other], beat) == (is_new or has_mark((old @rows)[other], beat))
    }
  }

  edit row = @rows[tooth]
  (at, shift) = (first_beat / 64, first_beat % 64)
  while row.size < at + 2 { row.push(0) }
  row[at] |= marks <<% shift
  row[at + 1] |= (marks >> 1) >> (63 - shift)
}

pub fn Melody.stave_count(self) -> Size { @beats.ceil_div(max_beats) }

// Returns the beats from `64 * at` on.
pub inline fn Melody.stave(self, at: Size) -> Stave {
  require max_beats * at < @beats

  tested claim every tooth in 0..tooth_count {
    every beat in 0..64 {
      has_bit(result.rows[tooth], beat) == has_mark(@rows[tooth], 64 * at + beat)
    }
  }

  var rows = [u64(0); tooth_count]
  for tooth in 0..tooth_count {
    if at < @rows[tooth].size { rows[tooth] = @rows[tooth][at] }
  }

  Stave { beats: min(max_beats, @beats - max_beats * at), rows }
}

pub inline fn Stave.to_strip(self) -> Strip {
  // There's a hole where there was a mark, and nowhere else.
  tested claim result.beats == @beats
  tested claim every column in 0..32 {
    every beat in 0..64 {
      is_marked = 1 <= column <= tooth_count and has_bit(@rows[column - 1], beat)
      has_hole(result.tiles, column, beat) == is_marked
    }
  }

  var tiles: Tiles = [[0; tile_count]; 8]
  for tooth in 0..tooth_count {
    column = tooth + 1
    tiles[column % 8].store_le64(column / 8 * 8, @rows[tooth])
  }

  Strip { beats: @beats, tiles: transposed(tiles) }
}

pub inline fn Strip.to_stave(self) -> Stave {
  tiles = transposed(@tiles)
  var rows = [u64(0); tooth_count]
  for tooth in 0..tooth_count {
    column = tooth + 1
    rows[tooth] = tiles[column % 8].load_le64(column / 8 * 8)
  }

  Stave { beats: @beats, rows }
}

// Returns the holes of a beat in the eight columns from `8 * across` on.
pub inline fn Strip.holes_at(self, bar: Int, beat_in_bar: Int, across: Int) -> u8 {
  require 0 <= bar < 8, 0 <= beat_in_bar < 8, 0 <= across < 3

  tested claim every at in 0..8 {
    has_bit(result, at) == has_hole(@tiles, 8 * across + at, 8 * bar + beat_in_bar)
  }

  @tiles[beat_in_bar][8 * across + bar]
}

// The holes of up to 64 beats, as they're read from paper. Beats that aren't set have none.
pub type Punches { holes: [[u8; 32]; 8] = [[0; 32]; 8] }

pub fn Punches.new() -> Punches { Punches {} }

pub inline fn Punches.set(edit self, beat: Int, holes: Holes) {
  require 0 <= beat < max_beats

  @holes[beat % 8].store_le32(beat / 8 * 4, holes)
}

pub inline fn Punches.to_strip(self, beats: Beats) -> Strip {
  var tiles: Tiles = [[0; tile_count]; 8]
  for row in 0..8 {
    holes = @holes[row]
    for tile in 0..tile_count { tiles[row][tile] = holes[tile % 8 * 4 + tile / 8] }
  }

  Strip { beats, tiles }
}
