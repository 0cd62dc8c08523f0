// A melody and its strip, as bits in tiles.
//
// Each run of eight beats has three tiles, from the low teeth to the high ones. In a melody a
// tile's rows are teeth, and in a strip they're beats. A tile has the same place in both lists, so
// one becomes the other by transposing every tile where it is. The four teeth that the third tile
// has to spare, and any beats after the last, are padding.
import ./box { Tooth, tooth_count }
import ./tiles { has_cell, transpose_all, transposed, with_cells }

const tiles_across = 3

// The holes of one beat, with a bit for each tooth.
pub type Holes = u32 where it < 1 << tooth_count

pub type Melody { pub readonly beats: Size = 0, tiles: List<u64> = [] }
  claim @tiles.size == tiles_for(@beats)

  // The padding has no marks.
  claim every tooth: Int {
    every beat: Int {
      if has_mark(@tiles, tooth, beat) { tooth < tooth_count and beat < @beats }
    }
  }

pub type Strip { pub readonly beats: Size = 0, tiles: List<u64> = [] }
  claim @tiles.size == tiles_for(@beats)

  // The padding has no holes.
  claim every tooth: Int {
    every beat: Int {
      if has_hole(@tiles, tooth, beat) { tooth < tooth_count and beat < @beats }
    }
  }

// These three say what the bits mean, the padding's included, for the claims.
spec fn has_mark(tiles: [u64], tooth: Int, beat: Int) -> Bool {
  has_cell(tile_at(tiles, tooth, beat), tooth % 8, beat % 8)
}

spec fn has_hole(tiles: [u64], tooth: Int, beat: Int) -> Bool {
  has_cell(tile_at(tiles, tooth, beat), beat % 8, tooth % 8)
}

spec fn tile_at(tiles: [u64], tooth: Int, beat: Int) -> u64 {
  at = beat / 8 * 3 + tooth / 8
  if 0 <= tooth < 24 and 0 <= beat and at < tiles.size { tiles[at] } else { 0 }
}

fn tiles_for(beats: Size) -> Int { (beats + 7) / 8 * tiles_across }

fn tile_index(tooth: Size, beat: Size) -> Int { beat / 8 * tiles_across + tooth / 8 }

pub fn Melody.new() -> Melody { Melody {} }

// Adds silent beats at the end.
pub fn Melody.lengthen(edit self, beats: Size) {
  claim @beats == old @beats + beats
  claim every tooth: Int {
    every beat: Int {
      has_mark(@tiles, tooth, beat) == has_mark(old @tiles, tooth, beat)
    }
  }

  @beats += beats
  @tiles.grow_to(tiles_for(@beats), 0)
}

// Marks a tooth at up to 64 beats. The lowest bit of `marks` stands for `first_beat`.
pub fn Melody.add_marks(edit self, tooth: Tooth, first_beat: Size, marks: u64) {
  require first_beat + marks.bit_width() <= @beats

  // Exactly these marks are added, and none is lost.
  claim every other: Int {
    every beat: Int {
      is_new = other == tooth and has_bit(marks, beat - first_beat)
      has_mark(@tiles, other, beat) == (is_new or has_mark(old @tiles, other, beat))
    }
  }

  var left = marks, beat = first_beat
  while left != 0 {
    invariant every at in 0..64 { has_bit(left, at) == has_bit(marks, beat - first_beat + at) }

    invariant every other: Int {
      every done: Int {
        is_new = other == tooth and done < beat and has_bit(marks, done - first_beat)
        has_mark(@tiles, other, done) == (is_new or has_mark(old @tiles, other, done))
      }
    }

    column = beat % 8
    mark_one_tile(edit @tiles, tooth, beat, left)
    left >>= 8 - column
    beat += 8 - column
  }
}

// Adds as many of the marks as there's room for in the tile that has `first_beat`.
inline fn mark_one_tile(edit tiles: [u64], tooth: Tooth, first_beat: Size, marks: u64) {
  claim every other: Int {
    every beat: Int {
      is_new = other == tooth and beat / 8 == first_beat / 8 and has_bit(marks, beat - first_beat)
      has_mark(tiles, other, beat) == (is_new or has_mark(old tiles, other, beat))
    }
  }

  at = tile_index(tooth, first_beat)
  tiles[at] = with_cells(tiles[at], tooth % 8, first_beat % 8, marks)
}

// Returns a tooth's marks at up to 64 beats. The lowest bit stands for `first_beat`.
pub fn Melody.marks_at(self, tooth: Tooth, first_beat: Size, beats: Size) -> u64 {
  require 1 <= beats <= 64, first_beat + beats <= @beats

  var marks = u64(0), done = 0
  while done < beats {
    beat = first_beat + done
    row = (@tiles[tile_index(tooth, beat)] >> (8 * (tooth % 8))) & 0xff
    marks |= (row >> (beat % 8)) <<% done
    done += 8 - beat % 8
  }

  marks & (u64.max_value() >> (64 - beats))
}

pub fn Melody.to_strip(take self) -> Strip {
  // There's a hole where there was a mark, and nowhere else.
  claim result.beats == old @beats
  claim every tooth: Int {
    every beat: Int {
      has_hole(result.tiles, tooth, beat) == has_mark(old @tiles, tooth, beat)
    }
  }

  Melody { beats, tiles } = take self
  var moved = tiles
  transpose_all(edit moved)
  Strip { beats, tiles: moved }
}

pub fn Strip.new() -> Strip { Strip {} }

pub fn Strip.add_beat(edit self, holes: Holes) {
  beat = @beats
  @beats += 1
  @tiles.grow_to(tiles_for(@beats), 0)
  for across in 0..tiles_across {
    row = u8.wrap(holes >> (8 * across))
    @tiles[tile_index(8 * across, beat)] |= u64(row) << (8 * (beat % 8))
  }
}

pub fn Strip.to_melody(take self) -> Melody {
  Strip { beats, tiles } = take self
  var moved = tiles
  transpose_all(edit moved)
  Melody { beats, tiles: moved }
}

pub fn Strip.holes_at(self, beat: Size) -> Holes {
  require beat < @beats

  claim every tooth in 0..32 { has_bit(result, tooth) == has_hole(@tiles, tooth, beat) }

  var holes = u32(0)
  for across in 0..tiles_across {
    row = u8.wrap(@tiles[tile_index(8 * across, beat)] >> (8 * (beat % 8)))
    holes |= u32(row) << (8 * across)
  }

  holes
}

pub proof fn transposing_back_recovers(melody: Melody) {
  claim melody.to_strip().to_melody() == melody

  recovered = melody.to_strip().to_melody()
  prove every at in 0..melody.tiles.size { recovered.tiles[at] == melody.tiles[at] } by {
    tiles.transposing_twice_restores(melody.tiles[at])
  }
}
