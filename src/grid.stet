// A melody and its strip, as bits in tiles.
//
// Each run of eight beats has three tiles, from the low teeth to the high ones. In a melody a
// tile's rows are teeth, and in a strip they're beats. A tile has the same place in both lists, so
// one becomes the other by transposing every tile where it is. The four teeth that the third tile
// has to spare, and any beats after the last, are padding.
import ./box { Tooth, tooth_count }
import ./tiles { has_cell, transpose_all }

const tiles_across = 3

// The holes of one beat, with a bit for each tooth.
pub type Holes = u32 where it < 1 << tooth_count

pub type Melody { pub readonly beats: Size = 0, tiles: List<u64> = [] }
  claim @tiles.size == tiles_for(@beats)

pub type Strip { pub readonly beats: Size = 0, tiles: List<u64> = [] }
  claim @tiles.size == tiles_for(@beats)

fn tiles_for(beats: Size) -> Int { (beats + 7) / 8 * tiles_across }

fn tile_index(tooth: Size, beat: Size) -> Int { beat / 8 * tiles_across + tooth / 8 }

pub fn Melody.new() -> Melody { Melody {} }

// Adds silent beats at the end.
pub fn Melody.lengthen(edit self, beats: Size) {
  @beats += beats
  @tiles.grow_to(tiles_for(@beats), 0)
}

// Marks a tooth at up to 64 beats. The lowest bit of `marks` stands for `first_beat`.
pub fn Melody.add_marks(edit self, tooth: Tooth, first_beat: Size, marks: u64) {
  require first_beat + marks.bit_width() <= @beats

  var left = marks, beat = first_beat
  while left != 0 {
    column = beat % 8
    @tiles[tile_index(tooth, beat)] |= ((left <<% column) & 0xff) << (8 * (tooth % 8))
    left >>= 8 - column
    beat += 8 - column
  }
}

// Returns a tooth's marks at up to 64 beats. The lowest bit stands for `first_beat`.
pub fn Melody.marks_at(self, tooth: Tooth, first_beat: Size, beats: Size) -> u64 {
  require 1 <= beats <= 64, first_beat + beats <= @beats

  var marks = u64(0), done = 0
  while done < beats {
    beat = first_beat + done
    row = (@tiles[tile_index(tooth, beat)] >> (8 * (tooth % 8))) & 0xff
    marks |= (row >> (beat % 8)) <<% done
    done += 8 - beat % 8
  }

  marks & (u64.max_value() >> (64 - beats))
}

pub fn Melody.to_strip(take self) -> Strip {
  Melody { beats, tiles } = take self
  var moved = tiles
  transpose_all(edit moved)
  Strip { beats, tiles: moved }
}

pub fn Strip.new() -> Strip { Strip {} }

pub fn Strip.add_beat(edit self, holes: Holes) {
  beat = @beats
  @beats += 1
  @tiles.grow_to(tiles_for(@beats), 0)
  for across in 0..tiles_across {
    row = u8.wrap(holes >> (8 * across))
    @tiles[tile_index(8 * across, beat)] |= u64(row) << (8 * (beat % 8))
  }
}

pub fn Strip.to_melody(take self) -> Melody {
  Strip { beats, tiles } = take self
  var moved = tiles
  transpose_all(edit moved)
  Melody { beats, tiles: moved }
}

pub fn Strip.holes_at(self, beat: Size) -> Holes {
  require beat < @beats

  var holes = u32(0)
  for across in 0..tiles_across {
    row = u8.wrap(@tiles[tile_index(8 * across, beat)] >> (8 * (beat % 8)))
    holes |= u32(row) << (8 * across)
  }

  holes
}
