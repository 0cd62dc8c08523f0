// A tile is eight by eight bits: eight rows of a byte each, whose bits are its columns, counted
// from the lowest. Tiles are kept 32 at a time, side by side, so that the same row of all of them
// is one vector, in which each tile has a lane.

must not panic

pub const tile_count = 32

// The first index is a row, and the second is a tile.
pub type Tiles = [[u8; tile_count]; 8]

// Mirrors each tile in its diagonal, by swapping the other two corners of each 2x2 square, then of
// each 4x4 square, and then of the whole.
pub inline fn transposed(tiles: Tiles) -> Tiles {
  claim every tile in 0..tile_count {
    every row in 0..8 {
      every column in 0..8 {
        has_bit(result[column][tile], row) == has_bit(tiles[row][tile], column)
      }
    }
  }

  twos = with_corners_swapped(tiles, 1, 0x55)
  fours = with_corners_swapped(twos, 2, 0x33)
  with_corners_swapped(fours, 4, 0x0f)
}

// Swaps the corners of every square that's twice `size` across. The mask picks their left halves.
inline fn with_corners_swapped(tiles: Tiles, size: Int, mask: u8) -> Tiles {
  require size == 1 or size == 2 or size == 4

  var moved: Tiles = [[0; tile_count]; 8]
  for pair in 0..4 {
    upper = pair / size * 2 * size + pair % size
    lower = upper + size
    var differing = [u8(0); tile_count]
    for at in 0..tile_count {
      differing[at] = ((tiles[upper][at] >> size) ^ tiles[lower][at]) & mask
    }

    for at in 0..tile_count {
      moved[upper][at] = tiles[upper][at] ^ (differing[at] <<% size)
    }

    for at in 0..tile_count { moved[lower][at] = tiles[lower][at] ^ differing[at] }
  }

  moved
}
