// A tile is eight by eight bits in a u64. Each byte is a row, and each bit of it is a column, both
// counted from the lowest.

must not panic

pub spec fn has_cell(tile: u64, row: Int, column: Int) -> Bool { has_bit(tile, 8 * row + column) }

// Sets the cells of a row that `bits` picks, from `first_column` to the tile's edge.
pub inline fn with_cells(tile: u64, row: Int, first_column: Int, bits: u64) -> u64 {
  require 0 <= row < 8, 0 <= first_column < 8

  claim every other in 0..8 {
    every column in 0..8 {
      is_new = other == row and has_bit(bits, column - first_column)
      has_cell(result, other, column) == (is_new or has_cell(tile, other, column))
    }
  } by bits

  tile | (((bits <<% first_column) & 0xff) << (8 * row))
}

// Transposes each tile where it is. Tiles don't depend on each other, so each takes one vector
// lane.
pub simd fn transpose_all(edit tiles: [u64]) {
  claim every at in 0..tiles.size { tiles[at] == transposed((old tiles)[at]) }

  for at in 0..tiles.size { tiles[at] = transposed(tiles[at]) }
}

// Mirrors a tile in its diagonal, by swapping the other two corners of each 2x2 square, then of
// each 4x4 square, and then of the whole.
pub inline fn transposed(tile: u64) -> u64 {
  claim every row in 0..8 {
    every column in 0..8 { has_cell(result, column, row) == has_cell(tile, row, column) }
  } by bits

  twos = swap_bits(tile, 0x00aa_00aa_00aa_00aa, 7)
  fours = swap_bits(twos, 0x0000_cccc_0000_cccc, 14)
  swap_bits(fours, 0x0000_0000_f0f0_f0f0, 28)
}

// Swaps each bit that the mask picks with the one that's `distance` above it.
inline fn swap_bits(word: u64, mask: u64, distance: Int) -> u64 {
  require 0 <= distance < 64

  differing = (word ^ (word >> distance)) & mask
  word ^ differing ^ (differing <<% distance)
}

pub proof fn transposing_twice_restores(tile: u64) {
  claim transposed(transposed(tile)) == tile by bits
}
