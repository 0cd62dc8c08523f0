fn transposed_bit_by_bit(tile: u64) -> u64 {
  var moved = u64(0)
  for row in 0..8 {
    for column in 0..8 {
      moved |= ((tile >> (8 * row + column)) & 1) << (8 * column + row)
    }
  }

  moved
}

test "the first row becomes the first column" { expect transposed(0xff) == 0x0101_0101_0101_0101 }

test "a lone bit crosses the diagonal" {
  row = each(0..8)
  column = each(0..8)
  expect transposed(u64(1) << (8 * row + column)) == u64(1) << (8 * column + row)
}

test "many tiles come out as they do bit by bit" (original: List<u64>) {
  var tiles = copy original
  transpose_all(edit tiles)
  expect tiles == original.map(tile => transposed_bit_by_bit(tile))
}
