const blank: Tiles = [[0; tile_count]; 8]

fn transposed_bit_by_bit(tiles: Tiles) -> Tiles {
  var moved = blank
  for tile in 0..tile_count {
    for row in 0..8 {
      for column in 0..8 {
        moved[column][tile] |= ((tiles[row][tile] >> column) & 1) << row
      }
    }
  }

  moved
}

test "the first row becomes the first column" {
  var tiles = blank
  tiles[0][5] = 0xff
  for row in transposed(tiles) { expect row[5] == 1 }
}

test "a lone bit crosses the diagonal" {
  row = each(0..8)
  column = each(0..8)
  var tiles = blank, expected = blank
  tiles[row][31] = u8(1) << column
  expected[column][31] = u8(1) << row
  expect transposed(tiles) == expected
}

test "many tiles come out as they do bit by bit" (tiles: Tiles) {
  expect transposed(tiles) == transposed_bit_by_bit(tiles)
}
