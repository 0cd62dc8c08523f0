test "only what's kept is written" {
  var buffer = Buffer()
  buffer.add("ab")
  buffer.room(4).copy_from("cdef")
  buffer.keep(1)
  buffer.add("g")
  expect buffer.written() == "abcg"
}

test "a number is written in decimal" (number: u64) {
  for shown in [number, 0, 9, 10, 99_999, 100_000] {
    var buffer = Buffer()
    buffer.add_number(shown)
    expect buffer.written() == "{shown}".bytes
  }
}
