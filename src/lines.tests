// Keeps the lines that it has read.
type Echo { seen: List<Text> = [] }

Echo is LineReader {
  fn add_lines(edit self, text: [u8]) {
    var at: Size = 0
    while at < text.size { @seen.push(next_line(text, edit at).utf8_lossy()) }
  }

  fn finish(take self) -> List<Page> { [] }
}

test "lines are the same wherever the input is cut" {
  input = "\u{feff}a\r\n\n\u{feff}b\r\r\nc\r".bytes
  first = each(0..=input.size)
  second = each(first..=input.size)
  var splitter = Splitter(Echo {})
  for piece in [input[..first], input[first..second], input[second..]] { splitter.add(piece) }
  splitter.end_line()
  expect splitter.reader.seen == ["a", "", "\u{feff}b\r", "c\r"]
}
