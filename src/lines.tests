// Keeps the lines that it has read.
type Echo { seen: List<Text> = [] }

Echo is LineReader {
  fn add_lines(edit self, text: [u8]) {
    var at: Size = 0
    while next_line(text, edit at) is some(line) { @seen.push(line.utf8_lossy()) }
  }

  fn finish(take self) -> Tunes { Tunes { pages: [], lines: @seen.size } }
  fn whole_tunes_in(_piece: [u8]) -> (Size, Size)? { none }
  fn add_tunes(edit self, take _tunes: Tunes) {}
}

test "lines are the same wherever the input is cut" {
  input = "\u{feff}a\r\n\n\u{feff}b\r\r\n\u{feff}\u{feff}\r\n \u{feff}\nc\r".bytes
  first = each(0..=input.size)
  second = each(first..=input.size)
  var splitter = Splitter(Echo {})
  for piece in [input[..first], input[first..second], input[second..]] { splitter.add(piece) }
  splitter.read_waiting()
  expect splitter.reader.seen == ["a", "", "b\r", "", " \u{feff}", "c\r"]
}
