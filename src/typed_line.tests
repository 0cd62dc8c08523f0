test "a line's kind goes by what follows its indent" {
  indent = each("", " \t", "\r\u{c}")
  expect Line(indent).kind is :blank
  expect Line("{indent}tune: a").kind is :title(title) and title == " a".bytes
  expect Line("{indent}shift:\t2 ").kind is :shift(value) and value == "2".bytes
  expect Line("{indent}#F4 x").kind is :comment
  expect Line("{indent}C4 x").column == indent.size + 1
}

test "any other line is a row, even if it has no note" {
  text = each("C4 x", "Tune: a", "shift 2", "\u{b}")
  expect Line(" {text}").kind is :row(row) and row == text.bytes
}

test "a form feed is only a break in the indent of a row or a comment" {
  expect Line(each(" \u{c}\rC4 x", " \u{c}# a\r", " \r\u{c}C4 x")).first_break() == 1
  expect Line(each("\u{c}", "\u{c}tune: a", "\u{c}shift: 2", "# \u{c}")).first_break() is none
}

test "a carriage return is a break in any kind of line" {
  line = each("\u{c}\r", "\u{c}tune: a\r", "\u{c}shift: 2\r", "# \u{c}\r")
  expect Line(line).first_break() == line.size - 1
}
