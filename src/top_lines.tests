import ./plain

fn is_refused(title: [u8]) -> Bool {
  _ = parse_title(title) catch _ { return true }
  false
}

test "a title can have any character that the plain version doesn't list" {
  for code in 0..=0x10_ffff {
    char = Char.of(u32(code)) else continue
    expect is_refused("a{char}b") == plain.is_refused_in_title(char)
  }
}

test "of ASCII, a title can have exactly what's safe to print" {
  for byte in 0..128 {
    expect is_refused(concat(["a", [u8(byte)], "b"])) == Char(u8(byte)).is_unsafe_to_print()
  }
}
