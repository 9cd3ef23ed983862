test "just the spaces count as a space, and just six characters are dropped" {
  var dropped = List<u32>()
  for code in 0..0x1_0000 {
    letter = Char.of(u32(code)) else continue
    found = key("A{letter}b")
    expect (found == "a b") == letter.is_space()
    if found == "ab" { dropped.push(u32(code)) }
  }

  expect dropped == [0xad, 0x200b, 0x200e, 0x200f, 0x2060, 0xfeff]
}
