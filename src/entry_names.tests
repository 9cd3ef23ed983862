test "it answers as a Map would" (steps: List<(u8, Bool)>, reserved: u8) {
  var names = EntryNames.new(), model = Map<Text, Size>(), line: Size = 1
  for index, (number, skips_a_line) in steps {
    if index == 5 { names.reserve(reserved) }
    key = "rose".repeat(Int(number) % 5) + "{number}"
    line += 1 + Int(skips_a_line)
    expect names.line_of(key) == model.get(key)
    expect names.add(key, line) == not model.has(key)
    _ = model.get_or_insert(key, line)
  }
}

test "entries are still found after the table has grown" {
  var names = EntryNames.new()
  for line in 1..300 { expect names.add("rose {line}", line) }
  for line in 1..300 { expect names.line_of("rose {line}") == line }
}

test "two entries with the same fingerprint aren't taken for each other" {
  expect fingerprint("rose 50426") == fingerprint("rose 56714")

  var names = EntryNames.new()
  expect names.add("rose 50426", 2)
  expect names.line_of("rose 56714") is none
  expect names.add("rose 56714", 3)
  expect not names.add("rose 56714", 4)
  expect names.line_of("rose 50426") == 2 and names.line_of("rose 56714") == 3
}
