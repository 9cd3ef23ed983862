fn places_in(line: Str, judge_count: Size) -> List<u32>? {
  var reader = SimplePlaces.new(judge_count)
  next_line = try reader.read(line + "9".repeat(margin), 0)
  expect next_line == line.size
  reader.groups.flat_map(group => group[..].list())[..judge_count]
}

expect places_in(",1,20,300,4000,50000,600000,9999999,007\n", 8)
  == [1, 20, 300, 4000, 50_000, 600_000, 9_999_999, 7]

test "a line may end anywhere in a block, and either way" {
  count = each(1..70)
  expect places_in(",12".repeat(count) + each("\n", "\r\n"), count) == List.filled(count, u32(12))
  expect places_in(",1".repeat(count) + "\n", count) == List.filled(count, u32(1))
}

test "anything unusual is left alone" {
  line = each(",1\n", ",1,2,3\n", ",1,\n", ",0,1\n", ",1, 2\n", ",1,2\r", ",1,12345678\n", ",1,2")
  expect places_in(line, 2) is none
  expect places_in(",1".repeat(200) + "\n", 2) is none
}
