test "entries that the same judges have settled are put together" {
  // The tile is the first two entries, and the second judge has them closer together.
  table = PlaceTable.of([[1, 5, 3, 9, 9, 3, 9], [2, 4, 3, 9, 3, 9, 1]])
  var entries: List<u64> = [2, 3, 4, 5, 6]
  gather_alike(table, [9, 9], Spread.of(table, 0, 2, 0), edit entries)
  expect entries == [3, 6, 5, 4, 2]
}

test "a tie with a later entry leaves the tile ahead" {
  table = PlaceTable.of([[2, 3, 3], [2, 3, 2], [2, 3, 1]])
  (ahead, behind) = sides(Spread.of(table, 0, 2, 0), Spread.of(table, 2, 3, 0))
  expect (ahead & 0b111, behind & 0b111) == (0b001, 0b100)
}
