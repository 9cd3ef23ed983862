test "entries that the same judges have settled are put together" {
  // The tile is the first two entries, and the second judge has them closer together.
  table = PlaceTable.of([[1, 5, 3, 9, 9, 3, 9], [2, 4, 3, 9, 3, 9, 1]])
  var entries: List<u64> = [2, 3, 4, 5, 6]
  gather_alike(table, [9, 9], Spread.of(table, 0, 2, 0), :earlier_ahead, edit entries)
  expect entries == [3, 6, 5, 4, 2]
}

test "a tie at the edge of a tile settles it on the side that the tie is broken to" {
  table = PlaceTable.of([[2, 3, 3], [2, 3, 2]])
  (tile, later) = (Spread.of(table, 0, 2, 0), Spread.of(table, 2, 3, 0))
  (earlier_ahead, later_ahead) =
    (sides(tile, later, :earlier_ahead), sides(tile, later, :later_ahead))
  expect (earlier_ahead.0 & 3, earlier_ahead.1 & 3) == (1, 0)
  expect (later_ahead.0 & 3, later_ahead.1 & 3) == (0, 2)
}
