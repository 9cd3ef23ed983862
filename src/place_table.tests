test "places of every size are kept, however late the first large one comes" {
  large: Place = each(65_535, 65_536, 80_000, 1 << 30, 2_147_483_647)
  judge_count = each(1, 31, 32, 33, 65)
  var rankings = List.filled_by(judge_count, judge => [Place(judge + 1), 7, 9].list())
  rankings[judge_count - 1][each(0..3)] = large
  expect PlaceTable.of(rankings).rankings() == rankings
}

test "any places are kept" (pairs: List<(Place, Place)>) {
  rankings: Rankings = [pairs.map(pair => pair.0), pairs.map(pair => pair.1)]
  expect PlaceTable.of(rankings).rankings() == rankings
}
