import ./helpers { rankings_in }

test "places of every size are kept, however late the first large one comes" {
  large: Place = each(65_535, 65_536, 80_000, 1 << 30, 2_147_483_647)
  judge_count = each(1, 31, 32, 33, 65)
  var rankings = List.filled_by(judge_count, judge => [Place(judge + 1), 7, 9].list())
  rankings[judge_count - 1][each(0..3)] = large
  expect rankings_in(PlaceTable.of(rankings)) == rankings
}

test "any places are kept" (pairs: List<(Place, Place)>) {
  rankings: Rankings = [pairs.map(pair => pair.0), pairs.map(pair => pair.1)]
  expect rankings_in(PlaceTable.of(rankings)) == rankings
}

test "renumbering keeps the order of places, and leaves no gaps" (pairs: List<(Place, u16)>) {
  last: Place = each(300, 80_000, 2_147_483_647)
  first = pairs.map(pair => Place(1 + (pair.0 - 1) % last))
  rankings: Rankings = [first, pairs.map(pair => Place(max(pair.1, 1)))]
  var table = PlaceTable.of(rankings)
  expect table.renumber(65_535) and table.is_narrow()
  expect rankings_in(table) == rankings.map(places => {
    used = Set.of(places).keys()
    places.map(place => Place(used.count(other => other <= place)))
  })
}

test "a long table of wide places is renumbered by their bits" {
  rankings = List.filled_by(
    33,
    judge => List.filled_by(2100, entry => Place(1 + (entry + judge) % 7 * 20_000)),
  )
  var table = PlaceTable.of(rankings)
  expect table.renumber(7)
  expect rankings_in(table)
    == rankings.map(places => places.map(place => Place(1 + place / 20_000)))
}

test "too many places to renumber are left as they were" {
  var table = PlaceTable.of([[1, 1, 1], [5, 70_000, 9]])
  expect not table.renumber(2)
  expect rankings_in(table) == [[1, 1, 1], [5, 70_000, 9]]
}
