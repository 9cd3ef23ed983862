import ./helpers { rankings_in }
import ./place_table { Rankings }
import ./tally { Place }

fn sorted(rankings: Rankings) -> Rankings {
  var table = PlaceTable.of(rankings)
  sort(edit table)
  rankings_in(table)
}

test "the entries follow the judges who agree, despite a contrary judge and one who ties all" {
  agreed: List<Place> = [3, 1, 5, 2, 4]
  expect sorted([agreed, agreed, [3, 5, 1, 4, 2], [7, 7, 7, 7, 7]])
    == [[1, 2, 3, 4, 5], [1, 2, 3, 4, 5], [5, 4, 3, 2, 1], [7, 7, 7, 7, 7]]
}

test "entries stay as they are if there's no consensus" {
  expect sorted([[2, 2, 2], [1, 1, 1]]) == [[2, 2, 2], [1, 1, 1]]
  expect sorted([[1, 2], [2, 1]]) == [[1, 2], [2, 1]]
}

test "every entry keeps its places" (first: (u8, u8), rest: List<(u8, u8)>) {
  entries = ([first].list() + rest).map(pair => (Place(Int(pair.0) + 1), Place(Int(pair.1) + 1)))
  found = sorted([entries.map(pair => pair.0), entries.map(pair => pair.1)])
  expect List.filled_by(entries.size, i => (found[0][i], found[1][i])).sorted() == entries.sorted()
}
