import ./helpers { findings_of }
import ./place_table { Rankings }

test "a contrary judge stands apart" {
  rankings: Rankings = [[5, 4, 3, 2, 1], [1, 2, 3, 4, 5], [2, 1, 3, 4, 5], [1, 2, 4, 5, 3]]
  found = findings_of(rankings)
  expect found.closest.map(pair => (pair.first, pair.second)) == [(1, 2), (1, 3), (2, 3)]
  expect found.furthest.map(average => average.judge) == [0]
  expect found.averages.map(average => "{average.judge} {average.score}")
    == ["1 0.133333333", "2 0.133333333", "3 0.133333333", "0 -0.800000000"]
}

test "a judge who ties everything changes nothing for the others" {
  rankings: Rankings = [[1, 2, 3], [1, 3, 2], [3, 2, 1]]
  without = findings_of(rankings)
  found = findings_of(rankings + [[4, 4, 4]])
  expect found == Findings { ..without, scores: found.scores, tied_everything: [3] }
}

test "one judge who prefers anything has nobody to be compared with" {
  found = findings_of([[1, 1], [1, 2]])
  expect found.closest == [] and found.averages == [] and found.furthest == []
  expect found.tied_everything == [0]
}
