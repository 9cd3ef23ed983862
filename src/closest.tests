import random
import ./findings { Findings }
import ./helpers { findings_of, tally_all }
import ./place_table { Rankings }

fn closest_judges(rankings: Rankings, limit: PairLimit? = none) -> List<(Int, Int)> {
  Findings.of(tally_all(rankings), limit).closest.map(pair => (pair.first, pair.second))
}

test "pairs that are level with the third are named too" {
  expect closest_judges([[1, 2, 3], [1, 2, 3], [1, 3, 2], [2, 1, 3]])
    == [(0, 1), (0, 2), (0, 3), (1, 2), (1, 3)]
}

test "with a limit, level pairs are left out unless they all fit" {
  rankings: Rankings = [[1, 2, 3], [1, 2, 3], [1, 3, 2], [2, 1, 3]]
  expect closest_judges(rankings, each(1, 2, 3, 4)) == [(0, 1)]
  expect closest_judges(rankings, 5) == [(0, 1), (0, 2), (0, 3), (1, 2), (1, 3)]
  expect closest_judges(rankings, each(6, 7, Int.max_value()))
    == [(0, 1), (0, 2), (0, 3), (1, 2), (1, 3), (2, 3)]
  expect closest_judges([[1, 2], [1, 2], [1, 2]], each(1, 2)) == []
}

type JudgeCount = Int where 2 <= it <= 12

// Four entries and three places give many level pairs, and some judges with no scores.
test "a pair is named just if it fits in the limit along with all that agree as well" (
  seed: Int,
  judge_count: JudgeCount,
) {
  var rng = random.new(seed)
  rankings: Rankings =
    List.filled_by(judge_count, _ => { List.filled_by(4, _ => tally.Place(1 + rng.below(3))) })

  var pairs = List<Pair>()
  for first in 0..judge_count {
    for second in first + 1..judge_count {
      counts = tally.plain_tally(rankings[first], rankings[second])
      score = tau.score(counts) else continue
      pairs.push(Pair { first, second, tally: counts, score })
    }
  }

  limit = 1 + rng.below(pairs.size + 2)
  expected = pairs
    .filter(pair => pairs.count(other => other.score >= pair.score) <= limit)
    .sorted_by(pair => (-pair.score.units, pair.first, pair.second))
  var left_out: LeftOut? = none
  rest = pairs.filter(pair => not expected.has(pair)).map(pair => pair.score)
  if expected.size < limit and rest.max() is some(score) {
    left_out = LeftOut { count: rest.count(other => other == score), score }
  }

  expect Findings.of(tally_all(rankings), limit)
    == Findings { ..findings_of(rankings), closest: expected, left_out }
}
