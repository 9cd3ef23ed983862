import random
import ./findings { Findings }
import ./helpers { findings_of }
import ./place_table { Rankings }
import ./tally { Tally }

fn furthest_judges(rankings: Rankings) -> List<Int> {
  findings_of(rankings).furthest.map(average => average.judge)
}

test "nobody stands apart from one other judge, or when all are level" {
  expect furthest_judges([[1, 2, 3], [3, 2, 1]]) == []
  expect furthest_judges([[1, 2, 3], [2, 3, 1], [3, 1, 2]]) == []
}

// Judges 1, 2 and 4 each have nine reversals with the others, but their scores are cut differently.
test "judges with equal averages are listed in the order of their columns" {
  rankings: Rankings = [[1, 2, 3], [1, 3, 2], [3, 1, 2], [1, 2, 3], [3, 1, 2], [1, 2, 3]]
  expect findings_of(rankings).averages.map(average => average.judge) == [0, 3, 5, 1, 2, 4]
  expect furthest_judges(rankings) == [1, 2, 4]
}

// The tallies of a show with no ties, given how many pairs each two judges reversed.
fn untied_tallies(entry_count: Size, reversals: [List<Size>]) -> List<List<Tally>> {
  pair_count = entry_count * (entry_count - 1) / 2
  reversals.map(row => row.map(reversed => Tally { alike: pair_count - reversed, reversed }))
}

// Judges 1, 2 and 4 have ten reversals each, and the averages are only a billionth or so apart.
test "of judges who are equally far from the rest, all are named or none" {
  reversals: List<List<Size>> = [
    [0, 2, 4, 2, 4],
    [2, 0, 2, 4, 2],
    [4, 2, 0, 4, 0],
    [2, 4, 4, 0, 4],
    [4, 2, 0, 4, 0],
  ]
  named = Findings.of(untied_tallies(40_000, reversals)).furthest.map(average => average.judge)
  expect named.has(1) == named.has(2) and named.has(1) == named.has(4)
}

type JudgeCount = Int where 2 <= it <= 12

// Without ties, all scores have the same denominator, so the judges' reversals rank them exactly.
// Four entries give scores in thirds, which rounding could wrongly tell apart.
test "without ties, judges are ranked by their reversals, and those with the most are furthest" (
  seed: Int,
  judge_count: JudgeCount,
) {
  var rng = random.new(seed)
  places: List<tally.Place> = [1, 2, 3, 4]
  var rankings = List.filled(judge_count, places)
  for edit ranking in rankings { rng.shuffle(edit ranking) }

  reversals = rankings.map(a => rankings.sum(b => tally.plain_tally(a, b).reversed))
  judges = List.filled_by(judge_count, i => i)
  averages = findings_of(rankings).averages
  expect averages.map(average => average.judge) == judges.sorted_by(i => reversals[i])
  for a in averages {
    for b in averages {
      expect (a.score == b.score) == (reversals[a.judge] == reversals[b.judge])
    }
  }

  most = judges.filter(i => reversals[i] == reversals.max())
  expect furthest_judges(rankings) == if most.size == judge_count { [] } else { most }
}
