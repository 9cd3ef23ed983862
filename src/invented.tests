import ./helpers { findings_of }
import ./reading { accepted_show }

expect places_for([7, 9, 7, 3]) == [2, 1, 2, 4]

test "a seed always gives the same show, and another seed a different one" {
  expect show(4, 20, 1) == show(4, 20, 1)
  expect show(4, 20, 1) != show(4, 20, 2)
}

test "one judge stands apart" {
  found = findings_of(show(6, 100, each(0..4)).rankings)
  expect found.furthest.size == 1 and found.averages.count(average => average.score < 0) == 1
}

type SmallCount = Int where 2 <= it <= 12

test "an invented show's scorecards read back the same" (
  judge_count: SmallCount,
  entry_count: SmallCount,
  seed: Int,
) {
  made_up = show(judge_count, entry_count, seed)
  expect accepted_show(made_up.to_csv()) == made_up
}
