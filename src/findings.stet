// What the scores show: the closest pairs, each judge's average, and who is furthest from the rest.
import ./tally { Tally }
import ./tau { Score }

const closest_count = 3

// Scores are cut to nine places, and so is their average. So averages that are really equal, such
// as those of 1/3 and 1/3 and of 2/3 and 0, can come out this far apart.
const rounding_error: Score = 0.000_000_002

pub data Pair { first: Size, second: Size, tally: Tally, score: Score }
pub data Average { judge: Size, score: Score }

pub data Findings {
  scores: List<List<Score?>>,  // by both judges
  closest: List<Pair>,         // from the closest down
  averages: List<Average>,     // from the highest down
  furthest: List<Average>,
  tied_everything: List<Size>,
}

pub fn Findings.of(tallies: [List<Tally>]) -> Findings {
  scores = score_all(tallies)
  var pairs = List<Pair>(), averages = List<Average>(), tied_everything = List<Size>()
  pairs.reserve_exact(scores.size * (scores.size - 1) / 2)
  for judge, row in scores {
    if row[judge] is none { tied_everything.push(judge) }
    if average_with_others(judge, row) is some(score) { averages.push(Average { judge, score }) }
    for other in judge + 1..row.size {
      score = row[other] else continue
      pairs.push(Pair { first: judge, second: other, tally: tallies[judge][other], score })
    }
  }

  averages.sort_by_int(average => -average.score.units)
  Findings {
    scores,
    closest: closest(pairs),
    averages,
    furthest: furthest(averages),
    tied_everything,
  }
}

// A score is the same whichever judge comes first, so each is only worked out once.
fn score_all(tallies: [List<Tally>]) -> List<List<Score?>> {
  var scores = List<List<Score?>>()
  for a, row in tallies {
    scores.push(List.filled_by(row.size, b => if b < a { scores[b][a] } else { tau.score(row[b]) }))
  }

  scores
}

// Returns none if the judge has no score with anyone else.
fn average_with_others(judge: Size, row: [Score?]) -> Score? {
  others = (row[..judge] + row[judge + 1..]).filter_map(score => score)
  if others.is_empty() { return none }
  Score.units(others.sum(score => score.units) / others.size)
}

// Returns the three closest pairs, and any that are level with the third.
fn closest(pairs: [Pair]) -> List<Pair> {
  claim result.size >= min(closest_count, pairs.size)
  claim every named in result { pairs.has(named) }

  claim every named in result {
    pairs.count(pair => pair.score > named.score) < closest_count
  }

  // No pair is passed over for one that agrees no better.
  claim every named in result {
    every pair in pairs {
      if pair.score >= named.score { result.has(pair) }
    }
  }

  ranked = pairs.sorted_by(pair => -pair.score.units)
  if ranked.size <= closest_count { return ranked }
  bar = ranked[closest_count - 1].score
  var count = closest_count
  while count < ranked.size and ranked[count].score == bar { count += 1 }
  ranked[..count]
}

// Returns the judges who share the lowest average, or nobody if all of them do.
fn furthest(averages: [Average]) -> List<Average> {
  claim every named in result {
    averages.has(named) and every other in averages { named.score <= other.score + rounding_error }
  }

  // Nobody is singled out while a judge who is as far, or further, goes unnamed.
  claim every named in result {
    every other in averages {
      if other.score <= named.score { result.has(other) }
    }
  }

  claim result.is_empty() == every a in averages {
    every b in averages { a.score <= b.score + rounding_error }
  }

  lowest = averages.min_by(average => average.score.units) else return []
  is_level = averages.all(average => average.score <= lowest.score + rounding_error)
  if is_level { return [] }
  averages.filter(average => average.score <= lowest.score + rounding_error)
}
