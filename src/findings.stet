// What the scores show: the closest pairs, each judge's average, and who is furthest from the rest.
import ./tally { Tally }
import ./tau { Score }

const closest_count = 3

// Scores are cut to nine places, and so is their average. So averages that are really equal, such
// as those of 1/3 and 1/3 and of 2/3 and 0, can come out this far apart.
const rounding_error: Score = 0.000_000_002

pub data Pair { first: Size, second: Size, tally: Tally, score: Score }
pub data Average { judge: Size, score: Score }

pub data Findings {
  scores: List<List<Score?>>,  // by both judges
  closest: List<Pair>,         // from the closest down
  averages: List<Average>,     // from the highest down
  furthest: List<Average>,
  tied_everything: List<Size>,
}

pub fn Findings.of(tallies: [List<Tally>]) -> Findings {
  require is_square(tallies)

  // Two judges have the score of their tally, whichever of them comes first.
  claim result.scores.size == tallies.size and is_square(result.scores)
  claim every b in 0..tallies.size {
    every a in 0..=b {
      result.scores[a][b] == tau.score(tallies[a][b]) and result.scores[b][a] == result.scores[a][b]
    }
  }

  // The closest pairs are real ones, and no two judges who agree as well are left out.
  claim every named in result.closest { is_pair(named, tallies, result.scores) }
  claim every b in 0..tallies.size {
    every a in 0..b {
      if result.scores[a][b] is some(score) and not has_pair(result.closest, a, b) {
        result.closest.size >= closest_count
          and every named in result.closest { score < named.score }
      }
    }
  }

  // None is named twice, or has three ahead of it.
  claim has_no_repeats(result.closest) and are_among_the_best(result.closest)

  // Whoever has a score with another judge is listed, with the mean of those scores.
  claim every average in result.averages { is_average(average, result.scores) }
  claim every judge, row in result.scores {
    if scored_count(judge, row) > 0 { has_judge(result.averages, judge) }
  }

  // Nobody is ranked above a judge whose mean may really be as high, so equal means are never told
  // apart. Those who are level are in the order of their columns.
  claim every average in result.averages {
    every other in result.averages {
      if may_be_as_low(average.judge, other.judge, result.scores) { average.score <= other.score }
    }
  }

  claim are_in_order(result.averages)

  // Nobody is singled out while a judge whose mean may really be as low, or lower, goes unnamed.
  claim every named in result.furthest { is_average(named, result.scores) }
  claim every named in result.furthest {
    every judge in 0..result.scores.size {
      if may_be_as_low(judge, named.judge, result.scores) { has_judge(result.furthest, judge) }
    }
  }

  // Whoever is singled out has the lowest average, and someone is unless they're all level.
  claim every other in result.averages {
    every named in result.furthest { named.score <= other.score + rounding_error }
  }

  claim result.furthest.is_empty() == are_level(result.averages)

  claim every judge, row in result.scores {
    result.tied_everything.has(judge) == (row[judge] is none)
  }

  scores = score_all(tallies)
  averages = list_averages(scores)
  Findings {
    closest: closest(list_pairs(tallies, scores)),
    furthest: furthest(averages),
    averages,
    tied_everything: unscored(scores),
    scores,
  }
}

fn is_square<T>(rows: [List<T>]) -> Bool { rows.all(row => row.size == rows.size) }

spec fn is_pair(pair: Pair, tallies: [List<Tally>], scores: [List<Score?>]) -> Bool {
  pair.first < pair.second
    and tallies.get(pair.first) is some(counts)
    and counts.get(pair.second) == pair.tally
    and scores.get(pair.first) is some(row)
    and pair.second < row.size
    and row[pair.second] == pair.score
}

spec fn has_pair(pairs: [Pair], first: Int, second: Int) -> Bool {
  any pair in pairs { pair.first == first and pair.second == second }
}

spec fn has_no_repeats(pairs: [Pair]) -> Bool {
  every j, later in pairs {
    every i in 0..j {
      pairs[i].first != later.first or pairs[i].second != later.second
    }
  }
}

spec fn are_among_the_best(pairs: [Pair]) -> Bool {
  every named in pairs {
    pairs.count(pair => pair.score > named.score) < closest_count
  }
}

// How many other judges this one has a score with.
spec fn scored_count(judge: Int, row: [Score?]) -> Int {
  range_list(0, row.size).sum(other => Int(other != judge and row.get(other) is some(some(_))))
}

// The mean of those scores in billionths, cut to a whole number.
spec fn mean(judge: Int, row: [Score?]) -> Int {
  total = range_list(0, row.size).sum(other => {
    if other != judge and row.get(other) is some(some(score)) { score.units } else { 0 }
  })

  total / max(scored_count(judge, row), 1)
}

spec fn is_average(average: Average, scores: [List<Score?>]) -> Bool {
  scores.get(average.judge) is some(row)
    and scored_count(average.judge, row) > 0
    and average.score.units == mean(average.judge, row)
}

// True if the judge's mean is no higher than the other's, or higher by no more than cutting
// explains.
spec fn may_be_as_low(judge: Int, other: Int, scores: [List<Score?>]) -> Bool {
  scores.get(judge) is some(row)
    and scores.get(other) is some(theirs)
    and scored_count(judge, row) > 0
    and mean(judge, row) <= mean(other, theirs) + rounding_error.units
}

spec fn are_in_order(averages: [Average]) -> Bool {
  every j, later in averages {
    every i in 0..j {
      averages[i].score > later.score
        or (averages[i].score == later.score and averages[i].judge < later.judge)
    }
  }
}

spec fn has_judge(averages: [Average], judge: Int) -> Bool {
  any average in averages { average.judge == judge }
}

spec fn are_level(averages: [Average]) -> Bool {
  every a in averages {
    every b in averages { a.score <= b.score + rounding_error }
  }
}

// A score is the same whichever judge comes first, so each is only worked out once.
fn score_all(tallies: [List<Tally>]) -> List<List<Score?>> {
  require is_square(tallies)
  claim result.size == tallies.size and is_square(result)
  claim every b in 0..tallies.size {
    every a in 0..=b {
      result[a][b] == tau.score(tallies[a][b]) and result[b][a] == result[a][b]
    }
  }

  var scores = List<List<Score?>>()
  for a, row in tallies {
    invariant scores.size == a and every done in scores { done.size == tallies.size }
    invariant every i in 0..a {
      every b in 0..tallies.size {
        scores[i][b] == if b < i { scores[b][i] } else { tau.score(tallies[i][b]) }
      }
    }

    scores.push(List.filled_by(row.size, b => if b < a { scores[b][a] } else { tau.score(row[b]) }))
  }

  scores
}

// Lists each two judges who have a score.
fn list_pairs(tallies: [List<Tally>], scores: [List<Score?>]) -> List<Pair> {
  require is_square(scores)
  claim every pair in result { is_pair(pair, tallies, scores) }
  claim every b in 0..scores.size {
    every a in 0..b { scores[a][b] is none or has_pair(result, a, b) }
  }

  claim has_no_repeats(result)

  var pairs = List<Pair>()
  pairs.reserve_exact(scores.size * (scores.size - 1) / 2)
  for judge, row in scores {
    invariant has_no_repeats(pairs)
    invariant every pair in pairs { is_pair(pair, tallies, scores) and pair.first < judge }
    invariant every b in 0..scores.size {
      every a in 0..min(b, judge) { scores[a][b] is none or has_pair(pairs, a, b) }
    }

    for other in judge + 1..row.size {
      invariant has_no_repeats(pairs)
      invariant every pair in pairs {
        is_pair(pair, tallies, scores)
          and (pair.first < judge or (pair.first == judge and pair.second < other))
      }

      invariant every b in 0..scores.size {
        every a in 0..min(b, judge + Int(b < other)) {
          scores[a][b] is none or has_pair(pairs, a, b)
        }
      }

      score = row[other] else continue
      pairs.push(Pair { first: judge, second: other, tally: tallies[judge][other], score })
    }
  }

  pairs
}

fn list_averages(scores: [List<Score?>]) -> List<Average> {
  claim every average in result { is_average(average, scores) }
  claim every judge, row in scores {
    if scored_count(judge, row) > 0 { has_judge(result, judge) }
  }

  claim every i in 1..result.size { result[i - 1].score >= result[i].score }

  var averages = List<Average>()
  for judge, row in scores {
    invariant every average in averages { is_average(average, scores) }
    invariant every done in 0..judge {
      if scored_count(done, scores[done]) > 0 { has_judge(averages, done) }
    }

    if average_with_others(judge, row) is some(score) { averages.push(Average { judge, score }) }
  }

  averages.sort_by_int(average => -average.score.units)
  averages
}

// Returns none if the judge has no score with anyone else.
fn average_with_others(judge: Size, row: [Score?]) -> Score? {
  claim (result is not none) == (scored_count(judge, row) > 0)
  claim if result is some(average) { average.units == mean(judge, row) }

  var total = 0, count = 0
  for other, cell in row {
    if other != judge and cell is some(score) { (total, count) = (total + score.units, count + 1) }
  }

  if count == 0 { none } else { Score.units(total / count) }
}

// A judge has no score with themselves only if they tied every entry.
fn unscored(scores: [List<Score?>]) -> List<Size> {
  require is_square(scores)
  claim every judge, row in scores { result.has(judge) == (row[judge] is none) }

  var judges = List<Size>()
  for judge, row in scores {
    if row[judge] is none { judges.push(judge) }
  }

  judges
}

// Returns the three closest pairs, and any that are level with the third.
fn closest(pairs: [Pair]) -> List<Pair> {
  claim result.size >= min(closest_count, pairs.size)
  claim every named in result { pairs.has(named) }
  claim if has_no_repeats(pairs) { has_no_repeats(result) }
  claim are_among_the_best(result)

  claim every named in result {
    pairs.count(pair => pair.score > named.score) < closest_count
  }

  // No pair is passed over for one that agrees no better.
  claim every named in result {
    every pair in pairs {
      if pair.score >= named.score { result.has(pair) }
    }
  }

  ranked = pairs.sorted_by(pair => -pair.score.units)
  if ranked.size <= closest_count { return ranked }
  bar = ranked[closest_count - 1].score
  var count = closest_count
  while count < ranked.size and ranked[count].score == bar { count += 1 }
  ranked[..count]
}

// Returns the judges who share the lowest average, or nobody if all of them do.
fn furthest(averages: [Average]) -> List<Average> {
  claim every named in result {
    averages.has(named) and every other in averages { named.score <= other.score + rounding_error }
  }

  // Nobody is singled out while a judge who is as far, or further, goes unnamed.
  claim every named in result {
    every other in averages {
      if other.score <= named.score { result.has(other) }
    }
  }

  claim result.is_empty() == are_level(averages)

  lowest = averages.min_by(average => average.score.units) else return []
  is_level = averages.all(average => average.score <= lowest.score + rounding_error)
  if is_level { return [] }
  averages.filter(average => average.score <= lowest.score + rounding_error)
}
