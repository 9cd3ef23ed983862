// What the scores show: the closest pairs, each judge's average, and who is furthest from the rest.
part proofs/findings

import ./averages {
  Average, are_fair, are_in_order, are_level, has_all_as_far, has_judge, is_average, score_sum,
  scored_count,
}
import ./closest {
  Choice, LeftOut, Pair, PairLimit, are_among_the_best, comes_next, has_just_those_that_fit,
  has_no_repeats, has_pair, is_pair, list_pairs, usual_count,
}
import ./tally { Tally }
import ./tau { Score }

pub data Findings {
  scores: List<List<Score?>>,  // by both judges
  scored_pair_count: Size,     // how many pairs of judges have a score
  closest: List<Pair>,         // from the closest down
  left_out: LeftOut?,          // the next closest, if they're level and only some would fit
  averages: List<Average>,     // from the highest down
  furthest: List<Average>,
  tied_everything: List<Size>,
}

pub fn Findings.of(tallies: [List<Tally>], max_closest: PairLimit? = none) -> Findings {
  require is_square(tallies)

  // Two judges have the score of their tally, whichever of them comes first.
  claim result.scores.size == tallies.size and is_square(result.scores)
  claim every b in 0..tallies.size {
    every a in 0..=b {
      result.scores[a][b] == tau.score(tallies[a][b]) and result.scores[b][a] == result.scores[a][b]
    }
  }

  claim result.scored_pair_count == list_pairs(tallies, result.scores).size

  // The closest pairs are real ones, and no two judges who agree as well are left out.
  claim every named in result.closest { is_pair(named, tallies, result.scores) }
  claim every b in 0..tallies.size {
    every a in 0..b {
      if result.scores[a][b] is some(score) and not has_pair(result.closest, a, b) {
        (max_closest is not none or result.closest.size >= usual_count)
          and every named in result.closest { score < named.score }
      }
    }
  }

  // None is named twice. They keep to the limit, and without one, none has three ahead of it.
  claim has_no_repeats(result.closest)
  claim match max_closest {
    some(limit) => result.closest.size <= limit
    none => are_among_the_best(result.closest)
  }

  claim if max_closest is some(limit) {
    has_just_those_that_fit(result.closest, list_pairs(tallies, result.scores), limit)
  }

  // Pairs are said to be left out just if the list is short of both the limit and all the pairs.
  claim (result.left_out is not none)
    == (max_closest is some(limit)
      and result.closest.size < min(limit, list_pairs(tallies, result.scores).size))
  claim if result.left_out is some(level) {
    comes_next(level, result.closest, list_pairs(tallies, result.scores))
  }

  // Whoever has a score with another judge is listed, with the mean of those scores, or else with
  // a mean that's level with it.
  claim every average in result.averages { is_average(average, result.scores) }
  claim every judge, row in result.scores {
    if scored_count(judge, row) > 0 { has_judge(result.averages, judge) }
  }

  // Nobody is ranked above a judge whose mean may really be as high, so equal means are never told
  // apart. Those who are level are in the order of their columns.
  claim are_fair(result.averages, result.scores) and are_in_order(result.averages)

  // Nobody is singled out while a judge whose mean may really be as low, or lower, goes unnamed.
  claim every named in result.furthest { is_average(named, result.scores) }
  claim has_all_as_far(result.furthest, result.scores)

  // Whoever is singled out has the lowest average, and someone is unless they're all level.
  claim every other in result.averages {
    every named in result.furthest { named.score <= other.score }
  }

  claim result.furthest.is_empty() == are_level(result.averages)

  claim every judge, row in result.scores {
    result.tied_everything.has(judge) == (row[judge] is none)
  }

  scores = score_all(tallies)
  pairs = list_pairs(tallies, scores)
  by_average = averages.of_judges(scores)
  furthest = averages.furthest(by_average)
  proof averages.nobody_as_far_is_left_out(furthest, by_average, scores)
  Choice { named, left_out } = closest.choose(pairs, max_closest)
  Findings {
    scored_pair_count: pairs.size,
    closest: named,
    left_out,
    averages: by_average,
    furthest,
    tied_everything: list_tied_everything(scores),
    scores,
  }
}

// Returns the smallest limit that would name the pairs that were left out.
pub fn Findings.limit_for(self, level: LeftOut) -> Size { @closest.size + level.count }

// Returns the judges who have no score with any other. Tying everything is only one reason for
// that. Another is that nobody else judged the same classes.
pub fn Findings.compared_with_nobody(self) -> List<Size> {
  claim every judge, row in @scores { result.has(judge) == (scored_count(judge, row) == 0) }

  var judges = List<Size>()
  for judge, row in @scores {
    if averages.average_with_others(judge, row) is none { judges.push(judge) }
  }

  judges
}

// Returns the mean of each two judges' scores, cut to nine places, or none if there are none.
pub fn Findings.mean_score(self) -> Score? {
  spec found = range_list(0, @scores.size).sum(judge => scored_count(judge, @scores[judge]))
  spec sum = range_list(0, @scores.size).sum(judge => score_sum(judge, @scores[judge]))
  claim (result is none) == (found == 0)
  claim if result is some(score) { found > 0 and score.units == sum / found }

  // Each score is in the table twice, which leaves their mean the same.
  var total = 0, count = 0
  for judge, row in @scores {
    (row_total, row_count) = averages.sum_with_others(judge, row)
    (total, count) = (total + row_total, count + row_count)
  }

  if count == 0 { none } else { Score.units(total / count) }
}

fn is_square<T>(rows: [List<T>]) -> Bool { rows.all(row => row.size == rows.size) }

// A score is the same whichever judge comes first, so each is only worked out once.
fn score_all(tallies: [List<Tally>]) -> List<List<Score?>> {
  require is_square(tallies)
  claim result.size == tallies.size and is_square(result)
  claim every b in 0..tallies.size {
    every a in 0..=b {
      result[a][b] == tau.score(tallies[a][b]) and result[b][a] == result[a][b]
    }
  }

  var scores = List<List<Score?>>()
  for a, row in tallies {
    invariant scores.size == a and every done in scores { done.size == tallies.size }
    invariant every i in 0..a {
      every b in 0..tallies.size {
        scores[i][b] == if b < i { scores[b][i] } else { tau.score(tallies[i][b]) }
      }
    }

    scores.push(List.filled_by(row.size, b => if b < a { scores[b][a] } else { tau.score(row[b]) }))
  }

  scores
}

// A judge has no score with themselves only if they tied every entry.
fn list_tied_everything(scores: [List<Score?>]) -> List<Size> {
  require is_square(scores)
  claim every judge, row in scores { result.has(judge) == (row[judge] is none) }

  var judges = List<Size>()
  for judge, row in scores {
    if row[judge] is none { judges.push(judge) }
  }

  judges
}
