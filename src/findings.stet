// What the scores show: the closest pairs, each judge's average, and who is furthest from the rest.
import ./averages {
  Average, are_fair, are_in_order, are_level, has_all_as_far, has_judge, is_average, score_sum,
  scored_count,
}
import ./tally { Tally }
import ./tau { Score }

const closest_count = 3

pub type PairLimit = Int where it >= 1

pub data Pair { first: Size, second: Size, tally: Tally, score: Score }
pub data LeftOut { count: Size, score: Score }

pub data Findings {
  scores: List<List<Score?>>,  // by both judges
  closest: List<Pair>,         // from the closest down
  left_out: LeftOut?,          // the next closest, if they're level and only some would fit
  averages: List<Average>,     // from the highest down
  furthest: List<Average>,
  tied_everything: List<Size>,
}

pub fn Findings.of(tallies: [List<Tally>], max_closest: PairLimit? = none) -> Findings {
  require is_square(tallies)

  // Two judges have the score of their tally, whichever of them comes first.
  claim result.scores.size == tallies.size and is_square(result.scores)
  claim every b in 0..tallies.size {
    every a in 0..=b {
      result.scores[a][b] == tau.score(tallies[a][b]) and result.scores[b][a] == result.scores[a][b]
    }
  }

  // The closest pairs are real ones, and no two judges who agree as well are left out.
  claim every named in result.closest { is_pair(named, tallies, result.scores) }
  claim every b in 0..tallies.size {
    every a in 0..b {
      if result.scores[a][b] is some(score) and not has_pair(result.closest, a, b) {
        (max_closest is not none or result.closest.size >= closest_count)
          and every named in result.closest { score < named.score }
      }
    }
  }

  // None is named twice. They keep to the limit, and without one, none has three ahead of it.
  claim has_no_repeats(result.closest)
  claim match max_closest {
    some(limit) => result.closest.size <= limit
    none => are_among_the_best(result.closest)
  }

  claim if max_closest is some(limit) {
    has_just_those_that_fit(result.closest, list_pairs(tallies, result.scores), limit)
  }

  // Pairs are said to be left out just if the list is short of both the limit and all the pairs.
  claim (result.left_out is not none)
    == (max_closest is some(limit)
      and result.closest.size < min(limit, list_pairs(tallies, result.scores).size))
  claim if result.left_out is some(level) {
    comes_next(level, result.closest, list_pairs(tallies, result.scores))
  }

  // Whoever has a score with another judge is listed, with the mean of those scores, or else with
  // a mean that's level with it.
  claim every average in result.averages { is_average(average, result.scores) }
  claim every judge, row in result.scores {
    if scored_count(judge, row) > 0 { has_judge(result.averages, judge) }
  }

  // Nobody is ranked above a judge whose mean may really be as high, so equal means are never told
  // apart. Those who are level are in the order of their columns.
  claim are_fair(result.averages, result.scores) and are_in_order(result.averages)

  // Nobody is singled out while a judge whose mean may really be as low, or lower, goes unnamed.
  claim every named in result.furthest { is_average(named, result.scores) }
  claim has_all_as_far(result.furthest, result.scores)

  // Whoever is singled out has the lowest average, and someone is unless they're all level.
  claim every other in result.averages {
    every named in result.furthest { named.score <= other.score }
  }

  claim result.furthest.is_empty() == are_level(result.averages)

  claim every judge, row in result.scores {
    result.tied_everything.has(judge) == (row[judge] is none)
  }

  scores = score_all(tallies)
  pairs = list_pairs(tallies, scores)
  by_average = averages.of_judges(scores)
  furthest = averages.furthest(by_average)
  proof averages.nobody_as_far_is_left_out(furthest, by_average, scores)
  (best, left_out) = if max_closest is some(limit) {
    closest_within(pairs, limit)
  } else {
    (closest(pairs), none)
  }

  Findings {
    closest: best,
    left_out,
    averages: by_average,
    furthest,
    tied_everything: unscored(scores),
    scores,
  }
}

pub proof fn a_limit_only_changes_the_closest_pairs(tallies: [List<Tally>], limit: PairLimit) {
  require is_square(tallies)
  claim if Findings.of(tallies) returns usual and Findings.of(tallies, limit) returns limited {
    limited == Findings { ..usual, closest: limited.closest, left_out: limited.left_out }
  }
}

pub proof fn the_suggested_limit_adds_just_those_left_out(
  tallies: [List<Tally>],
  limit: PairLimit,
  suggested: PairLimit,
) {
  require is_square(tallies)
  claim if Findings.of(tallies, limit) returns short
      and short.left_out is some(level)
      and suggested == short.limit_for(level)
      and Findings.of(tallies, suggested) returns longer {
    every pair in list_pairs(tallies, short.scores) {
      longer.closest.has(pair) == (short.closest.has(pair) or pair.score == level.score)
    }
  }

  if Findings.of(tallies, limit) returns short and short.left_out is some(level) {
    just_those_down_to_a_level_fit(list_pairs(tallies, short.scores), level.score)
  }
}

// Returns the smallest limit that would name the pairs that were left out.
pub fn Findings.limit_for(self, level: LeftOut) -> Size { @closest.size + level.count }

// Returns the judges who have no score with any other.
pub fn Findings.uncompared(self) -> List<Size> {
  claim every judge, row in @scores { result.has(judge) == (scored_count(judge, row) == 0) }

  var judges = List<Size>()
  for judge, row in @scores {
    if averages.average_with_others(judge, row) is none { judges.push(judge) }
  }

  judges
}

// Returns the mean of each two judges' scores, cut to nine places, or none if there are none.
pub fn Findings.mean_score(self) -> Score? {
  spec found = range_list(0, @scores.size).sum(judge => scored_count(judge, @scores[judge]))
  spec sum = range_list(0, @scores.size).sum(judge => score_sum(judge, @scores[judge]))
  claim (result is none) == (found == 0)
  claim if result is some(score) { found > 0 and score.units == sum / found }

  // Each score is in the table twice, which leaves their mean the same.
  var total = 0, count = 0
  for judge, row in @scores {
    (row_total, row_count) = averages.sum_with_others(judge, row)
    (total, count) = (total + row_total, count + row_count)
  }

  if count == 0 { none } else { Score.units(total / count) }
}

fn is_square<T>(rows: [List<T>]) -> Bool { rows.all(row => row.size == rows.size) }

spec fn is_pair(pair: Pair, tallies: [List<Tally>], scores: [List<Score?>]) -> Bool {
  pair.first < pair.second
    and tallies.get(pair.first) is some(counts)
    and counts.get(pair.second) == pair.tally
    and scores.get(pair.first) is some(row)
    and pair.second < row.size
    and row[pair.second] == pair.score
}

spec fn has_pair(pairs: [Pair], first: Int, second: Int) -> Bool {
  any pair in pairs { pair.first == first and pair.second == second }
}

spec fn has_no_repeats(pairs: [Pair]) -> Bool {
  every j, later in pairs {
    every i in 0..j {
      pairs[i].first != later.first or pairs[i].second != later.second
    }
  }
}

spec fn are_among_the_best(pairs: [Pair]) -> Bool {
  every named in pairs {
    pairs.count(pair => pair.score > named.score) < closest_count
  }
}

// A pair is left out just if it and the others that agree as well are more than the limit.
spec fn has_just_those_that_fit(named: [Pair], pairs: [Pair], limit: Int) -> Bool {
  every pair in pairs {
    named.has(pair) == (pairs.count(other => other.score >= pair.score) <= limit)
  }
}

// True if just the pairs above this level are named, and it has the right count of those at it.
spec fn comes_next(level: LeftOut, named: [Pair], pairs: [Pair]) -> Bool {
  level.count > 0
    and level.count == pairs.count(pair => pair.score == level.score)
    and named.size == pairs.count(pair => pair.score > level.score)
    and every pair in pairs { named.has(pair) == (pair.score > level.score) }
}

// A score is the same whichever judge comes first, so each is only worked out once.
fn score_all(tallies: [List<Tally>]) -> List<List<Score?>> {
  require is_square(tallies)
  claim result.size == tallies.size and is_square(result)
  claim every b in 0..tallies.size {
    every a in 0..=b {
      result[a][b] == tau.score(tallies[a][b]) and result[b][a] == result[a][b]
    }
  }

  var scores = List<List<Score?>>()
  for a, row in tallies {
    invariant scores.size == a and every done in scores { done.size == tallies.size }
    invariant every i in 0..a {
      every b in 0..tallies.size {
        scores[i][b] == if b < i { scores[b][i] } else { tau.score(tallies[i][b]) }
      }
    }

    scores.push(List.filled_by(row.size, b => if b < a { scores[b][a] } else { tau.score(row[b]) }))
  }

  scores
}

// Lists each two judges who have a score.
fn list_pairs(tallies: [List<Tally>], scores: [List<Score?>]) -> List<Pair> {
  require is_square(scores)
  claim every pair in result { is_pair(pair, tallies, scores) }
  claim every b in 0..scores.size {
    every a in 0..b { scores[a][b] is none or has_pair(result, a, b) }
  }

  claim has_no_repeats(result)

  var pairs = List<Pair>()
  pairs.reserve_exact(scores.size * (scores.size - 1) / 2)
  for judge, row in scores {
    invariant every pair in pairs { is_pair(pair, tallies, scores) and pair.first < judge }
    invariant every b in 0..scores.size {
      every a in 0..min(b, judge) { scores[a][b] is none or has_pair(pairs, a, b) }
    }

    for other in judge + 1..row.size {
      invariant every pair in pairs {
        is_pair(pair, tallies, scores)
          and (pair.first < judge or (pair.first == judge and pair.second < other))
      }

      invariant every b in 0..scores.size {
        every a in 0..min(b, judge + Int(b < other)) {
          scores[a][b] is none or has_pair(pairs, a, b)
        }
      }

      score = row[other] else continue
      pairs.push(Pair { first: judge, second: other, tally: tallies[judge][other], score })
    }
  }

  pairs
}

// A judge has no score with themselves only if they tied every entry.
fn unscored(scores: [List<Score?>]) -> List<Size> {
  require is_square(scores)
  claim every judge, row in scores { result.has(judge) == (row[judge] is none) }

  var judges = List<Size>()
  for judge, row in scores {
    if row[judge] is none { judges.push(judge) }
  }

  judges
}

// Returns the three closest pairs, and any that are level with the third.
fn closest(pairs: [Pair]) -> List<Pair> {
  claim result.size >= min(closest_count, pairs.size)
  claim result.size >= closest_count or every pair in pairs { result.has(pair) }
  claim every named in result { pairs.has(named) }
  claim if has_no_repeats(pairs) { has_no_repeats(result) }
  claim are_among_the_best(result)

  claim every named in result {
    pairs.count(pair => pair.score > named.score) < closest_count
  }

  // No pair is passed over for one that agrees no better.
  claim every named in result {
    every pair in pairs {
      if pair.score >= named.score { result.has(pair) }
    }
  }

  ranked = pairs.sorted_by(pair => -pair.score.units)
  if ranked.size <= closest_count { return ranked }
  bar = ranked[closest_count - 1].score
  var count = closest_count
  while count < ranked.size and ranked[count].score == bar { count += 1 }
  ranked[..count]
}

// Returns at most `limit` of the closest pairs. Level pairs are all named, or else all left out.
fn closest_within(pairs: [Pair], limit: PairLimit) -> (List<Pair>, LeftOut?) {
  claim result.0.size <= limit
  claim every named in result.0 { pairs.has(named) }
  claim if has_no_repeats(pairs) { has_no_repeats(result.0) }
  claim has_just_those_that_fit(result.0, pairs, limit)
  claim (result.1 is not none) == (result.0.size < min(limit, pairs.size))
  claim if result.1 is some(level) { comes_next(level, result.0, pairs) }

  // No pair is passed over for one that agrees no better.
  claim every named in result.0 {
    every pair in pairs {
      if pair.score >= named.score { result.0.has(pair) }
    }
  }

  ranked = pairs.sorted_by(pair => -pair.score.units)
  if ranked.size <= limit { return (ranked, none) }
  best_left_out = ranked[limit].score
  prove every pair in pairs {
    if pair.score <= best_left_out { pairs.count(other => other.score >= pair.score) > limit }
  } by {
    if pair.score <= best_left_out {
      earlier_pairs_agree_as_well(pairs, ranked, limit, pair.score)
    }
  }

  var count: Int = limit
  while count > 0 and ranked[count - 1].score == best_left_out { count -= 1 }
  proof earlier_pairs_agree_better(pairs, ranked, count, best_left_out)
  if count == limit { return (ranked[..count], none) }
  level_count = pairs.count(pair => pair.score == best_left_out)
  (ranked[..count], LeftOut { count: level_count, score: best_left_out })
}

proof fn earlier_pairs_agree_as_well(pairs: [Pair], ranked: [Pair], at: Int, score: Score) {
  require is_permutation(ranked, pairs), 0 <= at < ranked.size
  require every i in 0..=at { ranked[i].score >= score }
  claim pairs.count(other => other.score >= score) > at

  prove ranked[..at + 1].count(other => other.score >= score) == at + 1
}

proof fn earlier_pairs_agree_better(pairs: [Pair], ranked: [Pair], at: Int, score: Score) {
  require is_permutation(ranked, pairs), 0 <= at <= ranked.size
  require every i, pair in ranked { (pair.score > score) == (i < at) }
  claim pairs.count(other => other.score > score) == at

  prove ranked[..at].count(other => other.score > score) == at
}

proof fn just_those_down_to_a_level_fit(pairs: [Pair], level: Score) {
  spec limit = pairs.count(pair => pair.score > level) + pairs.count(pair => pair.score == level)
  claim every pair in pairs {
    (pairs.count(other => other.score >= pair.score) <= limit) == (pair.score >= level)
  }
}
