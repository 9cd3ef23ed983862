// What the scores show: the closest pairs, each judge's average, and who is furthest from the rest.
import ./tally { Tally }
import ./tau { Score }

const closest_count = 3

// Scores are cut to nine places, and so is their average. So averages that are really equal, such
// as those of 1/3 and 2/3 and of 1 and 0, can come out this far apart.
const rounding_error: Score = 0.000_000_002

pub type PairLimit = Int where it >= 1

pub data Pair { first: Size, second: Size, tally: Tally, score: Score }
pub data LeftOut { count: Size, score: Score }
pub data Average { judge: Size, score: Score }

pub data Findings {
  scores: List<List<Score?>>,  // by both judges
  closest: List<Pair>,         // from the closest down
  left_out: LeftOut?,          // the next closest, if they're level and only some would fit
  averages: List<Average>,     // from the highest down
  furthest: List<Average>,
  tied_everything: List<Size>,
}

pub fn Findings.of(tallies: [List<Tally>], max_closest: PairLimit? = none) -> Findings {
  require is_square(tallies)

  // Two judges have the score of their tally, whichever of them comes first.
  claim result.scores.size == tallies.size and is_square(result.scores)
  claim every b in 0..tallies.size {
    every a in 0..=b {
      result.scores[a][b] == tau.score(tallies[a][b]) and result.scores[b][a] == result.scores[a][b]
    }
  }

  // The closest pairs are real ones, and no two judges who agree as well are left out.
  claim every named in result.closest { is_pair(named, tallies, result.scores) }
  claim every b in 0..tallies.size {
    every a in 0..b {
      if result.scores[a][b] is some(score) and not has_pair(result.closest, a, b) {
        (max_closest is not none or result.closest.size >= closest_count)
          and every named in result.closest { score < named.score }
      }
    }
  }

  // None is named twice. They keep to the limit, and without one, none has three ahead of it.
  claim has_no_repeats(result.closest)
  claim match max_closest {
    some(limit) => result.closest.size <= limit
    none => are_among_the_best(result.closest)
  }

  claim if max_closest is some(limit) {
    has_just_those_that_fit(result.closest, list_pairs(tallies, result.scores), limit)
  }

  // Pairs are said to be left out just if the list is short of both the limit and all the pairs.
  claim (result.left_out is not none)
    == (max_closest is some(limit)
      and result.closest.size < min(limit, list_pairs(tallies, result.scores).size))
  claim if result.left_out is some(level) {
    comes_next(level, result.closest, list_pairs(tallies, result.scores))
  }

  // Whoever has a score with another judge is listed, with the mean of those scores, or else with
  // a mean that's level with it.
  claim every average in result.averages { is_average(average, result.scores) }
  claim every judge, row in result.scores {
    if scored_count(judge, row) > 0 { has_judge(result.averages, judge) }
  }

  // Nobody is ranked above a judge whose mean may really be as high, so equal means are never told
  // apart. Those who are level are in the order of their columns.
  claim are_fair(result.averages, result.scores) and are_in_order(result.averages)

  // Nobody is singled out while a judge whose mean may really be as low, or lower, goes unnamed.
  claim every named in result.furthest { is_average(named, result.scores) }
  claim has_all_as_far(result.furthest, result.scores)

  // Whoever is singled out has the lowest average, and someone is unless they're all level.
  claim every other in result.averages {
    every named in result.furthest { named.score <= other.score }
  }

  claim result.furthest.is_empty() == are_level(result.averages)

  claim every judge, row in result.scores {
    result.tied_everything.has(judge) == (row[judge] is none)
  }

  scores = score_all(tallies)
  pairs = list_pairs(tallies, scores)
  averages = list_averages(scores)
  outliers = furthest(averages)
  proof nobody_as_far_is_left_out(outliers, averages, scores)
  (best, left_out) = if max_closest is some(limit) {
    closest_within(pairs, limit)
  } else {
    (closest(pairs), none)
  }

  Findings {
    closest: best,
    left_out,
    furthest: outliers,
    averages,
    tied_everything: unscored(scores),
    scores,
  }
}

pub proof fn a_limit_only_changes_the_closest_pairs(tallies: [List<Tally>], limit: PairLimit) {
  require is_square(tallies)
  claim if Findings.of(tallies) returns usual and Findings.of(tallies, limit) returns limited {
    limited == Findings { ..usual, closest: limited.closest, left_out: limited.left_out }
  }
}

pub proof fn the_suggested_limit_adds_just_those_left_out(
  tallies: [List<Tally>],
  limit: PairLimit,
  suggested: PairLimit,
) {
  require is_square(tallies)
  claim if Findings.of(tallies, limit) returns short
      and short.left_out is some(level)
      and suggested == short.limit_for(level)
      and Findings.of(tallies, suggested) returns longer {
    every pair in list_pairs(tallies, short.scores) {
      longer.closest.has(pair) == (short.closest.has(pair) or pair.score == level.score)
    }
  }

  if Findings.of(tallies, limit) returns short and short.left_out is some(level) {
    just_those_down_to_a_level_fit(list_pairs(tallies, short.scores), level.score)
  }
}

// Returns the smallest limit that would name the pairs that were left out.
pub fn Findings.limit_for(self, level: LeftOut) -> Size { @closest.size + level.count }

// Returns the judges who have no score with any other.
pub fn Findings.uncompared(self) -> List<Size> {
  claim every judge, row in @scores { result.has(judge) == (scored_count(judge, row) == 0) }

  var judges = List<Size>()
  for judge, row in @scores {
    if average_with_others(judge, row) is none { judges.push(judge) }
  }

  judges
}

// Returns the mean of each two judges' scores, cut to nine places, or none if there are none.
pub fn Findings.mean_score(self) -> Score? {
  spec found = range_list(0, @scores.size).sum(judge => scored_count(judge, @scores[judge]))
  spec sum = range_list(0, @scores.size).sum(judge => score_sum(judge, @scores[judge]))
  claim (result is none) == (found == 0)
  claim if result is some(score) { found > 0 and score.units == sum / found }

  // Each score is in the table twice, which leaves their mean the same.
  var total = 0, count = 0
  for judge, row in @scores {
    (row_total, row_count) = sum_with_others(judge, row)
    (total, count) = (total + row_total, count + row_count)
  }

  if count == 0 { none } else { Score.units(total / count) }
}

fn is_square<T>(rows: [List<T>]) -> Bool { rows.all(row => row.size == rows.size) }

spec fn is_pair(pair: Pair, tallies: [List<Tally>], scores: [List<Score?>]) -> Bool {
  pair.first < pair.second
    and tallies.get(pair.first) is some(counts)
    and counts.get(pair.second) == pair.tally
    and scores.get(pair.first) is some(row)
    and pair.second < row.size
    and row[pair.second] == pair.score
}

spec fn has_pair(pairs: [Pair], first: Int, second: Int) -> Bool {
  any pair in pairs { pair.first == first and pair.second == second }
}

spec fn has_no_repeats(pairs: [Pair]) -> Bool {
  every j, later in pairs {
    every i in 0..j {
      pairs[i].first != later.first or pairs[i].second != later.second
    }
  }
}

spec fn are_among_the_best(pairs: [Pair]) -> Bool {
  every named in pairs {
    pairs.count(pair => pair.score > named.score) < closest_count
  }
}

// A pair is left out just if it and the others that agree as well are more than the limit.
spec fn has_just_those_that_fit(named: [Pair], pairs: [Pair], limit: Int) -> Bool {
  every pair in pairs {
    named.has(pair) == (pairs.count(other => other.score >= pair.score) <= limit)
  }
}

// True if just the pairs above this level are named, and it has the right count of those at it.
spec fn comes_next(level: LeftOut, named: [Pair], pairs: [Pair]) -> Bool {
  level.count > 0
    and level.count == pairs.count(pair => pair.score == level.score)
    and named.size == pairs.count(pair => pair.score > level.score)
    and every pair in pairs { named.has(pair) == (pair.score > level.score) }
}

// How many other judges this one has a score with.
spec fn scored_count(judge: Int, row: [Score?]) -> Int {
  range_list(0, row.size).sum(other => Int(other != judge and row.get(other) is some(some(_))))
}

// The sum of those scores, in billionths.
spec fn score_sum(judge: Int, row: [Score?]) -> Int {
  range_list(0, row.size).sum(other => {
    if other != judge and row.get(other) is some(some(score)) { score.units } else { 0 }
  })
}

// Their mean, cut to a whole number.
spec fn mean(judge: Int, row: [Score?]) -> Int {
  score_sum(judge, row) / max(scored_count(judge, row), 1)
}

spec fn is_mean(judge: Int, units: Int, scores: [List<Score?>]) -> Bool {
  scores.get(judge) is some(row) and scored_count(judge, row) > 0 and units == mean(judge, row)
}

// An average is the judge's own mean, or a lower one that the means in between lead down to, in
// steps that cutting could explain.
spec fn is_average(average: Average, scores: [List<Score?>]) -> Bool {
  opaque

  scores.get(average.judge) is some(own)
    and scored_count(average.judge, own) > 0
    and average.score.units <= mean(average.judge, own)
    and (any judge in 0..scores.size { is_mean(judge, average.score.units, scores) })
    and every judge, row in scores {
      if scored_count(judge, row) > 0
          and average.score.units < mean(judge, row) <= mean(average.judge, own) {
        has_mean_just_below(mean(judge, row), scores)
      }
    }
}

spec fn has_mean_just_below(units: Int, scores: [List<Score?>]) -> Bool {
  any judge, row in scores {
    scored_count(judge, row) > 0 and units - rounding_error.units <= mean(judge, row) < units
  }
}

// True unless the judge's mean is above the other's by more than cutting could explain.
spec fn may_be_as_low(judge: Int, other: Int, scores: [List<Score?>]) -> Bool {
  scores.get(judge) is some(row)
    and scores.get(other) is some(theirs)
    and scored_count(judge, row) > 0
    and mean(judge, row) <= mean(other, theirs) + rounding_error.units
}

spec fn are_fair(averages: [Average], scores: [List<Score?>]) -> Bool {
  every average in averages {
    every other in averages {
      if may_be_as_low(average.judge, other.judge, scores) { average.score <= other.score }
    }
  }
}

spec fn has_all_as_far(outliers: [Average], scores: [List<Score?>]) -> Bool {
  every named in outliers {
    every judge in 0..scores.size {
      if may_be_as_low(judge, named.judge, scores) { has_judge(outliers, judge) }
    }
  }
}

spec fn are_in_order(averages: [Average]) -> Bool {
  every j, later in averages {
    every i in 0..j {
      averages[i].score > later.score
        or (averages[i].score == later.score and averages[i].judge < later.judge)
    }
  }
}

spec fn has_step_below(score: Score, means: [Average]) -> Bool {
  any other in means { other.score < score <= other.score + rounding_error }
}

// True if `level` is where the steps down from this score end.
spec fn is_level_of(level: Score, score: Score, means: [Average]) -> Bool {
  level <= score
    and (any found in means { found.score == level })
    and not has_step_below(level, means)
    and every found in means {
      if level < found.score <= score { has_step_below(found.score, means) }
    }
}

spec fn are_by_column(averages: [Average]) -> Bool {
  every j, later in averages {
    every i in 0..j { averages[i].judge < later.judge }
  }
}

spec fn has_judge(averages: [Average], judge: Int) -> Bool {
  any average in averages { average.judge == judge }
}

spec fn are_level(averages: [Average]) -> Bool {
  every a in averages {
    every b in averages { a.score == b.score }
  }
}

// A score is the same whichever judge comes first, so each is only worked out once.
fn score_all(tallies: [List<Tally>]) -> List<List<Score?>> {
  require is_square(tallies)
  claim result.size == tallies.size and is_square(result)
  claim every b in 0..tallies.size {
    every a in 0..=b {
      result[a][b] == tau.score(tallies[a][b]) and result[b][a] == result[a][b]
    }
  }

  var scores = List<List<Score?>>()
  for a, row in tallies {
    invariant scores.size == a and every done in scores { done.size == tallies.size }
    invariant every i in 0..a {
      every b in 0..tallies.size {
        scores[i][b] == if b < i { scores[b][i] } else { tau.score(tallies[i][b]) }
      }
    }

    scores.push(List.filled_by(row.size, b => if b < a { scores[b][a] } else { tau.score(row[b]) }))
  }

  scores
}

// Lists each two judges who have a score.
fn list_pairs(tallies: [List<Tally>], scores: [List<Score?>]) -> List<Pair> {
  require is_square(scores)
  claim every pair in result { is_pair(pair, tallies, scores) }
  claim every b in 0..scores.size {
    every a in 0..b { scores[a][b] is none or has_pair(result, a, b) }
  }

  claim has_no_repeats(result)

  var pairs = List<Pair>()
  pairs.reserve_exact(scores.size * (scores.size - 1) / 2)
  for judge, row in scores {
    invariant every pair in pairs { is_pair(pair, tallies, scores) and pair.first < judge }
    invariant every b in 0..scores.size {
      every a in 0..min(b, judge) { scores[a][b] is none or has_pair(pairs, a, b) }
    }

    for other in judge + 1..row.size {
      invariant every pair in pairs {
        is_pair(pair, tallies, scores)
          and (pair.first < judge or (pair.first == judge and pair.second < other))
      }

      invariant every b in 0..scores.size {
        every a in 0..min(b, judge + Int(b < other)) {
          scores[a][b] is none or has_pair(pairs, a, b)
        }
      }

      score = row[other] else continue
      pairs.push(Pair { first: judge, second: other, tally: tallies[judge][other], score })
    }
  }

  pairs
}

fn list_averages(scores: [List<Score?>]) -> List<Average> {
  claim every average in result { is_average(average, scores) }
  claim every judge, row in scores {
    if scored_count(judge, row) > 0 { has_judge(result, judge) }
  }

  claim are_fair(result, scores) and are_in_order(result)

  means = list_means(scores)
  prove every judge, row in scores {
    if scored_count(judge, row) > 0 {
      any found in means {
        found.judge == judge and found.score.units == mean(judge, row)
      }
    }
  }

  prove every found in means {
    if has_step_below(found.score, means) { has_mean_just_below(found.score.units, scores) }
  }

  rank(means)
}

fn list_means(scores: [List<Score?>]) -> List<Average> {
  claim every found in result { is_mean(found.judge, found.score.units, scores) }
  claim every judge, row in scores {
    if scored_count(judge, row) > 0 { has_judge(result, judge) }
  }

  claim are_by_column(result)

  var means = List<Average>()
  for judge, row in scores {
    if average_with_others(judge, row) is some(score) { means.push(Average { judge, score }) }
  }

  means
}

// Sorts the means from the highest down. Those that may really be equal all become the lowest of
// them first, so that nothing later can tell them apart.
fn rank(means: [Average]) -> List<Average> {
  proved require are_by_column(means)
  claim are_in_order(result)
  claim every found in means { has_judge(result, found.judge) }
  claim every average in result {
    any found in means {
      found.judge == average.judge and is_level_of(average.score, found.score, means)
    }
  }

  levels = means.map(found => found.score).filter(score => {
    not means.any(other => other.score < score <= other.score + rounding_error)
  })

  var averages = means.map(found => Average { ..found, score: level_of(found.score, levels) })
  averages.sort_by_int(average => -average.score.units)
  averages
}

fn level_of(score: Score, levels: [Score]) -> Score {
  claim levels.has(result) and result <= score
  claim every level in levels { level <= result or level > score }

  levels.filter(level => level <= score).max() else panic("the lowest mean is a level")
}

// Returns none if the judge has no score with anyone else.
fn average_with_others(judge: Size, row: [Score?]) -> Score? {
  claim (result is not none) == (scored_count(judge, row) > 0)
  claim if result is some(average) { average.units == mean(judge, row) }

  (total, count) = sum_with_others(judge, row)
  if count == 0 { none } else { Score.units(total / count) }
}

// Returns the sum of a judge's scores with the others, in billionths, and how many there are.
fn sum_with_others(judge: Size, row: [Score?]) -> (Int, Int) {
  claim result.0 == score_sum(judge, row) and result.1 == scored_count(judge, row)

  var total = 0, count = 0
  for other, cell in row {
    if other != judge and cell is some(score) { (total, count) = (total + score.units, count + 1) }
  }

  (total, count)
}

// A judge has no score with themselves only if they tied every entry.
fn unscored(scores: [List<Score?>]) -> List<Size> {
  require is_square(scores)
  claim every judge, row in scores { result.has(judge) == (row[judge] is none) }

  var judges = List<Size>()
  for judge, row in scores {
    if row[judge] is none { judges.push(judge) }
  }

  judges
}

// Returns the three closest pairs, and any that are level with the third.
fn closest(pairs: [Pair]) -> List<Pair> {
  claim result.size >= min(closest_count, pairs.size)
  claim result.size >= closest_count or every pair in pairs { result.has(pair) }
  claim every named in result { pairs.has(named) }
  claim if has_no_repeats(pairs) { has_no_repeats(result) }
  claim are_among_the_best(result)

  claim every named in result {
    pairs.count(pair => pair.score > named.score) < closest_count
  }

  // No pair is passed over for one that agrees no better.
  claim every named in result {
    every pair in pairs {
      if pair.score >= named.score { result.has(pair) }
    }
  }

  ranked = pairs.sorted_by(pair => -pair.score.units)
  if ranked.size <= closest_count { return ranked }
  bar = ranked[closest_count - 1].score
  var count = closest_count
  while count < ranked.size and ranked[count].score == bar { count += 1 }
  ranked[..count]
}

// Returns at most `limit` of the closest pairs. Level pairs are all named, or else all left out.
fn closest_within(pairs: [Pair], limit: PairLimit) -> (List<Pair>, LeftOut?) {
  claim result.0.size <= limit
  claim every named in result.0 { pairs.has(named) }
  claim if has_no_repeats(pairs) { has_no_repeats(result.0) }
  claim has_just_those_that_fit(result.0, pairs, limit)
  claim (result.1 is not none) == (result.0.size < min(limit, pairs.size))
  claim if result.1 is some(level) { comes_next(level, result.0, pairs) }

  // No pair is passed over for one that agrees no better.
  claim every named in result.0 {
    every pair in pairs {
      if pair.score >= named.score { result.0.has(pair) }
    }
  }

  ranked = pairs.sorted_by(pair => -pair.score.units)
  if ranked.size <= limit { return (ranked, none) }
  best_left_out = ranked[limit].score
  prove every pair in pairs {
    if pair.score <= best_left_out { pairs.count(other => other.score >= pair.score) > limit }
  } by {
    if pair.score <= best_left_out {
      earlier_pairs_agree_as_well(pairs, ranked, limit, pair.score)
    }
  }

  var count: Int = limit
  while count > 0 and ranked[count - 1].score == best_left_out { count -= 1 }
  proof earlier_pairs_agree_better(pairs, ranked, count, best_left_out)
  if count == limit { return (ranked[..count], none) }
  level_count = pairs.count(pair => pair.score == best_left_out)
  (ranked[..count], LeftOut { count: level_count, score: best_left_out })
}

// Returns the judges who share the lowest average, or nobody if all of them do.
fn furthest(averages: [Average]) -> List<Average> {
  claim every named in result {
    averages.has(named) and every other in averages { named.score <= other.score }
  }

  // Nobody is singled out while a judge who is as far, or further, goes unnamed.
  claim every named in result {
    every other in averages {
      if other.score <= named.score { result.has(other) }
    }
  }

  claim result.is_empty() == are_level(averages)

  lowest = averages.min_by(average => average.score.units) else return []
  if averages.all(average => average.score == lowest.score) { return [] }
  averages.filter(average => average.score == lowest.score)
}

proof fn nobody_as_far_is_left_out(
  outliers: [Average],
  averages: [Average],
  scores: [List<Score?>],
) {
  require are_fair(averages, scores)
  require every judge, row in scores {
    if scored_count(judge, row) > 0 { has_judge(averages, judge) }
  }

  require every named in outliers {
    averages.has(named) and every other in averages {
      if other.score <= named.score { outliers.has(other) }
    }
  }

  claim has_all_as_far(outliers, scores)
}

proof fn earlier_pairs_agree_as_well(pairs: [Pair], ranked: [Pair], at: Int, score: Score) {
  require is_permutation(ranked, pairs), 0 <= at < ranked.size
  require every i in 0..=at { ranked[i].score >= score }
  claim pairs.count(other => other.score >= score) > at

  prove ranked[..at + 1].count(other => other.score >= score) == at + 1
}

proof fn earlier_pairs_agree_better(pairs: [Pair], ranked: [Pair], at: Int, score: Score) {
  require is_permutation(ranked, pairs), 0 <= at <= ranked.size
  require every i, pair in ranked { (pair.score > score) == (i < at) }
  claim pairs.count(other => other.score > score) == at

  prove ranked[..at].count(other => other.score > score) == at
}

proof fn just_those_down_to_a_level_fit(pairs: [Pair], level: Score) {
  spec limit = pairs.count(pair => pair.score > level) + pairs.count(pair => pair.score == level)
  claim every pair in pairs {
    (pairs.count(other => other.score >= pair.score) <= limit) == (pair.score >= level)
  }
}
