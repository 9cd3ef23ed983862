// Each judge's average agreement with the others, and who is furthest from the rest.
part proofs/averages

import ./tau { Score }

// Scores are cut to nine places, and so is their average. So averages that are really equal, such
// as those of 1/3 and 2/3 and of 1 and 0, can come out this far apart.
const rounding_error: Score = 0.000_000_002

pub data Average { judge: Size, score: Score }

// Lists the judges who have a score with another, from the highest average down.
pub fn of_judges(scores: [List<Score?>]) -> List<Average> {
  claim every average in result { is_average(average, scores) }
  claim every judge, row in scores {
    if scored_count(judge, row) > 0 { has_judge(result, judge) }
  }

  claim are_fair(result, scores) and are_in_order(result)

  means = list_means(scores)
  prove every judge, row in scores {
    if scored_count(judge, row) > 0 {
      any found in means {
        found.judge == judge and found.score.units == mean(judge, row)
      }
    }
  }

  prove every found in means {
    if has_step_below(found.score, means) { has_mean_just_below(found.score.units, scores) }
  }

  rank(means)
}

fn list_means(scores: [List<Score?>]) -> List<Average> {
  claim every found in result { is_mean(found.judge, found.score.units, scores) }
  claim every judge, row in scores {
    if scored_count(judge, row) > 0 { has_judge(result, judge) }
  }

  claim are_by_column(result)

  var means = List<Average>()
  for judge, row in scores {
    if average_with_others(judge, row) is some(score) { means.push(Average { judge, score }) }
  }

  means
}

// Sorts the means from the highest down. Those that may really be equal all become the lowest of
// them first, so that nothing later can tell them apart.
fn rank(means: [Average]) -> List<Average> {
  proved require are_by_column(means)
  claim are_in_order(result)
  claim every found in means { has_judge(result, found.judge) }
  claim every average in result {
    any found in means {
      found.judge == average.judge and is_level_of(average.score, found.score, means)
    }
  }

  levels = means.map(found => found.score).filter(score => {
    not means.any(other => other.score < score <= other.score + rounding_error)
  })

  var averages = means.map(found => Average { ..found, score: level_of(found.score, levels) })
  averages.sort_by_int(average => -average.score.units)
  averages
}

fn level_of(score: Score, levels: [Score]) -> Score {
  claim levels.has(result) and result <= score
  claim every level in levels { level <= result or level > score }

  levels.filter(level => level <= score).max() else panic("the lowest mean is a level")
}

// Returns none if the judge has no score with anyone else.
pub fn average_with_others(judge: Size, row: [Score?]) -> Score? {
  claim (result is not none) == (scored_count(judge, row) > 0)
  claim if result is some(average) { average.units == mean(judge, row) }

  (total, count) = sum_with_others(judge, row)
  if count == 0 { none } else { Score.units(total / count) }
}

// Returns the sum of a judge's scores with the others, in billionths, and how many there are.
pub fn sum_with_others(judge: Size, row: [Score?]) -> (Int, Int) {
  claim result.0 == score_sum(judge, row) and result.1 == scored_count(judge, row)

  var total = 0, count = 0
  for other, cell in row {
    if other != judge and cell is some(score) { (total, count) = (total + score.units, count + 1) }
  }

  (total, count)
}

// Returns the judges who share the lowest average, or nobody if all of them do.
pub fn furthest(averages: [Average]) -> List<Average> {
  claim every named in result {
    averages.has(named) and every other in averages { named.score <= other.score }
  }

  // Nobody is singled out while a judge who is as far, or further, goes unnamed.
  claim every named in result {
    every other in averages {
      if other.score <= named.score { result.has(other) }
    }
  }

  claim result.is_empty() == are_level(averages)

  lowest = averages.min_by(average => average.score.units) else return []
  if averages.all(average => average.score == lowest.score) { return [] }
  averages.filter(average => average.score == lowest.score)
}
