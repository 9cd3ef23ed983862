// What an average is, which averages are level, and why nobody who is as far is left out.
part of averages

// How many other judges this one has a score with.
pub spec fn scored_count(judge: Int, row: [Score?]) -> Int {
  range_list(0, row.size).sum(other => Int(other != judge and row.get(other) is some(some(_))))
}

// The sum of those scores, in billionths.
pub spec fn score_sum(judge: Int, row: [Score?]) -> Int {
  range_list(0, row.size).sum(other => {
    if other != judge and row.get(other) is some(some(score)) { score.units } else { 0 }
  })
}

// Their mean, cut to a whole number.
spec fn mean(judge: Int, row: [Score?]) -> Int {
  score_sum(judge, row) / max(scored_count(judge, row), 1)
}

spec fn is_mean(judge: Int, units: Int, scores: [List<Score?>]) -> Bool {
  scores.get(judge) is some(row) and scored_count(judge, row) > 0 and units == mean(judge, row)
}

// An average is the judge's own mean, or a lower one that the means in between lead down to, in
// steps that cutting could explain.
pub spec fn is_average(average: Average, scores: [List<Score?>]) -> Bool {
  opaque

  scores.get(average.judge) is some(own)
    and scored_count(average.judge, own) > 0
    and average.score.units <= mean(average.judge, own)
    and (any judge in 0..scores.size { is_mean(judge, average.score.units, scores) })
    and every judge, row in scores {
      if scored_count(judge, row) > 0
          and average.score.units < mean(judge, row) <= mean(average.judge, own) {
        has_mean_just_below(mean(judge, row), scores)
      }
    }
}

spec fn has_mean_just_below(units: Int, scores: [List<Score?>]) -> Bool {
  any judge, row in scores {
    scored_count(judge, row) > 0 and units - rounding_error.units <= mean(judge, row) < units
  }
}

// True unless the judge's mean is above the other's by more than cutting could explain.
spec fn may_be_as_low(judge: Int, other: Int, scores: [List<Score?>]) -> Bool {
  scores.get(judge) is some(row)
    and scores.get(other) is some(theirs)
    and scored_count(judge, row) > 0
    and mean(judge, row) <= mean(other, theirs) + rounding_error.units
}

pub spec fn are_fair(averages: [Average], scores: [List<Score?>]) -> Bool {
  every average in averages {
    every other in averages {
      if may_be_as_low(average.judge, other.judge, scores) { average.score <= other.score }
    }
  }
}

pub spec fn has_all_as_far(outliers: [Average], scores: [List<Score?>]) -> Bool {
  every named in outliers {
    every judge in 0..scores.size {
      if may_be_as_low(judge, named.judge, scores) { has_judge(outliers, judge) }
    }
  }
}

pub spec fn are_in_order(averages: [Average]) -> Bool {
  every j, later in averages {
    every i in 0..j {
      averages[i].score > later.score
        or (averages[i].score == later.score and averages[i].judge < later.judge)
    }
  }
}

pub spec fn has_judge(averages: [Average], judge: Int) -> Bool {
  any average in averages { average.judge == judge }
}

pub spec fn are_level(averages: [Average]) -> Bool {
  every a in averages {
    every b in averages { a.score == b.score }
  }
}

spec fn has_step_below(score: Score, means: [Average]) -> Bool {
  any other in means { other.score < score <= other.score + rounding_error }
}

// True if `level` is where the steps down from this score end.
spec fn is_level_of(level: Score, score: Score, means: [Average]) -> Bool {
  level <= score
    and (any found in means { found.score == level })
    and not has_step_below(level, means)
    and every found in means {
      if level < found.score <= score { has_step_below(found.score, means) }
    }
}

spec fn are_by_column(averages: [Average]) -> Bool {
  every j, later in averages {
    every i in 0..j { averages[i].judge < later.judge }
  }
}

pub proof fn nobody_as_far_is_left_out(
  outliers: [Average],
  averages: [Average],
  scores: [List<Score?>],
) {
  require are_fair(averages, scores)
  require every judge, row in scores {
    if scored_count(judge, row) > 0 { has_judge(averages, judge) }
  }

  require every named in outliers {
    averages.has(named) and every other in averages {
      if other.score <= named.score { outliers.has(other) }
    }
  }

  claim has_all_as_far(outliers, scores)
}
