// How the findings with a limit on the closest pairs compare with those for no limit, or another.
part of findings

pub proof fn a_limit_only_changes_the_closest_pairs(tallies: [List<Tally>], limit: PairLimit) {
  require is_square(tallies)
  claim if Findings.of(tallies) returns usual and Findings.of(tallies, limit) returns limited {
    limited == Findings { ..usual, closest: limited.closest, left_out: limited.left_out }
  }
}

pub proof fn the_suggested_limit_adds_just_those_left_out(
  tallies: [List<Tally>],
  limit: PairLimit,
  suggested: PairLimit,
) {
  require is_square(tallies)
  claim if Findings.of(tallies, limit) returns short
      and short.left_out is some(level)
      and suggested == short.limit_for(level)
      and Findings.of(tallies, suggested) returns longer {
    every pair in list_pairs(tallies, short.scores) {
      longer.closest.has(pair) == (short.closest.has(pair) or pair.score == level.score)
    }
  }

  if Findings.of(tallies, limit) returns short and short.left_out is some(level) {
    closest.just_those_down_to_a_level_fit(list_pairs(tallies, short.scores), level.score)
  }
}
