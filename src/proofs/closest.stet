// Which pairs have to be named, and why cutting the ranked pairs between two levels names just
// those.
part of closest

pub spec fn is_pair(pair: Pair, tallies: [List<Tally>], scores: [List<Score?>]) -> Bool {
  pair.first < pair.second
    and tallies.get(pair.first) is some(counts)
    and counts.get(pair.second) == pair.tally
    and scores.get(pair.first) is some(row)
    and pair.second < row.size
    and row[pair.second] == pair.score
}

pub spec fn has_pair(pairs: [Pair], first: Int, second: Int) -> Bool {
  any pair in pairs { pair.first == first and pair.second == second }
}

pub spec fn has_no_repeats(pairs: [Pair]) -> Bool {
  every j, later in pairs {
    every i in 0..j {
      pairs[i].first != later.first or pairs[i].second != later.second
    }
  }
}

pub spec fn are_among_the_best(pairs: [Pair]) -> Bool {
  every named in pairs { pairs.count(pair => pair.score > named.score) < usual_count }
}

// There are three if there can be, none has three ahead of it, and no pair is passed over for one
// that agrees no better.
pub spec fn has_just_the_usual_ones(named: [Pair], pairs: [Pair]) -> Bool {
  named.size >= min(usual_count, pairs.size)
    and (named.size >= usual_count or every pair in pairs { named.has(pair) })
    and are_among_the_best(named)
    and every chosen in named {
      pairs.count(pair => pair.score > chosen.score) < usual_count and every pair in pairs {
        if pair.score >= chosen.score { named.has(pair) }
      }
    }
}

// A pair is left out just if it and the others that agree as well are more than the limit.
pub spec fn has_just_those_that_fit(named: [Pair], pairs: [Pair], limit: Int) -> Bool {
  every pair in pairs {
    named.has(pair) == (pairs.count(other => other.score >= pair.score) <= limit)
  }
}

// True if just the pairs above this level are named, and it has the right count of those at it.
pub spec fn comes_next(level: LeftOut, named: [Pair], pairs: [Pair]) -> Bool {
  level.count > 0
    and level.count == pairs.count(pair => pair.score == level.score)
    and named.size == pairs.count(pair => pair.score > level.score)
    and every pair in pairs { named.has(pair) == (pair.score > level.score) }
}

pub proof fn just_those_down_to_a_level_fit(pairs: [Pair], level: Score) {
  spec limit = pairs.count(pair => pair.score > level) + pairs.count(pair => pair.score == level)
  claim every pair in pairs {
    (pairs.count(other => other.score >= pair.score) <= limit) == (pair.score >= level)
  }
}

spec fn is_ranked(ranked: [Pair]) -> Bool {
  every j, later in ranked {
    every i in 0..j { ranked[i].score >= later.score }
  }
}

// True if no level has pairs on both sides of the cut.
spec fn is_clean_cut(ranked: [Pair], cut: Int) -> Bool {
  0 <= cut <= ranked.size and every j in cut..ranked.size {
    every i in 0..cut { ranked[i].score > ranked[j].score }
  }
}

// True if a cut anywhere from `first` to `last` would part the same level.
spec fn is_inside_a_level(ranked: [Pair], first: Int, last: Int) -> Bool {
  first > last
    or (0 < first and last < ranked.size and ranked[first - 1].score == ranked[last].score)
}

proof fn usual_cut_is_right(pairs: [Pair], ranked: [Pair], cut: Int) {
  spec wanted = min(usual_count, ranked.size)

  require is_permutation(ranked, pairs), is_ranked(ranked), is_clean_cut(ranked, cut)
  require cut >= wanted, is_inside_a_level(ranked, wanted, cut - 1)

  claim has_just_the_usual_ones(ranked[..cut], pairs)

  prove every at in 0..cut {
    pairs.count(pair => pair.score > ranked[at].score) < usual_count
  } by {
    few_agree_better(pairs, ranked, wanted - 1, ranked[at].score)
  }
}

proof fn limited_cut_is_right(pairs: [Pair], ranked: [Pair], limit: Int, cut: Int) {
  spec wanted = min(limit, ranked.size)

  require is_permutation(ranked, pairs), is_ranked(ranked), is_clean_cut(ranked, cut)
  require cut <= wanted, is_inside_a_level(ranked, cut + 1, wanted)

  claim has_just_those_that_fit(ranked[..cut], pairs, limit)
  claim if cut < ranked.size {
    pairs.count(pair => pair.score > ranked[cut].score) == cut
      and pairs.count(pair => pair.score == ranked[cut].score) > 0
      and every pair in pairs { ranked[..cut].has(pair) == (pair.score > ranked[cut].score) }
  }

  if cut < ranked.size {
    spec next = ranked[cut].score
    earlier_pairs_agree_better(pairs, ranked, cut, next)
    prove every pair in pairs {
      if pair.score <= next { pairs.count(other => other.score >= pair.score) > limit }
    } by {
      if pair.score <= next {
        earlier_pairs_agree_as_well(pairs, ranked, limit, pair.score)
      }
    }
  }
}

proof fn few_agree_better(pairs: [Pair], ranked: [Pair], at: Int, score: Score) {
  require is_permutation(ranked, pairs), 0 <= at <= ranked.size
  require every i in at..ranked.size { ranked[i].score <= score }
  claim pairs.count(other => other.score > score) <= at

  prove ranked[at..].count(other => other.score > score) == 0
}

proof fn earlier_pairs_agree_as_well(pairs: [Pair], ranked: [Pair], at: Int, score: Score) {
  require is_permutation(ranked, pairs), 0 <= at < ranked.size
  require every i in 0..=at { ranked[i].score >= score }
  claim pairs.count(other => other.score >= score) > at

  prove ranked[..at + 1].count(other => other.score >= score) == at + 1
}

proof fn earlier_pairs_agree_better(pairs: [Pair], ranked: [Pair], at: Int, score: Score) {
  require is_permutation(ranked, pairs), 0 <= at <= ranked.size
  require every i, pair in ranked { (pair.score > score) == (i < at) }
  claim pairs.count(other => other.score > score) == at

  prove ranked[..at].count(other => other.score > score) == at
}
