// The pairs of judges who agree best. Pairs with equal scores are level, and are named together or
// not at all.
part proofs/closest

import ./tally { Tally }
import ./tau { Score }

pub const usual_count = 3  // how many pairs are named if there's no limit

pub type PairLimit = Int where it >= 1

pub data Pair { first: Size, second: Size, tally: Tally, score: Score }
pub data LeftOut { count: Size, score: Score }

pub data Choice {
  named: List<Pair>,   // from the closest down
  left_out: LeftOut?,  // the next closest, if they're level and only some would fit
}

// Lists each two judges who have a score.
pub fn list_pairs(tallies: [List<Tally>], scores: [List<Score?>]) -> List<Pair> {
  require every row in scores { row.size == scores.size }
  claim every pair in result { is_pair(pair, tallies, scores) }
  claim every b in 0..scores.size {
    every a in 0..b { scores[a][b] is none or has_pair(result, a, b) }
  }

  claim has_no_repeats(result)

  var pairs = List<Pair>()
  pairs.reserve_exact(scores.size * (scores.size - 1) / 2)
  for judge, row in scores {
    // Pairs are listed in order, so none is listed twice.
    invariant every pair in pairs { is_pair(pair, tallies, scores) and pair.first < judge }
    invariant every b in 0..scores.size {
      every a in 0..min(b, judge) { scores[a][b] is none or has_pair(pairs, a, b) }
    }

    for other in judge + 1..row.size {
      invariant every pair in pairs {
        is_pair(pair, tallies, scores)
          and (pair.first < judge or (pair.first == judge and pair.second < other))
      }

      // None that comes before these two judges has been missed.
      invariant every b in 0..scores.size {
        every a in 0..min(b, judge + Int(b < other)) {
          scores[a][b] is none or has_pair(pairs, a, b)
        }
      }

      score = row[other] else continue
      pairs.push(Pair { first: judge, second: other, tally: tallies[judge][other], score })
    }
  }

  pairs
}

// Where a cut would part level pairs, the usual list takes them all, and a limited one takes none.
pub fn choose(pairs: [Pair], limit: PairLimit?) -> Choice {
  claim every named in result.named { pairs.has(named) }
  claim if has_no_repeats(pairs) { has_no_repeats(result.named) }
  claim match limit {
    some(most) => result.named.size <= most and has_just_those_that_fit(result.named, pairs, most)
    none => has_just_the_usual_ones(result.named, pairs)
  }

  claim (result.left_out is not none)
    == (limit is some(most) and result.named.size < min(most, pairs.size))
  claim if result.left_out is some(level) { comes_next(level, result.named, pairs) }

  var ranked = pairs.sorted_by(pair => -pair.score.units), left_out: LeftOut? = none
  wanted = min(limit else usual_count, ranked.size)
  count = if limit is none {
    cut_after_level(ranked, wanted)
  } else {
    cut_before_level(ranked, wanted)
  }

  proof if limit is none { usual_cut_is_right(pairs, ranked, count) }
  proof if limit is some(most) { limited_cut_is_right(pairs, ranked, most, count) }
  if count < wanted {
    score = ranked[count].score
    left_out = LeftOut { count: pairs.count(pair => pair.score == score), score }
  }

  ranked.truncate(count)
  Choice { named: ranked, left_out }
}

// Returns the first position from `wanted` on where a cut parts no level pairs.
fn cut_after_level(ranked: [Pair], wanted: Size) -> Size {
  proved require is_ranked(ranked) and wanted <= ranked.size
  claim result >= wanted and is_clean_cut(ranked, result)
  claim is_inside_a_level(ranked, wanted, result - 1)

  var cut = wanted
  while parts_a_level(ranked, cut) { cut += 1 }
  cut
}

// Returns the last such position up to `wanted`.
fn cut_before_level(ranked: [Pair], wanted: Size) -> Size {
  proved require is_ranked(ranked) and wanted <= ranked.size
  claim result <= wanted and is_clean_cut(ranked, result)
  claim is_inside_a_level(ranked, result + 1, wanted)

  var cut = wanted
  while parts_a_level(ranked, cut) { cut -= 1 }
  cut
}

inline fn parts_a_level(ranked: [Pair], cut: Size) -> Bool {
  0 < cut < ranked.size and ranked[cut - 1].score == ranked[cut].score
}
