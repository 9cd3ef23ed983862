// Counts what the other judges made of one judge's ties, if those are few and small.
//
// A loop over each small tie would mostly be mispredicted, so this pairs every entry with the last
// one that it's tied with, then with the one before that, and so on.
part proofs/rare_ties

import ./pair_sums
import ./place_table { PlaceTable, group_size }
import ./tie_counts { Kind, TieCounts, SmallCounts, if_tied, in_ties, seen_by }

const nobody = u32.max_value()
const batch_size = 65_535  // pairs, which SmallCounts has room for

type Pair = (u32, u32)  // an earlier entry and a later one

pub simd fn count(table: PlaceTable, last_place: u16, judge: Size) -> TieCounts {
  require table.is_narrow(), table.entry_count <= nobody
  claim result.are_for(table, judge)

  var latest = List.filled(Int(last_place) + 1, nobody)  // by place
  var previous = List.filled(table.entry_count, nobody)  // by entry
  var pairs = List.filled(table.entry_count, (nobody, nobody)), pair_count: Size = 0
  for entry in 0..table.entry_count {
    invariant every place, last in latest { is_last_at(table, judge, place, entry, last) }

    // Each entry so far is linked to the last one that it's tied with.
    invariant are_previous(previous[..entry], table, judge)
    invariant pairs[..pair_count] == first_pairs(previous[..entry])

    earlier = replace(edit latest[Int(table.low_place(entry, judge))], u32(entry))
    previous[entry] = earlier
    pairs[pair_count] = (earlier, u32(entry))
    pair_count += Int(earlier != nobody)
  }

  proof first_pairs_are_tied(previous, table, judge)
  prove every other in 0..table.judge_count {
    every kind: Kind {
      still_to_count(pairs[..pair_count], table, judge, other, kind)
        == in_ties(table, judge, other, kind)
    }
  } by {
    first_pairs_have_the_ties(previous, table, judge, other, kind)
  }

  var found = TieCounts.new(table)
  while pair_count > 0 {
    invariant found.are(table.judge_count, (other, kind) => {
      in_ties(table, judge, other, kind)
        - still_to_count(pairs[..pair_count], table, judge, other, kind)
    })

    spec counted = pairs[..pair_count]
    count_pairs(table, pairs[..pair_count], edit found)
    pair_count = step_back(previous, edit pairs[..pair_count])
    prove pairs[..pair_count] == next_pairs(previous, counted)
    proof next_pairs_are_tied(previous, counted, table, judge)
    prove every other in 0..table.judge_count {
      every kind: Kind {
        still_to_count(counted, table, judge, other, kind)
          == in_pairs(counted, table, other, kind)
            + still_to_count(next_pairs(previous, counted), table, judge, other, kind)
      }
    } by {
      next_pairs_have_the_rest(previous, counted, table, judge, other, kind)
    }
  }

  found
}

inline fn count_pairs(table: PlaceTable, pairs: [Pair], edit found: TieCounts) {
  proved require table.is_narrow()
    and found.tied.size == table.judge_count
    and found.later_ahead.size == table.judge_count
  claim found.are(
    table.judge_count,
    (other, kind) => (old found).count(other, kind) + in_pairs(pairs, table, other, kind),
  )

  for number in 0..table.group_count() {
    invariant found.are(table.judge_count, (other, kind) => {
      (old found).count(other, kind)
        + if other / group_size < number { in_pairs(pairs, table, other, kind) } else { 0 }
    })

    spec before = found
    var at: Size = 0
    while at < pairs.size {
      invariant at <= pairs.size
        and found.gain(before, number, (other, kind) => in_pairs(pairs[..at], table, other, kind))

      end = min(at + batch_size, pairs.size)
      found.add(number, count_batch(table, pairs[at..end], number))
      at = end
    }
  }
}

inline fn count_batch(table: PlaceTable, pairs: [Pair], number: Size) -> SmallCounts {
  proved require table.is_narrow() and pairs.size <= batch_size
  claim every k in 0..group_size {
    every kind: Kind {
      result.count(k, kind) == in_pairs(pairs, table, number * group_size + k, kind)
    }
  }

  var counts = SmallCounts {}
  for index, (earlier, later) in pairs {
    // A pair adds at most one to a lane, so a batch can't wrap it.
    invariant counts.are_at_most(index)
    invariant every k in 0..group_size {
      every kind: Kind {
        counts.count(k, kind) == in_pairs(pairs[..index], table, number * group_size + k, kind)
      }
    }

    counts.add(table.low_group(earlier, number), table.low_group(later, number))
  }

  counts
}

// Pairs each later entry with the one before its partner, and returns how many had one.
inline fn step_back(previous: [u32], edit pairs: [Pair]) -> Size {
  claim result <= pairs.size and pairs[..result] == next_pairs(previous, old pairs)

  var kept: Size = 0
  for index in 0..pairs.size {
    (earlier, later) = (previous[Int(pairs[index].0)], pairs[index].1)
    pairs[kept] = (earlier, later)
    kept += Int(earlier != nobody)
  }

  kept
}
