// Why stepping back through each tie meets each of its pairs just once.
part of rare_ties

// True if `last` is the last entry before `end` that has this place, or nobody if none has.
spec fn is_last_at(table: PlaceTable, judge: Int, place: Int, end: Int, last: u32) -> Bool {
  (last == nobody or (last < end and table.at(last, judge) == place)) and every entry in 0..end {
    table.at(entry, judge) != place or (last != nobody and entry <= last)
  }
}

spec fn are_previous(previous: [u32], table: PlaceTable, judge: Int) -> Bool {
  every entry, last in previous {
    is_last_at(table, judge, table.at(entry, judge), entry, last)
  }
}

spec fn first_pairs(previous: [u32]) -> [Pair] {
  earlier = previous.last() else return []
  later = previous.size - 1
  before = first_pairs(previous[..later])
  if earlier == nobody or later >= nobody { before } else { before + [(earlier, u32(later))] }
}

spec fn next_pairs(previous: [u32], pairs: [Pair]) -> [Pair] {
  pair = pairs.last() else return []
  before = next_pairs(previous, pairs[..pairs.size - 1])
  earlier = previous.get(pair.0) else nobody
  if earlier == nobody { before } else { before + [(earlier, pair.1)] }
}

spec fn are_tied(pairs: [Pair], table: PlaceTable, judge: Int) -> Bool {
  every pair in pairs {
    pair.0 < table.entry_count and table.at(pair.0, judge) == table.at(pair.1, judge)
  }
}

spec fn in_pairs(pairs: [Pair], table: PlaceTable, other: Int, kind: Kind) -> Int {
  pairs.sum(pair => seen_by(table, other, kind, pair.0, pair.1))
}

// The count for a later entry's pairs with those before `end`.
spec fn before_entry(
  table: PlaceTable,
  judge: Int,
  other: Int,
  kind: Kind,
  end: Int,
  later: Int,
) -> Int {
  range_list(0, end).sum(earlier => if_tied(table, judge, other, kind, earlier, later))
}

// Each pair stands for itself, and for those that stepping back from it will meet.
spec fn still_to_count(
  pairs: [Pair],
  table: PlaceTable,
  judge: Int,
  other: Int,
  kind: Kind,
) -> Int {
  pairs.sum(pair => before_entry(table, judge, other, kind, pair.0 + 1, pair.1))
}

proof fn nothing_is_skipped(
  table: PlaceTable,
  judge: Int,
  other: Int,
  kind: Kind,
  end: Int,
  later: Int,
  last: u32,
) {
  require is_last_at(table, judge, table.at(later, judge), end, last), end >= 0

  spec after = if last == nobody { 0 } else { last + 1 }
  claim before_entry(table, judge, other, kind, end, later)
    == before_entry(table, judge, other, kind, after, later)

  prove range_list(after, end).sum(earlier => if_tied(table, judge, other, kind, earlier, later))
    == 0
}

proof fn first_pairs_are_tied(previous: [u32], table: PlaceTable, judge: Int) {
  require are_previous(previous, table, judge), previous.size <= table.entry_count
  claim are_tied(first_pairs(previous), table, judge)

  if previous.size > 0 {
    first_pairs_are_tied(previous[..previous.size - 1], table, judge)
  }
}

proof fn first_pairs_have_the_ties(
  previous: [u32],
  table: PlaceTable,
  judge: Int,
  other: Int,
  kind: Kind,
) {
  require are_previous(previous, table, judge), previous.size <= nobody
  claim still_to_count(first_pairs(previous), table, judge, other, kind) == pair_sums.pair_sum(
    0,
    previous.size,
    (earlier, later) => if_tied(table, judge, other, kind, earlier, later),
  )

  if previous.last() is some(last) {
    later = previous.size - 1
    first_pairs_have_the_ties(previous[..later], table, judge, other, kind)
    nothing_is_skipped(table, judge, other, kind, later, later, last)
  }
}

proof fn next_pairs_are_tied(previous: [u32], pairs: [Pair], table: PlaceTable, judge: Int) {
  require are_previous(previous, table, judge), are_tied(pairs, table, judge)
  claim are_tied(next_pairs(previous, pairs), table, judge)

  if pairs.size > 0 {
    next_pairs_are_tied(previous, pairs[..pairs.size - 1], table, judge)
  }
}

proof fn next_pairs_have_the_rest(
  previous: [u32],
  pairs: [Pair],
  table: PlaceTable,
  judge: Int,
  other: Int,
  kind: Kind,
) {
  require are_previous(previous, table, judge),
    previous.size == table.entry_count,
    are_tied(pairs, table, judge)
  claim still_to_count(pairs, table, judge, other, kind)
    == in_pairs(pairs, table, other, kind)
      + still_to_count(next_pairs(previous, pairs), table, judge, other, kind)

  if pairs.last() is some(pair) {
    next_pairs_have_the_rest(previous, pairs[..pairs.size - 1], table, judge, other, kind)
    nothing_is_skipped(table, judge, other, kind, pair.0, pair.1, previous[pair.0])
  }
}
