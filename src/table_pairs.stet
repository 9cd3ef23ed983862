// What a table's tallies have to be, and the changes to a table that leave them the same. Only
// claims and proofs use this.
import ./counter { differs }
import ./pair_sums { pair_sum }
import ./place_table { PlaceTable }
import ./tally { Outcome, Place, Tally, count_of, pairs_among, pairs_with }
import ./tie_counts { if_tied, in_ties }
import ./tiles { differing_pairs }

// 1 if two entries have this outcome, given each one's places from two judges, and otherwise 0.
spec fn has_outcome(kind: Outcome, first: (Int, Int), second: (Int, Int)) -> Int {
  (by_a, by_b) = (second.0 - first.0, second.1 - first.1)
  Int(match kind {
    :alike => (by_a > 0 and by_b > 0) or (by_a < 0 and by_b < 0)
    :reversed => (by_a > 0 and by_b < 0) or (by_a < 0 and by_b > 0)
    :tied_by_first => by_a == 0 and by_b != 0
    :tied_by_second => by_a != 0 and by_b == 0
    :tied_by_both => by_a == 0 and by_b == 0
  })
}

pub spec fn term(table: PlaceTable, a: Int, b: Int, kind: Outcome, x: Int, y: Int) -> Int {
  has_outcome(kind, (table.at(x, a), table.at(x, b)), (table.at(y, a), table.at(y, b)))
}

pub spec fn pairs_in(table: PlaceTable, a: Int, b: Int, kind: Outcome) -> Int {
  opaque

  pair_sum(0, table.entry_count, (x, y) => term(table, a, b, kind, x, y))
}

// True if there's a tally for each two judges, and each of its counts is as expected.
pub spec fn have_counts(
  tallies: [List<Tally>],
  judge_count: Int,
  expected: fn(Int, Int, Outcome) -> Int,
) -> Bool {
  tallies.size == judge_count and every a, row in tallies {
    row.size == judge_count and every b, counts in row {
      every kind: Outcome { count_of(counts, kind) == expected(a, b, kind) }
    }
  }
}

pub spec fn are_tallies(tallies: [List<Tally>], table: PlaceTable) -> Bool {
  have_counts(tallies, table.judge_count, (a, b, kind) => pairs_in(table, a, b, kind))
}

pub spec fn have_same_tallies(table: PlaceTable, other: PlaceTable) -> Bool {
  table.judge_count == other.judge_count and every a in 0..table.judge_count {
    every b in 0..table.judge_count {
      every kind: Outcome { pairs_in(table, a, b, kind) == pairs_in(other, a, b, kind) }
    }
  }
}

pub spec fn is_ranking(places: [Place], table: PlaceTable, judge: Int) -> Bool {
  places.size == table.entry_count
    and every entry, place in places { place == table.at(entry, judge) }
}

// These are the counts that `plain_tally` finds.
pub proof fn pairs_are_plain(table: PlaceTable, a: Int, b: Int, first: [Place], second: [Place]) {
  require is_ranking(first, table, a), is_ranking(second, table, b)
  claim every kind: Outcome {
    pairs_in(table, a, b, kind) == pairs_among(first, second, kind, first.size)
  }

  prove every kind: Outcome {
    pairs_in(table, a, b, kind) == pairs_among(first, second, kind, first.size)
  } by {
    plain_so_far(table, a, b, kind, first, second, first.size)
  }
}

proof fn plain_so_far(
  table: PlaceTable,
  a: Int,
  b: Int,
  kind: Outcome,
  first: [Place],
  second: [Place],
  end: Int,
) {
  require is_ranking(first, table, a), is_ranking(second, table, b), end <= first.size
  claim pair_sum(0, end, (x, y) => term(table, a, b, kind, x, y))
    == pairs_among(first, second, kind, end)

  if end > 0 {
    plain_so_far(table, a, b, kind, first, second, end - 1)
    prove every n in 0..end {
      range_list(0, n).sum(x => term(table, a, b, kind, x, end - 1))
        == pairs_with(first, second, kind, end - 1, n)
    }
  }
}

pub proof fn only_order_matters(table: PlaceTable, earlier: PlaceTable) {
  require table.keeps_order(earlier)
  claim have_same_tallies(table, earlier)

  prove every a in 0..table.judge_count {
    every b in 0..table.judge_count {
      every kind: Outcome { pairs_in(table, a, b, kind) == pairs_in(earlier, a, b, kind) }
    }
  } by {
    pair_sums.same_terms(
      table.entry_count,
      (x, y) => term(table, a, b, kind, x, y),
      (x, y) => term(earlier, a, b, kind, x, y),
    )
  }
}

proof fn pairs_of_points(table: PlaceTable, a: Int, b: Int, kind: Outcome) {
  claim pairs_in(table, a, b, kind)
    == pair_sums.list_sum(table.points(a, b), (x, y) => has_outcome(kind, x, y))

  pair_sums.by_index(
    table.points(a, b),
    (x, y) => has_outcome(kind, x, y),
    (x, y) => term(table, a, b, kind, x, y),
  )
}

pub proof fn entries_can_move(table: PlaceTable, earlier: PlaceTable) {
  require table.reorders(earlier)
  claim have_same_tallies(table, earlier)

  prove every a in 0..table.judge_count {
    every b in 0..table.judge_count {
      every kind: Outcome { pairs_in(table, a, b, kind) == pairs_in(earlier, a, b, kind) }
    }
  } by {
    // Both counts are sums over the same points, in different orders.
    pairs_of_points(earlier, a, b, kind)
    pairs_of_points(table, a, b, kind)
    pair_sums.reordered(table.points(a, b), earlier.points(a, b), (x, y) => has_outcome(kind, x, y))
  }
}

pub proof fn pairs_of_a_part(
  subset: PlaceTable,
  table: PlaceTable,
  a: Int,
  b: Int,
  kind: Outcome,
  is_wanted: fn(Int) -> Bool,
) {
  spec entries = range_list(0, table.entry_count).filter(is_wanted)

  require subset.has_entries_of(table, entries),
    0 <= a < table.judge_count,
    0 <= b < table.judge_count

  claim pairs_in(subset, a, b, kind)
    == pair_sum(0, table.entry_count, (x, y) => if is_wanted(x) and is_wanted(y) {
      term(table, a, b, kind, x, y)
    } else {
      0
    })

  pair_sums.by_index(
    entries,
    (x, y) => term(table, a, b, kind, x, y),
    (x, y) => term(subset, a, b, kind, x, y),
  )
  pair_sums.filtered(table.entry_count, is_wanted, (x, y) => term(table, a, b, kind, x, y))
}

// How the ties in a tally follow from what each judge made of the other's.
pub proof fn ties_are_shared(table: PlaceTable, a: Int, b: Int) {
  spec both = pairs_in(table, a, b, :tied_by_both)
  claim both == in_ties(table, a, b, :tied) and both == in_ties(table, b, a, :tied)
  claim pairs_in(table, a, b, :tied_by_first) == in_ties(table, a, a, :tied) - both
  claim pairs_in(table, a, b, :tied_by_second) == in_ties(table, b, b, :tied) - both

  size = table.entry_count
  pair_sums.same_terms(
    size,
    (x, y) => term(table, a, b, :tied_by_both, x, y),
    (x, y) => if_tied(table, a, b, :tied, x, y),
  )
  pair_sums.same_terms(
    size,
    (x, y) => term(table, a, b, :tied_by_both, x, y),
    (x, y) => if_tied(table, b, a, :tied, x, y),
  )
  pair_sums.add_multiple(
    size,
    (x, y) => if_tied(table, a, a, :tied, x, y),
    (x, y) => term(table, a, b, :tied_by_first, x, y),
    1,
    (x, y) => term(table, a, b, :tied_by_both, x, y),
  )
  pair_sums.add_multiple(
    size,
    (x, y) => if_tied(table, b, b, :tied, x, y),
    (x, y) => term(table, a, b, :tied_by_second, x, y),
    1,
    (x, y) => term(table, a, b, :tied_by_both, x, y),
  )
}

// Ties are broken in favor of the earlier entry. So beside the reversals, the verdicts differ on
// the pairs that one judge tied and the other has with the later entry ahead.
pub proof fn ties_go_back(table: PlaceTable, a: Int, b: Int) {
  claim pairs_in(table, a, b, :reversed)
    == differing_pairs(table, a, b)
      - in_ties(table, a, b, :later_ahead)
      - in_ties(table, b, a, :later_ahead)

  size = table.entry_count
  pair_sums.add_multiple(
    size,
    (x, y) => broken_ties(table, a, b, x, y),
    (x, y) => if_tied(table, a, b, :later_ahead, x, y),
    1,
    (x, y) => if_tied(table, b, a, :later_ahead, x, y),
  )
  pair_sums.add_multiple(
    size,
    (x, y) => differs(table, a, b, x, y),
    (x, y) => term(table, a, b, :reversed, x, y),
    1,
    (x, y) => broken_ties(table, a, b, x, y),
  )
}

spec fn broken_ties(table: PlaceTable, a: Int, b: Int, x: Int, y: Int) -> Int {
  if_tied(table, a, b, :later_ahead, x, y) + if_tied(table, b, a, :later_ahead, x, y)
}

pub proof fn reversals_are_mutual(table: PlaceTable, a: Int, b: Int) {
  claim pairs_in(table, a, b, :reversed) == pairs_in(table, b, a, :reversed)
  claim pairs_in(table, a, a, :reversed) == 0

  pair_sums.same_terms(
    table.entry_count,
    (x, y) => term(table, a, b, :reversed, x, y),
    (x, y) => term(table, b, a, :reversed, x, y),
  )
  pair_sums.cut_short(0, table.entry_count, (x, y) => term(table, a, a, :reversed, x, y))
}

spec fn all_outcomes(count: fn(Outcome) -> Int) -> Int {
  count(:alike)
    + count(:reversed)
    + count(:tied_by_first)
    + count(:tied_by_second)
    + count(:tied_by_both)
}

pub proof fn every_pair_has_an_outcome(table: PlaceTable, a: Int, b: Int) {
  claim 2 * all_outcomes(kind => pairs_in(table, a, b, kind))
    == table.entry_count * (table.entry_count - 1)

  outcomes_so_far(table, a, b, table.entry_count)
}

proof fn outcomes_in_row(table: PlaceTable, a: Int, b: Int, later: Int, end: Size) {
  claim all_outcomes(kind => range_list(0, end).sum(x => term(table, a, b, kind, x, later))) == end

  if end > 0 { outcomes_in_row(table, a, b, later, end - 1) }
}

proof fn outcomes_so_far(table: PlaceTable, a: Int, b: Int, end: Size) {
  claim 2 * all_outcomes(kind => pair_sum(0, end, (x, y) => term(table, a, b, kind, x, y)))
    == end * (end - 1)

  if end > 0 {
    outcomes_so_far(table, a, b, end - 1)
    outcomes_in_row(table, a, b, end - 1, end - 1)
  }
}
