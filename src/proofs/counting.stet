// Why the jobs and the parts add up to the whole count.
part of counting

proof fn tally_is_plain(table: PlaceTable, a: Size, b: Size, counts: Tally) {
  require a < table.judge_count, b < table.judge_count
  require every kind: Outcome { count_of(counts, kind) == pairs_in(table, a, b, kind) }
  claim if plain_tally(table.ranking(a), table.ranking(b)) returns plain { counts == plain }

  if table.ranking(a) returns first and table.ranking(b) returns second {
    table_pairs.pairs_are_plain(table, a, b, first, second)
  }
}

spec fn answers_job(found: Found, table: PlaceTable, job: Job) -> Bool {
  match job {
    :bands(first, end) =>
      found is :differing(by_slot) and tiles.are_counts(by_slot, table, first, end)
    :rare_ties(judge) | :common_ties(judge) =>
      found is :ties(of_judge) and of_judge.are_for(table, judge)
  }
}

spec fn in_jobs(table: PlaceTable, a: Int, b: Int, jobs: [Job]) -> Int {
  jobs.sum(job => {
    if job is :bands(first, end) {
      differing_before(table, a, b, end) - differing_before(table, a, b, first)
    } else {
      0
    }
  })
}

spec fn adds_to_row(row: [Tally], earlier: [Tally], more: [Tally], times: Int) -> Bool {
  row.size == earlier.size and every b, counts in row {
    more.get(b) is some(added) and every kind: Outcome {
      count_of(counts, kind) == count_of(earlier[b], kind) + times * count_of(added, kind)
    }
  }
}

// How far `tally_in_parts` has got: the next two parts, and then the next one to take alone.
spec data Progress { parts: Int, first: Int, second: Int, alone: Int }

// How many times it has counted a pair whose entries are in these parts.
spec fn Progress.times(self, p: Int, q: Int) -> Int {
  (low, high) = (min(p, q), max(p, q))
  if p != q {
    return Int(high < @first or (high == @first and low < @second))
  }

  with_others = if p < @first {
    @first - 1 + Int(p < @second)
  } else if p == @first {
    @second
  } else {
    0
  }

  with_others + if p < @alone { 2 - @parts } else { 0 }
}

spec fn part_of(entry: Int, parts: Int) -> Int {
  claim if entry >= 0 and parts > 0 { 0 <= result < parts }

  if parts > 0 { entry % parts } else { 0 }
}

spec fn weighed(
  table: PlaceTable,
  a: Int,
  b: Int,
  kind: Outcome,
  done: Progress,
  x: Int,
  y: Int,
) -> Int {
  if term(table, a, b, kind, x, y) == 0 {
    0
  } else {
    done.times(part_of(x, done.parts), part_of(y, done.parts))
  }
}

spec fn counted(table: PlaceTable, a: Int, b: Int, kind: Outcome, done: Progress) -> Int {
  opaque

  pair_sum(0, table.entry_count, (x, y) => weighed(table, a, b, kind, done, x, y))
}

spec fn has_counted(total: [List<Tally>], table: PlaceTable, done: Progress) -> Bool {
  have_counts(total, table.judge_count, (a, b, kind) => counted(table, a, b, kind, done))
}

spec fn for_every_count(table: PlaceTable, holds: fn(Int, Int, Outcome) -> Bool) -> Bool {
  every a in 0..table.judge_count {
    every b in 0..table.judge_count {
      every kind: Outcome { holds(a, b, kind) }
    }
  }
}

spec fn if_in_parts(
  table: PlaceTable,
  a: Int,
  b: Int,
  kind: Outcome,
  parts: Int,
  first: Int,
  second: Int,
  x: Int,
  y: Int,
) -> Int {
  (p, q) = (part_of(x, parts), part_of(y, parts))
  if (p == first or p == second) and (q == first or q == second) {
    term(table, a, b, kind, x, y)
  } else {
    0
  }
}

spec fn has_parts(
  subset: PlaceTable,
  table: PlaceTable,
  parts: Int,
  first: Int,
  second: Int,
) -> Bool {
  subset.judge_count == table.judge_count and for_every_count(table, (a, b, kind) => {
    pairs_in(subset, a, b, kind) == pair_sum(
      0,
      table.entry_count,
      (x, y) => if_in_parts(table, a, b, kind, parts, first, second, x, y),
    )
  })
}

proof fn parts_have_their_pairs(
  subset: PlaceTable,
  table: PlaceTable,
  parts: Int,
  first: Int,
  second: Int,
) {
  require parts > 0
  require subset.has_entries_of(
    table,
    range_list(0, table.entry_count)
      .filter(entry => part_of(entry, parts) == first or part_of(entry, parts) == second),
  )
  claim has_parts(subset, table, parts, first, second)

  prove every a in 0..table.judge_count {
    every b in 0..table.judge_count {
      every kind: Outcome {
        pairs_in(subset, a, b, kind) == pair_sum(
          0,
          table.entry_count,
          (x, y) => if_in_parts(table, a, b, kind, parts, first, second, x, y),
        )
      }
    }
  } by {
    table_pairs.pairs_of_a_part(
      subset,
      table,
      a,
      b,
      kind,
      entry => part_of(entry, parts) == first or part_of(entry, parts) == second,
    )
  }
}

proof fn nothing_is_counted(table: PlaceTable, parts: Int) {
  spec done = Progress { parts, first: 0, second: 0, alone: 0 }
  claim for_every_count(table, (a, b, kind) => counted(table, a, b, kind, done) == 0)

  prove every a in 0..table.judge_count {
    every b in 0..table.judge_count {
      every kind: Outcome { counted(table, a, b, kind, done) == 0 }
    }
  } by {
    pair_sums.cut_short(0, table.entry_count, (x, y) => weighed(table, a, b, kind, done, x, y))
  }
}

// True if going from `done` to `next` counts the subset's pairs this many more times.
spec fn adds_subset(
  table: PlaceTable,
  subset: PlaceTable,
  done: Progress,
  next: Progress,
  times: Int,
) -> Bool {
  for_every_count(table, (a, b, kind) => {
    counted(table, a, b, kind, next)
      == counted(table, a, b, kind, done) + times * pairs_in(subset, a, b, kind)
  })
}

proof fn parts_are_added(
  table: PlaceTable,
  subset: PlaceTable,
  done: Progress,
  next: Progress,
  first: Int,
  second: Int,
  times: Int,
) {
  require has_parts(subset, table, done.parts, first, second),
    next.parts == done.parts,
    done.parts > 0
  require every p in 0..done.parts {
    every q in 0..done.parts {
      next.times(p, q)
        == done.times(p, q)
          + if (p == first or p == second) and (q == first or q == second) { times } else { 0 }
    }
  }

  claim adds_subset(table, subset, done, next, times)

  prove every a in 0..table.judge_count {
    every b in 0..table.judge_count {
      every kind: Outcome {
        counted(table, a, b, kind, next)
          == counted(table, a, b, kind, done) + times * pairs_in(subset, a, b, kind)
      }
    }
  } by {
    pair_sums.add_multiple(
      table.entry_count,
      (x, y) => weighed(table, a, b, kind, next, x, y),
      (x, y) => weighed(table, a, b, kind, done, x, y),
      times,
      (x, y) => if_in_parts(table, a, b, kind, done.parts, first, second, x, y),
    )
  }
}

proof fn two_more_parts(table: PlaceTable, both: PlaceTable, done: Progress) {
  require has_parts(both, table, done.parts, done.first, done.second),
    0 <= done.second < done.first < done.parts

  spec next = Progress { ..done, second: done.second + 1 }
  claim adds_subset(table, both, done, next, 1)

  parts_are_added(table, both, done, next, done.first, done.second, 1)
}

proof fn one_more_part(table: PlaceTable, subset: PlaceTable, parts: Int, alone: Int) {
  require has_parts(subset, table, parts, alone, alone), 0 <= alone < parts

  spec done = Progress { parts, first: parts, second: 0, alone }
  spec next = Progress { ..done, alone: alone + 1 }
  claim adds_subset(table, subset, done, next, 2 - parts)

  parts_are_added(table, subset, done, next, alone, alone, 2 - parts)
}

proof fn next_first_part(table: PlaceTable, parts: Int, first: Int) {
  require 0 <= first < parts

  spec done = Progress { parts, first, second: first, alone: 0 }
  spec next = Progress { parts, first: first + 1, second: 0, alone: 0 }
  claim for_every_count(
    table,
    (a, b, kind) => counted(table, a, b, kind, next) == counted(table, a, b, kind, done),
  )

  prove every a in 0..table.judge_count {
    every b in 0..table.judge_count {
      every kind: Outcome {
        counted(table, a, b, kind, next) == counted(table, a, b, kind, done)
      }
    }
  } by {
    pair_sums.same_terms(
      table.entry_count,
      (x, y) => weighed(table, a, b, kind, next, x, y),
      (x, y) => weighed(table, a, b, kind, done, x, y),
    )
  }
}

proof fn everything_is_counted(table: PlaceTable, parts: Int) {
  require parts > 0 or table.entry_count == 0

  spec done = Progress { parts, first: parts, second: 0, alone: parts }
  claim for_every_count(
    table,
    (a, b, kind) => counted(table, a, b, kind, done) == pairs_in(table, a, b, kind),
  )

  prove every a in 0..table.judge_count {
    every b in 0..table.judge_count {
      every kind: Outcome {
        counted(table, a, b, kind, done) == pairs_in(table, a, b, kind)
      }
    }
  } by {
    pair_sums.same_terms(
      table.entry_count,
      (x, y) => weighed(table, a, b, kind, done, x, y),
      (x, y) => term(table, a, b, kind, x, y),
    )
  }
}
