// Why a tie's pairs are those inside its runs, and those between them.
part of ties

spec fn are_within(table: PlaceTable, entries: [u32], last_place: Int) -> Bool {
  every entry in entries {
    every other in 0..table.judge_count { table.at(entry, other) <= last_place }
  }
}

// True if these are one group's places for the entries from `from` to `to`.
spec fn are_rows(
  rows: [Row],
  table: PlaceTable,
  entries: [u32],
  number: Int,
  from: Int,
  to: Int,
) -> Bool {
  rows.size == to - from and every i, row in rows {
    every k in 0..group_size {
      row[k] == table.at(entry_at(entries, from + i), number * group_size + k)
    }
  }
}

spec fn adds(
  counts: SmallCounts,
  earlier: SmallCounts,
  number: Int,
  more: fn(Int, Kind) -> Int,
) -> Bool {
  every k in 0..group_size {
    every kind: Kind {
      counts.count(k, kind) == earlier.count(k, kind) + more(number * group_size + k, kind)
    }
  }
}

spec fn pairs_of(count: Int) -> Int {
  claim if count >= 0 { 2 * result == count * (count - 1) }

  if count <= 0 { 0 } else { pairs_of(count - 1) + count - 1 }
}

proof fn pairs_rise(fewer: Int, more: Int) {
  require 0 <= fewer <= more
  claim pairs_of(fewer) <= pairs_of(more) <= more * more / 2
}

spec fn with_earlier(
  table: PlaceTable,
  other: Int,
  kind: Kind,
  entries: [u32],
  from: Int,
  to: Int,
  later: Int,
) -> Int {
  range_list(from, to)
    .sum(i => seen_by(table, other, kind, entry_at(entries, i), entry_at(entries, later)))
}

spec fn between_runs(
  table: PlaceTable,
  other: Int,
  kind: Kind,
  entries: [u32],
  first: Int,
  start: Int,
  end: Int,
) -> Int {
  range_list(start, end)
    .sum(later => with_earlier(table, other, kind, entries, first, start, later))
}

spec fn splits_at(
  table: PlaceTable,
  other: Int,
  kind: Kind,
  entries: [u32],
  first: Int,
  start: Int,
  end: Int,
) -> Bool {
  between = if start == first {
    0
  } else {
    between_runs(table, other, kind, entries, first, start, end)
  }

  between == between_runs(table, other, kind, entries, first, start, end)
    and among(table, other, kind, entries, first, end)
      == among(table, other, kind, entries, first, start)
        + between
        + among(table, other, kind, entries, start, end)
}

proof fn run_splits_off(
  table: PlaceTable,
  other: Int,
  kind: Kind,
  entries: [u32],
  first: Int,
  start: Int,
  end: Int,
) {
  require first <= start <= end
  claim splits_at(table, other, kind, entries, first, start, end)

  pair_sums.split(
    first,
    start,
    end,
    (i, j) => seen_by(table, other, kind, entry_at(entries, i), entry_at(entries, j)),
  )
}

proof fn rows_are_entries(
  table: PlaceTable,
  other: Int,
  kind: Kind,
  entries: [u32],
  first: Int,
  start: Int,
  earlier: [Row],
  run: [Row],
) {
  require other >= 0, are_rows(earlier, table, entries, other / group_size, first, start)
  require are_rows(run, table, entries, other / group_size, start, start + run.size)

  spec k = other % group_size
  claim across(earlier, run, k, kind)
    == between_runs(table, other, kind, entries, first, start, start + run.size)

  prove every j, second in run {
    earlier.sum(row => tie_counts.of_kind(kind, lane(row, k), lane(second, k)))
      == with_earlier(table, other, kind, entries, first, start, start + j)
  }
}
