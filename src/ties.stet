// Counts what the other judges made of the pairs of entries that one judge tied.
part proofs/ties

import random
import ./large_ties { Passed, Row, across, lane, longest_run }
import ./pair_sums
import ./place_table { PlaceTable, group_size }
import ./tie_counts { Kind, TieCounts, SmallCounts, in_ties, seen_by }
import ./tie_order { Ties, among, entry_at, in_spans }

const sample_size = 512  // pairs of entries

// Guesses from a sample how many others an entry is tied with, on average. That only decides the
// quickest way to count them.
pub simd fn usual_partners(table: PlaceTable) -> Size {
  if table.entry_count < 2 { return 0 }

  var rng = random.new(1), total: Size = 0
  for number in 0..table.group_count() {
    var counts = SmallCounts {}
    for sampled in 0..sample_size {
      invariant counts.are_at_most(sampled)

      entry = rng.below(table.entry_count)
      other = (entry + 1 + rng.below(table.entry_count - 1)) % table.entry_count
      counts.add(table.low_group(entry, number), table.low_group(other, number))
    }

    for count in counts.tied.first_items(table.judge_count - number * group_size) { total += count }
  }

  total * table.entry_count / (sample_size * max(table.judge_count, 1))
}

// Goes through the pairs that `judge` tied, and compares each under a group of judges at once.
pub simd fn count_common(table: PlaceTable, last_places: [u16], judge: Size) -> TieCounts {
  require table.is_narrow()
  proved require table.is_within(last_places)
  claim result.are_for(table, judge)

  found = Ties.of(table, judge, last_places[judge])
  var sums = TieCounts.new(table), passed = Passed.new()
  last_place = last_places.max() else 0
  for number in 0..table.group_count() {
    invariant sums.are(table.judge_count, (other, kind) => {
      if other / group_size < number { in_ties(table, judge, other, kind) } else { 0 }
    })

    count_group(table, found, last_place, number, edit passed, edit sums)
  }

  sums
}

// A large tie is taken a run of entries at a time. Only the pairs inside a run are compared, and
// the earlier runs are kept as counts by place.
inline fn count_group(
  table: PlaceTable,
  found: Ties,
  last_place: u16,
  number: Size,
  edit passed: Passed,
  edit sums: TieCounts,
) {
  proved require table.is_narrow()
    and sums.tied.size == table.judge_count
    and sums.later_ahead.size == table.judge_count
  proved require are_within(table, found.entries, last_place)
  proved require every span in found.spans { span.0 <= span.1 <= found.entries.size }
  claim sums.gain(
    old sums,
    number,
    (other, kind) => in_spans(table, other, kind, found.entries, found.spans),
  )

  // Ending a run takes time for each place, so runs are longer if there are more places.
  run_size = (4 * Int(last_place).isqrt()).clamp(32, longest_run)
  large_tie = min(2 * run_size + 32, longest_run)
  var held = [[u16(0); group_size]; longest_run], counts = SmallCounts {}, pending: Size = 0
  for index, (first, end) in found.spans {
    invariant sums.gain(old sums, number, (other, kind) => {
      in_spans(table, other, kind, found.entries, found.spans[..index])
        - counts.count(other % group_size, kind)
    })

    is_large = end - first > large_tie
    if is_large { passed.clear(last_place) }

    var start = Int(first)
    while start < end {
      // `pending` is a limit on every lane, so they're emptied before they could wrap.
      invariant counts.are_at_most(pending)
      invariant if is_large {
        passed.place_count() > last_place
          and are_rows(passed.rows, table, found.entries, number, first, start)
      } else {
        start == first or start == end
      }

      invariant sums.gain(old sums, number, (other, kind) => {
        in_spans(table, other, kind, found.entries, found.spans[..index])
          + among(table, other, kind, found.entries, first, start)
          - counts.count(other % group_size, kind)
      })

      size = min(Int(end) - start, if is_large { run_size } else { longest_run })
      if pending + size * size / 2 > u16.max_value() {
        sums.add(number, counts)
        (counts, pending) = (SmallCounts {}, 0)
      }

      compare_run(table, found.entries, start, number, pending, edit held[..size], edit counts)
      pending += size * size / 2
      if is_large {
        pass_run(
          table,
          found.entries,
          first,
          start,
          proof_only(last_place),
          number,
          held[..size],
          edit passed,
          edit sums,
        )
      }

      prove every other in 0..table.judge_count {
        every kind: Kind {
          splits_at(table, other, kind, found.entries, first, start, start + size)
        }
      } by {
        run_splits_off(table, other, kind, found.entries, first, start, start + size)
      }

      start += size
    }
  }

  sums.add(number, counts)
}

// Counts the pairs inside the run that begins at `start`, and leaves its places in `run`.
inline fn compare_run(
  table: PlaceTable,
  entries: [u32],
  start: Size,
  number: Size,
  pending: Size,
  edit run: [Row],
  edit counts: SmallCounts,
) {
  proved require table.is_narrow()
    and counts.are_at_most(pending)
    and pending + run.size * run.size / 2 <= u16.max_value()
  claim are_rows(run, table, entries, number, start, start + run.size)
  claim counts.are_at_most(pending + run.size * run.size / 2)
  claim adds(
    counts,
    old counts,
    number,
    (other, kind) => among(table, other, kind, entries, start, start + run.size),
  )

  for index, entry in entries[start..][..run.size] {
    invariant are_rows(run[..index], table, entries, number, start, start + index)
    invariant counts.are_at_most(pending + pairs_of(index))
    invariant adds(
      counts,
      old counts,
      number,
      (other, kind) => among(table, other, kind, entries, start, start + index),
    )

    if entries.get(start + index + 8) is some(coming) { table.prefetch(coming, number) }
    later = table.low_group(entry, number)
    proof pairs_rise(index + 1, run.size)
    spec before = counts
    for done, earlier in run[..index] {
      invariant counts.are_at_most(pending + pairs_of(index) + done)
      invariant adds(
        counts,
        before,
        number,
        (other, kind) => with_earlier(
          table,
          other,
          kind,
          entries,
          start,
          start + done,
          start + index,
        ),
      )

      counts.add(earlier, later)
    }

    run[index] = later
  }
}

// Counts a run's pairs with the entries of its tie from `first` to `start`.
inline fn pass_run(
  table: PlaceTable,
  entries: [u32],
  first: Size,
  start: Size,
  last_place: ProofOnly<u16>,
  number: Size,
  run: [Row],
  edit passed: Passed,
  edit sums: TieCounts,
) {
  spec end = start + run.size
  proved require sums.tied.size == table.judge_count and sums.later_ahead.size == table.judge_count
  proved require end <= min(entries.size, u32.max_value())
    and are_within(table, entries, last_place)
    and passed.place_count() > last_place
  proved require are_rows(passed.rows, table, entries, number, first, start)
    and are_rows(run, table, entries, number, start, end)
  claim passed.place_count() > last_place
    and are_rows(passed.rows, table, entries, number, first, end)
  claim sums.gain(
    old sums,
    number,
    (other, kind) => between_runs(table, other, kind, entries, first, start, end),
  )

  prove every other in 0..table.judge_count {
    every kind: Kind {
      if other / group_size == number {
        across(passed.rows, run, other % group_size, kind)
          == between_runs(table, other, kind, entries, first, start, end)
      }
    }
  } by {
    rows_are_entries(table, other, kind, entries, first, start, passed.rows, run)
  }

  passed.add_run(run, number, edit sums)
}
