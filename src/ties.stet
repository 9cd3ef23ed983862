// Counts what the other judges made of the pairs of entries that one judge tied.
import random
import ./outcomes { Outcomes, SmallCounts }
import ./place_table { PlaceTable, group_size }
import ./tie_order { Ties }

const sample_size = 512  // pairs of entries
const held_size = 256    // entries, which stay in the first cache
const few_places = 64    // Up to this many, a pass for each place is quicker than a lane at a time.

// Guesses from a sample how many others an entry is tied with, on average. That only decides the
// quickest way to count them.
pub simd fn usual_partners(table: PlaceTable) -> Size {
  if table.entry_count < 2 { return 0 }

  var rng = random.new(1), total: Size = 0
  for number in 0..table.group_count() {
    var counts = SmallCounts {}
    for sampled in 0..sample_size {
      invariant counts.are_at_most(sampled)

      entry = rng.below(table.entry_count)
      other = (entry + 1 + rng.below(table.entry_count - 1)) % table.entry_count
      counts.add(table.low_group(entry, number), table.low_group(other, number))
    }

    for count in counts.tied.first_items(table.judge_count - number * group_size) { total += count }
  }

  total * table.entry_count / (sample_size * max(table.judge_count, 1))
}

// Goes through the pairs that `judge` tied, and compares each under a group of judges at once.
//
// A large tie is taken a run of entries at a time. Only the pairs inside a run are compared, and
// the earlier runs are kept as counts by place.
pub simd fn count_common(table: PlaceTable, last_places: [u16], judge: Size) -> Outcomes {
  found = Ties.of(table, judge, last_places[judge])
  var sums = Outcomes.new(table), held = [[u16(0); group_size]; held_size]
  var passed = Passed {}

  // Ending a run takes time for each place, so runs are longer if there are more places.
  last_place = last_places.max() else 0
  run_size = (4 * Int(last_place).isqrt()).clamp(32, held_size)
  large_tie = min(2 * run_size + 32, held_size)
  for number in 0..table.group_count() {
    var counts = SmallCounts {}, pending: Size = 0
    for (first, end) in found.spans {
      is_large = end - first > large_tie
      if is_large { passed.clear(last_place) }

      step = if is_large { run_size } else { held_size }
      for start in Int(first)..Int(end) by step {
        size = min(Int(end) - start, step)
        if pending + size * size / 2 > u16.max_value() {
          sums.add(number, counts)
          (counts, pending) = (SmallCounts {}, 0)
        }

        for index, entry in found.entries[start..][..size] {
          if found.entries.get(start + index + 8) is some(coming) { table.prefetch(coming, number) }
          later = table.low_group(entry, number)
          for earlier in held[..index] { counts.add(earlier, later) }
          held[index] = later
        }

        pending += size * size / 2
        if is_large { passed.add_run(held[..size], number, edit sums) }
      }
    }

    sums.add(number, counts)
  }

  sums
}

// How many of a large tie's entries have each place, with a lane for each judge.
data Passed {
  earlier: List<[u32; group_size]> = [],  // in the runs so far
  in_run: List<[u16; group_size]> = [],   // This is all zeros between runs.
}

fn Passed.clear(edit self, last_place: u16) {
  @earlier.clear()
  @earlier.grow_to(Int(last_place) + 1, [0; group_size])
  @in_run.grow_to(Int(last_place) + 1, [0; group_size])
}

// Counts the run's pairs with the earlier entries, and then adds it to them. Entries are numbered
// by a u32, so no count of them, or of their pairs, can wrap.
simd fn Passed.add_run(edit self, run: [[u16; group_size]], number: Size, edit sums: Outcomes) {
  require run.size <= held_size, @in_run.size == @earlier.size

  count_by_place(run, edit @in_run)
  var behind = [u32(0); group_size]
  var tied = [u64(0); group_size], later_ahead = [u64(0); group_size]
  for place, edit earlier in reverse @earlier {
    edit later = @in_run[place]
    for k in 0..group_size { tied[k] = tied[k] +% u64(later[k]) * u64(earlier[k]) }
    for k in 0..group_size {
      later_ahead[k] = later_ahead[k] +% u64(later[k]) * u64(behind[k])
    }

    for k in 0..group_size { behind[k] = behind[k] +% earlier[k] }
    for k in 0..group_size { earlier[k] = earlier[k] +% u32(later[k]) }
    later = [0; group_size]
  }

  for k, edit sum in sums.tied.chunk_up_to(number, group_size) { sum += Size(tied[k]) }
  for k, edit sum in sums.later_ahead.chunk_up_to(number, group_size) {
    sum += Size(later_ahead[k])
  }
}

inline fn count_by_place(run: [[u16; group_size]], edit counts: [[u16; group_size]]) {
  if counts.size <= few_places {
    for place, edit at_place in counts {
      var count = [u16(0); group_size]
      for places in run {
        for k in 0..group_size { count[k] = count[k] +% u16(places[k] == u16(place)) }
      }

      at_place = count
    }
  } else {
    for places in run {
      for k in 0..group_size { counts[Int(places[k])][k] += 1 }
    }
  }
}
