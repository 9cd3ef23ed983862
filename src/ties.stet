// Counts what the other judges made of the pairs of entries that one judge tied.
import random
import ./place_table { PlaceTable, group_size }

const sample_size = 512   // pairs of entries
const held_size = 256     // entries, which stay in the first cache
const rare_partners = 12  // how many others an entry is tied with
const nobody = u32.max_value()

// What each judge made of the pairs that one judge tied.
pub data Outcomes { tied: List<Size>, later_ahead: List<Size> }

// How common ties are, which only decides the quickest way to count them.
pub type Frequency =
  | rare  // An entry is tied with just a few others.
  | few
  | many  // It's quicker to count all the verdicts again than to go through the tied pairs.

// Guesses from a sample. For thirty judges, ties are many if they come to 4% of the pairs, or to
// 18% of any one judge's.
pub simd fn frequency(table: PlaceTable) -> Frequency {
  if table.entry_count < 2 { return :rare }

  var rng = random.new(1), total = 0, most = 0
  for number in 0..table.group_count() {
    var tied = [u16(0); group_size]
    for _ in 0..sample_size {
      entry = rng.below(table.entry_count)
      other = (entry + 1 + rng.below(table.entry_count - 1)) % table.entry_count
      (first, second) = (table.low_group(entry, number), table.low_group(other, number))
      for k in 0..group_size { tied[k] += u16(first[k] == second[k]) }
    }

    for count in tied.first_items(table.judge_count - number * group_size) {
      total += count
      most = max(most, count)
    }
  }

  // One judge's ties can't be shared among the cores, so they weigh more.
  cost = max(total, 6 * most) * table.group_count() * 2
  if cost >= table.judge_count * (table.judge_count + 10) { return :many }
  if total * table.entry_count < rare_partners * sample_size * table.judge_count {
    :rare
  } else {
    :few
  }
}

// Goes through the pairs that `judge` tied, and compares each under a group of judges at once.
pub simd fn count_few(table: PlaceTable, last_place: u16, judge: Size) -> Outcomes {
  found = Ties.of(table, judge, last_place)
  var outcomes = Outcomes.new(table), held = [[u16(0); group_size]; held_size]
  for number in 0..table.group_count() {
    var counts = SmallCounts {}, pending: Size = 0
    for (first, end) in found.spans {
      for start in Int(first)..Int(end) by held_size {
        for index, entry in found.entries[start..Int(end)] {
          if found.entries.get(start + index + 8) is some(coming) { table.prefetch(coming, number) }
          later = table.low_group(entry, number)
          for earlier in held.first_items(index) { counts.add(earlier, later) }
          if index < held_size { held[index] = later }

          pending += min(index, held_size)
          if pending > u16.max_value() - held_size {
            outcomes.add(number, counts)
            (counts, pending) = (SmallCounts {}, 0)
          }
        }
      }
    }

    outcomes.add(number, counts)
  }

  outcomes
}

// Does the same as `count_few`. A loop over each small tie would mostly be mispredicted, so this
// pairs every entry with the last one that it's tied with, then with the one before that, and so
// on.
pub simd fn count_rare(table: PlaceTable, last_place: u16, judge: Size) -> Outcomes {
  require table.is_narrow()

  var latest = List.filled(Int(last_place) + 1, nobody)  // by place
  var previous = List.filled(table.entry_count, nobody)  // by entry
  var pairs = List.filled(table.entry_count, (nobody, nobody)), pair_count: Size = 0
  places = table.low[judge..]
  for entry, edit earlier in previous {
    earlier = replace(edit latest[Int(places[entry * table.judge_count])], u32(entry))
    pairs[pair_count] = (earlier, u32(entry))
    pair_count += Int(earlier != nobody)
  }

  var outcomes = Outcomes.new(table)
  while pair_count > 0 {
    for number in 0..table.group_count() {
      for batch in pairs[..pair_count].chunks(u16.max_value()) {
        var counts = SmallCounts {}
        for (earlier, later) in batch {
          counts.add(table.low_group(earlier, number), table.low_group(later, number))
        }

        outcomes.add(number, counts)
      }
    }

    for index in 0..replace(edit pair_count, 0) {
      (earlier, later) = (previous[Int(pairs[index].0)], pairs[index].1)
      pairs[pair_count] = (earlier, later)
      pair_count += Int(earlier != nobody)
    }
  }

  outcomes
}

// A group of judges' outcomes. They have to be moved to an Outcomes before they could wrap.
data SmallCounts {
  tied: [u16; group_size] = [0; group_size],
  later_ahead: [u16; group_size] = [0; group_size],
}

inline fn SmallCounts.add(edit self, earlier: [u16; group_size], later: [u16; group_size]) {
  for k in 0..group_size { @tied[k] = @tied[k] +% u16(earlier[k] == later[k]) }
  for k in 0..group_size {
    @later_ahead[k] = @later_ahead[k] +% u16(later[k] < earlier[k])
  }
}

fn Outcomes.new(table: PlaceTable) -> Outcomes {
  Outcomes {
    tied: List.filled(table.judge_count, 0),
    later_ahead: List.filled(table.judge_count, 0),
  }
}

inline fn Outcomes.add(edit self, number: Size, counts: SmallCounts) {
  for k, edit sum in @tied.chunk_up_to(number, group_size) { sum += counts.tied[k] }
  for k, edit sum in @later_ahead.chunk_up_to(number, group_size) { sum += counts.later_ahead[k] }
}

// Returns how many of the pairs that `judge` tied were also tied by each judge up to that one.
// Its time doesn't grow with the number of those pairs.
pub fn count_shared(table: PlaceTable, last_places: [u16], judge: Size) -> List<Size> {
  var shared = List<Size>.filled(judge + 1, 0)
  var seen = List.filled(Int(last_places.max() else 0) + 1, u32(0))  // by place
  found = Ties.of(table, judge, last_places[judge])
  for (first, end) in found.spans {
    entries = found.entries[Int(first)..Int(end)]
    for other in 0..judge {
      places = table.low[other..]
      var pairs: Size = 0
      for entry in entries {
        edit count = seen[Int(places[Int(entry) * table.judge_count])]
        pairs += count
        count += 1
      }

      shared[other] += pairs
      if last_places[other] / 32 < entries.size {
        seen[..Int(last_places[other]) + 1].fill(0)
      } else {
        for entry in entries { seen[Int(places[Int(entry) * table.judge_count])] = 0 }
      }
    }

    shared[judge] += entries.size * (entries.size - 1) / 2
  }

  shared
}

data Ties {
  entries: List<u32>,       // by one judge's place, and then in their own order
  spans: List<(u32, u32)>,  // where each tie begins and ends among them
}

fn Ties.of(table: PlaceTable, judge: Size, last_place: u16) -> Ties {
  require table.is_narrow()

  // This is a counting sort. Each place's count becomes its start, and then its end.
  places = table.low[judge..]
  var ends = List.filled(Int(last_place) + 1, u32(0)), total: u32 = 0
  for entry in 0..table.entry_count { ends[Int(places[entry * table.judge_count])] += 1 }
  for edit end in ends { total += replace(edit end, total) }

  var entries = List.filled(table.entry_count, u32(0))
  for entry in 0..table.entry_count {
    edit end = ends[Int(places[entry * table.judge_count])]
    entries[Int(end)] = u32(entry)
    end += 1
  }

  // Most places have no tie, and leaving them out first saves a hard branch on each.
  var spans = List.filled(min(ends.size, table.entry_count / 2) + 1, (u32(0), u32(0)))
  var tie_count: Size = 0, start: u32 = 0
  for end in ends {
    spans[tie_count] = (start, end)
    tie_count += Int(end - start > 1)
    start = end
  }

  spans.truncate(tie_count)
  Ties { entries, spans }
}
