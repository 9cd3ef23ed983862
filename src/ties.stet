// Counts what the other judges made of the pairs of entries that one judge tied.
import random
import ./place_table { PlaceTable, group_size }

const sample_size = 512  // pairs of entries
const held_size = 256    // entries, which stay in the first cache

// What each judge made of the pairs that one judge tied.
pub data Outcomes { tied: List<Size>, later_ahead: List<Size> }

// Guesses from a sample whether `count_outcomes` would be quicker than counting all the verdicts
// again. For thirty judges it is, if they tie under 4% of the pairs and none of them ties 18%.
pub simd fn are_few(table: PlaceTable) -> Bool {
  if table.entry_count < 2 { return true }

  var rng = random.new(1), total = 0, most = 0
  for number in 0..table.group_count() {
    var tied = [u16(0); group_size]
    for _ in 0..sample_size {
      entry = rng.below(table.entry_count)
      other = (entry + 1 + rng.below(table.entry_count - 1)) % table.entry_count
      (first, second) = (table.low_group(entry, number), table.low_group(other, number))
      for k in 0..group_size { tied[k] += u16(first[k] == second[k]) }
    }

    for count in tied.first_items(table.judge_count - number * group_size) {
      total += count
      most = max(most, count)
    }
  }

  // One judge's ties can't be shared among the cores, so they weigh more.
  max(total, 6 * most) * table.group_count() * 2 < table.judge_count * (table.judge_count + 10)
}

// Goes through the pairs that `judge` tied, and compares each under a group of judges at once.
pub simd fn count_outcomes(table: PlaceTable, last_place: u16, judge: Size) -> Outcomes {
  found = Ties.of(table, judge, last_place)
  var outcomes = Outcomes { tied: [], later_ahead: [] }
  var held = [[u16(0); group_size]; held_size]
  for number in 0..table.group_count() {
    // The small counts are emptied into the outcomes before they could wrap.
    var tied = [u16(0); group_size], later_ahead = [u16(0); group_size], pending: Size = 0
    outcomes.tied.grow_by(group_size, 0)
    outcomes.later_ahead.grow_by(group_size, 0)
    for (first, end) in found.spans {
      for start in Int(first)..Int(end) by held_size {
        for index, entry in found.entries[start..Int(end)] {
          later = table.low_group(entry, number)
          for earlier in held.first_items(index) {
            for k in 0..group_size { tied[k] = tied[k] +% u16(earlier[k] == later[k]) }
            for k in 0..group_size {
              later_ahead[k] = later_ahead[k] +% u16(later[k] < earlier[k])
            }
          }

          if index < held_size { held[index] = later }
          pending += min(index, held_size)
          if pending > u16.max_value() - held_size {
            outcomes.add_to_last_group(tied, later_ahead)
            (tied, later_ahead, pending) = ([0; group_size], [0; group_size], 0)
          }
        }
      }
    }

    outcomes.add_to_last_group(tied, later_ahead)
  }

  outcomes.tied.truncate(table.judge_count)
  outcomes.later_ahead.truncate(table.judge_count)
  outcomes
}

inline fn Outcomes.add_to_last_group(
  edit self,
  tied: [u16; group_size],
  later_ahead: [u16; group_size],
) {
  for k, edit sum in @tied.last_items(group_size) { sum += tied[k] }
  for k, edit sum in @later_ahead.last_items(group_size) { sum += later_ahead[k] }
}

// Returns how many of the pairs that `judge` tied were also tied by each judge up to that one.
// Its time doesn't grow with the number of those pairs.
pub fn count_shared(table: PlaceTable, last_places: [u16], judge: Size) -> List<Size> {
  var shared = List<Size>.filled(judge + 1, 0)
  var seen = List.filled(Int(last_places.max() else 0) + 1, u32(0))  // by place
  found = Ties.of(table, judge, last_places[judge])
  for (first, end) in found.spans {
    entries = found.entries[Int(first)..Int(end)]
    for other in 0..judge {
      places = table.low[other..]
      var pairs: Size = 0
      for entry in entries {
        edit count = seen[Int(places[Int(entry) * table.judge_count])]
        pairs += count
        count += 1
      }

      shared[other] += pairs
      if last_places[other] / 32 < entries.size {
        seen[..Int(last_places[other]) + 1].fill(0)
      } else {
        for entry in entries { seen[Int(places[Int(entry) * table.judge_count])] = 0 }
      }
    }

    shared[judge] += entries.size * (entries.size - 1) / 2
  }

  shared
}

data Ties {
  entries: List<u32>,       // by one judge's place, and then in their own order
  spans: List<(u32, u32)>,  // where each tie begins and ends among them
}

fn Ties.of(table: PlaceTable, judge: Size, last_place: u16) -> Ties {
  require table.is_narrow()

  // This is a counting sort. Each place's count becomes its start, and then its end.
  places = table.low[judge..]
  var ends = List.filled(Int(last_place) + 1, u32(0)), total: u32 = 0
  for entry in 0..table.entry_count { ends[Int(places[entry * table.judge_count])] += 1 }
  for edit end in ends { total += replace(edit end, total) }

  var entries = List.filled(table.entry_count, u32(0))
  for entry in 0..table.entry_count {
    edit end = ends[Int(places[entry * table.judge_count])]
    entries[Int(end)] = u32(entry)
    end += 1
  }

  // Most places have no tie, and leaving them out first saves a hard branch on each.
  var spans = List.filled(min(ends.size, table.entry_count / 2) + 1, (u32(0), u32(0)))
  var tie_count: Size = 0, start: u32 = 0
  for end in ends {
    spans[tie_count] = (start, end)
    tie_count += Int(end - start > 1)
    start = end
  }

  spans.truncate(tie_count)
  Ties { entries, spans }
}
