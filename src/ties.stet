// Counts what the other judges made of the pairs of entries that one judge tied.
import ./place_table { PlaceTable }

// Returns how many of the pairs that `judge` tied were also tied by each judge up to that one.
pub fn count_shared(table: PlaceTable, last_places: [u16], judge: Size) -> List<Size> {
  var shared = List<Size>.filled(judge + 1, 0)
  var seen = List.filled(Int(last_places.max() else 0) + 1, u32(0))  // by place
  for_each_tie(table, judge, last_places[judge], entries => {
    for other in 0..judge {
      places = table.low[other..]
      var pairs: Size = 0
      for entry in entries {
        edit count = seen[Int(places[Int(entry) * table.judge_count])]
        pairs += count
        count += 1
      }

      shared[other] += pairs
      if last_places[other] / 32 < entries.size {
        seen[..Int(last_places[other]) + 1].fill(0)
      } else {
        for entry in entries { seen[Int(places[Int(entry) * table.judge_count])] = 0 }
      }
    }

    shared[judge] += entries.size * (entries.size - 1) / 2
  })

  shared
}

// Passes on the entries of each place that the judge gave more than once, in their order.
inline fn for_each_tie(table: PlaceTable, judge: Size, last_place: u16, visit: fn([u32])) {
  require table.is_narrow()

  // This is a counting sort. Each place's count becomes its start, and then its end.
  places = table.low[judge..]
  var ends = List.filled(Int(last_place) + 1, u32(0)), total: u32 = 0
  for entry in 0..table.entry_count { ends[Int(places[entry * table.judge_count])] += 1 }
  for edit end in ends { total += replace(edit end, total) }

  var entries = List.filled(table.entry_count, u32(0))
  for entry in 0..table.entry_count {
    edit end = ends[Int(places[entry * table.judge_count])]
    entries[Int(end)] = u32(entry)
    end += 1
  }

  // Most places have no tie, and leaving them out first saves a hard branch on each.
  var ties = List.filled(min(ends.size, table.entry_count / 2) + 1, (u32(0), u32(0)))
  var tie_count: Size = 0, start: u32 = 0
  for end in ends {
    ties[tie_count] = (start, end)
    tie_count += Int(end - start > 1)
    start = end
  }

  for (first, end) in ties[..tie_count] { visit(entries[Int(first)..Int(end)]) }
}
