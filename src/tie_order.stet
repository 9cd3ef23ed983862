// Puts the entries that one judge tied side by side.
part proofs/tie_order

import ./pair_sums { pair_sum }
import ./place_table { PlaceTable }
import ./tie_counts { Kind, if_tied, in_ties, seen_by }

pub type Span = (u32, u32)

pub data Ties {
  entries: List<u32>,  // by one judge's place, and then in their own order
  spans: List<Span>,   // where each tie begins and ends among them
}

pub spec fn entry_at(entries: [u32], index: Int) -> Int { entries.get(index) else 0 }

// The count for the pairs among a run of these entries.
pub spec fn among(
  table: PlaceTable,
  other: Int,
  kind: Kind,
  entries: [u32],
  from: Int,
  to: Int,
) -> Int {
  pair_sum(
    from,
    to,
    (i, j) => seen_by(table, other, kind, entry_at(entries, i), entry_at(entries, j)),
  )
}

pub spec fn in_spans(
  table: PlaceTable,
  other: Int,
  kind: Kind,
  entries: [u32],
  spans: [Span],
) -> Int {
  spans.sum(span => among(table, other, kind, entries, span.0, span.1))
}

pub fn Ties.of(table: PlaceTable, judge: Size, last_place: u16) -> Ties {
  require table.is_narrow()
  claim every entry in result.entries { entry < table.entry_count }
  claim every span in result.spans { span.0 <= span.1 <= result.entries.size }
  claim every other in 0..table.judge_count {
    every kind: Kind {
      in_spans(table, other, kind, result.entries, result.spans)
        == in_ties(table, judge, other, kind)
    }
  }

  // This is a counting sort. Each place's count becomes its start, and then its end.
  var ends = count_places(table, judge, last_place), total: u32 = 0
  for place, edit end in ends {
    invariant total == start_of(table, judge, place)

    total += replace(edit end, total)
  }

  entries = deal(table, judge, edit ends)
  spans = spans_of(ends, table.entry_count)
  prove every other in 0..table.judge_count {
    every kind: Kind {
      in_spans(table, other, kind, entries, spans) == in_ties(table, judge, other, kind)
    }
  } by {
    spans_have_the_places(table, judge, other, kind, entries, ends)
    places_have_the_ties(table, judge, other, kind, entries, ends.size, table.entry_count)
  }

  proof spans_are_inside(table, judge, ends)
  Ties { entries, spans }
}

inline fn count_places(table: PlaceTable, judge: Size, last_place: u16) -> List<u32> {
  proved require table.is_narrow()
  claim every entry in 0..table.entry_count { 0 <= table.at(entry, judge) < result.size }
  claim every place, count in result { count == at_place(table, judge, place, table.entry_count) }

  var counts = List.filled(Int(last_place) + 1, u32(0))
  for entry in 0..table.entry_count { counts[Int(table.low_place(entry, judge))] += 1 }

  counts
}

// Returns the entries in order, given where each place starts. Those become where each ends.
inline fn deal(table: PlaceTable, judge: Size, edit ends: [u32]) -> List<u32> {
  proved require table.is_narrow()
    and every place, start in ends { start == start_of(table, judge, place) }
  claim are_ends(ends, table, judge)
  claim result.size == table.entry_count and every entry in result { entry < table.entry_count }
  claim are_dealt(result, table, judge, table.entry_count)

  var entries = List.filled(table.entry_count, u32(0))
  for entry in 0..table.entry_count {
    invariant every place, end in ends {
      end == start_of(table, judge, place) + at_place(table, judge, place, entry)
    }

    edit end = ends[Int(table.low_place(entry, judge))]
    prove every done in 0..entry {
      position(table, judge, done) != position(table, judge, entry)
    } by {
      positions_differ(table, judge, done, entry)
    }

    entries[Int(end)] = u32(entry)
    end += 1
  }

  entries
}

// Most places have no tie, and leaving them out first saves a hard branch on each.
inline fn spans_of(ends: [u32], entry_count: Size) -> List<Span> {
  claim result == wide_spans(ends)

  var spans = List.filled(min(ends.size, entry_count / 2) + 1, (u32(0), u32(0)))
  var tie_count: Size = 0, start: u32 = 0
  for place, end in ends {
    invariant tie_count <= spans.size and spans[..tie_count] == wide_spans(ends[..place])
    invariant start == (ends[..place].last() else 0)

    spans[tie_count] = (start, end)
    tie_count += Int(end - start > 1)
    start = end
  }

  spans.truncate(tie_count)
  spans
}
