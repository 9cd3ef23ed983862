// Why the spans of a counting sort have each tied pair just once, with the earlier entry first.
part of tie_order

// How many of the entries before `end` have this place.
spec fn at_place(table: PlaceTable, judge: Int, place: Int, end: Int) -> Int {
  claim result >= 0

  if end <= 0 {
    0
  } else {
    at_place(table, judge, place, end - 1) + Int(table.at(end - 1, judge) == place)
  }
}

spec fn start_of(table: PlaceTable, judge: Int, place: Int) -> Int {
  claim result >= 0

  if place <= 0 {
    0
  } else {
    start_of(table, judge, place - 1) + at_place(table, judge, place - 1, table.entry_count)
  }
}

spec fn position(table: PlaceTable, judge: Int, entry: Int) -> Int {
  place = table.at(entry, judge)
  start_of(table, judge, place) + at_place(table, judge, place, entry)
}

spec fn are_dealt(entries: [u32], table: PlaceTable, judge: Int, end: Int) -> Bool {
  every entry in 0..end { entry_at(entries, position(table, judge, entry)) == entry }
}

spec fn are_ends(ends: [u32], table: PlaceTable, judge: Int) -> Bool {
  every place, end in ends { end == start_of(table, judge, place + 1) }
}

spec fn wide_spans(ends: [u32]) -> [Span] {
  end = ends.last() else return []
  before = ends[..ends.size - 1]
  start = before.last() else 0
  if end - start > 1 { wide_spans(before) + [(start, end)] } else { wide_spans(before) }
}

proof fn counts_rise(table: PlaceTable, judge: Int, place: Int, from: Int, to: Int) {
  require from <= to
  claim at_place(table, judge, place, from) <= at_place(table, judge, place, to)
}

proof fn positions_differ(table: PlaceTable, judge: Int, earlier: Int, later: Int) {
  require 0 <= earlier < later < table.entry_count
  require table.at(earlier, judge) >= 0, table.at(later, judge) >= 0
  claim position(table, judge, earlier) != position(table, judge, later)

  (first, second) = (table.at(earlier, judge), table.at(later, judge))
  counts_rise(table, judge, first, earlier + 1, later)
  counts_rise(table, judge, second, later + 1, table.entry_count)
}

proof fn places_share_the_entries(table: PlaceTable, judge: Int, place_count: Int, end: Int) {
  require end >= 0
  claim range_list(0, place_count).sum(place => at_place(table, judge, place, end)) <= end

  if end > 0 {
    places_share_the_entries(table, judge, place_count, end - 1)
    last = table.at(end - 1, judge)
    if 0 <= last < place_count {
      sum_differs_at(
        range_list(0, place_count),
        last,
        place => at_place(table, judge, place, end),
        place => at_place(table, judge, place, end - 1),
      )
    }
  }
}

proof fn spans_are_inside(table: PlaceTable, judge: Int, ends: [u32]) {
  require are_ends(ends, table, judge)
  claim every span in wide_spans(ends) { span.0 <= span.1 <= table.entry_count }

  if ends.size > 0 {
    spans_are_inside(table, judge, ends[..ends.size - 1])
    places_share_the_entries(table, judge, ends.size, table.entry_count)
  }
}

// The count among the entries before `end` that have this place.
spec fn in_place(
  table: PlaceTable,
  judge: Int,
  other: Int,
  kind: Kind,
  entries: [u32],
  place: Int,
  end: Int,
) -> Int {
  start = start_of(table, judge, place)
  among(table, other, kind, entries, start, start + at_place(table, judge, place, end))
}

proof fn spans_have_the_places(
  table: PlaceTable,
  judge: Int,
  other: Int,
  kind: Kind,
  entries: [u32],
  ends: [u32],
) {
  require are_ends(ends, table, judge)
  claim in_spans(table, other, kind, entries, wide_spans(ends)) == range_list(0, ends.size)
    .sum(place => in_place(table, judge, other, kind, entries, place, table.entry_count))

  if ends.size > 0 {
    spans_have_the_places(table, judge, other, kind, entries, ends[..ends.size - 1])
    start = start_of(table, judge, ends.size - 1)
    prove among(table, other, kind, entries, start, start) == 0
    prove among(table, other, kind, entries, start, start + 1) == 0
  }
}

proof fn place_has_the_partners(
  table: PlaceTable,
  judge: Int,
  other: Int,
  kind: Kind,
  entries: [u32],
  later: Int,
  end: Int,
) {
  require are_dealt(entries, table, judge, table.entry_count), end <= table.entry_count

  spec place = table.at(later, judge)
  spec start = start_of(table, judge, place)
  claim range_list(start, start + at_place(table, judge, place, end))
      .sum(i => seen_by(table, other, kind, entry_at(entries, i), later))
    == range_list(0, end).sum(earlier => if_tied(table, judge, other, kind, earlier, later))

  if end > 0 {
    place_has_the_partners(table, judge, other, kind, entries, later, end - 1)
  }
}

proof fn places_have_the_ties(
  table: PlaceTable,
  judge: Int,
  other: Int,
  kind: Kind,
  entries: [u32],
  place_count: Int,
  end: Int,
) {
  require are_dealt(entries, table, judge, table.entry_count), 0 <= end <= table.entry_count
  require every entry in 0..table.entry_count { 0 <= table.at(entry, judge) < place_count }
  claim range_list(0, place_count)
      .sum(place => in_place(table, judge, other, kind, entries, place, end))
    == pair_sum(0, end, (earlier, later) => if_tied(table, judge, other, kind, earlier, later))

  if end == 0 {
    prove every place in 0..place_count {
      in_place(table, judge, other, kind, entries, place, end) == 0
    }
  } else {
    last = end - 1
    places_have_the_ties(table, judge, other, kind, entries, place_count, last)
    place_has_the_partners(table, judge, other, kind, entries, last, last)
    prove entry_at(entries, position(table, judge, last)) == last
    prove in_place(table, judge, other, kind, entries, table.at(last, judge), end)
      == in_place(table, judge, other, kind, entries, table.at(last, judge), last)
        + range_list(0, last).sum(earlier => if_tied(table, judge, other, kind, earlier, last))
    sum_differs_at(
      range_list(0, place_count),
      table.at(last, judge),
      place => in_place(table, judge, other, kind, entries, place, end),
      place => in_place(table, judge, other, kind, entries, place, last),
    )
  }
}
