// Why counts by place give the pairs across two runs, and fit in their lanes.
part of large_ties

spec fn is_zero(counts: Row) -> Bool {
  every k in 0..group_size { counts[k] == 0 }
}

// How many rows have a place from `from` to `to` in one lane.
spec fn in_places(rows: [Row], k: Int, from: Int, to: Int) -> Int {
  claim 0 <= result <= rows.size

  rows.sum(row => Int(from <= lane(row, k) < to))
}

spec fn has_counts(counts: Row, rows: [Row], place: Int) -> Bool {
  every k in 0..group_size { counts[k] == in_places(rows, k, place, place + 1) }
}

// How many earlier rows make a pair of this kind with a later row that has this place.
spec fn partners(earlier: [Row], k: Int, kind: Kind, place: Int, end: Int) -> Int {
  claim 0 <= result <= earlier.size

  match kind {
    :tied => in_places(earlier, k, place, place + 1)
    :later_ahead => in_places(earlier, k, place + 1, end)
  }
}

// The count for the later rows that have this place or a worse one.
spec fn from_place(earlier: [Row], later: [Row], k: Int, kind: Kind, place: Int, end: Int) -> Int {
  later.sum(row => if place <= lane(row, k) < end {
    partners(earlier, k, kind, lane(row, k), end)
  } else {
    0
  })
}

proof fn later_rows_at_place(
  earlier: [Row],
  later: [Row],
  k: Int,
  kind: Kind,
  place: Int,
  end: Int,
) {
  require place < end, earlier.size <= u32.max_value()
  claim from_place(earlier, later, k, kind, place, end)
    == from_place(earlier, later, k, kind, place + 1, end)
      + in_places(later, k, place, place + 1) * partners(earlier, k, kind, place, end)
  claim from_place(earlier, later, k, kind, place, end) <= later.size * u32.max_value()

  if later.size > 0 {
    later_rows_at_place(earlier, later[..later.size - 1], k, kind, place, end)
  }
}

// What taking in one more place does to each sum, and that each still fits.
spec fn takes_in_place(earlier: [Row], later: [Row], k: Int, place: Int, end: Int) -> Bool {
  (here, in_run) = (in_places(earlier, k, place, place + 1), in_places(later, k, place, place + 1))
  behind = in_places(earlier, k, place + 1, end)
  tied = from_place(earlier, later, k, :tied, place, end)
  later_ahead = from_place(earlier, later, k, :later_ahead, place, end)
  tied == from_place(earlier, later, k, :tied, place + 1, end) + in_run * here
    and later_ahead == from_place(earlier, later, k, :later_ahead, place + 1, end) + in_run * behind
    and max(tied, later_ahead) <= u64.max_value()
    and in_places(earlier, k, place, end) == behind + here
    and in_places(earlier + later, k, place, place + 1) == here + in_run
}

proof fn one_more_place(earlier: [Row], later: [Row], k: Int, place: Int, end: Int) {
  require place < end, earlier.size <= u32.max_value(), later.size <= longest_run
  claim takes_in_place(earlier, later, k, place, end)

  later_rows_at_place(earlier, later, k, :tied, place, end)
  later_rows_at_place(earlier, later, k, :later_ahead, place, end)
}

proof fn all_places_are_across(earlier: [Row], later: [Row], k: Int, kind: Kind, end: Int) {
  require every row in earlier { lane(row, k) < end }, every row in later { lane(row, k) < end }
  claim from_place(earlier, later, k, kind, 0, end) == across(earlier, later, k, kind)

  prove every second in later {
    partners(earlier, k, kind, lane(second, k), end)
      == earlier.sum(first => of_kind(kind, lane(first, k), lane(second, k)))
  }
}
