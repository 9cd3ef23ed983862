// Why the bands of all the tiles have each pair of entries just once.
part of tiles

spec fn own_in_tile(entries_left: Int) -> Int {
  min(max(entries_left, 0), half_tile).ceil_div(band_size)
}

spec fn in_tile(entries_left: Int) -> Int {
  own_in_tile(entries_left) + max(entries_left - tile_size, 0).ceil_div(band_size)
}

// The count for one tile's first `count` bands.
spec fn in_tile_bands(table: PlaceTable, a: Int, b: Int, start: Int, count: Int) -> Int {
  own = own_in_tile(table.entry_count - start)
  end = min(start + tile_size + max(count - own, 0) * band_size, table.entry_count)
  own_lanes(table, a, b, start, 0, min(count, own) * band_size)
    + later_entries(table, a, b, start, start + tile_size, end)
}

// The count for the first `count` bands, from this tile on.
spec fn in_bands(table: PlaceTable, a: Int, b: Int, start: Int, count: Int) -> Int {
  decreases table.entry_count - start

  if start >= table.entry_count or count <= 0 { return 0 }
  here = in_tile(table.entry_count - start)
  in_tile_bands(table, a, b, start, min(count, here))
    + in_bands(table, a, b, start + tile_size, count - here)
}

spec fn between(table: PlaceTable, a: Int, b: Int, start: Int, first: Int, end: Int) -> Int {
  in_bands(table, a, b, start, end) - in_bands(table, a, b, start, first)
}

proof fn first_tile_is_taken(table: PlaceTable, a: Int, b: Int, start: Int, first: Int, end: Int) {
  require start < table.entry_count, first <= end

  spec count = in_tile(table.entry_count - start)
  spec from = max(first, 0)
  spec to = min(end, count)
  claim between(table, a, b, start, first, end)
    == between(table, a, b, start + tile_size, first - count, end - count)
      + if from < to {
        in_tile_bands(table, a, b, start, to) - in_tile_bands(table, a, b, start, from)
      } else {
        0
      }
}

proof fn window_has_its_entries(
  table: PlaceTable,
  a: Int,
  b: Int,
  start: Int,
  first: Int,
  in_order: [u64],
  entries: [u64],
) {
  require is_permutation(entries, in_order), every i, entry in in_order { entry == first + i }
  claim entries.sum(entry => against_tile(table, a, b, start, entry))
    == later_entries(table, a, b, start, first, first + in_order.size)
}

// Of two lanes, just one is followed by the other.
proof fn circle_has_every_pair(table: PlaceTable, a: Int, b: Int, start: Int) {
  require start < table.entry_count

  spec size = min(table.entry_count - start, tile_size)
  claim range_list(0, tile_size).sum(lane => own_pairs(table, a, b, start, lane))
    == pair_sum(start, start + size, (earlier, later) => differs(table, a, b, earlier, later))

  lanes_make_a_square(table, a, b, start, tile_size)
  pair_sums.cut_short(size, tile_size, (x, y) => either_way(table, a, b, start, x, y))
  pair_sums.same_terms(
    size,
    (x, y) => either_way(table, a, b, start, x, y),
    (x, y) => differs(table, a, b, start + x, start + y),
  )
  pair_sums.shift(start, size, (earlier, later) => differs(table, a, b, earlier, later))
}

spec fn either_way(table: PlaceTable, a: Int, b: Int, start: Int, x: Int, y: Int) -> Int {
  own_pair(table, a, b, start, x, y) + own_pair(table, a, b, start, y, x)
}

proof fn lanes_make_a_square(table: PlaceTable, a: Int, b: Int, start: Int, size: Int) {
  claim range_list(0, size)
      .sum(x => range_list(0, size).sum(y => own_pair(table, a, b, start, x, y)))
    == pair_sum(0, size, (x, y) => either_way(table, a, b, start, x, y))

  pair_sums.square_is_pairs(size, (x, y) => own_pair(table, a, b, start, x, y))
  pair_sums.same_terms(
    size,
    (x, y) => either_way(table, a, b, start, x, y),
    (x, y) => own_pair(table, a, b, start, x, y) + own_pair(table, a, b, start, y, x),
  )
}

proof fn own_bands_have_every_lane(table: PlaceTable, a: Int, b: Int, start: Int) {
  require start < table.entry_count

  spec end = own_in_tile(table.entry_count - start) * band_size
  claim own_lanes(table, a, b, start, 0, end)
    == range_list(0, tile_size).sum(lane => own_pairs(table, a, b, start, lane))

  prove every lane in table.entry_count - start..tile_size {
    own_pairs(table, a, b, start, lane) == 0
  }

  prove own_lanes(table, a, b, start, end, half_tile) == 0
  prove range_list(0, half_tile).sum(lane => own_pairs(table, a, b, start, lane + half_tile))
    == range_list(half_tile, tile_size).sum(lane => own_pairs(table, a, b, start, lane))
}

proof fn tiles_cover_the_pairs(table: PlaceTable, a: Int, b: Int, start: Int) {
  decreases table.entry_count - start
  claim in_bands(table, a, b, start, bands_for(table.entry_count - start))
    == pair_sum(start, table.entry_count, (earlier, later) => differs(table, a, b, earlier, later))

  if start < table.entry_count {
    circle_has_every_pair(table, a, b, start)
    own_bands_have_every_lane(table, a, b, start)
    tiles_cover_the_pairs(table, a, b, start + tile_size)
    if start + tile_size <= table.entry_count {
      pair_sums.split(
        start,
        start + tile_size,
        table.entry_count,
        (earlier, later) => differs(table, a, b, earlier, later),
      )
      prove every later in start + tile_size..table.entry_count {
        against_tile(table, a, b, start, later) == range_list(start, start + tile_size)
          .sum(earlier => differs(table, a, b, earlier, later))
      }
    }
  }
}
