// Why a band's differing verdicts are those of its pairs of entries.
part of counter

spec fn verdicts_of(verdicts: [BandBits], judge: Int) -> BandBits {
  verdicts.get(judge) else [[0; words]; band_size]
}

spec fn has_verdicts(verdicts: BandBits, is_behind: fn(Int, Int) -> Bool) -> Bool {
  every row in 0..band_size {
    every lane in 0..tile_size { verdict(verdicts, row, lane) == is_behind(row, lane) }
  }
}

spec fn adds_shape(
  now: BandBits,
  was: BandBits,
  tile: Tile,
  band: Band,
  shape: BandShape,
  judge: Int,
) -> Bool {
  has_verdicts(now, (row, lane) => {
    verdict(was, row, lane)
      != shaped_verdict(shape, row, lane, tile.place(lane, judge), band.place(row, judge))
  })
}

// It's false for the lanes past the last entry, since every real place is above theirs.
spec fn own_verdict(table: PlaceTable, start: Int, judge: Int, lane: Int, other: Int) -> Bool {
  (own, theirs) = (table.at(start + lane, judge), lane_place(table, start, other, judge))
  start + lane < table.entry_count
    and is_followed_by(lane, other)
    and (theirs > own or (theirs == own and other > lane))
}

spec fn has_own_band(
  verdicts: BandBits,
  table: PlaceTable,
  start: Int,
  judge: Int,
  first: Int,
) -> Bool {
  has_verdicts(verdicts, (row, lane) => {
    own_verdict(table, start, judge, first + row, lane)
      != own_verdict(table, start, judge, first + row + half_tile, lane)
  })
}

proof fn own_band_differs(
  table: PlaceTable,
  a: Size,
  b: Size,
  start: Size,
  first: Size,
  of_a: BandBits,
  of_b: BandBits,
) {
  require b < a < table.judge_count, first + band_size <= half_tile
  require has_own_band(of_a, table, start, a, first), has_own_band(of_b, table, start, b, first)
  claim differing(of_a, of_b) == own_lanes(table, a, b, start, first, first + band_size)

  prove every row in 0..band_size {
    bands.differing_in_row(of_a, of_b, row)
      == own_pairs(table, a, b, start, first + row)
        + own_pairs(table, a, b, start, first + row + half_tile)
  } by {
    prove every lane in 0..tile_size {
      Int(verdict(of_a, row, lane) != verdict(of_b, row, lane))
        == own_pair(table, a, b, start, first + row, lane)
          + own_pair(table, a, b, start, first + row + half_tile, lane)
    }
  }
}

spec fn has_last_band(
  verdicts: BandBits,
  table: PlaceTable,
  start: Int,
  judge: Int,
  first: Int,
) -> Bool {
  has_verdicts(verdicts, (row, lane) => {
    first + row < table.entry_count and table.at(start + lane, judge) > table.at(first + row, judge)
  })
}

proof fn last_band_differs(
  table: PlaceTable,
  a: Size,
  b: Size,
  start: Size,
  first: Size,
  of_a: BandBits,
  of_b: BandBits,
) {
  require first <= table.entry_count <= first + band_size
  require has_last_band(of_a, table, start, a, first), has_last_band(of_b, table, start, b, first)
  claim differing(of_a, of_b) == later_entries(table, a, b, start, first, table.entry_count)

  count = table.entry_count - first
  prove every row in 0..count {
    bands.differing_in_row(of_a, of_b, row) == against_tile(table, a, b, start, first + row)
  }

  prove every row in count..band_size { bands.differing_in_row(of_a, of_b, row) == 0 }
  prove range_list(count, band_size).sum(row => bands.differing_in_row(of_a, of_b, row)) == 0
}

spec fn is_behind(tile: Tile, band: Band, judge: Int, row: Int, lane: Int) -> Bool {
  opaque

  tile.place(lane, judge) > band.place(row, judge)
}

spec fn are_verdicts(verdicts: BandBits, tile: Tile, band: Band, judge: Int) -> Bool {
  has_verdicts(verdicts, (row, lane) => is_behind(tile, band, judge, row, lane))
}

spec fn in_row(tile: Tile, band: Band, a: Int, b: Int, row: Int) -> Int {
  range_list(0, tile_size)
    .sum(lane => Int(is_behind(tile, band, a, row, lane) != is_behind(tile, band, b, row, lane)))
}

// The count for a whole band.
spec fn in_band(tile: Tile, band: Band, a: Int, b: Int) -> Int {
  opaque

  range_list(0, band_size).sum(row => in_row(tile, band, a, b, row))
}

proof fn verdicts_differ(of_a: BandBits, of_b: BandBits, tile: Tile, band: Band, a: Int, b: Int) {
  require are_verdicts(of_a, tile, band, a), are_verdicts(of_b, tile, band, b)
  claim differing(of_a, of_b) == in_band(tile, band, a, b)

  prove every row in 0..band_size {
    bands.differing_in_row(of_a, of_b, row) == in_row(tile, band, a, b, row)
  }
}

proof fn whole_band_differs(
  table: PlaceTable,
  a: Size,
  b: Size,
  start: Size,
  entries: [u64],
  tile: Tile,
  band: Band,
) {
  require b < a < table.judge_count, entries.size == band_size
  require tile.holds(table, start), start + tile_size <= table.entry_count
  require every row, entry in entries {
    band.place(row, a) == table.at(entry, a) and band.place(row, b) == table.at(entry, b)
  }

  claim in_band(tile, band, a, b) == entries.sum(entry => against_tile(table, a, b, start, entry))

  prove every row, entry in entries {
    in_row(tile, band, a, b, row) == against_tile(table, a, b, start, entry)
  }
}

spec fn side(tile: Tile, band: Band, judge: Int) -> Side {
  side_of(tile.spreads, band.spreads, judge)
}

// True if the judge's verdicts are all the same wherever their side says so.
spec fn keeps_to_side(tile: Tile, band: Band, judge: Int) -> Bool {
  side(tile, band, judge) == :unsettled or every row in 0..band_size {
    every lane in 0..tile_size {
      is_behind(tile, band, judge, row, lane) == (side(tile, band, judge) == :behind)
    }
  }
}

spec fn is_rising(judges: [Size], end: Int) -> Bool {
  every j, judge in judges {
    judge < end and every i in 0..j { judges[i] < judge }
  }
}

proof fn rising_list_fits(judges: [Size], end: Size) {
  require is_rising(judges, end)
  claim judges.size <= end
  claim if judges.size == end {
    every judge in 0..end { judges[judge] == judge }
  }

  prove every i in 0..judges.size { i <= judges[i] }
}

// True if these are the judges before `end` who are on this side, in order.
spec fn lists(judges: [Size], tile: Tile, band: Band, wanted: Side, end: Int) -> Bool {
  is_rising(judges, end)
    and every judge in 0..end { judges.has(judge) == (side(tile, band, judge) == wanted) }
}

spec fn Counter.has_sides(self) -> Bool {
  lists(@ahead, @tile, @band, :ahead, @everyone.size)
    and lists(@behind, @tile, @band, :behind, @everyone.size)
    and lists(@unsettled, @tile, @band, :unsettled, @everyone.size)
}

proof fn none_are_settled(counter: Counter) {
  require counter.has_sides(), counter.unsettled.size >= counter.everyone.size
  claim every judge in 0..counter.everyone.size { counter.unsettled.has(judge) }

  rising_list_fits(counter.unsettled, counter.everyone.size)
}

spec fn behind_in_row(tile: Tile, band: Band, judge: Int, row: Int) -> Int {
  claim 0 <= result <= tile_size

  range_list(0, tile_size).sum(lane => Int(is_behind(tile, band, judge, row, lane)))
}

spec fn behind_in_band(tile: Tile, band: Band, judge: Int) -> Int {
  opaque

  claim 0 <= result <= band_pairs

  range_list(0, band_size).sum(row => behind_in_row(tile, band, judge, row))
}

proof fn behind_is_counted(verdicts: BandBits, tile: Tile, band: Band, judge: Int) {
  require are_verdicts(verdicts, tile, band, judge)
  claim differing([[0; words]; band_size], verdicts) == behind_in_band(tile, band, judge)

  prove every row in 0..band_size {
    bands.differing_in_row([[0; words]; band_size], verdicts, row)
      == behind_in_row(tile, band, judge, row)
  }
}

// What a judge on this side adds to their count with another judge.
spec fn share_of_side(tile: Tile, band: Band, own: Side, other: Int) -> Int {
  claim 0 <= result <= band_pairs

  match (own, side(tile, band, other)) {
    (:ahead, :unsettled) => behind_in_band(tile, band, other)
    (:behind, :unsettled) => band_pairs - behind_in_band(tile, band, other)
    (:ahead, :behind) | (:behind, :ahead) => band_pairs / 2
    else => 0
  }
}

spec fn share(tile: Tile, band: Band, judge: Int, other: Int) -> Int {
  share_of_side(tile, band, side(tile, band, judge), other)
}

spec fn has_shares(
  against_ahead: [u32],
  against_behind: [u32],
  tile: Tile,
  band: Band,
  judge: Int,
) -> Bool {
  0 <= judge < min(against_ahead.size, against_behind.size)
    and against_ahead[judge] == share_of_side(tile, band, :ahead, judge)
    and against_behind[judge] == share_of_side(tile, band, :behind, judge)
}

spec fn count_if(is_wanted: Bool, counts: [u32], judge: Int) -> Int {
  if is_wanted { counts.get(judge) else 0 } else { 0 }
}

proof fn against_settled(tile: Tile, band: Band, settled: Int, other: Int) {
  require keeps_to_side(tile, band, settled), side(tile, band, settled) != :unsettled

  spec is_all_behind = side(tile, band, settled) == :behind
  spec behind = behind_in_band(tile, band, other)
  claim behind_in_band(tile, band, settled) == if is_all_behind { band_pairs } else { 0 }
  claim in_band(tile, band, settled, other)
    == if is_all_behind { band_pairs - behind } else { behind }
  claim in_band(tile, band, other, settled) == in_band(tile, band, settled, other)

  prove every row in 0..band_size {
    in_row(tile, band, other, settled, row) == in_row(tile, band, settled, other, row)
  }

  if is_all_behind {
    prove every row in 0..band_size { behind_in_row(tile, band, settled, row) == tile_size }
    prove every row in 0..band_size {
      in_row(tile, band, settled, other, row) + behind_in_row(tile, band, other, row) == tile_size
    }
  } else {
    prove every row in 0..band_size { behind_in_row(tile, band, settled, row) == 0 }
    prove every row in 0..band_size {
      in_row(tile, band, settled, other, row) == behind_in_row(tile, band, other, row)
    }
  }
}

proof fn shares_add_up(tile: Tile, band: Band, a: Int, b: Int) {
  require keeps_to_side(tile, band, a), keeps_to_side(tile, band, b)
  require side(tile, band, a) != :unsettled or side(tile, band, b) != :unsettled
  claim share(tile, band, a, b) + share(tile, band, b, a) == in_band(tile, band, a, b)

  if side(tile, band, a) != :unsettled { against_settled(tile, band, a, b) }
  if side(tile, band, b) != :unsettled { against_settled(tile, band, b, a) }
}
