// Counts, for one band at a time, the pairs on which each two judges' verdicts differ.
part proofs/counter

import masks
import ./band_sums { BandSums }
import ./bands { BandBits, band_pairs, band_size, bit, differing, tile_size, verdict, words }
import ./comparing { Band, BandShape, Tile, lane_place, shaped_verdict }
import ./place_table { PlaceTable, group_size }
import ./settling { Side, side_of }
import ./shapes { half_tile, is_followed_by }

// 1 if just one of two judges has the later entry ahead, and otherwise 0.
pub spec fn differs(table: PlaceTable, a: Int, b: Int, earlier: Int, later: Int) -> Int {
  Int((table.at(later, a) < table.at(earlier, a)) != (table.at(later, b) < table.at(earlier, b)))
}

// The count for a later entry's pairs with the tile that begins at `start`.
pub spec fn against_tile(table: PlaceTable, a: Int, b: Int, start: Int, entry: Int) -> Int {
  range_list(0, tile_size).sum(lane => differs(table, a, b, start + lane, entry))
}

// The count for one of a tile's own pairs, if it's for `lane` to count.
pub spec fn own_pair(table: PlaceTable, a: Int, b: Int, start: Int, lane: Int, other: Int) -> Int {
  if start + max(lane, other) >= table.entry_count or not is_followed_by(lane, other) { return 0 }
  differs(table, a, b, start + min(lane, other), start + max(lane, other))
}

pub spec fn own_pairs(table: PlaceTable, a: Int, b: Int, start: Int, lane: Int) -> Int {
  range_list(0, tile_size).sum(other => own_pair(table, a, b, start, lane, other))
}

// The count for the lanes from `from` to `to`, and those opposite them.
pub spec fn own_lanes(table: PlaceTable, a: Int, b: Int, start: Int, from: Int, to: Int) -> Int {
  range_list(from, to).sum(
    lane => own_pairs(table, a, b, start, lane) + own_pairs(table, a, b, start, lane + half_tile)
  )
}

pub spec fn later_entries(
  table: PlaceTable,
  a: Int,
  b: Int,
  start: Int,
  from: Int,
  to: Int,
) -> Int {
  range_list(from, to).sum(entry => against_tile(table, a, b, start, entry))
}

pub type Counter {
  pub readonly sums: BandSums,
  pub readonly tile: Tile,
  band: Band,
  everyone: List<Size>,  // the judges, in order

  // The judges who have the tile all ahead of the band, those who have it all behind, and the rest
  ahead: List<Size> = [],
  behind: List<Size> = [],
  unsettled: List<Size> = [],

  verdicts: List<BandBits>,  // in the order of `unsettled`, or of `everyone`
  against_ahead: List<u32>,  // by judge, how many verdicts differ from the tile being all ahead
  against_behind: List<u32>,
}
  claim @everyone == range_list(0, @sums.judge_count) and @verdicts.size == @everyone.size
  claim @against_ahead.size == @everyone.size and @against_behind.size == @everyone.size
  claim @band.spreads.size == @everyone.size.ceil_div(group_size)
  claim @tile.spreads.size == @band.spreads.size

// True if the counter is ready for bands of the tile that begins at `start`.
pub spec fn Counter.holds(self, table: PlaceTable, start: Int) -> Bool {
  table.is_narrow() and @sums.judge_count == table.judge_count and @tile.holds(table, start)
}

pub fn Counter.new(table: PlaceTable, last_place: u16) -> Counter {
  claim result.sums.judge_count == table.judge_count
  claim every a in 0..table.judge_count {
    every b in 0..a { result.sums.found(a, b) == 0 }
  }

  judge_count = table.judge_count
  Counter {
    sums: BandSums.new(judge_count),
    tile: Tile.new(table, last_place),
    band: Band.new(table),
    everyone: List.filled_by(judge_count, judge => judge),
    verdicts: List.filled(judge_count, [[0; words]; band_size]),
    against_ahead: List.filled(judge_count, u32(0)),
    against_behind: List.filled(judge_count, u32(0)),
  }
}

pub fn Counter.load(edit self, table: PlaceTable, start: Size) {
  proved require table.is_narrow()
    and @sums.judge_count == table.judge_count
    and start < table.entry_count
  claim @holds(table, start) and @sums == old @sums

  @tile.load(table, start)
}

// Counts the tile's own pairs for a band of its lanes, and for the band that's opposite. Two
// opposite entries want different lanes, so they can share a vector.
pub fn Counter.count_own_band(edit self, table: PlaceTable, start: Size, first: Size) {
  proved require @holds(table, start)
    and start < table.entry_count
    and first + band_size <= half_tile
  claim @tile == old @tile
  claim @sums.gains(old @sums, (a, b) => own_lanes(table, a, b, start, first, first + band_size))

  size = min(table.entry_count - start, tile_size)
  @verdicts.fill([[0; words]; band_size])
  @band.copy_from(table, start + first)
  compare_in_shape(@tile, @band, shapes.own(first, size), edit @verdicts)
  prove every judge, verdicts in @verdicts {
    has_verdicts(verdicts, (row, lane) => own_verdict(table, start, judge, first + row, lane))
  }

  @band.copy_from(table, start + first + half_tile)
  compare_in_shape(@tile, @band, shapes.own(first + half_tile, size), edit @verdicts)
  prove every a in 0..table.judge_count {
    every b in 0..a {
      differing(@verdicts[a], @verdicts[b])
        == own_lanes(table, a, b, start, first, first + band_size)
    }
  } by {
    own_band_differs(table, a, b, start, first, @verdicts[a], @verdicts[b])
  }

  count_verdicts(@everyone, @verdicts, edit @sums)
}

// Counts the entries from `first` on, which are too few for a whole band.
pub fn Counter.count_last_band(edit self, table: PlaceTable, start: Size, first: Size) {
  proved require @holds(table, start) and start + tile_size <= first <= table.entry_count
  claim @tile == old @tile
  claim @sums.gains(
    old @sums,
    (a, b) => later_entries(table, a, b, start, first, table.entry_count),
  )

  @verdicts.fill([[0; words]; band_size])
  @band.copy_from(table, first)
  compare_in_shape(@tile, @band, shapes.later(table.entry_count - first), edit @verdicts)
  prove every a in 0..table.judge_count {
    every b in 0..a {
      differing(@verdicts[a], @verdicts[b])
        == later_entries(table, a, b, start, first, table.entry_count)
    }
  } by {
    last_band_differs(table, a, b, start, first, @verdicts[a], @verdicts[b])
  }

  count_verdicts(@everyone, @verdicts, edit @sums)
}

// Adds every judge's verdicts to any that are there, which must be in other lanes.
fn compare_in_shape(tile: Tile, band: Band, shape: BandShape, edit verdicts: [BandBits]) {
  proved require every judge in 0..verdicts.size { tile.is_ready(judge) }
  claim every judge, added in verdicts {
    adds_shape(added, (old verdicts)[judge], tile, band, shape, judge)
  }

  for judge, edit added in verdicts { tile.compare_in_shape(band, judge, shape, edit added) }
}

simd fn count_verdicts(everyone: [Size], verdicts: [BandBits], edit sums: BandSums) {
  proved require everyone == range_list(0, sums.judge_count) and verdicts.size == everyone.size
  claim sums.gains(
    old sums,
    (a, b) => differing(verdicts_of(verdicts, a), verdicts_of(verdicts, b)),
  )

  for judge in 0..verdicts.size {
    invariant sums.gains(old sums, (a, b) => {
      if a < judge {
        differing(verdicts_of(verdicts, a), verdicts_of(verdicts, b))
      } else {
        0
      }
    })

    var held: BandBits = [[0; words]; band_size]
    bands.copy_band(verdicts[judge], edit held)
    sums.add_verdicts(judge, held, everyone[..judge], verdicts[..judge])
  }
}

// Counts a band of the first of these entries, in which every pair is wanted. That's nearly all
// bands.
pub inline fn Counter.count_whole_band(edit self, table: PlaceTable, start: Size, entries: [u64]) {
  require entries.size >= band_size
  proved require @holds(table, start) and start + tile_size <= table.entry_count
  claim @tile == old @tile
  claim @sums.gains(
    old @sums,
    (a, b) => entries[..band_size].sum(entry => against_tile(table, a, b, start, entry)),
  )

  @band.copy_entries(table, entries)
  spec (tile, band) = (@tile, @band)
  prove every judge in 0..table.judge_count { keeps_to_side(tile, band, judge) }
  @find_settled()
  @count_unsettled()
  if @unsettled.size < @everyone.size {
    @count_settled()
  } else {
    proof none_are_settled(self)
  }

  prove every a in 0..table.judge_count {
    every b in 0..a {
      in_band(tile, band, a, b)
        == entries[..band_size].sum(entry => against_tile(table, a, b, start, entry))
    }
  } by {
    whole_band_differs(table, a, b, start, entries[..band_size], tile, band)
  }
}

simd fn Counter.find_settled(edit self) {
  claim @has_sides() and @tile == old @tile and @band == old @band and @sums == old @sums

  @ahead.clear()
  @behind.clear()
  @unsettled.clear()
  for number, tile in @tile.spreads {
    // Each list is complete for the groups so far.
    invariant lists(@ahead, @tile, @band, :ahead, min(number * group_size, @everyone.size))
    invariant lists(@behind, @tile, @band, :behind, min(number * group_size, @everyone.size))
    invariant lists(@unsettled, @tile, @band, :unsettled, min(number * group_size, @everyone.size))

    (ahead, behind) = settling.sides(tile, @band.spreads[number])
    first = number * group_size
    count = min(@everyone.size - first, group_size)
    add_judges(ahead & ~behind, first, count, edit @ahead)
    add_judges(behind, first, count, edit @behind)
    add_judges(~(ahead | behind), first, count, edit @unsettled)
  }
}

// Adds the judges of a group who have their bit set.
inline fn add_judges(mask: u32, first: Size, count: Size, edit judges: List<Size>) {
  require count <= group_size
  proved require is_rising(judges, first) and first + count <= Size.largest()
  claim is_rising(judges, first + count)
  claim every judge in 0..first + count {
    judges.has(judge)
      == if judge < first { (old judges).has(judge) } else { has_bit32(mask, judge - first) }
  }

  var left = u64(mask) & ((u64(1) << count) - 1)
  spec var from = 0
  while left != 0 {
    invariant 0 <= from <= count and is_rising(judges, first + from)
    invariant every k in 0..64 {
      has_bit(left, k) == (from <= k < count and has_bit32(mask, k))
    }

    invariant every judge in 0..first + from {
      judges.has(judge)
        == if judge < first { (old judges).has(judge) } else { has_bit32(mask, judge - first) }
    }

    k = masks.first_set_bit(left)
    judges.push(first + k)
    left = masks.clear_first_set_bit(left)
    spec from = k + 1
  }
}

// Compares and counts the band for the judges who haven't settled it.
//
// Comparing mostly loads, and counting mostly computes, so they take turns and overlap.
simd fn Counter.count_unsettled(edit self) {
  proved require @has_sides() and every judge in 0..@everyone.size { @tile.is_ready(judge) }
  claim @has_sides() and @tile == old @tile and @band == old @band and @unsettled == old @unsettled
  claim every index, judge in @unsettled { are_verdicts(@verdicts[index], @tile, @band, judge) }
  claim @sums.gains(old @sums, (a, b) => {
    if @unsettled.has(a) and @unsettled.has(b) { in_band(@tile, @band, a, b) } else { 0 }
  })

  proof rising_list_fits(@unsettled, @everyone.size)
  for index, judge in @unsettled {
    invariant @sums.gains(old @sums, (a, b) => {
      if @unsettled[..index].has(a) and @unsettled.has(b) { in_band(@tile, @band, a, b) } else { 0 }
    })

    verdicts = @tile.compare(@band, judge)
    bands.copy_band(verdicts, edit @verdicts[index])
    @sums.add_verdicts(judge, verdicts, @unsettled[..index], @verdicts[..index])
    prove every done in 0..index {
      differing(verdicts, @verdicts[done]) == in_band(@tile, @band, judge, @unsettled[done])
    } by {
      verdicts_differ(verdicts, @verdicts[done], @tile, @band, judge, @unsettled[done])
    }
  }
}

// Counts the band for each two judges of whom at least one has settled it.
simd fn Counter.count_settled(edit self) {
  proved require @has_sides()
    and every judge in 0..@everyone.size { keeps_to_side(@tile, @band, judge) }
  proved require @unsettled.size <= @verdicts.size
  proved require every index, judge in @unsettled {
    are_verdicts(@verdicts[index], @tile, @band, judge)
  }

  claim @tile == old @tile
  claim @sums.gains(old @sums, (a, b) => {
    if (old @unsettled).has(a) and (old @unsettled).has(b) {
      0
    } else {
      in_band(@tile, old @band, a, b)
    }
  })

  pair_count = u32(band_pairs)
  for index, judge in @unsettled {
    invariant @against_ahead.size == @everyone.size and @against_behind.size == @everyone.size
    invariant every done in @unsettled[..index] {
      has_shares(@against_ahead, @against_behind, @tile, @band, done)
    }

    behind = bands.sum_of(bands.differences([[0; words]; band_size], @verdicts[index]))
    proof behind_is_counted(@verdicts[index], @tile, @band, judge)
    (@against_ahead[judge], @against_behind[judge]) = (behind, pair_count - behind)
  }

  // Two settled judges meet twice below, so each time counts for half.
  for judge in @ahead {
    invariant every done in @unsettled {
      has_shares(@against_ahead, @against_behind, @tile, @band, done)
    }

    (@against_ahead[judge], @against_behind[judge]) = (0, pair_count / 2)
  }

  for index, judge in @behind {
    invariant every done in 0..@everyone.size {
      @behind[index..].has(done) or has_shares(@against_ahead, @against_behind, @tile, @band, done)
    }

    (@against_ahead[judge], @against_behind[judge]) = (pair_count / 2, 0)
  }

  prove every judge in 0..@everyone.size {
    has_shares(@against_ahead, @against_behind, @tile, @band, judge)
  }

  add_for_each(@ahead, @against_ahead, edit @sums)
  add_for_each(@behind, @against_behind, edit @sums)
  prove every a in 0..@everyone.size {
    every b in 0..a {
      if not (@unsettled.has(a) and @unsettled.has(b)) {
        share(@tile, @band, a, b) + share(@tile, @band, b, a) == in_band(@tile, @band, a, b)
      }
    }
  } by {
    shares_add_up(@tile, @band, a, b)
  }
}

inline fn add_for_each(judges: [Size], counts: [u32], edit sums: BandSums) {
  proved require is_rising(judges, sums.judge_count) and counts.size == sums.judge_count
  proved require every count in counts { count <= band_pairs }
  claim sums.gains(
    old sums,
    (a, b) => count_if(judges.has(a), counts, b) + count_if(judges.has(b), counts, a),
  )

  for index, judge in judges {
    invariant sums.gains(old sums, (a, b) => {
      count_if(judges[..index].has(a), counts, b) + count_if(judges[..index].has(b), counts, a)
    })

    sums.add_counts(judge, counts)
  }
}

// Returns the counts, by slot.
pub fn Counter.finish(take self) -> List<Size> {
  claim result.size == band_sums.slot_of(old @sums.judge_count, 0)
  claim every a in 0..old @sums.judge_count {
    every b in 0..a {
      result.get(band_sums.slot_of(a, b)) == (old @sums).found(a, b)
    }
  }

  Counter { sums, .. } = take self
  sums.finish()
}
