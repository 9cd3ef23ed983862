// Compares the entries with SIMD, and counts the pairs on which each two judges' verdicts differ.
//
// A tile is 512 entries, with one bit of a vector for each. An entry is compared with a whole tile
// at once, which gives a vector of verdicts for each judge, and two judges' verdicts differ where
// the bits do. A verdict is a single bit, so in a tie the earlier entry is taken to be ahead.
//
// Entries are compared with a tile 16 at a time, which is called a band. A tile's bands cover its
// pairs with every later entry, and its own pairs.
import masks
import ./band_sums { BandSums }
import ./bands { BandBits, Bits, band_pairs, band_size, tile_size, words }
import ./comparing { Band, BandShape, Tile }
import ./place_table { PlaceTable, group_size }
import ./settling

const window_size = 4096  // how many entries are reordered for a tile at a time
const half_tile = 256

// Bands are numbered from 0 through all the tiles, so that any run of them can be a core's job.
pub fn band_count(entry_count: Size) -> Size {
  var count: Size = 0
  for start in 0..entry_count by tile_size { count += bands_in_tile(entry_count - start) }
  count
}

fn bands_in_tile(entries_left: Size) -> Size {
  own_bands(entries_left) + max(entries_left - tile_size, 0).ceil_div(band_size)
}

fn own_bands(entries_left: Size) -> Size { min(entries_left, half_tile).ceil_div(band_size) }

// Returns, by slot, how many pairs in these bands each two judges' verdicts differ on. In a large
// show, it pays to make up the bands so that judges settle more of them.
pub fn count_bands(
  table: PlaceTable,
  last_places: [u16],
  is_large: Bool,
  first: Size,
  end: Size,
) -> List<Size> {
  require table.is_narrow()

  var counter = Counter.new(table, last_places.max() else 0), passed: Size = 0
  for start in 0..table.entry_count by tile_size {
    count = bands_in_tile(table.entry_count - start)
    (from, to) = (max(first - passed, 0), min(end - passed, count))
    if from < to {
      counter.count_tile(table, last_places, is_large, start, from, to)
    }

    passed += count
  }

  counter.sums.finish()
}

type Counter {
  judge_count: Size,
  everyone: List<Size>,  // the judges, in order

  tile: Tile,
  entries: List<u64> = [],  // a window of those after the tile, in the order that they're counted

  band: Band,
  unsettled: List<Size> = [],  // judges
  settled: List<(Size, Bool)> = [],  // judges, and whether they have the tile behind the band
  verdicts: List<BandBits>,  // in the order of `unsettled`
  against_ahead: List<u32>,  // by judge, how many verdicts differ from the tile being all ahead
  against_behind: List<u32>,

  sums: BandSums,
}

fn Counter.new(table: PlaceTable, last_place: u16) -> Counter {
  judge_count = table.judge_count
  Counter {
    judge_count,
    everyone: List.filled_by(judge_count, judge => judge),
    tile: Tile.new(table, last_place),
    band: Band.new(table),
    verdicts: List.filled(judge_count, [[0; words]; band_size]),
    against_ahead: List.filled(judge_count, u32(0)),
    against_behind: List.filled(judge_count, u32(0)),
    sums: BandSums.new(judge_count),
  }
}

fn Counter.count_tile(
  edit self,
  table: PlaceTable,
  last_places: [u16],
  is_large: Bool,
  start: Size,
  first_band: Size,
  end_band: Size,
) {
  size = min(table.entry_count - start, tile_size)
  @tile.load(table, start)
  own = own_bands(size)
  for band in first_band..min(end_band, own) {
    // In a circle, each entry takes the half of the tile that follows it. Two opposite entries
    // then want different lanes, so they can share a vector.
    @verdicts.fill([[0; words]; band_size])
    for lane in [band * band_size, band * band_size + half_tile] {
      @band.copy_from(table, start + lane)
      @compare_in_shape(own_shape(lane, size))
    }

    @count_verdicts()
  }

  first = start + tile_size + max(first_band - own, 0) * band_size
  end = start + tile_size + (end_band - own) * band_size
  whole_end = if end > table.entry_count { end - band_size } else { end }
  for window in first..whole_end by window_size {
    @entries.clear()
    for entry in window..min(window + window_size, whole_end) { @entries.push(u64(entry)) }
    if is_large {
      settling.gather_alike(table, last_places, @tile.spreads[0], edit @entries)
    }

    for band_start in 0..@entries.size by band_size {
      @band.copy_entries(table, @entries[band_start..])
      @find_settled()
      @count_whole_band()
      if not @settled.is_empty() { @count_settled() }
    }
  }

  if first <= whole_end < end {
    @band.copy_from(table, whole_end)
    @verdicts.fill([[0; words]; band_size])
    @compare_in_shape(later_shape(table.entry_count - whole_end))
    @count_verdicts()
  }
}

// The shape of a band that has `count` entries, all later than the tile's.
fn later_shape(count: Size) -> BandShape {
  var wanted: BandBits = [[0; words]; band_size]
  for row in 0..count { wanted[row] = lanes_below(tile_size) }
  BandShape { wanted, on_tie: [[0; words]; band_size] }
}

// The shape of a band that begins at lane `first` of a tile with `size` entries.
simd fn own_shape(first: Size, size: Size) -> BandShape {
  var shape = BandShape { wanted: [[0; words]; band_size], on_tie: [[0; words]; band_size] }
  for lane in first..min(first + band_size, size) {
    earlier = lanes_below(lane + 1)
    followers = lanes_below(lane + 1 + half_tile)
    wrapped = lanes_below(lane - half_tile)
    for k in 0..words {
      shape.wanted[lane - first][k] = (followers[k] & ~earlier[k]) | wrapped[k]
    }

    for k in 0..words { shape.on_tie[lane - first][k] = ~earlier[k] }
  }

  shape
}

inline fn lanes_below(end: Int) -> Bits {
  var bits: Bits = [0; words]
  for k in 0..words {
    count = end - 32 * k
    bits[k] = if count >= 32 { u32.max_value() } else { (u32(1) << max(count, 0)) - 1 }
  }

  bits
}

simd fn Counter.find_settled(edit self) {
  @unsettled.clear()
  @settled.clear()
  for number, tile in @tile.spreads {
    (ahead, behind) = settling.sides(tile, @band.spreads[number])
    first = number * group_size
    judges = (u64(1) << min(@judge_count - first, group_size)) - 1
    for_each_bit(judges & ~u64(ahead | behind), k => @unsettled.push(first + k))
    for_each_bit(
      judges & u64(ahead | behind),
      k => @settled.push((first + k, (u64(behind) >> k) & 1 == 1)),
    )
  }
}

inline fn for_each_bit(mask: u64, visit: fn(Size)) {
  var left = mask
  while left != 0 {
    visit(left.trailing_zeros())
    left = masks.clear_first_set_bit(left)
  }
}

// Counts the band for each two judges of whom at least one has settled it.
simd fn Counter.count_settled(edit self) {
  pair_count = u32(band_pairs)
  for index, judge in @unsettled {
    behind = bands.sum_of(bands.differences([[0; words]; band_size], @verdicts[index]))
    (@against_ahead[judge], @against_behind[judge]) = (behind, pair_count - behind)
  }

  // Two settled judges meet twice below, so each time counts for half.
  for (judge, is_behind) in @settled {
    behind = if is_behind { pair_count / 2 } else { 0 }
    (@against_ahead[judge], @against_behind[judge]) = (behind, pair_count / 2 - behind)
  }

  for (judge, is_behind) in @settled {
    against = if is_behind { @against_behind[..] } else { @against_ahead[..] }
    @sums.add_counts(judge, against)
  }
}

// Compares and counts a band in which every pair is wanted. That's nearly all of them.
// It leaves out the settled judges.
//
// Comparing mostly loads, and counting mostly computes, so they take turns and overlap.
simd fn Counter.count_whole_band(edit self) {
  for index, judge in @unsettled {
    verdicts = @tile.compare(@band, judge)
    edit stored = @verdicts[index]
    for row in 0..band_size {
      for k in 0..words { stored[row][k] = verdicts[row][k] }
    }

    @sums.add_verdicts(judge, verdicts, @unsettled[..index], @verdicts[..index])
  }
}

// Adds a band's verdicts to any that are there, which must be in other lanes.
fn Counter.compare_in_shape(edit self, shape: BandShape) {
  for judge, edit verdicts in @verdicts {
    @tile.compare_in_shape(@band, judge, shape, edit verdicts)
  }
}

simd fn Counter.count_verdicts(edit self) {
  for judge in 1..@verdicts.size {
    var verdicts: BandBits = [[0; words]; band_size]
    for row in 0..band_size {
      for k in 0..words { verdicts[row][k] = @verdicts[judge][row][k] }
    }

    @sums.add_verdicts(judge, verdicts, @everyone[..judge], @verdicts[..judge])
  }
}
