// Compares the entries with SIMD, and counts the pairs on which each two judges' verdicts differ.
//
// A tile is 512 entries, with one bit of a vector for each. An entry is compared with a whole tile
// at once, which gives a vector of verdicts for each judge, and two judges' verdicts differ where
// the bits do. A verdict is a single bit, so in a tie the earlier entry is taken to be ahead.
//
// Entries are compared with a tile 16 at a time, which is called a band. A tile's bands cover its
// pairs with every later entry, and its own pairs.
part proofs/tiles

import ./band_sums { slot_of }
import ./bands { band_size, tile_size }
import ./counter { Counter, against_tile, differs, later_entries, own_lanes, own_pair, own_pairs }
import ./pair_sums { pair_sum }
import ./place_table { PlaceTable }
import ./settling
import ./shapes { half_tile }

const window_size = 4096  // how many entries are reordered for a tile at a time

// The number of pairs on which two judges' verdicts differ.
pub spec fn differing_pairs(table: PlaceTable, a: Int, b: Int) -> Int {
  opaque

  pair_sum(0, table.entry_count, (earlier, later) => differs(table, a, b, earlier, later))
}

// How many of those are in the bands before this one.
pub spec fn differing_before(table: PlaceTable, a: Int, b: Int, band: Int) -> Int {
  in_bands(table, a, b, 0, band)
}

// The bands have every pair just once.
pub proof fn bands_cover_the_pairs(table: PlaceTable, a: Int, b: Int) {
  claim differing_before(table, a, b, 0) == 0
  claim differing_before(table, a, b, bands_for(table.entry_count)) == differing_pairs(table, a, b)

  tiles_cover_the_pairs(table, a, b, 0)
}

// How many bands there are in the tiles of the last `entries_left` entries.
pub spec fn bands_for(entries_left: Int) -> Int {
  claim result >= 0

  if entries_left <= 0 { 0 } else { in_tile(entries_left) + bands_for(entries_left - tile_size) }
}

// Bands are numbered from 0 through all the tiles, so that any run of them can be a core's job.
pub fn band_count(entry_count: Size) -> Size {
  claim result == bands_for(entry_count)

  var count: Size = 0
  for tile in 0..entry_count.ceil_div(tile_size) {
    count += bands_in_tile(entry_count - tile * tile_size)
  }

  count
}

fn bands_in_tile(entries_left: Size) -> Size {
  claim result == in_tile(entries_left)

  own_bands(entries_left) + max(entries_left - tile_size, 0).ceil_div(band_size)
}

fn own_bands(entries_left: Size) -> Size { min(entries_left, half_tile).ceil_div(band_size) }

// Returns, by slot, how many pairs in these bands each two judges' verdicts differ on. In a large
// show, it pays to make up the bands so that judges settle more of them.
pub fn count_bands(
  table: PlaceTable,
  last_places: [u16],
  is_large: Bool,
  first: Size,
  end: Size,
) -> List<Size> {
  require table.is_narrow(), first <= end
  claim are_counts(result, table, first, end)

  var counting = Counter.new(table, last_places.max() else 0), passed: Size = 0
  for tile in 0..table.entry_count.ceil_div(tile_size) {
    invariant every a in 0..table.judge_count {
      every b in 0..a {
        counting.sums.found(a, b)
            + between(table, a, b, tile * tile_size, first - passed, end - passed)
          == between(table, a, b, 0, first, end)
      }
    }

    start = tile * tile_size
    count = bands_in_tile(table.entry_count - start)
    (from, to) = (max(first - passed, 0), min(end - passed, count))
    if from < to {
      count_tile(table, last_places, is_large, start, from, to, edit counting)
    }

    prove every a in 0..table.judge_count {
      every b in 0..a {
        between(table, a, b, start, first - passed, end - passed)
          == between(table, a, b, start + tile_size, first - passed - count, end - passed - count)
            + if from < to {
              in_tile_bands(table, a, b, start, to) - in_tile_bands(table, a, b, start, from)
            } else {
              0
            }
      }
    } by {
      first_tile_is_taken(table, a, b, start, first - passed, end - passed)
    }

    passed += count
  }

  counting.finish()
}

// True if these are the counts for the bands from `first` to `end`, by slot.
pub spec fn are_counts(counts: [Size], table: PlaceTable, first: Int, end: Int) -> Bool {
  counts.size == slot_of(table.judge_count, 0) and every a in 0..table.judge_count {
    every b in 0..a {
      counts.get(slot_of(a, b)) is some(count)
        and count == differing_before(table, a, b, end) - differing_before(table, a, b, first)
    }
  }
}

fn count_tile(
  table: PlaceTable,
  last_places: [u16],
  is_large: Bool,
  start: Size,
  first_band: Size,
  end_band: Size,
  edit counting: Counter,
) {
  proved require table.is_narrow() and counting.sums.judge_count == table.judge_count
  proved require start < table.entry_count
    and first_band < end_band <= in_tile(table.entry_count - start)
  claim counting.sums.gains((old counting).sums, (a, b) => {
    in_tile_bands(table, a, b, start, end_band) - in_tile_bands(table, a, b, start, first_band)
  })

  counting.load(table, start)
  own = own_bands(table.entry_count - start)
  (first_own, end_own) = (min(first_band, own), min(end_band, own))
  for band in first_own..end_own {
    invariant counting.holds(table, start)
    invariant counting.sums.gains(
      (old counting).sums,
      (a, b) => own_lanes(table, a, b, start, first_own * band_size, band * band_size),
    )

    counting.count_own_band(table, start, band * band_size)
  }

  if end_band <= own { return }
  first = start + tile_size + max(first_band - own, 0) * band_size
  end = min(start + tile_size + (end_band - own) * band_size, table.entry_count)
  count_later(table, last_places, is_large, start, first, end, edit counting)
}

// Counts the tile's pairs with the entries from `first` to `end`.
fn count_later(
  table: PlaceTable,
  last_places: [u16],
  is_large: Bool,
  start: Size,
  first: Size,
  end: Size,
  edit counting: Counter,
) {
  proved require counting.holds(table, start)
    and start + tile_size <= first <= end <= table.entry_count
  proved require (end - first) % band_size == 0 or end == table.entry_count
  claim counting.sums.gains(
    (old counting).sums,
    (a, b) => later_entries(table, a, b, start, first, end),
  )

  var at = first
  while end - at >= band_size {
    invariant counting.holds(table, start) and first <= at <= end and (at - first) % band_size == 0
    invariant counting.sums.gains(
      (old counting).sums,
      (a, b) => later_entries(table, a, b, start, first, at),
    )

    size = min(window_size, (end - at) / band_size * band_size)
    var entries = List.filled_by(size, i => u64(at + i))
    spec in_order = entries
    if is_large {
      settling.gather_alike(table, last_places, counting.tile.spreads[0], edit entries)
    }

    count_window(table, start, entries, edit counting)
    prove every a in 0..table.judge_count {
      every b in 0..a {
        entries.sum(entry => against_tile(table, a, b, start, entry))
          == later_entries(table, a, b, start, at, at + size)
      }
    } by {
      window_has_its_entries(table, a, b, start, at, in_order, entries)
    }

    at += size
  }

  if at < end { counting.count_last_band(table, start, at) }
}

fn count_window(table: PlaceTable, start: Size, entries: [u64], edit counting: Counter) {
  proved require counting.holds(table, start)
    and start + tile_size <= table.entry_count
    and entries.size % band_size == 0
  claim counting.holds(table, start)
  claim counting.sums.gains(
    (old counting).sums,
    (a, b) => entries.sum(entry => against_tile(table, a, b, start, entry)),
  )

  for band in 0..entries.size / band_size {
    invariant counting.sums.gains((old counting).sums, (a, b) => {
      entries[..band * band_size].sum(entry => against_tile(table, a, b, start, entry))
    })

    counting.count_whole_band(table, start, entries[band * band_size..])
  }
}
