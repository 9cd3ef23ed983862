// Compares the entries with SIMD, and counts the pairs on which each two judges' verdicts differ.
//
// A tile is 512 entries, with one bit of a vector for each. An entry is compared with a whole tile
// at once, which gives a vector of verdicts for each judge, and two judges' verdicts differ where
// the bits do. A verdict is a single bit, so in a tie the earlier entry is taken to be ahead.
//
// Entries are compared with a tile 16 at a time, which is called a band. A tile's bands cover its
// pairs with every later entry, and its own pairs.
import ./bands { band_size, tile_size }
import ./counter { Counter }
import ./place_table { PlaceTable }
import ./settling
import ./shapes { half_tile }

const window_size = 4096  // how many entries are reordered for a tile at a time

// Bands are numbered from 0 through all the tiles, so that any run of them can be a core's job.
pub fn band_count(entry_count: Size) -> Size {
  var count: Size = 0
  for start in 0..entry_count by tile_size { count += bands_in_tile(entry_count - start) }
  count
}

fn bands_in_tile(entries_left: Size) -> Size {
  own_bands(entries_left) + max(entries_left - tile_size, 0).ceil_div(band_size)
}

fn own_bands(entries_left: Size) -> Size { min(entries_left, half_tile).ceil_div(band_size) }

// Returns, by slot, how many pairs in these bands each two judges' verdicts differ on. In a large
// show, it pays to make up the bands so that judges settle more of them.
pub fn count_bands(
  table: PlaceTable,
  last_places: [u16],
  is_large: Bool,
  first: Size,
  end: Size,
) -> List<Size> {
  require table.is_narrow()

  var counting = Counter.new(table, last_places.max() else 0), passed: Size = 0
  for start in 0..table.entry_count by tile_size {
    count = bands_in_tile(table.entry_count - start)
    (from, to) = (max(first - passed, 0), min(end - passed, count))
    if from < to {
      count_tile(table, last_places, is_large, start, from, to, edit counting)
    }

    passed += count
  }

  counting.finish()
}

fn count_tile(
  table: PlaceTable,
  last_places: [u16],
  is_large: Bool,
  start: Size,
  first_band: Size,
  end_band: Size,
  edit counting: Counter,
) {
  counting.load(table, start)
  own = own_bands(table.entry_count - start)
  for band in first_band..min(end_band, own) {
    counting.count_own_band(table, start, band * band_size)
  }

  first = start + tile_size + max(first_band - own, 0) * band_size
  end = start + tile_size + (end_band - own) * band_size
  whole_end = if end > table.entry_count { end - band_size } else { end }
  for window in first..whole_end by window_size {
    var entries = List.filled_by(min(window_size, whole_end - window), i => u64(window + i))
    if is_large {
      settling.gather_alike(table, last_places, counting.tile.spreads[0], edit entries)
    }

    for band_start in 0..entries.size by band_size {
      counting.count_whole_band(table, start, entries[band_start..])
    }
  }

  if first <= whole_end < end { counting.count_last_band(table, start, whole_end) }
}
