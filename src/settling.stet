// A judge who has a whole band on one side of a tile has *settled* it. Their verdicts on it are all
// the same, so they needn't be worked out.
import masks
import sorted/numbers
import ./place_table { PlaceTable, group_size }

// The best and the worst place that each of a group of judges gave to some entries.
pub data Spread {
  best: [u16; group_size] = [u16.max_value(); group_size],
  worst: [u16; group_size] = [0; group_size],
}

pub spec fn Spread.includes(self, table: PlaceTable, entry: Int, number: Int) -> Bool {
  every k in 0..group_size {
    @best[k] <= table.at(entry, number * group_size + k) <= @worst[k]
  }
}

// The same for one judge, given each group's Spread.
pub spec fn covers(spreads: [Spread], judge: Int, place: Int) -> Bool {
  judge >= 0
    and spreads.get(judge / group_size) is some(spread)
    and spread.best[judge % group_size] <= place <= spread.worst[judge % group_size]
}

pub simd fn Spread.of(table: PlaceTable, start: Size, end: Size, number: Size) -> Spread {
  claim if table.is_narrow() {
    every entry in start..end { result.includes(table, entry, number) }
  }

  var spread = Spread {}
  for entry in start..end { spread.include(table.low_group(entry, number)) }

  spread
}

pub inline fn Spread.include(edit self, places: [u16; group_size]) {
  claim every k in 0..group_size {
    @best[k] == min((old @best)[k], places[k]) and @worst[k] == max((old @worst)[k], places[k])
  }

  for k in 0..group_size { @best[k] = min(@best[k], places[k]) }
  for k in 0..group_size { @worst[k] = max(@worst[k], places[k]) }
}

// Where a judge has a tile, compared with some later entries.
pub type Side = ahead | behind | unsettled

pub spec fn side_of(tile: [Spread], later: [Spread], judge: Int) -> Side {
  (number, k) = (judge / group_size, judge % group_size)
  if not (judge >= 0 and number < min(tile.size, later.size)) { return :unsettled }
  if tile[number].best[k] > later[number].worst[k] { return :behind }
  if tile[number].worst[k] <= later[number].best[k] { :ahead } else { :unsettled }
}

// Returns a bit for each judge who has the whole tile ahead of the later entries, and one for each
// who has it behind them.
pub inline fn sides(tile: Spread, later: Spread) -> (u32, u32) {
  claim every k in 0..group_size {
    has_bit32(result.0, k) == (tile.worst[k] <= later.best[k])
      and has_bit32(result.1, k) == (tile.best[k] > later.worst[k])
  }

  ahead = masks.bitmask_x32(k => tile.worst[k] <= later.best[k])
  (ahead, masks.bitmask_x32(k => tile.best[k] > later.worst[k]))
}

// Reorders entries that come after a tile, so that those which the same judges have settled are
// together. Bands that are cut from them are then settled by more judges. It only goes by the first
// group of judges, and `tile` is their Spread.
pub simd fn gather_alike(table: PlaceTable, last_places: [u16], tile: Spread, edit entries: [u64]) {
  claim is_permutation(entries, old entries)

  // Each entry gets its unsettled judges above its number, to be sorted by.
  key_parts = key_parts(last_places.first_items(group_size), tile)
  for index, edit entry in entries {
    invariant every i in 0..index { number_in(entries[i]) == (old entries)[i] }

    table.prefetch(Size(entry) + 32, 0)
    places = table.low_group(Size(entry), 0)
    (ahead, behind) = sides(tile, Spread { best: places, worst: places })
    var key: u32 = 0
    for byte in 0..4 {
      key |= key_parts[byte][Int(~(ahead | behind) >> (8 * byte)) & 255]
    }

    entry = u64(key) << 32 | u64(u32(entry))
  }

  spec keyed = entries
  numbers.sort_u64s(edit entries)
  spec by_key = entries
  for edit entry in entries { entry = number_in(entry) }
  prove entries == by_key.map(entry => number_in(entry))
  prove old entries == keyed.map(entry => number_in(entry))
}

inline fn number_in(keyed_entry: u64) -> u64 { keyed_entry & u64(u32.max_value()) }

// For each byte of a set of judges, and each value of it, returns those judges' bits of a sort key.
// Whoever has the tile closest together settles the most entries, and so gets the highest bit.
fn key_parts(last_places: [u16], tile: Spread) -> [[u32; 256]; 4] {
  judges = List.filled_by(last_places.size, judge => judge).sorted_by(judge => {
    F64(tile.worst[judge] - tile.best[judge]) / F64(last_places[judge])
  })

  var bits = [u32(0); group_size], parts = [[u32(0); 256]; 4]
  for rank, judge in judges { bits[judge] = u32(1) << (group_size - 1 - rank) }
  for byte, edit part in parts {
    for value in 1..256 {
      part[value] = part[value & (value - 1)] | bits[8 * byte + value.trailing_zeros()]
    }
  }

  parts
}
