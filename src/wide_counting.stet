// Tallies every pair of judges at once, with SIMD.
//
// The pairs of entries are taken a tile at a time. In a tile, each of 32 entries is compared with
// 256 others, one in each lane, and each judge's verdict on a pair is kept as two bits. Two judges
// reversed a pair if both ordered it and their bits differ, so one lane tallies 32 pairs in a few
// instructions. A judge's comparisons are made once, however many other judges there are.
import parallel
import ./place_table { Rankings }
import ./tally { Place, Tally, plain_tally }

const band_size = 32  // the bits in a lane
const tile_width = 256
const register_lanes = 32  // as many lanes as AVX2's registers can work on without spilling
const part_count = 16  // Early bands take longer, so the work is cut finer than one part a core.

// Each lane is a later entry, and its bit i is about its pair with entry i of the band.
type Bits = [u32; tile_width]

// What one judge said of a tile's pairs.
data Verdicts {
  is_ordered: Bits = [0; tile_width],  // The judge didn't tie the pair.
  is_ahead: Bits = [0; tile_width],    // The band's entry has the better place.
}

// The pairs of entries that neither of two judges tied, and how many of those they reversed.
data Counts { ordered: Size = 0, reversed: Size = 0 }

// Returns the tally of judges a and b as `result[a][b]`.
pub fn tally_all(rankings: Rankings) -> List<List<Tally>> {
  tested claim same as plain_tally_all

  entry_count = rankings.first()?.size else return []
  padded = rankings.map(places => places + List.filled(tile_width, Place(1)))
  counts = parallel.fold(
    entry_count.ceil_div(band_size),
    part_count,
    List.filled(slot(rankings.size, 0), Counts {}),
    (edit sum, band) => count_band(padded, entry_count, band * band_size, edit sum),
    (edit sum, take later) => add_counts(edit sum, later),
  )

  pair_count = entry_count * (entry_count - 1) / 2
  List.filled_by(rankings.size, a => {
    List.filled_by(rankings.size, b => to_tally(counts, a, b, pair_count))
  })
}

fn plain_tally_all(rankings: Rankings) -> List<List<Tally>> {
  rankings.map(first => rankings.map(second => plain_tally(first, second)))
}

// Where two judges' counts are kept. A judge is paired with themselves too, which tells how many
// pairs of entries they didn't tie.
fn slot(a: Size, b: Size) -> Size {
  (low, high) = (min(a, b), max(a, b))
  high * (high + 1) / 2 + low
}

fn add_counts(edit sum: [Counts], more: [Counts]) {
  for i, counts in more {
    sum[i].ordered += counts.ordered
    sum[i].reversed += counts.reversed
  }
}

fn to_tally(counts: [Counts], a: Size, b: Size, pair_count: Int) -> Tally {
  both = counts[slot(a, b)]
  tied_by_first = counts[slot(b, b)].ordered - both.ordered
  tied_by_second = counts[slot(a, a)].ordered - both.ordered
  Tally {
    alike: both.ordered - both.reversed,
    reversed: both.reversed,
    tied_by_first,
    tied_by_second,
    tied_by_both: pair_count - both.ordered - tied_by_first - tied_by_second,
  }
}

// Counts the pairs whose earlier entry is in the band that begins at `band_start`. The padding
// after each judge's places lets the last tile be read whole.
fn count_band(padded: [List<Place>], entry_count: Size, band_start: Size, edit counts: [Counts]) {
  var verdicts = List.filled(padded.size, Verdicts {})
  for tile_start in band_start..entry_count by tile_width {
    wanted = wanted_pairs(tile_start - band_start, entry_count - tile_start)
    for judge, places in padded {
      compare(places[band_start..][..band_size], places[tile_start..], wanted, edit verdicts[judge])
    }

    count_tile(verdicts, edit counts)
  }
}

// Marks the pairs to count in a tile that begins `offset` entries after its band does. That leaves
// out the padding, an entry's pair with itself, and the second order of a pair inside the band.
fn wanted_pairs(offset: Size, entries_left: Size) -> Bits {
  var wanted: Bits = [0; tile_width]
  for lane in 0..min(tile_width, entries_left) {
    earlier_count = min(offset + lane, band_size)
    wanted[lane] = u32((1 << earlier_count) - 1)
  }

  wanted
}

// Compares each entry of the band with the tile's later entries, under one judge.
simd fn compare(band: [Place], later: [Place], wanted: Bits, edit verdicts: Verdicts) {
  require band.size == band_size, later.size >= tile_width

  for start in 0..tile_width by register_lanes {
    var others = [i32(0); register_lanes]
    var ahead = [u32(0); register_lanes], behind = [u32(0); register_lanes]
    for k in 0..register_lanes { others[k] = later[start + k] }
    for place in reverse band {
      for k in 0..register_lanes {
        ahead[k] = shift_in(ahead[k], place < others[k])
        behind[k] = shift_in(behind[k], place > others[k])
      }
    }

    for k in 0..register_lanes { verdicts.is_ahead[start + k] = ahead[k] }
    for k in 0..register_lanes {
      verdicts.is_ordered[start + k] = (ahead[k] | behind[k]) & wanted[start + k]
    }
  }
}

// A vector comparison gives all ones for true, so subtracting that adds 1 in a single instruction.
inline fn shift_in(bits: u32, bit: Bool) -> u32 {
  (bits <<% 1) -% if bit { u32.max_value() } else { 0 }
}

// Adds one tile's pairs to the counts of every two judges.
simd fn count_tile(verdicts: [Verdicts], edit counts: [Counts]) {
  for a, first in verdicts {
    for b, second in verdicts[..a + 1] {
      // A tile has only 8,192 pairs, so these never wrap, and a guard would cost more than the sum.
      var ordered: u32 = 0, reversed: u32 = 0
      for lane in 0..tile_width {
        by_both = first.is_ordered[lane] & second.is_ordered[lane]
        differs = first.is_ahead[lane] ^ second.is_ahead[lane]
        ordered = ordered +% u32(by_both.count_ones())
        reversed = reversed +% u32((by_both & differs).count_ones())
      }

      edit total = counts[slot(a, b)]
      total.ordered += ordered
      total.reversed += reversed
    }
  }
}
