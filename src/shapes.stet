// Which pairs a band has to count, where that isn't all of them.
import ./bands { BandBits, Bits, band_size, bit, tile_size, words }
import ./comparing { BandShape }

pub const half_tile = 256

// In a circle, each of a tile's entries takes the half of the tile that follows it.
pub spec fn is_followed_by(lane: Int, other: Int) -> Bool {
  lane < other <= lane + half_tile or other < lane - half_tile
}

// The shape of a band that has `count` entries, all later than the tile's.
pub fn later(count: Size) -> BandShape {
  claim count <= band_size
  claim every row in 0..band_size {
    every lane in 0..tile_size {
      bit(result.wanted[row], lane) == (row < count) and not bit(result.on_tie[row], lane)
    }
  }

  var wanted: BandBits = [[0; words]; band_size]
  for row in 0..count { wanted[row] = lanes_below(tile_size) }

  BandShape { wanted, on_tie: [[0; words]; band_size] }
}

// The shape of a band that begins at lane `first` of a tile with `size` entries.
pub simd fn own(first: Size, size: Size) -> BandShape {
  claim has_own_rows(result, first, size)

  var shape = BandShape { wanted: [[0; words]; band_size], on_tie: [[0; words]; band_size] }
  for lane in first..min(first + band_size, size) {
    invariant has_own_rows(shape, first, lane)

    earlier = lanes_below(lane + 1)
    followers = lanes_below(lane + 1 + half_tile)
    wrapped = lanes_below(lane - half_tile)
    var wanted: Bits = [0; words], on_tie: Bits = [0; words]
    for k in 0..words { wanted[k] = (followers[k] & ~earlier[k]) | wrapped[k] }
    for k in 0..words { on_tie[k] = ~earlier[k] }
    prove every other in 0..tile_size {
      bit(wanted, other) == is_followed_by(lane, other) and bit(on_tie, other) == (other > lane)
    }

    bands.copy_bits(wanted, edit shape.wanted[lane - first])
    bands.copy_bits(on_tie, edit shape.on_tie[lane - first])
  }

  shape
}

spec fn has_own_rows(shape: BandShape, first: Int, end: Int) -> Bool {
  every row in 0..band_size {
    every other in 0..tile_size {
      bit(shape.wanted[row], other) == (first + row < end and is_followed_by(first + row, other))
        and bit(shape.on_tie[row], other) == (first + row < end and other > first + row)
    }
  }
}

inline fn lanes_below(end: Int) -> Bits {
  claim every lane in 0..tile_size { bit(result, lane) == (lane < end) }

  var bits: Bits = [0; words]
  for k in 0..words { bits[k] = bits_below(end - 32 * k) }

  bits
}

inline fn bits_below(count: Int) -> u32 {
  claim every j in 0..32 { has_bit32(result, j) == (j < count) }

  if count >= 32 { u32.max_value() } else { (u32(1) << max(count, 0)) - 1 }
}
