// A judge's verdicts on a band of entries, with one bit for each, and how many of them differ from
// another judge's.
part proofs/bands

pub const tile_size = 512  // lanes, which are the bits of a vector
pub const band_size = 16   // rows
pub const words = 16       // in a vector
pub const band_pairs = band_size * tile_size

pub type Bits = [u32; words]

// A row of lanes for each entry of a band. In a judge's verdicts, a bit is set if the lane's entry
// is behind the row's, and each row but the last is then xored with all those above it.
pub type BandBits = [Bits; band_size]

pub spec fn bit(bits: Bits, lane: Int) -> Bool {
  0 <= lane < tile_size and has_bit32(bits[lane / 32], lane % 32)
}

pub inline fn copy_bits(bits: Bits, edit target: Bits) {
  claim target == bits

  for k in 0..words { target[k] = bits[k] }
}

pub inline fn copy_band(band: BandBits, edit target: BandBits) {
  claim target == band

  for row in 0..band_size { copy_bits(band[row], edit target[row]) }
}

pub inline fn flip(lanes: Bits, edit bits: Bits) {
  claim every lane in 0..tile_size { bit(bits, lane) == (bit(old bits, lane) != bit(lanes, lane)) }

  for k in 0..words { bits[k] ^= lanes[k] }
}

pub inline fn keep(lanes: Bits, edit bits: Bits) {
  claim every lane in 0..tile_size {
    bit(bits, lane) == (bit(old bits, lane) and bit(lanes, lane))
  }

  for k in 0..words { bits[k] &= lanes[k] }
}

// Reads one verdict back.
pub spec fn verdict(band: BandBits, row: Int, lane: Int) -> Bool {
  0 <= row < band_size
    and bit(band[row], lane) != (0 < row < band_size - 1 and bit(band[row - 1], lane))
}

pub spec fn differing_in_row(first: BandBits, second: BandBits, row: Int) -> Int {
  claim 0 <= result <= tile_size

  range_list(0, tile_size).sum(lane => Int(verdict(first, row, lane) != verdict(second, row, lane)))
}

// How many of two judges' verdicts differ.
pub spec fn differing(first: BandBits, second: BandBits) -> Int {
  opaque

  claim 0 <= result <= band_pairs

  range_list(0, band_size).sum(row => differing_in_row(first, second, row))
}

// What a count comes to, if it's kept in a part for each word.
pub spec fn total(parts: Bits) -> Int { range_list(0, words).sum(k => Int(parts.get(k) else 0)) }

pub inline fn sum_of(parts: Bits) -> u32 {
  proved require total(parts) <= u32.max_value()
  claim result == total(parts)

  var sum: u32 = 0
  for k in 0..words { sum = sum +% parts[k] }
  sum
}

pub inline fn add_differences(first: BandBits, second: BandBits, edit sum: Bits) {
  proved require total(sum) + band_pairs <= u32.max_value()
  claim total(sum) == total(old sum) + differing(first, second)

  found = differences(first, second)
  for k in 0..words { sum[k] = sum[k] +% found[k] }
}

// Counts the verdicts that differ, in a part for each word.
//
// The xor of two judges' stored rows says whether a lane has had an odd number of differences so
// far. That falls from 1 to 0 at every second one, and at most once in two rows. So counting the
// falls takes half as many popcounts as counting the differences would.
pub inline fn differences(first: BandBits, second: BandBits) -> Bits {
  claim total(result) == differing(first, second)

  var is_odd: Bits = [0; words], count: Bits = [0; words]
  for k in 0..words { is_odd[k] = first[0][k] ^ second[0][k] }

  for pair in 0..band_size / 2 - 1 {
    // Each pass takes two more rows into every word's count.
    invariant every k in 0..words {
      is_counted_to(first, second, 2 * pair, k, is_odd[k], count[k])
    }

    row = 2 * pair + 1
    for k in 0..words {
      invariant every i in 0..words {
        is_counted_to(first, second, if i < k { row + 1 } else { row - 1 }, i, is_odd[i], count[i])
      }

      middle = first[row][k] ^ second[row][k]
      after = first[row + 1][k] ^ second[row + 1][k]
      falls = (is_odd[k] & ~middle) | (middle & ~after)
      proof two_more_rows(first, second, row, k, is_odd[k], count[k])
      count[k] = count[k] +% u32(falls.count_ones())
      is_odd[k] = after
    }
  }

  for k in 0..words {
    invariant every i in 0..k { count[i] == differing_in_word(first, second, band_size, i) }

    last = first[band_size - 1][k] ^ second[band_size - 1][k]
    proof last_row(first, second, k, is_odd[k], count[k])
    count[k] = count[k] +% count[k] +% u32(is_odd[k].count_ones()) +% u32(last.count_ones())
  }

  proof words_add_up(first, second)
  count
}
