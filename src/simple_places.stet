// Reads a row's places with SIMD, if they're written in the usual way: a comma and up to seven
// digits for each judge, and then the end of the line. Anything else is left to the CSV reader.
import masks
import ./place_table { PlaceGroup, group_size }

const block_size = 64
pub const margin = block_size + 9  // How far it may look past a line's end.

pub type SimplePlaces {
  judge_count: Size,
  words: List<u64>,  // the eight bytes after each comma, and room for a block's worth too many
  pub readonly groups: List<PlaceGroup>,  // the places that were last read
}

pub fn SimplePlaces.new(judge_count: Size) -> SimplePlaces {
  SimplePlaces {
    judge_count,
    words: List.filled(judge_count + block_size, u64(0)),
    groups: List.filled(judge_count.ceil_div(group_size), [0; group_size]),
  }
}

// Reads the places from the comma at `start`, and returns where the next line begins.
pub inline fn SimplePlaces.read(edit self, bytes: [u8], start: Size) -> Size? {
  var end = try collect_words(bytes, start, @judge_count, edit @words)
  if bytes[end] == '\r' { end += 1 }
  if bytes[end] != '\n' { return none }

  for number, edit group in @groups {
    words = @words[number * group_size..][..group_size]
    var places = [u32(0); group_size]
    for k in 0..group_size { places[k] = leading_number(words[k]) }

    count = min(@judge_count - number * group_size, group_size)
    if masks.bitmask_x32(k => places[k] == 0).trailing_zeros() < count { return none }
    for k in 0..group_size {
      group[k] = if u32(k) < u32(count) { places[k] } else { 0 }
    }
  }

  end + 1
}

// Returns where the run of digits and commas ends, if it has the right number of commas.
inline fn collect_words(bytes: [u8], start: Size, wanted: Size, edit words: [u64]) -> Size? {
  var at = start, count: Size = 0
  while at + margin <= bytes.size and count <= wanted {
    block = bytes[at..][..margin]
    all_commas = masks.bitmask_x64(k => block[k] == ',')
    others = ~(all_commas | masks.bitmask_x64(k => block[k] -% '0' < 10))
    var commas = all_commas & (others -% 1) & ~others

    // Taking eight at a time makes the loop's end easier to predict. Any extra are ignored.
    var slot = count
    count += commas.count_ones()
    while commas != 0 {
      edit batch = words[slot..][..8]
      for k in 0..8 {
        batch[k] = block.load_le64(commas.trailing_zeros() + 1)
        commas = masks.clear_first_set_bit(commas)
      }

      slot += 8
    }

    if others != 0 {
      return if count == wanted { at + others.trailing_zeros() } else { none }
    }

    at += block_size
  }

  none
}

// Returns the number that a word begins with, or 0 if it has no digits or eight of them. It must
// be followed by a comma, CR or LF, which differ from a digit in having no bit 4.
inline fn leading_number(word: u64) -> u32 {
  stops = ~word & 0x1010_1010_1010_1010
  digit_bits = ((stops -% 1) & ~stops).count_ones() & 56

  // With the digits at the top, zeros pad them to eight. Each product then joins neighbors.
  digits = ((word & 0x0f0f_0f0f_0f0f_0f0f) <<% 8) <<% (56 - digit_bits)
  twos = ((digits *% (10 << 8 | 1)) >> 8) & 0x00ff_00ff_00ff_00ff
  fours = ((twos *% (100 << 16 | 1)) >> 16) & 0x0000_ffff_0000_ffff
  u32((fours *% (10_000 << 32 | 1)) >> 32)
}
