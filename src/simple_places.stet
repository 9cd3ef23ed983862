// Reads a row's places with SIMD, if they're written in the usual way: a comma and up to seven
// digits for each judge, and then the end of the line. Anything else is left to the CSV reader.
part proofs/simple_places

import masks
import ./place_table { PlaceGroup, group_size, lane_of }

const block_size = 64
pub const margin = block_size + 9  // How far it may look past a line's end.

pub type SimplePlaces {
  pub readonly judge_count: Size,
  words: List<u64>,  // the eight bytes after each comma, and room for a block's worth too many
  pub readonly groups: List<PlaceGroup>,  // the places that were last read
}
  claim @groups.size == @judge_count.ceil_div(group_size)

// True if the bytes from `start` to `next_line` are a comma and a number for each judge, and then
// the end of the line, and those numbers are these places.
pub spec fn spells(
  bytes: [u8],
  start: Int,
  next_line: Int,
  judge_count: Int,
  place_of: fn(Int) -> Int,
) -> Bool {
  if not (0 <= start < next_line <= bytes.size) { return false }
  end = if next_line - start > 1 and bytes[next_line - 2] == '\r' {
    next_line - 2
  } else {
    next_line - 1
  }

  bytes[start] == ','
    and bytes[next_line - 1] == '\n'
    and commas_in(bytes, start, end) == judge_count
    and every at in start..end {
      if bytes[at] == ',' {
        place_of(commas_in(bytes, start, at)) == number_at(bytes, at + 1)
      } else {
        is_digit(bytes[at])
      }
    }
}

pub proof fn same_places(
  bytes: [u8],
  start: Int,
  next_line: Int,
  judge_count: Int,
  first: fn(Int) -> Int,
  second: fn(Int) -> Int,
) {
  require spells(bytes, start, next_line, judge_count, first),
    every judge in 0..judge_count { first(judge) == second(judge) }
  claim spells(bytes, start, next_line, judge_count, second)
}

spec fn is_digit(byte: u8) -> Bool { '0' <= byte <= '9' }

spec fn commas_in(bytes: [u8], from: Int, to: Int) -> Int {
  decreases to - from
  claim result >= 0

  if to <= from {
    0
  } else {
    commas_in(bytes, from, to - 1) + Int(bytes.get(to - 1) == ',')
  }
}

spec fn digits_at(bytes: [u8], at: Int) -> Int {
  decreases bytes.size - at
  claim 0 <= result <= max(bytes.size - at, 0)

  if 0 <= at < bytes.size and is_digit(bytes[at]) { 1 + digits_at(bytes, at + 1) } else { 0 }
}

// The number that all the digits from here on make.
spec fn number_at(bytes: [u8], at: Int) -> Int {
  opaque

  if 0 <= at <= bytes.size { value_of_digits(bytes[at..at + digits_at(bytes, at)], 10) } else { 0 }
}

pub fn SimplePlaces.new(judge_count: Size) -> SimplePlaces {
  SimplePlaces {
    judge_count,
    words: List.filled(judge_count + block_size, u64(0)),
    groups: List.filled(judge_count.ceil_div(group_size), [0; group_size]),
  }
}

// Reads the places from the comma at `start`, and returns where the next line begins.
pub inline fn SimplePlaces.read(edit self, bytes: [u8], start: Size) -> Size? {
  proved require start < bytes.size and bytes[start] == ','
  claim @judge_count == old @judge_count
  claim if result is some(next_line) {
    spells(bytes, start, next_line, @judge_count, judge => lane_of(@groups, judge))
      and every judge in 0..@judge_count { 1 <= lane_of(@groups, judge) <= i32.max_value() }
  }

  end = try collect_words(bytes, start, @judge_count, edit @words)
  last = if bytes[end] == '\r' { end + 1 } else { end }
  if bytes[last] != '\n' { return none }
  if not read_words(@words, @judge_count, edit @groups) { return none }

  prove every at in start..end {
    if bytes[at] == ',' {
      lane_of(@groups, commas_in(bytes, start, at)) == number_at(bytes, at + 1)
    }
  } by {
    commas_rise(bytes, start, at + 1, end)
    word_has_the_number(bytes, at + 1, end, lane_of(@groups, commas_in(bytes, start, at)))
  }

  last + 1
}

// Returns false if any of the judges' words doesn't begin with a place.
inline fn read_words(words: [u64], judge_count: Size, edit groups: [PlaceGroup]) -> Bool {
  proved require groups.size == judge_count.ceil_div(group_size)
  claim if result {
    every judge in 0..judge_count { is_place_in(words, judge, lane_of(groups, judge)) }
  }

  for number, edit group in groups {
    invariant every judge in 0..min(number * group_size, judge_count) {
      is_place_in(words, judge, lane_of(groups, judge))
    }

    batch = words[number * group_size..][..group_size]
    var places = [u32(0); group_size]
    for k in 0..group_size { places[k] = leading_number(batch[k]) }

    count = min(judge_count - number * group_size, group_size)
    if masks.first_set_bit(masks.bitmask_x32(k => places[k] == 0)) < count { return false }
    for k in 0..group_size {
      invariant every i in 0..min(k, count) { group[i] == places[i] }

      group[k] = if u32(k) < u32(count) { places[k] } else { 0 }
    }
  }

  true
}

// Returns where the run of digits and commas ends, if it has the right number of commas.
inline fn collect_words(bytes: [u8], start: Size, wanted: Size, edit words: [u64]) -> Size? {
  proved require start <= bytes.size
  claim if result is some(end) {
    start <= end < bytes.size
      and commas_in(bytes, start, end) == wanted
      and are_collected(words, bytes, start, end)
  }

  var at = start, count: Size = 0
  while at + margin <= bytes.size and count <= wanted {
    invariant start <= at
      and count == commas_in(bytes, start, at)
      and are_collected(words, bytes, start, at)

    block = bytes[at..][..margin]
    all_commas = masks.bitmask_x64(k => block[k] == ',')
    digits = masks.bitmask_x64(k => block[k] -% '0' < 10)
    others = ~(all_commas | digits)
    commas = before_first(all_commas, others)
    spec size = masks.first_set_bit(others)
    spec before = words

    take_words(block, commas, count, edit words)
    proof block_is_collected(before, words, bytes, start, at, size, commas)
    count += commas.count_ones()
    if others != 0 {
      return if count == wanted { at + masks.first_set_bit(others) } else { none }
    }

    at += block_size
  }

  none
}

// Returns the bits that come before the first of the stops.
inline fn before_first(bits: u64, stops: u64) -> u64 {
  claim every k in 0..64 {
    has_bit(result, k) == (has_bit(bits, k) and k < masks.first_set_bit(stops))
  }

  bits & (stops -% 1) & ~stops
}

// Puts the word after each comma in the slots from `first` on.
inline fn take_words(block: [u8], commas: u64, first: Size, edit words: [u64]) {
  claim has_words(words, old words, block, commas, first, 64)

  // Taking eight at a time makes the loop's end easier to predict. Any extra are ignored.
  var left = commas, slot = first
  spec var from = 0
  while left != 0 {
    edit batch = words[slot..][..8]
    for k in 0..8 {
      invariant is_left(left, commas, from, slot + k - first)
        and has_words(words, old words, block, commas, first, from)

      comma = masks.first_set_bit(left)
      proof next_comma(commas, from, comma)
      batch[k] = block.load_le64(comma + 1)
      left = masks.clear_first_set_bit(left)
      spec from = min(comma + 1, 64)
    }

    slot += 8
  }
}

// Returns the number that a word begins with, or 0 if it has no digits or eight of them. It must
// be followed by a comma, CR or LF, which differ from a digit in having no bit 4.
inline fn leading_number(word: u64) -> u32 {
  claim begins_with(word, result)

  digits = aligned_digits(word)
  prove every count in 0..8 {
    if has_number(word, count) { eight_digits(digits) == value_in(word, count) }
  } by {
    aligned_digits_have_the_value(word, count, digits)
  }

  join_digits(digits)
}

// With the digits at the top, zeros pad them to eight.
inline fn aligned_digits(word: u64) -> u64 {
  claim result & 0xf0f0_f0f0_f0f0_f0f0 == 0
  claim every count in 0..8 {
    if has_number(word, count) { result == at_top(word, count) }
  }

  claim if has_digits(word, 8) { result == 0 }

  stops = ~word & 0x1010_1010_1010_1010
  digit_bits = ((stops -% 1) & ~stops).count_ones() & 56
  ((word & 0x0f0f_0f0f_0f0f_0f0f) <<% 8) <<% (56 - digit_bits)
}

// Each product joins neighbors.
inline fn join_digits(digits: u64) -> u32 {
  proved require digits & 0xf0f0_f0f0_f0f0_f0f0 == 0
  claim result == eight_digits(digits) and result <= i32.max_value()

  twos = ((digits *% (10 << 8 | 1)) >> 8) & 0x00ff_00ff_00ff_00ff
  fours = ((twos *% (100 << 16 | 1)) >> 16) & 0x0000_ffff_0000_ffff
  u32((fours *% (10_000 << 32 | 1)) >> 32)
}
