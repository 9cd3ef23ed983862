// Why the words after the commas give the numbers that are written there.
part of simple_places

spec fn byte_in(word: u64, index: Int) -> u8 {
  if 0 <= index < 8 { u8.wrap(word >> (8 * index)) } else { 0 }
}

spec fn has_digits(word: u64, count: Int) -> Bool {
  every i in 0..8 { i >= count or is_digit(byte_in(word, i)) }
}

spec fn is_stop(byte: u8) -> Bool { byte == ',' or byte == '\r' or byte == '\n' }

spec fn has_number(word: u64, count: Int) -> Bool {
  has_digits(word, count) and is_stop(byte_in(word, count))
}

spec fn value_in(word: u64, count: Int) -> Int {
  if count <= 0 {
    0
  } else {
    10 * value_in(word, count - 1) + byte_in(word, count - 1) - '0'
  }
}

spec fn begins_with(word: u64, number: Int) -> Bool {
  opaque

  number <= i32.max_value() and (number == 0 or not has_digits(word, 8)) and every count in 0..8 {
    if has_number(word, count) { number == value_in(word, count) }
  }
}

spec fn is_place_in(words: [u64], judge: Int, place: Int) -> Bool {
  1 <= place <= i32.max_value() and words.get(judge) is some(word) and begins_with(word, place)
}

spec fn at_top(word: u64, count: Int) -> u64 {
  if 0 < count < 8 { (word & 0x0f0f_0f0f_0f0f_0f0f) <<% (64 - 8 * count) } else { 0 }
}

spec fn eight_digits(digits: u64) -> Int {
  10_000_000 * byte_in(digits, 0)
    + 1_000_000 * byte_in(digits, 1)
    + 100_000 * byte_in(digits, 2)
    + 10_000 * byte_in(digits, 3)
    + 1000 * byte_in(digits, 4)
    + 100 * byte_in(digits, 5)
    + 10 * byte_in(digits, 6)
    + byte_in(digits, 7)
}

proof fn aligned_digits_have_the_value(word: u64, count: Int, digits: u64) {
  require 0 <= count < 8, has_digits(word, count), digits == at_top(word, count)
  claim eight_digits(digits) == value_in(word, count)

  prove every index in 0..8 {
    byte_in(digits, index)
      == if index < 8 - count { 0 } else { byte_in(word, index - 8 + count) - '0' }
  }

  prove eight_digits(digits) == value_in(word, count) by { unfold value_in(word, count) 8 }
}

spec fn word_at(bytes: [u8], at: Int) -> u64 {
  opaque

  if 0 <= at <= bytes.size - 8 { bytes.load_le64(at) } else { 0 }
}

proof fn word_has_the_bytes(bytes: [u8], at: Int) {
  require 0 <= at <= bytes.size - 8
  claim every i in 0..8 { byte_in(word_at(bytes, at), i) == bytes[at + i] }
}

proof fn digits_are_counted(bytes: [u8], at: Int) {
  require at >= 0
  decreases bytes.size - at

  spec end = at + digits_at(bytes, at)
  claim every i in at..end { is_digit(bytes[i]) }
  claim end >= bytes.size or not is_digit(bytes[end])

  if at < bytes.size { digits_are_counted(bytes, at + 1) }
}

proof fn same_digits_same_value(bytes: [u8], at: Int, word: u64, count: Int) {
  require 0 <= at, 0 <= count <= bytes.size - at
  require every i in 0..count {
    byte_in(word, i) == bytes[at + i] and is_digit(bytes[at + i])
  }

  claim value_in(word, count) == value_of_digits(bytes[at..at + count], 10)

  if count > 0 { same_digits_same_value(bytes, at, word, count - 1) }
}

proof fn word_has_the_number(bytes: [u8], at: Int, end: Int, place: Int) {
  require 0 <= at <= end < bytes.size, at + 8 <= bytes.size, is_stop(bytes[end])
  require every i in at..end { bytes[i] == ',' or is_digit(bytes[i]) }
  require place >= 1, begins_with(word_at(bytes, at), place)
  claim place == number_at(bytes, at)

  (word, count) = (word_at(bytes, at), digits_at(bytes, at))
  word_has_the_bytes(bytes, at)
  digits_are_counted(bytes, at)
  same_digits_same_value(bytes, at, word, count)
}

proof fn commas_rise(bytes: [u8], start: Int, from: Int, to: Int) {
  require from <= to
  decreases to - from
  claim commas_in(bytes, start, from) <= commas_in(bytes, start, to)

  if from < to { commas_rise(bytes, start, from, to - 1) }
}

// True if the bytes are all digits and commas, and the word after each comma is in its slot.
spec fn are_collected(words: [u64], bytes: [u8], start: Int, end: Int) -> Bool {
  0 <= start and end <= bytes.size and every at in start..end {
    if bytes[at] == ',' {
      at + 9 <= bytes.size and words.get(commas_in(bytes, start, at)) == word_at(bytes, at + 1)
    } else {
      is_digit(bytes[at])
    }
  }
}

spec fn ones_below(mask: u64, end: Int) -> Int {
  claim result >= 0

  if end <= 0 { 0 } else { ones_below(mask, end - 1) + Int(has_bit(mask, end - 1)) }
}

// True if `left` has the commas from `from` on, and `taken` slots are past those before it.
spec fn is_left(left: u64, commas: u64, from: Int, taken: Int) -> Bool {
  0 <= from <= 64
    and (taken == ones_below(commas, from) or (from == 64 and taken > ones_below(commas, from)))
    and every k in 0..64 { has_bit(left, k) == (k >= from and has_bit(commas, k)) }
}

spec fn has_words(
  words: [u64],
  earlier: [u64],
  block: [u8],
  commas: u64,
  first: Int,
  end: Int,
) -> Bool {
  (every slot in 0..first { words.get(slot) == earlier.get(slot) }) and every k in 0..end {
    if has_bit(commas, k) {
      words.get(first + ones_below(commas, k)) == word_at(block, k + 1)
    }
  }
}

proof fn ones_rise(mask: u64, from: Int, to: Int) {
  require from <= to
  decreases to - from
  claim ones_below(mask, from) <= ones_below(mask, to)
  claim if every k in from..to { not has_bit(mask, k) } {
    ones_below(mask, from) == ones_below(mask, to)
  }

  if from < to { ones_rise(mask, from, to - 1) }
}

proof fn next_comma(commas: u64, from: Int, comma: Int) {
  require 0 <= from <= comma, every k in from..comma { not has_bit(commas, k) }
  claim ones_below(commas, comma) == ones_below(commas, from)
  claim every k in 0..from {
    if has_bit(commas, k) { ones_below(commas, k) < ones_below(commas, from) }
  }
}

proof fn all_ones_are_counted(mask: u64) { claim mask.count_ones() == ones_below(mask, 64) }

proof fn block_is_collected(
  before: [u64],
  words: [u64],
  bytes: [u8],
  start: Int,
  at: Int,
  size: Int,
  commas: u64,
) {
  require 0 <= start <= at, at + margin <= bytes.size, 0 <= size <= block_size
  require every k in 0..64 { has_bit(commas, k) == (k < size and bytes[at + k] == ',') }
  require every k in 0..size { bytes[at + k] == ',' or is_digit(bytes[at + k]) }

  spec first = commas_in(bytes, start, at)

  require are_collected(before, bytes, start, at),
    has_words(words, before, bytes[at..][..margin], commas, first, 64)

  claim are_collected(words, bytes, start, at + size)
  claim commas_in(bytes, start, at + size) == first + commas.count_ones()

  all_ones_are_counted(commas)
  ones_rise(commas, size, 64)
  prove every k in 0..size + 1 {
    commas_in(bytes, start, at + k) == first + ones_below(commas, k)
  }

  prove every i in start..at {
    if bytes[i] == ',' { commas_in(bytes, start, i) < first }
  } by {
    commas_rise(bytes, start, i + 1, at)
  }

  prove every i in at..at + size {
    if bytes[i] == ',' {
      words.get(commas_in(bytes, start, i)) == word_at(bytes, i + 1)
    } else {
      is_digit(bytes[i])
    }
  } by {
    prove has_bit(commas, i - at) == (bytes[i] == ',')
    prove word_at(bytes[at..][..margin], i - at + 1) == word_at(bytes, i + 1)
  }
}
