// Why counting the falls in each word gives the number of verdicts that differ.
part of bands

// One word of a row's verdicts, read back.
spec fn verdict_word(band: BandBits, row: Int, k: Int) -> u32 {
  if not (0 <= row < band_size and 0 <= k < words) { return 0 }
  if 0 < row < band_size - 1 { band[row][k] ^ band[row - 1][k] } else { band[row][k] }
}

spec fn differing_at(first: BandBits, second: BandBits, row: Int, k: Int) -> Int {
  claim 0 <= result <= 32

  (verdict_word(first, row, k) ^ verdict_word(second, row, k)).count_ones()
}

spec fn differing_in_word(first: BandBits, second: BandBits, rows: Int, k: Int) -> Int {
  claim 0 <= result <= 32 * max(rows, 0)

  range_list(0, rows).sum(row => differing_at(first, second, row, k))
}

// The state of word k's count, once it has taken in `row`.
spec fn is_counted_to(
  first: BandBits,
  second: BandBits,
  row: Int,
  k: Int,
  is_odd: u32,
  falls: u32,
) -> Bool {
  0 <= row < band_size - 1
    and 0 <= k < words
    and is_odd == first[row][k] ^ second[row][k]
    and 2 * falls + is_odd.count_ones() == differing_in_word(first, second, row + 1, k)
}

proof fn changes_are_rises_and_falls(before: u32, middle: u32, after: u32) {
  claim (before ^ middle).count_ones() + (middle ^ after).count_ones() + before.count_ones()
    == 2 * ((before & ~middle) | (middle & ~after)).count_ones() + after.count_ones()
}

proof fn two_more_rows(
  first: BandBits,
  second: BandBits,
  row: Int,
  k: Int,
  is_odd: u32,
  falls: u32,
) {
  require is_counted_to(first, second, row - 1, k, is_odd, falls), row + 2 < band_size

  spec middle = first[row][k] ^ second[row][k]
  spec after = first[row + 1][k] ^ second[row + 1][k]
  spec more = ((is_odd & ~middle) | (middle & ~after)).count_ones()
  claim is_counted_to(first, second, row + 1, k, after, falls +% u32(more))

  changes_are_rises_and_falls(is_odd, middle, after)
  prove verdict_word(first, row, k) ^ verdict_word(second, row, k) == is_odd ^ middle
  prove verdict_word(first, row + 1, k) ^ verdict_word(second, row + 1, k) == middle ^ after
  prove differing_in_word(first, second, row + 1, k)
    == differing_in_word(first, second, row, k) + differing_at(first, second, row, k)
  prove differing_in_word(first, second, row + 2, k)
    == differing_in_word(first, second, row + 1, k) + differing_at(first, second, row + 1, k)
}

proof fn last_row(first: BandBits, second: BandBits, k: Int, is_odd: u32, falls: u32) {
  require is_counted_to(first, second, band_size - 2, k, is_odd, falls)
  claim differing_in_word(first, second, band_size, k)
    == 2 * falls
      + is_odd.count_ones()
      + (first[band_size - 1][k] ^ second[band_size - 1][k]).count_ones()
}

proof fn ones_are_set_bits(word: u32) {
  claim word.count_ones() == range_list(0, 32).sum(j => Int(has_bit32(word, j)))
}

proof fn word_has_its_lanes(first: BandBits, second: BandBits, row: Int, k: Int) {
  require 0 <= row < band_size, 0 <= k < words
  claim differing_at(first, second, row, k) == range_list(32 * k, 32 * k + 32)
    .sum(lane => Int(verdict(first, row, lane) != verdict(second, row, lane)))

  word = verdict_word(first, row, k) ^ verdict_word(second, row, k)
  ones_are_set_bits(word)
  prove every j in 0..32 {
    has_bit32(word, j) == (verdict(first, row, 32 * k + j) != verdict(second, row, 32 * k + j))
  }
}

proof fn row_has_its_lanes(first: BandBits, second: BandBits, row: Int, end: Int) {
  require 0 <= row < band_size, 0 <= end <= words
  claim range_list(0, end).sum(k => differing_at(first, second, row, k))
    == range_list(0, 32 * end)
      .sum(lane => Int(verdict(first, row, lane) != verdict(second, row, lane)))

  if end > 0 {
    row_has_its_lanes(first, second, row, end - 1)
    word_has_its_lanes(first, second, row, end - 1)
  }
}

proof fn words_add_up(first: BandBits, second: BandBits) {
  claim range_list(0, words).sum(k => differing_in_word(first, second, band_size, k))
    == differing(first, second)

  prove every row in 0..band_size {
    differing_in_row(first, second, row)
      == range_list(0, words).sum(k => differing_at(first, second, row, k))
  } by {
    row_has_its_lanes(first, second, row, words)
  }

  sum_by_rows_or_columns(
    range_list(0, band_size),
    range_list(0, words),
    (row, k) => differing_at(first, second, row, k),
    row => differing_in_row(first, second, row),
    k => differing_in_word(first, second, band_size, k),
  )
}
