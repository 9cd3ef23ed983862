// Why a table gives back the places that were put in it.
part of place_table

spec fn keeps_bits(high: [List<u32>], earlier: [List<u32>], word_count: Int) -> Bool {
  high.size >= earlier.size and every word in 0..word_count {
    every lane in 0..group_size {
      every bit in 0..high.size {
        is_set(high, word, lane, bit) == is_set(earlier, word, lane, bit)
      }
    }
  }
}

spec fn keeps_words(high: [List<u32>], earlier: [List<u32>], word_count: Int) -> Bool {
  every word in 0..word_count {
    every lane in 0..group_size { upper(high, word, lane, 0) == upper(earlier, word, lane, 0) }
  }
}

proof fn same_bits_keep_words(high: [List<u32>], earlier: [List<u32>], word_count: Int) {
  require keeps_bits(high, earlier, word_count)
  claim keeps_words(high, earlier, word_count)
}

spec fn above(place: u32, bit: Int) -> Int {
  if 0 <= bit < 32 { place >> bit } else { 0 }
}

proof fn one_bit_more(place: u32, bit: Int) {
  require bit >= 0
  claim above(place, bit) == Int(has_bit32(place, bit)) + 2 * above(place, bit + 1)
}

proof fn bits_make_place(
  high: [List<u32>],
  word: Int,
  lane: Int,
  place: u32,
  all_bits: u32,
  bit: Int,
) {
  require 0 <= bit <= high.size, place <= all_bits, all_bits.bit_width() <= low_bits + high.size
  require every i in 0..high.size {
    is_set(high, word, lane, i) == has_bit32(place, low_bits + i)
  }

  decreases high.size - bit
  claim upper(high, word, lane, bit) == above(place, low_bits + bit)

  if bit < high.size {
    bits_make_place(high, word, lane, place, all_bits, bit + 1)
    one_bit_more(place, low_bits + bit)
  }
}

proof fn earlier_entries_are_kept(before: PlaceTable, low: [u16], high: [List<u32>]) {
  require low.size >= before.entry_count * before.judge_count
  require every i in 0..before.entry_count * before.judge_count { low[i] == before.low.get(i) }
  require keeps_words(
    high,
    before.high,
    before.entry_count * before.judge_count.ceil_div(group_size),
  )
  claim every entry in 0..before.entry_count {
    every judge in 0..before.judge_count {
      place_in(low, high, before.judge_count, entry, judge) == before.at(entry, judge)
    }
  }
}

// What the cell at this index becomes, if it held `low`.
spec fn renumbered(scales: [Scale], high: [List<u32>], index: Int, low: u16) -> Int {
  if scales.size == 0 or index < 0 { return 0 }
  (entry, judge) = (index / scales.size, index % scales.size)
  word = entry * scales.size.ceil_div(group_size) + judge / group_size
  scales[judge].number(low + 65_536 * upper(high, word, judge % group_size, 0))
}

proof fn cell_is_renumbered(scales: [Scale], table: PlaceTable, entry: Int, judge: Int) {
  require scales.size == table.judge_count, 0 <= entry < table.entry_count, 0 <= judge < scales.size

  spec index = entry * scales.size + judge
  claim 0 <= index < table.entry_count * scales.size
  claim renumbered(scales, table.high, index, table.low[index])
    == scales[judge].number(table.at(entry, judge))
}

// Where an entry was before two were swapped.
spec fn source(entry: Int, first: Int, second: Int) -> Int {
  if entry == first { second } else if entry == second { first } else { entry }
}

spec fn swaps(table: PlaceTable, earlier: PlaceTable, first: Int, second: Int) -> Bool {
  table.judge_count == earlier.judge_count
    and table.entry_count == earlier.entry_count
    and 0 <= first < second < table.entry_count
    and every entry in 0..table.entry_count {
      every judge in 0..table.judge_count {
        table.at(entry, judge) == earlier.at(source(entry, first, second), judge)
      }
    }
}

proof fn swap_reorders(
  table: PlaceTable,
  before: PlaceTable,
  start: PlaceTable,
  first: Int,
  second: Int,
) {
  require swaps(table, before, first, second), before.reorders(start)
  claim table.reorders(start)

  prove every a in 0..table.judge_count {
    every b in 0..table.judge_count { is_permutation(table.points(a, b), start.points(a, b)) }
  } by {
    prove table.points(a, b) == before.points(a, b).swapped(first, second)
  }
}
