// Every judge's place for every entry, in little more than two bytes each.
part proofs/place_table

import masks
import parallel
import ./scale { Scale }
import ./tally { Place }

pub const group_size = 32  // how many judges' 16-bit places fill a vector
const low_bits = 16

// Each judge's places for the same entries, in the same order.
pub type Rankings = List<List<Place>> where every places in it { places.size == it[0].size }

// One entry's places from a group of judges. Any lanes past the last judge are 0.
pub type PlaceGroup = [u32; group_size]

pub type PlaceTable {
  pub readonly judge_count: Size,
  pub readonly entry_count: Size = 0,

  // The low bits of each place, entry after entry. Padding lets the last group be read whole.
  pub readonly low: List<u16> = List.filled(group_size, 0),

  // A list for each higher bit that any place needs. It has a word for each PlaceGroup, and that
  // has a bit for each judge.
  high: List<List<u32>> = [],
}
  claim @low.size == @entry_count * @judge_count + group_size
  claim every words in @high {
    words.size == @entry_count * @judge_count.ceil_div(group_size)
  }
  claim every entry in 0..@entry_count {
    every judge in 0..@judge_count {
      1 <= place_in(@low, @high, @judge_count, entry, judge) <= i32.max_value()
    }
  }

// The place that's stored for an entry and a judge.
pub spec fn PlaceTable.at(self, entry: Int, judge: Int) -> Int {
  place_in(@low, @high, @judge_count, entry, judge)
}

spec fn place_in(low: [u16], high: [List<u32>], judge_count: Int, entry: Int, judge: Int) -> Int {
  opaque

  word = entry * judge_count.ceil_div(group_size) + judge / group_size
  (low.get(entry * judge_count + judge) else 0) + 65_536 * upper(high, word, judge % group_size, 0)
}

// The number that a lane's higher bits make, from this one up.
spec fn upper(high: [List<u32>], word: Int, lane: Int, bit: Int) -> Int {
  decreases high.size - bit
  claim result >= 0

  if not (0 <= bit < high.size) { return 0 }
  Int(is_set(high, word, lane, bit)) + 2 * upper(high, word, lane, bit + 1)
}

spec fn is_set(high: [List<u32>], word: Int, lane: Int, bit: Int) -> Bool {
  high.get(bit) is some(words) and has_bit32(words.get(word) else 0, lane)
}

// True if the table is the earlier one with one more entry.
pub spec fn PlaceTable.extends(self, earlier: PlaceTable) -> Bool {
  @judge_count == earlier.judge_count
    and @entry_count == earlier.entry_count + 1
    and every entry in 0..earlier.entry_count {
      every judge in 0..@judge_count { @at(entry, judge) == earlier.at(entry, judge) }
    }
}

pub fn PlaceTable.new(judge_count: Size) -> PlaceTable { PlaceTable { judge_count } }

pub fn PlaceTable.of(rankings: Rankings) -> PlaceTable {
  var table = PlaceTable.new(rankings.size)
  for entry in 0..(rankings.first()?.size else 0) {
    table.add_entry(rankings.map(places => places[entry]))
  }

  table
}

// Returns one judge's place for each entry.
pub fn PlaceTable.ranking(self, judge: Size) -> List<Place> {
  claim result.size == @entry_count and every entry, place in result { place == @at(entry, judge) }

  List.filled_by(@entry_count, entry => @place(entry, judge))
}

pub fn PlaceTable.group_count(self) -> Size { @judge_count.ceil_div(group_size) }

pub inline fn PlaceTable.place(self, entry: Size, judge: Size) -> Place {
  claim result == @at(entry, judge)

  whole_place(@low_place(entry, judge), @high, entry * @group_count(), judge)
}

inline fn whole_place(low: u16, high: [List<u32>], first_word: Size, judge: Size) -> Place {
  spec word = first_word + judge / group_size
  claim result == low + 65_536 * upper(high, word, judge % group_size, 0)

  var bits: u32 = 0
  for words in reverse high {
    bits = bits << 1 | (words[first_word + judge / group_size] >> (judge % group_size)) & 1
  }

  Place(bits << low_bits | u32(low))
}

// True if every place fits in 16 bits, so that `low` has all there is.
pub fn PlaceTable.is_narrow(self) -> Bool { @high.is_empty() }

pub inline fn PlaceTable.low_place(self, entry: Size, judge: Size) -> u16 {
  claim if @is_narrow() { result == @at(entry, judge) }

  @low[entry * @judge_count + judge]
}

// Returns the low bits of an entry's places. Any lanes past the last judge hold other places.
pub inline fn PlaceTable.low_group(self, entry: Size, number: Size) -> [u16; group_size] {
  claim if @is_narrow() {
    every k in 0..group_size { result[k] == @at(entry, number * group_size + k) }
  }

  cells = @low[entry * @judge_count + number * group_size..][..group_size]
  var places = [u16(0); group_size]
  for k in 0..group_size { places[k] = cells[k] }
  places
}

pub inline fn PlaceTable.prefetch(self, entry: Size, number: Size) {
  start = entry * @judge_count + number * group_size
  @low.prefetch(start)
  @low.prefetch(start + group_size - 1)
}

// Returns the worst place that each judge gave.
pub simd fn PlaceTable.last_places(self) -> List<u16> {
  require @is_narrow()
  claim @is_within(result)

  var found = List<u16>()
  for number in 0..@group_count() {
    invariant every judge, worst in found {
      every entry in 0..@entry_count { @at(entry, judge) <= worst }
    }

    var last = [u16(0); group_size]
    for entry in 0..@entry_count {
      places = @low_group(entry, number)
      for k in 0..group_size { last[k] = max(last[k], places[k]) }
    }

    found.extend(last)
  }

  found.truncate(@judge_count)
  found
}

pub spec fn PlaceTable.is_within(self, last_places: [u16]) -> Bool {
  last_places.size == @judge_count and every judge in 0..@judge_count {
    every entry in 0..@entry_count { @at(entry, judge) <= last_places[judge] }
  }
}

// Numbers each judge's places from 1 with no gaps, which makes the table narrow. If a judge has
// more than `most_places` different ones, it returns false and changes nothing.
pub fn PlaceTable.renumber(edit self, most_places: u16) -> Bool {
  claim if result { @is_narrow() and @keeps_order(old self) } else { self == old self }

  end = 1 << (low_bits + @high.size)
  scales = parallel.filled_by(@judge_count, judge => @scale_of(judge, end))
  if scales.any(scale => scale.place_count() > most_places) { return false }
  if scales.is_empty() {
    @high.clear()
    return true
  }

  spec before = self
  renumber_all(scales, @high.take(), edit @low[..@entry_count * scales.size])
  prove every entry in 0..@entry_count {
    every judge in 0..@judge_count {
      place_in(@low, @high, @judge_count, entry, judge)
        == scales[judge].number(before.at(entry, judge))
    }
  } by {
    cell_is_renumbered(scales, before, entry, judge)
  }

  true
}

// True if each judge has the entries in the same order as before, with the same ties.
pub spec fn PlaceTable.keeps_order(self, earlier: PlaceTable) -> Bool {
  @judge_count == earlier.judge_count
    and @entry_count == earlier.entry_count
    and every judge in 0..@judge_count {
      every a in 0..@entry_count {
        every b in 0..@entry_count {
          (@at(a, judge) < @at(b, judge)) == (earlier.at(a, judge) < earlier.at(b, judge))
        }
      }
    }
}

fn PlaceTable.scale_of(self, judge: Size, end: Size) -> Scale {
  claim every entry in 0..@entry_count { result.counts(@at(entry, judge)) }

  Scale.of(@entry_count, end, entry => @place(entry, judge))
}

fn renumber_all(scales: [Scale], high: [List<u32>], edit cells: [u16]) {
  claim every i, cell in cells { cell == renumbered(scales, high, i, (old cells)[i]) }

  cells.parallel_chunks(256 * scales.size, (start, edit chunk) => {
    renumber_entries(scales, high, start, edit chunk)
  })
}

// This is `simd` so that it can use the popcount instruction.
simd fn renumber_entries(scales: [Scale], high: [List<u32>], start: Size, edit cells: [u16]) {
  require scales.size > 0, start % scales.size == 0, cells.size % scales.size == 0
  claim every i, cell in cells { cell == renumbered(scales, high, start + i, (old cells)[i]) }

  first_entry = start / scales.size
  for row in 0..cells.size / scales.size {
    renumber_entry(scales, high, first_entry + row, edit cells[row * scales.size..][..scales.size])
  }
}

inline fn renumber_entry(scales: [Scale], high: [List<u32>], entry: Size, edit cells: [u16]) {
  proved require cells.size == scales.size
  claim every i, cell in cells {
    cell == renumbered(scales, high, entry * scales.size + i, (old cells)[i])
  }

  word = entry * scales.size.ceil_div(group_size)
  for judge, edit low in cells {
    low = u16(scales[judge].number_of(whole_place(low, high, word, judge)))
  }
}

// Each entry's places from two judges.
pub spec fn PlaceTable.points(self, a: Int, b: Int) -> List<(Int, Int)> {
  range_list(0, @entry_count).map(entry => (@at(entry, a), @at(entry, b)))
}

// True if the table has the same entries as before, in any order.
pub spec fn PlaceTable.reorders(self, earlier: PlaceTable) -> Bool {
  @judge_count == earlier.judge_count
    and @entry_count == earlier.entry_count
    and every a in 0..@judge_count {
      every b in 0..@judge_count { is_permutation(@points(a, b), earlier.points(a, b)) }
    }
}

// Moves each entry to its destination, in place. No two may have the same one.
pub fn PlaceTable.move_entries(edit self, take destinations: List<u32>) {
  require @is_narrow(), destinations.size == @entry_count
  claim @is_narrow() and @reorders(old self)

  for entry in 0..@entry_count {
    while Int(destinations[entry]) != entry {
      // The entries before this one are in place, so it can only belong further on.
      other = Int(destinations[entry])
      spec before = self
      @swap_entries(entry, other)
      proof swap_reorders(self, before, old self, entry, other)
      destinations.swap(entry, other)
    }
  }
}

inline fn PlaceTable.swap_entries(edit self, first: Size, second: Size) {
  require first < second < @entry_count
  proved require @is_narrow()
  claim @is_narrow() and swaps(self, old self, first, second)

  spec before = self
  size = @judge_count
  swap_places(
    edit @low[..second * size][first * size..][..size],
    edit @low[second * size..][..size],
  )
  prove every entry in 0..@entry_count {
    every judge in 0..size {
      place_in(@low, @high, size, entry, judge) == before.at(source(entry, first, second), judge)
    }
  }
}

fn swap_places(edit first: [u16], edit second: [u16]) {
  require first.size == second.size
  claim first == old second and second == old first

  for judge in 0..first.size { swap(edit first[judge], edit second[judge]) }
}

// Returns a table of just the entries that are wanted.
pub fn PlaceTable.filter(self, is_wanted: fn(Int) -> Bool) -> PlaceTable {
  spec wanted = range_list(0, @entry_count).filter(entry => is_wanted(entry))
  claim result.has_entries_of(self, wanted)

  var table = PlaceTable.new(@judge_count)
  for entry in 0..@entry_count {
    invariant table.has_entries_of(self, range_list(0, entry).filter(done => is_wanted(done)))

    if is_wanted(entry) {
      table.add_entry(List.filled_by(@judge_count, judge => @place(entry, judge)))
    }
  }

  table
}

pub spec fn PlaceTable.has_entries_of(self, whole: PlaceTable, entries: [Int]) -> Bool {
  @judge_count == whole.judge_count
    and @entry_count == entries.size
    and every index in 0..entries.size {
      every judge in 0..@judge_count { @at(index, judge) == whole.at(entries[index], judge) }
    }
}

// Makes room for this many entries in all.
pub fn PlaceTable.reserve(edit self, entry_count: Size) {
  claim self == old self

  more = max(entry_count - @entry_count, 0)
  @low.reserve_exact(more * @judge_count + 2 * group_size)
  more_words = more * @group_count()
  for edit words in @high { words.reserve_exact(more_words) }
}

pub fn PlaceTable.add_entry(edit self, places: [Place]) {
  require places.size == @judge_count
  claim @extends(old self)
  claim every judge, place in places { @at(@entry_count - 1, judge) == place }

  var groups = List<PlaceGroup>.filled(@group_count(), [0; group_size])
  for judge, place in places { groups[judge / group_size][judge % group_size] = u32(place) }

  @add_groups(groups)
}

pub inline fn PlaceTable.add_groups(edit self, groups: [PlaceGroup]) {
  require groups.size == @group_count()
  proved require every judge in 0..@judge_count { 1 <= lane_of(groups, judge) <= i32.max_value() }
  claim @extends(old self)
  claim every judge in 0..@judge_count { @at(@entry_count - 1, judge) == lane_of(groups, judge) }

  spec before = self
  (first_cell, first_word) = (@entry_count * @judge_count, @entry_count * groups.size)
  @low.truncate(first_cell)
  for number, places in groups {
    invariant @low.size == first_cell + number * group_size
    invariant every i in 0..first_cell { @low[i] == before.low[i] }
    invariant every judge in 0..number * group_size {
      @low[first_cell + judge] == lane_of(groups, judge) % 65_536
    }

    invariant every words in @high { words.size == first_word + number }
    invariant keeps_words(@high, before.high, first_word)
    invariant every judge in 0..number * group_size {
      upper(@high, first_word + judge / group_size, judge % group_size, 0)
        == lane_of(groups, judge) / 65_536
    }

    var low = [u16(0); group_size]
    for k in 0..group_size { low[k] = u16.wrap(places[k]) }
    @low.extend(low)
    add_high_bits(places, first_word + number, edit @high)
  }

  @entry_count += 1
  @low.extend([u16(0); group_size])
  @low.truncate(@entry_count * @judge_count + group_size)
  proof earlier_entries_are_kept(before, @low, @high)
  prove every judge in 0..@judge_count {
    place_in(@low, @high, @judge_count, before.entry_count, judge) == lane_of(groups, judge)
  }
}

pub spec fn lane_of(groups: [PlaceGroup], judge: Int) -> Int {
  if judge >= 0 and groups.get(judge / group_size) is some(group) {
    group[judge % group_size]
  } else {
    0
  }
}

// Adds a word to each list, and any further lists that these places need.
inline fn add_high_bits(places: PlaceGroup, word_count: Size, edit high: List<List<u32>>) {
  proved require every words in high { words.size == word_count }
  claim every words in high { words.size == word_count + 1 }
  claim keeps_words(high, old high, word_count)
  claim every k in 0..group_size { upper(high, word_count, k, 0) == places[k] / 65_536 }

  var all_bits: u32 = 0
  for k in 0..group_size { all_bits |= places[k] }

  while all_bits.bit_width() > low_bits + high.size {
    invariant every words in high { words.size == word_count }

    high.push(List.filled(word_count, u32(0)))
  }

  for bit, edit words in high {
    invariant every i in 0..bit {
      every k in 0..group_size {
        is_set(high, word_count, k, i) == has_bit32(places[k], low_bits + i)
      }
    }

    flag = u32(1) << (low_bits + bit)
    words.push(masks.bitmask_x32(k => places[k] & flag != 0))
  }

  proof same_bits_keep_words(high, old high, word_count)
  prove every k in 0..group_size { upper(high, word_count, k, 0) == places[k] / 65_536 } by {
    bits_make_place(high, word_count, k, places[k], all_bits, 0)
  }
}
