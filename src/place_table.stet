// Every judge's place for every entry, in little more than two bytes each.
import masks
import parallel
import ./scale { Scale }
import ./tally { Place }

pub const group_size = 32  // how many judges' 16-bit places fill a vector
const low_bits = 16

// Each judge's places for the same entries, in the same order.
pub type Rankings = List<List<Place>> where every places in it { places.size == it[0].size }

// One entry's places from a group of judges. Any lanes past the last judge are 0.
pub type PlaceGroup = [u32; group_size]

pub type PlaceTable {
  pub readonly judge_count: Size,
  pub readonly entry_count: Size = 0,

  // The low bits of each place, entry after entry. Padding lets the last group be read whole.
  pub readonly low: List<u16> = List.filled(group_size, 0),

  // A list for each higher bit that any place needs. It has a word for each PlaceGroup, and that
  // has a bit for each judge.
  high: List<List<u32>> = [],
}
  claim @low.size == @entry_count * @judge_count + group_size
  claim every words in @high {
    words.size == @entry_count * @judge_count.ceil_div(group_size)
  }

pub fn PlaceTable.new(judge_count: Size) -> PlaceTable { PlaceTable { judge_count } }

pub fn PlaceTable.of(rankings: Rankings) -> PlaceTable {
  var table = PlaceTable.new(rankings.size)
  for entry in 0..(rankings.first()?.size else 0) {
    table.add_entry(rankings.map(places => places[entry]))
  }

  table
}

// Returns one judge's place for each entry.
pub fn PlaceTable.ranking(self, judge: Size) -> List<Place> {
  List.filled_by(@entry_count, entry => @place(entry, judge))
}

pub fn PlaceTable.group_count(self) -> Size { @judge_count.ceil_div(group_size) }

pub inline fn PlaceTable.place(self, entry: Size, judge: Size) -> Place {
  whole_place(@low_place(entry, judge), @high, entry * @group_count(), judge)
}

inline fn whole_place(low: u16, high: [List<u32>], first_word: Size, judge: Size) -> Place {
  var upper: u32 = 0
  for words in reverse high {
    upper = upper << 1 | (words[first_word + judge / group_size] >> (judge % group_size)) & 1
  }

  Place(upper << low_bits | u32(low))
}

// True if every place fits in 16 bits, so that `low` has all there is.
pub fn PlaceTable.is_narrow(self) -> Bool { @high.is_empty() }

pub inline fn PlaceTable.low_place(self, entry: Size, judge: Size) -> u16 {
  @low[entry * @judge_count + judge]
}

// Returns the low bits of an entry's places. Any lanes past the last judge hold other places.
pub inline fn PlaceTable.low_group(self, entry: Size, number: Size) -> [u16; group_size] {
  cells = @low[entry * @judge_count + number * group_size..][..group_size]
  var places = [u16(0); group_size]
  for k in 0..group_size { places[k] = cells[k] }
  places
}

pub inline fn PlaceTable.prefetch(self, entry: Size, number: Size) {
  start = entry * @judge_count + number * group_size
  @low.prefetch(start)
  @low.prefetch(start + group_size - 1)
}

// Returns the worst place that each judge gave.
pub simd fn PlaceTable.last_places(self) -> List<u16> {
  require @is_narrow()

  var found = List<u16>()
  for number in 0..@group_count() {
    var last = [u16(0); group_size]
    for entry in 0..@entry_count {
      places = @low_group(entry, number)
      for k in 0..group_size { last[k] = max(last[k], places[k]) }
    }

    found.extend(last)
  }

  found.truncate(@judge_count)
  found
}

// Numbers each judge's places from 1 with no gaps, which makes the table narrow. If a judge has
// more than `most_places` different ones, it returns false and changes nothing.
pub fn PlaceTable.renumber(edit self, most_places: u16) -> Bool {
  end = 1 << (low_bits + @high.size)
  scales = parallel.filled_by(@judge_count, judge => {
    Scale.of(@entry_count, end, entry => @place(entry, judge))
  })

  if scales.any(scale => scale.place_count() > most_places) { return false }
  if scales.is_empty() { return true }

  (high, group_count) = (@high.take(), @group_count())
  @low[..@entry_count * scales.size].parallel_chunks(256 * scales.size, (start, edit cells) => {
    renumber_entries(scales, high, start / scales.size * group_count, edit cells)
  })

  true
}

// This is `simd` so that it can use the popcount instruction.
simd fn renumber_entries(scales: [Scale], high: [List<u32>], first_word: Size, edit cells: [u16]) {
  for row in 0..cells.size / scales.size {
    word = first_word + row * scales.size.ceil_div(group_size)
    for judge, edit low in cells.chunk(row, scales.size) {
      low = u16(scales[judge].number_of(whole_place(low, high, word, judge)))
    }
  }
}

// Moves each entry to its destination, in place. No two may have the same one.
pub fn PlaceTable.move_entries(edit self, take destinations: List<u32>) {
  require @is_narrow(), destinations.size == @entry_count

  size = @judge_count
  for entry in 0..@entry_count {
    while Int(destinations[entry]) != entry {
      // The entries before this one are in place, so it can only belong further on.
      other = Int(destinations[entry])
      swap_places(
        edit @low[..other * size][entry * size..][..size],
        edit @low[other * size..][..size],
      )
      destinations.swap(entry, other)
    }
  }
}

fn swap_places(edit first: [u16], edit second: [u16]) {
  require first.size == second.size

  for judge in 0..first.size { swap(edit first[judge], edit second[judge]) }
}

// Returns a table of just the entries that are wanted.
pub fn PlaceTable.filter(self, is_wanted: fn(Size) -> Bool) -> PlaceTable {
  var table = PlaceTable.new(@judge_count)
  for entry in 0..@entry_count {
    if is_wanted(entry) {
      table.add_entry(List.filled_by(@judge_count, judge => @place(entry, judge)))
    }
  }

  table
}

// Makes room for this many entries in all.
pub fn PlaceTable.reserve(edit self, entry_count: Size) {
  more = max(entry_count - @entry_count, 0)
  @low.reserve_exact(more * @judge_count + 2 * group_size)
  more_words = more * @group_count()
  for edit words in @high { words.reserve_exact(more_words) }
}

pub fn PlaceTable.add_entry(edit self, places: [Place]) {
  require places.size == @judge_count

  var groups = List<PlaceGroup>.filled(@group_count(), [0; group_size])
  for judge, place in places { groups[judge / group_size][judge % group_size] = u32(place) }
  @add_groups(groups)
}

pub inline fn PlaceTable.add_groups(edit self, groups: [PlaceGroup]) {
  require groups.size == @group_count()

  @low.truncate(@entry_count * @judge_count)
  spec first_word = @entry_count * groups.size
  for number, places in groups {
    invariant every words in @high { words.size == first_word + number }

    var low = [u16(0); group_size], all_bits: u32 = 0
    for k in 0..group_size { low[k] = u16.wrap(places[k]) }
    for k in 0..group_size { all_bits |= places[k] }
    @low.extend(low)

    while all_bits.bit_width() > low_bits + @high.size {
      invariant every words in @high { words.size == first_word + number }

      @high.push(List.filled(@entry_count * groups.size + number, u32(0)))
    }

    for bit, edit words in @high {
      invariant every i, list in @high { list.size == first_word + number + Int(i < bit) }

      flag = u32(1) << (low_bits + bit)
      words.push(masks.bitmask_x32(k => places[k] & flag != 0))
    }
  }

  @entry_count += 1
  @low.extend([u16(0); group_size])
  @low.truncate(@entry_count * @judge_count + group_size)
}
