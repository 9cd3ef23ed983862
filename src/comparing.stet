// Compares a band of entries with a whole tile at once, under one judge.
part proofs/comparing

import masks
import ./bands { BandBits, Bits, band_size, bit, tile_size, verdict, words }
import ./place_table { PlaceTable, group_size }
import ./settling { Spread }

// A place is compared as three digits, from the lowest: four bits, four bits, and all the rest.
// For each judge, the tile is compared with every value of each digit in advance. That gives a
// *step* for each value, which marks the entries whose digit is at least that.
const radix = 16
const middle_steps = radix + 1  // where the middle digit's steps begin
const top_steps = 2 * (radix + 1)

type Digit = u8 where it < radix

// An entry's places from one group of judges.
data Digits {
  low: [Digit; group_size] = [0; group_size],
  middle: [Digit; group_size] = [0; group_size],
  top: [u8; group_size] = [0; group_size],
}

spec fn Digits.place(self, column: Int) -> Int {
  if not (0 <= column < group_size) { return 0 }
  @low[column] + radix * @middle[column] + radix * radix * @top[column]
}

inline fn Digits.set(edit self, places: [u16; group_size]) {
  claim every k in 0..group_size { @place(k) == places[k] }

  for k in 0..group_size { @low[k] = Digit(places[k] % radix) }
  for k in 0..group_size { @middle[k] = Digit(places[k] / radix % radix) }
  for k in 0..group_size { @top[k] = u8(places[k] / (radix * radix)) }
}

// A band's places from one group of judges.
type BandPlaces { rows: [Digits; band_size] = [Digits {}; band_size] }

pub type Band {
  groups: List<BandPlaces>,
  pub readonly spreads: List<Spread>,  // by group
}
  claim @groups.size == @spreads.size

pub fn Band.new(table: PlaceTable) -> Band {
  claim result.spreads.size == table.group_count()

  Band {
    groups: List.filled(table.group_count(), BandPlaces {}),
    spreads: List.filled(table.group_count(), Spread {}),
  }
}

pub spec fn Band.place(self, row: Int, judge: Int) -> Int {
  if not (0 <= row < band_size and 0 <= judge < @groups.size * group_size) { return 0 }
  @groups[judge / group_size].rows[row].place(judge % group_size)
}

// Makes a band of the entries from `first` on. Rows past the last entry keep what they had, since
// no shape wants them.
pub simd fn Band.copy_from(edit self, table: PlaceTable, first: Size) {
  proved require table.is_narrow() and @spreads.size == table.group_count()
  claim @spreads.size == table.group_count()
  claim every row in 0..min(band_size, table.entry_count - first) {
    every judge in 0..table.judge_count { @place(row, judge) == table.at(first + row, judge) }
  }

  count = min(band_size, table.entry_count - first)
  for number, edit group in @groups {
    invariant every done in 0..number {
      every row in 0..count {
        has_places(@groups[done].rows[row], table, first + row, done)
      }
    }

    for row in 0..count {
      invariant every done in 0..row { has_places(group.rows[done], table, first + done, number) }

      group.rows[row].set(table.low_group(first + row, number))
    }
  }
}

// Makes a band of the first of these entries, and starts to fetch the next band's.
pub simd fn Band.copy_entries(edit self, table: PlaceTable, entries: [u64]) {
  require entries.size >= band_size
  proved require table.is_narrow() and @spreads.size == table.group_count()
  claim @spreads.size == table.group_count()
  claim every row in 0..band_size {
    every judge in 0..table.judge_count {
      @place(row, judge) == table.at(entries[row], judge)
        and settling.covers(@spreads, judge, @place(row, judge))
    }
  }

  for number, edit group in @groups {
    invariant every done in 0..number {
      every row in 0..band_size {
        has_places(@groups[done].rows[row], table, entries[row], done)
          and @spreads[done].includes(table, entries[row], done)
      }
    }

    var spread = Spread {}
    for row, entry in entries[..band_size] {
      places = table.low_group(Size(entry), number)
      group.rows[row].set(places)
      spread.include(places)
    }

    @spreads[number] = spread
    for entry in entries[band_size..].first_items(band_size) { table.prefetch(Size(entry), number) }
  }
}

pub type Tile {
  step_count: Size where it > top_steps,  // for each judge
  steps: List<Bits>,                      // judge after judge
  pub readonly spreads: List<Spread>,     // by group
  table: ProofOnly<PlaceTable>,
  start: Size = 0,
}

pub fn Tile.new(table: PlaceTable, last_place: u16) -> Tile {
  claim result.spreads.size == table.group_count()

  step_count = top_steps + Int(last_place) / (radix * radix) + 2
  Tile {
    step_count,
    steps: List.filled(table.judge_count * step_count, [0; words]),
    spreads: List.filled(table.group_count(), Spread {}),
    table: proof_only(table),
  }
}

// Lanes past the last entry get place 0, so that no judge has them behind anything.
pub spec fn lane_place(table: PlaceTable, start: Int, lane: Int, judge: Int) -> Int {
  if start + lane < table.entry_count { table.at(start + lane, judge) } else { 0 }
}

pub spec fn Tile.place(self, lane: Int, judge: Int) -> Int {
  lane_place(@table, @start, lane, judge)
}

pub spec fn Tile.is_ready(self, judge: Int) -> Bool {
  are_steps(steps_of(@steps, @step_count, judge), @table, @start, judge)
}

// True if the tile has the entries from `start` on.
pub spec fn Tile.holds(self, table: PlaceTable, start: Int) -> Bool {
  @spreads.size == table.group_count() and every judge in 0..table.judge_count {
    @is_ready(judge) and every lane in 0..tile_size {
      @place(lane, judge) == lane_place(table, start, lane, judge)
        and (start + lane >= table.entry_count
          or settling.covers(@spreads, judge, @place(lane, judge)))
    }
  }
}

pub fn Tile.load(edit self, table: PlaceTable, start: Size) {
  proved require table.is_narrow()
    and @spreads.size == table.group_count()
    and start < table.entry_count
  claim @holds(table, start)

  (@table, @start) = (proof_only(table), start)
  size = min(table.entry_count - start, tile_size)
  for judge in 0..table.judge_count {
    invariant every done in 0..judge {
      are_steps(steps_of(@steps, @step_count, done), table, start, done)
    }

    find_steps(table, start, size, judge, edit @steps[judge * @step_count..][..@step_count])
  }

  for number, edit spread in @spreads {
    invariant every done in 0..number {
      every entry in start..start + size { @spreads[done].includes(table, entry, done) }
    }

    spread = Spread.of(table, start, start + size, number)
  }
}

simd fn find_steps(table: PlaceTable, start: Size, size: Size, judge: Size, edit steps: [Bits]) {
  proved require table.is_narrow() and size == min(table.entry_count - start, tile_size)
  claim are_steps(steps, table, start, judge)

  var places = [u16(0); tile_size], digits = [u8(0); tile_size]
  for lane in 0..size { places[lane] = table.low_place(start + lane, judge) }

  prove every lane in 0..tile_size { places[lane] == lane_place(table, start, lane, judge) }
  for lane in 0..tile_size { digits[lane] = u8(places[lane] % radix) }
  find_digit_steps(digits, edit steps[..middle_steps])
  for lane in 0..tile_size { digits[lane] = u8(places[lane] / radix % radix) }
  find_digit_steps(digits, edit steps[middle_steps..top_steps])
  for lane in 0..tile_size { digits[lane] = u8(places[lane] / (radix * radix)) }
  find_digit_steps(digits, edit steps[top_steps..])
}

inline fn find_digit_steps(digits: [u8; tile_size], edit steps: [Bits]) {
  claim every value, step in steps {
    every lane in 0..tile_size { bit(step, lane) == (digits[lane] >= value) }
  }

  steps[0] = [u32.max_value(); words]
  for value in 1..steps.size {
    below = u8(value - 1)
    edit step = steps[value]
    for k in 0..words {
      invariant every lane in 0..32 * k { bit(step, lane) == (digits[lane] >= value) }

      step[k] = masks.bitmask_x32(lane => digits[k * 32 + lane] > below)
    }
  }
}

// Returns a judge's verdicts on every pair of a row and a lane. In a tie, the lane is ahead.
pub inline fn Tile.compare(self, band: Band, judge: Size) -> BandBits {
  proved require @is_ready(judge)
  claim every row in 0..band_size {
    every lane in 0..tile_size {
      verdict(result, row, lane) == (@place(lane, judge) > band.place(row, judge))
    }
  }

  steps = @steps[judge * @step_count..][..@step_count]
  places = band.groups[judge / group_size]
  column = judge % group_size
  var verdicts: BandBits = [[0; words]; band_size], running: Bits = [0; words]
  for row in 0..band_size {
    invariant running == if row == 0 { [0; words] } else { verdicts[row - 1] }
    invariant every done in 0..row {
      every lane in 0..tile_size {
        verdict(verdicts, done, lane) == (@place(lane, judge) > band.place(done, judge))
      }
    }

    behind = compare_row(steps, places.rows[row], column, [0; words])
    proof steps_compare(steps, @table, @start, judge, places.rows[row], column)
    if row == band_size - 1 { running = [0; words] }
    bands.flip(behind, edit running)
    bands.copy_bits(running, edit verdicts[row])
  }

  verdicts
}

// The pairs that a band has to count, and whether a tie puts the lane behind in each.
pub data BandShape { wanted: BandBits, on_tie: BandBits }

// A judge's verdict on a pair, if the shape wants it.
pub spec fn shaped_verdict(
  shape: BandShape,
  row: Int,
  lane: Int,
  lane_place: Int,
  row_place: Int,
) -> Bool {
  0 <= row < band_size
    and bit(shape.wanted[row], lane)
    and (lane_place > row_place or (lane_place == row_place and bit(shape.on_tie[row], lane)))
}

// Adds a judge's verdicts to any that are there, which must be in other lanes.
pub simd fn Tile.compare_in_shape(
  self,
  band: Band,
  judge: Size,
  shape: BandShape,
  edit verdicts: BandBits,
) {
  proved require @is_ready(judge)
  claim every row in 0..band_size {
    every lane in 0..tile_size {
      (verdict(verdicts, row, lane) != verdict(old verdicts, row, lane))
        == shaped_verdict(shape, row, lane, @place(lane, judge), band.place(row, judge))
    }
  }

  steps = @steps[judge * @step_count..][..@step_count]
  places = band.groups[judge / group_size]
  column = judge % group_size
  var running: Bits = [0; words]
  for row in 0..band_size {
    invariant every later in row..band_size { verdicts[later] == (old verdicts)[later] }
    invariant every lane in 0..tile_size {
      bit(running, lane)
        == (row > 0 and bit(verdicts[row - 1], lane) != bit((old verdicts)[row - 1], lane))
    }

    invariant every done in 0..row {
      every lane in 0..tile_size {
        (verdict(verdicts, done, lane) != verdict(old verdicts, done, lane))
          == shaped_verdict(shape, done, lane, @place(lane, judge), band.place(done, judge))
      }
    }

    var behind = compare_row(steps, places.rows[row], column, shape.on_tie[row])
    proof steps_compare(steps, @table, @start, judge, places.rows[row], column)
    bands.keep(shape.wanted[row], edit behind)
    if row == band_size - 1 { running = [0; words] }
    bands.flip(behind, edit running)
    bands.flip(running, edit verdicts[row])
  }
}

// Returns the lanes that are behind one entry.
inline fn compare_row(steps: [Bits], digits: Digits, column: Size, on_tie: Bits) -> Bits {
  require column < group_size
  claim top_steps + digits.top[column] + 1 < steps.size
  claim every lane in 0..tile_size {
    bit(result, lane) == by_steps(steps, digits, column, lane, bit(on_tie, lane))
  }

  var behind: Bits = [0; words]
  bands.copy_bits(on_tie, edit behind)
  compare_digit(steps, digits.low[column], edit behind)
  compare_digit(steps, middle_steps + Int(digits.middle[column]), edit behind)
  compare_digit(steps, top_steps + Int(digits.top[column]), edit behind)
  behind
}

// An entry is behind if this digit is greater, or if it's equal and the lower digits put it behind.
inline fn compare_digit(steps: [Bits], step: Size, edit behind: Bits) {
  require step + 1 < steps.size
  claim every lane in 0..tile_size {
    bit(behind, lane) == by_step(steps, step, lane, bit(old behind, lane))
  }

  for k in 0..words {
    behind[k] = steps[step + 1][k] | (steps[step][k] & behind[k])
  }
}
