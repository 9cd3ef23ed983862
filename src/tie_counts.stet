// What each judge made of the pairs of entries that one judge tied.
import masks
import ./pair_sums { pair_sum }
import ./place_table { PlaceTable, group_size }

pub type Kind = tied | later_ahead

// 1 if a judge's places for a pair are of this kind, and otherwise 0.
pub spec fn of_kind(kind: Kind, earlier: Int, later: Int) -> Int {
  match kind {
    :tied => Int(earlier == later)
    :later_ahead => Int(later < earlier)
  }
}

pub spec fn seen_by(table: PlaceTable, other: Int, kind: Kind, earlier: Int, later: Int) -> Int {
  of_kind(kind, table.at(earlier, other), table.at(later, other))
}

pub spec fn if_tied(
  table: PlaceTable,
  judge: Int,
  other: Int,
  kind: Kind,
  earlier: Int,
  later: Int,
) -> Int {
  if table.at(earlier, judge) == table.at(later, judge) {
    seen_by(table, other, kind, earlier, later)
  } else {
    0
  }
}

// How many of the pairs that `judge` tied are of this kind to the other judge.
pub spec fn in_ties(table: PlaceTable, judge: Int, other: Int, kind: Kind) -> Int {
  opaque

  pair_sum(
    0,
    table.entry_count,
    (earlier, later) => if_tied(table, judge, other, kind, earlier, later),
  )
}

pub data TieCounts { tied: List<Size>, later_ahead: List<Size> }

pub spec fn TieCounts.count(self, other: Int, kind: Kind) -> Int {
  match kind {
    :tied => @tied.get(other) else 0
    :later_ahead => @later_ahead.get(other) else 0
  }
}

// True if there's a count of each kind for each judge, and it's as expected.
pub spec fn TieCounts.are(self, judge_count: Int, expected: fn(Int, Kind) -> Int) -> Bool {
  @tied.size == judge_count and @later_ahead.size == judge_count and every other in 0..judge_count {
    every kind: Kind { @count(other, kind) == expected(other, kind) }
  }
}

pub spec fn TieCounts.are_for(self, table: PlaceTable, judge: Int) -> Bool {
  @are(table.judge_count, (other, kind) => in_ties(table, judge, other, kind))
}

// True if one group of judges has this much more than earlier, and the rest have the same.
pub spec fn TieCounts.gain(
  self,
  earlier: TieCounts,
  number: Int,
  more: fn(Int, Kind) -> Int,
) -> Bool {
  @are(earlier.tied.size, (other, kind) => {
    earlier.count(other, kind) + if other / group_size == number { more(other, kind) } else { 0 }
  })
}

pub fn TieCounts.new(table: PlaceTable) -> TieCounts {
  claim result.are(table.judge_count, (_, _) => 0)

  TieCounts {
    tied: List.filled(table.judge_count, 0),
    later_ahead: List.filled(table.judge_count, 0),
  }
}

pub inline fn TieCounts.add(edit self, number: Size, counts: SmallCounts) {
  proved require @tied.size == @later_ahead.size
  claim @gain(old self, number, (other, kind) => counts.count(other % group_size, kind))

  add_to_group(number, k => counts.tied[k], edit @tied)
  add_to_group(number, k => counts.later_ahead[k], edit @later_ahead)
}

pub inline fn add_to_group(number: Size, count: fn(masks.Lane32) -> Size, edit sums: [Size]) {
  claim every other, sum in sums {
    sum
      == (old sums)[other]
        + if other / group_size == number { count(other % group_size) } else { 0 }
  }

  first = number * group_size
  for k in 0..min(sums.size - first, group_size) { sums[first + k] += count(k) }
}

// A group of judges' counts. They have to be moved to a TieCounts before they could wrap.
pub data SmallCounts {
  tied: [u16; group_size] = [0; group_size],
  later_ahead: [u16; group_size] = [0; group_size],
}

pub spec fn SmallCounts.count(self, k: Int, kind: Kind) -> Int {
  match kind {
    :tied => @tied.get(k) else 0
    :later_ahead => @later_ahead.get(k) else 0
  }
}

pub spec fn SmallCounts.are_at_most(self, limit: Int) -> Bool {
  every k in 0..group_size { @tied[k] <= limit and @later_ahead[k] <= limit }
}

pub inline fn SmallCounts.add(edit self, earlier: [u16; group_size], later: [u16; group_size]) {
  proved require @are_at_most(u16.max_value() - 1)
  claim every k in 0..group_size {
    @tied[k] == (old @tied)[k] + of_kind(:tied, earlier[k], later[k])
      and @later_ahead[k] == (old @later_ahead)[k] + of_kind(:later_ahead, earlier[k], later[k])
  }

  for k in 0..group_size { @tied[k] = @tied[k] +% u16(earlier[k] == later[k]) }
  for k in 0..group_size {
    @later_ahead[k] = @later_ahead[k] +% u16(later[k] < earlier[k])
  }
}
