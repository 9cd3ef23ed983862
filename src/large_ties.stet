// Counts the pairs between the runs of a large tie, by how many entries have each place.
part proofs/large_ties

import ./place_table { group_size }
import ./tie_counts { Kind, TieCounts, of_kind }

pub const longest_run = 256  // entries, which stay in the first cache
const few_places = 64  // Up to this many, a pass for each place is quicker than a lane at a time.

// An entry's places from one group of judges.
pub type Row = [u16; group_size]

pub spec fn lane(row: Row, k: Int) -> Int { row.get(k) else 0 }

// How many pairs of an earlier row and a later one are of this kind, in one lane.
pub spec fn across(earlier: [Row], later: [Row], k: Int, kind: Kind) -> Int {
  later.sum(second => earlier.sum(first => of_kind(kind, lane(first, k), lane(second, k))))
}

// How many of a large tie's entries have each place, with a lane for each judge.
pub type Passed {
  earlier: List<[u32; group_size]> = [],  // in the runs so far
  in_run: List<Row> = [],                 // This is all zeros between runs.
  pub readonly rows: ProofOnly<List<Row>> = proof_only([]),
}
  claim @in_run.size == @earlier.size and every counts in @in_run { is_zero(counts) }
  claim every place, counts in @earlier {
    every k in 0..group_size { counts[k] == in_places(@rows, k, place, place + 1) }
  }

pub fn Passed.new() -> Passed { Passed {} }

// True if there's a count for each place that these rows have in one lane.
pub spec fn Passed.has_room(self, rows: [Row], k: Int) -> Bool {
  every row in rows { lane(row, k) < @place_count() }
}

pub spec fn Passed.place_count(self) -> Int { @earlier.size }

pub fn Passed.clear(edit self, last_place: u16) {
  claim @rows.size == 0 and @place_count() > last_place

  size = max(Int(last_place) + 1, @in_run.size)
  @earlier.clear()
  @earlier.grow_to(size, [0; group_size])
  @in_run.grow_to(size, [0; group_size])
  @rows = proof_only([])
}

// Counts the run's pairs with the earlier entries, and then adds it to them.
pub simd fn Passed.add_run(edit self, run: [Row], number: Size, edit sums: TieCounts) {
  require run.size <= longest_run
  proved require @rows.size + run.size <= u32.max_value()
    and sums.tied.size == sums.later_ahead.size
  proved require every other in 0..sums.tied.size {
    if other / group_size == number {
      @has_room(@rows, other % group_size) and @has_room(run, other % group_size)
    }
  }

  claim @rows == old @rows + run and @place_count() == (old self).place_count()
  claim sums.gain(
    old sums,
    number,
    (other, kind) => across(old @rows, run, other % group_size, kind),
  )

  count_by_place(run, edit @in_run)
  spec size = @earlier.size
  var behind = [u32(0); group_size]
  var tied = [u64(0); group_size], later_ahead = [u64(0); group_size]
  for place in reverse 0..@earlier.size {
    invariant every p in 0..place {
      @earlier[p] == (old @earlier)[p] and has_counts(@in_run[p], run, p)
    }

    invariant every k in 0..group_size {
      behind[k] == in_places(old @rows, k, place, size)
        and tied[k] == from_place(old @rows, run, k, :tied, place, size)
        and later_ahead[k] == from_place(old @rows, run, k, :later_ahead, place, size)
    }

    prove every k in 0..group_size { takes_in_place(old @rows, run, k, place, size) } by {
      one_more_place(old @rows, run, k, place, size)
    }

    add_products(@in_run[place], @earlier[place], edit tied)
    add_products(@in_run[place], behind, edit later_ahead)
    add_lanes(@earlier[place], edit behind)
    add_lanes(widened(@in_run[place]), edit @earlier[place])
    @in_run[place] = [0; group_size]
  }

  prove every other in 0..sums.tied.size {
    every kind: Kind {
      if other / group_size == number {
        from_place(old @rows, run, other % group_size, kind, 0, size)
          == across(old @rows, run, other % group_size, kind)
      }
    }
  } by {
    all_places_are_across(old @rows, run, other % group_size, kind, size)
  }

  @rows = proof_only(@rows + run)
  tie_counts.add_to_group(number, k => Size(tied[k]), edit sums.tied)
  tie_counts.add_to_group(number, k => Size(later_ahead[k]), edit sums.later_ahead)
}

inline fn add_products(first: Row, second: [u32; group_size], edit sums: [u64; group_size]) {
  proved require every k in 0..group_size { sums[k] + first[k] * second[k] <= u64.max_value() }
  claim every k in 0..group_size { sums[k] == (old sums)[k] + first[k] * second[k] }

  for k in 0..group_size { sums[k] = sums[k] +% u64(first[k]) * u64(second[k]) }
}

inline fn add_lanes(counts: [u32; group_size], edit sums: [u32; group_size]) {
  proved require every k in 0..group_size { sums[k] + counts[k] <= u32.max_value() }
  claim every k in 0..group_size { sums[k] == (old sums)[k] + counts[k] }

  for k in 0..group_size { sums[k] = sums[k] +% counts[k] }
}

inline fn widened(counts: Row) -> [u32; group_size] {
  claim every k in 0..group_size { result[k] == counts[k] }

  var wide = [u32(0); group_size]
  for k in 0..group_size { wide[k] = counts[k] }
  wide
}

inline fn count_by_place(run: [Row], edit counts: [Row]) {
  proved require run.size <= longest_run and every at_place in counts { is_zero(at_place) }
  claim every place, at_place in counts { has_counts(at_place, run, place) }

  if counts.size <= few_places {
    for place, edit at_place in counts {
      var count = [u16(0); group_size]
      for index, places in run {
        invariant has_counts(count, run[..index], place)

        for k in 0..group_size { count[k] = count[k] +% u16(places[k] == u16(place)) }
      }

      at_place = count
    }
  } else {
    for index, places in run {
      for k in 0..group_size {
        invariant every place, at_place in counts {
          every i in 0..group_size {
            at_place[i]
              == in_places(run[..index], i, place, place + 1) + Int(i < k and places[i] == place)
          }
        }

        counts[Int(places[k])][k] += 1
      }
    }
  }
}
