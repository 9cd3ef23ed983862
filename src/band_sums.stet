// Adds up, for each two judges, the verdicts on which they differed.
//
// A guard on each sum would cost more than the count. So the sums are kept in vector lanes, and
// moved to the totals before they could wrap.
import ./bands { BandBits, Bits, band_pairs, differing, total, words }

const most_additions = 60_000

// Where two judges' count is kept.
pub fn slot(high: Size, low: Size) -> Size {
  require low <= high
  claim result == slot_of(high, low)

  high * (high - 1) / 2 + low
}

pub spec fn slot_of(high: Int, low: Int) -> Int { first_slot(high) + low }

spec fn first_slot(high: Int) -> Int {
  claim if high >= 0 { 2 * result == high * (high - 1) }
  claim result >= 0

  if high <= 0 { 0 } else { first_slot(high - 1) + high - 1 }
}

pub proof fn slots_are_apart(judge: Int) {
  claim every a in 0..judge { slot_of(a, a) <= slot_of(judge, 0) }
}

pub type BandSums {
  pub readonly judge_count: Size,
  lanes: List<Bits>,    // by slot, in a part for each word
  settled: List<u32>,   // by both judges, in either order
  additions: Size = 0,  // since those two were emptied
  totals: List<Size>,   // by slot
}
  claim @lanes.size == slot_of(@judge_count, 0) and @totals.size == @lanes.size
  claim @settled.size == @judge_count * @judge_count
  claim @additions <= most_additions
  claim every parts in @lanes { total(parts) <= band_pairs * @additions }
  claim every sum in @settled { sum <= band_pairs * @additions }

// All that has been added for judges a and b, where b < a.
pub spec fn BandSums.found(self, a: Int, b: Int) -> Int {
  (@totals.get(slot_of(a, b)) else 0)
    + total(@lanes.get(slot_of(a, b)) else [0; words])
    + (@settled.get(a * @judge_count + b) else 0)
    + (@settled.get(b * @judge_count + a) else 0)
}

// True if each two judges have this much more than they had earlier.
pub spec fn BandSums.gains(self, earlier: BandSums, more: fn(Int, Int) -> Int) -> Bool {
  @judge_count == earlier.judge_count and every a in 0..@judge_count {
    every b in 0..a { @found(a, b) == earlier.found(a, b) + more(a, b) }
  }
}

pub fn BandSums.new(judge_count: Size) -> BandSums {
  claim result.judge_count == judge_count
  claim every a in 0..judge_count {
    every b in 0..a { result.found(a, b) == 0 }
  }

  BandSums {
    judge_count,
    lanes: List.filled(slot(judge_count, 0), [0; words]),
    settled: List.filled(judge_count * judge_count, u32(0)),
    totals: List.filled(slot(judge_count, 0), 0),
  }
}

// Counts one judge's verdicts against those of some earlier judges.
pub inline fn BandSums.add_verdicts(
  edit self,
  judge: Size,
  verdicts: BandBits,
  others: [Size],
  theirs: [BandBits],
) {
  proved require judge < @judge_count and theirs.size == others.size
  proved require every j, other in others {
    other < judge and every i in 0..j { others[i] < other }
  }

  claim every i, other in others {
    @found(judge, other) == (old self).found(judge, other) + differing(verdicts, theirs[i])
  }

  claim every a in 0..@judge_count {
    every b in 0..a {
      (a == judge and others.has(b)) or @found(a, b) == (old self).found(a, b)
    }
  }

  @make_room()
  spec before = self
  add_to_row(verdicts, others, theirs, edit @lanes[slot(judge, 0)..][..judge])
  @additions += 1
  proof slots_are_apart(judge)
}

inline fn add_to_row(verdicts: BandBits, others: [Size], theirs: [BandBits], edit row: [Bits]) {
  proved require theirs.size == others.size
  proved require every j, other in others {
    other < row.size and every i in 0..j { others[i] < other }
  }

  proved require every parts in row { total(parts) + band_pairs <= u32.max_value() }
  claim every i, other in others {
    total(row[other]) == total((old row)[other]) + differing(verdicts, theirs[i])
  }

  claim every b in 0..row.size { others.has(b) or row[b] == (old row)[b] }

  for i, second in theirs {
    invariant every b in 0..row.size { others[..i].has(b) or row[b] == (old row)[b] }

    bands.add_differences(verdicts, second, edit row[others[i]])
  }
}

// Adds a count for this judge and each other one.
pub inline fn BandSums.add_counts(edit self, judge: Size, counts: [u32]) {
  proved require judge < @judge_count and counts.size == @judge_count
  proved require every count in counts { count <= band_pairs }
  claim every a in 0..@judge_count {
    every b in 0..a {
      @found(a, b) - (old self).found(a, b)
        == if a == judge { counts[b] } else if b == judge { counts[a] } else { 0 }
    }
  }

  @make_room()
  add_each(counts, edit @settled.chunk(judge, counts.size))
  @additions += 1
}

inline fn add_each(counts: [u32], edit sums: [u32]) {
  proved require sums.size == counts.size
    and every i, sum in sums { sum + counts[i] <= u32.max_value() }
  claim every i, sum in sums { sum == (old sums)[i] + counts[i] }

  for other, edit sum in sums { sum = sum +% counts[other] }
}

inline fn BandSums.make_room(edit self) {
  claim @additions < most_additions
  claim every a in 0..@judge_count {
    every b in 0..a { @found(a, b) == (old self).found(a, b) }
  }

  if @additions == most_additions { @empty() }
}

simd fn BandSums.empty(edit self) {
  claim @additions == 0
  claim every a in 0..@judge_count {
    every b in 0..a {
      @totals.get(slot_of(a, b)) == (old self).found(a, b)
        and @found(a, b) == (old self).found(a, b)
    }
  }

  spec before = self
  var at: Size = 0
  for a in 0..@judge_count {
    invariant at == slot_of(a, 0) and @totals.size == before.totals.size

    invariant every i in at..@totals.size { @totals[i] == before.totals[i] }

    proof slots_are_apart(a)
    for b in 0..a {
      invariant at == slot_of(a, b) and @totals.size == before.totals.size
      invariant every i in 0..a {
        every j in 0..i { @totals.get(slot_of(i, j)) == before.found(i, j) }
      }

      invariant every j in 0..b { @totals.get(slot_of(a, j)) == before.found(a, j) }

      settled = Int(@settled[a * @judge_count + b]) + @settled[b * @judge_count + a]
      @totals[at] += settled + bands.sum_of(@lanes[at])
      at += 1
    }
  }

  @lanes.fill([0; words])
  @settled.fill(0)
  @additions = 0
}

// Returns the totals, by slot.
pub fn BandSums.finish(take self) -> List<Size> {
  claim result.size == slot_of(old @judge_count, 0)
  claim every a in 0..old @judge_count {
    every b in 0..a { result.get(slot_of(a, b)) == (old self).found(a, b) }
  }

  @empty()
  take @totals
}
