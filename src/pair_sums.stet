// Sums over pairs of entries, and ways to rearrange them. Only claims and proofs use these.

// Adds up a term for each two numbers in the range, with the lower one first.
pub spec fn pair_sum(from: Int, to: Int, term: fn(Int, Int) -> Int) -> Int {
  range_list(from, to).sum(later => range_list(from, later).sum(earlier => term(earlier, later)))
}

pub spec fn square_sum(size: Int, term: fn(Int, Int) -> Int) -> Int {
  range_list(0, size).sum(x => range_list(0, size).sum(y => term(x, y)))
}

pub proof fn same_terms(size: Int, first: fn(Int, Int) -> Int, second: fn(Int, Int) -> Int) {
  require every later in 0..size {
    every earlier in 0..later { first(earlier, later) == second(earlier, later) }
  }

  claim pair_sum(0, size, first) == pair_sum(0, size, second)
}

// A square has each pair twice, and its diagonal.
pub proof fn square_is_pairs(size: Int, term: fn(Int, Int) -> Int) {
  claim square_sum(size, term)
    == pair_sum(0, size, (x, y) => term(x, y) + term(y, x))
      + range_list(0, size).sum(x => term(x, x))

  if size > 0 {
    last = size - 1
    square_is_pairs(last, term)
    prove range_list(0, last).sum(x => range_list(0, size).sum(y => term(x, y)))
      == square_sum(last, term) + range_list(0, last).sum(x => term(x, last))
    prove range_list(0, last).sum(x => term(x, last) + term(last, x))
      == range_list(0, last).sum(x => term(x, last)) + range_list(0, last).sum(y => term(last, y))
  }
}

// A pair is in the first part, across the two, or in the second.
pub proof fn split(from: Int, middle: Int, to: Int, term: fn(Int, Int) -> Int) {
  require from <= middle <= to
  decreases to - middle
  claim pair_sum(from, to, term)
    == pair_sum(from, middle, term)
      + range_list(middle, to)
        .sum(later => range_list(from, middle).sum(earlier => term(earlier, later)))
      + pair_sum(middle, to, term)

  if middle < to { split(from, middle, to - 1, term) }
}

pub proof fn shift(by_count: Int, size: Int, term: fn(Int, Int) -> Int) {
  claim pair_sum(0, size, (x, y) => term(by_count + x, by_count + y))
    == pair_sum(by_count, by_count + size, term)

  if size > 0 { shift(by_count, size - 1, term) }
}

// Terms that are 0 from `size` on can be left out.
pub proof fn cut_short(size: Int, end: Int, term: fn(Int, Int) -> Int) {
  require 0 <= size <= end
  require every later in size..end {
    every earlier in 0..later { term(earlier, later) == 0 }
  }

  claim pair_sum(0, end, term) == pair_sum(0, size, term)

  if size < end { cut_short(size, end - 1, term) }
}
