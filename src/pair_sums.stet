// Sums over pairs of entries, and ways to rearrange them. Only claims and proofs use these.

// Adds up a term for each two numbers in the range, with the lower one first.
pub spec fn pair_sum(from: Int, to: Int, term: fn(Int, Int) -> Int) -> Int {
  range_list(from, to).sum(later => range_list(from, later).sum(earlier => term(earlier, later)))
}

pub spec fn square_sum(size: Int, term: fn(Int, Int) -> Int) -> Int {
  range_list(0, size).sum(x => range_list(0, size).sum(y => term(x, y)))
}

pub proof fn same_terms(size: Int, first: fn(Int, Int) -> Int, second: fn(Int, Int) -> Int) {
  require every later in 0..size {
    every earlier in 0..later { first(earlier, later) == second(earlier, later) }
  }

  claim pair_sum(0, size, first) == pair_sum(0, size, second)
}

// A square has each pair twice, and its diagonal.
pub proof fn square_is_pairs(size: Int, term: fn(Int, Int) -> Int) {
  claim square_sum(size, term)
    == pair_sum(0, size, (x, y) => term(x, y) + term(y, x))
      + range_list(0, size).sum(x => term(x, x))

  if size > 0 {
    last = size - 1
    square_is_pairs(last, term)
    prove range_list(0, last).sum(x => range_list(0, size).sum(y => term(x, y)))
      == square_sum(last, term) + range_list(0, last).sum(x => term(x, last))
    prove range_list(0, last).sum(x => term(x, last) + term(last, x))
      == range_list(0, last).sum(x => term(x, last)) + range_list(0, last).sum(y => term(last, y))
  }
}

// A pair is in the first part, across the two, or in the second.
pub proof fn split(from: Int, middle: Int, to: Int, term: fn(Int, Int) -> Int) {
  require from <= middle <= to
  decreases to - middle
  claim pair_sum(from, to, term)
    == pair_sum(from, middle, term)
      + range_list(middle, to)
        .sum(later => range_list(from, middle).sum(earlier => term(earlier, later)))
      + pair_sum(middle, to, term)

  if middle < to { split(from, middle, to - 1, term) }
}

pub proof fn shift(by_count: Int, size: Int, term: fn(Int, Int) -> Int) {
  claim pair_sum(0, size, (x, y) => term(by_count + x, by_count + y))
    == pair_sum(by_count, by_count + size, term)

  if size > 0 { shift(by_count, size - 1, term) }
}

// Terms that are 0 from `size` on can be left out.
pub proof fn cut_short(size: Int, end: Int, term: fn(Int, Int) -> Int) {
  require 0 <= size <= end
  require every later in size..end {
    every earlier in 0..later { term(earlier, later) == 0 }
  }

  claim pair_sum(0, end, term) == pair_sum(0, size, term)

  if size < end { cut_short(size, end - 1, term) }
}

pub proof fn add_multiple(
  size: Int,
  sum: fn(Int, Int) -> Int,
  first: fn(Int, Int) -> Int,
  times: Int,
  second: fn(Int, Int) -> Int,
) {
  require every later in 0..size {
    every earlier in 0..later {
      sum(earlier, later) == first(earlier, later) + times * second(earlier, later)
    }
  }

  claim pair_sum(0, size, sum) == pair_sum(0, size, first) + times * pair_sum(0, size, second)

  if size > 0 {
    last = size - 1
    add_multiple(last, sum, first, times, second)
    row_has_multiple(last, x => sum(x, last), x => first(x, last), times, x => second(x, last))
    last_row(size, sum)
    last_row(size, first)
  }
}

proof fn row_has_multiple(
  size: Int,
  sum: fn(Int) -> Int,
  first: fn(Int) -> Int,
  times: Int,
  second: fn(Int) -> Int,
) {
  require every x in 0..size { sum(x) == first(x) + times * second(x) }
  claim range_list(0, size).sum(sum)
    == range_list(0, size).sum(first) + times * range_list(0, size).sum(second)

  if size > 0 { row_has_multiple(size - 1, sum, first, times, second) }
}

pub proof fn last_row(size: Int, term: fn(Int, Int) -> Int) {
  require size > 0
  claim pair_sum(0, size, term)
    == pair_sum(0, size - 1, term) + range_list(0, size - 1).sum(x => term(x, size - 1))
}

// The same as `pair_sum`, for the items of a list.
pub spec fn list_sum<T: Exact>(items: [T], term: fn(T, T) -> Int) -> Int {
  last = items.last() else return 0
  rest = items[..items.size - 1]
  list_sum(rest, term) + rest.sum(item => term(item, last))
}

pub proof fn by_index<T: Exact>(items: [T], term: fn(T, T) -> Int, indexed: fn(Int, Int) -> Int) {
  require every j, later in items {
    every i in 0..j { indexed(i, j) == term(items[i], later) }
  }

  claim pair_sum(0, items.size, indexed) == list_sum(items, term)

  if items.last() is some(last) {
    rest = items[..items.size - 1]
    by_index(rest, term, indexed)
  }
}

pub proof fn filtered(size: Int, is_wanted: fn(Int) -> Bool, term: fn(Int, Int) -> Int) {
  claim list_sum(range_list(0, size).filter(is_wanted), term)
    == pair_sum(0, size, (x, y) => if is_wanted(x) and is_wanted(y) { term(x, y) } else { 0 })

  if size > 0 {
    last = size - 1
    filtered(last, is_wanted, term)
    filter_sum(range_list(0, last), is_wanted, x => term(x, last))
    before = range_list(0, last).filter(is_wanted)
    prove range_list(0, size).filter(is_wanted)
      == if is_wanted(last) { before + [last] } else { before }
  }
}

spec fn is_symmetric<T: Exact>(items: [T], term: fn(T, T) -> Int) -> Bool {
  every x in items {
    every y in items { term(x, y) == term(y, x) }
  }
}

proof fn square_is_twice<T: Exact>(items: [T], term: fn(T, T) -> Int) {
  require is_symmetric(items, term)
  claim items.sum(x => items.sum(y => term(x, y)))
    == 2 * list_sum(items, term) + items.sum(x => term(x, x))

  if items.last() is some(last) {
    rest = items[..items.size - 1]
    square_is_twice(rest, term)

    prove rest.sum(x => items.sum(y => term(x, y)))
      == rest.sum(x => rest.sum(y => term(x, y))) + rest.sum(x => term(x, last))
    prove rest.sum(y => term(last, y)) == rest.sum(x => term(x, last))
  }
}

// If a term is the same whichever item comes first, the items can be in any order.
pub proof fn reordered<T: Exact>(items: [T], others: [T], term: fn(T, T) -> Int) {
  require is_permutation(items, others), is_symmetric(items, term), is_symmetric(others, term)
  claim list_sum(items, term) == list_sum(others, term)

  square_is_twice(items, term)
  square_is_twice(others, term)
  permutation_sum(items, others, x => others.sum(y => term(x, y)))
  prove every x in items { items.sum(y => term(x, y)) == others.sum(y => term(x, y)) } by {
    permutation_sum(items, others, y => term(x, y))
  }
}
