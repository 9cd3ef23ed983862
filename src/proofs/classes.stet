// Why each class is added to the right judges' tallies, and why the order of the rows can't matter.
part of classes

spec fn gains(row: [Tally], earlier: [Tally], more: fn(Int, Outcome) -> Int) -> Bool {
  row.size == earlier.size and every b, counts in row {
    every kind: Outcome {
      count_of(counts, kind) == count_of(earlier[b], kind) + more(b, kind)
    }
  }
}

spec fn count_for(class: Class, by_seat: [Tally], judge: Int, kind: Outcome) -> Int {
  seat = class.seat_of(judge) else return 0
  if by_seat.get(seat) is some(counts) { count_of(counts, kind) } else { 0 }
}

proof fn judge_has_one_seat(class: Class, seat: Size) {
  require seat < class.panel.size
  claim class.seat_of(class.panel[seat]) == seat
}

proof fn small_class_has_no_pairs(class: Class) {
  require not class.can_be_compared()
  claim every a: Int {
    every b: Int {
      every kind: Outcome { a == b or class.pairs(a, b, kind) == 0 }
    }
  }
}

// Reordering the rows can move the entries within each class, and then the classes themselves.
pub proof fn rows_can_move(
  before: [Class],
  within: [Class],
  after: [Class],
  a: Int,
  b: Int,
  kind: Outcome,
) {
  require within.size == before.size, is_permutation(after, within)
  require every index, class in within {
    class.panel == before[index].panel and class.places.reorders(before[index].places)
  }

  claim pairs_in_all(after, a, b, kind) == pairs_in_all(before, a, b, kind)

  prove every index, class in within {
    class.pairs(a, b, kind) == before[index].pairs(a, b, kind)
  } by {
    table_pairs.entries_can_move(class.places, before[index].places)
  }

  // Each class has the same count as before, and a sum is the same in any order.
  permutation_sum(after, within, class => class.pairs(a, b, kind))
}
