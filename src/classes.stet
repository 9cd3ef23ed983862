// A show's classes. Each is counted as a show of its own, and the judges' tallies are added up.
part proofs/classes

import ./counting
import ./place_table { PlaceTable }
import ./table_pairs { are_tallies, pairs_in }
import ./tally { Outcome, Place, Tally, count_of }

// A class's judges, as their positions among all the show's.
pub type Panel = List<Size> where every seat in 1..it.size { it[seat - 1] < it[seat] }

pub type Class {
  pub readonly name: Text,
  pub readonly key: Text,  // what its name is compared by
  pub readonly panel: Panel,
  pub readonly places: PlaceTable,  // from just the panel
}
  claim @places.judge_count == @panel.size

pub fn Class.new(take name: Text, take key: Text, take panel: Panel) -> Class {
  claim result.key == old key and result.panel == old panel and result.places.entry_count == 0

  Class { name, key, places: PlaceTable.new(panel.size), panel }
}

pub fn Class.add_entry(edit self, places: [Place]) {
  require places.size == @panel.size
  claim @extends(old self)
  claim every seat, place in places { @places.at(@places.entry_count - 1, seat) == place }

  @places.add_entry(places)
}

// True if the class is the earlier one with one more entry.
pub spec fn Class.extends(self, earlier: Class) -> Bool {
  @key == earlier.key and @panel == earlier.panel and @places.extends(earlier.places)
}

pub fn Class.can_be_compared(self) -> Bool { @places.entry_count >= 2 and @panel.size >= 2 }

// Where a judge is on the panel.
pub spec fn Class.seat_of(self, judge: Int) -> Int? { @panel.find_where(other => other == judge) }

// How many of the class's pairs of entries have this outcome for two judges, if both judged it.
pub spec fn Class.pairs(self, a: Int, b: Int, kind: Outcome) -> Int {
  first = @seat_of(a) else return 0
  second = @seat_of(b) else return 0
  pairs_in(@places, first, second, kind)
}

pub spec fn pairs_in_all(classes: [Class], a: Int, b: Int, kind: Outcome) -> Int {
  classes.sum(class => class.pairs(a, b, kind))
}

// True if there's a tally for each two different judges, and each of its counts is as expected.
spec fn have_sums(
  tallies: [List<Tally>],
  judge_count: Int,
  expected: fn(Int, Int, Outcome) -> Int,
) -> Bool {
  tallies.size == judge_count and every a, row in tallies {
    row.size == judge_count and every b, counts in row {
      every kind: Outcome { a == b or count_of(counts, kind) == expected(a, b, kind) }
    }
  }
}

// Returns the tally of two different judges a and b as `result[a][b]`. Keeping each class's own
// tallies would take too much memory, so `on_class` is shown them in passing. They're empty if the
// class is too small to compare.
pub fn tally_table(
  judge_count: Size,
  classes: [Class],
  on_class: fn(Class, [List<Tally>]),
) -> List<List<Tally>> {
  claim have_sums(result, judge_count, (a, b, kind) => pairs_in_all(classes, a, b, kind))

  var total = List.filled(judge_count, List.filled(judge_count, Tally {}))
  for done, class in classes {
    invariant have_sums(
      total,
      judge_count,
      (a, b, kind) => pairs_in_all(classes[..done], a, b, kind),
    )

    if class.can_be_compared() {
      tallies = add_class(edit total, class)
      on_class(class, tallies)
    } else {
      proof small_class_has_no_pairs(class)
      on_class(class, [])
    }
  }

  total
}

// Counts a class, adds that to the total, and returns the class's own tallies.
fn add_class(edit total: [List<Tally>], class: Class) -> List<List<Tally>> {
  claim are_tallies(result, class.places)
  claim every a, row in total {
    gains(row, (old total)[a], (b, kind) => class.pairs(a, b, kind))
  }

  tallies = counting.tally_table(class.places)
  for seat, judge in class.panel {
    invariant every a, row in total {
      if class.seat_of(a) is some(other) and other < seat {
        gains(row, (old total)[a], (b, kind) => class.pairs(a, b, kind))
      } else {
        row == (old total)[a]
      }
    }

    proof judge_has_one_seat(class, seat)
    add_row(edit total[judge], class, tallies[seat])
  }

  tallies
}

fn add_row(edit sums: [Tally], class: Class, by_seat: [Tally]) {
  require by_seat.size == class.panel.size
  claim gains(sums, old sums, (b, kind) => count_for(class, by_seat, b, kind))

  for seat, judge in class.panel {
    invariant gains(sums, old sums, (b, kind) => count_for(class, by_seat[..seat], b, kind))

    sums[judge] = counting.plus(sums[judge], by_seat[seat], 1)
  }
}
