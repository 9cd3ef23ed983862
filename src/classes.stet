// A show's classes. Each is counted as a show of its own, and the judges' tallies are added up.
import ./counting
import ./place_table { PlaceTable }
import ./table_pairs { pairs_in }
import ./tally { Outcome, Place, Tally, count_of }

// A class's judges, as their positions among all the show's.
pub type Panel = List<Size> where every seat in 1..it.size { it[seat - 1] < it[seat] }

pub type Class {
  pub readonly name: Text,
  pub readonly key: Text,  // what its name is compared by
  pub readonly panel: Panel,
  pub readonly places: PlaceTable,  // from just the panel
}
  claim @places.judge_count == @panel.size

pub fn Class.new(take name: Text, take key: Text, take panel: Panel) -> Class {
  Class { name, key, places: PlaceTable.new(panel.size), panel }
}

pub fn Class.add_entry(edit self, places: [Place]) {
  require places.size == @panel.size

  @places.add_entry(places)
}

pub fn Class.can_be_compared(self) -> Bool { @places.entry_count >= 2 and @panel.size >= 2 }

// How many of the class's pairs of entries have this outcome for two judges, if both judged it.
pub spec fn Class.pairs(self, a: Int, b: Int, kind: Outcome) -> Int {
  first = @panel.find_where(judge => judge == a) else return 0
  second = @panel.find_where(judge => judge == b) else return 0
  pairs_in(@places, first, second, kind)
}

// Returns the tally of two different judges a and b as `result[a][b]`. Keeping each class's own
// tallies would take too much memory, so `on_class` is shown them in passing. They're empty if the
// class is too small to compare.
pub fn tally_table(
  judge_count: Size,
  classes: [Class],
  on_class: fn(Class, [List<Tally>]),
) -> List<List<Tally>> {
  claim result.size == judge_count and every a, row in result {
    row.size == judge_count and every b, counts in row {
      every kind: Outcome {
        a == b or count_of(counts, kind) == classes.sum(class => class.pairs(a, b, kind))
      }
    }
  }

  var total = List.filled(judge_count, List.filled(judge_count, Tally {}))
  for class in classes {
    tallies = if class.can_be_compared() { counting.tally_table(class.places) } else { [] }
    add_tallies(edit total, class.panel, tallies)
    on_class(class, tallies)
  }

  total
}

fn add_tallies(edit total: [List<Tally>], panel: Panel, tallies: [List<Tally>]) {
  for first, row in tallies {
    edit sums = total[panel[first]]
    for second, counts in row {
      sums[panel[second]] = counting.plus(sums[panel[second]], counts, 1)
    }
  }
}
