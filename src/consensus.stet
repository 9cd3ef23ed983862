// Puts a show's entries in the order that the judges broadly agree on. Then a judge often has a
// whole band on one side of a whole tile, and ./tiles can pass over it. The order never changes a
// tally, so it can be rough.
import math
import ./place_table { PlaceTable }

const sample_size = 1000  // entries
const rounds = 3
const shelf_count = 4096  // Entries on the same shelf stay in the order that they came in.

pub fn sort(edit table: PlaceTable) {
  require table.is_narrow(), table.entry_count > 0
  claim table.reorders(old table)

  sample = List.filled_by(sample_size, i => i * table.entry_count / sample_size)
  weights = weigh_judges(table, sample)
  merits = sample.map(entry => merit(table, weights, entry))
  (lowest, highest) = (merits.min() else 0.0, merits.max() else 0.0)
  var shelves = List.filled_by(table.entry_count, entry => {
    share = (merit(table, weights, entry) - lowest) / (highest - lowest)
    u32((share * F64(shelf_count)).to_int_clamped(0, shelf_count - 1))
  })

  var starts = List.filled(shelf_count, u32(0)), total: u32 = 0
  for shelf in shelves { starts[Int(shelf)] += 1 }
  for edit start in starts { total += replace(edit start, total) }

  // Each entry's shelf becomes its destination.
  for edit shelf in shelves {
    edit next = starts[Int(shelf)]
    shelf = next
    next += 1
  }

  table.move_entries(shelves)
}

fn merit(table: PlaceTable, weights: [F64], entry: Size) -> F64 {
  var sum = 0.0
  for judge, place in table.low.chunk(entry, weights.size) { sum += weights[judge] * F64(place) }
  sum
}

// A judge counts for more the closer they are to the consensus, and a contrary one counts against.
fn weigh_judges(table: PlaceTable, sample: [Int]) -> List<F64> {
  var weights = List.filled(table.judge_count, 1.0)
  for _ in 0..rounds {
    (merits, _) = standardize(sample.map(entry => merit(table, weights, entry)))
    for judge, edit weight in weights {
      (places, spread) = standardize(sample.map(entry => F64(table.place(entry, judge))))
      fit = math.dot(places, merits)

      // The extra 0.01 keeps one judge from taking over, by agreeing with their own share.
      weight = if spread > 0.0 { fit / (1.01 - fit * fit) / spread } else { 0.0 }
    }
  }

  weights
}

// Moves the values' mean to 0 and scales their length to 1, and also returns what that length was.
fn standardize(take values: List<F64>) -> (List<F64>, F64) {
  mean = math.sum(values) / F64(values.size)
  for edit value in values { value -= mean }
  spread = math.dot(values, values).sqrt()
  if spread > 0.0 {
    for edit value in values { value /= spread }
  }

  (values, spread)
}
