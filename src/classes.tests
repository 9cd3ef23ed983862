import random
import sim
import ./helpers { any_class_rows, class_cards }
import ./reading { answer, padding, plain_answer }

fn class_of(panel: Panel, entries: [List<Place>]) -> Class {
  var class = Class.new("Roses", "roses", panel)
  for places in entries { class.add_entry(places) }
  class
}

test "opposite rankings in classes of 3 and 12 are all reversed" {
  classes = [3, 12].map(size => {
    class_of([0, 1], List.filled_by(size, i => [Place(1 + i), Place(size - i)]))
  })

  expect tally_table(2, classes, (_, _) => {})[0][1] == Tally { reversed: 3 + 66 }
}

test "two judges' tallies come from just the classes that both judged" {
  classes = [
    class_of([0, 2], [[1, 1], [2, 1]]),
    class_of([1, 2, 3], [[1, 2, 1], [2, 1, 2]]),
    class_of([0, 2, 3], [[1, 1, 1], [2, 2, 2]]),
  ]
  tallies = tally_table(4, classes, (_, _) => {})
  expect tallies[0][1] == Tally {}
  expect tallies[0][2] == Tally { alike: 1, tied_by_second: 1 }
  expect tallies[2][0] == Tally { alike: 1, tied_by_first: 1 }
  expect tallies[2][3] == Tally { alike: 1, reversed: 1 }
}

test "a class with one entry or one judge is shown, and adds nothing" {
  var sizes = List<Int>()
  classes = [class_of([0, 1], [[1, 2]]), class_of([1], [[1], [2]])]
  expect tally_table(2, classes, (_, own) => sizes.push(own.size))[0][1] == Tally {}
  expect sizes == [0, 0]
}

const odd_cells: List<Text> = [
  "",
  "",
  " ",
  "1",
  "1",
  "0",
  "x",
  "Entry",
  "e0",
  "ROSES",
  "\"",
  "1,1",
  "\u{feff}",
  "\u{feff}Roses",
]

fn damage_some(edit rows: [List<Text>]) {
  for _ in 0..sim.one_of([0, 1, 1, 3]) {
    edit row = rows[Sim.below(rows.size)]
    column = Sim.below(row.size)
    if Sim.below(10) == 0 { row.truncate(column + 1) } else { row[column] = sim.one_of(odd_cells) }
  }
}

test "generated classes get the plain reader's mistake, or the plain count" (piece_size: u8) {
  judge_count = sim.one_of([2, 3, 5])
  var rows = any_class_rows(judge_count)
  damage_some(edit rows)
  cards = class_cards(judge_count, rows) + sim.one_of(["", padding])
  expect answer(cards, :even(Int(piece_size) + 1)) == plain_answer(cards)
}

// This doesn't use the plain reader, which could share a belief about a class's first entry.
test "reordering the rows changes no tally, nor whether they're accepted" (seed: Int) {
  judge_count = sim.one_of([2, 3, 5])
  var rows = any_class_rows(judge_count), rng = random.new(seed)
  damage_some(edit rows)
  before = answer(class_cards(judge_count, rows))
  rng.shuffle(edit rows)
  after = answer(class_cards(judge_count, rows))
  if before is :refused(_) { expect after is :refused(_) } else { expect after == before }
}
