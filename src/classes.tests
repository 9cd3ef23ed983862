fn class_of(panel: Panel, entries: [List<Place>]) -> Class {
  var class = Class.new("Roses", "roses", panel)
  for places in entries { class.add_entry(places) }
  class
}

test "opposite rankings in classes of 3 and 12 are all reversed" {
  classes = [3, 12].map(size => {
    class_of([0, 1], List.filled_by(size, i => [Place(1 + i), Place(size - i)]))
  })

  expect tally_table(2, classes, (_, _) => {})[0][1] == Tally { reversed: 3 + 66 }
}

test "two judges' tallies come from just the classes that both judged" {
  classes = [
    class_of([0, 2], [[1, 1], [2, 1]]),
    class_of([1, 2, 3], [[1, 2, 1], [2, 1, 2]]),
    class_of([0, 2, 3], [[1, 1, 1], [2, 2, 2]]),
  ]
  tallies = tally_table(4, classes, (_, _) => {})
  expect tallies[0][1] == Tally {}
  expect tallies[0][2] == Tally { alike: 1, tied_by_second: 1 }
  expect tallies[2][0] == Tally { alike: 1, tied_by_first: 1 }
  expect tallies[2][3] == Tally { alike: 1, reversed: 1 }
}

test "a class with one entry or one judge is shown, and adds nothing" {
  var sizes = List<Int>()
  classes = [class_of([0, 1], [[1, 2]]), class_of([1], [[1], [2]])]
  expect tally_table(2, classes, (_, own) => sizes.push(own.size))[0][1] == Tally {}
  expect sizes == [0, 0]
}
