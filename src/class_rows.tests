import random
import sim
import ./helpers { any_class_rows, class_cards, rankings_in }
import ./reading {
  answer, byte_order_mark, called_entry, padding, plain_answer, read_cards, refusal,
}

test "a class's rows needn't be together, and its panel is whoever placed its first entry" {
  :with_classes(judges, found) =
    read_cards(helpers.four_classes, :even(each(1, 4096))) else panic("there are classes")
  expect judges == ["Ann", "Bob", "Cy", "Di", "Eve"]
  expect found.map(class => class.name) == ["Roses", "Sweet peas", "Ferns", "Dahlias"]
  expect found.map(class => class.panel) == [[0, 1, 2], [0, 1, 3], [0, 4], [1, 3]]
  expect rankings_in(found[0].places) == [[1, 2, 3, 4], [1, 3, 2, 4], [4, 2, 3, 1]]
}

test "a row's class is checked first, then its name, and then its places from left to right" {
  start = "Class,Entry,Ann,Bob,Cy\nRoses,1,1,,2\n"
  not_on_panel = "line 3: Bob placed this entry, but not the first of its class, on line 2"
  expect refusal(start) == "it takes at least two entries to compare rankings"
  expect refusal(start + "\u{feff} ,,1") == "line 3: the entry has no class"
  expect refusal(start + each("Roses", "Ferns, ,1")) == "line 3: the entry has no name"
  expect refusal(start + "\u{feff}Class,Entry,1,2,3") == "line 3: {called_entry}"
  expect refusal(start + "Roses,1") == "line 3: the entry \"1\" is also on line 2"
  expect refusal(start + "Ferns,1,,") == "line 3: found 2 places for 3 judges"
  expect refusal(start + "Ferns,1,1,2") == "line 3: found 2 places for 3 judges"
  expect refusal(start + "Ferns,1,, ,\"\"") == "line 3: nobody placed this entry"
  expect refusal(start + "Ferns,1,,x,").starts_with("line 3: Bob's place is \"x\"")
  expect refusal(start + "Roses,2,,,") == "line 3: Ann gave this entry no place"
  expect refusal(start + "Roses,2,,1,1") == "line 3: Ann gave this entry no place"
  expect refusal(start + "Roses,2,1,{each("1", "0", "-")},") == not_on_panel
}

test "each class keeps to its own panel" {
  start = "Class,Entry,Ann,Bob,Cy\nRoses,1,1,2,\n"
  expect refusal(start + "Irises,1,1,1,2\nIrises,2,2,2,1\nRoses,2,2,1,1")
    == "line 5: Cy placed this entry, but not the first of its class, on line 2"
  expect refusal(start + "Irises,1,1,,2\nIrises,2,2,,1\nRoses,2,2,,")
    == "line 5: Bob gave this entry no place"
}

test "an entry's name need only be unique in its class" {
  start = "class,ENTRY,Ann,Bob\nRoses,Peace,1,2\nIrises,Peace,1,1\n"
  expect refusal(start + "Rose,sPeace,,1\nEntry,Class,1,") == "accepted"
  expect refusal(start + each("", byte_order_mark) + "roses,PEACE,2,1")
    == "line 4: the entry \"PEACE\" is also on line 2"
}

const odd_cells: List<Text> = [
  "",
  "",
  " ",
  "1",
  "1",
  "0",
  "x",
  "Entry",
  "e0",
  "ROSES",
  "\"",
  "1,1",
  "\u{feff}",
  "\u{feff}Roses",
]

fn damage_some(edit rows: [List<Text>]) {
  for _ in 0..sim.one_of([0, 1, 1, 3]) {
    edit row = rows[Sim.below(rows.size)]
    column = Sim.below(row.size)
    if Sim.below(10) == 0 { row.truncate(column + 1) } else { row[column] = sim.one_of(odd_cells) }
  }
}

test "generated classes get the plain reader's mistake, or the plain count" (piece_size: u8) {
  judge_count = sim.one_of([2, 3, 5])
  var rows = any_class_rows(judge_count)
  damage_some(edit rows)
  cards = class_cards(judge_count, rows) + sim.one_of(["", padding])
  expect answer(cards, :even(Int(piece_size) + 1)) == plain_answer(cards)
}

// This doesn't use the plain reader, which could share a belief about a class's first entry.
test "reordering the rows changes no tally, nor whether they're accepted" (seed: Int) {
  judge_count = sim.one_of([2, 3, 5])
  var rows = any_class_rows(judge_count), rng = random.new(seed)
  damage_some(edit rows)
  before = answer(class_cards(judge_count, rows))
  rng.shuffle(edit rows)
  after = answer(class_cards(judge_count, rows))
  if before is :refused(_) { expect after is :refused(_) } else { expect after == before }
}
