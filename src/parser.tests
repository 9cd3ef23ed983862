import random
import sim
import ./helpers { rankings_in }
import ./invented { Show }
import ./reading {
  Pieces, Source, accepted_show, answer, padding, plain_answer, read_cards, refusal,
}

const byte_order_mark = "\u{feff}"
const unclosed = "a quote isn't closed on this line, and a cell can't hold a line break"
const called_entry = "an entry can't be called \"Entry\". Is the first row repeated here?"

test "a column is a judge, and a row is an entry" {
  expect accepted_show("Entry,Ann,Bo\nRose,1,30\nIris,2,10\nLily,2,2147483647\n") == Show {
    judges: ["Ann", "Bo"],
    entries: ["Rose", "Iris", "Lily"],
    rankings: [[1, 2, 2], [30, 10, 2_147_483_647]],
  }
}

test "a spreadsheet's marks, quotes, spaces and empty rows are understood" {
  expect accepted_show("\u{feff}ENTRY, Zoë ,\"Lee, B\"\r\n\r\nRose, 1 ,02\r\n,,\r\nIris,2,1")
    == Show { judges: ["Zoë", "Lee, B"], entries: ["Rose", "Iris"], rankings: [[1, 2], [2, 1]] }
}

test "spaces around a cell are ignored, whether or not it's quoted" {
  (before, after, quote) = (each("", " ", "\t "), each("", " "), each("", "\""))
  rows: List<List<Text>> = [["Entry", "Ann", "Bo"], ["Rose", "1", "2"], ["Iris", "2", "1"]]
  lines = rows.map(row => row.map(cell => "{before}{quote}{cell}{quote}{after}").join(","))
  cards = each("", byte_order_mark) + lines.join(each("\n", "\r\n"))
  expect accepted_show(cards)
    == Show { judges: ["Ann", "Bo"], entries: ["Rose", "Iris"], rankings: [[1, 2], [2, 1]] }
}

expect accepted_show("Entry, Ann, \"Lee, B\"\nRose, 1, 2\nIris, 2, 1\n").judges == ["Ann", "Lee, B"]

expect accepted_show("Entry,A\u{1b}[2J,B\nRose,1,1\nIris,2,2").judges[0] == "A\u{fffd}[2J"

test "mistakes in the header" {
  no_header = "the first row must be \"Entry\" and the judges' names, with commas between"
  expect refusal("") == no_header
  expect refusal(each("Rose,1,2\nIris,2,1\nLily,3,3", "Entry;Ann;Bo")) == "line 1: {no_header}"
  expect refusal("\nEntry,Ann\n") == "line 2: it takes at least two judges to compare"
  expect refusal("Entry,Ann, ,Bo") == "line 1: the judge in column 3 has no name"
  expect refusal("Entry,Ann,Bo,ANN") == "line 1: two judges are called \"ANN\""
}

test "two judges who would be shown alike are refused" {
  expect refusal("Entry,A\u{1}B,{each("a\u{2}b", "a\tb", "a\u{fffd}b")}")
    == "line 1: two judges are called \"a\u{fffd}b\""
}

test "there may be 1,000 judges, and more are refused ahead of their names" {
  header = "Entry" + List.filled_by(1000, i => ",J{i + 1}").join("")
  places = ",1".repeat(1000)
  expect accepted_show("{header}\nRose{places}\nIris{places}\n").judges.size == 1000
  expect refusal("{header}\nRose{places}\n") == "it takes at least two entries to compare rankings"
  expect refusal("\n{header},{each("J1001", "j1", "")}\nRose{places}\n")
    == "line 2: found 1,001 judges, but the most is 1,000. Judges go across, and entries go down"
}

test "mistakes in an entry's row" {
  start = "Entry,Ann,Bo\nRose,1,2\n"
  expect refusal(start) == "it takes at least two entries to compare rankings"
  expect refusal(start + ",2,1") == "line 3: the entry has no name"
  expect refusal(start + "rose ,2,1") == "line 3: the entry \"rose\" is also on line 2"
  expect refusal(start + "Iris,2") == "line 3: found 1 place for 2 judges"
  expect refusal(start + "Iris,2,1,3") == "line 3: found 3 places for 2 judges"
  expect refusal(start + "Iris,2,") == "line 3: Bo gave this entry no place"
  expect refusal(start + "\"Iris,2,1") == "line 3: {unclosed}"
  expect refusal(concat([start, "Ir", [0xed], "s,2,1"]))
    == "line 3: this isn't UTF-8 text. Save the scorecards as CSV in UTF-8"
}

test "a place is a whole number in range" {
  cell = each("0", "-1", "2.5", "1st", "2147483648", "99999999999999999999999")
  expect refusal("Entry,Ann,Bo\nRose,1,{cell}")
    == "line 2: Bo's place is \"{cell}\", but must be a whole number from 1 to 2,147,483,647"
}

test "damaged scorecards are read or refused, without a panic" (position: u16, new_byte: u8?) {
  var input = copy "Entry,Zoë,\"Lee, B\"\r\nRose,1,2\n,,\nIris,20,1\n".bytes
  index = Int(position) % input.size
  if new_byte is some(byte) { input[index] = byte } else { input.truncate(index) }
  expect answer(input) == plain_answer(input)
}

test "a byte-order mark is ignored at the start of any line, whichever route reads it" {
  mark = byte_order_mark
  expect accepted_show(
    "\n{mark}Entry,A,B\n{mark}Rose,1,2\n{mark}\n{mark},,\n{mark}Iris,2,1"
  ).entries == ["Rose", "Iris"]
  expect refusal("Entry,A,B\nRose,1,2\n{mark}{each("Rose", " Rose", " \"Rose\"")},2,1")
    == "line 3: the entry \"Rose\" is also on line 2"
  expect refusal("Entry,A,B\nRose,1,2\n{mark},2,1") == "line 3: the entry has no name"
}

test "a byte-order mark anywhere else is part of its cell, but doesn't make another name" {
  name = each("\u{feff}\u{feff}Rose", " \u{feff}Rose", "\"\u{feff}Rose\"", "Rose\u{feff}")
  expect accepted_show("Entry,A,B\nIris,1,2\n{name},2,1").entries[1].contains(byte_order_mark)
  expect refusal("Entry,A,B\nRose,1,2\n{name},2,1").ends_with("is also on line 2")
}

test "an invisible character counts in a place, an empty row and the header's labels" {
  expect refusal("Entry,A,B\nRose,1,2\u{200b}").starts_with("line 2: B's place is \"2\u{200b}\"")
  expect refusal("Entry,A,B\n\u{200b},,") == "line 2: the entry has no name"
  expect refusal("Entry\u{200b},A,B").starts_with("line 1: the first row must be")
}

test "two of Excel's files that were joined are refused at the second header" {
  header = "\u{feff}Entry,1,2,3\r\n"
  cards = "{header}Rose,1,2,1\r\nIris,2,1,2\r\n{header}Fern,3,3,3\r\nLily,4,4,4\r\n"
  expect refusal(cards) == "line 4: {called_entry}"
}

test "text that isn't UTF-8 is reported ahead of an earlier mistake" {
  expect refusal(concat(["Entry,A,B\nRose,1\nIris,1,2\n", [0xff], "\n"]), :even(each(1, 4096)))
    .starts_with("line 4: this isn't UTF-8")
}

test "a name can't run over several lines" {
  expect refusal(
    "Entry,A,B\nIris,1,2\n\n\"Red\nrose\",1,2\nLily,1,2\nlily,2,1\n",
    :even(each(1, 4096)),
  ) == "line 4: {unclosed}"
}

test "a quote has to be closed in the header, in a place and in an empty row, whatever follows" {
  rest = each("", "\n", "\r\n", "\n\"\nLily,3,3", "\r\n\",3\r\nLily,3,3")
  expect refusal("Entry,Ann,\"Bo{rest}") == "line 1: {unclosed}"
  row = each("Iris,2,\"1", "Iris, \"2", "\"Iris 12\"\",2,1", ",,\"")
  expect refusal("Entry,Ann,Bo\nRose,1,2\n{row}{rest}") == "line 3: {unclosed}"
}

test "an unclosed quote comes after an earlier mistake, and after text that isn't UTF-8" {
  expect refusal("Entry,A,B\nRose,1\n\"Iris,1,2\n") == "line 2: found 1 place for 2 judges"
  expect refusal(concat(["Entry,A,B\n\"Rose,1,2", padding, [0xff]]), :even(each(1, 4096)))
    .starts_with("line {2 + padding.size}: this isn't UTF-8")
}

test "two stray quotes don't join the rows between them" {
  expect refusal("Entry,Ann,Bob,Cy\n\"Peace rose,1,1,4\nIris,2,2,3\nFern 12\",3,4,1\nLily,4,3,2\n")
    == "line 2: {unclosed}"
}

test "a stray quote isn't blamed on a later line" {
  expect refusal("Entry,Ann,Bob\nRose,1,1\n\"Iris,2,2\nLily,3,3\n\"Fern, tall\",4,4\n")
    == "line 3: {unclosed}"
}

test "a repeated header isn't counted as an entry" {
  expect refusal("Entry,1,2,3\nRose,1,2,1\nIris,2,1,2\nEntry,1,2,3\nTulip,3,3,3\nLily,4,4,4\n")
    == "line 4: {called_entry}"
}

test "a repeated header is reported ahead of its places" {
  places = each(",Ann,Bob", "", ",1", ",1,", ",1,2,3")
  expect refusal("Entry,Ann,Bob\nRose,1,1\nIris,2,2\n\n\" ENTRY \"{places}\nLily,3,3\n")
    == "line 5: {called_entry}"
}

test "no entry is called Entry, however that's written and whichever route reads it" {
  name = each("Entry", "eNTRY", " entry", "\"Entry\"", " \"\tEntry\" ", "\u{3000}Entry\u{a0}")
  var rows: List<Text> = ["Entry,1,2", "Rose,1,2", "Iris,2,1"]
  at = each(1..=3)
  rows.insert(at, "{name}{" ".repeat(each(0, 40))},1,2")
  expect refusal(rows.join("\n")) == "line {at + 1}: {called_entry}"
}

test "a name may have Entry in it, and a judge may be called that" {
  name = each("Entry 1", "Re-entry", "Entr", "Entrys", "Éntry")
  expect accepted_show("Entry,Entry,Bo\nRose,1,2\n{name},2,1").entries == ["Rose", name]
}

const odd_names: List<Text> = [
  "",
  " ",
  "Rose 1",
  "rose 1 ",
  " ROSE 2",
  "Rose  1",
  "Rose\t1",
  "Rose \u{200b} 1",
  "\u{200e}",
  "Entry",
  "\"eNTRY \"",
  "Entry 1",
  "Zoë",
  "ZOE\u{308}",
  "\" rose 1\"",
  "\"a,b\"",
  "\"a\"\"b\"",
  "\"a\" ",
  " \"rose 1\"",
  " \"a,\nb\" ",
  " \"a",
  "\u{feff} \"a\"",
  "\"a\rb\"",
  "\"\"",
  "\"a",
  "\"Rose 3\"",
  "\"a,\nb\"",
  "a\"b",
  "a\rb",
  "\tRose 0",
  "Rose 0\u{a0}",
  "\u{212a}",
  "k",
  "\u{feff}x",
  "12",
  "@[`\{",
  "`\{@[",
  "\u{7f}",
]

const odd_places: List<Text> = [
  "", "0", "00000000", "0000001", "00000001", "9999999", "10000000", "2147483647", "2147483648",
  " 5", "5 ", "\"5\"", "5\r", "+5", "5,5", "/", ":", "٣",
]

// Makes scorecards in which about one part in `rarity` is odd or wrong.
fn any_cards(judge_count: Int, rarity: Int) -> Text {
  ending = sim.one_of(["\n", "\r\n"])
  largest = sim.one_of([9, 2000, 80_000, 9_999_999])
  var text = "Entry"
  for judge in 0..judge_count { text.add(",J{judge}") }
  for entry in 0..Sim.below(12) {
    text.add(
      if Sim.below(rarity) == 0 { sim.one_of(["\n\n", "\n,,\n", "\r\n", "\r"]) } else { ending }
    )
    stem = "Rose".pad_end(sim.one_of([4, 4, 4, Sim.below(90)]), 'x')
    text.add(if Sim.below(rarity) == 0 { sim.one_of(odd_names) } else { "{stem} {entry}" })
    odd_judge = Sim.below(rarity * judge_count)
    for judge in 0..judge_count {
      text.add(
        if judge == odd_judge { ",{sim.one_of(odd_places)}" } else { ",{1 + Sim.below(largest)}" }
      )
    }
  }

  text + sim.one_of([ending, "", padding.replace("\n", ending)])
}

test "generated scorecards are read as the plain reader reads them" (piece_size: u8) {
  cards = any_cards(sim.one_of([2, 3, 30, 32, 33, 70]), sim.one_of([3, 20, 1000]))
  expect answer(cards, :even(sim.one_of([Int(piece_size) + 1, 4096]))) == plain_answer(cards)
}

test "each odd name and place is read as the plain reader reads it" {
  start = "Entry,Ann,Bo\nRose 1,1,2\nzoë,2,1\nk,3,3\n"
  for row in odd_names.map(name => "{name},5,6") + odd_places.map(place => "Lily,5,{place}") {
    cards = "{start}{row}\nIris,4,4{padding}"
    expect answer(cards) == plain_answer(cards)
  }
}

// Leaving every row to the CSV reader would be just as right, so nothing else would notice.
test "usual rows are read with SIMD" {
  var entries = ContestRows.new(["Ann", "Bo"]), lines_read: Size = 1
  rows = "Rose,1,2\nZoë's iris,20,1\r\n{"Long ".repeat(20)},3,80000\n\"Lily, red\",4,4\n"
  expect entries.read_simple_rows(rows + padding, 0, edit lines_read) == rows.size
}

test "padding lets every row be read as it arrives" {
  var parser = Parser.new(none)
  cards = each("Entry,Ann,Bo\nRose,1,2\nIris, 2,1\n", helpers.four_classes)
  expect parser.read_lines(cards + padding) >= cards.size
}

const short_cards = "Entry,A,B\nr,1,20\nR r,3,4\r\n\"r,\",70000,6\nrr,7,8\n" + padding

test "the answer is the same wherever the input is cut" {
  last_row = each("s,1,1", "RR,1,1", "s,1", "\"s\nt\",1,1", "\u{feff}é,1,1")
  cards = "Entry,A,B\n{"Long".repeat(30)},1,2\nrr,7,8\r\n{last_row}\r\n" + padding
  expected = plain_answer(cards)
  for cut in 0..=cards.size {
    expect answer(cards, :uneven([cut, cards.size]), :pipe) == expected
  }
}

test "the answer is the same by either route, whatever byte is in a name or a place" {
  var cards = copy short_cards.bytes
  at = each(17, 18, 20, 21, 23, 24, 25, 26, 28, 29)
  for byte in 0..256 {
    cards[at] = u8(byte)
    expect answer(cards) == plain_answer(cards)
  }
}

// Each route works out a name's key in its own way.
test "a repeated entry is found whichever route reads each of the two" {
  stem = "rose".pad_end(each(4, 30, 31, 32), 'x')
  (first, second) = (each("{stem}z", " {stem}Z", "\"{stem}z\""), each("{stem}Z", "\"{stem}z \""))
  (first_places, second_places) = (each("1,2", "1, 2"), each("2,1", "\"2\",1"))
  cards = "Entry,A,B\n{first},{first_places}\nIris,3,3\n{second},{second_places}" + padding
  expect answer(cards, source: :pipe)
    is :refused(Mistake { line: 4, problem: :repeated_entry(_, 2) })
}

const scraps: List<Text> = [
  "",
  ",",
  ",",
  "\n",
  "\r",
  "\r\n",
  "\"",
  "\"\"",
  " \"",
  "\" ",
  " ",
  "0",
  "9",
  "0000000",
  "r",
  "R",
  "é",
  "\u{feff}",
  "\u{a0}",
  "\u{85}",
  "\u{ad}",
  "\u{0}",
  "\nr,1,1",
]

test "damaged scorecards get the plain reader's answer, in any pieces" (piece_sizes: List<u8>) {
  var cards = copy (if Sim.below(2) == 0 { short_cards } else { any_cards(3, 1000) }).bytes
  for _ in 0..=Sim.below(4) {
    at = Sim.below(max(cards.size - padding.size + 10, 1))
    cards = concat([cards[..at], sim.one_of(scraps), cards[min(at + Sim.below(3), cards.size)..]])
  }

  source: Source = if Sim.below(2) == 0 {
    :resized_file(Sim.below(2 * cards.size + 1))
  } else {
    :pipe
  }

  sizes = piece_sizes.map(size => Int(size)) + [sim.one_of([0, cards.size])]
  expect answer(cards, :uneven(sizes), source) == plain_answer(cards)
}

// A row's route depends on where it is, so the two have to agree about every odd name and place.
test "without classes too, reordering rows changes no tally, nor whether they're accepted" (
  seed: Int,
) {
  var lines = any_cards(3, sim.one_of([8, 1000])).split('\n').map(line => line + "\n")
  before = answer(lines.join(""), source: :pipe)
  var rng = random.new(seed)
  rng.shuffle(edit lines[1..])
  after = answer(lines.join(""), source: :pipe)
  match before {
    :without_classes(_, rankings) => expect after is :without_classes(_, moved)
      and helpers.tally_all(moved) == helpers.tally_all(rankings)
    :with_classes(_, _) => panic("these scorecards have no Class column")
    :refused(_) => expect after is :refused(_)
  }
}

// Makes the lines of scorecards in which any cell may have a quote at either end, or at both.
fn lines_with_quotes() -> List<Text> {
  var rows: List<List<Text>> = [["Entry", "Ann", "Bo"]]
  for entry in 0..Sim.below(20) {
    rows.push(if Sim.below(8) == 0 { ["", " ", ""] } else { ["Rose {entry}", "1", "{entry + 1}"] })
  }

  column = sim.one_of([0, 0, 1, 2])
  for _ in 0..=Sim.below(2) {
    opening = Sim.below(rows.size)
    closing = sim.one_of([opening, Sim.below(rows.size)])
    rows[opening][column].insert(0, sim.one_of(["\"", " \""]))
    rows[closing][column].add(sim.one_of(["\"", "\" ", ""]))
  }

  ending = sim.one_of(["\n", "\r\n"])
  rows.map(row => row.join(",") + ending)
}

fn mistake_on_a_line(lines: [Text]) -> Mistake? {
  :refused(mistake) = answer(lines.join(""), :uneven([]), :pipe) else return none
  if mistake.line is none { none } else { mistake }
}

// This doesn't use the plain reader, which could share a belief about where a row ends.
test "each line is one row, whatever the other lines hold" (piece_sizes: List<u8>) {
  lines = lines_with_quotes()
  match answer(lines.join(""), :uneven(piece_sizes.map(size => Int(size))), :pipe) {
    :without_classes(_, rankings) =>
      expect rankings[0].size == lines[1..].count(line => not has_no_text(line))
    :with_classes(_, _) => panic("these scorecards have no Class column")
    :refused(mistake) => if mistake.line is some(line) {
      expect mistake_on_a_line(lines[..line]) == mistake
      expect mistake_on_a_line(lines[..line - 1]) is none
    }
  }
}

fn has_no_text(line: Str) -> Bool { line.bytes.all(byte => byte is ',' | '"' or byte.is_space()) }

test "a class's rows needn't be together, and its panel is whoever placed its first entry" {
  :with_classes(judges, found) =
    read_cards(helpers.four_classes, :even(each(1, 4096))) else panic("there are classes")
  expect judges == ["Ann", "Bob", "Cy", "Di", "Eve"]
  expect found.map(class => class.name) == ["Roses", "Sweet peas", "Ferns", "Dahlias"]
  expect found.map(class => class.panel) == [[0, 1, 2], [0, 1, 3], [0, 4], [1, 3]]
  expect rankings_in(found[0].places) == [[1, 2, 3, 4], [1, 3, 2, 4], [4, 2, 3, 1]]
}

test "mistakes in a header with classes" {
  expect refusal(each("Class", "Class,Ann,Bob", "Class,Class,Entry,Ann,Bob"))
    .starts_with("line 1: the first row must be \"Entry\" and")
  expect refusal("Class,Entry,Ann") == "line 1: it takes at least two judges to compare"
  expect refusal("Class,Entry,Ann,,Bo") == "line 1: the judge in column 4 has no name"

  header = " cLASS ,Entry" + List.filled_by(1000, i => ",J{i + 1}").join("")
  expect refusal(header) == "it takes at least two entries to compare rankings"
  expect refusal("{header},J0").starts_with("line 1: found 1,001 judges")
}

test "a row's class is checked first, then its name, and then its places from left to right" {
  start = "Class,Entry,Ann,Bob,Cy\nRoses,1,1,,2\n"
  not_on_panel = "line 3: Bob placed this entry, but not the first of its class, on line 2"
  expect refusal(start) == "it takes at least two entries to compare rankings"
  expect refusal(start + "\u{feff} ,,1") == "line 3: the entry has no class"
  expect refusal(start + each("Roses", "Ferns, ,1")) == "line 3: the entry has no name"
  expect refusal(start + "\u{feff}Class,Entry,1,2,3") == "line 3: {called_entry}"
  expect refusal(start + "Roses,1") == "line 3: the entry \"1\" is also on line 2"
  expect refusal(start + "Ferns,1,,") == "line 3: found 2 places for 3 judges"
  expect refusal(start + "Ferns,1,1,2") == "line 3: found 2 places for 3 judges"
  expect refusal(start + "Ferns,1,, ,\"\"") == "line 3: nobody placed this entry"
  expect refusal(start + "Ferns,1,,x,").starts_with("line 3: Bob's place is \"x\"")
  expect refusal(start + "Roses,2,,,") == "line 3: Ann gave this entry no place"
  expect refusal(start + "Roses,2,,1,1") == "line 3: Ann gave this entry no place"
  expect refusal(start + "Roses,2,1,{each("1", "0", "-")},") == not_on_panel
}

test "each class keeps to its own panel" {
  start = "Class,Entry,Ann,Bob,Cy\nRoses,1,1,2,\n"
  expect refusal(start + "Irises,1,1,1,2\nIrises,2,2,2,1\nRoses,2,2,1,1")
    == "line 5: Cy placed this entry, but not the first of its class, on line 2"
  expect refusal(start + "Irises,1,1,,2\nIrises,2,2,,1\nRoses,2,2,,")
    == "line 5: Bob gave this entry no place"
}

test "an entry's name need only be unique in its class" {
  start = "class,ENTRY,Ann,Bob\nRoses,Peace,1,2\nIrises,Peace,1,1\n"
  expect refusal(start + "Rose,sPeace,,1\nEntry,Class,1,") == "accepted"
  expect refusal(start + each("", byte_order_mark) + "roses,PEACE,2,1")
    == "line 4: the entry \"PEACE\" is also on line 2"
}
