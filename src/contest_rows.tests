import random
import sim
import ./helpers
import ./invented { Show }
import ./reading {
  Source, accepted_show, answer, called_entry, padding, plain_answer, refusal, unclosed,
}

test "a column is a judge, and a row is an entry" {
  expect accepted_show("Entry,Ann,Bo\nRose,1,30\nIris,2,10\nLily,2,2147483647\n") == Show {
    judges: ["Ann", "Bo"],
    entries: ["Rose", "Iris", "Lily"],
    rankings: [[1, 2, 2], [30, 10, 2_147_483_647]],
  }
}

test "mistakes in an entry's row" {
  start = "Entry,Ann,Bo\nRose,1,2\n"
  expect refusal(start) == "it takes at least two entries to compare rankings"
  expect refusal(start + ",2,1") == "line 3: the entry has no name"
  expect refusal(start + "rose ,2,1") == "line 3: the entry \"rose\" is also on line 2"
  expect refusal(start + "Iris,2") == "line 3: found 1 place for 2 judges"
  expect refusal(start + "Iris,2,1,3") == "line 3: found 3 places for 2 judges"
  expect refusal(start + "Iris,2,") == "line 3: Bo gave this entry no place"
  expect refusal(start + "\"Iris,2,1") == "line 3: {unclosed}"
  expect refusal(concat([start, "Ir", [0xed], "s,2,1"]))
    == "line 3: this isn't UTF-8 text. Save the scorecards as CSV in UTF-8"
}

test "a place is a whole number in range" {
  cell = each("0", "-1", "2.5", "1st", "2147483648", "99999999999999999999999")
  expect refusal("Entry,Ann,Bo\nRose,1,{cell}")
    == "line 2: Bo's place is \"{cell}\", but must be a whole number from 1 to 2,147,483,647"
}

test "a repeated header isn't counted as an entry" {
  expect refusal("Entry,1,2,3\nRose,1,2,1\nIris,2,1,2\nEntry,1,2,3\nTulip,3,3,3\nLily,4,4,4\n")
    == "line 4: {called_entry}"
}

test "a repeated header is reported ahead of its places" {
  places = each(",Ann,Bob", "", ",1", ",1,", ",1,2,3")
  expect refusal("Entry,Ann,Bob\nRose,1,1\nIris,2,2\n\n\" ENTRY \"{places}\nLily,3,3\n")
    == "line 5: {called_entry}"
}

test "two of Excel's files that were joined are refused at the second header" {
  header = "\u{feff}Entry,1,2,3\r\n"
  cards = "{header}Rose,1,2,1\r\nIris,2,1,2\r\n{header}Fern,3,3,3\r\nLily,4,4,4\r\n"
  expect refusal(cards) == "line 4: {called_entry}"
}

// Leaving every row to the CSV reader would be just as right, so nothing else would notice.
test "usual rows are read with SIMD" {
  var entries = ContestRows.new(["Ann", "Bo"]), lines_read: Size = 1
  rows = "Rose,1,2\nZoë's iris,20,1\r\n{"Long ".repeat(20)},3,80000\n\"Lily, red\",4,4\n"
  expect entries.read_simple_rows(rows + padding, 0, edit lines_read) == rows.size
}

const odd_names: List<Text> = [
  "",
  " ",
  "Rose 1",
  "rose 1 ",
  " ROSE 2",
  "Rose  1",
  "Rose\t1",
  "Rose \u{200b} 1",
  "\u{200e}",
  "Entry",
  "\"eNTRY \"",
  "Entry 1",
  "Zoë",
  "ZOE\u{308}",
  "\" rose 1\"",
  "\"a,b\"",
  "\"a\"\"b\"",
  "\"a\" ",
  " \"rose 1\"",
  " \"a,\nb\" ",
  " \"a",
  "\u{feff} \"a\"",
  "\"a\rb\"",
  "\"\"",
  "\"a",
  "\"Rose 3\"",
  "\"a,\nb\"",
  "a\"b",
  "a\rb",
  "\tRose 0",
  "Rose 0\u{a0}",
  "\u{212a}",
  "k",
  "\u{feff}x",
  "12",
  "@[`\{",
  "`\{@[",
  "\u{7f}",
]

const odd_places: List<Text> = [
  "", "0", "00000000", "0000001", "00000001", "9999999", "10000000", "2147483647", "2147483648",
  " 5", "5 ", "\"5\"", "5\r", "+5", "5,5", "/", ":", "٣",
]

test "each odd name and place is read as the plain reader reads it" {
  start = "Entry,Ann,Bo\nRose 1,1,2\nzoë,2,1\nk,3,3\n"
  for row in odd_names.map(name => "{name},5,6") + odd_places.map(place => "Lily,5,{place}") {
    cards = "{start}{row}\nIris,4,4{padding}"
    expect answer(cards) == plain_answer(cards)
  }
}

// Makes scorecards in which about one part in `rarity` is odd or wrong.
fn any_cards(judge_count: Int, rarity: Int) -> Text {
  ending = sim.one_of(["\n", "\r\n"])
  largest = sim.one_of([9, 2000, 80_000, 9_999_999])
  var text = "Entry"
  for judge in 0..judge_count { text.add(",J{judge}") }
  for entry in 0..Sim.below(12) {
    text.add(
      if Sim.below(rarity) == 0 { sim.one_of(["\n\n", "\n,,\n", "\r\n", "\r"]) } else { ending }
    )
    stem = "Rose".pad_end(sim.one_of([4, 4, 4, Sim.below(90)]), 'x')
    text.add(if Sim.below(rarity) == 0 { sim.one_of(odd_names) } else { "{stem} {entry}" })
    odd_judge = Sim.below(rarity * judge_count)
    for judge in 0..judge_count {
      text.add(
        if judge == odd_judge { ",{sim.one_of(odd_places)}" } else { ",{1 + Sim.below(largest)}" }
      )
    }
  }

  text + sim.one_of([ending, "", padding.replace("\n", ending)])
}

test "generated scorecards are read as the plain reader reads them" (piece_size: u8) {
  cards = any_cards(sim.one_of([2, 3, 30, 32, 33, 70]), sim.one_of([3, 20, 1000]))
  expect answer(cards, :even(sim.one_of([Int(piece_size) + 1, 4096]))) == plain_answer(cards)
}

// A row's route depends on where it is, so the two have to agree about every odd name and place.
test "reordering rows changes no tally, nor whether they're accepted" (seed: Int) {
  var lines = any_cards(3, sim.one_of([8, 1000])).split('\n').map(line => line + "\n")
  before = answer(lines.join(""), source: :pipe)
  var rng = random.new(seed)
  rng.shuffle(edit lines[1..])
  after = answer(lines.join(""), source: :pipe)
  match before {
    :without_classes(_, rankings) => expect after is :without_classes(_, moved)
      and helpers.tally_all(moved) == helpers.tally_all(rankings)
    :with_classes(_, _) => panic("these scorecards have no Class column")
    :refused(_) => expect after is :refused(_)
  }
}

const short_cards = "Entry,A,B\nr,1,20\nR r,3,4\r\n\"r,\",70000,6\nrr,7,8\n" + padding

test "the answer is the same by either route, whatever byte is in a name or a place" {
  var cards = copy short_cards.bytes
  at = each(17, 18, 20, 21, 23, 24, 25, 26, 28, 29)
  for byte in 0..256 {
    cards[at] = u8(byte)
    expect answer(cards) == plain_answer(cards)
  }
}

const scraps: List<Text> = [
  "",
  ",",
  ",",
  "\n",
  "\r",
  "\r\n",
  "\"",
  "\"\"",
  " \"",
  "\" ",
  " ",
  "0",
  "9",
  "0000000",
  "r",
  "R",
  "é",
  "\u{feff}",
  "\u{a0}",
  "\u{85}",
  "\u{ad}",
  "\u{0}",
  "\nr,1,1",
]

test "damaged scorecards get the plain reader's answer, in any pieces" (piece_sizes: List<u8>) {
  var cards = copy (if Sim.below(2) == 0 { short_cards } else { any_cards(3, 1000) }).bytes
  for _ in 0..=Sim.below(4) {
    at = Sim.below(max(cards.size - padding.size + 10, 1))
    cards = concat([cards[..at], sim.one_of(scraps), cards[min(at + Sim.below(3), cards.size)..]])
  }

  source: Source = if Sim.below(2) == 0 {
    :resized_file(Sim.below(2 * cards.size + 1))
  } else {
    :pipe
  }

  sizes = piece_sizes.map(size => Int(size)) + [sim.one_of([0, cards.size])]
  expect answer(cards, :uneven(sizes), source) == plain_answer(cards)
}
