// How the input is cut into lines and cells, whatever it holds and however it arrives.
import sim
import ./helpers
import ./invented { Show }
import ./reading {
  accepted_show, answer, byte_order_mark, padding, plain_answer, refusal, unclosed,
}

test "a spreadsheet's marks, quotes, spaces and empty rows are understood" {
  expect accepted_show("\u{feff}ENTRY, Zoë ,\"Lee, B\"\r\n\r\nRose, 1 ,02\r\n,,\r\nIris,2,1")
    == Show { judges: ["Zoë", "Lee, B"], entries: ["Rose", "Iris"], rankings: [[1, 2], [2, 1]] }
}

test "spaces around a cell are ignored, whether or not it's quoted" {
  (before, after, quote) = (each("", " ", "\t "), each("", " "), each("", "\""))
  rows: List<List<Text>> = [["Entry", "Ann", "Bo"], ["Rose", "1", "2"], ["Iris", "2", "1"]]
  lines = rows.map(row => row.map(cell => "{before}{quote}{cell}{quote}{after}").join(","))
  cards = each("", byte_order_mark) + lines.join(each("\n", "\r\n"))
  expect accepted_show(cards)
    == Show { judges: ["Ann", "Bo"], entries: ["Rose", "Iris"], rankings: [[1, 2], [2, 1]] }
}

expect accepted_show("Entry, Ann, \"Lee, B\"\nRose, 1, 2\nIris, 2, 1\n").judges == ["Ann", "Lee, B"]

test "a byte-order mark is ignored at the start of any line, whichever route reads it" {
  mark = byte_order_mark
  expect accepted_show(
    "\n{mark}Entry,A,B\n{mark}Rose,1,2\n{mark}\n{mark},,\n{mark}Iris,2,1"
  ).entries == ["Rose", "Iris"]
  expect refusal("Entry,A,B\nRose,1,2\n{mark}{each("Rose", " Rose", " \"Rose\"")},2,1")
    == "line 3: the entry \"Rose\" is also on line 2"
  expect refusal("Entry,A,B\nRose,1,2\n{mark},2,1") == "line 3: the entry has no name"
}

test "text that isn't UTF-8 is reported ahead of an earlier mistake" {
  expect refusal(concat(["Entry,A,B\nRose,1\nIris,1,2\n", [0xff], "\n"]), :even(each(1, 4096)))
    .starts_with("line 4: this isn't UTF-8")
}

test "a name can't run over several lines" {
  expect refusal(
    "Entry,A,B\nIris,1,2\n\n\"Red\nrose\",1,2\nLily,1,2\nlily,2,1\n",
    :even(each(1, 4096)),
  ) == "line 4: {unclosed}"
}

test "a quote has to be closed in the header, in a place and in an empty row, whatever follows" {
  rest = each("", "\n", "\r\n", "\n\"\nLily,3,3", "\r\n\",3\r\nLily,3,3")
  expect refusal("Entry,Ann,\"Bo{rest}") == "line 1: {unclosed}"
  row = each("Iris,2,\"1", "Iris, \"2", "\"Iris 12\"\",2,1", ",,\"")
  expect refusal("Entry,Ann,Bo\nRose,1,2\n{row}{rest}") == "line 3: {unclosed}"
}

test "an unclosed quote comes after an earlier mistake, and after text that isn't UTF-8" {
  expect refusal("Entry,A,B\nRose,1\n\"Iris,1,2\n") == "line 2: found 1 place for 2 judges"
  expect refusal(concat(["Entry,A,B\n\"Rose,1,2", padding, [0xff]]), :even(each(1, 4096)))
    .starts_with("line {2 + padding.size}: this isn't UTF-8")
}

test "two stray quotes don't join the rows between them" {
  expect refusal("Entry,Ann,Bob,Cy\n\"Peace rose,1,1,4\nIris,2,2,3\nFern 12\",3,4,1\nLily,4,3,2\n")
    == "line 2: {unclosed}"
}

test "a stray quote isn't blamed on a later line" {
  expect refusal("Entry,Ann,Bob\nRose,1,1\n\"Iris,2,2\nLily,3,3\n\"Fern, tall\",4,4\n")
    == "line 3: {unclosed}"
}

// Makes the lines of scorecards in which any cell may have a quote at either end, or at both.
fn lines_with_quotes() -> List<Text> {
  var rows: List<List<Text>> = [["Entry", "Ann", "Bo"]]
  for entry in 0..Sim.below(20) {
    rows.push(if Sim.below(8) == 0 { ["", " ", ""] } else { ["Rose {entry}", "1", "{entry + 1}"] })
  }

  column = sim.one_of([0, 0, 1, 2])
  for _ in 0..=Sim.below(2) {
    opening = Sim.below(rows.size)
    closing = sim.one_of([opening, Sim.below(rows.size)])
    rows[opening][column].insert(0, sim.one_of(["\"", " \""]))
    rows[closing][column].add(sim.one_of(["\"", "\" ", ""]))
  }

  ending = sim.one_of(["\n", "\r\n"])
  rows.map(row => row.join(",") + ending)
}

fn mistake_on_a_line(lines: [Text]) -> Mistake? {
  :refused(mistake) = answer(lines.join(""), :uneven([]), :pipe) else return none
  if mistake.line is none { none } else { mistake }
}

// This doesn't use the plain reader, which could share a belief about where a row ends.
test "each line is one row, whatever the other lines hold" (piece_sizes: List<u8>) {
  lines = lines_with_quotes()
  match answer(lines.join(""), :uneven(piece_sizes.map(size => Int(size))), :pipe) {
    :without_classes(_, rankings) =>
      expect rankings[0].size == lines[1..].count(line => not has_no_text(line))
    :with_classes(_, _) => panic("these scorecards have no Class column")
    :refused(mistake) => if mistake.line is some(line) {
      expect mistake_on_a_line(lines[..line]) == mistake
      expect mistake_on_a_line(lines[..line - 1]) is none
    }
  }
}

fn has_no_text(line: Str) -> Bool { line.bytes.all(byte => byte is ',' | '"' or byte.is_space()) }

test "padding lets every row be read as it arrives" {
  var parser = Parser.new(none)
  cards = each("Entry,Ann,Bo\nRose,1,2\nIris, 2,1\n", helpers.four_classes)
  expect parser.read_lines(cards + padding) >= cards.size
}

test "the answer is the same wherever the input is cut" {
  last_row = each("s,1,1", "RR,1,1", "s,1", "\"s\nt\",1,1", "\u{feff}é,1,1")
  cards = "Entry,A,B\n{"Long".repeat(30)},1,2\nrr,7,8\r\n{last_row}\r\n" + padding
  expected = plain_answer(cards)
  for cut in 0..=cards.size {
    expect answer(cards, :uneven([cut, cards.size]), :pipe) == expected
  }
}

test "damaged scorecards are read or refused, without a panic" (position: u16, new_byte: u8?) {
  var input = copy "Entry,Zoë,\"Lee, B\"\r\nRose,1,2\n,,\nIris,20,1\n".bytes
  index = Int(position) % input.size
  if new_byte is some(byte) { input[index] = byte } else { input.truncate(index) }
  expect answer(input) == plain_answer(input)
}
