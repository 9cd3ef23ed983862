fn refusal(bytes: [u8]) -> Text {
  _ = parse(bytes) catch mistake { return mistake.message() }
  "accepted"
}

test "a column is a judge, and a row is an entry" {
  expect parse("Entry,Ann,Bo\nRose,1,30\nIris,2,10\nLily,2,2147483647\n") == Show {
    judges: ["Ann", "Bo"],
    entries: ["Rose", "Iris", "Lily"],
    rankings: [[1, 2, 2], [30, 10, 2_147_483_647]],
  }
}

test "a spreadsheet's marks, quotes, spaces and empty rows are understood" {
  expect parse("\u{feff}ENTRY, Zoë ,\"Lee, B\"\r\n\r\nRose, 1 ,02\r\n,,\r\nIris,2,1")
    == Show { judges: ["Zoë", "Lee, B"], entries: ["Rose", "Iris"], rankings: [[1, 2], [2, 1]] }
}

expect parse("Entry,A\u{1b}[2J,B\nRose,1,1\nIris,2,2").judges[0] == "A\u{fffd}[2J"

test "mistakes in the header" {
  no_header = "the first row must be \"Entry\" and the judges' names, with commas between"
  expect refusal("") == no_header
  expect refusal(each("Rose,1,2\nIris,2,1\nLily,3,3", "Entry;Ann;Bo")) == "line 1: {no_header}"
  expect refusal("\nEntry,Ann\n") == "line 2: it takes at least two judges to compare"
  expect refusal("Entry,Ann, ,Bo") == "line 1: the judge in column 3 has no name"
  expect refusal("Entry,Ann,Bo,ANN") == "line 1: two judges are called \"ANN\""
}

test "mistakes in an entry's row" {
  start = "Entry,Ann,Bo\nRose,1,2\n"
  expect refusal(start) == "it takes at least two entries to compare rankings"
  expect refusal(start + ",2,1") == "line 3: the entry has no name"
  expect refusal(start + "rose ,2,1") == "line 3: the entry \"rose\" is also on line 2"
  expect refusal(start + "Iris,2") == "line 3: found 1 place for 2 judges"
  expect refusal(start + "Iris,2,1,3") == "line 3: found 3 places for 2 judges"
  expect refusal(start + "Iris,2,") == "line 3: Bo gave this entry no place"
  expect refusal(start + "\"Iris,2,1") == "line 3: a quote isn't closed"
  expect refusal(concat([start, "Ir", [0xed], "s,2,1"]))
    == "line 3: this isn't UTF-8 text. Save the scorecards as CSV in UTF-8"
}

test "a place is a whole number in range" {
  cell = each("0", "-1", "2.5", "1st", "2147483648", "99999999999999999999999")
  expect refusal("Entry,Ann,Bo\nRose,1,{cell}")
    == "line 2: Bo's place is \"{cell}\", but must be a whole number from 1 to 2,147,483,647"
}

test "damaged scorecards are read or refused, without a panic" (position: u16, new_byte: u8?) {
  var input = copy "Entry,Zoë,\"Lee, B\"\r\nRose,1,2\n,,\nIris,20,1\n".bytes
  index = Int(position) % input.size
  if new_byte is some(byte) { input[index] = byte } else { input.truncate(index) }
  expect not refusal(input).is_empty()
}
