import ./reading { accepted_show, refusal }

test "mistakes in the header" {
  no_header = "the first row must be \"Entry\" and the judges' names, with commas between"
  expect refusal("") == no_header
  expect refusal(each("Rose,1,2\nIris,2,1\nLily,3,3", "Entry;Ann;Bo")) == "line 1: {no_header}"
  expect refusal("\nEntry,Ann\n") == "line 2: it takes at least two judges to compare"
  expect refusal("Entry,Ann, ,Bo") == "line 1: the judge in column 3 has no name"
  expect refusal("Entry,Ann,Bo,ANN") == "line 1: two judges are called \"ANN\""
}

test "mistakes in a header with classes" {
  expect refusal(each("Class", "Class,Ann,Bob", "Class,Class,Entry,Ann,Bob"))
    .starts_with("line 1: the first row must be \"Entry\" and")
  expect refusal("Class,Entry,Ann") == "line 1: it takes at least two judges to compare"
  expect refusal("Class,Entry,Ann,,Bo") == "line 1: the judge in column 4 has no name"

  header = " cLASS ,Entry" + List.filled_by(1000, i => ",J{i + 1}").join("")
  expect refusal(header) == "it takes at least two entries to compare rankings"
  expect refusal("{header},J0").starts_with("line 1: found 1,001 judges")
}

test "there may be 1,000 judges, and more are refused ahead of their names" {
  header = "Entry" + List.filled_by(1000, i => ",J{i + 1}").join("")
  places = ",1".repeat(1000)
  expect accepted_show("{header}\nRose{places}\nIris{places}\n").judges.size == 1000
  expect refusal("{header}\nRose{places}\n") == "it takes at least two entries to compare rankings"
  expect refusal("\n{header},{each("J1001", "j1", "")}\nRose{places}\n")
    == "line 2: found 1,001 judges, but the most is 1,000. Judges go across, and entries go down"
}

expect accepted_show("Entry,A\u{1b}[2J,B\nRose,1,1\nIris,2,2").judges[0] == "A\u{fffd}[2J"
