// These tests run the real main on a simulated machine.
import tasks
import server/scenarios { CommandResult, run_command, start_command }
import ./helpers { four_classes }
import ./reading { read_cards }

const cards = "Entry,Ann,\"Lee, B\",=Cy\nRose,1,3,1\nIris,2,1,1\nLily,3,1,1\n"

pub fn with_tool(scene: fn()) {
  scenarios.run(main, autostart: false, files: [("cards.csv", cards)], scene)
}

test "tallies prints a row for each pair of judges, from a file or a pipe" with scenarios {
  expected = """
    First judge,Second judge,Alike,Reversed,First tied,Second tied,Both tied,Tau
    "Ann","Lee, B","0","2","0","1","0","-0.816496580"
    "Ann","'=Cy","0","0","0","3","0",""
    "Lee, B","'=Cy","0","0","0","2","1",""

    """
  with_tool(() => {
    expect run_command("tallies cards.csv") == CommandResult { stdout: expected }
    expect run_command("tallies -", input: cards) == CommandResult { stdout: expected }
  })
}

test "tallies counts each kind of tie, however the places are written" with scenarios {
  input = """
    Entry,Ann,"Lee, B",=Cy
    Rose 1,1,01,4
    Rose 2,2,03,4
    Rose 3,2,03,4
    Rose 4,7,02,4
    Rose 5,7,09,4
    Rose 6,2147483647,09,4

    """
  expected = """
    First judge,Second judge,Alike,Reversed,First tied,Second tied,Both tied,Tau
    Ann,"Lee, B",10,2,1,1,1,0.615384615
    "Ann","'=Cy","0","0","0","13","2",""
    "Lee, B","'=Cy","0","0","0","13","2",""

    """
  with_tool(() => {
    expect run_command("tallies -", input: input) == CommandResult { stdout: expected }
  })
}

test "every line but an empty row is counted, even a row of totals" with scenarios {
  input = "Entry,Ann,Bob\r\nEntry 1,1,2\r\n\r\nRe-entry,2,1\r\n,,\r\n"
    + " \"Fern, 12\"\" pot\" ,3,\"3\"\r\nTotal,4,\"3\""
  expected = """
    First judge,Second judge,Alike,Reversed,First tied,Second tied,Both tied,Tau
    Ann,Bob,4,1,0,1,0,0.547722557

    """
  with_tool(() => {
    expect run_command("tallies -", input: input) == CommandResult { stdout: expected }
  })
}

test "tallies adds up the classes, and lists judges who share no pair too" with scenarios {
  expected = """
    First judge,Second judge,Alike,Reversed,First tied,Second tied,Both tied,Tau
    Ann,Bob,7,1,0,1,0,0.707106781
    "Ann","Cy","1","5","0","0","0","-0.666666666"
    Ann,Di,2,1,0,0,0,0.333333333
    Ann,Eve,0,0,0,0,0,
    "Bob","Cy","0","6","0","0","0","-1.000000000"
    Bob,Di,7,1,1,0,0,0.707106781
    Bob,Eve,0,0,0,0,0,
    Cy,Di,0,0,0,0,0,
    Cy,Eve,0,0,0,0,0,
    Di,Eve,0,0,0,0,0,

    """
  with_tool(() => {
    expect run_command("tallies -", input: four_classes) == CommandResult { stdout: expected }
  })
}

test "report prints the report" with scenarios {
  with_tool(() => {
    expect run_command("report cards.csv")
      == CommandResult { stdout: report.write(read_cards(cards)) }
  })
}

test "nine judges take two panels, and all who are level are named" with scenarios {
  input = """
    Entry,Ann,Bob,Cy,Di,Eve,Flo,Gus,Hal,Ivy
    Rose 1,1,1,2,1,1,3,2,5,50
    Rose 2,2,2,1,2,3,1,3,4,40
    Rose 3,3,3,3,3,3,2,1,3,30
    Rose 4,4,4,4,5,3,5,4,2,20
    Rose 5,5,5,5,4,5,4,4,1,10

    """
  expected = """
    9 judges, 5 entries

    Agreement (Kendall's tau-b): 1 is the same order, 0 unrelated, -1 the opposite
                   1       2       3       4       5       6       7       8
      1  Ann       .   1.000   0.800   0.800   0.837   0.400   0.527  -1.000
      2  Bob   1.000       .   0.800   0.800   0.837   0.400   0.527  -1.000
      3  Cy    0.800   0.800       .   0.600   0.598   0.600   0.316  -0.800
      4  Di    0.800   0.800   0.600       .   0.598   0.600   0.527  -0.800
      5  Eve   0.837   0.837   0.598   0.598       .   0.120   0.504  -0.837
      6  Flo   0.400   0.400   0.600   0.600   0.120       .   0.527  -0.400
      7  Gus   0.527   0.527   0.316   0.527   0.504   0.527       .  -0.527
      8  Hal  -1.000  -1.000  -0.800  -0.800  -0.837  -0.400  -0.527       .
      9  Ivy  -1.000  -1.000  -0.800  -0.800  -0.837  -0.400  -0.527   1.000

                   9
      1  Ann  -1.000
      2  Bob  -1.000
      3  Cy   -0.800
      4  Di   -0.800
      5  Eve  -0.837
      6  Flo  -0.400
      7  Gus  -0.527
      8  Hal   1.000
      9  Ivy       .

    Average agreement with the others
      Ann   0.295
      Bob   0.295
      Di    0.291
      Cy    0.264
      Gus   0.234
      Flo   0.231
      Eve   0.227
      Hal  -0.545
      Ivy  -0.545

    Closest pairs
      Ann and Bob  1.000  0 of 10 pairs of entries reversed
      Hal and Ivy  1.000  0 of 10 pairs of entries reversed
      Ann and Eve  0.837  0 of 10 pairs of entries reversed
      Bob and Eve  0.837  0 of 10 pairs of entries reversed

    Furthest from the rest
      Hal, with an average agreement of -0.545
      Ivy, with an average agreement of -0.545

    """
  with_tool(() => {
    expect run_command("report -", input: input) == CommandResult { stdout: expected }
  })
}

test "nobody is furthest when three judges' averages are the same" with scenarios {
  input = "Entry,Ann,Bob,Cy\nRose 1,1,2,3\nRose 2,2,3,1\nRose 3,3,1,2\n"
  expected = """
    3 judges, 3 entries

    Agreement (Kendall's tau-b): 1 is the same order, 0 unrelated, -1 the opposite
                   1       2       3
      1  Ann       .  -0.333  -0.333
      2  Bob  -0.333       .  -0.333
      3  Cy   -0.333  -0.333       .

    Average agreement with the others
      Ann  -0.333
      Bob  -0.333
      Cy   -0.333

    Closest pairs
      Ann and Bob  -0.333  2 of 3 pairs of entries reversed
      Ann and Cy   -0.333  2 of 3 pairs of entries reversed
      Bob and Cy   -0.333  2 of 3 pairs of entries reversed

    Furthest from the rest
      Nobody, since all the averages are the same.

    """
  with_tool(() => {
    expect run_command("report -", input: input) == CommandResult { stdout: expected }
  })
}

test "one reversal in 4,950 pairs isn't shown as a perfect score" with scenarios {
  var input = "Entry,Ann,Bob,Cy\nRose 1,1,2,100\nRose 2,2,1,99\n"
  for entry in 3..=100 { input.add("Rose {entry},{entry},{entry},{101 - entry}\n") }

  expected = """
    3 judges, 100 entries

    Agreement (Kendall's tau-b): 1 is the same order, 0 unrelated, -1 the opposite
                   1       2       3
      1  Ann       .   0.999  -1.000
      2  Bob   0.999       .  -0.999
      3  Cy   -1.000  -0.999       .

    Average agreement with the others
      Bob   0.000
      Ann   0.000
      Cy   -0.999

    Closest pairs
      Ann and Bob   0.999      1 of 4,950 pairs of entries reversed
      Bob and Cy   -0.999  4,949 of 4,950 pairs of entries reversed
      Ann and Cy   -1.000  4,950 of 4,950 pairs of entries reversed

    Furthest from the rest
      Cy, with an average agreement of -0.999

    """
  with_tool(() => {
    expect run_command("report -", input: input) == CommandResult { stdout: expected }
  })
}

test "--class prints what the class would get alone, with only its panel" with scenarios {
  command = each("report", "tallies")
  (name, alone) = each(
    ("sweet PEAS", "Entry,Ann,Bob,Di\n1,1,1,2\n2,2,1,1\n3,3,3,3\n"),
    (" dahlias ", "Entry,Bob,Di\n1,1,1\n2,2,2\n3,3,4\n4,4,3\n"),
  )
  with_tool(() => {
    expect run_command("{command} --class '{name}' -", input: four_classes)
      == CommandResult { stdout: run_command("{command} -", input: alone).stdout }
  })
}

test "one class's report says nothing of classes" with scenarios {
  expected = """
    3 judges, 3 entries

    Agreement (Kendall's tau-b): 1 is the same order, 0 unrelated, -1 the opposite
                   1       2       3
      1  Ann       .   0.816   0.333
      2  Bob   0.816       .   0.816
      3  Di    0.333   0.816       .

    Average agreement with the others
      Bob  0.816
      Ann  0.575
      Di   0.575

    Closest pairs
      Ann and Bob  0.816  0 of 3 pairs of entries reversed
      Bob and Di   0.816  0 of 3 pairs of entries reversed
      Ann and Di   0.333  1 of 3 pairs of entries reversed

    Furthest from the rest
      Ann, with an average agreement of 0.575
      Di, with an average agreement of 0.575

    """
  with_tool(() => {
    expect run_command("report --class 'sweet PEAS' -", input: four_classes)
      == CommandResult { stdout: expected }
    expect run_command("report --class R -", input: "Class,Entry,A,B\nR,1,1,1\nR,2,2,1").stdout
      .contains("\nB tied every entry")
  })
}

test "a missing class exits with 2, also in a file without classes" with scenarios {
  (name, input) = (each("Rose", ""), each(four_classes, cards))
  with_tool(() => {
    expect run_command("report --class={name} -", input: input)
      == CommandResult { exit_code: 2, stderr: "judges: there's no class called \"{name}\"\n" }
  })
}

test "a file without classes has no class named after its entries" with scenarios {
  with_tool(() => {
    expect run_command("report --class Roses -", input: "Entry,Ann,Bob\nRose,1,2\nIris,2,1\n")
      == CommandResult { exit_code: 2, stderr: "judges: there's no class called \"Roses\"\n" }
  })
}

test "a class with one entry or one judge exits with 2" with scenarios {
  name = each("Ferns", "IRISES")
  input = four_classes + "Irises,1,,1,,,\nIrises,2,,2,,,\n"
  message = "judges: the class \"{name}\" needs at least two entries and two judges\n"
  with_tool(() => {
    expect run_command("tallies --class {name} -", input: input)
      == CommandResult { exit_code: 2, stderr: message }
  })
}

test "--class checks the whole file first" with scenarios {
  input = "Class,Entry,Ann,Bob,Cy\nRoses,1,1,2,\nIrises,1,1,1,2\nIrises,2,2,2,1\nRoses,2,2,1,1\n"
  message = "judges: line 5: Cy placed this entry, but not the first of its class, on line 2\n"
  with_tool(() => {
    expect run_command("report --class {each("Irises", "Ferns")} -", input: input)
      == CommandResult { exit_code: 1, stderr: message }
  })
}

test "the help explains classes" with scenarios {
  with_tool(() => {
    expect run_command("--help").stdout.contains("larger classes weigh more")
    expect run_command("{each("report", "tallies")} --help").stdout.contains("--class NAME")
  })
}

test "--closest works with or without classes" with scenarios {
  (input, limit) = (each(cards, four_classes), each(1, 2, 5, Int.max_value()))
  with_tool(() => {
    expect run_command("report --closest {limit} -", input: input)
      == CommandResult { stdout: report.write(read_cards(input), limit) }
  })
}

test "--closest and --class work together, in either order" with scenarios {
  options = each("--closest 1 --class roses", "--class roses --closest 1")
  expected = """
    3 judges, 4 entries

    Agreement (Kendall's tau-b): 1 is the same order, 0 unrelated, -1 the opposite
                   1       2       3
      1  Ann       .   0.667  -0.667
      2  Bob   0.667       .  -1.000
      3  Cy   -0.667  -1.000       .

    Average agreement with the others
      Ann   0.000
      Bob  -0.167
      Cy   -0.833

    Closest pairs
      Ann and Bob  0.667  1 of 6 pairs of entries reversed

    Furthest from the rest
      Cy, with an average agreement of -0.833

    """
  with_tool(() => {
    expect run_command("report {options} -", input: four_classes)
      == CommandResult { stdout: expected }
  })
}

test "a wrong --closest exits with 2, ahead of a mistake in the scorecards" with scenarios {
  (value, problem) = each(
    ("0", "must be at least 1"),
    ("-3", "must be at least 1"),
    ("2.5", "has to be an integer"),
    ("ten", "has to be an integer"),
    ("''", "has to be an integer"),
    ("9223372036854775808", "is out of range"),
  )
  with_tool(() => {
    expect run_command("report --closest {value} -", input: "Entry,Ann,Bob\nRose,1,\nIris,2,1\n")
      == CommandResult { exit_code: 2, stderr: "judges: --closest {problem} (see --help)\n" }
  })
}

test "only report takes --closest" with scenarios {
  with_tool(() => {
    refused = run_command(each("tallies --closest 2 cards.csv", "invent --closest 2"))
    expect refused.exit_code == 2 and refused.stdout.is_empty()
    expect refused.stderr.starts_with("judges: unknown option --closest")
  })
}

test "report's help explains --closest" with scenarios {
  with_tool(() => {
    help = run_command("report --help").stdout
    expect help.contains("--closest N") and help.contains("or fewer if pairs with equal scores")
  })
}

test "a mistake in the scorecards exits with 1, and prints no results" with scenarios {
  with_tool(() => {
    expect run_command(each("report -", "tallies -"), input: cards + "Aster,4,,1\n")
      == CommandResult { exit_code: 1, stderr: "judges: line 5: Lee, B gave this entry no place\n" }
  })
}

test "a place that's too large is reported ahead of a later repeated entry" with scenarios {
  var rows = List.filled_by(40, i => "Rose {i + 1},{i + 1},{i + 1}\n")
  rows[19] = "Rose 20,20,2147483648\n"
  rows[29] = "rose 1,30,30\n"
  message = "Bob's place is \"2147483648\", but must be a whole number from 1 to 2,147,483,647"
  with_tool(() => {
    expect run_command("report -", input: "Entry,Ann,Bob\n" + rows.join(""))
      == CommandResult { exit_code: 1, stderr: "judges: line 21: {message}\n" }
  })
}

test "an entry that's repeated in its class is reported ahead of its places" with scenarios {
  input = "Class,Entry,Ann,Bob,Cy\nRoses,Peace,1,2,\nRoses,Iceberg,2,1,\nROSES,peace,1\n"
  message = "judges: line 4: the entry \"peace\" is also on line 2\n"
  with_tool(() => {
    expect run_command("tallies -", input: input) == CommandResult { exit_code: 1, stderr: message }
  })
}

test "more than 1,000 judges are refused" with scenarios {
  header = "Entry" + List.filled_by(1001, i => ",J{i + 1}").join("")
  message = "found 1,001 judges, but the most is 1,000. Judges go across, and entries go down"
  with_tool(() => {
    var input = copy header
    for entry in 1..=2 {
      input.add("\nRose {entry}" + ",{entry}".repeat(1001))
      for command in ["report -", "tallies -"] {
        expect run_command(command, input: input)
          == CommandResult { exit_code: 1, stderr: "judges: line 1: {message}\n" }
      }
    }
  })
}

test "invent prints scorecards that report can read" with scenarios {
  with_tool(() => {
    made_up = run_command("invent --judges 3 --entries 5 --seed 7").stdout
    expect run_command("report -", input: made_up).stdout.starts_with("3 judges, 5 entries\n")
    expect run_command("invent --judges 1").exit_code == 2
  })
}

test "invent prints the same show for a seed as it always has" with scenarios {
  expected = """
    Entry,Judge 1,Judge 2,Judge 3
    Rose 1,4,1,2
    Dahlia 2,5,5,1
    Iris 3,3,3,3
    Peony 4,2,4,4
    Tulip 5,1,2,5

    """
  with_tool(() => {
    expect run_command("invent --judges 3 --entries 5 --seed 7")
      == CommandResult { stdout: expected }
  })
}

test "invent refuses more than 1,000 judges" with scenarios {
  with_tool(() => {
    refused = run_command("invent --judges 1001 --entries 2")
    expect refused.exit_code == 2 and refused.stdout.is_empty()
    expect refused.stderr == "judges: --judges must be 2 to 1,000 (see --help)\n"
  })
}

test "invent refuses more than 10,000,000 places" with scenarios {
  options = each(
    "--judges 1000 --entries 10001",
    "--judges 2 --entries 5000001",
    "--judges 3 --entries 3333334",
    "--entries 2147483647",
    "--entries 9223372036854775807",
  )
  message = "judges: judges times entries may be at most 10,000,000 (see --help)\n"
  with_tool(() => {
    expect run_command("invent {options}") == CommandResult { exit_code: 2, stderr: message }
  })
}

test "invent's help gives its limits" with scenarios {
  with_tool(() => {
    help = run_command("invent --help").stdout
    expect help.contains("2 to 1,000") and help.contains("10,000,000")
  })
}

test "a missing file or a wrong command exits with 2" with scenarios {
  with_tool(() => {
    expect run_command("tallies x")
      == CommandResult { exit_code: 2, stderr: "judges: \"x\": no such file or folder\n" }
    expect run_command("prune cards.csv").exit_code == 2
  })
}

test "a reader that goes away ends the tool with 141" with scenarios {
  with_tool(() => {
    process = start_command("tallies cards.csv")
    process.close_output()
    expect process.wait_for_exit(1m) == 141
  })
}

test "the answer is the same however slowly a pipe brings the scorecards" with scenarios {
  rows = List.filled_by(30, i => "Zoë {i},{1 + i % 7},{30 - i}\r\n").join("")
  input = "Entry,Ann,Bo\n{rows}{each("Iris,1,1", "ZOË 3,1,1\n")}"
  piece_size = each(1, 7, 150)
  with_tool(() => {
    process = start_command("tallies -")
    for piece in input.bytes.chunks(piece_size) {
      process.type_bytes(piece)
      _ = tasks.sleep(1ms)
    }

    process.close_input()
    at_once = run_command("tallies -", input: input)
    expect process.wait_for_exit(1m) == at_once.exit_code
    expect process.stdout() == at_once.stdout and process.stderr() == at_once.stderr
  })
}
