import random
import sim
import ./helpers { findings_of }
import ./reading { read_cards }
import ./tally

fn report_of(cards: Str, limit: PairLimit? = none) -> Text { write(read_cards(cards), limit) }

const example_cards: [u8] = embed "../examples/spring-show.csv"
const example_report: [u8] = embed "../examples/spring-show.txt"

expect write(read_cards(example_cards)).bytes == example_report

test "scores are rounded to the nearest thousandth, but never up to perfect" {
  expect "{rounded(0.6665)} {rounded(-0.6665)} {rounded(0.666_499_999)}" == "0.667 -0.667 0.666"
  expect "{rounded(0.999_999)} {rounded(-0.999_999)}" == "0.999 -0.999"
  expect "{rounded(1)} {rounded(-1)} {rounded(-0.0001)}" == "1.000 -1.000 0.000"
}

test "of two judges, neither stands apart" {
  expect report_of("Entry,Ann,Bo\nRose,1,2\nIris,2,1").ends_with("""
    Closest pairs
      Ann and Bo  -1.000  1 of 1 pair of entries reversed

    Furthest from the rest
      Nobody, since all the averages are the same.

    """)
}

test "judges who are equally far from the rest are all named" {
  expect report_of("Entry,A,B,C,D,E\nRose,1,1,1,2,2\nIris,2,2,2,1,1").ends_with("""
    Furthest from the rest
      D, with an average agreement of -0.500
      E, with an average agreement of -0.500

    """)
}

// A and H both average exactly -0.0625, which is halfway between two thousandths.
test "equal averages are shown as the same number" {
  shown = report_of("""
    Entry,A,B,C,D,E,F,G,H,I,J,K,L,M,N,O,P,Q
    Rose,1,3,3,4,4,4,4,4,2,3,2,4,2,3,2,2,3
    Iris,1,1,3,1,1,1,3,4,2,1,2,2,1,1,1,3,4
    Lily,4,4,2,2,4,4,1,3,2,1,2,2,4,1,2,2,3
    Aster,4,4,1,1,4,1,4,3,3,1,3,3,2,1,3,1,3
    """)
  expect shown.contains("\n  A  -0.063\n  H  -0.063\n")
}

test "a show with no scores says so" {
  expect report_of("Entry,Ann,Bo\nRose,1,1\nIris,2,1").ends_with("""
    Bo tied every entry, so has no scores and is left out below.

    No two judges can be compared.

    """)
}

test "a ninth judge's column begins another panel, and wide letters line up" {
  cards = "Entry,花子,B,C,D,E,F,G,H,I\nRose,1,1,1,1,1,1,1,1,2\nIris,2,2,2,2,2,2,2,2,1"
  expect report_of(cards).contains("\n\n                9\n  1  花子  -1.000\n  2  B     -1.000\n")
}

// The plain way to lay out the table, with a Text for each cell.
fn plain_agreement_table(judges: [Text], found: Findings) -> Text {
  var panels = List<Text>()
  for start in 0..judges.size by panel_width {
    columns = List.filled_by(min(panel_width, judges.size - start), i => start + i)
    var rows: List<List<Text>> = [["", ""]]
    rows[0].append(columns.map(other => "{other + 1}".pad_start("-1.000".size)))
    for judge, name in judges {
      var row: List<Text> = ["{judge + 1}", name]
      row.append(columns.map(other => table_cell(found, judge, other)))
      rows.push(row)
    }

    panels.push(indented_table(rows, left_aligned: [1]))
  }

  panels.join("\n")
}

fn table_cell(found: Findings, judge: Size, other: Size) -> Text {
  if judge == other { return "." }
  if found.scores[judge][other] is some(score) { "{rounded(score)}" } else { "n/a" }
}

expect "{scorecards.max_judges}".size <= score_width

test "every rounded score is written as a Decimal would be" {
  for units in -1000..=1000 {
    score = Thousandths.units(units)
    expect score_cell(score)[..].as_str() == "{score}".pad_start(score_width)
  }
}

const names: List<Text> = [
  "A",
  "花子",
  "Zoe\u{308}",
  "A long name |",
  "a  |",
  "\u{200b}",
  "👩‍🌾",
  "\u{fffd}",
]

type JudgeCount = Int where 2 <= it <= 18

test "the table is laid out as the plain way would" (seed: Int, judge_count: JudgeCount) {
  var rng = random.new(seed)
  judges = List.filled_by(judge_count, _ => names[rng.below(names.size)])
  found = findings_of(judges.map(_ => List.filled_by(3, _ => tally.Place(1 + rng.below(3)))))
  expect agreement_table(judges, found) == plain_agreement_table(judges, found)
}

test "a show with classes has its agreement by class" {
  expect report_of(helpers.four_classes) == """
    5 judges, 12 entries, 4 classes

    Agreement (Kendall's tau-b): 1 is the same order, 0 unrelated, -1 the opposite
                   1       2       3       4       5
      1  Ann       .   0.707  -0.667   0.333     n/a
      2  Bob   0.707       .  -1.000   0.707     n/a
      3  Cy   -0.667  -1.000       .     n/a     n/a
      4  Di    0.333   0.707     n/a       .     n/a
      5  Eve     n/a     n/a     n/a     n/a       .

    Eve can't be compared with anyone, so is left out below.

    Agreement by class
      Class       Entries  Judges  Agreement  Furthest
      Roses             4       3     -0.333  Cy
      Sweet peas        3       3      0.655  Ann, Di
      Ferns             1       2        n/a
      Dahlias           4       2      0.667

    Average agreement with the others
      Di    0.520
      Bob   0.138
      Ann   0.125
      Cy   -0.833

    Closest pairs
      Ann and Bob  0.707  1 of 9 pairs of entries reversed
      Bob and Di   0.707  1 of 9 pairs of entries reversed
      Ann and Di   0.333  1 of 3 pairs of entries reversed

    Furthest from the rest
      Cy, with an average agreement of -0.833

    """
}

test "with classes, a judge who tied everything is left out in the same words as any other" {
  shown = report_of("Class,Entry,Ann,Bo\nRoses,1,1,1\nRoses,2,2,1")
  expect shown.starts_with("2 judges, 2 entries, 1 class\n")
  expect shown.ends_with("""
    .

    Ann can't be compared with anyone, so is left out below.
    Bo can't be compared with anyone, so is left out below.

    Agreement by class
      Class  Entries  Judges  Agreement  Furthest
      Roses        2       2        n/a

    No two judges can be compared.

    """)
}

test "a class's agreement leaves out the missing scores" {
  expect report_of("Class,Entry,A,B,C,D,E\nRoses,1,,1,1,1,2\nRoses,2,,1,2,2,1")
    .contains("\n  Roses        2       4     -0.333  E\n")
}

test "a class's name is cleaned, and no line ends in a space" {
  shown = report_of("Class,Entry,A,B,C \u{200e}\n R\u{1b} ,1,1,1,2\nr\u{1b},2,2,2,1\n花,1,1,,")
  expect shown.contains("\n  R\u{fffd}           2       3     -0.333  C")
  expect shown.contains("\n  花           1       1        n/a\n") and not shown.contains(" \n")
}

fn is_closest_pairs(section: Str) -> Bool { section.starts_with("Closest pairs\n") }

// Returns the lines under "Closest pairs", after checking that the limit changes nothing else.
fn closest_lines(cards: Str, limit: PairLimit) -> Text {
  (limited, usual) = (report_of(cards, limit), report_of(cards))
  expect limited.split_text("\n\n").filter(section => not is_closest_pairs(section))
    == usual.split_text("\n\n").filter(section => not is_closest_pairs(section))
  limited.split_text("\n\n").filter(is_closest_pairs).join("").trim_prefix("Closest pairs\n")
}

test "a limit names that many pairs, in columns that are only as wide as they need" {
  cards = "Entry,Ann,Bob,Cy,Dorothea\nRose,1,2,2,7\nIris,2,1,1,5\nTulip,3,4,4,6\nLily,4,3,3,1\n"
    + "Aster,5,5,6,3\nPeony,6,7,7,4\nPhlox,7,6,5,2\n"
  expect closest_lines(cards, 1) == "  Bob and Cy  0.905  1 of 21 pairs of entries reversed"
  expect closest_lines(cards, 4) == """
      Bob and Cy        0.905   1 of 21 pairs of entries reversed
      Ann and Bob       0.714   3 of 21 pairs of entries reversed
      Ann and Cy        0.619   4 of 21 pairs of entries reversed
      Cy and Dorothea  -0.143  12 of 21 pairs of entries reversed
    """
}

test "a limit with room to spare names the pairs that have a score" {
  cards = "Entry,Ann,Bob,Cy,Flint\nRose,1,1,4,1\nIris,2,2,3,1\nTulip,3,4,1,1\nLily,4,3,2,1\n"
  expect closest_lines(cards, 99) == """
      Ann and Bob   0.667  1 of 6 pairs of entries reversed
      Ann and Cy   -0.667  5 of 6 pairs of entries reversed
      Bob and Cy   -1.000  6 of 6 pairs of entries reversed
    """
}

test "with a limit, a show with no scores still says so" {
  cards = "Entry,Ann,Flint\nRose,1,2\nIris,2,2\nTulip,3,2\n"
  expect report_of(cards, 2) == report_of(cards)
  expect report_of(cards, 2).ends_with("\n\nNo two judges can be compared.\n")
}

test "a limit applies to a show with classes" {
  expect closest_lines(helpers.four_classes, 5) == """
      Ann and Bob   0.707  1 of 9 pairs of entries reversed
      Bob and Di    0.707  1 of 9 pairs of entries reversed
      Ann and Di    0.333  1 of 3 pairs of entries reversed
      Ann and Cy   -0.667  5 of 6 pairs of entries reversed
      Bob and Cy   -1.000  6 of 6 pairs of entries reversed
    """
}

test "if too many pairs share the best score, the report says what would name them" {
  expect closest_lines(example_cards.utf8_lossy(), 1)
    == "  Left out: 2 pairs level at 0.857. --closest 2 would name them."
  expect closest_lines(helpers.four_classes, 1)
    == "  Left out: 2 pairs level at 0.707. --closest 2 would name them."
}

test "a list that's short of the limit ends with what's left out, which widens no column" {
  cards = "Entry,Ann,Bob,Cy,Dorothea\nRose,1,1,2,5\nIris,2,2,1,4\nLily,3,3,3,3\nTulip,4,4,4,2\n"
    + "Aster,5,5,5,1\n"
  expect closest_lines(cards, 2) == """
      Ann and Bob  1.000  0 of 10 pairs of entries reversed
      Left out: 2 pairs level at 0.800. --closest 3 would name them.
    """
  expect closest_lines(cards, 1) == "  Ann and Bob  1.000  0 of 10 pairs of entries reversed"
  expect closest_lines(cards, 5)
    .ends_with("reversed\n  Left out: 2 pairs level at -1.000. --closest 6 would name them.")
}

test "the count of pairs left out has commas, and the limit to type doesn't" {
  header = "Entry" + List.filled_by(50, judge => ",J{judge}").join("")
  expect closest_lines("{header}\nRose{",1".repeat(50)}\nIris{",2".repeat(50)}", each(1, 1224))
    == "  Left out: 1,225 pairs level at 1.000. --closest 1225 would name them."
}

test "the closest pairs never take more lines than the limit, and nothing else changes" (
  judge_count: JudgeCount,
) {
  cards = helpers.class_cards(judge_count, helpers.any_class_rows(judge_count))
  limit = 1 + Sim.below(2 * judge_count)
  expect closest_lines(cards, limit).lines().size <= limit
}

// This reads only the reports, as an organizer would. A longer list may have wider columns.
test "a short list says what it left out, and the suggested limit names just those too" (
  judge_count: JudgeCount,
) {
  cards = helpers.class_cards(judge_count, helpers.any_class_rows(judge_count))
  all = closest_lines(cards, Int.max_value()).lines()
  limit = 1 + Sim.below(all.size + 2)
  lines = closest_lines(cards, limit).lines()
  named = lines.count(line => line.ends_with(" reversed"))
  if named == min(limit, all.size) {
    expect lines.size == named
    return
  }

  expect lines.size == named + 1
  ["Left", "out:", count, "pairs", "level", "at", score, "--closest", number, ..] =
    lines[named].words().list()[..] else panic("the last line is {lines[named]}")
  suggested = number.to_int() else panic("the limit is {number}")
  longer = closest_lines(cards, suggested).lines().map(line => line.words().list())
  expect longer[..named] == lines[..named].map(line => line.words().list())
  expect count == (longer.size - named).with_commas() and longer.size == suggested
  expect longer[named..].all(words => words.has(score.trim_suffix(".")))
  expect closest_lines(cards, suggested - 1).lines() == lines
}
